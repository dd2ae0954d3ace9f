// These tests break each rule in `State.rules` on purpose. The mutations never do, so nothing else
// would notice if a rule were weakened or removed.

const rates = Rates { daily_minimum: 600, plain_materials: 5_000, plain_days: 6 }

const checks = SavedFeature {
  details: FeatureDetails { name: "Checks", motif: :checks, materials: 600, days: 2 },
}

const sari = Offer { title: "Checked sari", feature_ids: ["checks"], price: 10_400 }
const open = Commission { offer: sari, posted_at: Moment.epoch() }
const withdrawn = Commission { ..open, stage: :withdrawn }

// Bina has a commission at each stage, under that stage's name.
fn sample_state() -> State {
  var sample = State { rates }
  sample.features.insert("checks", checks)
  for row in [open, withdrawn] {
    sample.commissions.insert(row.stage.name, Private("bina", row))
  }

  sample
}

fn is_allowed(user_id: Str, role: Role, make_edit: fn(edit State)) -> Bool {
  before = sample_state()
  var after = copy before, tx = saved_state.fake_tx(user_id, Moment.epoch(), role.rank)
  make_edit(edit after)
  saved_state.run_rules(before, after, edit tx)
  tx.broken_rule is none
}

test "only a coordinator can set someone else's name" {
  expect is_allowed("ann", :buyer, current => current.names.put("ann", "Ann"))
  expect not is_allowed("bo", :weaver, current => current.names.put("ann", "Ann"))
  expect is_allowed("bo", :coordinator, current => current.names.put("ann", "Ann"))
}

test "only a coordinator changes the price list" {
  for role in Role.all {
    may = role is :coordinator | :admin
    expect is_allowed("ann", role, current => current.features.put("more", checks)) == may
    expect is_allowed("ann", role, current => { current.rates = Rates { ..rates, plain_days: 1 } })
      == may
  }
}

test "a feature is never deleted, and the rates are never cleared" {
  expect not is_allowed("ann", :admin, current => current.features.remove("checks"))
  expect not is_allowed("ann", :admin, current => { current.rates = none })
}

// Returns whether the rules let someone save `row` as one of Bina's commissions.
fn may_save(user_id: Str, role: Role, id: Str, row: Commission) -> Bool {
  is_allowed(user_id, role, current => current.commissions.put(id, Private("bina", row)))
}

test "only its buyer posts, changes or withdraws an offer" {
  dearer = Commission { ..open, offer: Offer { ..sari, price: 12_000 } }
  for (id, row) in [("new", open), ("open", dearer), ("open", withdrawn)] {
    expect may_save("bina", :buyer, id, row)
    expect not may_save("ann", :admin, id, row)
  }

  expect not is_allowed("ann", :admin, it => it.commissions.put("open", Private("ann", open)))
}

test "a commission is never erased, and one that's closed stays as it is" {
  expect not is_allowed("bina", :buyer, current => current.commissions.remove("open"))
  expect not may_save("bina", :buyer, "withdrawn", open)
}

test "a buyer has at most ten open offers" {
  more = each(9, 10)
  is_saved = is_allowed("bina", :buyer, current => {
    for i in 0..more { current.commissions.put("{i}", Private("bina", open)) }
  })

  expect is_saved == (more == 9)
}
