// These tests break each rule in `State.rules` on purpose. The mutations never do, so nothing else
// would notice if a rule were weakened or removed.

const rates = Rates { daily_minimum: 600, plain_materials: 5_000, plain_days: 6 }

const checks = SavedFeature {
  details: FeatureDetails { name: "Checks", motif: :checks, materials: 600, days: 2 },
}

const sari = Offer { title: "Checked sari", feature_ids: ["checks"], price: 10_400 }
const open = Commission { offer: sari, posted_at: Moment.epoch() }
const withdrawn = Commission { ..open, stage: :withdrawn }
const lines: quote.Lines = [Line("checks", checks.details)]
const fair_quote = Quote { price: 10_400, costing: Costing { rates, lines } }
const weaving = taken_by("wasim", fair_quote)

fn taken_by(weaver_id: Str, quote: Quote) -> Commission {
  agreement = commission.Agreement(weaver_id, Moment.epoch(), quote)
  Commission { ..open, stage: :weaving, agreement }
}

// Bina has a commission at each stage, under that stage's name.
fn sample_state() -> State {
  var sample = State { rates }
  sample.features.insert("checks", checks)
  for row in [open, weaving, withdrawn] {
    sample.commissions.insert(row.stage.name, Private("bina", row))
  }

  sample
}

fn is_allowed(user_id: Str, role: Role, make_edit: fn(edit State)) -> Bool {
  before = sample_state()
  var after = copy before, tx = saved_state.fake_tx(user_id, Moment.epoch(), role.rank)
  make_edit(edit after)
  saved_state.run_rules(before, after, edit tx)
  tx.broken_rule is none
}

test "only a coordinator can set someone else's name" {
  expect is_allowed("ann", :buyer, current => current.names.put("ann", "Ann"))
  expect not is_allowed("bo", :weaver, current => current.names.put("ann", "Ann"))
  expect is_allowed("bo", :coordinator, current => current.names.put("ann", "Ann"))
}

test "only a coordinator changes the price list" {
  for role in Role.all {
    may = role is :coordinator | :admin
    expect is_allowed("ann", role, current => current.features.put("more", checks)) == may
    expect is_allowed("ann", role, current => { current.rates = Rates { ..rates, plain_days: 1 } })
      == may
  }
}

test "a feature is never deleted, and the rates are never cleared" {
  expect not is_allowed("ann", :admin, current => current.features.remove("checks"))
  expect not is_allowed("ann", :admin, current => { current.rates = none })
}

// Returns whether the rules let someone save `row` as one of Bina's commissions.
fn may_save(user_id: Str, role: Role, id: Str, row: Commission) -> Bool {
  is_allowed(user_id, role, current => current.commissions.put(id, Private("bina", row)))
}

test "only its buyer posts, changes or withdraws an offer" {
  dearer = Commission { ..open, offer: Offer { ..sari, price: 12_000 } }
  for (id, row) in [("new", open), ("open", dearer), ("open", withdrawn)] {
    expect may_save("bina", :buyer, id, row)
    expect not may_save("ann", :admin, id, row)
  }

  expect not is_allowed("ann", :admin, it => it.commissions.put("open", Private("ann", open)))
}

test "a commission is never erased, and one that's closed stays as it is" {
  expect not is_allowed("bina", :buyer, current => current.commissions.remove("open"))
  expect not may_save("bina", :buyer, "withdrawn", open)
}

test "a buyer has at most ten open offers" {
  more = each(9, 10)
  is_saved = is_allowed("bina", :buyer, current => {
    for i in 0..more { current.commissions.put("{i}", Private("bina", open)) }
  })

  expect is_saved == (more == 9)
}

test "nobody takes a commission that pays less than the daily minimum" {
  expect may_save("wasim", :weaver, "open", weaving)

  // Each of these is fair by its own figures, which aren't the buyer's and the cooperative's.
  var doctored = copy fair_quote
  match each("minimum", "features", "price") {
    "minimum" => doctored.costing.rates.daily_minimum = 1
    "features" => doctored.costing.lines = []
    else => doctored.price = 50_000
  }

  expect not may_save("wasim", :weaver, "open", taken_by("wasim", doctored))
}

test "once it's taken, a commission's weaver, price and features never change" {
  expect not may_save("valli", :weaver, "weaving", taken_by("valli", fair_quote))
  expect not may_save("wasim", :weaver, "weaving", open)
  dearer = taken_by("wasim", Quote { ..fair_quote, price: 50_000 })
  expect not may_save("wasim", :weaver, "weaving", dearer)
  for offer in [Offer { ..sari, price: 1 }, Offer { ..sari, feature_ids: [] }] {
    expect not may_save("bina", :buyer, "weaving", Commission { ..weaving, offer })
  }
}

test "only a weaver takes a commission, in their own name, and not their own order" {
  expect not may_save("wasim", each(Role.buyer, Role.coordinator, Role.admin), "open", weaving)
  expect not may_save("valli", :weaver, "open", weaving)
  expect not may_save("bina", :weaver, "open", taken_by("bina", fair_quote))
}

test "only its weaver records the work on a commission" {
  for row in [Commission { ..weaving, days_woven: 1 }, Commission { ..weaving, stage: :finished }] {
    expect may_save("wasim", :weaver, "weaving", row)
    expect not may_save(each("valli", "bina"), :weaver, "weaving", row)
  }
}

test "only a coordinator cancels a commission" {
  canceled = Commission { ..weaving, stage: :canceled }
  expect may_save("ann", :coordinator, "weaving", canceled)
  expect not may_save("bina", :buyer, "weaving", canceled)
  expect not may_save("wasim", :weaver, "weaving", canceled)
}

test "an offer has only features from the price list" {
  unlisted = Commission { ..open, offer: Offer { ..sari, feature_ids: ["gold"] } }
  expect not may_save("bina", :buyer, each("new", "open"), unlisted)
}
