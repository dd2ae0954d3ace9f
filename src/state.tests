// These tests break each rule in `State.rules` on purpose. The mutations never do, so nothing else
// would notice if a rule were weakened or removed.

const rates = Rates { daily_minimum: 600, plain_materials: 5_000, plain_days: 6 }

const checks = SavedFeature {
  details: FeatureDetails { name: "Checks", motif: :checks, materials: 600, days: 2 },
}

fn sample_state() -> State {
  var sample = State { rates }
  sample.features.insert("checks", checks)
  sample
}

fn is_allowed(user_id: Str, role: Role, make_edit: fn(edit State)) -> Bool {
  before = sample_state()
  var after = copy before, tx = saved_state.fake_tx(user_id, Moment.epoch(), role.rank)
  make_edit(edit after)
  saved_state.run_rules(before, after, edit tx)
  tx.broken_rule is none
}

test "only a coordinator can set someone else's name" {
  expect is_allowed("ann", :buyer, current => current.names.put("ann", "Ann"))
  expect not is_allowed("bo", :weaver, current => current.names.put("ann", "Ann"))
  expect is_allowed("bo", :coordinator, current => current.names.put("ann", "Ann"))
}

test "only a coordinator changes the price list" {
  for role in Role.all {
    may = role is :coordinator | :admin
    expect is_allowed("ann", role, current => current.features.put("more", checks)) == may
    expect is_allowed("ann", role, current => { current.rates = Rates { ..rates, plain_days: 1 } })
      == may
  }
}

test "a feature is never deleted, and the rates are never cleared" {
  expect not is_allowed("ann", :admin, current => current.features.remove("checks"))
  expect not is_allowed("ann", :admin, current => { current.rates = none })
}
