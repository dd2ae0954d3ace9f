// These tests break each rule in `State.rules` on purpose. The mutations never do, so nothing else
// would notice if a rule were weakened or removed. Each names the rule that has to refuse the
// change, so that another can't stand in for it.
import time
import ../share/amounts
import ../share/cash

// Every change is made at `now`, which is the morning of 3 January 1970 in India.
const earlier = Moment.epoch()
const now = earlier + 48h

const rates = Rates { daily_minimum: 600, plain_materials: 5_000, plain_days: 6 }

const checks = SavedFeature {
  details: FeatureDetails { name: "Checks", motif: :checks, materials: 600, days: 2 },
}

const sari = Offer { title: "Checked sari", feature_ids: ["checks"], price: 10_400 }
const lines: quote.Lines = [Line("checks", checks.details)]
const fair_quote = Quote { price: 10_400, costing: Costing { rates, lines } }

const open = Commission { offer: sari, posted_at: earlier }
const new = Commission { ..open, posted_at: now }
const lapsed = Commission { ..open, offer: Offer { ..sari, needed_by: time.date(earlier + 24h) } }
const weaving = taken_by("wasim", fair_quote)
const finished = Commission { ..weaving, stage: :finished, closed_at: now, closed_with_book: true }

const withdrawn = Commission {
  ..open,
  stage: :withdrawn,
  closed_at: now,
  closing_quote: fair_quote,
}

const canceled = Commission { ..finished, stage: :canceled, cancel_reason: "Flood" }

fn taken_by(weaver_id: Str, quote: Quote, at: Moment = now) -> Commission {
  Commission { ..open, stage: :weaving, agreement: commission.Agreement(weaver_id, at, quote) }
}

// Bina has a commission at each stage, under that stage's name, and an offer that has lapsed.
fn sample_state() -> State {
  var sample = State { rates }
  sample.features.insert("checks", checks)
  sample.features.insert("retired", SavedFeature { ..checks, is_retired: true })
  for row in [open, weaving, finished, withdrawn, canceled] {
    sample.commissions.insert(row.stage.name, Private("bina", row))
  }

  sample.commissions.insert("lapsed", Private("bina", lapsed))
  sample
}

const allowed = "allowed"

fn verdict(user_id: Str, role: Role, make_edit: fn(edit State)) -> Text {
  verdict_from(sample_state(), user_id, role, make_edit)
}

// Returns `allowed`, or else the name of the first rule that the edit breaks.
fn verdict_from(before: State, user_id: Str, role: Role, make_edit: fn(edit State)) -> Text {
  var after = copy before, tx = saved_state.fake_tx(user_id, now, role.rank)
  make_edit(edit after)
  saved_state.run_rules(before, after, edit tx)
  if tx.broken_rule is some(broken) { "{broken.text()}" } else { allowed }
}

// The verdict on someone's saving `row` as one of Bina's commissions.
fn saving(user_id: Str, role: Role, id: Str, row: Commission) -> Text {
  verdict(user_id, role, current => current.commissions.put(id, Private("bina", row)))
}

// ## state.stet

test "only a coordinator can set someone else's name" {
  rule = "only a coordinator can set someone else's name"
  expect verdict("ann", :buyer, current => current.names.put("ann", "Ann")) == allowed
  expect verdict("bo", :weaver, current => current.names.put("ann", "Ann")) == rule
  expect verdict("bo", :coordinator, current => current.names.put("ann", "Ann")) == allowed
}

test "the old prices never change once they're copied" {
  rule = "the old prices never change once they're copied"
  expect verdict("", :buyer, it => { it.old_prices.rates = rates }) == allowed

  var before = sample_state()
  before.old_prices.rates = rates
  expect verdict_from(before, "ann", :admin, it => { it.old_prices.rates = none }) == rule
  expect verdict_from(before, "ann", :admin, it => it.old_prices.features.put("a", checks)) == rule
}

// ## rules/price_list.stet

test "only a coordinator changes the price list" {
  rule = "only a coordinator changes the price list"
  for role in Role.all {
    expected = if role is :coordinator | :admin { allowed } else { rule }
    expect verdict("ann", role, current => current.features.put("more", checks)) == expected
    expect verdict("ann", role, current => { current.rates = Rates { ..rates, plain_days: 1 } })
      == expected
  }
}

test "a feature is never deleted, and the rates are never cleared" {
  rule = "a feature is never deleted, and the rates are never cleared"
  expect verdict("ann", :admin, current => current.features.remove("checks")) == rule
  expect verdict("ann", :admin, current => { current.rates = none }) == rule
}

test "a feature keeps its name and drawing while an open offer has it" {
  rule = "a feature keeps its name and drawing while an open offer has it"
  (details, if_open) = each(
    (FeatureDetails { ..checks.details, name: "checks" }, rule),
    (FeatureDetails { ..checks.details, motif: :stripes }, rule),
    (FeatureDetails { ..checks.details, description: "Fine.", materials: 1, days: 9 }, allowed),
  )

  plain = Commission { ..open, offer: Offer { ..sari, feature_ids: [] } }
  for row in [open, lapsed, plain, weaving, finished, withdrawn, canceled] {
    var before = sample_state()
    before.commissions.remove("lapsed")
    before.commissions.put("open", Private("bina", row))
    expect verdict_from(before, "ann", :admin, it => it.features.put("checks", SavedFeature {
      details,
    })) == if row == open or row == lapsed { if_open } else { allowed }
  }
}

// ## rules/history.stet

test "a commission begins as an open offer" {
  expect saving("bina", :buyer, "new", Commission { ..withdrawn, posted_at: now })
    == "a commission begins as an open offer"
}

test "a commission is never erased, and one that's closed stays as it is" {
  rule = "a commission is never erased, and one that's closed stays as it is"
  expect verdict("bina", :buyer, current => current.commissions.remove("open")) != allowed
  expect saving("bina", :buyer, "withdrawn", open) == rule
  expect saving("wasim", :weaver, "finished", Commission { ..finished, days_woven: 9 }) == rule
  expect saving("ann", :admin, "finished", canceled) == rule
  expect saving("ann", :admin, "canceled", weaving) == rule
}

test "a commission's dates are when it was posted, taken and closed" {
  (user_id, role, id, row) = each(
    ("bina", Role.buyer, "new", open),
    ("bina", Role.buyer, "open", Commission { ..open, posted_at: now }),
    ("bina", Role.buyer, "open", Commission { ..open, closed_at: now }),
    ("bina", Role.buyer, "open", Commission { ..withdrawn, closed_at: none }),
    ("wasim", Role.weaver, "open", taken_by("wasim", fair_quote, at: earlier)),
    ("wasim", Role.weaver, "weaving", Commission { ..weaving, posted_at: now }),
    ("wasim", Role.weaver, "weaving", Commission { ..weaving, closed_at: now }),
    ("wasim", Role.weaver, "weaving", Commission { ..finished, closed_at: earlier }),
    ("ann", Role.admin, "weaving", Commission { ..canceled, closed_at: none }),
  )

  expect saving(user_id, role, id, row)
    == "a commission's dates are when it was posted, taken and closed"
}

// ## rules/offers.stet

test "an offer has only features from the price list, and gains none that's retired" {
  (id, row) = each(("new", new), ("open", open))
  unlisted = Commission { ..row, offer: Offer { ..sari, feature_ids: ["gold"] } }
  expect saving("bina", :buyer, id, unlisted) == "an offer has only features from the price list"
  retired = Commission { ..row, offer: Offer { ..sari, feature_ids: ["checks", "retired"] } }
  expect saving("bina", :buyer, id, retired)
    == "an offer needs rates, and gains only features that are listed and not retired"
}

test "only its buyer posts, changes or withdraws an offer" {
  rule = "only its buyer posts, changes or withdraws an offer"
  dearer = Commission { ..open, offer: Offer { ..sari, price: 12_000 } }
  for (id, row) in [("new", new), ("open", dearer), ("open", withdrawn)] {
    expect saving("bina", :buyer, id, row) == allowed
    expect saving("ann", :admin, id, row) == rule
  }

  expect verdict("ann", :admin, it => it.commissions.put("open", Private("ann", open))) != allowed
}

test "nobody offers or takes a sari for a day that has passed" {
  rule = "nobody offers or takes a sari for a day that has passed"
  expect saving("bina", :buyer, "new", Commission { ..lapsed, posted_at: now }) == rule
  expect saving("bina", :buyer, "open", lapsed) == rule
  expect saving("wasim", :weaver, "lapsed", Commission { ..weaving, offer: lapsed.offer }) == rule

  for_today = Commission { ..open, offer: Offer { ..sari, needed_by: time.date(now) } }
  for row in [for_today, Commission { ..withdrawn, offer: lapsed.offer }] {
    expect saving("bina", :buyer, "lapsed", row) == allowed
  }
}

test "a buyer has at most ten open offers" {
  // Bina starts with two.
  (more, expected) = each((8, allowed), (9, "a buyer has at most ten open offers"))
  expect expected == verdict("bina", :buyer, current => {
    for i in 0..more { current.commissions.put("{i}", Private("bina", new)) }
  })
}

test "a buyer posts at most thirty offers a day that no weaver takes" {
  rule = "a buyer posts at most thirty offers a day that no weaver takes"
  dropped = Commission { ..withdrawn, posted_at: now }
  (buyer_id, row, count, expected) = each(
    ("bina", dropped, 29, allowed),
    ("bina", dropped, 30, rule),
    ("charu", dropped, 30, allowed),
    ("bina", withdrawn, 30, allowed),
    ("bina", Commission { ..weaving, posted_at: now }, 30, allowed),
  )

  var before = sample_state()
  for i in 0..count { before.commissions.insert("{i}", Private(buyer_id, row)) }
  expect verdict_from(before, "bina", :buyer, it => it.commissions.put("new", Private("bina", new)))
    == expected
}

// ## rules/taking.stet

test "nobody takes a commission that pays less than the daily minimum" {
  expect saving("wasim", :weaver, "open", weaving) == allowed

  // Each of these is fair by its own figures, which aren't the buyer's and the cooperative's.
  var doctored = copy fair_quote
  match each("minimum", "features", "name", "price") {
    "minimum" => doctored.costing.rates.daily_minimum = 1
    "features" => doctored.costing.lines = []
    "name" => doctored.costing.lines = [Line { ..lines[0], name: "Brocade" }]
    else => doctored.price = 50_000
  }

  expect saving("wasim", :weaver, "open", taken_by("wasim", doctored))
    == "nobody takes a commission that pays less than the daily minimum"
}

test "once it's taken, a commission's weaver, price and features never change" {
  rule = "once it's taken, a commission's weaver, price and features never change"
  expect saving("valli", :weaver, "weaving", taken_by("valli", fair_quote)) == rule
  expect saving("wasim", :weaver, "weaving", open) == rule
  expect saving("wasim", :weaver, "weaving", taken_by("wasim", fair_quote, at: earlier)) == rule
  dearer = taken_by("wasim", Quote { ..fair_quote, price: 50_000 })
  expect saving("wasim", :weaver, "weaving", dearer) == rule
  for offer in [Offer { ..sari, price: 1 }, Offer { ..sari, feature_ids: [] }] {
    expect saving("bina", :buyer, "weaving", Commission { ..weaving, offer }) == rule
  }
}

test "only a weaver takes a commission, in their own name, and not their own order" {
  rule = "only a weaver takes a commission, in their own name, and not their own order"
  expect saving("wasim", each(Role.buyer, Role.coordinator, Role.admin), "open", weaving) == rule
  expect saving("valli", :weaver, "open", weaving) == rule
  expect saving("bina", :weaver, "open", taken_by("bina", fair_quote)) == rule
}

test "a weaver only takes a commission if that leaves at most three on their loom" {
  rule = "a weaver only takes a commission if that leaves at most three on their loom"
  (row, count, expected) = each(
    (weaving, 1, allowed),
    (weaving, 2, rule),
    (weaving, 11, rule),
    (finished, 11, allowed),
    (canceled, 11, allowed),
    (taken_by("valli", fair_quote), 11, allowed),
  )

  // Wasim starts with one.
  var before = sample_state()
  for i in 0..count { before.commissions.insert("{i}", Private("bina", row)) }
  expect verdict_from(
    before,
    "wasim",
    :weaver,
    it => it.commissions.put("open", Private("bina", weaving)),
  ) == expected

  // However many he has, he can go on with them.
  for next in [Commission { ..weaving, days_woven: 1 }, finished] {
    expect verdict_from(
      before,
      "wasim",
      :weaver,
      it => it.commissions.put("weaving", Private("bina", next)),
    ) == allowed
  }
}

test "only its weaver records the work on a commission" {
  for row in [Commission { ..weaving, days_woven: 1 }, finished] {
    expect saving("wasim", :weaver, "weaving", row) == allowed
    expect saving(each("valli", "bina"), :weaver, "weaving", row)
      == "only its weaver records the work on a commission"
  }
}

// ## rules/closing.stet

test "only a coordinator cancels a commission" {
  rule = "only a coordinator cancels a commission"
  expect saving("ann", :coordinator, "weaving", canceled) == allowed
  expect saving("bina", :buyer, "weaving", canceled) == rule
  expect saving("wasim", :weaver, "weaving", canceled) == rule
}

test "canceling gives a reason, and nothing else sets or changes one" {
  rule = "canceling gives a reason, and nothing else sets or changes one"
  expect saving("ann", :admin, "weaving", Commission { ..canceled, cancel_reason: none }) == rule
  for (id, row) in [("new", new), ("open", open), ("open", withdrawn), ("weaving", weaving)] {
    expect saving("bina", :admin, id, Commission { ..row, cancel_reason: "Flood" }) == rule
  }
}

test "an offer that closes untaken keeps the figures that it had" {
  rule = "an offer that closes untaken keeps the figures that it had"
  dropped = Commission { ..withdrawn, stage: :canceled, cancel_reason: "Spam" }
  doctored = Quote { ..fair_quote, costing: Costing { rates, lines: [] } }
  for row in [withdrawn, dropped] {
    expect saving("bina", :admin, "open", row) == allowed
    for closing_quote in [none, some(doctored)] {
      expect saving("bina", :admin, "open", Commission { ..row, closing_quote }) == rule
    }
  }

  for (id, row) in [("new", new), ("open", open), ("weaving", canceled)] {
    expect saving("bina", :admin, id, Commission { ..row, closing_quote: fair_quote }) == rule
  }
}

test "a taken commission keeps its cash book when it closes" {
  rule = "a taken commission keeps its cash book when it closes"
  for row in [finished, canceled] {
    expect saving("wasim", :admin, "weaving", Commission { ..row, closed_with_book: false }) == rule
  }

  for (id, row) in [("new", new), ("open", withdrawn), ("weaving", weaving)] {
    expect saving("bina", :admin, id, Commission { ..row, closed_with_book: true }) == rule
  }
}

test "canceling says who bears the days recorded, and nobody passes on those of their own order" {
  rule = "canceling says who bears the days recorded, and nobody passes on those of their own order"
  (user_id, days_woven, borne_by, expected): (Str, amounts.DaysWoven, cash.Bearer?, Str) = each(
    ("ann", 7, :buyer, allowed),
    ("ann", 7, :cooperative, allowed),
    ("bina", 7, :buyer, allowed),
    ("bina", 7, :cooperative, rule),
    ("ann", 7, none, rule),
    ("ann", 0, :buyer, rule),
  )

  var before = sample_state()
  before.commissions.put("weaving", Private("bina", Commission { ..weaving, days_woven }))
  row = Private("bina", Commission { ..canceled, days_woven, borne_by })
  expect verdict_from(before, user_id, :admin, it => it.commissions.put("weaving", row)) == expected
  expect saving("wasim", :weaver, "weaving", Commission { ..finished, borne_by: :buyer }) == rule
}

// ## rules/cash_books.stet

fn entry(kind: cash.Kind, amount: cash.Amount, by: Str = "ann") -> book.Entry {
  book.Entry { id: "{kind.name}-{amount}", kind, amount, recorder_id: by, recorded_at: now }
}

fn voided(wrong: book.Entry, by: Str = "ann", at: Moment = now) -> book.Entry {
  book.Entry { ..wrong, voiding: book.Voiding { voider_id: by, voided_at: at, reason: "A slip" } }
}

// The book starts with these, unless a test gives others.
const first_entries: List<book.Entry> = [entry(:received, 5_000), entry(:paid, 600)]

// The verdict on someone's saving `entries` as the book of a commission that's `row`.
fn keeping(
  user_id: Str,
  role: Role,
  row: Commission,
  entries: List<book.Entry>,
  from: List<book.Entry> = first_entries,
) -> Text {
  var before = sample_state()
  before.commissions.put("it", Private("bina", row))
  before.books.put("it", Private("bina", from))
  verdict_from(before, user_id, role, it => it.books.put("it", Private("bina", entries)))
}

fn adding(row: Commission, kind: cash.Kind, amount: cash.Amount) -> Text {
  keeping("ann", :coordinator, row, first_entries + [entry(kind, amount)])
}

test "an entry says who recorded or voided it and when, and is never edited or erased" {
  rule = "an entry says who recorded or voided it and when, and is never edited or erased"
  (receipt, payment, more) = (first_entries[0], first_entries[1], entry(:received, 1))
  entries: List<book.Entry> = each(
    [receipt],
    [payment, receipt],
    [book.Entry { ..receipt, amount: 4_000 }, payment],
    [book.Entry { ..receipt, reference: "UPI" }, payment, more],
    [receipt, payment, entry(:received, 1, by: "bo")],
    [receipt, payment, book.Entry { ..more, recorded_at: earlier }],
    [receipt, payment, voided(more)],
    [voided(receipt, by: "bo"), payment],
    [voided(receipt, at: earlier), payment],
    [book.Entry { ..voided(receipt), amount: 4_000 }, payment],
  )
  expect keeping("ann", :admin, weaving, entries) == rule
  expect keeping("ann", :admin, weaving, [voided(receipt), payment]) == allowed
  for undone in [receipt, voided(receipt)] {
    expect keeping("ann", :admin, weaving, [undone], from: [voided(receipt, by: "bo")]) == rule
  }

  var before = sample_state()
  before.books.put("weaving", Private("bina", first_entries))
  expect verdict_from(before, "ann", :admin, it => it.books.remove("weaving")) == rule
}

test "only a coordinator who neither ordered nor took a commission changes its cash book" {
  rule = "only a coordinator who neither ordered nor took a commission changes its cash book"
  (user_id, role, row, expected) = each(
    ("ann", Role.coordinator, weaving, allowed),
    ("ann", Role.admin, finished, allowed),
    ("ann", Role.weaver, weaving, rule),
    ("bina", Role.admin, weaving, rule),
    ("wasim", Role.admin, weaving, rule),
    ("ann", Role.admin, open, rule),
    ("ann", Role.admin, Commission { ..finished, closed_with_book: false }, rule),
  )
  expect keeping(user_id, role, row, first_entries + [entry(:received, 1, by: user_id)]) == expected
}

test "no receipt, payment or top-up passes its limit" {
  // The sari takes ₹5,600 of materials, and earns ₹4,800 for 8 days.
  (row, kind, most) = each(
    (weaving, cash.Kind.received, 5_400),
    (weaving, cash.Kind.paid, 5_000),
    (finished, cash.Kind.paid, 9_800),
    (canceled, cash.Kind.received, 0),
    (Commission { ..weaving, days_woven: 10 }, cash.Kind.top_up, 0),
    (Commission { ..finished, days_woven: 10 }, cash.Kind.top_up, 1_200),
  )
  if most > 0 { expect adding(row, kind, most) == allowed }
  expect adding(row, kind, most + 1) == "no receipt, payment or top-up passes its limit"
}

test "nothing takes a buyer's or a weaver's total below zero" {
  rule = "nothing takes a buyer's or a weaver's total below zero"
  (kind, most) = each((cash.Kind.refunded, 5_000), (cash.Kind.returned, 600))
  expect adding(weaving, kind, most) == allowed and adding(weaving, kind, most + 1) == rule

  (given, back) = (first_entries[Int(kind.side)], entry(kind, 1))
  expect keeping("ann", :admin, weaving, [voided(given), back], from: [given, back]) == rule
}
