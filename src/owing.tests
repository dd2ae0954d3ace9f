// The figures were worked out by hand. The temple sari takes ₹10,350 of materials and 15 days.
import server/private_rows
import server/saved_state
import server/scenarios
import ../share/catalog
import ../share/offer { Offer }
import ../share/quote
import ./helpers { posted, taken_sari, three_saris, weaver }
import ./main { play }
import ./payday
import ./roles

with scenarios

fn listed(debts: [Debt]) -> List<Text> { debts.map(debt => "{debt.title} {debt.owed}") }

test "a weaver's debts are in the order taken, without another's or what's to be returned" {
  play(() => {
    saris = three_saris()
    _ = (saris.overpay(), taken_sari(saris.bina, weaver("valli")), posted(saris.bina, 21_000))
    shown = saris.admin.send(Server.payday.position(saris.wasim_id))
    expect listed(shown.arrears.payable) == ["A 9700", "B 2800", "C 17186"]
    expect shown.arrears.for_others.is_empty() and shown.to_return == 10_350

    for user in [copy saris.bina, copy saris.wasim] {
      expect user.send(Server.payday.position(saris.wasim_id)) fails e and e.kind is :forbidden
    }
  })
}

test "saris that were taken on one day go by the time, and in one instant by when they were posted" {
  var db = State {}
  for (id, posted_after, taken_after) in [
    ("1", 3ms, 6ms),
    ("2", 2ms, 5ms),
    ("3", 1ms, 5ms),
    ("4", 1ms, 5ms),
    ("5", 4ms, 4ms),
  ] {
    rates = catalog.Rates { daily_minimum: 700, plain_materials: 5_500, plain_days: 6 }
    agreed = quote.Quote { price: 9_700, costing: quote.Costing { rates, lines: [] } }
    db.commissions.insert(id, private_rows.Private("bina", Commission {
      offer: Offer { title: id, price: 9_700 },
      posted_at: Moment.epoch() + posted_after,
      stage: :weaving,
      agreement: commission.Agreement("wasim", Moment.epoch() + taken_after, agreed),
    }))
  }

  clerk = access.actor(saved_state.fake_tx("clerk", Moment.epoch(), roles.Role.coordinator.rank))
  debts = position_of(db, clerk, "wasim").arrears.payable
  expect debts.map(it => it.id) == ["5", "3", "4", "2", "1"]
}
