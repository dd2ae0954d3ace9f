// The figures were worked out by hand. The temple sari takes ₹10,350 of materials and 15 days.
import server/private_rows
import server/saved_state
import server/scenarios { TestClient, wait }
import ../share/catalog
import ../share/offer { Offer }
import ../share/quote
import ./account { joined }
import ./cashier { enter, temple_sari }
import ./loom { finish, record_days }
import ./main { play }
import ./office { cancel_as_shown }
import ./orders { posted }
import ./people { invited }
import ./price_list { stocked }
import ./roles
import ./weaving { take_as_shown, weaver }

with scenarios

pub data Saris {
  admin: TestClient,
  bina: TestClient,
  wasim: TestClient,
  wasim_id: Text,
  a: Text,
  b: Text,
  c: Text,
}

// Wasim is owed ₹9,700 on A, ₹2,800 on B and ₹17,186 on C, which were posted in the other order.
pub fn three_saris() -> Saris {
  (admin, bina, (wasim, wasim_id)) = (stocked(), joined("bina"), invited("wasim", :weaver))
  (c, b) = (posted(bina, 25_000, "C"), posted(bina, 20_850, "B"))
  a = bina.send(Server.orders.post(Offer { title: "A", price: 9_700 }))
  for id in [copy a, copy b, copy c] {
    take_as_shown(wasim, id)
    wait(24h)
  }

  finish(wasim, a)
  record_days(wasim, b, 4)
  enter(admin, b, :paid, 10_350)
  record_days(wasim, c, 7)
  cancel_as_shown(admin, c, :cooperative)
  Saris { admin, bina, wasim, wasim_id, a, b, c }
}

// A fourth sari leaves Wasim with ₹10,350 to return.
pub fn Saris.overpay(self) -> Text {
  id = temple_sari(@bina, @wasim)
  enter(@admin, id, :paid, 10_350)
  cancel_as_shown(@admin, id, none)
  id
}

fn listed(debts: [Debt]) -> List<Text> { debts.map(debt => "{debt.title} {debt.owed}") }

test "a weaver's debts are in the order taken, without another's or what's to be returned" {
  play(() => {
    saris = three_saris()
    _ = (saris.overpay(), temple_sari(saris.bina, weaver("valli")), posted(saris.bina, 21_000))
    shown = saris.admin.send(Server.payday.position(saris.wasim_id))
    expect listed(shown.arrears.payable) == ["A 9700", "B 2800", "C 17186"]
    expect shown.arrears.for_others.is_empty() and shown.to_return == 10_350

    for user in [copy saris.bina, copy saris.wasim] {
      expect user.send(Server.payday.position(saris.wasim_id)) fails e and e.kind is :forbidden
    }
  })
}

test "saris that were taken on one day go by the time, and in one instant by when they were posted" {
  var db = State {}
  for (id, posted_after, taken_after) in [
    ("1", 3ms, 6ms),
    ("2", 2ms, 5ms),
    ("3", 1ms, 5ms),
    ("4", 1ms, 5ms),
    ("5", 4ms, 4ms),
  ] {
    rates = catalog.Rates { daily_minimum: 700, plain_materials: 5_500, plain_days: 6 }
    agreed = quote.Quote { price: 9_700, costing: quote.Costing { rates, lines: [] } }
    db.commissions.insert(id, private_rows.Private("bina", Commission {
      offer: Offer { title: id, price: 9_700 },
      posted_at: Moment.epoch() + posted_after,
      stage: :weaving,
      agreement: commission.Agreement("wasim", Moment.epoch() + taken_after, agreed),
    }))
  }

  clerk = access.actor(saved_state.fake_tx("clerk", Moment.epoch(), roles.Role.coordinator.rank))
  debts = position_of(db, clerk, "wasim").arrears.payable
  expect debts.map(it => it.id) == ["5", "3", "4", "2", "1"]
}
