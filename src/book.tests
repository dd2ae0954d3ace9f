// The figures were worked out by hand. The sari is ₹25,000, with ₹10,350 of materials and 15 days.
import ../share/amounts { DaysWoven }
import ../share/cash { Bearer }
import ../share/catalog { Rates }
import ../share/offer { Offer }
import ../share/quote { Costing, Quote }
import ./commission { Agreement, Stage }

const rates = Rates { daily_minimum: 700, plain_materials: 10_350, plain_days: 15 }
const agreed = Quote { price: 25_000, costing: Costing { rates, lines: [] } }

fn sari(stage: Stage, days_woven: DaysWoven, borne_by: Bearer? = none) -> Commission {
  Commission {
    offer: Offer { title: "Temple sari", price: 25_000 },
    posted_at: Moment.epoch(),
    stage,
    agreement: Agreement("wasim", Moment.epoch(), agreed),
    days_woven,
    closed_with_book: stage is not :weaving,
    borne_by,
  }
}

fn dues_at(stage: Stage, days_woven: DaysWoven, borne_by: Bearer?) -> (Int, Int) {
  dues = Dues.of(sari(stage, days_woven, borne_by)) else panic("it has a book")
  (dues.balance([], :buyer).owed, dues.balance([], :weaver).owed)
}

test dues_at {
  :weaving, 0, none          => (10_350, 10_350)
  :weaving, 7, none          => (10_350, 17_186)
  :weaving, 99_999, none     => (10_350, 25_000)
  :finished, 0, none         => (25_000, 25_000)
  :finished, 30, none        => (25_000, 25_000)
  :canceled, 0, none         => (0, 0)
  :canceled, 7, :buyer       => (17_186, 17_186)
  :canceled, 7, :cooperative => (0, 17_186)
  :canceled, 30, :buyer      => (25_000, 25_000)
}

test "a commission that closed before there were cash books has none" {
  closed = sari(each(Stage.finished, Stage.canceled), 9)
  expect Dues.of(Commission { ..closed, closed_with_book: false }) is none
}

fn entry(kind: Kind, amount: Amount) -> Entry {
  Entry { id: "", kind, amount, recorder_id: "ann", recorded_at: Moment.epoch() }
}

// What the buyer owes, is owed back, and has paid ahead.
fn after_receiving(stage: Stage, amount: Amount) -> (Int, Int, Int) {
  dues = Dues.of(sari(stage, 7, :buyer)) else panic("it has a book")
  left = dues.balance([entry(:received, amount), entry(:paid, 5)], :buyer)
  (left.owed, left.owed_back, left.ahead)
}

test after_receiving {
  :weaving, 10_000  => (350, 0, 0)
  :weaving, 25_000  => (0, 0, 14_650)
  :weaving, 25_001  => (0, 1, 14_650)
  :finished, 15_000 => (10_000, 0, 0)
  :canceled, 25_000 => (0, 7_814, 0)
}
