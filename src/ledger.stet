// The coordinators' record of every commission that a weaver has taken.
import fields
import time
import server/backend { Now, User }
import ../share/offer { today }
import ../share/quote { Quote }
import ../share/shown { Listing, Status }
import ./access { Found }
import ./book
import ./commission { Commission }
import ./listing
import ./roles
import ./state { State }

// One line of the ledger.
pub data Row {
  id: Text,
  title: Text,
  buyer_id: Text,
  buyer: Text,
  weaver_id: Text,
  weaver: Text,
  taken_on: time.Date,
  status: Status,
  price: Int,
  materials: Int,
  earnings: Int,
  days: Int,
  days_woven: Int,
  paid_days: Int,
  daily_pay: Int,
  is_under_minimum: Bool,

  // What's still to be paid, or if it's negative, to go back. It's none if settled outside the app.
  buyer_left: Int?,
  weaver_left: Int?,
  paid_ahead: Int,
}

pub Row is fields.Fields

export query entries(user: User, db: State, now: Now) -> List<Row> {
  claim succeeds == (roles.with_rank(user.role) is :coordinator | :admin)
  claim if succeeds {
    every row in result {
      db.commission(row.id) is some(saved)
        and saved.agreement is some(agreed)
        and has_figures_of(row, agreed.quote, saved)
    }
  }

  // Paying the daily figure for each day at the loom never comes to more than was earned.
  claim if succeeds {
    every row in result {
      db.commission(row.id) is some(saved) and row.daily_pay * saved.days_woven <= row.earnings
    }
  }

  // Both balances are the true ones, and a sari has them just if it has a cash book.
  claim if succeeds {
    every row in result {
      db.commission(row.id) is some(saved) and has_balances_of(row, saved, db.entries(row.id))
    }
  }

  viewer = access.viewer(user)
  taken = viewer.all_taken(db)
  taken.filter_map(found => row_for(found, listing.describe(db, viewer, found, now)))
}

fn row_for(found: Found, taken: Listing) -> Row? {
  claim (result is none)
    == (found.commission.agreement is none or taken.weaver is none or taken.taken_at is none)
  claim if result is some(row)
      and listing.has_pay_of(taken, found.commission)
      and found.commission.agreement?.quote == taken.terms.quote {
    row.id == taken.terms.id and has_figures_of(row, taken.terms.quote, found.commission)
  }

  quote = taken.terms.quote
  Row {
    id: taken.terms.id,
    title: taken.terms.offer.title,
    buyer_id: found.buyer_id,
    buyer: taken.buyer,
    weaver_id: try found.commission.agreement?.weaver_id,
    weaver: try taken.weaver,
    taken_on: today(try taken.taken_at),
    status: taken.terms.status,
    price: quote.price,
    materials: quote.costing.materials(),
    earnings: taken.earnings,
    days: quote.costing.days(),
    days_woven: taken.days_woven,
    paid_days: taken.paid_days,
    daily_pay: taken.daily_pay,
    is_under_minimum: taken.is_under_minimum,
    buyer_left: taken.buyer_side.map(it => it.balance.owed - it.balance.owed_back),
    weaver_left: taken.weaver_side.map(it => it.balance.owed - it.balance.owed_back),
    paid_ahead: taken.buyer_side?.balance.ahead else 0,
  }
}

// The figures are the quote's, and add up as a coordinator would check them by hand.
spec fn has_figures_of(row: Row, quote: Quote, saved: Commission) -> Bool {
  longest = max(row.days, saved.days_woven)
  row.price == quote.price
    and row.materials == quote.costing.materials()
    and row.days == quote.costing.days()
    and (row.earnings, row.paid_days) == listing.earned_by(saved, quote)
    and row.days_woven == saved.days_woven
    and row.daily_pay * longest <= row.price - row.materials < (row.daily_pay + 1) * longest
    and row.is_under_minimum == (row.daily_pay < quote.costing.rates.daily_minimum)
}

spec fn has_balances_of(row: Row, saved: Commission, entries: [book.Entry]) -> Bool {
  if not book.is_booked(saved) { return row.buyer_left is none and row.weaver_left is none }

  row.buyer_left is some(buyers)
    and row.weaver_left is some(weavers)
    and buyers - row.paid_ahead == book.left_on(saved, entries, :buyer)
    and weavers == book.left_on(saved, entries, :weaver)
}
