// A commission's cash book: its entries as they're saved, what's due on it, and what's left.
import ../share/cash { Amount, Balance, Kind, Reference, Side }
import ../share/quote { Quote }
import ./commission { Commission, Reason }

pub data Entry {
  id: Text,
  kind: Kind,
  amount: Amount,
  reference: Reference = "",
  recorder_id: Text,
  recorded_at: Moment,
  voiding: Voiding? = none,
}

pub data Voiding { voider_id: Text, voided_at: Moment, reason: Reason }

fn sum_of(entries: [Entry], kind: Kind) -> Int {
  entries.sum(entry => if entry.kind == kind and entry.voiding is none { entry.amount } else { 0 })
}

// What the buyer has paid, or the weaver has been paid, less what has gone back.
pub fn total(entries: [Entry], side: Side) -> Int {
  claim result == money_on(entries, side)

  match side {
    :buyer => sum_of(entries, :received) - sum_of(entries, :refunded)
    :weaver => sum_of(entries, :paid) - sum_of(entries, :returned)
  }
}

pub fn top_ups(entries: [Entry]) -> Int { sum_of(entries, :top_up) }

// `buyer_limit` is the most that the buyer may have paid, and `to_weaver` is before any top-ups.
pub data Dues { from_buyer: Int, buyer_limit: Int, to_weaver: Int, top_up_limit: Int = 0 }

// Returns none if the commission has no cash book.
pub fn Dues.of(commission: Commission) -> Dues? {
  claim (result is not none) == is_booked(commission)
  claim if result is some(dues) and commission.agreement is some(agreed) {
    (dues.from_buyer, dues.to_weaver) == due_on(commission, agreed.quote)
      and dues.buyer_limit
        == if commission.stage is :weaving { agreed.quote.price } else { dues.from_buyer }
  }

  // Top-ups are only for a closed sari that's under the minimum, and only bring it up to that.
  claim if result is some(dues) and commission.agreement?.quote is some(agreed) {
    dues.top_up_limit == top_up_room(commission, agreed)
  }

  // However the work went, no more than the agreed price is due from a buyer, or taken from them.
  claim if result is some(dues) {
    commission.agreement is some(agreed)
      and 0 <= dues.from_buyer <= dues.buyer_limit <= agreed.quote.price
  }

  // A weaver who has begun is never left paying for the silk, whoever bears it.
  claim if result is some(dues) and commission.days_woven > 0 {
    commission.agreement is some(agreed) and dues.to_weaver > agreed.quote.costing.materials()
  }

  if not commission.has_book() { return none }
  quote = try commission.agreement?.quote
  (price, days_woven) = (quote.price, commission.days_woven)
  if commission.stage is :finished {
    top_up_limit = quote.shortfall(days_woven)
    return Dues { from_buyer: price, buyer_limit: price, to_weaver: price, top_up_limit }
  }

  cost = quote.cost_after(days_woven)
  if commission.stage is :weaving {
    return Dues { from_buyer: quote.costing.materials(), buyer_limit: price, to_weaver: cost }
  }

  to_weaver = if days_woven > 0 { cost } else { 0 }
  from_buyer = if commission.borne_by == :buyer { to_weaver } else { 0 }
  Dues { from_buyer, buyer_limit: from_buyer, to_weaver, top_up_limit: quote.shortfall(days_woven) }
}

pub fn Dues.balance(self, entries: [Entry], side: Side) -> Balance {
  due = if side is :buyer { @from_buyer } else { @to_weaver + top_ups(entries) }
  limit = if side is :buyer { @buyer_limit } else { due }
  paid = total(entries, side)
  Balance {
    due,
    total: paid,
    owed: max(0, due - paid),
    owed_back: max(0, paid - limit),
    ahead: max(0, min(paid, limit) - due),
  }
}

// The largest entry of this kind that can be added.
pub fn Dues.most_allowed(self, entries: [Entry], kind: Kind) -> Int {
  room = match kind {
    :received => @buyer_limit - total(entries, :buyer)
    :paid => @to_weaver + top_ups(entries) - total(entries, :weaver)
    :refunded | :returned => total(entries, kind.side)
    :top_up => @top_up_limit - top_ups(entries)
  }

  max(0, room)
}

pub fn Dues.with_entry(self, entries: [Entry], entry: Entry) -> List<Entry> {
  proved require entry.amount <= @most_allowed(entries, entry.kind)
  claim identical(result[..], entries + [entry])
  claim money_on(result, :buyer) >= min(0, money_on(entries, :buyer))
  claim money_on(result, :weaver) >= min(0, money_on(entries, :weaver))

  entries + [copy entry]
}

pub fn with_voided(entries: [Entry], at: Int, voiding: Voiding) -> List<Entry> {
  require 0 <= at < entries.size
  claim result.size == entries.size and identical(result[at], Entry { ..entries[at], voiding })
  claim every i in 0..entries.size { i == at or identical(result[i], entries[i]) }
  claim entries[at].kind.side is :buyer or money_on(result, :buyer) == money_on(entries, :buyer)
  claim entries[at].kind.side is :weaver or money_on(result, :weaver) == money_on(entries, :weaver)

  var corrected: List<Entry> = copy entries
  corrected[at].voiding = voiding
  corrected
}

// Every change to a book raises this, so it tells whether a screen is behind.
pub fn change_count(entries: [Entry]) -> Int {
  entries.size + entries.count(it => it.voiding is not none)
}

// ## The rules in NOTES.md, for claims
// These do their own sums, so that a slip in the ones above can't hide.

pub spec fn is_booked(commission: Commission) -> Bool {
  commission.agreement is not none and (commission.stage is :weaving or commission.closed_with_book)
}

spec fn wages_on(commission: Commission, agreed: Quote) -> Int {
  if commission.stage is :finished {
    agreed.earnings()
  } else {
    agreed.wages_after(commission.days_woven)
  }
}

// What's due from the buyer, and to the weaver before any top-ups.
spec fn due_on(commission: Commission, agreed: Quote) -> (Int, Int) {
  materials = agreed.costing.materials()
  cost = materials + wages_on(commission, agreed)
  match commission.stage {
    :weaving => (materials, cost)
    :finished => (agreed.price, agreed.price)
    _ if commission.days_woven == 0 => (0, 0)
    _ => (if commission.borne_by == :buyer { cost } else { 0 }, cost)
  }
}

spec fn top_up_room(commission: Commission, agreed: Quote) -> Int {
  minimum = agreed.costing.rates.daily_minimum
  if commission.stage is :weaving or agreed.daily_pay_after(commission.days_woven) >= minimum {
    return 0
  }

  commission.days_woven * minimum - wages_on(commission, agreed)
}

pub spec fn money_on(entries: [Entry], side: Side) -> Int {
  entries.sum(entry => match (side, entry.kind, entry.voiding) {
    (:buyer, :received, none) | (:weaver, :paid, none) => entry.amount
    (:buyer, :refunded, none) | (:weaver, :returned, none) => -entry.amount
    _ => 0
  })
}

// What's due on one side, less the money that's recorded and not voided.
pub spec fn left_on(commission: Commission, entries: [Entry], side: Side) -> Int {
  agreed = commission.agreement?.quote else return 0
  (from_buyer, to_weaver) = due_on(commission, agreed)
  topped_up =
    entries.sum(it => if it.kind is :top_up and it.voiding is none { it.amount } else { 0 })
  (if side is :buyer { from_buyer } else { to_weaver + topped_up }) - money_on(entries, side)
}

// Whoever has had too much owes it back. But a buyer whose sari is on the loom may be ahead, up to
// the price.
pub spec fn is_balance_of(
  shown: Balance,
  commission: Commission,
  entries: [Entry],
  side: Side,
) -> Bool {
  price = commission.agreement?.quote.price else return false
  left = left_on(commission, entries, side)
  may_be_ahead = side is :buyer and commission.stage is :weaving
  shown.total == money_on(entries, side)
    and shown.due - shown.total == left
    and shown.owed - shown.owed_back - shown.ahead == left
    and shown.owed == max(0, left)
    and shown.owed_back == max(0, if may_be_ahead { shown.total - price } else { -left })
}
