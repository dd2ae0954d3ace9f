// A commission's cash book: its entries as they're saved, what's due on it, and what's left.
import ../share/cash { Amount, Balance, Kind, Reference, Side }
import ./commission { Commission, Reason }

pub data Entry {
  id: Text,
  kind: Kind,
  amount: Amount,
  reference: Reference = "",
  recorder_id: Text,
  recorded_at: Moment,
  voiding: Voiding? = none,
}

pub data Voiding { voider_id: Text, voided_at: Moment, reason: Reason }

fn sum_of(entries: [Entry], kind: Kind) -> Int {
  entries.sum(entry => if entry.kind == kind and entry.voiding is none { entry.amount } else { 0 })
}

// What the buyer has paid, or the weaver has been paid, less what has gone back.
pub fn total(entries: [Entry], side: Side) -> Int {
  match side {
    :buyer => sum_of(entries, :received) - sum_of(entries, :refunded)
    :weaver => sum_of(entries, :paid) - sum_of(entries, :returned)
  }
}

pub fn top_ups(entries: [Entry]) -> Int { sum_of(entries, :top_up) }

// `buyer_limit` is the most that the buyer may have paid, and `to_weaver` is before any top-ups.
pub data Dues { from_buyer: Int, buyer_limit: Int, to_weaver: Int, top_up_limit: Int = 0 }

// Returns none if the commission has no cash book.
pub fn Dues.of(commission: Commission) -> Dues? {
  if not commission.has_book() { return none }
  quote = try commission.agreement?.quote
  (price, days_woven) = (quote.price, commission.days_woven)
  if commission.stage is :finished {
    top_up_limit = quote.shortfall(days_woven)
    return Dues { from_buyer: price, buyer_limit: price, to_weaver: price, top_up_limit }
  }

  cost = quote.cost_after(days_woven)
  if commission.stage is :weaving {
    return Dues { from_buyer: quote.costing.materials(), buyer_limit: price, to_weaver: cost }
  }

  to_weaver = if days_woven > 0 { cost } else { 0 }
  from_buyer = if commission.borne_by == :buyer { to_weaver } else { 0 }
  Dues { from_buyer, buyer_limit: from_buyer, to_weaver, top_up_limit: quote.shortfall(days_woven) }
}

pub fn Dues.balance(self, entries: [Entry], side: Side) -> Balance {
  due = if side is :buyer { @from_buyer } else { @to_weaver + top_ups(entries) }
  limit = if side is :buyer { @buyer_limit } else { due }
  paid = total(entries, side)
  Balance {
    due,
    total: paid,
    owed: max(0, due - paid),
    owed_back: max(0, paid - limit),
    ahead: max(0, min(paid, limit) - due),
  }
}

// The largest entry of this kind that can be added.
pub fn Dues.most_allowed(self, entries: [Entry], kind: Kind) -> Int {
  room = match kind {
    :received => @buyer_limit - total(entries, :buyer)
    :paid => @to_weaver + top_ups(entries) - total(entries, :weaver)
    :refunded | :returned => total(entries, kind.side)
    :top_up => @top_up_limit - top_ups(entries)
  }

  max(0, room)
}

// Every change to a book raises this, so it tells whether a screen is behind.
pub fn change_count(entries: [Entry]) -> Int {
  entries.size + entries.count(it => it.voiding is not none)
}
