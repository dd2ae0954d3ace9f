// A commission as the page is told about it. src/listing.stet fills these in.
import ./amounts { DaysWoven }
import ./cash { Balance, Kind }
import ./offer { Offer }
import ./quote { Quote }

// An open offer is `fair`, `short` or `lapsed`, which depends on today's rates and date. One that
// has lapsed may fall short too, so ask `Terms.obstacle`.
pub type Status = fair | short | lapsed | weaving | finished | withdrawn | canceled

// All that someone's decision about a commission depends on. The page sends it back with the
// decision, which is refused if any of it has changed since.
pub data Terms { key id: Text, offer: Offer, quote: Quote, status: Status }

// What keeps every weaver from taking an open offer, until its buyer mends it.
pub type Obstacle = price | date | price_and_date

pub fn Terms.obstacle(self) -> Obstacle? {
  match @status {
    :short => :price
    :lapsed => if @quote.is_fair() { :date } else { :price_and_date }
    :fair | :weaving | :finished | :withdrawn | :canceled => none
  }
}

// The terms again, with what else a decision about money depends on.
pub data Standing { terms: Terms, days_woven: DaysWoven, book_changes: Int }

// What a person may do to a commission.
pub type Action = revise | withdraw | take_on | work | cancel | keep_book

pub data Listing {
  terms: Terms,
  buyer: Text,
  weaver: Text?,
  posted_at: Moment,
  taken_at: Moment?,
  closed_at: Moment?,
  cancel_reason: Text?,
  days_woven: DaysWoven,
  earnings: Int,
  paid_days: Int,  // the days that the earnings are for
  daily_pay: Int,
  is_under_minimum: Bool,
  would_be_late: Bool,
  is_own_order: Bool,
  actions: List<Action>,
  is_settled_outside: Bool,
  buyer_side: Statement?,
  weaver_side: Statement?,
  book_changes: Int,  // to the sides that are sent
}

pub fn Listing.standing(self) -> Standing {
  Standing { terms: @terms, days_woven: @days_woven, book_changes: @book_changes }
}

// It was canceled before its agreed days were woven, so it earns only part of what was agreed.
pub fn Listing.was_canceled_partway(self) -> Bool {
  has_book = @taken_at is not none and not @is_settled_outside
  @terms.status is :canceled and has_book and @days_woven < @terms.quote.costing.days()
}

// One side of a cash book.
pub data Statement { balance: Balance, entries: List<ShownEntry> }

pub data ShownEntry {
  key id: Text,
  kind: Kind,
  amount: Int,
  reference: Text,
  recorder: Text,
  recorded_at: Moment,
  voiding: ShownVoiding?,
}

pub data ShownVoiding { voider: Text, voided_at: Moment, reason: Text }
