// A commission as the page is told about it.
import ../share/amounts { DaysWoven }
import ../share/offer { Offer }
import ../share/quote { Quote }
import ./access { Action, Found, Viewer }
import ./account
import ./commission { Commission }
import ./state { State }

// An open offer is `fair`, `short` or `lapsed`, which depends on today's rates and date.
pub type Status = fair | short | lapsed | weaving | finished | withdrawn | canceled

// All that someone's decision about a commission depends on. The page sends it back with the
// decision, which is refused if any of it has changed since.
pub data Terms { key id: Text, offer: Offer, quote: Quote, status: Status }

pub data Listing {
  terms: Terms,
  buyer: Text,
  weaver: Text?,
  posted_at: Moment,
  taken_at: Moment?,
  closed_at: Moment?,
  cancel_reason: Text?,
  days_woven: DaysWoven,
  would_be_late: Bool,
  is_own_order: Bool,
  actions: List<Action>,
}

pub fn terms(db: State, found: Found, now: Moment) -> Terms {
  // People are shown what was agreed, whatever the price list says now.
  claim if found.commission.agreement is some(agreement) { result.quote == agreement.quote }

  offer = found.commission.offer
  quote = found.commission.agreement?.quote else db.quote_for(offer)
  status: Status = match found.commission.stage {
    :open if offer.has_lapsed(now) => :lapsed
    :open => if quote.is_fair() { :fair } else { :short }
    :weaving => :weaving
    :finished => :finished
    :withdrawn => :withdrawn
    :canceled => :canceled
  }

  Terms { id: found.id, offer, quote, status }
}

pub fn describe(db: State, viewer: Viewer, found: Found, now: Moment) -> Listing {
  Commission { agreement, posted_at, closed_at, days_woven, .. } = found.commission
  shown = terms(db, found, now)
  Listing {
    terms: shown,
    buyer: account.name_of(db, found.buyer_id),
    weaver: agreement.map(it => account.name_of(db, it.weaver_id)),
    posted_at,
    taken_at: agreement?.taken_at,
    closed_at,
    cancel_reason: found.commission.cancel_reason,
    days_woven,
    would_be_late: shown.status is :fair
      and shown.offer.would_be_late(shown.quote.costing.days(), now),
    is_own_order: found.buyer_id == viewer.id,
    actions: viewer.actions(found),
  }
}
