// Describes a commission for the page, in the types of share/shown.stet.
import server/backend { User }
import ../share/offer { Offer }
import ../share/quote { Quote }
import ../share/shown { Listing, Standing, Status, Terms }
import ./access { Found, Viewer }
import ./account
import ./book
import ./commission { Commission, Stage }
import ./roles
import ./state { State }
import ./statement

pub fn terms(db: State, found: Found, now: Moment) -> Terms {
  claim are_terms_of(result, db, found, now)

  offer = found.commission.offer
  quote = quote_of(db, found.commission)
  status: Status = match found.commission.stage {
    :open if offer.has_lapsed(now) => :lapsed
    :open => if quote.is_fair() { :fair } else { :short }
    :weaving => :weaving
    :finished => :finished
    :withdrawn => :withdrawn
    :canceled => :canceled
  }

  Terms { id: found.id, offer, quote, status }
}

pub fn standing(db: State, viewer: Viewer, found: Found, now: Moment) -> Standing {
  Standing {
    terms: terms(db, found, now),
    days_woven: found.commission.days_woven,
    book_changes: book.change_count(viewer.entries(db, found)),
  }
}

// The stage, the days and the number of entries and voidings are those that are saved.
pub spec fn is_current(shown: Standing, db: State) -> Bool {
  saved = db.commission(shown.terms.id) else return false
  entries = db.entries(shown.terms.id)
  is_same_stage = match shown.terms.status {
    :fair | :short | :lapsed => saved.stage is :open
    :weaving => saved.stage is :weaving
    :finished => saved.stage is :finished
    :withdrawn => saved.stage is :withdrawn
    :canceled => saved.stage is :canceled
  }

  is_same_stage
    and shown.days_woven == saved.days_woven
    and shown.book_changes == entries.size + entries.count(it => it.voiding is not none)
}

fn quote_of(db: State, commission: Commission) -> Quote {
  if commission.stage is :open { return db.quote_for(commission.offer) }
  commission.agreement?.quote
    else commission.closing_quote
    else db.old_prices.quote_for(commission.offer)
}

// Only an open offer follows today's rates. Any other keeps what was agreed, or what it closed
// with.
pub spec fn are_terms_of(shown: Terms, db: State, found: Found, now: Moment) -> Bool {
  has_right_quote = match (found.commission.agreement, found.commission.closing_quote) {
    (some(agreement), _) => shown.quote == agreement.quote
    _ if found.commission.stage is :open => db.is_todays_quote(shown.quote, found.commission.offer)
    (_, some(kept)) => shown.quote == kept
    (_, none) => db.old_prices.gives(shown.quote, found.commission.offer)
  }

  shown.id == found.id
    and shown.offer == found.commission.offer
    and has_right_quote
    and is_status_of(shown, found.commission.stage, now)
}

spec fn is_status_of(shown: Terms, stage: Stage, now: Moment) -> Bool {
  is_on_board = stage is :open and not shown.offer.has_lapsed(now)
  minimum = shown.quote.costing.rates.daily_minimum
  match shown.status {
    :fair => is_on_board and shown.quote.daily_pay() >= minimum
    :short => is_on_board and shown.quote.daily_pay() < minimum
    :lapsed => stage is :open and not is_on_board
    :weaving => stage is :weaving
    :finished => stage is :finished
    :withdrawn => stage is :withdrawn
    :canceled => stage is :canceled
  }
}

// The pay goes by the days that were recorded, and is marked by the minimum that was agreed.
pub spec fn has_pay_of(listing: Listing, commission: Commission) -> Bool {
  listing.days_woven == commission.days_woven
    and (listing.earnings, listing.paid_days) == earned_by(commission, listing.terms.quote)
    and listing.daily_pay == listing.terms.quote.daily_pay_after(commission.days_woven)
    and listing.is_under_minimum
      == (commission.agreement is some(agreed)
        and listing.daily_pay < agreed.quote.costing.rates.daily_minimum)
}

// A canceled sari earns its wages, unless it closed before there were cash books.
pub spec fn earned_by(commission: Commission, quote: Quote) -> (Int, Int) {
  if commission.stage is :canceled
      and commission.agreement is not none
      and commission.closed_with_book {
    (quote.wages_after(commission.days_woven), commission.days_woven)
  } else {
    (quote.price - quote.costing.materials(), max(quote.costing.days(), commission.days_woven))
  }
}

// It has just the sides of the cash book that the table in NOTES.md gives this user. A query's
// claim uses this, so that it doesn't take the word of the Viewer that the query made.
spec fn has_sides_allowed_to(listing: Listing, db: State, found: Found, user: User) -> Bool {
  role = roles.with_rank(user.role)
  sees_buyers = access.may_see_side(user.id, role, found, :buyer)
  sees_weavers = access.may_see_side(user.id, role, found, :weaver)
  statement.is_statement_of(listing.buyer_side, db, found, :buyer, sees_buyers)
    and statement.is_statement_of(listing.weaver_side, db, found, :weaver, sees_weavers)
}

// The listing has the true terms, pay and cash book of a saved commission, and it's one that the
// user may see.
pub spec fn is_fit_to_send(listing: Listing, db: State, user: User, now: Moment) -> Bool {
  id = listing.terms.id
  db.commissions.row(id) is some(row)
    and db.commission(id) is some(commission)
    and are_terms_of(listing.terms, db, Found { id, buyer_id: row.owner, commission }, now)
    and has_pay_of(listing, commission)
    and has_sides_allowed_to(listing, db, Found { id, buyer_id: row.owner, commission }, user)
    and access.may_see(user.id, roles.with_rank(user.role), row.owner, commission)
}

pub fn describe(db: State, viewer: Viewer, found: Found, now: Moment) -> Listing {
  claim are_terms_of(result.terms, db, found, now)
  claim has_pay_of(result, found.commission)
  claim has_sides_seen_by(result, db, viewer, found)
  claim result.taken_at == found.commission.agreement?.taken_at

  Commission { agreement, posted_at, closed_at, days_woven, .. } = found.commission
  shown = terms(db, found, now)
  daily_pay = shown.quote.daily_pay_after(days_woven)
  is_cut_short = shown.status is :canceled and found.commission.has_book()
  Listing {
    terms: shown,
    buyer: account.name_of(db, found.buyer_id),
    weaver: agreement.map(it => account.name_of(db, it.weaver_id)),
    posted_at,
    taken_at: agreement?.taken_at,
    closed_at,
    cancel_reason: found.commission.cancel_reason,
    days_woven,
    earnings: if is_cut_short {
      shown.quote.wages_after(days_woven)
    } else {
      shown.quote.earnings()
    },
    paid_days: if is_cut_short { days_woven } else { shown.quote.paid_days(days_woven) },
    daily_pay,
    is_under_minimum: agreement is not none and daily_pay < shown.quote.costing.rates.daily_minimum,
    would_be_late: shown.status is :fair
      and shown.offer.would_be_late(shown.quote.costing.days(), now),
    is_own_order: found.buyer_id == viewer.id,
    actions: viewer.actions(found),
    is_settled_outside: agreement is not none and not found.commission.has_book(),
    buyer_side: statement.of(db, viewer, found, :buyer),
    weaver_side: statement.of(db, viewer, found, :weaver),
    book_changes: book.change_count(viewer.entries(db, found)),
  }
}

// This is a loop because the prover can't be relied on to follow `map` to something as large as a
// Listing.
pub fn describe_all(db: State, viewer: Viewer, all: [Found], now: Moment) -> List<Listing> {
  claim result.size == all.size
  claim every i, listing in result { describes(listing, db, viewer, all[i], now) }

  var listings = List<Listing>()
  for done, found in all {
    invariant listings.size == done
    invariant every i, listing in listings { describes(listing, db, viewer, all[i], now) }

    listings.push(describe(db, viewer, found, now))
  }

  listings
}

pub spec fn describes(
  listing: Listing,
  db: State,
  viewer: Viewer,
  found: Found,
  now: Moment,
) -> Bool {
  are_terms_of(listing.terms, db, found, now)
    and has_pay_of(listing, found.commission)
    and has_sides_seen_by(listing, db, viewer, found)
}

// It has just the sides that `Viewer.sees` lets through. That's all that `describe` can claim,
// since it's given a Viewer and not the user. It's a step toward `has_sides_allowed_to`.
spec fn has_sides_seen_by(listing: Listing, db: State, viewer: Viewer, found: Found) -> Bool {
  (sees_buyers, sees_weavers) = (viewer.sees(found, :buyer), viewer.sees(found, :weaver))
  statement.is_statement_of(listing.buyer_side, db, found, :buyer, sees_buyers)
    and statement.is_statement_of(listing.weaver_side, db, found, :weaver, sees_weavers)
}
