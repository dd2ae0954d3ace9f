// What a weaver does: takes a commission from the board, records the days, and finishes it.
import calls { Seen }
import server/backend { Now, Tx, User }
import server/private_rows { Private }
import ../share/amounts { DayChange, DaysWoven, rupees }
import ../share/offer { Offer }
import ../share/quote { Quote }
import ../share/shown { Listing, Terms }
import ./access
import ./closing
import ./commission { Agreement, Commission }
import ./listing
import ./notices
import ./roles
import ./state { State }

// The best paid come first, and among equals the one that has waited longest.
export query board(user: User, db: State, now: Now) -> List<Listing> {
  claim if succeeds {
    every it in result { listing.is_fit_to_send(it, db, user, now) }
  }

  claim succeeds == (roles.with_rank(user.role) is not :buyer)
  claim if succeeds {
    every id: Text {
      if db.commission(id) is some(saved)
          and saved.stage is :open
          and not saved.offer.has_lapsed(now) {
        result.any(it => it.terms.id == id)
      }
    }
  }

  viewer = access.viewer(user)
  offers = viewer.open_offers(db).filter(found => not found.commission.offer.has_lapsed(now))
  listings = listing.describe_all(db, viewer, offers, now)
  listings.sorted_by(it => (-it.terms.quote.daily_pay(), it.posted_at))
}

// allow(mass-assignment): what was seen is only compared.
export mutation take_on(edit db: State, edit tx: Tx, seen: Seen<Terms>) {
  spec shown = seen.value

  // The weaver is bound to the very offer and figures that they sent back, and to nothing else.
  claim if succeeds {
    db.commission(shown.id) is some(taken)
      and taken.offer == shown.offer
      and taken.agreement?.quote == shown.quote
      and taken.agreement?.weaver_id == tx.user_id
      and taken.stage is :weaving
  }

  // Nothing changes but its stage and its agreement.
  claim if succeeds {
    (old db).commission(shown.id) is some(was)
      and db.commission(shown.id) is some(taken)
      and taken.agreement?.taken_at == tx.now
      and identical(taken, Commission { ..was, stage: :weaving, agreement: taken.agreement })
  }

  claim db.commissions.differs_only_at(old db.commissions, shown.id)

  // The rules would all hold if nobody could take anything.
  claim if old may_take(db, tx, shown) { succeeds }

  weaver = access.actor(tx)
  found = weaver.find_to(:take_on, db, seen.value.id)
  if weaver.loom_refusal(db) is some(reason) { fail calls.invalid(reason) }
  quote = db.quote_for(found.commission.offer)
  check_can_be_taken(found.commission.offer, quote, tx.now)
  seen.check_unchanged(
    listing.terms(db, found, tx.now),
    message: "The offer or the rates have changed since you saw them. Read the new terms first.",
  )

  agreement = Agreement(tx.user_id, tx.now, quote)
  taken = Commission { ..found.commission, stage: :weaving, agreement }
  db.commissions.put(found.id, Private(found.buyer_id, taken))
  notices.tell(edit tx, found.buyer_id, :taken, found)
}

// A weaver with room has sent back the current terms of someone else's offer, which is open and
// fair.
spec fn may_take(db: State, tx: Tx, shown: Terms) -> Bool {
  roles.with_rank(tx.role) is :weaver
    and db.loom_count(tx.user_id) < 3
    and db.commissions.row(shown.id)?.owner != tx.user_id
    and db.commission(shown.id) is some(open)
    and open.stage is :open
    and open.offer == shown.offer
    and db.is_todays_quote(shown.quote, open.offer)
    and shown.status is :fair
    and shown.quote.is_fair()
    and not open.offer.has_lapsed(tx.now)
}

fn check_can_be_taken(offer: Offer, quote: Quote, now: Moment) {
  // The rules would all hold if every offer were refused, so this claims just when one isn't.
  claim succeeds == (quote.is_fair() and not offer.has_lapsed(now))

  if offer.has_lapsed(now) {
    fail calls.invalid("The day that this was needed by has passed.")
  }

  if not quote.is_fair() {
    (pay, minimum) = (rupees(quote.daily_pay()), rupees(quote.costing.rates.daily_minimum))
    fail calls.invalid("This pays {pay} a day, which is below the minimum of {minimum}.")
  }
}

// The one that was taken last comes first.
export query mine(user: User, db: State, now: Now) -> List<Listing> {
  claim if succeeds {
    every it in result { listing.is_fit_to_send(it, db, user, now) }
  }

  claim if succeeds {
    every id: Text {
      if db.commission(id)?.agreement?.weaver_id == user.id { result.any(it => it.terms.id == id) }
    }
  }

  viewer = access.viewer(user)
  listings = listing.describe_all(db, viewer, viewer.work(db), now)
  listings.sorted_by(it => it.taken_at else it.posted_at).reversed()
}

// A negative count takes days off. This doesn't take the new total, so that a press counts even if
// its screen is behind. The total may go past the agreed days, which tells the cooperative that its
// estimate was too low.
export mutation add_days(edit db: State, edit tx: Tx, id: Text, count: DayChange) {
  claim if succeeds {
    (old db).commission(id) is some(was)
      and db.commission(id) is some(saved)
      and saved.days_woven == was.days_woven + count
      and identical(saved, Commission { ..was, days_woven: saved.days_woven })
  }

  claim if fails { identical(db, old db) }
  claim db.commissions.differs_only_at(old db.commissions, id)

  // Its weaver is only refused once it has left the loom, or if the total would be out of range.
  claim if (old db).commission(id) is some(was)
      and was.agreement?.weaver_id == tx.user_id
      and was.stage is :weaving
      and 0 <= was.days_woven + count <= 99_999 {
    succeeds
  }

  found = access.actor(tx).find_to(:work, db, id)
  days_woven = DaysWoven.of(found.commission.days_woven + count) else fail calls.invalid(
    if count < 0 { "The days can't go below 0." } else { "The days can't go above 99,999." }
  )
  db.commissions.put(id, Private(found.buyer_id, Commission { ..found.commission, days_woven }))
}

// allow(mass-assignment): what was seen is only compared.
export mutation finish(edit db: State, edit tx: Tx, seen: Seen<Terms>) {
  found = access.actor(tx).find_to(:work, db, seen.value.id)
  seen.check_unchanged(listing.terms(db, found, tx.now))
  closing.close(edit db, found, :finished, tx.now)
  notices.tell(edit tx, found.buyer_id, :finished, found)
}
