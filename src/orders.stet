// What a buyer does: posts an offer, and changes or withdraws it until a weaver takes it.
import calls { Edit, Seen }
import server/backend { Now, Tx, User }
import server/private_rows { Private }
import ../share/offer { Offer }
import ../share/shown { Listing, Terms }
import ./access { Found }
import ./closing
import ./commission { Commission }
import ./listing
import ./state { State, max_daily_offers, max_open_offers }

// The newest come first.
export query mine(user: User, db: State, now: Now) -> List<Listing> {
  claim if succeeds {
    every it in result { listing.is_fit_to_send(it, db, user, now) }
  }

  claim succeeds and every id: Text {
    if db.commissions.row(id)?.owner == user.id { result.any(it => it.terms.id == id) }
  }

  viewer = access.viewer(user)
  listing.describe_all(db, viewer, viewer.orders(db).reversed(), now)
}

export query one(user: User, db: State, now: Now, id: Text) -> Listing {
  claim if succeeds {
    result.terms.id == id and listing.is_fit_to_send(result, db, user, now)
  }

  viewer = access.viewer(user)
  listing.describe(db, viewer, viewer.find(db, id), now)
}

export mutation post(edit db: State, edit tx: Tx, offer: Offer) -> Text {
  check_offer(db, offer, tx.now, [])
  if db.open_offer_count(tx.user_id) >= max_open_offers {
    fail calls.invalid(
      "You have {max_open_offers} open offers. Withdraw one before you post another."
    )
  }

  if db.daily_offer_count(tx.user_id, tx.now) >= max_daily_offers {
    fail calls.invalid(
      "You've posted {max_daily_offers} offers today that no weaver has taken. You can post more tomorrow."
    )
  }

  id = tx.new_id()
  db.commissions.insert(id, Private(tx.user_id, Commission { offer, posted_at: tx.now }))
  id
}

export mutation revise(edit db: State, edit tx: Tx, id: Text, change: Edit<Offer>) -> Offer {
  found = access.actor(tx).find_to(:revise, db, id)
  offer = change.over(found.commission.offer)
  replace_offer(edit db, found, offer, tx.now)
  offer
}

// Follows the advice on a short offer. That came from the rates, which `revise` doesn't compare.
// allow(mass-assignment): what was seen is only compared.
export mutation mend(edit db: State, edit tx: Tx, seen: Seen<Terms>, mended: Offer) {
  spec shown = seen.value

  // The advice was worked out from the saved offer and today's price list.
  claim if succeeds {
    (old db).commission(shown.id) is some(was)
      and was.offer == shown.offer
      and db.is_todays_quote(shown.quote, shown.offer)
      and identical(db.commission(shown.id), some(Commission { ..was, offer: mended }))
  }

  claim db.commissions.differs_only_at(old db.commissions, shown.id)

  found = access.actor(tx).find_to(:revise, db, seen.value.id)
  seen.check_unchanged(listing.terms(db, found, tx.now))
  replace_offer(edit db, found, mended, tx.now)
}

fn replace_offer(edit db: State, found: Found, offer: Offer, now: Moment) {
  check_offer(db, offer, now, found.commission.offer.feature_ids)
  db.commissions.put(found.id, Private(found.buyer_id, Commission { ..found.commission, offer }))
}

// allow(mass-assignment): what was seen is only compared.
export mutation withdraw(edit db: State, edit tx: Tx, seen: Seen<Terms>) {
  found = access.actor(tx).find_to(:withdraw, db, seen.value.id)
  seen.check_unchanged(listing.terms(db, found, tx.now))
  closing.close(edit db, found, :withdrawn, tx.now)
}

// `earlier_ids` are the features that the offer already had, which it may keep once they're
// retired.
fn check_offer(db: State, offer: Offer, now: Moment, earlier_ids: [Text]) {
  if db.rates is none {
    fail calls.invalid("The cooperative hasn't set its rates yet.")
  }

  if offer.has_lapsed(now) {
    fail calls.invalid("That date has passed.", field: "needed_by")
  }

  for id in offer.feature_ids {
    feature = db.features.get(id) else fail calls.invalid("That feature isn't on the price list.")
    if feature.is_retired and not earlier_ids.has(id) {
      fail calls.invalid("The cooperative no longer offers “{feature.details.name}”.")
    }
  }
}
