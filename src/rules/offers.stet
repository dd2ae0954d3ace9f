// How an offer may be posted or changed.
import server/saved_state { Tx }
import ../state { State, max_daily_offers, max_open_offers }
import ./changes { every_change }

pub fn check(before: State, after: State, edit tx: Tx) {
  tx.guard_rule(
    "an offer has only features from the price list",
    offers_can_be_priced(before, after),
  )

  kept_current = tx.keeps_rule(
    "an offer needs rates, and gains only features that are listed and not retired",
    adds_only_current_features(before, after),
  )
  proved require kept_current

  kept_buyers = tx.keeps_rule(
    "only its buyer posts, changes or withdraws an offer",
    only_buyers_offer(before, after, tx.user_id),
  )
  proved require kept_buyers

  kept_lapses = tx.keeps_rule(
    "nobody offers or takes a sari for a day that has passed",
    lapsed_offers_wait(before, after, tx.now),
  )
  proved require kept_lapses

  kept_limit =
    tx.keeps_rule("a buyer has at most ten open offers", within_open_limit(before, after))
  proved require kept_limit

  kept_daily_limit = tx.keeps_rule(
    "a buyer posts at most thirty offers a day that no weaver takes",
    within_daily_limit(before, after, tx.now),
  )
  proved require kept_daily_limit
}

// An offer that couldn't be priced would break the board for every weaver.
fn offers_can_be_priced(before: State, after: State) -> Bool {
  every_change(before, after, change => {
    after.rates is not none and change.after.offer.feature_ids.all(id => after.features.has(id))
  })
}

// An offer may keep a feature that has been retired since.
fn adds_only_current_features(before: State, after: State) -> Bool {
  every_change(before, after, change => {
    if change.before is none and after.rates is none { return false }
    change.after.offer.feature_ids.all(id => {
      is_kept = change.before is some(previous) and previous.offer.feature_ids.has(id)
      is_kept or after.features.get(id)?.is_retired == false
    })
  })
}

fn only_buyers_offer(before: State, after: State, user_id: Str) -> Bool {
  every_change(before, after, change => {
    is_buyers_change = change.moves_to(:withdrawn) or change.before?.offer != change.after.offer
    not is_buyers_change or change.buyer_id == user_id
  })
}

fn lapsed_offers_wait(before: State, after: State, now: Moment) -> Bool {
  every_change(before, after, change => {
    is_offered = change.before?.offer != change.after.offer
    is_taken = change.new_agreement() is not none
    not (is_offered or is_taken) or not change.after.offer.has_lapsed(now)
  })
}

fn within_open_limit(before: State, after: State) -> Bool {
  after.commissions.all_new_values(
    before.commissions,
    stored => stored.owner,
    buyer_id => after.open_offer_count(buyer_id) <= max_open_offers,
  )
}

fn within_daily_limit(before: State, after: State, now: Moment) -> Bool {
  after.commissions.all_new_values(
    before.commissions,
    stored => stored.owner,
    buyer_id => after.daily_offer_count(buyer_id, now) <= max_daily_offers,
  )
}
