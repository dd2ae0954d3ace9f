// What the server saves, and the rules that it follows. Rows are held in memory, and each change is
// synced to a log on disk before the reply is sent.
import server/members
import server/private_rows { Private }
import server/saved_state
import server/store
import ../share/catalog { FeatureDetails, Rates }
import ../share/offer { Offer, today }
import ../share/quote { Costing, Line, Quote }
import ./book
import ./commission { Commission, CommissionIndexes }
import ./commission_rules
import ./old_prices { OldPrices }
import ./roles { Role }

// A form shows the message that follows each `where`.
pub type UserName = Text
  where not it.is_blank() and it.char_count() <= 100, "Enter a name of up to 100 characters."

pub data SavedFeature { details: FeatureDetails, is_retired: Bool = false }

pub type State {
  // By user id. Show these to others, and not email addresses.
  pub names: store.Table<Text, UserName> = store.Table(),
  pub rates: Rates? = none,
  pub features: store.Table<Text, SavedFeature> = store.Table(),  // by id
  pub commissions: store.Table<Text, Private<Commission>, store.InMemory, CommissionIndexes> =
    store.Table(),
  pub old_prices: OldPrices = OldPrices {},

  // By commission id, with the oldest entry first. A book has no row until its first entry.
  pub books: store.Table<Text, Private<List<book.Entry>>> = store.Table(),

  // By an invitee's user id, the id of whoever last sent their invitation. The row stays once
  // they've accepted. An invitation from before senders were saved has none.
  pub senders: store.Table<Text, Text> = store.Table(),
}

pub State is store.Tables

// Prices an offer at today's rates.
pub fn State.quote_for(self, offer: Offer) -> Quote {
  // The rules and the mutations both call this, so only this claim would notice a slip in it.
  claim @is_todays_quote(result, offer)

  rates = @rates else panic("an offer is only posted once there are rates")
  lines = offer.feature_ids.map(id => {
    Line(id, @features.get(id)?.details else panic("a feature is never deleted"))
  })

  Quote { price: offer.price, costing: Costing { rates, lines } }
}

// The quote has the offer's price, today's rates, and each of its features just as it's listed.
pub spec fn State.is_todays_quote(self, quote: Quote, offer: Offer) -> Bool {
  quote.price == offer.price
    and some(quote.costing.rates) == @rates
    and quote.costing.lines.size == offer.feature_ids.size
    and every i, line in quote.costing.lines { line.id == offer.feature_ids[i] and @lists(line) }
}

pub spec fn State.lists(self, line: Line) -> Bool {
  @features.row(line.id) is some(feature)
    and line.name == feature.details.name
    and line.motif == feature.details.motif
    and line.materials == feature.details.materials
    and line.days == feature.details.days
}

// A saved commission, for claims to speak of. Code has to go through access.stet.
pub spec fn State.commission(self, id: Text) -> Commission? {
  row = try @commissions.row(id)
  row.read(private_rows.read_as(row.owner))
}

// All of a commission's entries, likewise.
pub spec fn State.entries(self, id: Text) -> List<book.Entry> {
  row = @books.row(id) else return []
  row.read(private_rows.read_as(row.owner)) else []
}

// This keeps one buyer from filling the board.
pub const max_open_offers = 10

pub fn State.open_offer_count(self, buyer_id: Str) -> Int {
  @commissions.count_by(it => it.open, buyer_id)
}

// Anyone can join, and no commission is erased, so this keeps one buyer from filling the store. An
// offer that a weaver has taken doesn't count, so a shop can order as much as will be woven.
pub const max_daily_offers = 30

pub fn State.daily_offer_count(self, buyer_id: Str, now: Moment) -> Int {
  @commissions.count_by(it => it.untaken, (buyer_id, today(now)))
}

// This keeps one weaver from emptying the board.
pub const max_on_loom = 3

// The commissions that a weaver has taken, and that are neither finished nor canceled.
pub fn State.loom_count(self, weaver_id: Str) -> Int {
  @commissions.count_by(it => it.on_loom, weaver_id)
}

pub const database = saved_state.Database<State>.new()

// Users sign in with an email address that they've shown is theirs. Their session is in a cookie.
pub const store_options: saved_state.Options = saved_state.Options {
  members: members.Options {
    token_transport: :cookie,
    names: :confirmed_emails,
    // So that an admin who leaves can be removed by another. Any admin can then demote or disable
    // the rest.
    top_role: Role.admin.rank,
  },
}

pub State is saved_state.Stored {
  keeps_members = true
  keeps_jobs = true
  staff_role = Role.coordinator.rank  // The lowest rank for an export that takes `Staff`.

  // This runs after every change, whichever mutation, job or sign-up made it. If a rule is broken,
  // nothing is saved.
  fn rules(before: State, after: State, edit tx: saved_state.Tx) {
    State { names, rates, features, commissions, old_prices, books: _, senders: _ } = after

    only_own_name = names.all_changes(before.names, (member_id, _, _) => member_id == tx.user_id)
    tx.guard_rule(
      "only a coordinator can set someone else's name",
      only_own_name or tx.role >= Role.coordinator.rank,
    )

    same_features = features.all_changes(before.features, (_, _, _) => false)
    kept_price_list = tx.keeps_rule(
      "only a coordinator changes the price list",
      (same_features and rates == before.rates) or tx.role >= Role.coordinator.rank,
    )
    proved require kept_price_list

    // Open offers are priced from these.
    kept_listed = tx.keeps_rule(
      "a feature is never deleted, and the rates are never cleared",
      features.all_changes(before.features, (_, _, feature) => feature is not none)
        and (rates is not none or before.rates is none),
    )
    proved require kept_listed

    tx.guard_rule(
      "an offer has only features from the price list",
      commission_rules.offers_can_be_priced(before, after),
    )

    kept_current = tx.keeps_rule(
      "an offer needs rates, and gains only features that are listed and not retired",
      commission_rules.adds_only_current_features(before, after),
    )
    proved require kept_current

    kept_designs = tx.keeps_rule(
      "a feature keeps its name and drawing while an open offer has it",
      commission_rules.open_designs_stay(before, after),
    )
    proved require kept_designs

    within_limit = commissions.all_new_values(
      before.commissions,
      stored => stored.owner,
      buyer_id => after.open_offer_count(buyer_id) <= max_open_offers,
    )
    kept_limit = tx.keeps_rule("a buyer has at most ten open offers", within_limit)
    proved require kept_limit

    kept_daily_limit = tx.keeps_rule(
      "a buyer posts at most thirty offers a day that no weaver takes",
      commissions.all_new_values(
        before.commissions,
        stored => stored.owner,
        buyer_id => after.daily_offer_count(buyer_id, tx.now) <= max_daily_offers,
      ),
    )
    proved require kept_daily_limit

    kept_buyers = tx.keeps_rule(
      "only its buyer posts, changes or withdraws an offer",
      commission_rules.only_buyers_offer(before, after, tx.user_id),
    )
    proved require kept_buyers

    kept_closed = tx.keeps_rule(
      "a commission is never erased, and one that's closed stays as it is",
      commission_rules.closed_ones_stay(before, after),
    )
    proved require kept_closed

    kept_minimum = tx.keeps_rule(
      "nobody takes a commission that pays less than the daily minimum",
      commission_rules.taken_at_a_fair_price(before, after),
    )
    proved require kept_minimum

    kept_agreements = tx.keeps_rule(
      "once it's taken, a commission's weaver, price and features never change",
      commission_rules.agreements_stay(before, after),
    )
    proved require kept_agreements

    kept_weavers = tx.keeps_rule(
      "only a weaver takes a commission, in their own name, and not their own order",
      commission_rules.only_weavers_take(before, after, tx.user_id, roles.with_rank(tx.role)),
    )
    proved require kept_weavers

    kept_work = tx.keeps_rule(
      "only its weaver records the work on a commission",
      commission_rules.only_its_weaver_works(before, after, tx.user_id),
    )
    proved require kept_work

    kept_cancellations = tx.keeps_rule(
      "only a coordinator cancels a commission",
      commission_rules.only_coordinators_cancel(before, after, roles.with_rank(tx.role)),
    )
    proved require kept_cancellations

    kept_reasons = tx.keeps_rule(
      "canceling gives a reason, and nothing else sets or changes one",
      commission_rules.only_canceling_gives_a_reason(before, after),
    )
    proved require kept_reasons

    kept_beginnings = tx.keeps_rule(
      "a commission begins as an open offer",
      commission_rules.begins_open(before, after),
    )
    proved require kept_beginnings

    kept_dates = tx.keeps_rule(
      "a commission's dates are when it was posted, taken and closed",
      commission_rules.dates_are_true(before, after, tx.now),
    )
    proved require kept_dates

    kept_closing_quotes = tx.keeps_rule(
      "an offer that closes untaken keeps the figures that it had",
      commission_rules.closing_saves_the_quote(before, after),
    )
    proved require kept_closing_quotes

    same_old_prices = old_prices.rates == before.old_prices.rates
      and old_prices.features.all_changes(before.old_prices.features, (_, _, _) => false)
    kept_old_prices = tx.keeps_rule(
      "the old prices never change once they're copied",
      same_old_prices or before.old_prices.rates is none,
    )
    proved require kept_old_prices

    kept_lapses = tx.keeps_rule(
      "nobody offers or takes a sari for a day that has passed",
      commission_rules.lapsed_offers_wait(before, after, tx.now),
    )
    proved require kept_lapses

    kept_looms = tx.keeps_rule(
      "a weaver only takes a commission if that leaves at most three on their loom",
      commission_rules.looms_have_room(before, after),
    )
    proved require kept_looms

    kept_books = tx.keeps_rule(
      "a taken commission keeps its cash book when it closes",
      commission_rules.closing_keeps_the_book(before, after),
    )
    proved require kept_books

    kept_bearers = tx.keeps_rule(
      "canceling says who bears the days recorded, and nobody passes on those of their own order",
      commission_rules.canceled_work_is_borne(before, after, tx.user_id),
    )
    proved require kept_bearers

    kept_entries = tx.keeps_rule(
      "an entry says who recorded or voided it and when, and is never edited or erased",
      commission_rules.entries_stay(before, after, tx.user_id, tx.now),
    )
    proved require kept_entries

    kept_bookkeepers = tx.keeps_rule(
      "only a coordinator who neither ordered nor took a commission changes its cash book",
      commission_rules.only_others_keep_books(before, after, tx.user_id, roles.with_rank(tx.role)),
    )
    proved require kept_bookkeepers

    kept_dues = tx.keeps_rule(
      "no receipt, payment or top-up passes its limit",
      commission_rules.entries_keep_to_dues(before, after),
    )
    proved require kept_dues

    kept_totals = tx.keeps_rule(
      "nothing takes a buyer's or a weaver's total below zero",
      commission_rules.totals_stay_above_zero(before, after),
    )
    proved require kept_totals
  }
}
