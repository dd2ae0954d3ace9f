// What the server saves, and the rules that it follows. Rows are held in memory, and each change is
// synced to a log on disk before the reply is sent.
import server/members
import server/private_rows { Private }
import server/saved_state
import server/store
import ../share/catalog { FeatureDetails, Rates }
import ../share/offer { Offer, today }
import ../share/quote { Costing, Line, Quote }
import ./book
import ./commission { Commission, CommissionIndexes }
import ./old_prices { OldPrices }
import ./roles { Role }
import ./rules/cash_books
import ./rules/closing
import ./rules/history
import ./rules/offers
import ./rules/price_list
import ./rules/taking

// A form shows the message that follows each `where`.
pub type UserName = Text
  where not it.is_blank() and it.char_count() <= 100, "Enter a name of up to 100 characters."

pub data SavedFeature { details: FeatureDetails, is_retired: Bool = false }

pub type State {
  // By user id. Show these to others, and not email addresses.
  pub names: store.Table<Text, UserName> = store.Table(),
  pub rates: Rates? = none,
  pub features: store.Table<Text, SavedFeature> = store.Table(),  // by id
  pub commissions: store.Table<Text, Private<Commission>, store.InMemory, CommissionIndexes> =
    store.Table(),
  pub old_prices: OldPrices = OldPrices {},

  // By commission id, with the oldest entry first. A book has no row until its first entry.
  pub books: store.Table<Text, Private<List<book.Entry>>> = store.Table(),

  // By an invitee's user id, the id of whoever last sent their invitation. The row stays once
  // they've accepted. An invitation from before senders were saved has none.
  pub senders: store.Table<Text, Text> = store.Table(),
}

pub State is store.Tables

// Prices an offer at today's rates.
pub fn State.quote_for(self, offer: Offer) -> Quote {
  // The rules and the mutations both call this, so only this claim would notice a slip in it.
  claim @is_todays_quote(result, offer)

  quote_from(@rates, @features, offer)
}

// Prices an offer from a price list, which is today's or the copy in `old_prices`.
pub fn quote_from(rates: Rates?, features: store.Table<Text, SavedFeature>, offer: Offer) -> Quote {
  listed_rates = rates else panic("a price list has rates before it prices an offer")
  lines = offer.feature_ids.map(id => {
    Line(id, features.get(id)?.details else panic("a price list has every feature of its offers"))
  })

  Quote { price: offer.price, costing: Costing { rates: listed_rates, lines } }
}

// The quote has the offer's price, today's rates, and each of its features just as it's listed.
pub spec fn State.is_todays_quote(self, quote: Quote, offer: Offer) -> Bool {
  quote.price == offer.price
    and some(quote.costing.rates) == @rates
    and quote.costing.lines.size == offer.feature_ids.size
    and every i, line in quote.costing.lines { line.id == offer.feature_ids[i] and @lists(line) }
}

pub spec fn State.lists(self, line: Line) -> Bool {
  @features.row(line.id) is some(feature)
    and line.name == feature.details.name
    and line.motif == feature.details.motif
    and line.materials == feature.details.materials
    and line.days == feature.details.days
}

// A saved commission, for claims to speak of. Code has to go through access.stet.
pub spec fn State.commission(self, id: Text) -> Commission? {
  row = try @commissions.row(id)
  row.read(private_rows.read_as(row.owner))
}

// All of a commission's entries, likewise.
pub spec fn State.entries(self, id: Text) -> List<book.Entry> {
  row = @books.row(id) else return []
  row.read(private_rows.read_as(row.owner)) else []
}

// This keeps one buyer from filling the board.
pub const max_open_offers = 10

pub fn State.open_offer_count(self, buyer_id: Str) -> Int {
  @commissions.count_by(it => it.open, buyer_id)
}

// Anyone can join, and no commission is erased, so this keeps one buyer from filling the store. An
// offer that a weaver has taken doesn't count, so a shop can order as much as will be woven.
pub const max_daily_offers = 30

pub fn State.daily_offer_count(self, buyer_id: Str, now: Moment) -> Int {
  @commissions.count_by(it => it.untaken, (buyer_id, today(now)))
}

// This keeps one weaver from emptying the board.
pub const max_on_loom = 3

// The commissions that a weaver has taken, and that are neither finished nor canceled.
pub fn State.loom_count(self, weaver_id: Str) -> Int {
  @commissions.count_by(it => it.on_loom, weaver_id)
}

pub const database = saved_state.Database<State>.new()

// Users sign in with an email address that they've shown is theirs. Their session is in a cookie.
pub const store_options: saved_state.Options = saved_state.Options {
  members: members.Options {
    token_transport: :cookie,
    names: :confirmed_emails,
    // So that an admin who leaves can be removed by another. Any admin can then demote or disable
    // the rest.
    top_role: Role.admin.rank,
  },
}

pub State is saved_state.Stored {
  keeps_members = true
  keeps_jobs = true
  staff_role = Role.coordinator.rank  // The lowest rank for an export that takes `Staff`.

  // This runs after every change, whichever mutation, job or sign-up made it. If a rule is broken,
  // nothing is saved. Most of the rules are in rules/, which has a file for each subject.
  fn rules(before: State, after: State, edit tx: saved_state.Tx) {
    // A new field won't compile until it's listed here, so that its rules aren't forgotten.
    State { names, old_prices, rates: _, features: _, commissions: _, books: _, senders: _ } = after

    only_own_name = names.all_changes(before.names, (member_id, _, _) => member_id == tx.user_id)
    tx.guard_rule(
      "only a coordinator can set someone else's name",
      only_own_name or tx.role >= Role.coordinator.rank,
    )

    // Keep one `proved require` in this function. Without it, the prover would ask for those in
    // rules/ to hold of any two States, and not just of the changes that the server makes.
    same_old_prices = old_prices.rates == before.old_prices.rates
      and old_prices.features.all_changes(before.old_prices.features, (_, _, _) => false)
    kept_old_prices = tx.keeps_rule(
      "the old prices never change once they're copied",
      same_old_prices or before.old_prices.rates is none,
    )
    proved require kept_old_prices

    price_list.check(before, after, edit tx)
    history.check(before, after, edit tx)
    offers.check(before, after, edit tx)
    taking.check(before, after, edit tx)
    closing.check(before, after, edit tx)
    cash_books.check(before, after, edit tx)
  }
}
