// An earlier release saved no figures with an offer that closed untaken. Those offers are priced
// from a copy of the price list, which is made once and never changes.
import server/rules
import server/store
import ../share/catalog { Rates }
import ../share/offer { Offer }
import ../share/quote { Costing, Line, Quote }
import ./state { database, SavedFeature, State }

// `rates` is none until the copy is made.
pub data OldPrices {
  rates: Rates? = none,
  features: store.Table<Text, SavedFeature> = store.Table(),  // by id
}

pub OldPrices is store.Tables

// This has to run before any request is served.
pub fn copy_at_start() {
  database.change(rules.no_caller(), (db, _) => copy_once(edit db))
}

fn copy_once(edit db: State) {
  if db.old_prices.rates is not none or db.rates is none { return }
  db.old_prices.rates = db.rates
  for (id, feature) in db.features.all().to_list() { db.old_prices.features.put(id, feature) }
}

pub fn OldPrices.quote_for(self, offer: Offer) -> Quote {
  state.quote_from(@rates, @features, offer)
}

pub spec fn OldPrices.gives(self, quote: Quote, offer: Offer) -> Bool {
  quote.price == offer.price
    and some(quote.costing.rates) == @rates
    and quote.costing.lines.size == offer.feature_ids.size
    and every i, id in offer.feature_ids {
      @features.row(id) is some(feature) and quote.costing.lines[i] == Line(id, feature.details)
    }
}
