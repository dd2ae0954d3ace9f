// The cooperative's rates and features. Everyone who is signed in may read them, and coordinators
// change them.
import calls { Edit }
import server/backend { Staff, Tx, User }
import ../share/catalog { Feature, FeatureDetails, PriceList, Rates }
import ./access
import ./names
import ./starter_list
import ./state { SavedFeature, State }

export query get(_user: User, db: State) -> PriceList {
  claim succeeds and is_whole_list(result, db)

  rows = db.features.all().to_list()
  prove rows.all_distinct(row => row.0)
  features = rows.map(((id, saved)) => listed(id, saved))
  prove features.all_distinct(feature => feature.id)
  prove every id: Text {
    if db.features.row(id) is not none {
      any feature in features { feature.id == id }
    }
  }

  spec by_id = features
  by_section = features.sorted_by(feature => Int(feature.details.motif.section))
  proof permutation_distinct(by_section, by_id, feature => feature.id)
  proof permutation_has_same_items(by_section, by_id)
  PriceList { rates: db.rates, features: by_section }
}

// The list has today's rates, and every feature once, just as it's saved.
pub spec fn is_whole_list(list: PriceList, db: State) -> Bool {
  list.rates == db.rates
    and list.features.all_distinct(feature => feature.id)
    and every feature in list.features {
      db.features.row(feature.id) is some(saved)
        and feature.details == saved.details
        and feature.is_retired == saved.is_retired
    }
    and every id: Text {
      if db.features.row(id) is not none {
        any feature in list.features { feature.id == id }
      }
    }
}

fn listed(id: Str, saved: SavedFeature) -> Feature {
  Feature { id, details: saved.details, is_retired: saved.is_retired }
}

// allow(mass-assignment): a coordinator sets every one of the rates.
export mutation set_rates(_: Staff, edit db: State, change: Edit<Rates?>) -> Rates? {
  rates = change.over(db.rates) else fail calls.invalid("Enter the rates.")
  db.rates = rates
  rates
}

export mutation add_feature(
  _: Staff,
  edit db: State,
  edit tx: Tx,
  details: FeatureDetails,
) -> Text {
  id = tx.new_id()
  check_name_is_free(db, id, details.name)
  db.features.insert(id, SavedFeature { details })
  id
}

export mutation update_feature(
  _: Staff,
  edit db: State,
  edit tx: Tx,
  id: Text,
  change: Edit<FeatureDetails>,
) -> FeatureDetails {
  saved = find_feature(db, id)
  details = change.over(saved.details)
  if details.name != saved.details.name or details.motif != saved.details.motif {
    check_is_in_no_open_offer(db, tx, id)
    check_name_is_free(db, id, details.name)
  }

  db.features.put(id, SavedFeature { ..saved, details })
  details
}

export mutation set_retired(_: Staff, edit db: State, id: Text, is_retired: Bool) {
  db.features.put(id, SavedFeature { ..find_feature(db, id), is_retired })
}

// Gives a new cooperative something to edit. It never replaces what a coordinator has entered.
export mutation load_starter_list(_: Staff, edit db: State, edit tx: Tx) {
  if db.features.size() > 0 { fail calls.invalid("The price list already has features.") }
  if db.rates is none { db.rates = starter_list.rates }
  for details in starter_list.features { db.features.insert(tx.new_id(), SavedFeature { details }) }
}

fn find_feature(db: State, id: Str) -> SavedFeature {
  db.features.get(id) else fail calls.not_found("That feature isn't on the price list.")
}

// A buyer chose the feature by its name and drawing.
fn check_is_in_no_open_offer(db: State, tx: Tx, id: Text) {
  count = access.actor(tx).open_offers(db).count(it => it.commission.offer.feature_ids.has(id))
  if count > 0 {
    offers = count.with_noun("open offer has", "open offers have")
    fail calls.invalid(
      "{offers} this feature, so its name and drawing can't change. You can retire it, and add a new one under another name."
    )
  }
}

// A buyer who is told to leave out a feature has to know which one is meant.
fn check_name_is_free(db: State, id: Str, name: Str) {
  wanted = names.key(name)
  for row in db.features.all() {
    if row.key() != id and names.key(row.value().details.name) == wanted {
      fail calls.invalid("Another feature already has that name.", field: "name")
    }
  }
}
