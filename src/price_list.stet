// The cooperative's features, which everyone who is signed in may read.
import server/backend { User }
import ../share/catalog { Feature }
import ./state { SavedFeature, State }

export query get(_user: User, db: State) -> List<Feature> {
  features = db.features.all().map(row => listed(row.key(), row.value()))
  features.sorted_by(feature => Int(feature.details.motif.section))
}

fn listed(id: Str, saved: SavedFeature) -> Feature {
  Feature { id, details: saved.details, is_retired: saved.is_retired }
}
