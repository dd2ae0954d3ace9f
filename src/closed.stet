// Proves that the price list can't reach a commission that has left the board for good. Nothing
// calls this code.
import ../share/catalog { Rates }
import ./access { Found, Viewer }
import ./listing
import ./state { SavedFeature, State }

// New rates, and any edit to any feature, make no difference to anything that's shown of it.
pub fn ignores_the_price_list(
  edit db: State,
  viewer: Viewer,
  found: Found,
  now: Moment,
  rates: Rates,
  feature_id: Text,
  feature: SavedFeature,
) -> ProofOnly<Bool> {
  proved require found.commission.stage is not :open
  claim result

  before = listing.describe(db, viewer, found, now)
  db.rates = rates
  db.features.put(feature_id, feature)
  proof_only(listing.describe(db, viewer, found, now) == before)
}
