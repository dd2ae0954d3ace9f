import server/scenarios { kill, start, stored_rows }
import ../share/catalog { FeatureDetails }
import ./access { Found }
import ./commission { Commission }
import ./helpers { edit_feature, stocked }
import ./listing
import ./main { play }

test "an offer that closed with no figures gets those of the first start, and keeps them" {
  now = Moment.epoch()
  checks = FeatureDetails { name: "Checks", motif: :checks, materials: 600, days: 2 }
  rates = Rates { daily_minimum: 600, plain_materials: 5_000, plain_days: 6 }
  offer = Offer { title: "Checked sari", feature_ids: ["checks"], price: 10_400 }
  withdrawn = Commission { offer, posted_at: now, stage: :withdrawn, closed_at: now }
  found = Found { id: "old", buyer_id: "bina", commission: withdrawn }
  kept = Quote { price: 10_400, costing: Costing { rates, lines: [Line("checks", checks)] } }

  var db = State { rates }
  db.features.insert("checks", SavedFeature { details: checks, is_retired: each(true, false) })
  copy_once(edit db)
  expect listing.terms(db, found, now).quote == kept

  db.rates = Rates { daily_minimum: 800, plain_materials: 7_000, plain_days: 9 }
  stripes = FeatureDetails { name: "Stripes", motif: :stripes, materials: 900, days: 5 }
  db.features.put("checks", SavedFeature { details: stripes })
  copy_once(edit db)
  expect listing.terms(db, found, now).quote == kept
}

test "the first start that finds a price list copies it, and no later one does" with scenarios {
  play(() => {
    admin = stocked()
    expect stored_rows("old_prices.features").is_empty()
    kill()
    start([])
    copied = stored_rows("old_prices.features")
    expect copied.size == 8

    edit_feature(admin, "Temple border", it => { it.name = "Stripes" })
    kill()
    start([])
    expect stored_rows("old_prices.features") == copied
  })
}
