// How the rates and the features may change.
import server/saved_state { Tx }
import ../roles { Role }
import ../state { State }
import ./changes { contents }

pub fn check(before: State, after: State, edit tx: Tx) {
  kept_price_list = tx.keeps_rule(
    "only a coordinator changes the price list",
    only_coordinators_change_it(before, after, tx.role),
  )
  proved require kept_price_list

  kept_listed = tx.keeps_rule(
    "a feature is never deleted, and the rates are never cleared",
    nothing_is_deleted(before, after),
  )
  proved require kept_listed

  kept_designs = tx.keeps_rule(
    "a feature keeps its name and drawing while an open offer has it",
    open_designs_stay(before, after),
  )
  proved require kept_designs
}

fn only_coordinators_change_it(before: State, after: State, rank: Int) -> Bool {
  same_features = after.features.all_changes(before.features, (_, _, _) => false)
  (same_features and after.rates == before.rates) or rank >= Role.coordinator.rank
}

// Open offers are priced from these.
fn nothing_is_deleted(before: State, after: State) -> Bool {
  after.features.all_changes(before.features, (_, _, feature) => feature is not none)
    and (after.rates is not none or before.rates is none)
}

// An open offer has only its features' ids, so a new name or drawing would change its design.
fn open_designs_stay(before: State, after: State) -> Bool {
  after.features.all_changes(before.features, (id, old_row, new_row) => {
    (some(was), some(now)) = (old_row?.details, new_row?.details) else return true
    (now.name == was.name and now.motif == was.motif) or not is_in_open_offer(after, id)
  })
}

fn is_in_open_offer(db: State, feature_id: Text) -> Bool {
  claim result == any id: Text {
    db.commission(id) is some(saved)
      and saved.stage is :open
      and saved.offer.feature_ids.has(feature_id)
  }

  ids = db.commissions.all_by(it => it.open).keys()
  prove every id: Text { ids.has(id) == (db.commission(id)?.stage == :open) }
  ids.any(id => {
    db.commissions.get(id) is some(row) and contents(row).offer.feature_ids.has(feature_id)
  })
}
