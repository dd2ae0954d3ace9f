// What a coordinator does with commissions.
import calls { Seen }
import server/backend { Staff, Tx }
import server/private_rows { Private }
import ../share/cash { Bearer }
import ../share/shown { Standing }
import ./access
import ./closing
import ./commission { Commission }
import ./listing
import ./notices
import ./state { State }

pub type Reason = commission.Reason

// A commission that had been taken keeps its agreement, and doesn't go back on the board.
// allow(mass-assignment): what was seen is only compared.
export mutation cancel(
  _: Staff,
  edit db: State,
  edit tx: Tx,
  seen: Seen<Standing>,
  reason: Reason,
  bearer: Bearer?,
) {
  spec id = seen.value.terms.id
  claim if succeeds {
    (old db).commission(id) is some(was)
      and db.commission(id) is some(canceled)
      and identical(canceled, Commission {
        ..was,
        stage: :canceled,
        closed_at: tx.now,
        cancel_reason: reason,
        closing_quote: canceled.closing_quote,
        closed_with_book: canceled.closed_with_book,
        borne_by: canceled.borne_by,
      })
  }

  claim db.commissions.differs_only_at(old db.commissions, id)

  // Nobody is made to bear amounts that the coordinator wasn't looking at, or against their choice.
  claim if succeeds { listing.is_current(seen.value, old db) }
  claim if succeeds and seen.value.days_woven > 0 and bearer is not none {
    db.commission(id) is some(canceled)
      and (canceled.agreement is none or canceled.borne_by == bearer)
  }

  coordinator = access.actor(tx)
  found = coordinator.find_to(:cancel, db, seen.value.terms.id)
  seen.check_unchanged(listing.standing(db, coordinator, found, tx.now))
  prove found.commission.stage is :open | :weaving
  closing.close(edit db, found, :canceled(reason, coordinator.bearer(found, bearer)), tx.now)
  notices.tell(edit tx, found.buyer_id, :canceled, found)
  if found.commission.agreement is some(agreement) {
    notices.tell(edit tx, agreement.weaver_id, :canceled, found)
  }
}

// No weaver should spend weeks on a sari for someone who has been shut out.
pub fn cancel_open_offers(edit db: State, tx: Tx, buyer_id: Str) {
  claim only_cancels(old db, db, buyer_id, tx.now)
  claim if succeeds {
    every id: Text { not is_open_offer_of(db, id, buyer_id) }
  }

  coordinator = access.actor(tx)
  ids = db.commissions.all_with_key(it => it.open, buyer_id).keys()
  for done, id in ids {
    invariant every other: Text {
      if is_open_offer_of(db, other, buyer_id) { ids[done..].has(other) }
    }

    invariant only_cancels(old db, db, buyer_id, tx.now)

    found = coordinator.find_to(:cancel, db, id)
    closing.close(edit db, found, :canceled("The buyer's account was disabled.", none), tx.now)
  }
}

spec fn is_open_offer_of(db: State, id: Text, buyer_id: Str) -> Bool {
  db.commissions.row(id)?.owner == buyer_id and db.commission(id)?.stage == :open
}

// Each commission is as it was, or else was that buyer's open offer and has just been canceled.
spec fn only_cancels(before: State, after: State, buyer_id: Str, now: Moment) -> Bool {
  every id: Text {
    match (before.commissions.row(id), after.commissions.row(id)) {
      (some(old_row), some(row)) => identical(old_row, row)
        or (old_row.owner == buyer_id and is_cancellation(before, old_row, row, now))
      (old_row, row) => old_row is none and row is none
    }
  }
}

spec fn is_cancellation(
  before: State,
  old_row: Private<Commission>,
  row: Private<Commission>,
  now: Moment,
) -> Bool {
  reader = private_rows.read_as(old_row.owner)
  old_row.read(reader) is some(was)
    and row.read(reader) is some(canceled)
    and was.stage is :open
    and canceled.cancel_reason is not none
    and canceled.closing_quote is some(quote)
    and before.is_todays_quote(quote, was.offer)
    and identical(canceled, Commission {
      ..was,
      stage: :canceled,
      closed_at: now,
      cancel_reason: canceled.cancel_reason,
      closing_quote: canceled.closing_quote,
    })
}
