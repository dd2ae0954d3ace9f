// How a commission's cash book may change.
import server/saved_state { Tx }
import ../book { Dues, Entry }
import ../roles { Role }
import ../state { State }
import ./changes { every_book_change }

pub fn check(before: State, after: State, edit tx: Tx) {
  kept_entries = tx.keeps_rule(
    "an entry says who recorded or voided it and when, and is never edited or erased",
    entries_stay(before, after, tx.user_id, tx.now),
  )
  proved require kept_entries

  kept_bookkeepers = tx.keeps_rule(
    "only a coordinator who neither ordered nor took a commission changes its cash book",
    only_others_keep_books(before, after, tx.user_id, roles.with_rank(tx.role)),
  )
  proved require kept_bookkeepers

  kept_dues = tx.keeps_rule(
    "no receipt, payment or top-up passes its limit",
    entries_keep_to_dues(before, after),
  )
  proved require kept_dues

  kept_totals = tx.keeps_rule(
    "nothing takes a buyer's or a weaver's total below zero",
    totals_stay_above_zero(before, after),
  )
  proved require kept_totals
}

// A change either adds one entry at the end, or voids some.
fn entries_stay(before: State, after: State, user_id: Str, now: Moment) -> Bool {
  every_book_change(before, after, change => {
    if change.new_entry() is some(entry) {
      return change.after == change.before + [copy entry]
        and entry.recorder_id == user_id
        and entry.recorded_at == now
        and entry.voiding is none
    }

    change.after.size == change.before.size and are_kept(change.before, change.after, user_id, now)
  })
}

fn are_kept(before: [Entry], after: [Entry], user_id: Str, now: Moment) -> Bool {
  require after.size == before.size
  claim result
    == every i in 0..before.size { stays_or_is_voided(before[i], after[i], user_id, now) }

  for i, was in before {
    if not stays_or_is_voided(was, after[i], user_id, now) { return false }
  }

  true
}

// The entry is as it was, or else this user has just voided it.
fn stays_or_is_voided(was: Entry, entry: Entry, user_id: Str, now: Moment) -> Bool {
  if entry == was { return true }
  voiding = entry.voiding else return false
  voiding.voider_id == user_id
    and voiding.voided_at == now
    and Entry { ..entry, voiding: none } == was
}

fn only_others_keep_books(before: State, after: State, user_id: Str, role: Role) -> Bool {
  every_book_change(before, after, change => {
    role is :coordinator | :admin
      and change.commission.has_book()
      and change.buyer_id != user_id
      and change.commission.agreement?.weaver_id != user_id
  })
}

fn entries_keep_to_dues(before: State, after: State) -> Bool {
  every_book_change(before, after, change => {
    (some(entry), some(dues)) = (change.new_entry(), Dues.of(change.commission)) else return true
    match entry.kind {
      :received => book.total(change.after, :buyer) <= dues.buyer_limit
      :paid => book.total(change.after, :weaver) <= dues.to_weaver + book.top_ups(change.after)
      :top_up => book.top_ups(change.after) <= dues.top_up_limit
      :refunded | :returned => true
    }
  })
}

fn totals_stay_above_zero(before: State, after: State) -> Bool {
  every_book_change(before, after, change => {
    book.total(change.after, :buyer) >= min(0, book.total(change.before, :buyer))
      and book.total(change.after, :weaver) >= min(0, book.total(change.before, :weaver))
  })
}
