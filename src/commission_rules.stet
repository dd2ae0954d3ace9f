// How a commission and its cash book may change. `State.rules` holds every mutation to each of
// these.
import server/private_rows { Private }
import ./book { Dues, Entry }
import ./commission { Agreement, Commission, Stage }
import ./roles { Role }
import ./state { State, max_on_loom }

// One commission that a change has added or edited. `before` is none for a new one.
data Change { buyer_id: Text, before: Commission?, after: Commission }

// The agreement, if this change is the one that makes it.
fn Change.new_agreement(self) -> Agreement? {
  if @before?.agreement is none { @after.agreement } else { none }
}

fn Change.moves_to(self, stage: Stage) -> Bool { @after.stage == stage and @before?.stage != stage }

// This is false if a commission was erased or given to another buyer, which no rule allows.
fn every_change(before: State, after: State, is_allowed: fn(Change) -> Bool) -> Bool {
  after.commissions.all_changes(before.commissions, (_, old_row, new_row) => {
    row = new_row else return false
    previous = old_row
      else return is_allowed(Change { buyer_id: row.owner, before: none, after: contents(row) })

    previous.owner == row.owner and is_allowed(Change {
      buyer_id: row.owner,
      before: contents(previous),
      after: contents(row),
    })
  })
}

fn contents<T: Copy>(stored: Private<T>) -> T {
  stored.read(private_rows.read_as(stored.owner)) else never
}

pub fn closed_ones_stay(before: State, after: State) -> Bool {
  every_change(before, after, change => {
    previous = change.before else return true
    previous.stage is :open | :weaving or change.after == previous
  })
}

pub fn only_buyers_offer(before: State, after: State, user_id: Str) -> Bool {
  every_change(before, after, change => {
    is_buyers_change = change.moves_to(:withdrawn) or change.before?.offer != change.after.offer
    not is_buyers_change or change.buyer_id == user_id
  })
}

// What's agreed is the buyer's own offer, at the rates that were in force.
pub fn taken_at_a_fair_price(before: State, after: State) -> Bool {
  every_change(before, after, change => {
    agreement = change.new_agreement() else return true
    change.before?.offer == change.after.offer
      and agreement.quote == before.quote_for(change.after.offer)
      and agreement.quote.is_fair()
  })
}

// The agreement names the weaver, so this also keeps a second one from taking the commission.
pub fn agreements_stay(before: State, after: State) -> Bool {
  every_change(before, after, change => {
    previous = change.before else return true
    previous.agreement is none
      or (change.after.agreement == previous.agreement and change.after.offer == previous.offer)
  })
}

pub fn only_weavers_take(before: State, after: State, user_id: Str, role: Role) -> Bool {
  every_change(before, after, change => {
    agreement = change.new_agreement() else return true
    role is :weaver and agreement.weaver_id == user_id and change.buyer_id != user_id
  })
}

// This tests only taking, so a weaver who had more before there was a limit can finish them.
pub fn looms_have_room(before: State, after: State) -> Bool {
  after.commissions.all_new_values(
    before.commissions,
    stored => contents(stored).agreement?.weaver_id,
    weaver_id => if weaver_id is some(id) { after.loom_count(id) <= max_on_loom } else { true },
  )
}

pub fn only_its_weaver_works(before: State, after: State, user_id: Str) -> Bool {
  every_change(before, after, change => {
    days_before = change.before?.days_woven else 0
    is_work = change.moves_to(:finished) or change.after.days_woven != days_before
    not is_work or change.after.agreement?.weaver_id == user_id
  })
}

pub fn only_coordinators_cancel(before: State, after: State, role: Role) -> Bool {
  every_change(
    before,
    after,
    change => not change.moves_to(:canceled) or role is :coordinator | :admin,
  )
}

// So a commission can't be added with a past that it never had.
pub fn begins_open(before: State, after: State) -> Bool {
  every_change(before, after, change => change.before is not none or change.after.stage is :open)
}

// Each date is set by the change that it records, and by no other.
pub fn dates_are_true(before: State, after: State, now: Moment) -> Bool {
  every_change(before, after, change => {
    closes = change.moves_to(:finished) or change.moves_to(:withdrawn) or change.moves_to(:canceled)
    change.after.posted_at == (change.before?.posted_at else now)
      and (change.new_agreement()?.taken_at else now) == now
      and change.after.closed_at == if closes { some(now) } else { change.before?.closed_at }
  })
}

pub fn only_canceling_gives_a_reason(before: State, after: State) -> Bool {
  every_change(before, after, change => {
    if change.moves_to(:canceled) { return change.after.cancel_reason is not none }
    change.after.cancel_reason == change.before?.cancel_reason
  })
}

pub fn closing_saves_the_quote(before: State, after: State) -> Bool {
  every_change(before, after, change => {
    closes = change.moves_to(:withdrawn) or change.moves_to(:canceled)
    if closes and change.after.agreement is none {
      return change.after.closing_quote == before.quote_for(change.after.offer)
    }

    change.after.closing_quote == change.before?.closing_quote
  })
}

// Otherwise what's owed on it would pass for settled outside the app.
pub fn closing_keeps_the_book(before: State, after: State) -> Bool {
  every_change(before, after, change => {
    closes = change.moves_to(:finished) or change.moves_to(:canceled)
    if closes and change.after.agreement is not none { return change.after.closed_with_book }
    change.after.closed_with_book == (change.before?.closed_with_book else false)
  })
}

pub fn canceled_work_is_borne(before: State, after: State, user_id: Str) -> Bool {
  every_change(before, after, change => {
    Commission { agreement, days_woven, borne_by, .. } = change.after
    if not (change.moves_to(:canceled) and agreement is not none) {
      return borne_by == change.before?.borne_by
    }

    if days_woven == 0 { return borne_by is none }
    borne_by == :buyer or (borne_by == :cooperative and change.buyer_id != user_id)
  })
}

pub fn lapsed_offers_wait(before: State, after: State, now: Moment) -> Bool {
  every_change(before, after, change => {
    is_offered = change.before?.offer != change.after.offer
    is_taken = change.new_agreement() is not none
    not (is_offered or is_taken) or not change.after.offer.has_lapsed(now)
  })
}

// An offer that couldn't be priced would break the board for every weaver.
pub fn offers_can_be_priced(before: State, after: State) -> Bool {
  every_change(before, after, change => {
    after.rates is not none and change.after.offer.feature_ids.all(id => after.features.has(id))
  })
}

// An offer may keep a feature that has been retired since.
pub fn adds_only_current_features(before: State, after: State) -> Bool {
  every_change(before, after, change => {
    if change.before is none and after.rates is none { return false }
    change.after.offer.feature_ids.all(id => {
      is_kept = change.before is some(previous) and previous.offer.feature_ids.has(id)
      is_kept or after.features.get(id)?.is_retired == false
    })
  })
}

// An open offer has only its features' ids, so a new name or drawing would change its design.
pub fn open_designs_stay(before: State, after: State) -> Bool {
  after.features.all_changes(before.features, (id, old_row, new_row) => {
    (some(was), some(now)) = (old_row?.details, new_row?.details) else return true
    (now.name == was.name and now.motif == was.motif) or not is_in_open_offer(after, id)
  })
}

fn is_in_open_offer(db: State, feature_id: Text) -> Bool {
  claim result == any id: Text {
    db.commission(id) is some(saved)
      and saved.stage is :open
      and saved.offer.feature_ids.has(feature_id)
  }

  ids = db.commissions.all_by(it => it.open).keys()
  prove every id: Text { ids.has(id) == (db.commission(id)?.stage == :open) }
  ids.any(id => {
    db.commissions.get(id) is some(row) and contents(row).offer.feature_ids.has(feature_id)
  })
}

// ## Cash books

// One cash book that a change has added to or edited.
data BookChange { buyer_id: Text, commission: Commission, before: List<Entry>, after: List<Entry> }

fn BookChange.new_entry(self) -> Entry? { @after.get(@before.size) }

// This is false if a book was erased or has no commission, which no rule allows.
fn every_book_change(before: State, after: State, is_allowed: fn(BookChange) -> Bool) -> Bool {
  after.books.all_changes(before.books, (id, old_row, new_row) => {
    (some(row), some(order)) = (new_row, after.commissions.get(id)) else return false
    is_allowed(BookChange {
      buyer_id: order.owner,
      commission: contents(order),
      before: old_row.map(it => contents(it)) else [],
      after: contents(row),
    })
  })
}

// A change either adds one entry at the end, or voids some.
pub fn entries_stay(before: State, after: State, user_id: Str, now: Moment) -> Bool {
  every_book_change(before, after, change => {
    if change.new_entry() is some(entry) {
      return change.after == change.before + [copy entry]
        and entry.recorder_id == user_id
        and entry.recorded_at == now
        and entry.voiding is none
    }

    change.after.size == change.before.size and are_kept(change.before, change.after, user_id, now)
  })
}

fn are_kept(before: [Entry], after: [Entry], user_id: Str, now: Moment) -> Bool {
  require after.size == before.size
  claim result
    == every i in 0..before.size { stays_or_is_voided(before[i], after[i], user_id, now) }

  for i, was in before {
    if not stays_or_is_voided(was, after[i], user_id, now) { return false }
  }

  true
}

// The entry is as it was, or else this user has just voided it.
fn stays_or_is_voided(was: Entry, entry: Entry, user_id: Str, now: Moment) -> Bool {
  if entry == was { return true }
  voiding = entry.voiding else return false
  voiding.voider_id == user_id
    and voiding.voided_at == now
    and Entry { ..entry, voiding: none } == was
}

pub fn only_others_keep_books(before: State, after: State, user_id: Str, role: Role) -> Bool {
  every_book_change(before, after, change => {
    role is :coordinator | :admin
      and change.commission.has_book()
      and change.buyer_id != user_id
      and change.commission.agreement?.weaver_id != user_id
  })
}

pub fn entries_keep_to_dues(before: State, after: State) -> Bool {
  every_book_change(before, after, change => {
    (some(entry), some(dues)) = (change.new_entry(), Dues.of(change.commission)) else return true
    match entry.kind {
      :received => book.total(change.after, :buyer) <= dues.buyer_limit
      :paid => book.total(change.after, :weaver) <= dues.to_weaver + book.top_ups(change.after)
      :top_up => book.top_ups(change.after) <= dues.top_up_limit
      :refunded | :returned => true
    }
  })
}

pub fn totals_stay_above_zero(before: State, after: State) -> Bool {
  every_book_change(before, after, change => {
    book.total(change.after, :buyer) >= min(0, book.total(change.before, :buyer))
      and book.total(change.after, :weaver) >= min(0, book.total(change.before, :weaver))
  })
}
