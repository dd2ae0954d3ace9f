// What keeps every commission's record true, at any stage.
import server/saved_state { Tx }
import ../state { State }
import ./changes { every_change }

pub fn check(before: State, after: State, edit tx: Tx) {
  kept_beginnings =
    tx.keeps_rule("a commission begins as an open offer", begins_open(before, after))
  proved require kept_beginnings

  kept_closed = tx.keeps_rule(
    "a commission is never erased, and one that's closed stays as it is",
    closed_ones_stay(before, after),
  )
  proved require kept_closed

  kept_dates = tx.keeps_rule(
    "a commission's dates are when it was posted, taken and closed",
    dates_are_true(before, after, tx.now),
  )
  proved require kept_dates
}

// So a commission can't be added with a past that it never had.
fn begins_open(before: State, after: State) -> Bool {
  every_change(before, after, change => change.before is not none or change.after.stage is :open)
}

fn closed_ones_stay(before: State, after: State) -> Bool {
  every_change(before, after, change => {
    previous = change.before else return true
    previous.stage is :open | :weaving or change.after == previous
  })
}

// Each date is set by the change that it records, and by no other.
fn dates_are_true(before: State, after: State, now: Moment) -> Bool {
  every_change(before, after, change => {
    closes = change.moves_to(:finished) or change.moves_to(:withdrawn) or change.moves_to(:canceled)
    change.after.posted_at == (change.before?.posted_at else now)
      and (change.new_agreement()?.taken_at else now) == now
      and change.after.closed_at == if closes { some(now) } else { change.before?.closed_at }
  })
}
