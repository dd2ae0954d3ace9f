// Who may cancel a commission, and what it has to be saved with when it closes.
import server/saved_state { Tx }
import ../commission { Commission }
import ../roles { Role }
import ../state { State }
import ./changes { every_change }

pub fn check(before: State, after: State, edit tx: Tx) {
  kept_cancellations = tx.keeps_rule(
    "only a coordinator cancels a commission",
    only_coordinators_cancel(before, after, roles.with_rank(tx.role)),
  )
  proved require kept_cancellations

  kept_reasons = tx.keeps_rule(
    "canceling gives a reason, and nothing else sets or changes one",
    only_canceling_gives_a_reason(before, after),
  )
  proved require kept_reasons

  kept_closing_quotes = tx.keeps_rule(
    "an offer that closes untaken keeps the figures that it had",
    closing_saves_the_quote(before, after),
  )
  proved require kept_closing_quotes

  kept_books = tx.keeps_rule(
    "a taken commission keeps its cash book when it closes",
    closing_keeps_the_book(before, after),
  )
  proved require kept_books

  kept_bearers = tx.keeps_rule(
    "canceling says who bears the days recorded, and nobody passes on those of their own order",
    canceled_work_is_borne(before, after, tx.user_id),
  )
  proved require kept_bearers
}

fn only_coordinators_cancel(before: State, after: State, role: Role) -> Bool {
  every_change(
    before,
    after,
    change => not change.moves_to(:canceled) or role is :coordinator | :admin,
  )
}

fn only_canceling_gives_a_reason(before: State, after: State) -> Bool {
  every_change(before, after, change => {
    if change.moves_to(:canceled) { return change.after.cancel_reason is not none }
    change.after.cancel_reason == change.before?.cancel_reason
  })
}

fn closing_saves_the_quote(before: State, after: State) -> Bool {
  every_change(before, after, change => {
    closes = change.moves_to(:withdrawn) or change.moves_to(:canceled)
    if closes and change.after.agreement is none {
      return change.after.closing_quote == before.quote_for(change.after.offer)
    }

    change.after.closing_quote == change.before?.closing_quote
  })
}

// Otherwise what's owed on it would pass for settled outside the app.
fn closing_keeps_the_book(before: State, after: State) -> Bool {
  every_change(before, after, change => {
    closes = change.moves_to(:finished) or change.moves_to(:canceled)
    if closes and change.after.agreement is not none { return change.after.closed_with_book }
    change.after.closed_with_book == (change.before?.closed_with_book else false)
  })
}

fn canceled_work_is_borne(before: State, after: State, user_id: Str) -> Bool {
  every_change(before, after, change => {
    Commission { agreement, days_woven, borne_by, .. } = change.after
    if not (change.moves_to(:canceled) and agreement is not none) {
      return borne_by == change.before?.borne_by
    }

    if days_woven == 0 { return borne_by is none }
    borne_by == :buyer or (borne_by == :cooperative and change.buyer_id != user_id)
  })
}
