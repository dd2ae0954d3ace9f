// The one way in which a commission closes. rules/closing.stet checks what it saves.
import server/private_rows { Private }
import ../share/cash { Bearer }
import ./access { Found }
import ./commission { Commission, Reason, Stage }
import ./state { State }

pub type Ending = withdrawn | finished | canceled(reason: Reason, bearer: Bearer?)

table stage_after(ending: Ending) -> Stage {
  :withdrawn      => :withdrawn
  :finished       => :finished
  :canceled(_, _) => :canceled
}

// The caller has to have found that the user may end it in this way.
pub fn close(edit db: State, found: Found, ending: Ending, now: Moment) {
  var closed = Commission { ..found.commission, stage: stage_after(ending), closed_at: now }
  if ending is :canceled(reason, _) { closed.cancel_reason = reason }

  // An offer keeps today's figures. A taken sari has its own, and keeps its cash book.
  if closed.agreement is none {
    closed.closing_quote = db.quote_for(closed.offer)
  } else {
    closed.closed_with_book = true
    if ending is :canceled(_, bearer) { closed.borne_by = bearer }
  }

  db.commissions.put(found.id, Private(found.buyer_id, closed))
}
