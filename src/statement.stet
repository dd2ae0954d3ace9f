// Describes one side of a cash book for the page.
import ../share/cash { Side }
import ../share/shown { ShownEntry, ShownVoiding, Statement }
import ./access { Found, Viewer }
import ./account
import ./book { Dues, Entry }
import ./state { State }

// Returns none if there's no cash book, or the viewer may not see that side.
pub fn of(db: State, viewer: Viewer, found: Found, side: Side) -> Statement? {
  claim is_statement_of(result, db, found, side, viewer.sees(found, side))

  if not viewer.sees(found, side) { return none }
  dues = try Dues.of(found.commission)
  entries = viewer.entries(db, found).filter(entry => entry.kind.side == side)
  prove identical(entries, db.entries(found.id).filter(entry => entry.kind.side == side))
  Statement { balance: dues.balance(entries, side), entries: entries.map(it => show(db, it)) }
}

fn show(db: State, entry: Entry) -> ShownEntry {
  Entry { id, kind, amount, reference, recorder_id, recorded_at, voiding } = entry
  ShownEntry {
    id,
    kind,
    amount,
    reference,
    recorder: account.name_of(db, recorder_id),
    recorded_at,
    voiding: voiding.map(it => ShownVoiding {
      voider: account.name_of(db, it.voider_id),
      voided_at: it.voided_at,
      reason: it.reason,
    }),
  }
}

// It's sent just if there's a book and they may see that side. It has the true balance, and that
// side's entries in order, and no others.
pub spec fn is_statement_of(
  shown: Statement?,
  db: State,
  found: Found,
  side: Side,
  may_see: Bool,
) -> Bool {
  opaque

  is_sent = may_see and book.is_booked(found.commission)
  statement = shown else return not is_sent
  entries = db.entries(found.id).filter(entry => entry.kind.side == side)
  is_sent
    and book.is_balance_of(statement.balance, found.commission, db.entries(found.id), side)
    and statement.entries.size == entries.size
    and every i, it in statement.entries {
      it.id == entries[i].id
        and it.kind == entries[i].kind
        and it.amount == entries[i].amount
        and (it.voiding is none) == (entries[i].voiding is none)
    }
}
