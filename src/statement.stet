// One side of a cash book, as the page is told about it.
import ../share/cash { Balance, Kind, Side }
import ./access { Found, Viewer }
import ./account
import ./book { Dues, Entry }
import ./state { State }

pub data Statement { balance: Balance, entries: List<ShownEntry> }

pub data ShownEntry {
  key id: Text,
  kind: Kind,
  amount: Int,
  reference: Text,
  recorder: Text,
  recorded_at: Moment,
  voiding: ShownVoiding?,
}

pub data ShownVoiding { voider: Text, voided_at: Moment, reason: Text }

// Returns none if there's no cash book, or the viewer may not see that side.
pub fn of(db: State, viewer: Viewer, found: Found, side: Side) -> Statement? {
  if not viewer.sees(found, side) { return none }
  dues = try Dues.of(found.commission)
  entries = viewer.entries(db, found).filter(entry => entry.kind.side == side)
  Statement { balance: dues.balance(entries, side), entries: entries.map(it => show(db, it)) }
}

fn show(db: State, entry: Entry) -> ShownEntry {
  Entry { id, kind, amount, reference, recorder_id, recorded_at, voiding } = entry
  ShownEntry {
    id,
    kind,
    amount,
    reference,
    recorder: account.name_of(db, recorder_id),
    recorded_at,
    voiding: voiding.map(it => ShownVoiding {
      voider: account.name_of(db, it.voider_id),
      voided_at: it.voided_at,
      reason: it.reason,
    }),
  }
}
