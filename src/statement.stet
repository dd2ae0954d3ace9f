// One side of a cash book, as the page is told about it.
import ../share/cash { Balance, Side }
import ./access { Found, Viewer }
import ./book { Dues }
import ./state { State }

pub data Statement { balance: Balance }

// Returns none if there's no cash book, or the viewer may not see that side.
pub fn of(db: State, viewer: Viewer, found: Found, side: Side) -> Statement? {
  if not viewer.sees(found, side) { return none }
  dues = try Dues.of(found.commission)
  Statement { balance: dues.balance(viewer.entries(db, found), side) }
}
