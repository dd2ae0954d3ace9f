// Paying a weaver for several saris in one go.
import server/backend { User }
import ../share/payout { Debt }
import ./access { Found, Viewer }
import ./book { Dues }
import ./commission { Commission }
import ./state { State }

// All that a weaver is owed, in the order that it's paid. The page sends it back with a payment.
// `for_others` is on saris that this coordinator ordered or took, and so may not record.
pub data Arrears { weaver_id: Text, payable: List<Debt>, for_others: List<Debt> }

pub data Position { arrears: Arrears, to_return: Int }

export query position(user: User, db: State, weaver_id: Text) -> Position {
  position_of(db, access.viewer(user), weaver_id)
}

fn position_of(db: State, coordinator: Viewer, weaver_id: Str) -> Position {
  var payable = List<Debt>(), for_others = List<Debt>(), to_return = 0
  for found in coordinator.taken_by(db, weaver_id).sorted_by(turn_of) {
    dues = Dues.of(found.commission) else continue
    balance = dues.balance(coordinator.entries(db, found), :weaver)
    to_return += balance.owed_back
    if balance.owed == 0 { continue }

    debt = Debt {
      id: found.id,
      title: found.commission.offer.title,
      taken_at: found.commission.agreement?.taken_at else never,
      owed: balance.owed,
      paid: balance.total,
    }

    if coordinator.actions(found).has(:keep_book) {
      payable.push(debt)
    } else {
      for_others.push(debt)
    }
  }

  Position { arrears: Arrears { weaver_id, payable, for_others }, to_return }
}

// Ids are in the order of posting too, which settles two that were posted in the same instant.
fn turn_of(found: Found) -> (Moment, Moment, Text) {
  Commission { agreement, posted_at, .. } = found.commission
  (agreement?.taken_at else posted_at, posted_at, found.id)
}
