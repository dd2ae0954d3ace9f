// Paying a weaver for several saris in one go.
import calls { Seen }
import server/backend { Staff, Tx, User }
import server/private_rows { Private }
import ../share/amounts { rupees }
import ../share/cash { Amount, Reference }
import ../share/payout { Debt }
import ./access { Found, Viewer }
import ./book { Dues, Entry }
import ./commission { Commission }
import ./notices
import ./state { State }

// All that a weaver is owed, in the order that it's paid. The page sends it back with a payment.
// `for_others` is on saris that this coordinator ordered or took, and so may not record.
pub data Arrears { weaver_id: Text, payable: List<Debt>, for_others: List<Debt> }

pub data Position { arrears: Arrears, to_return: Int }

export query position(user: User, db: State, weaver_id: Text) -> Position {
  position_of(db, access.viewer(user), weaver_id)
}

// allow(mass-assignment): what was seen is only compared.
export mutation pay(
  _: Staff,
  edit db: State,
  edit tx: Tx,
  seen: Seen<Arrears>,
  amount: Amount,
  reference: Reference,
) {
  arrears = position_of(db, access.actor(tx), seen.value.weaver_id).arrears
  seen.check_unchanged(arrears)
  most = payout.total(arrears.payable)
  if amount > most {
    fail calls.invalid("The most allowed is {rupees(most)}.", field: "amount")
  }

  shares = payout.split(arrears.payable, amount)
  for at, share in shares {
    pay_share(edit db, edit tx, arrears.payable[at].id, share, reference)
  }

  notices.tell_of_payment(edit tx, arrears.weaver_id, reference, arrears.payable, shares)
}

fn pay_share(edit db: State, edit tx: Tx, id: Text, amount: Amount, reference: Reference) {
  coordinator = access.actor(tx)
  found = coordinator.find_to(:keep_book, db, id)
  (dues, entries) = (Dues.of(found.commission) else never, coordinator.entries(db, found))
  entry = Entry {
    id: tx.new_id(),
    kind: :paid,
    amount,
    reference,
    recorder_id: tx.user_id,
    recorded_at: tx.now,
  }

  db.books.put(id, Private(found.buyer_id, dues.with_entry(entries, entry)))
}

fn position_of(db: State, coordinator: Viewer, weaver_id: Str) -> Position {
  var payable = List<Debt>(), for_others = List<Debt>(), to_return = 0
  for found in coordinator.taken_by(db, weaver_id).sorted_by(turn_of) {
    dues = Dues.of(found.commission) else continue
    balance = dues.balance(coordinator.entries(db, found), :weaver)
    to_return += balance.owed_back
    if balance.owed == 0 { continue }

    debt = Debt {
      id: found.id,
      title: found.commission.offer.title,
      taken_at: found.commission.agreement?.taken_at else never,
      owed: balance.owed,
      paid: balance.total,
    }

    if coordinator.actions(found).has(:keep_book) {
      payable.push(debt)
    } else {
      for_others.push(debt)
    }
  }

  Position { arrears: Arrears { weaver_id, payable, for_others }, to_return }
}

// Ids are in the order of posting too, which settles two that were posted in the same instant.
fn turn_of(found: Found) -> (Moment, Moment, Text) {
  Commission { agreement, posted_at, .. } = found.commission
  (agreement?.taken_at else posted_at, posted_at, found.id)
}
