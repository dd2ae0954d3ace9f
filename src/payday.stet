// Paying a weaver for several saris in one go. owing.stet works out what they're owed.
import calls { Seen }
import server/backend { Staff, Tx, User }
import server/private_rows { Private }
import ../share/amounts { rupees }
import ../share/cash { Amount, Reference }
import ../share/payout { Debt }
import ./access
import ./book { Entry }
import ./cashier
import ./notices
import ./owing { Arrears, Position }
import ./roles
import ./state { State }

export query position(user: User, db: State, weaver_id: Text) -> Position {
  claim succeeds == (roles.with_rank(user.role) is :coordinator | :admin)
  claim if succeeds {
    result.arrears.weaver_id == weaver_id and owing.are_current(result.arrears, db, user.id)
  }

  owing.position_of(db, access.viewer(user), weaver_id)
}

// allow(mass-assignment): what was seen is only compared.
export mutation pay(
  _: Staff,
  edit db: State,
  edit tx: Tx,
  seen: Seen<Arrears>,
  amount: Amount,
  reference: Reference,
) {
  spec shown = seen.value.payable

  // What was sent back is still what's owed, and what's saved is the dialog's own split of it.
  claim if succeeds { owing.are_current(seen.value, old db, tx.user_id) }
  claim if succeeds {
    are_paid(old db, db, tx, shown, payout.split(shown, amount), reference)
  }

  // Over all the books, weavers have been paid just the amount more. A refusal changes nothing.
  claim db.books.sum_change(old db.books, paid_in) == if succeeds { amount } else { 0 }
  claim if fails { identical(db, old db) }

  // No share takes the weaver past what's due.
  claim every id: Text {
    identical(db.books.row(id), (old db).books.row(id))
      or (db.commission(id) is some(saved) and book.left_on(saved, db.entries(id), :weaver) >= 0)
  }

  arrears = owing.position_of(db, access.actor(tx), seen.value.weaver_id).arrears
  seen.check_unchanged(arrears)
  most = payout.total(arrears.payable)
  if amount > most {
    fail calls.invalid("The most allowed is {rupees(most)}.", field: "amount")
  }

  shares = payout.split(arrears.payable, amount)
  paid = pay_shares(edit db, edit tx, arrears.weaver_id, arrears.payable, shares, reference)
  notices.tell_of_payment(edit tx, arrears.weaver_id, reference, paid)
}

// Returns what was paid on each sari, for the weaver's mail.
fn pay_shares(
  edit db: State,
  edit tx: Tx,
  weaver_id: Str,
  debts: [Debt],
  shares: [Amount],
  reference: Reference,
) -> List<notices.Share> {
  proved require roles.with_rank(tx.role) is :coordinator | :admin
  proved require owing.are_debts(debts, db, weaver_id, tx.user_id, :this_coordinator)
  proved require shares.size <= debts.size and every i, share in shares { share <= debts[i].owed }
  claim succeeds
  claim are_paid(old db, db, tx, debts, shares, reference)
  claim db.books.sum_change(old db.books, paid_in) == shares.sum()

  var paid = List<notices.Share>()
  for at, share in shares {
    invariant are_paid(old db, db, tx, debts, shares[..at], reference)
    invariant db.books.sum_change(old db.books, paid_in) == shares[..at].sum()

    pay_share(edit db, edit tx, weaver_id, debts[at].id, share, reference)
    paid.push(notices.Share { commission_id: debts[at].id, title: debts[at].title, amount: share })
  }

  paid
}

fn pay_share(
  edit db: State,
  edit tx: Tx,
  weaver_id: Str,
  id: Text,
  amount: Amount,
  reference: Reference,
) {
  proved require roles.with_rank(tx.role) is :coordinator | :admin
  proved require amount <= owing.owed_on(db, id, weaver_id)
    and owing.rightful_payer(db, id, tx.user_id) is :this_coordinator
  claim succeeds
  claim has_new_payment(old db, db, tx, id, amount, reference)
  claim db.books.differs_only_at(old db.books, id)
  claim db.books.sum_change(old db.books, paid_in) == amount

  coordinator = access.actor(tx)
  found = coordinator.find_to(:keep_book, db, id)
  entries = coordinator.entries(db, found)
  entry = cashier.add_entry(edit db, edit tx, found, entries, :paid, amount, reference)
  prove identical(db.entries(id), (old db).entries(id) + [entry])
}

// ## The rules in NOTES.md, for claims

// Each share is one new entry in its own commission's book, and no other book has changed.
spec fn are_paid(
  before: State,
  after: State,
  tx: Tx,
  debts: [Debt],
  shares: [Amount],
  reference: Str,
) -> Bool {
  shares.size <= debts.size
    and every i, share in shares {
      has_new_payment(before, after, tx, debts[i].id, share, reference)
    }
    and every id: Text {
      identical(after.books.row(id), before.books.row(id))
        or any i in 0..shares.size { debts[i].id == id }
    }
}

spec fn has_new_payment(
  before: State,
  after: State,
  tx: Tx,
  id: Text,
  amount: Int,
  reference: Str,
) -> Bool {
  after.entries(id).last() is some(added)
    and identical(after.entries(id), before.entries(id) + [added])
    and added.kind is :paid
    and added.amount == amount
    and added.reference == reference
    and added.recorder_id == tx.user_id
    and added.recorded_at == tx.now
    and added.voiding is none
}

spec fn paid_in(row: Private<List<Entry>>) -> Int {
  book.money_on(row.read(private_rows.read_as(row.owner)) else [], :weaver)
}
