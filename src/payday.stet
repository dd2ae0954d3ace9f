// Paying a weaver for several saris in one go.
import calls { Seen }
import server/backend { Staff, Tx, User }
import server/private_rows { Private }
import ../share/amounts { rupees }
import ../share/cash { Amount, Balance, Reference }
import ../share/payout { Debt }
import ./access { Found, Viewer }
import ./book { Dues, Entry }
import ./cashier
import ./commission { Commission }
import ./notices
import ./roles
import ./state { State }

// All that a weaver is owed, in the order that it's paid. The page sends it back with a payment.
// `for_others` is on saris that this coordinator ordered or took, and so may not record.
pub data Arrears { weaver_id: Text, payable: List<Debt>, for_others: List<Debt> }

pub data Position { arrears: Arrears, to_return: Int }

export query position(user: User, db: State, weaver_id: Text) -> Position {
  claim succeeds == (roles.with_rank(user.role) is :coordinator | :admin)
  claim if succeeds {
    result.arrears.weaver_id == weaver_id and are_current(result.arrears, db, user.id)
  }

  position_of(db, access.viewer(user), weaver_id)
}

// allow(mass-assignment): what was seen is only compared.
export mutation pay(
  _: Staff,
  edit db: State,
  edit tx: Tx,
  seen: Seen<Arrears>,
  amount: Amount,
  reference: Reference,
) {
  spec shown = seen.value.payable

  // What was sent back is still what's owed, and what's saved is the dialog's own split of it.
  claim if succeeds { are_current(seen.value, old db, tx.user_id) }
  claim if succeeds {
    are_paid(old db, db, tx, shown, payout.split(shown, amount), reference)
  }

  // Over all the books, weavers have been paid just the amount more. A refusal changes nothing.
  claim db.books.sum_change(old db.books, paid_in) == if succeeds { amount } else { 0 }
  claim if fails { identical(db, old db) }

  // No share takes the weaver past what's due.
  claim every id: Text {
    identical(db.books.row(id), (old db).books.row(id))
      or (db.commission(id) is some(saved) and book.left_on(saved, db.entries(id), :weaver) >= 0)
  }

  arrears = position_of(db, access.actor(tx), seen.value.weaver_id).arrears
  seen.check_unchanged(arrears)
  most = payout.total(arrears.payable)
  if amount > most {
    fail calls.invalid("The most allowed is {rupees(most)}.", field: "amount")
  }

  shares = payout.split(arrears.payable, amount)
  pay_shares(edit db, edit tx, arrears.weaver_id, arrears.payable, shares, reference)
  notices.tell_of_payment(edit tx, arrears.weaver_id, reference, arrears.payable, shares)
}

fn pay_shares(
  edit db: State,
  edit tx: Tx,
  weaver_id: Str,
  debts: [Debt],
  shares: [Amount],
  reference: Reference,
) {
  proved require roles.with_rank(tx.role) is :coordinator | :admin
  proved require are_debts(debts, db, weaver_id, tx.user_id, false)
  proved require shares.size <= debts.size and every i, share in shares { share <= debts[i].owed }
  claim succeeds
  claim are_paid(old db, db, tx, debts, shares, reference)
  claim db.books.sum_change(old db.books, paid_in) == shares.sum()

  for at, share in shares {
    invariant are_paid(old db, db, tx, debts, shares[..at], reference)
    invariant db.books.sum_change(old db.books, paid_in) == shares[..at].sum()

    pay_share(edit db, edit tx, weaver_id, debts[at].id, share, reference)
  }
}

fn pay_share(
  edit db: State,
  edit tx: Tx,
  weaver_id: Str,
  id: Text,
  amount: Amount,
  reference: Reference,
) {
  proved require roles.with_rank(tx.role) is :coordinator | :admin
  proved require amount <= owed_on(db, id, weaver_id) and not is_own(db, id, tx.user_id)
  claim succeeds
  claim has_new_payment(old db, db, tx, id, amount, reference)
  claim db.books.differs_only_at(old db.books, id)
  claim db.books.sum_change(old db.books, paid_in) == amount

  coordinator = access.actor(tx)
  found = coordinator.find_to(:keep_book, db, id)
  entries = coordinator.entries(db, found)
  entry = cashier.add_entry(edit db, edit tx, found, entries, :paid, amount, reference)
  prove identical(db.entries(id), (old db).entries(id) + [entry])
}

fn position_of(db: State, coordinator: Viewer, weaver_id: Str) -> Position {
  claim if succeeds {
    result.arrears.weaver_id == weaver_id and are_current(result.arrears, db, coordinator.id)
  }

  taken = in_turn(db, coordinator, weaver_id)
  arrears = Arrears {
    weaver_id,
    payable: debts_on(db, coordinator, weaver_id, taken, false),
    for_others: debts_on(db, coordinator, weaver_id, taken, true),
  }

  to_return = taken.sum(found => balance_on(db, coordinator, found)?.owed_back else 0)
  Position { arrears, to_return }
}

fn in_turn(db: State, coordinator: Viewer, weaver_id: Str) -> List<Found> {
  claim succeeds == coordinator.is_coordinator()
  claim if succeeds { access.is_work_of(result, db, weaver_id) }
  claim if succeeds { are_in_turn(result, db) }

  coordinator.taken_by(db, weaver_id).sorted_by(turn_of)
}

// The debts on the coordinator's own commissions, or else on all the others.
fn debts_on(
  db: State,
  coordinator: Viewer,
  weaver_id: Str,
  taken: [Found],
  are_own: Bool,
) -> List<Debt> {
  proved require coordinator.is_coordinator()
  proved require access.is_work_of(taken, db, weaver_id) and are_in_turn(taken, db)
  claim are_debts(result, db, weaver_id, coordinator.id, are_own)

  var debts = List<Debt>()
  for done, found in taken {
    invariant debts.all_distinct(debt => debt.id)
    invariant every debt in debts { is_debt(debt, db, weaver_id, coordinator.id, are_own) }
    invariant every debt in debts {
      every i in done..taken.size {
        debt.id != taken[i].id and may_precede(db, debt.id, taken[i].id)
      }
    }

    invariant every i in 0..debts.size {
      every j in 0..i { may_precede(db, debts[j].id, debts[i].id) }
    }

    invariant every i in 0..done {
      if owed_on(db, taken[i].id, weaver_id) > 0
          and is_own(db, taken[i].id, coordinator.id) == are_own {
        debts.any(debt => debt.id == taken[i].id)
      }
    }

    if debt_on(db, coordinator, weaver_id, found, are_own) is some(debt) { debts.push(debt) }
  }

  debts
}

fn debt_on(
  db: State,
  coordinator: Viewer,
  weaver_id: Str,
  found: Found,
  is_own_wanted: Bool,
) -> Debt? {
  proved require coordinator.is_coordinator()
  proved require found.is_saved_in(db) and found.commission.agreement?.weaver_id == weaver_id
  claim (result is not none)
    == (owed_on(db, found.id, weaver_id) > 0
      and is_own(db, found.id, coordinator.id) == is_own_wanted)
  claim if result is some(debt) {
    debt.id == found.id and debt.owed == owed_on(db, found.id, weaver_id)
  }

  is_barred = not coordinator.actions(found).has(:keep_book)
  if is_barred != is_own_wanted { return none }
  balance = try balance_on(db, coordinator, found)
  Debt {
    id: found.id,
    title: found.commission.offer.title,
    taken_at: try found.commission.agreement?.taken_at,
    owed: try Amount.of(balance.owed),
    paid: balance.total,
  }
}

fn balance_on(db: State, coordinator: Viewer, found: Found) -> Balance? {
  dues = try Dues.of(found.commission)
  dues.balance(coordinator.entries(db, found), :weaver)
}

// Ids are in the order of posting too, which settles two that were posted in the same instant.
fn turn_of(found: Found) -> (Moment, Moment, Text) {
  Commission { agreement, posted_at, .. } = found.commission
  (agreement?.taken_at else posted_at, posted_at, found.id)
}

// ## The rules in NOTES.md, for claims

spec fn owed_on(db: State, id: Text, weaver_id: Str) -> Int {
  saved = db.commission(id) else return 0
  if saved.agreement?.weaver_id != weaver_id or not book.is_booked(saved) { return 0 }
  max(0, book.left_on(saved, db.entries(id), :weaver))
}

// They ordered it or took it.
spec fn is_own(db: State, id: Text, user_id: Str) -> Bool {
  db.commissions.row(id)?.owner == user_id or db.commission(id)?.agreement?.weaver_id == user_id
}

spec fn may_precede(db: State, first_id: Text, second_id: Text) -> Bool {
  db.commission(first_id) is some(first)
    and db.commission(second_id) is some(second)
    and first.agreement?.taken_at is some(earlier)
    and second.agreement?.taken_at is some(later)
    and (earlier < later or (earlier == later and first.posted_at <= second.posted_at))
}

spec fn are_in_turn(taken: [Found], db: State) -> Bool {
  every i in 0..taken.size {
    every j in 0..i { may_precede(db, taken[j].id, taken[i].id) }
  }
}

// Each commission on which the weaver is owed is listed once, in its turn, with what's owed.
spec fn are_current(arrears: Arrears, db: State, user_id: Str) -> Bool {
  are_debts(arrears.payable, db, arrears.weaver_id, user_id, false)
    and are_debts(arrears.for_others, db, arrears.weaver_id, user_id, true)
}

spec fn is_debt(debt: Debt, db: State, weaver_id: Str, user_id: Str, are_own: Bool) -> Bool {
  debt.owed == owed_on(db, debt.id, weaver_id) and is_own(db, debt.id, user_id) == are_own
}

spec fn are_debts(debts: [Debt], db: State, weaver_id: Str, user_id: Str, are_own: Bool) -> Bool {
  debts.all_distinct(debt => debt.id)
    and every debt in debts { is_debt(debt, db, weaver_id, user_id, are_own) }
    and every id: Text {
      if owed_on(db, id, weaver_id) > 0 and is_own(db, id, user_id) == are_own {
        debts.any(debt => debt.id == id)
      }
    }
    and every i in 0..debts.size {
      every j in 0..i { may_precede(db, debts[j].id, debts[i].id) }
    }
}

// Each share is one new entry in its own commission's book, and no other book has changed.
spec fn are_paid(
  before: State,
  after: State,
  tx: Tx,
  debts: [Debt],
  shares: [Amount],
  reference: Str,
) -> Bool {
  shares.size <= debts.size
    and every i, share in shares {
      has_new_payment(before, after, tx, debts[i].id, share, reference)
    }
    and every id: Text {
      identical(after.books.row(id), before.books.row(id))
        or any i in 0..shares.size { debts[i].id == id }
    }
}

spec fn has_new_payment(
  before: State,
  after: State,
  tx: Tx,
  id: Text,
  amount: Int,
  reference: Str,
) -> Bool {
  after.entries(id).last() is some(added)
    and identical(after.entries(id), before.entries(id) + [added])
    and added.kind is :paid
    and added.amount == amount
    and added.reference == reference
    and added.recorder_id == tx.user_id
    and added.recorded_at == tx.now
    and added.voiding is none
}

spec fn paid_in(row: Private<List<Entry>>) -> Int {
  book.money_on(row.read(private_rows.read_as(row.owner)) else [], :weaver)
}
