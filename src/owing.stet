// Works out what a weaver is owed, sari by sari, for payday.stet to pay.
import ../share/cash { Amount, Balance }
import ../share/payout { Debt }
import ./access { Found, Viewer }
import ./book { Dues }
import ./commission { Commission }
import ./state { State }

// All that a weaver is owed, in the order that it's paid. The page sends it back with a payment.
// `for_others` is on saris that this coordinator ordered or took, and so may not record.
pub data Arrears { weaver_id: Text, payable: List<Debt>, for_others: List<Debt> }

pub data Position { arrears: Arrears, to_return: Int }

// Who may record a payment on a sari.
pub type Payer = this_coordinator | another_coordinator

pub fn position_of(db: State, coordinator: Viewer, weaver_id: Str) -> Position {
  claim if succeeds {
    result.arrears.weaver_id == weaver_id and are_current(result.arrears, db, coordinator.id)
  }

  taken = in_turn(db, coordinator, weaver_id)
  arrears = Arrears {
    weaver_id,
    payable: debts_on(db, coordinator, weaver_id, taken, :this_coordinator),
    for_others: debts_on(db, coordinator, weaver_id, taken, :another_coordinator),
  }

  to_return = taken.sum(found => balance_on(db, coordinator, found)?.owed_back else 0)
  Position { arrears, to_return }
}

fn in_turn(db: State, coordinator: Viewer, weaver_id: Str) -> List<Found> {
  claim succeeds == coordinator.is_coordinator()
  claim if succeeds { access.is_work_of(result, db, weaver_id) }
  claim if succeeds { are_in_turn(result, db) }

  coordinator.taken_by(db, weaver_id).sorted_by(turn_of)
}

// The debts that are for `payer` to pay.
fn debts_on(
  db: State,
  coordinator: Viewer,
  weaver_id: Str,
  taken: [Found],
  payer: Payer,
) -> List<Debt> {
  proved require coordinator.is_coordinator()
  proved require access.is_work_of(taken, db, weaver_id) and are_in_turn(taken, db)
  claim are_debts(result, db, weaver_id, coordinator.id, payer)

  var debts = List<Debt>()
  for done, found in taken {
    invariant debts.all_distinct(debt => debt.id)
    invariant every debt in debts { is_debt(debt, db, weaver_id, coordinator.id, payer) }
    invariant every debt in debts {
      every i in done..taken.size {
        debt.id != taken[i].id and may_precede(db, debt.id, taken[i].id)
      }
    }

    invariant every i in 0..debts.size {
      every j in 0..i { may_precede(db, debts[j].id, debts[i].id) }
    }

    invariant every i in 0..done {
      if owed_on(db, taken[i].id, weaver_id) > 0
          and rightful_payer(db, taken[i].id, coordinator.id) == payer {
        debts.any(debt => debt.id == taken[i].id)
      }
    }

    if debt_on(db, coordinator, weaver_id, found, payer) is some(debt) { debts.push(debt) }
  }

  debts
}

fn debt_on(db: State, coordinator: Viewer, weaver_id: Str, found: Found, payer: Payer) -> Debt? {
  proved require coordinator.is_coordinator()
  proved require found.is_saved_in(db) and found.commission.agreement?.weaver_id == weaver_id
  claim (result is not none)
    == (owed_on(db, found.id, weaver_id) > 0
      and rightful_payer(db, found.id, coordinator.id) == payer)
  claim if result is some(debt) {
    debt.id == found.id and debt.owed == owed_on(db, found.id, weaver_id)
  }

  if payer_for(coordinator, found) != payer { return none }
  balance = try balance_on(db, coordinator, found)
  Debt {
    id: found.id,
    title: found.commission.offer.title,
    taken_at: try found.commission.agreement?.taken_at,
    owed: try Amount.of(balance.owed),
    paid: balance.total,
  }
}

fn payer_for(coordinator: Viewer, found: Found) -> Payer {
  if coordinator.actions(found).has(:keep_book) { :this_coordinator } else { :another_coordinator }
}

fn balance_on(db: State, coordinator: Viewer, found: Found) -> Balance? {
  dues = try Dues.of(found.commission)
  dues.balance(coordinator.entries(db, found), :weaver)
}

// Ids are in the order of posting too, which settles two that were posted in the same instant.
fn turn_of(found: Found) -> (Moment, Moment, Text) {
  Commission { agreement, posted_at, .. } = found.commission
  (agreement?.taken_at else posted_at, posted_at, found.id)
}

// ## The rules in NOTES.md, for claims

pub spec fn owed_on(db: State, id: Text, weaver_id: Str) -> Int {
  saved = db.commission(id) else return 0
  if saved.agreement?.weaver_id != weaver_id or not book.is_booked(saved) { return 0 }
  max(0, book.left_on(saved, db.entries(id), :weaver))
}

// Nobody pays on a sari that they ordered or took.
pub spec fn rightful_payer(db: State, id: Text, user_id: Str) -> Payer {
  is_own =
    db.commissions.row(id)?.owner == user_id or db.commission(id)?.agreement?.weaver_id == user_id
  if is_own { :another_coordinator } else { :this_coordinator }
}

spec fn may_precede(db: State, first_id: Text, second_id: Text) -> Bool {
  db.commission(first_id) is some(first)
    and db.commission(second_id) is some(second)
    and first.agreement?.taken_at is some(earlier)
    and second.agreement?.taken_at is some(later)
    and (earlier < later or (earlier == later and first.posted_at <= second.posted_at))
}

spec fn are_in_turn(taken: [Found], db: State) -> Bool {
  every i in 0..taken.size {
    every j in 0..i { may_precede(db, taken[j].id, taken[i].id) }
  }
}

// Each commission on which the weaver is owed is listed once, in its turn, with what's owed.
pub spec fn are_current(arrears: Arrears, db: State, user_id: Str) -> Bool {
  are_debts(arrears.payable, db, arrears.weaver_id, user_id, :this_coordinator)
    and are_debts(arrears.for_others, db, arrears.weaver_id, user_id, :another_coordinator)
}

spec fn is_debt(debt: Debt, db: State, weaver_id: Str, user_id: Str, payer: Payer) -> Bool {
  debt.owed == owed_on(db, debt.id, weaver_id) and rightful_payer(db, debt.id, user_id) == payer
}

pub spec fn are_debts(
  debts: [Debt],
  db: State,
  weaver_id: Str,
  user_id: Str,
  payer: Payer,
) -> Bool {
  debts.all_distinct(debt => debt.id)
    and every debt in debts { is_debt(debt, db, weaver_id, user_id, payer) }
    and every id: Text {
      if owed_on(db, id, weaver_id) > 0 and rightful_payer(db, id, user_id) == payer {
        debts.any(debt => debt.id == id)
      }
    }
    and every i in 0..debts.size {
      every j in 0..i { may_precede(db, debts[j].id, debts[i].id) }
    }
}
