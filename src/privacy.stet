// Proves that a commission stays hidden from anyone who may not see it. Nothing calls this code.
import calls { Edit, Seen }
import server/backend { Now, Tx, User }
import server/private_rows { Private }
import ../share/amounts { DayChange }
import ../share/offer { Offer }
import ../share/shown { Terms }
import ./access { Found, Viewer, may_see }
import ./book { Entry }
import ./commission { Commission }
import ./listing
import ./orders
import ./roles
import ./state { State }
import ./weaving

type Outcome<T, E> = replied(T) | refused(E)

fn outcome<T, E>(call: fn() -> T fails E) -> Outcome<T, E> {
  :replied(call() catch failure { return :refused(failure) })
}

// Whether it doesn't exist, or is none of their business.
spec fn is_hidden(db: State, id: Text, user_id: Str, rank: Int) -> Bool {
  row = db.commissions.row(id) else return true
  saved = db.commission(id) else return true
  not may_see(user_id, roles.with_rank(rank), row.owner, saved)
}

fn swap(edit db: State, id: Text, other: Private<Commission>?) {
  if other is some(row) { db.commissions.put(id, row) } else { db.commissions.remove(id) }
}

// Adding, changing or removing a hidden commission makes no difference to what someone is told
// about any commission, even when they're refused.
pub fn opening_tells_nothing(
  edit db: State,
  user: User,
  now: Now,
  asked_id: Text,
  id: Text,
  other: Private<Commission>?,
) -> ProofOnly<Bool> fails nothing {
  claim result

  spec was_hidden = is_hidden(db, id, user.id, user.role)
  before = outcome(() => orders.one(user, db, now, asked_id))
  swap(edit db, id, other)
  after = outcome(() => orders.one(user, db, now, asked_id))
  proof_only(not (was_hidden and is_hidden(db, id, user.id, user.role)) or identical(before, after))
}

// Whatever is recorded or voided on a side that someone may not see, they're sent just the same.
pub fn other_side_tells_nothing(
  edit db: State,
  viewer: Viewer,
  found: Found,
  now: Moment,
  entries: List<Entry>,
) -> ProofOnly<Bool> {
  proved require identical(
    entries.filter(it => viewer.sees(found, it.kind.side)),
    db.entries(found.id).filter(it => viewer.sees(found, it.kind.side)),
  )
  claim result

  seen_before = viewer.entries(db, found)
  before = listing.describe(db, viewer, found, now)
  db.books.put(found.id, Private(found.buyer_id, entries))
  prove identical(db.entries(found.id), entries)
  seen_after = viewer.entries(db, found)
  prove identical(seen_after, seen_before)
  after = listing.describe(db, viewer, found, now)
  proof_only(after == before)
}

// Every mutation that someone who isn't a coordinator can aim at a commission. Add any new one.
pub type Attempt =
  | revise(id: Text, change: Edit<Offer>)
  | mend(seen: Seen<Terms>, mended: Offer)
  | withdraw(Seen<Terms>)
  | take_on(Seen<Terms>)
  | add_days(id: Text, count: DayChange)
  | finish(Seen<Terms>)

fn Attempt.target(self) -> Text {
  match self {
    :revise(id, _) | :add_days(id, _) => id
    :mend(seen, _) | :withdraw(seen) | :take_on(seen) | :finish(seen) => seen.value.id
  }
}

fn Attempt.make(self, edit db: State, edit tx: Tx) {
  match self {
    :revise(id, change) => _ = orders.revise(edit db, edit tx, id, change)
    :mend(seen, mended) => orders.mend(edit db, edit tx, seen, mended)
    :withdraw(seen) => orders.withdraw(edit db, edit tx, seen)
    :take_on(seen) => weaving.take_on(edit db, edit tx, seen)
    :add_days(id, count) => weaving.add_days(edit db, edit tx, id, count)
    :finish(seen) => weaving.finish(edit db, edit tx, seen)
  }
}

// An attempt on a hidden commission is refused in just the words that it would be if there were no
// such commission. So nobody can test a guess at its terms.
pub fn refusals_tell_nothing(edit db: State, edit tx: Tx, attempt: Attempt) -> ProofOnly<Bool>
    fails nothing {
  proved require is_hidden(db, attempt.target(), tx.user_id, tx.role)
  claim result

  var empty = State {}

  // allow(lost-edit): only the refusal matters.
  if_missing = outcome(() => attempt.make(edit empty, edit tx))
  as_it_is = outcome(() => attempt.make(edit db, edit tx))
  proof_only(as_it_is is :refused(_) and identical(as_it_is, if_missing))
}
