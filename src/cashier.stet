// What a coordinator does with a commission's cash book.
import calls { Seen }
import server/backend { Staff, Tx }
import server/private_rows { Private }
import ../share/amounts { rupees }
import ../share/cash { Amount, Kind, Reference }
import ../share/shown { Standing }
import ./access { Found }
import ./book { Dues, Entry, Voiding }
import ./commission { Reason }
import ./listing
import ./notices
import ./state { State }

// allow(mass-assignment): what was seen is only compared.
export mutation record(
  _: Staff,
  edit db: State,
  edit tx: Tx,
  seen: Seen<Standing>,
  kind: Kind,
  amount: Amount,
  reference: Reference,
) {
  spec id = seen.value.terms.id
  claim if succeeds { listing.is_current(seen.value, old db) }
  claim if succeeds {
    db.entries(id).size == (old db).entries(id).size + 1
      and db.entries(id).last() is some(added)
      and (added.kind, added.amount, added.reference) == (kind, amount, reference)
  }

  claim db.books.differs_only_at(old db.books, id)

  (found, entries) = open_book(db, tx, seen)
  entry = add_entry(edit db, edit tx, found, entries, kind, amount, reference)
  notices.tell_of_entry(edit tx, found, entry)
}

// Every entry goes into its book here, whether it's recorded alone or is a share of a payment.
// `entries` are those that the book has so far.
pub fn add_entry(
  edit db: State,
  edit tx: Tx,
  found: Found,
  entries: [Entry],
  kind: Kind,
  amount: Amount,
  reference: Reference,
) -> Entry {
  proved require identical(entries, db.entries(found.id)[..])

  dues = Dues.of(found.commission) else never
  if kind is :top_up and dues.top_up_limit == 0 {
    fail calls.invalid(
      "Only a closed sari that's marked “Under the minimum” can be topped up, so the most allowed is ₹0.",
      field: "amount",
    )
  }

  most = dues.most_allowed(entries, kind)
  if amount > most {
    fail calls.invalid("The most allowed is {rupees(most)}.", field: "amount")
  }

  entry = Entry {
    id: tx.new_id(),
    kind,
    amount,
    reference,
    recorder_id: tx.user_id,
    recorded_at: tx.now,
  }

  db.books.put(found.id, Private(found.buyer_id, dues.with_entry(entries, entry)))
  entry
}

// This may leave someone with more than is due, which they then owe back.
// allow(mass-assignment): what was seen is only compared.
export mutation void(
  _: Staff,
  edit db: State,
  edit tx: Tx,
  seen: Seen<Standing>,
  entry_id: Text,
  reason: Reason,
) {
  spec id = seen.value.terms.id
  claim if succeeds { listing.is_current(seen.value, old db) }
  claim if succeeds {
    any entry in db.entries(id) { entry.id == entry_id and entry.voiding?.reason == reason }
  }

  claim db.books.differs_only_at(old db.books, id)

  (found, entries) = open_book(db, tx, seen)
  at = entries.find_where(it => it.id == entry_id)
    else fail calls.not_found("There's no such entry.")
  if entries[at].voiding is not none { fail calls.invalid("That entry has already been voided.") }

  corrected =
    book.with_voided(entries, at, Voiding { voider_id: tx.user_id, voided_at: tx.now, reason })
  side = entries[at].kind.side
  if book.total(corrected, side) < 0 {
    (left, undo) =
      (rupees(book.total(entries, side)), if side is :buyer { "refund" } else { "return" })
    fail calls.invalid(
      "That would take the {side.name}'s total below zero. The most that can be voided is {left}, unless a {undo} is voided first."
    )
  }

  // `State.rules` compares the saved row with the new one, and needs to know what each holds.
  prove db.books.row(found.id) is some(row)
    and identical(row.read(private_rows.read_as(row.owner)), some(entries))
  prove book.money_on(corrected, :buyer) >= min(0, book.money_on(entries, :buyer))
  prove book.money_on(corrected, :weaver) >= min(0, book.money_on(entries, :weaver))
  db.books.put(found.id, Private(found.buyer_id, corrected))
  prove identical(db.entries(found.id), corrected)
  notices.tell_of_entry(edit tx, found, corrected[at])
}

// Returns the commission and all of its entries, if the user may change them and has seen them.
fn open_book(db: State, tx: Tx, seen: Seen<Standing>) -> (Found, List<Entry>) {
  claim if succeeds { identical(result.1, db.entries(result.0.id)) }

  coordinator = access.actor(tx)
  found = coordinator.find_to(:keep_book, db, seen.value.terms.id)
  seen.check_unchanged(listing.standing(db, coordinator, found, tx.now))
  entries = coordinator.entries(db, found)
  (found, entries)
}
