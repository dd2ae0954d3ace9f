// What a coordinator does with a commission's cash book.
import calls { Seen }
import server/backend { Staff, Tx }
import server/private_rows { Private }
import ../share/amounts { rupees }
import ../share/cash { Amount, Kind, Reference }
import ./access { Found }
import ./book { Dues, Entry }
import ./listing { Standing }
import ./state { State }

// allow(mass-assignment): what was seen is only compared.
export mutation record(
  _: Staff,
  edit db: State,
  edit tx: Tx,
  seen: Seen<Standing>,
  kind: Kind,
  amount: Amount,
  reference: Reference,
) {
  (found, entries) = open_book(db, tx, seen)
  dues = Dues.of(found.commission) else never
  if kind is :top_up and dues.top_up_limit == 0 {
    fail calls.invalid(
      "Only a closed sari that's marked “Under the minimum” can be topped up, so the most allowed is ₹0.",
      field: "amount",
    )
  }

  most = dues.most_allowed(entries, kind)
  if amount > most {
    fail calls.invalid("The most allowed is {rupees(most)}.", field: "amount")
  }

  entry = Entry {
    id: tx.new_id(),
    kind,
    amount,
    reference,
    recorder_id: tx.user_id,
    recorded_at: tx.now,
  }

  db.books.put(found.id, Private(found.buyer_id, entries + [entry]))
}

// Returns the commission and all of its entries, if the user may change them and has seen them.
fn open_book(db: State, tx: Tx, seen: Seen<Standing>) -> (Found, List<Entry>) {
  coordinator = access.actor(tx)
  found = coordinator.find_to(:keep_book, db, seen.value.terms.id)
  seen.check_unchanged(listing.standing(db, coordinator, found, tx.now))
  entries = coordinator.entries(db, found)
  (found, entries)
}
