// How a rule sees each commission or cash book that a change has touched.
import server/private_rows { Private }
import ../book { Entry }
import ../commission { Agreement, Commission, Stage }
import ../state { State }

// One commission that a change has added or edited. `before` is none for a new one.
pub data Change { buyer_id: Text, before: Commission?, after: Commission }

// The agreement, if this change is the one that makes it.
pub fn Change.new_agreement(self) -> Agreement? {
  if @before?.agreement is none { @after.agreement } else { none }
}

pub fn Change.moves_to(self, stage: Stage) -> Bool {
  @after.stage == stage and @before?.stage != stage
}

// This is false if a commission was erased or given to another buyer, which no rule allows.
pub fn every_change(before: State, after: State, is_allowed: fn(Change) -> Bool) -> Bool {
  after.commissions.all_changes(before.commissions, (_, old_row, new_row) => {
    row = new_row else return false
    previous = old_row
      else return is_allowed(Change { buyer_id: row.owner, before: none, after: contents(row) })

    previous.owner == row.owner and is_allowed(Change {
      buyer_id: row.owner,
      before: contents(previous),
      after: contents(row),
    })
  })
}

// One cash book that a change has added to or edited.
pub data BookChange {
  buyer_id: Text,
  commission: Commission,
  before: List<Entry>,
  after: List<Entry>,
}

pub fn BookChange.new_entry(self) -> Entry? { @after.get(@before.size) }

// This is false if a book was erased or has no commission, which no rule allows.
pub fn every_book_change(before: State, after: State, is_allowed: fn(BookChange) -> Bool) -> Bool {
  after.books.all_changes(before.books, (id, old_row, new_row) => {
    (some(row), some(order)) = (new_row, after.commissions.get(id)) else return false
    is_allowed(BookChange {
      buyer_id: order.owner,
      commission: contents(order),
      before: old_row.map(it => contents(it)) else [],
      after: contents(row),
    })
  })
}

// This opens any row, so a claim in main.stet keeps it to `State.rules`.
pub fn contents<T: Copy>(stored: Private<T>) -> T {
  stored.read(private_rows.read_as(stored.owner)) else never
}
