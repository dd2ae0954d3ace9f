// The cash book on a commission's screen, with whichever sides the server has sent.
import calls
import locale
import ../../share/amounts { rupees }
import ../../share/cash { Balance, Kind, Side }
import ../../src/cashier
import ../../src/listing { Listing }
import ../../src/statement { ShownEntry, Statement }
import ./decisions { standing_of }
import ./layout { Field }

pub const settled_outside = "Settled outside the app"

pub view CashBook(listing: Listing) {
  live decision = calls.deciding_on(standing_of(listing))

  if listing.weaver is none { return }
  <section class="stack cash-book" aria-label="Cash book">
    <h2>"Cash book"</h2>
    if listing.is_settled_outside { <p class="muted">{settled_outside}</p> }
    if listing.buyer_side is some(it) { <OneSide side={:buyer} statement={it}/> }
    if listing.weaver_side is some(it) { <OneSide side={:weaver} statement={it}/> }
    if listing.actions.has(:keep_book) {
      <form
        on.submit={
          await Server.cashier.record(@decision.seen, form)
          form.reset()
        }
      >
        <EntryFields can_top_up={listing.is_under_minimum and listing.closed_at is not none}/>
      </form>
    }
  </section>
}

view OneSide(side: Side, statement: Statement) {
  <div class="card stack" data-side={side.name}>
    <h3>
      {if side is :buyer { "From the buyer" } else { "To the weaver" }}
    </h3>
    <Figures side={side} balance={statement.balance}/>
    if not statement.entries.is_empty() {
      <ul class="entries">
        for entry in statement.entries { <EntryRow entry={entry}/> }
      </ul>
    }
  </div>
}

view EntryRow(entry: ShownEntry) {
  <li>
    <p class="money"><span>{entry.kind.label}</span> " " <span>{rupees(entry.amount)}</span></p>
    if not entry.reference.is_blank() { <small>{entry.reference}</small> }
    <small>"Recorded by {entry.recorder}, {locale.date_time(entry.recorded_at)}"</small>
  </li>
}

// No kind is chosen at first, since a wrong entry can't be erased.
view EntryFields(can_top_up: Bool) {
  <h3>"Record an entry"</h3>
  <div class="field-pair">
    <label>
      "Kind"
      <select name="kind" required>
        <option value="">"Choose…"</option>
        for kind in Kind.all if kind is not :top_up or can_top_up {
          <option value={kind.name}>{kind.label}</option>
        }
      </select>
    </label>
    <Field label="Amount (₹)" name="amount" inputmode="numeric" autocomplete="off" required/>
  </div>
  <Field label="Reference (optional)" name="reference" autocomplete="off"/>
  <footer><button>"Record"</button></footer>
}

view Figures(side: Side, balance: Balance) {
  live is_too_much = balance.owed_back > 0

  <dl class="facts balance">
    <div><dt>"Due"</dt><dd>{rupees(balance.due)}</dd></div>
    <div><dt>"Paid so far"</dt><dd>{rupees(balance.total)}</dd></div>
    if balance.ahead > 0 {
      <div><dt>"Of that, paid ahead"</dt><dd>{rupees(balance.ahead)}</dd></div>
    }
    <div class="total">
      <dt>{whats_left(side, @is_too_much)}</dt>
      <dd>
        {rupees(if @is_too_much { balance.owed_back } else { balance.owed })}
      </dd>
    </div>
  </dl>
}

table whats_left(side: Side, is_too_much: Bool) -> Str {
  :buyer  | false => "The buyer owes"
  :buyer  | true  => "The buyer is owed back"
  :weaver | false => "The weaver is owed"
  :weaver | true  => "The weaver has to return"
}
