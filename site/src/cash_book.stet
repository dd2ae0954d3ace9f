// The cash book on a commission's screen, with whichever sides the server has sent.
import calls
import locale
import widgets/dialog
import ../../share/amounts { rupees }
import ../../share/cash { Balance, Kind, Side }
import ../../share/shown { Listing, ShownEntry, Statement }
import ../../src/cashier
import ../../src/office { Reason }
import ./layout { Field }

pub const settled_outside = "Settled outside the app"

pub view CashBook(listing: Listing) {
  live decision = calls.deciding_on(listing.standing())
  live may_change = listing.actions.has(:keep_book)
  var to_void: ShownEntry? = none

  if listing.weaver is none { return }
  <section class="stack cash-book" aria-label="Cash book">
    <h2>"Cash book"</h2>
    if listing.is_settled_outside { <p class="muted">{settled_outside}</p> }
    for side in Side.all {
      statement =
        (if side is :buyer { listing.buyer_side } else { listing.weaver_side }) else continue
      <OneSide side={side} statement={statement} may_void={@may_change} on.void={@to_void = value}/>
    }
    if @may_change {
      <form
        on.submit={
          await Server.cashier.record(@decision.seen, form)
          form.reset()
        }
      >
        <EntryFields can_top_up={listing.is_under_minimum and listing.closed_at is not none}/>
      </form>
    } else if listing.buyer_side is not none and listing.weaver_side is not none {
      <p class="muted">"You ordered or took this, so another coordinator records its entries."</p>
    }
  </section>
  if @to_void is some(entry) {
    <VoidDialog
      entry={entry}
      on.confirm={await Server.cashier.void(@decision.seen, entry.id, value)}
      on.close={@to_void = none}
    />
  }
}

view OneSide(side: Side, statement: Statement, may_void: Bool, on.void: ShownEntry) {
  <div class="card stack" data-side={side.name}>
    <h3>
      {if side is :buyer { "From the buyer" } else { "To the weaver" }}
    </h3>
    <Figures side={side} balance={statement.balance}/>
    if not statement.entries.is_empty() {
      <ul class="entries">
        for entry in statement.entries {
          <EntryRow entry={entry} may_void={may_void} on.void={on.void(entry)}/>
        }
      </ul>
    }
  </div>
}

view EntryRow(entry: ShownEntry, may_void: Bool, on.void) {
  <li>
    <div>
      <p class="money">
        if entry.voiding is none { {summary(entry)} } else { <del>{summary(entry)}</del> }
      </p>
      if not entry.reference.is_blank() { <small>{entry.reference}</small> }
      <small>"Recorded by {entry.recorder}, {locale.date_time(entry.recorded_at)}"</small>
      if entry.voiding is some(it) {
        <small class="voiding">
          "Voided by {it.voider}, {locale.date_time(it.voided_at)}: {it.reason}"
        </small>
      }
    </div>
    if may_void and entry.voiding is none {
      <button class="small" aria-label="Void “{summary(entry)}”" on.click={on.void()}>
        "Void"
      </button>
    }
  </li>
}

fn summary(entry: ShownEntry) -> Text { "{entry.kind.label} {rupees(entry.amount)}" }

view VoidDialog(entry: ShownEntry, on.confirm: Reason, on.close) {
  fn confirm(reason: Reason) {
    await on.confirm(reason)
    await on.close()
  }

  <dialog.Dialog aria-label="Void this entry?" on.close={on.close()}>
    <form on.submit={await confirm(form)}>
      <h2>"Void this entry?"</h2>
      <p>"“{summary(entry)}” will stay listed, and stop counting. This can't be undone."</p>
      <Field label="Why?" hint="The {entry.kind.side.name} will see this." name="reason" required/>
      <footer>
        <button type="button" on.click={on.close()}>"Keep it"</button>
        <button class="danger">"Void it"</button>
      </footer>
    </form>
  </dialog.Dialog>
}

// No kind is chosen at first, since a wrong entry can't be erased.
view EntryFields(can_top_up: Bool) {
  <h3>"Record an entry"</h3>
  <div class="field-pair">
    <label>
      "Kind"
      <select name="kind" required>
        <option value="">"Choose…"</option>
        for kind in Kind.all if kind is not :top_up or can_top_up {
          <option value={kind.name}>{kind.label}</option>
        }
      </select>
    </label>
    <Field label="Amount (₹)" name="amount" inputmode="numeric" autocomplete="off" required/>
  </div>
  <Field label="Reference (optional)" name="reference" autocomplete="off"/>
  <footer><button>"Record"</button></footer>
}

view Figures(side: Side, balance: Balance) {
  live is_too_much = balance.owed_back > 0

  <dl class="facts balance">
    <div><dt>"Due"</dt><dd>{rupees(balance.due)}</dd></div>
    <div><dt>"Paid so far"</dt><dd>{rupees(balance.total)}</dd></div>
    if balance.ahead > 0 {
      <div><dt>"Of that, paid ahead"</dt><dd>{rupees(balance.ahead)}</dd></div>
    }
    <div class="total">
      <dt>{whats_left(side, @is_too_much)}</dt>
      <dd>
        {rupees(if @is_too_much { balance.owed_back } else { balance.owed })}
      </dd>
    </div>
  </dl>
}

table whats_left(side: Side, is_too_much: Bool) -> Str {
  :buyer  | false => "The buyer owes"
  :buyer  | true  => "The buyer is owed back"
  :weaver | false => "The weaver is owed"
  :weaver | true  => "The weaver has to return"
}
