// Where a coordinator pays a weaver for several saris in one go.
import calls
import locale
import widgets/dialog
import widgets/toasts
import ../../share/amounts { rupees }
import ../../share/cash { Amount, Reference }
import ../../share/offer { today }
import ../../share/payout { Debt }
import ../../src/owing { Position }
import ../../src/payday
import ./layout { Field }

pub view PayWeaver(weaver_id: Text, name: Text) {
  live loaded = Server.payday.position(weaver_id)
  var is_paying = false

  position = @loaded else return

  if not (position.arrears.payable.is_empty() and position.arrears.for_others.is_empty()) {
    <button class="primary" on.click={@is_paying = true}>"Pay this weaver"</button>
  }

  // The dialog outlasts the button, to tell someone that another coordinator has just paid it all.
  if @is_paying {
    <PayDialog name={name} position={position} on.close={@is_paying = false}/>
  }
}

view PayDialog(name: Text, position: Position, on.close) {
  live decision = calls.deciding_on(position.arrears)
  live most = payout.total(position.arrears.payable)
  live for_others = payout.total(position.arrears.for_others)

  // This stays as it is if what's owed changes, since it's the amount of a transfer.
  var typed = Amount.of(payout.total(position.arrears.payable))

  fn pay(amount: Amount, reference: Reference) {
    await Server.payday.pay(@decision.seen, amount, reference)
    toasts.show("{rupees(amount)} is recorded as paid to {name}.", kind: :success)
    await on.close()
  }

  <dialog.Dialog class="payday" aria-label="Pay {name}" on.close={on.close()}>
    // The amount starts out valid, so a stray Enter would pay it all.
    <form
      on.submit={await pay(form)}
      on.keydown={if event.key == "Enter" and event.in_text_field { event.prevent_default() }}
    >
      <h2>"Pay {name}"</h2>
      if @for_others > 0 {
        <p class="alert warning">
          "Another coordinator has to pay the {rupees(@for_others)} that's owed on saris which you ordered or took."
        </p>
      }
      if position.to_return > 0 {
        <p class="alert">
          "They have {rupees(position.to_return)} to return on other saris, which isn't taken off."
        </p>
      }
      if @most == 0 {
        <p>"There's nothing for you to pay."</p>
      } else {
        <Field
          label="Amount (₹)"
          name="amount"
          value={edit @typed}
          inputmode="numeric"
          autocomplete="off"
          required
        />
        <Field label="Reference (optional)" name="reference" autocomplete="off"/>
        if @typed is some(amount) and amount <= @most {
          <Shares debts={position.arrears.payable} amount={amount}/>
        } else {
          <p class="muted">"Enter from ₹1 to {rupees(@most)} to see where it goes."</p>
        }
      }
      <footer>
        <button type="button" on.click={on.close()}>"Cancel"</button>
        <button class="primary" disabled={@most == 0}>"Record payment"</button>
      </footer>
    </form>
  </dialog.Dialog>
}

view Shares(debts: List<Debt>, amount: Amount) {
  <table class="shares" aria-label="Where it goes">
    <thead><tr><th>"Sari"</th><th>"Owed"</th><th>"Share"</th></tr></thead>
    <tbody>
      for at, share in payout.split(debts, amount) key debts[at].id {
        debt = debts[at]
        <tr>
          <td>
            {debt.title} <small class="muted">"Taken {locale.date(today(debt.taken_at))}"</small>
          </td>
          <td>{rupees(debt.owed)}</td>
          <td>{rupees(share)}</td>
        </tr>
      }
    </tbody>
  </table>
}
