// The buttons on a commission's screen. Each sends back the terms that were shown, and is stopped
// if they've changed since.
import calls
import widgets/dialog
import widgets/toasts
import ../../share/amounts { days, rupees }
import ../../share/shown { Listing }
import ../../src/office
import ../../src/orders
import ../../src/weaving
import ./cancel_dialog { CancelDialog }

pub view Decisions(listing: Listing, loom_refusal: Text?) {
  live decision = calls.deciding_on(listing.terms)
  live canceling = calls.deciding_on(listing.standing())
  var is_canceling = false

  fn take_on() {
    quote = listing.terms.quote
    detail = "You'll earn {rupees(quote.earnings())} for {days(quote.costing.days())}."
      + " You can't hand it back afterward."
    if await dialog.confirm("Take this commission?", detail: detail, accept: "Take it") {
      await Server.weaving.take_on(@decision.seen)
      toasts.show("It's yours, and its terms are now fixed.", kind: :success)
    }
  }

  fn finish() {
    detail = "Its buyer will see that it's ready, and you can't record any more days."
    if await dialog.confirm("Is the sari finished?", detail: detail, accept: "It's finished") {
      await Server.weaving.finish(@decision.seen)
    }
  }

  fn withdraw() {
    if await dialog.confirm("Withdraw this offer?", accept: "Withdraw it", is_destructive: true) {
      await Server.orders.withdraw(@decision.seen)
    }
  }

  if listing.actions.has(:take_on) and loom_refusal is some(reason) {
    <p class="alert warning">{reason}</p>
  }
  <div class="decisions">
    if listing.actions.has(:take_on) and listing.terms.status is :fair and loom_refusal is none {
      <button class="primary" on.click={await take_on()}>"Take this commission"</button>
    }
    if listing.actions.has(:work) {
      <button class="primary" on.click={await finish()}>"Mark as finished"</button>
    }
    if listing.actions.has(:revise) {
      <a class="button" href="/commissions/{listing.terms.id}/change">"Change"</a>
    } else if listing.is_own_order {
      <a class="button" href="/design/from/{listing.terms.id}">"Order this design again"</a>
    }
    if listing.actions.has(:withdraw) { <button on.click={await withdraw()}>"Withdraw"</button> }
    if listing.actions.has(:cancel) {
      <button on.click={@is_canceling = true}>"Cancel this commission"</button>
    }
  </div>
  if @is_canceling {
    <CancelDialog
      listing={listing}
      on.confirm={await Server.office.cancel(@canceling.seen, value.reason, value.bearer)}
      on.close={@is_canceling = false}
    />
  }
}
