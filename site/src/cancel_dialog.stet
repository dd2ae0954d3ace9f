// Where a coordinator cancels a commission, and says why, and who bears the work so far.
import widgets/dialog
import ../../share/amounts { days, rupees }
import ../../share/cash { Bearer }
import ../../share/shown { Listing }
import ../../src/office { Reason }
import ./layout { Field }

pub data Canceling { reason: Reason, bearer: Bearer? }

pub view CancelDialog(listing: Listing, on.confirm: Canceling, on.close) {
  fn confirm(canceling: Canceling) {
    await on.confirm(canceling)
    await on.close()
  }

  <dialog.Dialog aria-label="Cancel this commission?" on.close={on.close()}>
    // allow(unchecked-edit): every field starts blank, and the amounts are only shown.
    <form on.submit={await confirm(form)}>
      <h2>"Cancel this commission?"</h2>
      <p>
        "This can't be undone. "
        if listing.weaver is not none {
          "Its terms stay on record, and no other weaver can take it. "
          if listing.days_woven == 0 {
            "No days are recorded, so nothing will be due on either side."
          }
        }
      </p>
      if listing.days_woven > 0 { <WorkSoFar listing={listing}/> }
      <Field label="Why?" hint="Its buyer and its weaver will see this." name="reason" required/>
      <footer>
        <button type="button" on.click={on.close()}>"Keep it"</button>
        <button class="danger">"Cancel it"</button>
      </footer>
    </form>
  </dialog.Dialog>
}

view WorkSoFar(listing: Listing) {
  live quote = listing.terms.quote
  live cost = rupees(@quote.cost_after(listing.days_woven))

  <dl class="facts so-far">
    <div><dt>"Materials"</dt><dd>{rupees(@quote.costing.materials())}</dd></div>
    <div>
      <dt>"Wages for {days(listing.days_woven)}"</dt>
      <dd>{rupees(@quote.wages_after(listing.days_woven))}</dd>
    </div>
    <div class="total"><dt>"Due to the weaver"</dt><dd>{@cost}</dd></div>
  </dl>
  if listing.is_own_order {
    <p class="alert warning">
      "It's your own order, so you bear this. {@cost} will be due from you."
    </p>
  } else {
    <fieldset name="bearer">
      <legend>"Who bears this?"</legend>
      <label>
        <input type="radio" name="bearer" value="buyer"/>
        "The buyer, with {@cost} due from them"
      </label>
      <label>
        <input type="radio" name="bearer" value="cooperative"/>
        "The cooperative, with nothing due from the buyer"
      </label>
    </fieldset>
  }
}
