// Where a coordinator cancels a commission, and says why.
import widgets/dialog
import ../../src/office { Reason }
import ./layout { Field }

pub view CancelDialog(weaver: Text?, on.confirm: Reason, on.close) {
  fn confirm(reason: Reason) {
    await on.confirm(reason)
    await on.close()
  }

  <dialog.Dialog aria-label="Cancel this commission?" on.close={on.close()}>
    <form on.submit={await confirm(form)}>
      <h2>"Cancel this commission?"</h2>
      <p>
        "This can't be undone. "
        if weaver is some(name) {
          "Its terms stay on record, and no other weaver can take it. "
          "Please settle with {name} for the days already woven."
        }
      </p>
      <Field label="Why?" hint="Its buyer and its weaver will see this." name="reason" required/>
      <footer>
        <button type="button" on.click={on.close()}>"Keep it"</button>
        <button class="danger">"Cancel it"</button>
      </footer>
    </form>
  </dialog.Dialog>
}
