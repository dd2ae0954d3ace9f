// The dialogs in which a coordinator changes the price list.
import editing { Draft }
import widgets/dialog
import ../../share/catalog { Feature, FeatureDetails, Motif, Rates }
import ../../src/price_list
import ../../src/weaving
import ./layout { DialogButtons, Field }
import ./sari { Swatch }

pub view RatesDialog(rates: Rates?, on.close) {
  var draft = Draft.of(rates)

  <dialog.Dialog aria-label="Rates" on.close={on.close()}>
    <form
      edits={edit @draft}
      key="rates"
      on.submit={
        await Server.price_list.set_rates(form)
        on.close()
      }
    >
      <h2>"Rates"</h2>
      <Field
        label="Daily minimum (₹)"
        hint="The least that a weaver may earn for a day, after materials."
        inputmode="numeric"
        value={edit @draft.daily_minimum}
        required
      />
      <Field
        label="Materials for a plain sari (₹)"
        inputmode="numeric"
        value={edit @draft.plain_materials}
        required
      />
      <Field
        label="Days to weave a plain sari"
        inputmode="numeric"
        value={edit @draft.plain_days}
        required
      />
      if @draft.value() is some(typed) { <Effect rates={typed}/> }
      <DialogButtons accept="Save" on.cancel={on.close()}/>
    </form>
  </dialog.Dialog>
}

// Says what the rates that have been typed would do to the board, before they're saved.
view Effect(rates: Rates) {
  live board = Server.weaving.board()

  if @board is some(offers) and not offers.is_empty() {
    short_count = offers.count(offer => not offer.terms.quote.at_rates(rates).is_fair())
    <p class="alert" class.warning={short_count > 0} role="status">
      "At these rates, {short_count} of the {offers.size.with_noun("offer", "offers")} on the board would be below the minimum. Commissions that have been taken won't change."
    </p>
  }
}

pub view NewFeatureDialog(on.close) {
  var draft = Draft<FeatureDetails>.blank().preset((edit new) => new.motif.set(:undrawn))

  <dialog.Dialog aria-label="New feature" on.close={on.close()}>
    <form
      edits={edit @draft}
      key="new"
      on.submit={
        _ = await Server.price_list.add_feature(form)
        on.close()
      }
    >
      <h2>"New feature"</h2>
      <FeatureFields details={edit @draft}/>
      <DialogButtons accept="Add" on.cancel={on.close()}/>
    </form>
  </dialog.Dialog>
}

pub view EditFeatureDialog(feature: Feature, on.close) {
  var draft = Draft.of(feature.details)

  <dialog.Dialog aria-label="Edit a feature" on.close={on.close()}>
    <form
      edits={edit @draft}
      key={feature.id}
      on.submit={
        await Server.price_list.update_feature(feature.id, form)
        on.close()
      }
    >
      <h2>"Edit a feature"</h2>
      <FeatureFields details={edit @draft}/>
      <DialogButtons accept="Save" on.cancel={on.close()}/>
    </form>
  </dialog.Dialog>
}

view FeatureFields(edit details: Draft<FeatureDetails>) {
  <Field label="Name" value={edit @details.name} required autocomplete="off"/>
  <Field label="Description" value={edit @details.description} autocomplete="off"/>
  <div class="field-pair">
    <Field
      label="Extra materials (₹)"
      inputmode="numeric"
      value={edit @details.materials}
      required
    />
    <Field label="Extra days" inputmode="numeric" value={edit @details.days} required/>
  </div>
  <div class="feature">
    <Swatch motif={@details.motif.value() else :undrawn}/>
    <label>
      "How it's drawn"
      <select value={edit @details.motif}>
        for motif in Motif.all {
          <option value={motif}>"{motif.section.label}: {motif.label}"</option>
        }
      </select>
    </label>
  </div>
}
