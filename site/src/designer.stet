// An offer's fields, with the sari and its weaver's pay following every change.
import editing { Draft }
import ../../share/amounts { Price, days, rupees }
import ../../share/catalog { Feature, PriceList }
import ../../share/colors { Color, Colors }
import ../../share/offer { Offer }
import ../../share/quote { Costing, Quote, max_features }
import ./layout { Field }
import ./pay { Advice, DailyPay, Sums }
import ./sari { Sari, Swatch }

// `earlier_ids` are the features that the saved offer has, which it may keep once they're retired.
// The children are the form's buttons.
pub view Designer(
  edit offer: Draft<Offer>,
  list: PriceList,
  earlier_ids: List<Text>,
  children: view(),
) {
  live colors = @offer.colors.value() else Colors {}
  live chosen_ids = @offer.feature_ids.filter_map(id => id.value())
  live costing = Costing.of(list, @chosen_ids)

  // One that's retired while it's ticked stays in view, so that it can be unticked.
  live choices = list.features.filter(feature => {
    not feature.is_retired or earlier_ids.has(feature.id) or @chosen_ids.has(feature.id)
  })

  <div class="workbench designer">
    <RunningFigure price={@offer.price.value()} costing={@costing}/>
    <div class="picture"><Sari colors={@colors} motifs={@costing?.motifs() else []}/></div>
    <div class="stack details">
      <div class="dyes">
        <ColorPicker label="Body" color={edit @offer.colors.body}/>
        <ColorPicker label="Accent" color={edit @offer.colors.accent}/>
      </div>
      <fieldset>
        <legend>"Features"</legend>
        <div class="choices">
          for feature in @choices {
            <label class="choice feature">
              <input
                type="checkbox"
                aria-label={feature.details.name}
                value={feature.id}
                checked={edit @offer.feature_ids}
              />
              <Swatch motif={feature.details.motif} colors={@colors}/>
              <FeatureText feature={feature}/>
            </label>
          }
        </div>
      </fieldset>
      <label>
        "A note for the weaver (optional)"
        <textarea value={edit @offer.note}></textarea>
      </label>
    </div>
    <aside class="card stack">
      <Field
        label="Name your sari"
        placeholder="Meera's wedding sari"
        value={edit @offer.title}
        required
      />
      <div class="field-pair">
        <Field label="Your price (₹)" inputmode="numeric" value={edit @offer.price} required/>
        <Field label="Needed by (optional)" type="date" value={edit @offer.needed_by}/>
      </div>
      if @costing is some(costing) {
        <Outcome offer={edit @offer} costing={costing}/>
      } else {
        <p class="alert warning">"A sari can have up to {max_features} features."</p>
      }
      <div class="decisions">children()</div>
    </aside>
  </div>
}

// On a phone the outcome is far below the features, so its main figure is repeated above them.
view RunningFigure(price: Price?, costing: Costing?) {
  <p class="running-figure">
    match (price, costing) {
      (_, none) => "A sari can have up to {max_features} features."
      (none, some(it)) => {
        "Lowest price " <strong>{rupees(it.lowest_price())}</strong>
      }
      (some(offered), some(it)) => {
        quote = Quote { price: offered, costing: it }
        <strong class={if quote.is_fair() { "success" } else { "danger" }}>
          {rupees(quote.daily_pay())}
        </strong>
        {if quote.is_fair() { " a day for the weaver" } else { " a day, below the minimum" }}
      }
    }
  </p>
}

view ColorPicker(label: Str, edit color: Draft<Color>) {
  <fieldset>
    <legend>"{label}: " <span class="muted">{@color.value()?.label else ""}</span></legend>
    <div class="dye-row">
      for dye in Color.all {
        <input
          type="radio"
          aria-label="{label}: {dye.label}"
          title={dye.label}
          style.background-color={dye.hex}
          value={dye}
          checked={edit @color}
        />
      }
    </div>
  </fieldset>
}

view FeatureText(feature: Feature) {
  live details = feature.details

  <span>
    <strong>{@details.name}</strong>
    if feature.is_retired { " " <span class="badge">"Retired"</span> }
    <small>{@details.description}</small>
    <span class="extra">"+ {rupees(@details.materials)} materials, {days(@details.days)}"</span>
  </span>
}

// What the price that has been typed would mean for the weaver.
view Outcome(edit offer: Draft<Offer>, costing: Costing) {
  if @offer.price.value() is some(price) {
    quote = Quote { price, costing }
    <DailyPay pay={quote.daily_pay()} minimum={costing.rates.daily_minimum}/>
    <Sums quote={quote} earnings={quote.earnings()}/>
    if not quote.is_fair() {
      <Advice
        quote={quote}
        on.raise={@offer.price.set(value)}
        on.remove={@offer.feature_ids.retain(id => id.value() != value)}
      />
    }
  } else {
    <p class="starting-price">
      "This takes {rupees(costing.materials())} of materials and {days(costing.days())} at the loom. "
      "To pay its weaver {rupees(costing.rates.daily_minimum)} a day, offer at least "
      <strong>{rupees(costing.lowest_price())}</strong>
      "."
    </p>
  }
}
