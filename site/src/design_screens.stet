// The screens on which a buyer posts an offer, or changes one. Each form autosaves its draft, since
// what a page keeps by itself is lost once code has changed it, as a suggestion does.
import drafts
import editing { Draft }
import router
import widgets/toasts
import ../../share/catalog { PriceList }
import ../../share/offer { Offer }
import ../../share/quote { Line }
import ../../share/shown { Listing }
import ../../src/orders
import ../../src/price_list
import ./designer { Designer }
import ./layout { Shell }

view DesignScreen() at "/design" in Shell {
  live list = await Server.price_list.get()

  <NewOffer list={@list} earlier={none}/>
}

view OrderAgainScreen(id: Text) at "/design/from/{id}" in Shell {
  live list = await Server.price_list.get()
  live earlier = await Server.orders.one(id)

  <NewOffer list={@list} earlier={@earlier}/>
}

// The form starts from the `earlier` commission's design, if there is one.
view NewOffer(list: PriceList, earlier: Listing?) {
  var draft = Draft<Offer>.blank().preset((edit new) => {
    listing = earlier else return
    design = listing.terms.offer
    new.title.set(design.title)
    new.colors.set(design.colors)
    new.feature_ids.set(design.feature_ids.filter(id => list.offers(id)))
    if listing.is_own_order { new.note.set(design.note) }
  })

  live changes = (earlier?.terms.quote.costing.lines else []).filter_map(line => {
    change_to(line, list, is_ticked: @draft.feature_ids.any(id => id.value() == line.id))
  })

  <title>"Design a sari"</title>
  <header>
    <hgroup>
      <h1>"Design a sari"</h1>
      <p>"Choose what goes into it, name your price, and see what its weaver would earn."</p>
    </hgroup>
  </header>
  if list.rates is none {
    <p class="empty">"The cooperative hasn't set its rates yet. Please come back soon."</p>
  } else {
    if not @changes.is_empty() {
      <div class="alert warning design-changes" role="status">
        <strong>"The price list has changed since this was ordered."</strong>
        <ul>
          for i, change in @changes key i { <li>{change}</li> }
        </ul>
      </div>
    }
    <form
      edits={edit @draft}
      key="new"
      on.submit={
        id = await Server.orders.post(form)
        form.reset()
        toasts.show("Your offer has been posted.", kind: :success)
        router.push("/commissions/{id}")
      }
    >
      <drafts.Autosave name="offer"/>
      <Designer offer={edit @draft} list={list} earlier_ids={[]}>
        <button class="primary">"Post this offer"</button>
      </Designer>
    </form>
  }
}

// Says what has become of one of the earlier design's features, unless the form has it as it was.
// One that's retired after the buyer has begun stays ticked, so it hasn't been left out.
fn change_to(line: Line, list: PriceList, is_ticked: Bool) -> Text? {
  feature = try list.features.first_where(it => it.id == line.id)
  name = feature.details.name
  match (feature.is_retired and not is_ticked, name != line.name) {
    (true, true) => "“{line.name}”, which is now “{name}”, was left out, because it's retired."
    (true, false) => "“{line.name}” was left out, because it's retired."
    (false, true) => "“{line.name}” is now “{name}”."
    (false, false) => none
  }
}

view ReviseScreen(id: Text) at "/commissions/{id}/change" in Shell {
  live list = await Server.price_list.get()
  live listing = await Server.orders.one(id)
  var draft = Draft.of(@listing.terms.offer)

  <title>"Change your offer"</title>
  <h1>"Change your offer"</h1>
  if @listing.actions.has(:revise) {
    <form
      edits={edit @draft}
      key={id}
      on.submit={
        await Server.orders.revise(id, form)
        router.push("/commissions/{id}")
      }
    >
      <drafts.Autosave name="offer"/>
      <Designer offer={edit @draft} list={@list} earlier_ids={@listing.terms.offer.feature_ids}>
        <button class="primary">"Save changes"</button>
        <button
          type="button"
          on.click={
            form.reset()
            router.push("/commissions/{id}")
          }
        >
          "Cancel"
        </button>
      </Designer>
    </form>
  } else {
    <div class="empty">
      <p>"Only its buyer can change an offer, and only until it's taken or closed."</p>
      <a href="/commissions/{id}">"See where it stands"</a>
    </div>
  }
}
