// The screens on which a buyer posts an offer, or changes one.
import editing { Draft }
import router
import widgets/toasts
import ../../share/catalog { PriceList }
import ../../share/offer { Offer }
import ../../src/orders
import ../../src/price_list
import ./designer { Designer }
import ./layout { Shell }

view DesignScreen() at "/design" in Shell {
  live list = await Server.price_list.get()

  <NewOffer list={@list} earlier={none}/>
}

view OrderAgainScreen(id: Text) at "/design/from/{id}" in Shell {
  live list = await Server.price_list.get()
  live earlier = await Server.orders.one(id)

  <NewOffer list={@list} earlier={@earlier.terms.offer}/>
}

// The form starts from the `earlier` offer's design, if there is one.
view NewOffer(list: PriceList, earlier: Offer?) {
  var draft = Draft<Offer>.blank().preset((edit new) => {
    design = earlier else return
    new.title.set(design.title)
    new.colors.set(design.colors)
    new.feature_ids.set(design.feature_ids.filter(id => list.offers(id)))
  })

  <title>"Design a sari"</title>
  <header>
    <hgroup>
      <h1>"Design a sari"</h1>
      <p>"Choose what goes into it, name your price, and see what its weaver would earn."</p>
    </hgroup>
  </header>
  if list.rates is none {
    <p class="empty">"The cooperative hasn't set its rates yet. Please come back soon."</p>
  } else {
    <form
      edits={edit @draft}
      key="new"
      on.submit={
        id = await Server.orders.post(form)
        form.reset()
        toasts.show("Your offer has been posted.", kind: :success)
        router.push("/commissions/{id}")
      }
    >
      <Designer offer={edit @draft} list={list} earlier_ids={[]}>
        <button class="primary">"Post this offer"</button>
      </Designer>
    </form>
  }
}

view ReviseScreen(id: Text) at "/commissions/{id}/change" in Shell {
  live list = await Server.price_list.get()
  live listing = await Server.orders.one(id)
  var draft = Draft.of(@listing.terms.offer)

  <title>"Change your offer"</title>
  <h1>"Change your offer"</h1>
  if @listing.actions.has(:revise) {
    <form
      edits={edit @draft}
      key={id}
      on.submit={
        await Server.orders.revise(id, form)
        router.push("/commissions/{id}")
      }
    >
      <Designer offer={edit @draft} list={@list} earlier_ids={@listing.terms.offer.feature_ids}>
        <button class="primary">"Save changes"</button>
        <button type="button" on.click={router.push("/commissions/{id}")}>"Cancel"</button>
      </Designer>
    </form>
  } else {
    <div class="empty">
      <p>"Only its buyer can change an offer, and only until it's taken or closed."</p>
      <a href="/commissions/{id}">"See where it stands"</a>
    </div>
  }
}
