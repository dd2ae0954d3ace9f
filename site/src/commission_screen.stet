// One commission, with whatever the person who is looking at it can do next.
import calls { Edit }
import locale
import widgets/dialog
import widgets/toasts
import ../../share/amounts { days, rupees }
import ../../share/offer { Offer }
import ../../src/listing { Listing }
import ../../src/orders
import ../../src/weaving
import ./layout { Shell }
import ./pay { Advice, Bill, DailyPay, Sums }
import ./progress { Progress, percent_woven }
import ./sari { Sari }
import ./status { StatusBadge }

view CommissionScreen(id: Text) at "/commissions/{id}" in Shell {
  live listing = await Server.orders.one(id)
  live offer = @listing.terms.offer
  live quote = @listing.terms.quote

  <title>{@offer.title}</title>
  <header>
    <hgroup>
      <h1>{@offer.title}</h1>
      <p>
        "{@offer.colors.body.label} silk with {@offer.colors.accent.label.lower_ascii()} accents"
      </p>
    </hgroup>
  </header>
  <div class="workbench">
    <div class="picture">
      <Sari
        colors={@offer.colors}
        motifs={@quote.costing.motifs()}
        percent_woven={percent_woven(@listing)}
      />
    </div>
    <aside class="card stack">
      <div><StatusBadge status={@listing.terms.status}/></div>
      <DailyPay quote={@quote}/>
      <Sums quote={@quote}/>
      <NextStep listing={@listing}/>
      <Decisions listing={@listing}/>
    </aside>
    <div class="stack details">
      if not @offer.note.is_blank() { <blockquote class="note">{@offer.note}</blockquote> }
      <Bill costing={@quote.costing}/>
      <History listing={@listing}/>
    </div>
  </div>
}

view History(listing: Listing) {
  <dl class="facts history">
    <div><dt>"Ordered by {listing.buyer}"</dt><dd>{locale.moment_date(listing.posted_at)}</dd></div>
    if listing.weaver is some(weaver) and listing.taken_at is some(taken_at) {
      <div><dt>"Taken by {weaver}"</dt><dd>{locale.moment_date(taken_at)}</dd></div>
    }
    if listing.closed_at is some(closed_at) {
      <div>
        <dt>{status.label(listing.terms.status)}</dt><dd>{locale.moment_date(closed_at)}</dd>
      </div>
    }
    if listing.terms.offer.needed_by is some(day) {
      <div><dt>"Needed by"</dt><dd>{locale.date(day)}</dd></div>
    }
  </dl>
}

// Says where the commission stands, and what it's waiting for.
view NextStep(listing: Listing) {
  live terms = listing.terms

  match @terms.status {
    :short if listing.actions.has(:revise) => <Mending listing={listing}/>
    :short => {
      lowest = rupees(@terms.quote.costing.lowest_price())
      <p class="alert danger">"No weaver can take this. It would need a price of {lowest}."</p>
    }
    :fair if listing.actions.has(:revise) => {
      <p class="muted">
        "This is on the weavers' board. You can change it until one of them takes it."
      </p>
    }
    :lapsed => <p class="alert warning">"This has left the board, until its date is changed."</p>
    :weaving => {
      <p class="muted">"These terms are fixed, even if the cooperative's rates change."</p>
      <Progress listing={listing}/>
    }
    :fair | :finished | :withdrawn => {}
  }
  if listing.would_be_late {
    <p class="alert warning">
      "Even if it were begun today, this wouldn't be ready by the day it's needed."
    </p>
  }
}

view Mending(listing: Listing) {
  live offer = listing.terms.offer

  fn revise(mended: Offer) {
    _ = await Server.orders.revise(listing.terms.id, Edit.of(@offer, mended))
  }

  <Advice
    quote={listing.terms.quote}
    on.raise={await revise(Offer { ..@offer, price: value })}
    on.remove={await revise(@offer.without(value))}
  />
}

view Decisions(listing: Listing) {
  live decision = calls.deciding_on(listing.terms)

  fn take_on() {
    quote = listing.terms.quote
    detail = "You'll earn {rupees(quote.earnings())} for {days(quote.costing.days())}."
      + " You can't hand it back afterward."
    if await dialog.confirm("Take this commission?", detail: detail, accept: "Take it") {
      await Server.weaving.take_on(@decision.seen)
      toasts.show("It's yours, and its terms are now fixed.", kind: :success)
    }
  }

  fn finish() {
    detail = "Its buyer will see that it's ready, and you can't record any more days."
    if await dialog.confirm("Is the sari finished?", detail: detail, accept: "It's finished") {
      await Server.weaving.finish(@decision.seen)
    }
  }

  fn withdraw() {
    if await dialog.confirm("Withdraw this offer?", accept: "Withdraw it", is_destructive: true) {
      await Server.orders.withdraw(@decision.seen)
    }
  }

  <div class="decisions">
    if listing.actions.has(:take_on) and listing.terms.status is :fair {
      <button class="primary" on.click={await take_on()}>"Take this commission"</button>
    }
    if listing.actions.has(:work) {
      <button class="primary" on.click={await finish()}>"Mark as finished"</button>
    }
    if listing.actions.has(:revise) {
      <a class="button" href="/commissions/{listing.terms.id}/change">"Change"</a>
    } else if listing.is_own_order {
      <a class="button" href="/design/from/{listing.terms.id}">"Order this design again"</a>
    }
    if listing.actions.has(:withdraw) { <button on.click={await withdraw()}>"Withdraw"</button> }
  </div>
}
