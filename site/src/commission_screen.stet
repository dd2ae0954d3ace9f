// One commission, with whatever the person who is looking at it can do next.
import calls
import locale
import ../../share/amounts { rupees }
import ../../share/offer { Offer }
import ../../share/shown { Listing, Obstacle }
import ../../src/account
import ../../src/orders
import ./cash_book { CashBook }
import ./decisions { Decisions }
import ./layout { Shell }
import ./pay { Advice, Bill, DailyPay, Sums, UnderMinimumBadge }
import ./progress { Progress, percent_woven }
import ./sari { Sari }
import ./status { StatusBadge }

view CommissionScreen(id: Text) at "/commissions/{id}" in Shell {
  live listing = await Server.orders.one(id)
  live me = await Server.account.me()
  live offer = @listing.terms.offer
  live quote = @listing.terms.quote

  // Its weaver works from the drawing, so they see all of it.
  live percent_drawn = if @listing.actions.has(:work) { 100 } else { percent_woven(@listing) }

  <title>{@offer.title}</title>
  <header>
    <hgroup>
      <h1>{@offer.title}</h1>
      <p>
        "{@offer.colors.body.label} silk with {@offer.colors.accent.label.lower_ascii()} accents"
        if @offer.needed_by is some(day) { ", needed by {locale.date(day)}" }
      </p>
    </hgroup>
  </header>
  <div class="workbench">
    <div class="picture">
      <Sari colors={@offer.colors} motifs={@quote.costing.motifs()} percent_woven={@percent_drawn}/>
    </div>
    <aside class="card stack">
      <div class="row">
        <StatusBadge status={@listing.terms.status}/>
        if @listing.is_under_minimum { <UnderMinimumBadge/> }
      </div>
      // This is above the figures that change with the days, so that they can't move its buttons.
      if @listing.weaver is not none { <Progress listing={@listing}/> }
      <DailyPay pay={@listing.daily_pay} minimum={@quote.costing.rates.daily_minimum}/>
      <Sums
        quote={@quote}
        earnings={@listing.earnings}
        days_woven={@listing.days_woven}
        was_canceled_partway={@listing.was_canceled_partway()}
      />
      <NextStep listing={@listing}/>
      <Decisions listing={@listing} loom_refusal={@me.loom_refusal}/>
    </aside>
    <div class="stack details">
      if not @offer.note.is_blank() { <blockquote class="note">{@offer.note}</blockquote> }
      <CashBook listing={@listing}/>
      <Bill costing={@quote.costing}/>
      <History listing={@listing}/>
    </div>
  </div>
}

view History(listing: Listing) {
  <dl class="facts history">
    <div><dt>"Ordered by {listing.buyer}"</dt><dd>{locale.moment_date(listing.posted_at)}</dd></div>
    if listing.weaver is some(weaver) and listing.taken_at is some(taken_at) {
      <div><dt>"Taken by {weaver}"</dt><dd>{locale.moment_date(taken_at)}</dd></div>
    }
    if listing.closed_at is some(closed_at) {
      <div>
        <dt>{status.label(listing.terms.status)}</dt><dd>{locale.moment_date(closed_at)}</dd>
      </div>
    }
  </dl>
}

// Says where the commission stands, and what it's waiting for.
view NextStep(listing: Listing) {
  if listing.terms.obstacle() is some(obstacle) {
    <InTheWay listing={listing} obstacle={obstacle}/>
  }
  match listing.terms.status {
    :fair if listing.actions.has(:revise) => {
      <p class="muted">
        "This is on the weavers' board. You can change it until one of them takes it."
      </p>
    }
    :weaving => <p class="muted">
      "These terms are fixed, even if the cooperative's rates change."
    </p>
    :canceled => {
      <p class="alert warning">"The cooperative canceled this: {listing.cancel_reason else ""}"</p>
    }
    :fair | :short | :lapsed | :finished | :withdrawn => {}
  }
  if listing.would_be_late {
    <p class="alert warning">
      "Even if it were begun today, this wouldn't be ready by the day it's needed."
    </p>
  }
}

view InTheWay(listing: Listing, obstacle: Obstacle) {
  match obstacle {
    :price => <Shortfall listing={listing}/>
    :date => <p class="alert warning">"This has left the board, until its date is changed."</p>
    :price_and_date => {
      <p class="alert warning">
        "This has left the board, because its date has passed. Its price is too low as well, so a new date alone won't be enough."
      </p>
      <Shortfall listing={listing}/>
    }
  }
}

// Tells its buyer how to mend a short offer, and anyone else what it needs.
view Shortfall(listing: Listing) {
  if listing.actions.has(:revise) {
    <Mending listing={listing}/>
  } else {
    lowest = rupees(listing.terms.quote.costing.lowest_price())
    <p class="alert danger">"No weaver can take this. It would need a price of {lowest}."</p>
  }
}

view Mending(listing: Listing) {
  live offer = listing.terms.offer
  live decision = calls.deciding_on(listing.terms)

  // An offer that's past its date can't be saved without a new one, which these buttons don't give.
  <Advice
    quote={listing.terms.quote}
    has_buttons={listing.terms.obstacle() == :price}
    on.raise={await Server.orders.mend(@decision.seen, Offer { ..@offer, price: value })}
    on.remove={await Server.orders.mend(@decision.seen, @offer.without(value))}
  />
}
