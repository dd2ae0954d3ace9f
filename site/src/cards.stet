// Commissions as a grid of cards, each of which opens its own screen.
import locale
import ../../share/amounts { days, rupees }
import ../../share/cash { Balance }
import ../../share/shown { Listing }
import ./cash_book { settled_outside }
import ./progress { Progress, percent_woven }
import ./sari { Sari }
import ./status { StatusBadge }

// A weaver looks first at the daily pay, and a buyer at their price.
pub type Audience = weavers | buyer

pub view Cards(label: Str, listings: List<Listing>, audience: Audience) {
  <ul class="cards" aria-label={label}>
    for listing in listings key listing.terms.id { <Card listing={listing} audience={audience}/> }
  </ul>
}

view Card(listing: Listing, audience: Audience) {
  live terms = listing.terms
  live costing = @terms.quote.costing

  <li class="card" data-status={@terms.status.name}>
    <Sari
      colors={@terms.offer.colors}
      motifs={@costing.motifs()}
      percent_woven={percent_woven(listing)}
    />
    <div>
      <h3><a href="/commissions/{@terms.id}">{@terms.offer.title}</a></h3>
      <p class="muted features">
        if @costing.lines.is_empty() { "Plain silk" }
        {@costing.lines.map(line => Text(line.name)).join(", ")}
      </p>
    </div>
    <footer>
      match audience {
        :weavers => <ForWeavers listing={listing}/>
        :buyer => <ForBuyer listing={listing}/>
      }
    </footer>
    if @terms.status is :weaving { <Progress listing={listing}/> }
  </li>
}

view ForWeavers(listing: Listing) {
  <div class="headline">
    <p><strong class="pay">{rupees(listing.daily_pay)}</strong> " a day"</p>
    <p class="work">"{rupees(listing.earnings)} for {days(listing.paid_days)}"</p>
  </div>
  <small>
    "For {listing.buyer}"
    if listing.terms.offer.needed_by is some(day) { ", by {locale.date(day)}" }
  </small>
  if listing.is_settled_outside { <p class="left">{settled_outside}</p> }
}

view ForBuyer(listing: Listing) {
  live quote = listing.terms.quote
  live lowest = rupees(@quote.costing.lowest_price())

  <div class="headline">
    <p><strong>{rupees(@quote.price)}</strong></p>
    <StatusBadge status={listing.terms.status}/>
  </div>
  <small>
    match (listing.terms.obstacle(), listing.weaver) {
      (some(:price), _) => "Needs {@lowest}, or a simpler design"
      (some(:price_and_date), _) => "Needs a new date, and {@lowest} or a simpler design"
      (_, some(weaver)) => "Taken by {weaver}, at {rupees(listing.daily_pay)} a day"
      (_, none) => "Posted on {locale.moment_date(listing.posted_at)}"
    }
  </small>
  if listing.is_settled_outside { <p class="left">{settled_outside}</p> }
  if listing.buyer_side is some(side) { <p class="left">{left_to_pay(side.balance)}</p> }
}

fn left_to_pay(balance: Balance) -> Text {
  if balance.owed > 0 { return "You owe {rupees(balance.owed)}" }
  if balance.owed_back > 0 { return "You're owed {rupees(balance.owed_back)} back" }
  if balance.ahead > 0 {
    "You owe nothing now, and have paid {rupees(balance.ahead)} ahead"
  } else {
    "You owe nothing"
  }
}
