// The cash book on a commission's screen, with whichever sides the server has sent.
import ../../share/amounts { rupees }
import ../../share/cash { Balance, Side }
import ../../src/listing { Listing }
import ../../src/statement { Statement }

pub const settled_outside = "Settled outside the app"

pub view CashBook(listing: Listing) {
  if listing.weaver is none { return }
  <section class="stack cash-book" aria-label="Cash book">
    <h2>"Cash book"</h2>
    if listing.is_settled_outside { <p class="muted">{settled_outside}</p> }
    if listing.buyer_side is some(it) { <OneSide side={:buyer} statement={it}/> }
    if listing.weaver_side is some(it) { <OneSide side={:weaver} statement={it}/> }
  </section>
}

view OneSide(side: Side, statement: Statement) {
  <div class="card stack" data-side={side.name}>
    <h3>
      {if side is :buyer { "From the buyer" } else { "To the weaver" }}
    </h3>
    <Figures side={side} balance={statement.balance}/>
  </div>
}

view Figures(side: Side, balance: Balance) {
  live is_too_much = balance.owed_back > 0

  <dl class="facts balance">
    <div><dt>"Due"</dt><dd>{rupees(balance.due)}</dd></div>
    <div><dt>"Paid so far"</dt><dd>{rupees(balance.total)}</dd></div>
    if balance.ahead > 0 {
      <div><dt>"Of that, paid ahead"</dt><dd>{rupees(balance.ahead)}</dd></div>
    }
    <div class="total">
      <dt>{whats_left(side, @is_too_much)}</dt>
      <dd>
        {rupees(if @is_too_much { balance.owed_back } else { balance.owed })}
      </dd>
    </div>
  </dl>
}

table whats_left(side: Side, is_too_much: Bool) -> Str {
  :buyer  | false => "The buyer owes"
  :buyer  | true  => "The buyer is owed back"
  :weaver | false => "The weaver is owed"
  :weaver | true  => "The weaver has to return"
}
