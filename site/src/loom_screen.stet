// A weaver's own work, and what it earns them.
import ../../share/amounts { days, rupees }
import ../../share/shown { Listing }
import ../../src/account
import ../../src/weaving
import ./cards { Cards }
import ./layout { Shell }

view LoomScreen() at "/loom" in Shell {
  live mine = await Server.weaving.mine()
  live me = await Server.account.me()
  live current = @mine.filter(it => it.terms.status is :weaving)
  live finished = @mine.filter(it => it.terms.status is :finished)
  live balances = @mine.filter_map(it => it.weaver_side?.balance)

  <title>"My loom"</title>
  <h1>"My loom"</h1>
  <dl class="stats">
    <div><dt>"Still to weave"</dt><dd>{days(@current.sum(days_left))}</dd></div>
    <div><dt>"Work in hand will earn"</dt><dd>{rupees(@current.sum(it => it.earnings))}</dd></div>
    <div>
      <dt>"Finished work has earned"</dt><dd>{rupees(@finished.sum(it => it.earnings))}</dd>
    </div>
    <div><dt>"You're owed"</dt><dd>{rupees(@balances.sum(it => it.owed))}</dd></div>
    <div><dt>"You have to return"</dt><dd>{rupees(@balances.sum(it => it.owed_back))}</dd></div>
  </dl>
  <section>
    <h2>"On the loom"</h2>
    if @current.is_empty() {
      <div class="empty">
        <p>"Your loom is free."</p>
        if @me.abilities.has(:weave) {
          <a class="button primary" href="/board">"Find work on the board"</a>
        }
      </div>
    } else {
      <Cards label="On the loom" listings={@current} audience={:weavers}/>
    }
  </section>
  <PastWork heading="Finished" listings={@finished}/>
  <PastWork heading="Canceled" listings={@mine.filter(it => it.terms.status is :canceled)}/>
}

view PastWork(heading: Str, listings: List<Listing>) {
  if not listings.is_empty() {
    <section>
      <h2>{heading}</h2>
      <Cards label={heading} listings={listings} audience={:weavers}/>
    </section>
  }
}

fn days_left(listing: Listing) -> Int {
  max(0, listing.terms.quote.costing.days() - listing.days_woven)
}
