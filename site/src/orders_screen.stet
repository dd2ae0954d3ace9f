// Everything that this person has ordered.
import ../../share/shown { Status }
import ../../src/orders
import ./cards { Cards }
import ./layout { Shell }

table Group | heading: Str {
  stuck     | "Waiting for you"
  current   | "Under way"
  past      | "Earlier orders"
}

table group_of(status: Status) -> Group {
  :short or :lapsed                    => :stuck
  :fair or :weaving                    => :current
  :finished or :withdrawn or :canceled => :past
}

view OrdersScreen() at "/orders" in Shell {
  live mine = await Server.orders.mine()

  <title>"My orders"</title>
  <header>
    <h1>"My orders"</h1>
    <a class="button primary" href="/design">"Design a sari"</a>
  </header>
  if @mine.is_empty() { <p class="empty">"You haven't ordered a sari yet."</p> }
  for group in Group.all {
    listings = @mine.filter(it => group_of(it.terms.status) == group)
    if listings.is_empty() { continue }
    <section>
      <h2>{group.heading}</h2>
      <Cards label={group.heading} listings={listings} audience={:buyer}/>
    </section>
  }
}
