// The cooperative's features.
import ../../share/amounts { days, rupees }
import ../../src/price_list
import ./layout { Layout }

view PriceListScreen() at "/" in Layout {
  live features = await Server.price_list.get()

  <header>
    <h1>"Price list"</h1>
    <button on.click={Server.sign_out("/")}>"Sign out"</button>
  </header>
  if @features.is_empty() { <p class="empty">"No features are listed yet."</p> }
  <ul class="list">
    for feature in @features {
      details = feature.details
      <li>"{details.name}: {rupees(details.materials)} and {days(details.days)}"</li>
    }
  </ul>
}
