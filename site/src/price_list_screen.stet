// The cooperative's features.
import ../../share/amounts { days, rupees }
import ../../src/price_list
import ./layout { Shell }

view PriceListScreen() at "/" in Shell {
  live list = await Server.price_list.get()
  live features = @list.features

  <h1>"Price list"</h1>
  if @features.is_empty() { <p class="empty">"No features are listed yet."</p> }
  <ul class="list">
    for feature in @features {
      details = feature.details
      <li>"{details.name}: {rupees(details.materials)} and {days(details.days)}"</li>
    }
  </ul>
}
