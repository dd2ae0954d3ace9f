// What a buyer is told of an open offer that no weaver can take.
import test_tabs { BrowserTab, css }
import server/scenarios { wait }
import ../share/amounts { rupees }
import ../share/catalog { Motif }
import ../share/offer { Offer }
import ./helpers {
  feature_named, joined, march, set_minimum, stocked, temple_sari, terms_of, weaver,
}
import ./main { play }
import ./orders
import ./starter_list
import ./weaving

with scenarios, test_tabs

const only_the_date = "This has left the board, until its date is changed."
const date_and_price = "This has left the board, because its date has passed. Its price is too low as well, so a new date alone won't be enough."

fn removals(tab: BrowserTab) -> List<Text> { tab.texts(css(".removal > div")) }

test "an offer that's short and past its date gets the advice, with no button to follow it" {
  play(() => {
    (_, bina) = (stocked(), joined("bina"))
    [low, near, fair] = [15_000, 19_900, 20_850].map(price => {
      offer = Offer { ..temple_sari(bina, price), needed_by: march(1) }
      "/commissions/{bina.send(Server.orders.post(offer))}"
    }) else never

    wait(24h)

    tab = bina.open_tab(low)
    expect tab.texts(css(".alert")) == [date_and_price]
    expect tab.has_text(css(".lowest"), "₹20,850 (₹5,850 more)")
    expect removals(tab) == ["Brocade end panel Without it: ₹983 a day"]
    expect tab.texts(css("main button")) == ["Withdraw"]

    tab.visit(near)
    expect removals(tab) == [
      "Temple border Without it: ₹765 a day",
      "Brocade end panel Without it: ₹1,527 a day",
      "Hand-tied tassels Without it: ₹700 a day",
    ]

    tab.visit(fair)
    expect tab.texts(css(".alert")) == [only_the_date] and tab.count(css(".advice")) == 0
    expect weaver("wasim").send(Server.weaving.board()).is_empty()
  })
}

test "a coordinator is told of both too, and the buyer mends both by changing the offer" {
  play(() => {
    (admin, bina) = (stocked(), joined("bina"))
    id = bina.send(Server.orders.post(Offer { ..temple_sari(bina, 15_000), needed_by: march(1) }))
    wait(24h)
    expect admin.open_tab("/commissions/{id}").texts(css(".alert"))
      == [date_and_price, "No weaver can take this. It would need a price of ₹20,850."]

    tab = bina.open_tab("/orders")
    expect tab.is_visible("Needs a new date, and ₹20,850 or a simpler design")
    for label in ["Temple sari", "Change", "Offer ₹20,850", "Save changes"] { tab.click(label) }
    expect tab.is_visible("That date has passed.")
    tab.type("Needed by (optional)", "2027-04-10")
    tab.click("Save changes")
    expect terms_of(bina, id).status is :fair
  })
}

type Date = unset | to_come | passed
type Minimum = Int where 500 <= it <= 900
type Shortfall = Int where -500 <= it <= 9_000

// The design has each feature of the starter list whose drawing is chosen. This does its own sums.
test "a buyer whose offer is short sees the lowest price and each removal, whatever its date" (
  chosen: List<Motif>,
  minimum: Minimum,
  shortfall: Shortfall,
  date: Date,
) {
  set_time_limit(3m)
  features = starter_list.features.filter(it => chosen.has(it.motif))
  lowest = 5_500 + 6 * minimum + features.sum(it => it.materials + it.days * minimum)
  price = max(1, lowest - shortfall)
  is_short = price < lowest
  enough = features.filter(it => is_short and price + it.materials + it.days * minimum >= lowest)

  play(() => {
    (admin, bina) = (stocked(), joined("bina"))
    id = bina.send(Server.orders.post(Offer {
      title: "Sari",
      price,
      feature_ids: features.map(it => feature_named(bina, it.name).id),
      needed_by: match date {
        :unset => none
        :to_come => march(31)
        :passed => march(1)
      },
    }))

    set_minimum(admin, minimum)
    wait(24h)
    tab = bina.open_tab("/orders")
    expect tab.has_text(css(".card small"), rupees(lowest)) == is_short

    for address in [Text("/commissions/{id}/change"), "/commissions/{id}"] {
      tab.visit(address)
      expect tab.count(css(".lowest"), showing: "{rupees(lowest)} (")
        == if is_short { 1 } else { 0 }
      expect removals(tab).map(it => Text(it.cut_text(" Without it").0))
        == enough.map(it => Text(it.name))
    }

    // A button is there just if it would work.
    expect (tab.count(css(".advice button")) > 0) == (is_short and date is not :passed)
    if tab.count(css(".lowest button")) > 0 {
      tab.click(css(".lowest button"))
      expect terms_of(bina, id).status is :fair
    }
  })
}
