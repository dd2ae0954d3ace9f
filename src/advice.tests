// What a buyer is told of an open offer that no weaver can take.
import test_tabs { BrowserTab, css }
import server/scenarios { wait }
import ../share/offer { Offer }
import ./account { joined }
import ./main { play }
import ./orders { march, wedding_sari }
import ./price_list { stocked }
import ./weaving { weaver }

with scenarios, test_tabs

const only_the_date = "This has left the board, until its date is changed."
const date_and_price = "This has left the board, because its date has passed. Its price is too low as well, so a new date alone won't be enough."

fn removals(tab: BrowserTab) -> List<Text> { tab.texts(css(".removal > div")) }

test "an offer that's short and past its date gets the advice, with no button to follow it" {
  play(() => {
    (_, bina) = (stocked(), joined("bina"))
    [low, near, fair] = [15_000, 19_900, 20_850].map(price => {
      offer = Offer { ..wedding_sari(bina, price), needed_by: march(1) }
      "/commissions/{bina.send(Server.orders.post(offer))}"
    }) else never

    wait(24h)

    tab = bina.open_tab(low)
    expect tab.texts(css(".alert")) == [date_and_price]
    expect tab.has_text(css(".lowest"), "₹20,850 (₹5,850 more)")
    expect removals(tab) == ["Brocade end panel Without it: ₹983 a day"]
    expect tab.texts(css("main button")) == ["Withdraw"]

    tab.visit(near)
    expect removals(tab) == [
      "Temple border Without it: ₹765 a day",
      "Brocade end panel Without it: ₹1,527 a day",
      "Hand-tied tassels Without it: ₹700 a day",
    ]

    tab.visit(fair)
    expect tab.texts(css(".alert")) == [only_the_date] and tab.count(css(".advice")) == 0
    expect weaver("wasim").send(Server.weaving.board()).is_empty()
  })
}
