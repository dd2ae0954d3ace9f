// A buyer leaves a design that they haven't saved, and comes back to it.
import test_tabs { BrowserTab, css }
import server/scenarios { TestClient, wait }
import ./account { joined }
import ./designer { design_wedding_sari }
import ./listing { daily_pay }
import ./main { play }
import ./order_again { ticked }
import ./price_list { stocked }

with scenarios, test_tabs

type Way = back | reload | new_tab

fn come_back(buyer: TestClient, tab: BrowserTab, way: Way) -> BrowserTab {
  wait(3s)
  match way {
    :back => {
      tab.click("Price list")
      tab.back()
    }
    :reload => tab.reload()
    :new_tab => {
      address = tab.address()
      tab.close()
      return buyer.open_tab(address)
    }
  }

  tab
}

test "a design comes back as a suggestion left it, until it's posted" {
  (button, features, price, pay) = each(
    ("Leave out Brocade end panel", "Temple border, Hand-tied tassels", "15000", "₹983"),
    ("Offer ₹20,850", "Temple border, Brocade end panel, Hand-tied tassels", "20850", "₹700"),
  )

  play(() => {
    (_, bina) = (stocked(), joined("bina"))
    var tab = bina.open_tab("/design")
    tab.click("Body: Indigo")
    design_wedding_sari(tab, "15000")
    tab.click(button)
    for way in Way.all {
      tab = come_back(bina, tab, way)
      expect tab.is_checked("Body: Indigo") and ticked(tab).join(", ") == features
      expect tab.value("Name your sari") == "Wedding sari" and tab.value("Your price (₹)") == price
      expect daily_pay(tab) == [pay]
    }

    tab.click("Post this offer")
    expect tab.is_visible("Indigo silk with peacock accents") and daily_pay(tab) == [pay]
    tab.click("My orders")
    tab.click("Design a sari")
    expect tab.is_checked("Body: Crimson") and ticked(tab) == []
    expect tab.value("Name your sari") == "" and tab.value("Your price (₹)") == ""
  })
}
