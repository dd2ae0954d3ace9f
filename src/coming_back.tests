// A buyer leaves a design that they haven't saved, and comes back to it.
import test_tabs { BrowserTab, css }
import server/scenarios { TestClient, wait }
import ../share/colors { Color }
import ./account { joined }
import ./designer { design_wedding_sari }
import ./listing { daily_pay }
import ./main { play }
import ./order_again { ticked }
import ./orders { posted }
import ./price_list { stocked }

with scenarios, test_tabs

type Way = back | reload | new_tab

fn come_back(buyer: TestClient, tab: BrowserTab, way: Way) -> BrowserTab {
  wait(3s)
  match way {
    :back => {
      tab.click("Price list")
      tab.back()
    }
    :reload => tab.reload()
    :new_tab => {
      address = tab.address()
      tab.close()
      return buyer.open_tab(address)
    }
  }

  tab
}

test "a design comes back as a suggestion left it, until it's posted" {
  (button, features, price, pay) = each(
    ("Leave out Brocade end panel", "Temple border, Hand-tied tassels", "15000", "₹983"),
    ("Offer ₹20,850", "Temple border, Brocade end panel, Hand-tied tassels", "20850", "₹700"),
  )

  play(() => {
    (_, bina) = (stocked(), joined("bina"))
    var tab = bina.open_tab("/design")
    tab.click("Body: Indigo")
    design_wedding_sari(tab, "15000")
    tab.click(button)
    for way in Way.all {
      tab = come_back(bina, tab, way)
      expect tab.is_checked("Body: Indigo") and ticked(tab).join(", ") == features
      expect tab.value("Name your sari") == "Wedding sari" and tab.value("Your price (₹)") == price
      expect daily_pay(tab) == [pay]
    }

    tab.click("Post this offer")
    expect tab.is_visible("Indigo silk with peacock accents") and daily_pay(tab) == [pay]
    tab.click("My orders")
    tab.click("Design a sari")
    expect tab.is_checked("Body: Crimson") and ticked(tab) == []
    expect tab.value("Name your sari") == "" and tab.value("Your price (₹)") == ""
  })
}

type Screen = new | change | order_again

// `press` picks from whichever suggestions are showing.
type Step = tick(pick: u8) | dye(Color) | price(Thousands) | press(pick: u8) | leave(Way)
type Steps = List<Step> where it.size <= 6
type Thousands = Int where 9 <= it <= 22

fn form_of(tab: BrowserTab) -> (List<Text>, List<Text>, List<Text>) {
  fields = ["Name your sari", "Your price (₹)"].map(label => tab.value(label))
  (ticked(tab), fields, tab.texts(css("legend, .sums dd")))
}

fn always_comes_back(screen: Screen, steps: [Step]) {
  play(() => {
    (_, bina) = (stocked(), joined("bina"))
    id = posted(bina, 19_900)
    var tab = bina.open_tab(match screen {
      :new => "/design"
      :change => "/commissions/{id}/change"
      :order_again => "/design/from/{id}"
    })

    if screen is :new { design_wedding_sari(tab, "19900") }
    if screen is :order_again { tab.type("Your price (₹)", "19900") }
    for step in steps {
      match step {
        :tick(pick) => tab.click(tab.texts(css(".choice strong"))[pick % 8])
        :dye(color) => tab.click("Body: {color.label}")
        :price(thousands) => tab.type("Your price (₹)", "{thousands}000")
        :press(pick) => {
          count = tab.count(css(".option button"))
          if count > 0 {
            tab.click(css(".option:nth-of-type({pick % count + 1}) button"))
          }
        }
        :leave(way) => {
          before = form_of(tab)
          tab = come_back(bina, tab, way)
          expect form_of(tab) == before
        }
      }

      wait(1s)
    }
  })
}

test "whatever a buyer has done in the designer, it comes back as it stood" (
  screen: Screen,
  steps: Steps,
) {
  set_time_limit(3m)
  always_comes_back(screen, steps + [Step.leave(:back), Step.leave(:reload)])
}

test "each suggestion comes back on each screen, by each way back" {
  set_time_limit(3m)
  (screen, way) = (Screen.all[each(0..Screen.all.size)], Way.all[each(0..Way.all.size)])
  always_comes_back(screen, [:dye(:indigo), :press(each(0, 1)), :leave(way)])
}
