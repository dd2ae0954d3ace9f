// A buyer leaves a design that they haven't saved, and comes back to it.
import test_tabs { BrowserTab, css }
import server/scenarios { TestClient, wait }
import ../share/colors { Color }
import ./account
import ./helpers {
  daily_pay, design_temple_sari, joined, posted, retire, sign_in_by_form, signed_in, stocked,
  take_as_shown, taken_sari, terms_of, ticked, weaver,
}
import ./main { play }
import ./orders

with scenarios, test_tabs

type Way = back | reload | new_tab

// The price list is slow to test, since its table needs Chromium.
fn come_back(buyer: TestClient, tab: BrowserTab, way: Way, link: Str = "My orders") -> BrowserTab {
  wait(3s)
  match way {
    :back => {
      tab.click(link)
      tab.back()
    }
    :reload => tab.reload()
    :new_tab => {
      address = tab.address()
      tab.close()
      return buyer.open_tab(address)
    }
  }

  tab
}

test "a design comes back as a suggestion left it, until it's posted" {
  (button, features, price, pay) = each(
    ("Leave out Brocade end panel", "Temple border, Hand-tied tassels", "15000", "₹983"),
    ("Offer ₹20,850", "Temple border, Brocade end panel, Hand-tied tassels", "20850", "₹700"),
  )

  play(() => {
    (_, bina) = (stocked(), joined("bina"))
    var tab = bina.open_tab("/design")
    tab.click("Body: Indigo")
    design_temple_sari(tab, "15000")
    tab.click(button)
    for way in Way.all {
      tab = come_back(bina, tab, way, link: "Price list")
      expect tab.is_checked("Body: Indigo") and ticked(tab).join(", ") == features
      expect tab.value("Name your sari") == "Temple sari" and tab.value("Your price (₹)") == price
      expect daily_pay(tab) == [pay]
    }

    tab.click("Post this offer")
    expect tab.is_visible("Indigo silk with peacock accents") and daily_pay(tab) == [pay]
    tab.click("My orders")
    tab.click("Design a sari")
    expect tab.is_checked("Body: Crimson") and ticked(tab) == []
    expect tab.value("Name your sari") == "" and tab.value("Your price (₹)") == ""
  })
}

test "ordering again leaves a new design alone, which stays until it's discarded" {
  play(() => {
    (_, bina) = (stocked(), joined("bina"))
    _ = taken_sari(bina, weaver("wasim"))
    tab = bina.open_tab("/design")
    tab.click("Kattam checks")
    tab.type("Name your sari", "Checked")
    tab.type("Your price (₹)", "12000")
    wait(3s)

    for label in ["My orders", "Temple sari", "Order this design again"] { tab.click(label) }
    expect ticked(tab) == ["Temple border", "Brocade end panel", "Hand-tied tassels"]
    expect name_and_price(tab) == ["Temple sari", ""]
    tab.type("Your price (₹)", "21000")
    tab.click("Post this offer")
    expect bina.send(Server.orders.mine()).map(it => it.terms.offer.price) == [21_000, 20_850]

    for label in ["My orders", "Design a sari"] { tab.click(label) }
    expect ticked(tab) == ["Kattam checks"] and name_and_price(tab) == ["Checked", "12000"]
    tab.click("Discard")
    expect ticked(tab) == [] and name_and_price(tab) == ["", ""]
    _ = come_back(bina, tab, :reload)
    expect ticked(tab) == [] and name_and_price(tab) == ["", ""]
  })
}

fn name_and_price(tab: BrowserTab) -> List<Text> {
  ["Name your sari", "Your price (₹)"].map(label => tab.value(label))
}

type Screen = new | change | order_again

// `press` picks from whichever suggestions are showing.
type Step = tick(pick: u8) | dye(Color) | price(Thousands) | press(pick: u8) | leave(Way)
type Steps = List<Step> where it.size <= 6
type Thousands = Int where 9 <= it <= 22

fn form_of(tab: BrowserTab) -> (List<Text>, List<Text>, List<Text>) {
  (ticked(tab), name_and_price(tab), tab.texts(css("legend, .sums dd")))
}

fn always_comes_back(screen: Screen, steps: [Step]) {
  play(() => {
    (_, bina) = (stocked(), joined("bina"))
    id = posted(bina, 19_900)
    var tab = bina.open_tab(match screen {
      :new => "/design"
      :change => "/commissions/{id}/change"
      :order_again => "/design/from/{id}"
    })

    if screen is :new { design_temple_sari(tab, "19900") }
    if screen is :order_again { tab.type("Your price (₹)", "19900") }
    for step in steps {
      match step {
        :tick(pick) => tab.click(tab.texts(css(".choice strong"))[pick % 8])
        :dye(color) => tab.click("Body: {color.label}")
        :price(thousands) => tab.type("Your price (₹)", "{thousands}000")
        :press(pick) => {
          count = tab.count(css(".option button"))
          if count > 0 {
            tab.click(css(".option:nth-of-type({pick % count + 1}) button"))
          }
        }
        :leave(way) => {
          before = form_of(tab)
          tab = come_back(bina, tab, way)
          expect form_of(tab) == before
        }
      }

      wait(1s)
    }
  })
}

test "whatever a buyer has done in the designer, it comes back as it stood" (
  screen: Screen,
  steps: Steps,
) {
  set_time_limit(3m)
  always_comes_back(screen, steps + [Step.leave(:back), Step.leave(:reload)])
}

test "each suggestion comes back on each screen, by each way back" {
  set_time_limit(3m)
  (screen, way) = (Screen.all[each(0..Screen.all.size)], Way.all[each(0..Way.all.size)])
  always_comes_back(screen, [:press(each(0, 1)), :leave(way)])
}

test "a design comes back after a second color was tried" {
  always_comes_back(:change, [:dye(:leaf), :dye(:rose), :leave(:back), :leave(:reload)])
}

test "a change that came back can be saved, and one that's canceled or saved doesn't come back" {
  (button, price) = each(("Save changes", 20_850), ("Cancel", 15_000))
  play(() => {
    (_, bina) = (stocked(), joined("bina"))
    id = posted(bina, 15_000)
    tab = bina.open_tab("/commissions/{id}/change")
    tab.click("Offer ₹20,850")
    _ = come_back(bina, tab, :reload)
    tab.click(button)
    expect terms_of(bina, id).offer.price == price

    tab.click("Change")
    expect tab.value("Your price (₹)") == "{price}" and not tab.is_visible("Discard")
  })
}

test "a design doesn't stay on the device once its buyer has signed out" {
  next_user = each("bina", "charu")
  play(() => {
    (_, _, tab) = (stocked(), joined("charu"), joined("bina").open_tab("/design"))
    design_temple_sari(tab, "15000")
    wait(3s)
    tab.click("Your account")
    tab.click("Sign out")
    sign_in_by_form(tab, next_user, "a-password")
    expect tab.address() == "/design" and ticked(tab) == [] and tab.value("Name your sari") == ""
  })
}

test "a design stays if its buyer's session ends, and they sign in again" {
  play(() => {
    (_, bina) = (stocked(), joined("bina"))
    tab = bina.open_tab("/design")
    design_temple_sari(tab, "15000")
    tab.click("Offer ₹20,850")
    before = form_of(tab)
    signed_in("bina").send(Server.account.change_password("a-password", "another-password"))
    wait(1m)
    sign_in_by_form(tab, "bina", "another-password")
    expect form_of(tab) == before
  })
}

test "a design that was posted isn't posted again, if the reply is lost and the page is reloaded" {
  play(() => {
    (_, bina) = (stocked(), joined("bina"))
    tab = bina.open_tab("/design")
    design_temple_sari(tab, "21000")
    tab.set_network(:lost_reply(1))
    tab.click("Post this offer")
    tab.reload()
    wait(1m)
    expect bina.send(Server.orders.mine()).size == 1 and tab.value("Name your sari") == ""
  })
}

test "a design that's being ordered again can be continued, if a feature was retired meanwhile" {
  play(() => {
    (admin, bina) = (stocked(), joined("bina"))
    tab = bina.open_tab("/design/from/{posted(bina, 21_000)}")
    tab.type("Your price (₹)", "15000")
    tab.click("Leave out Brocade end panel")
    before = form_of(tab)
    retire(admin, "Temple border")
    _ = come_back(bina, tab, :reload)
    tab.click("Continue here")
    expect form_of(tab) == before and tab.has_text(css(".choice", showing: "Temple"), "Retired")
  })
}

test "a buyer can still read a change that they hadn't saved when the offer was taken" {
  play(() => {
    (_, bina) = (stocked(), joined("bina"))
    id = posted(bina, 21_000)
    tab = bina.open_tab("/commissions/{id}/change")
    note = "W".repeat(500)
    tab.type("A note for the weaver (optional)", note)
    take_as_shown(weaver("wasim"), id)
    wait(15s)
    expect tab.is_visible("See where it stands") and tab.has_text(css("main"), note)
    tab.resize(390, 800)
    expect not tab.overflows_horizontally(css("html"))
  })
}
