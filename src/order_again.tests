// Ordering an earlier design again, after the price list has changed.
import test_tabs { BrowserTab, css }
import server/scenarios { TestClient }
import ../share/offer { Offer }
import ./account { joined }
import ./loom { finish }
import ./main { play }
import ./orders { march, wedding_sari }
import ./price_list { edit_feature, feature_named, stocked }
import ./weaving { take_as_shown, weaver }

with scenarios, test_tabs

fn finished_sari(buyer: TestClient, taker: TestClient) -> Text {
  offer = Offer { ..wedding_sari(buyer, 20_850), needed_by: march(30), note: "For Meera's wedding" }
  id = buyer.send(Server.orders.post(offer))
  take_as_shown(taker, id)
  finish(taker, id)
  id
}

fn set_retired(coordinator: TestClient, name: Str, is_retired: Bool) {
  coordinator.send(Server.price_list.set_retired(feature_named(coordinator, name).id, is_retired))
}

fn changes(tab: BrowserTab) -> List<Text> { tab.texts(css(".design-changes li")) }

fn ticked(tab: BrowserTab) -> List<Text> {
  tab.texts(css(".choice strong")).filter(name => tab.is_checked(name))
}

const note_field = "A note for the weaver (optional)"

test "ordering again says what was left out and what was renamed, and copies the note" {
  play(() => {
    (admin, bina) = (stocked(), joined("bina"))
    id = finished_sari(bina, weaver("wasim"))
    set_retired(admin, "Hand-tied tassels", true)
    edit_feature(admin, "Temple border", it => { it.name = "Stripes" })

    tab = bina.open_tab("/commissions/{id}")
    tab.click("Order this design again")
    expect changes(tab) == [
      "“Temple border” is now “Stripes”.",
      "“Hand-tied tassels” was left out, because it's retired.",
    ]

    expect ticked(tab) == ["Stripes", "Brocade end panel"]
    expect tab.value(note_field) == "For Meera's wedding"
    expect tab.value("Your price (₹)") == "" and tab.value("Needed by (optional)") == ""

    tab.type("Your price (₹)", "21000")
    tab.click("Post this offer")
    expect tab.is_visible("Open") and tab.texts(css(".note")) == ["For Meera's wedding"]
  })
}

test "with nothing retired or renamed there's no message, and only its buyer gets the note" {
  play(() => {
    (admin, bina, wasim) = (stocked(), joined("bina"), weaver("wasim"))
    id = finished_sari(bina, wasim)
    edit_feature(admin, "Temple border", it => { it.materials = 900 })
    set_retired(admin, "Zari buttas", true)
    for (user, note) in [(bina, "For Meera's wedding"), (wasim, ""), (admin, "")] {
      tab = user.open_tab("/design/from/{id}")
      expect tab.count(css(".design-changes")) == 0 and ticked(tab).size == 3
      expect tab.value(note_field) == note
    }
  })
}
