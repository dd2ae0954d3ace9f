// Ordering an earlier design again, after the price list has changed.
import test_tabs { BrowserTab, css }
import server/scenarios { TestClient, wait }
import ../share/offer { Offer }
import ./helpers {
  edit_feature, joined, march, retire, stocked, taken_sari, temple_sari, ticked, weaver,
}
import ./main { play }

with scenarios, test_tabs

fn with_date_and_note(buyer: TestClient) -> Offer {
  Offer { ..temple_sari(buyer, 20_850), needed_by: march(30), note: "For Meera's wedding" }
}

fn changes(tab: BrowserTab) -> List<Text> { tab.texts(css(".design-changes li")) }

const note_field = "A note for the weaver (optional)"

test "ordering again says what was left out and what was renamed, and copies the note" {
  play(() => {
    (admin, bina) = (stocked(), joined("bina"))
    id = taken_sari(bina, weaver("wasim"), with_date_and_note(bina), is_finished: true)
    retire(admin, "Hand-tied tassels")
    edit_feature(admin, "Temple border", it => { it.name = "Stripes" })

    tab = bina.open_tab("/commissions/{id}")
    tab.click("Order this design again")
    expect changes(tab) == [
      "“Temple border” is now “Stripes”.",
      "“Hand-tied tassels” was left out, because it's retired.",
    ]

    expect ticked(tab) == ["Stripes", "Brocade end panel"]
    expect tab.value(note_field) == "For Meera's wedding"
    expect tab.value("Your price (₹)") == "" and tab.value("Needed by (optional)") == ""

    tab.type("Your price (₹)", "21000")
    tab.click("Post this offer")
    expect tab.is_visible("Open") and tab.texts(css(".note")) == ["For Meera's wedding"]
  })
}

test "with nothing retired or renamed there's no message, and only its buyer gets the note" {
  play(() => {
    (admin, bina, wasim) = (stocked(), joined("bina"), weaver("wasim"))
    id = taken_sari(bina, wasim, with_date_and_note(bina), is_finished: true)
    edit_feature(admin, "Temple border", it => { it.materials = 900 })
    retire(admin, "Zari buttas")
    for (user, note) in [(bina, "For Meera's wedding"), (wasim, ""), (admin, "")] {
      tab = user.open_tab("/design/from/{id}")
      expect tab.count(css(".design-changes")) == 0 and ticked(tab).size == 3
      expect tab.value(note_field) == note
    }
  })
}

table Fate | is_retired: Bool | is_renamed: Bool {
  kept     | false            | false
  renamed  | false            | true
  retired  | true             | false
  both     | true             | true
}

test "each feature is either in the form as it was, or named above it" {
  set_time_limit(3m)
  names = ["Temple border", "Brocade end panel", "Hand-tied tassels"]
  fates = [Fate.all[each(0..4)], Fate.all[each(0..4)], each(Fate.kept, Fate.retired)]
  play(() => {
    (admin, bina) = (stocked(), joined("bina"))
    id = taken_sari(bina, weaver("wasim"), with_date_and_note(bina), is_finished: true)
    for i, fate in fates {
      if fate.is_retired { retire(admin, names[i]) }
      if fate.is_renamed {
        edit_feature(admin, names[i], it => { it.name = "New {i}" })
      }
    }

    tab = bina.open_tab("/design/from/{id}")
    (told, chosen) = (changes(tab), ticked(tab))
    expect chosen.size == fates.count(it => not it.is_retired)
    for i, fate in fates {
      said = told.filter(it => it.contains(names[i])).join(" ")
      expect said.is_empty() == chosen.has(names[i])
      expect said.contains("left out") == fate.is_retired
      expect said.contains("New {i}") == fate.is_renamed
      expect chosen.has("New {i}") == (fate is :renamed)
    }
  })
}

test "a feature that's retired while the form is open is either still ticked, or named above it" {
  play(() => {
    (admin, bina) = (stocked(), joined("bina"))
    id = taken_sari(bina, weaver("wasim"), with_date_and_note(bina), is_finished: true)
    tab = bina.open_tab("/design/from/{id}")
    has_begun = each(false, true)
    if has_begun { tab.click("Zari buttas") }

    retire(admin, "Hand-tied tassels")
    edit_feature(admin, "Temple border", it => { it.name = "Stripes" })
    wait(15s)
    renamed = "“Temple border” is now “Stripes”."
    if has_begun {
      expect tab.is_checked("Hand-tied tassels") and changes(tab) == [renamed]
    } else {
      expect ticked(tab) == ["Stripes", "Brocade end panel"]
      expect changes(tab) == [renamed, "“Hand-tied tassels” was left out, because it's retired."]
    }
  })
}
