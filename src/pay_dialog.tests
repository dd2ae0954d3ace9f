// "Pay this weaver", as a coordinator uses it. The figures were worked out by hand.
import test_tabs { BrowserTab, css }
import server/scenarios { TestClient, checkpoint, wait }
import ./helpers {
  cancel_as_shown, enter, entries_on, filter_by, invited, joined, pay_as_shown, record_days,
  stocked, taken_sari, three_saris, weaver,
}
import ./main { play }
import ./people

with scenarios, test_tabs

const offer = "Pay this weaver"
const record = "Record payment"
const amount = "Amount (₹)"
const reference = "Reference (optional)"

fn paying(coordinator: TestClient, name: Str = "wasim") -> BrowserTab {
  tab = coordinator.open_tab("/ledger")
  filter_by(tab, "Weaver", name)
  tab.click(offer)
  tab
}

// Each sari's name, what's owed on it, and its share.
fn shares(tab: BrowserTab) -> List<Text> {
  tab.texts(css(".shares td"))
    .chunks(3)
    .map(row => "{row[0].cut_text(" Taken").0} {row[1]} {row[2]}")
}

fn on_loom(user: TestClient) -> List<Text> { user.open_tab("/loom").texts(css(".stats dd"))[3..] }

const in_full: List<Text> = ["A ₹9,700 ₹9,700", "B ₹2,800 ₹2,800", "C ₹17,186 ₹17,186"]

test "the amount starts at all that's owed, and is paid once whatever the network does" {
  play(() => {
    saris = three_saris()
    tab = paying(saris.admin)
    expect tab.value(amount) == "29686" and shares(tab) == in_full
    expect tab.texts(css(".shares small"))
      == ["Taken Mar 1, 2027", "Taken Mar 2, 2027", "Taken Mar 3, 2027"]
    expect tab.count(css("dialog .alert")) == 0

    tab.type(reference, "NEFT 88")
    tab.set_network(each(:ok, :lost_request(1), :lost_reply(1), :repeat(5s)))
    tab.click(record)
    wait(45s)
    expect saris.new_entries()
      == [["paid 9700 NEFT 88"], ["paid 2800 NEFT 88"], ["paid 17186 NEFT 88"]]
    expect tab.count(css("dialog")) == 0 and not tab.is_visible(offer)
    expect on_loom(saris.wasim) == ["₹0", "₹0"]
  })
}

test "a smaller amount pays the earliest saris, and the next starts at what's left" {
  play(() => {
    saris = three_saris()
    tab = paying(saris.admin)
    tab.type(amount, "11000")
    tab.type(reference, "First")
    expect shares(tab) == ["A ₹9,700 ₹9,700", "B ₹2,800 ₹1,300"]
    tab.click(record)
    expect tab.has_text(css(".toast"), "₹11,000 is recorded as paid to wasim.")
    expect saris.new_entries() == [["paid 9700 First"], ["paid 1300 First"], []]

    tab.click(offer)
    expect tab.value(amount) == "18686" and tab.value(reference) == ""
    tab.type(amount, "1500")
    expect shares(tab) == ["B ₹1,500 ₹1,500"]
    tab.click(record)
    expect saris.new_entries() == [["paid 9700 First"], ["paid 1300 First", "paid 1500"], []]
    expect on_loom(saris.wasim) == ["₹17,186", "₹0"]
  })
}

test "pressing Enter twice, or holding it, opens the dialog and records nothing" {
  is_held = each(false, true)
  play(() => {
    saris = three_saris()
    tab = saris.admin.open_tab("/ledger")
    filter_by(tab, "Weaver", "wasim")
    wait(1m)

    since = checkpoint()
    tab.focus(offer)
    tab.key_down("enter")
    if not is_held { tab.key_up("enter") }
    expect not tab.is_focused(record)
    for _ in 0..4 {
      wait(200ms)
      if is_held { tab.key_repeat("enter") } else { tab.press("enter") }
    }

    wait(1m)
    expect saris.new_entries() == [[], [], []] and since.outgoing_calls("MAIL").is_empty()
    expect shares(tab) == in_full
  })
}

test "Enter in a field records nothing, and the button records it once however it's pressed" {
  way = each("enter", "space", "double click", "tap")
  play(() => {
    saris = three_saris()
    tab = paying(saris.admin)
    tab.type(amount, "5000")
    for field in [amount, reference] {
      for key in ["enter", "shift+enter", "ctrl+enter"] { tab.press_in(field, key) }
    }

    wait(1s)
    expect saris.new_entries() == [[], [], []] and shares(tab) == ["A ₹9,700 ₹5,000"]

    for _ in 0..2 { tab.press("tab") }
    expect tab.is_focused(record)
    tab.set_network(:late_reply(1s))
    match way {
      "double click" => tab.double_click(record)
      "tap" => tab.tap(record)
      else => for _ in 0..2 { tab.press(way) }
    }

    wait(15s)
    expect saris.new_entries() == [["paid 5000"], [], []] and tab.count(css("dialog")) == 0
  })
}

test "an amount or a reference that won't do is refused, and no shares are shown for it" {
  play(() => {
    saris = three_saris()
    tab = paying(saris.admin)
    for (typed, message) in [
      ("29687", "The most allowed is ₹29,686."),
      ("0", "Enter whole rupees, from ₹1."),
      ("10.50", "Enter a whole number."),
    ] {
      tab.type(amount, typed)
      expect shares(tab) == []
      tab.click(record)
      expect tab.texts(css(".field-error")) == [message]
    }

    tab.type(amount, "1")
    tab.type(reference, "த".repeat(81))
    tab.click(record)
    expect tab.texts(css(".field-error")) == ["Keep the reference to 80 characters."]
    expect saris.new_entries() == [[], [], []]
  })
}

test "however an amount is written, what's recorded is what was shown" {
  typed = each("11,000", " 11000 ", "+11000", "011000", "11000.00", "1.1e4", "₹11000", "௧௧௦௦௦", "")
  play(() => {
    saris = three_saris()
    tab = paying(saris.admin)
    tab.type(amount, typed)
    shown = shares(tab)
    tab.click(record)
    if shown.is_empty() {
      expect saris.new_entries() == [[], [], []]
    } else {
      expect shown == ["A ₹9,700 ₹9,700", "B ₹2,800 ₹1,300"]
      expect saris.new_entries() == [["paid 9700"], ["paid 1300"], []]
    }
  })
}

test "what was typed and not paid doesn't come back, for this weaver or another" {
  (is_reloaded, name) = (each(true, false), each("wasim", "valli"))
  play(() => {
    saris = three_saris()
    _ = taken_sari(saris.bina, weaver("valli"))
    tab = paying(saris.admin)
    tab.type(amount, "500")
    tab.type(reference, "NEFT 88")
    wait(5s)
    if is_reloaded {
      tab.reload()
    } else {
      tab.click("Cancel")
      tab.click("Reset")
    }

    filter_by(tab, "Weaver", name)
    tab.click(offer)
    expect tab.value(amount) == if name == "wasim" { "29686" } else { "10350" }
    expect tab.value(reference) == ""
  })
}

test "what the weaver has to return is given, and isn't taken off" {
  play(() => {
    saris = three_saris()
    _ = saris.overpay()
    tab = paying(saris.admin)
    expect tab.value(amount) == "29686" and shares(tab) == in_full
    expect tab.is_visible("They have ₹10,350 to return on other saris, which isn't taken off.")
    tab.click(record)
    expect on_loom(saris.wasim) == ["₹0", "₹10,350"] and not tab.is_visible(offer)
  })
}

test "a day that's recorded just before the press stops it, and the same amount then goes through" {
  is_drawn = each(true, false)
  play(() => {
    saris = three_saris()
    tab = paying(saris.admin)
    if not is_drawn {
      tab.set_network(:late_request(5s))
      tab.click(record)
    }

    record_days(saris.wasim, saris.b, 5)
    wait(15s)
    tab.set_network(:ok)
    if is_drawn { tab.click(record) }
    expect saris.new_entries() == [[], [], []] and tab.has_text(css("dialog"), "changed")
    expect tab.value(amount) == "29686"
    expect shares(tab) == ["A ₹9,700 ₹9,700", "B ₹3,500 ₹3,500", "C ₹17,186 ₹16,486"]

    tab.click(record)
    expect saris.new_entries() == [["paid 9700"], ["paid 3500"], ["paid 16486"]]
    expect saris.owed() == [0, 0, 700]
  })
}

test "a coordinator is told if another has just paid, even if nothing is left" {
  paid = each(5_000, 29_686)
  play(() => {
    (saris, clerk) = (three_saris(), invited("clerk", :coordinator).0)
    tab = paying(saris.admin)
    tab.type(amount, "5000")
    tab.set_network(:late_request(5s))
    tab.click(record)
    pay_as_shown(clerk, saris.wasim_id, paid)
    wait(15s)
    expect saris.owed().sum() == 29_686 - paid and tab.has_text(css("dialog"), "changed")
  })
}

test "the button needs exactly one weaver, and other filters and the search make no difference" {
  play(() => {
    saris = three_saris()
    _ = taken_sari(saris.bina, weaver("valli"))
    tab = saris.admin.open_tab("/ledger")
    tab.type(css("input[type=search]"), "wasim")
    wait(1s)
    expect not tab.is_visible(offer)
    tab.click("Reset")
    tab.click("Filter by Weaver")
    for name in ["wasim", "valli"] { tab.click(name) }
    expect not tab.is_visible(offer)
    tab.click("valli")
    tab.press("escape")

    filter_by(tab, "Status", "Finished")
    tab.click("Unsettled")
    for (search, rows) in [("", 1), ("no such sari", 0)] {
      tab.type(css("input[type=search]"), search)
      wait(1s)
      expect tab.count(css(".row-link")) == rows
      tab.click(offer)
      expect shares(tab) == in_full
      tab.click("Cancel")
    }
  })
}

test "the dialog fits a phone" {
  play(() => {
    tab = three_saris().admin.open_tab("/ledger")
    tab.resize(390, 800)
    filter_by(tab, "Weaver", "wasim")
    tab.click(offer)
    expect shares(tab) == in_full and not tab.overflows_horizontally(css("html, dialog"))
  })
}

test "the weaver who was ticked is the one who's paid, whatever they're called" {
  (name, label) = each(
    ("Lakshmi", "Lakshmi (younger@example.com)"),
    (" lakshmi ", "lakshmi (younger@example.com)"),
    (" Uma  Devi ", "Uma Devi"),
    (`Lakshmi, "R": 5%;~|.\`, `Lakshmi, "R": 5%;~|.\`),
  )
  play(() => {
    (admin, bina) = (stocked(), joined("bina"))
    other = taken_sari(bina, invited("elder", :weaver, shown_as: "Lakshmi").0)
    hers = taken_sari(bina, invited("younger", :weaver, shown_as: name).0)
    paying(admin, label).click(record)
    expect entries_on(admin, hers) == ["paid 10350"] and entries_on(admin, other) == []
  })
}

test "a coordinator is told what's owed on their own orders, and can pay only the rest" {
  play(() => {
    (admin, wasim, clerk) = (stocked(), weaver("wasim"), invited("clerk", :coordinator).0)
    (own, hers) = (taken_sari(clerk, wasim), taken_sari(joined("bina"), wasim))
    enter(admin, own, :paid, 350)
    left =
      "Another coordinator has to pay the ₹10,000 that's owed on saris which you ordered or took."
    tab = paying(clerk)
    expect tab.value(amount) == "10350" and shares(tab) == ["Temple sari ₹10,350 ₹10,350"]
    expect tab.is_visible(left)
    tab.click(record)
    expect entries_on(admin, own) == ["paid 350"] and entries_on(admin, hers) == ["paid 10350"]

    tab.click(offer)
    expect tab.is_visible(left) and tab.is_disabled(record) and not tab.is_visible(amount)
  })
}

test "a weaver who has been disabled can still be paid, and their sari canceled" {
  play(() => {
    (admin, (wasim, wasim_id)) = (stocked(), invited("wasim", :weaver))
    id = taken_sari(joined("bina"), wasim, days_woven: 5)
    admin.send(Server.people.set_disabled(wasim_id, true))
    tab = paying(admin)
    expect tab.texts(css(".ledger td"))[2] == "On the loom"
    expect tab.texts(css(".ledger-left"))[1] == "₹13,850 to pay" and tab.value(amount) == "13850"
    tab.click(record)
    expect entries_on(admin, id) == ["paid 13850"]

    cancel_as_shown(admin, id, :cooperative)
    tab.reload()
    expect tab.texts(css(".ledger td"))[5] == "₹3,500"
    expect tab.texts(css(".ledger-left")) == ["₹0", "₹0"]
  })
}
