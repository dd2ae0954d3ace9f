// What a commission pays a day, once days have been recorded. The figures were worked out by hand.
// At ₹20,850, the temple sari earns ₹10,500 for 15 days.
import test_tabs { BrowserTab, css }
import server/scenarios
import ../share/amounts { rupees }
import ../share/offer { Offer }
import ./helpers {
  cancel_as_shown, daily_pay, finish, in_cards, joined, posted, set_minimum, stocked, taken_sari,
  temple_sari, weaver,
}
import ./main { play }

with scenarios, test_tabs

const mark = "Under the minimum"

// The daily pay on a commission's screen, whether it's marked, and what's given as agreed.
fn pay_on(tab: BrowserTab) -> (List<Text>, Bool, List<Text>) {
  (daily_pay(tab), tab.is_visible(mark), tab.texts(css(".agreed dd")))
}

test "a day more than was agreed lowers the pay, and taking it off brings the pay back" {
  play(() => {
    (_, bina, wasim) = (stocked(), joined("bina"), weaver("wasim"))
    id = taken_sari(bina, wasim, days_woven: 15)
    tab = wasim.open_tab("/commissions/{id}")
    expect pay_on(tab) == (["₹700"], false, [])
    tab.click("Add a day to Temple sari")
    expect pay_on(tab) == (["₹656"], true, ["₹700"]) and tab.is_visible("Agreed daily pay")
    tab.click("Take a day off Temple sari")
    expect pay_on(tab) == (["₹700"], false, [])
  })
}

test "a sari that took 20 days of 15 shows what it paid, on its screen, its cards and the ledger" {
  play(() => {
    (admin, bina, wasim) = (stocked(), joined("bina"), weaver("wasim"))
    id = taken_sari(bina, wasim, days_woven: 20, is_finished: true)

    tab = bina.open_tab("/commissions/{id}")
    expect pay_on(tab) == (["₹525"], true, ["₹700"])
    expect tab.texts(css(".woven p")) == ["20 of 15 days woven 5 over"]
    expect tab.texts(css(".sums dd"))[0] == "₹20,850"
    expect bina.open_tab("/orders").is_visible("Taken by wasim, at ₹525 a day")
    expect in_cards(wasim.open_tab("/loom"), "Finished", ".headline p")
      == ["₹525 a day", "₹10,500 for 20 days"]
    expect admin.open_tab("/ledger").texts(css("tbody td"))[4..8]
      == ["₹20,850", "₹10,500", "20 of 15", "₹525 Under the minimum"]
  })
}

test "finishing early doesn't raise a sari's pay, or the ledger's average" {
  play(() => {
    (admin, bina, wasim) = (stocked(), joined("bina"), weaver("wasim"))
    _ = taken_sari(bina, wasim, days_woven: 20, is_finished: true)
    plain = Offer { title: "Plain", price: 9_700 }
    quick = taken_sari(bina, wasim, plain, days_woven: 4, is_finished: true)

    tab = bina.open_tab("/commissions/{quick}")
    expect pay_on(tab) == (["₹700"], false, []) and tab.is_visible("4 of 6 days woven")

    // That's ₹14,700 over 26 days.
    expect admin.open_tab("/ledger").texts(css(".agreed dd"))[2..] == ["₹14,700", "₹565"]
  })
}

test "pay is marked by the minimum that applied when it was taken" {
  play(() => {
    (admin, bina, wasim) = (stocked(), joined("bina"), weaver("wasim"))
    id = taken_sari(bina, wasim, temple_sari(bina, 25_000), days_woven: 20)
    set_minimum(admin, 800)
    tab = wasim.open_tab("/commissions/{id}")
    expect pay_on(tab) == (["₹732"], false, ["₹976"])
    expect not admin.open_tab("/ledger").is_visible(mark)
    tab.click("Add a day to Temple sari")
    expect pay_on(tab) == (["₹697"], true, ["₹976"])
    expect admin.open_tab("/ledger").is_visible(mark)
  })
}

test "a short offer isn't marked as if someone had been paid under the minimum" {
  play(() => {
    (_, bina) = (stocked(), joined("bina"))
    expect pay_on(bina.open_tab("/commissions/{posted(bina, 15_000)}")) == (["₹310"], false, [])
  })
}

test "a canceled sari earns its wages, on its screen, its weaver's card and the ledger" {
  (days_woven, sums, pay, work) = each(
    (7, "₹7,814, ₹6,836, 7 days", "₹976", "₹6,836 for 7 days"),
    (0, "₹14,650, ₹0, 0 days", "₹976", "₹0 for 0 days"),
    (14, "₹977, ₹13,673, 14 days", "₹976", "₹13,673 for 14 days"),
    (15, "₹14,650, 15 days", "₹976", "₹14,650 for 15 days"),
    (18, "₹14,650, 15 days, ₹976", "₹813", "₹14,650 for 18 days"),
  )

  play(() => {
    (admin, bina, wasim) = (stocked(), joined("bina"), weaver("wasim"))
    id = taken_sari(bina, wasim, temple_sari(bina, 25_000), days_woven: days_woven)
    cancel_as_shown(admin, id)

    tab = bina.open_tab("/commissions/{id}")
    expect tab.texts(css(".sums dd")).join(", ") == "₹25,000, ₹10,350, {sums}"
    expect daily_pay(tab) == [pay]
    expect in_cards(wasim.open_tab("/loom"), "Canceled", ".headline p") == ["{pay} a day", work]
    row = admin.open_tab("/ledger").texts(css("tbody td"))
    expect [row[5]] == tab.texts(css(".sums .total dd")) and row[7] == pay
  })
}

type Ending = still_weaving | finished | canceled
type SomeDays = Int where 0 <= it <= 45
type FairPrice = Int where 20_850 <= it <= 40_000

test "every screen shows the most that the earnings could pay for each day" (
  price: FairPrice,
  days_woven: SomeDays,
  ending: Ending,
) {
  set_time_limit(3m)

  // This finds the pay by trying each rupee in turn.
  earnings = price - 10_350
  var pay = 0
  while (pay + 1) * 15 <= earnings and (pay + 1) * days_woven <= earnings { pay += 1 }

  play(() => {
    (admin, bina, wasim) = (stocked(), joined("bina"), weaver("wasim"))
    id = taken_sari(bina, wasim, temple_sari(bina, price), days_woven: days_woven)
    if ending is :finished { finish(wasim, id) }
    if ending is :canceled { cancel_as_shown(admin, id) }

    for (user, address) in [(copy bina, "/orders"), (copy wasim, "/loom")] {
      expect amounts_a_day(user.open_tab(address)) == [rupees(pay)]
    }

    for user in [copy admin, bina, wasim] {
      tab = user.open_tab("/commissions/{id}")
      expect amounts_a_day(tab) == [rupees(pay)] and tab.is_visible(mark) == (pay < 700)
    }

    ledger = admin.open_tab("/ledger")
    expect ledger.texts(css(".ledger-pay"))
      == [if pay < 700 { "{rupees(pay)} {mark}" } else { rupees(pay) }]
    expect ledger.texts(css(".agreed dd"))[3] == if ending is :canceled { "–" } else { rupees(pay) }
  })
}

// Each amount on the screen that's followed by "a day".
fn amounts_a_day(tab: BrowserTab) -> List<Text> {
  screen = tab.screen()
  words = screen.words().list()
  var amounts = List<Text>()
  for at in 2..words.size {
    if words[at - 2].starts_with("₹") and words[at - 1] == "a" and words[at].starts_with("day") {
      amounts.push(Text(words[at - 2]))
    }
  }

  amounts
}
