// What a commission's screen shows and offers. The figures were worked out by hand.
import test_tabs { BrowserTab, css }
import server/scenarios { becomes_true, wait }
import ./helpers {
  daily_pay, finish, joined, march, posted, set_minimum, set_price, set_tassel_days, stocked,
  take_as_shown, temple_sari, terms_of, weaver,
}
import ./main { play }
import ./orders

with scenarios, test_tabs

test "a commission shows its sums, its bill and the motifs that were chosen" {
  play(() => {
    (_, bina) = (stocked(), joined("bina"))
    tab = bina.open_tab("/commissions/{posted(bina, 26_100)}")
    expect daily_pay(tab) == ["₹1,050"] and tab.is_visible("Minimum ₹700")
    expect tab.attribute(css(".filled"), "style") == "width: 90%;"
    expect tab.texts(css(".sums dd")) == ["₹26,100", "₹10,350", "₹15,750", "15 days"]
    expect tab.texts(css(".bill td")).chunks(3).map(row => row.join(" ")) == [
      "Plain silk sari ₹5,500 6",
      "Temple border ₹400 2",
      "Brocade end panel ₹4,200 6",
      "Hand-tied tassels ₹250 1",
      "In all ₹10,350 15",
    ]

    expect tab.count(css("[data-motif]")) == 3
    for motif in ["temple_border", "brocade_panel", "tassels"] {
      expect tab.count(css("[data-motif={motif}]")) == 1
    }
  })
}

test "when a rise leaves an offer short, its buyer can mend it with one press" {
  play(() => {
    (admin, bina) = (stocked(), joined("bina"))
    tab = bina.open_tab("/commissions/{posted(bina, 21_000)}")
    set_minimum(admin, 800)
    expect becomes_true(15s, () => tab.is_visible("Below the minimum"))

    // It's ₹1,350 short, and leaving out the tassels saves only ₹1,050.
    expect tab.has_text(css(".lowest"), "₹22,350 (₹1,350 more)")
    expect tab.count(css(".removal")) == 2
    expect tab.texts(css(".removal small"))
      == ["Without it: ₹850 a day", "Without it: ₹1,650 a day"]

    (button, pay) = each(("Offer ₹22,350", "₹800"), ("Leave out Temple border", "₹850"))
    tab.click(button)
    expect tab.is_visible("Open") and daily_pay(tab) == [pay]
  })
}

test "a buyer doesn't offer a price that went up just before they pressed" {
  play(() => {
    (admin, bina) = (stocked(), joined("bina"))
    id = posted(bina, 20_000)
    tab = bina.open_tab("/commissions/{id}")
    expect tab.is_visible("Offer ₹20,850")
    set_minimum(admin, 7_000)
    wait(3s)
    tab.click(css(".lowest button"))
    expect terms_of(bina, id).offer.price == 20_000 and tab.has_text(css("body"), "changed")

    tab.click("Offer ₹1,15,350")
    expect terms_of(bina, id).offer.price == 115_350
  })
}

test "a buyer doesn't lose a feature once leaving it out is no longer enough" {
  play(() => {
    (admin, bina) = (stocked(), joined("bina"))
    id = posted(bina, 20_000)
    tab = bina.open_tab("/commissions/{id}")
    tab.set_network(:late_request(5s))
    tab.click("Leave out Temple border")
    set_minimum(admin, 1_000)
    wait(15s)
    expect terms_of(bina, id).offer.feature_ids.size == 3 and tab.has_text(css("body"), "changed")
  })
}

test "a weaver sees what a short offer would pay, and has no way to take it" {
  play(() => {
    (_, bina) = (stocked(), joined("bina"))
    tab = weaver("wasim").open_tab("/commissions/{posted(bina, 15_000)}")
    expect daily_pay(tab) == ["₹310"]
    expect tab.is_visible("No weaver can take this. It would need a price of ₹20,850.")
    expect tab.count(css("main button")) == 0
  })
}

test "a weaver takes a commission once, whatever the network does" {
  play(() => {
    (_, bina) = (stocked(), joined("bina"))
    tab = weaver("wasim").open_tab("/commissions/{posted(bina, 21_000)}")
    tab.click("Take this commission")
    expect tab.has_text(css("dialog"), "You'll earn ₹10,650 for 15 days.")
    tab.set_network(each(:ok, :lost_request(1), :lost_reply(1), :repeat(5s)))
    tab.click("Take it")
    wait(45s)
    expect tab.is_visible("On the loom") and tab.is_visible("Taken by wasim")
    expect not tab.has_text(css("body"), "already taken")
  })
}

test "a weaver who is beaten to a commission is told so" {
  play(() => {
    (_, bina, valli) = (stocked(), joined("bina"), weaver("valli"))
    id = posted(bina, 21_000)
    tab = weaver("wasim").open_tab("/commissions/{id}")
    tab.click("Take this commission")
    tab.set_network(:late_request(2s))
    tab.click("Take it")
    take_as_shown(valli, id)
    expect becomes_true(15s, () => tab.has_text(css("body"), "Another weaver has taken it"))
  })
}

test "a weaver's question is withdrawn if the offer falls short, and doesn't come back" {
  play(() => {
    (_, bina) = (stocked(), joined("bina"))
    id = posted(bina, 30_000)
    tab = weaver("wasim").open_tab("/commissions/{id}")
    tab.click("Take this commission")
    for price in [15_000, 21_000] {
      set_price(bina, id, price)
      wait(15s)
    }

    expect not tab.is_visible("Take it") and daily_pay(tab) == ["₹710"]
  })
}

test "each change under a weaver's question stops it, however long they take to answer" {
  play(() => {
    (admin, bina) = (stocked(), joined("bina"))
    id = posted(bina, 30_000)
    tab = weaver("wasim").open_tab("/commissions/{id}")
    tab.click("Take this commission")
    set_price(bina, id, 25_000)
    wait(30m)
    tab.click("Take it")
    expect terms_of(bina, id).status is :fair

    tab.click("Take this commission")
    expect tab.has_text(css("dialog"), "You'll earn ₹14,650 for 15 days.")
    set_tassel_days(admin, 4)
    wait(15s)
    tab.click("Take it")
    expect terms_of(bina, id).status is :fair

    tab.click("Take this commission")
    expect tab.has_text(css("dialog"), "You'll earn ₹14,650 for 18 days.")
    tab.click("Take it")
    expect terms_of(bina, id).status is :weaving and daily_pay(tab) == ["₹813"]
  })
}

test "a price that's cut while the weaver is confirming isn't taken" {
  play(() => {
    (_, bina) = (stocked(), joined("bina"))
    id = posted(bina, 30_000)
    tab = weaver("wasim").open_tab("/commissions/{id}")
    tab.click("Take this commission")
    set_price(bina, id, 21_000)
    wait(15s)
    tab.click("Take it")
    expect terms_of(bina, id).status is :fair
    expect tab.has_text(css("body"), "changed since") and daily_pay(tab) == ["₹710"]
  })
}

// Where each of someone's buttons is on an open offer's screen, and the label that confirms it.
fn buttons_of(person: Str) -> List<(Str, Str?)> {
  match person {
    "buyer" => [(".lowest", none), (".removal", none), (".decisions", "Withdraw it")]
    "weaver" => [(".decisions", "Take it")]
    else => [(".decisions", "Cancel it")]
  }
}

fn press(tab: BrowserTab, part: Str, confirm: Str?) {
  tab.click(css("{part} button"))
  if tab.is_visible("Why?") { tab.type("Why?", "It's spam.") }
  if confirm is some(label) { tab.click(label) }
}

test "no button on an offer's screen acts on terms that changed as it was pressed" {
  set_time_limit(3m)
  person = each("buyer", "weaver", "coordinator")
  (part, confirm) = buttons_of(person)[each(0..buttons_of(person).size)]
  (change, is_drawn) = (each("a rise", "a fall", "a slower feature"), each(true, false))
  play(() => {
    (admin, bina, wasim) = (stocked(), joined("bina"), weaver("wasim"))

    // At ₹15,000, only leaving out the end panel is enough.
    id = posted(bina, if person == "buyer" { 15_000 } else { 30_000 })
    user = match person {
      "buyer" => bina
      "weaver" => wasim
      else => admin
    }

    (before, tab) = (terms_of(bina, id), user.open_tab("/commissions/{id}"))
    expect tab.count(css("main button")) == buttons_of(person).size

    if not is_drawn {
      tab.set_network(:late_request(5s))
      press(tab, part, confirm)
    }

    match change {
      "a rise" => set_minimum(admin, 750)
      "a fall" => set_minimum(admin, 650)
      else => set_tassel_days(admin, 2)
    }

    wait(15s)
    if is_drawn { press(tab, part, confirm) }
    after = terms_of(bina, id)
    expect after.offer == before.offer and after.status == before.status
    expect tab.has_text(css("body"), "changed")
  })
}

test "a buyer withdraws an offer" {
  play(() => {
    (_, bina) = (stocked(), joined("bina"))
    tab = bina.open_tab("/commissions/{posted(bina, 21_000)}")
    expect not tab.is_visible("Take this commission")
    tab.click("Withdraw")
    tab.click("Withdraw it")
    expect tab.texts(css(".badge")) == ["Withdrawn"] and not tab.is_visible("Withdraw")
  })
}

test "a commission's screen says who did what, and on which day" {
  play(() => {
    (_, bina, wasim) = (stocked(), joined("bina"), weaver("wasim"))
    offer = Offer { ..temple_sari(bina, 21_000), needed_by: march(30), note: "Deep red, please." }
    id = bina.send(Server.orders.post(offer))
    wait(24h)
    take_as_shown(wasim, id)
    wait(48h)
    finish(wasim, id)

    tab = bina.open_tab("/commissions/{id}")
    expect tab.is_visible("Crimson silk with peacock accents, needed by Mar 30, 2027")
    expect tab.is_visible("Deep red, please.")
    expect tab.texts(css(".history dt")) == ["Ordered by bina", "Taken by wasim", "Finished"]
    expect tab.texts(css(".history dd")) == ["Mar 1, 2027", "Mar 2, 2027", "Mar 4, 2027"]
  })
}
