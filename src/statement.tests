// What a commission's screen shows of its cash book. The figures were worked out by hand.
import test_tabs { BrowserTab, css }
import server/scenarios { kill, start, wait }
import ../share/cash { Bearer, Kind }
import ./helpers {
  balances, cancel_as_shown, edit_rates, enter, finish, invited, joined, posted, record_days,
  stocked, take_as_shown, taken_sari, void_entry, weaver, whats_left,
}
import ./main { play }
import ./orders

with scenarios, test_tabs

test "a cash book begins when the sari is taken, and each person sees their own side" {
  play(() => {
    (admin, bina, wasim) = (stocked(), joined("bina"), weaver("wasim"))
    id = posted(bina, 20_850)
    expect not admin.open_tab("/commissions/{id}").is_visible("Cash book")

    take_as_shown(wasim, id)
    record_days(wasim, id, 4)
    edit_rates(admin, it => { it.plain_materials = 7_000 })
    (owes, is_owed) = ("The buyer owes ₹10,350", "The weaver is owed ₹13,150")
    expect whats_left(admin.open_tab("/commissions/{id}")) == [owes, is_owed]
    expect whats_left(bina.open_tab("/commissions/{id}")) == [owes]
    expect whats_left(wasim.open_tab("/commissions/{id}")) == [is_owed]

    finish(wasim, id)
    expect whats_left(admin.open_tab("/commissions/{id}"))
      == ["The buyer owes ₹20,850", "The weaver is owed ₹20,850"]
  })
}

test "a canceled sari is due from the buyer only if they bear it" {
  (bearer, owed) = each((Bearer.buyer, "₹17,186"), (Bearer.cooperative, "₹0"))
  play(() => {
    (admin, bina, wasim) = (stocked(), joined("bina"), weaver("wasim"))
    id = posted(bina, 25_000)
    take_as_shown(wasim, id)
    record_days(wasim, id, 7)
    cancel_as_shown(admin, id, bearer)
    expect whats_left(admin.open_tab("/commissions/{id}"))
      == ["The buyer owes {owed}", "The weaver is owed ₹17,186"]
  })
}

fn fill_in(tab: BrowserTab, kind: Kind, amount: Str) {
  tab.type("Kind", kind.label)
  tab.type("Amount (₹)", amount)
}

fn record_on(tab: BrowserTab, kind: Kind, amount: Str) {
  fill_in(tab, kind, amount)
  tab.click("Record")
}

test "a coordinator records entries one after another, and can then cancel" {
  play(() => {
    (admin, bina, wasim) = (stocked(), joined("bina"), weaver("wasim"))
    id = taken_sari(bina, wasim)
    tab = admin.open_tab("/commissions/{id}")
    tab.type("Reference (optional)", "UPI 4471")
    record_on(tab, :received, "15000")
    expect tab.texts(css("[data-side=buyer] .balance div"))
      == ["Due ₹10,350", "Paid so far ₹15,000", "Of that, paid ahead ₹4,650", "The buyer owes ₹0"]
    expect tab.texts(css(".entries li > div"))
      == ["Received from the buyer ₹15,000 UPI 4471 Recorded by Admin, Mar 1, 2027, 9:00 AM"]
    expect tab.value("Amount (₹)") == "" and tab.value("Reference (optional)") == ""

    record_on(tab, :received, "5851")
    expect tab.is_visible("The most allowed is ₹5,850.")
    record_on(tab, :paid, "10350")
    expect whats_left(tab) == ["The buyer owes ₹0", "The weaver is owed ₹0"]

    tab.click("Cancel this commission")
    tab.type("Why?", "The loom broke.")
    tab.click("Cancel it")
    expect whats_left(tab) == ["The buyer is owed back ₹15,000", "The weaver has to return ₹10,350"]
    record_on(tab, :returned, "350")
    expect balances(admin, id) == [0, 15_000, 0, 10_000]
  })
}

test "an entry is whole rupees from ₹1, with a reference of up to 80 characters" {
  play(() => {
    admin = stocked()
    id = taken_sari(joined("bina"), weaver("wasim"))
    tab = admin.open_tab("/commissions/{id}")
    for amount in ["0", "-5", "−5", "10.50"] {
      record_on(tab, :received, amount)
      expect tab.count(css(".field-error")) == 1 and tab.count(css(".entries")) == 0
    }

    tab.type("Reference (optional)", "த".repeat(81))
    record_on(tab, :received, "1")
    expect tab.is_visible("Keep the reference to 80 characters.")
    tab.type("Reference (optional)", "த".repeat(80))
    tab.click("Record")
    expect balances(admin, id) == [10_349, 0, 10_350, 0]
  })
}

test "an entry is saved once, whatever the network does" {
  play(() => {
    admin = stocked()
    id = taken_sari(joined("bina"), weaver("wasim"))
    tab = admin.open_tab("/commissions/{id}")
    fill_in(tab, :received, "5000")
    tab.set_network(each(:lost_request(1), :lost_reply(1), :repeat(5s)))
    tab.click("Record")
    wait(45s)
    expect tab.texts(css(".money")) == ["Received from the buyer ₹5,000"]
    expect not tab.has_text(css("body"), "changed")
  })
}

test "a coordinator is told if another has just recorded something, and can press again" {
  is_drawn = each(true, false)
  play(() => {
    (admin, clerk) = (stocked(), invited("clerk", :coordinator).0)
    id = taken_sari(joined("bina"), weaver("wasim"))
    tab = admin.open_tab("/commissions/{id}")
    fill_in(tab, :received, "5000")
    if not is_drawn {
      tab.set_network(:late_request(5s))
      tab.click("Record")
    }

    enter(clerk, id, :received, 5_000)
    wait(15s)
    tab.set_network(:ok)
    if is_drawn { tab.click("Record") }
    expect tab.count(css(".money")) == 1 and tab.has_text(css("form"), "changed")
    tab.click("Record")
    expect balances(admin, id) == [350, 0, 10_350, 0]
  })
}

test "a top-up is offered once the sari has closed, and only its weaver's side shows it" {
  play(() => {
    (admin, bina, wasim) = (stocked(), joined("bina"), weaver("wasim"))
    id = taken_sari(bina, wasim, days_woven: 20)
    tab = admin.open_tab("/commissions/{id}")
    expect tab.count(css("option[value=paid]")) == 1 and tab.count(css("option[value=top_up]")) == 0
    finish(wasim, id)
    tab.reload()
    record_on(tab, :top_up, "3500")
    record_on(tab, :received, "850")

    (hers, his) = (bina.open_tab("/commissions/{id}"), wasim.open_tab("/commissions/{id}"))
    expect hers.texts(css(".balance dd, .money"))
      == ["₹20,850", "₹850", "₹20,000", "Received from the buyer ₹850"]
    expect his.texts(css(".balance dd, .money"))
      == ["₹24,350", "₹0", "₹24,350", "Top-up for the weaver ₹3,500"]
    expect his.texts(css(".daily-pay strong")) == ["₹525"] and his.is_visible("Under the minimum")
    expect hers.count(css("main button")) == 0 and his.count(css("main button")) == 0
  })
}

test "what's sent to a buyer or a weaver is the same whatever is on the other's side" {
  play(() => {
    (admin, bina, wasim) = (stocked(), joined("bina"), weaver("wasim"))
    id = taken_sari(bina, wasim, days_woven: 20, is_finished: true)
    for kind in Kind.all {
      other = if kind.side is :buyer { wasim } else { bina }
      before = other.send(Server.orders.one(id))
      enter(admin, id, kind, 100)
      expect other.send(Server.orders.one(id)) == before
      if kind is :refunded | :returned { void_entry(admin, id, kind.side, 1) }
      expect other.send(Server.orders.one(id)) == before
    }
  })
}

fn void_on(tab: BrowserTab, entry: Str, reason: Str) {
  tab.click("Void “{entry}”")
  tab.type("Why?", reason)
  tab.click("Void it")
}

test "voided entries stay listed and struck through, with who voided them and why" {
  play(() => {
    (admin, bina, clerk) = (stocked(), joined("bina"), invited("clerk", :coordinator).0)
    id = taken_sari(bina, weaver("wasim"))
    enter(admin, id, :received, 10_350)
    enter(admin, id, :refunded, 350)
    wait(24h)

    (receipt, refund) = ("Received from the buyer ₹10,350", "Refunded to the buyer ₹350")
    tab = clerk.open_tab("/commissions/{id}")
    void_on(tab, receipt, "It bounced.")
    expect tab.has_text(css("dialog"), "That would take the buyer's total below zero.")
    tab.click("Keep it")
    void_on(tab, refund, " ")
    expect tab.is_visible("Give a reason, in up to 300 characters.")
    tab.type("Why?", "It was never sent.")
    tab.click("Void it")
    expect tab.texts(css(".money del")) == [refund]
    void_on(tab, receipt, "It bounced.")
    expect tab.count(css(".entries button, dialog")) == 0

    kill()
    start([])
    hers = bina.open_tab("/commissions/{id}")
    expect hers.texts(css(".money del")) == [receipt, refund]
    expect hers.texts(css(".voiding")) == [
      "Voided by clerk, Mar 2, 2027, 9:00 AM: It bounced.",
      "Voided by clerk, Mar 2, 2027, 9:00 AM: It was never sent.",
    ]
    expect whats_left(hers) == ["The buyer owes ₹10,350"]
  })
}

test "a voiding stops if the days change under its question" {
  play(() => {
    (admin, wasim) = (stocked(), weaver("wasim"))
    id = taken_sari(joined("bina"), wasim)
    enter(admin, id, :paid, 500)
    tab = admin.open_tab("/commissions/{id}")
    tab.click("Void “Paid to the weaver ₹500”")
    tab.type("Why?", "A slip.")
    record_days(wasim, id, 1)
    wait(15s)
    tab.click("Void it")
    expect tab.count(css("del")) == 0 and tab.has_text(css("dialog"), "changed")
    tab.click("Void it")
    expect tab.count(css("del")) == 1
  })
}

test "a coordinator sees both sides of their own order, and why they can't change either" {
  play(() => {
    (admin, clerk) = (stocked(), invited("clerk", :coordinator).0)
    id = taken_sari(clerk, weaver("wasim"))
    enter(admin, id, :received, 350)
    tab = clerk.open_tab("/commissions/{id}")
    expect whats_left(tab) == ["The buyer owes ₹10,000", "The weaver is owed ₹10,350"]
    expect tab.is_visible("You ordered or took this, so another coordinator records its entries.")
    expect tab.count(css(".cash-book button")) == 0
  })
}
