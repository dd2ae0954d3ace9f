import test_tabs { css }
import server/scenarios
import ../share/cash
import ../share/offer { Offer }
import ./helpers {
  cancel_as_shown, enter, filter_by, finish, invited, joined, posted, record_days, set_minimum,
  stocked, take_as_shown, taken_sari, weaver,
}
import ./main { play }
import ./orders

with scenarios

test "the ledger is only for coordinators" {
  play(() => {
    for user in [joined("bina"), weaver("wasim")] {
      expect user.send(Server.ledger.entries()) fails e and e.kind is :forbidden
    }
  })
}

test "the ledger adds up what was agreed, without open or canceled work" with test_tabs {
  play(() => {
    (admin, bina, wasim, valli) = (stocked(), joined("bina"), weaver("wasim"), weaver("valli"))
    tab = admin.open_tab("/ledger")
    expect tab.texts(css(".agreed dd")) == ["₹0", "₹0", "₹0", "–"]

    (done, dropped, _) = (posted(bina, 21_000), posted(bina, 40_000), posted(bina, 99_000))
    plain = bina.send(Server.orders.post(Offer { title: "Plain", price: 12_000 }))
    for id in [done, dropped] { take_as_shown(wasim, id) }
    take_as_shown(valli, plain)
    record_days(valli, plain, 2)
    finish(wasim, done)
    cancel_as_shown(admin, dropped)
    set_minimum(admin, 5_000)

    tab.reload()
    expect tab.count(css("tbody .row-link")) == 3
    expect tab.texts(css(".agreed dd")) == ["₹33,000", "₹15,850", "₹17,150", "₹816"]

    tab.type(css("input[type=search]"), "valli")
    scenarios.wait(1s)
    expect tab.texts(css(".agreed dd")) == ["₹12,000", "₹5,500", "₹6,500", "₹1,083"]
    expect tab.texts(css("tbody td"))[1..] == [
      "valli", "On the loom", "Mar 1, 2027", "₹12,000", "₹6,500", "2 of 6", "₹1,083",
      "₹5,500 to collect", "₹7,666 to pay",
    ]
  })
}

test "filtering by a weaver leaves out another who has the same name" with test_tabs {
  play(() => {
    (admin, bina) = (stocked(), joined("bina"))
    take_as_shown(invited("elder", :weaver, shown_as: "Lakshmi").0, posted(bina, 21_000))
    take_as_shown(invited("younger", :weaver, shown_as: "Lakshmi").0, posted(bina, 30_000))

    tab = admin.open_tab("/ledger")
    filter_by(tab, "Weaver", "Lakshmi (elder@example.com)")
    expect tab.texts(css(".agreed dd")) == ["₹21,000", "₹10,350", "₹10,650", "₹710"]
  })
}

// The last of these copies what the ledger might show for someone else.
const confusing_names: List<Text> = [
  "Meena Devi",
  "meena devi",
  " Meena  Devi",
  "Meena\u{a0}Devi",
  "Meena Devi (w0@example.com)",
]

test "two people never read the same in the ledger, and one person always does" with test_tabs {
  second = confusing_names[each(0..confusing_names.size)]
  third = each("Valli", "Meena Devi")
  play(() => {
    admin = stocked()
    for i, name in ["Meena Devi", second, third] {
      buyer = invited("b{i}", shown_as: name).0
      taker = invited("w{i}", :weaver, shown_as: name).0
      for _ in 0..2 { take_as_shown(taker, posted(buyer, 21_000, "Order of {i}")) }
    }

    tab = admin.open_tab("/ledger")
    titles = tab.texts(css("tbody .row-link"))
    for shown in [tab.texts(css(".ledger-title small")), tab.texts(css("tbody td:nth-child(2)"))] {
      expect shown.size == 6
      for a in 0..6 {
        for b in 0..6 {
          expect (as_read(shown[a]) == as_read(shown[b])) == (titles[a] == titles[b])
        }
      }
    }
  })
}

fn as_read(name: Str) -> Text { name.lower_ascii().replace("\u{a0}", "").replace(" ", "") }

test "the totals of what's owed include canceled work, offset nothing, and follow the filters"
    with test_tabs {
  play(() => {
    (admin, bina, wasim) = (stocked(), joined("bina"), weaver("wasim"))
    first = taken_sari(bina, wasim)
    for kind in [cash.Kind.received, cash.Kind.paid] { enter(admin, first, kind, 10_350) }
    cancel_as_shown(admin, first)
    second = taken_sari(bina, wasim)
    tab = admin.open_tab("/ledger")
    expect tab.texts(css(".owing dd")) == ["₹10,350", "₹10,350", "₹10,350", "₹10,350"]

    enter(admin, first, :refunded, 1)
    enter(admin, first, :returned, 2)
    enter(admin, second, :received, 3)
    enter(admin, second, :paid, 4)
    tab.reload()
    expect tab.texts(css(".owing div")) == [
      "Buyers owe ₹10,347",
      "To refund ₹10,349",
      "Owed to weavers ₹10,346",
      "To be returned ₹10,348",
    ]

    filter_by(tab, "Status", "Canceled")
    expect tab.texts(css(".owing dd")) == ["₹0", "₹10,349", "₹0", "₹10,348"]
    expect tab.texts(css(".ledger-left")) == ["₹10,349 to refund", "₹10,348 to be returned"]
  })
}

test "a commission is unsettled until nothing is owed on either side" with test_tabs {
  play(() => {
    (admin, bina, wasim) = (stocked(), joined("bina"), weaver("wasim"))
    id = taken_sari(bina, wasim)
    enter(admin, id, :received, 15_000)
    enter(admin, id, :paid, 10_350)
    tab = admin.open_tab("/ledger")
    expect tab.texts(css(".ledger-left")) == ["₹0 ₹4,650 paid ahead", "₹0"]
    tab.click("Unsettled")
    expect tab.count(css(".row-link")) == 0 and tab.texts(css(".agreed dd"))[0] == "₹0"
    expect not tab.is_visible("No commission has been taken yet.")

    record_days(wasim, id, 12)
    finish(wasim, id)
    expect scenarios.becomes_true(
      15s,
      () => tab.texts(css(".ledger-left")) == ["₹5,850 to collect", "₹10,500 to pay"],
    )
    entries = [(cash.Kind.received, 5_850), (cash.Kind.paid, 10_500)]
    for at, (kind, amount) in if each(true, false) { entries[..] } else { entries.reversed()[..] } {
      enter(admin, id, kind, amount)
      scenarios.wait(15s)
      expect tab.count(css(".row-link")) == 1 - at
    }

    tab.click("Unsettled")
    expect tab.texts(css(".ledger-left")) == ["₹0", "₹0"]
  })
}

test "a sari that's finished with no days recorded is due in full, less what was paid ahead"
    with test_tabs {
  play(() => {
    (admin, bina, wasim) = (stocked(), joined("bina"), weaver("wasim"))
    id = taken_sari(bina, wasim)
    enter(admin, id, :received, 15_000)
    tab = admin.open_tab("/ledger")
    expect tab.texts(css(".ledger-left"))[0] == "₹0 ₹4,650 paid ahead"

    finish(wasim, id)
    tab.reload()
    expect tab.texts(css("tbody td"))[7..] == ["₹700", "₹5,850 to collect", "₹20,850 to pay"]
    expect bina.open_tab("/orders").texts(css(".left")) == ["You owe ₹5,850"]
  })
}
