import test_tabs { css }
import server/scenarios
import ../share/offer { Offer }
import ./account { joined }
import ./loom { finish, record_days }
import ./main { play }
import ./office { cancel_as_shown }
import ./orders { posted }
import ./people { invited }
import ./price_list { set_minimum, stocked }
import ./weaving { take_as_shown, weaver }

with scenarios

test "the ledger is only for coordinators" {
  play(() => {
    for user in [joined("bina"), weaver("wasim")] {
      expect user.send(Server.ledger.entries()) fails e and e.kind is :forbidden
    }
  })
}

test "the ledger adds up what was agreed, without open or canceled work" with test_tabs {
  play(() => {
    (admin, bina, wasim, valli) = (stocked(), joined("bina"), weaver("wasim"), weaver("valli"))
    tab = admin.open_tab("/ledger")
    expect tab.texts(css(".stats dd")) == ["₹0", "₹0", "₹0", "–"]

    (done, dropped, _) = (posted(bina, 21_000), posted(bina, 40_000), posted(bina, 99_000))
    plain = bina.send(Server.orders.post(Offer { title: "Plain", price: 12_000 }))
    for id in [done, dropped] { take_as_shown(wasim, id) }
    take_as_shown(valli, plain)
    record_days(valli, plain, 2)
    finish(wasim, done)
    cancel_as_shown(admin, dropped)
    set_minimum(admin, 5_000)

    tab.reload()
    expect tab.count(css("tbody .row-link")) == 3
    expect tab.texts(css(".stats dd")) == ["₹33,000", "₹15,850", "₹17,150", "₹816"]

    tab.type(css("input[type=search]"), "valli")
    scenarios.wait(1s)
    expect tab.texts(css(".stats dd")) == ["₹12,000", "₹5,500", "₹6,500", "₹1,083"]
    expect tab.texts(css("tbody td"))[1..]
      == ["valli", "On the loom", "Mar 1, 2027", "₹12,000", "₹6,500", "2 of 6", "₹1,083"]
  })
}

test "filtering by a weaver leaves out another who has the same name" with test_tabs {
  play(() => {
    (admin, bina) = (stocked(), joined("bina"))
    take_as_shown(invited("elder", :weaver, shown_as: "Lakshmi").0, posted(bina, 21_000))
    take_as_shown(invited("younger", :weaver, shown_as: "Lakshmi").0, posted(bina, 30_000))

    tab = admin.open_tab("/ledger")
    tab.click("Filter by Weaver")
    tab.click("Lakshmi (elder@example.com)")
    expect tab.texts(css(".stats dd")) == ["₹21,000", "₹10,350", "₹10,650", "₹710"]
  })
}

// The last of these copies what the ledger might show for someone else.
const confusing_names: List<Text> = [
  "Meena Devi",
  "meena devi",
  " Meena  Devi",
  "Meena\u{a0}Devi",
  "Meena Devi (w0@example.com)",
]

test "two people never read the same in the ledger, and one person always does" with test_tabs {
  second = confusing_names[each(0..confusing_names.size)]
  third = each("Valli", "Meena Devi")
  play(() => {
    admin = stocked()
    for i, name in ["Meena Devi", second, third] {
      buyer = invited("b{i}", shown_as: name).0
      taker = invited("w{i}", :weaver, shown_as: name).0
      for _ in 0..2 { take_as_shown(taker, posted(buyer, 21_000, "Order of {i}")) }
    }

    tab = admin.open_tab("/ledger")
    titles = tab.texts(css("tbody .row-link"))
    for shown in [tab.texts(css("tbody small")), tab.texts(css("tbody td:nth-child(2)"))] {
      expect shown.size == 6
      for a in 0..6 {
        for b in 0..6 {
          expect (as_read(shown[a]) == as_read(shown[b])) == (titles[a] == titles[b])
        }
      }
    }
  })
}

fn as_read(name: Str) -> Text { name.lower_ascii().replace("\u{a0}", "").replace(" ", "") }
