// What has to be true of every screen.
import test_tabs { BrowserTab, css }
import server/scenarios { TestClient, stored_rows, wait }
import ../share/catalog { FeatureDetails }
import ../share/offer { Offer }
import ./cashier
import ./helpers {
  as_shown, enter, filter_by, finish, invited, joined, posted, record_days, signed_in, stocked,
  take_as_shown, taken_sari,
}
import ./main { play }
import ./office
import ./orders
import ./people
import ./price_list
import ./roles { Role }

with scenarios, test_tabs

test "no link leads to a refusal, whatever a weaver's role has become" {
  set_time_limit(2m)
  (role, has_work_in_hand) = (Role.all[each(0..Role.all.size)], each(true, false))
  play(() => {
    (admin, bina, (wasim, wasim_id)) = (stocked(), joined("bina"), invited("wasim", :weaver))
    taken = posted(bina, 21_000, "Taken")
    _ = (posted(bina, 15_000, "Short"), posted(wasim, 21_000, "His own"))
    take_as_shown(wasim, taken)
    if not has_work_in_hand { finish(wasim, taken) }
    admin.send(Server.people.set_role(wasim_id, role))

    tab = wasim.open_tab("/")
    var found: List<Text> = [tab.address()], visited = Set<Text>()
    while found.pop() is some(address) {
      if visited.has(address) { continue }
      visited.add(address)
      tab.visit(address)
      expect tab.texts(css(".dead-end h1")) == []
      found.append(links_on(tab))
    }

    expect visited.has("/loom") and visited.has("/commissions/{taken}")
  })
}

fn links_on(tab: BrowserTab) -> List<Text> {
  tab.texts(css("a[href]")).filter_map(text => tab.attribute(css("a[href]", text: text), "href"))
}

// This finds the buttons by itself, so it covers a dialog that's added to one of these screens.
test "a second Enter on a button that opens a dialog saves nothing" {
  set_time_limit(3m)
  (person, screen) = each(
    ("bina", "open"),
    ("wasim", "open"),
    ("wasim", "taken"),
    ("admin", "open"),
    ("admin", "taken"),
    ("admin", "/ledger"),
    ("admin", "/prices"),
    ("admin", "/people"),
  )

  play(() => {
    (admin, bina, wasim) = (stocked(), joined("bina"), invited("wasim", :weaver).0)
    (open, taken) = (posted(bina, 21_000), taken_sari(bina, wasim))
    enter(admin, taken, :received, 5_000)
    address = match screen {
      "open" => Text("/commissions/{open}")
      "taken" => "/commissions/{taken}"
      else => screen
    }

    tab = signed_in(person).open_tab(address)
    show_every_button(tab, address)
    var dialogs = 0
    for label in tab.texts(css("main button")) {
      button = css("main button", text: label)
      if tab.count(button) != 1 or tab.is_disabled(button) { continue }
      tab.press_in(button, "enter")
      if tab.count(css("dialog")) > 0 {
        dialogs += 1
        before = saved_rows()
        wait(200ms)
        tab.press("enter")
        expect saved_rows() == before
      }

      show_every_button(tab, address)
    }

    expect dialogs > 0
  })
}

fn show_every_button(tab: BrowserTab, address: Str) {
  tab.visit(address)
  if address == "/ledger" { filter_by(tab, "Weaver", "wasim") }
}

fn saved_rows() -> List<Text> {
  ["commissions", "books", "features", "names"].flat_map(it => stored_rows(it)).map(it => it.value)
}

test "the longest text that anyone can enter fits on a phone, even with no spaces" {
  set_time_limit(2m)
  play(() => {
    (admin, name) = (stocked(), "W".repeat(100))
    bina = invited("bina", shown_as: name).0
    wasim = invited("wasim", :weaver, shown_as: name).0
    feature_id = admin.send(Server.price_list.add_feature(FeatureDetails {
      name: "W".repeat(60),
      description: "W".repeat(160),
      motif: :stripes,
      materials: 1_000_000,
      days: 365,
    }))

    offer = Offer {
      title: "W".repeat(80),
      feature_ids: [feature_id],
      price: 1_000_000_000,
      note: "W".repeat(500),
    }

    short = bina.send(Server.orders.post(Offer { ..offer, price: 20_000 }))
    (taken, canceled) = (bina.send(Server.orders.post(offer)), bina.send(Server.orders.post(offer)))
    for id in [copy taken, copy canceled] { take_as_shown(wasim, id) }
    enter(admin, canceled, :received, 1_000_000_000, "W".repeat(80))
    admin.send(Server.office.cancel(as_shown(admin, canceled), "W".repeat(300), none))
    enter(admin, canceled, :refunded, 1, "W".repeat(80))
    refund = admin.send(Server.orders.one(canceled)).buyer_side?.entries.last() else never
    admin.send(Server.cashier.void(as_shown(admin, canceled), refund.id, "W".repeat(300)))

    admin.send(Server.price_list.set_retired(feature_id, true))
    record_days(wasim, taken, 99_999)

    var too_wide = List<Text>()
    visits: List<(TestClient, Text, List<Text>)> = [
      (copy bina, "/design", []),
      (copy bina, "/design/from/{canceled}", []),
      (copy bina, "/orders", []),
      (copy bina, "/commissions/{short}", []),
      (copy bina, "/commissions/{canceled}", []),
      (copy wasim, "/board", []),
      (copy wasim, "/loom", []),
      (copy admin, "/prices", []),
      (copy admin, "/ledger", ["Filter by Weaver"]),
      (
        copy admin,
        "/ledger",
        ["Filter by Weaver", "{name} (wasim@example.com)", "Pay this weaver"],
      ),
      (copy admin, "/people", ["Change bina@example.com", "Disable"]),
      (copy admin, "/commissions/{taken}", ["Cancel this commission"]),
      (copy admin, "/commissions/{canceled}", [css(".entries button")]),
    ]

    for (user, address, presses) in visits {
      tab = user.open_tab(address)
      tab.resize(390, 800)
      for label in presses { tab.click(label) }
      if tab.overflows_horizontally(css("html, dialog")) { too_wide.push(address) }
      tab.close()
    }

    expect too_wide == []
  })
}

test "on a laptop, the ledger's last column can be read without scrolling sideways" {
  play(() => {
    (admin, wasim) = (stocked(), invited("wasim", :weaver).0)
    id = taken_sari(joined("bina"), wasim, days_woven: 20)
    enter(admin, id, :received, 15_000)
    tab = admin.open_tab("/ledger")
    (last, totals) = (tab.bounding_boxes(css(".ledger-left"))[1], tab.bounding_box(css(".owing")))
    expect last.x + last.width <= totals.x + totals.width
  })
}
