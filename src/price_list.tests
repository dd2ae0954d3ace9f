import test_tabs { css }
import server/scenarios { TestClient, anonymous, becomes_true }
import ./account { joined, signed_in }
import ./main { play }
import ./orders { posted }
import ./people { invited }
import ../share/amounts

with scenarios

// Loads the starter list, and returns the admin who did.
pub fn stocked() -> TestClient {
  admin = signed_in("admin")
  admin.send(Server.price_list.load_starter_list())
  admin
}

pub fn feature_named(user: TestClient, name: Str) -> Feature {
  features = user.send(Server.price_list.get()).features
  copy (features.first_where(it => it.details.name == name) else panic("it isn't listed"))
}

pub fn set_minimum(coordinator: TestClient, daily_minimum: amounts.Wage) {
  rates = coordinator.send(Server.price_list.get()).rates else panic("no rates are set")
  change = Edit<Rates?>.of(rates, Rates { ..rates, daily_minimum })
  _ = coordinator.send(Server.price_list.set_rates(change))
}

const stripes = FeatureDetails { name: "Stripes", motif: :stripes, materials: 300, days: 1 }

test "a new cooperative has no rates or features, and a visitor can't read them" {
  play(() => {
    expect joined("bina").send(Server.price_list.get()) == PriceList { rates: none, features: [] }
    expect anonymous().send(Server.price_list.get()) fails e and e.kind is :signed_out
  })
}

test "neither a buyer nor a weaver can change the price list" {
  play(() => {
    admin = stocked()
    (list, checks) = (admin.send(Server.price_list.get()), feature_named(admin, "Kattam checks"))
    low = Edit<Rates?>.of(list.rates, Rates { ..starter_list.rates, daily_minimum: 1 })
    for user in [joined("bina"), invited("wasim", :weaver).0] {
      replies = [
        user.post_call(Server.price_list.set_rates(low)),
        user.post_call(Server.price_list.add_feature(stripes)),
        user.post_call(
          Server.price_list.update_feature(checks.id, Edit.of(checks.details, stripes))
        ),
        user.post_call(Server.price_list.set_retired(checks.id, true)),
        user.post_call(Server.price_list.load_starter_list()),
      ]

      expect replies.all(reply => reply.status() == 403)
    }

    expect admin.send(Server.price_list.get()) == list
  })
}

test "the starter list loads once, and leaves a cooperative's own rates alone" {
  play(() => {
    admin = signed_in("admin")
    own = Rates { daily_minimum: 900, plain_materials: 4_000, plain_days: 5 }
    _ = admin.send(Server.price_list.set_rates(Edit<Rates?>.of(none, own)))
    admin.send(Server.price_list.load_starter_list())
    expect admin.send(Server.price_list.load_starter_list()) fails e
      and e.message == "The price list already has features."
    list = admin.send(Server.price_list.get())
    expect list.rates == own and list.features.size == 8
  })
}

test "the rates can't be cleared, or overwritten from a screen that's out of date" {
  play(() => {
    admin = stocked()
    seen = starter_list.rates
    expect admin.send(Server.price_list.set_rates(Edit<Rates?>.of(seen, none))) fails e
      and e.message == "Enter the rates."
    set_minimum(admin, 800)
    late = Edit<Rates?>.of(seen, Rates { ..seen, plain_days: 7 })
    expect admin.send(Server.price_list.set_rates(late)) fails e and e.code == "changed_elsewhere"
  })
}

test "two features can't share a name, however it's typed" {
  play(() => {
    admin = stocked()
    id = admin.send(Server.price_list.add_feature(stripes))
    taken = FeatureDetails { ..stripes, name: " kattam CHECKS" }
    expect admin.send(Server.price_list.add_feature(taken)) fails e
      and e.message == "Another feature already has that name."
    expect admin.send(Server.price_list.update_feature(id, Edit.of(stripes, taken))) fails _

    dearer = FeatureDetails { ..stripes, materials: 450 }
    _ = admin.send(Server.price_list.update_feature(id, Edit.of(stripes, dearer)))
    expect feature_named(admin, "Stripes").details == dearer
  })
}

test "a feature can't take another's name by spacing it differently" {
  play(() => {
    name = each("Kattam  checks", "Kattam\u{a0}checks", "Kattam\tchecks")
    expect stocked().send(Server.price_list.add_feature(FeatureDetails { ..stripes, name })) fails e
      and e.message == "Another feature already has that name."
  })
}

// ## Through the page

test "a coordinator sets the first rates, and a weaver sees them arrive" with test_tabs {
  play(() => {
    (office, loom) =
      (signed_in("admin").open_tab("/"), invited("wasim", :weaver).0.open_tab("/prices"))
    expect loom.is_visible("The rates haven't been set yet, so nobody can post an offer.")
    expect not loom.is_visible("Set the rates")
      and not loom.is_visible("Start from an example list")

    office.click("Set the rates")
    office.type("Daily minimum (₹)", "650")
    office.type("Materials for a plain sari (₹)", "4800")
    office.type("Days to weave a plain sari", "0")
    office.click("Save")
    expect office.is_visible("Enter whole days, from 1 to 365.")
    office.type("Days to weave a plain sari", "5")
    office.click("Save")
    expect becomes_true(15s, () => loom.texts(css(".stats dd")) == ["₹650", "₹4,800", "5 days"])
  })
}

test "a coordinator adds a feature, corrects it and retires it" with test_tabs {
  play(() => {
    office = signed_in("admin").open_tab("/")
    office.click("Add a feature")
    office.type("Name", "Spires")
    office.type("Extra materials (₹)", "1250")
    office.type("Extra days", "2")
    office.type("How it's drawn", "Border: Temple spires")
    office.click("Add")
    expect office.texts(css("td")) == ["Spires", "Border", "₹1,250", "2", ""]

    office.click("Change Spires")
    office.click("Edit")
    office.type("Extra days", "3")
    office.click("Save")
    office.click("Change Spires")
    office.click("Retire")
    expect office.texts(css("td")) == ["Spires Retired", "Border", "₹1,250", "3", ""]
  })
}

test "a coordinator sees what a rise would do to the board before saving it" with test_tabs {
  play(() => {
    (admin, bina) = (stocked(), joined("bina"))
    for price in [21_000, 22_350, 30_000] { _ = posted(bina, price) }
    office = admin.open_tab("/prices")
    office.click("Set the rates")
    for (minimum, short_count) in [(710, 0), (800, 1), (801, 2)] {
      office.type("Daily minimum (₹)", "{minimum}")
      expect office.has_text(css("dialog .alert"), "{short_count} of the 3 offers")
    }
  })
}
