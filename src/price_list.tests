import test_tabs { css }
import server/scenarios { anonymous, becomes_true, wait }
import ../share/offer { Offer }
import ./helpers {
  edit_feature, feature_named, invited, joined, march, posted, retire, set_minimum, signed_in,
  stocked, take_as_shown, temple_sari, terms_of, weaver, withdraw_as_shown,
}
import ./main { play }
import ./orders

with scenarios

const stripes = FeatureDetails { name: "Stripes", motif: :stripes, materials: 300, days: 1 }

test "a new cooperative has no rates or features, and a visitor can't read them" {
  play(() => {
    expect joined("bina").send(Server.price_list.get()) == PriceList { rates: none, features: [] }
    expect anonymous().send(Server.price_list.get()) fails e and e.kind is :signed_out
  })
}

test "neither a buyer nor a weaver can change the price list" {
  play(() => {
    admin = stocked()
    (list, checks) = (admin.send(Server.price_list.get()), feature_named(admin, "Kattam checks"))
    low = Edit<Rates?>.of(list.rates, Rates { ..starter_list.rates, daily_minimum: 1 })
    for user in [joined("bina"), invited("wasim", :weaver).0] {
      replies = [
        user.post_call(Server.price_list.set_rates(low)),
        user.post_call(Server.price_list.add_feature(stripes)),
        user.post_call(
          Server.price_list.update_feature(checks.id, Edit.of(checks.details, stripes))
        ),
        user.post_call(Server.price_list.set_retired(checks.id, true)),
        user.post_call(Server.price_list.load_starter_list()),
      ]

      expect replies.all(reply => reply.status() == 403)
    }

    expect admin.send(Server.price_list.get()) == list
  })
}

test "the starter list loads once, and leaves a cooperative's own rates alone" {
  play(() => {
    admin = signed_in("admin")
    own = Rates { daily_minimum: 900, plain_materials: 4_000, plain_days: 5 }
    _ = admin.send(Server.price_list.set_rates(Edit<Rates?>.of(none, own)))
    admin.send(Server.price_list.load_starter_list())
    expect admin.send(Server.price_list.load_starter_list()) fails e
      and e.message == "The price list already has features."
    list = admin.send(Server.price_list.get())
    expect list.rates == own and list.features.size == 8
  })
}

test "the rates can't be cleared, or overwritten from a screen that's out of date" {
  play(() => {
    admin = stocked()
    seen = starter_list.rates
    expect admin.send(Server.price_list.set_rates(Edit<Rates?>.of(seen, none))) fails e
      and e.message == "Enter the rates."
    set_minimum(admin, 800)
    late = Edit<Rates?>.of(seen, Rates { ..seen, plain_days: 7 })
    expect admin.send(Server.price_list.set_rates(late)) fails e and e.code == "changed_elsewhere"
  })
}

test "two features can't share a name, however it's typed" {
  play(() => {
    admin = stocked()
    id = admin.send(Server.price_list.add_feature(stripes))
    taken = FeatureDetails { ..stripes, name: " kattam CHECKS" }
    expect admin.send(Server.price_list.add_feature(taken)) fails e
      and e.message == "Another feature already has that name."
    expect admin.send(Server.price_list.update_feature(id, Edit.of(stripes, taken))) fails _

    dearer = FeatureDetails { ..stripes, materials: 450 }
    _ = admin.send(Server.price_list.update_feature(id, Edit.of(stripes, dearer)))
    expect feature_named(admin, "Stripes").details == dearer
  })
}

test "a feature can't take another's name by spacing it differently" {
  play(() => {
    name = each("Kattam  checks", "Kattam\u{a0}checks", "Kattam\tchecks")
    expect stocked().send(Server.price_list.add_feature(FeatureDetails { ..stripes, name })) fails e
      and e.message == "Another feature already has that name."
  })
}

test "a feature keeps its name and drawing while an open offer has it, even a short or late one" {
  play(() => {
    (admin, bina) = (stocked(), joined("bina"))
    late = Offer { ..temple_sari(bina, 20_850), needed_by: march(1) }
    ids = [posted(bina, 15_000), bina.send(Server.orders.post(late))]
    take_as_shown(weaver("wasim"), posted(bina, 20_850))
    _ = bina.send(Server.orders.post(Offer { title: "Plain", price: 9_700 }))
    wait(24h)
    expect ids.map(id => terms_of(bina, id).status) == [:short, :lapsed]

    border = feature_named(admin, "Temple border")
    expect edit_feature(admin, "Temple border", it => {
      it.name = "Stripes"
      it.materials = 500
    }) fails e and e.message.starts_with("2 open offers have this feature")

    expect edit_feature(admin, "Temple border", it => { it.motif = :stripes }) fails e
      and e.message.starts_with("2 open offers have this feature")
    expect feature_named(admin, "Temple border") == border and border.details.materials == 400

    edit_feature(admin, "Temple border", it => { it.materials = 500 })
    edit_feature(admin, "Temple border", it => { it.days = 3 })
    edit_feature(admin, "Temple border", it => { it.description = "Spires." })
    retire(admin, "Temple border")
    edited = FeatureDetails { ..border.details, materials: 500, days: 3, description: "Spires." }
    expect feature_named(admin, "Temple border")
      == Feature { ..border, details: edited, is_retired: true }

    for id in ids {
      expect edit_feature(admin, "Temple border", it => { it.name = "Stripes" }) fails _
      withdraw_as_shown(bina, id)
    }

    edit_feature(admin, "Temple border", it => { it.name = "Stripes" })
    expect feature_named(admin, "Stripes").id == border.id
    for id in ids {
      expect terms_of(bina, id).quote.costing.lines[0].name == "Temple border"
    }
  })
}

// ## Through the page

test "a coordinator is told why a feature can't be renamed, and what to do" with test_tabs {
  play(() => {
    (admin, bina) = (stocked(), joined("bina"))
    _ = posted(bina, 20_850)
    office = admin.open_tab("/prices")
    office.click("Change Temple border")
    office.click("Edit")
    office.type("Name", "Stripes")
    office.click("Save")
    expect office.is_visible(
      "1 open offer has this feature, so its name and drawing can't change. You can retire it, and add a new one under another name."
    )
  })
}

test "a coordinator sets the first rates, and a weaver sees them arrive" with test_tabs {
  play(() => {
    (office, loom) =
      (signed_in("admin").open_tab("/"), invited("wasim", :weaver).0.open_tab("/prices"))
    expect loom.is_visible("The rates haven't been set yet, so nobody can post an offer.")
    expect not loom.is_visible("Set the rates")
      and not loom.is_visible("Start from an example list")

    office.click("Set the rates")
    office.type("Daily minimum (₹)", "650")
    office.type("Materials for a plain sari (₹)", "4800")
    office.type("Days to weave a plain sari", "0")
    office.click("Save")
    expect office.is_visible("Enter whole days, from 1 to 365.")
    office.type("Days to weave a plain sari", "5")
    office.click("Save")
    expect becomes_true(15s, () => loom.texts(css(".stats dd")) == ["₹650", "₹4,800", "5 days"])
  })
}

test "a coordinator adds a feature, corrects it and retires it" with test_tabs {
  play(() => {
    office = signed_in("admin").open_tab("/")
    office.click("Add a feature")
    office.type("Name", "Spires")
    office.type("Extra materials (₹)", "1250")
    office.type("Extra days", "2")
    office.type("How it's drawn", "Border: Temple spires")
    office.click("Add")
    expect office.texts(css("td")) == ["Spires", "Border", "₹1,250", "2", ""]

    office.click("Change Spires")
    office.click("Edit")
    office.type("Extra days", "3")
    office.click("Save")
    office.click("Change Spires")
    office.click("Retire")
    expect office.texts(css("td")) == ["Spires Retired", "Border", "₹1,250", "3", ""]
  })
}

test "a coordinator sees what a rise would do to the board before saving it" with test_tabs {
  play(() => {
    (admin, bina) = (stocked(), joined("bina"))
    for price in [21_000, 22_350, 30_000] { _ = posted(bina, price) }
    office = admin.open_tab("/prices")
    office.click("Set the rates")
    for (minimum, short_count) in [(710, 0), (800, 1), (801, 2)] {
      office.type("Daily minimum (₹)", "{minimum}")
      expect office.has_text(css("dialog .alert"), "{short_count} of the 3 offers")
    }
  })
}
