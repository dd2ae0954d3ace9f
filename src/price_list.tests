import server/scenarios { TestClient, anonymous }
import ./account { joined, signed_in }
import ./main { play }
import ./people { invited }
import ../share/amounts

with scenarios

// Loads the starter list, and returns the admin who did.
pub fn stocked() -> TestClient {
  admin = signed_in("admin")
  admin.send(Server.price_list.load_starter_list())
  admin
}

pub fn feature_named(user: TestClient, name: Str) -> Feature {
  features = user.send(Server.price_list.get()).features
  copy (features.first_where(it => it.details.name == name) else panic("it isn't listed"))
}

pub fn set_minimum(coordinator: TestClient, daily_minimum: amounts.Wage) {
  rates = coordinator.send(Server.price_list.get()).rates else panic("no rates are set")
  change = Edit<Rates?>.of(rates, Rates { ..rates, daily_minimum })
  _ = coordinator.send(Server.price_list.set_rates(change))
}

const stripes = FeatureDetails { name: "Stripes", motif: :stripes, materials: 300, days: 1 }

test "a new cooperative has no rates or features, and a visitor can't read them" {
  play(() => {
    expect joined("bina").send(Server.price_list.get()) == PriceList { rates: none, features: [] }
    expect anonymous().send(Server.price_list.get()) fails e and e.kind is :signed_out
  })
}

test "neither a buyer nor a weaver can change the price list" {
  play(() => {
    admin = stocked()
    (list, checks) = (admin.send(Server.price_list.get()), feature_named(admin, "Kattam checks"))
    low = Edit<Rates?>.of(list.rates, Rates { ..starter_list.rates, daily_minimum: 1 })
    for user in [joined("bina"), invited("wasim", :weaver).0] {
      replies = [
        user.post_call(Server.price_list.set_rates(low)),
        user.post_call(Server.price_list.add_feature(stripes)),
        user.post_call(
          Server.price_list.update_feature(checks.id, Edit.of(checks.details, stripes))
        ),
        user.post_call(Server.price_list.set_retired(checks.id, true)),
        user.post_call(Server.price_list.load_starter_list()),
      ]

      expect replies.all(reply => reply.status() == 403)
    }

    expect admin.send(Server.price_list.get()) == list
  })
}

test "the starter list loads once, and leaves a cooperative's own rates alone" {
  play(() => {
    admin = signed_in("admin")
    own = Rates { daily_minimum: 900, plain_materials: 4_000, plain_days: 5 }
    _ = admin.send(Server.price_list.set_rates(Edit<Rates?>.of(none, own)))
    admin.send(Server.price_list.load_starter_list())
    expect admin.send(Server.price_list.load_starter_list()) fails e
      and e.message == "The price list already has features."
    list = admin.send(Server.price_list.get())
    expect list.rates == own and list.features.size == 8
  })
}

test "the rates can't be cleared, or overwritten from a screen that's out of date" {
  play(() => {
    admin = stocked()
    seen = starter_list.rates
    expect admin.send(Server.price_list.set_rates(Edit<Rates?>.of(seen, none))) fails e
      and e.message == "Enter the rates."
    set_minimum(admin, 800)
    late = Edit<Rates?>.of(seen, Rates { ..seen, plain_days: 7 })
    expect admin.send(Server.price_list.set_rates(late)) fails e and e.code == "changed_elsewhere"
  })
}

test "two features can't share a name, however it's typed" {
  play(() => {
    admin = stocked()
    id = admin.send(Server.price_list.add_feature(stripes))
    taken = FeatureDetails { ..stripes, name: " kattam CHECKS" }
    expect admin.send(Server.price_list.add_feature(taken)) fails e
      and e.message == "Another feature already has that name."
    expect admin.send(Server.price_list.update_feature(id, Edit.of(stripes, taken))) fails _

    dearer = FeatureDetails { ..stripes, materials: 450 }
    _ = admin.send(Server.price_list.update_feature(id, Edit.of(stripes, dearer)))
    expect feature_named(admin, "Stripes").details == dearer
  })
}
