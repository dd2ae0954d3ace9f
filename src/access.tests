import calls { Seen }
import server/access_test { Customer }
import server/scenarios { Reply, TestClient, anonymous }
import server/two_worlds
import ../share/amounts { Price }
import ../share/catalog { Motif }
import ../share/colors { Color, Colors }
import ../share/offer { Offer }
import ./helpers {
  edit_feature, enter, invited, joined, posted, signed_in, stocked, take_as_shown, temple_sari,
  terms_of, void_entry, weaver, withdraw_as_shown,
}
import ./main { play }
import ./orders
import ./owing { Arrears }
import ./payday
import ./people
import ./price_list
import ./weaving

// This fails if a user can see or change what's another's, or use what's only for staff. It finds
// each export by itself. What the app is meant to share is listed here.
test "each route keeps users apart" with scenarios {
  set_time_limit(5m)
  access_test.run(play_stocked, set_up_users, [
    :shared("/_calls/account/join"),
    :shared("/_calls/reset/*"),
    :shared("/_calls/price_list/get"),
  ])
}

// The test above lets a `:shared` route send anything. This one plays a scene twice, changing only
// a secret, and fails if any route then sends an outsider something different.
test "only staff can tell what a member's email address is" with scenarios {
  set_time_limit(5m)
  two_worlds.run(play, worlds => {
    (admin, (bo, _)) = (signed_in("admin"), invited("bo"))
    _ = worlds.secretly_either(
      owner: admin,
      outsiders: [bo, anonymous()],
      () => admin.post_call(Server.people.invite("Ann", "ann@example.com", :buyer)),
      () => admin.post_call(Server.people.invite("Ann", "amy@example.com", :buyer)),
    )

    // The test can't tell by itself that the first has been tried, or find arguments for the other.
    nothing_owed = Seen.of(Arrears { weaver_id: "", payable: [], for_others: [] })
    for outsider in [bo, anonymous()] {
      expect outsider.post_call(Server.price_list.load_starter_list()).status() is 401 | 403
      expect outsider.post_call(Server.payday.pay(nothing_owed, 1, "")).status() is 401 | 403
    }
  })
}

test "nobody else can tell what a buyer and a weaver have agreed" with scenarios {
  set_time_limit(5m)
  two_worlds.run(play_stocked, worlds => {
    (bina, wasim) = (joined("bina"), invited("wasim", :weaver).0)
    _ = worlds.secretly_either(
      owner: bina,
      outsiders: [joined("charu"), invited("valli", :weaver).0, anonymous()],
      () => agree_on(21_000, bina, wasim),
      () => agree_on(29_000, bina, wasim),
    )
  })
}

test "another buyer can't tell that an offer has been posted" with scenarios {
  set_time_limit(5m)
  two_worlds.run(play_stocked, worlds => {
    (bina, charu) = (joined("bina"), invited("charu").0)
    offer = temple_sari(bina, 21_000)
    _ = worlds.secretly(
      owner: bina,
      outsiders: [charu, anonymous()],
      () => bina.post_call(Server.orders.post(offer)),
    )

    _ = charu.send(Server.orders.post(offer))  // Its id mustn't count the offers before it.
  })
}

test "a weaver can't tell whether an offer that left the board was taken or withdrawn"
    with scenarios {
  set_time_limit(5m)
  two_worlds.run(play_stocked, worlds => {
    (bina, wasim, valli) = (joined("bina"), weaver("wasim"), weaver("valli"))
    seen = Seen.of(terms_of(valli, posted(bina, 21_000)))
    _ = worlds.secretly_either(
      owner: bina,
      outsiders: [valli],
      () => wasim.post_call(Server.weaving.take_on(seen)),
      () => bina.post_call(Server.orders.withdraw(seen)),
    )

    expect valli.send(Server.weaving.take_on(seen)) fails e and e.kind is :not_found
  })
}

fn agree_on(price: Price, buyer: TestClient, taker: TestClient) -> Reply {
  seen = terms_of(buyer, posted(buyer, price))
  taker.post_call(Server.weaving.take_on(Seen.of(seen)))
}

fn play_stocked(scene: fn()) {
  play(() => {
    _ = stocked()
    scene()
  })
}

const only_for_coordinators = """
  /_calls/cashier/* /_calls/ledger/* /_calls/office/* /_calls/payday/* /_calls/people/*
  /_calls/price_list/* except /_calls/price_list/get
  """

// This is called for each of two users, on one server. If the test can't make an export work, it
// prints a line to add here, and a release waits for that.
fn set_up_users(name: Str) -> Customer {
  (user, signed_out, admin) = (joined(name), joined("old-{name}"), signed_in("admin"))
  expect signed_out.post("/_calls/sign_out", "").status() == 204
  ((clerk, _), (leaver, leaver_id)) =
    (invited("clerk-{name}", :coordinator), invited("left-{name}", :coordinator))
  own_weaver = weaver("weaver-{name}")

  // The test would reach the limit on open offers before it had posted every color itself.
  for color in Color.all {
    offer = Offer {
      title: "{name}'s dyed sari",
      price: 9_700,
      colors: Colors { body: color, accent: color },
    }

    withdraw_as_shown(user, user.send(Server.orders.post(offer)))
  }

  _ = posted(user, 21_000, "{name}'s sari")
  taken = posted(user, 22_000, "{name}'s second sari")
  take_as_shown(own_weaver, taken)
  enter(clerk, taken, :received, 5_000, "{name}'s receipt")
  enter(clerk, taken, :paid, 5_000, "{name}'s payment")
  void_entry(clerk, taken, :weaver, 0)

  // The test's own offers would keep it from giving a feature every drawing.
  for motif in Motif.all {
    edit_feature(admin, "Zari buttas", it => { it.motif = motif })
  }

  Customer {
    people: [user],
    staff: [copy admin, clerk, copy own_weaver],  // They may see what buyers have posted.
    staff_only: [only_for_coordinators, "/_calls/weaving/*"],
    refused: [(signed_out, "/_calls/account/me"), (own_weaver, only_for_coordinators)],
    leavers: [(leaver, admin.new_call(Server.people.set_disabled(leaver_id, true)))],
  }
}
