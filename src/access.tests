import calls { Seen }
import server/access_test { Customer }
import server/scenarios { Reply, TestClient, anonymous }
import server/two_worlds
import ../share/amounts { Price }
import ./account { joined, signed_in }
import ./main { play }
import ./orders { posted, terms_of }
import ./people { invited }
import ./price_list { stocked }
import ./weaving { take_as_shown }

// This fails if a user can see or change what's another's, or use what's only for staff. It finds
// each export by itself. What the app is meant to share is listed here.
test "each route keeps users apart" with scenarios {
  set_time_limit(5m)
  access_test.run(play_stocked, set_up_users, [
    :shared("/_calls/account/join"),
    :shared("/_calls/reset/*"),
    :shared("/_calls/price_list/get"),
  ])
}

// The test above lets a `:shared` route send anything. This one plays a scene twice, changing only
// a secret, and fails if any route then sends an outsider something different.
test "only staff can tell what a member's email address is" with scenarios {
  set_time_limit(5m)
  two_worlds.run(play, worlds => {
    (admin, (bo, _)) = (signed_in("admin"), invited("bo"))
    _ = worlds.secretly_either(
      owner: admin,
      outsiders: [bo, anonymous()],
      () => admin.post_call(Server.people.invite("Ann", "ann@example.com", :buyer)),
      () => admin.post_call(Server.people.invite("Ann", "amy@example.com", :buyer)),
    )
  })
}

test "nobody else can tell what a buyer and a weaver have agreed" with scenarios {
  set_time_limit(5m)
  two_worlds.run(play_stocked, worlds => {
    (bina, wasim) = (joined("bina"), invited("wasim", :weaver).0)
    _ = worlds.secretly_either(
      owner: bina,
      outsiders: [joined("charu"), invited("valli", :weaver).0, anonymous()],
      () => agree_on(21_000, bina, wasim),
      () => agree_on(29_000, bina, wasim),
    )
  })
}

fn agree_on(price: Price, buyer: TestClient, weaver: TestClient) -> Reply {
  seen = terms_of(buyer, posted(buyer, price))
  weaver.post_call(Server.weaving.take_on(Seen.of(seen)))
}

fn play_stocked(scene: fn()) {
  play(() => {
    _ = stocked()
    scene()
  })
}

const only_for_coordinators = """
  /_calls/ledger/* /_calls/office/* /_calls/people/* /_calls/price_list/*
  except /_calls/price_list/get
  """

// This is called for each of two users, on one server. If the test can't make an export work, it
// prints a line to add here, and a release waits for that.
fn set_up_users(name: Str) -> Customer {
  (user, signed_out, admin) = (joined(name), joined("old-{name}"), signed_in("admin"))
  expect signed_out.post("/_calls/sign_out", "").status() == 204
  ((clerk, _), (leaver, leaver_id)) =
    (invited("clerk-{name}", :coordinator), invited("left-{name}", :coordinator))
  (weaver, _) = invited("weaver-{name}", :weaver)
  _ = posted(user, 21_000, "{name}'s sari")
  take_as_shown(weaver, posted(user, 22_000, "{name}'s second sari"))
  Customer {
    people: [user],
    staff: [copy admin, clerk, copy weaver],  // They may see what buyers have posted.
    staff_only: [only_for_coordinators, "/_calls/weaving/*"],
    refused: [(signed_out, "/_calls/account/me"), (weaver, only_for_coordinators)],
    leavers: [(leaver, admin.new_call(Server.people.set_disabled(leaver_id, true)))],
  }
}
