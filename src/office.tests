import test_tabs { css }
import server/scenarios { TestClient }
import ./account { joined }
import ./cards { in_cards }
import ./loom { finish, record_days }
import ./main { play }
import ./orders { posted, terms_of }
import ./people { invited }
import ./price_list { stocked }
import ./weaving { take_as_shown, weaver }

with scenarios

pub fn cancel_as_shown(user: TestClient, id: Str) {
  user.send(Server.office.cancel(Seen.of(terms_of(user, id)), "The loom broke."))
}

test "only a coordinator cancels, and the terms stay with no second weaver" {
  play(() => {
    (admin, bina, wasim, valli) = (stocked(), joined("bina"), weaver("wasim"), weaver("valli"))
    id = posted(bina, 21_000)
    offered = terms_of(valli, id)
    take_as_shown(wasim, id)
    for user in [copy bina, copy wasim] {
      expect cancel_as_shown(user, id) fails e and e.kind is :forbidden
    }

    cancel_as_shown(admin, id)
    expect terms_of(wasim, id) == Terms { ..offered, status: :canceled }
    expect valli.send(Server.weaving.take_on(Seen.of(offered))) fails e and e.kind is :not_found
    expect record_days(wasim, id, 1) fails e and e.message == "This commission has been canceled."
  })
}

test "a cancellation is refused if the offer was taken meanwhile, or the sari is finished" {
  play(() => {
    (admin, bina, wasim) = (stocked(), joined("bina"), weaver("wasim"))
    seen = terms_of(admin, posted(bina, 21_000))
    take_as_shown(wasim, seen.id)
    expect admin.send(Server.office.cancel(Seen.of(seen), "It's spam.")) fails e
      and e.code == "changed_elsewhere"
    finish(wasim, seen.id)
    expect cancel_as_shown(admin, seen.id) fails e and e.message == "This sari has been finished."
  })
}

test "disabling a buyer takes their offers off the board, and leaves work in hand alone" {
  play(() => {
    (admin, (bina, bina_id), wasim) = (stocked(), invited("bina"), weaver("wasim"))
    (open, taken, others) = (posted(bina, 21_000), posted(bina, 21_000), posted(admin, 21_000))
    take_as_shown(wasim, taken)
    admin.send(Server.people.set_disabled(bina_id, true))
    expect [open, taken, others].map(id => terms_of(admin, id).status)
      == [:canceled, :weaving, :fair]
  })
}

test "a coordinator has to give a reason, which the weaver then sees" with test_tabs {
  play(() => {
    (admin, bina, wasim) = (stocked(), joined("bina"), weaver("wasim"))
    id = posted(bina, 21_000)
    take_as_shown(wasim, id)
    record_days(wasim, id, 4)
    office = admin.open_tab("/commissions/{id}")
    office.click("Cancel this commission")
    office.type("Why?", " ")
    office.click("Cancel it")
    expect office.is_visible("Give a reason, in up to 300 characters.")
    office.type("Why?", "The loom broke.")
    office.click("Cancel it")
    expect office.count(css("dialog")) == 0 and office.texts(css(".badge")) == ["Canceled"]

    loom = wasim.open_tab("/loom")
    expect loom.texts(css(".stats dd")) == ["0 days", "₹0", "₹0"]
    expect in_cards(loom, "Canceled", "h3") == ["Wedding sari"]
    loom.click("Wedding sari")
    expect loom.is_visible("The cooperative canceled this: The loom broke.")
    expect loom.is_visible("4 of 15 days woven")
  })
}

test "a reason with a long link in it fits on a phone" with test_tabs {
  play(() => {
    (admin, bina) = (stocked(), joined("bina"))
    id = posted(bina, 21_000)
    reason = "See https://example.com/notices/1AbCdEfGhIjKlMnOpQrStUvWxYz0123456789AbCdEfGhIjKl"
    admin.send(Server.office.cancel(Seen.of(terms_of(admin, id)), reason))
    tab = bina.open_tab("/commissions/{id}")
    tab.resize(390, 800)
    expect not tab.overflows_horizontally(css("html"))
  })
}
