import test_tabs { css }
import server/scenarios { wait }
import ../share/shown { Terms }
import ./helpers {
  as_shown, cancel_as_shown, finish, in_cards, invited, joined, posted, record_days, stocked,
  take_as_shown, terms_of, weaver,
}
import ./main { play }
import ./people
import ./weaving

with scenarios

const cooperative_bears = "The cooperative, with nothing due from the buyer"

test "only a coordinator cancels, and the terms stay with no second weaver" {
  play(() => {
    (admin, bina, wasim, valli) = (stocked(), joined("bina"), weaver("wasim"), weaver("valli"))
    id = posted(bina, 21_000)
    offered = terms_of(valli, id)
    take_as_shown(wasim, id)
    for user in [copy bina, copy wasim] {
      expect cancel_as_shown(user, id) fails e and e.kind is :forbidden
    }

    cancel_as_shown(admin, id)
    expect terms_of(wasim, id) == Terms { ..offered, status: :canceled }
    expect valli.send(Server.weaving.take_on(Seen.of(offered))) fails e and e.kind is :not_found
    expect record_days(wasim, id, 1) fails e and e.message == "This commission has been canceled."
  })
}

test "a cancellation is refused if the offer was taken meanwhile, or the sari is finished" {
  play(() => {
    (admin, bina, wasim) = (stocked(), joined("bina"), weaver("wasim"))
    id = posted(bina, 21_000)
    seen = as_shown(admin, id)
    take_as_shown(wasim, id)
    expect admin.send(Server.office.cancel(seen, "It's spam.", none)) fails e
      and e.code == "changed_elsewhere"
    finish(wasim, id)
    expect cancel_as_shown(admin, id) fails e and e.message == "This sari has been finished."
  })
}

test "disabling a buyer takes their offers off the board, and leaves work in hand alone" {
  play(() => {
    (admin, (bina, bina_id), wasim) = (stocked(), invited("bina"), weaver("wasim"))
    (open, taken, others) = (posted(bina, 21_000), posted(bina, 21_000), posted(admin, 21_000))
    take_as_shown(wasim, taken)
    admin.send(Server.people.set_disabled(bina_id, true))
    expect [open, taken, others].map(id => terms_of(admin, id).status)
      == [:canceled, :weaving, :fair]
  })
}

test "a coordinator has to give a reason, which the weaver then sees" with test_tabs {
  play(() => {
    (admin, bina, wasim) = (stocked(), joined("bina"), weaver("wasim"))
    id = posted(bina, 21_000)
    take_as_shown(wasim, id)
    record_days(wasim, id, 4)
    office = admin.open_tab("/commissions/{id}")
    office.click("Cancel this commission")
    office.type("Why?", " ")
    office.click("Cancel it")
    expect office.is_visible("Give a reason, in up to 300 characters.")
    office.type("Why?", "The loom broke.")
    office.click("Cancel it")
    expect office.is_visible("Choose who bears these amounts.")
    office.click(cooperative_bears)
    office.click("Cancel it")
    expect office.count(css("dialog")) == 0 and office.texts(css(".badge")) == ["Canceled"]

    loom = wasim.open_tab("/loom")
    expect loom.texts(css(".stats dd")) == ["0 days", "₹0", "₹0", "₹13,190", "₹0"]
    expect in_cards(loom, "Canceled", "h3") == ["Temple sari"]
    loom.click("Temple sari")
    expect loom.is_visible("The cooperative canceled this: The loom broke.")
    expect loom.is_visible("4 of 15 days woven")
  })
}

test "a reason with a long link in it fits on a phone" with test_tabs {
  play(() => {
    (admin, bina) = (stocked(), joined("bina"))
    id = posted(bina, 21_000)
    reason = "See https://example.com/notices/1AbCdEfGhIjKlMnOpQrStUvWxYz0123456789AbCdEfGhIjKl"
    admin.send(Server.office.cancel(as_shown(admin, id), reason, none))
    tab = bina.open_tab("/commissions/{id}")
    tab.resize(390, 800)
    expect not tab.overflows_horizontally(css("html"))
  })
}

test "nobody is asked who bears a sari with no days recorded" with test_tabs {
  play(() => {
    (admin, bina) = (stocked(), joined("bina"))
    id = posted(bina, 20_850)
    take_as_shown(weaver("wasim"), id)
    tab = admin.open_tab("/commissions/{id}")
    tab.click("Cancel this commission")
    expect tab.count(css("dialog input")) == 1
      and tab.has_text(css("dialog"), "nothing will be due")
    tab.type("Why?", "The loom broke.")
    tab.click("Cancel it")
    expect terms_of(bina, id).status is :canceled
  })
}

test "a coordinator who cancels their own order bears it" with test_tabs {
  play(() => {
    (admin, wasim) = (stocked(), weaver("wasim"))
    id = posted(admin, 25_000)
    take_as_shown(wasim, id)
    record_days(wasim, id, 7)
    expect cancel_as_shown(admin, id, :cooperative) fails e and e.kind is :forbidden

    tab = admin.open_tab("/commissions/{id}")
    tab.click("Cancel this commission")
    expect tab.is_visible("It's your own order, so you bear this. ₹17,186 will be due from you.")
    expect tab.count(css("dialog input")) == 1
    tab.type("Why?", "I no longer need it.")
    tab.click("Cancel it")
    expect terms_of(admin, id).status is :canceled
  })
}

test "an eighth day stops a canceling at seven, until the new amounts have been shown"
    with test_tabs {
  is_drawn = each(true, false)
  play(() => {
    (admin, bina, wasim) = (stocked(), joined("bina"), weaver("wasim"))
    id = posted(bina, 20_850)
    take_as_shown(wasim, id)
    record_days(wasim, id, 7)
    tab = admin.open_tab("/commissions/{id}")
    tab.click("Cancel this commission")
    expect tab.texts(css(".so-far dd")) == ["₹10,350", "₹4,900", "₹15,250"]
    tab.click("The buyer, with ₹15,250 due from them")
    tab.type("Why?", "The loom broke.")

    if not is_drawn {
      tab.set_network(:late_request(5s))
      tab.click("Cancel it")
    }

    record_days(wasim, id, 8)
    wait(15s)
    tab.set_network(:ok)
    if is_drawn { tab.click("Cancel it") }
    expect terms_of(bina, id).status is :weaving and tab.has_text(css("dialog"), "changed")
    expect tab.texts(css(".so-far dd")) == ["₹10,350", "₹5,600", "₹15,950"]
    expect tab.is_checked("The buyer, with ₹15,950 due from them")

    tab.click("Cancel it")
    expect terms_of(bina, id).status is :canceled
  })
}
