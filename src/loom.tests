// A weaver's work, from taking it to finishing it.
import calls { Seen }
import test_tabs { css }
import server/scenarios { becomes_true }
import ../share/offer { Offer }
import ./helpers {
  cancel_as_shown, enter, finish, in_cards, invited, joined, march, posted, record_days,
  set_minimum, stocked, take_as_shown, taken_sari, temple_sari, terms_of, weaver,
}
import ./main { play }
import ./orders
import ./people
import ./roles { Role }
import ./weaving

with scenarios

test "only its weaver records the work, and only until it's finished" {
  play(() => {
    (admin, bina, wasim, valli) = (stocked(), joined("bina"), weaver("wasim"), weaver("valli"))
    id = posted(bina, 21_000)
    expect finish(wasim, id) fails e and e.message == "Only its weaver can record the work."
    take_as_shown(wasim, id)
    for other in [admin, copy bina] {
      expect record_days(other, id, 3) fails e and e.kind is :forbidden
      expect finish(other, id) fails e and e.kind is :forbidden
    }

    expect valli.send(Server.weaving.add_days(id, 3)) fails e and e.kind is :not_found
    expect valli.send(Server.weaving.mine()).is_empty()
    expect bina.send(Server.weaving.mine()) fails e and e.kind is :forbidden

    finish(wasim, id)
    expect record_days(wasim, id, 3) fails e and e.message == "This sari has been finished."
  })
}

test "the days can't be taken below none, or above the most that can be saved" {
  (days_woven, count, message) =
    each((0, -1, "The days can't go below 0."), (99_999, 1, "The days can't go above 99,999."))

  play(() => {
    (_, wasim) = (stocked(), weaver("wasim"))
    id = taken_sari(joined("bina"), wasim, days_woven: days_woven)
    expect wasim.send(Server.weaving.add_days(id, count)) fails e and e.message == message
  })
}

test "the loom adds up a weaver's own work, at the terms that were agreed" with test_tabs {
  play(() => {
    (admin, bina, wasim) = (stocked(), joined("bina"), weaver("wasim"))
    tab = wasim.open_tab("/loom")
    expect tab.texts(css(".stats dd")) == ["0 days", "₹0", "₹0", "₹0", "₹0"]
      and tab.is_visible("Your loom is free.")

    ids = [posted(bina, 21_000, "Done"), posted(bina, 24_000, "Slow"), posted(bina, 30_000, "New")]
    for id in ids { take_as_shown(wasim, id) }
    take_as_shown(weaver("valli"), posted(bina, 50_000))
    finish(wasim, ids[0])
    record_days(wasim, ids[1], 17)
    record_days(wasim, ids[2], 4)
    set_minimum(admin, 5_000)

    tab.reload()

    // He's owed two whole prices, and ₹10,350 of materials and ₹5,240 of wages for the third.
    expect tab.texts(css(".stats dd")) == ["11 days", "₹33,300", "₹10,650", "₹60,590", "₹0"]
    expect in_cards(tab, "On the loom", ".woven p")
      == ["4 of 15 days woven", "17 of 15 days woven 2 over"]
    expect in_cards(tab, "Finished", "h3") == ["Done"]
  })
}

test "a buyer watches their sari grow, a day at a time" with test_tabs {
  play(() => {
    (_, bina, wasim) = (stocked(), joined("bina"), weaver("wasim"))
    id = posted(bina, 21_000)
    take_as_shown(wasim, id)
    (loom, home) = (wasim.open_tab("/commissions/{id}"), bina.open_tab("/commissions/{id}"))
    expect loom.is_disabled("Take a day off Temple sari")
    for _ in 0..4 { loom.click("Add a day to Temple sari") }
    loom.click("Take a day off Temple sari")
    expect becomes_true(15s, () => home.is_visible("3 of 15 days woven"))
    expect home.attribute(css(".unwoven"), "width") == "464"  // That's four fifths of 580.
    expect home.count(css("main button")) == 0 and loom.count(css(".unwoven")) == 0

    loom.click("Mark as finished")
    loom.click("It's finished")
    expect becomes_true(15s, () => home.texts(css(".badge")) == ["Finished"])
    expect home.count(css(".unwoven")) == 0
  })
}

const loom_is_full =
  "A weaver can have up to 3 commissions on the loom. You can take another once you have fewer."

test "a weaver with three on the loom can't take a fourth, until one is finished or canceled" {
  play(() => {
    (admin, bina, wasim) = (stocked(), joined("bina"), weaver("wasim"))
    ids = List.filled_by(6, _ => posted(bina, 21_000))
    for id in ids[..3] { take_as_shown(wasim, id) }
    expect take_as_shown(wasim, ids[3]) fails e and e.message == loom_is_full
    take_as_shown(weaver("valli"), ids[3])

    if each(true, false) { finish(wasim, ids[0]) } else { cancel_as_shown(admin, ids[0]) }
    take_as_shown(wasim, ids[4])
    expect take_as_shown(wasim, ids[5]) fails e and e.message == loom_is_full
  })
}

test "a weaver with a full loom sees the board, and why they can't take an offer" with test_tabs {
  play(() => {
    (_, bina, wasim) = (stocked(), joined("bina"), weaver("wasim"))
    ids = List.filled_by(3, _ => posted(bina, 21_000))
    for id in ids { take_as_shown(wasim, id) }
    fourth = posted(bina, 21_000, "Fourth")
    expect not wasim.open_tab("/commissions/{ids[2]}").is_visible(loom_is_full)
    expect weaver("valli").open_tab("/commissions/{fourth}").is_visible("Take this commission")

    tab = wasim.open_tab("/board")
    tab.click("Fourth")
    expect tab.is_visible(loom_is_full) and tab.count(css("main button")) == 0
    finish(wasim, ids[0])
    expect becomes_true(15s, () => tab.is_visible("Take this commission"))
    expect not tab.is_visible(loom_is_full)
  })
}

test "a weaver is warned if starting today would be too late" with test_tabs {
  play(() => {
    (_, bina, wasim) = (stocked(), joined("bina"), weaver("wasim"))
    for (day, is_late) in [(14, true), (15, false)] {
      offer = Offer { ..temple_sari(bina, 21_000), needed_by: march(day) }
      tab = wasim.open_tab("/commissions/{bina.send(Server.orders.post(offer))}")
      expect tab.has_text(css("main"), "wouldn't be ready") == is_late
      expect tab.is_visible("Take this commission")
    }
  })
}

test "someone who stops being a weaver can finish their work, but take no more" with test_tabs {
  play(() => {
    (admin, bina, (wasim, wasim_id)) = (stocked(), joined("bina"), invited("wasim", :weaver))
    (id, next) = (posted(bina, 21_000), terms_of(bina, posted(bina, 22_000)))
    take_as_shown(wasim, id)
    admin.send(Server.people.set_role(wasim_id, each(Role.buyer, Role.coordinator)))
    expect wasim.send(Server.weaving.take_on(Seen.of(next))) fails _

    tab = wasim.open_tab("/")
    tab.click("My loom")
    tab.click("Add a day to Temple sari")
    expect tab.is_visible("1 of 15 days woven")
    finish(wasim, id)
  })
}

test "a former weaver's empty loom doesn't send them to a board that they can't open"
    with test_tabs {
  play(() => {
    (admin, bina, (wasim, wasim_id)) = (stocked(), joined("bina"), invited("wasim", :weaver))
    id = posted(bina, 21_000)
    take_as_shown(wasim, id)
    finish(wasim, id)
    expect wasim.open_tab("/loom").is_visible("Find work on the board")

    admin.send(Server.people.set_role(wasim_id, :buyer))
    tab = wasim.open_tab("/loom")
    expect tab.is_visible("Your loom is free.") and not tab.is_visible("Find work on the board")
  })
}

test "what a weaver has to return isn't set against what they're owed" with test_tabs {
  play(() => {
    (admin, bina, wasim) = (stocked(), joined("bina"), weaver("wasim"))
    first = taken_sari(bina, wasim)
    enter(admin, first, :paid, 10_350)
    cancel_as_shown(admin, first)
    _ = taken_sari(bina, wasim)
    expect wasim.open_tab("/loom").texts(css(".stats div"))[3..]
      == ["You're owed ₹10,350", "You have to return ₹10,350"]
  })
}
