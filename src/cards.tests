// The board and a buyer's orders. The figures were worked out by hand, from the starter list.
import test_tabs { css }
import server/scenarios { becomes_true, wait }
import ../share/offer { Offer }
import ./helpers {
  cancel_as_shown, enter, in_cards, joined, march, posted, set_minimum, stocked, take_as_shown,
  taken_sari, temple_sari, weaver, withdraw_as_shown,
}
import ./main { play }
import ./orders

with scenarios, test_tabs

test "a weaver starts at the board, which follows new offers and new rates" {
  play(() => {
    (admin, bina) = (stocked(), joined("bina"))
    tab = weaver("wasim").open_tab("/")
    expect tab.address() == "/board" and tab.has_text(css(".empty"), "nothing to take")

    _ = (
      posted(bina, 21_000, "Modest"),
      posted(bina, 15_000, "Mean"),
      posted(bina, 30_000, "Ample"),
    )
    expect becomes_true(15s, () => in_cards(tab, "Ready to take", "h3") == ["Ample", "Modest"])
    expect in_cards(tab, "Ready to take", ".pay") == ["₹1,310", "₹710"]
    expect in_cards(tab, "Ready to take", ".work") == ["₹19,650 for 15 days", "₹10,650 for 15 days"]
    expect in_cards(tab, "Below the minimum", ".pay") == ["₹310"]

    set_minimum(admin, 711)
    expect becomes_true(15s, () => in_cards(tab, "Below the minimum", "h3") == ["Modest", "Mean"])
    tab.click("Ample")
    expect tab.is_visible("Take this commission")
  })
}

test "a buyer starts at the designer, and has no way to the board" {
  play(() => {
    tab = joined("bina").open_tab("/")
    expect tab.address() == "/design" and tab.has_text(css(".empty"), "hasn't set its rates")
    expect tab.texts(css("nav a")) == ["Design", "My orders", "Price list"]
    tab.click("My orders")
    expect tab.is_visible("You haven't ordered a sari yet.")
    tab.visit("/board")
    expect tab.is_visible("The board is for the cooperative's weavers.")
  })
}

test "a buyer's orders are grouped by what they're waiting for" {
  play(() => {
    (_, bina) = (stocked(), joined("bina"))
    take_as_shown(weaver("wasim"), posted(bina, 30_000, "Taken"))
    withdraw_as_shown(bina, posted(bina, 22_000, "Dropped"))
    _ = (posted(bina, 15_000, "Mean"), posted(bina, 21_000, "Modest"), posted(joined("charu"), 9))

    tab = bina.open_tab("/orders")
    expect tab.texts(css("h3")) == ["Mean", "Modest", "Taken", "Dropped"]
    expect tab.texts(css(".headline strong")) == ["₹15,000", "₹21,000", "₹30,000", "₹22,000"]
    expect in_cards(tab, "Waiting for you", "small") == ["Needs ₹20,850, or a simpler design"]
    expect in_cards(tab, "Under way", ".badge") == ["Open", "On the loom"]
    expect tab.is_visible("Taken by wasim, at ₹1,310 a day")
  })
}

test "an offer whose day has passed leaves the board, until its buyer gives it another" {
  play(() => {
    (_, bina, wasim) = (stocked(), joined("bina"), weaver("wasim"))
    _ = bina.send(Server.orders.post(Offer { ..temple_sari(bina, 21_000), needed_by: march(2) }))
    wait(48h)
    (home, board) = (bina.open_tab("/orders"), wasim.open_tab("/board"))
    expect in_cards(home, "Waiting for you", ".badge") == ["Date has passed"]
    expect board.count(css(".cards")) == 0

    home.click("Temple sari")
    home.click("Change")
    home.type("Needed by (optional)", "2027-04-10")
    home.click("Save changes")
    expect becomes_true(15s, () => board.is_visible("For bina, by Apr 10, 2027"))
  })
}

test "a buyer's card says what's left, once the order has been taken" {
  play(() => {
    (admin, bina) = (stocked(), joined("bina"))
    (id, _) = (taken_sari(bina, weaver("wasim")), posted(bina, 21_000))
    tab = bina.open_tab("/orders")
    for (amount, left) in [
      (350, "You owe ₹10,000"),
      (10_000, "You owe nothing"),
      (4_650, "You owe nothing now, and have paid ₹4,650 ahead"),
    ] {
      enter(admin, id, :received, amount)
      expect becomes_true(15s, () => tab.texts(css(".left")) == [left])
    }

    cancel_as_shown(admin, id)
    expect becomes_true(15s, () => tab.texts(css(".left")) == ["You're owed ₹15,000 back"])
  })
}
