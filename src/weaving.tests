import server/scenarios { anonymous, kill, start, wait }
import ./helpers {
  edit_feature, joined, march, posted, set_minimum, set_price, set_tassel_days, stocked,
  take_as_shown, taking, temple_sari, terms_of, weaver, withdraw_as_shown,
}
import ./main { play }
import ./orders

with scenarios

test "a weaver can take exactly the minimum, but not a rupee less" {
  play(() => {
    (_, bina, wasim) = (stocked(), joined("bina"), weaver("wasim"))
    id = posted(bina, 20_849)
    expect take_as_shown(wasim, id) fails e
      and e.message == "This pays ₹699 a day, which is below the minimum of ₹700."
    set_price(bina, id, 20_850)
    take_as_shown(wasim, id)
    expect bina.send(Server.orders.one(id)).weaver == "wasim"
  })
}

test "a weaver can't get a short offer through by sending figures of their own" {
  play(() => {
    (_, bina, wasim) = (stocked(), joined("bina"), weaver("wasim"))
    var forged = terms_of(wasim, posted(bina, 15_000))
    forged.quote.costing.rates.daily_minimum = 1
    forged.status = :fair
    expect wasim.send(taking(forged)) fails e and e.message.starts_with("This pays ₹310 a day")
  })
}

test "a weaver isn't bound to a price or rates that changed after they looked" {
  play(() => {
    (admin, bina, wasim) = (stocked(), joined("bina"), weaver("wasim"))
    id = posted(bina, 30_000)
    seen = terms_of(wasim, id)
    if each(true, false) { set_price(bina, id, 25_000) } else { set_tassel_days(admin, 4) }
    expect wasim.send(taking(seen)) fails e and e.message.contains("Read the new terms first.")
    take_as_shown(wasim, id)
  })
}

test "a commission keeps its terms through new rates, its buyer's edits and a restart" {
  play(() => {
    (admin, bina, wasim) = (stocked(), joined("bina"), weaver("wasim"))
    id = posted(bina, 21_000)
    take_as_shown(wasim, id)
    agreed = terms_of(wasim, id)

    set_minimum(admin, 2_000)
    set_tassel_days(admin, 9)
    edit_feature(admin, "Hand-tied tassels", it => { it.name = "Kuchu" })
    expect set_price(bina, id, 100) fails e and e.message.starts_with("A weaver has already taken")
    expect bina.send(Server.orders.withdraw(Seen.of(agreed))) fails e and e.kind is :forbidden
    kill()
    start([])
    expect terms_of(bina, id) == agreed and agreed.quote.daily_pay() == 710
  })
}

test "a weaver who tries again after a crash is told that the commission is theirs" {
  play(() => {
    (_, bina, wasim) = (stocked(), joined("bina"), weaver("wasim"))
    seen = terms_of(wasim, posted(bina, 21_000))
    same_call = wasim.with_header("idempotency-key", "first-try")
    _ = simulate(() => same_call.post_call(taking(seen)))
    same_call.send(taking(seen))
    expect bina.send(Server.orders.one(seen.id)).weaver == "wasim"
  })
}

test "only a weaver takes a commission, and not one that they ordered" {
  play(() => {
    (admin, bina, wasim) = (stocked(), joined("bina"), weaver("wasim"))
    (id, own) = (posted(bina, 21_000), posted(wasim, 21_000))
    for user in [admin, copy bina] {
      expect take_as_shown(user, id) fails e and e.message == "Only a weaver can take a commission."
    }

    expect anonymous().send(taking(terms_of(bina, id))) fails e and e.kind is :signed_out
    expect take_as_shown(wasim, own) fails e and e.message == "You can't take your own order."
  })
}

test "the board has the open offers, best paid first, and isn't for buyers" {
  play(() => {
    (_, bina, wasim) = (stocked(), joined("bina"), weaver("wasim"))
    _ = (posted(bina, 15_000, "Short"), posted(bina, 24_000, "Good"), posted(bina, 24_000, "Later"))
    _ = bina.send(Server.orders.post(Offer { title: "Plain", price: 12_000 }))
    take_as_shown(wasim, posted(bina, 40_000, "Taken"))
    withdraw_as_shown(bina, posted(bina, 40_000))
    lapsed =
      bina.send(Server.orders.post(Offer { ..temple_sari(bina, 40_000), needed_by: march(1) }))
    wait(24h)

    titles = wasim.send(Server.weaving.board()).map(it => Text(it.terms.offer.title))
    expect titles == ["Plain", "Good", "Later", "Short"]
    expect take_as_shown(wasim, lapsed) fails e
      and e.message == "The day that this was needed by has passed."
    expect bina.send(Server.weaving.board()) fails e and e.kind is :forbidden
  })
}
