// These use the starter list: a minimum of ₹700 a day, and ₹5,500 and 6 days for a plain sari.
import server/scenarios { wait }
import ../share/offer
import ./helpers {
  finish, invited, joined, march, posted, retire, set_minimum, set_price, stocked, take_as_shown,
  temple_sari, terms_of, weaver, withdraw_as_shown,
}
import ./main { play }

with scenarios

test "nobody can post an offer before the rates are set" {
  play(() => {
    expect joined("bina").send(Server.orders.post(Offer { title: "Plain", price: 9_000 })) fails e
      and e.message == "The cooperative hasn't set its rates yet."
  })
}

test "an open offer follows today's rates, and its buyer can mend it" {
  play(() => {
    (admin, bina) = (stocked(), joined("bina"))
    id = posted(bina, 20_850)
    expect terms_of(bina, id).status is :fair and terms_of(bina, id).quote.daily_pay() == 700

    set_minimum(admin, 800)
    expect terms_of(bina, id).status is :short
    expect terms_of(bina, id).quote.costing.lowest_price() == 22_350
    set_price(bina, id, 22_350)
    expect terms_of(bina, id).status is :fair
  })
}

test "a retired feature can be kept but not added, and an unknown one is refused" {
  play(() => {
    (admin, bina) = (stocked(), joined("bina"))
    (id, plain) = (posted(bina, 21_000), Offer { title: "Plain", price: 9_000 })
    plain_id = bina.send(Server.orders.post(plain))
    retire(admin, "Temple border")

    set_price(bina, id, 22_000)
    expect posted(bina, 21_000) fails e
      and e.message == "The cooperative no longer offers “Temple border”."
    expect bina.send(Server.orders.revise(plain_id, Edit.of(plain, temple_sari(bina, 1)))) fails _
    expect bina.send(Server.orders.post(Offer { ..plain, feature_ids: ["gold"] })) fails e
      and e.message == "That feature isn't on the price list."
  })
}

expect offer.FeatureIds.of(["tassels", "checks", "tassels"]) is none

test "an offer lapses when its day ends in India, and can't be posted for a day that has" {
  play(() => {
    (_, bina) = (stocked(), joined("bina"))
    offer = Offer { ..temple_sari(bina, 21_000), needed_by: march(1) }
    id = bina.send(Server.orders.post(offer))
    wait(9h + 25m)  // It's now 23:55 in India.
    expect terms_of(bina, id).status is :fair
    wait(10m)
    expect terms_of(bina, id).status is :lapsed
    expect bina.send(Server.orders.post(offer)) fails e and e.message == "That date has passed."
  })
}

test "a buyer may have ten open offers, and withdrawing one makes room" {
  play(() => {
    (_, bina) = (stocked(), joined("bina"))
    ids = List.filled_by(10, _ => posted(bina, 21_000))
    expect posted(bina, 21_000) fails e and e.message.starts_with("You have 10 open offers.")
    _ = posted(joined("charu"), 21_000)

    withdraw_as_shown(bina, ids[0])
    newest = posted(bina, 21_000)
    expect bina.send(Server.orders.mine()).map(it => it.terms.id) == [newest] + ids.reversed()
    expect set_price(bina, ids[0], 22_000) fails e and e.message == "This offer has been withdrawn."
  })
}

test "a buyer who keeps posting and withdrawing is stopped at thirty, until midnight in India" {
  play(() => {
    (_, bina) = (stocked(), joined("bina"))
    for _ in 0..30 { withdraw_as_shown(bina, posted(bina, 21_000)) }

    wait(9h + 25m)  // It's now 23:55 in India.
    expect posted(bina, 21_000) fails e and e.message.starts_with("You've posted 30 offers today")
    _ = posted(joined("charu"), 21_000)
    wait(10m)
    _ = posted(bina, 21_000)
  })
}

test "a shop can post any number of offers in a day, so long as weavers take them" {
  play(() => {
    (_, bina, wasim) = (stocked(), joined("bina"), weaver("wasim"))
    for _ in 0..40 {
      id = posted(bina, 21_000)
      take_as_shown(wasim, id)
      finish(wasim, id)
    }

    expect bina.send(Server.orders.mine()).size == 40
  })
}

test "only its buyer changes or withdraws an offer, and another buyer can't even see it" {
  play(() => {
    (admin, bina, charu) = (stocked(), joined("bina"), joined("charu"))
    id = posted(bina, 21_000)
    seen = terms_of(bina, id)
    for other in [admin, invited("wasim", :weaver).0] {
      expect set_price(other, id, 99_000) fails e and e.kind is :forbidden
      expect other.send(Server.orders.withdraw(Seen.of(seen))) fails e and e.kind is :forbidden
    }

    expect terms_of(charu, id) fails e and e.kind is :not_found
    expect charu.send(Server.orders.withdraw(Seen.of(seen))) fails e and e.kind is :not_found
    expect charu.send(Server.orders.mine()).is_empty()
  })
}
