// Several people act on the same thing at once. A simulation of the whole server gets only about a
// dozen orders, so each race is also run with every choice of who sets off first, and by how much.
import calls { Edit, Seen }
import tasks
import server/scenarios { Call, Reply, anonymous, wait }
import ../share/catalog { FeatureDetails, Rates }
import ../share/offer { Offer }
import ./cashier
import ./helpers {
  arrears_as_shown, as_shown, balances, feature_named, invited, joined, posted, send_invitation,
  signed_in, stocked, take_as_shown, taken_sari, taking, temple_sari, terms_of, three_saris, weaver,
}
import ./main { play }
import ./office
import ./orders
import ./payday
import ./people
import ./price_list
import ./reset
import ./starter_list
import ./weaving

with scenarios

fn race(calls: [Call]) -> List<Reply> {
  (leader, lead) = (each(0..calls.size), each(0ms, 1ms, 3ms, 10ms))
  simulate(only: [], () => {
    tasks.map_index(calls.size, i => {
      if i != leader and lead > 0ms { wait(lead) }
      calls[i].send()
    })
  })
}

fn statuses(replies: [Reply]) -> List<Int> { replies.map(reply => reply.status()) }

test "of four weavers who race for a commission, exactly one gets it" {
  play(() => {
    (_, bina) = (stocked(), joined("bina"))
    names = ["wasim", "valli", "uma", "tara"]
    seen = terms_of(bina, posted(bina, 21_000))
    replies = race(names.map(name => weaver(name).new_call(taking(seen))))
    winner = replies.find_where(reply => reply.status() == 200) else panic("nobody got it")
    expect replies.count(reply => reply.contains("Another weaver has taken it")) == 3
    expect bina.send(Server.orders.one(seen.id)).weaver == names[winner]
  })
}

test "if a buyer cuts the price as a weaver takes it, just one of them succeeds" {
  play(() => {
    (_, bina, wasim) = (stocked(), joined("bina"), weaver("wasim"))
    seen = terms_of(bina, posted(bina, 30_000))
    cut = Server.orders.revise(seen.id, Edit.of(seen.offer, Offer { ..seen.offer, price: 21_000 }))
    replies = race([wasim.new_call(taking(seen)), bina.new_call(cut)])

    now = terms_of(bina, seen.id)
    if now.status is :weaving {
      expect statuses(replies) == [200, 403] and now.quote.price == 30_000
    } else {
      expect statuses(replies) == [400, 200] and (now.status, now.quote.price) == (:fair, 21_000)
    }
  })
}

test "if the minimum rises as a weaver takes an offer, it's taken at the old rates or not at all" {
  play(() => {
    (admin, bina, wasim) = (stocked(), joined("bina"), weaver("wasim"))
    seen = terms_of(bina, posted(bina, 21_000))
    rise = Edit<Rates?>.of(starter_list.rates, Rates { ..starter_list.rates, daily_minimum: 800 })
    replies =
      race([wasim.new_call(taking(seen)), admin.new_call(Server.price_list.set_rates(rise))])

    now = terms_of(bina, seen.id)
    if now.status is :weaving {
      expect statuses(replies) == [200, 200] and now.quote == seen.quote
    } else {
      expect replies[0].contains("below the minimum of ₹800") and now.status is :short
    }
  })
}

test "if an offer is taken, withdrawn and canceled at once, just one of those happens" {
  play(() => {
    (admin, bina, wasim) = (stocked(), joined("bina"), weaver("wasim"))
    seen = terms_of(bina, posted(bina, 21_000))
    replies = race([
      wasim.new_call(taking(seen)),
      bina.new_call(Server.orders.withdraw(Seen.of(seen))),
      admin.new_call(Server.office.cancel(as_shown(admin, seen.id), "It's spam.", none)),
    ])

    expect (terms_of(bina, seen.id).status, statuses(replies)) is (:weaving, [200, 403, 400])
      | (:withdrawn, [404, 200, 403])
      | (:canceled, [404, 403, 200])
  })
}

test "an offer that's posted as its buyer is disabled doesn't stay on the board" {
  play(() => {
    (admin, (bina, bina_id)) = (stocked(), invited("bina"))
    replies = race([
      bina.new_call(Server.orders.post(temple_sari(bina, 21_000))),
      admin.new_call(Server.people.set_disabled(bina_id, true)),
    ])

    expect statuses(replies) is [200 | 401, 200]
    expect admin.send(Server.weaving.board()).is_empty()
  })
}

test "an invitation that's sent as its sender is disabled or demoted doesn't stay" {
  play(() => {
    (admin, (deva, deva_id)) = (signed_in("admin"), invited("deva", :admin))
    ending =
      each(Server.people.set_disabled(deva_id, true), Server.people.set_role(deva_id, :buyer))
    replies = race([
      deva.new_call(Server.people.invite("X", "x@example.com", :admin)),
      admin.new_call(ending),
    ])

    expect statuses(replies) is [200 | 401 | 403, 200]
    expect admin.send(Server.people.list()).size == 2
  })
}

test "someone who accepts as their sender is disabled either stays, or is refused and removed" {
  play(() => {
    (admin, (deva, deva_id)) = (signed_in("admin"), invited("deva", :admin))
    code = send_invitation(deva, "x", :admin)
    replies = race([
      anonymous().new_call(Server.reset.set_password(code, "a-password")),
      admin.new_call(Server.people.set_disabled(deva_id, true)),
    ])

    expect (statuses(replies), admin.send(Server.people.list()).size) is ([200, 200], 3)
      | ([400, 200], 2)
  })
}

test "of two offers that race for a buyer's tenth place, one gets it" {
  play(() => {
    (admin, plain) = (stocked(), Server.orders.post(Offer { title: "Plain", price: 9_700 }))
    for _ in 0..9 { _ = admin.send(plain) }
    replies = race([admin.new_call(plain), admin.new_call(plain)])
    expect replies.count(reply => reply.contains("You have 10 open offers.")) == 1
    expect admin.send(Server.orders.mine()).size == 10
  })
}

test "if a feature is renamed as an offer is posted, the offer keeps the name that it began with" {
  play(() => {
    (admin, bina) = (stocked(), joined("bina"))
    border = feature_named(admin, "Temple border")
    rename = Edit.of(border.details, FeatureDetails { ..border.details, name: "Stripes" })
    replies = race([
      bina.new_call(Server.orders.post(temple_sari(bina, 21_000))),
      admin.new_call(Server.price_list.update_feature(border.id, rename)),
    ])

    name = bina.send(Server.orders.mine())[0].terms.quote.costing.lines[0].name
    expect (statuses(replies), name[..]) is ([200, 400], "Temple border") | ([200, 200], "Stripes")
  })
}

test "a weaver with two on the loom who takes two offers at once gets exactly one" {
  play(() => {
    (_, bina, wasim) = (stocked(), joined("bina"), weaver("wasim"))
    for _ in 0..2 { take_as_shown(wasim, posted(bina, 21_000)) }
    offers = List.filled_by(2, _ => terms_of(bina, posted(bina, 21_000)))
    replies = race(offers.map(seen => wasim.new_call(taking(seen))))
    expect statuses(replies).sorted() == [200, 400]
    expect replies.count(reply => reply.contains("up to 3 commissions")) == 1
    expect wasim.send(Server.weaving.mine()).size == 3
    expect wasim.send(Server.weaving.board()).size == 1
  })
}

test "presses from three of a weaver's devices at once all count" {
  play(() => {
    (_, wasim) = (stocked(), weaver("wasim"))
    id = taken_sari(joined("bina"), wasim)
    wasim.send(Server.weaving.add_days(id, 5))
    replies = race([1, 1, -1].map(count => wasim.new_call(Server.weaving.add_days(id, count))))
    expect statuses(replies) == [200, 200, 200]
    expect wasim.send(Server.orders.one(id)).days_woven == 6
  })
}

test "of two coordinators who record the same receipt at once, one is saved and the other is told" {
  play(() => {
    (admin, clerk) = (stocked(), invited("clerk", :coordinator).0)
    id = taken_sari(joined("bina"), weaver("wasim"))
    receipt = Server.cashier.record(as_shown(admin, id), :received, 5_000, "")
    replies = race([admin.new_call(receipt), clerk.new_call(receipt)])
    expect statuses(replies).sorted() == [200, 400]
    expect replies.count(reply => reply.contains("changed_elsewhere")) == 1
    expect balances(admin, id) == [5_350, 0, 10_350, 0]
  })
}

test "a weaver who is paid as their sari is canceled gets one or the other" {
  play(() => {
    (admin, clerk) = (stocked(), invited("clerk", :coordinator).0)
    id = taken_sari(joined("bina"), weaver("wasim"))
    seen = as_shown(admin, id)
    replies = race([
      admin.new_call(Server.cashier.record(seen, :paid, 10_350, "")),
      clerk.new_call(Server.office.cancel(seen, "The loom broke.", none)),
    ])

    expect (statuses(replies), balances(admin, id)) is ([200, 400], [10_350, 0, 0, 0])
      | ([400, 200], [0, 0, 0, 0])
  })
}

test "of two coordinators who pay a weaver at once, one is saved and the other is told" {
  play(() => {
    (saris, clerk) = (three_saris(), invited("clerk", :coordinator).0)
    payment = Server.payday.pay(arrears_as_shown(clerk, saris.wasim_id), 5_000, "")
    replies = race([saris.admin.new_call(payment), clerk.new_call(payment)])
    expect statuses(replies).sorted() == [200, 400]
    expect replies.count(reply => reply.contains("changed_elsewhere")) == 1
    expect saris.new_entries() == [["paid 5000"], [], []]
  })
}
