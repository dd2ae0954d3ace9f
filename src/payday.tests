// The figures were worked out by hand. The temple sari takes ₹10,350 of materials and 15 days.
import server/scenarios { kill, start }
import ./helpers {
  Saris, arrears_as_shown, balances, cancel_as_shown, enter, entries_on, invited, joined,
  pay_as_shown, record_days, stocked, taken_sari, three_saris, void_entry, weaver,
}
import ./main { play }
import ./orders
import ./people

with scenarios

test "paying it all records an ordinary entry on each sari, which can be voided on its own" {
  play(() => {
    saris = three_saris()
    Saris { admin, bina, wasim_id, a, b, c, .. } = saris
    another = taken_sari(bina, weaver("valli"))
    hers = bina.send(Server.orders.mine())
    pay_as_shown(admin, wasim_id, 29_686, "NEFT 88")
    expect saris.new_entries()
      == [["paid 9700 NEFT 88"], ["paid 2800 NEFT 88"], ["paid 17186 NEFT 88"]]
    expect saris.owed() == [0, 0, 0] and balances(admin, another) == [10_350, 0, 10_350, 0]
    expect bina.send(Server.orders.mine()) == hers

    kill()
    start([])
    void_entry(admin, b, :weaver, 1)
    expect saris.owed() == [0, 2_800, 0]
  })
}

test "too much, a bad amount or reference, and a buyer's or a weaver's payment are all refused" {
  play(() => {
    saris = three_saris()
    Saris { admin, bina, wasim, wasim_id, .. } = saris
    for amount in [29_687, Int.max_value()] {
      expect pay_as_shown(admin, wasim_id, amount) fails e
        and e.message == "The most allowed is ₹29,686."
    }

    payment = Server.payday.pay(arrears_as_shown(admin, wasim_id), 777, "ref")
    for user in [copy bina, copy wasim] {
      expect user.send(payment) fails e and e.kind is :forbidden
    }

    for (good, bad) in [
      (`"amount":777`, Text(`"amount":0`)),
      (`"amount":777`, Text(`"amount":10.50`)),
      (`"ref"`, "\"{"த".repeat(81)}\""),
    ] {
      var call = admin.new_call(payment)
      call.body = call.body.replace(good, bad)
      expect call.send().status() == 400
    }

    expect saris.new_entries() == [[], [], []]
    pay_as_shown(admin, wasim_id, 1, "த".repeat(80))
  })
}

test "nothing is paid if what's owed on any sari has changed, even one that the amount doesn't reach" {
  change = each("a day", "a payment", "a new sari", "a voiding", "a payment that a day made up for")
  play(() => {
    saris = three_saris()
    Saris { admin, bina, wasim, wasim_id, b, c, .. } = saris
    seen = arrears_as_shown(admin, wasim_id)
    match change {
      "a day" => record_days(wasim, b, 5)
      "a payment" => enter(admin, c, :paid, 1)
      "a new sari" => _ = taken_sari(bina, wasim)
      "a voiding" => void_entry(admin, b, :weaver, 0)
      else => {
        enter(admin, b, :paid, 700)
        record_days(wasim, b, 5)
      }
    }

    before = saris.new_entries()
    expect admin.send(Server.payday.pay(seen, 700, "")) fails e and e.code == "changed_elsewhere"
    expect saris.new_entries() == before
  })
}

test "a change that leaves the weaver owed the same doesn't stop a payment" {
  play(() => {
    saris = three_saris()
    Saris { admin, bina, wasim_id, a, b, .. } = saris
    overpaid = saris.overpay()
    seen = arrears_as_shown(admin, wasim_id)
    enter(admin, a, :received, 9_700)
    enter(admin, overpaid, :returned, 350)
    cancel_as_shown(admin, b)
    _ = taken_sari(bina, weaver("valli"))
    admin.send(Server.payday.pay(seen, 29_686, ""))
    expect saris.owed() == [0, 0, 0]
  })
}

test "a payment passes over a sari that the coordinator ordered, and nobody pays themselves" {
  play(() => {
    (admin, bina, (wasim, wasim_id)) = (stocked(), joined("bina"), invited("wasim", :weaver))
    clerk = invited("clerk", :coordinator).0
    (own, hers) = (taken_sari(clerk, wasim), taken_sari(bina, wasim))
    expect pay_as_shown(clerk, wasim_id, 10_351) fails e
      and e.message == "The most allowed is ₹10,350."
    expect clerk.send(Server.payday.pay(arrears_as_shown(admin, wasim_id), 500, "")) fails e
      and e.code == "changed_elsewhere"
    pay_as_shown(clerk, wasim_id, 500)
    expect entries_on(admin, own) == [] and entries_on(admin, hers) == ["paid 500"]

    admin.send(Server.people.set_role(wasim_id, :coordinator))
    expect pay_as_shown(wasim, wasim_id, 1) fails e and e.message == "The most allowed is ₹0."
    pay_as_shown(admin, wasim_id, 10_351)
    expect entries_on(admin, own) == ["paid 10350"]
    expect entries_on(admin, hers) == ["paid 500", "paid 1"]
  })
}

test "a crash saves all of a payment or none, and trying again doesn't pay twice" {
  play(() => {
    saris = three_saris()
    payment = Server.payday.pay(arrears_as_shown(saris.admin, saris.wasim_id), 13_000, "")
    same_call = saris.admin.with_header("idempotency-key", "first-try")
    _ = simulate(() => same_call.post_call(payment))
    expect saris.owed() is [9_700, 2_800, 17_186] | [0, 0, 16_686]
    same_call.send(payment)
    expect saris.new_entries() == [["paid 9700"], ["paid 2800"], ["paid 500"]]
  })
}
