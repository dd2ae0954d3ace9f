// The figures were worked out by hand. The temple sari takes ₹10,350 of materials and 15 days.
import server/scenarios { TestClient }
import ../share/cash { Bearer }
import ./helpers {
  as_shown, balances, cancel_as_shown, edit_rates, enter, finish, invited, joined, posted,
  record_days, set_minimum, stocked, taken_sari, temple_sari, void_entry, weaver,
}
import ./main { play }
import ./office
import ./orders
import ./people

with scenarios

fn refusal(user: TestClient, id: Str, kind: Kind, amount: Amount) -> Text {
  enter(user, id, kind, amount) catch e { return e.message }
  "It went through."
}

test "a buyer may pay ahead up to the price, and a weaver is paid no more than is due" {
  play(() => {
    (admin, bina, wasim) = (stocked(), joined("bina"), weaver("wasim"))
    id = taken_sari(bina, wasim)
    expect balances(admin, id) == [10_350, 0, 10_350, 0]
    enter(admin, id, :received, 15_000)
    expect balances(admin, id) == [0, 0, 10_350, 0]
    expect refusal(admin, id, :received, 5_851) == "The most allowed is ₹5,850."

    enter(admin, id, :paid, 10_350)
    record_days(wasim, id, 4)
    expect refusal(admin, id, :paid, 2_801) == "The most allowed is ₹2,800."
    edit_rates(admin, it => { it.plain_materials = 7_000 })
    expect balances(admin, id) == [0, 0, 2_800, 0]

    record_days(wasim, id, 12)
    finish(wasim, id)
    expect balances(admin, id) == [5_850, 0, 10_500, 0]
    enter(admin, id, :paid, 10_500)
    enter(admin, id, :received, 5_850)
    expect balances(admin, id) == [0, 0, 0, 0]
    expect refusal(admin, id, :received, Int.max_value()) == "The most allowed is ₹0."
  })
}

test "a buyer who paid for a sari that's canceled is owed back what they don't bear" {
  (bearer, owed_back) = each((Bearer.buyer, 7_814), (Bearer.cooperative, 25_000))
  play(() => {
    (admin, bina, wasim) = (stocked(), joined("bina"), weaver("wasim"))
    id = taken_sari(bina, wasim, temple_sari(bina, 25_000))
    enter(admin, id, :received, 25_000)
    enter(admin, id, :paid, 10_350)
    record_days(wasim, id, 7)
    cancel_as_shown(admin, id, bearer)
    expect balances(admin, id) == [0, owed_back, 6_836, 0]
  })
}

test "all the money goes back for a sari that's canceled with no days, and no more" {
  play(() => {
    admin = stocked()
    id = taken_sari(joined("bina"), weaver("wasim"))
    for kind in [Kind.received, Kind.paid] { enter(admin, id, kind, 10_350) }
    cancel_as_shown(admin, id, none)
    expect balances(admin, id) == [0, 10_350, 0, 10_350]
    for kind in [Kind.refunded, Kind.returned] {
      expect refusal(admin, id, kind, 10_351) == "The most allowed is ₹10,350."
      enter(admin, id, kind, 10_350)
    }

    expect balances(admin, id) == [0, 0, 0, 0]
  })
}

const no_top_up = "Only a closed sari that's marked “Under the minimum” can be topped up, so the most allowed is ₹0."

test "top-ups bring a closed sari up to the minimum that it was taken at, and no further" {
  play(() => {
    (admin, bina, wasim) = (stocked(), joined("bina"), weaver("wasim"))
    [slow, canceled, on_time] = List.filled_by(3, _ => taken_sari(bina, wasim)) else never
    for (id, count) in [(slow, 20), (canceled, 18), (on_time, 15)] { record_days(wasim, id, count) }
    expect refusal(admin, slow, :top_up, 1) == no_top_up

    for id in [slow, on_time] { finish(wasim, id) }
    cancel_as_shown(admin, canceled)
    set_minimum(admin, 800)
    enter(admin, slow, :top_up, 2_000)
    expect refusal(admin, slow, :top_up, 1_501) == "The most allowed is ₹1,500."
    enter(admin, slow, :top_up, 1_500)
    expect balances(admin, slow) == [20_850, 0, 24_350, 0]
    shown = wasim.send(Server.orders.one(slow))
    expect shown.daily_pay == 525 and shown.is_under_minimum
    enter(admin, slow, :paid, 24_350)

    expect refusal(admin, canceled, :top_up, 2_101) == "The most allowed is ₹2,100."
    expect refusal(admin, on_time, :top_up, 1) == no_top_up
  })
}

test "only a coordinator who neither ordered nor took it records an entry, once it's taken" {
  play(() => {
    (admin, bina, (wasim, wasim_id)) = (stocked(), joined("bina"), invited("wasim", :weaver))
    clerk = invited("clerk", :coordinator).0
    expect refusal(admin, posted(bina, 20_850), :received, 1)
      == "Only a commission that was taken has a cash book."

    (hers, own) = (taken_sari(bina, wasim), taken_sari(clerk, wasim))
    for user in [copy bina, copy wasim] {
      expect enter(user, hers, :received, 1) fails e and e.kind is :forbidden
    }

    admin.send(Server.people.set_role(wasim_id, :coordinator))
    for user in [clerk, wasim] {
      expect refusal(user, own, :received, 1)
        == "You ordered or took this, so another coordinator has to keep its cash book."
    }

    enter(admin, own, :received, 1)
    for user in [clerk, wasim] {
      expect void_entry(user, own, :buyer, 0) fails e and e.kind is :forbidden
    }

    enter(admin, hers, :received, 1)
    expect void_entry(bina, hers, :buyer, 0) fails e and e.kind is :forbidden
  })
}

test "nothing is recorded, voided or canceled from a screen whose entries, days or stage are behind" {
  change = each("entries", "a voiding", "days", "stage")
  play(() => {
    (admin, wasim) = (stocked(), weaver("wasim"))
    id = taken_sari(joined("bina"), wasim)
    for kind in [Kind.received, Kind.paid] { enter(admin, id, kind, 1) }
    seen = as_shown(admin, id)
    match change {
      "entries" => enter(admin, id, :paid, 1)
      "a voiding" => void_entry(admin, id, :weaver, 0)
      "days" => record_days(wasim, id, 1)
      else => finish(wasim, id)
    }

    before = admin.send(Server.orders.one(id))
    expect admin.send(Server.cashier.record(seen, :received, 1, "")) fails e
      and e.code == "changed_elsewhere"
    receipt = before.buyer_side?.entries.first() else never
    expect admin.send(Server.cashier.void(seen, receipt.id, "A slip.")) fails e
      and e.code == "changed_elsewhere"
    expect admin.send(Server.office.cancel(seen, "The loom broke.", :buyer)) fails _
    expect admin.send(Server.orders.one(id)) == before
  })
}

test "an entry is voided once, and not if that takes a total below zero" {
  (given, back) = each((Kind.received, Kind.refunded), (Kind.paid, Kind.returned))
  play(() => {
    (admin, side) = (stocked(), given.side)
    id = taken_sari(joined("bina"), weaver("wasim"))
    enter(admin, id, given, 10_350)
    enter(admin, id, back, 350)
    expect void_entry(admin, id, side, 0) fails e
      and e.message.contains("below zero. The most that can be voided is ₹10,000,")
    for at in [1, 0] {
      void_entry(admin, id, side, at)
      expect void_entry(admin, id, side, at) fails e
        and e.message == "That entry has already been voided."
    }

    expect balances(admin, id) == [10_350, 0, 10_350, 0]
    expect admin.send(Server.cashier.void(as_shown(admin, id), "other", "A slip.")) fails e
      and e.kind is :not_found
  })
}

test "whoever has had too much after a voiding, or a day taken off, owes it back" {
  play(() => {
    (admin, wasim) = (stocked(), weaver("wasim"))
    id = taken_sari(joined("bina"), wasim, days_woven: 4)
    enter(admin, id, :paid, 13_150)
    record_days(wasim, id, 3)
    expect balances(admin, id) == [10_350, 0, 0, 700]
    record_days(wasim, id, 4)
    expect balances(admin, id) == [10_350, 0, 0, 0]

    // Even on the loom, what's over the price isn't paid ahead.
    enter(admin, id, :received, 20_850)
    enter(admin, id, :refunded, 500)
    enter(admin, id, :received, 500)
    void_entry(admin, id, :buyer, 1)
    expect balances(admin, id) == [0, 500, 0, 0]

    record_days(wasim, id, 16)
    finish(wasim, id)
    enter(admin, id, :top_up, 700)
    enter(admin, id, :paid, 8_400)
    void_entry(admin, id, :weaver, 1)
    expect balances(admin, id) == [0, 500, 0, 700]
  })
}

test "the server refuses an amount that isn't whole rupees from ₹1, whatever the page lets through" {
  play(() => {
    admin = stocked()
    id = taken_sari(joined("bina"), weaver("wasim"))
    for (amount, status) in [("0", 400), ("-5", 400), ("10.50", 400), ("10", 200)] {
      var call = admin.new_call(Server.cashier.record(as_shown(admin, id), :received, 777, ""))
      call.body = call.body.replace(`"amount":777`, "\"amount\":{amount}")
      expect call.send().status() == status
    }

    expect balances(admin, id) == [10_340, 0, 10_350, 0]
  })
}
