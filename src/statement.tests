// What a commission's screen shows of its cash book. The figures were worked out by hand.
import test_tabs { BrowserTab, css }
import server/scenarios
import ../share/cash { Bearer }
import ./account { joined }
import ./loom { finish, record_days }
import ./main { play }
import ./office { cancel_as_shown }
import ./orders { posted }
import ./price_list { edit_rates, stocked }
import ./weaving { take_as_shown, weaver }

with scenarios, test_tabs

// The last line of each side that's shown.
pub fn whats_left(tab: BrowserTab) -> List<Text> { tab.texts(css(".balance .total")) }

test "a cash book begins when the sari is taken, and each person sees their own side" {
  play(() => {
    (admin, bina, wasim) = (stocked(), joined("bina"), weaver("wasim"))
    id = posted(bina, 20_850)
    expect not admin.open_tab("/commissions/{id}").is_visible("Cash book")

    take_as_shown(wasim, id)
    record_days(wasim, id, 4)
    edit_rates(admin, it => { it.plain_materials = 7_000 })
    (owes, is_owed) = ("The buyer owes ₹10,350", "The weaver is owed ₹13,150")
    expect whats_left(admin.open_tab("/commissions/{id}")) == [owes, is_owed]
    expect whats_left(bina.open_tab("/commissions/{id}")) == [owes]
    expect whats_left(wasim.open_tab("/commissions/{id}")) == [is_owed]

    finish(wasim, id)
    expect whats_left(admin.open_tab("/commissions/{id}"))
      == ["The buyer owes ₹20,850", "The weaver is owed ₹20,850"]
  })
}

test "a canceled sari is due from the buyer only if they bear it" {
  (bearer, owed) = each((Bearer.buyer, "₹17,186"), (Bearer.cooperative, "₹0"))
  play(() => {
    (admin, bina, wasim) = (stocked(), joined("bina"), weaver("wasim"))
    id = posted(bina, 25_000)
    take_as_shown(wasim, id)
    record_days(wasim, id, 7)
    cancel_as_shown(admin, id, bearer)
    expect whats_left(admin.open_tab("/commissions/{id}"))
      == ["The buyer owes {owed}", "The weaver is owed ₹17,186"]
  })
}
