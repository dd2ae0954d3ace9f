// before_cash_books/ is the data folder that the last release without cash books wrote, in a scene.
// Bina has ordered three temple saris at ₹20,850, and Wasim has taken them. One was finished at 20
// days, one was canceled at 9, and one is on the loom with 4.
import test_tabs { css }
import server/scenarios { kill, start, wait }
import ../share/cash { Kind }
import ./helpers { balances, enter, finish, in_cards, pay_as_shown, signed_in, whats_left }
import ./ledger
import ./main { play_on }
import ./orders
import ./weaving

with scenarios, test_tabs

const saved = embed "before_cash_books/"

// Every scene numbers its requests alike, so this waits until the store has forgotten the old ones.
fn upgraded(scene: fn()) {
  play_on(saved, () => {
    wait(48h)
    scene()
  })
}

const outside = "Settled outside the app"

test "saris that closed before there were cash books keep their figures, and take no entries" {
  upgraded(() => {
    (admin, bina, wasim) = (signed_in("admin"), signed_in("bina"), signed_in("wasim"))
    [_, canceled, finished] = bina.send(Server.orders.mine()).map(it => it.terms.id) else never
    for id in [canceled, finished] {
      tab = admin.open_tab("/commissions/{id}")
      expect tab.is_visible(outside) and tab.count(css("main form, .balance")) == 0
      expect tab.texts(css(".sums dd"))[..4] == ["₹20,850", "₹10,350", "₹10,500", "15 days"]
      for kind in Kind.all {
        expect enter(admin, id, kind, 1) fails e
          and e.message == "This was settled outside the app."
      }
    }

    expect bina.open_tab("/orders").texts(css(".left")) == ["You owe ₹10,350", outside, outside]
    loom = wasim.open_tab("/loom")
    expect in_cards(loom, "Canceled", "footer p") == ["₹700 a day", "₹10,500 for 15 days", outside]
    expect loom.texts(css(".stats dd"))[3..] == ["₹13,150", "₹0"]

    ledger = admin.open_tab("/ledger")
    expect ledger.texts(css(".owing dd")) == ["₹10,350", "₹0", "₹13,150", "₹0"]
    expect ledger.count(css(".ledger-left"), showing: outside) == 4
    ledger.click("Unsettled")
    expect ledger.texts(css(".row-link")) == ["Sari on the loom"]
  })
}

test "a sari that was on the loom starts with no entries, and keeps its book once it's finished" {
  upgraded(() => {
    (admin, wasim) = (signed_in("admin"), signed_in("wasim"))
    id = wasim.send(Server.weaving.mine())[0].terms.id
    tab = admin.open_tab("/commissions/{id}")
    expect whats_left(tab) == ["The buyer owes ₹10,350", "The weaver is owed ₹13,150"]
    expect tab.count(css(".entries")) == 0

    finish(wasim, id)
    kill()
    start([])
    expect balances(admin, id) == [20_850, 0, 20_850, 0]
    enter(admin, id, :paid, 20_850)
  })
}

test "a payment in one go leaves out the saris that were settled outside the app" {
  upgraded(() => {
    admin = signed_in("admin")
    on_loom =
      admin.send(Server.ledger.entries()).first_where(it => it.status is :weaving) else never
    expect pay_as_shown(admin, on_loom.weaver_id, 13_151) fails e
      and e.message == "The most allowed is ₹13,150."
    pay_as_shown(admin, on_loom.weaver_id, 13_150)
    expect balances(admin, on_loom.id) == [10_350, 0, 0, 0]
  })
}
