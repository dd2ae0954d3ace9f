// Offers that closed before anyone took them. The figures were worked out by hand.
import test_tabs { BrowserTab, css }
import server/scenarios { kill, start }
import ./helpers {
  cancel_as_shown, daily_pay, edit_feature, edit_rates, in_cards, invited, joined, posted, stocked,
  withdraw_as_shown,
}
import ./main { play }
import ./people

with scenarios, test_tabs

// The materials, days, daily pay and minimum on a commission's screen.
fn figures_on(tab: BrowserTab) -> List<Text> {
  sums = tab.texts(css(".sums dd"))
  [sums[1], sums[3]] + daily_pay(tab) + tab.texts(css(".daily-pay small"))
}

test "an offer keeps the figures that it closed with, however it closed" {
  play(() => {
    (admin, bina, (charu, charu_id)) = (stocked(), joined("bina"), invited("charu"))
    closed = [posted(bina, 20_850), posted(joined("devi"), 20_850), posted(charu, 20_850)]
    open = posted(bina, 20_850)
    withdraw_as_shown(bina, closed[0])
    cancel_as_shown(admin, closed[1])
    admin.send(Server.people.set_disabled(charu_id, true))

    edit_rates(admin, it => {
      it.daily_minimum = 800
      it.plain_materials = 7_000
    })

    kill()
    start([])
    for id in closed {
      expect figures_on(admin.open_tab("/commissions/{id}"))
        == ["₹10,350", "15 days", "₹700", "Minimum ₹700"]
    }

    expect figures_on(admin.open_tab("/commissions/{open}"))
      == ["₹11,850", "15 days", "₹600", "Minimum ₹800"]
  })
}

test "a withdrawn offer keeps its features as they were when it closed, not when it was posted" {
  play(() => {
    (admin, bina) = (stocked(), joined("bina"))
    id = posted(bina, 20_850)
    edit_feature(admin, "Temple border", it => { it.materials = 500 })
    withdraw_as_shown(bina, id)
    edit_feature(admin, "Temple border", it => {
      it.name = "Stripes"
      it.motif = :stripes
      it.materials = 900
      it.days = 5
    })

    tab = bina.open_tab("/commissions/{id}")
    expect tab.texts(css(".bill td"))[3..6] == ["Temple border", "₹500", "2"]
    expect tab.count(css("[data-motif=temple_border]")) == 1
    expect in_cards(bina.open_tab("/orders"), "Earlier orders", ".features")
      == ["Temple border, Brocade end panel, Hand-tied tassels"]
  })
}
