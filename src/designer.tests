// A buyer designs a sari. The figures were worked out by hand, from the starter list.
import test_tabs { BrowserTab, css, open_tab }
import server/scenarios { becomes_true, wait }
import ../share/catalog { FeatureDetails }
import ./helpers {
  daily_pay, design_temple_sari, join_by_form, joined, posted, retire, set_minimum, stocked,
  take_as_shown, weaver,
}
import ./main { play }
import ./orders
import ./price_list

with scenarios, test_tabs

fn suggested(tab: BrowserTab) -> List<Text> {
  names = ["Zari buttas", "Temple border", "Brocade end panel", "Hand-tied tassels"]
  names.filter(name => tab.is_visible("Leave out {name}")).map(name => Text(name))
}

test "a visitor joins, and arrives at the designer" {
  play(() => {
    (_, tab) = (stocked(), open_tab("/"))
    expect tab.is_visible("Name your price")
    join_by_form(tab, "bina")
    expect tab.address() == "/design" and tab.is_visible("Post this offer")
  })
}

test "the lowest price and the suggestions follow what the buyer types" {
  play(() => {
    _ = stocked()
    tab = joined("bina").open_tab("/design")
    expect tab.texts(css(".starting-price strong")) == ["₹9,700"]

    design_temple_sari(tab, "20850")
    expect daily_pay(tab) == ["₹700"] and tab.count(css(".advice")) == 0
    tab.type("Your price (₹)", "19900")
    expect daily_pay(tab) == ["₹636"] and tab.is_visible("Offer ₹20,850")
    expect suggested(tab) == ["Temple border", "Brocade end panel", "Hand-tied tassels"]
    tab.type("Your price (₹)", "19899")
    expect suggested(tab) == ["Temple border", "Brocade end panel"]
    tab.type("Your price (₹)", "9000")
    expect daily_pay(tab) == ["−₹90"] and suggested(tab).is_empty()
    expect tab.is_visible("Leaving out a single feature wouldn't be enough.")
  })
}

test "a sari may have twenty features, each of them suggested, but not a twenty-first" {
  play(() => {
    (admin, bina) = (stocked(), joined("bina"))
    names: List<Text> = List.filled_by(21, i => "Extra {i + 1}")
    for name in names {
      details = FeatureDetails { name, motif: :stripes, materials: 100, days: 1 }
      _ = admin.send(Server.price_list.add_feature(details))
    }

    tab = bina.open_tab("/design")
    for name in names[..20] { tab.click(name) }
    expect tab.texts(css(".starting-price strong")) == ["₹25,700"]
    tab.type("Name your sari", "Everything")
    tab.type("Your price (₹)", "25000")
    expect daily_pay(tab) == ["₹673"]
    expect tab.texts(css(".removal > div")) == names[..20].map(it => "{it} Without it: ₹704 a day")

    tab.click(names[20])
    expect tab.texts(css("aside .alert")) == ["A sari can have up to 20 features."]
    tab.click("Post this offer")
    wait(15s)
    expect bina.send(Server.orders.mine()).is_empty() and tab.address() == "/design"
  })
}

test "a buyer follows a suggestion, and posts just what they were shown" {
  play(() => {
    (_, bina) = (stocked(), joined("bina"))
    tab = bina.open_tab("/design")
    design_temple_sari(tab, "15000")
    tab.click("Body: Indigo")
    tab.click("Leave out Brocade end panel")
    expect not tab.is_checked("Brocade end panel") and daily_pay(tab) == ["₹983"]
    expect tab.count(css(".sari [data-motif]")) == 2

    tab.set_network(each(:ok, :lost_reply(1)))
    tab.click("Post this offer")
    expect becomes_true(45s, () => tab.is_visible("Indigo silk with peacock accents"))
    expect daily_pay(tab) == ["₹983"] and bina.send(Server.orders.mine()).size == 1
  })
}

test "a buyer's mistakes are explained, and their design stays" {
  play(() => {
    (admin, bina) = (stocked(), joined("bina"))
    tab = bina.open_tab("/design")
    design_temple_sari(tab, "0")
    tab.click("Post this offer")
    expect tab.is_visible("Enter a price in whole rupees, up to 100 crore.")

    tab.type("Your price (₹)", "21000")
    tab.type("Needed by (optional)", "2027-02-28")
    tab.click("Post this offer")
    expect tab.is_visible("That date has passed.")

    tab.type("Needed by (optional)", "")
    retire(admin, "Temple border")
    wait(15s)
    tab.click("Post this offer")
    expect tab.is_visible("The cooperative no longer offers “Temple border”.")
    tab.click("Temple border")
    tab.click("Post this offer")
    expect tab.is_visible("Open") and daily_pay(tab) == ["₹850"]
  })
}

test "the designer follows a change of rates while it's open" {
  play(() => {
    admin = stocked()
    tab = joined("bina").open_tab("/design")
    design_temple_sari(tab, "21000")
    set_minimum(admin, 800)
    expect becomes_true(15s, () => tab.is_visible("Offer ₹22,350"))
    tab.click("Offer ₹22,350")
    expect tab.value("Your price (₹)") == "22350" and daily_pay(tab) == ["₹800"]
  })
}

test "a buyer changes an offer, until a weaver takes it" {
  play(() => {
    (_, bina) = (stocked(), joined("bina"))
    id = posted(bina, 30_000)
    tab = bina.open_tab("/commissions/{id}")
    tab.click("Change")
    tab.click("Zari buttas")
    tab.click("Save changes")
    expect tab.address() == "/commissions/{id}" and daily_pay(tab) == ["₹991"]

    tab.click("Change")
    take_as_shown(weaver("wasim"), id)
    expect becomes_true(15s, () => tab.is_visible("See where it stands"))
  })
}

test "the designer prices a kept feature that's been retired, as the server does" {
  play(() => {
    (admin, bina) = (stocked(), joined("bina"))
    id = posted(bina, 19_900)
    retire(admin, "Temple border")

    // The buttas come first on the price list, and last in the offer.
    tab = bina.open_tab("/commissions/{id}/change")
    tab.click("Zari buttas")
    for screen in ["the designer", "the saved offer"] {
      if screen == "the saved offer" { tab.click("Save changes") }
      expect tab.texts(css(".sums dd")) == ["₹19,900", "₹12,150", "₹7,750", "18 days"]
      expect daily_pay(tab) == ["₹430"] and tab.is_visible("Offer ₹24,750")
      expect suggested(tab) == ["Brocade end panel"]
    }

    expect tab.address() == "/commissions/{id}"
  })
}

test "ordering again copies the design, without what has been retired" {
  play(() => {
    (admin, bina) = (stocked(), joined("bina"))
    id = posted(bina, 21_000)
    take_as_shown(weaver("wasim"), id)
    retire(admin, "Temple border")

    tab = bina.open_tab("/commissions/{id}")
    tab.click("Order this design again")
    expect tab.value("Name your sari") == "Temple sari"
    expect not tab.has_text(css("form"), "Temple border")
    expect tab.texts(css(".starting-price strong")) == ["₹19,050"]
  })
}

test "a price can be typed with commas, as the page writes it" {
  play(() => {
    _ = stocked()
    tab = joined("bina").open_tab("/design")
    design_temple_sari(tab, "25,350")
    expect daily_pay(tab) == ["₹1,000"]
    tab.type("Your price (₹)", "1,60,350")
    expect daily_pay(tab) == ["₹10,000"]
  })
}

test "each feature shows what it adds, and the drawing takes the chosen colors" {
  play(() => {
    _ = stocked()
    tab = joined("bina").open_tab("/design")
    expect tab.has_text(css(".choice", showing: "Brocade"), "+ ₹4,200 materials, 6 days")
    expect tab.has_text(css(".choice", showing: "tassels"), "+ ₹250 materials, 1 day")

    tab.click("Body: Indigo")
    tab.click("Accent: Saffron")
    expect tab.attribute(css(".sari rect[width='430']"), "fill") == "#27337f"
    expect tab.attribute(css(".sari rect[width='150']"), "fill") == "#cf5f14"
  })
}

// The figure, if it's in the window and nothing covers it.
fn figure_in_view(tab: BrowserTab, height: Int) -> List<Text> {
  figure = css(".running-figure strong")
  box = tab.bounding_box(figure)
  expect 0.0 <= box.y and box.y + box.height <= F64(height)
  expect not box.overlaps(tab.bounding_box(css(".shell > header")))
  tab.point_at(figure, 2.0, 2.0)
  tab.texts(figure)
}

test "on a phone, the lowest price or the daily pay stays in view while features are ticked" {
  (width, height) = each((390, 844), (390, 560), (844, 390))
  play(() => {
    _ = stocked()
    tab = joined("bina").open_tab("/design")
    tab.resize(width, height)
    for name in ["Temple border", "Brocade end panel", "Hand-tied tassels"] { tab.click(name) }
    middle = F64(height) / 2.0
    tab.scroll_by(css(".running-figure"), 0.0, tab.bounding_box("Hand-tied tassels").y - middle)
    expect figure_in_view(tab, height) == ["₹20,850"]
    expect (tab.bounding_box("Hand-tied tassels").y - middle).abs() < 5.0

    tab.type("Your price (₹)", "20850")
    tab.click("Zari buttas")
    expect figure_in_view(tab, height) == ["₹483"]
  })
}
