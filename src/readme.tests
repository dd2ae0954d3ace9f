// The example in README.md, step by step from an empty folder of data. Change the two together.
import test_tabs { css, open_tab }
import server/scenarios { checkpoint }
import ./helpers { daily_pay, design_temple_sari, join_by_form, mailed_code, sign_in_by_form }
import ./main { play }

test "the example leads from a first start to a weaver taking a sari" with scenarios, test_tabs {
  play(() => {
    tab = open_tab("/")
    sign_in_by_form(tab, "admin", "a-password")
    tab.click("Start from an example list")
    expect tab.texts(css(".stats dd")) == ["₹700", "₹5,500", "6 days"]

    since = checkpoint()
    for label in ["People", "Invite someone"] { tab.click(label) }
    tab.type("Their name", "Wasim")
    tab.type("Their email", "wasim@example.com")
    tab.type("Their role", "Weaver")
    for label in ["Invite", "Your account", "Sign out"] { tab.click(label) }

    join_by_form(tab, "bina")
    expect tab.address() == "/design"
    design_temple_sari(tab, "15000")
    expect daily_pay(tab) == ["₹310"] and tab.has_text(css(".lowest"), "₹20,850 (₹5,850 more)")
    expect tab.texts(css(".removal > div")) == ["Brocade end panel Without it: ₹983 a day"]
    tab.click(css("button", text: "Offer it"))
    expect tab.value("Your price (₹)") == "20850" and daily_pay(tab) == ["₹700"]
    for label in ["Post this offer", "Your account", "Sign out"] { tab.click(label) }

    tab.visit("/reset#{mailed_code("wasim", since)}")
    tab.type("Password", "a-password")
    for label in ["Set password", "Sign in with it"] { tab.click(label) }
    sign_in_by_form(tab, "wasim", "a-password")
    expect tab.address() == "/board" and tab.texts(css(".pay")) == ["₹700"]
    for label in ["Temple sari", "Take this commission", "Take it"] { tab.click(label) }
    expect tab.is_visible("On the loom") and tab.is_visible("Taken by Wasim")
  })
}
