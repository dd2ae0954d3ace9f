// What has to be true of every screen.
import test_tabs { BrowserTab, css }
import server/scenarios
import ./account { joined }
import ./loom { finish }
import ./main { play }
import ./orders { posted }
import ./people { invited }
import ./price_list { stocked }
import ./roles { Role }
import ./weaving { take_as_shown }

with scenarios, test_tabs

test "no link leads to a refusal, whatever a weaver's role has become" {
  set_time_limit(2m)
  (role, has_work_in_hand) = (Role.all[each(0..Role.all.size)], each(true, false))
  play(() => {
    (admin, bina, (wasim, wasim_id)) = (stocked(), joined("bina"), invited("wasim", :weaver))
    taken = posted(bina, 21_000, "Taken")
    _ = (posted(bina, 15_000, "Short"), posted(wasim, 21_000, "His own"))
    take_as_shown(wasim, taken)
    if not has_work_in_hand { finish(wasim, taken) }
    admin.send(Server.people.set_role(wasim_id, role))

    tab = wasim.open_tab("/")
    var found: List<Text> = [tab.address()], visited = Set<Text>()
    while found.pop() is some(address) {
      if visited.has(address) { continue }
      visited.add(address)
      tab.visit(address)
      expect tab.texts(css(".dead-end h1")) == []
      found.append(links_on(tab))
    }

    expect visited.has("/loom") and visited.has("/commissions/{taken}")
  })
}

fn links_on(tab: BrowserTab) -> List<Text> {
  tab.texts(css("a[href]")).filter_map(text => tab.attribute(css("a[href]", text: text), "href"))
}
