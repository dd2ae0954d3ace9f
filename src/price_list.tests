import test_tabs
import server/scenarios { anonymous }
import ./account { joined }
import ./main { play }

with scenarios

test "a new cooperative lists no features, and a visitor can't read the list" with test_tabs {
  play(() => {
    expect joined("bina").open_tab("/").is_visible("No features are listed yet.")
    expect anonymous().send(Server.price_list.get()) fails e and e.kind is :signed_out
  })
}
