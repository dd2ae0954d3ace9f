// What becomes of an invitation when whoever sent it is disabled or demoted.
import test_tabs { css }
import server/scenarios { TestClient, anonymous, checkpoint, kill, start }
import ./account { mailed_code, signed_in }
import ./main { play }
import ./people { invited }
import ./reset
import ./roles { Role }

with scenarios

// Returns the code in the link that's mailed to them.
fn invite(sender: TestClient, name: Str, role: Role) -> Text {
  since = checkpoint()
  sender.send(Server.people.invite(name, "{name}@example.com", role))
  mailed_code(name, since)
}

fn link_works(code: Str) -> Bool {
  status = anonymous().post_call(Server.reset.set_password(code, "a-password")).status()
  expect status is 200 | 403
  status == 200
}

fn everyone(admin: TestClient) -> List<Text> {
  admin.send(Server.people.list()).map(it => "{it.name} {it.role.name}").sorted()
}

test "disabling an admin ends the invitations that nobody has accepted, for good" with test_tabs {
  play(() => {
    (deva, deva_id) = invited("deva", :admin)
    x_code = invite(deva, "x", :admin)
    expect link_works(invite(deva, "y", :weaver))
    kill()
    start([])

    admin = signed_in("admin")
    tab = admin.open_tab("/people")
    expect tab.is_visible("x@example.com")
    tab.click("Change deva@example.com")
    tab.click("Disable")
    tab.click("Disable them")
    expect not link_works(x_code) and not tab.is_visible("x@example.com")
    expect signed_in("y").send(Server.account.me()).abilities.has(:weave)

    admin.send(Server.people.set_disabled(deva_id, false))
    expect not link_works(x_code)
    expect everyone(admin) == ["Admin admin", "deva admin", "y weaver"]
    expect link_works(invite(admin, "x", :buyer))
  })
}

test "demoting a coordinator ends the invitations that they were the last to send" {
  role = Role.all[each(0..Role.all.size)]
  play(() => {
    (admin, (chitra, chitra_id)) = (signed_in("admin"), invited("chitra", :coordinator))
    (p_code, _) = (invite(chitra, "p", :weaver), invite(chitra, "q", :weaver))
    q_code = invite(admin, "q", :weaver)
    admin.send(Server.people.set_role(chitra_id, role))
    expect link_works(p_code) == (role is :coordinator | :admin)
    expect link_works(q_code)
  })
}
