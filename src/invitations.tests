// What becomes of an invitation when whoever sent it is disabled or demoted.
import test_tabs
import server/scenarios { TestClient, anonymous, checkpoint, kill, start, wait }
import ./account
import ./helpers { id_of, invited, joined, send_invitation, signed_in }
import ./main { play, play_on }
import ./people
import ./reset
import ./roles { Role }

with scenarios

fn link_works(code: Str) -> Bool {
  anonymous().send(Server.reset.set_password(code, "a-password")) catch e {
    expect e.message == "This link has been used or has expired."
    return false
  }

  true
}

fn everyone(admin: TestClient) -> List<Text> {
  admin.send(Server.people.list()).map(it => "{it.name} {it.role.name}").sorted()
}

test "disabling an admin ends the invitations that nobody has accepted, for good" with test_tabs {
  play(() => {
    (deva, deva_id) = invited("deva", :admin)
    x_code = send_invitation(deva, "x", :admin)
    expect link_works(send_invitation(deva, "y", :weaver))
    kill()
    start([])

    admin = signed_in("admin")
    tab = admin.open_tab("/people")
    expect tab.is_visible("x@example.com")
    tab.click("Change deva@example.com")
    tab.click("Disable")
    tab.click("Disable them")
    expect not link_works(x_code) and not tab.is_visible("x@example.com")
    expect signed_in("y").send(Server.account.me()).abilities.has(:weave)

    admin.send(Server.people.set_disabled(deva_id, false))
    expect not link_works(x_code)
    expect everyone(admin) == ["Admin admin", "deva admin", "y weaver"]
    expect link_works(send_invitation(admin, "x", :buyer))
  })
}

test "demoting a coordinator ends the invitations that they were the last to send" {
  role = Role.all[each(0..Role.all.size)]
  play(() => {
    (admin, (chitra, chitra_id)) = (signed_in("admin"), invited("chitra", :coordinator))
    (p_code, _) = (send_invitation(chitra, "p", :weaver), send_invitation(chitra, "q", :weaver))
    q_code = send_invitation(admin, "q", :weaver)
    admin.send(Server.people.set_role(chitra_id, role))
    expect link_works(p_code) == (role is :coordinator | :admin)
    expect link_works(q_code)
  })
}

test "a withdrawn invitee can't get a new link, and may join as a buyer like anyone else" {
  play(() => {
    (deva, deva_id) = invited("deva", :admin)
    _ = send_invitation(deva, "x", :admin)
    signed_in("admin").send(Server.people.set_role(deva_id, :coordinator))
    wait(1h)

    since = checkpoint()
    anonymous().send(Server.reset.send_link("x@example.com"))
    wait(1m)
    expect since.outgoing_calls("MAIL").is_empty()
    expect joined("x").send(Server.account.me()).abilities == []
  })
}

test "a crash doesn't disable someone and leave their invitation, or the reverse" {
  play(() => {
    (deva, deva_id) = invited("deva", :admin)
    (code, admin) = (send_invitation(deva, "x", :admin), signed_in("admin"))
    _ = simulate(() => admin.post_call(Server.people.set_disabled(deva_id, true)))
    expect link_works(code) != admin.send(Server.people.list()).any(it => it.is_disabled)
  })
}

// This is the data folder that the last release which saved no senders wrote, in a scene. Deva is
// an admin, and has invited X as another.
const before_senders = embed "before_senders/"
const old_code = "75c01ed0281f488b07fa14cb1a61abdn"

test "an invitation whose sender isn't known stays, unless it has been sent again" {
  is_sent_again = each(false, true)
  play_on(before_senders, () => {
    wait(48h)  // Every scene numbers its requests alike, so the store has to forget the old ones.
    code = if is_sent_again { send_invitation(signed_in("deva"), "x", :admin) } else { old_code }
    admin = signed_in("admin")
    admin.send(Server.people.set_disabled(id_of(admin, "deva"), true))
    expect link_works(code) != is_sent_again
  })
}

// ## A plain model

type Person = deva | chitra | p | q

// A sender of none is the first admin, who also takes the other steps.
type Step =
  | invite(sender: Person?, invitee: Person, Role)
  | accept(Person)
  | set_role(Person, Role)
  | set_disabled(Person, Bool)
  | withdraw(Person)
  | restart

type Steps = List<Step> where it.size <= 10

data Account { role: Role, has_accepted: Bool = false, is_disabled: Bool = false, sender: Person? }

fn may_invite(sender: Account?, role: Role, invitee: Account?) -> Bool {
  Account { role: own_role, has_accepted, is_disabled, .. } = sender else return false
  is_allowed = own_role is :admin
    or (own_role is :coordinator
      and role is :buyer | :weaver
      and (invitee?.role else :buyer) is :buyer | :weaver)
  has_accepted and not is_disabled and is_allowed
}

// Each of the two has an invitation out when the generated steps begin.
const opening: List<Step> = [
  :invite(none, :deva, :admin),
  :accept(:deva),
  :invite(some(:deva), :chitra, :coordinator),
  :accept(:chitra),
  :invite(some(:deva), :p, :admin),
  :invite(some(:chitra), :q, :weaver),
]

fn agrees_with_model(steps: [Step]) {
  play(() => {
    admin = signed_in("admin")
    var accounts = Map<Person, Account>(), links = Map<Person, Text>()
    for step in opening + steps {
      match step {
        :invite(sender, invitee, role) => {
          earlier = accounts.get(invitee)
          if earlier is some(it) and (it.has_accepted or it.is_disabled) { continue }
          if sender is some(it) and not may_invite(accounts.get(it), role, earlier) { continue }
          links[invitee] = send_invitation(signed_in(sender?.name else "admin"), invitee.name, role)
          accounts[invitee] = Account { role, sender }
        }
        :accept(person) => {
          code = links.swap_remove(person) else continue
          expect link_works(code) == accounts.has(person)
          if edit accounts.get(person) is some(it) { it.has_accepted = true }
        }
        :set_role(person, role) => {
          was = accounts.get(person)?.role else continue
          admin.send(Server.people.set_role(id_of(admin, person.name), role))
          accounts[person].role = role
          if Int(role) < Int(was) {
            accounts.retain((_, it) => it.has_accepted or it.sender != person)
          }
        }
        :set_disabled(person, is_disabled) => {
          if not accounts.has(person) { continue }
          admin.send(Server.people.set_disabled(id_of(admin, person.name), is_disabled))
          accounts[person].is_disabled = is_disabled
          if is_disabled {
            _ = links.swap_remove(person)  // Disabling an invitee has always ended their own link.
            accounts.retain((_, it) => it.has_accepted or it.sender != person)
          }
        }
        :withdraw(person) => {
          if accounts.get(person)?.has_accepted != false { continue }
          admin.send(Server.people.withdraw(id_of(admin, person.name)))
          _ = accounts.swap_remove(person)
        }
        :restart => {
          kill()
          start([])
        }
      }

      expected = accounts.map((person, it) => "{person.name} {it.role.name}")
      expect everyone(admin) == ["Admin admin"] + expected.sorted()
    }

    for person, code in links { expect link_works(code) == accounts.has(person) }
  })
}

test "the accounts and the links that work agree with a plain model" (steps: Steps) {
  set_time_limit(3m)
  agrees_with_model(steps)
}

test "every change to a sender is tried, after every change to their invitee" {
  set_time_limit(3m)
  (sender, invitee) = each((Person.deva, Person.p), (Person.chitra, Person.q))
  lead_in: List<Step> = each(
    [],
    [:accept(invitee)],
    [:set_role(invitee, :admin)],
    [:set_disabled(invitee, true)],
    [:withdraw(invitee)],
    [:invite(none, invitee, :buyer)],
    [:invite(none, invitee, :buyer), :invite(some(sender), invitee, :buyer)],
    [:set_role(sender, :admin)],
  )
  changes = Role.all.map(role => Step.set_role(sender, role))
    + [Step.set_disabled(sender, true), Step.set_disabled(sender, false)]
  undoing: List<Step> = [:set_disabled(sender, false), :set_role(sender, :admin)]
  agrees_with_model(lead_in + [changes[each(0..changes.size)]] + undoing)
}
