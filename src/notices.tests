import test_tabs { css }
import server/scenarios { Checkpoint, checkpoint, last_as_reply, wait }
import ../share/cash { Kind }
import ./helpers {
  arrears_as_shown, cancel_as_shown, enter, finish, invited, joined, pay_as_shown, posted,
  set_minimum, signed_in, stocked, take_as_shown, taken_sari, three_saris, void_entry, weaver,
}
import ./ledger
import ./main { play, play_on }
import ./payday
import ./people

with scenarios

// Returns the lines of the one mail that they've been sent, or none if there's no mail.
fn mail_to(name: Str, since: Checkpoint) -> List<Text>? {
  wait(20s)
  sent = since.outgoing_calls("MAIL {name}@example.com")
  if sent.is_empty() { return none }
  expect sent.size == 1
  last_as_reply(sent).body.lines().map(line => Text(line))
}

test "a buyer is mailed when their order is taken, and when it's finished" {
  play(() => {
    (_, bina, wasim) = (stocked(), joined("bina"), weaver("wasim"))
    var since = checkpoint()
    expect take_as_shown(wasim, posted(bina, 100)) fails _
    expect mail_to("bina", since) is none

    id = posted(bina, 21_000)
    take_as_shown(wasim, id)
    expect mail_to("bina", since) is some([news, _, link])
      and news.starts_with("“Temple sari” has been taken by a weaver.")
      and link == "https://app.example/commissions/{id}"

    since = checkpoint()
    finish(wasim, id)
    expect mail_to("bina", since) is some(["“Temple sari” is off the loom.", ..])
    expect mail_to("wasim", since) is none
  })
}

test "a weaver is mailed if their commission is canceled, as its buyer is" {
  play(() => {
    (admin, bina, wasim) = (stocked(), joined("bina"), weaver("wasim"))
    id = posted(bina, 21_000)
    take_as_shown(wasim, id)
    wait(20s)
    since = checkpoint()
    cancel_as_shown(admin, id)
    for name in ["bina", "wasim"] {
      expect mail_to(name, since)
        is some(["“Temple sari” has been canceled by the cooperative.", ..])
    }
  })
}

test "a commission's mail goes to nobody else, and a change of rates sends none" {
  play(() => {
    (admin, bina, wasim, _) = (stocked(), joined("bina"), weaver("wasim"), weaver("valli"))
    since = checkpoint()
    (id, _) = (posted(bina, 30_000, "Meera's surprise"), posted(bina, 21_000))
    set_minimum(admin, 800)
    wait(20s)
    expect since.outgoing_calls("MAIL").is_empty()

    take_as_shown(wasim, id)
    cancel_as_shown(admin, id)
    wait(20s)
    since.check_places_reached(
      [("the title", "Meera's surprise"), ("the reason", "The loom broke.")],
      """
        the title: mail to bina@example.com
        the title: mail to wasim@example.com
        the reason: nowhere
        """,
    )
  })
}

test "a disabled buyer isn't mailed, though their weaver still is" {
  play(() => {
    (admin, (bina, bina_id), wasim) = (stocked(), invited("bina"), weaver("wasim"))
    id = posted(bina, 21_000)
    take_as_shown(wasim, id)
    wait(20s)
    since = checkpoint()
    admin.send(Server.people.set_disabled(bina_id, true))
    cancel_as_shown(admin, id)
    expect mail_to("wasim", since) is not none and mail_to("bina", since) is none
  })
}

test "each entry and voiding is mailed to the person whose side it's on, and not to the other" {
  play(() => {
    (admin, bina, wasim) = (stocked(), joined("bina"), weaver("wasim"))
    id = taken_sari(bina, wasim, days_woven: 20, is_finished: true)
    wait(20s)
    link = "https://app.example/commissions/{id}"
    for (kind, person, other, words) in [
      (Kind.received, "bina", "wasim", "Received from the buyer"),
      (Kind.refunded, "bina", "wasim", "Refunded to the buyer"),
      (Kind.paid, "wasim", "bina", "Paid to the weaver"),
      (Kind.returned, "wasim", "bina", "Returned by the weaver"),
      (Kind.top_up, "wasim", "bina", "Top-up for the weaver"),
    ] {
      since = checkpoint()
      enter(admin, id, kind, 2_000)
      expect mail_to(person, since)?.join("|")
        == "“Temple sari” has a new entry in its cash book.||{words}: ₹2,000||{link}"
      expect mail_to(other, since) is none
    }

    enter(admin, id, :received, 500, "UPI 4471")
    for (side, person, other, details) in [
      (cash.Side.buyer, "bina", "wasim", "Received from the buyer: ₹500|Reference: UPI 4471"),
      (cash.Side.weaver, "wasim", "bina", "Top-up for the weaver: ₹2,000"),
    ] {
      wait(20s)
      since = checkpoint()
      void_entry(admin, id, side, 2)
      news = "“Temple sari” has had an entry voided, which no longer counts."
      expect mail_to(person, since)?.join("|")
        == "{news}||{details}|Why it was voided: A slip.||{link}"
      expect mail_to(other, since) is none
    }
  })
}

test "a payment in one go sends just one mail, to the weaver, and a refused one sends none" {
  play(() => {
    saris = three_saris()
    (admin, id, link) = (saris.admin, saris.wasim_id, "https://app.example/commissions")
    wait(20s)
    var since = checkpoint()
    expect pay_as_shown(admin, id, 29_687) fails _
    expect saris.wasim.send(Server.payday.pay(arrears_as_shown(admin, id), 1, "")) fails _
    expect mail_to("wasim", since) is none

    pay_as_shown(admin, id, 29_000, "NEFT 88")
    expect mail_to("wasim", since) == some([
      "A payment of ₹29,000 to you has been recorded.",
      "Reference: NEFT 88",
      "",
      "“A”: ₹9,700",
      "{link}/{saris.a}",
      "",
      "“B”: ₹2,800",
      "{link}/{saris.b}",
      "",
      "“C”: ₹16,500",
      "{link}/{saris.c}",
    ])
    expect since.outgoing_calls("MAIL").size == 1

    since = checkpoint()
    pay_as_shown(admin, id, 86)
    expect mail_to("wasim", since)?.join("|")
      == "A payment of ₹86 to you has been recorded.||“C”: ₹86|{link}/{saris.c}"

    since = checkpoint()
    admin.send(Server.people.set_disabled(id, true))
    pay_as_shown(admin, id, 600)
    expect mail_to("wasim", since) is none and saris.owed() == [0, 0, 0]
  })
}

test "a notice that an earlier release queued can still be read" {
  queued = `{"member_id":"m1","commission_id":"c1","title":"Sari","event":"taken"}`
  expect json.decode<Notice>(queued).details == ""
}

// This is the data folder that an earlier release wrote in a scene, with the relay down. On the
// temple sari it had recorded ₹10,350 from Bina, and paid Wasim ₹5,000 in one go.
const with_queued_mail = embed "with_queued_mail/"

test "the mail that an earlier release queued goes out once, in the same words" with test_tabs {
  play_on(with_queued_mail, () => {
    since = checkpoint()
    wait(48h)  // Every scene numbers its requests alike, so the store has to forget the old ones.
    admin = signed_in("admin")
    expect admin.open_tab("/ledger").texts(css("tbody td"))[4..]
      == ["₹20,850", "₹10,500", "0 of 15", "₹700", "₹0", "₹5,350 to pay"]

    link: Text = "https://app.example/commissions/{admin.send(Server.ledger.entries())[0].id}"
    expect mail_to("bina", since) == some([
      "“Temple sari” has a new entry in its cash book.",
      "",
      "Received from the buyer: ₹10,350",
      "Reference: UPI 1",
      "",
      link,
    ])
    expect mail_to("wasim", since) == some([
      "A payment of ₹5,000 to you has been recorded.",
      "Reference: NEFT 2",
      "",
      "“Temple sari”: ₹5,000",
      link,
    ])
    expect since.outgoing_calls("MAIL").map(it => it.header("subject")).sorted()
      == ["A payment has been recorded", "An entry has been recorded"]
  })
}
