// Emails people when a commission of theirs moves on, since a sari takes weeks and they may not be
// looking at the page. A mail is queued in the change that causes it, so it's sent only if that is
// saved.
//
// Each kind of mail has a queue, and a `letter` that puts it into words. Mail can wait through an
// upgrade, so a queue has to keep its name, and go on reading what an earlier release saved.
import error
import json { Json }
import smtp
import server/backend { Tx }
import server/jobs
import server/mail
import ../share/amounts { rupees }
import ./access { Found }
import ./book { Entry }
import ./mail_settings { Mailer }
import ./state { database }

// ## News of one commission

pub table Event | subject: Str                     | news: Str {
  taken         | "A weaver has taken your order"  | "has been taken by a weaver. Its price and features are now fixed."
  finished      | "Your sari is finished"          | "is off the loom."
  canceled      | "A commission has been canceled" | "has been canceled by the cooperative."
  recorded      | "An entry has been recorded"     | "has a new entry in its cash book."
  voided        | "An entry has been voided"       | "has had an entry voided, which no longer counts."
}

// `details` goes straight before the link. So it's either empty, or ends with a blank line.
data Notice { member_id: Text, commission_id: Text, title: Text, event: Event, details: Text = "" }

Notice is Json { is_saved = true }

data Notices {}

Notices is jobs.Queue {
  name = "notices"
  Value = Notice
}

// Each of `lines` is a line of the mail, between the news and the link.
pub fn tell(edit tx: Tx, member_id: Str, event: Event, found: Found, lines: [Text] = []) {
  title = found.commission.offer.title
  details: Text = if lines.is_empty() { "" } else { "{lines.join("\n")}\n\n" }
  notice = Notice { member_id, commission_id: found.id, title, event, details }
  Notices {}.add(edit tx, member_id, notice)
}

// Tells just the person whose side the entry is on that it has been recorded, or voided.
pub fn tell_of_entry(edit tx: Tx, found: Found, entry: Entry) {
  member_id = found.person_on(entry.kind.side) else panic("only a taken commission has entries")
  event: Event = if entry.voiding is none { :recorded } else { :voided }
  var lines: List<Text> = ["{entry.kind.label}: {rupees(entry.amount)}"]
  if not entry.reference.is_blank() { lines.push("Reference: {entry.reference}") }
  if entry.voiding is some(voiding) { lines.push("Why it was voided: {voiding.reason}") }
  tell(edit tx, member_id, event, found, lines)
}

fn Notice.letter(self, site_url: Href) -> Letter {
  text: Text = "“{@title}” {@event.news}\n\n{@details}{link_to(site_url, @commission_id)}\n"
  Letter { member_id: @member_id, subject: @event.subject, text }
}

// ## A payment in one go, which is about several commissions

data Payment { weaver_id: Text, reference: Text, shares: List<Share> }
pub data Share { commission_id: Text, title: Text, amount: Int }

Payment is Json { is_saved = true }
pub Share is Json { is_saved = true }

data Payments {}

Payments is jobs.Queue {
  name = "payments"
  Value = Payment
}

pub fn tell_of_payment(edit tx: Tx, weaver_id: Str, reference: Str, take shares: List<Share>) {
  Payments {}.add(edit tx, weaver_id, Payment { weaver_id, reference, shares })
}

// Each sari has its link, since two may have the same name.
fn Payment.letter(self, site_url: Href) -> Letter {
  var text: Text = "A payment of {rupees(@shares.sum(it => it.amount))} to you has been recorded.\n"
  if not @reference.is_blank() { text.add("Reference: {@reference}\n") }
  for share in @shares {
    link = link_to(site_url, share.commission_id)
    text.add("\n“{share.title}”: {rupees(share.amount)}\n{link}\n")
  }

  Letter { member_id: @weaver_id, subject: "A payment has been recorded", text }
}

// ## Sending

data Letter { member_id: Text, subject: Text, text: Text }

fn link_to(site_url: Href, commission_id: Str) -> Href { "{site_url}/commissions/{commission_id}" }

// Has the server send every queue's mail until it stops.
pub fn add_senders(edit router: backend.Router) {
  router.background(() => send_from(Notices {}, Notice.letter))
  router.background(() => send_from(Payments {}, Payment.letter))
}

// account_mail logs what's wrong with the settings.
fn send_from<Q: jobs.Queue>(queue: Q, letter_for: concurrent fn(Q.Value, Href) -> Letter) {
  (mailer, site_url) = (mail_settings.mailer(), mail_settings.site_url()) catch _ { return }
  queue.run_calls(database, :one_peer, job => {
    send(mailer, job.idempotency_key, letter_for(job.value, site_url))
  })
}

fn send(mailer: Mailer, key: Str, letter: Letter) {
  member = database.members().get(letter.member_id) else return
  if member.disabled { return }
  address = smtp.Address.parse_international(member.name)
    else fail jobs.give_up(error.other("a member's address can't be mailed"))

  message = smtp.Mail {
    sender: smtp.Mailbox { name: "Days at the Loom", address: mailer.sender },
    to: [smtp.Mailbox { name: "", address }],
    subject: letter.subject,
    text: letter.text,
  }

  with mail.Transport = mailer.relay { jobs.require_sent(mail.try_send(key, message)) }
}
