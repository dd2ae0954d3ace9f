// Emails people when a commission of theirs moves on, since a sari takes weeks and they may not be
// looking at the page.
import error
import json { Json }
import smtp
import server/backend { Tx }
import server/jobs
import server/mail
import ../share/amounts { rupees }
import ../share/cash { Amount }
import ../share/payout { Debt }
import ./access { Found }
import ./book { Entry }
import ./mail_settings { Mailer }
import ./state { database }

pub table Event | subject: Str                     | news: Str {
  taken         | "A weaver has taken your order"  | "has been taken by a weaver. Its price and features are now fixed."
  finished      | "Your sari is finished"          | "is off the loom."
  canceled      | "A commission has been canceled" | "has been canceled by the cooperative."
  recorded      | "An entry has been recorded"     | "has a new entry in its cash book."
  voided        | "An entry has been voided"       | "has had an entry voided, which no longer counts."
}

data Notice { member_id: Text, commission_id: Text, title: Text, event: Event, details: Text = "" }

Notice is Json { is_saved = true }

data Notices {}

Notices is jobs.Queue {
  name = "notices"
  Value = Notice
}

// The mail is queued in the same change, so it's sent only if that is saved.
pub fn tell(edit tx: Tx, member_id: Str, event: Event, found: Found, details: Str = "") {
  title = found.commission.offer.title
  notice = Notice { member_id, commission_id: found.id, title, event, details }
  Notices {}.add(edit tx, member_id, notice)
}

// Tells just the person whose side the entry is on that it has been recorded, or voided.
pub fn tell_of_entry(edit tx: Tx, found: Found, entry: Entry) {
  member_id = found.person_on(entry.kind.side) else panic("only a taken commission has entries")
  var details: Text = "{entry.kind.label}: {rupees(entry.amount)}\n"
  if not entry.reference.is_blank() { details.add("Reference: {entry.reference}\n") }
  if entry.voiding is some(voiding) { details.add("Why it was voided: {voiding.reason}\n") }
  tell(
    edit tx,
    member_id,
    if entry.voiding is none { :recorded } else { :voided },
    found,
    details: "{details}\n",
  )
}

// A payment in one go is about several commissions, so it isn't a Notice.
data Payment { weaver_id: Text, reference: Text, shares: List<Share> }
data Share { commission_id: Text, title: Text, amount: Int }

Payment is Json { is_saved = true }
Share is Json { is_saved = true }

data Payments {}

Payments is jobs.Queue {
  name = "payments"
  Value = Payment
}

pub fn tell_of_payment(
  edit tx: Tx,
  weaver_id: Str,
  reference: Str,
  debts: [Debt],
  amounts: [Amount],
) {
  shares = List.filled_by(amounts.size, at => {
    Share { commission_id: debts[at].id, title: debts[at].title, amount: amounts[at] }
  })

  Payments {}.add(edit tx, weaver_id, Payment { weaver_id, reference, shares })
}

// Sends the queued mail until the server stops. account_mail logs what's wrong with the settings.
pub fn send_all() {
  (mailer, site_url) = (mail_settings.mailer(), mail_settings.site_url()) catch _ { return }
  Notices {}.run_calls(database, :one_peer, job => {
    notice = job.value
    link: Href = "{site_url}/commissions/{notice.commission_id}"
    text = "“{notice.title}” {notice.event.news}\n\n{notice.details}{link}\n"
    send(mailer, job.idempotency_key, notice.member_id, notice.event.subject, text)
  })
}

pub fn send_payments() {
  (mailer, site_url) = (mail_settings.mailer(), mail_settings.site_url()) catch _ { return }
  Payments {}.run_calls(database, :one_peer, job => {
    text = job.value.text(site_url)
    send(mailer, job.idempotency_key, job.value.weaver_id, "A payment has been recorded", text)
  })
}

// Each sari has its link, since two may have the same name.
fn Payment.text(self, site_url: Href) -> Text {
  var text: Text = "A payment of {rupees(@shares.sum(it => it.amount))} to you has been recorded.\n"
  if not @reference.is_blank() { text.add("Reference: {@reference}\n") }
  for share in @shares {
    link: Href = "{site_url}/commissions/{share.commission_id}"
    text.add("\n“{share.title}”: {rupees(share.amount)}\n{link}\n")
  }

  text
}

fn send(mailer: Mailer, key: Str, member_id: Str, subject: Str, text: Str) {
  member = database.members().get(member_id) else return
  if member.disabled { return }
  address = smtp.Address.parse_international(member.name)
    else fail jobs.give_up(error.other("a member's address can't be mailed"))

  message = smtp.Mail {
    sender: smtp.Mailbox { name: "Days at the Loom", address: mailer.sender },
    to: [smtp.Mailbox { name: "", address }],
    subject,
    text,
  }

  with mail.Transport = mailer.relay { jobs.require_sent(mail.try_send(key, message)) }
}
