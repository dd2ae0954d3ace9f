// Every helper that more than one test file uses, apart from `play`, which starts a scene and is in
// main.tests because it needs `main`.
//
// `Server.FILE.NAME(…)` makes the call that the page would. A client's `send` sends it and returns
// the result, or fails as it would on the page. `post_call` returns the whole reply.
import calls { Edit, ExportCall, Seen }
import test_tabs { BrowserTab, css }
import time
import server/scenarios {
  Checkpoint, Reply, TestClient, anonymous, as_user, becomes_true, checkpoint, last_as_reply, wait,
}
import ../share/amounts { DaysWoven, ExtraDays, Price, Wage }
import ../share/cash { Amount, Bearer, Kind, Reference, Side }
import ../share/catalog { Feature, FeatureDetails, Rates }
import ../share/joining { anyone_may_join }
import ../share/offer { Offer, Title }
import ../share/shown { Standing, Terms }
import ./account
import ./cashier
import ./office
import ./orders
import ./owing { Arrears }
import ./payday
import ./people
import ./price_list
import ./reset
import ./roles { Role }
import ./weaving

// ## People

pub fn joined(name: Str) -> TestClient {
  if not anyone_may_join { return invited(name).0 }
  since = checkpoint()
  _ = post_join(name, none)
  as_user(name).with_login(post_join(name, mailed_code(name, since)))
}

pub fn post_join(name: Str, code: Text?) -> Reply {
  anonymous().post_call(Server.account.join(name, "{name}@example.com", "a-password", code))
}

// Returns the code in the newest mail to them, which starts with that or with a link that ends in
// it.
pub fn mailed_code(name: Str, since: Checkpoint) -> Text {
  to_them: Text = "MAIL {name.lower_ascii()}@example.com"
  expect becomes_true(20s, () => not since.outgoing_calls(to_them).is_empty())
  line = copy last_as_reply(since.outgoing_calls(to_them)).body.lines()[0]
  Text(line.cut('#').1 else line)
}

// The settings in `play` add an admin, who is `signed_in("admin")`.
pub fn signed_in(name: Str) -> TestClient {
  signing_in = Server.account.sign_in("{name}@example.com", "a-password")
  as_user(name).with_login(anonymous().post_call(signing_in))
}

// Returns the code in the link that's mailed to them.
pub fn send_invitation(sender: TestClient, name: Str, role: Role, shown_as: Str? = none) -> Text {
  since = checkpoint()
  sender.send(Server.people.invite(shown_as else name, "{name}@example.com", role))
  mailed_code(name, since)
}

// Returns someone who has accepted the admin's invitation, and their account's id.
pub fn invited(name: Str, role: Role = :buyer, shown_as: Str? = none) -> (TestClient, Text) {
  admin = signed_in("admin")
  code = send_invitation(admin, name, role, shown_as)
  anonymous().send(Server.reset.set_password(code, "a-password"))
  (signed_in(name), id_of(admin, name))
}

pub fn weaver(name: Str) -> TestClient { invited(name, :weaver).0 }

pub fn id_of(staff: TestClient, name: Str) -> Text {
  everyone = staff.send(Server.people.list())
  copy (everyone.first_where(it => it.email == "{name}@example.com") else panic("not listed")).id
}

pub fn join_by_form(tab: BrowserTab, name: Str) {
  if not anyone_may_join {
    _ = invited(name)
    return sign_in_by_form(tab, name, "a-password")
  }

  tab.click("Create an account")
  tab.type("Email", "{name}@example.com")
  tab.type("Name", name)
  tab.type("Password", "a-password")
  since = checkpoint()
  tab.click("Join")
  tab.type("Code", mailed_code(name, since))
  tab.click("Join")
}

pub fn sign_in_by_form(tab: BrowserTab, name: Str, password: Str) {
  tab.type("Email", "{name}@example.com")
  tab.type("Password", password)
  tab.click("Sign in")
}

// ## The price list

// Loads the starter list, and returns the admin who did.
pub fn stocked() -> TestClient {
  admin = signed_in("admin")
  admin.send(Server.price_list.load_starter_list())
  admin
}

pub fn feature_named(user: TestClient, name: Str) -> Feature {
  features = user.send(Server.price_list.get()).features
  copy (features.first_where(it => it.details.name == name) else panic("it isn't listed"))
}

pub fn set_minimum(coordinator: TestClient, daily_minimum: Wage) {
  edit_rates(coordinator, it => { it.daily_minimum = daily_minimum })
}

pub fn edit_rates(coordinator: TestClient, make_edit: fn(edit Rates)) {
  rates = coordinator.send(Server.price_list.get()).rates else panic("no rates are set")
  var edited = copy rates
  make_edit(edit edited)
  _ = coordinator.send(Server.price_list.set_rates(Edit<Rates?>.of(rates, edited)))
}

pub fn edit_feature(coordinator: TestClient, name: Str, make_edit: fn(edit FeatureDetails)) {
  feature = feature_named(coordinator, name)
  var details = copy feature.details
  make_edit(edit details)
  _ = coordinator.send(
    Server.price_list.update_feature(feature.id, Edit.of(feature.details, details))
  )
}

pub fn set_tassel_days(coordinator: TestClient, days: ExtraDays) {
  edit_feature(coordinator, "Hand-tied tassels", it => { it.days = days })
}

pub fn retire(coordinator: TestClient, name: Str) {
  coordinator.send(Server.price_list.set_retired(feature_named(coordinator, name).id, true))
}

// ## Offers and commissions

// The design that most tests order. From the starter list it takes ₹10,350 of materials and 15
// days, so its lowest price is ₹20,850.
pub fn temple_sari(buyer: TestClient, price: Price, title: Title = "Temple sari") -> Offer {
  names = ["Temple border", "Brocade end panel", "Hand-tied tassels"]
  Offer { title, price, feature_ids: names.map(name => feature_named(buyer, name).id) }
}

// Posts the temple sari, and returns its id.
pub fn posted(buyer: TestClient, price: Price, title: Title = "Temple sari") -> Text {
  buyer.send(Server.orders.post(temple_sari(buyer, price, title)))
}

pub fn terms_of(user: TestClient, id: Str) -> Terms { user.send(Server.orders.one(id)).terms }

pub fn set_price(buyer: TestClient, id: Str, price: Price) {
  offer = terms_of(buyer, id).offer
  _ = buyer.send(Server.orders.revise(id, Edit.of(offer, Offer { ..offer, price })))
}

pub fn withdraw_as_shown(buyer: TestClient, id: Str) {
  buyer.send(Server.orders.withdraw(Seen.of(terms_of(buyer, id))))
}

// A scene starts on 1 March 2027.
pub fn march(day: Int) -> time.Date { time.Date.of(2027, 3, day) else panic("no such day") }

pub fn take_as_shown(user: TestClient, id: Str) { user.send(taking(terms_of(user, id))) }

pub fn taking(seen: Terms) -> ExportCall<()> { Server.weaving.take_on(Seen.of(seen)) }

// Posts an offer, has the weaver take it and work on it, and returns its id. Unless another is
// given, the offer is the temple sari at its lowest price.
pub fn taken_sari(
  buyer: TestClient,
  taker: TestClient,
  offer: Offer? = none,
  days_woven: DaysWoven = 0,
  is_finished: Bool = false,
) -> Text {
  id = buyer.send(Server.orders.post(offer else temple_sari(buyer, 20_850)))
  take_as_shown(taker, id)
  if days_woven > 0 { record_days(taker, id, days_woven) }
  if is_finished { finish(taker, id) }
  id
}

pub fn record_days(user: TestClient, id: Str, total: DaysWoven) {
  so_far = user.send(Server.orders.one(id)).days_woven
  user.send(Server.weaving.add_days(id, total - so_far))
}

pub fn finish(user: TestClient, id: Str) {
  user.send(Server.weaving.finish(Seen.of(terms_of(user, id))))
}

// What the page would send back with a decision about money.
pub fn as_shown(user: TestClient, id: Str) -> Seen<Standing> {
  Seen.of(user.send(Server.orders.one(id)).standing())
}

pub fn cancel_as_shown(user: TestClient, id: Str, bearer: Bearer? = :buyer) {
  user.send(Server.office.cancel(as_shown(user, id), "The loom broke.", bearer))
}

// ## Cash books

pub fn enter(user: TestClient, id: Str, kind: Kind, amount: Amount, reference: Reference = "") {
  user.send(Server.cashier.record(as_shown(user, id), kind, amount, reference))
}

pub fn void_entry(user: TestClient, id: Str, side: Side, at: Int) {
  shown = user.send(Server.orders.one(id))
  entries = (if side is :buyer { shown.buyer_side } else { shown.weaver_side })?.entries else []
  user.send(Server.cashier.void(as_shown(user, id), entries[at].id, "A slip."))
}

// What the buyer owes and is owed back, and what the weaver is owed and has to return.
pub fn balances(coordinator: TestClient, id: Str) -> List<Int> {
  shown = coordinator.send(Server.orders.one(id))
  (some(buyer), some(taker)) =
    (shown.buyer_side?.balance, shown.weaver_side?.balance) else return []
  [buyer.owed, buyer.owed_back, taker.owed, taker.owed_back]
}

// The entries on the weaver's side of a commission.
pub fn entries_on(user: TestClient, id: Str) -> List<Text> {
  entries = user.send(Server.orders.one(id)).weaver_side?.entries else []
  entries.map(it => Text("{it.kind.name} {it.amount} {it.reference}".trim()))
}

// ## Paying a weaver in one go

pub fn arrears_as_shown(user: TestClient, weaver_id: Str) -> Seen<Arrears> {
  Seen.of(user.send(Server.payday.position(weaver_id)).arrears)
}

pub fn pay_as_shown(user: TestClient, weaver_id: Str, amount: Amount, reference: Reference = "") {
  user.send(Server.payday.pay(arrears_as_shown(user, weaver_id), amount, reference))
}

pub data Saris {
  admin: TestClient,
  bina: TestClient,
  wasim: TestClient,
  wasim_id: Text,
  a: Text,
  b: Text,
  c: Text,
}

// Wasim is owed ₹9,700 on A, ₹2,800 on B and ₹17,186 on C, which were posted in the other order.
pub fn three_saris() -> Saris {
  (admin, bina, (wasim, wasim_id)) = (stocked(), joined("bina"), invited("wasim", :weaver))
  (c, b) = (posted(bina, 25_000, "C"), posted(bina, 20_850, "B"))
  a = bina.send(Server.orders.post(Offer { title: "A", price: 9_700 }))
  for id in [copy a, copy b, copy c] {
    take_as_shown(wasim, id)
    wait(24h)
  }

  finish(wasim, a)
  record_days(wasim, b, 4)
  enter(admin, b, :paid, 10_350)
  record_days(wasim, c, 7)
  cancel_as_shown(admin, c, :cooperative)
  Saris { admin, bina, wasim, wasim_id, a, b, c }
}

// A fourth sari leaves Wasim with ₹10,350 to return.
pub fn Saris.overpay(self) -> Text {
  id = taken_sari(@bina, @wasim)
  enter(@admin, id, :paid, 10_350)
  cancel_as_shown(@admin, id, none)
  id
}

// The entries on A, B and C, apart from the one that B began with.
pub fn Saris.new_entries(self) -> List<List<Text>> {
  [entries_on(@admin, @a), entries_on(@admin, @b)[1..], entries_on(@admin, @c)]
}

pub fn Saris.owed(self) -> List<Int> { [@a, @b, @c].map(id => balances(@admin, id)[2]) }

// ## The page

pub fn design_temple_sari(tab: BrowserTab, price: Str) {
  for name in ["Temple border", "Brocade end panel", "Hand-tied tassels"] { tab.click(name) }
  tab.type("Name your sari", "Temple sari")
  tab.type("Your price (₹)", price)
}

// The features that are ticked in the designer.
pub fn ticked(tab: BrowserTab) -> List<Text> {
  tab.texts(css(".choice strong")).filter(name => tab.is_checked(name))
}

pub fn daily_pay(tab: BrowserTab) -> List<Text> { tab.texts(css(".daily-pay strong")) }

// Returns the text of one part of each card in a list.
pub fn in_cards(tab: BrowserTab, list: Str, part: Str) -> List<Text> {
  tab.texts(css("[aria-label='{list}'] {part}"))
}

// The last line of each side that's shown.
pub fn whats_left(tab: BrowserTab) -> List<Text> { tab.texts(css(".balance .total")) }

// Ticks one option in a filter of the ledger's.
pub fn filter_by(tab: BrowserTab, column: Str, option: Str) {
  tab.click("Filter by {column}")
  tab.click(option)
  tab.press("escape")
}
