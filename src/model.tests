// Runs generated steps on the server and on a plain model of NOTES.md. After each, the two have to
// agree on whether it was allowed, and on what everyone is shown. The model does its own sums.
import calls { CallError, Edit, Seen }
import server/scenarios { TestClient, kill, start }
import ../share/cash { Amount, Bearer, Kind }
import ../share/offer { Offer }
import ../share/shown { Listing, Status }
import ./cashier
import ./helpers {
  arrears_as_shown, enter, feature_named, invited, set_minimum, set_tassel_days, stocked,
}
import ./ledger
import ./main { play }
import ./office
import ./orders
import ./payday
import ./people
import ./weaving

with scenarios

type Person = bina | wasim | valli | clerk

// Every sari here has just tassels. At the starter's rates that's ₹5,750 of materials and 7 days,
// so its lowest price is ₹10,650.
table Bid | price: Int {
  mean    | 10_649
  least   | 10_650
  ample   | 14_000
}

// Days are recorded four at a time, so that a second lot runs over the seven that were agreed.
type Act =
  | revise(Bid)
  | mend(Bid)
  | withdraw
  | take_on
  | record_days
  | take_days_off
  | finish
  | cancel(Bearer)
  | enter(Kind, Portion)
  | void(pick: u8)

// An entry's amount, beside the most that the model would allow.
type Portion = half | all | too_much

type Step =
  | post(Person, Bid)
  | act(Person, pick: u8, Act)
  | pay(payer: Person, payee: Person, Portion)
  | set_minimum(is_high: Bool)
  | set_tassels(are_slow: Bool)
  | appoint_wasim(is_weaver: Bool)
  | restart

type Steps = List<Step> where it.size <= 12

// The figures that the price list gives a sari.
data Costs { minimum: Int = 700, days: Int = 7 }

data Order {
  id: Text,
  buyer: Person,
  price: Int,
  closed_as: Status? = none,
  weaver: Person? = none,
  kept: Costs? = none,  // once it's taken or closed
  days_woven: Int = 0,
  buyer_bears: Bool = false,
  entries: List<Money> = [],
}

data Money { kind: Kind, amount: Int, is_voided: Bool = false }

fn Order.sum(self, kind: Kind) -> Int {
  @entries.filter(it => it.kind == kind and not it.is_voided).sum(it => it.amount)
}

fn Order.from_buyer(self) -> Int { @sum(:received) - @sum(:refunded) }
fn Order.to_weaver(self) -> Int { @sum(:paid) - @sum(:returned) }

fn Order.wages(self) -> Int {
  agreed = @kept?.days else return 0
  if @closed_as == :finished { return @price - 5_750 }
  (@price - 5_750) * min(@days_woven, agreed) / agreed
}

// What's due from the buyer, and to the weaver.
fn Order.dues(self) -> (Int, Int) {
  cost = 5_750 + @wages()
  match @closed_as {
    none => (5_750, cost)
    some(:finished) => (@price, @price + @sum(:top_up))
    _ if @days_woven == 0 => (0, 0)
    _ => (if @buyer_bears { cost } else { 0 }, cost + @sum(:top_up))
  }
}

fn Order.room_for(self, kind: Kind) -> Int {
  match kind {
    :received => (if @closed_as is none { @price } else { @dues().0 }) - @from_buyer()
    :refunded => @from_buyer()
    :paid => @dues().1 - @to_weaver()
    :returned => @to_weaver()
    :top_up if @closed_as is none => 0
    :top_up => @days_woven * (@kept?.minimum else 0) - @wages() - @sum(:top_up)
  }
}

fn Order.amount_of(self, kind: Kind, portion: Portion) -> Amount { portion.of(@room_for(kind)) }

fn Portion.of(self, room: Int) -> Amount {
  max(1, match self {
    :half => room / 2
    :all => room
    :too_much => room + 1
  })
}

// What's due, what's owed and what's owed back on each side that they see, and its entries.
data SideShown { figures: (Int, Int, Int), entries: List<Money> }

fn Order.sides(self, person: Person) -> List<SideShown> {
  if @weaver is none { return [] }
  (from_buyer, to_weaver) = @dues()
  var sides = List<SideShown>()
  if person is :clerk or person == @buyer {
    figures = (from_buyer, max(0, from_buyer - @from_buyer()), max(0, -@room_for(:received)))
    sides.push(SideShown {
      figures,
      entries: @entries.filter(it => it.kind is :received | :refunded),
    })
  }

  if person is :clerk or @weaver == person {
    figures = (to_weaver, max(0, to_weaver - @to_weaver()), max(0, @to_weaver() - to_weaver))
    sides.push(SideShown {
      figures,
      entries: @entries.filter(it => it.kind is :paid | :returned | :top_up),
    })
  }

  sides
}

data Model {
  costs: Costs = Costs {},
  is_wasim_a_weaver: Bool = true,
  orders: List<Order> = [],
  taken: List<Int> = [],  // places in `orders`, in the order that they were taken
}

data Shown {
  id: Text,
  status: Status,
  price: Int,
  earnings: Int,
  daily_pay: Int,
  weaver: Text?,
  days_woven: Int,
}

fn Model.is_weaver(self, person: Person) -> Bool {
  person is :valli or (person is :wasim and @is_wasim_a_weaver)
}

fn Model.pay(self, order: Order) -> Int {
  (order.price - 5_750) / max((order.kept else @costs).days, order.days_woven)
}

fn Model.status(self, order: Order) -> Status {
  if order.closed_as is some(status) { return status }
  if order.weaver is not none { return :weaving }
  if @pay(order) >= @costs.minimum { :fair } else { :short }
}

fn Model.is_open(self, order: Order) -> Bool { @status(order) is :fair | :short }

fn Model.allows(self, person: Person, order: Order, act: Act) -> Bool {
  keeps_book = person is :clerk and order.buyer is not :clerk and order.weaver is not none
  match act {
    :revise(_) | :mend(_) | :withdraw => person == order.buyer and @is_open(order)
    :take_on => @is_weaver(person)
      and person != order.buyer
      and @status(order) is :fair
      and @orders.count(it => it.weaver == person and it.closed_as is none) < 3
    :record_days | :take_days_off | :finish => order.weaver == person and @status(order) is :weaving
    :cancel(bearer) => person is :clerk
      and order.closed_as is none
      and not (order.buyer is :clerk and order.days_woven > 0 and bearer is :cooperative)
    :enter(kind, portion) => keeps_book and order.amount_of(kind, portion) <= order.room_for(kind)
    :void(pick) => {
      if not keeps_book or (order.entries.get(pick % 4)?.is_voided else true) { return false }
      corrected = @after(person, order, act)
      corrected.from_buyer() >= 0 and corrected.to_weaver() >= 0
    }
  }
}

fn Model.after(self, person: Person, order: Order, act: Act) -> Order {
  match act {
    :revise(bid) | :mend(bid) => Order { ..order, price: bid.price }
    :withdraw => Order { ..order, closed_as: :withdrawn, kept: @costs }
    :take_on => Order { ..order, weaver: person, kept: @costs }
    :record_days => Order { ..order, days_woven: order.days_woven + 4 }
    :take_days_off => Order { ..order, days_woven: max(0, order.days_woven - 4) }
    :finish => Order { ..order, closed_as: :finished }
    :cancel(bearer) => Order {
      ..order,
      closed_as: :canceled,
      kept: order.kept else @costs,
      buyer_bears: bearer is :buyer,
    }
    :enter(kind, portion) => Order {
      ..order,
      entries: order.entries + [Money { kind, amount: order.amount_of(kind, portion) }],
    }
    :void(pick) => {
      var corrected = copy order
      corrected.entries[pick % 4].is_voided = true
      corrected
    }
  }
}

// What the clerk could pay this weaver on one commission.
fn Order.payable_to(self, payee: Person) -> Int {
  if @weaver == payee and @buyer is not :clerk { max(0, @room_for(:paid)) } else { 0 }
}

fn Model.pay_in_one_go(edit self, payee: Person, amount: Int) {
  var left = amount
  for at in copy @taken {
    share = min(left, @orders[at].payable_to(payee))
    if share > 0 {
      @orders[at].entries.push(Money { kind: :paid, amount: share })
    }

    left -= share
  }
}

fn Model.shown(self, is_wanted: fn(Order) -> Bool) -> List<Shown> {
  @orders.filter(it => is_wanted(it)).map(order => {
    Order { id, price, days_woven, .. } = order
    weaver = order.weaver.map(person => Text(person.name))
    is_cut_short = weaver is not none and order.closed_as == :canceled
    earnings = if is_cut_short { order.wages() } else { price - 5_750 }
    Shown {
      id,
      status: @status(order),
      price,
      earnings,
      daily_pay: @pay(order),
      weaver,
      days_woven,
    }
  })
}

// A list that's refused counts as empty.
fn shown_by(read_list: fn() -> List<Listing> fails CallError) -> List<Shown> {
  listings = read_list() catch e {
    expect e.kind is :forbidden | :not_found
    return []
  }

  listings.sorted_by(it => it.terms.id[..]).map(it => {
    Listing { terms, earnings, daily_pay, weaver, days_woven, .. } = it
    price = terms.quote.price
    Shown { id: terms.id, status: terms.status, price, earnings, daily_pay, weaver, days_woven }
  })
}

fn sides_of(shown: Listing) -> List<SideShown> {
  [shown.buyer_side, shown.weaver_side].filter_map(side => side).map(side => SideShown {
    figures: (side.balance.due, side.balance.owed, side.balance.owed_back),
    entries: side.entries.map(it => Money {
      kind: it.kind,
      amount: it.amount,
      is_voided: it.voiding is not none,
    }),
  })
}

fn check_screens(model: Model, person: Person, client: TestClient) {
  has_board = person is :clerk or model.is_weaver(person)
  expect shown_by(() => client.send(Server.orders.mine())) == model.shown(it => it.buyer == person)
  expect shown_by(() => client.send(Server.weaving.mine()))
    == model.shown(it => it.weaver == person)
  expect shown_by(() => client.send(Server.weaving.board()))
    == model.shown(it => has_board and model.is_open(it))

  for order in model.orders {
    is_theirs = order.buyer == person or order.weaver == person or person is :clerk
    may_see = is_theirs or (has_board and model.is_open(order))
    expect shown_by(() => [client.send(Server.orders.one(order.id))])
      == model.shown(it => may_see and it.id == order.id)
    if may_see {
      expect sides_of(client.send(Server.orders.one(order.id))) == order.sides(person)
    }
  }

  if person is :clerk {
    rows = client.send(Server.ledger.entries()).sorted_by(it => it.id[..])
    in_ledger = rows.map(row => {
      ledger.Row { id, status, price, earnings, daily_pay, weaver, days_woven, .. } = row
      Shown { id, status, price, earnings, daily_pay, weaver, days_woven }
    })

    expect in_ledger == model.shown(it => it.weaver is not none)
    expect rows.map(it => [it.buyer_left, it.weaver_left].filter_map(left => left))
      == model.orders.filter(it => it.weaver is not none).map(order => {
        order.sides(:clerk).map(side => side.figures.1 - side.figures.2)
      })
  }
}

// Whoever acts has the commission's true terms, even if they may not see it.
fn goes_through(client: TestClient, current: Listing, order: Order, act: Act) -> Bool {
  (id, offer, seen) = (current.terms.id, current.terms.offer, Seen.of(current.terms))
  standing = Seen.of(current.standing())

  reply = match act {
    :revise(bid) => {
      change = Edit.of(offer, Offer { ..offer, price: bid.price })
      client.post_call(Server.orders.revise(id, change))
    }
    :mend(bid) => client.post_call(Server.orders.mend(seen, Offer { ..offer, price: bid.price }))
    :withdraw => client.post_call(Server.orders.withdraw(seen))
    :take_on => client.post_call(Server.weaving.take_on(seen))
    :record_days => client.post_call(Server.weaving.add_days(id, 4))
    :take_days_off => client.post_call(Server.weaving.add_days(id, -min(4, current.days_woven)))
    :finish => client.post_call(Server.weaving.finish(seen))
    :cancel(bearer) => client.post_call(Server.office.cancel(standing, "The loom broke.", bearer))
    :enter(kind, portion) =>
      client.post_call(Server.cashier.record(standing, kind, order.amount_of(kind, portion), ""))
    :void(pick) => {
      // Ids sort in the order that they were made.
      ids = [current.buyer_side, current.weaver_side]
        .flat_map(side => side?.entries else [])
        .map(it => it.id)
        .sorted()
      client.post_call(Server.cashier.void(standing, ids.get(pick % 4) else "", "A slip."))
    }
  }

  expect reply.status() is 200 | 400 | 403 | 404
  reply.status() == 200
}

// So that a few steps can reach any stage, there's first one commission on the loom and one open.
const opening: List<Step> = [
  :post(:bina, :ample), :act(:wasim, 0, :take_on), :act(:wasim, 0, :record_days),
  :post(:bina, :least),
]

fn agrees_with_model(steps: [Step]) {
  play(() => {
    admin = stocked()
    accounts = [
      invited("bina"), invited("wasim", :weaver), invited("valli", :weaver),
      invited("clerk", :coordinator),
    ]
    tassels = feature_named(admin, "Hand-tied tassels").id
    var model = Model {}
    for step in opening + steps {
      match step {
        :post(buyer, bid) => {
          offer = Offer { title: "Sari", feature_ids: [copy tassels], price: bid.price }
          has_room = model.orders.count(it => it.buyer == buyer and model.is_open(it)) < 10
          id = accounts[Int(buyer)].0.send(Server.orders.post(offer)) catch e {
            expect not has_room and e.kind is :invalid
            continue
          }

          expect has_room
          model.orders.push(Order { id, buyer, price: bid.price })
        }
        :act(person, pick, act) => {
          at = pick % model.orders.size
          order = copy model.orders[at]
          is_allowed = model.allows(person, order, act)
          current = admin.send(Server.orders.one(order.id))
          expect goes_through(accounts[Int(person)].0, current, order, act) == is_allowed
          if is_allowed { model.orders[at] = model.after(person, order, act) }
          if is_allowed and act is :take_on { model.taken.push(at) }
        }
        :pay(payer, payee, portion) => {
          most = model.orders.sum(it => it.payable_to(payee))
          amount = portion.of(most)
          is_allowed = payer is :clerk and amount <= most
          seen = arrears_as_shown(accounts[Int(Person.clerk)].0, accounts[Int(payee)].1)
          reply = accounts[Int(payer)].0.post_call(Server.payday.pay(seen, amount, ""))
          expect reply.status()
            == if is_allowed { 200 } else if payer is :clerk { 400 } else { 403 }
          if is_allowed { model.pay_in_one_go(payee, amount) }
        }
        :set_minimum(is_high) => {
          model.costs.minimum = if is_high { 1_100 } else { 700 }
          set_minimum(admin, model.costs.minimum)
        }
        :set_tassels(are_slow) => {
          model.costs.days = if are_slow { 9 } else { 7 }
          set_tassel_days(admin, model.costs.days - 6)
        }
        :appoint_wasim(is_weaver) => {
          model.is_wasim_a_weaver = is_weaver
          admin.send(
            Server.people.set_role(accounts[1].1, if is_weaver { :weaver } else { :buyer })
          )
        }
        :restart => {
          kill()
          start([])
        }
      }

      for person in Person.all { check_screens(model, person, accounts[Int(person)].0) }
    }
  })
}

test "the server agrees with a plain model" (steps: Steps) {
  set_time_limit(3m)
  agrees_with_model(steps)
}

test "everyone in turn tries every act, on a commission at every stage" {
  set_time_limit(3m)
  lead_in: List<Step> = each(
    [],
    [:set_minimum(true)],
    [:act(:valli, 1, :take_on), :act(:valli, 1, :record_days)],
    [:act(:valli, 1, :take_on)],
    [:act(:bina, 1, :withdraw)],
    [:act(:clerk, 1, :cancel(:buyer))],
    [:act(:valli, 1, :take_on), :act(:valli, 1, :finish)],
    [:act(:valli, 1, :take_on), :act(:clerk, 1, :cancel(:buyer))],
  )
  act: Act = each(
    :revise(:ample),
    :mend(:ample),
    :withdraw,
    :take_on,
    :record_days,
    :finish,
    :cancel(:buyer),
    :enter(:received, :half),
  )
  people: List<Person> = if each(true, false) { Person.all } else { Person.all.reversed() }
  agrees_with_model(lead_in + people.map(person => Step.act(person, 1, act)))
}

test "the price list changes before and after each act" {
  set_time_limit(3m)
  person = Person.all[each(0..Person.all.size)]
  act: Act = each(:withdraw, :take_on, :cancel(:buyer))
  agrees_with_model([
    :act(:bina, 1, :revise(:ample)),
    :set_tassels(true),
    :act(person, 1, act),
    :set_tassels(false),
    :restart,
  ])
}

test "a weaver goes for every offer, and tries again after each act on their first" {
  set_time_limit(3m)
  posts = List.filled(3, Step.post(:bina, :ample))
  takes: List<Step> = List.filled_by(4, i => Step.act(:wasim, u8(i + 1), :take_on))
  between: Step = each(
    :act(:wasim, 0, :finish),
    :act(:clerk, 0, :cancel(:buyer)),
    :act(:wasim, 0, :record_days),
    :restart,
  )
  agrees_with_model(posts + takes + [between] + takes)
}

// These are all aimed at a commission that's on Wasim's loom, by someone who may do them.
type CashStep = enter(Kind, Portion) | void(pick: u8) | days(are_added: Bool) | close(Bearer?)
type CashSteps = List<CashStep> where it.size <= 12

fn CashStep.aimed_at(self, at: u8) -> Step {
  match self {
    :enter(kind, portion) => :act(:clerk, at, :enter(kind, portion))
    :void(pick) => :act(:clerk, at, :void(pick))
    :days(are_added) => :act(:wasim, at, if are_added { :record_days } else { :take_days_off })
    :close(some(bearer)) => :act(:clerk, at, :cancel(bearer))
    :close(none) => :act(:wasim, at, :finish)
  }
}

test "a cash book agrees with the model" (steps: CashSteps) {
  set_time_limit(3m)
  agrees_with_model(steps.map(step => step.aimed_at(0)))
}

test "every kind of entry is tried at its limit and voided, however the sari stands" {
  set_time_limit(3m)
  work = List.filled(2, Step.act(:wasim, 0, :record_days))
  lead_in: List<Step> = each(
    [],
    work + [Step.act(:wasim, 0, :finish)],
    work + [Step.act(:clerk, 0, :cancel(:cooperative))],
    [:act(:clerk, 0, :cancel(:buyer))],
    [:act(:wasim, 0, :take_days_off), :act(:clerk, 0, :cancel(:buyer))],
  )
  early: List<Step> = [
    :act(:clerk, 0, :enter(:received, :half)),
    :act(:clerk, 0, :enter(:paid, :half)),
  ]
  entries = Kind.all.flat_map(kind => {
    [Step.act(:clerk, 0, :enter(kind, :too_much)), Step.act(:clerk, 0, :enter(kind, :all))]
  })

  voids = List.filled_by(4, i => Step.act(:clerk, 0, :void(u8(3 - i))))
  agrees_with_model(early + lead_in + entries + voids)
}

// Wasim takes three more commissions, out of the order that they were posted. One is the clerk's
// own.
type PayStep = pay(Portion) | on(pick: u8, CashStep)
type PaySteps = List<PayStep> where it.size <= 8

test "payments in one go agree with the model" (steps: PaySteps) {
  set_time_limit(3m)
  lead_in: List<Step> = [
    :post(:clerk, :ample), :post(:bina, :ample), :act(:wasim, 0, :finish),
    :act(:wasim, 3, :take_on), :act(:wasim, 2, :take_on), :act(:wasim, 1, :take_on),
  ]
  generated = steps.map(step => match step {
    :pay(portion) => Step.pay(:clerk, :wasim, portion)
    :on(pick, change) => change.aimed_at(pick)
  })

  agrees_with_model(lead_in + generated + [Step.pay(:clerk, :wasim, :half)])
}
