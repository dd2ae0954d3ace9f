// Runs generated steps on the server and on a plain model of NOTES.md. After each, the two have to
// agree on whether it was allowed, and on what everyone is shown. The model does its own sums.
import calls { CallError, Edit, Seen }
import server/scenarios { TestClient, kill, start }
import ../share/amounts { DaysWoven }
import ../share/offer { Offer }
import ./ledger
import ./listing { Listing, Standing, Status }
import ./main { play }
import ./office
import ./orders { terms_of }
import ./people { invited }
import ./price_list { feature_named, set_minimum, stocked }
import ./weaving { set_tassel_days }

with scenarios

type Person = bina | wasim | valli | clerk

// Every sari here has just tassels. At the starter's rates that's ₹5,750 of materials and 7 days,
// so its lowest price is ₹10,650.
table Bid | price: Int {
  mean    | 10_649
  least   | 10_650
  ample   | 14_000
}

// Days are recorded four at a time, so that a second lot runs over the seven that were agreed.
type Act = revise(Bid) | mend(Bid) | withdraw | take_on | record_days | finish | cancel

type Step =
  | post(Person, Bid)
  | act(Person, pick: u8, Act)
  | set_minimum(is_high: Bool)
  | set_tassels(are_slow: Bool)
  | appoint_wasim(is_weaver: Bool)
  | restart

type Steps = List<Step> where it.size <= 12

// The figures that the price list gives a sari.
data Costs { minimum: Int = 700, days: Int = 7 }

data Order {
  id: Text,
  buyer: Person,
  price: Int,
  closed_as: Status? = none,
  weaver: Person? = none,
  kept: Costs? = none,  // once it's taken or closed
  days_woven: Int = 0,
}

data Model { costs: Costs = Costs {}, is_wasim_a_weaver: Bool = true, orders: List<Order> = [] }

data Shown { id: Text, status: Status, price: Int, daily_pay: Int, weaver: Text?, days_woven: Int }

fn Model.is_weaver(self, person: Person) -> Bool {
  person is :valli or (person is :wasim and @is_wasim_a_weaver)
}

fn Model.pay(self, order: Order) -> Int {
  (order.price - 5_750) / max((order.kept else @costs).days, order.days_woven)
}

fn Model.status(self, order: Order) -> Status {
  if order.closed_as is some(status) { return status }
  if order.weaver is not none { return :weaving }
  if @pay(order) >= @costs.minimum { :fair } else { :short }
}

fn Model.is_open(self, order: Order) -> Bool { @status(order) is :fair | :short }

fn Model.allows(self, person: Person, order: Order, act: Act) -> Bool {
  match act {
    :revise(_) | :mend(_) | :withdraw => person == order.buyer and @is_open(order)
    :take_on => @is_weaver(person)
      and person != order.buyer
      and @status(order) is :fair
      and @orders.count(it => it.weaver == person and it.closed_as is none) < 3
    :record_days | :finish => order.weaver == person and @status(order) is :weaving
    :cancel => person is :clerk and order.closed_as is none
  }
}

fn Model.after(self, person: Person, order: Order, act: Act) -> Order {
  match act {
    :revise(bid) | :mend(bid) => Order { ..order, price: bid.price }
    :withdraw => Order { ..order, closed_as: :withdrawn, kept: @costs }
    :take_on => Order { ..order, weaver: person, kept: @costs }
    :record_days => Order { ..order, days_woven: order.days_woven + 4 }
    :finish => Order { ..order, closed_as: :finished }
    :cancel => Order { ..order, closed_as: :canceled, kept: order.kept else @costs }
  }
}

fn Model.shown(self, is_wanted: fn(Order) -> Bool) -> List<Shown> {
  @orders.filter(it => is_wanted(it)).map(order => {
    Order { id, price, days_woven, .. } = order
    weaver = order.weaver.map(person => Text(person.name))
    Shown { id, status: @status(order), price, daily_pay: @pay(order), weaver, days_woven }
  })
}

// A list that's refused counts as empty.
fn shown_by(read_list: fn() -> List<Listing> fails CallError) -> List<Shown> {
  listings = read_list() catch e {
    expect e.kind is :forbidden | :not_found
    return []
  }

  listings.sorted_by(it => it.terms.id[..]).map(it => {
    Listing { terms, daily_pay, weaver, days_woven, .. } = it
    price = terms.quote.price
    Shown { id: terms.id, status: terms.status, price, daily_pay, weaver, days_woven }
  })
}

fn check_screens(model: Model, person: Person, client: TestClient) {
  has_board = person is :clerk or model.is_weaver(person)
  expect shown_by(() => client.send(Server.orders.mine())) == model.shown(it => it.buyer == person)
  expect shown_by(() => client.send(Server.weaving.mine()))
    == model.shown(it => it.weaver == person)
  expect shown_by(() => client.send(Server.weaving.board()))
    == model.shown(it => has_board and model.is_open(it))

  for order in model.orders {
    is_theirs = order.buyer == person or order.weaver == person or person is :clerk
    may_see = is_theirs or (has_board and model.is_open(order))
    expect shown_by(() => [client.send(Server.orders.one(order.id))])
      == model.shown(it => may_see and it.id == order.id)
  }

  if person is :clerk {
    entries = client.send(Server.ledger.entries()).sorted_by(it => it.id[..])
    in_ledger = entries.map(entry => {
      ledger.Entry { id, status, price, daily_pay, weaver, days_woven, .. } = entry
      Shown { id, status, price, daily_pay, weaver, days_woven }
    })

    expect in_ledger == model.shown(it => it.weaver is not none)
  }
}

// Whoever acts has the commission's true terms, even if they may not see it.
fn goes_through(client: TestClient, current: Listing, act: Act) -> Bool {
  (id, offer, seen) = (current.terms.id, current.terms.offer, Seen.of(current.terms))
  standing = Seen.of(Standing {
    terms: current.terms,
    days_woven: current.days_woven,
    book_changes: current.book_changes,
  })

  reply = match act {
    :revise(bid) => {
      change = Edit.of(offer, Offer { ..offer, price: bid.price })
      client.post_call(Server.orders.revise(id, change))
    }
    :mend(bid) => client.post_call(Server.orders.mend(seen, Offer { ..offer, price: bid.price }))
    :withdraw => client.post_call(Server.orders.withdraw(seen))
    :take_on => client.post_call(Server.weaving.take_on(seen))
    :record_days => {
      change = Edit<DaysWoven>.of(current.days_woven, current.days_woven + 4)
      client.post_call(Server.weaving.record_days(id, change))
    }
    :finish => client.post_call(Server.weaving.finish(seen))
    :cancel => client.post_call(Server.office.cancel(standing, "The loom broke.", :buyer))
  }

  expect reply.status() is 200 | 400 | 403 | 404
  reply.status() == 200
}

// So that a few steps can reach any stage, there's first one commission on the loom and one open.
const opening: List<Step> = [
  :post(:bina, :ample), :act(:wasim, 0, :take_on), :act(:wasim, 0, :record_days),
  :post(:bina, :least),
]

fn agrees_with_model(steps: [Step]) {
  play(() => {
    admin = stocked()
    accounts = [
      invited("bina"), invited("wasim", :weaver), invited("valli", :weaver),
      invited("clerk", :coordinator),
    ]
    tassels = feature_named(admin, "Hand-tied tassels").id
    var model = Model {}
    for step in opening + steps {
      match step {
        :post(buyer, bid) => {
          offer = Offer { title: "Sari", feature_ids: [copy tassels], price: bid.price }
          has_room = model.orders.count(it => it.buyer == buyer and model.is_open(it)) < 10
          id = accounts[Int(buyer)].0.send(Server.orders.post(offer)) catch e {
            expect not has_room and e.kind is :invalid
            continue
          }

          expect has_room
          model.orders.push(Order { id, buyer, price: bid.price })
        }
        :act(person, pick, act) => {
          at = pick % model.orders.size
          order = copy model.orders[at]
          is_allowed = model.allows(person, order, act)
          expect goes_through(accounts[Int(person)].0, admin.send(Server.orders.one(order.id)), act)
            == is_allowed
          if is_allowed { model.orders[at] = model.after(person, order, act) }
        }
        :set_minimum(is_high) => {
          model.costs.minimum = if is_high { 1_100 } else { 700 }
          set_minimum(admin, model.costs.minimum)
        }
        :set_tassels(are_slow) => {
          model.costs.days = if are_slow { 9 } else { 7 }
          set_tassel_days(admin, model.costs.days - 6)
        }
        :appoint_wasim(is_weaver) => {
          model.is_wasim_a_weaver = is_weaver
          admin.send(
            Server.people.set_role(accounts[1].1, if is_weaver { :weaver } else { :buyer })
          )
        }
        :restart => {
          kill()
          start([])
        }
      }

      for person in Person.all { check_screens(model, person, accounts[Int(person)].0) }
    }
  })
}

test "the server agrees with a plain model" (steps: Steps) {
  set_time_limit(3m)
  agrees_with_model(steps)
}

test "everyone in turn tries every act, on a commission at every stage" {
  set_time_limit(3m)
  lead_in: List<Step> = each(
    [],
    [:set_minimum(true)],
    [:act(:valli, 1, :take_on), :act(:valli, 1, :record_days)],
    [:act(:valli, 1, :take_on)],
    [:act(:bina, 1, :withdraw)],
    [:act(:clerk, 1, :cancel)],
    [:act(:valli, 1, :take_on), :act(:valli, 1, :finish)],
    [:act(:valli, 1, :take_on), :act(:clerk, 1, :cancel)],
  )
  act: Act =
    each(:revise(:ample), :mend(:ample), :withdraw, :take_on, :record_days, :finish, :cancel)
  people: List<Person> = if each(true, false) { Person.all } else { Person.all.reversed() }
  agrees_with_model(lead_in + people.map(person => Step.act(person, 1, act)))
}

test "the price list changes before and after each act" {
  set_time_limit(3m)
  person = Person.all[each(0..Person.all.size)]
  act: Act = each(:withdraw, :take_on, :cancel)
  agrees_with_model([
    :act(:bina, 1, :revise(:ample)),
    :set_tassels(true),
    :act(person, 1, act),
    :set_tassels(false),
    :restart,
  ])
}

test "a weaver goes for every offer, and tries again after each act on their first" {
  set_time_limit(3m)
  posts = List.filled(3, Step.post(:bina, :ample))
  takes: List<Step> = List.filled_by(4, i => Step.act(:wasim, u8(i + 1), :take_on))
  between: Step = each(
    :act(:wasim, 0, :finish),
    :act(:clerk, 0, :cancel),
    :act(:wasim, 0, :record_days),
    :restart,
  )
  agrees_with_model(posts + takes + [between] + takes)
}
