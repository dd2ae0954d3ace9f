// Every commission that has been taken, with totals that follow the search and the filters.
import locale
import extra/data_table { DataTable, FilterOption, Query }
import ../../share/amounts { rupees }
import ../../share/quote { Work, average_daily_pay }
import ../../src/ledger { Entry }
import ../../src/listing { Status }
import ../../src/people
import ./cash_book { settled_outside }
import ./layout { Shell }
import ./pay { UnderMinimumBadge }
import ./payday { PayWeaver }
import ./status { StatusBadge }

view LedgerScreen() at "/ledger" in Shell {
  live taken = await Server.ledger.entries()
  live namesakes = await Server.people.namesakes()
  var query = Query {}
  live only_unsettled = @query.filter_value("unsettled") != ""

  // The filter and the search go by what people are called, so no two can be called the same.
  live named = @taken.map(entry => Entry {
    ..entry,
    buyer: @namesakes.get(entry.buyer_id) else entry.buyer,
    weaver: @namesakes.get(entry.weaver_id) else entry.weaver,
  })

  live entries = @named.filter(entry => not @only_unsettled or is_unsettled(entry))

  live columns = [
    data_table.column("title", "Sari", cell_class: "wrap", also_shows: ["buyer"]),
    data_table.column("weaver", "Weaver", filter: true, cell_class: "wrap"),
    data_table.column("status", "Status", options: status_options()),
    data_table.column("taken_on", "Taken"),
    data_table.column("price", "Price"),
    data_table.column("earnings", "Weaver earns"),
    data_table.column("days_woven", "Days woven"),
    data_table.column("daily_pay", "Daily pay"),
    data_table.column("buyer_left", "Buyer's balance", cell_class: "wrap", searchable: false),
    data_table.column("weaver_left", "Weaver's balance", cell_class: "wrap", searchable: false),
  ]
  live table = data_table.table(
    @entries,
    entry => entry.id,
    @columns,
    @query,
    default_sort: "-taken_on",
    own_filters: ["unsettled"],
    on.query: @query = value,
  )

  <title>"Ledger"</title>
  <header>
    <hgroup>
      <h1>"Ledger"</h1>
      <p>
        "What each commission earns, and what's owed on it. Only the totals of what's owed include canceled work."
      </p>
    </hgroup>
  </header>
  <Totals entries={@table.matching_rows().filter(entry => entry.status is not :canceled)}/>
  <Owing entries={@table.matching_rows()}/>
  <DataTable
    table={@table}
    class="ledger"
    label="Commissions"
    empty="No commission has been taken yet."
  >
    view cell(entry, field) { <Cell entry={entry} field={field}/> }
    view filters() {
      <label>
        <input
          type="checkbox"
          checked={@only_unsettled}
          on.change={@table.show(
            @query.with_filter_value("unsettled", if checked { "yes" } else { "" })
          )}
        />
        "Unsettled"
      </label>
    }
    view buttons() {
      if @query.filter_values("weaver") is [name]
          and @named.first_where(entry => entry.weaver == name) is some(entry) {
        <PayWeaver key={entry.weaver_id} weaver_id={entry.weaver_id} name={name}/>
      }
    }
  </DataTable>
}

fn is_unsettled(entry: Entry) -> Bool {
  (entry.buyer_left else 0) != 0 or (entry.weaver_left else 0) != 0
}

fn status_options() -> List<FilterOption> {
  [Status.weaving, Status.finished, Status.canceled].map(it => {
    FilterOption { value: it.name, label: status.label(it) }
  })
}

view Totals(entries: List<Entry>) {
  live average = average_daily_pay(entries.map(entry => Work {
    earnings: entry.earnings,
    days: entry.paid_days,
  }))

  <dl class="stats agreed">
    <div><dt>"Buyers pay"</dt><dd>{rupees(entries.sum(entry => entry.price))}</dd></div>
    <div><dt>"Materials"</dt><dd>{rupees(entries.sum(entry => entry.materials))}</dd></div>
    <div><dt>"Weavers earn"</dt><dd>{rupees(entries.sum(entry => entry.earnings))}</dd></div>
    <div>
      <dt>"Average daily pay"</dt>
      <dd>
        {if @average is some(pay) { rupees(pay) } else { "–" }}
      </dd>
    </div>
  </dl>
}

// What's owed on one commission is never set against another.
view Owing(entries: List<Entry>) {
  live buyers = entries.filter_map(entry => entry.buyer_left)
  live weavers = entries.filter_map(entry => entry.weaver_left)

  <dl class="stats owing">
    <div><dt>"Buyers owe"</dt><dd>{rupees(@buyers.sum(left => max(0, left)))}</dd></div>
    <div><dt>"To refund"</dt><dd>{rupees(@buyers.sum(left => max(0, -left)))}</dd></div>
    <div><dt>"Owed to weavers"</dt><dd>{rupees(@weavers.sum(left => max(0, left)))}</dd></div>
    <div><dt>"To be returned"</dt><dd>{rupees(@weavers.sum(left => max(0, -left)))}</dd></div>
  </dl>
}

view Cell(entry: Entry, field: Str) {
  match field {
    "title" => <div class="ledger-title">
      <a class="row-link" href="/commissions/{entry.id}">{entry.title}</a>
      <small class="muted">"for {entry.buyer}"</small>
    </div>
    "weaver" => "{entry.weaver}"
    "status" => <StatusBadge status={entry.status}/>
    "taken_on" => "{locale.date(entry.taken_on)}"
    "price" => "{rupees(entry.price)}"
    "earnings" => "{rupees(entry.earnings)}"
    "days_woven" => <span class.warning={entry.days_woven > entry.days}>
      "{entry.days_woven} of {entry.days}"
    </span>
    "buyer_left" => <Left
      amount={entry.buyer_left}
      ahead={entry.paid_ahead}
      owed="to collect"
      back="to refund"
    />
    "weaver_left" => <Left
      amount={entry.weaver_left}
      ahead={0}
      owed="to pay"
      back="to be returned"
    />
    else => <div class="ledger-pay">
      "{rupees(entry.daily_pay)} "
      if entry.is_under_minimum { <UnderMinimumBadge/> }
    </div>
  }
}

view Left(amount: Int?, ahead: Int, owed: Str, back: Str) {
  <div class="ledger-left">
    if amount is some(left) {
      "{rupees(left.abs())} "
      if left != 0 {
        <small class="muted">
          {if left > 0 { owed } else { back }}
        </small>
      } else if ahead > 0 {
        <small class="muted">"{rupees(ahead)} paid ahead"</small>
      }
    } else {
      <small class="muted">{settled_outside}</small>
    }
  </div>
}
