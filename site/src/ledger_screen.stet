// Every commission that has been taken, with totals that follow the search and the filters.
import locale
import extra/data_table { DataTable, FilterOption, Query }
import ../../share/amounts { rupees }
import ../../share/quote { Work, average_daily_pay }
import ../../share/shown { Status }
import ../../src/ledger { Row }
import ../../src/people
import ./cash_book { settled_outside }
import ./layout { Shell }
import ./pay { UnderMinimumBadge }
import ./payday { PayWeaver }
import ./status { StatusBadge }

view LedgerScreen() at "/ledger" in Shell {
  live taken = await Server.ledger.entries()
  live namesakes = await Server.people.namesakes()
  var query = Query {}
  live only_unsettled = @query.filter_value("unsettled") != ""

  // The filter and the search go by what people are called, so no two can be called the same.
  live named = @taken.map(row => Row {
    ..row,
    buyer: @namesakes.get(row.buyer_id) else row.buyer,
    weaver: @namesakes.get(row.weaver_id) else row.weaver,
  })

  live rows = @named.filter(row => not @only_unsettled or is_unsettled(row))

  live columns = [
    data_table.column("title", "Sari", cell_class: "wrap", also_shows: ["buyer"]),
    data_table.column("weaver", "Weaver", filter: true, cell_class: "wrap"),
    data_table.column("status", "Status", options: status_options()),
    data_table.column("taken_on", "Taken"),
    data_table.column("price", "Price"),
    data_table.column("earnings", "Weaver earns"),
    data_table.column("days_woven", "Days woven"),
    data_table.column("daily_pay", "Daily pay"),
    data_table.column("buyer_left", "Buyer's balance", cell_class: "wrap", searchable: false),
    data_table.column("weaver_left", "Weaver's balance", cell_class: "wrap", searchable: false),
  ]
  live table = data_table.table(
    @rows,
    row => row.id,
    @columns,
    @query,
    default_sort: "-taken_on",
    own_filters: ["unsettled"],
    on.query: @query = value,
  )

  <title>"Ledger"</title>
  <header>
    <hgroup>
      <h1>"Ledger"</h1>
      <p>
        "What each commission earns, and what's owed on it. Only the totals of what's owed include canceled work."
      </p>
    </hgroup>
  </header>
  <Totals rows={@table.matching_rows().filter(row => row.status is not :canceled)}/>
  <Owing rows={@table.matching_rows()}/>
  <DataTable
    table={@table}
    class="ledger"
    label="Commissions"
    empty="No commission has been taken yet."
  >
    view cell(row, field) { <Cell row={row} field={field}/> }
    view filters() {
      <label>
        <input
          type="checkbox"
          checked={@only_unsettled}
          on.change={@table.show(
            @query.with_filter_value("unsettled", if checked { "yes" } else { "" })
          )}
        />
        "Unsettled"
      </label>
    }
    view buttons() {
      if @query.filter_values("weaver") is [name]
          and @named.first_where(row => row.weaver == name) is some(row) {
        <PayWeaver key={row.weaver_id} weaver_id={row.weaver_id} name={name}/>
      }
    }
  </DataTable>
}

fn is_unsettled(row: Row) -> Bool {
  (row.buyer_left else 0) != 0 or (row.weaver_left else 0) != 0
}

fn status_options() -> List<FilterOption> {
  [Status.weaving, Status.finished, Status.canceled].map(it => {
    FilterOption { value: it.name, label: status.label(it) }
  })
}

view Totals(rows: List<Row>) {
  live average =
    average_daily_pay(rows.map(row => Work { earnings: row.earnings, days: row.paid_days }))

  <dl class="stats agreed">
    <div><dt>"Buyers pay"</dt><dd>{rupees(rows.sum(row => row.price))}</dd></div>
    <div><dt>"Materials"</dt><dd>{rupees(rows.sum(row => row.materials))}</dd></div>
    <div><dt>"Weavers earn"</dt><dd>{rupees(rows.sum(row => row.earnings))}</dd></div>
    <div>
      <dt>"Average daily pay"</dt>
      <dd>
        {if @average is some(pay) { rupees(pay) } else { "–" }}
      </dd>
    </div>
  </dl>
}

// What's owed on one commission is never set against another.
view Owing(rows: List<Row>) {
  live buyers = rows.filter_map(row => row.buyer_left)
  live weavers = rows.filter_map(row => row.weaver_left)

  <dl class="stats owing">
    <div><dt>"Buyers owe"</dt><dd>{rupees(@buyers.sum(left => max(0, left)))}</dd></div>
    <div><dt>"To refund"</dt><dd>{rupees(@buyers.sum(left => max(0, -left)))}</dd></div>
    <div><dt>"Owed to weavers"</dt><dd>{rupees(@weavers.sum(left => max(0, left)))}</dd></div>
    <div><dt>"To be returned"</dt><dd>{rupees(@weavers.sum(left => max(0, -left)))}</dd></div>
  </dl>
}

view Cell(row: Row, field: Str) {
  match field {
    "title" => <div class="ledger-title">
      <a class="row-link" href="/commissions/{row.id}">{row.title}</a>
      <small class="muted">"for {row.buyer}"</small>
    </div>
    "weaver" => "{row.weaver}"
    "status" => <StatusBadge status={row.status}/>
    "taken_on" => "{locale.date(row.taken_on)}"
    "price" => "{rupees(row.price)}"
    "earnings" => "{rupees(row.earnings)}"
    "days_woven" => <span class.warning={row.days_woven > row.days}>
      "{row.days_woven} of {row.days}"
    </span>
    "buyer_left" => <Left
      amount={row.buyer_left}
      ahead={row.paid_ahead}
      owed="to collect"
      back="to refund"
    />
    "weaver_left" => <Left amount={row.weaver_left} ahead={0} owed="to pay" back="to be returned"/>
    else => <div class="ledger-pay">
      "{rupees(row.daily_pay)} "
      if row.is_under_minimum { <UnderMinimumBadge/> }
    </div>
  }
}

view Left(amount: Int?, ahead: Int, owed: Str, back: Str) {
  <div class="ledger-left">
    if amount is some(left) {
      "{rupees(left.abs())} "
      if left != 0 {
        <small class="muted">
          {if left > 0 { owed } else { back }}
        </small>
      } else if ahead > 0 {
        <small class="muted">"{rupees(ahead)} paid ahead"</small>
      }
    } else {
      <small class="muted">{settled_outside}</small>
    }
  </div>
}
