// Every commission that has been taken, with totals that follow the search and the filters.
import locale
import extra/data_table { DataTable, FilterOption }
import ../../share/amounts { rupees }
import ../../share/quote { Work, average_daily_pay }
import ../../src/ledger { Entry }
import ../../src/listing { Status }
import ../../src/people
import ./layout { Shell }
import ./pay { UnderMinimumBadge }
import ./status { StatusBadge }

view LedgerScreen() at "/ledger" in Shell {
  live taken = await Server.ledger.entries()
  live namesakes = await Server.people.namesakes()

  // The filter and the search go by what people are called, so no two can be called the same.
  live entries = @taken.map(entry => Entry {
    ..entry,
    buyer: @namesakes.get(entry.buyer_id) else entry.buyer,
    weaver: @namesakes.get(entry.weaver_id) else entry.weaver,
  })

  live columns = [
    data_table.column("title", "Sari", cell_class: "wrap", also_shows: ["buyer"]),
    data_table.column("weaver", "Weaver", filter: true, cell_class: "wrap"),
    data_table.column("status", "Status", options: status_options()),
    data_table.column("taken_on", "Taken"),
    data_table.column("price", "Price"),
    data_table.column("earnings", "Weaver earns"),
    data_table.column("days_woven", "Days woven"),
    data_table.column("daily_pay", "Daily pay"),
  ]
  live table = data_table.table(@entries, entry => entry.id, @columns, default_sort: "-taken_on")

  <title>"Ledger"</title>
  <header>
    <hgroup>
      <h1>"Ledger"</h1>
      <p>"What each commission earns, and pays a day. The totals leave out canceled work."</p>
    </hgroup>
  </header>
  <Totals entries={@table.matching_rows().filter(entry => entry.status is not :canceled)}/>
  <DataTable table={@table} label="Commissions" empty="No commission has been taken yet.">
    view cell(entry, field) { <Cell entry={entry} field={field}/> }
  </DataTable>
}

fn status_options() -> List<FilterOption> {
  [Status.weaving, Status.finished, Status.canceled].map(it => {
    FilterOption { value: it.name, label: status.label(it) }
  })
}

view Totals(entries: List<Entry>) {
  live average = average_daily_pay(entries.map(entry => Work {
    earnings: entry.earnings,
    days: entry.paid_days,
  }))

  <dl class="stats">
    <div><dt>"Buyers pay"</dt><dd>{rupees(entries.sum(entry => entry.price))}</dd></div>
    <div><dt>"Materials"</dt><dd>{rupees(entries.sum(entry => entry.materials))}</dd></div>
    <div><dt>"Weavers earn"</dt><dd>{rupees(entries.sum(entry => entry.earnings))}</dd></div>
    <div>
      <dt>"Average daily pay"</dt>
      <dd>
        {if @average is some(pay) { rupees(pay) } else { "–" }}
      </dd>
    </div>
  </dl>
}

view Cell(entry: Entry, field: Str) {
  match field {
    "title" => <div class="ledger-title">
      <a class="row-link" href="/commissions/{entry.id}">{entry.title}</a>
      <small class="muted">"for {entry.buyer}"</small>
    </div>
    "weaver" => "{entry.weaver}"
    "status" => <StatusBadge status={entry.status}/>
    "taken_on" => "{locale.date(entry.taken_on)}"
    "price" => "{rupees(entry.price)}"
    "earnings" => "{rupees(entry.earnings)}"
    "days_woven" => <span class.warning={entry.days_woven > entry.days}>
      "{entry.days_woven} of {entry.days}"
    </span>
    else => <div class="ledger-pay">
      "{rupees(entry.daily_pay)} "
      if entry.is_under_minimum { <UnderMinimumBadge/> }
    </div>
  }
}
