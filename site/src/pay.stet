// Shows what a price means for the weaver, and how to mend one that falls short.
import ../../share/amounts { DaysWoven, Price, Wage, days, rupees }
import ../../share/quote { Costing, Quote }

// The daily pay, over a bar on which the minimum always has the same place.
pub view DailyPay(pay: Int, minimum: Wage) {
  live filled = (pay * minimum_at / minimum).clamp(0, 100)

  <div class="daily-pay" class.short={pay < minimum}>
    <p><strong>{rupees(pay)}</strong> " a day for the weaver"</p>
    <div class="gauge" aria-hidden="true">
      <div class="filled" style.width="{@filled}%"></div>
      <div class="mark" style.width="{minimum_at}%"></div>
    </div>
    <small style.width="{minimum_at}%">"Minimum {rupees(minimum)}"</small>
  </div>
}

// This is a percentage of the bar's width.
const minimum_at = 60

pub view UnderMinimumBadge() { <span class="badge danger">"Under the minimum"</span> }

// How the price comes down to what the weaver earns.
pub view Sums(
  quote: Quote,
  earnings: Int,
  days_woven: DaysWoven = 0,
  was_canceled_partway: Bool = false,
) {
  <dl class="facts sums">
    <div><dt>"Price"</dt><dd>{rupees(quote.price)}</dd></div>
    <div><dt>"Less materials"</dt><dd>{rupees(quote.costing.materials())}</dd></div>
    if was_canceled_partway {
      <div><dt>"Less the days not woven"</dt><dd>{rupees(quote.earnings() - earnings)}</dd></div>
    }
    <div class="total"><dt>"The weaver earns"</dt><dd>{rupees(earnings)}</dd></div>
    <div>
      <dt>"For weaving"</dt>
      <dd>
        {days(if was_canceled_partway { days_woven } else { quote.costing.days() })}
      </dd>
    </div>
    if days_woven > quote.costing.days() {
      <div class="agreed"><dt>"Agreed daily pay"</dt><dd>{rupees(quote.daily_pay())}</dd></div>
    }
  </dl>
}

// `on.remove` sends a feature's id.
pub view Advice(quote: Quote, has_buttons: Bool = true, on.raise: Price, on.remove: Text) {
  live lowest = quote.costing.lowest_price()
  live removals = quote.removals()

  <div class="advice">
    <p><strong>"No weaver can take this yet."</strong></p>
    <div class="option lowest">
      <div>
        <small>"The lowest acceptable price is"</small>
        "{rupees(@lowest)} ({rupees(@lowest - quote.price)} more)"
      </div>
      if has_buttons {
        <button type="button" aria-label="Offer {rupees(@lowest)}" on.click={on.raise(@lowest)}>
          "Offer it"
        </button>
      }
    </div>
    if not @removals.is_empty() {
      <p>"Or leave out any one of these."</p>
    } else if not quote.costing.lines.is_empty() {
      <p>"Leaving out a single feature wouldn't be enough."</p>
    }
    for line in @removals {
      <div class="option removal">
        <div>
          {line.name}
          <small>"Without it: {rupees(quote.without(line.id).daily_pay())} a day"</small>
        </div>
        if has_buttons {
          <button type="button" aria-label="Leave out {line.name}" on.click={on.remove(line.id)}>
            "Leave out"
          </button>
        }
      </div>
    }
  </div>
}

pub view Bill(costing: Costing) {
  <table class="bill" aria-label="Materials and days">
    <thead><tr><th>"What goes into it"</th><th>"Materials"</th><th>"Days"</th></tr></thead>
    <tbody>
      <BillRow
        name="Plain silk sari"
        materials={costing.rates.plain_materials}
        day_count={costing.rates.plain_days}
      />
      for line in costing.lines {
        <BillRow name={line.name} materials={line.materials} day_count={line.days}/>
      }
    </tbody>
    <tfoot>
      <BillRow name="In all" materials={costing.materials()} day_count={costing.days()}/>
    </tfoot>
  </table>
}

view BillRow(name: Str, materials: Int, day_count: Int) {
  <tr><td>{name}</td><td>{rupees(materials)}</td><td>"{day_count}"</td></tr>
}
