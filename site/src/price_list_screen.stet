// The cooperative's rates and features, which coordinators also edit here.
import fields
import icons { Icon }
import extra/data_table
import widgets/menus
import ../../share/amounts { days, rupees }
import ../../share/catalog { Feature, Rates }
import ../../src/account
import ../../src/price_list
import ./layout { Shell }
import ./price_list_forms { EditFeatureDialog, NewFeatureDialog, RatesDialog }
import ./sari { Swatch }

view PriceListScreen() at "/prices" in Shell {
  live list = await Server.price_list.get()
  live me = await Server.account.me()
  live may_edit = @me.abilities.has(:manage)
  var is_setting_rates = false
  var is_adding = false

  <title>"Price list"</title>
  <header>
    <hgroup>
      <h1>"Price list"</h1>
      <p>"Open offers follow these rates. A commission keeps the ones that it was taken at."</p>
    </hgroup>
    if @may_edit {
      <button class="primary" on.click={@is_setting_rates = true}>"Set the rates"</button>
    }
  </header>
  if @list.rates is some(rates) {
    <RateFigures rates={rates}/>
  } else {
    <p class="alert warning">"The rates haven't been set yet, so nobody can post an offer."</p>
  }
  <section>
    <header>
      <h2>"Features"</h2>
      if @may_edit {
        <button on.click={@is_adding = true}>"Add a feature"</button>
      }
    </header>
    if @list.features.is_empty() {
      <NoFeatures may_edit={@may_edit}/>
    } else {
      <FeatureTable features={@list.features} may_edit={@may_edit}/>
    }
  </section>
  if @is_setting_rates {
    <RatesDialog rates={@list.rates} on.close={@is_setting_rates = false}/>
  }
  if @is_adding { <NewFeatureDialog on.close={@is_adding = false}/> }
}

view RateFigures(rates: Rates) {
  <dl class="stats">
    <div><dt>"Daily minimum, after materials"</dt><dd>{rupees(rates.daily_minimum)}</dd></div>
    <div><dt>"Materials for a plain sari"</dt><dd>{rupees(rates.plain_materials)}</dd></div>
    <div><dt>"Weaving a plain sari"</dt><dd>{days(rates.plain_days)}</dd></div>
  </dl>
}

view NoFeatures(may_edit: Bool) {
  <div class="empty">
    <p>"No features are listed yet."</p>
    if may_edit {
      <button on.click={await Server.price_list.load_starter_list()}>
        "Start from an example list"
      </button>
    }
  </div>
}

data FeatureRow { id: Text, name: Text, section: Text, materials: Int, days: Int }

FeatureRow is fields.Fields

fn row_for(feature: Feature) -> FeatureRow {
  details = feature.details
  FeatureRow {
    id: feature.id,
    name: details.name,
    section: details.motif.section.label,
    materials: details.materials,
    days: details.days,
  }
}

view FeatureTable(features: List<Feature>, may_edit: Bool) {
  live columns = [
    data_table.column("name", "Feature", width: 560, cell_class: "wrap"),
    data_table.column("section", "Where", cell_class: "wide-only"),
    data_table.column("materials", "Extra materials"),
    data_table.column("days", "Extra days"),
    data_table.actions_column("Actions"),
  ]
  live rows = features.map(row_for)
  live table = data_table.table(@rows, row => row.id, @columns, is_paged: false)
  var editing_id: Text? = none

  <data_table.Table table={@table} label="Features">
    view cell(row, field) {
      feature = features.first_where(it => it.id == row.id) else return
      match field {
        "name" => <FeatureTitle feature={feature}/>
        "materials" => "{rupees(row.materials)}"
        "actions" => if may_edit {
          <FeatureMenu feature={feature} on.edit={@editing_id = row.id}/>
        }
        else => "{@table.cell_text(row, field)}"
      }
    }
  </data_table.Table>
  if features.first_where(it => it.id == @editing_id) is some(feature) {
    <EditFeatureDialog feature={feature} on.close={@editing_id = none}/>
  }
}

view FeatureTitle(feature: Feature) {
  <div class="feature" class.retired={feature.is_retired}>
    <Swatch motif={feature.details.motif}/>
    <div>
      <strong>{feature.details.name}</strong>
      if feature.is_retired { " " <span class="badge">"Retired"</span> }
      <small>{feature.details.description}</small>
    </div>
  </div>
}

view FeatureMenu(feature: Feature, on.edit) {
  <menus.Menu class="ghost icon small" aria-label="Change {feature.details.name}">
    view label() { <Icon name={icons.ellipsis}/> }
    <menus.MenuItem on.click={on.edit()}>"Edit"</menus.MenuItem>
    <menus.MenuItem
      on.click={await Server.price_list.set_retired(feature.id, not feature.is_retired)}
    >
      if feature.is_retired { "Offer it again" } else { "Retire" }
    </menus.MenuItem>
  </menus.Menu>
}
