// Turns a price into a weaver's daily pay. The page and the server both use this, so a buyer sees
// the very sums that decide whether a weaver may take the work.
import ./amounts { ExtraDays, Materials, Price, max_price }
import ./catalog { FeatureDetails, FeatureName, Motif, PriceList, Rates }

pub const max_features = 20

// One feature of a sari, with what it adds to a plain one.
pub data Line {
  key id: Text,
  name: FeatureName,
  motif: Motif,
  materials: Materials,
  days: ExtraDays,
}

pub fn Line.new(id: Str, details: FeatureDetails) -> Line {
  FeatureDetails { name, motif, materials, days, .. } = details
  Line { id, name, motif, materials, days }
}

pub type Lines = List<Line> where it.size <= max_features

// What it takes to weave one sari, at one set of rates.
pub data Costing { rates: Rates, lines: Lines }

// Returns none if the rates aren't set, or there are too many features.
pub fn Costing.of(list: PriceList, feature_ids: [Text]) -> Costing? {
  chosen = list.features.filter(feature => feature_ids.has(feature.id))
  lines = try Lines.of(chosen.map(feature => Line(feature.id, feature.details)))
  Costing { rates: try list.rates, lines }
}

pub fn Costing.materials(self) -> Int {
  @rates.plain_materials + @lines.sum(line => line.materials)
}

pub fn Costing.days(self) -> Int { @rates.plain_days + @lines.sum(line => line.days) }

pub fn Costing.motifs(self) -> List<Motif> { @lines.map(line => line.motif) }

pub fn Costing.lowest_price(self) -> Price {
  claim every price: Price {
    Quote { price, costing: self }.is_fair() == (price >= result)
  }

  lowest = @materials() + @rates.daily_minimum * @days()
  prove 1 <= lowest <= max_price  // So a buyer can always offer it.
  lowest
}

// A price, set against the work that it's offered for.
pub data Quote { price: Price, costing: Costing }

// What's left for the weaver. It's negative if the price doesn't cover the materials.
pub fn Quote.earnings(self) -> Int { @price - @costing.materials() }

pub fn Quote.daily_pay(self) -> Int {
  // A weaver is never promised more than the work pays, nor a whole rupee a day less.
  claim result * total_days(@costing) <= left_over(self) < (result + 1) * total_days(@costing)

  @earnings().floor_div(@costing.days())
}

pub fn Quote.is_fair(self) -> Bool {
  claim result == (left_over(self) >= @costing.rates.daily_minimum * total_days(@costing))

  // The figure that people are shown never disagrees with the decision.
  claim result == (@daily_pay() >= @costing.rates.daily_minimum)

  // No weaver is left paying for the silk, or working for nothing.
  claim if result {
    @price > @costing.rates.plain_materials and left_over(self) > 0
  }

  @earnings() >= @costing.rates.daily_minimum * @costing.days()
}

// The same price, for the same sari with one feature left out.
pub fn Quote.without(self, feature_id: Str) -> Quote {
  // The claims on `removals` call this too, so these say what leaving a feature out has to save.
  spec left_out = @costing.lines.filter(line => line.id == feature_id)
  claim result.price == @price and result.costing.rates == @costing.rates
  claim left_over(result) == left_over(self) + left_out.sum(line => line.materials)
  claim total_days(result.costing) == total_days(@costing) - left_out.sum(line => line.days)

  lines = @costing.lines.filter(line => line.id != feature_id)
  Quote { price: @price, costing: Costing { rates: @costing.rates, lines } }
}

pub fn Quote.at_rates(self, rates: Rates) -> Quote {
  Quote { price: @price, costing: Costing { rates, lines: @costing.lines } }
}

// Each feature whose removal alone would make a short price fair.
pub fn Quote.removals(self) -> List<Line> {
  claim if @is_fair() { result.is_empty() }
  claim every line in result { @costing.lines.has(line) and @without(line.id).is_fair() }
  claim every line in @costing.lines {
    if not @is_fair() and @without(line.id).is_fair() { result.has(line) }
  }

  if @is_fair() { return [] }
  @costing.lines.filter(line => @without(line.id).is_fair())
}

// The claims do their own sums, so that a slip in the ones above can't hide.
spec fn total_days(costing: Costing) -> Int {
  costing.lines.sum(line => line.days) + costing.rates.plain_days
}

spec fn left_over(quote: Quote) -> Int {
  quote.price
    - quote.costing.rates.plain_materials
    - quote.costing.lines.sum(line => line.materials)
}
