// Turns a price into a weaver's daily pay. The page and the server both use this, so a buyer sees
// the very sums that decide whether a weaver may take the work.
import ./amounts { DaysWoven, ExtraDays, Materials, Price, max_price }
import ./catalog { FeatureDetails, FeatureName, Motif, PriceList, Rates }

pub const max_features = 20

// One feature of a sari, with what it adds to a plain one.
pub data Line {
  key id: Text,
  name: FeatureName,
  motif: Motif,
  materials: Materials,
  days: ExtraDays,
}

pub fn Line.new(id: Str, details: FeatureDetails) -> Line {
  claim result.id == id and result.name == details.name and result.motif == details.motif
  claim result.materials == details.materials and result.days == details.days

  FeatureDetails { name, motif, materials, days, .. } = details
  Line { id, name, motif, materials, days }
}

pub type Lines = List<Line> where it.size <= max_features

// What it takes to weave one sari, at one set of rates.
pub data Costing { rates: Rates, lines: Lines }

// Returns none if the rates aren't set, or there are too many features.
pub fn Costing.of(list: PriceList, feature_ids: [Text]) -> Costing? {
  spec chosen_count = list.features.count(feature => feature_ids.has(feature.id))
  claim (result is none) == (list.rates is none or chosen_count > max_features)
  claim if result is some(costing) {
    some(costing.rates) == list.rates and costing.lines.size == chosen_count
  }

  // There's a line for each chosen feature, and for no other.
  claim if result is some(costing) {
    every feature in list.features {
      if feature_ids.has(feature.id) { costing.lines.has(Line(feature.id, feature.details)) }
    }
  }

  claim if result is some(costing) {
    every line in costing.lines {
      feature_ids.has(line.id)
        and any feature in list.features { line == Line(feature.id, feature.details) }
    }
  }

  chosen = list.features.filter(feature => feature_ids.has(feature.id))
  lines = try Lines.of(chosen.map(feature => Line(feature.id, feature.details)))
  Costing { rates: try list.rates, lines }
}

pub fn Costing.materials(self) -> Int {
  claim result == total_materials(self)

  @rates.plain_materials + @lines.sum(line => line.materials)
}

pub fn Costing.days(self) -> Int {
  claim result == total_days(self) and result >= 1

  @rates.plain_days + @lines.sum(line => line.days)
}

pub fn Costing.motifs(self) -> List<Motif> { @lines.map(line => line.motif) }

pub fn Costing.lowest_price(self) -> Price {
  claim every price: Price {
    Quote { price, costing: self }.is_fair() == (price >= result)
  }

  lowest = @materials() + @rates.daily_minimum * @days()
  prove 1 <= lowest <= max_price  // So a buyer can always offer it.
  lowest
}

// A price, set against the work that it's offered for.
pub data Quote { price: Price, costing: Costing }

// What's left for the weaver. It's negative if the price doesn't cover the materials.
pub fn Quote.earnings(self) -> Int {
  claim result == left_over(self)

  @price - @costing.materials()
}

// What's offered or agreed. Once the work has begun, show `daily_pay_after`.
pub fn Quote.daily_pay(self) -> Int {
  // A weaver is never promised more than the work pays, nor a whole rupee a day less.
  claim result * total_days(@costing) <= left_over(self) < (result + 1) * total_days(@costing)

  @earnings().floor_div(@costing.days())
}

// The days that the earnings have to pay for.
pub fn Quote.paid_days(self, days_woven: DaysWoven) -> Int { max(@costing.days(), days_woven) }

pub fn Quote.daily_pay_after(self, days_woven: DaysWoven) -> Int {
  claim if days_woven <= total_days(@costing) {
    result == @daily_pay()
  } else {
    result * days_woven <= left_over(self) < (result + 1) * days_woven
  }

  // However long the work took, it's shown as paying no more than it did, or than was agreed.
  claim if left_over(self) >= 0 {
    result * days_woven <= left_over(self) and result <= @daily_pay()
  }

  @earnings().floor_div(@paid_days(days_woven))
}

// The part of the earnings that the days recorded have earned, if the sari isn't finished.
pub fn Quote.wages_after(self, days_woven: DaysWoven) -> Int {
  spec agreed = total_days(@costing)
  claim result * agreed <= left_over(self) * min(days_woven, agreed) < (result + 1) * agreed

  // They're never more than the whole sari earns, and they cover the daily pay that's shown.
  claim if left_over(self) >= 0 {
    0 <= result <= left_over(self) and @daily_pay_after(days_woven) * days_woven <= result
  }

  (@earnings() * min(days_woven, @costing.days())).floor_div(@costing.days())
}

// The materials, and the wages so far.
pub fn Quote.cost_after(self, days_woven: DaysWoven) -> Int {
  claim result == total_materials(@costing) + @wages_after(days_woven)

  @costing.materials() + @wages_after(days_woven)
}

// How far the whole earnings fall below the minimum for the days recorded.
pub fn Quote.shortfall(self, days_woven: DaysWoven) -> Int {
  spec minimum = @costing.rates.daily_minimum

  // There's one just if the pay is marked as under the minimum, and then the wages are the whole
  // earnings, even if the sari was canceled.
  claim if @is_fair() {
    if @daily_pay_after(days_woven) < minimum {
      result > 0
        and result == days_woven * minimum - left_over(self)
        and @wages_after(days_woven) == left_over(self)
    } else {
      result == 0
    }
  }

  max(0, days_woven * @costing.rates.daily_minimum - @earnings())
}

pub fn Quote.is_fair(self) -> Bool {
  claim result == (left_over(self) >= @costing.rates.daily_minimum * total_days(@costing))

  // The figure that people are shown never disagrees with the decision.
  claim result == (@daily_pay() >= @costing.rates.daily_minimum)

  // No weaver is left paying for the silk, or working for nothing.
  claim if result {
    @price > @costing.rates.plain_materials and left_over(self) > 0
  }

  @earnings() >= @costing.rates.daily_minimum * @costing.days()
}

// The same price, for the same sari with one feature left out.
pub fn Quote.without(self, feature_id: Str) -> Quote {
  // The claims on `removals` call this too, so these say what leaving a feature out has to save.
  spec left_out = @costing.lines.filter(line => line.id == feature_id)
  claim result.price == @price and result.costing.rates == @costing.rates
  claim left_over(result) == left_over(self) + left_out.sum(line => line.materials)
  claim total_days(result.costing) == total_days(@costing) - left_out.sum(line => line.days)

  lines = @costing.lines.filter(line => line.id != feature_id)
  Quote { price: @price, costing: Costing { rates: @costing.rates, lines } }
}

// The same price and features, as they would stand if the rates were changed.
pub fn Quote.at_rates(self, rates: Rates) -> Quote {
  claim result.price == @price and result.costing.lines == @costing.lines
  claim result.costing.rates == rates

  Quote { price: @price, costing: Costing { rates, lines: @costing.lines } }
}

// Each feature whose removal alone would make a short price fair.
pub fn Quote.removals(self) -> List<Line> {
  claim if @is_fair() { result.is_empty() }
  claim every line in result { @costing.lines.has(line) and @without(line.id).is_fair() }
  claim every line in @costing.lines {
    if not @is_fair() and @without(line.id).is_fair() { result.has(line) }
  }

  if @is_fair() { return [] }
  @costing.lines.filter(line => @without(line.id).is_fair())
}

// What one commission earns its weaver, and the days that it has to pay for.
pub data Work { earnings: Int, days: Int } where days >= 1

// Every day counts the same, so a long commission weighs more than a short one.
pub fn average_daily_pay(work: [Work]) -> Int? {
  spec earned = work.sum(it => it.earnings)
  spec woven = work.sum(it => it.days)
  claim (result is none) == work.is_empty()
  claim if result is some(pay) { pay * woven <= earned < (pay + 1) * woven }

  // The average never promises more than the best paid of them earns.
  claim if result is some(pay) {
    any it in work { pay * it.days <= it.earnings }
  }

  if work.is_empty() { return none }
  average = work.sum(it => it.earnings).floor_div(work.sum(it => it.days))
  proof some_work_pays(work, average)
  average
}

// If the work as a whole pays so much a day, then so does some part of it.
proof fn some_work_pays(work: [Work], pay: Int) {
  require not work.is_empty(), pay * work.sum(it => it.days) <= work.sum(it => it.earnings)
  claim any it in work { pay * it.days <= it.earnings }

  if pay * work[0].days > work[0].earnings { some_work_pays(work[1..], pay) }
}

// The claims do their own sums, so that a slip in the ones above can't hide.
spec fn total_days(costing: Costing) -> Int {
  costing.lines.sum(line => line.days) + costing.rates.plain_days
}

spec fn total_materials(costing: Costing) -> Int {
  costing.lines.sum(line => line.materials) + costing.rates.plain_materials
}

spec fn left_over(quote: Quote) -> Int { quote.price - total_materials(quote.costing) }
