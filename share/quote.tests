// The figures here were worked out by hand.
const rates = Rates { daily_minimum: 600, plain_materials: 5_000, plain_days: 6 }

fn line(name: FeatureName, materials: Materials, days: ExtraDays) -> Line {
  Line { id: name, name, motif: :undrawn, materials, days }
}

// This takes ₹10,200 of materials and 15 days, so its lowest price is ₹19,200.
fn sari_at(price: Price) -> Quote {
  lines: Lines = [line("border", 1_200, 3), line("panel", 3_800, 5), line("tassels", 200, 1)]
  Quote { price, costing: Costing { rates, lines } }
}

fn removals_at(price: Price) -> List<Text> { sari_at(price).removals().map(it => it.id) }

test "exactly the minimum is enough, and a rupee less isn't" {
  expect sari_at(19_200).costing.lowest_price() == 19_200
  expect sari_at(19_200).daily_pay() == 600 and sari_at(19_200).is_fair()
  expect sari_at(19_199).daily_pay() == 599 and not sari_at(19_199).is_fair()
}

test "a price that doesn't cover the materials pays less than nothing" {
  expect sari_at(10_200).daily_pay() == 0
  expect sari_at(10_199).daily_pay() == -1
  expect sari_at(7_200).earnings() == -3_000 and sari_at(7_200).daily_pay() == -200
}

test "a feature is suggested just when leaving it out is enough" {
  expect removals_at(19_200).is_empty()
  expect removals_at(18_400) == ["border", "panel", "tassels"]
  expect removals_at(18_399) == ["border", "panel"]
  expect removals_at(16_200) == ["border", "panel"]
  expect removals_at(16_199) == ["panel"]
  expect removals_at(12_400) == ["panel"]
  expect removals_at(12_399).is_empty()
}

test "a plain sari has a daily pay, and nothing to leave out" {
  plain = Quote { price: 8_000, costing: Costing { rates, lines: [] } }
  expect plain.daily_pay() == 500 and plain.costing.lowest_price() == 8_600
  expect plain.removals().is_empty()
}

test "the dearest sari that the limits allow can still be offered a fair price" {
  highest = Rates { daily_minimum: 100_000, plain_materials: 1_000_000, plain_days: 365 }
  lines = List.filled_by(max_features, i => Line { ..line("gold", 1_000_000, 365), id: "{i}" })
  costing = Costing { rates: highest, lines }
  expect costing.lowest_price() == 787_500_000
  expect Quote { price: 787_500_000, costing }.daily_pay() == 100_000
}

test "new rates reprice the plain sari and the minimum, and leave the features alone" {
  risen =
    sari_at(19_200).at_rates(Rates { daily_minimum: 700, plain_materials: 6_000, plain_days: 7 })
  expect risen.daily_pay() == 500 and risen.costing.lowest_price() == 22_400
}

test "the average daily pay goes by days, and is rounded down" {
  expect average_daily_pay([]) is none

  // These pay ₹1,000 and ₹700 a day, and the mean of those would be ₹850.
  expect average_daily_pay([Work { earnings: 1_000, days: 1 }, Work { earnings: 7_000, days: 10 }])
    == 727
  expect average_daily_pay([Work { earnings: 1_399, days: 2 }]) == 699
}

test "the suggestions match paying for each day in turn" (costs: List<(u8, u8)>, price: u16) {
  var lines = List<Line>()
  for i, (materials, days) in costs {
    if i < max_features {
      lines.push(Line { ..line("x", materials, days % 4), id: "{i}" })
    }
  }

  small = Rates { daily_minimum: 40, plain_materials: 100, plain_days: 2 }
  quote = Quote { price: Int(price) % 2_000 + 1, costing: Costing { rates: small, lines } }
  enough = lines.filter(it => can_pay(quote, skipped: it.id) and not can_pay(quote, skipped: ""))
  expect quote.is_fair() == can_pay(quote, skipped: "")
  expect quote.removals() == enough
}

// Buys the materials from a purse, and then pays the weaver a day at a time.
fn can_pay(quote: Quote, skipped: Str = "") -> Bool {
  Rates { daily_minimum, plain_materials, plain_days } = quote.costing.rates
  var purse: Int = quote.price - plain_materials
  for _ in 0..plain_days { purse -= daily_minimum }
  for feature in quote.costing.lines {
    if feature.id == skipped { continue }
    purse -= feature.materials
    for _ in 0..feature.days { purse -= daily_minimum }
  }

  purse >= 0
}

test "wages grow with the days, rounded down, and stop at the days agreed" {
  counts: List<DaysWoven> = [0, 1, 7, 14, 15, 16, 99_999]
  expect counts.map(count => sari_at(20_200).wages_after(count))
    == [0, 666, 4_666, 9_333, 10_000, 10_000, 10_000]
}
