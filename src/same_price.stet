// Proves that the designer prices a sari just as the server will. The designer uses `Costing.of` on
// the price list that it was sent, and the server uses `State.quote_for`. They list the features in
// different orders, and nothing that a buyer is told depends on that. Nothing calls this code.
import ../share/catalog { PriceList }
import ../share/offer { Offer }
import ../share/quote { Costing, Line, Quote }
import ./price_list { is_whole_list }
import ./state { State }

// The conditions are just what `price_list.get` and `State.quote_for` claim of their results.
pub proof fn designer_agrees_with_server(db: State, list: PriceList, offer: Offer, saved: Quote) {
  require is_whole_list(list, db), db.is_todays_quote(saved, offer)
  claim Costing.of(list, offer.feature_ids) is some(costing)
    and tells_the_same(Quote { price: offer.price, costing }, saved)

  chosen = list.features.filter(feature => offer.feature_ids.has(feature.id))
  prove chosen.all_distinct(feature => feature.id)
  pigeonhole(chosen, feature => feature.id, offer.feature_ids)
  prove Costing.of(list, offer.feature_ids) is not none
  costing = Costing.of(list, offer.feature_ids) else return
  prove costing.lines.all_distinct(line => line.id)
  has_just_the_offers_features(db, saved, offer)
  prove every line in costing.lines { saved.costing.lines.has(line) }
  prove every line in saved.costing.lines { costing.lines.has(line) }
  same_lines_are_a_permutation(costing.lines, saved.costing.lines)
  order_makes_no_difference(Quote { price: offer.price, costing }, saved)
}

// A buyer who follows a suggestion gets the quote that they were promised, and so a fair one.
pub proof fn suggestion_holds(db: State, offer: Offer, short: Quote, line: Line, mended: Quote) {
  require db.is_todays_quote(short, offer), short.removals().has(line)
  require db.is_todays_quote(mended, offer.without(line.id))
  claim mended.is_fair() and mended.daily_pay() == short.without(line.id).daily_pay()

  promised = short.without(line.id)
  has_just_the_offers_features(db, short, offer)
  has_just_the_offers_features(db, mended, offer.without(line.id))
  prove promised.costing.lines.all_distinct(it => it.id)
  prove every it in promised.costing.lines { mended.costing.lines.has(it) }
  prove every it in mended.costing.lines { promised.costing.lines.has(it) }
  same_lines_are_a_permutation(promised.costing.lines, mended.costing.lines)
  order_makes_no_difference(promised, mended)
}

// Everything that a buyer is told about their price.
spec fn tells_the_same(a: Quote, b: Quote) -> Bool {
  is_permutation(a.costing.lines, b.costing.lines)
    and a.costing.materials() == b.costing.materials()
    and a.costing.days() == b.costing.days()
    and a.daily_pay() == b.daily_pay()
    and a.is_fair() == b.is_fair()
    and a.costing.lowest_price() == b.costing.lowest_price()
    and every line: Line { a.removals().has(line) == b.removals().has(line) }
    and every id: Text { a.without(id).daily_pay() == b.without(id).daily_pay() }
}

proof fn has_just_the_offers_features(db: State, quote: Quote, offer: Offer) {
  require db.is_todays_quote(quote, offer)
  claim quote.costing.lines.all_distinct(line => line.id)
  claim every line: Line {
    quote.costing.lines.has(line) == (offer.feature_ids.has(line.id) and db.lists(line))
  }

  prove offer.feature_ids.all_distinct(id => id)
}

proof fn same_lines_are_a_permutation(a: [Line], b: [Line]) {
  require a.all_distinct(line => line.id), b.all_distinct(line => line.id)
  require every line in a { b.has(line) }, every line in b { a.has(line) }
  claim is_permutation(a, b)

  prove every line in a + b { a.count_of(line) == b.count_of(line) } by {
    comes_once(a, line)
    comes_once(b, line)
  }
}

proof fn comes_once(lines: [Line], line: Line) {
  require lines.all_distinct(it => it.id)
  claim lines.count_of(line) == Int(lines.has(line))

  if lines.size > 0 { comes_once(lines[..lines.size - 1], line) }
}

proof fn order_makes_no_difference(a: Quote, b: Quote) {
  require a.price == b.price, a.costing.rates == b.costing.rates
  require is_permutation(a.costing.lines, b.costing.lines)
  claim tells_the_same(a, b)

  permutation_sum(a.costing.lines, b.costing.lines, line => line.materials)
  permutation_sum(a.costing.lines, b.costing.lines, line => line.days)
  permutation_has_same_items(a.costing.lines, b.costing.lines)
  prove every id: Text {
    a.without(id).is_fair() == b.without(id).is_fair()
      and a.without(id).daily_pay() == b.without(id).daily_pay()
  } by {
    permutation_filter(a.costing.lines, b.costing.lines, line => line.id != id)
    permutation_sum(
      a.without(id).costing.lines,
      b.without(id).costing.lines,
      line => line.materials,
    )
    permutation_sum(a.without(id).costing.lines, b.without(id).costing.lines, line => line.days)
  }
}
