// What a buyer asks for.
import time
import ./amounts { Price }
import ./colors { Colors }
import ./quote { max_features }

pub type Title = Text
  where not it.is_blank() and it.char_count() <= 80, "Name your sari, in up to 80 characters."

pub type Note = Text where it.char_count() <= 500, "Keep the note to 500 characters."

pub type FeatureIds = List<Text>
  where it.size <= max_features and has_no_repeats(it), "Choose up to 20 different features."

fn has_no_repeats(ids: [Text]) -> Bool { ids.all(id => ids.count(other => other == id) == 1) }

pub data Offer {
  title: Title,
  colors: Colors = Colors {},
  feature_ids: FeatureIds = [],
  price: Price,
  needed_by: time.Date? = none,
  note: Note = "",
}

pub fn Offer.without(self, feature_id: Str) -> Offer {
  claim every id: Text {
    result.feature_ids.has(id) == (@feature_ids.has(id) and id != feature_id)
  }

  claim Offer { ..result, feature_ids: @feature_ids } == self

  Offer { ..self, feature_ids: @feature_ids.filter(id => id != feature_id) }
}

pub fn Offer.has_lapsed(self, now: Moment) -> Bool {
  // A day ends in India at 18:30 UTC. The calendar itself ends with the year 9999.
  claim if 0 <= now.ms() < year_9999_ms {
    result == (@needed_by is some(day) and now.ms() >= day.day_number() * 86_400_000 + 66_600_000)
  }

  @needed_by is some(day) and day < today(now)
}

const year_9999_ms = 253_370_764_800_000

// Whether weaving that began today, and went on every day, would end after the sari is needed.
pub fn Offer.would_be_late(self, weaving_days: Int, now: Moment) -> Bool {
  @needed_by is some(day) and day.day_number() - today(now).day_number() + 1 < weaving_days
}

// The cooperative's date. India is five and a half hours ahead of UTC all year.
pub fn today(now: Moment) -> time.Date { time.date(now + 330m) }
