// What the cooperative can weave, and what each part of it costs.
import json { Json }
import ./amounts { BaseDays, ExtraDays, Materials, Wage }

pub data Rates { daily_minimum: Wage, plain_materials: Materials, plain_days: BaseDays }

// Everyone may read all of the rates, and a coordinator sets them all at once.
pub Rates is Json

pub table Section | label: Str {
  body            | "Body"
  border          | "Border"
  end_panel       | "End panel"
  finishing       | "Finishing"
}

// How a feature is drawn. Each has its own place on the sari, so any of them can be combined.
pub table Motif   | label: Str         | section: Section {
  buttas          | "Scattered buttas" | :body
  checks          | "Checks"           | :body
  stripes         | "Fine stripes"     | :body
  contrast_border | "Contrast border"  | :border
  temple_border   | "Temple spires"    | :border
  zari_border     | "Patterned band"   | :border
  brocade_panel   | "Brocade"          | :end_panel
  paisley_panel   | "Large paisleys"   | :end_panel
  tassels         | "Tassels"          | :finishing
  undrawn         | "Not drawn"        | :finishing
}

pub type FeatureName = Text
  where not it.is_blank() and it.char_count() <= 60, "Enter a name of up to 60 characters."

pub type Description = Text where it.char_count() <= 160, "Keep it to 160 characters."

// `materials` and `days` are what the feature adds to a plain sari.
pub data FeatureDetails {
  name: FeatureName,
  description: Description = "",
  motif: Motif,
  materials: Materials,
  days: ExtraDays,
}

pub data Feature { key id: Text, details: FeatureDetails, is_retired: Bool = false }

// `rates` is none until a coordinator has set them.
pub data PriceList { rates: Rates?, features: List<Feature> }

pub fn PriceList.offers(self, feature_id: Str) -> Bool {
  @features.any(feature => feature.id == feature_id and not feature.is_retired)
}
