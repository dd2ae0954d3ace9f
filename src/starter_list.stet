// An example price list, which a coordinator can load and then correct.
import ../share/catalog { FeatureDetails, Rates }

pub const rates = Rates { daily_minimum: 700, plain_materials: 5_500, plain_days: 6 }

pub const features: List<FeatureDetails> = [
  FeatureDetails {
    name: "Zari buttas",
    description: "Small gold motifs, each placed by hand across the body.",
    motif: :buttas,
    materials: 1_800,
    days: 3,
  },
  FeatureDetails {
    name: "Kattam checks",
    description: "Fine checks, set up in both the warp and the weft.",
    motif: :checks,
    materials: 600,
    days: 2,
  },
  FeatureDetails {
    name: "Contrast border",
    description: "A korvai border in a second color, interlocked with three shuttles.",
    motif: :contrast_border,
    materials: 900,
    days: 4,
  },
  FeatureDetails {
    name: "Temple border",
    description: "A row of spires that rises from the border into the body.",
    motif: :temple_border,
    materials: 400,
    days: 2,
  },
  FeatureDetails {
    name: "Patterned zari border",
    description: "A band of gold diamonds along both edges.",
    motif: :zari_border,
    materials: 2_600,
    days: 3,
  },
  FeatureDetails {
    name: "Brocade end panel",
    description: "An elaborate pallu, filled with a gold lattice.",
    motif: :brocade_panel,
    materials: 4_200,
    days: 6,
  },
  FeatureDetails {
    name: "Paisley end panel",
    description: "Three large mango motifs across the pallu.",
    motif: :paisley_panel,
    materials: 1_900,
    days: 3,
  },
  FeatureDetails {
    name: "Hand-tied tassels",
    description: "Silk kuchu, knotted along the end.",
    motif: :tassels,
    materials: 250,
    days: 1,
  },
]
