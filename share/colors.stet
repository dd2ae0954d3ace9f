// The dyes that a buyer can choose from. They all cost the same.

pub table Color | label: Str   | hex: Literal {
  crimson       | "Crimson"    | "#a3163b"
  rose          | "Rose"       | "#cf3f7c"
  saffron       | "Saffron"    | "#cf5f14"
  leaf          | "Leaf green" | "#23703f"
  peacock       | "Peacock"    | "#0b6c7d"
  indigo        | "Indigo"     | "#27337f"
  aubergine     | "Aubergine"  | "#58215f"
  charcoal      | "Charcoal"   | "#2b272c"
  ivory         | "Ivory"      | "#f3e9d2"
}

// The accent is for the end panel, the tassels and any contrast border.
pub data Colors { body: Color = :crimson, accent: Color = :peacock }
