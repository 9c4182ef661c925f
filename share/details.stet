// What a garment is, apart from its steps.
import time { Date }
import ./steps { Title }

pub data Details { title: Title, kind: Kind, color: Color, needed_by: Date? = none }

// A garment's kind chooses its picture, and the steps that it starts with.
pub table Kind | label: Str {
  dress        | "Dress"
  shirt        | "Shirt"
  skirt        | "Skirt"
  trousers     | "Trousers"
  jacket       | "Jacket"
  other        | "Other"
}

pub table Color | label: Str | css: Literal {
  poppy         | "Poppy"    | "#cf4a44"
  rose          | "Rose"     | "#eba3b0"
  rust          | "Rust"     | "#bd6b3c"
  mustard       | "Mustard"  | "#e2b241"
  sage          | "Sage"     | "#9db58f"
  forest        | "Forest"   | "#3d7458"
  sky           | "Sky"      | "#8fbbdc"
  indigo        | "Indigo"   | "#3f548f"
  plum          | "Plum"     | "#82497c"
  ivory         | "Ivory"    | "#f2e9d6"
  charcoal      | "Charcoal" | "#55565c"
}
