// A garment's picture, and the line of stitches that shows how far along it is.
import ../../share/details { Color, Kind }
import ../../share/steps { Step }
import ./words

pub view Picture(kind: Kind, color: Color, ...span) {
  <span class="picture" style.--fabric={color.css} ...>
    <svg viewBox="0 0 64 64" role="img" aria-label="{color.label} {kind.name}">
      <path class="cloth" d={outline(kind)}/>
      <path class="stitches" d={stitches(kind)}/>
    </svg>
  </span>
}

table outline(kind: Kind) -> Literal {
  :dress    => "M24 6h4q4 7 8 0h4q0 8 3 12l-4 10 13 28q-20 6-40 0l13-28-4-10q3-4 3-12z"
  :shirt    => "M25 8l7 4 7-4 11 5 9 25-7 3-6-15v29q-14 4-28 0v-29l-6 15-7-3 9-25z"
  :skirt    => "M21 11h22v6l12 34q-23 7-46 0l12-34z"
  :trousers => "M20 6h24l5 52h-13l-4-33-4 33h-13z"
  :jacket   => "M25 7h14l12 5 7 38-8 2-3-22v27h-30v-27l-3 22-8-2 7-38z"
  :other    => "M24 6h3v9h10v-9h3v10q0 12 8 14v24q0 4-4 4h-24q-4 0-4-4v-24q8-2 8-14z"
}

table stitches(kind: Kind) -> Literal {
  :dress    => "M26 28h12M16 53q16 4 32 0M29 32l-4 18M35 32l4 18"
  :shirt    => "M32 15v40M26 11l2 7 4-4 4 4 2-7M37 26h6v6h-6z"
  :skirt    => "M22 17h20M13 48q19 5 38 0M28 21l-4 25M36 21l4 25"
  :trousers => "M21 11h22M32 12v10M17 54h10M37 54h10M26 12q0 6-6 7M38 12q0 6 6 7"
  :jacket   => "M26 9l6 21 6-21M32 31v25M20 45h8M36 45h8"
  :other    => "M17 33h30M25 40h14v10h-14z"
}

// Each stretch of sewing is as long as its minutes, and each fitting is a button.
pub view Seam(steps: [Step]) {
  live done = steps.count(step => step.is_done())

  <div class="seam" role="img" aria-label="{@done} of {steps.size} steps done">
    for step in steps {
      <span
        class={if step.is_fitting { "fitting" } else { "sewing" }}
        class.done={step.is_done()}
        style.flex-grow={if step.is_fitting { 0 } else { step.minutes }}
        data-tip="{step.title}, {words.length(step.minutes)}"
      ></span>
    }
  </div>
}
