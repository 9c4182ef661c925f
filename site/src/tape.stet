// A tape measure as long as the sewing time, with each suggested garment's fabric laid along it.
import ../../share/steps { open_minutes }
import ../../src/garments { Garment }
import ./words

pub view Tape(garments: [Garment], minutes: Int) {
  live spacing = mark_spacing(minutes)

  <div class="measure" role="img" aria-label="How the plan spends {words.length(minutes)}">
    <div class="lengths">
      for garment in garments if open_minutes(garment.steps) > 0 {
        work = open_minutes(garment.steps)
        <span
          style.--fabric={garment.details.color.css}
          style.width="{percent(work, minutes)}%"
          data-tip="{garment.details.title}, {words.length(work)}"
        >
          <span>{garment.details.title}</span>
        </span>
      }
    </div>
    <div class="tape" style.--notch="{percent(@spacing, minutes) / 4.0}%">
      for mark in 1..=minutes / @spacing key mark {
        <span style.width="{percent(@spacing, minutes)}%">{words.length(mark * @spacing)}</span>
      }
    </div>
  </div>
}

fn percent(part: Int, whole: Int) -> F64 { 100.0 * F64(part) / F64(max(whole, 1)) }

// Returns a round number of minutes that puts at most six labels on the tape.
fn mark_spacing(minutes: Int) -> Int {
  if minutes <= 60 { 15 } else if minutes <= 120 { 30 } else { minutes.ceil_div(360) * 60 }
}

expect [45, 90, 360, 361, 6_000].map(mark_spacing) == [15, 30, 60, 120, 1_020]
