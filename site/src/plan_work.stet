// The work that a plan suggests, with its steps to tick.
import time { Date }
import ../../share/steps { current_stretch, next_fitting, open_minutes }
import ../../src/garments { Garment }
import ../../src/planning { Overview }
import ./fitting_row { FittingRow }
import ./garment_card { Brief }
import ./sewing_step { SewingStep }
import ./words

pub fn total_work(garments: [Garment]) -> Int { garments.sum(it => open_minutes(it.steps)) }

pub view ToFit(overview: Overview) {
  live plan = overview.plan
  live fitting_minutes = @plan.to_fit.sum(garment => next_fitting(garment.steps)?.minutes else 0)

  <div class="stack to-fit">
    <hgroup>
      <h2>"Can be ready to try on"</h2>
      if not @plan.to_fit.is_empty() {
        <p>
          "The shortest comes first. Allow {words.length(@fitting_minutes)} for fittings on the day."
        </p>
      }
    </hgroup>
    if @plan.to_fit.is_empty() {
      <p class="empty">
        if @plan.out_of_reach.is_empty() {
          "Nothing needs trying on at this visit."
        } else if overview.budget is none {
          "Enter your sewing time above."
        } else {
          "Nothing can reach its fitting in the time that's left."
        }
      </p>
    }
    for garment in @plan.to_fit {
      <Job garment={garment} today={overview.today} fitting_day={overview.day}/>
    }
  </div>
}

pub view ToFinish(overview: Overview) {
  if not overview.plan.to_finish.is_empty() {
    <div class="stack to-finish">
      <hgroup><h2>"Then finish"</h2><p>"These need no more fittings, and there's time."</p></hgroup>
      for garment in overview.plan.to_finish { <Job garment={garment} today={overview.today}/> }
    </div>
  }
}

// A garment to work on, with the steps to tick and the fitting that they lead to.
view Job(garment: Garment, today: Date, fitting_day: Date? = none) {
  live minutes = open_minutes(garment.steps)

  <article class="card job">
    <div class="brief">
      <Brief
        garment={garment}
        today={today}
        fitting_day={fitting_day}
        detail="For {garment.wearer}"
      />
      if @minutes == 0 {
        <span class="badge success work">"Ready"</span>
      } else {
        <strong class="work">{words.length(@minutes)}</strong>
      }
    </div>
    <ol class="steps">
      for step in current_stretch(garment.steps) {
        <SewingStep garment={garment} step={step} today={today}/>
      }
      if next_fitting(garment.steps) is some(fitting) {
        <FittingRow garment={garment} step={fitting} today={today} can_record={@minutes == 0}/>
      }
    </ol>
  </article>
}
