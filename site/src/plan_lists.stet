// The parts of a plan: what to sew, what there isn't time for, and what's stuck.
import avatar { Avatar }
import icons { Icon }
import time { Date }
import ../../share/steps {
  Step, current_stretch, held_steps, next_fitting, open_minutes, total_minutes,
}
import ../../src/garments { Garment }
import ../../src/planning { Overview }
import ../../src/visits { Visit }
import ./drawings { Picture }
import ./garment_card { NeededBy }
import ./ticking { RecordButton, TickBox }
import ./words

pub fn total_work(garments: [Garment]) -> Int { garments.sum(it => open_minutes(it.steps)) }

pub view ToFit(overview: Overview) {
  live plan = overview.plan
  live fitting_minutes = @plan.to_fit.sum(garment => next_fitting(garment.steps)?.minutes else 0)

  <div class="stack to-fit">
    <hgroup>
      <h2>"Can be ready to try on"</h2>
      if not @plan.to_fit.is_empty() {
        <p>
          "The shortest comes first. Allow {words.length(@fitting_minutes)} for fittings on the day."
        </p>
      }
    </hgroup>
    if @plan.to_fit.is_empty() {
      <p class="empty">
        if @plan.out_of_reach.is_empty() {
          "Nothing needs trying on at this visit."
        } else if overview.budget is none {
          "Enter your sewing time above."
        } else {
          "Nothing can reach its fitting in the time that's left."
        }
      </p>
    }
    for garment in @plan.to_fit { <Job garment={garment} today={overview.today}/> }
  </div>
}

pub view ToFinish(overview: Overview) {
  if not overview.plan.to_finish.is_empty() {
    <div class="stack to-finish">
      <hgroup><h2>"Then finish"</h2><p>"These need no more fittings, and there's time."</p></hgroup>
      for garment in overview.plan.to_finish { <Job garment={garment} today={overview.today}/> }
    </div>
  }
}

// A garment to work on, with the steps to tick and the fitting that they lead to.
view Job(garment: Garment, today: Date) {
  live minutes = open_minutes(garment.steps)

  <article class="card job">
    <div class="brief">
      <Brief garment={garment} today={today} detail="For {garment.wearer}"/>
      if @minutes == 0 {
        <span class="badge success work">"Ready"</span>
      } else {
        <strong class="work">{words.length(@minutes)}</strong>
      }
    </div>
    <ol class="steps">
      for step in current_stretch(garment.steps) {
        <li><TickBox garment={garment} step={step}/></li>
      }
      if next_fitting(garment.steps) is some(fitting) {
        <li class="fitting-step" tabindex="-1">
          <span class="mark"><Icon name={icons.ruler}/></span>
          <strong class="step-title">{fitting.title}</strong>
          if @minutes == 0 {
            <RecordButton garment={garment} step={fitting} today={today}/>
          }
        </li>
      }
    </ol>
  </article>
}

view Brief(garment: Garment, today: Date, detail: Str) {
  <Picture kind={garment.details.kind} color={garment.details.color}/>
  <div>
    <h3><a href="/garments/{garment.id}">{garment.details.title}</a></h3>
    <p class="row muted">
      <span class="detail">{detail}</span>
      <NeededBy garment={garment} today={today}/>
    </p>
  </div>
}

pub view OutOfReach(day: Date, overview: Overview) {
  live plan = overview.plan
  live spare = (overview.budget?.left else 0) - total_work(@plan.to_fit)
  live later = overview.upcoming.filter(visit => visit.day > day)

  if not @plan.out_of_reach.is_empty() {
    <div class="stack out-of-reach">
      <h2>
        if overview.budget is none { "Still to sew" } else { "Won't be ready in time" }
      </h2>
      <ul class="list card">
        for at, garment in @plan.out_of_reach {
          // The shorter ones come first, so she would need the time for those too.
          missing = total_work(@plan.out_of_reach[..at + 1]) - @spare
          <li class="brief">
            <Brief garment={garment} today={overview.today} detail={words.status(garment.steps)}/>
            <p class="aside">
              if overview.budget is not none {
                <strong>"Find {words.length(missing)} more"</strong>
              }
              if next_visit(@later, garment.wearer_id) is some(again) {
                <small>"{garment.wearer} is back on {words.short_day(again)}"</small>
              } else {
                <small>"{garment.wearer} has no later visit"</small>
              }
            </p>
          </li>
        }
      </ul>
    </div>
  }
}

fn next_visit(visits: [Visit], person_id: Str) -> Date? {
  visits.first_where(visit => visit.person_id == person_id)?.day
}

pub view Stuck(overview: Overview) {
  live stuck = overview.plan.stuck
  live held = @stuck.sum(garment => total_minutes(held_steps(garment.steps)))

  <div class="stack stuck">
    <hgroup>
      <h2>"Stuck until someone comes"</h2>
      if @held > 0 {
        <p>"{words.length(@held)} of sewing waits on these fittings."</p>
      }
    </hgroup>
    if @stuck.is_empty() { <p class="empty">"Nothing is waiting on anyone else."</p> }
    for (id, name) in Set.of(@stuck.map(it => (copy it.wearer_id, copy it.wearer))) key id {
      <div class="card stack">
        <div class="row">
          <Avatar name={name}/>
          <strong>{name}</strong>
          if next_visit(overview.upcoming, id) is some(day) {
            <a class="end comes" href="/plan?day={day}">"Comes {words.short_day(day)}"</a>
          } else {
            <span class="end comes badge warning">"No visit planned"</span>
          }
        </div>
        for garment in @stuck if garment.wearer_id == id {
          <div class="brief">
            <Brief garment={garment} today={overview.today} detail={how_stuck(garment.steps)}/>
          </div>
        }
      </div>
    }
  </div>
}

fn how_stuck(steps: [Step]) -> Text {
  (open, held) = (open_minutes(steps), total_minutes(held_steps(steps)))
  when = if open == 0 { "Stuck now" } else { "Stuck after {words.length(open)}" }
  if held == 0 { when } else { "{when}, with {words.length(held)} to go" }
}
