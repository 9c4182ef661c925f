// What a plan leaves waiting, either for more time or for its wearer.
import avatar { Avatar }
import time { Date }
import ../../share/steps { Step, held_steps, open_minutes, total_unlogged }
import ../../src/planning { Overview }
import ../../src/visits { Visit }
import ./garment_card { Brief }
import ./plan_work { total_work }
import ./words

pub view OutOfReach(day: Date, overview: Overview) {
  live left_out = overview.plan.out_of_reach
  live spare = (overview.budget?.left else 0) - total_work(overview.plan.to_fit)
  live later = overview.upcoming.filter(visit => visit.day > day)
  live has_time = overview.budget is not none

  if not @left_out.is_empty() {
    <div class="stack out-of-reach">
      <hgroup>
        <h2>
          if @has_time { "Won't be ready in time" } else { "Still to sew" }
        </h2>
        if @has_time { <p>"Without more time, these wait for a later visit."</p> }
      </hgroup>
      for at, garment in @left_out {
        // The shorter ones come first, so she would need the time for those too.
        missing = total_work(@left_out[..at + 1]) - @spare
        next_day = next_visit(@later, garment.wearer_id)

        // Until she has entered her time, it may yet be ready for this visit.
        soonest_fitting = if @has_time { next_day else day } else { day }
        <div class="card stack">
          <div class="brief">
            <Brief
              garment={garment}
              today={overview.today}
              fitting_day={soonest_fitting}
              detail={words.status(garment.steps)}
            />
          </div>
          <p class="shortfall">
            if @has_time { <strong>"Find {words.length(missing)} more"</strong> }
            if next_day is some(again) {
              <small>"{garment.wearer} is back on {words.short_day(again)}"</small>
            } else {
              <small>"{garment.wearer} has no later visit"</small>
            }
          </p>
        </div>
      }
    </div>
  }
}

fn next_visit(visits: [Visit], person_id: Str) -> Date? {
  visits.first_where(visit => visit.person_id == person_id)?.day
}

pub view Stuck(overview: Overview) {
  live stuck = overview.plan.stuck
  live held = @stuck.sum(garment => total_unlogged(held_steps(garment.steps)))

  <div class="stack stuck">
    <hgroup>
      <h2>"Stuck until someone comes"</h2>
      if @held > 0 {
        <p>"{words.length(@held)} of sewing waits on these fittings."</p>
      }
    </hgroup>
    if @stuck.is_empty() { <p class="empty">"Nothing is waiting on anyone else."</p> }
    for (id, name) in Set.of(@stuck.map(it => (copy it.wearer_id, copy it.wearer))) key id {
      next_day = next_visit(overview.upcoming, id)
      <div class="card stack">
        <div class="row">
          <Avatar name={name}/>
          <strong>{name}</strong>
          if next_day is some(day) {
            <a class="end comes" href="/plan?day={day}">"Comes {words.short_day(day)}"</a>
          } else {
            <span class="end comes badge warning">"No visit planned"</span>
          }
        </div>
        for garment in @stuck if garment.wearer_id == id {
          <div class="brief">
            <Brief
              garment={garment}
              today={overview.today}
              fitting_day={next_day}
              detail={how_stuck(garment.steps)}
            />
          </div>
        }
      </div>
    }
  </div>
}

fn how_stuck(steps: [Step]) -> Text {
  (open, held) = (open_minutes(steps), total_unlogged(held_steps(steps)))
  when = if open == 0 { "Stuck now" } else { "Stuck after {words.length(open)}" }
  if held == 0 { when } else { "{when}, with {words.length(held)} to go" }
}
