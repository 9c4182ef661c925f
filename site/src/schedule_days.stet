// The Schedule's days, each with its sewing, its fittings and its spare time.
import icons { Icon }
import locale
import time { Date }
import ../../share/steps { holdup, next_fitting }
import ../../src/garments { Garment }
import ../../src/scheduling { Schedule }
import ../../src/timetable { Slot }
import ./sewing_step { SewingStep }
import ./ticking { RecordButton, StepWords }
import ./visit_list { DayTile }
import ./words

pub view Today(schedule: Schedule) {
  live today = schedule.days[0].date
  live slots = schedule.slots.filter(slot => slot.day == 0)
  live sewing = @slots.filter(slot => not slot.is_fitting)

  <div class="stack today">
    <h2>"Today"</h2>
    <article class="card job">
      <DayHeading schedule={schedule} day={0} slots={@slots}/>
      <ol class="steps">
        // A step keeps its row when it's ticked or logged on, so that a slip can be undone.
        for slot in sewn_on(@today, schedule.garments, @sewing) + @sewing key ids(schedule, slot) {
          garment = schedule.garments[slot.garment]
          <SewingStep
            garment={garment}
            step={garment.steps[slot.step]}
            today={@today}
            is_held={holdup(garment.steps, slot.step) is not none}
            scheduled={slot.minutes}
          />
        }
        <Fittings schedule={schedule} slots={@slots}/>
      </ol>
      if @sewing.is_empty() { <p class="muted">"There's no sewing left for today."</p> }
    </article>
  </div>
}

fn ids(schedule: Schedule, slot: Slot) -> (Text, Int) {
  garment = schedule.garments[slot.garment]
  (garment.id, garment.steps[slot.step].id)
}

// Returns the steps that were ticked or logged on today, in the order that they were last sewn,
// apart from those that are still in today's `sewing`.
fn sewn_on(today: Date, garments: [Garment], sewing: [Slot]) -> List<Slot> {
  var sewn = List<(Moment, Slot)>()
  for garment, it in garments {
    for at, step in it.steps {
      if step.is_fitting { continue }
      logs = step.logs.filter(log => log.day == today)
      ticked_at = if step.done?.day == today { step.done?.at } else { none }
      moment = ticked_at else logs.last()?.at else continue
      if sewing.any(slot => slot.garment == garment and slot.step == at) { continue }
      minutes = if ticked_at is none { 0 } else { step.unlogged() + logs.sum(log => log.minutes) }
      sewn.push((moment, Slot { day: 0, garment, step: at, minutes, is_fitting: false }))
    }
  }

  sewn.sorted_by(entry => entry.0).map(entry => entry.1)
}

pub view LaterDays(schedule: Schedule) {
  live by_day = slots_by_day(schedule)

  <div class="stack later-days">
    <h2>"The days ahead"</h2>
    if schedule.slots.all(slot => slot.day == 0) {
      <p class="empty">"Nothing is scheduled after today."</p>
    }
    for day, slots in @by_day if day > 0 and not slots.is_empty() key schedule.days[day].date {
      <article class="card job">
        <DayHeading schedule={schedule} day={day} slots={slots}/>
        <ol class="steps">
          for slot in slots if not slot.is_fitting key ids(schedule, slot) {
            garment = schedule.garments[slot.garment]
            <li class="step-line">
              <span class="mark swatch" style.--fabric={garment.details.color.css}></span>
              <StepWords
                garment={garment}
                step={garment.steps[slot.step]}
                scheduled={slot.minutes}
              />
            </li>
          }
          <Fittings schedule={schedule} slots={slots}/>
        </ol>
      </article>
    }
  </div>
}

fn slots_by_day(schedule: Schedule) -> List<List<Slot>> {
  var by_day = List.filled(schedule.days.size, List<Slot>())
  for slot in schedule.slots { by_day[slot.day].push(slot) }
  by_day
}

view DayHeading(schedule: Schedule, day: Size, slots: [Slot]) {
  live hours = schedule.days[day]
  live spare = @hours.left - slots.filter(slot => not slot.is_fitting).sum(slot => slot.minutes)

  <div class="brief day-heading">
    <DayTile day={@hours.date}/>
    <div>
      <h3>{locale.date(@hours.date, :weekday)}</h3>
      <p class="row muted">
        if day > 0 {
          {words.how_soon(@hours.date, schedule.days[0].date)}
        } else {
          <span>"{words.length(@hours.left)} left"</span>
          <span>" of {words.length(@hours.minutes)}"</span>
        }
      </p>
    </div>
    <span class="badge spare" class.success={@spare > 0}>"{words.length(@spare)} to spare"</span>
  </div>
}

view Fittings(schedule: Schedule, slots: [Slot]) {
  for slot in slots if slot.is_fitting key ids(schedule, slot) {
    garment = schedule.garments[slot.garment]
    step = garment.steps[slot.step]
    <li class="fitting-step" tabindex="-1">
      <span class="mark"><Icon name={icons.ruler}/></span>
      <div class="step-title">
        <strong>{step.title}</strong>
        <small>"{garment.details.title}, a fitting with {garment.wearer}"</small>
      </div>
      if slot.day == 0 and next_fitting(garment.steps)?.id == step.id {
        <RecordButton garment={garment} step={step} today={schedule.days[0].date}/>
      }
    </li>
  }
}
