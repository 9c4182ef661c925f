// The Schedule's days, each with its sewing, its fittings and its spare time.
import icons { Icon }
import locale
import time { Date }
import ../../share/steps { Step, holdup, next_fitting }
import ../../share/time_spent { spent_on_step }
import ../../src/garments { Garment }
import ../../src/scheduling { Schedule }
import ../../src/timetable { Slot }
import ./day_tile { DayTile }
import ./fitting_row { FittingRow }
import ./log_controls { LogControls }
import ./tick_box { TickBox }
import ./words

// Why a step is in today's list.
type Reason =
  | scheduled(minutes: Int)
  | ticked(minutes: Int)  // These are all that she sewed of it today.
  | logged_on

// `garment` and `step` are positions in their lists, as a slot's are.
data Listed { garment: Size, step: Size, reason: Reason }

pub view Today(schedule: Schedule) {
  live today = schedule.days[0].date
  live slots = schedule.slots.filter(slot => slot.day == 0)
  live sewing = @slots.filter(slot => not slot.is_fitting)
  live to_sew = @sewing.map(slot => Listed {
    garment: slot.garment,
    step: slot.step,
    reason: :scheduled(slot.minutes),
  })

  live rows = already_sewn(@today, schedule.garments, @sewing) + @to_sew

  <div class="stack today">
    <h2>"Today"</h2>
    <article class="card job">
      <DayHeading schedule={schedule} day={0} slots={@slots}/>
      <ol class="steps">
        // It's one loop, so a step keeps its row and the focus when it's ticked or logged on.
        for row in @rows key ids(schedule, row.garment, row.step) {
          <TodaysStep
            garment={schedule.garments[row.garment]}
            at={row.step}
            today={@today}
            reason={row.reason}
          />
        }
        <Fittings schedule={schedule} slots={@slots}/>
      </ol>
      if @sewing.is_empty() { <p class="muted">"There's no sewing left for today."</p> }
    </article>
  </div>
}

fn ids(schedule: Schedule, garment: Size, step: Size) -> (Text, Int) {
  (schedule.garments[garment].id, schedule.garments[garment].steps[step].id)
}

// Returns the steps that were ticked or logged on today, in the order that they were last sewn,
// apart from those that are still in today's `sewing`. They're listed so that a slip can be undone.
fn already_sewn(today: Date, garments: [Garment], sewing: [Slot]) -> List<Listed> {
  var sewn = List<(Moment, Listed)>()
  for garment, it in garments {
    for at, step in it.steps {
      var spent = spent_on_step(step)
      spent.retain(part => part.day == today)
      last = spent.last() else continue
      if sewing.any(slot => slot.garment == garment and slot.step == at) { continue }
      minutes = spent.sum(part => part.minutes)
      reason: Reason = if step.done?.day == today { :ticked(minutes) } else { :logged_on }
      sewn.push((last.at, Listed { garment, step: at, reason }))
    }
  }

  sewn.sorted_by(entry => entry.0).map(entry => entry.1)
}

view TodaysStep(garment: Garment, at: Size, today: Date, reason: Reason) {
  step = garment.steps[at]
  is_held = holdup(garment.steps, at) is not none

  <li class="sewing-step" tabindex="-1">
    <TickBox garment={garment} step={step} today={today} is_held={is_held}>
      <StepTitle garment={garment} step={step}/>
      match reason {
        :scheduled(minutes) | :ticked(minutes) => <DaysShare step={step} minutes={minutes}/>
        :logged_on => {}
      }
      if is_held { <Icon name={icons.lock}/> }
    </TickBox>
    if not step.is_done() {
      suggested = if reason is :scheduled(minutes) { some(minutes) } else { none }
      <LogControls garment={garment} step={step} suggested={suggested}/>
    }
  </li>
}

// A day mixes garments, so each step says whose it is.
view StepTitle(garment: Garment, step: Step) {
  <span class="step-title">
    {step.title}
    <small>"{garment.details.title}, for {garment.wearer}"</small>
    if words.what_is_left(step) is some((left, of_whole)) { <small>"{left} {of_whole}"</small> }
  </span>
}

// A day may have only some of a step's minutes. If it's part sewn, its title gives the whole.
view DaysShare(step: Step, minutes: Int) {
  <span class="minutes">
    {words.length(minutes)}
    if minutes < step.minutes and not step.is_part_sewn() {
      <small>"of {words.length(step.minutes)}"</small>
    }
  </span>
}

pub view LaterDays(schedule: Schedule) {
  live by_day = slots_by_day(schedule)

  <div class="stack later-days">
    <h2>"The days ahead"</h2>
    if schedule.slots.all(slot => slot.day == 0) {
      <p class="empty">"Nothing is scheduled after today."</p>
    }
    for day, slots in @by_day if day > 0 and not slots.is_empty() key schedule.days[day].date {
      <article class="card job">
        <DayHeading schedule={schedule} day={day} slots={slots}/>
        <ol class="steps">
          for slot in slots if not slot.is_fitting key ids(schedule, slot.garment, slot.step) {
            garment = schedule.garments[slot.garment]
            step = garment.steps[slot.step]
            <li class="step-line">
              <span class="mark swatch" style.--fabric={garment.details.color.css}></span>
              <StepTitle garment={garment} step={step}/>
              <DaysShare step={step} minutes={slot.minutes}/>
            </li>
          }
          <Fittings schedule={schedule} slots={slots}/>
        </ol>
      </article>
    }
  </div>
}

fn slots_by_day(schedule: Schedule) -> List<List<Slot>> {
  var by_day = List.filled(schedule.days.size, List<Slot>())
  for slot in schedule.slots { by_day[slot.day].push(slot) }
  by_day
}

view DayHeading(schedule: Schedule, day: Size, slots: [Slot]) {
  live hours = schedule.days[day]
  live spare = @hours.left - slots.filter(slot => not slot.is_fitting).sum(slot => slot.minutes)

  <div class="brief day-heading">
    <DayTile day={@hours.date}/>
    <div>
      <h3>{locale.date(@hours.date, :weekday)}</h3>
      <p class="row muted">
        if day > 0 {
          {words.how_soon(@hours.date, schedule.days[0].date)}
        } else {
          <span>"{words.length(@hours.left)} left"</span>
          <span>" of {words.length(@hours.minutes)}"</span>
        }
      </p>
    </div>
    <span class="badge spare" class.success={@spare > 0}>"{words.length(@spare)} to spare"</span>
  </div>
}

view Fittings(schedule: Schedule, slots: [Slot]) {
  for slot in slots if slot.is_fitting key ids(schedule, slot.garment, slot.step) {
    garment = schedule.garments[slot.garment]
    step = garment.steps[slot.step]
    <FittingRow
      garment={garment}
      step={step}
      today={schedule.days[0].date}
      can_record={slot.day == 0 and next_fitting(garment.steps)?.id == step.id}
      detail="{garment.details.title}, a fitting with {garment.wearer}"
    />
  }
}
