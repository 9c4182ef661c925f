// A garment's steps, and what can be read from them. The server decides by these functions, and the
// page draws by them.
import time { Date }

// A form shows the message that follows each `where`.
pub type Title = Text
  where not it.is_blank() and it.char_count() <= 80, "Enter a name of up to 80 characters."

pub type Note = Text where it.char_count() <= 500, "Keep this to 500 characters."
pub type StepMinutes = Int where 1 <= it <= 1_440, "Enter from 1 to 1,440 minutes."

// A tick, or the record of a fitting. `at` is when that was entered, which may be after its `day`.
// The server gets a tick's from src/countdown.stet, and not straight from the clock.
pub data Done { at: Moment, day: Date, note: Note = "" }

// Some minutes that she sewed on a step without finishing it. `at` is as for a tick.
pub data SewingLog { at: Moment, day: Date, minutes: StepMinutes }

// `logs` has the oldest first. They always leave a minute or more, which is the tick's.
pub data Step {
  key id: Int,
  title: Title,
  minutes: StepMinutes,
  is_fitting: Bool,
  done: Done? = none,
  logs: List<SewingLog> = [],
} where logs.is_empty() or (not is_fitting and logs.sum(log => log.minutes) < minutes)

pub fn Step.is_done(self) -> Bool { @done is not none }

pub fn Step.is_part_sewn(self) -> Bool { not @is_done() and not @logs.is_empty() }

pub fn Step.logged(self) -> Int { @logs.sum(log => log.minutes) }

// What's left of the step, or what its tick counts for once it has one.
pub fn Step.unlogged(self) -> StepMinutes {
  claim result + @logs.sum(log => log.minutes) == @minutes

  @minutes - @logged()
}

// A garment's steps are saved as this type, so no mutation can save them out of order.
pub type Steps = List<Step> where is_in_order(it)

// Nothing is done out of turn across a fitting. Between two fittings, any order will do.
pub fn is_in_order(steps: [Step]) -> Bool {
  claim result == (every later in 0..steps.size {
    every earlier in 0..later {
      if steps[later].done is not none and steps[earlier].done is none {
        not steps[earlier].is_fitting and not steps[later].is_fitting
      }
    }
  })

  for at, step in steps {
    if step.is_done() and holdup(steps, at) is not none { return false }
  }

  true
}

// Returns the first step that has to be done before the one at this position can be.
pub fn holdup(steps: [Step], at: Size) -> Step? {
  require at < steps.size

  steps[..at].first_where(earlier => not earlier.is_done() and has_to_wait(steps[at], earlier))
}

// Returns the last step that has to be undone before the one at this position can be.
pub fn dependent(steps: [Step], at: Size) -> Step? {
  require at < steps.size

  steps[at + 1..].last_where(later => later.is_done() and has_to_wait(later, steps[at]))
}

fn has_to_wait(later: Step, earlier: Step) -> Bool { earlier.is_fitting or later.is_fitting }

// ## What's left

pub fn next_fitting(steps: [Step]) -> Step? {
  claim (result is none) == (every step in steps { not step.is_fitting or step.done is not none })

  steps.first_where(is_fitting_to_come)
}

fn is_fitting_to_come(step: Step) -> Bool { step.is_fitting and not step.is_done() }

// A stretch is the steps up to an unrecorded fitting, or else up to the garment's end. This returns
// the position at which the one that starts at `from` ends.
pub fn stretch_end(steps: [Step], from: Size = 0) -> Size {
  require from <= steps.size

  from + (steps[from..].find_where(is_fitting_to_come) else steps.size - from)
}

// The sewing that can be done before the wearer has to come.
pub fn open_steps(steps: [Step]) -> List<Step> { sewing_left(steps[..stretch_end(steps)]) }

pub fn open_minutes(steps: [Step]) -> Int {
  // This counts what's left of the unticked sewing up to the first unrecorded fitting, and no more.
  claim result
    == steps[..steps.find_where(step => step.is_fitting and step.done is none) else steps.size]
      .filter(step => not step.is_fitting and step.done is none)
      .sum(step => step.minutes - step.logs.sum(log => log.minutes))

  total_unlogged(open_steps(steps))
}

// The sewing from the last recorded fitting to the next one, whether or not it's ticked.
pub fn current_stretch(steps: [Step]) -> List<Step> {
  so_far = steps[..stretch_end(steps)]
  so_far[(so_far.find_last_where(step => step.is_fitting) else -1) + 1..]
}

// The sewing that can't be done until the wearer has come.
pub fn held_steps(steps: [Step]) -> List<Step> { sewing_left(steps[stretch_end(steps)..]) }

pub fn sewing_left(steps: [Step]) -> List<Step> {
  steps.filter(step => not step.is_fitting and not step.is_done())
}

pub fn total_unlogged(steps: [Step]) -> Int { steps.sum(step => step.unlogged()) }

pub type Stage = no_steps | before_fitting | at_fitting | finishing | finished

pub fn stage(steps: [Step]) -> Stage {
  if steps.is_empty() { return :no_steps }
  stage_by(has_fitting: next_fitting(steps) is not none, can_sew: not open_steps(steps).is_empty())
}

table stage_by(has_fitting: Bool, can_sew: Bool) -> Stage {
  true  | true  => :before_fitting
  true  | false => :at_fitting
  false | true  => :finishing
  false | false => :finished
}
