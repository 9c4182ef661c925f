// The controls that tick a step and record a fitting.
import icons { Icon }
import locale
import time { Date }
import widgets/dialog
import widgets/toasts
import ../../share/steps { Step }
import ../../src/garments { Garment }
import ../../src/progress { Fitting, Place }
import ./layout { DialogButtons, Field, FormDialog }
import ./words

// The tick shows at once, and goes back if the server refuses it.
pub view TickBox(
  garment: Garment,
  step: Step,
  today: Date,
  is_held: Bool = false,
  scheduled: Int? = none,
) {
  live place = Place { garment_id: garment.id, step_id: step.id }
  live pending = Server.progress.set_ticked.pending_for(@place)?.is_ticked
  live is_ticked = @pending else step.is_done()

  action ask_and_untick(ticked_on: Date) {
    skip if running

    day = "{locale.date(ticked_on, :weekday)}, {locale.date(ticked_on)}"
    detail = "You ticked it on {day}. Ticking it again will count as new sewing."
    if await dialog.confirm(
      "Untick “{step.title}”?",
      detail,
      accept: "Untick it",
      decline: "Keep it ticked",
      is_destructive: true,
    ) {
      Server.progress.set_ticked(@place, false)
    }
  }

  <label class="step-line" class.ticked={@is_ticked} class.held={is_held}>
    <input
      type="checkbox"
      aria-label="{step.title}, {garment.details.title}"
      checked={@is_ticked}
      disabled={is_held}
      on.change={
        // While a tick is on its way, `step` may still have the one before it.
        if not checked and @pending is none and step.done is some(done) and done.day < today {
          ask_and_untick(done.day)
        } else {
          Server.progress.set_ticked(@place, checked, only_todays: true)
        }
      }
    />
    if scheduled is some(minutes) {
      <StepWords garment={garment} step={step} scheduled={minutes}/>
      if is_held { <Icon name={icons.lock}/> }
    } else {
      <span class="step-title">{step.title}</span>
      if is_held { <Icon name={icons.lock}/> }
      <StepLength step={step}/>
    }
  </label>
}

pub view StepLength(step: Step) {
  <span class="minutes">
    if step.is_part_sewn() {
      "{words.length(step.unlogged())} left"
      <small>"of {words.length(step.minutes)}"</small>
    } else {
      {words.length(step.minutes)}
    }
  </span>
}

// A step among other garments' on a day of the Schedule, which may have only some of its minutes.
pub view StepWords(garment: Garment, step: Step, scheduled: Int) {
  <span class="step-title">
    {step.title}
    <small>"{garment.details.title}, for {garment.wearer}"</small>
    if step.is_part_sewn() {
      <small>"{words.length(step.unlogged())} left of {words.length(step.minutes)}"</small>
    }
  </span>
  if scheduled > 0 {
    <span class="minutes">
      {words.length(scheduled)}
      if scheduled < step.minutes and not step.is_part_sewn() {
        <small>"of {words.length(step.minutes)}"</small>
      }
    </span>
  }
}

pub view RecordButton(garment: Garment, step: Step, today: Date) {
  var is_open = false

  <button
    class="small primary"
    aria-label="Record fitting, {garment.details.title}"
    on.click={@is_open = true}
  >
    "Record fitting"
  </button>
  if @is_open {
    <FormDialog aria-label="Record a fitting" on.close={@is_open = false}>
      <FittingForm garment={garment} step={step} today={today} on.close={@is_open = false}/>
    </FormDialog>
  }
}

view FittingForm(garment: Garment, step: Step, today: Date, on.close) {
  <form
    on.submit={
      // allow(unchecked-edit): the form only suggests today's date, and replaces nothing.
      await Server.progress.record_fitting(Place { garment_id: garment.id, step_id: step.id }, form)
      toasts.show("The fitting is recorded.", kind: :success)
      on.close()
    }
  >
    <hgroup>
      <h2>{step.title}</h2>
      <p>"{garment.details.title}, for {garment.wearer}"</p>
    </hgroup>
    <AlreadyListed steps={garment.steps} fitting_id={step.id}/>
    <div class="pair">
      <Field label="Tried on" name="day" type="date" value={today} required/>
      <Field
        label="Minutes of alterations"
        name="alteration_minutes"
        inputmode="numeric"
        placeholder="None"
      />
    </div>
    <label>
      "How did it fit?"
      <textarea
        name="note"
        aria-label="How did it fit?"
        placeholder="Take in the waist by 2 cm"
      ></textarea>
      <small>"{garment.wearer} can read this."</small>
    </label>
    <label><input name="needs_another" type="checkbox"/> "It needs trying on again"</label>
    <DialogButtons accept="Record it" on.cancel={on.close()}/>
  </form>
}

// A fitting adds up to two steps straight after it, and those stay if it's undone.
view AlreadyListed(steps: [Step], fitting_id: Int) {
  at = steps.find_where(step => step.id == fitting_id) else return
  following = steps[at + 1..min(at + 3, steps.size)]

  if not following.is_empty() {
    <div class="already-listed">
      <strong>"Already on the list after this fitting:"</strong>
      <ol class="steps">
        for step in following {
          <li><span class="step-title">{step.title}</span><StepLength step={step}/></li>
        }
      </ol>
      <small class="muted">
        "Any alterations or extra fitting that you enter here will add to these."
      </small>
    </div>
  }
}
