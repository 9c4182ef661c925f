// A sewing step as the sewer works on it: she can tick it, log part of it, or take back a log.
import calls
import icons { Icon }
import time { Date }
import ../../share/steps { SewingLog, Step }
import ../../src/garments { Garment }
import ../../src/logbook
import ../../src/progress { Place }
import ./layout { DialogButtons, Field, FormDialog }
import ./step_length { StepLength }
import ./tick_box { TickBox }
import ./words

// A step among its own garment's.
pub view SewingStep(garment: Garment, step: Step, today: Date, is_held: Bool = false) {
  <SewingRow garment={garment} step={step} today={today} is_held={is_held}>
    <span class="step-title">{step.title}</span>
    if is_held { <Icon name={icons.lock}/> }
    <StepLength step={step}/>
  </SewingRow>
}

// The controls around a step's words. `suggested` is the minutes that the log's form starts with.
pub view SewingRow(
  garment: Garment,
  step: Step,
  today: Date,
  is_held: Bool,
  children: view(),
  suggested: Int? = none,
) {
  <li class="sewing-step" tabindex="-1">
    <TickBox garment={garment} step={step} today={today} is_held={is_held}>children()</TickBox>
    if not step.is_done() {
      <LogButton garment={garment} step={step} suggested={suggested}/>
      if step.logs.last() is some(log) { <LastLog garment={garment} step={step} log={log}/> }
    }
  </li>
}

view LogButton(garment: Garment, step: Step, suggested: Int?) {
  var is_open = false

  <button
    class="small"
    aria-label="Log minutes on {step.title}, {garment.details.title}"
    on.click={@is_open = true}
  >
    "Log"
  </button>
  if @is_open {
    <FormDialog aria-label="Log minutes" on.close={@is_open = false}>
      <LogForm garment={garment} step={step} suggested={suggested} on.close={@is_open = false}/>
    </FormDialog>
  }
}

view LogForm(garment: Garment, step: Step, suggested: Int?, on.close) {
  <form
    on.submit={
      // allow(unchecked-edit): the form only suggests the Schedule's minutes, and replaces nothing.
      await Server.logbook.add(Place { garment_id: garment.id, step_id: step.id }, form)
      on.close()
    }
  >
    <hgroup>
      <h2>{step.title}</h2>
      <p>"{garment.details.title}, for {garment.wearer}"</p>
    </hgroup>
    <Field
      label="Minutes just sewn"
      name="minutes"
      inputmode="numeric"
      autocomplete="off"
      value={suggested}
      required
      autofocus
    />
    <p class="muted">"It has {step.unlogged().with_noun("minute", "minutes")} left."</p>
    <DialogButtons accept="Log it" on.cancel={on.close()}/>
  </form>
}

view LastLog(garment: Garment, step: Step, log: SewingLog) {
  live decision = calls.deciding_on(step.logs)
  live place = Place { garment_id: garment.id, step_id: step.id }

  <p class="last-log">
    <small>"Last logged {words.length(log.minutes)} on {words.short_day(log.day)}"</small>
    <button
      class="small link"
      aria-label="Take back the last log on {step.title}, {garment.details.title}"
      on.click={await Server.logbook.take_back(@place, @decision.seen)}
    >
      "Take back"
    </button>
  </p>
}
