// Logging part of an unticked sewing step, and taking back its last log.
import calls
import ../../share/steps { SewingLog, Step }
import ../../src/garments { Garment }
import ../../src/logbook
import ../../src/progress { Place }
import ./layout { DialogButtons, Field, FormDialog }
import ./words

// `suggested` is the minutes that the form starts with.
pub view LogControls(garment: Garment, step: Step, suggested: Int? = none) {
  var is_open = false

  <button
    class="small"
    aria-label="Log minutes on {step.title}, {garment.details.title}"
    on.click={@is_open = true}
  >
    "Log"
  </button>
  if @is_open {
    <FormDialog aria-label="Log minutes" on.close={@is_open = false}>
      <LogForm garment={garment} step={step} suggested={suggested} on.close={@is_open = false}/>
    </FormDialog>
  }
  if step.logs.last() is some(log) { <LastLog garment={garment} step={step} log={log}/> }
}

view LogForm(garment: Garment, step: Step, suggested: Int?, on.close) {
  <form
    on.submit={
      // allow(unchecked-edit): the form only suggests the Schedule's minutes, and replaces nothing.
      await Server.logbook.add(Place { garment_id: garment.id, step_id: step.id }, form)
      on.close()
    }
  >
    <hgroup>
      <h2>{step.title}</h2>
      <p>"{garment.details.title}, for {garment.wearer}"</p>
    </hgroup>
    <Field
      label="Minutes just sewn"
      name="minutes"
      inputmode="numeric"
      autocomplete="off"
      value={suggested}
      required
      autofocus
    />
    <p class="muted">"It has {step.unlogged().with_noun("minute", "minutes")} left."</p>
    <DialogButtons accept="Log it" on.cancel={on.close()}/>
  </form>
}

view LastLog(garment: Garment, step: Step, log: SewingLog) {
  live decision = calls.deciding_on(step.logs)
  live place = Place { garment_id: garment.id, step_id: step.id }

  <p class="last-log">
    <small>"Last logged {words.length(log.minutes)} on {words.short_day(log.day)}"</small>
    <button
      class="small link"
      aria-label="Take back the last log on {step.title}, {garment.details.title}"
      on.click={await Server.logbook.take_back(@place, @decision.seen)}
    >
      "Take back"
    </button>
  </p>
}
