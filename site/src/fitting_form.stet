// Recording a fitting.
import time { Date }
import widgets/toasts
import ../../share/steps { Step }
import ../../src/garments { Garment }
import ../../src/progress { Fitting, Place }
import ./layout { DialogButtons, Field, FormDialog }
import ./step_length { StepLength }

pub view RecordButton(garment: Garment, step: Step, today: Date) {
  var is_open = false

  <button
    class="small primary"
    aria-label="Record fitting, {garment.details.title}"
    on.click={@is_open = true}
  >
    "Record fitting"
  </button>
  if @is_open {
    <FormDialog aria-label="Record a fitting" on.close={@is_open = false}>
      <FittingForm garment={garment} step={step} today={today} on.close={@is_open = false}/>
    </FormDialog>
  }
}

view FittingForm(garment: Garment, step: Step, today: Date, on.close) {
  <form
    on.submit={
      // allow(unchecked-edit): the form only suggests today's date, and replaces nothing.
      await Server.progress.record_fitting(Place { garment_id: garment.id, step_id: step.id }, form)
      toasts.show("The fitting is recorded.", kind: :success)
      on.close()
    }
  >
    <hgroup>
      <h2>{step.title}</h2>
      <p>"{garment.details.title}, for {garment.wearer}"</p>
    </hgroup>
    <AlreadyListed steps={garment.steps} fitting_id={step.id}/>
    <div class="pair">
      <Field label="Tried on" name="day" type="date" value={today} required/>
      <Field
        label="Minutes of alterations"
        name="alteration_minutes"
        inputmode="numeric"
        placeholder="None"
      />
    </div>
    <label>
      "How did it fit?"
      <textarea
        name="note"
        aria-label="How did it fit?"
        placeholder="Take in the waist by 2 cm"
      ></textarea>
      <small>"{garment.wearer} can read this."</small>
    </label>
    <label><input name="needs_another" type="checkbox"/> "It needs trying on again"</label>
    <DialogButtons accept="Record it" on.cancel={on.close()}/>
  </form>
}

// A fitting adds up to two steps straight after it, and those stay if it's undone.
view AlreadyListed(steps: [Step], fitting_id: Int) {
  at = steps.find_where(step => step.id == fitting_id) else return
  following = steps[at + 1..min(at + 3, steps.size)]

  if not following.is_empty() {
    <div class="already-listed">
      <strong>"Already on the list after this fitting:"</strong>
      <ol class="steps">
        for step in following {
          <li><span class="step-title">{step.title}</span><StepLength step={step}/></li>
        }
      </ol>
      <small class="muted">
        "Any alterations or extra fitting that you enter here will add to these."
      </small>
    </div>
  }
}
