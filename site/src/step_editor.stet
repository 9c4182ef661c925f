// Adding, changing, reordering and removing a garment's steps.
import calls
import editing { Draft }
import icons { Icon }
import extra/sortable { Sortable }
import widgets/dialog
import ../../share/steps { Step }
import ../../src/garments { Garment }
import ../../src/outlines
import ../../src/progress { Place }
import ../../src/step_changes { Outline }
import ./layout { DialogButtons, Field, FormDialog }
import ./step_length { StepLength }
import ./words

// To leave the editor, set `is_closing` and submit new-step-form. It sends `on.close` once nothing
// that's typed would be lost.
pub view StepEditor(garment: Garment, edit is_closing: Bool, on.close) {
  // A step stays where it was dropped until the server answers, and goes back if that's a refusal.
  live moves = Server.outlines.move.pending.map(call => (call.args.place.step_id, call.args.before))
  live steps = after_moves(garment.steps, @moves)
  var edited_id: Int? = none

  <Sortable
    class="editable-steps"
    label="Steps"
    items={@steps}
    id={step => step.id}
    name={step => step.title}
    on.move={Server.outlines.move(
      Place { garment_id: garment.id, step_id: value.id },
      value.before,
    )}
  >
    view row(step) {
      <EditableStep garment_id={garment.id} step={step} on.edit={@edited_id = step.id}/>
    }
  </Sortable>

  // This isn't in the step's row, where a drag beside the dialog would move the step.
  if @steps.first_where(step => step.id == @edited_id) is some(step) {
    <StepDialog key={step.id} garment_id={garment.id} step={step} on.close={@edited_id = none}/>
  }
  <NewStepForm garment_id={garment.id} is_closing={edit @is_closing} on.close={on.close()}/>
}

// Each move has the id of a step, and of the one that it now comes before.
fn after_moves(saved: [Step], moves: [(Int, Int?)]) -> List<Step> {
  var steps: List<Step> = copy saved
  for (id, before) in moves {
    step = steps.remove(steps.find_where(it => it.id == id) else continue)
    steps.insert(steps.find_where(it => it.id == before) else steps.size, step)
  }

  steps
}

view EditableStep(garment_id: Text, step: Step, on.edit) {
  live decision = calls.deciding_on(step)

  action remove() {
    skip if running

    // Other steps are quick to type again, but these lose a record or let held steps be ticked.
    needs_asking = step.is_fitting or step.is_done() or step.is_part_sewn()
    question = "Remove “{step.title}”?"
    detail = words.time_stays_spent([step]) else ""
    if not needs_asking
        or await dialog.confirm(question, detail, accept: "Remove it", is_destructive: true) {
      await Server.outlines.remove(garment_id, @decision.seen)
    }
  }

  <div class="editable-step" class.is-fitting={step.is_fitting}>
    <div>
      <span class="step-title">{step.title}</span>
      if step.is_fitting { <span class="badge warning">"Fitting"</span> }
      if step.is_done() { <span class="badge success">"Done"</span> }
      <StepLength step={step}/>
    </div>
    <button class="ghost icon" aria-label="Edit {step.title}" on.click={on.edit()}>
      <Icon name={icons.pencil}/>
    </button>
    <button class="ghost icon" aria-label="Remove {step.title}" on.click={remove()}>
      <Icon name={icons.x}/>
    </button>
  </div>
}

view StepDialog(garment_id: Text, step: Step, on.close) {
  var draft =
    Draft.of(Outline { title: step.title, minutes: step.minutes, is_fitting: step.is_fitting })

  <FormDialog aria-label="Edit a step" on.close={on.close()}>
    <form
      edits={edit @draft}
      key={step.id}
      on.submit={
        await Server.outlines.change(Place { garment_id, step_id: step.id }, form)
        on.close()
      }
    >
      <h2>"Edit a step"</h2>
      <Field label="Step" value={edit @draft.title} required autofocus/>
      <Field label="How many minutes" inputmode="numeric" value={edit @draft.minutes} required/>
      <label>
        <input type="checkbox" checked={edit @draft.is_fitting} disabled={step.is_done()}/>
        "The wearer has to be there for this"
      </label>
      <DialogButtons accept="Save" on.cancel={on.close()}/>
    </form>
  </FormDialog>
}

view NewStepForm(garment_id: Text, edit is_closing: Bool, on.close) {
  var title = ""
  var minutes = ""
  live needs_step = not @is_closing or not @title.is_blank() or not @minutes.is_blank()

  <form
    id="new-step-form"
    class="new-step"
    on.submit={
      if @needs_step { await Server.outlines.add(garment_id, form) }
      form.reset()
      (@title, @minutes) = ("", "")
      if @is_closing { on.close() } else { Window.focus("new-step") }
    }
  >
    <Field
      id="new-step"
      label="Next step"
      name="title"
      required={@needs_step}
      autocomplete="off"
      on.input={@title = value}
    />
    <Field
      label="Minutes"
      name="minutes"
      inputmode="numeric"
      required={@needs_step}
      autocomplete="off"
      on.input={@minutes = value}
    />
    <label>
      <input name="is_fitting" type="checkbox"/> "It's a fitting, so the wearer has to be there"
    </label>
    <button on.click={@is_closing = false}>"Add step"</button>
  </form>
}
