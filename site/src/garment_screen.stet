// One garment, for the sewer or for its wearer.
import calls
import editing { Draft }
import icons { Icon }
import router
import time { Date }
import widgets/dialog
import widgets/menus { Menu, MenuItem }
import widgets/toasts
import ../../share/steps { held_steps, open_minutes, total_unlogged }
import ../../share/time_spent { minutes_sewn }
import ../../src/account
import ../../src/garments { Garment, Notes, WithNotes }
import ../../src/today
import ./drawings { Picture, Seam }
import ./garment_card { NeededBy }
import ./garment_forms { DetailsDialog }
import ./layout { Shell }
import ./step_editor { StepEditor }
import ./step_list { StepList }
import ./words

view GarmentScreen(id: Text) at "/garments/{id}" in Shell {
  live garment = await Server.garments.one(id)
  live me = await Server.account.me()
  live current_day = await Server.today.get()
  live is_sewer = @me.role is :sewer

  <title>{@garment.details.title}</title>
  <div class="garment-heading">
    <Picture kind={@garment.details.kind} color={@garment.details.color}/>
    <div>
      <h1>{@garment.details.title}</h1>
      <p class="row muted">
        <span>"For {@garment.wearer}"</span>
        <NeededBy garment={@garment} today={@current_day}/>
      </p>
    </div>
    if @is_sewer {
      <SavedNotes id={id}>
        view loaded(notes) { <GarmentMenu garment={@garment} notes={notes}/> }
      </SavedNotes>
    }
  </div>
  <div class="with-aside">
    <StepsCard key={id} garment={@garment} today={@current_day} may_change={@is_sewer}/>
    <div class="stack">
      <Standing garment={@garment}/>
      if @is_sewer {
        <SavedNotes id={id}>
          view loaded(notes) { <NotesForm id={id} notes={notes}/> }
        </SavedNotes>
      }
    </div>
  </div>
}

view StepsCard(garment: Garment, today: Date, may_change: Bool) {
  var is_editing = garment.steps.is_empty()
  var is_closing = false

  <div class="card stack">
    <div class="row">
      <h2>"Steps"</h2>
      if may_change {
        // This isn't a submit button, since Enter in the form would then press it.
        <button
          type="button"
          form="new-step-form"
          class="end small"
          class.primary={@is_editing}
          on.click={
            @is_closing = @is_editing
            if @is_editing { form.submit() } else { @is_editing = true }
          }
        >
          if @is_editing { "Done editing" } else { "Edit steps" }
        </button>
      }
    </div>
    if garment.steps.is_empty() {
      <p class="empty">"The steps haven't been written down yet."</p>
    }
    if may_change and @is_editing {
      <StepEditor garment={garment} is_closing={edit @is_closing} on.close={@is_editing = false}/>
    } else {
      <StepList garment={garment} today={today} may_change={may_change}/>
    }
  </div>
}

view Standing(garment: Garment) {
  live steps = garment.steps
  live sewn = minutes_sewn(@steps)

  <div class="card stack">
    <h2>{words.status(@steps)}</h2>
    <Seam steps={@steps}/>
    <dl class="figures">
      <dt>"Sewn so far"</dt>
      <dd>{words.length(@sewn)}</dd>
      <dt>"Can be sewn now"</dt>
      <dd>{words.length(open_minutes(@steps))}</dd>
      <dt>"Waits for a fitting"</dt>
      <dd>{words.length(total_unlogged(held_steps(@steps)))}</dd>
    </dl>
  </div>
}

view GarmentMenu(garment: Garment, notes: Notes) {
  live decision = calls.deciding_on(WithNotes { garment, notes })
  var is_editing = false

  action remove() {
    skip if running

    question = "Remove {garment.details.title}?"
    var detail = "Its steps, fittings and notes will be lost."
    if words.time_stays_spent(garment.steps) is some(warning) { detail.add(" {warning}") }
    if await dialog.confirm(question, detail, accept: "Remove it", is_destructive: true) {
      await Server.garments.remove(@decision.seen)
      router.replace("/garments")
    }
  }

  <Menu class="icon" aria-label="More for this garment">
    view label() { <Icon name={icons.ellipsis}/> }
    <MenuItem on.click={@is_editing = true}>"Change its details"</MenuItem>
    <MenuItem on.click={remove()}>"Remove this garment"</MenuItem>
  </Menu>
  if @is_editing {
    <DetailsDialog garment={garment} on.close={@is_editing = false}/>
  }
}

// The screen can't await the notes, since a wearer would be refused them.
view SavedNotes(id: Text, loaded: view(Notes)) {
  live saved = Server.garments.notes(id)

  if @saved is some(notes) { loaded(notes) }
}

view NotesForm(id: Text, notes: Notes) {
  var draft = Draft.of(notes)

  <form
    class="card"
    edits={edit @draft}
    key={id}
    on.submit={
      await Server.garments.change_notes(id, form)
      toasts.show("Your notes are saved.", kind: :success)
    }
  >
    <hgroup><h2>"Your notes"</h2><p>"The wearer can't see these."</p></hgroup>
    <textarea
      aria-label="Notes"
      placeholder="Pattern, fabric, measurements"
      value={edit @draft}
    ></textarea>
    <button>"Save notes"</button>
  </form>
}
