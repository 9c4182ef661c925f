// The box that ticks a sewing step, and unticks it.
import locale
import time { Date }
import widgets/dialog
import ../../share/steps { Step }
import ../../src/garments { Garment }
import ../../src/progress { Place }

// `children` is its label. The tick shows at once, and goes back if the server refuses it.
pub view TickBox(garment: Garment, step: Step, today: Date, is_held: Bool, children: view()) {
  live place = Place { garment_id: garment.id, step_id: step.id }
  live pending = Server.progress.set_ticked.pending_for(@place)?.is_ticked
  live is_ticked = @pending else step.is_done()

  action ask_and_untick(ticked_on: Date) {
    skip if running

    day = "{locale.date(ticked_on, :weekday)}, {locale.date(ticked_on)}"
    detail = "You ticked it on {day}. Ticking it again will count as new sewing."
    if await dialog.confirm(
      "Untick “{step.title}”?",
      detail,
      accept: "Untick it",
      decline: "Keep it ticked",
      is_destructive: true,
    ) {
      Server.progress.set_ticked(@place, false)
    }
  }

  <label class="step-line" class.ticked={@is_ticked} class.held={is_held}>
    <input
      type="checkbox"
      aria-label="{step.title}, {garment.details.title}"
      checked={@is_ticked}
      disabled={is_held}
      on.change={
        // While a tick is on its way, `step` may still have the one before it.
        if not checked and @pending is none and step.done is some(done) and done.day < today {
          ask_and_untick(done.day)
        } else {
          Server.progress.set_ticked(@place, checked, only_todays: true)
        }
      }
    />
    children()
  </label>
}
