// A garment's steps in order. The sewer can work through them, and a wearer can read them.
import calls
import icons { Icon }
import time { Date }
import widgets/dialog
import ../../share/steps { Done, Step, dependent, holdup }
import ../../src/garments { Garment }
import ../../src/progress { Place }
import ./fitting_row { FittingRow }
import ./sewing_step { SewingStep }
import ./step_length { StepLength }
import ./words

pub view StepList(garment: Garment, today: Date, may_change: Bool) {
  <ol class="steps">
    for at, step in garment.steps {
      is_held = holdup(garment.steps, at) is not none
      if step.is_fitting {
        <FittingRow
          garment={garment}
          step={step}
          today={today}
          can_record={may_change and not step.is_done() and not is_held}
          detail="A fitting with {garment.wearer}"
        >
          if may_change and step.done is some(done) and dependent(garment.steps, at) is none {
            <UndoButton garment={garment} step={step} done={done}/>
          }
          <span class="minutes">{words.length(step.minutes)}</span>
        </FittingRow>
      } else if may_change {
        <SewingStep garment={garment} step={step} today={today} is_held={is_held}/>
      } else {
        <li><PlainLine step={step}/></li>
      }
    }
  </ol>
}

view PlainLine(step: Step) {
  <div class="step-line" class.ticked={step.is_done()}>
    <span class="mark" role="img" aria-label={if step.is_done() { "Done" } else { "To do" }}>
      if step.is_done() { <Icon name={icons.check}/> } else { <Icon name={icons.circle_dashed}/> }
    </span>
    <span class="step-title">{step.title}</span>
    <StepLength step={step}/>
  </div>
}

view UndoButton(garment: Garment, step: Step, done: Done) {
  live decision = calls.deciding_on(done)

  <button
    class="small ghost"
    aria-label="Undo {step.title}"
    on.click={
      detail = "Its date and its note will be lost. Any steps that it added will stay on the list."
      if await dialog.confirm(
        "Undo this fitting?",
        detail,
        accept: "Undo it",
        is_destructive: true,
      ) {
        place = Place { garment_id: garment.id, step_id: step.id }
        await Server.progress.undo_fitting(place, @decision.seen)
      }
    }
  >
    "Undo"
  </button>
}
