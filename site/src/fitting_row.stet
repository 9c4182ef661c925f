// A fitting's row in a list of steps, on a garment's page, the Plan or the Schedule.
import icons { Icon }
import locale
import time { Date }
import ../../share/steps { Step }
import ../../src/garments { Garment }
import ./fitting_form { RecordButton }

// `detail` goes under the title until the fitting is recorded, and `children` ends the row.
pub view FittingRow(
  garment: Garment,
  step: Step,
  today: Date,
  can_record: Bool,
  detail: Str? = none,
  children: view(),
) {
  <li class="fitting-step" class.recorded={step.is_done()} tabindex="-1">
    <span class="mark">
      if step.is_done() { <Icon name={icons.check}/> } else { <Icon name={icons.ruler}/> }
    </span>
    <div class="step-title">
      <strong>{step.title}</strong>
      if step.done is some(done) {
        <small>"Fitted on {locale.date(done.day)}"</small>
        if not done.note.is_blank() { <q>{done.note}</q> }
      } else if detail is some(words) {
        <small>{words}</small>
      }
    </div>

    // On the Plan the next fitting takes over this row, and mustn't take over an open form too.
    if can_record {
      <RecordButton key={step.id} garment={garment} step={step} today={today}/>
    }
    children()
  </li>
}
