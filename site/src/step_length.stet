// The minutes at the end of a step's row.
import ../../share/steps { Step }
import ./words

pub view StepLength(step: Step) {
  <span class="minutes">
    if words.what_is_left(step) is some((left, of_whole)) {
      {left}
      <small>{of_whole}</small>
    } else {
      {words.length(step.minutes)}
    }
  </span>
}
