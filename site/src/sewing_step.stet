// A sewing step among its own garment's, where the sewer can tick it or log part of it.
import icons { Icon }
import time { Date }
import ../../share/steps { Step }
import ../../src/garments { Garment }
import ./log_controls { LogControls }
import ./step_length { StepLength }
import ./tick_box { TickBox }

pub view SewingStep(garment: Garment, step: Step, today: Date, is_held: Bool = false) {
  <li class="sewing-step" tabindex="-1">
    <TickBox garment={garment} step={step} today={today} is_held={is_held}>
      <span class="step-title">{step.title}</span>
      if is_held { <Icon name={icons.lock}/> }
      <StepLength step={step}/>
    </TickBox>
    if not step.is_done() { <LogControls garment={garment} step={step}/> }
  </li>
}
