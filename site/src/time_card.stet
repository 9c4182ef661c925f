// The sewing time before a visit, and how the plan spends it.
import time { Date }
import ../../src/countdown { Budget }
import ../../src/planning { Overview }
import ./layout { Field }
import ./plan_work { total_work }
import ./tape { Tape }
import ./words

pub view TimeCard(day: Date, overview: Overview) {
  live plan = overview.plan

  <div class="card time-card">
    <div class="stack">
      <TimeForm day={day} left={overview.budget?.left}/>
      <p class="muted hours-before">
        "Your hours come to {words.length(overview.hours_before)} before this visit."
      </p>
    </div>
    if overview.budget is some(budget) {
      <Spending budget={budget} overview={overview}/>
    } else {
      <p class="muted time-hint">
        "Say how long you can sew before then, and you'll see what can be ready."
        if not @plan.out_of_reach.is_empty() {
          " Getting everything to a fitting would take {words.length(total_work(@plan.out_of_reach))}."
        }
      </p>
    }
  </div>
}

view TimeForm(day: Date, left: Int?) {
  <form
    class="time-form"
    on.submit={
      // allow(unchecked-edit): she says afresh what she has from now on, whatever was saved before.
      await Server.planning.set_time(day, form)
      form.reset()
    }
  >
    <h2>"Time left to sew"</h2>
    <Field
      label="Hours"
      name="hours"
      inputmode="numeric"
      autocomplete="off"
      value={left.map(it => it / 60)}
    />
    <Field
      label="Minutes"
      name="minutes"
      inputmode="numeric"
      autocomplete="off"
      value={left.map(it => it % 60)}
    />
    <button class="primary">"Make the plan"</button>
  </form>
}

view Spending(budget: Budget, overview: Overview) {
  live suggested = overview.plan.to_fit + overview.plan.to_finish
  live planned = total_work(@suggested)

  <div class="spending">
    <p role="status">
      <strong>"{words.length(@planned)} planned"</strong>
      ", with {words.length(budget.left - @planned)} to spare"
    </p>
    if budget.left > 0 { <Tape garments={@suggested} minutes={budget.left}/> }
    if budget.sewn > 0 {
      <small class="muted">
        "You had {words.length(budget.entered)}, and have since sewn {words.length(budget.sewn)}."
      </small>
    }
  </div>
}
