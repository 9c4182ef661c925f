// Says whether a change keeps a garment's fittings in date order, for state_rules.stet. It shares
// no code with step_changes.stet, which it checks.
import ../share/steps { Step }

// A fitting is only above one with an earlier day if the two were already saved that way.
pub fn keeps_date_order(was: [Step], now: [Step]) -> Bool {
  claim result == (every below in 0..now.size {
    every above in 0..below {
      if are_backward(now[above], now[below]) {
        any lower in 0..was.size {
          is_same_record(was[lower], now[below])
            and any upper in 0..lower { is_same_record(was[upper], now[above]) }
        }
      }
    }
  })

  for below in 0..now.size {
    for above in 0..below {
      if are_backward(now[above], now[below]) and not has_pair(was, now[above], now[below]) {
        return false
      }
    }
  }

  true
}

fn has_pair(steps: [Step], upper: Step, lower: Step) -> Bool {
  first = steps.find_where(step => is_same_record(step, upper)) else return false
  steps[first + 1..].any(step => is_same_record(step, lower))
}

fn are_backward(upper: Step, lower: Step) -> Bool {
  upper.is_fitting
    and lower.is_fitting
    and upper.done is some(first)
    and lower.done is some(second)
    and first.day > second.day
}

fn is_same_record(one: Step, other: Step) -> Bool {
  one.id == other.id and one.is_fitting == other.is_fitting and one.done?.day == other.done?.day
}
