import ../share/steps
import ./helpers/sketches { fitted_on, sketch, some_tick }

fn steps_like(text: Str) -> Steps { Steps(sketch(text)) }
fn ids(steps: [Step]) -> List<Int> { steps.map(step => step.id) }

const new_fitting = Step { id: 99, title: "New fitting", minutes: 15, is_fitting: true }
const new_seam = Step { id: 99, title: "New seam", minutes: 15, is_fitting: false }

test "a step after a fitting can't be ticked until that's recorded" {
  expect with_done(steps_like("x1 f1 s1 s1"), 3, some_tick()) fails e
    and e.message == "“Step 4” has to wait until “Step 2” is recorded."
  expect with_done(steps_like("x1 r1 s1 s1"), 3, some_tick()) == sketch("x1 r1 s1 x1")
}

test "a fitting can't be recorded until the steps before it are ticked" {
  expect with_done(steps_like("x1 s1 f1"), 2, some_tick()) fails e
    and e.message == "“Step 3” has to wait until “Step 2” is ticked."
}

test "things are undone from the last one back" {
  expect with_undone(steps_like("x1 r1 x1"), 1) fails e
    and e.message == "Undo “Step 3” first, since that came after “Step 2”."
  expect with_undone(steps_like("x1 r1 s1"), 0) fails e and e.message.starts_with("Undo “Step 2”")
  expect with_undone(steps_like("x1 x1 f1"), 0) == sketch("s1 x1 f1")
}

test "a fitting can't be slipped in before a ticked step" {
  expect with_added(steps_like("x1 x1"), 1, new_fitting) fails e
    and e.message == "“Step 2” is already done, so “New fitting” can't come before it."
  expect with_changed(steps_like("s1 x1"), 0, Outline.of_step(new_fitting)) fails _
  expect with_moved(steps_like("x1 f1"), 1, before: 1) fails _
  expect with_moved(steps_like("x1 f1"), 0, before: none) fails _
}

test "a tick can't be turned into a recorded fitting" {
  expect with_changed(steps_like("x1 s1"), 0, Outline.of_step(new_fitting)) fails _
  expect with_changed(steps_like("x1 s1"), 0, Outline.of_step(new_seam))[0].is_done()
}

test "logs add up, and logging all that's left is a tick" {
  expect with_logged(steps_like("s90-20"), 0, 69, some_tick()) == sketch("s90-20-69")
  expect with_logged(steps_like("s90-20"), 0, 70, some_tick()) == sketch("x90-20")
  expect with_logged(steps_like("s1"), 0, 1, some_tick()) == sketch("x1")
}

test "a step that waits for a fitting can be logged on, but not to its end" {
  expect with_logged(steps_like("f1 s30"), 1, 29, some_tick()) == sketch("f1 s30-29")
  expect with_logged(steps_like("f1 s30"), 1, 30, some_tick()) fails e
    and e.message == "“Step 2” has to wait until “Step 1” is recorded."
}

test "logs are taken back from the last one" {
  expect without_last_log(steps_like("s90-20-25"), 0) == sketch("s90-20")
  expect without_last_log(steps_like(each("s90", "f90")), 0) fails e
    and e.message == "Nothing is logged on that step."
}

test "a step keeps its logs when it's ticked, unticked, changed or moved" {
  steps = steps_like("s90-20-25 s5")
  expect with_done(steps, 0, some_tick()) == sketch("x90-20-25 s5")
  expect with_undone(steps_like("x90-20-25 s5"), 0) == steps
  expect with_changed(steps, 0, Outline { ..Outline.of_step(steps[0]), minutes: 46 })
    == sketch("s46-20-25 s5")
  expect with_moved(steps, 0, before: none) == [steps[1], steps[0]]
}

test "a step can't be made as short as its logs, even once it's ticked" {
  shorter = Outline { ..Outline.of_step(new_seam), minutes: each(1, 44, 45) }
  expect with_changed(steps_like(each("s90-20-25", "x90-20-25")), 0, shorter) fails e
    and e.message == "You've logged 45 minutes on this step, so it needs more than that."
}

test "a step that has logs can't be made a fitting" {
  expect with_changed(steps_like("s90-1"), 0, Outline.of_step(new_fitting)) fails e
    and e.message == "You've logged 1 minute on this step, so it can't be a fitting."
}

test "a step moves to before another, or to the end" {
  steps = steps_like("s1 s1 f1 s1")
  expect ids(with_moved(steps, 0, before: 4)) == [2, 3, 1, 4]
  expect ids(with_moved(steps, 3, before: 1)) == [4, 1, 2, 3]
  expect ids(with_moved(steps, 1, before: none)) == [1, 3, 4, 2]
  expect ids(with_moved(steps, 1, before: 2)) == [1, 2, 3, 4]
  expect with_moved(steps, 1, before: 7) fails e and e.message == "That step has been removed."
}

test "a garment has up to 60 steps" {
  full = with_added(steps_like("s1 ".repeat(59)), 59, new_seam)
  expect with_added(full, 60, new_seam) fails e and e.message.contains("up to 60 steps")
}

test "a step is removed with its tick, and the others keep theirs" {
  steps = steps_like("x1 r2 x3 f4 s5")
  expect with_removed(steps, 1) == [steps[0], steps[2], steps[3], steps[4]]
  expect with_removed(steps_like("f1"), 0).is_empty()
}

test "a fitting that's removed, moved or changed to sewing frees the steps after it" {
  steps = steps_like("x1 f1 s1")
  expect with_done(with_removed(steps, 1), 1, some_tick()) succeeds
  expect with_done(with_moved(steps, 1, before: none), 1, some_tick()) succeeds
  expect with_done(with_changed(steps, 1, Outline.of_step(new_seam)), 2, some_tick()) succeeds
}

// Recorded fittings on these days of March, whose ids count from 1.
fn fittings_on(days: [time.Day]) -> List<Step> {
  var steps = List<Step>()
  for day in days { steps.push(fitted_on(steps.size + 1, day)) }
  steps
}

fn done_on(day: time.Day) -> Done {
  Done { ..some_tick(), day: Date { year: 2027, month: 3, day } }
}

test "a fitting that's too early is told the latest day above it, wherever that is" {
  steps = Steps(fittings_on([5, 9, 2]) + [new_fitting])
  expect with_done(steps, 3, done_on(each(1, 3, 8))) fails e
    and e.message == "“Step 2” was on March 9, 2027, so this can't be earlier."
  expect with_done(steps, 3, done_on(each(9, 10))) succeeds
}

test "a tick's day limits nothing, and nothing limits it" {
  late_tick = Step { ..new_seam, id: 98, done: done_on(10) }
  expect with_done(Steps([late_tick, new_fitting]), 1, done_on(8)) succeeds
  expect with_done(Steps([fitted_on(1, 9), new_seam]), 1, done_on(8)) succeeds
  expect with_moved(Steps([fitted_on(1, 8), late_tick]), 1, before: 1) succeeds
}

test "a recorded fitting moves past another unless that puts the later day first" {
  expect with_moved(Steps(fittings_on([8, 9])), 1, before: 1) fails e
    and e.message == "“Step 1” was on March 8, 2027, so “Step 2” can't come before it."
  expect with_moved(Steps(fittings_on([8, 8, 9])), 0, before: none) fails e
    and e.message == "“Step 1” was on March 8, 2027, so “Step 3” can't come before it."
  expect ids(with_moved(Steps(fittings_on([8, 8])), 1, before: 1)) == [2, 1]
}

test "fittings that were saved out of date order can be worked past and put right" {
  steps = Steps(fittings_on([8, 1, 5]) + [new_seam, Step { ..new_seam, id: 98 }])
  expect with_done(steps, 3, some_tick()) succeeds
  expect ids(with_moved(steps, 4, before: 99)) == [1, 2, 3, 98, 99]
  expect ids(with_moved(steps, 1, before: 1)) == [2, 1, 3, 99, 98]
  expect ids(with_moved(steps, 0, before: 99)) == [2, 3, 1, 99, 98]
  expect with_moved(steps, 2, before: each(1, 2)) fails _
}
