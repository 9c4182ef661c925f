import ../src/helpers/sketches { sketch }
import ./time_spent { minutes_sewn }

test "sewing may be done in any order, but not across a fitting" {
  expect is_in_order(sketch(each("", "s1 x1 f1 s1", "x1 r1 s1 x1 f1", "r1 r1 x1")))
  expect not is_in_order(sketch(each("f1 x1", "s1 r1", "x1 r1 f1 s1 x1", "f1 r1")))
}

test "the open steps are the unticked ones before the next fitting" {
  steps = sketch("x10 r15 s20 x40 s80 f15 s160 f15 s320")
  expect next_fitting(steps)?.id == 6
  expect [Size(0), 5, 6, 8, 9].map(from => stretch_end(steps, from)) == [5, 5, 7, 9, 9]
  expect total_unlogged(open_steps(steps)) == 100
  expect current_stretch(steps).map(step => step.id) == [3, 4, 5]
  expect total_unlogged(held_steps(steps)) == 480
}

test "what's sewn, what's open and what's held share out the sewing's minutes" {
  steps = sketch("x10-3 r15 s90-20-25 x40 f15 s160-1 f15 s320")
  expect (minutes_sewn(steps), open_minutes(steps), total_unlogged(held_steps(steps)))
    == (96, 45, 479)
}

test "a garment's stage follows its steps" {
  expect stage(sketch("")) is :no_steps
  expect stage(sketch("s1 x1 f1 s1")) is :before_fitting
  expect stage(sketch(each("x1 f1 s1", "f1", "x1 r1 f1"))) is :at_fitting
  expect stage(sketch(each("s1", "x1 r1 s1"))) is :finishing
  expect stage(sketch("x1 r1 x1")) is :finished
}
