// Fills the days with sewing and fittings.
//
// The bookings only say which sewing goes first. A fitting is held at the first visit that its
// garment is ready for, which is the booked one: taking the soonest due first meets every booking,
// and an earlier visit would have been booked if it were possible.
import ../share/steps { Step }
import ./booking { Booking, Day }
import ./garments { Garment }

// Some of a step's minutes, or a whole fitting, on one day. `day`, `garment` and `step` are
// positions in their lists.
pub data Slot { day: Size, garment: Size, step: Size, minutes: Int, is_fitting: Bool }

// `left` has the minutes of each of a garment's steps that aren't done or on any day yet.
data Progress { left: List<Int>, fitted_on: Size? = none }

type Timetable { slots: List<Slot>, progress: List<Progress> }

// Returns the slots by day, with each day's sewing in the order that it's to be done.
pub fn fill(garments: [Garment], days: [Day], bookings: [List<Booking>]) -> List<Slot> {
  progress = garments.map(garment => Progress { left: garment.steps.map(to_do) })
  var table = Timetable { slots: [], progress }
  for day in 0..days.size {
    // Fittings come first, so that their sewing has ended by the day before.
    for at, garment in garments {
      if days[day].visitors.has(garment.wearer_id) { table.fit(garments, at, day) }
    }

    var spare = days[day].minutes
    for at in in_turn(garments, table.progress, bookings) {
      spare = table.sew(garments, at, day, spare)
    }
  }

  table.slots
}

pub fn to_do(step: Step) -> Int {
  if step.is_done() { 0 } else { step.minutes }
}

fn Progress.next_step(self) -> Size? { @left.find_where(minutes => minutes > 0) }

// Holds each fitting that the garment is ready for.
fn Timetable.fit(edit self, garments: [Garment], at: Size, day: Size) {
  while @progress[at].next_step() is some(step) and garments[at].steps[step].is_fitting {
    @add(Slot { day, garment: at, step, minutes: @progress[at].left[step], is_fitting: true })
  }
}

// Gives the garment as much of the time as it can use, and returns the rest.
fn Timetable.sew(edit self, garments: [Garment], at: Size, day: Size, time: Size) -> Size {
  if @progress[at].fitted_on == day { return time }
  var spare = time
  while spare > 0
      and @progress[at].next_step() is some(step)
      and not garments[at].steps[step].is_fitting {
    minutes = min(spare, @progress[at].left[step])
    @add(Slot { day, garment: at, step, minutes, is_fitting: false })
    spare -= minutes
  }

  spare
}

fn Timetable.add(edit self, slot: Slot) {
  @progress[slot.garment].left[slot.step] -= slot.minutes
  if slot.is_fitting { @progress[slot.garment].fitted_on = slot.day }
  @slots.push(slot)
}

// Returns the positions of the unfinished garments, in the order that they get a day's time.
fn in_turn(garments: [Garment], progress: [Progress], bookings: [List<Booking>]) -> List<Size> {
  var queue = List<((Int, Int, Int), Size)>()
  for at, garment in garments {
    step = progress[at].next_step() else continue
    queue.push((urgency(garment, progress[at], bookings[at], step), at))
  }

  queue.sorted().map(entry => entry.1)
}

// The least goes first: booked sewing, then the rest of the dated garments', and then the others'.
fn urgency(
  garment: Garment,
  progress: Progress,
  bookings: [Booking],
  step: Size,
) -> (Int, Int, Int) {
  if bookings.first_where(it => step < it.end) is some(booked) {
    return (0, booked.due, booked.turn)
  }

  ahead = garment.steps[step..]
  length = ahead.find_where(it => it.is_fitting and not it.is_done()) else ahead.size
  work = progress.left[step..step + length].sum()
  match garment.details.needed_by {
    some(day) => (1, day.day_number(), work)
    none => (2, 0, work)
  }
}
