// Fills the days with sewing and fittings.
//
// The bookings only say which sewing goes first. A fitting is held at the first visit that its
// garment is ready for, which is the booked one: taking the soonest due first meets every booking,
// and an earlier visit would have been booked if it were possible.
import ../share/steps { Step, stretch_end }
import ./booking { Booked, Booking, Day }
import ./garments { Garment }

// Some of a step's minutes, or a whole fitting, on one day. `day`, `garment` and `step` are
// positions in their lists.
pub data Slot { day: Size, garment: Size, step: Size, minutes: Int, is_fitting: Bool }

// `minutes` has those of each of a garment's steps that aren't sewn or on any day yet.
data Remaining { minutes: List<Int>, fitted_on: Size? = none }

// Its methods take `days` only for their claims.
type Timetable { slots: List<Slot>, remaining: List<Remaining> }

// Returns the slots by day, with each day's sewing in the order that it's to be done.
pub fn fill(garments: [Garment], days: [Day], booked: [Booked]) -> List<Slot> {
  claim every day in 0..days.size { sewing_on(result, day) <= days[day].left }
  claim every slot in result {
    slot.day < days.size
      and is_part_of_a_step(slot, garments)
      and if slot.is_fitting {
        days[slot.day].visitors.has(garments[slot.garment].wearer_id)
      } else {
        true
      }
  }

  claim schedules_nothing_twice(result, garments)
  claim skips_nothing(result, garments)
  claim keeps_order(result)

  remaining = garments.map(garment => Remaining { minutes: garment.steps.map(to_do) })
  var table = Timetable { slots: [], remaining }
  for day in 0..days.size {
    invariant table.is_sound(garments, days)
    invariant every slot in table.slots { slot.day < day }
    invariant every it in 0..days.size {
      sewing_on(table.slots, it) <= if it < day { days[it].left } else { 0 }
    }

    // Fittings come first, so that their sewing has ended by the day before.
    spec before = table.slots
    for at, garment in garments {
      invariant table.is_sound(garments, days) and table.has_come_to(day)
      invariant every slot in table.slots { slot.is_fitting or slot.day < day }
      invariant every it: Int { sewing_on(table.slots, it) == sewing_on(before, it) }

      if days[day].visitors.has(garment.wearer_id) { table.fit(garments, days, at, day) }
    }

    var spare = days[day].left
    for at in in_turn(garments, table.remaining, booked) {
      invariant table.is_sound(garments, days) and table.has_come_to(day)
      invariant every it: Int {
        sewing_on(table.slots, it)
          == sewing_on(before, it) + if it == day { days[day].left - spare } else { 0 }
      }

      spare = table.sew(garments, days, at, day, spare)
    }
  }

  table.slots
}

pub fn to_do(step: Step) -> Int {
  claim result
    == if step.done is none { step.minutes - step.logs.sum(log => log.minutes) } else { 0 }

  if step.is_done() { 0 } else { step.unlogged() }
}

fn Remaining.next_step(self) -> Size? { @minutes.find_where(minutes => minutes > 0) }

// Holds each fitting that the garment is ready for.
fn Timetable.fit(edit self, garments: [Garment], days: [Day], at: Size, day: Size) {
  proved require at < garments.size
    and day < days.size
    and days[day].visitors.has(garments[at].wearer_id)
  proved require @is_sound(garments, days) and @has_come_to(day)
  proved require every slot in @slots { slot.is_fitting or slot.day < day }
  claim @is_sound(garments, days) and @has_come_to(day)
  claim every slot in @slots { slot.is_fitting or slot.day < day }
  claim every it: Int { sewing_on(@slots, it) == sewing_on(old @slots, it) }

  while @remaining[at].next_step() is some(step) and garments[at].steps[step].is_fitting {
    invariant @is_sound(garments, days) and @has_come_to(day)
    invariant every slot in @slots { slot.is_fitting or slot.day < day }
    invariant every it: Int { sewing_on(@slots, it) == sewing_on(old @slots, it) }

    @add(Slot { day, garment: at, step, minutes: @remaining[at].minutes[step], is_fitting: true })
  }
}

// Gives the garment as much of the time as it can use, and returns the rest.
fn Timetable.sew(
  edit self,
  garments: [Garment],
  days: [Day],
  at: Size,
  day: Size,
  time: Size,
) -> Size {
  proved require day < days.size and @is_sound(garments, days) and @has_come_to(day)
  claim @is_sound(garments, days) and @has_come_to(day)
  claim every it: Int {
    sewing_on(@slots, it) == sewing_on(old @slots, it) + if it == day { time - result } else { 0 }
  }

  if @remaining[at].fitted_on == day { return time }
  var spare = time
  while spare > 0
      and @remaining[at].next_step() is some(step)
      and not garments[at].steps[step].is_fitting {
    invariant @is_sound(garments, days) and @has_come_to(day) and @remaining[at].fitted_on != day
    invariant every it: Int {
      sewing_on(@slots, it) == sewing_on(old @slots, it) + if it == day { time - spare } else { 0 }
    }

    minutes = min(spare, @remaining[at].minutes[step])
    @add(Slot { day, garment: at, step, minutes, is_fitting: false })
    spare -= minutes
  }

  spare
}

fn Timetable.add(edit self, slot: Slot) {
  @remaining[slot.garment].minutes[slot.step] -= slot.minutes
  if slot.is_fitting { @remaining[slot.garment].fitted_on = slot.day }
  @slots.push(slot)
}

// Returns the positions of the unfinished garments, in the order that they get a day's time.
fn in_turn(garments: [Garment], remaining: [Remaining], booked: [Booked]) -> List<Size> {
  var queue = List<(Urgency, Size)>()
  for at, garment in garments {
    step = remaining[at].next_step() else continue
    queue.push((urgency(garment, remaining[at], booked[at].bookings, step), at))
  }

  queue.sorted().map(entry => entry.1)
}

// These are in the order that they get a day's time.
type Priority = booked | dated | undated

// The least goes first. A variant can't be compared, so `priority` is a Priority's position.
data Urgency { priority: Int, day: Int = 0, tie_break: Int }

Urgency is Ordered

fn urgency(garment: Garment, remaining: Remaining, bookings: [Booking], step: Size) -> Urgency {
  if bookings.first_where(it => step < it.end) is some(booked) {
    return Urgency { priority: Int(Priority.booked), day: booked.due, tie_break: booked.turn }
  }

  work = remaining.minutes[step..stretch_end(garment.steps, step)].sum()
  match garment.details.needed_by {
    some(day) => Urgency { priority: Int(Priority.dated), day: day.day_number(), tie_break: work }
    none => Urgency { priority: Int(Priority.undated), tie_break: work }
  }
}

// ## What the claims mean

pub spec fn sewing_on(slots: [Slot], day: Int) -> Int {
  slots.sum(slot => if slot.day == day and not slot.is_fitting { slot.minutes } else { 0 })
}

pub spec fn scheduled(slots: [Slot], garment: Int, step: Int) -> Int {
  slots.sum(slot => if slot.garment == garment and slot.step == step { slot.minutes } else { 0 })
}

pub spec fn is_part_of_a_step(slot: Slot, garments: [Garment]) -> Bool {
  slot.garment < garments.size
    and slot.step < garments[slot.garment].steps.size
    and slot.is_fitting == garments[slot.garment].steps[slot.step].is_fitting
    and slot.minutes > 0
}

pub spec fn schedules_nothing_twice(slots: [Slot], garments: [Garment]) -> Bool {
  every at in 0..garments.size {
    every step in 0..garments[at].steps.size {
      scheduled(slots, at, step) <= to_do(garments[at].steps[step])
    }
  }
}

// A step is only scheduled if each one above it is done, or is scheduled in full.
pub spec fn skips_nothing(slots: [Slot], garments: [Garment]) -> Bool {
  every slot in slots {
    every above in 0..slot.step {
      scheduled(slots, slot.garment, above) == to_do(garments[slot.garment].steps[above])
    }
  }
}

// No step is on an earlier day than one above it, and a fitting shares no day with its garment's
// sewing.
pub spec fn keeps_order(slots: [Slot]) -> Bool {
  every upper in slots {
    every lower in slots {
      if upper.garment == lower.garment and upper.step < lower.step {
        if upper.is_fitting == lower.is_fitting {
          upper.day <= lower.day
        } else {
          upper.day < lower.day
        }
      }
    }
  }
}

// This holds after each slot is added.
spec fn Timetable.is_sound(self, garments: [Garment], days: [Day]) -> Bool {
  @remaining.size == garments.size
    and (every at in 0..garments.size {
      @remaining[at].minutes.size == garments[at].steps.size
        and every step in 0..garments[at].steps.size {
          @remaining[at].minutes[step] >= 0
            and @remaining[at].minutes[step] + scheduled(@slots, at, step)
              == to_do(garments[at].steps[step])
        }
    })
    and (every slot in @slots {
      slot.day < days.size
        and is_part_of_a_step(slot, garments)
        and (not slot.is_fitting or days[slot.day].visitors.has(garments[slot.garment].wearer_id))
        and every above in 0..slot.step { @remaining[slot.garment].minutes[above] == 0 }
    })
    and keeps_order(@slots)
}

// Nothing is on a later day yet, and `fitted_on` knows of this day's fittings.
spec fn Timetable.has_come_to(self, day: Int) -> Bool {
  every slot in @slots {
    slot.day < day
      or (slot.day == day and (not slot.is_fitting or @remaining[slot.garment].fitted_on == day))
  }
}
