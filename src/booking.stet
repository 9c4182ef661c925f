// Decides which sewing is booked, and for when. timetable.stet then fills the days.
import time { Date }
import ../share/steps { Step, sewing_left, total_unlogged }
import ./garments { Garment }
import ./room { Room }

// `minutes` is the sewing time that the day has left, and `visitors` has the ids of those who come.
// Elsewhere a day is its position in a list of these, which starts today.
pub data Day { date: Date, minutes: Size, visitors: List<Text> }

// The sewing above the step at position `end` has to be done by the end of the day `due`. `turn`
// counts the bookings that were made before this one.
pub data Booking { end: Size, due: Int, turn: Int }

// A garment's bookings, in the order of its steps. If it's dated and has a fitting that isn't
// booked, `possible_visit` is the first day that this could have been booked for, had its wearer
// come then.
pub data Booked { bookings: List<Booking>, possible_visit: Size? }

// The sewing that's left up to an unrecorded fitting, which is at `end`, or up to the garment's
// end.
data Stretch { end: Size, work: Int }

// How far a garment has been booked. `next` is its first stretch that isn't, which may start on the
// day `start`.
type Progress {
  stretches: List<Stretch>,
  next: Size = 0,
  start: Int = 0,
  bookings: List<Booking> = [],
  possible_visit: Size? = none,
}

type Diary { room: Room, turn: Int = 0 }

// Returns what's booked for each of the garments, which have the oldest first.
pub fn book(garments: [Garment], days: [Day]) -> List<Booked> {
  var diary = Diary { room: Room(days.map(day => day.minutes)) }
  var progress = garments.map(garment => Progress { stretches: stretches_in(garment.steps) })
  positions = List.filled_by(garments.size, at => at)

  dated = positions.filter_map(at => (try garments[at].details.needed_by, at))
  for (needed_by, at) in dated.sorted() {
    for day in 0..days.size {
      if days[day].visitors.has(garments[at].wearer_id) {
        progress[at].book_fittings(edit diary, day)
      }
    }

    if progress[at].needs_fitting() {
      progress[at].possible_visit = progress[at].first_possible_visit(diary.room, days.size)
    } else {
      progress[at].book_finish(edit diary, days, needed_by)
    }
  }

  undated = positions.filter(at => garments[at].details.needed_by is none)
  for day in 0..days.size {
    visiting = undated.filter(at => days[day].visitors.has(garments[at].wearer_id))
    for at in visiting.sorted_by(it => progress[it].next_stretch().work) {
      progress[at].book_fittings(edit diary, day)
    }
  }

  progress.map(it => Booked { bookings: it.bookings, possible_visit: it.possible_visit })
}

// There's always a last stretch, which may have no work.
fn stretches_in(steps: [Step]) -> List<Stretch> {
  var stretches = List<Stretch>(), from = 0
  for end in 0..=steps.size {
    if end == steps.size or (steps[end].is_fitting and not steps[end].is_done()) {
      stretches.push(Stretch { end, work: total_unlogged(sewing_left(steps[from..end])) })
      from = end
    }
  }

  stretches
}

fn Progress.next_stretch(self) -> Stretch { @stretches[@next] }

fn Progress.needs_fitting(self) -> Bool { @next < @stretches.size - 1 }

// Books the next fitting for a visit if that's possible, with any that can share the visit.
fn Progress.book_fittings(edit self, edit diary: Diary, visit: Int) {
  while @needs_fitting() and @book_sewing(edit diary, visit - 1) {
    @next += 1
    @start = visit + 1
  }
}

fn Progress.first_possible_visit(self, room: Room, day_count: Size) -> Size? {
  work = @next_stretch().work
  for visit in @start..day_count {
    if work == 0 or room.allows(@start, visit - 1, work) { return visit }
  }

  none
}

// A date that has passed is tried as today, and one that's beyond the days as the last of them.
fn Progress.book_finish(edit self, edit diary: Diary, days: [Day], needed_by: Date) {
  wanted = days.find_last_where(day => day.date <= needed_by) else 0
  for due in wanted..days.size {
    if @book_sewing(edit diary, due) { return }
  }
}

// Returns false if the next stretch can't be sewn by the end of that day.
fn Progress.book_sewing(edit self, edit diary: Diary, due: Int) -> Bool {
  Stretch { end, work } = @next_stretch()
  if work == 0 { return true }
  if not diary.room.book(@start, due, work) { return false }
  @bookings.push(Booking { end, due, turn: diary.turn })
  diary.turn += 1
  true
}
