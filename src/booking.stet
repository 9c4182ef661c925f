// Decides which sewing is booked, and for when. timetable.stet then fills the days.
import time { Date }
import ../share/steps { Step, sewing_left, stretch_end, total_unlogged }
import ./garments { Garment }
import ./room { Room }

// `left` is the sewing time that the day has left, as in `hours.Day`, and `visitors` has the ids of
// those who come. Elsewhere a day is its position in a list of these, which starts today.
pub data Day { date: Date, left: Size, visitors: List<Text> }

// The sewing above the step at position `end` has to be done by the end of the day `due`. `turn`
// counts the bookings that were made before this one.
pub data Booking { end: Size, due: Int, turn: Int }

// A garment's bookings, in the order of its steps. If it's dated and has a fitting that isn't
// booked, `possible_visit` is the first day that this could have been booked for, had its wearer
// come then.
pub data Booked { bookings: List<Booking>, possible_visit: Size? }

// The sewing that's left up to an unrecorded fitting, which is at `end`, or up to the garment's
// end.
data Stretch { end: Size, work: Int }

// How far a garment has been booked. `next` is its first stretch that isn't, which may start on the
// day `start`.
type BookedSoFar {
  stretches: List<Stretch>,
  next: Size = 0,
  start: Int = 0,
  bookings: List<Booking> = [],
  possible_visit: Size? = none,
}

type Diary { room: Room, turn: Int = 0 }

// Returns what's booked for each of the garments, which have the oldest first.
pub fn book(garments: [Garment], days: [Day]) -> List<Booked> {
  var diary = Diary { room: Room(days.map(day => day.left)) }
  var so_far = garments.map(garment => BookedSoFar { stretches: stretches_in(garment.steps) })
  positions = List.filled_by(garments.size, at => at)

  dated = positions.filter_map(at => (try garments[at].details.needed_by, at))
  for (needed_by, at) in dated.sorted() {
    for day in 0..days.size {
      if days[day].visitors.has(garments[at].wearer_id) {
        so_far[at].book_fittings(edit diary, day)
      }
    }

    if so_far[at].needs_fitting() {
      so_far[at].possible_visit = so_far[at].first_possible_visit(diary.room, days.size)
    } else {
      so_far[at].book_finish(edit diary, days, needed_by)
    }
  }

  undated = positions.filter(at => garments[at].details.needed_by is none)
  for day in 0..days.size {
    visiting = undated.filter(at => days[day].visitors.has(garments[at].wearer_id))
    for at in visiting.sorted_by(it => so_far[it].next_stretch().work) {
      so_far[at].book_fittings(edit diary, day)
    }
  }

  so_far.map(it => Booked { bookings: it.bookings, possible_visit: it.possible_visit })
}

// There's always a last stretch, which may have no work.
fn stretches_in(steps: [Step]) -> List<Stretch> {
  var stretches = List<Stretch>(), from = 0
  while from <= steps.size {
    end = stretch_end(steps, from)
    stretches.push(Stretch { end, work: total_unlogged(sewing_left(steps[from..end])) })
    from = end + 1
  }

  stretches
}

fn BookedSoFar.next_stretch(self) -> Stretch { @stretches[@next] }

fn BookedSoFar.needs_fitting(self) -> Bool { @next < @stretches.size - 1 }

// Says whether the next stretch can be sewn by the end of that day.
fn BookedSoFar.can_be_sewn(self, room: Room, due: Int) -> Bool {
  work = @next_stretch().work
  work == 0 or room.allows(@start, due, work)
}

// `book_fittings` and `first_possible_visit` both ask this. They have to agree, so that a visit on
// the day that she's told gets the fitting booked.
fn BookedSoFar.can_be_fitted(self, room: Room, visit: Int) -> Bool { @can_be_sewn(room, visit - 1) }

// Books the next fitting for a visit if that's possible, with any that can share the visit.
fn BookedSoFar.book_fittings(edit self, edit diary: Diary, visit: Int) {
  while @needs_fitting() and @can_be_fitted(diary.room, visit) {
    @book_sewing(edit diary, visit - 1)
    @next += 1
    @start = visit + 1
  }
}

fn BookedSoFar.first_possible_visit(self, room: Room, day_count: Size) -> Size? {
  for visit in @start..day_count {
    if @can_be_fitted(room, visit) { return visit }
  }

  none
}

// A date that has passed is tried as today, and one that's beyond the days as the last of them.
fn BookedSoFar.book_finish(edit self, edit diary: Diary, days: [Day], needed_by: Date) {
  wanted = days.find_last_where(day => day.date <= needed_by) else 0
  for due in wanted..days.size {
    if @can_be_sewn(diary.room, due) {
      @book_sewing(edit diary, due)
      return
    }
  }
}

fn BookedSoFar.book_sewing(edit self, edit diary: Diary, due: Int) {
  Stretch { end, work } = @next_stretch()
  if work == 0 { return }
  diary.room.book(@start, due, work)
  @bookings.push(Booking { end, due, turn: diary.turn })
  diary.turn += 1
}
