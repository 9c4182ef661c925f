// Compares the Schedule with a model that follows the rules' own words, a minute at a time. It
// shares no code with the real one: it searches for arrangements, and holds fittings as booked.
import random
import time { Date }
import ./booking
import ./helpers/arranging { Span, can_arrange }
import ./helpers/sketches { date_of, days_with, garment_for }
import ./outlook { Outcome }

const day_count = 9

type Wearer = ann | bo

// A step is sewing of that many minutes, or a fitting if its length is 0. The real one is given
// steps that are longer by the minutes in `logged`, and has to count only what's left of them.
data Wanted { wearer: Wearer, lengths: List<Int>, needed_by: Int?, logged: List<Int> = [] }
data World { wanted: List<Wanted>, time: List<Int>, comes: List<List<Bool>> }

// Generated values lean toward empty lists and zeros, where garments never compete for time.
fn crowded_world(seed: u64) -> World {
  var rng = random.new(seed)
  var wanted = List.filled_by(4, _ => Wanted {
    wearer: Wearer.all[rng.below(2)],
    lengths: List.filled_by(rng.below(7), _ => max(0, rng.below(5) - 1)),
    needed_by: if rng.below(2) == 0 { none } else { [-1, 0, 3, 4, 5, 8, 10][rng.below(7)] },
  })

  time = List.filled_by(day_count, _ => rng.below(5))
  comes = List.filled_by(2, _ => List.filled_by(day_count, _ => rng.below(5) < 2))
  for edit it in wanted { it.logged = it.lengths.map(_ => max(0, rng.below(8) - 4)) }
  World { wanted, time, comes }
}

// What's booked for each step: a fitting's day, or when sewing is due and its booking's turn.
data Piece { left: Int, is_fitting: Bool, fitted: Int? = none, booked: (Int, Int)? = none }

// `could_come` has the first day that a dated garment's unbooked fitting would be possible.
type Model {
  world: World,
  pieces: List<List<Piece>>,
  spans: List<Span> = [],
  could_come: Map<Int, Int> = Map(),
}

// The steps from the last booked fitting to the next one or the end, and the day they may start.
fn Model.unbooked(self, garment: Int) -> (Int, Int, Int) {
  pieces = @pieces[garment]
  from = (pieces.find_last_where(it => it.fitted is not none) else -1) + 1
  length = pieces[from..].find_where(it => it.is_fitting) else pieces.size - from
  (
    from,
    from + length,
    if from == 0 { 0 } else { (pieces[from - 1].fitted else panic("found")) + 1 },
  )
}

fn Model.unbooked_work(self, garment: Int) -> Int {
  (from, to, _) = @unbooked(garment)
  @pieces[garment][from..to].sum(it => it.left)
}

fn Model.book_sewing(edit self, garment: Int, due: Int) -> Bool {
  (from, to, first) = @unbooked(garment)
  span = Span { first, last: due, work: @unbooked_work(garment) }
  if not can_arrange(@world.time, @spans + [span]) { return false }
  for at in from..to { @pieces[garment][at].booked = (due, @spans.size) }
  @spans.push(span)
  true
}

fn Model.book_fitting(edit self, garment: Int, day: Int) -> Bool {
  (_, to, first) = @unbooked(garment)
  comes = @world.comes[Int(@world.wanted[garment].wearer)][day]
  if to == @pieces[garment].size or not comes or day < first - 1 { return false }
  if not @book_sewing(garment, day - 1) { return false }
  @pieces[garment][to].fitted = day
  true
}

fn Model.first_day_if_they_came(self, garment: Int) -> Int? {
  List.filled_by(day_count, day => day).first_where(day => {
    var imagined = copy self
    imagined.world.comes[Int(@world.wanted[garment].wearer)][day] = true
    imagined.book_fitting(garment, day)
  })
}

fn Model.book_dated(edit self, garment: Int, needed_by: Int) {
  while @unbooked(garment).1 < @pieces[garment].size {
    var day = 0
    while day < day_count and not @book_fitting(garment, day) { day += 1 }
    if day == day_count {
      if @first_day_if_they_came(garment) is some(first) { @could_come[garment] = first }
      return
    }
  }

  for due in min(needed_by, day_count - 1)..day_count {
    if @book_sewing(garment, due) { return }
  }
}

fn Model.book(edit self) {
  for date in -1..=10 {
    for garment in 0..4 {
      if @world.wanted[garment].needed_by == date { @book_dated(garment, date) }
    }
  }

  for day in 0..day_count {
    var waiting = [0, 1, 2, 3].filter(it => @world.wanted[it].needed_by is none)
    while waiting.min_by(it => (@unbooked_work(it), it)) is some(next) {
      garment = copy next
      if not @book_fitting(garment, day) { waiting.retain(it => it != garment) }
    }
  }
}

// Returns the garment's claim on the next minute, where the least wins, with its step.
fn Model.bid(self, garment: Int, day: Int) -> (List<Int>, Int, Int)? {
  pieces = @pieces[garment]
  step = try pieces.find_where(it => it.left > 0)
  if pieces[..step].any(it => it.is_fitting and (it.fitted else day) >= day) { return none }
  if pieces[step].booked is some((due, turn)) { return ([0, due, turn], garment, step) }
  length = pieces[step..].find_where(it => it.is_fitting) else pieces.size - step
  date: Int = @world.wanted[garment].needed_by else 99
  ([1, date, pieces[step..step + length].sum(it => it.left)], garment, step)
}

// Returns each minute's day, garment and step.
fn Model.sew(edit self) -> List<(Int, Int, Int)> {
  var minutes = List<(Int, Int, Int)>()
  for day in 0..day_count {
    for _ in 0..@world.time[day] {
      (_, garment, step) = [0, 1, 2, 3].filter_map(it => @bid(it, day)).sorted().first() else break
      @pieces[garment][step].left -= 1
      minutes.push((day, garment, step))
    }
  }

  minutes
}

fn Model.fittings(self) -> List<(Int, Int, Int)> {
  var held = List<(Int, Int, Int)>()
  for garment, pieces in @pieces {
    for step, piece in pieces {
      if piece.fitted is some(day) { held.push((day, garment, step)) }
    }
  }

  held.sorted()
}

fn Model.outcome(self, garment: Int, minutes: [(Int, Int, Int)]) -> Outcome {
  last = (minutes + @fittings()).filter(it => it.1 == garment).map(it => it.0).max() else -1
  stuck = @pieces[garment].first_where(it => it.left > 0 or (it.is_fitting and it.fitted is none))
    else return :finishes(date_of(last), max(0, last - (@world.wanted[garment].needed_by else 99)))
  if stuck.is_fitting { :needs_visit(date_of(last + 1)) } else { :out_of_hours }
}

fn Model.added_line(self, garment: Int, shown: Outcome) -> Date? {
  day = date_of(try @could_come.get(garment))
  is_added = match shown {
    :needs_visit(from) => day < from
    else => true
  }

  if is_added { day } else { none }
}

fn as_garment(wanted: Wanted) -> Garment {
  steps = List.filled_by(wanted.lengths.size, at => match (wanted.lengths[at], wanted.logged[at]) {
    (0, _) => Text("f7")
    (left, 0) => "s{left}"
    (left, logged) => "s{left + logged}-{logged}"
  })

  garment_for(wanted.wearer.name, steps.join(" "), wanted.needed_by)
}

fn as_days(world: World) -> List<booking.Day> {
  var coming = List<(Text, Int)>()
  for wearer in Wearer.all {
    for day in 0..day_count {
      if world.comes[Int(wearer)][day] { coming.push((wearer.name, day)) }
    }
  }

  days_with(world.time.map(it => Size(it)), coming)
}

test "the Schedule is the one that the rules describe" {
  set_time_limit(2m)
  world = crowded_world(u64(each(0..3_000)))
  pieces = world.wanted.map(it => it.lengths.map(left => Piece { left, is_fitting: left == 0 }))
  var model = Model { world, pieces }
  model.book()
  minutes = model.sew()

  (work_list, days) = (world.wanted.map(as_garment), as_days(world))
  booked = booking.book(work_list, days)
  slots = timetable.fill(work_list, days, booked)
  expect minutes == slots
    .filter(slot => not slot.is_fitting)
    .flat_map(slot => List.filled(slot.minutes, place_of(slot)))
  expect model.fittings() == slots.filter(slot => slot.is_fitting).map(place_of)

  outlooks = outlook.for_all(work_list, days.map(day => day.date), booked, slots)
  expect outlooks.size == world.wanted.count(it => not it.lengths.is_empty())
  for it in outlooks {
    expect it.outcome == model.outcome(it.garment, minutes)
    expect it.if_sewn_sooner == model.added_line(it.garment, it.outcome)
  }
}

fn place_of(slot: Slot) -> (Int, Int, Int) { (slot.day, slot.garment, slot.step) }

// The position of the first garment's first fitting that's on no day.
fn first_unheld(garment: Garment, slots: [Slot]) -> Int? {
  List.filled_by(garment.steps.size, at => at).first_where(at => {
    garment.steps[at].is_fitting and not slots.any(slot => slot.garment == 0 and slot.step == at)
  })
}

// The earliest day that she's told to ask for a visit from.
fn day_to_ask_for(told: Outlook) -> Date? {
  if told.if_sewn_sooner is some(day) { return day }
  if told.outcome is :needs_visit(from) { from } else { none }
}

// This doesn't use the model, but adds each visit in turn and sees what comes of it.
test "a wearer's only garment, if it's dated, names the first day that a new visit gets it fitted" {
  set_time_limit(2m)
  world = crowded_world(u64(each(0..3_000)))
  var work_list = world.wanted.map(as_garment), days = as_days(world)
  if work_list[0].details.needed_by is none { return }
  for edit day in days {
    if day.visitors.has(work_list[0].wearer_id) { day.visitors.push("cy") }
  }

  work_list[0].wearer_id = "cy"
  booked = booking.book(work_list, days)
  slots = timetable.fill(work_list, days, booked)
  step = first_unheld(work_list[0], slots) else return
  first_that_works = List.filled_by(day_count, day => day).first_where(day => {
    var with_visit = copy days
    with_visit[day].visitors.push("cy")
    timetable.fill(work_list, with_visit, booking.book(work_list, with_visit))
      .any(slot => place_of(slot) == (day, 0, step))
  })

  outlooks = outlook.for_all(work_list, days.map(day => day.date), booked, slots)
  named = day_to_ask_for(outlooks.first_where(it => it.garment == 0) else panic("it's unfinished"))
  if first_that_works is some(day) {
    expect named == date_of(day)
  } else {
    expect named is none or named == date_of(day_count)
  }
}
