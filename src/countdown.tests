// Checks the time that's left against a diary, which knows only the order that things were done in.
import random
import time
import server/scenarios { TestClient, kill, move_clock, start }
import ../share/steps { Done, StepMinutes }
import ./garments
import ./helpers/accounts { as_sewer }
import ./helpers/playing { march, play }
import ./helpers/requests {
  add_skirt, come, edit_step, give_week, left_on_plan, log_on, remove_as_seen, remove_step,
  take_back_last, tick,
}
import ./helpers/sketches { garment_for, sketch, some_tick }
import ./people
import ./planning
import ./progress { Place }
import ./scheduling

// There are two skirts, each with a wearer of its own and two seams before its fitting.
type Seam = Int where 0 <= it <= 3
type VisitDay = Int where 6 <= it <= 7

type Action =
  | enter_time(VisitDay)
  | tick(Seam)
  | untick(Seam)
  | log(Seam)
  | take_back(Seam)
  | lengthen(Seam)
  | remove_step(Seam)
  | remove_garment(Seam)
  | remove_wearer(Seam)
  | set_clock_back
  | set_clock_on
  | restart

type Actions = List<Action> where it.size <= 12

// `charged` has the days whose time was entered before it was ticked, and hasn't been since. `logs`
// has the same for each log.
data Entry {
  wearer_id: Text,
  place: Place,
  minutes: Int,
  is_ticked: Bool = false,
  is_removed: Bool = false,
  charged: List<Int> = [],
  logs: List<List<Int>> = [],
}

const entered = 1_000
const log_length = 15

fn Entry.left(self) -> Int { @minutes - log_length * @logs.size }

fn Entry.charge(self, day: Int) -> Int {
  log_length * @logs.count(days => days.has(day)) + if @charged.has(day) { @left() } else { 0 }
}

fn Entry.sewn(self) -> Int {
  if @is_ticked { @minutes } else { log_length * @logs.size }
}

test "the time left is what she entered, less what she has sewn since" (actions: Actions)
    with scenarios {
  set_time_limit(5m)
  follow(actions)
}

// Generated lists seldom come back to one step, which it takes to log, tick, untick and take back.
test "the same holds through a long day of logs on one skirt" with scenarios {
  set_time_limit(5m)
  var rng = random.new(u64(each(0..4)))
  follow(
    List.filled_by(40, _ => {
      seam = Seam(rng.below(2))
      choices: List<Action> = [
        :log(seam), :log(seam), :take_back(seam), :tick(seam), :untick(seam), :untick(seam),
        :lengthen(seam), :enter_time(VisitDay(6 + seam)), :set_clock_back,
      ]
      choices[rng.below(choices.size)]
    }) + [:remove_step(0), :remove_wearer(1)]
  )
}

fn follow(actions: [Action]) {
  play(() => {
    rosa = as_sewer()
    var diary = set_up(rosa)
    opening: List<Action> = [:tick(0), :enter_time(6), :enter_time(7), :tick(1), :tick(2)]
    for action in opening { take_action(rosa, edit diary, action) }
    for action in actions {
      take_action(rosa, edit diary, action)
      for day in [time.Day(6), 7] {
        sewn = diary.sum(entry => entry.charge(day))
        expect left_on_plan(rosa, march(day)) == entered - sewn
      }

      // Nobody comes for these skirts' fittings, so only the seams are scheduled.
      schedule = rosa.send(Server.scheduling.get())
      expect schedule.days[0].left == entered - diary.sum(entry => entry.sewn())
      expect schedule.slots.filter(slot => not slot.is_fitting).sum(slot => slot.minutes)
        == diary.filter(entry => not entry.is_removed).sum(entry => entry.minutes - entry.sewn())
    }
  })
}

fn set_up(rosa: TestClient) -> List<Entry> {
  give_week(rosa, [entered; 7])
  id = rosa.send(Server.people.add("Junie", none))
  for day in [march(6), march(7)] { come(rosa, id, day) }
  var diary = List<Entry>()
  for name in ["Ann", "Bo"] {
    wearer_id = rosa.send(Server.people.add(people.Name(name), none))
    garment_id = add_skirt(rosa, wearer_id)
    diary.push(Entry { wearer_id, place: Place { garment_id, step_id: 1 }, minutes: 30 })
    diary.push(Entry { wearer_id, place: Place { garment_id, step_id: 2 }, minutes: 40 })
  }

  diary
}

fn take_action(rosa: TestClient, edit diary: List<Entry>, action: Action) {
  match action {
    :enter_time(day) => {
      rosa.send(Server.planning.set_time(march(day), none, entered))
      for edit entry in diary {
        entry.charged.retain(other => other != day)
        for edit days in entry.logs { days.retain(other => other != day) }
      }
    }
    :tick(seam)
      | :untick(seam)
      | :log(seam)
      | :take_back(seam)
      | :lengthen(seam)
      | :remove_step(seam) => if not diary[seam].is_removed {
        change_step(rosa, edit diary[seam], action)
      }
    :remove_garment(seam) => if not diary[seam].is_removed {
      remove_garment(rosa, edit diary, seam)
    }
    :remove_wearer(seam) => {
      id = copy diary[seam].wearer_id
      if rosa.send(Server.garments.list()).any(garment => garment.wearer_id == id) {
        remove_garment(rosa, edit diary, seam)
      }

      if rosa.send(Server.people.list()).any(person => person.id == id) {
        rosa.send(Server.people.remove(id))
      }
    }
    :set_clock_back => move_clock(-20m)
    :set_clock_on => move_clock(30m)
    :restart => {
      kill()
      start([])
    }
  }
}

fn remove_garment(rosa: TestClient, edit diary: List<Entry>, seam: Seam) {
  id = copy diary[seam].place.garment_id
  remove_as_seen(rosa, rosa.send(Server.garments.one(id)))
  for edit entry in diary {
    if entry.place.garment_id == id { entry.is_removed = true }
  }
}

fn change_step(rosa: TestClient, edit entry: Entry, action: Action) {
  Place { garment_id, step_id } = copy entry.place
  match action {
    :tick(_) => {
      tick(rosa, garment_id, [step_id])
      if not entry.is_ticked { entry.charged = [6, 7] }
      entry.is_ticked = true
    }
    :untick(_) => {
      rosa.send(Server.progress.set_ticked(entry.place, false))
      entry.charged = []
      entry.is_ticked = false
    }
    :log(_) => if entry.is_ticked or entry.left() < log_length {
      expect log_on(rosa, entry.place, log_length) fails _
    } else if entry.left() == log_length {
      log_on(rosa, entry.place, log_length)
      entry.charged = [6, 7]
      entry.is_ticked = true
    } else {
      log_on(rosa, entry.place, log_length)
      entry.logs.push([6, 7])
    }
    :take_back(_) => if entry.is_ticked or entry.logs.is_empty() {
      expect take_back_last(rosa, entry.place) fails _
    } else {
      take_back_last(rosa, entry.place)
      _ = entry.logs.pop()
    }
    :lengthen(_) => {
      entry.minutes += 7
      edit_step(entry.place, StepMinutes(entry.minutes))
    }
    else => {
      remove_step(entry.place)
      entry.is_removed = true
    }
  }
}

fn sewn_since(at: Moment, steps: [Step]) -> Int {
  count_down(SewingTime { minutes: 0, at }, [Garment { ..garment_for("ann", ""), steps }], []).sewn
}

test "a log comes off a time that was entered before it, and a later tick takes only the rest" {
  (first, second) = (Moment.epoch(), Moment.epoch() + 1h)
  logs = sketch("s90-20-25 s30-5")
  expect (sewn_since(first, logs), sewn_since(second, logs)) == (50, 0)

  ticked = [Step { ..logs[0], done: Done { ..some_tick(), at: second } }, logs[1]]
  expect (sewn_since(first, ticked), sewn_since(second, ticked)) == (95, 45)
}
