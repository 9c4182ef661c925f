// Checks the time that's left against a diary, which knows only the order that things were done in.
import calls { Edit, Seen }
import time
import server/scenarios { TestClient, kill, move_clock, start }
import ../share/steps { StepMinutes }
import ./account { as_sewer }
import ./garments { add_skirt, remove_as_seen }
import ./main { march, play }
import ./outlines
import ./planning
import ./progress { Place, tick }
import ./step_changes { Outline }
import ./visits { come }
import ./people

// There are two skirts, each with a wearer of its own and two seams before its fitting.
type Seam = Int where 0 <= it <= 3
type VisitDay = Int where 6 <= it <= 7

type Action =
  | enter_time(VisitDay)
  | tick(Seam)
  | untick(Seam)
  | lengthen(Seam)
  | remove_step(Seam)
  | remove_garment(Seam)
  | remove_wearer(Seam)
  | set_clock_back
  | set_clock_on
  | restart

type Actions = List<Action> where it.size <= 12

// `charged` has the days whose time was entered before it was ticked, and hasn't been since.
data Entry {
  wearer_id: Text,
  place: Place,
  minutes: Int,
  is_ticked: Bool = false,
  is_removed: Bool = false,
  charged: List<Int> = [],
}

const entered = 1_000

test "the time left is what she entered, less what she has sewn since" (actions: Actions)
    with scenarios {
  set_time_limit(5m)
  play(() => {
    rosa = as_sewer()
    var diary = set_up(rosa)
    opening: List<Action> = [:tick(0), :enter_time(6), :enter_time(7), :tick(1), :tick(2)]
    for action in opening { take_action(rosa, edit diary, action) }
    for action in actions {
      take_action(rosa, edit diary, action)
      for day in [time.Day(6), 7] {
        sewn = diary.filter(entry => entry.charged.has(day)).sum(entry => entry.minutes)
        expect rosa.send(Server.planning.overview(march(day))).budget?.left == entered - sewn
      }
    }
  })
}

fn set_up(rosa: TestClient) -> List<Entry> {
  id = rosa.send(Server.people.add("Junie", none))
  for day in [march(6), march(7)] { come(rosa, id, day) }
  var diary = List<Entry>()
  for name in ["Ann", "Bo"] {
    wearer_id = rosa.send(Server.people.add(people.Name(name), none))
    garment_id = add_skirt(rosa, wearer_id)
    diary.push(Entry { wearer_id, place: Place { garment_id, step_id: 1 }, minutes: 30 })
    diary.push(Entry { wearer_id, place: Place { garment_id, step_id: 2 }, minutes: 40 })
  }

  diary
}

fn take_action(rosa: TestClient, edit diary: List<Entry>, action: Action) {
  match action {
    :enter_time(day) => {
      rosa.send(Server.planning.set_time(march(day), none, entered))
      for edit entry in diary { entry.charged.retain(other => other != day) }
    }
    :tick(seam)
      | :untick(seam)
      | :lengthen(seam)
      | :remove_step(seam) => if not diary[seam].is_removed {
        change_step(rosa, edit diary[seam], action)
      }
    :remove_garment(seam) => if not diary[seam].is_removed {
      remove_garment(rosa, edit diary, seam)
    }
    :remove_wearer(seam) => {
      id = copy diary[seam].wearer_id
      if rosa.send(Server.garments.list()).any(garment => garment.wearer_id == id) {
        remove_garment(rosa, edit diary, seam)
      }

      if rosa.send(Server.people.list()).any(person => person.id == id) {
        rosa.send(Server.people.remove(id))
      }
    }
    :set_clock_back => move_clock(-20m)
    :set_clock_on => move_clock(30m)
    :restart => {
      kill()
      start([])
    }
  }
}

fn remove_garment(rosa: TestClient, edit diary: List<Entry>, seam: Seam) {
  id = copy diary[seam].place.garment_id
  remove_as_seen(rosa, rosa.send(Server.garments.one(id)))
  for edit entry in diary {
    if entry.place.garment_id == id { entry.is_removed = true }
  }
}

fn change_step(rosa: TestClient, edit entry: Entry, action: Action) {
  Place { garment_id, step_id } = copy entry.place
  step = rosa.send(Server.garments.one(garment_id)).steps.first_where(it => it.id == step_id)
    else panic("it hasn't been removed")
  match action {
    :tick(_) => {
      tick(rosa, garment_id, [step_id])
      if not entry.is_ticked { entry.charged = [6, 7] }
      entry.is_ticked = true
    }
    :untick(_) => {
      rosa.send(Server.progress.set_ticked(entry.place, false))
      entry.charged = []
      entry.is_ticked = false
    }
    :lengthen(_) => {
      entry.minutes += 7
      was = Outline.of_step(step)
      longer = Outline { ..was, minutes: StepMinutes(entry.minutes) }
      _ = rosa.send(Server.outlines.change(entry.place, Edit.of(was, longer)))
    }
    else => {
      rosa.send(Server.outlines.remove(garment_id, Seen.of(step)))
      entry.is_removed = true
    }
  }
}
