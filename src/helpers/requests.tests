// What the page would send, for tests that call the server without it.
import calls { Edit, Seen }
import time { Date }
import server/scenarios { TestClient }
import /share/details { Details, Kind }
import /share/steps { Note, Step, StepMinutes, Title }
import ../garments { Garment, WithNotes }
import ../hours { Minutes, UsualTime }
import ../logbook
import ../outlines
import ../planning
import ../progress { Fitting, Place }
import ../step_changes { Outline }
import ../visits { Arrangement }
import ./accounts { Wearer, as_sewer }
import ./playing { march }

// ## Garments

pub fn details_of(title: Title, kind: Kind = :skirt) -> Details {
  Details { title, kind, color: :sage }
}

// Adds a skirt whose steps take 30 and 40 minutes, then 15 for a fitting, and then 70 and 30.
pub fn add_skirt(sewer: TestClient, wearer_id: Str, title: Title = "Linen skirt") -> Text {
  sewer.send(Server.garments.add(wearer_id, details_of(title), :usual_steps))
}

// The steps are written as in "Cut 120, Fitting, Hem 30".
pub fn add_garment(wearer: Wearer, title: Title, steps: Str, needed_by: Date? = none) -> Text {
  (rosa, details) = (as_sewer(), Details { title, kind: :other, color: :sage, needed_by })
  id = rosa.send(Server.garments.add(wearer.id, details, :no_steps))
  for step in steps.split(',') {
    (name, minutes) = step.trim().cut(' ')
    if name.is_empty() { continue }
    length = StepMinutes(minutes?.to_int() else 15)
    rosa.send(Server.outlines.add(id, Outline {
      title: Title(name),
      minutes: length,
      is_fitting: minutes is none,
    }))
  }

  id
}

pub fn set_needed_by(garment_id: Str, needed_by: Date?) {
  rosa = as_sewer()
  was = rosa.send(Server.garments.one(garment_id)).details
  _ = rosa.send(Server.garments.change(garment_id, Edit.of(was, Details { ..was, needed_by })))
}

// Removes a garment that the caller saw with no notes.
pub fn remove_as_seen(client: TestClient, garment: Garment) {
  client.send(Server.garments.remove(Seen.of(WithNotes { garment, notes: "" })))
}

// ## Steps

pub fn step_at(place: Place) -> Step {
  steps = as_sewer().send(Server.garments.one(place.garment_id)).steps
  steps.first_where(step => step.id == place.step_id) else panic("it hasn't been removed")
}

pub fn edit_step(place: Place, minutes: StepMinutes, is_fitting: Bool = false) {
  was = Outline.of_step(step_at(place))
  typed = Edit.of(was, Outline { ..was, minutes, is_fitting })
  _ = as_sewer().send(Server.outlines.change(place, typed))
}

pub fn remove_step(place: Place) {
  as_sewer().send(Server.outlines.remove(place.garment_id, Seen.of(step_at(place))))
}

pub fn tick(sewer: TestClient, garment_id: Str, step_ids: [Int]) {
  for step_id in step_ids {
    sewer.send(Server.progress.set_ticked(Place { garment_id, step_id }, true))
  }
}

pub fn record(sewer: TestClient, garment_id: Str, step_id: Int, day: Date = march(1)) {
  sewer.send(Server.progress.record_fitting(Place { garment_id, step_id }, Fitting { day }))
}

pub fn log_on(sewer: TestClient, place: Place, minutes: Int) {
  sewer.send(Server.logbook.add(place, minutes))
}

pub fn take_back_last(client: TestClient, place: Place) {
  client.send(Server.logbook.take_back(place, Seen.of(step_at(place).logs)))
}

// ## Visits and her time

pub fn come(client: TestClient, person_id: Str, day: Date, note: Note = "") {
  client.send(Server.visits.add(person_id, Arrangement { day, note }))
}

// What's left of the time that she entered for that day, or else for the next visit.
pub fn left_on_plan(sewer: TestClient, day: Date? = none) -> Int? {
  sewer.send(Server.planning.overview(day)).budget?.left
}

// Gives the weekdays these minutes, from Monday on.
pub fn give_week(sewer: TestClient, minutes: [Minutes]) {
  was = sewer.send(Server.hours.get()).week
  _ = sewer.send(Server.hours.set_week(Edit.of(was, week_of(minutes))))
}

pub fn week_of(minutes: [Minutes]) -> List<UsualTime> {
  List.filled_by(minutes.size, at => UsualTime {
    weekday: at + 1,
    hours: none,
    minutes: minutes[at],
  })
}
