// The days that people can come.
import calls { Edit, Seen }
import time { Date }
import server/backend { Now, ServerZone, User }
import ../share/steps { Note }
import ../share/visiting
import ./access
import ./state { State }
import ./terms { is_on_the_list, is_sewer, may_see }
import ./today

pub data Arrangement { day: Date, note: Note = "" }
pub data Visit { person_id: Text, name: Text, day: Date, note: Note }

// Returns the visits that the user may see from this day on, soonest first.
pub fn from_day(db: State, user: User, first_day: Date) -> List<Visit> {
  claim if succeeds { are_visits_from(result, db, user, first_day) }

  // privacy.stet needs these to show that there's only one reply that a wearer can get.
  claim if not is_sewer(user) and succeeds {
    every later in 0..result.size {
      every earlier in 0..later { result[earlier].person_id == result[later].person_id }
    }
  }

  claim if not is_sewer(user) { succeeds == is_on_the_list(db, user) }
  claim if not is_sewer(user) and fails refusal {
    refusal == calls.forbidden("You aren't on the list.")
  }

  var visits = List<Visit>()
  rows = access.visits(db, user)
  for at, ((person_id, day), saved) in rows {
    invariant every visit in visits {
      may_see(db, user, visit.person_id) and visit.day >= first_day and is_as_saved(visit, db)
    }

    invariant has_no_repeats(visits)
    invariant every visit in visits {
      every i in at..rows.size { rows[i].0 != (visit.person_id, visit.day) }
    }

    invariant every i in 0..at {
      if rows[i].0.1 >= first_day {
        any visit in visits { visit.person_id == rows[i].0.0 and visit.day == rows[i].0.1 }
      }
    }

    if day < first_day { continue }
    name = access.person(db, user, person_id).name
    visits.push(Visit { person_id, name, day, note: saved.note })
  }

  visits.sorted_by(visit => visit.day)
}

export query upcoming(user: User, now: Now, zone: ServerZone, db: State) -> List<Visit> {
  claim if succeeds { are_visits_from(result, db, user, today.date(now, zone)) }

  from_day(db, user, today.date(now, zone))
}

export mutation add(
  user: User,
  now: Now,
  zone: ServerZone,
  edit db: State,
  person_id: Text,
  arrangement: Arrangement,
) {
  spec key = (person_id, arrangement.day)
  claim succeeds
    == (may_see(old db, user, person_id)
      and (old db).people.row(person_id) is not none
      and (old db).visits.row(key) is none
      and visiting.objection(arrangement.day, today.date(now, zone)) is none)
  claim if succeeds {
    db.visits.differs_only_at(old db.visits, key) and db.visits.row(key)?.note == arrangement.note
  }

  book(edit db, user, person_id, arrangement, today.date(now, zone))
}

// Changes the note, or moves the visit to another day.
export mutation change(
  user: User,
  now: Now,
  zone: ServerZone,
  edit db: State,
  person_id: Text,
  day: Date,
  typed: Edit<Arrangement>,
) -> Arrangement {
  // The visit moves without taking another's place, and the rest stay.
  claim if succeeds {
    (old db).visits.row((person_id, day)) is some(was)
      and result == typed.over(Arrangement { day, note: was.note })
      and (result.day == day or (old db).visits.row((person_id, result.day)) is none)
  }

  claim if succeeds {
    every key: (Text, Date) {
      if key == (person_id, result.day) {
        db.visits.row(key)?.note == result.note
      } else if key == (person_id, day) {
        db.visits.row(key) is none
      } else {
        db.visits.row(key) == (old db).visits.row(key)
      }
    }
  }

  saved = access.visit(db, user, person_id, day)
    else fail calls.invalid("That visit has been moved or canceled.")
  arrangement = typed.over(Arrangement { day, note: saved.note })
  db.visits.remove((person_id, day))
  book(edit db, user, person_id, arrangement, today.date(now, zone))
  arrangement
}

export mutation cancel(user: User, edit db: State, seen: Seen<Visit>) {
  spec key = (seen.value.person_id, seen.value.day)
  claim if succeeds {
    db.visits.differs_only_at(old db.visits, key) and db.visits.row(key) is none
  }

  Visit { person_id, day, .. } = seen.value
  saved = access.visit(db, user, person_id, day)
    else fail calls.invalid("That visit has already been moved or canceled.")
  seen.check_unchanged(Visit { ..seen.value, note: saved.note })
  db.visits.remove((person_id, day))
}

fn book(edit db: State, user: User, person_id: Str, arrangement: Arrangement, current_day: Date) {
  Arrangement { day, note } = arrangement
  if access.visit(db, user, person_id, day) is not none {
    name = access.person(db, user, person_id).name
    fail calls.invalid("{name} is already down for that day.", field: "day")
  }

  if visiting.objection(day, current_day) is some(why) { fail calls.invalid(why, field: "day") }
  db.visits.insert((person_id, day), state.Visit { note })
}

// The list has every visit that the user may see from this day on, once and soonest first, and no
// other.
pub spec fn are_visits_from(list: [Visit], db: State, user: User, first_day: Date) -> Bool {
  has_no_other = every visit in list {
    may_see(db, user, visit.person_id) and visit.day >= first_day and is_as_saved(visit, db)
  }

  has_every_one = every key: (Text, Date) {
    if db.visits.row(key) is not none and may_see(db, user, key.0) and key.1 >= first_day {
      any visit in list { visit.person_id == key.0 and visit.day == key.1 }
    }
  }

  is_soonest_first = every later in 0..list.size {
    every earlier in 0..later { list[earlier].day <= list[later].day }
  }

  has_no_other and has_every_one and is_soonest_first and has_no_repeats(list)
}

spec fn has_no_repeats(list: [Visit]) -> Bool {
  every later in 0..list.size {
    every earlier in 0..later {
      list[earlier].person_id != list[later].person_id or list[earlier].day != list[later].day
    }
  }
}

spec fn is_as_saved(visit: Visit, db: State) -> Bool {
  db.visits.row((visit.person_id, visit.day))?.note == visit.note
    and db.people.row(visit.person_id)?.name == visit.name
}
