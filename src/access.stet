// Who may see and do what. Queries and mutations get their rows from these functions, and don't
// test the user themselves. One that takes `Staff` can only be called by a sewer.
//
// Someone else's row gets the same answer as one that doesn't exist.
import calls
import time { Date }
import server/backend { Staff, User }
import server/private_rows { Private }
import ../share/time_spent { Spent }
import ./roles { Role }
import ./state { DayMinutes, Garment, Person, SewingTime, State, Visit, Weekday }
import ./terms { changes_just_garment, inside, may_see, saved_garment }

fn is_sewer(user: User) -> Bool { user.role >= Role.sewer.rank() }

// The sewer acts for everyone, and a wearer only for themselves.
fn acts_for(db: State, user: User, person_id: Str) -> Bool {
  is_sewer(user) or db.people.get(person_id)?.account_id == user.id
}

// ## People

// Returns the user's own entry on the list of people, with its id.
pub fn own_person(db: State, user: User) -> (Text, Person) {
  claim if succeeds {
    db.people.row(result.0) == result.1 and result.1.account_id == user.id
  }

  claim every id: Text {
    if db.people.row(id)?.account_id == user.id { succeeds and result.0 == id }
  }

  db.people.find(it => it.account, user.id) else fail calls.forbidden("You aren't on the list.")
}

pub fn person(db: State, user: User, id: Str) -> Person {
  if acts_for(db, user, id) and db.people.get(id) is some(found) { return found }
  fail calls.not_found("That person isn't on the list.")
}

pub fn everyone(db: State, _sewer: Staff) -> List<(Text, Person)> { db.people.all().to_list() }

// ## Garments

pub data Opened { id: Text, wearer_id: Text, garment: Garment }

// An export has no other way to look inside a saved garment, as a claim in main.stet shows.
pub fn open(db: State, user: User, stored: Private<Garment>) -> Garment? {
  claim (result is not none)
    == (user.role >= Role.sewer.rank()
      or (db.people.row(stored.owner) is some(wearer) and wearer.account_id == user.id))
  claim if result is not none { result == inside(stored) }

  if not acts_for(db, user, stored.owner) { return none }
  copy stored.read(private_rows.read_as(stored.owner))
}

pub fn garment(db: State, user: User, id: Str) -> Opened {
  claim succeeds == (db.garments.row(id) is some(stored) and may_see(db, user, stored.owner))
  claim if succeeds {
    result.id == id
      and db.garments.row(id)?.owner == result.wearer_id
      and identical(saved_garment(db, id), some(result.garment))
  }

  find_garment(db, user, id) else fail calls.not_found("That garment isn't on the list.")
}

fn find_garment(db: State, user: User, id: Str) -> Opened? {
  stored = try db.garments.get(id)
  Opened { id, wearer_id: stored.owner, garment: try open(db, user, stored) }
}

// Returns the garments that the user may see, in the order that they were added.
pub fn garments(db: State, user: User) -> List<Opened> {
  claim if succeeds {
    every opened in result {
      may_see(db, user, opened.wearer_id)
        and db.garments.row(opened.id)?.owner == opened.wearer_id
        and saved_garment(db, opened.id) == opened.garment
    }
  }

  claim if succeeds {
    every id: Text {
      if db.garments.row(id) is some(stored) and may_see(db, user, stored.owner) {
        any opened in result { opened.id == id }
      }
    }
  }

  claim if succeeds {
    every later in 0..result.size {
      every earlier in 0..later { result[earlier].id < result[later].id }
    }
  }

  ids = if is_sewer(user) {
    db.garments.all().keys()
  } else {
    db.garments.all_with_key(it => it.wearer, own_person(db, user).0).keys()
  }

  prove every later in 0..ids.size {
    every earlier in 0..later { ids[earlier] < ids[later] }
  }

  prove every id in ids { find_garment(db, user, id)?.id == id }
  found = ids.filter_map(id => find_garment(db, user, id))
  prove found.size == ids.size
  prove every i in 0..ids.size { found[i].id == ids[i] }
  found
}

// Saves a change to a garment, and returns it as it was saved.
pub fn change_garment(
  edit db: State,
  sewer: Staff,
  id: Str,
  change: fn(edit Garment) fails calls.CallError,
) -> ignorable Garment {
  claim if succeeds {
    changes_just_garment(old db, db, id) and saved_garment(db, id) == result
  }

  var opened = garment(db, User.of_staff(sewer), id)
  change(edit opened.garment)
  db.garments.put(id, Private(opened.wearer_id, opened.garment))
  opened.garment
}

// ## Visits

// Returns the visits that the user may see, each with its person's id and its day.
pub fn visits(db: State, user: User) -> List<((Text, Date), Visit)> {
  claim if succeeds {
    every (key, visit) in result { db.visits.row(key) == visit and may_see(db, user, key.0) }
  }

  claim if succeeds {
    every key: (Text, Date) {
      if db.visits.row(key) is not none and may_see(db, user, key.0) {
        any entry in result { entry.0 == key }
      }
    }
  }

  claim if succeeds {
    every later in 0..result.size {
      every earlier in 0..later { result[earlier].0 != result[later].0 }
    }
  }

  if is_sewer(user) { return db.visits.all().to_list() }
  db.visits.all().under(own_person(db, user).0).to_list()
}

// Returns none if that day is free. This fails unless the user may change that person's visits.
pub fn visit(db: State, user: User, person_id: Str, day: Date) -> Visit? {
  _ = person(db, user, person_id)
  db.visits.get((person_id, day))
}

pub fn sewing_time(db: State, _sewer: Staff, day: Date?) -> SewingTime? {
  db.sewing_times.get(try day)
}

pub fn sewing_times(db: State, _sewer: Staff) -> List<SewingTime> { db.sewing_times.all().values() }

pub fn removed_sewing(db: State, _sewer: Staff) -> List<Spent> {
  db.removed_sewing.all().to_list().flat_map(entry => copy entry.1)
}

// ## Her hours

pub fn usual_time(db: State, _sewer: Staff, weekday: Weekday) -> DayMinutes {
  db.usual_times.get(weekday) else 0
}

pub fn own_time(db: State, _sewer: Staff, day: Date) -> DayMinutes? { db.own_times.get(day) }
