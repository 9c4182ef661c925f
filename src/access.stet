// Who may see and do what. Queries and mutations get their rows from these functions, and don't
// test the user themselves. One that takes `Staff` can only be called by a sewer.
import calls
import server/backend { Staff, User }
import ./state { Person, State }

// Returns the user's own entry on the list of people, with its id.
pub fn own_person(db: State, user: User) -> (Text, Person) {
  db.people.find(it => it.account, user.id) else fail calls.forbidden("You aren't on the list.")
}

pub fn person(db: State, _sewer: Staff, id: Str) -> Person {
  db.people.get(id) else fail calls.not_found("That person is no longer on your list.")
}

pub fn everyone(db: State, _sewer: Staff) -> List<(Text, Person)> { db.people.all().to_list() }
