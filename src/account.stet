// Signing in, and a user's own account.
import server/backend { Password, Session, User }
import ./access
import ./roles
import ./roles { Role }
import ./state { database, State }

// `id` is the user's id on the list of people.
pub data Me { id: Text, name: Text, role: Role }

export query me(user: User, db: State) -> Me {
  (id, person) = access.own_person(db, user)
  Me { id, name: person.name, role: roles.with_rank(user.role) }
}

// The first sewer comes from the server's settings, and nobody can be invited until there is one.
export query is_set_up(_user: User?, db: State) -> Bool by anyone { db.people.size() > 0 }

export mutation sign_in(edit session: Session, email: Text, password: Password) by anyone {
  safe to repeat

  backend.sign_in(edit session, email, password, database)
}

export mutation change_password(
  edit session: Session,
  user: User,
  old_password: Password,
  new_password: Password,
) {
  backend.change_password(edit session, user, old_password, new_password, database, (_, _) => {})
}
