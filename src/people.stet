// The sewer's list of people, and their accounts. Nobody can change their own account here, so a
// sewer is always left.
//
// Nothing here sets a password. People choose their own, by a link that's mailed to them.
import calls { Edit, Seen }
import unicode
import server/backend { After, Staff, Tx, User }
import server/members
import server/password_reset
import ./access
import ./account_mail
import ./roles
import ./roles { Role }
import ./state { database, State }

pub type Name = state.Name
pub type Standing = invited | active | locked_out
pub data Account { email: Text, role: Role, standing: Standing, is_mine: Bool }
pub data Person { key id: Text, name: Name, account: Account? }

// If the role went to whoever came first, a stranger could take over a new server. Any new
// ADMIN_EMAIL adds a sewer, even while another can sign in, and the earlier one keeps her account.
pub fn add_first_sewer() {
  members.add_admin_from_env_with(
    "ADMIN_EMAIL",
    "ADMIN_PASSWORD",
    database,
    Role.sewer.rank(),
    (draft, sewer) => {
      // The proof of the rules needs to be told this.
      if draft.tx.role < Role.sewer.rank() { panic("this change is made as the new sewer") }
      person = state.Person {
        name: free_name(draft.state, name_from(sewer.name)),
        account_id: sewer.id,
      }

      draft.state.people.insert(draft.tx.new_id(), person)
    },
  )
}

// The settings give only an address. She can correct this guess on the list of people.
fn name_from(email: Str) -> Name {
  word = email.cut('@').0.cut('.').0
  initial = word.first_bytes(1)
  Name.of("{initial.upper_ascii()}{word[initial.size..]}") else "Sewer"
}

expect ["rosa.diaz@example.com", "éva@example.com", "@example.com"].map(name_from)
  == ["Rosa", "éva", "Sewer"]

// A server has to be able to add a sewer, so a name that's taken gets a number and isn't refused.
fn free_name(db: State, guess: Name) -> Name {
  var name = copy guess, number = 1
  while namesake(db, name) is not none {
    number += 1
    name = Name.of("{guess} {number}") else Name("Sewer {number}")
  }

  name
}

// Returns whoever has this name, ignoring capitals and spaces at either end.
fn namesake(db: State, name: Str) -> state.Person? {
  claim (result is none) == (every id: Text {
    if db.people.row(id) is some(person) { unicode.name_key(person.name) != unicode.name_key(name) }
  })

  key = unicode.name_key(name)
  db.people.all().values().first_where(person => unicode.name_key(person.name) == key)
}

// Someone can keep the name that they have `now`, even if an earlier release gave it to two people.
fn check_name_is_free(db: State, name: Str, now: Str? = none) {
  if now is some(own) and unicode.name_key(own) == unicode.name_key(name) { return }
  other = namesake(db, name) else return
  fail calls.invalid("{other.name} is already on the list. Add an initial to tell them apart.")
}

export query list(sewer: Staff) -> List<Person> {
  var people = List<Person>()
  for (id, person) in access.everyone(database.state(), sewer) {
    member = database.members().get(person.account_id else "")
    people.push(Person { id, name: person.name, account: member.map(it => describe(it, sewer)) })
  }

  people
}

fn describe(member: members.Member, sewer: Staff) -> Account {
  Account {
    email: member.name,
    role: roles.with_rank(member.role),
    standing: if member.disabled {
      :locked_out
    } else if member.invited {
      :invited
    } else {
      :active
    },
    is_mine: member.id == sewer.id,
  }
}

// Adds someone to the list, invites them if they have an address, and returns their id. Checking
// the mail settings needs a port, which a transaction can't use, so `save` is the transaction.
export mutation add(_: Staff, name: Name, email: Text?) -> After<Newcomer, Text> {
  if email is not none { account_mail.check_can_send() }
  After(Newcomer { name, email })
}

data Newcomer { name: Name, email: Text? }

Newcomer is backend.Change {
  fn save(self, sewer: Staff, edit db: State, edit tx: Tx) -> Text {
    check_name_is_free(db, @name)
    id = tx.new_id()
    db.people.insert(id, state.Person { name: @name })
    if @email is some(email) { send_invitation(sewer, edit db, edit tx, id, email) }
    id
  }
}

// Until someone has used their link, inviting them again sends a new one.
export mutation invite(_: Staff, id: Text, email: Text) -> After<Invitation, ()> {
  account_mail.check_can_send()
  After(Invitation { id, email })
}

data Invitation { id: Text, email: Text }

Invitation is backend.Change {
  fn save(self, sewer: Staff, edit db: State, edit tx: Tx) {
    send_invitation(sewer, edit db, edit tx, @id, @email)
  }
}

fn send_invitation(sewer: Staff, edit db: State, edit tx: Tx, id: Str, email: Str) {
  person = access.person(db, User.of_staff(sewer), id)
  member = password_reset.invite(edit tx, email, members.as_staff(sewer), database)
  if db.people.find(it => it.account, member.id) is some((other_id, other)) and other_id != id {
    fail calls.invalid("{other.name} already uses that address.", field: "email")
  }

  if person.account_id is some(account_id) and account_id != member.id {
    fail calls.invalid("{person.name} has already been invited at another address.")
  }

  db.people.put(id, state.Person { ..person, account_id: member.id })
}

// Invites someone who is locked out at a new address, and ends their old account for good. This is
// refused unless that's the account that the sewer saw.
export mutation replace_account(
  _: Staff,
  seen: Seen<Person>,
  email: Text,
) -> After<Replacement, ()> {
  account_mail.check_can_send()
  After(Replacement { seen, email })
}

data Replacement { seen: Seen<Person>, email: Text }

Replacement is backend.Change {
  fn save(self, sewer: Staff, edit db: State, edit tx: Tx) {
    // The person keeps their name, garments and visits, and nobody else's account changes hands.
    claim identical(db, State { ..old db, people: db.people })
      and db.people.differs_only_at(old db.people, @seen.value.id)
    claim if succeeds {
      db.people.row(@seen.value.id)?.name == (old db).people.row(@seen.value.id)?.name
    }

    id = @seen.value.id
    person = access.person(db, User.of_staff(sewer), id)
    former = tx.members.get(account_id(db, sewer, id)) else panic("a person's account exists")
    if not former.disabled {
      fail calls.invalid("{person.name} isn't locked out, so their account can't be replaced.")
    }

    @seen.check_unchanged(Person { id, name: person.name, account: describe(former, sewer) })

    // The old account goes last, so that its address still counts as in use.
    db.people.put(id, state.Person { ..person, account_id: none })
    send_invitation(sewer, edit db, edit tx, id, @email)

    // One sewer can only remove another's account once it's a wearer's.
    members.set_role(edit tx, former.id, Role.wearer.rank(), members.as_staff(sewer), database)
    members.remove_account(edit tx, former.id, members.as_staff(sewer), database)
  }
}

// Ends the link of someone who hasn't used it, and frees their address. They stay on the list.
export mutation withdraw(sewer: Staff, edit db: State, edit tx: Tx, id: Text) {
  members.withdraw_invitation(edit tx, account_id(db, sewer, id), members.as_staff(sewer), database)
  db.people.put(id, state.Person {
    ..access.person(db, User.of_staff(sewer), id),
    account_id: none,
  })
}

export mutation rename(sewer: Staff, edit db: State, id: Text, name: Edit<Name>) -> Name {
  var person = access.person(db, User.of_staff(sewer), id)
  wanted = name.over(person.name)
  check_name_is_free(db, wanted, now: person.name)
  person.name = wanted
  db.people.put(id, person)
  person.name
}

// Takes someone off the list, with their visits.
export mutation remove(sewer: Staff, edit db: State, id: Text) {
  // Her sewing time is worked out from the rest, so none of it comes back.
  claim identical(db, State { ..old db, people: db.people, visits: db.visits })

  person = access.person(db, User.of_staff(sewer), id)
  if person.account_id is not none {
    fail calls.invalid("{person.name} has an account, so lock them out instead.")
  }

  if db.garments.count_by(it => it.wearer, id) > 0 {
    fail calls.invalid("{person.name} still has garments. Remove those first.")
  }

  _ = db.visits.remove_range(:under(id))
  db.people.remove(id)
}

export mutation set_role(sewer: Staff, edit db: State, edit tx: Tx, id: Text, role: Role) {
  member_id = account_id(db, sewer, id)
  members.set_role(edit tx, member_id, role.rank(), members.as_staff(sewer), database)
}

// Someone who is locked out is signed out and can't sign in, but their garments and visits stay.
export mutation set_locked_out(
  sewer: Staff,
  edit db: State,
  edit tx: Tx,
  id: Text,
  is_locked_out: Bool,
) {
  member_id = account_id(db, sewer, id)
  if is_locked_out {
    members.disable(edit tx, member_id, members.as_staff(sewer), database)
  } else {
    members.enable(edit tx, member_id, members.as_staff(sewer), database)
  }
}

fn account_id(db: State, sewer: Staff, id: Str) -> Text {
  person = access.person(db, User.of_staff(sewer), id)
  person.account_id else fail calls.invalid("{person.name} doesn't have an account.")
}
