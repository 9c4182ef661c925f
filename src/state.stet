// What the server saves, and the rules that every change has to follow. access.stet says who may
// see what.
import server/members
import server/saved_state
import server/store
import ./roles { Role }

// A form shows the message that follows each `where`.
pub type Name = Text
  where not it.is_blank() and it.char_count() <= 40, "Enter a name of up to 40 characters."

// Someone that the sewer sews for, or the sewer herself. A person's id isn't their account's, so a
// child needs no email address, and an invitation can be withdrawn without losing anything.
pub data Person { name: Name, account_id: Text? = none }

pub data PersonIndexes { account: store.Index<Text> }

pub PersonIndexes is store.Indexes<Text, Person> {
  fn add_keys(edit self, _id: Text, person: Person) {
    if person.account_id is some(account_id) { @account.add_unique(account_id) }
  }
}

pub type State {
  pub people: store.Table<Text, Person, store.InMemory, PersonIndexes> = store.Table(),  // by id
}

pub State is store.Tables

pub const database = saved_state.Database<State>.new()

// Users sign in with an email address that they've shown is theirs. Their session is in a cookie.
pub const store_options: saved_state.Options = saved_state.Options {
  members: members.Options {
    token_transport: :cookie,
    names: :confirmed_emails,
    top_role: Role.sewer.rank(),  // This lets one sewer demote or lock out another.
  },
}

pub State is saved_state.Stored {
  keeps_members = true
  keeps_jobs = true
  staff_role = Role.sewer.rank()

  // These run after every change, and are proved for every mutation.
  fn rules(before: State, after: State, edit tx: saved_state.Tx) {
    State { people } = after
    is_sewer = tx.role >= Role.sewer.rank()

    kept_people = tx.keeps_rule(
      "only the sewer can change the people",
      people.all_changes(before.people, (_, _, _) => is_sewer),
    )
    proved require kept_people
  }
}
