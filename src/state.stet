// What the server saves. state_rules.stet has the rules that every change has to follow, and
// access.stet says who may see what.
import time { Date }
import unicode
import server/members
import server/private_rows { Private }
import server/saved_state
import server/store
import ../share/details { Details }
import ../share/steps { Note, Step, Steps }
import ../share/time_spent { Spent, spent_on_steps }
import ./date_order { keeps_date_order }
import ./roles { Role }
import ./step_changes
import ./step_changes { Outline }

part state_rules

// A form shows the message that follows each `where`.
pub type Name = Text
  where not it.is_blank() and it.char_count() <= 40, "Enter a name of up to 40 characters."

// Someone that the sewer sews for, or the sewer herself. A person's id isn't their account's, so a
// child needs no email address, and an invitation can be withdrawn without losing anything.
pub data Person { name: Name, account_id: Text? = none }

pub data PersonIndexes { account: store.Index<Text> }

pub PersonIndexes is store.Indexes<Text, Person> {
  fn add_keys(edit self, _id: Text, person: Person) {
    if person.account_id is some(account_id) { @account.add_unique(account_id) }
  }
}

pub type Notes = Text where it.char_count() <= 2_000, "Keep the notes to 2,000 characters."

// `notes` are for the sewer's eyes only. `steps_added` gives each step an id that's never reused.
pub data Garment { details: Details, steps: Steps = [], steps_added: Int = 0, notes: Notes = "" }

pub fn Garment.add_step(edit self, at: Size, outline: Outline) {
  require at <= @steps.size
  spec was = old @steps
  spec wanted = was[..at] + [outline.to_step(old @steps_added + 1)] + was[at..]
  claim if succeeds { @steps == wanted and @steps_added == old @steps_added + 1 }
  claim succeeds == (was.size < 60 and step_changes.keeps_turns(wanted))
  claim @details == old @details and @notes == old @notes

  @steps_added += 1
  @steps = step_changes.with_added(@steps, at, outline.to_step(@steps_added))
}

pub data GarmentIndexes { wearer: store.Index<Text> }

pub GarmentIndexes is store.Indexes<Text, Private<Garment>> {
  fn add_keys(edit self, _id: Text, stored: Private<Garment>) { @wearer.add(stored.owner) }
}

pub data Visit { note: Note }

// The sewing time that the sewer said she had, and when she said it, by countdown.stet.
pub data SewingTime { minutes: Size, at: Moment }

pub type Weekday = Int where 1 <= it <= 7  // Monday is 1.
pub type DayMinutes = Int where 0 <= it <= 1_440

pub type State {
  pub people: store.Table<Text, Person, store.InMemory, PersonIndexes> = store.Table(),  // by id

  // The key is an id, and each garment's owner is the id of the person who will wear it.
  pub garments: store.Table<Text, Private<Garment>, store.InMemory, GarmentIndexes> = store.Table(),

  pub visits: store.Table<(Text, Date), Visit> = store.Table(),     // by person and day
  pub sewing_times: store.Table<Date, SewingTime> = store.Table(),  // by the day of the visit

  // The ticks and logs of removed steps, by the id of the garment, which may be gone too.
  pub removed_sewing: store.Table<Text, List<Spent>> = store.Table(),

  // Her hours. A weekday with no row has none, and a date's own time replaces its weekday's.
  pub usual_times: store.Table<Weekday, DayMinutes> = store.Table(),
  pub own_times: store.Table<Date, DayMinutes> = store.Table(),
}

pub State is store.Tables { removed_sewing as "removed_ticks" }

// Call this with the steps that a change removes, since the time that they took is still gone.
pub fn State.keep_time_spent(edit self, garment_id: Str, removed: [Step]) {
  spent = spent_on_steps(removed)
  if spent.is_empty() { return }
  @removed_sewing.put(garment_id, (@removed_sewing.get(garment_id) else []) + spent)
}

pub const database = saved_state.Database<State>.new()

// Users sign in with an email address that they've shown is theirs. Their session is in a cookie.
pub const store_options: saved_state.Options = saved_state.Options {
  members: members.Options {
    token_transport: :cookie,
    names: :confirmed_emails,
    top_role: Role.sewer.rank(),  // This lets one sewer demote or lock out another.
  },
}
