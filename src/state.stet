// What the server saves, and the rules that every change has to follow. access.stet says who may
// see what.
import time { Date }
import unicode
import server/members
import server/private_rows { Private }
import server/saved_state
import server/store
import ../share/details { Details }
import ../share/steps { Note, Step, Steps }
import ../share/time_spent { Spent, spent_on_steps }
import ./roles { Role }
import ./step_changes
import ./step_changes { Outline }

// A form shows the message that follows each `where`.
pub type Name = Text
  where not it.is_blank() and it.char_count() <= 40, "Enter a name of up to 40 characters."

// Someone that the sewer sews for, or the sewer herself. A person's id isn't their account's, so a
// child needs no email address, and an invitation can be withdrawn without losing anything.
pub data Person { name: Name, account_id: Text? = none }

pub data PersonIndexes { account: store.Index<Text> }

pub PersonIndexes is store.Indexes<Text, Person> {
  fn add_keys(edit self, _id: Text, person: Person) {
    if person.account_id is some(account_id) { @account.add_unique(account_id) }
  }
}

pub type Notes = Text where it.char_count() <= 2_000, "Keep the notes to 2,000 characters."

// `notes` are for the sewer's eyes only. `steps_added` gives each step an id that's never reused.
pub data Garment { details: Details, steps: Steps = [], steps_added: Int = 0, notes: Notes = "" }

pub fn Garment.add_step(edit self, at: Size, outline: Outline) {
  require at <= @steps.size
  spec was = old @steps
  spec wanted = was[..at] + [outline.to_step(old @steps_added + 1)] + was[at..]
  claim if succeeds { @steps == wanted and @steps_added == old @steps_added + 1 }
  claim succeeds == (was.size < 60 and step_changes.keeps_turns(wanted))
  claim @details == old @details and @notes == old @notes

  @steps_added += 1
  @steps = step_changes.with_added(@steps, at, outline.to_step(@steps_added))
}

pub data GarmentIndexes { wearer: store.Index<Text> }

pub GarmentIndexes is store.Indexes<Text, Private<Garment>> {
  fn add_keys(edit self, _id: Text, stored: Private<Garment>) { @wearer.add(stored.owner) }
}

pub data Visit { note: Note }

// The sewing time that the sewer said she had, and when she said it, by countdown.stet.
pub data SewingTime { minutes: Size, at: Moment }

pub type Weekday = Int where 1 <= it <= 7  // Monday is 1.
pub type DayMinutes = Int where 0 <= it <= 1_440

pub type State {
  pub people: store.Table<Text, Person, store.InMemory, PersonIndexes> = store.Table(),  // by id

  // The key is an id, and each garment's owner is the id of the person who will wear it.
  pub garments: store.Table<Text, Private<Garment>, store.InMemory, GarmentIndexes> = store.Table(),

  pub visits: store.Table<(Text, Date), Visit> = store.Table(),     // by person and day
  pub sewing_times: store.Table<Date, SewingTime> = store.Table(),  // by the day of the visit

  // The ticks and logs of removed steps, by the id of the garment, which may be gone too.
  pub removed_sewing: store.Table<Text, List<Spent>> = store.Table(),

  // Her hours. A weekday with no row has none, and a date's own time replaces its weekday's.
  pub usual_times: store.Table<Weekday, DayMinutes> = store.Table(),
  pub own_times: store.Table<Date, DayMinutes> = store.Table(),
}

pub State is store.Tables { removed_sewing as "removed_ticks" }

// Call this with the steps that a change removes, since the time that they took is still gone.
pub fn State.keep_time_spent(edit self, garment_id: Str, removed: [Step]) {
  spent = spent_on_steps(removed)
  if spent.is_empty() { return }
  @removed_sewing.put(garment_id, (@removed_sewing.get(garment_id) else []) + spent)
}

pub const database = saved_state.Database<State>.new()

// Users sign in with an email address that they've shown is theirs. Their session is in a cookie.
pub const store_options: saved_state.Options = saved_state.Options {
  members: members.Options {
    token_transport: :cookie,
    names: :confirmed_emails,
    top_role: Role.sewer.rank(),  // This lets one sewer demote or lock out another.
  },
}

pub State is saved_state.Stored {
  keeps_members = true
  keeps_jobs = true
  staff_role = Role.sewer.rank()

  // These run after every change, and are proved for every mutation.
  fn rules(before: State, after: State, edit tx: saved_state.Tx) {
    State { people, garments, visits, sewing_times, removed_sewing, usual_times, own_times } = after
    is_sewer = tx.role >= Role.sewer.rank()

    kept_people = tx.keeps_rule(
      "only the sewer can change the people",
      people.all_changes(before.people, (_, _, _) => is_sewer),
    )
    proved require kept_people

    // Two people may have been saved with one name already, so this only looks at new names.
    names_are_free = people.all_changes(before.people, (id, was, now) => {
      key = unicode.name_key((now else return true).name)
      (was is some(earlier) and unicode.name_key(earlier.name) == key)
        or people.all()
          .to_list()
          .all(other => other.0 == id or unicode.name_key(other.1.name) != key)
    })

    kept_names = tx.keeps_rule("nobody is given another person's name", names_are_free)
    proved require kept_names

    kept_garments = tx.keeps_rule(
      "only the sewer can change a garment",
      garments.all_changes(before.garments, (_, _, _) => is_sewer),
    )
    proved require kept_garments

    kept_times = tx.keeps_rule(
      "only the sewer can change her sewing time",
      sewing_times.all_changes(before.sewing_times, (_, _, _) => is_sewer)
        and removed_sewing.all_changes(before.removed_sewing, (_, _, _) => is_sewer),
    )
    proved require kept_times

    kept_hours = tx.keeps_rule(
      "only the sewer can change her hours",
      usual_times.all_changes(before.usual_times, (_, _, _) => is_sewer)
        and own_times.all_changes(before.own_times, (_, _, _) => is_sewer),
    )
    proved require kept_hours

    loses_no_tick = garments.all_changes(before.garments, (id, was, now) => {
      (staying, kept) = (steps_inside(now), removed_sewing.get(id) else [])
      spent_on_steps(steps_inside(was))
        .all(spent => staying.any(step => step.id == spent.step_id) or kept.has(spent))
    })

    kept_ticks = tx.keeps_rule("a step that's removed leaves its time spent", loses_no_tick)
    proved require kept_ticks

    only_adds_ticks = removed_sewing.all_changes(before.removed_sewing, (_, was, now) => {
      (earlier, later) = (was else [], now else [])
      earlier.size <= later.size and later[..earlier.size] == earlier
    })

    kept_for_good =
      tx.keeps_rule("a tick that's left behind is never changed or lost", only_adds_ticks)
    proved require kept_for_good

    keeps_dates = garments.all_changes(before.garments, (_, was, now) => {
      keeps_date_order(steps_inside(was), steps_inside(now))
    })

    kept_dates = tx.keeps_rule("no change puts a garment's fittings out of date order", keeps_dates)
    proved require kept_dates

    only_own_visits = visits.all_changes(before.visits, (key, _, _) => {
      is_sewer or before.people.get(key.0)?.account_id == tx.user_id
    })

    kept_visits = tx.keeps_rule("a wearer can change only their own visits", only_own_visits)
    proved require kept_visits
  }

  // These are proved too, and a release tests them on the rows that it starts with.
  fn invariants(before: State, after: State, edit checks: saved_state.Checks) {
    State {
      people,
      garments,
      visits,
      sewing_times: _,
      removed_sewing: _,
      usual_times: _,
      own_times: _,
    } = after

    kept_wearers = checks.keeps_rule(
      "a garment's wearer is on the list",
      garments.all_new_values(before.garments, stored => stored.owner, id => people.has(id)),
    )
    proved require kept_wearers

    kept_visitors = checks.keeps_rule(
      "a visitor is on the list",
      visits.all_changes(before.visits, (key, _, visit) => visit is none or people.has(key.0)),
    )
    proved require kept_visitors

    leaves_nothing = people.all_changes(before.people, (id, _, _) => {
      people.has(id)
        or (garments.count_by(it => it.wearer, id) == 0 and visits.count_under(id) == 0)
    })

    kept_leavers =
      checks.keeps_rule("nobody is removed who has a garment or a visit", leaves_nothing)
    proved require kept_leavers
  }
}

// A fitting is only above one with an earlier day if the two were already saved that way.
pub fn keeps_date_order(was: [Step], now: [Step]) -> Bool {
  claim result == (every below in 0..now.size {
    every above in 0..below {
      if are_backward(now[above], now[below]) {
        any lower in 0..was.size {
          is_same_record(was[lower], now[below])
            and any upper in 0..lower { is_same_record(was[upper], now[above]) }
        }
      }
    }
  })

  for below in 0..now.size {
    for above in 0..below {
      if are_backward(now[above], now[below]) and not has_pair(was, now[above], now[below]) {
        return false
      }
    }
  }

  true
}

fn has_pair(steps: [Step], upper: Step, lower: Step) -> Bool {
  first = steps.find_where(step => is_same_record(step, upper)) else return false
  steps[first + 1..].any(step => is_same_record(step, lower))
}

fn are_backward(upper: Step, lower: Step) -> Bool {
  upper.is_fitting
    and lower.is_fitting
    and upper.done is some(first)
    and lower.done is some(second)
    and first.day > second.day
}

fn is_same_record(one: Step, other: Step) -> Bool {
  one.id == other.id and one.is_fitting == other.is_fitting and one.done?.day == other.done?.day
}

// Only the rules may call this, as a claim in main.stet shows.
fn steps_inside(row: Private<Garment>?) -> List<Step> {
  stored = row else return []
  stored.read(private_rows.read_as(stored.owner))?.steps else panic("that's its owner's reader")
}
