// Proves that no reply to a wearer depends on the sewer's notes, or on what's someone else's.
// Nothing calls this code. Each lemma makes one call on two sets of saved data, which agree on what
// the wearer may see and can differ in everything else. Add one for each new export that a wearer
// may use and that reads the saved data.
import calls { CallError, Edit, Seen }
import error
import time { Date }
import server/backend { Now, ServerZone, User }
import ./account
import ./garments
import ./state { State }
import ./terms { is_on_the_list, is_sewer, may_see, saved_garment }
import ./today
import ./visits
import ./visits { Arrangement, Visit }

spec fn look_alike(one: State, other: State, wearer: User) -> Bool {
  not is_sewer(wearer) and agree_on_own(one, other, wearer) and agree_on_own(other, one, wearer)
}

// What's the wearer's own in `db` is the same in `other`, apart from a garment's notes.
spec fn agree_on_own(db: State, other: State, wearer: User) -> Bool {
  same_person = every id: Text {
    if may_see(db, wearer, id) { db.people.row(id) == other.people.row(id) }
  }

  same_visits = every key: (Text, Date) {
    if may_see(db, wearer, key.0) { db.visits.row(key) == other.visits.row(key) }
  }

  same_garments = every id: Text {
    if db.garments.row(id) is some(stored) and may_see(db, wearer, stored.owner) {
      other.garments.row(id)?.owner == stored.owner
        and saved_garment(other, id)?.details == saved_garment(db, id)?.details
        and saved_garment(other, id)?.steps == saved_garment(db, id)?.steps
    }
  }

  same_person and same_visits and same_garments
}

// A refusal can give a secret away too, so it's compared like any other reply.
type Reply<T> = answered(T) | refused(CallError) | failed(error.Error)

fn reply<T>(call: fn() -> T fails CallError | error.Error) -> Reply<T> {
  :answered(call() catch failure {
    return match failure {
      CallError(refusal) => :refused(refusal)
      error.Error(fault) => :failed(fault)
    }
  })
}

pub proof fn own_account_tells_nothing(one: State, other: State, wearer: User) {
  require look_alike(one, other, wearer)
  claim reply(() => account.me(wearer, one)) == reply(() => account.me(wearer, other))
}

pub proof fn one_garment_tells_nothing(one: State, other: State, wearer: User, id: Text) {
  require look_alike(one, other, wearer)
  claim reply(() => garments.one(wearer, one, id)) == reply(() => garments.one(wearer, other, id))
}

pub proof fn garment_list_tells_nothing(one: State, other: State, wearer: User) {
  require look_alike(one, other, wearer)
  claim reply(() => garments.list(wearer, one)) == reply(() => garments.list(wearer, other))

  prove is_on_the_list(one, wearer) == is_on_the_list(other, wearer)

  if is_on_the_list(one, wearer) {
    (first, second) = (garments.visible_to(one, wearer), garments.visible_to(other, wearer))
    prove every garment in first { second.has(garment) }
    prove every garment in second { first.has(garment) }
    same_members_sorted(first, second, (a, b) => a.id < b.id)
  }
}

pub proof fn visit_list_tells_nothing(
  one: State,
  other: State,
  wearer: User,
  now: Now,
  zone: ServerZone,
) {
  require look_alike(one, other, wearer)
  claim reply(() => visits.upcoming(wearer, now, zone, one))
    == reply(() => visits.upcoming(wearer, now, zone, other))

  prove is_on_the_list(one, wearer) == is_on_the_list(other, wearer)

  if is_on_the_list(one, wearer) {
    day = today.date(now, zone)
    (first, second) = (visits.from_day(one, wearer, day), visits.from_day(other, wearer, day))
    prove every visit in first { second.has(visit) }
    prove every visit in second { first.has(visit) }
    same_members_sorted(first, second, (a, b) => a.day < b.day)
  }
}

pub type VisitChange =
  | add(person_id: Text, arrangement: Arrangement)
  | change(person_id: Text, day: Date, typed: Edit<Arrangement>)
  | cancel(seen: Seen<Visit>)

fn send(
  edit db: State,
  wearer: User,
  now: Now,
  zone: ServerZone,
  change: VisitChange,
) -> Arrangement? {
  match change {
    :add(person_id, arrangement) => visits.add(wearer, now, zone, edit db, person_id, arrangement)
    :change(person_id, day, typed) =>
      return visits.change(wearer, now, zone, edit db, person_id, day, typed)
    :cancel(seen) => visits.cancel(wearer, edit db, seen)
  }

  none
}

// The two still look alike afterward, so no series of calls tells anything either.
pub fn changing_a_visit_tells_nothing(
  edit one: State,
  edit other: State,
  wearer: User,
  now: Now,
  zone: ServerZone,
  change: VisitChange,
) -> ProofOnly<Bool> fails nothing {
  proved require look_alike(one, other, wearer)
  claim result

  first = reply(() => send(edit one, wearer, now, zone, change))
  second = reply(() => send(edit other, wearer, now, zone, change))
  proof_only(first == second and look_alike(one, other, wearer))
}
