// The rules that every change to the saved data has to follow.
part of state

pub State is saved_state.Stored {
  keeps_members = true
  keeps_jobs = true
  staff_role = Role.sewer.rank()

  // These run after every change, and are proved for every mutation. The proof only reaches the
  // mutations if each `proved require` is here, and not in a helper.
  fn rules(before: State, after: State, edit tx: saved_state.Tx) {
    // A new table won't compile until it's listed here.
    State { people, garments, visits, sewing_times, removed_sewing, usual_times, own_times } = after
    is_sewer = tx.role >= Role.sewer.rank()

    // Who may change what.
    may_change_people = tx.keeps_rule(
      "only the sewer can change the people",
      people.all_changes(before.people, (_, _, _) => is_sewer),
    )
    proved require may_change_people

    may_change_garments = tx.keeps_rule(
      "only the sewer can change a garment",
      garments.all_changes(before.garments, (_, _, _) => is_sewer),
    )
    proved require may_change_garments

    may_change_sewing_time = tx.keeps_rule(
      "only the sewer can change her sewing time",
      sewing_times.all_changes(before.sewing_times, (_, _, _) => is_sewer)
        and removed_sewing.all_changes(before.removed_sewing, (_, _, _) => is_sewer),
    )
    proved require may_change_sewing_time

    may_change_hours = tx.keeps_rule(
      "only the sewer can change her hours",
      usual_times.all_changes(before.usual_times, (_, _, _) => is_sewer)
        and own_times.all_changes(before.own_times, (_, _, _) => is_sewer),
    )
    proved require may_change_hours

    only_own_visits = visits.all_changes(before.visits, (key, _, _) => {
      is_sewer or before.people.get(key.0)?.account_id == tx.user_id
    })

    may_change_visits = tx.keeps_rule("a wearer can change only their own visits", only_own_visits)
    proved require may_change_visits

    // What nobody may do, even the sewer.
    names_are_free =
      tx.keeps_rule("nobody is given another person's name", gives_free_names(before, after))
    proved require names_are_free

    time_stays_spent = tx.keeps_rule(
      "a step that's removed leaves its time spent",
      keeps_removed_steps_time(before, after),
    )
    proved require time_stays_spent

    removed_sewing_only_grows = tx.keeps_rule(
      "a tick that's left behind is never changed or lost",
      only_adds_removed_sewing(before, after),
    )
    proved require removed_sewing_only_grows

    fittings_are_in_order = tx.keeps_rule(
      "no change puts a garment's fittings out of date order",
      keeps_fittings_in_order(before, after),
    )
    proved require fittings_are_in_order
  }

  // These are proved too, and a release tests them on the rows that it starts with.
  fn invariants(before: State, after: State, edit checks: saved_state.Checks) {
    State {
      people,
      garments,
      visits,
      sewing_times: _,
      removed_sewing: _,
      usual_times: _,
      own_times: _,
    } = after

    wearers_are_listed = checks.keeps_rule(
      "a garment's wearer is on the list",
      garments.all_new_values(before.garments, stored => stored.owner, id => people.has(id)),
    )
    proved require wearers_are_listed

    visitors_are_listed = checks.keeps_rule(
      "a visitor is on the list",
      visits.all_changes(before.visits, (key, _, visit) => visit is none or people.has(key.0)),
    )
    proved require visitors_are_listed

    leaves_nothing = people.all_changes(before.people, (id, _, _) => {
      people.has(id)
        or (garments.count_by(it => it.wearer, id) == 0 and visits.count_under(id) == 0)
    })

    leavers_have_nothing =
      checks.keeps_rule("nobody is removed who has a garment or a visit", leaves_nothing)
    proved require leavers_have_nothing
  }
}

// Two people may have been saved with one name already, so this only looks at new names.
fn gives_free_names(before: State, after: State) -> Bool {
  after.people.all_changes(before.people, (id, was, now) => {
    key = unicode.name_key((now else return true).name)
    (was is some(earlier) and unicode.name_key(earlier.name) == key)
      or after.people.all()
        .to_list()
        .all(other => other.0 == id or unicode.name_key(other.1.name) != key)
  })
}

fn keeps_removed_steps_time(before: State, after: State) -> Bool {
  after.garments.all_changes(before.garments, (id, was, now) => {
    (staying, kept) = (steps_inside(now), after.removed_sewing.get(id) else [])
    spent_on_steps(steps_inside(was))
      .all(spent => staying.any(step => step.id == spent.step_id) or kept.has(spent))
  })
}

fn only_adds_removed_sewing(before: State, after: State) -> Bool {
  after.removed_sewing.all_changes(before.removed_sewing, (_, was, now) => {
    (earlier, later) = (was else [], now else [])
    earlier.size <= later.size and later[..earlier.size] == earlier
  })
}

fn keeps_fittings_in_order(before: State, after: State) -> Bool {
  after.garments.all_changes(before.garments, (_, was, now) => {
    keeps_date_order(steps_inside(was), steps_inside(now))
  })
}

// Only the rules may call this, as a claim in main.stet shows.
fn steps_inside(row: Private<Garment>?) -> List<Step> {
  stored = row else return []
  stored.read(private_rows.read_as(stored.owner))?.steps else panic("that's its owner's reader")
}
