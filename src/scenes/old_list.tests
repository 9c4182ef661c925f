// Starts the server on lists that were saved before there was a Schedule, and before there were
// logs.
import test_tabs { css }
import time { Date }
import server/private_rows { Private }
import server/rules
import server/saved_state
import server/scenarios { kill, start }
import server/store
import /share/details { Details }
import /share/steps { Done, StepMinutes, Title }
import /share/time_spent { Spent }
import ../countdown { Budget }
import ../helpers/accounts { as_sewer }
import ../helpers/playing { march }
import ../helpers/requests { give_week, left_on_plan, log_on }
import ../helpers/screens { days }
import ../main
import ../planning
import ../progress { Place }
import ../state { DayMinutes, Person, PersonIndexes, SewingTime, Visit, Weekday }

data OldStep { id: Int, title: Title, minutes: StepMinutes, is_fitting: Bool, done: Done? = none }
data OldGarment { details: Details, steps: List<OldStep>, steps_added: Int, notes: Text = "" }
data GarmentIndexes { wearer: store.Index<Text> }

GarmentIndexes is store.Indexes<Text, Private<OldGarment>> {
  fn add_keys(edit self, _id: Text, stored: Private<OldGarment>) { @wearer.add(stored.owner) }
}

fn old_cape(steps: List<OldStep>) -> Private<OldGarment> {
  details = Details { title: "Cape", kind: :other, color: :sage }
  Private("maya", OldGarment { details, steps, steps_added: 3 })
}

// ## Before the Schedule

data OldTick { step_id: Int, at: Moment, minutes: StepMinutes }

type OldState {
  people: store.Table<Text, Person, store.InMemory, PersonIndexes> = store.Table(),
  garments: store.Table<Text, Private<OldGarment>, store.InMemory, GarmentIndexes> = store.Table(),
  visits: store.Table<(Text, Date), Visit> = store.Table(),
  sewing_times: store.Table<Date, SewingTime> = store.Table(),
  removed_ticks: store.Table<Text, List<OldTick>> = store.Table(),
}

OldState is store.Tables

OldState is saved_state.Stored {
  keeps_members = true
  keeps_jobs = true

  fn rules(_before: OldState, _after: OldState, edit _tx: saved_state.Tx) {}
}

// She entered 2 hours for Maya's visit, and then ticked and removed a step of 40 minutes.
fn save_old_list() {
  database = saved_state.Database<OldState>.new()
  with saved_state.Store = database.open(state.store_options) {
    database.change(rules.no_caller(), (db, tx) => {
      cape = old_cape([OldStep { id: 1, title: "Hem", minutes: 30, is_fitting: false }])
      db.people.put("maya", Person { name: "Maya" })
      db.garments.put("cape", cape)
      db.visits.put(("maya", march(6)), Visit { note: "" })
      db.sewing_times.put(march(6), SewingTime { minutes: 120, at: tx.now })
      db.removed_ticks.put("cape", [OldTick { step_id: 2, at: tx.now, minutes: 40 }])
    })

    database.close()
  }
}

fn upgraded() -> u8 {
  if Env.get("UPGRADED") is none {
    save_old_list() catch _ { return 1 }
  }

  main.main()
}

test "an old list opens with its entered times and its ticks, and with every weekday at 0"
    with scenarios, test_tabs {
  scenarios.run(
    upgraded,
    settings: ["ADMIN_EMAIL=rosa@example.com", "ADMIN_PASSWORD=a-password"],
    () => {
      rosa = as_sewer()
      expect rosa.send(Server.planning.overview(march(6))).budget
        == Budget { entered: 120, sewn: 40, left: 80 }
      tab = rosa.open_tab("/schedule")
      expect tab.texts(css(".week dd")) == List.filled(7, Text("0 min"))
      expect tab.texts(css(".outcome")) == ["Your hours won't get it that far within the year"]

      give_week(rosa, [40, 0, 0, 0, 0, 0, 1_440])
      kill()
      start(["UPGRADED=1"])
      tab.reload()
      expect tab.texts(css(".outcome")) == ["Finishes Sun, Mar 7"]
    },
  )
}

// ## Before logs

type StateBeforeLogs {
  people: store.Table<Text, Person, store.InMemory, PersonIndexes> = store.Table(),
  garments: store.Table<Text, Private<OldGarment>, store.InMemory, GarmentIndexes> = store.Table(),
  visits: store.Table<(Text, Date), Visit> = store.Table(),
  sewing_times: store.Table<Date, SewingTime> = store.Table(),
  removed_ticks: store.Table<Text, List<Spent>> = store.Table(),
  usual_times: store.Table<Weekday, DayMinutes> = store.Table(),
  own_times: store.Table<Date, DayMinutes> = store.Table(),
}

StateBeforeLogs is store.Tables

StateBeforeLogs is saved_state.Stored {
  keeps_members = true
  keeps_jobs = true

  fn rules(_before: StateBeforeLogs, _after: StateBeforeLogs, edit _tx: saved_state.Tx) {}
}

// She entered 2 hours for Maya's visit, and then ticked 25 minutes, and 5 that she has removed.
fn save_list_before_logs() {
  database = saved_state.Database<StateBeforeLogs>.new()
  with saved_state.Store = database.open(state.store_options) {
    database.change(rules.no_caller(), (db, tx) => {
      done = Done { at: tx.now, day: march(1) }
      db.people.put("maya", Person { name: "Maya" })
      db.garments.put("cape", old_cape([
        OldStep { id: 1, title: "Cut", minutes: 25, is_fitting: false, done },
        OldStep { id: 2, title: "Sew", minutes: 70, is_fitting: false },
      ]))
      db.visits.put(("maya", march(6)), Visit { note: "" })
      db.sewing_times.put(march(6), SewingTime { minutes: 120, at: tx.now })
      db.removed_ticks.put("cape", [Spent { step_id: 3, at: tx.now, minutes: 5, day: march(1) }])
      db.usual_times.put(1, 60)
      db.own_times.put(march(3), 45)
    })

    database.close()
  }
}

fn upgraded_to_logs() -> u8 {
  save_list_before_logs() catch _ { return 1 }
  main.main()
}

test "a list from before logs opens with its ticks, its time left and its Schedule"
    with scenarios, test_tabs {
  scenarios.run(
    upgraded_to_logs,
    settings: ["ADMIN_EMAIL=rosa@example.com", "ADMIN_PASSWORD=a-password"],
    () => {
      rosa = as_sewer()
      expect left_on_plan(rosa, march(6)) == 90
      tab = rosa.open_tab("/schedule")
      expect tab.is_checked("Cut, Cape")
      expect days(tab) == [
        "Mar 1 Monday 30 min left of 1 h 0 min to spare Cut Cape, for Maya 25 min Sew Cape, for Maya 30 min of 1 h 10 min Log",
        "Mar 3 Wednesday in 2 days 5 min to spare Sew Cape, for Maya 40 min of 1 h 10 min",
      ]

      log_on(rosa, Place { garment_id: "cape", step_id: 2 }, 30)
      expect left_on_plan(rosa, march(6)) == 60
    },
  )
}
