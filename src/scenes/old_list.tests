// Starts the server on a list that was saved before there were hours or a Schedule.
import test_tabs { css }
import time { Date }
import server/private_rows { Private }
import server/rules
import server/saved_state
import server/scenarios { kill, start }
import server/store
import /share/details { Details }
import /share/steps { StepMinutes, Steps, sketch }
import ../account { as_sewer }
import ../hours { give_week }
import ../main { march }
import ../planning
import ../state { Garment, GarmentIndexes, Person, PersonIndexes, SewingTime, Visit }

data OldTick { step_id: Int, at: Moment, minutes: StepMinutes }

type OldState {
  people: store.Table<Text, Person, store.InMemory, PersonIndexes> = store.Table(),
  garments: store.Table<Text, Private<Garment>, store.InMemory, GarmentIndexes> = store.Table(),
  visits: store.Table<(Text, Date), Visit> = store.Table(),
  sewing_times: store.Table<Date, SewingTime> = store.Table(),
  removed_ticks: store.Table<Text, List<OldTick>> = store.Table(),
}

OldState is store.Tables

OldState is saved_state.Stored {
  keeps_members = true
  keeps_jobs = true

  fn rules(_before: OldState, _after: OldState, edit _tx: saved_state.Tx) {}
}

// She entered 2 hours for Maya's visit, and then ticked and removed a step of 40 minutes.
fn save_old_list() {
  database = saved_state.Database<OldState>.new()
  with saved_state.Store = database.open(state.store_options) {
    database.change(rules.no_caller(), (db, tx) => {
      cape = Garment {
        details: Details { title: "Cape", kind: :other, color: :sage },
        steps: Steps(sketch("s30")),
      }

      db.people.put("maya", Person { name: "Maya" })
      db.garments.put("cape", Private("maya", cape))
      db.visits.put(("maya", march(6)), Visit { note: "" })
      db.sewing_times.put(march(6), SewingTime { minutes: 120, at: tx.now })
      db.removed_ticks.put("cape", [OldTick { step_id: 2, at: tx.now, minutes: 40 }])
    })

    database.close()
  }
}

fn upgraded() -> u8 {
  if Env.get("UPGRADED") is none {
    save_old_list() catch _ { return 1 }
  }

  main.main()
}

test "an old list opens with its entered times and its ticks, and with every weekday at 0"
    with scenarios, test_tabs {
  scenarios.run(
    upgraded,
    settings: ["ADMIN_EMAIL=rosa@example.com", "ADMIN_PASSWORD=a-password"],
    () => {
      rosa = as_sewer()
      expect rosa.send(Server.planning.overview(march(6))).budget
        == planning.Budget { entered: 120, sewn: 40, left: 80 }
      tab = rosa.open_tab("/schedule")
      expect tab.texts(css(".week dd")) == List.filled(7, Text("0 min"))
      expect tab.texts(css(".outcome")) == ["Your hours won't get it that far within the year"]

      give_week(rosa, [40, 0, 0, 0, 0, 0, 1_440])
      kill()
      start(["UPGRADED=1"])
      tab.reload()
      expect tab.texts(css(".outcome")) == ["Finishes Sun, Mar 7"]
    },
  )
}
