// The sewer's usual week, and the dates that have their own time.
import calls
import editing { Draft }
import icons { Icon }
import locale
import time { Date }
import ../../src/hours { OwnTime, Settings, UsualTime }
import ./layout { DialogButtons, Field, FormDialog }
import ./words

pub view HoursCard(settings: Settings, today: Date) {
  var is_changing_week = false
  var is_giving_time = false
  live has_no_week = settings.week.all(usual => minutes_in(usual) == 0)

  <div class="stack">
    <h2>"My hours"</h2>
    <div class="card stack">
      <dl class="week">
        for usual in settings.week {
          <div class.muted={minutes_in(usual) == 0}>
            <dt>{locale.date(day_in_week(usual.weekday, today), :short_weekday)}</dt>
            <dd>{words.length(minutes_in(usual))}</dd>
          </div>
        }
      </dl>
      if @has_no_week {
        <p class="muted">"Say how long you usually sew, and the days will fill in."</p>
      }
      if not settings.own_times.is_empty() {
        <ul class="own-times" aria-label="Dates with their own time">
          for own in settings.own_times { <OwnTimeRow own={own} today={today}/> }
        </ul>
      }
      <div class="row">
        <button class="small" class.primary={@has_no_week} on.click={@is_changing_week = true}>
          "Change my week"
        </button>
        <button class="small" on.click={@is_giving_time = true}>"Give a date its own time"</button>
      </div>
    </div>
  </div>
  if @is_changing_week {
    <WeekDialog week={settings.week} today={today} on.close={@is_changing_week = false}/>
  }
  if @is_giving_time {
    <OwnTimeDialog today={today} on.close={@is_giving_time = false}/>
  }
}

fn minutes_in(usual: UsualTime) -> Int { 60 * (usual.hours else 0) + (usual.minutes else 0) }

// A weekday is named by a date that falls on it.
fn day_in_week(weekday: Int, today: Date) -> Date {
  today.monday().plus_days(weekday - 1) else panic("no clock is set to the year 9999")
}

view OwnTimeRow(own: OwnTime, today: Date) {
  live decision = calls.deciding_on(own)
  live date = words.day_ahead(own.day, today)

  <li tabindex="-1">
    <span>"{@date}: " <strong>{words.length(own.minutes)}</strong></span>
    <button
      class="ghost icon small"
      aria-label="Clear {@date}"
      data-tip="Go back to the usual time"
      on.click={await Server.hours.clear_own_time(@decision.seen)}
    >
      <Icon name={icons.x}/>
    </button>
  </li>
}

view WeekDialog(week: List<UsualTime>, today: Date, on.close) {
  var draft = Draft.of(week)

  <FormDialog aria-label="My usual week" on.close={on.close()}>
    <form
      edits={edit @draft}
      key={"week"}
      on.submit={
        await Server.hours.set_week(form)
        on.close()
      }
    >
      <hgroup><h2>"My usual week"</h2><p>"How long do you sew on each day?"</p></hgroup>
      for i, _ in @draft {
        day = day_in_week(i + 1, today)
        name = locale.date(day, :weekday)
        <div class="usual-time">
          <strong>{locale.date(day, :short_weekday)}</strong>
          <label class="input">
            <input
              aria-label="{name}, hours"
              inputmode="numeric"
              autocomplete="off"
              placeholder="0"
              value={edit @draft[i].hours}
            />
            <span>"h"</span>
          </label>
          <label class="input">
            <input
              aria-label="{name}, minutes"
              inputmode="numeric"
              autocomplete="off"
              placeholder="0"
              value={edit @draft[i].minutes}
            />
            <span>"min"</span>
          </label>
        </div>
      }
      <DialogButtons accept="Save" on.cancel={on.close()}/>
    </form>
  </FormDialog>
}

view OwnTimeDialog(today: Date, on.close) {
  <FormDialog aria-label="A date's own time" on.close={on.close()}>
    <form
      on.submit={
        // allow(unchecked-edit): she says afresh what that day has, whatever was saved before.
        await Server.hours.set_own_time(form)
        on.close()
      }
    >
      <hgroup>
        <h2>"Give a date its own time"</h2>
        <p>"It replaces that day's usual time until you clear it. Enter 0 for a day off."</p>
      </hgroup>
      <Field label="Day" name="day" type="date" value={today} required/>
      <div class="pair">
        <Field label="Hours" name="hours" inputmode="numeric" autocomplete="off"/>
        <Field label="Minutes" name="minutes" inputmode="numeric" autocomplete="off"/>
      </div>
      <DialogButtons accept="Save" on.cancel={on.close()}/>
    </form>
  </FormDialog>
}
