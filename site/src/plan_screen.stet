// The sewer picks a visit, says how much time she has, and gets her plan.
import locale
import time { Date }
import ../../src/planning { Overview }
import ../../src/visits { Visit }
import ./day_tile { DayTile }
import ./layout { Shell }
import ./plan_waiting { OutOfReach, Stuck }
import ./plan_work { ToFinish, ToFit }
import ./time_card { TimeCard }
import ./words

view PlanScreen(day: Date? = none) at "/plan" in Shell {
  live overview = await Server.planning.overview(day)

  // What's out of reach goes beside the work, or takes its place while there isn't any.
  live has_work = @overview.budget is not none and not @overview.plan.to_fit.is_empty()

  <title>"Plan"</title>
  if day is some(picked) and @overview.day != picked {
    <p class="alert warning" role="status">
      if picked < @overview.today {
        "{words.long_day(picked)} has passed."
      } else {
        "Nobody is coming on {words.long_day(picked)} any more."
      }
    </p>
  }
  if @overview.day is some(planned) {
    <Heading day={planned} overview={@overview}/>
    <DayPicker upcoming={@overview.upcoming} planned={planned}/>
    <TimeCard key={planned} day={planned} overview={@overview}/>
  } else {
    <h1>"No visits are planned"</h1>
  }
  <div class="with-aside">
    <div class="groups">
      if @overview.day is some(planned) {
        <ToFit overview={@overview}/>
        <ToFinish overview={@overview}/>
        if not @has_work { <OutOfReach day={planned} overview={@overview}/> }
      } else {
        <GettingStarted/>
      }
    </div>
    <div class="groups">
      <Stuck overview={@overview}/>
      if @has_work and @overview.day is some(planned) {
        <OutOfReach day={planned} overview={@overview}/>
      }
    </div>
  </div>
}

fn names_on(day: Date, upcoming: [Visit]) -> List<Text> {
  upcoming.filter(visit => visit.day == day).map(visit => copy visit.name)
}

view Heading(day: Date, overview: Overview) {
  live names = names_on(day, overview.upcoming)
  live verb = if @names.size == 1 { "comes" } else { "come" }

  <hgroup class="plan-heading">
    <h1>"{locale.list(@names)} {@verb} {words.how_soon(day, overview.today)}"</h1>
    <p>
      {words.long_day(day)}
      for visit in overview.upcoming key (visit.person_id, visit.day) {
        if visit.day == day and not visit.note.is_blank() { " · {visit.name}: “{visit.note}”" }
      }
    </p>
  </hgroup>
}

view DayPicker(upcoming: [Visit], planned: Date) {
  <nav class="day-picker" aria-label="Pick a visit">
    for day in Set.of(upcoming.map(visit => visit.day)) key day {
      names = locale.list(names_on(day, upcoming))
      <a
        href="/plan?day={day}"
        aria-label="{words.long_day(day)}: {names}"
        aria-current={if day == planned { "true" }}
      >
        <DayTile day={day}/>
        <span><strong>{names}</strong><small>{locale.date(day, :weekday)}</small></span>
      </a>
    }
  </nav>
}

view GettingStarted() {
  <div class="card stack">
    <h2>"A plan needs a visit"</h2>
    <ol class="getting-started">
      <li>
        <a href="/people">"Add the people you sew for."</a>
        " They can follow their own garments."
      </li>
      <li>
        <a href="/new-garment">"List their garments,"</a>
        " with the minutes for each step and the fittings marked."
      </li>
      <li>
        <a href="/visits">"Put a visit on the calendar,"</a>
        " or wait for them to. Then come back and say how much time you have."
      </li>
    </ol>
  </div>
}
