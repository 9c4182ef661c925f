// The visits to come. The sewer sees everyone's, and a wearer sees their own.
import calls
import icons { Icon }
import locale
import time { Date }
import widgets/dialog
import widgets/menus { Menu, MenuItem }
import ../../src/account
import ../../src/today
import ../../src/visits { Visit }
import ./calendar { Calendar }
import ./layout { Shell }
import ./visit_forms { ChangeVisitDialog, NewVisitDialog }
import ./words

view VisitsScreen() at "/visits" in Shell {
  live upcoming = await Server.visits.upcoming()
  live me = await Server.account.me()
  live current_day = await Server.today.get()
  live is_sewer = @me.role is :sewer
  live heading = if @is_sewer { "Visits" } else { "My visits" }
  var picked: Date? = none

  <title>{@heading}</title>
  <header>
    <hgroup>
      <h1>{@heading}</h1>
      <p>
        if @is_sewer {
          "Wearers enter their own. Pick a day to add one for someone."
        } else {
          "Pick each day that you can come to try things on."
        }
      </p>
    </hgroup>
    <button class="primary" on.click={@picked = @current_day}>
      <Icon name={icons.plus}/>"Add a visit"
    </button>
  </header>
  <div class="with-aside">
    <Calendar visits={@upcoming} today={@current_day} on.pick={@picked = value}/>
    <div class="card stack">
      <h2>"Coming up"</h2>
      if @upcoming.is_empty() { <p class="empty">"No visits are planned."</p> }
      <ul class="list">
        for visit in @upcoming key (visit.person_id, visit.day) {
          <VisitRow visit={visit} today={@current_day} shows_name={@is_sewer}/>
        }
      </ul>
    </div>
  </div>
  if @picked is some(day) {
    <NewVisitDialog me={@me} day={day} on.close={@picked = none}/>
  }
}

view VisitRow(visit: Visit, today: Date, shows_name: Bool) {
  live decision = calls.deciding_on(visit)
  live title = "{visit.name}, {words.short_day(visit.day)}"
  var is_editing = false

  action call_off() {
    skip if running

    if await dialog.confirm(
      "Call off this visit?",
      @title,
      accept: "Call it off",
      decline: "Keep it",
      is_destructive: true,
    ) {
      await Server.visits.cancel(@decision.seen)
    }
  }

  <li class="visit" tabindex="-1">
    <DayTile day={visit.day}/>
    <div>
      <strong>
        {if shows_name { visit.name } else { locale.date(visit.day, :weekday) }}
      </strong>
      <small>
        if shows_name { "{locale.date(visit.day, :weekday)}, " }
        {words.how_soon(visit.day, today)}
      </small>
      if not visit.note.is_blank() { <q>{visit.note}</q> }
    </div>
    <Menu class="ghost icon" aria-label="More for {@title}">
      view label() { <Icon name={icons.ellipsis}/> }
      <MenuItem on.click={@is_editing = true}>"Change"</MenuItem>
      <MenuItem on.click={call_off()}>"Call off"</MenuItem>
    </Menu>
    if @is_editing {
      <ChangeVisitDialog visit={visit} on.close={@is_editing = false}/>
    }
  </li>
}

// A page from a tear-off calendar.
pub view DayTile(day: Date) {
  <span class="day-tile"><span>{locale.date(day, :short_month)}</span> <b>"{day.day}"</b></span>
}
