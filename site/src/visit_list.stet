// The visits to come, each with a menu to change it or call it off.
import calls
import icons { Icon }
import locale
import time { Date }
import widgets/dialog
import widgets/menus { Menu, MenuItem, MenuLink }
import ../../src/visits { Visit }
import ./day_tile { DayTile }
import ./visit_forms { ChangeVisitDialog }
import ./words

pub view VisitList(heading: Str, visits: [Visit], today: Date, is_sewer: Bool) {
  <div class="card stack">
    <h2>{heading}</h2>
    if visits.is_empty() {
      <p class="empty">"No visits are planned."</p>
    } else {
      <ul class="list">
        for visit in visits key (visit.person_id, visit.day) {
          <VisitRow visit={visit} today={today} is_sewer={is_sewer}/>
        }
      </ul>
    }
  </div>
}

view VisitRow(visit: Visit, today: Date, is_sewer: Bool) {
  live decision = calls.deciding_on(visit)
  live title = "{visit.name}, {words.short_day(visit.day)}"
  var is_editing = false

  action call_off() {
    skip if running

    if await dialog.confirm(
      "Call off this visit?",
      @title,
      accept: "Call it off",
      decline: "Keep it",
      is_destructive: true,
    ) {
      await Server.visits.cancel(@decision.seen)
    }
  }

  <li class="visit" tabindex="-1">
    <DayTile day={visit.day}/>
    <div>
      <strong>
        {if is_sewer { visit.name } else { locale.date(visit.day, :weekday) }}
      </strong>
      <small>
        if is_sewer { "{locale.date(visit.day, :weekday)}, " }
        {words.how_soon(visit.day, today)}
      </small>
      if not visit.note.is_blank() { <q>{visit.note}</q> }
    </div>
    <Menu class="ghost icon" aria-label="More for {@title}">
      view label() { <Icon name={icons.ellipsis}/> }
      if is_sewer {
        <MenuLink href="/plan?day={visit.day}">"Plan for this day"</MenuLink>
      }
      <MenuItem on.click={@is_editing = true}>"Change"</MenuItem>
      <MenuItem on.click={call_off()}>"Call off"</MenuItem>
    </Menu>
    if @is_editing {
      <ChangeVisitDialog visit={visit} on.close={@is_editing = false}/>
    }
  </li>
}
