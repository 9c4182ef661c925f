// The visits to come. The sewer sees everyone's, and a wearer sees their own.
import icons { Icon }
import time { Date }
import ../../src/account
import ../../src/today
import ../../src/visits
import ./calendar { Calendar }
import ./layout { Shell }
import ./visit_forms { ChangeVisitDialog, NewVisitDialog }
import ./visit_list { VisitList }

view VisitsScreen() at "/visits" in Shell {
  live upcoming = await Server.visits.upcoming()
  live me = await Server.account.me()
  live current_day = await Server.today.get()
  live is_sewer = @me.role is :sewer
  live heading = if @is_sewer { "Visits" } else { "My visits" }
  var is_adding = false
  var picked: Date? = none
  var opened: Date? = none
  live opened_visit = @upcoming.first_where(visit => visit.day == @opened)

  // Otherwise the form would come back by itself if that day were booked again.
  task forget_opened {
    run while @opened_visit is none

    @opened = none
  }

  // A wearer has at most one visit on a day, so picking that day again opens it.
  fn pick(day: Date) {
    is_booked = not @is_sewer and @upcoming.any(visit => visit.day == day)
    @opened = if is_booked { day } else { none }
    @picked = if is_booked { none } else { day }
  }

  <title>{@heading}</title>
  <header>
    <hgroup>
      <h1>{@heading}</h1>
      <p>
        if @is_sewer {
          "Wearers enter their own. Pick a day to add one for someone."
        } else {
          "Pick each day that you can come to try things on."
        }
      </p>
    </hgroup>
    <button class="primary" on.click={@is_adding = true}>
      <Icon name={icons.plus}/>"Add a visit"
    </button>
  </header>
  <div class="with-aside">
    <Calendar visits={@upcoming} today={@current_day} on.pick={pick(value)}/>
    <VisitList heading="Coming up" visits={@upcoming} today={@current_day} is_sewer={@is_sewer}/>
  </div>
  if @is_adding { <NewVisitDialog me={@me} on.close={@is_adding = false}/> }
  if @opened_visit is some(visit) {
    <ChangeVisitDialog visit={visit} on.close={@opened = none}/>
  }
  if @picked is some(day) {
    <NewVisitDialog me={@me} day={day} on.close={@picked = none}/>
  }
}
