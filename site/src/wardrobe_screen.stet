// A wearer's own garments, and whether they're needed for a fitting.
import icons { Icon }
import locale
import time { Date }
import ../../share/steps { Stage, stage }
import ../../src/account
import ../../src/garments { Garment }
import ../../src/today
import ../../src/visits
import ./garment_card { GarmentCard }
import ./layout { Shell }
import ./visit_forms { NewVisitDialog }
import ./visits_screen { DayTile }
import ./words

view WardrobeScreen() at "/wardrobe" in Shell {
  live me = await Server.account.me()
  live visible = await Server.garments.list()
  live upcoming = await Server.visits.upcoming()
  live current_day = await Server.today.get()

  // A sewer who comes here is sent everyone's.
  live mine = @visible.filter(garment => garment.wearer_id == @me.id)
  live next_visit = @upcoming.first_where(visit => visit.person_id == @me.id)
  var is_adding = false

  <title>"My garments"</title>
  <h1>"Hello, {@me.name}"</h1>
  <div
    class="card call"
    class.urgent={@next_visit is none and not titles_at(:at_fitting, @mine).is_empty()}
  >
    if @next_visit is some(visit) { <DayTile day={visit.day}/> }
    <hgroup>
      <h2>{news(@mine)}</h2>
      if @next_visit is some(visit) {
        <p>
          "You're coming on {words.long_day(visit.day)}, {words.how_soon(visit.day, @current_day)}."
        </p>
      } else {
        <p>
          "You have no visit planned. The sewing is arranged around the days that you can come."
        </p>
      }
    </hgroup>
    <button class="primary" on.click={@is_adding = true}>
      <Icon name={icons.calendar_plus}/>
      if @next_visit is none { "Say when you can come" } else { "Add another day" }
    </button>
  </div>
  <Rail
    heading="Being sewn for you"
    garments={@mine.filter(it => stage(it.steps) is not :finished)}
    today={@current_day}
  />
  <Rail
    heading="Ready to wear"
    garments={@mine.filter(it => stage(it.steps) is :finished)}
    today={@current_day}
  />
  if @mine.is_empty() {
    <p class="empty">"When something is started for you, you can follow it here."</p>
  }
  if @is_adding {
    <NewVisitDialog me={@me} day={@current_day} on.close={@is_adding = false}/>
  }
}

fn titles_at(wanted: Stage, garments: [Garment]) -> List<Text> {
  garments.filter(it => stage(it.steps) == wanted).map(it => Text(it.details.title))
}

fn news(garments: [Garment]) -> Text {
  ready = titles_at(:at_fitting, garments)
  on_the_way = titles_at(:before_fitting, garments).size
  match ready.size {
    0 if on_the_way == 0 => "Nothing needs trying on"
    0 => "{on_the_way.with_noun("garment", "garments")} will need trying on"
    else => "Ready for you to try on: {locale.list(ready)}"
  }
}

view Rail(heading: Str, garments: [Garment], today: Date) {
  if not garments.is_empty() {
    <div class="stack">
      <h2>{heading}</h2>
      <ul class="cards">
        for garment in garments {
          <GarmentCard garment={garment} today={today} shows_wearer={false}/>
        }
      </ul>
    </div>
  }
}
