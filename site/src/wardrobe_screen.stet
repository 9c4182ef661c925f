// A wearer's own garments, and whether they're needed for a fitting.
import icons { Icon }
import locale
import time { Date }
import ../../share/steps { Stage, stage }
import ../../src/account { Me }
import ../../src/garments { Garment }
import ../../src/today
import ../../src/visits
import ./garment_card { GarmentCard }
import ./layout { Shell }
import ./visit_forms { NewVisitDialog }
import ./visit_list { VisitList }
import ./words

view WardrobeScreen() at "/wardrobe" in Shell {
  live me = await Server.account.me()
  live visible = await Server.garments.list()
  live upcoming = await Server.visits.upcoming()
  live current_day = await Server.today.get()

  // A sewer who comes here is sent everyone's.
  live mine = @visible.filter(garment => garment.wearer_id == @me.id)
  live my_visits = @upcoming.filter(visit => visit.person_id == @me.id)
  live finished = @mine.filter(garment => stage(garment.steps) is :finished)
  live unfinished = @mine.filter(garment => stage(garment.steps) is not :finished)

  <title>"My garments"</title>
  <h1>"Hello, {@me.name}"</h1>
  <Banner me={@me} garments={@mine} next_day={@my_visits.first()?.day} today={@current_day}/>
  <div class="with-aside">
    <div class="groups">
      if @mine.is_empty() {
        <p class="empty">"When something is started for you, you can follow it here."</p>
      }
      <Rail heading="Being sewn for you" garments={@unfinished} today={@current_day}/>
      <Rail heading="Ready to wear" garments={@finished} today={@current_day}/>
    </div>
    <VisitList heading="Your visits" visits={@my_visits} today={@current_day} is_sewer={false}/>
  </div>
}

// This stands out when something is waiting to be tried on and no visit is planned.
view Banner(me: Me, garments: [Garment], next_day: Date?, today: Date) {
  live is_awaited = garments.any(garment => stage(garment.steps) is :at_fitting)
  var is_adding = false

  <div class="card call" class.urgent={@is_awaited and next_day is none}>
    <hgroup>
      <h2>{news(garments)}</h2>
      if next_day is some(day) {
        <p>"You're coming on {words.long_day(day)}, {words.how_soon(day, today)}."</p>
      } else {
        <p>"The sewing is arranged around the days that you can come."</p>
      }
    </hgroup>
    <button class="primary" on.click={@is_adding = true}>
      <Icon name={icons.calendar_plus}/>
      if next_day is none { "Say when you can come" } else { "Add another day" }
    </button>
  </div>
  if @is_adding { <NewVisitDialog me={me} on.close={@is_adding = false}/> }
}

fn titles_at(wanted: Stage, garments: [Garment]) -> List<Text> {
  garments.filter(it => stage(it.steps) == wanted).map(it => Text(it.details.title))
}

fn news(garments: [Garment]) -> Text {
  ready = titles_at(:at_fitting, garments)
  on_the_way = titles_at(:before_fitting, garments).size
  match ready.size {
    0 if on_the_way == 0 => "Nothing needs trying on"
    0 => "{on_the_way.with_noun("garment", "garments")} will need trying on"
    else => "Ready for you to try on: {locale.list(ready)}"
  }
}

view Rail(heading: Str, garments: [Garment], today: Date) {
  if not garments.is_empty() {
    <div class="stack">
      <h2>{heading}</h2>
      <ul class="cards">
        for garment in garments {
          <GarmentCard garment={garment} today={today} shows_wearer={false}/>
        }
      </ul>
    </div>
  }
}
