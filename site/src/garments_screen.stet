// The sewer's work list, grouped by what has to happen next.
import icons { Icon }
import time { Date }
import widgets/tabs
import ../../share/steps { Stage, sewing_left, stage, total_unlogged }
import ../../src/garments { Garment }
import ../../src/people
import ../../src/today
import ./garment_card { GarmentCard }
import ./layout { Shell }
import ./person_select { by_name }
import ./words

table Shelf   | label: Str {
  in_progress | "In progress"
  finished    | "Finished"
}

view GarmentsScreen(
  edit shelf: Shelf = :in_progress,
  edit wearer: Text = "",
) at "/garments" in Shell {
  live everything = await Server.garments.list()
  live everyone = await Server.people.list()
  live current_day = await Server.today.get()
  live shown = @everything.filter(garment => @wearer.is_empty() or garment.wearer_id == @wearer)
  live on_shelf = @shown.filter(garment => shelf_of(garment) == @shelf)
  live minutes_left = @shown.sum(garment => total_unlogged(sewing_left(garment.steps)))

  <title>"Garments"</title>
  <header>
    <hgroup>
      <h1>"Garments"</h1>
      <p>"{words.length(@minutes_left)} of sewing left in all"</p>
    </hgroup>
    <a class="button primary" href="/new-garment"><Icon name={icons.plus}/>"New garment"</a>
  </header>
  <div class="row filters">
    <tabs.Tabs
      id="shelves"
      aria-label="Shelves"
      items={Shelf.all}
      selected={@shelf}
      on.select={@shelf = value}
    >
      view label(tab) {
        "{tab.label} ({@shown.count(garment => shelf_of(garment) == tab)})"
      }
    </tabs.Tabs>
    <select class="end" aria-label="Whose garments" value={edit @wearer}>
      <option value="">"Everyone"</option>
      for person in by_name(@everyone) { <option value={person.id}>{person.name}</option> }
    </select>
  </div>
  <tabs.Panel id="shelves" class="groups">
    if @on_shelf.is_empty() {
      <p class="empty">
        if @shelf is :finished {
          "Nothing is finished yet."
        } else {
          "There's nothing on the sewing table."
        }
      </p>
    }
    for group in groups key group {
      <Group group={group} all={@on_shelf} today={@current_day}/>
    }
  </tabs.Panel>
}

fn shelf_of(garment: Garment) -> Shelf {
  if stage(garment.steps) is :finished { :finished } else { :in_progress }
}

const groups: List<Stage> = [:at_fitting, :before_fitting, :finishing, :no_steps, :finished]

table heading(group: Stage) -> Str {
  :at_fitting     => "Waiting for a fitting"
  :before_fitting => "On the way to a fitting"
  :finishing      => "No more fittings needed"
  :no_steps       => "Still to be planned"
  :finished       => "Ready to wear"
}

view Group(group: Stage, all: [Garment], today: Date) {
  live members = all.filter(garment => stage(garment.steps) == group)

  if not @members.is_empty() {
    <div class="stack" data-stage={group.name}>
      <h2>{heading(group)}</h2>
      <ul class="cards">
        for garment in @members { <GarmentCard garment={garment} today={today}/> }
      </ul>
    </div>
  }
}
