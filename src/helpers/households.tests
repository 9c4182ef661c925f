// The households that tests start from.
import time { Date }
import server/scenarios { TestClient }
import /share/details { Color, Details, Kind }
import /share/steps { Title }
import ../garments
import ../people { Name }
import ./accounts { Wearer, as_sewer, invited }
import ./playing { march }
import ./requests { come, give_week, record, tick }

// Rosa sews for an hour on each day from Monday to Friday.
pub fn on_weekdays() -> TestClient {
  rosa = as_sewer()
  give_week(rosa, [60, 60, 60, 60, 60, 0, 0])
  rosa
}

pub fn coming(name: Name, days: [time.Day]) -> Wearer {
  wearer = invited(name)
  for day in days { come(wearer.client, wearer.id, march(day)) }
  wearer
}

// ## A family with a realistic amount going on, for the scenes that read a whole screen

pub data Family { rosa: TestClient, maya: Wearer, leo: Wearer, junie_id: Text, sundress: Text }

// | Garment          | For   | To the next fitting | After it |
// | Linen sundress   | Maya  | 120                 | 180      |
// | Wool skirt       | Maya  | 70                  | 100      |
// | Wedding jacket   | Maya  | 300                 | 270      |
// | Cord trousers    | Leo   | 0                   | 120      |
// | Flannel shirt    | Leo   | 135                 | 180      |
// | Party pinafore   | Junie | 0                   | 60       |
// | Twirly skirt     | Junie | 30 to finish        |          |
// | Painting smock   | Junie | finished            |          |
pub fn family() -> Family {
  (rosa, maya, leo) = (as_sewer(), invited("Maya"), invited("Leo"))
  junie_id = rosa.send(Server.people.add("Junie", none))
  sundress = add_begun(rosa, maya.id, "Linen sundress", :dress, :sky, done: 1, needed_by: march(27))
  _ = add_begun(rosa, maya.id, "Wool skirt", :skirt, :rust, done: 0)
  _ = add_begun(rosa, maya.id, "Wedding jacket", :jacket, :plum, done: 2)
  _ = add_begun(rosa, leo.id, "Cord trousers", :trousers, :forest, done: 3, needed_by: march(8))
  _ = add_begun(rosa, leo.id, "Flannel shirt", :shirt, :poppy, done: 0)
  _ = add_begun(rosa, junie_id, "Party pinafore", :other, :mustard, done: 1)
  _ = add_begun(rosa, junie_id, "Twirly skirt", :skirt, :rose, done: 4)
  _ = add_begun(rosa, junie_id, "Painting smock", :other, :indigo, done: 3)
  Family { rosa, maya, leo, junie_id, sundress }
}

// Maya comes on the 6th, and she and Leo both come on the 13th.
pub fn family_with_visits() -> Family {
  home = family()
  come(home.maya.client, home.maya.id, march(6), "After lunch")
  come(home.maya.client, home.maya.id, march(13))
  come(home.leo.client, home.leo.id, march(13), "Staying for dinner")
  home
}

// Adds a garment with the usual steps, and does the first few of them.
fn add_begun(
  rosa: TestClient,
  wearer_id: Str,
  title: Title,
  kind: Kind,
  color: Color,
  done: Size,
  needed_by: Date? = none,
) -> Text {
  details = Details { title, kind, color, needed_by }
  id = rosa.send(Server.garments.add(wearer_id, details, :usual_steps))
  for step in rosa.send(Server.garments.one(id)).steps[..done] {
    if step.is_fitting { record(rosa, id, step.id) } else { tick(rosa, id, [step.id]) }
  }

  id
}
