// A garment in brief, as it's shown in lists.
import locale
import time { Date }
import ../../share/steps { stage }
import ../../src/garments { Garment }
import ./drawings { Picture, Seam }
import ./words

pub view GarmentCard(garment: Garment, today: Date, shows_wearer: Bool = true) {
  live details = garment.details

  <li class="card garment-card">
    <Picture kind={@details.kind} color={@details.color}/>
    <div>
      <h3><a href="/garments/{garment.id}">{@details.title}</a></h3>
      <p class="row muted">
        if shows_wearer { <span>"For {garment.wearer}"</span> }
        <NeededBy garment={garment} today={today}/>
      </p>
    </div>
    <div class="progress">
      <Seam steps={garment.steps}/>
      <p class="next">{words.status(garment.steps)}</p>
    </div>
  </li>
}

// The date stands out in its last week, and more once it has passed or the garment's fitting can't
// come until after it.
pub view NeededBy(garment: Garment, today: Date, fitting_day: Date? = none) {
  if garment.details.needed_by is some(day) and stage(garment.steps) is not :finished {
    days_left = time.days_between(today, day)
    date = locale.date(day, if days_left.abs() > 300 { :medium } else { :month_and_day })
    if days_left < 0 {
      <span class="badge danger">"Was needed {date}"</span>
    } else if fitting_day is some(visit_day) and day < visit_day {
      <span class="badge danger">"Needed {date}, before the visit"</span>
    } else {
      <span class="badge" class.warning={days_left <= 7}>"Needed {date}"</span>
    }
  }
}

// A garment's picture and name, which go inside an element that has the class `brief`.
pub view Brief(garment: Garment, today: Date, fitting_day: Date?, detail: Str) {
  <Picture kind={garment.details.kind} color={garment.details.color}/>
  <div>
    <h3><a href="/garments/{garment.id}">{garment.details.title}</a></h3>
    <p class="row muted">
      <span class="detail">{detail}</span>
      <NeededBy garment={garment} today={today} fitting_day={fitting_day}/>
    </p>
  </div>
}
