// How far the Schedule gets each unfinished garment.
import locale
import time { Date }
import ../../src/garments { Garment }
import ../../src/outlook { Outlook }
import ../../src/scheduling { Schedule }
import ./garment_card { Brief }
import ./words

pub view Outlooks(schedule: Schedule) {
  live unplanned = schedule.garments.filter(garment => garment.steps.is_empty())

  <div class="stack outlooks">
    <h2>"When they'll be finished"</h2>
    if schedule.outlooks.is_empty() { <p class="empty">"There's nothing to sew."</p> }
    for outlook in schedule.outlooks key schedule.garments[outlook.garment].id {
      <OutlookCard
        garment={schedule.garments[outlook.garment]}
        outlook={outlook}
        today={schedule.days[0].date}
      />
    }
    if not @unplanned.is_empty() {
      <p class="muted unplanned">
        "With no steps yet, so not scheduled: {locale.list(@unplanned.map(it => Text(it.details.title)))}"
      </p>
    }
  </div>
}

view OutlookCard(garment: Garment, outlook: Outlook, today: Date) {
  <div class="card stack" class.at-risk={outlook.is_at_risk}>
    <div class="brief">
      <Brief garment={garment} today={today} fitting_day={none} detail="For {garment.wearer}"/>
    </div>
    <p class="shortfall">
      <strong class="outcome">
        match outlook.outcome {
          :finishes(day, _) => "Finishes {words.day_ahead(day, today)}"
          :needs_visit(from) => "Needs another visit, from {words.day_ahead(from, today)}"
          :out_of_hours => "Your hours won't get it that far within the year"
        }
      </strong>
      if outlook.is_at_risk {
        <span class="badge danger risk">
          match outlook.outcome {
            :finishes(_, days_late) => "{days_late.with_noun("day", "days")} late"
            else => "No finishing day"
          }
        </span>
      }
    </p>
    if outlook.if_sewn_sooner is some(day) {
      <p>"Could be tried on from {words.day_ahead(day, today)}, if it's sewn sooner"</p>
    }
  </div>
}
