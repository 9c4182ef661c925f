// What the sewer will sew on each day from today, and when each garment will be finished.
import ../../src/hours
import ../../src/scheduling
import ./hours_card { HoursCard }
import ./layout { Shell }
import ./schedule_days { LaterDays, Today }
import ./schedule_garments { Outlooks }

view ScheduleScreen() at "/schedule" in Shell {
  live schedule = await Server.scheduling.get()
  live settings = await Server.hours.get()

  <title>"Schedule"</title>
  <hgroup>
    <h1>"Schedule"</h1>
    <p>"Your sewing across all the visits, from today to a year ahead"</p>
  </hgroup>

  // On a phone, her hours and what will be late come before the long list of days.
  <div class="with-aside schedule">
    <Today schedule={@schedule}/>
    <div class="groups">
      <HoursCard settings={@settings} today={@schedule.days[0].date}/>
      <Outlooks schedule={@schedule}/>
    </div>
    <LaterDays schedule={@schedule}/>
  </div>
}
