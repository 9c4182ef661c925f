// What the sewer will sew on each day from today, and when each garment will be finished.
import ../../src/scheduling
import ./layout { Shell }
import ./schedule_days { LaterDays, Today }
import ./schedule_garments { Outlooks }

view ScheduleScreen() at "/schedule" in Shell {
  live schedule = await Server.scheduling.get()

  <title>"Schedule"</title>
  <hgroup>
    <h1>"Schedule"</h1>
    <p>"Your sewing across all the visits, from today to a year ahead"</p>
  </hgroup>

  // On a phone, what will be late comes before the long list of days.
  <div class="with-aside schedule">
    <Today schedule={@schedule}/>
    <Outlooks schedule={@schedule}/>
    <LaterDays schedule={@schedule}/>
  </div>
}
