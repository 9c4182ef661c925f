// The sewer's schedule across all the visits, from today to a year ahead.
import server/backend { Now, ServerZone, Staff, User }
import ./booking
import ./garments
import ./garments { Garment }
import ./hours
import ./outlook
import ./outlook { Outlook }
import ./state { State }
import ./timetable
import ./timetable { Slot }
import ./today
import ./visits
import ./visits { Visit }

// A slot or an outlook names its day and its garment by their positions in these lists.
pub data Schedule {
  days: List<hours.Day>,
  garments: List<Garment>,
  slots: List<Slot>,
  outlooks: List<Outlook>,
}

export query get(sewer: Staff, now: Now, zone: ServerZone, db: State) -> Schedule {
  user = User.of_staff(sewer)
  work_list = garments.visible_to(db, user)
  upcoming = visits.from_day(db, user, today.date(now, zone))
  year = hours.days(db, sewer, now, zone, work_list)
  days = year.map(day => with_visitors(day, upcoming))
  slots = timetable.fill(work_list, days, booking.book(work_list, days))
  outlooks = outlook.for_all(work_list, days, slots)
  Schedule { days: year, garments: work_list, slots, outlooks }
}

fn with_visitors(day: hours.Day, upcoming: [Visit]) -> booking.Day {
  visitors = upcoming.filter(visit => visit.day == day.date).map(visit => copy visit.person_id)
  booking.Day { date: day.date, minutes: day.left, visitors }
}
