// The sewer's schedule across all the visits, from today to a year ahead.
import server/backend { Now, ServerZone, Staff, User }
import ./booking
import ./garments
import ./garments { Garment }
import ./hours
import ./outlook
import ./outlook { Outlook }
import ./roles { Role }
import ./state { State }
import ./timetable
import ./timetable { Slot }
import ./today
import ./visits
import ./visits { Visit }

// A slot or an outlook names its day and its garment by their positions in these lists.
pub data Schedule {
  days: List<hours.Day>,
  garments: List<Garment>,
  slots: List<Slot>,
  outlooks: List<Outlook>,
}

export query get(sewer: Staff, now: Now, zone: ServerZone, db: State) -> Schedule {
  // The server only lets in a sewer, which the proof isn't told.
  spec is_answered = succeeds and sewer.role >= Role.sewer.rank()

  // It's made from all the garments and her hours.
  claim if is_answered {
    garments.are_garments_for(result.garments, db, User.of_staff(sewer))
      and hours.are_her_days(result.days, db, today.date(now, zone), zone, result.garments)
  }

  // No day is given more sewing than it has time for, and no minute of work is scheduled twice.
  claim if is_answered {
    every at, day in result.days { timetable.sewing_on(result.slots, at) <= day.left }
  }

  claim if is_answered {
    timetable.schedules_nothing_twice(result.slots, result.garments)
      and every slot in result.slots {
        slot.day < result.days.size and timetable.is_part_of_a_step(slot, result.garments)
      }
  }

  // A fitting is on a day that its wearer comes, after all the sewing before it, and before any
  // that follows it.
  claim if is_answered {
    every slot in result.slots {
      if slot.is_fitting {
        db.visits.row((result.garments[slot.garment].wearer_id, result.days[slot.day].date))
          is not none
      }
    }
  }

  claim if is_answered {
    timetable.skips_nothing(result.slots, result.garments) and timetable.keeps_order(result.slots)
  }

  // She's never told that a garment will be finished sooner than the days have it.
  claim if is_answered {
    outlook.are_not_too_hopeful(
      result.outlooks,
      result.garments,
      result.days.map(day => day.date),
      result.slots,
    )
  }

  user = User.of_staff(sewer)
  work_list = garments.visible_to(db, user)
  upcoming = visits.from_day(db, user, today.date(now, zone))
  year = hours.days(db, sewer, now, zone, work_list)
  days = year.map(day => with_visitors(day, upcoming))
  prove every at, day in days {
    every id in day.visitors { db.visits.row((id, year[at].date)) is not none }
  }

  booked = booking.book(work_list, days)
  slots = timetable.fill(work_list, days, booked)
  outlooks = outlook.for_all(work_list, year.map(day => day.date), booked, slots)
  Schedule { days: year, garments: work_list, slots, outlooks }
}

fn with_visitors(day: hours.Day, upcoming: [Visit]) -> booking.Day {
  claim result.date == day.date and result.left == day.left
  claim every id in result.visitors {
    any visit in upcoming { visit.person_id == id and visit.day == day.date }
  }

  visitors = upcoming.filter(visit => visit.day == day.date).map(visit => copy visit.person_id)
  booking.Day { date: day.date, left: day.left, visitors }
}
