// Chooses what to sew before a visit.
import ../share/steps { next_fitting, open_minutes }
import ./garments { Garment }

pub data Plan {
  to_fit: List<Garment>,        // These can reach a fitting in time. The shortest comes first.
  out_of_reach: List<Garment>,  // Their wearers are coming, but there isn't time.
  to_finish: List<Garment>,     // These need no fitting, and can be finished in the time to spare.
  stuck: List<Garment>,         // These need a fitting, and their wearers aren't coming.
}

// `visitors` has the ids of those who are coming, and `minutes` is the sewing time before then.
pub fn plan(garments: [Garment], visitors: [Text], minutes: Size) -> Plan {
  // The suggested work never takes longer than she has.
  claim total_work(result.to_fit) + total_work(result.to_finish) <= minutes

  // Every garment that needs a fitting is accounted for, by whether its wearer is coming.
  claim is_permutation(
    result.to_fit + result.out_of_reach,
    garments.filter(garment => needs_fitting(garment) and visitors.has(garment.wearer_id)),
  )
  claim result.stuck
    == garments.filter(garment => needs_fitting(garment) and not visitors.has(garment.wearer_id))

  // The shortest go first.
  claim every i in 1..result.to_fit.size { work(result.to_fit[i - 1]) <= work(result.to_fit[i]) }
  claim every chosen in result.to_fit {
    every left_out in result.out_of_reach { work(chosen) <= work(left_out) }
  }

  // Nobody goes home without a fitting that there was still time for.
  claim every left_out in result.out_of_reach {
    total_work(result.to_fit) + work(left_out) > minutes
  }

  // The spare time only goes to garments that it will finish.
  claim every extra in result.to_finish { not needs_fitting(extra) }

  wanted = garments.filter(garment => needs_fitting(garment) and visitors.has(garment.wearer_id))
  fittings = shortest_first(wanted, minutes)
  unfinished = garments.filter(garment => not needs_fitting(garment) and work(garment) > 0)
  Plan {
    to_fit: fittings.chosen,
    out_of_reach: fittings.left_out,
    to_finish: shortest_first(unfinished, fittings.spare).chosen,
    stuck: garments.filter(
      garment => needs_fitting(garment) and not visitors.has(garment.wearer_id)
    ),
  }
}

data Choice { chosen: List<Garment>, left_out: List<Garment>, spare: Int }

// Takes garments until the next one won't fit in the time. Ties keep their order.
fn shortest_first(garments: [Garment], minutes: Int) -> Choice {
  require minutes >= 0
  claim is_permutation(result.chosen + result.left_out, garments)
  claim every chosen in result.chosen { garments.has(chosen) }
  claim result.spare >= 0 and total_work(result.chosen) + result.spare == minutes
  claim every i in 1..result.chosen.size { work(result.chosen[i - 1]) <= work(result.chosen[i]) }
  claim every chosen in result.chosen {
    every other in result.left_out { work(chosen) <= work(other) }
  }

  claim every other in result.left_out { work(other) > result.spare }

  queue = garments.sorted_by(work)
  var count = 0, spare = minutes
  while count < queue.size and work(queue[count]) <= spare {
    invariant 0 <= count <= queue.size
    invariant spare >= 0 and total_work(queue[..count]) + spare == minutes

    spare -= work(queue[count])
    count += 1
  }

  Choice { chosen: queue[..count], left_out: queue[count..], spare }
}

fn needs_fitting(garment: Garment) -> Bool { next_fitting(garment.steps) is not none }
fn work(garment: Garment) -> Int { open_minutes(garment.steps) }
spec fn total_work(garments: [Garment]) -> Int { garments.sum(work) }
