// Chooses what to sew before a visit.
import ../share/steps { next_fitting, open_minutes }
import ./garments { Garment }

pub data Plan {
  to_fit: List<Garment>,        // These can reach a fitting in time. The shortest comes first.
  out_of_reach: List<Garment>,  // Their wearers are coming, but there isn't time.
  to_finish: List<Garment>,     // These need no fitting, and can be finished in the time to spare.
  stuck: List<Garment>,         // These need a fitting, and their wearers aren't coming.
}

// `visitors` has the ids of those who are coming, and `minutes` is the sewing time before then.
pub fn plan(garments: [Garment], visitors: [Text], minutes: Size) -> Plan {
  // The suggested work never takes longer than she has.
  claim total_work(result.to_fit) + total_work(result.to_finish) <= minutes

  // Every garment that needs a fitting is accounted for, by whether its wearer is coming.
  claim is_permutation(
    result.to_fit + result.out_of_reach,
    garments.filter(garment => needs_fitting(garment) and visitors.has(garment.wearer_id)),
  )
  claim result.stuck
    == garments.filter(garment => needs_fitting(garment) and not visitors.has(garment.wearer_id))

  // The shortest go first.
  claim every i in 1..result.to_fit.size { work(result.to_fit[i - 1]) <= work(result.to_fit[i]) }
  claim every chosen in result.to_fit {
    every left_out in result.out_of_reach { work(chosen) <= work(left_out) }
  }

  // Nobody goes home without a fitting that there was still time for.
  claim every left_out in result.out_of_reach {
    total_work(result.to_fit) + work(left_out) > minutes
  }

  // Equals keep their order.
  claim result.to_fit + result.out_of_reach == in_turn(
    garments.filter(garment => needs_fitting(garment) and visitors.has(garment.wearer_id))
  )

  // The spare time goes to the garments that only need sewing, each in its turn, and stops only
  // when no other would fit.
  spec finishable = in_turn(garments.filter(only_needs_sewing))
  claim result.to_finish.size <= finishable.size
    and result.to_finish == finishable[..result.to_finish.size]
  claim every i in result.to_finish.size..finishable.size {
    total_work(result.to_fit) + total_work(result.to_finish) + work(finishable[i]) > minutes
  }

  // She's never told to finish one that's finished, needs a fitting or isn't listed, or one twice.
  claim every extra in result.to_finish {
    any step in extra.steps { step.done is none }
  }

  claim every extra in result.to_finish {
    not needs_fitting(extra) and result.to_finish.count_of(extra) <= garments.count_of(extra)
  }

  wanted = garments.filter(garment => needs_fitting(garment) and visitors.has(garment.wearer_id))
  fittings = shortest_first(wanted, minutes)
  unfinished = garments.filter(only_needs_sewing)
  Plan {
    to_fit: fittings.chosen,
    out_of_reach: fittings.left_out,
    to_finish: shortest_first(unfinished, fittings.spare).chosen,
    stuck: garments.filter(
      garment => needs_fitting(garment) and not visitors.has(garment.wearer_id)
    ),
  }
}

data Choice { chosen: List<Garment>, left_out: List<Garment>, spare: Int }

// Takes garments until the next one won't fit in the time. Ties keep their order.
fn shortest_first(garments: [Garment], minutes: Int) -> Choice {
  require minutes >= 0
  claim is_permutation(result.chosen + result.left_out, garments)
  claim result.chosen + result.left_out == in_turn(garments)
  claim every chosen in result.chosen { garments.has(chosen) }
  claim result.spare >= 0 and total_work(result.chosen) + result.spare == minutes
  claim every i in 1..result.chosen.size { work(result.chosen[i - 1]) <= work(result.chosen[i]) }
  claim every chosen in result.chosen {
    every other in result.left_out { work(chosen) <= work(other) }
  }

  claim every other in result.left_out { work(other) > result.spare }

  queue = in_turn(garments)
  var count = 0, spare = minutes
  while count < queue.size and work(queue[count]) <= spare {
    invariant 0 <= count <= queue.size
    invariant spare >= 0 and total_work(queue[..count]) + spare == minutes

    spare -= work(queue[count])
    count += 1
  }

  Choice { chosen: queue[..count], left_out: queue[count..], spare }
}

// The shortest goes first. Of two with the same work, it's the one that's earlier on the list.
fn in_turn(garments: [Garment]) -> List<Garment> {
  claim is_permutation(result, garments)
  claim every later in 0..result.size {
    every earlier in 0..later { work(result[earlier]) <= work(result[later]) }
  }

  claim keeps_ties(result, garments, (a, b) => work(a) < work(b))

  garments.sorted_by(work)
}

fn only_needs_sewing(garment: Garment) -> Bool {
  claim result
    == ((any step in garment.steps { step.done is none })
      and (every step in garment.steps { step.done is not none or not step.is_fitting }))

  not needs_fitting(garment) and work(garment) > 0
}

// The claims above call these two as well, so each needs its own.
fn needs_fitting(garment: Garment) -> Bool {
  claim result == (any step in garment.steps { step.is_fitting and step.done is none })

  next_fitting(garment.steps) is not none
}

fn work(garment: Garment) -> Int {
  claim result == open_minutes(garment.steps)

  open_minutes(garment.steps)
}

pub spec fn total_work(garments: [Garment]) -> Int { garments.sum(work) }
