// Says whether more sewing can be booked, without choosing the days that any of it is done on.
//
// Some arrangement meets a set of bookings just if no span of days has more work inside it than
// time. So the room that's left from one day to another is the least spare time of any span that
// includes them both.

// Days count from 0, which is today. `spans[first][last]` is the room in minutes, where first ≤
// last.
pub type Room { spans: List<List<Int>> }

// `time` has each day's minutes.
pub fn Room.new(time: [Int]) -> Room {
  spans = List.filled_by(time.size, first => {
    var row = List.filled(time.size, 0), total = 0
    for last in first..time.size {
      total += time[last]
      row[last] = total
    }

    row
  })

  Room { spans }
}

// Says whether the work could be booked within those days, both included.
pub fn Room.allows(self, first: Int, last: Int, work: Int) -> Bool {
  first <= last and work <= @spans[first][last]
}

pub fn Room.book(edit self, first: Int, last: Int, work: Int) {
  require @allows(first, last, work)

  // A span that includes these days loses the work. Any other has no more room than the shortest
  // one that includes it and them, and this order comes to that one first.
  for from in 0..@spans.size {
    for to in reverse from..@spans.size {
      @spans[from][to] = if from <= first and last <= to {
        @spans[from][to] - work
      } else {
        min(@spans[from][to], @spans[min(from, first)][max(to, last)])
      }
    }
  }
}
