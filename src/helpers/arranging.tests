// A slow model of what can be booked. It shares no code with room.stet, which it checks.

// Sewing that has to be done from one day through another.
pub data Span { first: Int, last: Int, work: Int }

// Looks for an arrangement a minute at a time, and moves earlier minutes out of the way as needed.
pub fn can_arrange(time: [Int], spans: [Span]) -> Bool {
  var days = List.filled(time.size, List<Span>())
  for span in spans {
    for _ in 0..span.work {
      var tried = Set<Int>()
      if not place_minute(time, edit days, edit tried, span) { return false }
    }
  }

  true
}

fn place_minute(
  time: [Int],
  edit days: List<List<Span>>,
  edit tried: Set<Int>,
  span: Span,
) -> Bool {
  for day in span.first..span.last + 1 {
    if tried.has(day) { continue }
    tried.add(day)
    if days[day].size < time[day] {
      days[day].push(span)
      return true
    }

    for at in 0..days[day].size {
      if place_minute(time, edit days, edit tried, copy days[day][at]) {
        days[day][at] = span
        return true
      }
    }
  }

  false
}
