import ./samples { january, job, plan_of }

// Dates the next job of each of these rooms in turn, and returns the days of January that it got.
fn dated(plan: Plan, rooms: [Size]) -> List<(Int, Int)> {
  var diary = Diary.new(plan), spans = List<Span>()
  for room in rooms { spans.push(diary.date_next(plan, room, january(1))) }
  spans.map(span => (span.first - january(0), span.last - january(0)))
}

test "work stops for the weekend" {
  expect dated(plan_of([[job("tiler", 6), job("painter", 4), job("joiner")]]), [0, 0, 0])
    == [(11, 18), (19, 22), (25, 25)]
}

test "drying goes on over the weekend" {
  // The plasterer finishes on a Friday.
  (drying, next) = each((0, 18), (1, 18), (2, 18), (3, 19), (7, 25))
  expect dated(plan_of([[job("plasterer", 5, drying), job("painter")]]), [0, 0])
    == [(11, 15), (next, next)]
}

test "a trade does one job at a time, while other trades work beside it" {
  plan = plan_of([[job("tiler", 2, 5)], [job("tiler")], [job("painter")]])
  expect dated(plan, [0, 1, 2]) == [(11, 12), (13, 13), (11, 11)]
}

test "work or drying that outlasts the calendar is refused" {
  expect dated(plan_of([[job("tiler", days.last_day)]]), [0]) fails PastCalendar {}
  expect dated(plan_of([[job("tiler", 1, days.last_day)]]), [0]) fails PastCalendar {}
}
