// The list that each trade is sent.
import printf
import unicode
import ./days
import ./schedules { Schedule }

// Visits have the same numbers here as on the screen.
pub fn for_trade(schedule: Schedule, trade: Str) -> Text {
  visits = schedule.visits.filter(visit => visit.trade == trade)
  work_days = visits.sum(visit => visit.places.sum(place => schedule.plan.job(place).work_days))
  heading = printf.replace_control_chars(unicode.upper(trade))
  var text = "{heading}: {visit_count_text(visits.size)}, {days.count_text(work_days)} of work\n"
  for index, visit in schedule.visits {
    if visit.trade != trade { continue }
    mark = if schedule.is_booked(visit.places[0]) { " (booked)" } else { "" }
    text += "  Visit {index + 1}: {visit.span.long_text()}{mark}\n"
    rows: List<List<Text>> = visit.places.map(place => [
      schedule.span(place).short_text(),
      printf.replace_control_chars(schedule.plan.describe(place)),
    ])
    for row in unicode.format_table(rows, [:left, :left]).lines() { text += "    {row}\n" }
  }

  text
}

pub fn for_all(schedule: Schedule) -> Text {
  if schedule.visits.is_empty() { return "There's nothing to book yet.\n" }
  schedule.plan.trades().map(trade => for_trade(schedule, trade)).join("\n")
}

pub fn visit_count_text(count: Int) -> Text { count.with_noun("visit", "visits") }

// A visit's number as cards and the calendar show it, with a star if it's booked.
pub fn number_text(schedule: Schedule, index: Size) -> Text {
  "{index + 1}{if schedule.is_booked(schedule.visits[index].places[0]) { "*" } else { "" }}"
}
