// The list that each trade is sent.
import printf
import unicode
import ./days
import ./schedules { Schedule }
import ./visit_labels

// Visits have the same numbers here as on the screen.
pub fn for_trade(schedule: Schedule, trade: Str) -> Text {
  visits = schedule.visits.filter(visit => visit.trade == trade)
  work_days = visits.sum(visit => visit.places.sum(place => schedule.plan.job(place).work_days))
  heading = printf.replace_control_chars(unicode.upper(trade))
  totals = "{visit_labels.count_text(visits.size)}, {days.count_text(work_days)} of work"
  var text = "{heading}: {totals}\n"
  for index, visit in schedule.visits {
    if visit.trade != trade { continue }
    mark = if schedule.is_visit_booked(visit) { " (booked)" } else { "" }
    text += "  Visit {index + 1}: {visit.span.long_text()}{mark}\n"
    rows: List<List<Text>> = visit.places.map(place => [
      schedule.span(place).short_text(),
      printf.replace_control_chars(schedule.plan.describe(place)),
    ])
    for row in unicode.format_table(rows, [:left, :left]).lines() { text += "    {row}\n" }
  }

  text
}

pub fn for_all(schedule: Schedule) -> Text {
  if schedule.visits.is_empty() { return "There's nothing to book yet.\n" }
  schedule.plan.trades().map(trade => for_trade(schedule, trade)).join("\n")
}
