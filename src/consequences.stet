// Says what a change does to the family, to the finish and to the bookings.
import ./changes { Outcome }
import ./days
import ./outages { Hardship }
import ./schedules { Schedule }

// As in "2 more days without a sink, finishes 1 day later". The other arguments describe the same
// jobs as `before`, tied, booked or ordered differently.
pub fn describe(before: Schedule, hardship: Hardship, last_day: Int) -> Text {
  earlier = Hardship.of(before)
  var parts = List<Text>()
  for (facility, added) in [
    ("sink", hardship.sink - earlier.sink),
    ("shower", hardship.shower - earlier.shower),
  ] {
    if added == 0 { continue }
    word = if added > 0 { "more" } else { "fewer" }
    parts.push("{added.abs().with_noun("{word} day", "{word} days")} without a {facility}")
  }

  delay = last_day - (before.last_day() else panic("only a plan with jobs has a cost"))
  parts.push(match delay.sign() {
    0 => "finishes the same day"
    1 => "finishes {days.count_text(delay)} later"
    else => "finishes {days.count_text(-delay)} sooner"
  })

  parts.join(", ")
}

pub fn compare(before: Schedule, after: Schedule) -> Text {
  describe(
    before,
    Hardship.of(after),
    after.last_day() else panic("only a plan with jobs has a cost"),
  )
}

// As in "Tied: finishes 1 day later." A plan with no jobs has no cost to tell.
pub fn cost_notice(action: Str, before: Schedule, after: Schedule) -> Text {
  if after.visits.is_empty() { "{action}." } else { "{action}: {compare(before, after)}." }
}

// A heading for each booking that would be broken, and a line for each of its jobs.
pub fn broken_lines(before: Schedule, outcome: Outcome) -> List<Text> {
  var lines = List<Text>()
  for visit in outcome.broken {
    rooms = Set.of(visit.places.map(place => place.room)).map(room => before.plan.rooms[room].name)
    lines.push("{visit.trade} in {rooms.join(", ")}: booked for {visit.span.long_text()}")
    for place in visit.places {
      fate = outcome.shift.new_place(place).map(now => outcome.schedule.span(now).long_text())
      lines.push("  {before.plan.describe(place)} would be {fate else "gone"}")
    }
  }

  lines
}
