// Ties that would save a call-out without costing the family a day of their sink or shower.
import ./days { Day }
import ./outages { Hardship }
import ./plans { Place }
import ./schedules { Schedule }

// A tie between the visits of these two jobs, and how the plan would stand after it.
pub data Suggestion { one: Place, other: Place, hardship: Hardship, last_day: Day }

// Returns the schedule with these two jobs of one trade tied, or none if that can't be carried out.
pub fn with_tie(schedule: Schedule, one: Place, other: Place) -> Schedule? {
  require schedule.plan.job(one).trade == schedule.plan.job(other).trade

  var plan = copy schedule.plan
  plan.tie(one, other)
  Schedule.of(plan) catch refusal {
    match refusal {
      :circle(_) | :past_calendar => none
      :mixed_trades(_) => panic("both jobs have the same trade")
    }
  }
}

// Returns every such tie. Those that leave the fewest days without come first, and then those that
// finish soonest.
pub fn suggest(schedule: Schedule) -> List<Suggestion> {
  limit = Hardship.of(schedule)
  var found = List<Suggestion>()
  for index, first in schedule.visits {
    for second in schedule.visits[index + 1..] {
      if first.trade != second.trade { continue }
      (one, other) = (first.places[0], second.places[0])
      tied = with_tie(schedule, one, other) else continue
      hardship = Hardship.of(tied)
      last_day = tied.last_day() else panic("it has these two jobs")
      if hardship.is_within(limit) { found.push(Suggestion { one, other, hardship, last_day }) }
    }
  }

  found.sorted_by(tie => (tie.hardship.total(), tie.last_day))
}
