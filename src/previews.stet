// Says what would come of a tie or a booking, while the owner is still choosing it.
import ./changes { Change, Outcome }
import ./consequences
import ./edits
import ./forms { Mistake }
import ./plans { Place }
import ./refusals
import ./schedules { Schedule }

// `pair` is none until the cursor is on a job in another visit.
pub fn of_tie(before: Schedule, pair: (Place, Place)?) -> Text {
  (one, other) = pair else return "Move to a job in another visit."
  of_change(before, edits.tie(before.plan, one, other), "Saves a visit,")
}

// There's nothing to say until what's been typed is a date.
pub fn of_booking(before: Schedule, place: Place, typed: Str) -> Text {
  date = forms.parse_date(typed) catch Mistake(_) { return "" }
  of_change(before, edits.book(before, place, date), "If booked:")
}

fn of_change(before: Schedule, change: Change, opening: Str) -> Text {
  outcome = Outcome.of(before, change) catch refusal {
    return "{refusals.explain(change.plan, refusal).title}."
  }

  cost = "{opening} {consequences.compare(before, outcome.schedule)}."
  if outcome.broken.is_empty() { return cost }
  "{cost} Breaks {outcome.broken.size.with_noun("booking", "bookings")}."
}
