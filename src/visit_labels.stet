// How visits are counted and numbered, on the screens and in print.
import ./schedules { Schedule }

pub fn count_text(count: Int) -> Text { count.with_noun("visit", "visits") }

// A visit's number as cards and the calendar show it, with a star if it's booked.
pub fn number_text(schedule: Schedule, index: Size) -> Text {
  "{index + 1}{if schedule.is_visit_booked(schedule.visits[index]) { "*" } else { "" }}"
}
