// The booking lists, as they'll be printed.
import extra/term_ui as ui
import extra/tui { Style }
import ./booking_lists
import ./schedules { Schedule }

pub fn show(schedule: Schedule) {
  text = booking_lists.for_all(schedule)
  lines = text.lines()
  ui.panel("Booking lists", height: :fill, () => {
    ui.scroll_list("bookings", lines.size, index => {
      is_heading = not lines[index].starts_with(" ")
      ui.text(lines[index], style: Style { bold: is_heading })
    })
  })
}
