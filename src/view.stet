// The whole screen: the tabs and a summary, the open tab, and the days without a sink or a shower.
import extra/term_ui as ui
import extra/tui { Run, Style }
import ./app { App, Tab }
import ./booking_lists_view
import ./calendar_view
import ./days
import ./dialogs
import ./lanes_view
import ./outages
import ./plans { Facility }
import ./schedules { Schedule }
import ./styles
import ./suggestions_view
import ./visit_labels

// How many rows at the foot of the screen each facility may take from the open tab.
const max_outage_rows = 2

// This runs again after every key or timer, so the state only changes inside a handler.
pub fn show(edit app: App) {
  ui.intercept_keys(_ => {
    app.notice.clear()
    false
  })

  header(edit app)
  match app.tab {
    :lanes => lanes_view.show(edit app)
    :calendar => calendar_view.show(edit app)
    :suggestions => suggestions_view.show(edit app)
    :bookings => booking_lists_view.show(app.schedule)
  }

  // Outside a component, these would be handed the widths of cards that have come or gone.
  for facility in Facility.all {
    ui.component(facility.name, () => outage_lines(app.schedule, facility))
  }

  if not app.notice.is_empty() { ui.text(app.notice, style: styles.strong) }

  if ui.is_pressed(:char('d')) { app.form = :start("{app.schedule.plan.start}") }
  if ui.is_pressed(:char('c'), help: "combine") { app.combine() }
  if ui.is_pressed(:char('u'), help: "undo") { app.undo() }
  if app.tab is :bookings and ui.is_pressed(:char('p'), help: "print and quit") {
    app.wants_print = true
    ui.quit()
  }

  if ui.is_pressed(:char('?'), help: "keys") { app.shows_help = true }
  if ui.is_pressed(:char('q'), help: "quit") { ui.quit() }
  ui.key_help()
  dialogs.show(edit app)
}

fn header(edit app: App) {
  ui.row(gap: 1, () => {
    for index, tab in Tab.all {
      is_open = tab == app.tab
      title = "{index + 1} {tab.title}"
      ui.label(if is_open { "[{title}]" } else { title }, style: Style {
        bold: is_open,
        dim: not is_open,
      })

      if ui.is_pressed(:char(Char(u8('1' + index)))) { app.open_tab(tab) }
    }

    ui.with_size(height: :fit, (columns, _) => {
      ui.label(summary(app.schedule, columns), style: styles.strong, align: :right)
    })
  })
}

fn summary(schedule: Schedule, columns: Size) -> Text {
  last = schedule.last_day() else return "Starts {days.long_text(schedule.plan.start.day_number())}"
  visits = visit_labels.count_text(schedule.visits.size)
  booked = schedule.visits.count(visit => schedule.is_visit_booked(visit))
  if booked == 0 { return "{visits} · done {days.short_text(last)}" }

  // On 80 columns there's no room for all of it.
  for done in [days.short_text(last), days.date_text(last)] {
    line = "{visits}, {booked} booked · done {done}"
    if line.char_count() <= columns { return line }
  }

  "{booked}/{schedule.visits.size} booked · done {days.date_text(last)}"
}

fn outage_lines(schedule: Schedule, facility: Facility) {
  stretches = outages.gaps(schedule, facility).map(gap => outages.gap_text(gap))
  if stretches.is_empty() {
    return ui.label("There's a working {facility.name} every day.", style: styles.good)
  }

  title = "No {facility.name}: "
  ui.row(() => {
    ui.label(title, style: styles.bad, width: :fixed(title.size))
    ui.with_size(height: :fit, (columns, _) => {
      for row in outage_rows(stretches, columns) { ui.label(row) }
    })
  })
}

// Stretches that there's no room for are counted, so that none goes unmentioned.
fn outage_rows(stretches: [Text], columns: Size) -> List<Text> {
  whole = packed(stretches, columns)
  if whole.size <= max_outage_rows { return whole }

  var shown = 0
  while packed(abridged(stretches, shown + 1), columns).size <= max_outage_rows { shown += 1 }
  packed(abridged(stretches, shown), columns)
}

fn abridged(stretches: [Text], shown: Size) -> List<Text> {
  stretches[..shown] + ["and {stretches.size - shown} more in the calendar"]
}

// Puts as many whole items on each row as fit.
fn packed(items: [Text], columns: Size) -> List<Text> {
  var rows = List<Text>()
  for item in items {
    if rows.last() is some(row) and "{row}, {item}".char_count() <= columns {
      rows[rows.size - 1] += ", {item}"
    } else {
      rows.push(item)
    }
  }

  rows
}
