// The whole screen: the tabs and a summary, the open tab, and the days without a sink or a shower.
import extra/term_ui as ui
import extra/tui { Run, Style }
import ./app { App, Tab }
import ./bookings
import ./bookings_view
import ./calendar_view
import ./days
import ./dialogs
import ./lanes_view
import ./outages
import ./plans { Facility }
import ./schedules { Schedule }
import ./styles
import ./suggestions_view

// This runs again after every key or timer, so the state only changes inside a handler.
pub fn show(edit app: App) {
  ui.intercept_keys(_ => {
    app.notice.clear()
    false
  })

  header(edit app)
  match app.tab {
    :lanes => lanes_view.show(edit app)
    :calendar => calendar_view.show(edit app)
    :suggestions => suggestions_view.show(edit app)
    :bookings => bookings_view.show(app.schedule)
  }

  for facility in Facility.all { outage_line(app.schedule, facility) }
  if not app.notice.is_empty() { ui.text(app.notice, style: styles.strong) }

  if ui.is_pressed(:char('d')) { app.form = :start("{app.schedule.plan.start}") }
  if ui.is_pressed(:char('c'), help: "combine") { app.combine() }
  if ui.is_pressed(:char('u'), help: "undo") { app.undo() }
  if app.tab is :bookings and ui.is_pressed(:char('p'), help: "print and quit") {
    app.wants_print = true
    ui.quit()
  }

  if ui.is_pressed(:char('?'), help: "keys") { app.shows_help = true }
  if ui.is_pressed(:char('q'), help: "quit") { ui.quit() }
  ui.key_help()
  dialogs.show(edit app)
}

fn header(edit app: App) {
  ui.row(gap: 1, () => {
    for index, tab in Tab.all {
      is_open = tab == app.tab
      title = "{index + 1} {tab.title}"
      ui.label(if is_open { "[{title}]" } else { title }, style: Style {
        bold: is_open,
        dim: not is_open,
      })

      if ui.is_pressed(:char(Char(u8('1' + index)))) { app.open_tab(tab) }
    }

    ui.label(summary(app.schedule), style: styles.strong, align: :right, width: :fill)
  })
}

fn summary(schedule: Schedule) -> Text {
  last = schedule.last_day() else return "Starts {days.long_text(schedule.plan.start.day_number())}"
  "{bookings.visit_count_text(schedule.visits.size)} · done {days.short_text(last)}"
}

fn outage_line(schedule: Schedule, facility: Facility) {
  gaps = outages.gaps(schedule, facility)
  runs: List<Run> = if gaps.is_empty() {
    [Run { text: "There's a working {facility.name} every day.", style: styles.good }]
  } else {
    [
      Run { text: "No {facility.name}: ", style: styles.bad },
      Run { text: gaps.map(gap => outages.gap_text(gap)).join(", ") },
    ]
  }

  ui.styled_text(runs, wraps: false)
}
