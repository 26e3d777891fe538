// The list of ties that the program suggests, the best first.
import extra/term_ui as ui
import extra/tui { Run }
import ./app { App }
import ./consequences
import ./plans { Place }
import ./schedules { Schedule }
import ./styles
import ./suggestions { Suggestion }

pub fn show(edit app: App) {
  title = "Each saves a visit, and adds no day without a sink or a shower"
  ui.panel(title, height: :fill, () => {
    if app.suggestions.is_empty() { return ui.text("There's no such tie left to make.") }
    trades = app.schedule.plan.trades()
    app.selected_suggestion = ui.list(
      "ties",
      app.suggestions.size,
      app.selected_suggestion,
      index => { entry(app.schedule, trades, app.suggestions[index]) },
    )
    if ui.is_pressed(:enter, help: "tie") { app.accept_suggestion() }
  })
}

fn entry(schedule: Schedule, trades: [Text], tie: Suggestion) {
  trade = schedule.plan.job(tie.one).trade
  heading: List<Run> = [
    Run { text: trade, style: styles.for_trade(trades, trade) },
    Run { text: ": {consequences.describe(schedule, tie.hardship, tie.last_day)}" },
  ]
  ui.styled_text(heading)
  for place in [tie.one, tie.other] { ui.label("  {visit_text(schedule, place)}") }
}

fn visit_text(schedule: Schedule, place: Place) -> Text {
  index = schedule.visit_index(place)
  jobs = schedule.visits[index].places.map(member => schedule.plan.describe(member))
  "#{index + 1} {jobs.join(", ")}"
}
