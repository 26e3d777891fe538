// A chart with a column for each day, and a row for each facility, room and trade.
import time
import extra/term_ui as ui
import extra/tui { Run, Style }
import ./app { App }
import ./days { Day, Span }
import ./outages
import ./plans { Facility, Place }
import ./schedules { Schedule }
import ./styles
import ./visit_labels

const label_width = 14

// `fill` takes up the rest of the day's column.
data Cell { text: Text, style: Style, fill: u8 = ' ' }

// There's room for a day of the month or the highest visit number, and a space or a star.
fn cell_width(schedule: Schedule) -> Size { max(2, "{schedule.visits.size}".size) + 1 }

pub fn show(edit app: App) {
  ui.with_size((columns, _) => {
    weeks = max(1, (columns - label_width) / (7 * cell_width(app.schedule)))
    monday = days.monday_of(app.schedule.plan.start.day_number()) + 7 * app.first_week
    chart(
      app.schedule,
      List.filled_by(7 * weeks, offset => monday + offset).filter_map(day => Day.of(day)),
    )
  })

  if ui.is_pressed(:left, help: "earlier") or ui.is_pressed(:char('h')) { app.scroll_weeks(-1) }
  if ui.is_pressed(:right, help: "later") or ui.is_pressed(:char('l')) { app.scroll_weeks(1) }
}

fn chart(schedule: Schedule, shown: [Day]) {
  width = cell_width(schedule)
  ui.row(() => {
    ui.label("", width: :fixed(label_width))
    for week in shown.chunks_by(day => days.monday_of(day)) {
      ui.label(days.long_text(week[0]), style: styles.strong, width: :fixed(week.size * width))
    }
  })

  chart_row("", styles.plain, width, shown.map(day => date_cell(day)))
  for facility in Facility.all {
    gaps = outages.gaps(schedule, facility)
    chart_row("No {facility.name}", styles.strong, width, shown.map(day => outage_cell(gaps, day)))
  }

  ui.separator()
  ui.scroll("rows", () => {
    work_rows(schedule, shown)
    ui.label("")
    ui.label(
      "A number is a visit, * is booked, ~ is drying and X is a day without.",
      style: styles.muted,
    )
    gap_lines(schedule)
  })
}

fn work_rows(schedule: Schedule, shown: [Day]) {
  trades = schedule.plan.trades()
  width = cell_width(schedule)
  for index, room in schedule.plan.rooms {
    cells = shown.map(day => room_cell(schedule, trades, index, day))
    chart_row(room.name, styles.plain, width, cells)
  }

  ui.label("")
  for trade in trades {
    cells = shown.map(day => trade_cell(schedule, trades, trade, day))
    chart_row(trade, styles.for_trade(trades, trade), width, cells)
  }
}

// The lines at the foot of the screen may not have room for them all.
fn gap_lines(schedule: Schedule) {
  for facility in Facility.all {
    gaps = outages.gaps(schedule, facility)
    if gaps.size < 2 { continue }
    for gap in gaps { ui.label("No {facility.name}: {outages.gap_text(gap)}") }
  }
}

fn chart_row(title: Str, style: Style, width: Size, cells: [Cell]) {
  runs = cells.map(cell => Run { text: cell.text.pad_end(width, cell.fill), style: cell.style })
  ui.row(gap: 1, () => {
    ui.label(title, style: style, width: :fixed(label_width - 1))
    ui.styled_text(runs, wraps: false)
  })
}

fn date_cell(day: Day) -> Cell {
  Cell { text: "{time.Date.from_day_number(day).day}", style: Style { dim: days.is_weekend(day) } }
}

fn idle_cell(day: Day) -> Cell {
  Cell { text: if days.is_weekend(day) { "" } else { "·" }, style: styles.muted }
}

fn outage_cell(gaps: [Span], day: Day) -> Cell {
  if gaps.any(gap => gap.has(day)) {
    Cell { text: "X", style: Style { ..styles.bad, reverse: true } }
  } else {
    idle_cell(day)
  }
}

fn visit_cell(schedule: Schedule, trades: [Text], index: Size) -> Cell {
  style = styles.for_trade(trades, schedule.visits[index].trade)
  Cell { text: visit_labels.number_text(schedule, index), style: Style { ..style, reverse: true } }
}

fn room_cell(schedule: Schedule, trades: [Text], room: Size, day: Day) -> Cell {
  for step, span in schedule.dates[room] {
    place = Place { room, step }
    if span.has(day) and not days.is_weekend(day) {
      return visit_cell(schedule, trades, schedule.visit_index(place))
    }

    if span.last < day <= schedule.finish_day(place) {
      style = styles.for_trade(trades, schedule.plan.job(place).trade)
      return Cell { text: "", style, fill: '~' }
    }
  }

  idle_cell(day)
}

fn trade_cell(schedule: Schedule, trades: [Text], trade: Str, day: Day) -> Cell {
  if days.is_weekend(day) { return idle_cell(day) }
  index = schedule.visits.find_where(visit => visit.trade == trade and visit.span.has(day))
    else return idle_cell(day)
  visit_cell(schedule, trades, index)
}
