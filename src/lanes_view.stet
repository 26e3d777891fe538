// The board: a lane for each room, with a card for each job.
import unicode
import extra/term_ui as ui
import extra/tui { Run, Style }
import ./app { App }
import ./days
import ./forms { RoomForm }
import ./plans { Facility, Job, Place, Room }
import ./previews
import ./styles
import ./visit_labels

const min_lane_width = 26
const card_height = 3
const border_rows = 2

pub fn show(edit app: App) {
  if app.schedule.plan.rooms.is_empty() {
    ui.column(height: :fill, padding: (2, 1), () => ui.text(welcome))
  } else {
    ui.with_size((columns, rows) => board(app, columns, rows))
  }

  if ui.is_pressed(:left) or ui.is_pressed(:char('h')) { app.move_cursor(-1, 0) }
  if ui.is_pressed(:right) or ui.is_pressed(:char('l')) { app.move_cursor(1, 0) }
  if ui.is_pressed(:up) or ui.is_pressed(:char('k')) { app.move_cursor(0, -1) }
  if ui.is_pressed(:down) or ui.is_pressed(:char('j')) { app.move_cursor(0, 1) }
  if app.tying is some(first) { tie_prompt(edit app, first) } else { editing_keys(edit app) }
}

fn tie_prompt(edit app: App, first: Place) {
  ui.label("Tie {app.schedule.plan.describe(first)} to which job?", style: styles.strong)
  ui.text(previews.of_tie(app.schedule, app.chosen_pair()))
  if ui.is_pressed(:enter, help: "tie") or ui.is_pressed(:char('t')) { app.finish_tie() }
  if ui.is_pressed(:escape, help: "cancel") { app.cancel_tie() }
}

fn editing_keys(edit app: App) {
  if ui.is_pressed(:char('r'), help: "room") { app.form = :new_room(RoomForm {}) }
  if ui.is_pressed(:char('R')) { app.begin_editing_room() }
  if ui.is_pressed(:char('X')) { app.remove_room() }
  if ui.is_pressed(:char('H')) or ui.is_pressed(:left, mods: :shift) { app.move_room(-1) }
  if ui.is_pressed(:char('L')) or ui.is_pressed(:right, mods: :shift) { app.move_room(1) }
  if ui.is_pressed(:char('a'), help: "add job") { app.begin_new_job() }
  if ui.is_pressed(:char('e'), help: "edit") or ui.is_pressed(:enter) { app.begin_editing_job() }
  if ui.is_pressed(:char('x')) or ui.is_pressed(:delete) { app.remove_job() }
  if ui.is_pressed(:char('K')) or ui.is_pressed(:up, mods: :shift) { app.move_job(-1) }
  if ui.is_pressed(:char('J')) or ui.is_pressed(:down, mods: :shift) { app.move_job(1) }
  if ui.is_pressed(:char('t'), help: "tie") { app.begin_tie() }
  if ui.is_pressed(:char('T')) { app.untie() }
  if ui.is_pressed(:char('b'), help: "book") { app.begin_booking() }
  if ui.is_pressed(:char('B')) { app.release() }
}

const welcome = """
  There are no rooms yet. Press r to add one, and then a to add its jobs.

  Add every room that has a sink or a shower, even if it needs no work.
  """

// Returns the range of items to show, which keeps the selected one as near the middle as it can.
fn window(count: Size, space: Int, selected: Size) -> (Size, Size) {
  shown = min(count, max(space, 1))
  first = (selected - shown / 2).clamp(0, count - shown)
  (first, first + shown)
}

fn board(app: App, columns: Size, rows: Size) {
  count = app.schedule.plan.rooms.size
  (first, end) = window(count, columns / min_lane_width, app.cursor.room)
  is_partial = end - first < count
  trades = app.schedule.plan.trades()
  ui.row(height: :fill, () => {
    for room in first..end {
      title = title_of(app.schedule.plan.rooms[room])
      border = if room == app.cursor.room { ui.theme().focus } else { styles.muted }
      ui.panel(title, width: :fill, height: :fill, border_style: border, () => {
        lane(app, trades, room, rows - border_rows - if is_partial { 1 } else { 0 })
      })
    }
  })

  if is_partial {
    ui.row(style: styles.muted, () => {
      if first > 0 { ui.label("◀ {first.with_noun("more room", "more rooms")}") }
      ui.spacer()
      if end < count {
        ui.label("{(count - end).with_noun("more room", "more rooms")} ▶")
      }
    })
  }
}

fn title_of(room: Room) -> Text {
  facilities = Facility.all.filter(facility => room.starts_with(facility))
  if facilities.is_empty() { return room.name }
  "{room.name} · {facilities.map(facility => facility.name).join("+")}"
}

fn lane(app: App, trades: [Text], room: Size, rows: Int) {
  count = app.schedule.plan.rooms[room].jobs.size
  if count == 0 {
    return ui.label("No jobs", style: Style { dim: true, reverse: room == app.cursor.room })
  }

  // A lane that doesn't fit gives up a row to say so.
  space = if count * card_height <= rows { count } else { (rows - 1) / card_height }
  (first, end) = window(count, space, min(app.cursor.step, count - 1))
  for step in first..end { card(app, trades, Place { room, step }) }
  if end - first < count {
    ui.spacer()
    ui.label("jobs {first + 1}–{end} of {count}", style: styles.muted, align: :right)
  }
}

fn card(app: App, trades: [Text], place: Place) {
  job = app.schedule.plan.job(place)
  visit = app.schedule.visit_index(place)
  trade_style = styles.for_trade(trades, job.trade)
  is_with_selected =
    app.selected_job() is some(selected) and app.schedule.visits[visit].places.has(selected)
  is_tied = app.schedule.visits[visit].places.size > 1

  ui.row(gap: 1, style: Style { reverse: place == app.cursor }, () => {
    marker = if app.tying == place { "▶ " } else { "" }
    ui.label("{marker}{job.name}", style: styles.strong, width: :fill)
    number = visit_labels.number_text(app.schedule, visit)
    ui.label("{if is_tied { "=" } else { "#" }}{number}", style: Style {
      ..trade_style,
      reverse: is_tied and is_with_selected,
    })
  })

  // In a narrow lane it's the trade that's cut short.
  ui.with_size(height: :fit, (columns, _) => {
    work = " {job.work_days}d{effects_text(job)}"
    trade = unicode.truncate(" {job.trade}", columns - unicode.display_width(work))
    ui.styled_text([Run { text: trade, style: trade_style }, Run { text: work }], wraps: false)
  })

  ui.label(
    " {days.short_text(app.schedule.span(place).first)}{drying_text(job)}",
    style: styles.muted,
  )
}

fn drying_text(job: Job) -> Text {
  if job.drying_days == 0 { "" } else { ", dries {job.drying_days}d" }
}

table effect_mark(effect: plans.Effect) -> Str? {
  :leaves  => none
  :removes => "-"
  :fits    => "+"
  :swaps   => "±"
}

fn effects_text(job: Job) -> Text {
  Facility.all
    .filter_map(facility => some(" {try effect_mark(job.effect_on(facility))}{facility.name}"))
    .join("")
}
