// The boxes that open over the screen, and take every key while they're open.
import extra/term_ui as ui
import ./app { App, Form }
import ./consequences
import ./forms { JobForm, RoomForm }
import ./plans { Effect }
import ./previews
import ./refusals
import ./styles

pub fn show(edit app: App) {
  form_dialog(edit app)
  refusal_dialog(edit app)
  waiting_dialog(edit app)
  if app.shows_help { help_dialog(edit app) }
}

table title_of(form: Form) -> Str {
  :new_job(_)  => "New job"
  :job(_)      => "Edit job"
  :new_room(_) => "New room"
  :room(_)     => "Edit room"
  :start(_)    => "Start of the work"
  :booking(_)  => "Book this visit"
}

fn form_dialog(edit app: App) {
  title = Text(title_of(app.form else return))
  ui.dialog("form", title, width: :fixed(62), () => {
    edit form = app.form else return
    is_entered = match edit form {
      :new_job(typed) | :job(typed) => job_fields(edit typed, app.schedule.plan.trades())
      :new_room(typed) | :room(typed) => room_fields(edit typed)
      :start(typed) | :booking(typed) => input_row("date", "First day", edit typed, "YYYY-MM-DD")
    }

    if app.form is some(:booking(typed)) { booking_details(app, typed) }
    ui.label(app.mistake?.message else "", style: styles.bad)
    ui.label("Tab next field   Enter save   Esc cancel", style: styles.muted)
    if is_entered or ui.is_pressed(:enter) {
      app.submit_form()
      if app.mistake is some(mistake) { ui.focus(mistake.field) }
    }

    if ui.is_pressed(:escape) { app.close_form() }
  })
}

fn booking_details(app: App, typed: Str) {
  visit = app.schedule.visits[app.schedule.visit_index(app.cursor)]
  ui.label(refusals.visit_text(app.schedule.plan, visit.places), style: styles.muted)
  ui.text(previews.of_booking(app.schedule, app.cursor, typed))
}

fn field_label(name: Str, title: Str) {
  marker = if ui.has_focus(name) { "▶" } else { " " }
  ui.label("{marker} {title}", width: :fixed(16))
}

// This and the other fields return true at Enter.
fn input_row(name: Str, title: Str, edit value: Text, placeholder: Str) -> Bool {
  var is_entered = false
  ui.row(() => {
    field_label(name, title)
    is_entered = ui.text_input(name, edit value, placeholder: placeholder)
  })

  is_entered
}

fn effect_row(name: Str, title: Str, edit chosen: Size) {
  ui.row(() => {
    field_label(name, title)
    ui.tabs(name, Effect.all.map(effect => effect.name), edit chosen)
  })
}

// The trades that are already in the plan are shown as a hint, so that they're spelled alike.
fn job_fields(edit form: JobForm, trades: [Text]) -> Bool {
  trade_hint = if trades.is_empty() { "such as plumber" } else { trades.join(", ") }
  entered = [
    input_row("name", "Job", edit form.name, "such as Fit sink"),
    input_row("trade", "Trade", edit form.trade, trade_hint),
    input_row("work", "Working days", edit form.work_days, "1"),
    input_row("drying", "Drying days", edit form.drying_days, "0"),
  ]
  effect_row("sink", "Sink ←→", edit form.sink)
  effect_row("shower", "Shower ←→", edit form.shower)
  entered.has(true)
}

fn room_fields(edit form: RoomForm) -> Bool {
  is_entered = input_row("name", "Room", edit form.name, "such as Kitchen")
  ui.label("")
  ui.label("Before the work starts (Space ticks a box):")
  ui.checkbox("sink", "it has a working sink", edit form.has_sink)
  ui.checkbox("shower", "it has a working shower", edit form.has_shower)
  is_entered
}

fn refusal_dialog(edit app: App) {
  refusal = copy (app.refusal else return)
  ui.dialog("refusal", "Refused: {refusal.title}", width: :percent(94), () => {
    ui.scroll("reason", height: :fit, () => {
      for line in refusal.lines { ui.text(line) }
    })

    ui.label("")
    ui.label("Nothing has changed. Press Enter to go back.", style: styles.muted)
    if ui.is_pressed(:enter) or ui.is_pressed(:escape) { app.dismiss_refusal() }
  })
}

fn waiting_dialog(edit app: App) {
  outcome = (app.waiting else return).outcome
  bookings = outcome.broken.size.with_noun("booking", "bookings")
  ui.dialog("waiting", "This change would break {bookings}", width: :percent(94), () => {
    ui.scroll("broken", height: :fit, () => {
      for line in consequences.broken_lines(app.schedule, outcome) { ui.text(line) }
    })

    ui.label("")
    ui.label("Enter makes it and releases {bookings}. Esc changes nothing.", style: styles.muted)
    if ui.is_pressed(:enter) { app.agree() }
    if ui.is_pressed(:escape) { app.drop_waiting() }
  })
}

const help = """
  1 2 3 4   lanes, calendar, suggestions, bookings
  c         combine into as few visits as it can
  d         change the start date
  u         undo
  p         in the bookings, print them and quit
  q         quit (every change is saved)

  In the lanes, move with the arrows or h j k l.
  r  R  X   add, edit, remove a room
  H  L      move the room left, right
  a  e  x   add, edit, remove a job
  K  J      move the job up, down its lane
  t  T      tie the job to another, untie it
  b  B      book the job's visit for a date, release it

  #4 is a job with visit 4 to itself, and =4 shares it.
  A star, as in #4*, means that the visit is booked.
  -sink removes the sink, +sink fits one, ±sink swaps it.
  """

fn help_dialog(edit app: App) {
  ui.dialog("help", "Keys (Esc closes this)", width: :fixed(62), () => {
    ui.text(help)
    if ui.is_pressed(:escape) or ui.is_pressed(:enter) or ui.is_pressed(:char('?')) {
      app.shows_help = false
    }
  })
}
