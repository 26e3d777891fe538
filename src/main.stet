// visits FILE [--print] [--trade NAME]
import cli
import io
import screen_io { ScreenIo }
import terminal
import time
import unix
import extra/term_ui as ui
import ./app { App }
import ./bookings
import ./days
import ./plans { Plan }
import ./refusals
import ./schedules { Schedule }
import ./storage { PlanFile }
import ./styles
import ./view

// Plans a renovation's trade visits. The plan is kept in FILE, which is made if it's missing.
data Options {
  file: cli.File,
  print: Bool,   // print every trade's booking list, and exit
  trade: Text?,  // print just this trade's booking list, and exit
}

Options is cli.Cli { file as "FILE", trade as "--trade NAME" }

// How long the program has to finish after a signal such as SIGTERM.
const time_to_stop = 5s

const check_interval = 1s
const retry_interval = 200ms

data Failure { message: Text }

type State {
  app: App,
  file: PlanFile,
  // The schedule as it was at the last try to save it, or at the opening of the file.
  last_tried: Frozen<Schedule>,
  // The owner has made a change since opening the file, even if it's been undone.
  has_changed: Bool = false,
  save_problem: Text? = none,
}

fn State.has_new_change(self) -> Bool { @app.schedule.plan != @last_tried.plan }

// Makes sure that the file holds the plan, once that's been changed. Even after a good save,
// something else may have replaced or removed it.
fn State.save(edit self, path: Path) {
  seems_saved = @save_problem is none and not @has_new_change()
  if @has_new_change() { @has_changed = true }
  if not @has_changed { return }

  @last_tried = @app.schedule
  if seems_saved and storage.compare(path, @app.schedule.plan) is :same_plan { return }
  @file.save(path, @app.schedule.plan)
  @save_problem = none
}

// A change is saved before the screen shows it, since the next key may keep the program busy until
// a signal has ended it. The file is then checked every so often, since nobody can be told of its
// loss once the terminal has been closed. After a failure the owner can go on working.
fn autosave(edit state: State, path: Path) {
  interval = if state.save_problem is none { check_interval } else { retry_interval }
  if state.has_new_change() or (state.has_changed and ui.every("save", interval)) {
    state.save(path) catch e { state.save_problem = "{e}" }
  }

  if state.save_problem is some(problem) { ui.text("Not saved: {problem}", style: styles.bad) }
}

fn dated(plan: Plan) -> Schedule {
  Schedule.of(plan) catch refusal {
    explanation = refusals.explain(plan, refusal)
    lines = ["the plan in that file can't be carried out", explanation.title] + explanation.lines
    fail Failure { message: lines.join("\n") }
  }
}

fn booking_list(schedule: Schedule, only_trade: Text?) -> Text {
  trade = plans.trade_name(only_trade else return bookings.for_all(schedule))
  trades = schedule.plan.trades()
  if not trades.has(trade) {
    fail Failure { message: "no job is for {trade}. The plan's trades are: {trades.join(", ")}" }
  }

  bookings.for_trade(schedule, trade)
}

fn print(text: Str) { Console.print(text.trim_suffix("\n")) }

// The owner would ring the trades with these dates, so they mustn't be out of date.
fn print_current_lists(path: Path, schedule: Schedule) {
  if storage.compare(path, schedule.plan) is :something_else { fail storage.ChangedElsewhere {} }
  print(bookings.for_all(schedule))
}

// A new plan starts next Monday.
fn new_plan() -> Plan {
  today = time.date(Clock.now()).day_number()
  Plan { start: time.Date.from_day_number(days.monday_of(today) + 7) }
}

// Takes over the terminal, runs the view until it ends, and then puts the terminal back.
fn run_on_screen(edit state: State, path: Path) -> (ui.Ending, unix.SignalKind?) {
  options = ui.Options { uses_mouse: false, uses_alt: false }
  terminal.full_screen(time_to_stop, screen => with ScreenIo = screen.io() {
    ui.run(edit state, options, (edit draft, edit provider) => with ui.View = edit provider {
      view.show(edit draft.app)
      autosave(edit draft, path)
    })
  }) catch e {
    fail Failure { message: "can't use the terminal: {e}" }
  }
}

fn run(options: Options) -> u8 {
  path = options.file.path()
  (file, found) = storage.open(path) catch e {
    fail Failure { message: "can't read the plan: {e}" }
  }

  if options.print or options.trade is not none {
    plan = found else fail Failure { message: "there's no such plan to print" }
    print(booking_list(dated(plan), options.trade))
    return 0
  }

  app = App.new(dated(found else new_plan()))
  var state = State { app, file, last_tried: app.schedule }
  (ending, received) = run_on_screen(edit state, path)
  state.save(path) catch e {
    print(storage.encode(state.app.schedule.plan))
    fail Failure { message: "can't save the plan, so it's printed above: {e}" }
  }

  if state.app.wants_print {
    print_current_lists(path, state.app.schedule) catch e {
      fail Failure { message: "the booking lists aren't printed: {e}" }
    }
  }

  // If a signal stopped the program, it exits by that signal once main has returned.
  if received is some(signal) { Signals.exit_with_signal(signal) }
  match ending {
    :quit => 0
    :interrupted => 130  // as a shell reports Ctrl-C
  }
}

fn main() -> u8 {
  options = cli.read<Options>("visits") catch e { return cli.report(e) }
  run(options) catch failure {
    io.print_error("visits: {failure.message}")
    1
  }
}
