// visits FILE [--print] [--trade NAME]
import cli
import io
import screen_io { ScreenIo }
import terminal
import time
import unix
import extra/term_ui as ui
import ./app { App }
import ./booking_lists
import ./days
import ./plans { Plan }
import ./refusals
import ./schedules { Schedule }
import ./storage { PlanFile }
import ./styles
import ./view

// Plans a renovation's trade visits. The plan is kept in FILE, which is made if it's missing.
data Options {
  file: cli.File,
  print: Bool,   // print every trade's booking list, and exit
  trade: Text?,  // print just this trade's booking list, and exit
}

Options is cli.Cli { file as "FILE", trade as "--trade NAME" }

// How long the program has to finish after a signal such as SIGTERM.
const time_to_stop = 5s

const check_interval = 1s
const retry_interval = 200ms

data Failure { message: Text }

type State { app: App, file: PlanFile }

// A change is saved before the screen shows it, since the next key may keep the program busy until
// a signal has ended it. The file is then checked every so often, since nobody can be told of its
// loss once the terminal has been closed. After a failure the owner can go on working.
fn autosave(edit file: PlanFile, plan: Plan) {
  is_due = file.is_behind(plan) or match file.status {
    :untouched => false
    :saved => ui.every("save", check_interval)
    :unsaved(_) => ui.every("save", retry_interval)
  }

  if is_due { file.keep(plan) }
  if file.status is :unsaved(problem) { ui.text("Not saved: {problem}", style: styles.bad) }
}

fn dated(plan: Plan) -> Schedule {
  Schedule.of(plan) catch refusal {
    explanation = refusals.explain(plan, refusal)
    lines = ["the plan in that file can't be carried out", explanation.title] + explanation.lines
    fail Failure { message: lines.join("\n") }
  }
}

fn booking_list(schedule: Schedule, only_trade: Text?) -> Text {
  trade = plans.trade_name(only_trade else return booking_lists.for_all(schedule))
  trades = schedule.plan.trades()
  if not trades.has(trade) {
    fail Failure { message: "no job is for {trade}. The plan's trades are: {trades.join(", ")}" }
  }

  booking_lists.for_trade(schedule, trade)
}

fn print(text: Str) { Console.print(text.trim_suffix("\n")) }

// A new plan starts next Monday.
fn new_plan() -> Plan {
  today = time.date(Clock.now()).day_number()
  Plan { start: time.Date.from_day_number(days.monday_of(today) + 7) }
}

// Takes over the terminal, runs the view until it ends, and then puts the terminal back.
fn run_on_screen(edit state: State) -> (ui.Ending, unix.SignalKind?) {
  options = ui.Options { uses_mouse: false, uses_alt: false }
  terminal.full_screen(time_to_stop, screen => with ScreenIo = screen.io() {
    ui.run(edit state, options, (edit draft, edit provider) => with ui.View = edit provider {
      view.show(edit draft.app)
      autosave(edit draft.file, draft.app.schedule.plan)
    })
  }) catch e {
    fail Failure { message: "can't use the terminal: {e}" }
  }
}

fn run(options: Options) -> u8 {
  file = PlanFile.open(options.file.path(), if_missing: new_plan()) catch e {
    fail Failure { message: "can't read the plan: {e}" }
  }

  if options.print or options.trade is not none {
    if file.is_new() { fail Failure { message: "there's no such plan to print" } }
    print(booking_list(dated(file.plan), options.trade))
    return 0
  }

  var state = State { app: App.new(dated(file.plan)), file }
  (ending, received) = run_on_screen(edit state)
  state.file.keep(state.app.schedule.plan)
  if state.file.status is :unsaved(problem) {
    print(storage.encode(state.app.schedule.plan))
    fail Failure { message: "can't save the plan, so it's printed above: {problem}" }
  }

  // The owner would ring the trades with these dates, so they mustn't be out of date.
  if state.app.wants_print {
    state.file.check_not_replaced() catch e {
      fail Failure { message: "the booking lists aren't printed: {e}" }
    }

    print(booking_lists.for_all(state.app.schedule))
  }

  // If a signal stopped the program, it exits by that signal once main has returned.
  if received is some(signal) { Signals.exit_with_signal(signal) }
  match ending {
    :quit => 0
    :interrupted => 130  // as a shell reports Ctrl-C
  }
}

fn main() -> u8 {
  options = cli.read<Options>("visits") catch e { return cli.report(e) }
  run(options) catch failure {
    io.print_error("visits: {failure.message}")
    1
  }
}
