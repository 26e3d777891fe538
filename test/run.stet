// Types into the built program, PROGRAM, on a terminal of its own, and checks what it draws.
// The plan has 240 jobs in 40 rooms, which is far more than a house has.
import exec
import io
import net
import settings
import tasks
import extra/tui

// Plays the program's output on `screen`, which is a terminal emulator, until that shows `text`.
fn wait_for(terminal: net.Conn, edit screen: tui.Pane, text: Str) {
  while not screen.frame(0).text().contains(text) {
    output = tasks.limit_waits(60s, () => terminal.next()) catch _ { none }
    _ = screen.push(output else panic("it didn't show {text}, but {screen.frame(0).text()}"))
  }
}

const lane = """
  \{"name": "Strip out", "trade": "plumber", "sink": "removes"},
  \{"name": "Rewire", "trade": "electrician", "work_days": 2},
  \{"name": "Skim", "trade": "plasterer", "drying_days": 4},
  \{"name": "Tile", "trade": "tiler", "work_days": 3, "drying_days": 1},
  \{"name": "Refit", "trade": "plumber", "sink": "fits"},
  \{"name": "Paint", "trade": "painter"}
  """

fn large_plan() -> Text {
  room = `{"name": "Room", "has_sink": true, "jobs": [` + lane + "]}"
  `{"start": "2027-01-11", "rooms": [` + List.filled(40, room).join(",") + "]}"
}

fn main() {
  io.save("plan.json", large_plan())
  program = settings.program("PROGRAM") else panic("PROGRAM isn't set")
  options = exec.Start {
    input: :terminal,
    output: :terminal,
    rows: 24,
    columns: 80,
    input_permit: exec.any_input(),
  }

  :started(child) = exec.start("{program} plan.json", options) else panic("it didn't start")
  terminal = Exec.stream(child, :input) else panic("it has no terminal")
  var screen = tui.Pane.new(80, 24, 0)
  wait_for(terminal, edit screen, "240 visits")
  for (key, expected) in [
    ("2", "Mon 18 Jan 2027"),
    ("3", "enter tie"),
    ("4", "ELECTRICIAN: 40 visits, 80 days of work"),
    ("c", "Combined 240 visits into"),
    ("3", "no such tie left"),
    ("1", "There's a working sink every day."),
    ("L", "Moved Room right: "),
    ("\x1b[1;2D", "Moved Room left: "),  // Shift and the left arrow
    ("b\r", "1 booked"),
    ("d\x152028-01-03\r", "This change would break 1 booking"),
    ("\r", "Released 1 booking."),
    ("u", "Undone."),
  ] {
    terminal.add(key.bytes)
    wait_for(terminal, edit screen, expected)
  }

  terminal.add("q".bytes)

  // Read to the end, since it can't end while the terminal's buffer is full.
  while tasks.limit_waits(60s, () => terminal.next()) is not none {}
  if not exec.wait_for_end(child) is :exited(0) { panic("it didn't end cleanly") }
  if not io.read_text("plan.json").contains(`"tie":`) { panic("the ties weren't saved") }
  if not io.read_text("plan.json").contains(`"booked":`) { panic("the booking wasn't saved") }
}
