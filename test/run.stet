// Types into the built program, PROGRAM, on a terminal of its own, and checks what it draws.
// The plan has 240 jobs in 40 rooms, which is far more than a house has.
import exec
import io
import tasks
import extra/tui
import ./typing { wait_for }

const lane = """
  \{"name": "Strip out", "trade": "plumber", "sink": "removes"},
  \{"name": "Rewire", "trade": "electrician", "work_days": 2},
  \{"name": "Skim", "trade": "plasterer", "drying_days": 4},
  \{"name": "Tile", "trade": "tiler", "work_days": 3, "drying_days": 1},
  \{"name": "Refit", "trade": "plumber", "sink": "fits"},
  \{"name": "Paint", "trade": "painter"}
  """

fn large_plan() -> Text {
  room = `{"name": "Room", "has_sink": true, "jobs": [` + lane + "]}"
  `{"start": "2027-01-11", "rooms": [` + List.filled(40, room).join(",") + "]}"
}

fn main() {
  io.save("plan.json", large_plan())
  (child, terminal) = typing.start()
  var screen = tui.Pane.new(80, 24, 0)
  wait_for(terminal, edit screen, "240 visits")
  for (key, expected) in [
    ("2", "Mon 18 Jan 2027"),
    ("3", "enter tie"),
    ("4", "ELECTRICIAN: 40 visits, 80 days of work"),
    ("c", "Combined 240 visits into"),
    ("3", "no such tie left"),
    ("1", "There's a working sink every day."),
    ("L", "Moved Room right: "),
    ("\x1b[1;2D", "Moved Room left: "),  // Shift and the left arrow
    ("b\r", "1 booked"),
    ("d\x152028-01-03\r", "This change would break 1 booking"),
    ("\r", "Released 1 booking."),
    ("u", "Undone."),
  ] {
    terminal.add(key.bytes)
    wait_for(terminal, edit screen, expected)
  }

  terminal.add("q".bytes)

  // Read to the end, since it can't end while the terminal's buffer is full.
  while tasks.limit_waits(60s, () => terminal.next()) is not none {}
  if not exec.wait_for_end(child) is :exited(0) { panic("it didn't end cleanly") }
  if not io.read_text("plan.json").contains(`"tie":`) { panic("the ties weren't saved") }
  if not io.read_text("plan.json").contains(`"booked":`) { panic("the booking wasn't saved") }
}
