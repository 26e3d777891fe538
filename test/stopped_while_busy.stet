// Books a visit in a plan of 504 jobs, and stops the built program while the screen is waiting for
// the next key's answer. A simulated program is never busy, so only a script can try this.
import exec
import io
import json
import tasks
import extra/tui
import /src/plans { Plan }
import ./typing { wait_for }

const house: [u8] = embed "../examples/house.json"

type Stop = closed_terminal | sigterm

fn book_and_stop(slow_key: Str, stop: Stop) {
  (child, terminal) = typing.start()
  var screen = tui.Pane.new(80, 24, 0)
  wait_for(terminal, edit screen, "504 visits")
  terminal.add("b\r".bytes)
  wait_for(terminal, edit screen, "Booked")
  _ = tasks.sleep(100ms)
  terminal.add(slow_key.bytes)
  _ = tasks.sleep(500ms)
  match stop {
    :closed_terminal => _ = Net.close(terminal)
    :sigterm => _ = Exec.signal(child, :term, group: false)
  }

  _ = exec.wait_for_end(child)
}

fn main() {
  var plan = json.decode<Plan>(house)
  plan.rooms = List.filled(24, plan.rooms).flat_map(rooms => rooms)
  for slow_key in ["3", "c"] {
    for stop in Stop.all {
      io.save("plan.json", json.encode(plan))
      book_and_stop(slow_key, stop)
      if not io.read_text("plan.json").contains(`"booked":`) {
        panic("the booking was lost after {slow_key} and {stop}")
      }
    }
  }
}
