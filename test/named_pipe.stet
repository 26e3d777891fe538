// Gives the built program a plan through a named pipe, which is written just once. Printing the
// lists looks at the file again, and mustn't wait for a second plan.
import exec
import file_details
import io
import tasks
import extra/tui
import ./typing { wait_for }

const house: [u8] = embed "../examples/house.json"

fn main() {
  io.save("house.json", house)
  file_details.make_pipe("plan.json", 0o600)
  (child, terminal) = typing.start()
  if exec.run("cp house.json plan.json", timeout: 60s).output_if_ok() is none {
    panic("the pipe couldn't be written")
  }

  var screen = tui.Pane.new(80, 24, 0)
  wait_for(terminal, edit screen, "21 visits")
  terminal.add("4p".bytes)

  var printed = List<u8>()
  while tasks.limit_waits(60s, () => terminal.next()) is some(output) { printed.extend(output) }
  if not printed.contains("TILER: 3 visits, 5 days of work\r\n") { panic("it printed no lists") }
  if not exec.wait_for_end(child) is :exited(0) { panic("it didn't end cleanly") }
}
