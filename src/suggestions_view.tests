import ./plans { Plan }
import ./samples { at, job, plan_of }
import ./screens { Screen, down }

fn two_rooms() -> Plan { plan_of([[job("a"), job("b")], [job("a"), job("b")]]) }

test "the chosen suggestion is tied, and the list follows the plan" {
  var screen = Screen.new(two_rooms())
  shown = screen.press("3")
  expect shown.contains("a: finishes the same day") and shown.contains("#1 Room 1: a's job")
  expect screen.press("{down}\r").contains("Tied: finishes 1 day later.")
  expect screen.app.schedule.visits[2].places == [at(0, 1), at(1, 1)]
  expect screen.press("\r").contains("no such tie left")
  expect screen.press("u").contains("a: finishes the same day")
}

test "c makes all the ties at once, and is undone in one step" {
  var screen = Screen.new(two_rooms())
  expect screen.press("c").contains("Combined 4 visits into 2: finishes 1 day later.")
  expect screen.press("c").contains("No further tie was found")
  _ = screen.press("u")
  expect screen.plan() == two_rooms()
}
