import ./samples { at, job, plan_of }
import ./screens { Screen, down, left, right, up }

test "a card has its visit, trade, length, effects, date and drying time" {
  var plan =
    plan_of([[Job { ..job("plumber", 2, 3, tie: 1), sink: :fits }], [job("plumber", tie: 1)]])
  plan.rooms[1].has_shower = true
  shown = Screen.new(plan, (60, 12)).press("")
  expect shown.contains("Room 2 · shower")
  expect shown.lines()[2..5] == [
    "│plumber's job             =1││plumber's job             =1│",
    "│ plumber 2d +sink           ││ plumber 1d                 │",
    "│ Mon 11 Jan, dries 3d       ││ Wed 13 Jan                 │",
  ]
}

test "the cursor stops at the edges, and at the end of a shorter lane" {
  var screen = Screen.new(plan_of([[job("a"), job("b"), job("c")], [job("d"), job("e")], []]))
  _ = screen.press(up + left + down.repeat(5))
  expect screen.app.selected_job() == at(0, 2) and screen.highlighted().contains("c's job")
  _ = screen.press(right)
  expect screen.app.selected_job() == at(1, 1)
  _ = screen.press("lll")
  expect screen.app.selected_job() is none and screen.highlighted().contains("No jobs")
}

test "the board scrolls both ways, and says what's out of sight" {
  var screen = Screen.new(plan_of(List.filled(6, List.filled_by(9, step => job("t{step}")))))
  expect screen.press("").contains("3 more rooms ▶") and screen.press("").contains("jobs 1–5 of 9")
  shown = screen.press("l".repeat(5) + "j".repeat(8))
  expect shown.contains("◀ 3 more rooms") and screen.highlighted().contains("t8's job")
}

test "an empty plan says how to begin" {
  expect Screen.new(plan_of([])).press("jl").contains("Press r to add one")
}
