import ./plans { Job }
import ./samples { DrawnPlan, job, plan_of }
import ./screens { Screen }

test "the screen counts the visits, and shows the days without each facility" {
  var plan = plan_of([[Job { ..job("plumber", 2), shower: :swaps }, job("tiler")]])
  plan.rooms[0] = plans.Room { ..plan.rooms[0], has_sink: true, has_shower: true }
  shown = Screen.new(plan).press("")
  expect shown.contains("2 visits · Mon 11 Jan – Wed 13 Jan")
  expect shown.contains("There's a working sink every day.")
  expect shown.contains("No shower: Mon 11 Jan – Tue 12 Jan (2 days)")
}

test "a screen of any size can be drawn" (drawn: DrawnPlan, columns: u8, rows: u8) {
  _ = Screen.new(drawn.schedule().plan, (Int(columns), Int(rows))).press("jl")
}
