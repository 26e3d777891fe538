import ./plans { Effect }
import ./samples { at, hall_with, job, plan_of, skim_doors_and_paint }
import ./screens { Screen, delete, down, escape, left, right, shift_down, shift_up, up }

test "a card has its visit, trade, length, effects, date and drying time" {
  var plan =
    plan_of([[Job { ..job("plumber", 2, 3, tie: 1), sink: :fits }], [job("plumber", tie: 1)]])
  plan.rooms[1].has_shower = true
  shown = Screen.new(plan, (60, 12)).press("")
  expect shown.contains("Room 2 · shower")
  expect shown.lines()[2..5] == [
    "│plumber's job             =1││plumber's job             =1│",
    "│ plumber 2d +sink           ││ plumber 1d                 │",
    "│ Mon 11 Jan, dries 3d       ││ Wed 13 Jan                 │",
  ]
}

test "on 80 columns, a card shows that its job removes both the sink and the shower" {
  strip_out = Job { ..job("plumber"), sink: :removes, shower: :removes }
  expect Screen.new(plan_of([[strip_out], [], []])).press("").contains(" 1d -sink -shower")
}

test "every card has its days of work and its marks, whatever its trade and the screen's width" (
  sink: Effect,
  shower: Effect,
  letters: u8,
  extra_days: u8,
  spare_columns: u8,
) {
  work = Job { ..job("x".repeat(1 + letters % 40), 1 + Int(extra_days)), sink, shower }
  var expected = " {work.work_days}d"
  for (effect, name) in [(sink, "sink"), (shower, "shower")] {
    if effect is not :leaves { expected += " {["", "-", "+", "±"][Int(effect)]}{name}" }
  }

  columns = 26 + Int(spare_columns) % 100
  row = Text(Screen.new(plan_of(List.filled(4, [work])), (columns, 24)).press("").lines()[3])
  expect row.count(expected) == row.count("│") / 2 and row.count(expected) > 0
}

test "on 80 columns, each card of a booked visit has a star, however long its name" {
  tied = Job { ..job("tiler", tie: 1), name: "x".repeat(40), booked: samples.start }
  row = Text(Screen.new(plan_of([[tied], [tied], [job("joiner")]])).press("").lines()[2])
  expect row.count("=1*│") == 2 and row.ends_with("#2│")
}

test "the cursor stops at the edges, and at the end of a shorter lane" {
  var screen = Screen.new(plan_of([[job("a"), job("b"), job("c")], [job("d"), job("e")], []]))
  _ = screen.press(up + left + down.repeat(5))
  expect screen.app.selected_job() == at(0, 2) and screen.highlighted().contains("c's job")
  _ = screen.press(right)
  expect screen.app.selected_job() == at(1, 1)
  _ = screen.press("lll")
  expect screen.app.selected_job() is none and screen.highlighted().contains("No jobs")
}

test "the board scrolls both ways, and says what's out of sight" {
  var screen = Screen.new(plan_of(List.filled(6, List.filled_by(9, step => job("t{step}")))))
  expect screen.press("").contains("3 more rooms ▶") and screen.press("").contains("jobs 1–5 of 9")
  shown = screen.press("l".repeat(5) + "j".repeat(8))
  expect shown.contains("◀ 3 more rooms") and screen.highlighted().contains("t8's job")
}

test "an empty plan says how to begin" {
  expect Screen.new(plan_of([])).press("jl").contains("Press r to add one")
}

fn trades_in(screen: Screen) -> List<Text> {
  screen.plan().rooms.map(room => room.jobs.map(listed => listed.trade).join(""))
}

test "a new job goes below the selected one, and can be moved along its lane" {
  var screen = Screen.new(plan_of([[job("a"), job("b")]]))
  _ = screen.press("aNew\tc\r")
  expect trades_in(screen) == ["acb"]
  _ = screen.press("KK")
  expect trades_in(screen) == ["cab"]
  _ = screen.press("JJJ")
  expect trades_in(screen) == ["abc"] and screen.app.selected_job() == at(0, 2)
}

fn names_in(screen: Screen) -> Text {
  screen.plan().rooms[0].jobs.map(listed => listed.name).join(", ")
}

test "Shift with an arrow moves a job, Enter edits it, and Delete removes it" {
  var screen = Screen.new(skim_doors_and_paint())
  _ = screen.press(shift_down)
  expect names_in(screen) == "Doors, Skim, Paint"
  _ = screen.press(shift_up)
  expect screen.plan() == skim_doors_and_paint()
  expect screen.press("\r").contains("Edit job")
  _ = screen.press(escape)
  expect screen.press(delete).contains("Removed Hall: Skim. Press u to undo.")
  expect names_in(screen) == "Doors, Paint"
}

test "moving a job past one that's just like it isn't a step to undo" {
  plan = hall_with([("Paint", "painter"), ("Paint", "painter")])
  expect Screen.new(plan).press("Ju").contains("There's nothing to undo.")
}

test "a move that would make a circle is refused" {
  lane: List<Job> = [job("a", tie: 1), job("b", tie: 2)]
  var screen = Screen.new(plan_of([lane, lane]))
  expect screen.press("J").contains("These visits would wait for each other")
  expect trades_in(screen) == ["ab", "ab"]
}

test "removals are undone one at a time" {
  var screen = Screen.new(plan_of([[job("a"), job("b")], [job("c")]]))
  expect screen.press("jx").contains("Removed Room 1: b's job.")
  _ = screen.press("lXXXx")
  expect trades_in(screen).is_empty()
  _ = screen.press("uu")
  expect trades_in(screen) == ["a", "c"]
  expect screen.press("uu").contains("nothing to undo") and trades_in(screen) == ["ab", "c"]
}

test "two jobs are tied and untied" {
  var screen = Screen.new(plan_of([[job("a"), job("b")], [job("b", 2)]]))
  _ = screen.press("jtl")
  expect screen.press("").contains("Saves a visit, finishes 1 day later.")
  expect screen.press("\r").contains("Tied: finishes 1 day later.")
  expect screen.app.schedule.visits.map(visit => visit.places) == [[at(0, 0)], [at(0, 1), at(1, 0)]]
  expect screen.press("T").contains("Untied: finishes 1 day sooner.")
  expect screen.press("T").contains("isn't tied") and screen.app.schedule.visits.size == 3
}

test "a tie that would make two visits wait for each other is refused, and the circle is shown" {
  plan = plan_of([[job("a", tie: 1), job("b")], [job("b"), job("a", tie: 1)]])
  var screen = Screen.new(plan)
  shown = screen.press("jtlk\r")
  expect shown.contains("Refused: These visits would wait for each other")
  expect shown.contains("┌▶ Room 2: b's job (b) comes before")
  expect shown.contains("│  Room 1: a's job (a) comes before")
  expect screen.plan() == plan and not screen.press("\r").contains("Refused")
}

test "a job can't be tied to itself or to another trade's" {
  plan = plan_of([[job("a")], [job("b")]])
  var screen = Screen.new(plan)
  expect screen.press("t\r").contains("Move to a job in another visit.")
  expect screen.press("l\r").contains("Refused: Different trades can't share a visit")
  expect not screen.press(escape.repeat(2)).contains("to which job?") and screen.plan() == plan
}

test "a tie between two trades is refused for that, though it would make a circle too" {
  var screen = Screen.new(skim_doors_and_paint())
  _ = screen.choose_tie(at(0, 0), at(0, 2))
  expect screen.press("\r").contains("Refused: Different trades can't share a visit")
}

test "a tie that costs the family days can be made by hand, and says so" {
  var plan = plan_of([
    [Job { ..job("joiner"), sink: :removes }, Job { ..job("plumber"), sink: :fits }],
    [job("tiler", 3), job("plumber")],
  ])
  plan.rooms[0].has_sink = true
  expect Screen.new(plan)
    .press("jtlt")
    .contains("Tied: 2 more days without a sink, finishes 1 day later.")
}
