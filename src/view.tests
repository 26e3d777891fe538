import ./by_hand
import ./plans { Job }
import ./samples { DrawnPlan, job, plan_of, weekly_swaps }
import ./screens { Screen }

test "the screen counts the visits, and shows the days without each facility" {
  var plan = plan_of([[Job { ..job("plumber", 2), shower: :swaps }, job("tiler")]])
  plan.rooms[0] = plans.Room { ..plan.rooms[0], has_sink: true, has_shower: true }
  shown = Screen.new(plan).press("")
  expect shown.contains("2 visits · done Wed 13 Jan")
  expect shown.contains("There's a working sink every day.")
  expect shown.contains("No shower: Mon 11 Jan – Tue 12 Jan (2 days)")
}

test "the top line counts the booked visits, and has room for the finish" {
  (visits, columns, expected) = each(
    (2, 100, "2 visits, 2 booked · done Tue 12 Jan"),
    (2, 80, "2 visits, 2 booked · done 12 Jan"),
    (99, 80, "99 visits, 99 booked · done 27 May"),
    (200, 80, "200/200 booked · done 15 Oct"),
  )
  plan = samples.all_booked(plan_of([List.filled(visits, job("tiler"))]))
  expect Screen.new(plan, (columns, 24)).press("").lines()[0].ends_with(" {expected}")
}

test "it counts a shared visit once, and only if it's booked" {
  tied = Job { ..job("tiler", tie: 1), booked: samples.start }
  expect Screen.new(plan_of([[tied], [tied, job("joiner")]]))
    .press("")
    .contains("2 visits, 1 booked")
}

fn shower_rows(swaps: Size) -> List<Text> {
  Screen.new(weekly_swaps(swaps)).press("").lines()[21..23].map(line => Text(line.trim_end()))
}

test "a third stretch without a shower is shown whole at 80 columns" {
  expect shower_rows(3) == [
    "No shower: Mon 11 Jan – Tue 12 Jan (2 days), Mon 18 Jan – Tue 19 Jan (2 days)",
    "           Mon 25 Jan – Tue 26 Jan (2 days)",
  ]
}

test "stretches that don't fit in two rows are counted" {
  expect shower_rows(7) == [
    "No shower: Mon 11 Jan – Tue 12 Jan (2 days), Mon 18 Jan – Tue 19 Jan (2 days)",
    "           Mon 25 Jan – Tue 26 Jan (2 days), and 4 more in the calendar",
  ]
}

test "the foot keeps its own width where its height decides how many cards fit" {
  var plan = plan_of([
    [
      job("plumber"),
      job("plumber"),
      Job { ..job("plumber"), sink: :swaps, shower: :removes },
      Job { ..job("plumber", 1, 1), sink: :fits },
      Job { ..job("plumber", 1, 1), sink: :removes, shower: :swaps },
      Job { ..job("plumber", 2, 4), sink: :fits },
      Job { ..job("plumber"), sink: :swaps, shower: :fits },
      Job { ..job("plumber", 5), sink: :fits },
      Job { ..job("plumber", 1, 1), shower: :swaps },
      Job { ..job("plumber", 2), sink: :swaps, shower: :swaps },
      Job { ..job("plumber"), shower: :removes },
    ],
    [],
    [],
    [],
    [],
  ])
  plan.start = samples.date(samples.january(13))
  plan.rooms[0].has_sink = true
  plan.rooms[0].has_shower = true
  shown = Screen.new(plan, (110, 24)).press("")
  expect shown.contains("from Mon 15 Feb, with none to come")
  expect not shown.contains("more in the calendar")
}

// Each way to list the first few stretches without it and count the rest, less the commas.
fn fair_notices(schedule: Schedule, facility: Facility) -> List<Text> {
  stretches = by_hand.stretches_without(schedule, facility)
  if stretches.is_empty() { return ["There's a working {facility.name} every day."] }
  List.filled_by(stretches.size, left_out => {
    listed = stretches[..stretches.size - left_out].join(" ").replace(",", "")
    rest = if left_out == 0 { "" } else { " and {left_out} more in the calendar" }
    "No {facility.name}: {listed}{rest}"
  })
}

test "each stretch without is shown whole or counted, at any usual width" (
  drawn: DrawnPlan,
  extra_columns: u8,
) {
  schedule = drawn.with_one_bathroom().schedule()
  shown = Screen.new(schedule.plan, (50 + Int(extra_columns), 24)).press("")
  flowed = screens.flowed(shown).replace(",", "")
  (sink, shower) = (fair_notices(schedule, :sink), fair_notices(schedule, :shower))
  expect sink.any(first => shower.any(second => flowed.contains("{first} {second} r room")))
}

test "a screen of any size can be drawn" (drawn: DrawnPlan, columns: u8, rows: u8) {
  _ = Screen.new(drawn.schedule().plan, (Int(columns), Int(rows))).press("jl")
}

test "every other screen can be drawn at any size" (columns: u8, rows: u8) {
  var screen = Screen.new(plan_of([[job("a"), job("b")], [job("a")]]), (Int(columns), Int(rows)))
  for keys in ["t", "j\r", "\r2", "3", "4", "?", "\r1b", "\r", "x", "\x1ba"] {
    _ = screen.press(keys)
  }
}

test "the booking lists and the keys can be looked at" {
  var screen = Screen.new(plan_of([[job("tiler")]]))
  expect screen.press("4").contains("TILER: 1 visit, 1 day of work")
  expect screen.press("?").contains("untie it") and screen.press("").contains("b  B      book")
  expect not screen.press("?").contains("untie it")
}

// Whole forms are among these, since random letters would rarely fill one in.
table Gesture   | keys: Str {
  left          | "h"
  right         | "l"
  up            | "k"
  down          | "j"
  add_room      | "rHall\r"
  add_job       | "aCoat\tplasterer\t2\t1\r"
  open_job      | "e"
  open_room     | "R"
  remove_job    | "x"
  remove_room   | "X"
  room_left     | "H"
  room_right    | "L"
  raise         | "K"
  lower         | "J"
  tie           | "t"
  tie_rightward | "tl\r"
  untie         | "T"
  book          | "b\r"
  book_later    | "b\x152027-01-20\r"
  release       | "B"
  combine       | "c"
  undo          | "u"
  lanes         | "1"
  calendar      | "2"
  suggestions   | "3"
  enter         | "\r"
  escape        | "\x1b"
}

test "whatever is pressed, undoing it all gives back the first plan" (gestures: List<Gesture>) {
  lane: List<Job> = [job("plumber"), job("plasterer", 1, 2), job("tiler")]
  plan = plan_of([lane, lane.reversed(), []])
  var screen = Screen.new(plan)
  for gesture in gestures { _ = screen.press(gesture.keys) }
  _ = screen.press(
    screens.escape.repeat(2) + "u".repeat(gestures.sum(gesture => gesture.keys.size))
  )
  expect screen.plan() == plan
}

test "a p that's typed outside the booking lists doesn't quit" {
  var screen = Screen.new(plan_of([[job("tiler")]]))

  // While a tie is being chosen, the a opens no form.
  _ = screen.press("taCoat\tplasterer")
  expect not screen.session.has_quit()
}
