import ./plans { Job, Plan }
import ./samples { job, plan_of }
import ./screens { Screen, left, right }

fn bathroom() -> Plan {
  var plan = plan_of([
    [
      Job { ..job("plumber"), shower: :removes },
      job("tiler", 3, 3),
      Job { ..job("plumber", 6), shower: :fits, sink: :swaps },
    ],
  ])
  plan.rooms[0].has_sink = true
  plan.rooms[0].has_shower = true
  plan
}

test "the chart shows work, drying and the days without" {
  rows = Screen.new(bathroom()).press("2").lines().map(line => Text(line.trim_end()))
  expect rows[1..5] + [rows[6], rows[8], rows[9]] == [
    "              Mon 11 Jan 2027      Mon 18 Jan 2027      Mon 25 Jan 2027",
    "              11 12 13 14 15 16 17 18 19 20 21 22 23 24 25 26 27 28 29 30 31",
    "No sink       ·  ·  ·  ·  ·        X  X  X  X  X  X  X  X  ·  ·  ·  ·",
    "No shower     X  X  X  X  X  X  X  X  X  X  X  X  X  X  X  ·  ·  ·  ·",
    "Room 1        1  2  2  2  ~~~~~~~~~3  3  3  3  3        3  ·  ·  ·  ·",
    "plumber       1  ·  ·  ·  ·        3  3  3  3  3        3  ·  ·  ·  ·",
    "tiler         ·  2  2  2  ·        ·  ·  ·  ·  ·        ·  ·  ·  ·  ·",
  ]
}

test "it scrolls by weeks, between the first and the last" {
  var screen = Screen.new(bathroom())
  expect screen.press("2" + right.repeat(5)).lines()[1].trim().starts_with("Mon 25 Jan")
  expect screen.press(left.repeat(5)).lines()[1].trim().starts_with("Mon 11 Jan")
}

test "it can be drawn at either end of the calendar" {
  var plan = plan_of([[job("tiler")]])
  plan.start = time.Date.parse(each("0000-01-01", "9999-12-31")) else panic("that's a date")
  expect Screen.new(plan).press("2{right}").contains("tiler")
}
