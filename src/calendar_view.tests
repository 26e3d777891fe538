import ./by_hand
import ./plans { Job, Plan }
import ./samples { DrawnBookings, DrawnPlan, at, job, plan_of, weekly_swaps }
import ./screens { Screen, down, left, right }

fn bathroom() -> Plan {
  var plan = plan_of([
    [
      Job { ..job("plumber"), shower: :removes },
      job("tiler", 3, 3),
      Job { ..job("plumber", 6), shower: :fits, sink: :swaps },
    ],
  ])
  plan.rooms[0].has_sink = true
  plan.rooms[0].has_shower = true
  plan
}

test "the chart shows work, drying and the days without" {
  rows = Screen.new(bathroom()).press("2").lines().map(line => Text(line.trim_end()))
  expect rows[1..5] + [rows[6], rows[8], rows[9]] == [
    "              Mon 11 Jan 2027      Mon 18 Jan 2027      Mon 25 Jan 2027",
    "              11 12 13 14 15 16 17 18 19 20 21 22 23 24 25 26 27 28 29 30 31",
    "No sink       ·  ·  ·  ·  ·        X  X  X  X  X  X  X  X  ·  ·  ·  ·",
    "No shower     X  X  X  X  X  X  X  X  X  X  X  X  X  X  X  ·  ·  ·  ·",
    "Room 1        1  2  2  2  ~~~~~~~~~3  3  3  3  3        3  ·  ·  ·  ·",
    "plumber       1  ·  ·  ·  ·        3  3  3  3  3        3  ·  ·  ·  ·",
    "tiler         ·  2  2  2  ·        ·  ·  ·  ·  ·        ·  ·  ·  ·  ·",
  ]
}

test "a booked visit has a star on each of its days" {
  shown = Screen.new(samples.small_refit([(samples.tile, 25)])).press("2")
  expect shown.contains("tiler         ·  ·  ·  ·  ·        ·  ·  ·  ·  ·        6* 6* ·  ·  ·")
  expect shown.contains("* is booked")
}

test "it scrolls by weeks, between the first and the last" {
  var screen = Screen.new(bathroom())
  expect screen.press("2" + right.repeat(5)).lines()[1].trim().starts_with("Mon 25 Jan")
  expect screen.press(left.repeat(5)).lines()[1].trim().starts_with("Mon 11 Jan")
}

test "it can be drawn at either end of the calendar" {
  var plan = plan_of([[job("tiler")]])
  plan.start = time.Date.parse(each("0000-01-01", "9999-12-31")) else panic("that's a date")
  expect Screen.new(plan).press("2{right}").contains("tiler")
}

// The words in the tiler's row, in the last week of this many visits on consecutive weekdays.
fn last_week_of(visits: Size) -> List<Text> {
  var screen = Screen.new(plan_of([List.filled(visits, job("tiler"))]))
  screen.app.scroll_weeks(visits)
  shown = screen.press("2")
  row = shown.lines().first_where(line => line.starts_with("tiler")) else panic("it has a row")
  row.words().filter(word => word != "tiler" and word != "·").map(word => Text(word))
}

test "visit numbers of three digits don't run together" {
  expect last_week_of(103) == ["101", "102", "103"]
}

test "a visit's number can be read in full, however many digits it has" {
  visits = Int(10).pow(each(1, 2, 3)) + each(-1, 0, 1)
  first = visits - (visits - 1) % 5
  expect last_week_of(visits) == List.filled_by(visits - first + 1, day => "{first + day}")
}

// The rows above the foot of the screen that each give one stretch without.
fn listed_stretches(shown: Str) -> List<Text> {
  below = shown.cut_text("X is a day without.").1 else panic("the key to the chart isn't shown")
  rows = below.lines()[1..].map(line => Text(line.trim_end()))
  rows[..rows.find_where(row => not row.starts_with("No ")) else rows.size]
}

test "every stretch without a shower is listed, and can be scrolled to" {
  var screen = Screen.new(weekly_swaps(10))
  expect not screen.press("2").contains("Mon 15 Mar")
  shown = screen.press(down.repeat(10))
  for stretch in [
    "Mon 11 Jan – Tue 12 Jan",
    "Mon 18 Jan – Tue 19 Jan",
    "Mon 25 Jan – Tue 26 Jan",
    "Mon 1 Feb – Tue 2 Feb",
    "Mon 8 Feb – Tue 9 Feb",
    "Mon 15 Feb – Tue 16 Feb",
    "Mon 22 Feb – Tue 23 Feb",
    "Mon 1 Mar – Tue 2 Mar",
    "Mon 8 Mar – Tue 9 Mar",
    "Mon 15 Mar – Tue 16 Mar",
  ] {
    expect shown.contains("No shower: {stretch} (2 days)  ")
  }
}

test "the list has exactly the stretches without, wherever there are several" (drawn: DrawnPlan) {
  schedule = drawn.with_one_bathroom().schedule()
  var expected = List<Text>()
  for facility in Facility.all {
    stretches = by_hand.stretches_without(schedule, facility)
    if stretches.size > 1 {
      expected += stretches.map(text => "No {facility.name}: {text}")
    }
  }

  expect listed_stretches(Screen.new(schedule.plan, (80, 40 + expected.size)).press("2"))
    == expected
}

// What the chart should have on that day, in a row that's about these jobs.
fn mark_for(schedule: Schedule, places: [Place], day: Int, shows_drying: Bool) -> Text? {
  for place in places {
    span = schedule.dates[place.room][place.step]
    if span.first <= day <= span.last and by_hand.is_weekday(day) {
      star = if schedule.plan.job(place).booked is none { "" } else { "*" }
      return "{by_hand.visit_number(schedule, place)}{star}"
    }

    if shows_drying and 0 < day - span.last <= schedule.plan.job(place).drying_days { return "~~~" }
  }

  none
}

fn expected_row(title: Str, monday: Int, mark: fn(Int) -> Text?) -> Text {
  var row = title.pad_end(14)
  for day in monday..monday + 21 {
    idle = if by_hand.is_weekday(day) { "·" } else { "" }
    row += (mark(day) else idle).pad_end(3)
  }

  row.trim_end()
}

// The three weeks from that Monday, without the blank rows and the rule.
fn expected_chart(schedule: Schedule, monday: Int) -> List<Text> {
  plan = schedule.plan
  weeks = [monday, monday + 7, monday + 14].map(
    day => "{by_hand.day_text(day)} {by_hand.year_of(day)}".pad_end(21)
  )
  var rows: List<Text> = [
    " ".repeat(14) + weeks.join("").trim_end(),
    expected_row("", monday, day => "{time.Date.from_day_number(day).day}"),
  ]
  for facility in Facility.all {
    without = by_hand.days_without(schedule, facility, monday + 20)
    rows.push(expected_row("No {facility.name}", monday, day => if without.has(day) {
      "X"
    } else {
      none
    }))
  }

  for index, room in plan.rooms {
    lane = List.filled_by(room.jobs.size, step => at(index, step))
    rows.push(expected_row(room.name, monday, day => mark_for(schedule, lane, day, true)))
  }

  for trade in Set.of(plan.places().map(place => plan.job(place).trade)).keys().sorted() {
    jobs = plan.places().filter(place => plan.job(place).trade == trade)
    rows.push(expected_row(trade, monday, day => mark_for(schedule, jobs, day, false)))
  }

  rows
}

test "every cell of the chart agrees with the dates, in any week" (
  drawn: DrawnBookings,
  weeks: u8,
) {
  schedule = DrawnBookings { ..drawn, house: drawn.house.with_one_bathroom() }.schedule(30)
  start = schedule.plan.start
  first_monday = start.day_number() - start.weekday() + 1
  scrolled = Int(weeks) % ((by_hand.done_day(schedule) - first_monday) / 7 + 1)

  // Each job may add two stretches to the list below, and a shorter screen would have a scroll bar.
  shown = Screen.new(schedule.plan, (80, 40 + 2 * schedule.plan.places().size))
    .press("2" + right.repeat(scrolled))
  rows = shown.cut_text("A number is a visit").0.lines()[1..].map(line => Text(line.trim_end()))
  expect rows.filter(row => not row.is_empty() and not row.starts_with("─"))
    == expected_chart(schedule, first_monday + 7 * scrolled)
}
