import time
import ./plans { Job, Plan, Room }
import ./samples { job, plan_of }
import ./screens { Screen, clear_field, down, escape, right }

test "a room and a job are entered" {
  var screen = Screen.new(plan_of([]))
  expect screen.press("a").contains("Add a room first")
  _ = screen.press("rBath\t\t \raquick fit{down}Plumber\t2\t3\t{right}\t{right}{right}\r")
  fit = Job {
    name: "quick fit",
    trade: "plumber",
    work_days: 2,
    drying_days: 3,
    sink: :removes,
    shower: :fits,
  }

  expect screen.plan().rooms == [Room { name: "Bath", has_shower: true, jobs: [fit] }]
  expect screen.app.form is none and not screen.session.has_quit()
}

test "a mistake is pointed out, and the focus goes to it" {
  var screen = Screen.new(plan_of([[]]))
  expect screen.press("aPaint\r").contains("Which trade does it?")
  expect screen.press("painter\r").contains("painter 1d")
}

test "Escape drops what was typed" {
  var screen = Screen.new(plan_of([[job("tiler")]]))
  _ = screen.press("e again{escape}")
  expect screen.plan() == plan_of([[job("tiler")]]) and screen.app.form is none
}

test "a job, a room and the start can be edited" {
  var screen = Screen.new(plan_of([[job("tiler")]]))
  _ = screen.press("e\t\t{clear_field}4\rR{clear_field}Hall\rd{clear_field}2027-03-06\r")
  expect screen.plan() == Plan {
    start: time.Date { year: 2027, month: 3, day: 6 },
    rooms: [Room { name: "Hall", jobs: [job("tiler", 4)] }],
  }
}

test "the start has to be a real date, and may be at a weekend" {
  var screen = Screen.new(samples.hall_with([("Paint", "painter")]))
  expect screen.press("d{clear_field}2027-02-30\r").contains("Type a date such as 2027-03-01.")
  expect screen.app.form is some(:start(_))
  expect screen.press("{clear_field}2027-01-16\r").lines()[0].ends_with("1 visit · done Mon 18 Jan")
  expect screen.app.form is none
}

test "an edit that's refused stays in its form" {
  tied = job("tiler", tie: 1)
  var screen = Screen.new(plan_of([[tied, tied]]))
  expect screen.press("e\t\t\t{clear_field}2\r").contains("Refused: A visit would wait for itself")
  _ = screen.press("\r")
  expect screen.app.form is some(:job(typed)) and typed.drying_days == "2"
  expect screen.plan() == plan_of([[tied, tied]])
}

test "the whole list of keys fits on 80 columns by 24 rows" {
  shown = Screen.new(plan_of([]), (80, 24)).press("?")
  expect shown.contains("H  L      move the room left, right")
  expect help.lines().all(line => shown.contains(line))
}
