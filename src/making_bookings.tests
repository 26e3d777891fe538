// Books visits at the keyboard, and makes changes that would break them.
import ./plans { Place }
import ./samples {
  all_booked, at, bathroom_skim, fit_shower, january_dates, job, kitchen_skim, move_pipes, plan_of,
  small_refit, strip_out, tile,
}
import ./screens { Screen, broken_rows, clear_field, down, escape, flowed }

fn booked_count(screen: Screen) -> Int {
  screen.plan().places().count(place => screen.app.schedule.is_booked(place))
}

fn set_drying(count: Int) -> Text { "e\t\t\t{clear_field}{count}\r" }

test "a change that breaks bookings waits for Enter, and is undone in one step" {
  var screen = Screen.new(all_booked(small_refit()))
  dates = january_dates(screen.app.schedule)
  _ = screen.go_to(bathroom_skim)
  expect broken_rows(screen.press(set_drying(4))) == [] and booked_count(screen) == 7
  expect january_dates(screen.app.schedule) == dates

  before = copy screen.plan()
  expect before.job(bathroom_skim).drying_days == 4
  expect broken_rows(screen.press(set_drying(5))) == [
    "tiler in Bathroom: booked for Mon 18 Jan – Tue 19 Jan 2027",
    "Bathroom: Tile would be Tue 19 Jan – Wed 20 Jan 2027",
    "plumber in Bathroom: booked for Thu 21 Jan 2027",
    "Bathroom: Fit shower would be Fri 22 Jan 2027",
  ]
  expect screen.plan() == before

  // Escape goes back to the form, which still has what was typed.
  expect broken_rows(screen.press(escape)) == [] and screen.plan() == before
  expect screen.press("\r\r").contains("Released 2 bookings.") and screen.app.form is none
  expect screen.plan().job(bathroom_skim).drying_days == 5 and booked_count(screen) == 5
  _ = screen.press("u")
  expect screen.plan() == before
}

test "an earlier start asks nothing, and a later one lists what it breaks by date" {
  var screen = Screen.new(all_booked(small_refit()))
  dates = january_dates(screen.app.schedule)
  _ = screen.press("d{clear_field}2027-01-04\r")
  expect screen.plan().start.day == 4 and january_dates(screen.app.schedule) == dates
  rows = broken_rows(screen.press("d{clear_field}2027-01-12\r"))
  expect rows.filter(row => row.contains("would be")) == [
    "Bathroom: Strip out would be Thu 14 Jan 2027",
    "Bathroom: Skim would be Fri 15 Jan – Mon 18 Jan 2027",
    "Bathroom: Tile would be Fri 22 Jan – Mon 25 Jan 2027",
    "Bathroom: Fit shower would be Wed 27 Jan 2027",
  ]
  _ = screen.press("\r")
  expect screen.plan().rooms[1] == all_booked(small_refit()).rooms[1] and booked_count(screen) == 3
}

test "combining asks nothing, but a tie by hand shows the booking that it breaks" {
  var screen = Screen.new(small_refit([(tile, 18)]))
  expect screen.press("c").contains("Combined 7 visits into 6") and screen.app.waiting is none
  _ = screen.press("u")
  expect flowed(screen.choose_tie(strip_out, move_pipes)).contains("later. Breaks 1 booking.")
  expect broken_rows(screen.press("\r")) == [
    "tiler in Bathroom: booked for Mon 18 Jan – Tue 19 Jan 2027",
    "Bathroom: Tile would be Tue 19 Jan – Wed 20 Jan 2027",
  ]
  expect screen.press("\r").contains("Released 1 booking. Tied: ")
}

test "a booked job may be renamed, but lengthening or removing it shows its own booking" {
  var screen = Screen.new(small_refit([(kitchen_skim, 14)]))
  _ = screen.go_to(kitchen_skim)
  expect broken_rows(screen.press("e coat\r")) == [] and booked_count(screen) == 1
  heading = "plasterer in Kitchen: booked for Thu 14 Jan 2027"
  expect broken_rows(screen.press("e\t\t{clear_field}2\r"))
    == [heading, "Kitchen: Skim coat would be Thu 14 Jan – Fri 15 Jan 2027"]
  expect broken_rows(screen.press("{escape}{escape}x"))
    == [heading, "Kitchen: Skim coat would be gone"]
}

test "a shared visit lists each of its rooms, and what becomes of each job" {
  tied = job("tiler", tie: 1)
  expect broken_rows(Screen.new(all_booked(plan_of([[tied, tied], [tied]]))).press("X")) == [
    "tiler in Room 1, Room 2: booked for Mon 11 Jan – Wed 13 Jan 2027",
    "Room 1: tiler's job would be gone",
    "Room 1: tiler's job would be gone",
    "Room 2: tiler's job would be Mon 11 Jan 2027",
  ]
}

test "a circle is refused outright, whatever it would break" {
  var screen = Screen.new(all_booked(small_refit()))
  _ = screen.choose_tie(strip_out, at(0, 3))
  expect screen.press("\r").contains("Refused: A visit would wait") and screen.app.waiting is none
}

test "a long list scrolls, with the way to answer in sight, and takes no other key" {
  plan = all_booked(plan_of([List.filled_by(30, step => job("t{step}"))]))
  var screen = Screen.new(plan)
  top = screen.press("XucxB")
  expect top.contains("t0 in Room 1") and not top.contains("t29 in Room 1")
  bottom = screen.press(down.repeat(60))
  expect bottom.contains("t29's job would be gone") and screen.plan() == plan
  expect [top, bottom].all(shown => shown.contains("releases 30 bookings. Esc changes nothing."))
}

fn Screen.book(edit self, place: Place, day: Str) -> Text {
  _ = @go_to(place)
  flowed(@press("b{clear_field}2027-01-{day}\r"))
}

test "booking and releasing say what they cost, and can be undone" {
  var screen = Screen.new(small_refit())
  _ = screen.go_to(tile)
  expect screen.press("B").contains("That visit isn't booked.")
  expect screen.press("b").contains("2027-01-18")
  expect screen.press("{clear_field}2027-01-25").contains("If booked: 7 more days without a shower")
  shown = screen.press("\r")
  expect shown.contains("Booked: 7 more days without a shower, finishes 7 days later.")
  expect shown.contains("(18 days)") and screen.plan() == small_refit([(tile, 25)])
  expect screen.press("B")
    .contains("Released: 7 fewer days without a shower, finishes 7 days sooner")
  expect screen.plan() == small_refit()
  _ = screen.press("u")
  expect screen.plan() == small_refit([(tile, 25)])
}

test "any job of a shared visit books or releases all of it, from the visit's first day" {
  tied = job("tiler", 2, tie: 1)
  plan = plan_of([[tied], [tied]])
  var screen = Screen.new(plan)
  expect screen.press("lb").contains("2027-01-11")
  _ = screen.press("\r")
  expect screen.plan() == all_booked(plan)
  _ = screen.press("hB")
  expect screen.plan() == plan
}

test "b and B do nothing where there's no job, and a date has to be one" {
  var screen = Screen.new(plan_of([[], [job("tiler")]]))
  expect not screen.press("bB").contains("Book this visit")
  expect screen.book(at(1, 0), "32").contains("Type a date such as") and booked_count(screen) == 0
}

test "a refused booking names what's in the way, and changes nothing" {
  plan = small_refit([(move_pipes, 12)])
  pipes = "(Kitchen: Move pipes) is booked for"
  (place, day, reason) = each(
    (tile, "15", "Bathroom: Skim (plasterer) is still drying"),
    (tile, "23", "at a weekend"),
    (tile, "08", "before the plan's start"),
    (strip_out, "13", pipes),
    (strip_out, "12", pipes),
  )
  var screen = Screen.new(plan)
  shown = screen.book(place, day)
  expect shown.contains("Refused") and shown.contains(reason) and screen.plan() == plan
}

test "a booking that overlaps another is refused, though it would have broken that one anyway" {
  var screen = Screen.new(all_booked(plan_of([[job("tiler"), job("tiler", 3)]])))
  expect screen.book(at(0, 0), "13").contains("Refused: Two booked visits would overlap")
}

test "rebooking a visit lists the others that it breaks" {
  var screen = Screen.new(small_refit())
  _ = screen.book(tile, "18")
  _ = screen.book(fit_shower, "21")
  _ = screen.book(tile, "20")
  expect broken_rows(screen.press("")) == [
    "plumber in Bathroom: booked for Thu 21 Jan 2027",
    "Bathroom: Fit shower would be Mon 25 Jan 2027",
  ]
  _ = screen.press("\r")
  expect screen.plan() == small_refit([(tile, 20)])
  expect screen.app.schedule.span(tile).short_text() == "Wed 20 Jan – Thu 21 Jan"
}

test "releasing a visit can break another, by taking the trade from a job before it" {
  var plan = plan_of([[job("tiler")], [job("tiler"), job("painter")]])
  plan.book([at(0, 0)], samples.date(samples.january(20)))
  plan.book([at(1, 1)], samples.date(samples.january(12)))
  expect broken_rows(Screen.new(plan).press("B")).last()
    == "Room 2: painter's job would be Wed 13 Jan 2027"
}
