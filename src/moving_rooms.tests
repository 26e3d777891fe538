// Moves rooms left and right at the keyboard.
import ./day_by_day { live_through }
import ./plans { Place }
import ./samples {
  DrawnBookings, all_booked, at, date, january, january_dates, job, kitchen_first, plan_of,
}
import ./screens { Screen, broken_rows, clear_field, escape, shift_left, shift_right }

const kitchen_first_dates: List<Text> = ["11-12 13-15 18-18", "13-13 18-18 22-25 27-27", ""]
const bathroom_first_dates: List<Text> = ["11-11 12-12 18-19 21-21", "12-13 14-18 21-21", ""]

fn Screen.rooms(self) -> Text { @plan().rooms.map(room => room.name).join(", ") }

fn Screen.dates(self) -> List<Text> { january_dates(@app.schedule) }

// Jobs change places here, so they go by name, as in "Bathroom: Tile".
fn Screen.find(self, name: Str) -> Place {
  plan = @plan()
  plan.places().first_where(place => plan.describe(place) == name) else panic("no job is {name}")
}

fn Screen.press_on(edit self, name: Str, keys: Str) -> Text {
  _ = @go_to(@find(name))
  @press(keys)
}

test "a room moves left with the cursor, says what that saves, and is one step to undo" {
  key = each("H", shift_left)
  var screen = Screen.new(kitchen_first())
  expect screen.press_on("Bathroom: Tile", key)
    .contains("Moved Bathroom left: 4 fewer days without a shower, finishes 6 days sooner.")
  expect screen.rooms() == "Bathroom, Kitchen, Hall" and screen.dates() == bathroom_first_dates
  expect screen.highlighted().contains("Tile")

  expect not screen.press(key).contains("Moved")
  expect screen.press("u").contains("No shower: Wed 13 Jan – Wed 27 Jan (15 days)")
  expect screen.plan() == kitchen_first() and screen.dates() == kitchen_first_dates
  expect screen.app.cursor == screen.find("Bathroom: Tile")
}

test "a room moves right, even if that adds days without" {
  key = each("L", shift_right)
  var screen = Screen.new(kitchen_first())
  expect screen.press_on("Kitchen: Paint", key).contains("Moved Kitchen right: 4 fewer days")
  expect screen.rooms() == "Bathroom, Kitchen, Hall" and screen.dates() == bathroom_first_dates
  expect screen.press_on("Bathroom: Strip out", key)
    .contains("Moved Bathroom right: 4 more days without a shower, finishes 6 days later.")
  expect screen.dates() == kitchen_first_dates
}

test "a shared visit takes its rooms in their new order" {
  var screen = Screen.new(kitchen_first())
  _ = screen.choose_tie(screen.find("Kitchen: Skim"), screen.find("Bathroom: Skim"))
  _ = screen.press("\r")
  expect screen.dates() == ["11-12 14-18 21-21", "13-13 19-19 25-26 28-28", ""]
  shown = screen.press_on("Bathroom: Tile", "H")
  expect screen.dates() == ["11-11 14-14 18-19 21-21", "12-13 15-19 22-22", ""]
  expect shown.contains("5 fewer days without a shower") and shown.contains("(11 days)")
  expect shown.contains("6 visits · done Fri 22 Jan")
}

test "the room that loses its shower still comes last in a shared visit" {
  var screen = Screen.new(kitchen_first())
  _ = screen.choose_tie(screen.find("Kitchen: Move pipes"), screen.find("Bathroom: Strip out"))
  _ = screen.press("\r")
  before = screen.dates()
  expect screen.press_on("Bathroom: Tile", "H")
    .contains("Moved Bathroom left: finishes the same day.")
  expect screen.rooms() == "Bathroom, Kitchen, Hall"
  expect screen.dates() == [before[1], before[0], before[2]]
}

test "a booking goes with its room" {
  var screen = Screen.new(kitchen_first())
  _ = screen.press_on("Kitchen: Paint", "b{clear_field}2027-02-01\r")
  expect screen.press_on("Bathroom: Tile", "H")
    .contains("Moved Bathroom left: 4 fewer days without a shower, finishes the same day.")
  expect screen.dates() == ["11-11 12-12 18-19 21-21", "12-13 14-18 32-32", ""]
  expect screen.plan().job(at(1, 2)).booked == date(january(32))
}

test "a room with no jobs moves like any other" {
  var screen = Screen.new(kitchen_first())
  expect screen.press("llLu").contains("There's nothing to undo.")
  expect screen.press("H").contains("Moved Hall left: finishes the same day.")
  expect screen.rooms() == "Kitchen, Hall, Bathroom" and screen.highlighted().contains("No jobs")
  expect screen.dates() == [kitchen_first_dates[0], "", kitchen_first_dates[1]]
}

test "no room moves while a tie is being chosen, or outside the lanes" {
  var screen = Screen.new(kitchen_first())
  shown = screen.press_on(each("Kitchen: Paint", "Bathroom: Tile"), each("t", "2", "3", "4", "?"))
  expect screen.press(each("H", "L", shift_left, shift_right)) == shown
  expect screen.plan() == kitchen_first()
}

test "with no rooms nothing moves, and with no jobs there's no cost to tell" {
  var screen = Screen.new(plan_of([]))
  expect screen.press("HLu").contains("There's nothing to undo.")
  expect screen.press("rKitchen\rrBathroom\rH").contains("Moved Bathroom left.")
  expect screen.rooms() == "Bathroom, Kitchen"
}

test "the calendar lists the rooms in their new order" {
  rows = Screen.new(kitchen_first()).press("L2").lines()[6..9].map(row => Text(row.cut(' ').0))
  expect rows == ["Bathroom", "Kitchen", "Hall"]
}

test "the selected job stays in view as its room crosses a wide board" {
  long_lane = List.filled_by(9, step => job("t{step}"))
  var screen = Screen.new(plan_of([long_lane] + List.filled(6, [job("tiler")])))
  _ = screen.go_to(at(0, 8))
  for key in "LLLLLLHHHHHH".chars {
    expect screen.press("{key}").contains("Moved Room 1")
    expect screen.highlighted().contains("t8's job")
  }
}

test "moving a room past one that's just like it is a step to undo too" {
  var screen = Screen.new(plan_of([]))
  expect screen.press("rBedroom\rrBedroom\rH").contains("Moved Bedroom left.")
  _ = screen.press("u")
  expect screen.rooms() == "Bedroom, Bedroom" and screen.app.cursor == at(1, 0)
}

test "a move that breaks a booking waits for Enter, and is undone in one step" {
  var screen = Screen.new(kitchen_first())
  _ = screen.press_on("Kitchen: Paint", "b{clear_field}2027-01-18\r")
  plan = copy screen.plan()
  expect broken_rows(screen.press_on("Bathroom: Tile", "H"))
    == ["painter in Kitchen: booked for Mon 18 Jan 2027", "Kitchen: Paint would be Thu 21 Jan 2027"]
  _ = screen.press("L{escape}")
  expect screen.plan() == plan and screen.app.cursor == screen.find("Bathroom: Tile")

  expect screen.press("H\r").contains("Released 1 booking. Moved Bathroom left: 4 fewer days")
  expect screen.dates() == bathroom_first_dates and screen.app.cursor == at(0, 2)
  _ = screen.press("u")
  expect screen.plan() == plan
}

test "a move that reorders the rooms within a booked visit breaks it" {
  plan = all_booked(plan_of([[job("tiler", tie: 1)], [job("tiler", 2, tie: 1)]]))
  expect broken_rows(Screen.new(plan).press("L")) == [
    "tiler in Room 1, Room 2: booked for Mon 11 Jan – Wed 13 Jan 2027",
    "Room 1: tiler's job would be Wed 13 Jan 2027",
    "Room 2: tiler's job would be Mon 11 Jan – Tue 12 Jan 2027",
  ]
}

test "after any moves, the plan is dated as if its rooms had been entered in that order" (
  drawn: DrawnBookings,
  choices: List<u8>,
) {
  var screen = Screen.new(drawn.schedule(12).plan)
  for choice in choices.first_items(4) {
    var entered = copy screen.plan()
    room = 1 + Int(choice) % (entered.rooms.size - 1)
    moved = entered.rooms.remove(room)
    entered.rooms.insert(room - 1, moved)

    _ = screen.go_to(at(room, 0))
    _ = screen.press("H")
    if screen.app.waiting is not none {
      // Which bookings have to go is tested in any_change.tests.
      _ = screen.press("\r")
      entered.book(entered.places().filter(place => not screen.app.schedule.is_booked(place)), none)
    }

    expect screen.plan() == entered
    lived = live_through(entered)
    for place in entered.places() {
      span = screen.app.schedule.span(place)
      expect lived.ends(place) == (Int(span.first), Int(span.last))
    }
  }
}
