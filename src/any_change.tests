// Makes changes at the keyboard, and compares what's asked and done with a slow model of the rules
// on breaking bookings. The model knows a job by its name, and not by its place.
import ./by_hand
import ./day_by_day { booked_for, laid_out, live_through, meets_a_booking, visits_of }
import ./plans { Place, Plan }
import ./samples { DrawnBookings, Pick, Wish, date }
import ./screens { Screen, broken_rows, clear_field, escape, flowed, right }

type Edit =
  | length(Pick)
  | drying(u8)
  | trade
  | effect(Pick)
  | add
  | raise
  | lower
  | remove
  | remove_room
  | room_left
  | room_right
  | tie(u8)
  | untie
  | start(Wish)
  | book(Wish)
  | release

data Step { job: u8, edit_made: Edit, agrees: Bool }

fn Screen.make(edit self, place: Place, made: Edit, day: Int, new_name: Str) -> Text {
  if made is :tie(choice) {
    plan = @plan()
    partners = plan.places().filter(other => plan.job(other).trade == plan.job(place).trade)
    _ = @choose_tie(place, partners[Int(choice) % partners.size])
  } else {
    _ = @go_to(place)
  }

  @press(match made {
    :length(extra) => "e\t\t{clear_field}{1 + extra}\r"
    :drying(count) => "e\t\t\t{clear_field}{count % 7}\r"
    :trade => "e\t{clear_field}tiler\r"
    :effect(turns) => "e\t\t\t\t{right.repeat(turns)}\r"
    :add => "a{new_name}\tplumber\r"
    :raise => "K"
    :lower => "J"
    :remove => "x"
    :remove_room => "X"
    :room_left => "H"
    :room_right => "L"
    :tie(_) => "\r"
    :untie => "T"
    :start(_) => "d{clear_field}{date(day)}\r"
    :book(_) => "b{clear_field}{date(day)}\r"
    :release => "B"
  })
}

fn place_of(plan: Plan, name: Str) -> Place? {
  plan.places().first_where(place => plan.job(place).name == name)
}

fn visit_of(plan: Plan, place: Place) -> List<Place> {
  visits_of(plan).first_where(visit => visit.has(place)) else panic("it's in a visit")
}

// What the trade agreed to: each job's name, trade and working days.
fn terms(plan: Plan, visit: [Place], first: Int) -> List<(Text, Text, List<Int>)> {
  taken = laid_out(plan, visit, first)
  List.filled_by(
    visit.size,
    i => (Text(plan.job(visit[i]).name), Text(plan.job(visit[i]).trade), taken[i]),
  )
}

// Gives the changed plan those of the old bookings whose terms it leaves as they were.
fn with_unaltered(before: Plan, changed: Plan) -> Plan {
  var plan = copy changed
  for visit in visits_of(before) {
    first = booked_for(before, visit) else continue
    now = visit_of(plan, place_of(plan, before.job(visit[0]).name) else continue)
    if terms(plan, now, first) == terms(before, visit, first) { plan.book(now, date(first)) }
  }

  plan
}

// Returns the plan that's left, or none if the change is refused. `own` is the visit being booked.
fn settled(wanted: Plan, own: [Place]) -> Plan? {
  var plan = copy wanted
  if not own.is_empty() and booked_for(plan, own) is some(day) {
    if not by_hand.is_weekday(day) or day < plan.start.day_number() { return none }
    if meets_a_booking(plan, own, day) { return none }
  }

  while live_through(plan).missed is some(visit) {
    if visit == own { return none }
    plan.book(visit, none)
  }

  plan
}

fn expected_rows(before: Plan, after: Plan, own: [Place]) -> List<Text> {
  (was, now) = (live_through(before), live_through(after))
  var rows = List<Text>()
  for visit in visits_of(before).sorted_by(listed => was.ends(listed[0]).0) {
    first = booked_for(before, visit) else continue
    moved = visit.map(place => place_of(after, before.job(place).name))
    if visit == own or (moved[0] is some(place) and after.job(place).booked is not none) {
      continue
    }

    var rooms = List<Text>()
    for place in visit { rooms.push_unique(before.rooms[place.room].name) }
    agreed = by_hand.dates_with_years(first, was.ends(visit[visit.size - 1]).1)
    rows.push("{before.job(visit[0]).trade} in {rooms.join(", ")}: booked for {agreed}")
    for index, place in visit {
      fate = moved[index].map(new => by_hand.dates_with_years(now.ends(new).0, now.ends(new).1))
      rows.push("{before.describe(place)} would be {fate else "gone"}")
    }
  }

  rows
}

fn Screen.check_step(edit self, step: Step, new_name: Str) {
  before = copy @plan()
  places = before.places()
  if places.is_empty() { return }
  place = places[Int(step.job) % places.size]
  visit = visit_of(before, place)
  day = match step.edit_made {
    :start(wish) => wish.day_for(before.start.day_number())
    :book(wish) => wish.day_for(@app.schedule.span(visit[0]).first)
    else => 0
  }

  var wanted: Plan? = copy before, own = List<Place>()
  if step.edit_made is :book(_) | :release {
    own = visit
    if edit wanted is some(plan) {
      plan.book(own, if step.edit_made is :release { none } else { date(day) })
    }
  } else {
    // The same keys show what the change itself is, in a plan that has nothing booked.
    var unbooked = copy before
    unbooked.book(places, none)
    var twin = Screen.new(unbooked)
    _ = twin.make(place, step.edit_made, day, new_name)
    wanted = if twin.app.refusal is none { with_unaltered(before, twin.plan()) } else { none }
  }

  shown = @make(place, step.edit_made, day, new_name)
  expected = if wanted is some(plan) { settled(plan, own) } else { none }
  rows = if expected is some(after) { expected_rows(before, after, own) } else { [] }
  expect (@app.refusal is none) == (expected is not none)
  expect flowed(broken_rows(shown).join(" ")) == rows.join(" ")
  if not rows.is_empty() {
    expect @plan() == before
    _ = @press(if step.agrees { "\r" } else { escape })
  }

  _ = @press(escape.repeat(2))
  expect @plan() == if rows.is_empty() or step.agrees { expected else before } else { before }
}

test "every change asks about just the bookings that it breaks, and releases no others" (
  drawn: DrawnBookings,
  books_all: Bool,
  steps: List<Step>,
) {
  plan = drawn.schedule(10).plan
  var screen = Screen.new(if books_all { samples.all_booked(plan) } else { plan }, (80, 50))
  for index, step in steps.first_items(4) { screen.check_step(step, "New {index}") }
}

// Generated houses are often too sparse to put a change next to a booking.
test "so does each kind of change, to each job of a house that's tightly or loosely booked" {
  var house = samples.small_refit()
  house.job(samples.kitchen_skim).name = "Patch"
  house.tie(samples.bathroom_skim, samples.kitchen_skim)
  var plan = samples.all_booked(house)
  if each(false, true) {
    plan.start = date(samples.january(4))
    plan.book([samples.strip_out, samples.tile], none)
  }

  wish = Wish { visit: 0, delay: 3 }
  edit_made: Edit = each(
    :length(2),
    :drying(5),
    :trade,
    :effect(1),
    :add,
    :raise,
    :lower,
    :remove,
    :remove_room,
    :room_left,
    :room_right,
    :tie(0),
    :untie,
    :start(wish),
    :book(wish),
    :book(Wish { ..wish, delay: 9 }),
    :release,
  )
  var screen = Screen.new(plan, (80, 30))
  screen.check_step(Step { job: u8(each(0..7)), edit_made, agrees: true }, "New")
}
