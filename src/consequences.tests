import ./by_hand { counted }
import ./plans { Facility, Job }
import ./samples { DrawnPlan, at, job, plan_of }
import ./screens { Screen, down, flowed }

// Counts the days without in both schedules, up to a day by which both are done.
fn cost_by_hand(before: Schedule, after: Schedule) -> Text {
  (was_done, now_done) = (by_hand.done_day(before), by_hand.done_day(after))
  until = max(was_done, now_done)
  var cost = ""
  for facility in Facility.all {
    was = by_hand.days_without(before, facility, until).size
    now = by_hand.days_without(after, facility, until).size
    if now > was {
      cost += "{counted(now - was, "more day")} without a {facility.name}, "
    }

    if now < was {
      cost += "{counted(was - now, "fewer day")} without a {facility.name}, "
    }
  }

  if now_done > was_done {
    return "{cost}finishes {counted(now_done - was_done, "day")} later"
  }

  if now_done < was_done {
    return "{cost}finishes {counted(was_done - now_done, "day")} sooner"
  }

  "{cost}finishes the same day"
}

fn small_house(drawn: DrawnPlan) -> Schedule {
  drawn.with_one_bathroom().with_first_jobs(12).schedule()
}

test "a tie that costs days of both says all of it at 80 columns" {
  var plan = plan_of([
    [
      Job { ..job("joiner"), sink: :removes, shower: :removes },
      Job { ..job("plumber"), sink: :fits, shower: :fits },
    ],
    [job("tiler", 3), job("plumber")],
  ])
  plan.rooms[0].has_sink = true
  plan.rooms[0].has_shower = true
  expect flowed(Screen.new(plan).choose_tie(at(0, 1), at(1, 1))).contains(
    "Saves a visit, 2 more days without a sink, 2 more days without a shower, finishes 1 day later."
  )
}

test "a tie costs what was said before and after it's made, and so does untying" (
  drawn: DrawnPlan,
  choice: u8,
) {
  before = small_house(drawn)
  places = before.plan.places()
  pairs = places.flat_map(one => places.map(other => (one, other))).filter(((one, other)) => {
    before.plan.job(one).trade == before.plan.job(other).trade
      and before.visit_index(one) != before.visit_index(other)
  })

  if pairs.is_empty() { return }

  (one, other) = pairs[Int(choice) % pairs.size]
  var screen = Screen.new(before.plan)
  preview = flowed(screen.choose_tie(one, other))
  notice = flowed(screen.press("\r"))
  if screen.app.refusal is some(refusal) {
    expect preview.contains("{refusal.title}.") and screen.plan() == before.plan
    return
  }

  tied = Schedule.of(screen.plan())
  expect tied.visits.size == before.visits.size - 1
  expect preview.contains("Saves a visit, {cost_by_hand(before, tied)}.")
  expect notice.contains("Tied: {cost_by_hand(before, tied)}.")

  untied = flowed(screen.press("T"))
  if screen.app.refusal is none {
    expect untied.contains("Untied: {cost_by_hand(tied, screen.app.schedule)}.")
  }
}

test "moving a room costs what's said" (drawn: DrawnPlan, choice: u8) {
  before = small_house(drawn)
  room = Int(choice) % (before.plan.rooms.size - 1)
  var screen = Screen.new(before.plan)
  _ = screen.go_to(at(room, 0))
  notice = flowed(screen.press("L"))
  cost = if drawn.jobs.is_empty() { "" } else { ": {cost_by_hand(before, screen.app.schedule)}" }
  expect notice.contains("Moved Room {room + 1} right{cost}.")
}

test "a suggestion ties the visits that it names, at the cost that it gives" (
  drawn: DrawnPlan,
  choice: u8,
) {
  before = small_house(drawn)
  var screen = Screen.new(before.plan)
  _ = screen.press("3")
  if screen.app.suggestions.is_empty() { return }

  _ = screen.press(down.repeat(Int(choice) % screen.app.suggestions.size))
  entry = flowed(screen.highlighted())
  _ = screen.press("\r")
  after = screen.app.schedule
  [one, other] = entry.words()
      .filter_map(word => (try word.strip_prefix("#")).to_int())
      .map(number => before.visits[number - 1])
    else panic("it names two visits")
  expect entry.starts_with("{one.trade}: {cost_by_hand(before, after)} #")
  expect after.visit_index(one.places[0]) == after.visit_index(other.places[0])
  expect not cost_by_hand(before, after).contains("more")
}

test "combining says how many visits it saved, and what that cost" (drawn: DrawnPlan) {
  before = small_house(drawn)
  var screen = Screen.new(before.plan)
  notice = flowed(screen.press("c"))
  after = screen.app.schedule
  cost = cost_by_hand(before, after)
  expect not cost.contains("more")
  expect notice.contains(
    if after.plan == before.plan {
      "No further tie was found"
    } else {
      "Combined {before.visits.size} visits into {after.visits.size}: {cost}."
    }
  )
}
