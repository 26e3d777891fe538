import ./by_hand
import ./plans { Effect, Job, Plan }
import ./samples { DrawnPlan, at, january, job, plan_of }

fn plumbing(shower: Effect, work_days: Int = 1, drying_days: Int = 0) -> Job {
  Job { ..job("plumber", work_days, drying_days), shower }
}

// Every room starts with a shower.
fn house(lanes: [List<Job>]) -> Plan {
  var plan = plan_of(lanes)
  for edit room in plan.rooms { room.has_shower = true }
  plan
}

fn no_shower(plan: Plan) -> List<Text> {
  gaps(Schedule.of(plan), :shower).map(gap => gap_text(gap))
}

test "it's out from the day of its removal to the day it's replaced, weekend included" {
  expect no_shower(house([[job("joiner"), plumbing(:removes), job("tiler", 3), plumbing(:fits)]]))
    == ["Tue 12 Jan – Mon 18 Jan (7 days)"]
}

test "a replacement isn't finished until it's dry" {
  expect no_shower(house([[plumbing(:swaps, 2, 1)]])) == ["Mon 11 Jan – Wed 13 Jan (3 days)"]
}

test "the family manages while another room has one" {
  refit: List<Job> = [plumbing(:removes), job("tiler", 2), plumbing(:fits)]
  expect no_shower(house([refit, []])).is_empty()
  expect no_shower(house([refit, refit])) == ["Tue 12 Jan – Thu 14 Jan (3 days)"]
}

test "gaps that touch are one, and those that don't are two" {
  swap = plumbing(:swaps)
  expect no_shower(house([[swap, swap, job("tiler"), swap]]))
    == ["Mon 11 Jan – Tue 12 Jan (2 days)", "Thu 14 Jan (1 day)"]
}

test "one that's never replaced, or was never there, is out for good" {
  expect no_shower(house([[plumbing(:fits), plumbing(:removes)]]))
    == ["from Tue 12 Jan, with none to come"]
  expect no_shower(plan_of([[job("tiler")]])) == ["from Mon 11 Jan, with none to come"]
  expect no_shower(plan_of([[plumbing(:fits)]])) == ["Mon 11 Jan (1 day)"]
}

test "the gaps agree with living through the work day by day" (
  drawn: DrawnPlan,
  facility: Facility,
) {
  schedule = drawn.schedule()
  found = gaps(schedule, facility)
  until = (schedule.last_day() else january(20)) + 2
  without = by_hand.days_without(schedule, facility, until)
  for day in schedule.plan.start.day_number()..=until {
    expect found.count(gap => gap.first <= day <= gap.last) == if without.has(day) { 1 } else { 0 }
  }
}
