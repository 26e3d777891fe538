import ./by_hand
import ./plans { Facility, Job, Plan }
import ./samples {
  DrawnBookings, DrawnPlan, at, fit_shower, job, move_pipes, plan_of, small_refit, strip_out, tile,
}

fn suggested(plan: Plan) -> List<(Place, Place)> {
  suggest(Schedule.of(plan)).map(tie => (tie.one, tie.other))
}

test "the tie that delays the work least comes first" {
  plan =
    plan_of([[job("tiler"), job("painter", 4)], [job("tiler")], [job("joiner", 3), job("tiler")]])
  expect suggested(plan) == [(at(0, 0), at(1, 0)), (at(1, 0), at(2, 1)), (at(0, 0), at(2, 1))]
}

test "a tie that would make a circle isn't suggested" {
  plumber = job("plumber", tie: 1)
  expect suggested(plan_of([[plumber, job("tiler")], [job("tiler"), plumber]])).is_empty()
}

test "a tie that would keep the only sink out for longer isn't suggested" {
  var plan = plan_of([
    [Job { ..job("joiner"), sink: :removes }, Job { ..job("plumber"), sink: :fits }],
    [job("tiler", 4), job("plumber")],
  ])
  plan.rooms[0].has_sink = true
  expect suggested(plan).is_empty()
  plan.rooms[1].has_sink = true
  expect suggested(plan) == [(at(0, 1), at(1, 1))]
}

test "a tie that would make a booked visit slip isn't suggested" {
  expect suggested(small_refit()).has((strip_out, move_pipes))
  expect suggested(small_refit([(tile, 18)])) == [(move_pipes, fit_shower)]
}

test "nothing is tied to a booked visit, even where it could keep its date" {
  expect suggested(small_refit([(tile, 18), (fit_shower, 21)])).is_empty()
}

test "the suggestions are just the ties that save a visit and add no day without" (
  drawn: DrawnPlan,
) {
  check_suggestions(drawn.with_first_jobs(12).schedule())
}

test "with bookings, they're just those that also leave the booked visits alone" (
  drawn: DrawnBookings,
) {
  check_suggestions(drawn.with_first_wishes(3).schedule(12))
}

fn check_suggestions(schedule: Schedule) {
  (before, offered) = (Hardship.of(schedule), suggest(schedule))
  for one in schedule.plan.places() {
    for other in schedule.plan.places() {
      var plan = copy schedule.plan
      plan.tie(one, other)
      tied: Schedule? = Schedule.of(plan) catch _ { none }
      is_good = tied is some(after)
        and after.visits.size == schedule.visits.size - 1
        and by_hand.booked_visits(after) == by_hand.booked_visits(schedule)
        and Hardship.of(after).sink <= before.sink
        and Hardship.of(after).shower <= before.shower
      pair = [schedule.visit_index(one), schedule.visit_index(other)].sorted()
      times_offered = offered.count(
        tie => pair == [schedule.visit_index(tie.one), schedule.visit_index(tie.other)]
      )
      expect times_offered == if is_good { 1 } else { 0 }
    }
  }
}

test "those that leave the fewest days without come first, and then the soonest done" (
  drawn: DrawnPlan,
) {
  schedule = drawn.with_one_bathroom().with_first_jobs(12).schedule()
  outcomes = suggest(schedule)
    .map(tie => with_tie(schedule, tie.one, tie.other) else panic("it can be made"))
  until = outcomes.map(tied => by_hand.done_day(tied)).max() else return
  merits = outcomes.map(tied => {
    without = Facility.all.sum(facility => by_hand.days_without(tied, facility, until).size)
    (without, by_hand.done_day(tied))
  })

  expect merits.is_sorted()
}
