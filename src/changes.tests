import ./plans { Job }
import ./samples {
  all_booked, at, bathroom_skim, date, january, january_dates, job, kitchen_skim, plan_of,
  small_refit, tile,
}

// The first job of each booking that the change would break.
fn broken_by(plan: Plan, shift: Shift, change: fn(edit Plan)) -> List<Text> {
  var changed = copy plan
  change(edit changed)
  outcome = Outcome.of(Schedule.of(plan), Change { plan: changed, shift })
  outcome.broken.map(visit => plan.describe(visit.places[0]))
}

test "longer drying breaks only the bookings that it runs into" {
  plan = all_booked(small_refit())
  expect broken_by(plan, :unmoved, (edit new) => new.job(bathroom_skim).drying_days = 4).is_empty()
  expect broken_by(plan, :unmoved, (edit new) => new.job(bathroom_skim).drying_days = 5)
    == ["Bathroom: Tile", "Bathroom: Fit shower"]
}

test "a later start releases one booking at a time, and keeps the rest" {
  before = Schedule.of(all_booked(small_refit()))
  earlier = Outcome.of(before, Change { plan: Plan { ..before.plan, start: date(january(4)) } })
  expect earlier.broken.is_empty() and earlier.schedule.dates == before.dates

  later = Outcome.of(before, Change { plan: Plan { ..before.plan, start: date(january(12)) } })
  expect later.broken.map(visit => visit.places[0]) == List.filled_by(4, step => at(0, step))
  expect january_dates(later.schedule) == ["14-14 15-18 22-25 27-27", "12-13 14-14 18-18"]
}

test "a job's length or trade is part of its booking, but its name and drying aren't" {
  plan = small_refit([(kitchen_skim, 14)])
  skim = plan.job(kitchen_skim)
  (edited, breaks) = each(
    (Job { ..skim, name: "Plaster", drying_days: 9 }, false),
    (Job { ..skim, work_days: 2 }, true),
    (Job { ..skim, trade: "roofer" }, true),
  )
  broken = broken_by(plan, :unmoved, (edit new) => new.replace_job(kitchen_skim, edited))
  expect broken.size == Int(breaks)
}

test "a booking follows its job when others come, go or change places with it" {
  plan = small_refit([(tile, 25), (kitchen_skim, 28)])
  expect broken_by(plan, :added(tile), (edit new) => new.rooms[0].jobs.insert(2, job("a"))) == []
  expect broken_by(plan, :removed(at(0, 0)), (edit new) => new.remove_job(at(0, 0))) == []
  expect broken_by(plan, :swapped(tile, at(0, 1)), (edit new) => new.rooms[0].jobs.swap(1, 2)) == []
  expect broken_by(plan, :removed_room(0), (edit new) => new.remove_room(0)) == ["Bathroom: Tile"]
}

test "a booking is broken if its jobs would be done in another order" {
  tied = job("plumber", tie: 1)
  plan = all_booked(plan_of([[tied], [tied]]))
  expect broken_by(plan, :unmoved, (edit new) => new.job(at(0, 0)).sink = :fits).is_empty()
  expect broken_by(plan, :unmoved, (edit new) => new.job(at(1, 0)).sink = :fits).size == 1
}

test "a circle is refused, though a booking would be missed before it's reached" {
  plan = all_booked(plan_of([[job("a"), job("b"), job("c"), job("d"), job("c")]]))
  expect broken_by(plan, :unmoved, (edit new) => {
    new.job(at(0, 0)).drying_days = 3
    new.tie(at(0, 2), at(0, 4))
  }) fails :circle(_)
}
