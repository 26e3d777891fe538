import ./samples { DrawnPlan, Pick, job, plan_of }

test "a trade waits for a second room, and comes back for work that has to dry" {
  (plumber, coat) = (job("plumber"), job("painter", 1, 2))
  schedule = Schedule.of(plan_of([[coat, coat], [plumber, plumber, coat]]))
  expect Set.of(find(schedule, 1)).size == 3
}

test "a room waits for a trade that two refits, tied end to end, will need anyway" {
  (plumber, joiner, tiler) = (job("plumber"), job("joiner"), job("tiler"))
  shared_job = job("plumber", tie: 1)
  plan = plan_of([
    [plumber, joiner, tiler, shared_job],
    [shared_job, joiner, tiler, plumber],
    [tiler],
    [tiler],
  ])
  expect Set.of(find(Schedule.of(plan), 1)).size == 7
}

test "the visits of every round can all be tied at once" (drawn: DrawnPlan, width: Pick) {
  schedule = drawn.schedule()
  found = find(schedule, 1 + width)
  var plan = copy schedule.plan
  for index, visit in schedule.visits {
    for place in visit.places { plan.job(place).tie = found[index] }
  }

  expect Schedule.of(plan).visits.size == Set.of(found).size
}
