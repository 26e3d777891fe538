import ./samples { job, plan_of }

test "a visit is held up until all of its rooms have reached it" {
  plan = plan_of([[job("tiler", tie: 1)], [job("plumber"), job("tiler", tie: 1)]])
  expect hold_up(plan, Visits.of(plan), [0, 0], 0) == Wait { room: 1, earlier: 0, later: 1 }
  expect hold_up(plan, Visits.of(plan), [0, 1], 0) is none
}

test "a circle leaves out a visit that only waits for it" {
  plan = plan_of([
    [job("painter", tie: 3)],
    [job("plumber", tie: 1), job("tiler", tie: 2), job("painter", tie: 3)],
    [job("tiler", tie: 2), job("plumber", tie: 1)],
  ])
  expect circle_from(plan, Visits.of(plan), [0, 0, 0], 0).waits
    == [Wait { room: 1, earlier: 0, later: 1 }, Wait { room: 2, earlier: 0, later: 1 }]
}
