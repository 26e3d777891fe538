import ./samples { at, job, plan_of }

test "a visit has one trade" {
  plan = plan_of([[job("plumber", tie: 1)], [job("tiler", tie: 1)]])
  expect find(plan, Visits.of(plan)) == MixedTrades { one: at(0, 0), other: at(1, 0) }
}
