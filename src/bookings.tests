import ./plans { Job }
import ./samples { job, plan_of }

test "each trade gets its visits in order, with the days of each job" {
  plan = plan_of([
    [job("tiler", 1, tie: 1), job("plumber")],
    [job("plumber", 3), job("tiler", 2, tie: 1)],
  ])
  expect for_all(Schedule.of(plan)) == """
    PLUMBER: 2 visits, 4 days of work
      Visit 1: Mon 11 Jan – Wed 13 Jan 2027
        Mon 11 Jan – Wed 13 Jan  Room 2: plumber's job
      Visit 3: Fri 15 Jan 2027
        Fri 15 Jan  Room 1: plumber's job

    TILER: 1 visit, 3 days of work
      Visit 2: Thu 14 Jan – Mon 18 Jan 2027
        Thu 14 Jan               Room 1: tiler's job
        Fri 15 Jan – Mon 18 Jan  Room 2: tiler's job

    """
}

test "a name can't send codes to the terminal or start a line" {
  listed = for_all(Schedule.of(plan_of([[Job { name: "a\x1b[2J\nb", trade: "c\x07" }]])))
  expect listed.lines().size == 3 and not listed.has('\x1b') and not listed.has('\x07')
}

expect for_all(Schedule.of(plan_of([[]]))) == "There's nothing to book yet.\n"
