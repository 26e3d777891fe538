import time
import ./by_hand { counted, dates_with_years, days_text }
import ./plans { Job, Place }
import ./samples { DrawnPlan, job, plan_of }
import ./screens { Screen }

test "each trade gets its visits in order, with the days of each job" {
  plan = plan_of([
    [job("tiler", 1, tie: 1), job("plumber")],
    [job("plumber", 3), job("tiler", 2, tie: 1)],
  ])
  expect for_all(Schedule.of(plan)) == """
    PLUMBER: 2 visits, 4 days of work
      Visit 1: Mon 11 Jan – Wed 13 Jan 2027
        Mon 11 Jan – Wed 13 Jan  Room 2: plumber's job
      Visit 3: Fri 15 Jan 2027
        Fri 15 Jan  Room 1: plumber's job

    TILER: 1 visit, 3 days of work
      Visit 2: Thu 14 Jan – Mon 18 Jan 2027
        Thu 14 Jan               Room 1: tiler's job
        Fri 15 Jan – Mon 18 Jan  Room 2: tiler's job

    """
}

test "a name can't send codes to the terminal or start a line" {
  listed = for_all(Schedule.of(plan_of([[Job { name: "a\x1b[2J\nb", trade: "c\x07" }]])))
  expect listed.lines().size == 3 and not listed.has('\x1b') and not listed.has('\x07')
}

expect for_all(Schedule.of(plan_of([[]]))) == "There's nothing to book yet.\n"

// The visits in order, gathered from the plan's ties and the jobs' dates, and not from the
// schedule's own visits. Of two that start on one day, the one with a room further left is first.
fn visits_by_hand(schedule: Schedule) -> List<List<Place>> {
  plan = schedule.plan
  var visits = List<List<Place>>()
  for place in plan.places().sorted_by(listed => schedule.span(listed).first) {
    tie = plan.job(place).tie
    if tie is not none
        and visits.find_where(visit => plan.job(visit[0]).tie == tie) is some(index) {
      visits[index].push(place)
    } else {
      visits.push([place])
    }
  }

  visits.sorted_by(
    visit => (schedule.span(visit[0]).first, visit.map(place => place.room).sorted()[0])
  )
}

// The lines of the lists, with single spaces between their words.
fn lists_by_hand(schedule: Schedule) -> List<Text> {
  (plan, visits) = (schedule.plan, visits_by_hand(schedule))
  var lines = List<Text>()
  for trade in Set.of(plan.places().map(place => plan.job(place).trade)).keys().sorted() {
    var entries = List<Text>(), call_outs = 0, work_days = 0
    for index, visit in visits {
      if plan.job(visit[0]).trade != trade { continue }
      spans = visit.map(place => schedule.dates[place.room][place.step])
      mark = if plan.job(visit[0]).booked is none { "" } else { " (booked)" }
      entries.push(
        "Visit {index + 1}: {dates_with_years(spans[0].first, spans[spans.size - 1].last)}{mark}"
      )
      call_outs += 1
      for at, place in visit {
        names = "{plan.rooms[place.room].name}: {plan.job(place).name}"
        entries.push("{days_text(spans[at].first, spans[at].last)} {names}")
        work_days += plan.job(place).work_days
      }
    }

    if not lines.is_empty() { lines.push("") }
    totals = "{counted(call_outs, "visit")}, {counted(work_days, "day")} of work"
    lines.push("{trade.upper_ascii()}: {totals}")
    lines.append(entries)
  }

  lines
}

test "every job is listed once, under its trade and its visit, with its own dates" (
  drawn: DrawnPlan,
  spans_new_year: Bool,
) {
  var plan = copy drawn.schedule().plan
  if plan.places().is_empty() { return }
  if spans_new_year {
    plan.start = time.Date.from_day_number(plan.start.day_number() - 21)
  }

  schedule = Schedule.of(plan)
  expect for_all(schedule).lines().map(line => screens.flowed(line)) == lists_by_hand(schedule)
}

test "just the booked visits say so, on the screen as in print" (drawn: samples.DrawnBookings) {
  schedule = drawn.schedule(12)
  if schedule.visits.is_empty() { return }
  expected = lists_by_hand(schedule)
  expect for_all(schedule).lines().map(line => screens.flowed(line)) == expected
  shown = Screen.new(schedule.plan, (80, expected.size + 10)).press("4")
  expect shown.count(" (booked)") == by_hand.booked_visits(schedule).size
}

test "the screen shows the lists as they're printed" (drawn: DrawnPlan) {
  schedule = drawn.with_first_jobs(30).schedule()
  printed = for_all(schedule)
  shown = Screen.new(schedule.plan, (80, printed.lines().size + 10)).press("4")
  boxed = shown.lines()
    .filter_map(line => some(Text((try line.strip_prefix("│")).trim_suffix("│").trim_end())))
  expect boxed.join("\n").trim_end() == printed.trim_end()
}
