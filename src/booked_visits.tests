import time
import ./day_by_day { live_through }
import ./outages { Hardship }
import ./plans { Job }
import ./samples {
  DrawnBookings, Wish, at, date, explained, january, january_dates, job, move_pipes, plan_of,
  refusal_of, small_refit, strip_out, tile,
}
import ./schedules { Schedule }

fn booked(work: Job, day: Int) -> Job { Job { ..work, booked: date(january(day)) } }

expect january_dates(Schedule.of(small_refit())) == ["11-11 12-13 18-19 21-21", "12-13 14-14 18-18"]

test "a booked visit starts on its date, and the rest of its lane follows" {
  expect january_dates(Schedule.of(small_refit([(tile, 25)])))
    == ["11-11 12-13 25-26 28-28", "12-13 14-14 18-18"]
}

test "a visit isn't split around a booked one" {
  schedule = Schedule.of(small_refit([(strip_out, 12)]))
  expect january_dates(schedule) == ["12-12 13-14 18-19 21-21", "13-14 15-15 18-18"]
  expect Hardship.of(schedule).shower == 10
}

test "a visit goes before a booked one if all of it fits, whatever its room" {
  tied = job("tiler", 3, tie: 1)
  plan = plan_of([[tied], [tied], [job("tiler", 5)], [booked(job("tiler"), 18)]])
  expect january_dates(Schedule.of(plan)) == ["19-21", "22-26", "11-15", "18-18"]
}

test "a trade isn't given out in another order to rescue a booking" {
  plan = plan_of([[job("tiler")], [job("tiler"), booked(job("painter"), 12)]])
  expect refusal_of(plan) is some(:unkept(unkept)) and unkept.obstacle == :unfinished(at(1, 0))
}

test "a booking that can't be kept is named, with what's in its way" {
  expect explained(small_refit([(tile, 15)])) == """
    A room wouldn't be ready
    The tiler's visit (Bathroom: Tile) can't start on Fri 15 Jan 2027.
    Bathroom: Skim (plasterer) is still drying until Sat 16 Jan 2027.
    """
  expect explained(small_refit([(move_pipes, 12), (strip_out, 13)])) == """
    Two booked visits would overlap
    The plumber's visit (Bathroom: Strip out) can't start on Wed 13 Jan 2027.
    The plumber's visit (Kitchen: Move pipes) is booked for Tue 12 Jan – Wed 13 Jan 2027.
    """
  expect explained(small_refit([(tile, each(11, 13))]))
    .ends_with("Bathroom: Skim (plasterer) wouldn't be finished.")
  expect explained(small_refit([(tile, 23)])).starts_with("That day is at a weekend")
  expect explained(small_refit([(tile, 8)])).ends_with("The plan starts on Mon 11 Jan 2027.")
}

test "tied jobs have to be booked alike" {
  tied = job("tiler", tie: 1)
  expect explained(plan_of([[booked(tied, 12)], [each(tied, booked(tied, 13))]]))
    .ends_with("Room 2: tiler's job isn't booked for that day.")
}

test "a booking may be on the calendar's last day, but not run past it" {
  last = Job { ..job("tiler"), booked: time.Date { year: 9999, month: 12, day: 31 } }
  expect Schedule.of(plan_of([[last], [job("tiler")]])).last_day() == days.last_day
  expect refusal_of(plan_of([[Job { ..last, work_days: 2 }]])) == :past_calendar
}

test "the dates, or the earliest booking that's missed, agree with living through the plan" (
  drawn: DrawnBookings,
  rash: List<Wish>,
) {
  kept = drawn.schedule(20)
  if kept.visits.is_empty() { return }
  var plan = copy kept.plan
  for wish in rash.first_items(3) {
    visit = kept.visits[Int(wish.visit) % kept.visits.size]
    day = max(wish.day_for(visit.span.first), plan.start.day_number())
    plan.book(visit.places, date(days.work_day_from(day)))
  }

  for tried in [kept.plan, plan] {
    lived = live_through(tried)
    schedule = Schedule.of(tried) catch refusal {
      :unkept(unkept) = refusal else panic("only a booking can be at fault")
      expect lived.missed == unkept.places
      check_obstacle(tried, lived, unkept)
      continue
    }

    expect lived.missed is none
    for place in tried.places() {
      expect lived.ends(place) == (schedule.span(place).first, schedule.span(place).last)
    }
  }
}

fn check_obstacle(plan: Plan, lived: day_by_day.Lived, unkept: Unkept) {
  match unkept.obstacle {
    :other_visit(visit) => {
      expect visit.trade == plan.job(unkept.places[0]).trade and visit.span.has(unkept.day)
      expect plan.job(visit.places[0]).booked == date(visit.span.first)
    }
    :unfinished(place) => {
      expect unkept.places.has(at(place.room, place.step + 1))
      expect not lived.worked.has(place) or lived.ends(place).1 >= unkept.day
    }
    :drying(place, until) => {
      expect unkept.places.has(at(place.room, place.step + 1))
      expect lived.ends(place).1 < unkept.day <= until
      expect until == lived.ends(place).1 + plan.job(place).drying_days
    }
    else => panic("its date is a weekday in the plan")
  }
}

test "booking visits on their present dates moves nothing" (drawn: DrawnBookings, picks: List<u8>) {
  before = drawn.schedule(40)
  if before.visits.is_empty() { return }
  var plan = copy before.plan
  for pick in picks {
    visit = before.visits[Int(pick) % before.visits.size]
    plan.book(visit.places, date(visit.span.first))
    after = Schedule.of(plan)
    expect after.dates == before.dates and after.visits == before.visits
  }
}
