import ./outages
import ./plans { Job, Room }
import ./samples { at, date, january, january_dates, job, plan_of, radiators_and_shower }
import ./schedules { Schedule }
import ./screens { Screen, broken_rows, left }
import ./visits { Visits }

test "a visit fits a sink before it takes one out, and keeps each lane's order" {
  plain = job("plumber", tie: 1)
  var plan =
    plan_of([[plain, Job { ..plain, sink: :removes }], [plain], [Job { ..plain, sink: :fits }]])
  plan.rooms[0].has_sink = true
  expect Visits.of(plan).members == [[at(2, 0), at(1, 0), at(0, 0), at(0, 1)]]
}

test "a room that gains a shower and loses its sink draws with one that's unchanged" {
  plumbing = job("plumber", tie: 1)
  hall = Room { name: "Hall", jobs: [Job { ..plumbing, name: "Radiators", work_days: 3 }] }
  convert = Job { ..plumbing, name: "Convert", sink: :removes, shower: :fits }
  utility = Room { name: "Utility", has_sink: true, jobs: [convert] }
  expect january_dates(Schedule.of(Plan { start: samples.start, rooms: [hall, utility] }))
    == ["11-13", "14-14"]
  expect january_dates(Schedule.of(Plan { start: samples.start, rooms: [utility, hall] }))
    == ["11-11", "12-14"]
}

fn without_shower(schedule: Schedule) -> List<Text> {
  outages.gaps(schedule, :shower).map(gap => outages.gap_text(gap))
}

fn with_plumber_booked() -> Plan {
  var plan = radiators_and_shower()
  plan.book([at(0, 0), at(1, 1)], date(january(12)))
  plan
}

test "a shower that's already out is replaced before the radiators, booked or not" {
  schedule = Schedule.of(each(radiators_and_shower(), with_plumber_booked()))
  expect january_dates(schedule) == ["13-15", "11-11 12-12"]
  expect without_shower(schedule) == ["Mon 11 Jan – Tue 12 Jan (2 days)"]
}

test "so it is if removing it and fitting the new one are two jobs" {
  var plan = radiators_and_shower()
  plan.rooms[1].jobs.push(Job { ..plan.job(at(1, 1)), shower: :fits })
  plan.job(at(1, 1)).shower = :removes
  schedule = Schedule.of(plan)
  expect january_dates(schedule) == ["14-18", "11-11 12-12 13-13"]
  expect without_shower(schedule) == ["Mon 11 Jan – Wed 13 Jan (3 days)"]
}

test "editing an earlier job breaks a booking if that reorders the booked visit's rooms" {
  var screen = Screen.new(with_plumber_booked())
  expect broken_rows(screen.press("le\t\t\t\t\t{left}\r")).first()
    == "plumber in Bathroom, Hall: booked for Tue 12 Jan – Fri 15 Jan 2027"
  expect screen.plan() == with_plumber_booked()

  expect screen.press("\r").contains("Released 1 booking.")
  expect january_dates(screen.app.schedule) == ["12-14", "11-11 15-15"]
  expect without_shower(screen.app.schedule) == ["Fri 15 Jan (1 day)"]
}

test "a booking that counted on the hall's coming first is named, and not moved or dropped" {
  var plan = with_plumber_booked()
  plan.rooms[0].jobs.push(Job { ..job("painter"), booked: date(january(15)) })
  expect samples.refusal_of(plan) is some(:unkept(unkept)) and unkept.places == [at(0, 1)]
}
