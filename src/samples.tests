// Plans for the tests of every module.
import random
import time
import ./days { Day }
import ./plans { Effect, Job, Place, Plan, Room }
import ./refusals
import ./schedules { Refusal, Schedule }

// A Monday.
pub const start = time.Date { year: 2027, month: 1, day: 11 }

// A day of January 2027, or one after it.
pub fn january(day: Int) -> Day { start.day_number() + day - 11 }

pub fn at(room: Size, step: Size) -> Place { Place { room, step } }

pub fn job(trade: Str, work_days: Int = 1, drying_days: Int = 0, tie: Int? = none) -> Job {
  Job { name: "{trade}'s job", trade, work_days, drying_days, tie }
}

// The rooms are called "Room 1" and so on.
pub fn plan_of(lanes: [List<Job>]) -> Plan {
  var plan = Plan { start }
  for index, jobs in lanes { plan.rooms.push(Room { name: "Room {index + 1}", jobs }) }
  plan
}

// A house that has just a hall, with these jobs by name and trade.
pub fn hall_with(jobs: [(Str, Str)]) -> Plan {
  lane = jobs.map(((name, trade)) => Job { name, trade })
  Plan { start, rooms: [Room { name: "Hall", jobs: lane }] }
}

pub fn skim_doors_and_paint() -> Plan {
  hall_with([("Skim", "plasterer"), ("Doors", "joiner"), ("Paint", "painter")])
}

// The only shower is swapped this many times, for the first two days of each week.
pub fn weekly_swaps(count: Size) -> Plan {
  week: List<Job> = [Job { ..job("plumber", 2), shower: :swaps }, job("tiler", 3)]
  var plan = plan_of([List.filled(count, week).flat_map(jobs => jobs)])
  plan.rooms[0].has_sink = true
  plan.rooms[0].has_shower = true
  plan
}

pub fn date(day: Int) -> time.Date { time.Date.from_day_number(day) }

// A small house, with names for its jobs. Each is booked for the day of January that's given.
pub fn small_refit(booked: [(Place, Int)] = []) -> Plan {
  bathroom: List<Job> = [
    Job { name: "Strip out", trade: "plumber", shower: :removes },
    Job { name: "Skim", trade: "plasterer", work_days: 2, drying_days: 3 },
    Job { name: "Tile", trade: "tiler", work_days: 2, drying_days: 1 },
    Job { name: "Fit shower", trade: "plumber", shower: :fits },
  ]
  kitchen: List<Job> = [
    Job { name: "Move pipes", trade: "plumber", work_days: 2 },
    Job { name: "Skim", trade: "plasterer", drying_days: 2 },
    Job { name: "Paint", trade: "painter" },
  ]
  var plan = Plan {
    start,
    rooms: [
      Room { name: "Bathroom", has_shower: true, jobs: bathroom },
      Room { name: "Kitchen", has_sink: true, jobs: kitchen },
    ],
  }

  for (place, day) in booked { plan.job(place).booked = date(january(day)) }
  plan
}

// Where the jobs of `small_refit` are.
pub const strip_out = at(0, 0)
pub const bathroom_skim = at(0, 1)
pub const tile = at(0, 2)
pub const fit_shower = at(0, 3)
pub const move_pipes = at(1, 0)
pub const kitchen_skim = at(1, 1)

// The small refit the other way round, with more to skim in the kitchen and less in the bathroom,
// and an empty hall. The kitchen gets the plumber and the plasterer first, which keeps the shower
// out for longer.
pub fn kitchen_first() -> Plan {
  var plan = small_refit()
  plan.job(kitchen_skim).work_days = 3
  plan.job(bathroom_skim).work_days = 1
  plan.rooms.swap(0, 1)
  plan.rooms.push(Room { name: "Hall" })
  plan
}

// The only shower is disconnected, and then replaced in a visit that also has three days in the
// hall.
pub fn radiators_and_shower() -> Plan {
  hall: List<Job> = [Job { name: "Radiators", trade: "plumber", work_days: 3, tie: 1 }]
  bathroom: List<Job> = [
    Job { name: "Disconnect shower", trade: "electrician", shower: :removes },
    Job { name: "Replace shower", trade: "plumber", shower: :swaps, tie: 1 },
  ]
  Plan {
    start,
    rooms: [
      Room { name: "Hall", jobs: hall },
      Room { name: "Bathroom", has_sink: true, has_shower: true, jobs: bathroom },
    ],
  }
}

// Every visit is booked on its present date.
pub fn all_booked(plan: Plan) -> Plan {
  var booked = copy plan
  for visit in Schedule.of(plan).visits { booked.book(visit.places, date(visit.span.first)) }
  booked
}

// The days of January on which each job is worked, with a list for each room.
pub fn january_dates(schedule: Schedule) -> List<Text> {
  schedule.dates.map(lane => {
    lane.map(span => "{span.first - january(0)}-{span.last - january(0)}").join(" ")
  })
}

pub fn refusal_of(plan: Plan) -> Refusal? {
  _ = Schedule.of(plan) catch refusal { return refusal }
  none
}

// Why the plan is refused, as the owner reads it.
pub fn explained(plan: Plan) -> Text {
  explanation = refusals.explain(plan, refusal_of(plan) else panic("it wasn't refused"))
  ([explanation.title] + explanation.lines).join("\n")
}

// Generated plans have few lengths and ties, so that jobs often meet.
pub type Pick = Int where 0 <= it <= 2

const max_rooms = 8
const trades = ["plumber", "plasterer", "tiler", "painter", "joiner"]

pub data DrawnJob {
  room: u8,
  trade: u8,
  work: Pick,
  drying: Pick,
  tie: Pick,
  sink: Effect,
  shower: Effect,
}

// It has from three to eight rooms, and from three to five trades.
pub data DrawnPlan {
  weekday: u8,
  extra_rooms: u8,
  extra_trades: Pick,
  sinks: [Bool; max_rooms],
  showers: [Bool; max_rooms],
  jobs: List<DrawnJob>,
}

// The plan may have a circle.
pub fn DrawnPlan.plan(self) -> Plan {
  rooms = 3 + Int(@extra_rooms) % (max_rooms - 2)
  var plan = plan_of(List.filled(rooms, List<Job>()))
  plan.start = time.Date.from_day_number(january(11 + @weekday % 7))
  for index, edit room in plan.rooms {
    room.has_sink = @sinks[index]
    room.has_shower = @showers[index]
  }

  for index, drawn in @jobs {
    trade = Int(drawn.trade) % (3 + @extra_trades)
    tie: Int? = if drawn.tie == 0 { none } else { trade * 2 + drawn.tie }
    plan.rooms[Int(drawn.room) % rooms].jobs.push(Job {
      ..job(trades[trade], 1 + drawn.work * drawn.work, drawn.drying * drawn.drying, tie),
      name: "Job {index + 1}",
      sink: drawn.sink,
      shower: drawn.shower,
    })
  }

  plan
}

pub fn DrawnPlan.with_first_jobs(self, count: Size) -> DrawnPlan {
  DrawnPlan { ..self, jobs: @jobs.first_items(count) }
}

pub fn DrawnPlan.without_ties(self) -> DrawnPlan {
  DrawnPlan { ..self, jobs: @jobs.map(drawn => DrawnJob { ..drawn, tie: 0 }) }
}

// With a sink and a shower in the first room alone, there are often several stretches without.
pub fn DrawnPlan.with_one_bathroom(self) -> DrawnPlan {
  var house = DrawnPlan { ..self, sinks: [false; max_rooms], showers: [false; max_rooms] }
  house.sinks[0] = true
  house.showers[0] = true
  for edit drawn in house.jobs {
    if drawn.sink.puts_in or drawn.shower.puts_in { drawn.room = 0 }
  }

  house
}

// The same plan with only those of its ties that can be made, taking them in order.
pub fn DrawnPlan.schedule(self) -> Schedule {
  wanted = @plan()
  var plan = copy wanted
  for place in plan.places() { plan.job(place).tie = none }
  for place in plan.places() {
    plan.job(place).tie = wanted.job(place).tie
    _ = Schedule.of(plan) catch _ { plan.job(place).tie = none }
  }

  Schedule.of(plan)
}

// Each wish picks a visit, and a day that's near to the one that it has.
pub data Wish { visit: u8, delay: u8 }

pub fn Wish.day_for(self, present: Day) -> Day {
  present + [0, 0, 0, 1, 2, 3, 4, 7, 14, -1, -3][Int(@delay) % 11]
}

pub data DrawnBookings { house: DrawnPlan, wishes: List<Wish> }

pub fn DrawnBookings.with_first_wishes(self, count: Size) -> DrawnBookings {
  DrawnBookings { ..self, wishes: @wishes.first_items(count) }
}

// The house's first so many jobs, with those of the wishes that can be kept, taking them in order.
pub fn DrawnBookings.schedule(self, max_jobs: Size) -> Schedule {
  var schedule = @house.with_first_jobs(max_jobs).schedule()
  if schedule.visits.is_empty() { return schedule }
  for wish in @wishes {
    visit = schedule.visits[Int(wish.visit) % schedule.visits.size]
    var plan = copy schedule.plan
    plan.book(visit.places, date(wish.day_for(visit.span.first)))
    schedule = Schedule.of(plan) catch _ { continue }
  }

  schedule
}

// Random ties close a short circle long before a long one, so long ones are made on purpose.
pub data DrawnRing { house: DrawnPlan, seed: u64 }

// Each room gets two more jobs, and the later is tied to the earlier one of another room. Those are
// the only ties, numbered from 0, and they make one circle through all the rooms in some order.
pub fn DrawnRing.plan(self) -> Plan {
  var plan = @house.plan(), rng = random.new(@seed)
  for place in plan.places() { plan.job(place).tie = none }
  var order = List.filled_by(plan.rooms.size, room => room)
  rng.shuffle(edit order)
  for link, room in order {
    var step = 0
    for tie in [link, (link + 1) % order.size] {
      step += rng.below(plan.rooms[room].jobs.size - step + 1)
      linked = job(trades[tie % trades.size], 1, rng.below(2), tie)
      plan.rooms[room].jobs.insert(step, Job { ..linked, name: "Link {tie}" })
      step += 1
    }
  }

  plan
}
