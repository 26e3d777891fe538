// Plans for the tests of every module.
import time
import ./days { Day }
import ./plans { Effect, Job, Place, Plan, Room }
import ./schedules { Schedule }

// A Monday.
pub const start = time.Date { year: 2027, month: 1, day: 11 }

// A day of January 2027, or one after it.
pub fn january(day: Int) -> Day { start.day_number() + day - 11 }

pub fn at(room: Size, step: Size) -> Place { Place { room, step } }

pub fn job(trade: Str, work_days: Int = 1, drying_days: Int = 0, tie: Int? = none) -> Job {
  Job { name: "{trade}'s job", trade, work_days, drying_days, tie }
}

// The rooms are called "Room 1" and so on.
pub fn plan_of(lanes: [List<Job>]) -> Plan {
  var plan = Plan { start }
  for index, jobs in lanes { plan.rooms.push(Room { name: "Room {index + 1}", jobs }) }
  plan
}

// Generated plans have few rooms, trades and ties, so that jobs often meet.
pub type Pick = Int where 0 <= it <= 2

pub data DrawnJob {
  room: Pick,
  trade: Pick,
  work: Pick,
  drying: Pick,
  tie: Pick,
  sink: Effect,
  shower: Effect,
}

pub data DrawnPlan { weekday: u8, sinks: [Bool; 3], showers: [Bool; 3], jobs: List<DrawnJob> }

// The plan may have a circle.
pub fn DrawnPlan.plan(self) -> Plan {
  var plan = plan_of([[], [], []])
  plan.start = time.Date.from_day_number(january(11 + @weekday % 7))
  for index, edit room in plan.rooms {
    room.has_sink = @sinks[index]
    room.has_shower = @showers[index]
  }

  for drawn in @jobs {
    tie: Int? = if drawn.tie == 0 { none } else { drawn.trade * 2 + drawn.tie }
    trade = ["plumber", "plasterer", "tiler"][drawn.trade]
    plain = job(trade, 1 + drawn.work * drawn.work, drawn.drying * drawn.drying, tie)
    plan.rooms[drawn.room].jobs.push(Job { ..plain, sink: drawn.sink, shower: drawn.shower })
  }

  plan
}

// The same plan with only those of its ties that can be made, taking them in order.
pub fn DrawnPlan.schedule(self) -> Schedule {
  wanted = @plan()
  var plan = copy wanted
  for place in plan.places() { plan.job(place).tie = none }
  for place in plan.places() {
    plan.job(place).tie = wanted.job(place).tie
    _ = Schedule.of(plan) catch _ { plan.job(place).tie = none }
  }

  Schedule.of(plan)
}
