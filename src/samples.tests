// Plans for the tests of every module.
import time
import ./days { Day }
import ./plans { Job, Place, Plan, Room }

// A Monday.
pub const start = time.Date { year: 2027, month: 1, day: 11 }

// A day of January 2027, or one after it.
pub fn january(day: Int) -> Day { start.day_number() + day - 11 }

pub fn at(room: Size, step: Size) -> Place { Place { room, step } }

pub fn job(trade: Str, work_days: Int = 1, drying_days: Int = 0, tie: Int? = none) -> Job {
  Job { name: "{trade}'s job", trade, work_days, drying_days, tie }
}

// The rooms are called "Room 1" and so on.
pub fn plan_of(lanes: [List<Job>]) -> Plan {
  var plan = Plan { start }
  for index, jobs in lanes { plan.rooms.push(Room { name: "Room {index + 1}", jobs }) }
  plan
}
