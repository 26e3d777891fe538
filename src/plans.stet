// What the owner enters: rooms, each with a lane of jobs, and the ties between jobs.
import json { Json }
import time
import unicode
import ./days { Day, DryingDays, WorkDays }

pub type Name = Text where not it.is_blank(), "can't be blank"

pub type Facility = sink | shower

// What a job does to its room's sink or shower. One that swaps it takes the old one out and fits
// the new one.
pub table Effect | takes_out: Bool | puts_in: Bool {
  leaves         | false           | false
  removes        | true            | false
  fits           | false           | true
  swaps          | true            | true
}

pub data Job {
  name: Name,
  trade: Name,
  work_days: WorkDays = 1,
  drying_days: DryingDays = 0,
  sink: Effect = :leaves,
  shower: Effect = :leaves,
  // Jobs that have the same number here are done in one visit.
  tie: Int? = none,
  // The first day of the job's whole visit, if that's been agreed with the trade.
  booked: time.Date? = none,
}

// `has_sink` and `has_shower` say what works before any job is done.
pub data Room { name: Name, has_sink: Bool = false, has_shower: Bool = false, jobs: List<Job> = [] }

pub data Plan { start: time.Date, rooms: List<Room> = [] }
pub Plan is Json { is_saved = true }

// Where a job is: its room, and its position in that room's lane.
pub data Place { room: Size, step: Size }

// "Plumber" and "plumber " are one trade.
pub fn trade_name(typed: Str) -> Text { unicode.nfc(unicode.lower(unicode.words(typed).join(" "))) }

pub fn Job.effect_on(self, facility: Facility) -> Effect {
  match facility {
    :sink => @sink
    :shower => @shower
  }
}

pub fn Job.booked_day(self) -> Day? { (try @booked).day_number() }

pub fn Room.starts_with(self, facility: Facility) -> Bool {
  match facility {
    :sink => @has_sink
    :shower => @has_shower
  }
}

// Whether it works once every job above this step is finished and dry.
pub fn Room.works_before(self, step: Size, facility: Facility) -> Bool {
  latest = @jobs[..step].last_where(job => job.effect_on(facility) is not :leaves)
  if latest is some(job) { job.effect_on(facility).puts_in } else { @starts_with(facility) }
}

pub fn Plan.job(self, place: Place) -> edit Job { @rooms[place.room].jobs[place.step] }

// As in "Kitchen: Fit sink".
pub fn Plan.describe(self, place: Place) -> Text { "{@rooms[place.room].name}: {@job(place).name}" }

pub spec fn Plan.has_job(self, place: Place) -> Bool {
  place.room < @rooms.size and place.step < @rooms[place.room].jobs.size
}

// The job that's just before this one in its lane.
pub spec fn Plan.job_above(self, place: Place) -> Place? {
  if @has_job(place) and place.step > 0 { Place { ..place, step: place.step - 1 } } else { none }
}

// The day that the job's visit is booked for, if it is.
pub spec fn Plan.booking_of(self, place: Place) -> Day? {
  if @has_job(place) { @job(place).booked_day() } else { none }
}

pub spec fn Plan.work_days_in(self, places: [Place]) -> Int {
  places.sum(place => if @has_job(place) { @job(place).work_days } else { 0 })
}

// They're the same job, or they're tied.
pub spec fn Plan.shares_visit(self, one: Place, other: Place) -> Bool {
  @has_job(one)
    and @has_job(other)
    and (one == other or (@job(one).tie is not none and @job(one).tie == @job(other).tie))
}

// No job is there twice, or ahead of one that's above it in its lane.
pub spec fn is_in_lane_order(places: [Place]) -> Bool {
  every j in 0..places.size {
    every i in 0..j {
      places[i].room != places[j].room or places[i].step < places[j].step
    }
  }
}

// Room by room, in the order of each lane.
pub fn Plan.places(self) -> List<Place> {
  claim every place: Place { result.has(place) == @has_job(place) }
  claim is_in_lane_order(result)

  var places = List<Place>()
  for room, lane in @rooms {
    for step in 0..lane.jobs.size {
      invariant every place in places {
        @has_job(place) and (place.room < room or (place.room == room and place.step < step))
      }

      invariant every place: Place {
        if @has_job(place) and (place.room < room or (place.room == room and place.step < step)) {
          places.has(place)
        }
      }

      places.push(Place { room, step })
    }
  }

  places
}

// In alphabetical order.
pub fn Plan.trades(self) -> List<Text> {
  var trades = List<Text>()
  for place in @places() { trades.push_unique(@job(place).trade) }
  trades.sorted()
}

// They differ in nothing but their ties.
pub spec fn Plan.has_same_work(self, other: Plan) -> Bool {
  @start == other.start and @rooms.size == other.rooms.size and every index, room in @rooms {
    theirs = other.rooms[index]
    room == Room { ..theirs, jobs: room.jobs }
      and room.jobs.size == theirs.jobs.size
      and every step, job in room.jobs { job == Job { ..theirs.jobs[step], tie: job.tie } }
  }
}

// They differ in nothing but their bookings.
pub spec fn Plan.has_same_jobs(self, other: Plan) -> Bool {
  @start == other.start and @rooms.size == other.rooms.size and every index, room in @rooms {
    theirs = other.rooms[index]
    room == Room { ..theirs, jobs: room.jobs }
      and room.jobs.size == theirs.jobs.size
      and every step, job in room.jobs { job == Job { ..theirs.jobs[step], booked: job.booked } }
  }
}

// It's that plan, less any number of its bookings.
pub spec fn Plan.only_releases(self, wanted: Plan) -> Bool {
  @has_same_jobs(wanted) and every place: Place {
    if @has_job(place) {
      @job(place).booked is none or @job(place).booked == wanted.job(place).booked
    }
  }
}

// These two rooms have changed places. Every lane has the same jobs in the same order, less any
// number of their bookings, and the same jobs share visits.
pub spec fn Plan.swaps_rooms(self, before: Plan, one: Size, other: Size) -> Bool {
  @start == before.start
    and max(one, other) < @rooms.size
    and @rooms.size == before.rooms.size
    and (every index, room in before.rooms {
      @rooms[position_after_swap(index, one, other)].only_releases(room)
    })
    and every a: Place {
      every b: Place {
        @shares_visit(a.after_swap(one, other), b.after_swap(one, other))
          == before.shares_visit(a, b)
      }
    }
}

spec fn position_after_swap(room: Size, one: Size, other: Size) -> Size {
  if room == one { other } else if room == other { one } else { room }
}

spec fn Place.after_swap(self, one: Size, other: Size) -> Place {
  Place { ..self, room: position_after_swap(@room, one, other) }
}

spec fn Room.only_releases(self, before: Room) -> Bool {
  self == Room { ..before, jobs: @jobs }
    and @jobs.size == before.jobs.size
    and every step, job in before.jobs {
      @jobs[step] == job or @jobs[step] == Job { ..job, booked: none }
    }
}

// It's still that swap, whichever bookings are then released.
pub proof fn releasing_keeps_swap(before: Plan, swapped: Plan, one: Size, other: Size) {
  require swapped.swaps_rooms(before, one, other)
  claim every plan: Plan {
    if plan.only_releases(swapped) { plan.swaps_rooms(before, one, other) }
  } by {
    prove every room, lane in swapped.rooms {
      every step, job in lane.jobs {
        plan.rooms[room].jobs[step] == job
          or plan.rooms[room].jobs[step] == Job { ..job, booked: none }
      }
    } by {
      prove plan.has_job(Place { room, step })
    }
  }
}

// The work is the same, and jobs that shared a visit still do.
pub spec fn Plan.only_adds_ties_to(self, before: Plan) -> Bool {
  @has_same_work(before) and every a: Place {
    every b: Place {
      if before.shares_visit(a, b) { @shares_visit(a, b) }
    }
  }
}

// The visits of these two jobs have become one, and every other visit is as it was.
pub spec fn Plan.joins(self, before: Plan, one: Place, other: Place) -> Bool {
  @has_same_work(before) and every a: Place {
    every b: Place {
      @shares_visit(a, b)
        == (before.shares_visit(a, b)
          or (before.shares_visit(a, one) and before.shares_visit(b, other))
          or (before.shares_visit(a, other) and before.shares_visit(b, one)))
    }
  }
}

// Puts two jobs in one visit, along with all that either is tied to.
pub fn Plan.tie(edit self, one: Place, other: Place) {
  claim @joins(old self, one, other)

  tie = @job(one).tie else @unused_tie()
  if @job(other).tie is some(absorbed) {
    for index in 0..@rooms.size {
      invariant every i, room in old @rooms {
        if i < index { @rooms[i].is_renumbered(room, absorbed, tie) } else { @rooms[i] == room }
      }

      @rooms[index].renumber_tie(absorbed, tie)
    }

    prove every place: Place {
      if @has_job(place) {
        @job(place).tie
          == if (old self).job(place).tie == absorbed {
            some(tie)
          } else {
            (old self).job(place).tie
          }
      }
    }
  }

  @job(one).tie = tie
  @job(other).tie = tie
  prove @has_same_work(old self)
  prove every place: Place {
    if @has_job(place) {
      @job(place).tie
        == if (old self).shares_visit(place, one) or (old self).shares_visit(place, other) {
          some(tie)
        } else {
          (old self).job(place).tie
        }
    }
  }
}

// A copy of the plan, with those two jobs tied.
pub fn Plan.with_tie(self, one: Place, other: Place) -> Plan {
  claim result.joins(self, one, other)

  var tied = copy self
  tied.tie(one, other)
  tied
}

spec fn Room.is_renumbered(self, before: Room, from: Int, to: Int) -> Bool {
  self == Room { ..before, jobs: @jobs }
    and @jobs.size == before.jobs.size
    and every step, job in before.jobs {
      @jobs[step] == if job.tie == from { Job { ..job, tie: to } } else { job }
    }
}

fn Room.renumber_tie(edit self, from: Int, to: Int) {
  claim @is_renumbered(old self, from, to)

  for edit job in @jobs {
    if job.tie == from { job.tie = to }
  }
}

fn Plan.unused_tie(self) -> Int {
  claim every place: Place {
    if @has_job(place) { @job(place).tie != result }
  }

  var tie = 1
  while @tie_size(tie) > 0 { tie += 1 }
  tie
}

fn Plan.tie_size(self, tie: Int) -> Int {
  @rooms.sum(room => room.jobs.count(job => job.tie == tie))
}

// A job whose partners have all gone isn't tied any more.
fn Plan.drop_lone_ties(edit self) {
  for place in @places() {
    if @job(place).tie is some(tie) and @tie_size(tie) == 1 { @job(place).tie = none }
  }
}

// Takes a job out of its visit. The others stay together.
pub fn Plan.untie(edit self, place: Place) {
  @job(place).tie = none
  @drop_lone_ties()
}

// A job stays in its visit when it's edited, unless it goes to another trade. Whether its booking
// can stay is for `changes` to say.
pub fn Plan.replace_job(edit self, place: Place, job: Job) {
  if job.trade != @job(place).trade { @untie(place) }
  (tie, booked) = (@job(place).tie, @job(place).booked)
  @job(place) = Job { ..job, tie, booked }
}

// Books these jobs for that date, or releases them if it's none.
pub fn Plan.book(edit self, places: [Place], date: time.Date?) {
  claim if date is none { @only_releases(old self) }

  for place in places { @job(place).booked = date }
}

pub fn Plan.remove_job(edit self, place: Place) {
  @rooms[place.room].jobs.remove(place.step)
  @drop_lone_ties()
}

pub fn Plan.remove_room(edit self, room: Size) {
  @rooms.remove(room)
  @drop_lone_ties()
}
