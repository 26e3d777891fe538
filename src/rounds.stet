// Looks for a short sequence of call-outs that gets every lane done, without regard to dates, sinks
// or showers. In each round one trade comes, and does all of its visits that are ready.
//
// This is a beam search too, but all the plans that it compares have had as many rounds, and it
// judges them by the work that's left. So it sees when a trade should wait for more rooms.
import ./plans { Job, Place }
import ./schedules { Schedule }

// In which round each job is done. It has a list for each room, for its first so many jobs.
type Progress { rounds: List<List<Size>> }

// Returns a round for each of the schedule's visits. Those that have the same one are for one
// trade, and all of them can be tied at once without making a circle.
pub fn find(schedule: Schedule, width: Size) -> List<Size> {
  require width > 0
  claim result.size == schedule.visits.size

  needed = calls_from_each_job(schedule)
  unstarted = Progress { rounds: List.filled(schedule.plan.rooms.size, List<Size>()) }
  var beam: List<Progress> = [unstarted], round = 0
  while not beam[0].next_trades(schedule).is_empty() {
    var seen = Set<List<Size>>(), reached = List<((Int, Int), Progress)>()
    for progress in beam {
      for trade in progress.next_trades(schedule) {
        next = progress.after_round(schedule, trade, round) else continue
        done: List<Size> = next.rounds.map(lane => lane.size)
        if seen.has(done) { continue }
        seen.add(done)
        reached.push((next.work_left(needed), next))
      }
    }

    reached.sort_by(entry => entry.0)
    beam = reached.first_items(width).map(entry => entry.1)
    round += 1
  }

  schedule.visits.map(visit => beam[0].rounds[visit.places[0].room][visit.places[0].step])
}

// The trades that some room is waiting for.
fn Progress.next_trades(self, schedule: Schedule) -> List<Text> {
  var trades = List<Text>()
  for room, lane in schedule.plan.rooms {
    if lane.jobs.get(@rounds[room].size) is some(job) { trades.push_unique(job.trade) }
  }

  trades
}

// Returns none if that trade has nothing that's ready.
fn Progress.after_round(self, schedule: Schedule, trade: Str, round: Size) -> Progress? {
  var next = copy self

  // The visits are in order of date, so each comes after any that it could follow on from.
  for visit in schedule.visits {
    if visit.trade == trade and next.is_ready(schedule, visit.places, round) {
      for place in visit.places { next.rounds[place.room].push(round) }
    }
  }

  if next == self { none } else { next }
}

fn Progress.is_ready(self, schedule: Schedule, places: [Place], round: Size) -> Bool {
  places.all(place => {
    done = @rounds[place.room]
    if place.step > done.size { return places.has(Place { ..place, step: place.step - 1 }) }
    place.step == done.size
      and (done.last() != round or can_follow_on(schedule.plan.rooms[place.room].jobs, place.step))
  })
}

// One visit could do both this job and the one above it.
fn can_follow_on(jobs: [Job], step: Size) -> Bool {
  step > 0 and jobs[step - 1].trade == jobs[step].trade and jobs[step - 1].drying_days == 0
}

// How often each trade has to come, at the least.
type Calls { by_trade: Map<Text, Int> = Map() }

fn Calls.raise(edit self, trade: Str, count: Int) {
  if count > (@by_trade.get(trade) else 0) { @by_trade[trade] = count }
}

// For each job, the calls that its visit and all that wait for it need. That follows ties from room
// to room, so two refits that are tied end to end need about twice as many as one.
fn calls_from_each_job(schedule: Schedule) -> List<List<Calls>> {
  var needed = schedule.plan.rooms.map(room => List.filled(room.jobs.size, Calls {}))
  for visit in reverse schedule.visits {
    var calls = Calls {}
    calls.raise(visit.trade, 1)
    for place in visit.places {
      below = needed[place.room].get(place.step + 1) else continue
      has_to_return = not can_follow_on(schedule.plan.rooms[place.room].jobs, place.step + 1)
      for trade, count in below.by_trade {
        calls.raise(trade, count + Int(has_to_return and trade == visit.trade))
      }
    }

    for place in visit.places { needed[place.room][place.step] = copy calls }
  }

  needed
}

// The fewest rounds that could still do, and then the number of jobs left. Each trade has to come
// at least as often as the room that needs it most often does.
fn Progress.work_left(self, needed: [List<Calls>]) -> (Int, Int) {
  var calls = Calls {}, jobs_left = 0
  for room, lane in needed {
    first = @rounds[room].size
    next = lane.get(first) else continue
    for trade, count in next.by_trade { calls.raise(trade, count) }
    jobs_left += lane.size - first
  }

  (calls.by_trade.values().sum(), jobs_left)
}
