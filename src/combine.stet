// Searches for the set of ties that leaves the fewest visits while keeping the house livable.
//
// There are too many sets to try, so this is a beam search. It takes the visits in order of date,
// and leaves each alone or ties it to an earlier one, keeping only the best plans so far.
//
// That's short-sighted, since a tie that saves a visit now may rule out several later. So it's run
// again with just the ties that `rounds` has found to go well together.
//
// Both would tie two bathrooms' first jobs together long before they came to the tie that staggers
// them. So it's also run from a few plans that begin with such a tie, which `handovers` finds.
import ./handovers
import ./outages { Hardship }
import ./plans { Facility, Place, Plan }
import ./rounds
import ./schedules { Schedule }
import ./suggestions { suggest, with_tie }

// Divided by the square of the number of jobs, this is how many plans the search keeps, so that it
// takes about as long for a large house as for a small one.
const effort = 500_000

// For each facility, this many handovers are dated, and the best few of those share one search's
// width between them. So together they take less time than the other searches do.
const handovers_dated = 100
const handovers_searched = 4

data Candidate { schedule: Schedule, rank: Rank }

// Lower is better, and earlier fields count first. So a call-out is worth paying for to keep a sink
// or a shower working throughout, but not just to shorten a gap that's there anyway.
data Rank { is_harder: Bool, facilities_lost: Size, visits: Size, days_without: Int, last_day: Int }
Rank is Ordered

spec fn Candidate.comes_from(self, original: Schedule) -> Bool {
  @schedule.plan.only_adds_ties_to(original.plan)
    and @rank.is_harder == not outages.adds_no_day_without(original, @schedule)
}

fn Candidate.of(take schedule: Schedule, limit: Hardship) -> Candidate {
  claim result.schedule == old schedule
  claim result.rank.is_harder
    == (outages.days_without(old schedule, :sink) > limit.sink
      or outages.days_without(old schedule, :shower) > limit.shower)

  hardship = Hardship.of(schedule)
  rank = Rank {
    is_harder: not hardship.is_within(limit),
    facilities_lost: [hardship.sink, hardship.shower].count(days => days > 0),
    visits: schedule.visits.size,
    days_without: hardship.total(),
    last_day: schedule.last_day() else panic("only a plan with jobs is searched"),
  }

  Candidate { schedule, rank }
}

// Which plans a search keeps. Closing a gap can take several ties that each only shorten it, and a
// search that goes by rank would drop those along the way.
type Guide = by_rank | by_days_without

fn Guide.key(self, rank: Rank) -> (Bool, Int, Rank) {
  (rank.is_harder, if self is :by_days_without { rank.days_without } else { 0 }, rank)
}

// The owner's ties are kept, and nothing is left to suggest afterward.
pub fn combine(schedule: Schedule) -> Schedule {
  claim result.plan.only_adds_ties_to(schedule.plan)
  claim outages.adds_no_day_without(schedule, result)
  claim suggestions.has_no_harmless_tie(result)

  jobs = schedule.plan.places().size
  if jobs == 0 { return schedule }

  best_found(schedule, max(1, effort / jobs / jobs))
}

fn best_found(original: Schedule, width: Size) -> Schedule {
  proved require width > 0
  claim result.plan.only_adds_ties_to(original.plan)
  claim outages.adds_no_day_without(original, result)
  claim suggestions.has_no_harmless_tie(result)

  plain = search_from_scratch(original, width)
  best = with_missed_ties(original, plain)
  staggered = search_from_handovers(original, width) else return best.schedule
  if plain.rank <= staggered.rank { return best.schedule }

  // The missed ties may put the plain one ahead after all.
  rival = with_missed_ties(original, staggered)
  if rival.rank < best.rank { rival.schedule } else { best.schedule }
}

fn with_missed_ties(original: Schedule, found: Candidate) -> Candidate {
  proved require found.comes_from(original) and not found.rank.is_harder
  claim result.comes_from(original) and not result.rank.is_harder
  claim suggestions.has_no_harmless_tie(result.schedule)

  var best = copy found.schedule
  while suggest(best).first() is some(missed) {
    invariant best.plan.only_adds_ties_to(original.plan)
    invariant outages.adds_no_day_without(original, best)

    best = with_tie(best, missed.one, missed.other) else panic("a suggested tie can be made")
  }

  Candidate.of(best, Hardship.of(original))
}

fn search_from_scratch(schedule: Schedule, width: Size) -> Candidate {
  proved require width > 0
  claim result.comes_from(schedule) and not result.rank.is_harder

  start = Candidate.of(schedule, Hardship.of(schedule))
  one_group = List.filled(schedule.visits.size, Size(0))
  by_round = rounds.find(schedule, width)
  var found = List<Candidate>()
  for guide in Guide.all {
    invariant every candidate in found { candidate.comes_from(schedule) }

    found += search(schedule, start, one_group, guide, width)
    found += search(schedule, start, by_round, guide, width)
  }

  found.min_by(candidate => candidate.rank) else panic("a search keeps a plan")
}

// A house may need one handover for its sinks and another for its showers, so the showers' are also
// tried on top of the best for the sinks.
fn search_from_handovers(original: Schedule, width: Size) -> Candidate? {
  proved require width > 0
  claim if result is some(candidate) { candidate.comes_from(original) }

  count = min(width, handovers_searched)
  share = max(1, width / handovers_searched)
  var found = List<Lead>()
  for facility in Facility.all {
    invariant every lead in found {
      lead.start.comes_from(original) and lead.end.comes_from(original)
    }

    var bases: List<Plan> = [original.plan]
    if found.min_by(lead => lead.end.rank) is some(best) { bases.push(best.start.schedule.plan) }
    starts = with_handovers(original, bases, facility)
    for start in starts.first_items(count) {
      by_round = rounds.find(start.schedule, share)
      found.push(Lead { start, end: search(original, start, by_round, :by_days_without, share)[0] })
    }
  }

  (try found.min_by(lead => lead.end.rank)).end
}

// A plan with a handover, and the best that a search from it found.
data Lead { start: Candidate, end: Candidate }

// Each of these plans with each handover made, beginning with the most livable.
fn with_handovers(original: Schedule, bases: [Plan], facility: Facility) -> List<Candidate> {
  proved require every base in bases { base.only_adds_ties_to(original.plan) }
  claim every candidate in result { candidate.comes_from(original) }

  limit = Hardship.of(original)
  var tied = Tied {}
  for handover in handovers.find(original.plan, facility).first_items(handovers_dated) {
    for base in bases {
      tied.add_each(original, limit, base, [handover.one], handover.other)
    }
  }

  tied.dated.sorted_by(candidate => Guide.by_days_without.key(candidate.rank))
}

// Adds ties to `start`. `groups` has a number for each of its visits, and only those that have the
// same one are tied.
//
// A plan that's harder on the family stays in the beam if there's room, since a later tie may mend
// it. It can't beat a start that's no harder, because that can always be left as it is. A plan that
// breaks a booking is kept for the same reason, in any room that's still left.
fn search(
  original: Schedule,
  start: Candidate,
  groups: [Size],
  guide: Guide,
  width: Size,
) -> List<Candidate> {
  proved require width > 0 and start.comes_from(original)
  claim every candidate in result { candidate.comes_from(original) }
  claim result.size > 0 and (start.rank.is_harder or not result[0].rank.is_harder)

  limit = Hardship.of(original)
  schedule = start.schedule
  var beam: List<Candidate> = [start], unkept = List<Plan>()
  for index, visit in schedule.visits {
    invariant every plan in unkept { plan.only_adds_ties_to(original.plan) }

    // Both guides sort harder plans last, so one that's no harder always survives the cut.
    invariant beam.size > 0 and (start.rank.is_harder or not beam[0].rank.is_harder)

    if schedule.is_booked(visit.places[0]) { continue }
    var earlier = List<Place>()
    for other, before in schedule.visits[..index] {
      if before.trade == visit.trade
          and groups[other] == groups[index]
          and not schedule.is_booked(before.places[0]) {
        earlier.push(before.places[0])
      }
    }

    var tied = Tied {}
    for candidate in beam {
      tied.add_each(original, limit, candidate.schedule.plan, earlier, visit.places[0])
    }

    for plan in unkept {
      invariant tied.comes_from(original)

      tied.add_each(original, limit, plan, earlier, visit.places[0])
    }

    beam.append(take tied.dated)
    beam.sort_by(candidate => guide.key(candidate.rank))
    beam.truncate(width)
    unkept.append(take tied.unkept)
    unkept.truncate(width - beam.size)
  }

  beam
}

// Plans that have one more tie. Those that break a booking have no dates.
data Tied { dated: List<Candidate> = [], unkept: List<Plan> = [] }

spec fn Tied.comes_from(self, original: Schedule) -> Bool {
  (every candidate in @dated { candidate.comes_from(original) })
    and every plan in @unkept { plan.only_adds_ties_to(original.plan) }
}

// Tries tying the job at `place` to each of these partners' visits. `from` is the original plan
// with the ties so far, and `limit` is the original's hardship.
fn Tied.add_each(
  edit self,
  original: Schedule,
  limit: Hardship,
  from: Plan,
  partners: [Place],
  place: Place,
) {
  proved require @comes_from(original) and from.only_adds_ties_to(original.plan)
  proved require limit.sink == outages.days_without(original, :sink)
  proved require limit.shower == outages.days_without(original, :shower)
  claim @comes_from(original)

  for partner in one_per_visit(from, partners) {
    invariant @comes_from(original)

    // Dating uses up the tied plan. Few ties break a booking, so it's quicker to tie those again
    // than to keep a spare copy of every one.
    schedule = Schedule.of(from.with_tie(partner, place)) catch refusal {
      if refusal is :unkept(_) { @unkept.push(from.with_tie(partner, place)) }
      continue
    }

    @dated.push(Candidate.of(schedule, limit))
  }
}

fn one_per_visit(plan: Plan, places: [Place]) -> List<Place> {
  var seen = Set<Int>(), chosen = List<Place>()
  for place in places {
    if plan.job(place).tie is some(tie) {
      if seen.has(tie) { continue }
      seen.add(tie)
    }

    chosen.push(place)
  }

  chosen
}
