// Searches for the set of ties that leaves the fewest visits while keeping the house livable.
//
// There are too many sets to try, so this is a beam search. It takes the visits in order of date,
// and leaves each alone or ties it to an earlier one, keeping only the best plans so far.
//
// That's short-sighted, since a tie that saves a visit now may rule out several later. So it's run
// again with just the ties that `rounds` has found to go well together.
//
// Both would tie two bathrooms' first jobs together long before they came to the tie that staggers
// them. So it's also run from a few plans that begin with such a tie, which `handovers` finds.
import ./handovers
import ./outages { Hardship }
import ./plans { Facility, Place, Plan }
import ./ranking { Candidate, Guide }
import ./rounds
import ./schedules { Schedule }
import ./suggestions { suggest, with_tie }

// Divided by the square of the number of jobs, this is how many plans the search keeps, so that it
// takes about as long for a large house as for a small one.
const effort = 500_000

// For each facility, this many handovers are dated, and the best few of those share one search's
// width between them. So together they take less time than the other searches do.
const handovers_dated = 100
const handovers_searched = 4

// The owner's ties are kept, and nothing is left to suggest afterward.
pub fn combine(schedule: Schedule) -> Schedule {
  claim result.plan.only_adds_ties_to(schedule.plan)
  claim outages.adds_no_day_without(schedule, result)
  claim suggestions.has_no_harmless_tie(result)

  jobs = schedule.plan.places().size
  if jobs == 0 { return schedule }

  best_found(schedule, max(1, effort / jobs / jobs))
}

fn best_found(schedule: Schedule, width: Size) -> Schedule {
  proved require width > 0
  claim result.plan.only_adds_ties_to(schedule.plan)
  claim outages.adds_no_day_without(schedule, result)
  claim suggestions.has_no_harmless_tie(result)

  original = Candidate.original(schedule)
  plain = search_from_scratch(original, width)
  best = with_missed_ties(plain)
  staggered = search_from_handovers(original, width) else return best.schedule
  if plain.rank <= staggered.rank { return best.schedule }

  // The missed ties may put the plain one ahead after all.
  rival = with_missed_ties(staggered)
  if rival.rank < best.rank { rival.schedule } else { best.schedule }
}

fn search_from_scratch(original: Candidate, width: Size) -> Candidate {
  proved require width > 0 and not original.rank.is_harder
  claim result.comes_from(original) and not result.rank.is_harder

  all_in_one_round = List.filled(original.schedule.visits.size, Size(0))
  round_of = rounds.find(original.schedule, width)
  var found = List<Candidate>()
  for guide in Guide.all {
    invariant every candidate in found { candidate.comes_from(original) }

    found += search(original, all_in_one_round, guide, width)
    found += search(original, round_of, guide, width)
  }

  found.min_by(candidate => candidate.rank) else panic("a search keeps a plan")
}

// Makes the best suggestion, again and again, until there's none.
fn with_missed_ties(found: Candidate) -> Candidate {
  proved require not found.rank.is_harder
  claim result.comes_from(found) and not result.rank.is_harder
  claim suggestions.has_no_harmless_tie(result.schedule)

  var best = copy found.schedule
  while suggest(best).first() is some(missed) {
    invariant best.plan.only_adds_ties_to(found.schedule.plan)
    invariant outages.adds_no_day_without(found.schedule, best)

    best = with_tie(best, missed.one, missed.other) else panic("a suggested tie can be made")
  }

  Candidate.of(best, found.limit)
}

// A house may need one handover for its sinks and another for its showers, so the showers' are also
// tried on top of the best for the sinks.
fn search_from_handovers(original: Candidate, width: Size) -> Candidate? {
  proved require width > 0
  claim if result is some(candidate) { candidate.comes_from(original) }

  count = min(width, handovers_searched)
  share = max(1, width / handovers_searched)
  var found = List<Lead>()
  for facility in Facility.all {
    invariant every lead in found {
      lead.start.comes_from(original) and lead.end.comes_from(original)
    }

    var bases: List<Plan> = [original.schedule.plan]
    if found.min_by(lead => lead.end.rank) is some(best) { bases.push(best.start.schedule.plan) }
    starts = with_handovers(original, bases, facility)
    for start in starts.first_items(count) {
      round_of = rounds.find(start.schedule, share)
      found.push(Lead { start, end: search(start, round_of, :by_days_without, share)[0] })
    }
  }

  (try found.min_by(lead => lead.end.rank)).end
}

// A plan with a handover, and the best that a search from it found.
data Lead { start: Candidate, end: Candidate }

// Each of these plans with each handover made, beginning with the most livable.
fn with_handovers(original: Candidate, bases: [Plan], facility: Facility) -> List<Candidate> {
  proved require every base in bases { base.only_adds_ties_to(original.schedule.plan) }
  claim every candidate in result { candidate.comes_from(original) }

  var tied = Tied {}
  for handover in handovers.find(original.schedule.plan, facility).first_items(handovers_dated) {
    for base in bases {
      tied.add_each(original, base, [handover.one], handover.other)
    }
  }

  tied.dated.sorted_by(candidate => Guide.by_days_without.key(candidate.rank))
}

// Adds ties to `start`. `round_of` has a number for each of its visits, and only those that have
// the same one are tied.
//
// A plan that's harder on the family stays in the beam if there's room, since a later tie may mend
// it. It can't beat a start that's no harder, because that can always be left as it is. A plan that
// breaks a booking is kept for the same reason, in any room that's still left.
fn search(start: Candidate, round_of: [Size], guide: Guide, width: Size) -> List<Candidate> {
  proved require width > 0
  claim every candidate in result { candidate.comes_from(start) }
  claim result.size > 0 and (start.rank.is_harder or not result[0].rank.is_harder)

  schedule = start.schedule
  var beam: List<Candidate> = [start], unkept = List<Plan>()
  for index, visit in schedule.visits {
    invariant every plan in unkept { plan.only_adds_ties_to(schedule.plan) }

    // Both guides sort harder plans last, so one that's no harder always survives the cut.
    invariant beam.size > 0 and (start.rank.is_harder or not beam[0].rank.is_harder)

    if schedule.is_booked(visit.places[0]) { continue }
    earlier = earlier_partners(schedule, round_of, index)
    var tied = Tied {}
    for candidate in beam {
      tied.add_each(start, candidate.schedule.plan, earlier, visit.places[0])
    }

    for plan in unkept {
      invariant tied.comes_from(start)

      tied.add_each(start, plan, earlier, visit.places[0])
    }

    beam.append(take tied.dated)
    beam.sort_by(candidate => guide.key(candidate.rank))
    beam.truncate(width)
    unkept.append(take tied.unkept)
    unkept.truncate(width - beam.size)
  }

  beam
}

// A job from each earlier visit that the one at `index` may be tied to.
fn earlier_partners(schedule: Schedule, round_of: [Size], index: Size) -> List<Place> {
  var partners = List<Place>()
  for other, before in schedule.visits[..index] {
    if before.trade == schedule.visits[index].trade
        and round_of[other] == round_of[index]
        and not schedule.is_booked(before.places[0]) {
      partners.push(before.places[0])
    }
  }

  partners
}

// Plans that have one more tie. Those that break a booking have no dates.
data Tied { dated: List<Candidate> = [], unkept: List<Plan> = [] }

spec fn Tied.comes_from(self, start: Candidate) -> Bool {
  (every candidate in @dated { candidate.comes_from(start) })
    and every plan in @unkept { plan.only_adds_ties_to(start.schedule.plan) }
}

// Tries tying the job at `place` to each of these partners' visits. `from` is the plan of `start`,
// with the ties that have been added so far.
fn Tied.add_each(edit self, start: Candidate, from: Plan, partners: [Place], place: Place) {
  proved require @comes_from(start) and from.only_adds_ties_to(start.schedule.plan)
  claim @comes_from(start)

  for partner in one_per_visit(from, partners) {
    invariant @comes_from(start)

    // Dating uses up the tied plan. Few ties break a booking, so it's quicker to tie those again
    // than to keep a spare copy of every one.
    schedule = Schedule.of(from.with_tie(partner, place)) catch refusal {
      if refusal is :unkept(_) { @unkept.push(from.with_tie(partner, place)) }
      continue
    }

    @dated.push(Candidate.of(schedule, start.limit))
  }
}

fn one_per_visit(plan: Plan, places: [Place]) -> List<Place> {
  var seen = Set<Int>(), chosen = List<Place>()
  for place in places {
    if plan.job(place).tie is some(tie) {
      if seen.has(tie) { continue }
      seen.add(tie)
    }

    chosen.push(place)
  }

  chosen
}
