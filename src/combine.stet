// Searches for the set of ties that leaves the fewest visits while keeping the house livable.
//
// There are too many sets to try, so it runs `beam_search`. That's short-sighted, since a tie that
// saves a visit now may rule out several later. So it's run again with just the ties that `rounds`
// has found to go well together, and by `handover_search` from ties that stagger two rooms.
// `ranking` says which of the results is best.
import ./beam_search
import ./handover_search
import ./outages
import ./ranking { Candidate, Guide }
import ./rounds
import ./schedules { Schedule }
import ./suggestions { suggest, with_tie }

// Divided by the square of the number of jobs, this is how many plans the search keeps, so that it
// takes about as long for a large house as for a small one.
const effort = 500_000

// The owner's ties are kept, and nothing is left to suggest afterward.
pub fn combine(schedule: Schedule) -> Schedule {
  claim result.plan.only_adds_ties_to(schedule.plan)
  claim outages.adds_no_day_without(schedule, result)
  claim suggestions.has_no_harmless_tie(result)

  jobs = schedule.plan.places().size
  if jobs == 0 { return schedule }

  best_found(schedule, max(1, effort / jobs / jobs))
}

fn best_found(schedule: Schedule, width: Size) -> Schedule {
  proved require width > 0
  claim result.plan.only_adds_ties_to(schedule.plan)
  claim outages.adds_no_day_without(schedule, result)
  claim suggestions.has_no_harmless_tie(result)

  original = Candidate.original(schedule)
  plain = search_from_scratch(original, width)
  best = with_missed_ties(plain)
  staggered = handover_search.run(original, width) else return best.schedule
  if plain.rank <= staggered.rank { return best.schedule }

  // The missed ties may put the plain one ahead after all.
  rival = with_missed_ties(staggered)
  if rival.rank < best.rank { rival.schedule } else { best.schedule }
}

fn search_from_scratch(original: Candidate, width: Size) -> Candidate {
  proved require width > 0 and not original.rank.is_harder
  claim result.comes_from(original) and not result.rank.is_harder

  all_in_one_round = List.filled(original.schedule.visits.size, Size(0))
  round_of = rounds.find(original.schedule, width)
  var found = List<Candidate>()
  for guide in Guide.all {
    invariant every candidate in found { candidate.comes_from(original) }

    found += beam_search.run(original, all_in_one_round, guide, width)
    found += beam_search.run(original, round_of, guide, width)
  }

  found.min_by(candidate => candidate.rank) else panic("a search keeps a plan")
}

// Makes the best suggestion, again and again, until there's none.
fn with_missed_ties(found: Candidate) -> Candidate {
  proved require not found.rank.is_harder
  claim result.comes_from(found) and not result.rank.is_harder
  claim suggestions.has_no_harmless_tie(result.schedule)

  var best = copy found.schedule
  while suggest(best).first() is some(missed) {
    invariant best.plan.only_adds_ties_to(found.schedule.plan)
    invariant outages.adds_no_day_without(found.schedule, best)

    best = with_tie(best, missed.one, missed.other) else panic("a suggested tie can be made")
  }

  Candidate.of(best, found.limit)
}
