// Left to itself, a beam search would tie two bathrooms' first jobs together long before it came to
// the tie that staggers them. So this runs it from a few plans that begin with such a tie.
import ./beam_search { Tied }
import ./handovers
import ./plans { Facility, Plan }
import ./ranking { Candidate, Guide }
import ./rounds

// For each facility, this many handovers are dated, and the best few of those share one search's
// width between them. So together they take less time than the other searches do.
const handovers_dated = 100
const handovers_searched = 4

// A house may need one handover for its sinks and another for its showers, so the showers' are also
// tried on top of the best for the sinks.
pub fn run(original: Candidate, width: Size) -> Candidate? {
  proved require width > 0
  claim if result is some(candidate) { candidate.comes_from(original) }

  count = min(width, handovers_searched)
  share = max(1, width / handovers_searched)
  var found = List<Lead>()
  for facility in Facility.all {
    invariant every lead in found {
      lead.start.comes_from(original) and lead.end.comes_from(original)
    }

    var bases: List<Plan> = [original.schedule.plan]
    if found.min_by(lead => lead.end.rank) is some(best) { bases.push(best.start.schedule.plan) }
    starts = with_handovers(original, bases, facility)
    for start in starts.first_items(count) {
      round_of = rounds.find(start.schedule, share)
      found.push(Lead { start, end: beam_search.run(start, round_of, :by_days_without, share)[0] })
    }
  }

  (try found.min_by(lead => lead.end.rank)).end
}

// A plan with a handover, and the best that a search from it found.
data Lead { start: Candidate, end: Candidate }

// Each of these plans with each handover made, beginning with the most livable.
fn with_handovers(original: Candidate, bases: [Plan], facility: Facility) -> List<Candidate> {
  proved require every base in bases { base.only_adds_ties_to(original.schedule.plan) }
  claim every candidate in result { candidate.comes_from(original) }

  var tied = Tied {}
  for handover in handovers.find(original.schedule.plan, facility).first_items(handovers_dated) {
    for base in bases {
      tied.add_each(original, base, [handover.one], handover.other)
    }
  }

  tied.dated.sorted_by(candidate => Guide.by_days_without.key(candidate.rank))
}
