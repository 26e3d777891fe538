// Takes a plan's visits in order of date, and leaves each alone or ties it to an earlier one,
// keeping only the best plans so far.
import ./plans { Place, Plan }
import ./ranking { Candidate, Guide }
import ./schedules { Schedule }

// Adds ties to `start`. `round_of` has a number for each of its visits, and only those that have
// the same one are tied.
//
// A plan that's harder on the family stays in the beam if there's room, since a later tie may mend
// it. It can't beat a start that's no harder, because that can always be left as it is. A plan that
// breaks a booking is kept for the same reason, in any room that's still left.
pub fn run(start: Candidate, round_of: [Size], guide: Guide, width: Size) -> List<Candidate> {
  proved require width > 0
  claim every candidate in result { candidate.comes_from(start) }
  claim result.size > 0 and (start.rank.is_harder or not result[0].rank.is_harder)

  schedule = start.schedule
  var beam: List<Candidate> = [start], unkept = List<Plan>()
  for index, visit in schedule.visits {
    invariant every plan in unkept { plan.only_adds_ties_to(schedule.plan) }

    // Both guides sort harder plans last, so one that's no harder always survives the cut.
    invariant beam.size > 0 and (start.rank.is_harder or not beam[0].rank.is_harder)

    if schedule.is_visit_booked(visit) { continue }
    earlier = earlier_partners(schedule, round_of, index)
    var tied = Tied {}
    for candidate in beam {
      tied.add_each(start, candidate.schedule.plan, earlier, visit.places[0])
    }

    for plan in unkept {
      invariant tied.comes_from(start)

      tied.add_each(start, plan, earlier, visit.places[0])
    }

    beam.append(take tied.dated)
    beam.sort_by(candidate => guide.key(candidate.rank))
    beam.truncate(width)
    unkept.append(take tied.unkept)
    unkept.truncate(width - beam.size)
  }

  beam
}

// A job from each earlier visit that the one at `index` may be tied to.
fn earlier_partners(schedule: Schedule, round_of: [Size], index: Size) -> List<Place> {
  var partners = List<Place>()
  for other, before in schedule.visits[..index] {
    if before.trade == schedule.visits[index].trade
        and round_of[other] == round_of[index]
        and not schedule.is_visit_booked(before) {
      partners.push(before.places[0])
    }
  }

  partners
}

// Plans that have one more tie. Those that break a booking have no dates.
pub data Tied { dated: List<Candidate> = [], unkept: List<Plan> = [] }

pub spec fn Tied.comes_from(self, start: Candidate) -> Bool {
  (every candidate in @dated { candidate.comes_from(start) })
    and every plan in @unkept { plan.only_adds_ties_to(start.schedule.plan) }
}

// Tries tying the job at `place` to each of these partners' visits. `from` is the plan of `start`,
// with the ties that have been added so far.
pub fn Tied.add_each(edit self, start: Candidate, from: Plan, partners: [Place], place: Place) {
  proved require @comes_from(start) and from.only_adds_ties_to(start.schedule.plan)
  claim @comes_from(start)

  for partner in one_per_visit(from, partners) {
    invariant @comes_from(start)

    // Dating uses up the tied plan. Few ties break a booking, so it's quicker to tie those again
    // than to keep a spare copy of every one.
    schedule = Schedule.of(from.with_tie(partner, place)) catch refusal {
      if refusal is :unkept(_) { @unkept.push(from.with_tie(partner, place)) }
      continue
    }

    @dated.push(Candidate.of(schedule, start.limit))
  }
}

fn one_per_visit(plan: Plan, places: [Place]) -> List<Place> {
  var seen = Set<Int>(), chosen = List<Place>()
  for place in places {
    if plan.job(place).tie is some(tie) {
      if seen.has(tie) { continue }
      seen.add(tie)
    }

    chosen.push(place)
  }

  chosen
}
