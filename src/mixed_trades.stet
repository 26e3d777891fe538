// Finds jobs of different trades that are tied, which no one visit could do.
import ./plans { Place, Plan }
import ./visits { Visits, is_tied_set, is_tied_set_of_one_trade }

// Two jobs of different trades are tied.
pub data MixedTrades { one: Place, other: Place }

pub spec fn MixedTrades.is_real(self, plan: Plan) -> Bool {
  plan.shares_visit(@one, @other) and plan.job(@one).trade != plan.job(@other).trade
}

pub fn find(plan: Plan, gathered: Visits) -> MixedTrades? {
  proved require gathered.are_tied_sets(plan)
  claim if result is some(mixed) {
    mixed.is_real(plan)
  } else {
    gathered.are_tied_sets_of_one_trade(plan)
  }

  var found = List<MixedTrades>()
  for index, places in gathered.members {
    invariant every mixed in found { mixed.is_real(plan) }
    invariant if found.is_empty() {
      every passed in 0..index { is_tied_set_of_one_trade(plan, gathered.members[passed]) }
    }

    if find_in(plan, places) is some(mixed) { found.push(mixed) }
  }

  found.min_by(mixed => (mixed.other.room, mixed.other.step))
}

// The job that's furthest left, and the next that has another trade.
fn find_in(plan: Plan, places: [Place]) -> MixedTrades? {
  proved require is_tied_set(plan, places)
  claim if result is some(mixed) {
    mixed.is_real(plan)
  } else {
    is_tied_set_of_one_trade(plan, places)
  }

  one = try places.min_by(place => place.room)
  others = places.filter(place => plan.job(place).trade != plan.job(one).trade)
  MixedTrades { one, other: try others.min_by(place => place.room) }
}
