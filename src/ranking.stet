// Says which of two ways to tie a plan is better, for combining.
import ./outages { Hardship }
import ./schedules { Schedule }

// Lower is better, and earlier fields count first. So a call-out is worth paying for to keep a sink
// or a shower working throughout, but not just to shorten a gap that's there anyway.
pub data Rank {
  is_harder: Bool,
  facilities_lost: Size,
  visits: Size,
  days_without: Int,
  last_day: Int,
}

pub Rank is Ordered

// One way to tie the owner's plan. `limit` is the days without that it had before combining, and a
// candidate that goes over that is harder on the family.
pub type Candidate {
  pub readonly schedule: Schedule,
  pub readonly limit: Hardship,
  pub readonly rank: Rank,
}
  claim @rank.is_harder
    == (outages.days_without(@schedule, :sink) > @limit.sink
      or outages.days_without(@schedule, :shower) > @limit.shower)

// It has the same work and the same limit, and at least the same ties.
pub spec fn Candidate.comes_from(self, start: Candidate) -> Bool {
  @schedule.plan.only_adds_ties_to(start.schedule.plan) and @limit == start.limit
}

pub fn Candidate.of(take schedule: Schedule, limit: Hardship) -> Candidate {
  claim result.schedule == old schedule and result.limit == limit

  hardship = Hardship.of(schedule)
  rank = Rank {
    is_harder: not hardship.is_within(limit),
    facilities_lost: [hardship.sink, hardship.shower].count(days => days > 0),
    visits: schedule.visits.size,
    days_without: hardship.total(),
    last_day: schedule.last_day() else panic("only a plan with jobs is searched"),
  }

  Candidate { schedule, limit, rank }
}

// The owner's plan as it stands, which sets the limit for all that come from it.
pub fn Candidate.original(schedule: Schedule) -> Candidate {
  Candidate.of(schedule, Hardship.of(schedule))
}

// Which plans a search keeps. Closing a gap can take several ties that each only shorten it, and a
// search that goes by rank would drop those along the way.
pub type Guide = by_rank | by_days_without

pub fn Guide.key(self, rank: Rank) -> (Bool, Int, Rank) {
  (rank.is_harder, if self is :by_days_without { rank.days_without } else { 0 }, rank)
}
