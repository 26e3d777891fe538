// The state of the interface, and what the owner can do to it. There are no ports here.
import time
import ./changes { Change, Outcome, Shift }
import ./combine
import ./consequences
import ./days
import ./edits
import ./forms { JobForm, Mistake, RoomForm }
import ./outages
import ./plans { Place, Plan }
import ./refusals { Explanation }
import ./schedules { Schedule }
import ./suggestions { Suggestion }

pub table Tab | title: Str {
  lanes       | "Lanes"
  calendar    | "Calendar"
  suggestions | "Suggestions"
  bookings    | "Bookings"
}

// What's being entered in a dialog.
pub type Form =
  | new_job(JobForm)
  | job(JobForm)
  | new_room(RoomForm)
  | room(RoomForm)
  | start(Text)
  | booking(Text)

// A step that can be undone.
data Version { schedule: Frozen<Schedule>, cursor: Place }

// A change, with where it leaves the cursor and what's said once it's made.
pub data Proposal { outcome: Frozen<Outcome>, cursor: Place, notice: Text }

// The state is copied at every key, so whatever is large is frozen.
pub type App {
  pub readonly schedule: Frozen<Schedule>,
  // The selected job. In an empty lane or an empty plan, it's where the first one would be.
  pub readonly cursor: Place = Place { room: 0, step: 0 },
  past: List<Version> = [],
  pub readonly tab: Tab = :lanes,
  // Finding these takes a while in a large plan, so they're only kept up while their tab is open.
  pub readonly suggestions: Frozen<List<Suggestion>> = Frozen.of([]),
  pub selected_suggestion: Size = 0,
  // How many weeks the calendar is scrolled past the start.
  pub readonly first_week: Size = 0,
  // The first job of a tie, while the second is being chosen.
  pub readonly tying: Place? = none,
  pub form: Form? = none,
  pub mistake: Mistake? = none,
  // Why the last change was refused, until that's dismissed.
  pub readonly refusal: Explanation? = none,
  // A change that would break bookings, until the owner agrees to it or drops it.
  pub readonly waiting: Proposal? = none,
  pub shows_help: Bool = false,
  // The booking lists are to be printed once the screen has closed.
  pub wants_print: Bool = false,
  // A line that's shown until the next key.
  pub notice: Text = "",
}
  // No suggestion is left over from an earlier plan, and their tab lacks none.
  claim every tie in @suggestions { tie.is_good_for(@schedule) }
  claim if @tab is :suggestions { suggestions.misses_no_tie(@schedule, @suggestions) }
  // Whatever is refused leaves the plan and its dates as they were.
  claim every method { @refusal == old @refusal or @schedule == old @schedule }
  // A booked job keeps its booking and its dates. Of the exceptions, all but `undo` say what may
  // go.
  claim every pub method except [undo, agree, submit_form, release] {
    changes.loses_only(old @schedule, @schedule, [], none)
  }

  claim if @waiting is some(proposal) {
    proposal.outcome.names_every_loss(@schedule) and not proposal.outcome.broken.is_empty()
  }

// The change is made and costs no other booking, or it waits, or it's refused for a fault.
spec fn App.has_answered(self, before: Schedule, change: Change) -> Bool {
  changes.loses_only(before, @schedule, [], change.rebooked)
    and (@schedule.plan.only_releases(change.plan)
      or (@schedule == before
        and @waiting is some(proposal)
        and proposal.outcome.schedule.plan.only_releases(change.plan))
      or (@schedule == before
        and @refusal is not none
        and (changes.has_fault(change.plan) or change.rebooked is not none)))
}

pub fn App.new(take schedule: Schedule) -> App { App { schedule: Frozen.of(schedule) } }

pub fn App.selected_room(self) -> Size? {
  if @cursor.room < @schedule.plan.rooms.size { @cursor.room } else { none }
}

pub fn App.selected_job(self) -> Place? {
  if @cursor.step < @schedule.plan.rooms[try @selected_room()].jobs.size { @cursor } else { none }
}

// The cursor stops at the edges of the board.
pub fn App.move_cursor(edit self, across: Int, down: Int) {
  rooms = @schedule.plan.rooms
  room = max(0, min(@cursor.room + across, rooms.size - 1))
  jobs = if rooms.is_empty() { 0 } else { rooms[room].jobs.size }
  @cursor = Place { room, step: max(0, min(@cursor.step + down, jobs - 1)) }
}

// The calendar stops at the first and last weeks of the work.
pub fn App.scroll_weeks(edit self, weeks: Int) {
  start = @schedule.plan.start.day_number()
  last_week = ((@schedule.last_day() else start) - days.monday_of(start)) / 7
  @first_week = (@first_week + weeks).clamp(0, last_week)
}

fn App.adopt(edit self, change: Change, cursor: Place, notice: Str = "") {
  claim @has_answered(old @schedule, change)

  outcome = @date_or_refuse(change) else return
  @propose(Proposal { outcome: Frozen.of(outcome), cursor, notice })
}

fn App.adopt_at_cost(edit self, change: Change, cursor: Place, action: Str) {
  claim @has_answered(old @schedule, change)
  claim if change.only_edits() { changes.is_still_booked(old @schedule, @schedule) }

  outcome = @date_or_refuse(change) else return
  notice = @cost_notice(outcome.schedule, action)
  @propose(Proposal { outcome: Frozen.of(outcome), cursor, notice })
}

fn App.cost_notice(self, after: Schedule, action: Str) -> Text {
  if after.visits.is_empty() { return "{action}." }
  "{action}: {consequences.compare(@schedule, after)}."
}

fn App.date_or_refuse(edit self, change: Change) -> Outcome? {
  claim @schedule == old @schedule
  claim if result is some(outcome) {
    outcome.comes_of(@schedule, change) and @refusal == old @refusal
  } else {
    @refusal is not none and (changes.has_fault(change.plan) or change.rebooked is not none)
  }

  Outcome.of(@schedule, change) catch refusal {
    @refusal = refusals.explain(change.plan, refusal)
    none
  }
}

fn App.propose(edit self, take proposal: Proposal) {
  proved require proposal.outcome.names_every_loss(@schedule)

  if proposal.outcome.broken.is_empty() { @carry_out(proposal) } else { @waiting = proposal }
}

fn App.carry_out(edit self, proposal: Proposal) {
  @advance(proposal.outcome.schedule, proposal.cursor, proposal.outcome.shift)
  @notice = proposal.notice
  @close_form()
}

// Makes the waiting change and releases the bookings that it breaks, as one step to undo.
pub fn App.agree(edit self) {
  claim if old @waiting is some(listed) {
    @schedule == listed.outcome.schedule and listed.outcome.names_every_loss(old @schedule)
  } else {
    @schedule == old @schedule
  }

  proposal = @waiting.take() else return
  @carry_out(proposal)
  released = proposal.outcome.broken.size.with_noun("booking", "bookings")
  @notice = "Released {released}. {proposal.notice}"
}

pub fn App.drop_waiting(edit self) { @waiting = none }

pub fn App.dismiss_refusal(edit self) { @refusal = none }

// Every change to the plan comes through here, so that it can be undone.
fn App.advance(edit self, take schedule: Schedule, cursor: Place, shift: Shift = :unmoved) {
  claim @schedule == old schedule

  // Swapping two rooms that are just alike gives the same plan, but is a move all the same.
  if schedule.plan != @schedule.plan or shift is :swapped_rooms(..) {
    @past.push(Version { schedule: @schedule, cursor: @cursor })
  }

  @restore(Version { schedule: Frozen.of(schedule), cursor })
}

fn App.restore(edit self, take version: Version) {
  @schedule = version.schedule
  @suggestions = suggestions_on(@tab, @schedule)
  @selected_suggestion = 0
  @cursor = version.cursor
  @tying = none
  @waiting = none
  @move_cursor(0, 0)
  @scroll_weeks(0)
}

fn suggestions_on(tab: Tab, schedule: Schedule) -> Frozen<List<Suggestion>> {
  Frozen.of(if tab is :suggestions { suggestions.suggest(schedule) } else { [] })
}

pub fn App.open_tab(edit self, tab: Tab) {
  @tab = tab
  @suggestions = suggestions_on(tab, @schedule)
  @selected_suggestion = 0
  @tying = none
}

pub fn App.undo(edit self) {
  version = @past.pop() else return @notice.add("There's nothing to undo.")
  @restore(version)
  @notice = "Undone."
}

pub fn App.begin_new_job(edit self) {
  if @selected_room() is none { return @notice.add("Add a room first, with r.") }
  @form = :new_job(JobForm {})
}

pub fn App.begin_editing_job(edit self) {
  if @selected_job() is some(place) { @form = :job(JobForm.of(@schedule.plan.job(place))) }
}

pub fn App.begin_editing_room(edit self) {
  if @selected_room() is some(room) { @form = :room(RoomForm.of(@schedule.plan.rooms[room])) }
}

pub fn App.close_form(edit self) {
  @form = none
  @mistake = none
}

// The form stays open until its change is made, so that no typing is lost.
pub fn App.submit_form(edit self) {
  spec rebooked = if old @form is some(:booking(_)) { some(old @cursor) } else { none }
  claim changes.loses_only(old @schedule, @schedule, [], rebooked)

  @mistake = none
  (change, cursor) = @change_from(@form else return) catch mistake {
    @mistake = mistake
    return
  }

  if change.rebooked is none {
    @adopt(change, cursor)
  } else {
    @adopt_at_cost(change, @cursor, "Booked")
  }
}

// Returns the change, and where the cursor goes.
fn App.change_from(self, form: Form) -> (Change, Place) {
  plan = @schedule.plan
  match form {
    :new_job(typed) => {
      place = Place { ..@cursor, step: @cursor.step + Int(@selected_job() is not none) }
      (edits.add_job(plan, place, typed.job()), place)
    }
    :job(typed) => (edits.replace_job(plan, @cursor, typed.job()), @cursor)
    :new_room(typed) =>
      (edits.add_room(plan, typed.room()), Place { room: plan.rooms.size, step: 0 })
    :room(typed) => (edits.replace_room(plan, @cursor.room, typed.room()), @cursor)
    :start(typed) => (edits.set_start(plan, forms.start_date(typed)), @cursor)
    :booking(typed) => (edits.book(@schedule, @cursor, forms.start_date(typed)), @cursor)
  }
}

// Swaps the selected job with the one that's this far down its lane.
pub fn App.move_job(edit self, down: Int) {
  place = @selected_job() else return
  step = place.step + down
  if not 0 <= step < @schedule.plan.rooms[place.room].jobs.size { return }
  @adopt(edits.move_job(@schedule.plan, place, step), Place { ..place, step })
}

// Swaps the selected room with the one that's this far to its right.
pub fn App.move_room(edit self, across: Int) {
  // Just those two rooms are swapped, unless that would break a booking or there's a fault in it,
  // and then the owner is told. If either is missing, nothing happens.
  spec before = old @schedule.plan
  spec own = old @cursor.room
  claim if own < before.rooms.size and 0 <= own + across < before.rooms.size {
    @schedule.plan.swaps_rooms(before, own, own + across)
      or (@schedule == old @schedule
        and @waiting is some(proposal)
        and proposal.outcome.schedule.plan.swaps_rooms(before, own, own + across))
      or (@schedule == old @schedule and @refusal is not none and any swapped: Plan {
        swapped.swaps_rooms(before, own, own + across) and changes.has_fault(swapped)
      })
  } else {
    identical(self, old self)
  }

  from = @selected_room() else return
  to = from + across
  if not 0 <= to < @schedule.plan.rooms.size { return }
  change = edits.swap_rooms(@schedule.plan, from, to)
  proof plans.releasing_keeps_swap(before, change.plan, from, to)
  action = "Moved {change.plan.rooms[to].name} {if across < 0 { "left" } else { "right" }}"
  @adopt_at_cost(change, Place { ..@cursor, room: to }, action)
}

pub fn App.remove_job(edit self) {
  place = @selected_job() else return
  notice = "Removed {@schedule.plan.describe(place)}. Press u to undo."
  @adopt(edits.remove_job(@schedule.plan, place), @cursor, notice)
}

pub fn App.remove_room(edit self) {
  room = @selected_room() else return
  notice = "Removed {@schedule.plan.rooms[room].name} and its jobs. Press u to undo."
  @adopt(edits.remove_room(@schedule.plan, room), @cursor, notice)
}

pub fn App.begin_tie(edit self) { @tying = @selected_job() }

pub fn App.cancel_tie(edit self) { @tying = none }

// The two jobs that would be tied now, if the cursor is on a job in another visit.
pub fn App.chosen_pair(self) -> (Place, Place)? {
  (one, other) = (try @tying, try @selected_job())
  if @schedule.visit_index(one) == @schedule.visit_index(other) { none } else { (one, other) }
}

pub fn App.finish_tie(edit self) {
  // Just the chosen tie is made, unless it would break a booking or there's a fault in it, and then
  // the owner is told.
  claim if (old self).chosen_pair() is some((first, second)) {
    @schedule.plan.joins(old @schedule.plan, first, second)
      or (@schedule == old @schedule and any tied: Plan {
        tied.joins(old @schedule.plan, first, second)
          and ((@refusal is not none and changes.has_fault(tied))
            or (@waiting is some(proposal) and proposal.outcome.schedule.plan.only_releases(tied)))
      })
  }

  (one, other) = @chosen_pair() else return
  change = edits.tie(@schedule.plan, one, other)
  @adopt_at_cost(change, @cursor, "Tied")
  proof changes.nothing_is_released(old @schedule, change.plan, @schedule)
}

pub fn App.untie(edit self) {
  place = @selected_job() else return
  if @schedule.plan.job(place).tie is none { return @notice.add("That job isn't tied.") }
  @adopt_at_cost(edits.untie(@schedule.plan, place), @cursor, "Untied")
}

pub fn App.begin_booking(edit self) {
  visit = @schedule.visits[@schedule.visit_index(@selected_job() else return)]
  @form = :booking("{time.Date.from_day_number(visit.span.first)}")
}

pub fn App.release(edit self) {
  claim changes.loses_only(old @schedule, @schedule, [], old @cursor)

  place = @selected_job() else return
  if not @schedule.is_booked(place) { return @notice.add("That visit isn't booked.") }
  @adopt_at_cost(edits.book(@schedule, place, none), @cursor, "Released")
}

pub fn App.accept_suggestion(edit self) {
  claim outages.adds_no_day_without(old @schedule, @schedule)
  claim if (old @suggestions).get(old @selected_suggestion) is some(tie) {
    @schedule.plan.joins(old @schedule.plan, tie.one, tie.other)
      and @schedule.visits.size < old @schedule.visits.size
  }

  chosen = @suggestions.get(@selected_suggestion) else return
  tied = suggestions.with_tie(@schedule, chosen.one, chosen.other)
    else panic("a suggested tie can be made")
  @notice = @cost_notice(tied, "Tied")
  @adopt_harmless(tied)
}

pub fn App.combine(edit self) {
  claim outages.adds_no_day_without(old @schedule, @schedule)
  claim @schedule.plan.only_adds_ties_to(old @schedule.plan)
  claim suggestions.has_no_harmless_tie(@schedule)

  combined = combine.combine(@schedule)
  (before, after) = (@schedule.visits.size, combined.visits.size)
  @notice = if after == before {
    "No further tie was found that keeps the house as livable."
  } else {
    "Combined {before} visits into {after}: {consequences.compare(@schedule, combined)}."
  }

  @adopt_harmless(combined)
}

// Takes up ties that the program has chosen, without asking.
fn App.adopt_harmless(edit self, take schedule: Schedule) {
  claim @schedule == old schedule and changes.loses_only(old @schedule, @schedule, [], none)

  if not changes.keeps_every_booking(@schedule, schedule) { panic("those ties break no booking") }
  @advance(schedule, @cursor)
}
