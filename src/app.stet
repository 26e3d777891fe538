// The state of the interface, and what the owner can do to it. There are no ports here.
import time
import ./changes { Change, Outcome }
import ./combine
import ./consequences
import ./days
import ./edits
import ./forms { JobForm, Mistake, RoomForm }
import ./outages
import ./plans { Place, Plan }
import ./refusals { Explanation }
import ./schedules { Schedule }
import ./suggestions { Suggestion }

pub table Tab | title: Str {
  lanes       | "Lanes"
  calendar    | "Calendar"
  suggestions | "Suggestions"
  bookings    | "Bookings"
}

// What's being entered in a dialog.
pub type Form =
  | new_job(JobForm)
  | job(JobForm)
  | new_room(RoomForm)
  | room(RoomForm)
  | start(Text)
  | booking(Text)

// A step that can be undone.
data Version { schedule: Frozen<Schedule>, cursor: Place }

// What's said once an edit is made. `cost_of` has a word or two for it, such as "Tied".
type Report = nothing | words(Text) | cost_of(Text)

fn Report.notice(self, before: Schedule, after: Schedule) -> Text {
  match self {
    :nothing => ""
    :words(words) => words
    :cost_of(action) => consequences.cost_notice(action, before, after)
  }
}

// A change that's waiting, with where it will leave the cursor and what will be said.
pub data Proposal { outcome: Frozen<Outcome>, cursor: Place, notice: Text }

// The state is copied at every key, so whatever is large is frozen.
pub type App {
  pub readonly schedule: Frozen<Schedule>,
  // The selected job. In an empty lane or an empty plan, it's where the first one would be.
  pub readonly cursor: Place = Place { room: 0, step: 0 },
  past: List<Version> = [],
  pub readonly tab: Tab = :lanes,
  // Finding these takes a while in a large plan, so they're only kept up while their tab is open.
  pub readonly suggestions: Frozen<List<Suggestion>> = Frozen.of([]),
  pub selected_suggestion: Size = 0,
  // How many weeks the calendar is scrolled past the start.
  pub readonly first_week: Size = 0,
  // The first job of a tie, while the second is being chosen.
  pub readonly tying: Place? = none,
  pub form: Form? = none,
  pub mistake: Mistake? = none,
  // Why the last change was refused, until that's dismissed.
  pub readonly refusal: Explanation? = none,
  // A change that would break bookings, until the owner agrees to it or drops it.
  pub readonly waiting: Proposal? = none,
  pub shows_help: Bool = false,
  // The booking lists are to be printed once the screen has closed.
  pub wants_print: Bool = false,
  // A line that's shown until the next key.
  pub notice: Text = "",
}
  // No suggestion is left over from an earlier plan, and their tab lacks none.
  claim every tie in @suggestions { tie.is_good_for(@schedule) }
  claim if @tab is :suggestions { suggestions.misses_no_tie(@schedule, @suggestions) }
  // Whatever is refused leaves the plan and its dates as they were.
  claim every method { @refusal == old @refusal or @schedule == old @schedule }
  // A booked job keeps its booking and its dates. Of the exceptions, all but `undo` say what may
  // go.
  claim every pub method except [undo, agree, submit_form, release] {
    changes.loses_only(old @schedule, @schedule, [], none)
  }

  claim if @waiting is some(proposal) {
    proposal.outcome.names_every_loss(@schedule) and not proposal.outcome.broken.is_empty()
  }

// The change is made and costs no other booking, or it waits, or it's refused for a fault.
spec fn App.has_answered(self, before: Schedule, change: Change) -> Bool {
  changes.loses_only(before, @schedule, [], change.rebooked)
    and (@schedule.plan.only_releases(change.plan)
      or (@schedule == before
        and @waiting is some(proposal)
        and proposal.outcome.schedule.plan.only_releases(change.plan))
      or (@schedule == before
        and @refusal is not none
        and (changes.has_fault(change.plan) or change.rebooked is not none)))
}

pub fn App.new(take schedule: Schedule) -> App { App { schedule: Frozen.of(schedule) } }

pub fn App.selected_room(self) -> Size? {
  if @cursor.room < @schedule.plan.rooms.size { @cursor.room } else { none }
}

pub fn App.selected_job(self) -> Place? {
  if @cursor.step < @schedule.plan.rooms[try @selected_room()].jobs.size { @cursor } else { none }
}

// The cursor stops at the edges of the board.
pub fn App.move_cursor(edit self, across: Int, down: Int) {
  rooms = @schedule.plan.rooms
  room = max(0, min(@cursor.room + across, rooms.size - 1))
  jobs = if rooms.is_empty() { 0 } else { rooms[room].jobs.size }
  @cursor = Place { room, step: max(0, min(@cursor.step + down, jobs - 1)) }
}

// The calendar stops at the first and last weeks of the work.
pub fn App.scroll_weeks(edit self, weeks: Int) {
  start = @schedule.plan.start.day_number()
  last_week = ((@schedule.last_day() else start) - days.monday_of(start)) / 7
  @first_week = (@first_week + weeks).clamp(0, last_week)
}

// Every edit by hand comes here. It's refused if the plan couldn't be carried out, waits if it
// would break a booking, and is otherwise made.
fn App.request(edit self, change: Change, cursor: Place, report: Report = :nothing) {
  claim @has_answered(old @schedule, change)
  claim if change.only_edits() { changes.is_still_booked(old @schedule, @schedule) }

  outcome = Outcome.of(@schedule, change) catch refusal {
    @refusal = refusals.explain(change.plan, refusal)
    return
  }

  notice = report.notice(@schedule, outcome.schedule)
  if outcome.broken.is_empty() {
    @commit(outcome, cursor, notice)
  } else {
    @waiting = Proposal { outcome: Frozen.of(outcome), cursor, notice }
  }
}

// Every change to the plan is made here, so that it can be undone.
fn App.commit(edit self, take outcome: Outcome, cursor: Place, notice: Str) {
  claim @schedule == old outcome.schedule

  if outcome.is_step_to_undo(@schedule) {
    @past.push(Version { schedule: @schedule, cursor: @cursor })
  }

  @show_version(Version { schedule: Frozen.of(take outcome.schedule), cursor })
  @notice = notice
  @close_form()
}

// After a change or an undo, nothing on the screen is left over from the plan before.
fn App.show_version(edit self, take version: Version) {
  @schedule = version.schedule
  @suggestions = suggestions_on(@tab, @schedule)
  @selected_suggestion = 0
  @cursor = version.cursor
  @tying = none
  @waiting = none
  @move_cursor(0, 0)
  @scroll_weeks(0)
}

// Makes the waiting change and releases the bookings that it breaks, as one step to undo.
pub fn App.agree(edit self) {
  claim if old @waiting is some(listed) {
    @schedule == listed.outcome.schedule and listed.outcome.names_every_loss(old @schedule)
  } else {
    @schedule == old @schedule
  }

  proposal = @waiting.take() else return
  released = proposal.outcome.broken.size.with_noun("booking", "bookings")
  @commit(proposal.outcome, proposal.cursor, "Released {released}. {proposal.notice}")
}

pub fn App.drop_waiting(edit self) { @waiting = none }

pub fn App.dismiss_refusal(edit self) { @refusal = none }

fn suggestions_on(tab: Tab, schedule: Schedule) -> Frozen<List<Suggestion>> {
  Frozen.of(if tab is :suggestions { suggestions.suggest(schedule) } else { [] })
}

pub fn App.open_tab(edit self, tab: Tab) {
  @tab = tab
  @suggestions = suggestions_on(tab, @schedule)
  @selected_suggestion = 0
  @tying = none
}

pub fn App.undo(edit self) {
  version = @past.pop() else return @notice.add("There's nothing to undo.")
  @show_version(version)
  @notice = "Undone."
}

pub fn App.begin_new_job(edit self) {
  if @selected_room() is none { return @notice.add("Add a room first, with r.") }
  @form = :new_job(JobForm {})
}

pub fn App.begin_editing_job(edit self) {
  if @selected_job() is some(place) { @form = :job(JobForm.of(@schedule.plan.job(place))) }
}

pub fn App.begin_editing_room(edit self) {
  if @selected_room() is some(room) { @form = :room(RoomForm.of(@schedule.plan.rooms[room])) }
}

pub fn App.close_form(edit self) {
  @form = none
  @mistake = none
}

// The form stays open until its change is made, so that no typing is lost.
pub fn App.submit_form(edit self) {
  spec rebooked = if old @form is some(:booking(_)) { some(old @cursor) } else { none }
  claim changes.loses_only(old @schedule, @schedule, [], rebooked)

  @mistake = none
  (change, cursor) = @change_from(@form else return) catch mistake {
    @mistake = mistake
    return
  }

  @request(change, cursor, if change.rebooked is none { :nothing } else { :cost_of("Booked") })
}

// Returns the change, and where the cursor goes.
fn App.change_from(self, form: Form) -> (Change, Place) {
  plan = @schedule.plan
  match form {
    :new_job(typed) => {
      place = Place { ..@cursor, step: @cursor.step + Int(@selected_job() is not none) }
      (edits.add_job(plan, place, typed.job()), place)
    }
    :job(typed) => (edits.replace_job(plan, @cursor, typed.job()), @cursor)
    :new_room(typed) =>
      (edits.add_room(plan, typed.room()), Place { room: plan.rooms.size, step: 0 })
    :room(typed) => (edits.replace_room(plan, @cursor.room, typed.room()), @cursor)
    :start(typed) => (edits.set_start(plan, forms.parse_date(typed)), @cursor)
    :booking(typed) => (edits.book(@schedule, @cursor, forms.parse_date(typed)), @cursor)
  }
}

// Swaps the selected job with the one that's this far down its lane.
pub fn App.move_job(edit self, down: Int) {
  place = @selected_job() else return
  step = place.step + down
  if not 0 <= step < @schedule.plan.rooms[place.room].jobs.size { return }
  @request(edits.move_job(@schedule.plan, place, step), Place { ..place, step })
}

// Swaps the selected room with the one that's this far to its right.
pub fn App.move_room(edit self, across: Int) {
  // Just those two rooms are swapped, unless that would break a booking or there's a fault in it,
  // and then the owner is told. If either is missing, nothing happens.
  spec before = old @schedule.plan
  spec own = old @cursor.room
  claim if own < before.rooms.size and 0 <= own + across < before.rooms.size {
    @schedule.plan.swaps_rooms(before, own, own + across)
      or (@schedule == old @schedule
        and @waiting is some(proposal)
        and proposal.outcome.schedule.plan.swaps_rooms(before, own, own + across))
      or (@schedule == old @schedule and @refusal is not none and any swapped: Plan {
        swapped.swaps_rooms(before, own, own + across) and changes.has_fault(swapped)
      })
  } else {
    identical(self, old self)
  }

  from = @selected_room() else return
  to = from + across
  if not 0 <= to < @schedule.plan.rooms.size { return }
  change = edits.swap_rooms(@schedule.plan, from, to)
  proof plans.releasing_keeps_swap(before, change.plan, from, to)
  action = "Moved {change.plan.rooms[to].name} {if across < 0 { "left" } else { "right" }}"
  @request(change, Place { ..@cursor, room: to }, :cost_of(action))
}

pub fn App.remove_job(edit self) {
  place = @selected_job() else return
  notice = "Removed {@schedule.plan.describe(place)}. Press u to undo."
  @request(edits.remove_job(@schedule.plan, place), @cursor, :words(notice))
}

pub fn App.remove_room(edit self) {
  room = @selected_room() else return
  notice = "Removed {@schedule.plan.rooms[room].name} and its jobs. Press u to undo."
  @request(edits.remove_room(@schedule.plan, room), @cursor, :words(notice))
}

pub fn App.begin_tie(edit self) { @tying = @selected_job() }

pub fn App.cancel_tie(edit self) { @tying = none }

// The two jobs that would be tied now, if the cursor is on a job in another visit.
pub fn App.chosen_pair(self) -> (Place, Place)? {
  (one, other) = (try @tying, try @selected_job())
  if @schedule.visit_index(one) == @schedule.visit_index(other) { none } else { (one, other) }
}

pub fn App.finish_tie(edit self) {
  // Just the chosen tie is made, unless it would break a booking or there's a fault in it, and then
  // the owner is told.
  claim if (old self).chosen_pair() is some((first, second)) {
    @schedule.plan.joins(old @schedule.plan, first, second)
      or (@schedule == old @schedule and any tied: Plan {
        tied.joins(old @schedule.plan, first, second)
          and ((@refusal is not none and changes.has_fault(tied))
            or (@waiting is some(proposal) and proposal.outcome.schedule.plan.only_releases(tied)))
      })
  }

  (one, other) = @chosen_pair() else return
  change = edits.tie(@schedule.plan, one, other)
  @request(change, @cursor, :cost_of("Tied"))
  proof changes.nothing_is_released(old @schedule, change.plan, @schedule)
}

pub fn App.untie(edit self) {
  place = @selected_job() else return
  if @schedule.plan.job(place).tie is none { return @notice.add("That job isn't tied.") }
  @request(edits.untie(@schedule.plan, place), @cursor, :cost_of("Untied"))
}

pub fn App.begin_booking(edit self) {
  visit = @schedule.visits[@schedule.visit_index(@selected_job() else return)]
  @form = :booking("{time.Date.from_day_number(visit.span.first)}")
}

pub fn App.release(edit self) {
  claim changes.loses_only(old @schedule, @schedule, [], old @cursor)

  place = @selected_job() else return
  if not @schedule.is_booked(place) { return @notice.add("That visit isn't booked.") }
  @request(edits.book(@schedule, place, none), @cursor, :cost_of("Released"))
}

pub fn App.accept_suggestion(edit self) {
  claim outages.adds_no_day_without(old @schedule, @schedule)
  claim if (old @suggestions).get(old @selected_suggestion) is some(tie) {
    @schedule.plan.joins(old @schedule.plan, tie.one, tie.other)
      and @schedule.visits.size < old @schedule.visits.size
  }

  chosen = @suggestions.get(@selected_suggestion) else return
  tied = suggestions.with_tie(@schedule, chosen.one, chosen.other)
    else panic("a suggested tie can be made")
  notice = consequences.cost_notice("Tied", @schedule, tied)
  @commit(Outcome.of_harmless_ties(@schedule, tied), @cursor, notice)
}

pub fn App.combine(edit self) {
  claim outages.adds_no_day_without(old @schedule, @schedule)
  claim @schedule.plan.only_adds_ties_to(old @schedule.plan)
  claim suggestions.has_no_harmless_tie(@schedule)

  combined = combine.combine(@schedule)
  (before, after) = (@schedule.visits.size, combined.visits.size)
  notice = if after == before {
    "No further tie was found that keeps the house as livable."
  } else {
    "Combined {before} visits into {after}: {consequences.compare(@schedule, combined)}."
  }

  @commit(Outcome.of_harmless_ties(@schedule, combined), @cursor, notice)
}
