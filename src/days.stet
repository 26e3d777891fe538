// The working week. Days are counted from 1 January 1970, which was a Thursday.
import time

// The calendar ends with the year 9999, as the dates that can be written do.
pub const last_day = 2_932_896

pub type Day = time.DayNumber

// No job or drying time can be longer than the calendar.
pub type WorkDays = Int where 1 <= it <= last_day
pub type DryingDays = Int where 0 <= it <= last_day

// A stretch of days, including both ends.
pub data Span { first: Day, last: Day }

pub fn Span.has(self, day: Int) -> Bool { @first <= day <= @last }

pub fn Span.size(self) -> Int { @last - @first + 1 }

// Monday is 0.
fn weekday(day: Int) -> Int { (day.floor_mod(7) + 3) % 7 }

fn week_number(day: Int) -> Int { day.floor_div(7) + (day.floor_mod(7) + 3) / 7 }

pub fn is_weekend(day: Int) -> Bool { weekday(day) >= 5 }

// The code and its claims both go by `is_weekend`, so it's checked against the real calendar.
pub proof fn weekends_are_saturdays_and_sundays(date: time.Date) {
  claim is_weekend(date.day_number()) == (date.weekday() >= 6)
}

pub fn monday_of(day: Day) -> Int { day - weekday(day) }

// A running count of working days, so that two of them differ by the working days in between.
pub spec fn work_days_before(day: Int) -> Int {
  (day + 3).floor_div(7) * 5 + min((day + 3).floor_mod(7), 5)
}

// How many working days there are from `first` up to the day before `end`.
pub fn work_days_between(first: Int, end: Day) -> Int {
  claim result == work_days_before(end) - work_days_before(first)

  5 * (week_number(end) - week_number(first)) + min(weekday(end), 5) - min(weekday(first), 5)
}

pub proof fn each_weekday_counts_once(day: Day) {
  claim work_days_before(day + 1) - work_days_before(day) == if is_weekend(day) { 0 } else { 1 }
}

// The span starts and ends on a weekday, and has exactly that many of them.
pub spec fn is_work(span: Span, count: Int) -> Bool {
  span.first <= span.last
    and not is_weekend(span.first)
    and not is_weekend(span.last)
    and work_days_before(span.last + 1) - work_days_before(span.first) == count
}

pub spec fn is_next_work_day(day: Day, next: Day) -> Bool {
  day < next and not is_weekend(next) and every skipped in day + 1..next { is_weekend(skipped) }
}

// Returns that day, or the Monday after it if it's at a weekend.
pub inline fn work_day_from(day: Int) -> Int {
  claim day <= result <= day + 2 and not is_weekend(result)
  claim every skipped in day..result { is_weekend(skipped) }

  if is_weekend(day) { day + 7 - weekday(day) } else { day }
}

// Returns the days taken by work that starts as soon as it can, or none if the calendar ends first.
pub inline fn work_span(earliest: Int, count: WorkDays) -> Span? {
  claim if result is some(span) {
    span.first == work_day_from(earliest) and is_work(span, count)
  }

  first = try Day.of(work_day_from(earliest))
  weekends = (weekday(first) + count - 1) / 5
  Span { first, last: try Day.of(first + count - 1 + 2 * weekends) }
}

// Work that may start by the first working day from `latest` loses at most a weekend for each week.
pub proof fn work_takes_a_weekend_a_week(earliest: Day, latest: Day, count: WorkDays) {
  require earliest <= work_day_from(latest)

  spec end = latest + count + 2 * count.ceil_div(5)
  claim if end <= last_day { work_span(earliest, count) is some(span) and span.last < end }
}

const weekday_names = ["Mon", "Tue", "Wed", "Thu", "Fri", "Sat", "Sun"]

pub fn weekday_name(day: Day) -> Str { weekday_names[weekday(day)] }

pub fn month_name(day: Day) -> Str {
  time.month_names[time.Date.from_day_number(day).month - 1].first_bytes(3)
}

// As in "11 Jan".
pub fn date_text(day: Day) -> Text { "{time.Date.from_day_number(day).day} {month_name(day)}" }

// As in "Mon 11 Jan".
pub fn short_text(day: Day) -> Text { "{weekday_name(day)} {date_text(day)}" }

// As in "Mon 11 Jan 2027".
pub fn long_text(day: Day) -> Text { "{short_text(day)} {time.Date.from_day_number(day).year}" }

pub fn Span.short_text(self) -> Text {
  if @first == @last { short_text(@first) } else { "{short_text(@first)} – {short_text(@last)}" }
}

// The year is given once, unless it changes.
pub fn Span.long_text(self) -> Text {
  if @first == @last { return long_text(@first) }
  is_one_year = time.Date.from_day_number(@first).year == time.Date.from_day_number(@last).year
  "{if is_one_year { short_text(@first) } else { long_text(@first) }} – {long_text(@last)}"
}

pub fn count_text(count: Int) -> Text { count.with_noun("day", "days") }
