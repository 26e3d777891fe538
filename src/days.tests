fn day(text: Str) -> Day {
  (time.Date.parse(text) else panic("not a date")).day_number()
}

test "the weekend agrees with the calendar" (any_day: Day) {
  date = time.Date.from_day_number(any_day)
  expect is_weekend(any_day) == (date.weekday() >= 6)
  expect monday_of(any_day) == any_day - date.weekday() + 1
}

test "work takes the same days as counting them off one by one" {
  earliest = day("2027-01-04") + each(0..7)
  count = each(1..=12)
  worked = List.filled_by(30, offset => earliest + offset).filter(next => not is_weekend(next))
  expect work_span(earliest, count) == Span { first: worked[0], last: worked[count - 1] }
}

test "work that would outlast the calendar has no dates" {
  expect last_day == day("9999-12-31")
  expect work_span(last_day, 1) == Span { first: last_day, last: last_day }
  expect work_span(last_day, 2) is none and work_span(last_day + 1, 1) is none
}

test "dates are written for people" {
  friday = day("2027-01-08")
  expect Span { first: friday, last: friday }.long_text() == "Fri 8 Jan 2027"
  expect Span { first: friday, last: friday + 3 }.short_text() == "Fri 8 Jan – Mon 11 Jan"
  expect Span { first: friday, last: friday + 3 }.long_text() == "Fri 8 Jan – Mon 11 Jan 2027"
  expect Span { first: friday - 8, last: friday }.long_text() == "Thu 31 Dec 2026 – Fri 8 Jan 2027"
}
