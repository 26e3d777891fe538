# Notes

## Open questions about the spec
- **Does a room that gains a shower and loses its sink in one visit "gain"?** Its count is the same, so it's taken to draw with a room that's as it was, and the one further left comes first. Rule 13 could also be read as putting it first.
- **Should an older plan open if the order of a visit's rooms now breaks one of its bookings?** Say that the hall's painter is booked for the day after the radiators, which now follow the shower. It's refused like any file with a booking that can't be kept, naming that visit, and its date has to be corrected or taken out by hand.

## Rules that must always hold
1. No job starts until the one before it in its room is finished and dry.
2. Nobody works on a Saturday or a Sunday, and those days do count for drying.
3. Tied jobs are done in one unbroken visit by one trade, and no trade is booked in two places at once.
4. A tie that would make visits wait for each other is refused, changes nothing, and the circle that's shown is real. No other tie within a trade is refused for a circle.
5. The days shown without a sink or a shower are exactly those on which no room has a working one.
6. A suggested tie saves a visit. Neither it nor combining ever adds to the family's days without a sink or without a shower.
7. My plan is never lost or overwritten without my being told.
8. No job in a booked visit ever changes its dates or loses its booking, unless I rebook it, release it, undo, or agree to a list that names it.
9. Rules 1 and 3 hold whatever is booked.
10. Moving a room loses no job, and leaves every lane's jobs in their order.
11. The same jobs are tied together after a room is moved as before.
12. A change that the screen has confirmed is in the file when I quit or close the terminal, or I'm told that it isn't.
13. Within a visit, a room that gains a working sink or shower comes before one whose sink and shower are as they were.
14. A file with a circle is always refused with a real circle shown.

## Other rules
- Work and drying are in whole days. There are no public holidays, and dates end with the year 9999.
- A trade is one person or crew, so a visit lasts as long as its jobs added together. "Plumber" and "plumber" are one trade, but "Straßenbauer" and "STRASSENBAUER" are two.
- A visit starts only when every room in it is ready. Each job's drying starts the day after that job ends, even if the visit goes on.
- A booked visit starts on exactly its date, and no other visit gets its trade on its days. An unbooked one starts on the first weekday on which its rooms are ready and its trade is free for the whole of it, so it's never split around a booked one.
- Otherwise the visit that can start soonest gets its trade first. In a draw, the one with a room further left does. That order is never changed to rescue a booking.
- A room's gain from a visit is how many of its sink and shower work once its jobs there are finished and dry, less how many worked before them. The room that gains most comes first, and the one that loses most last. In a draw, the one further left comes first. That goes for every saved plan, booked or not.
- Moving a room dates the plan as if the rooms had been entered in their new order. It's made even if it adds days without, and its cost is told as a tie's is, unless the plan has no jobs.
- A move breaks a booking as any other change does, even if all it does is reorder the rooms within a booked visit.
- Each move of a room is one step to undo, even past a room that's just like it. `H` and `L` do nothing at the edge of the board, while a tie is being chosen, or outside the lanes.
- Visits that aren't tied count as separate call-outs, even on consecutive days.
- Two jobs in one room may be tied where one directly follows the other with no drying between.
- Tying two jobs joins their whole visits. Untying takes out just the one job, and so does changing its trade.
- Any change that would make a circle is refused as a tie is, such as moving a job. So is a file that has one, even if it also has a booking that can't be kept, ties two trades together or outlasts the calendar.
- A booking is refused if its date is at a weekend or before the start, if it overlaps another booked visit of its trade, or if its own rooms wouldn't be ready. The visit or job in the way is named. Booking a visit on its present date is always accepted, and moves nothing.
- A change breaks a booking if it alters which jobs are in that visit, their trade or any of their working dates, or if the visit could no longer start on its date. Such a change waits, and every booking that it would break is listed by booked date. Enter makes it and releases just those, as one step to undo. Esc goes back to the form or the half-chosen tie, as after a refusal.
- The visits that a change itself alters are released first. Then the earliest booking that can't be kept is (in a draw, the one with a room further left), and the plan is dated again, until the rest can be kept. If that comes to the visit that's being booked, the booking is refused.
- Suggestions and combining never tie anything to a booked visit, and never break a booking.
- A file with a booking that can't be kept is refused, naming that visit, and is left untouched. So is one whose tied jobs aren't all booked alike.
- The top line counts the booked visits, if there are any. To fit, it drops the weekday of the "done" date, and then the word "visits".
- The days with no sink anywhere in the house and the days with no shower are shown separately.
- A room has at most one sink and one shower. The day of a removal and every day until its replacement is finished and dry count as days without. One that's never replaced is out for good.
- The foot of the screen gives each facility up to two rows. Stretches without that don't fit there are counted, and the calendar lists them all below its chart.
- "Adds no day without" compares the number of days, for the sink and the shower separately. The days themselves may move.
- Combining pays for extra visits if that keeps a sink or a shower working throughout. Where it finds no such way, it goes for the fewest visits that add no day without. The owner may still make a tie that adds some by hand, and is told what it costs.
- Where two rooms have a shower, combining tries getting one back before the other is taken out, and likewise for sinks. It may still miss the best plan.
- A plan is one house, of up to some 200 jobs. Larger ones work, but the screen waits for the suggestions and for combining.
- Suggestions that leave the fewest days without come first, and then those that finish soonest.
- The "done" date includes the last drying time, so it may be at a weekend.
- A new plan starts next Monday, going by UTC, and its file isn't made until the first change. Dates never depend on today's.
- Undo goes back as far as the opening of the file.
- A change is saved before the screen shows it. A save that fails is shown and tried again. A file that something else has changed isn't overwritten, but the same plan spaced differently isn't a change.
- After any change since opening, even one that was undone, the file has to hold the plan at the end. A missing file is written again. Otherwise the plan is printed as JSON with the reason, no booking lists are, and the exit code is 1, even after a signal.
- The file is also checked each second after the first change, since a closed terminal can't be told anything. A missing one is written again, and for a replaced one the screen says "Not saved".
- With no change since opening, nothing is written and `q` is quiet. If the file then holds something else or can't be read, `p` says so, prints no lists and exits with 1. If it's missing, `p` prints them. A key that leaves the plan just as it was isn't a change.
