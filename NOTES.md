# Notes

## Rules that must always hold
1. Whatever is booked, no job starts until the one before it in its room is finished and dry, tied jobs are done in one unbroken visit by one trade, and no trade is in two places at once.
2. Nobody works on a Saturday or a Sunday, and those days do count for drying.
3. A tie, another change or a file that would make visits wait for each other is always refused, and changes nothing. The circle that's shown is real, and nothing else is refused for a circle.
4. The days shown without a sink or a shower are exactly those on which no room has a working one.
5. A suggested tie saves a visit. Neither it nor combining ever adds to the family's days without a sink or without a shower.
6. My plan is never lost or overwritten without my being told. A change that the screen has confirmed is in the file when I quit or close the terminal, or I'm told that it isn't. README.md's limits give the cases in which I can't be told.
7. No job in a booked visit ever changes its dates or loses its booking, unless I rebook it, release it, undo, or agree to a list that names it.
8. Moving a room loses no job, leaves every lane's jobs in their order, and keeps the same jobs tied together.
9. Within a visit, a room with a greater gain comes before one with less. A room's gain is how many of its sink and shower work once its jobs in that visit are finished and dry, less how many worked before them.

## Other rules
### Dates
- Work and drying are in whole days, and dates end with the year 9999.
- A trade is one person or crew, so a visit lasts as long as its jobs added together. "Plumber" and "plumber" are one trade, but "Straßenbauer" and "STRASSENBAUER" are two.
- Each job's drying starts the day after that job ends, even if the visit goes on.
- The unbooked visit that can start soonest gets its trade first. In a draw, the one with a room further left does. That order is never changed to rescue a booking.
- Of two rooms with the same gain from a visit, the one further left comes first. So a room that gains a shower and loses its sink draws with one that's unchanged.
- A new plan starts next Monday, going by UTC. Dates never depend on today's.

### Ties and other changes
- Visits that aren't tied count as separate call-outs, even on consecutive days.
- Two jobs in one room may be tied where one directly follows the other with no drying between.
- Untying takes just the one job out of its visit, and so does changing its trade.
- On the screen, a tie between two trades is refused for its trades, even if it would also make a circle. A file that has both faults is refused for the circle.
- A tie by hand, or moving a room, is made even if it adds days without, and the owner is told what it costs. A plan with no jobs has no cost to tell.
- Moving a room dates the plan as if the rooms had been entered in their new order. `H` and `L` do nothing while a tie is being chosen, or outside the lanes.
- Undo goes back as far as the opening of the file. A key that leaves the plan just as it was isn't a change, but moving a room past one that's just like it is still a step to undo.

### Bookings
- A booking is refused if its date is at a weekend or before the start, if it overlaps another booked visit of its trade, or if its own rooms wouldn't be ready. The visit or job in the way is named. Booking a visit on its present date is always accepted.
- A change breaks a booking if it alters which jobs are in that visit, their order, their trade or any of their working dates, or if the visit could no longer start on its date.
- The bookings that a change would break are listed by booked date. Esc goes back from that list to the form or the half-chosen tie, as it does from a refusal.
- The visits that a change itself alters are released first. Then the earliest booking that can't be kept is (in a draw, the one with a room further left), and the plan is dated again, until the rest can be kept. If that comes to the visit that's being booked, the booking is refused.
- When a file is refused for a booking that can't be kept, that visit is named. A file whose tied jobs aren't all booked alike is refused in the same way.
- The top line counts the booked visits, if there are any. To fit, it drops the weekday of the "done" date, and then the word "visits".

### The sink and the shower
- The days with no sink and the days with no shower are shown separately, and "adds no day" compares them separately.
- The day of a removal and every day until its replacement is finished and dry count as days without. One that's never replaced is out for good.
- The foot of the screen gives each facility up to two rows. Stretches without that don't fit there are counted, and the calendar lists them all below its chart.
- Combining pays for extra visits if that keeps a sink or a shower working throughout. Where it finds no such way, it goes for the fewest visits that add no day without.
- Suggestions that leave the fewest days without come first, and then those that finish soonest.

### Saving
- Nothing is written until the first change, so a new plan has no file until then. If the file goes missing before that, `p` still prints the lists, and if it can't be read, `p` says so and exits with 1.
- A save that fails is shown and tried again.
- After any change since opening, even one that was undone, the file has to hold the plan at the end. If it can't be made to, the plan is printed as JSON with the reason and the exit code is 1, even after a signal.
