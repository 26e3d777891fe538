# Notes

## Open questions about the spec
- **Does "no working sink or shower" mean neither, or either?** Taken as either. The days with no sink anywhere in the house and the days with no shower are shown separately.
- **Is a replacement "finished" before it has dried?** Taken as no, since a shower with wet sealant can't be used. Its drying days count as days without it.
- **May two jobs in one room be tied?** The spec only speaks of different rooms. It's allowed where one directly follows the other with no drying between, since that saves a call-out too.
- **Which comes first, fewer visits or a livable house?** Combining pays for extra visits if that keeps a sink or a shower working throughout. Where it finds no such way, as in a house with one shower, it goes for the fewest visits that add no day without. The owner may still make a tie that adds some by hand, and is told what it costs.
- **How large can a plan be?** Taken as one house, of up to some 200 jobs. Larger ones work, but the screen waits for the suggestions and for combining. Working those out in the background would keep it responsive.

## Rules that must always hold
1. No job starts until the one before it in its room is finished and dry.
2. Nobody works on a Saturday or a Sunday, and those days do count for drying.
3. Tied jobs are done in one unbroken visit by one trade, and no trade is booked in two places at once.
4. A tie that would make visits wait for each other is refused, changes nothing, and the circle that's shown is real. No other tie within a trade is refused for a circle.
5. The days shown without a sink or a shower are exactly those on which no room has a working one.
6. A suggested tie saves a visit. Neither it nor combining ever adds to the family's days without a sink or without a shower.
7. My plan is never lost or overwritten without my being told.

## Other rules
- Work and drying are in whole days. There are no public holidays, and dates end with the year 9999.
- A trade is one person or crew, so a visit lasts as long as its jobs added together. "Plumber" and "plumber" are one trade.
- A visit starts only when every room in it is ready. Each job's drying starts the day after that job ends, even if the visit goes on.
- The visit that can start soonest gets its trade first. In a draw, the one with a room further left does.
- Within a visit, rooms that get a sink or a shower back come first, and rooms that lose one come last.
- Visits that aren't tied count as separate call-outs, even on consecutive days.
- Tying two jobs joins their whole visits. Untying takes out just the one job, and so does changing its trade.
- Any change that would make a circle is refused as a tie is, such as moving a job. So is a file that has one.
- A room has at most one sink and one shower. The day of a removal and the last day of its replacement both count as days without. One that's never replaced is out for good.
- The foot of the screen gives each facility up to two rows. Stretches without that don't fit there are counted, and the calendar lists them all below its chart.
- "Adds no day without" compares the number of days, for the sink and the shower separately. The days themselves may move.
- Suggestions that leave the fewest days without come first, and then those that finish soonest.
- The "done" date includes the last drying time, so it may be at a weekend.
- A new plan starts next Monday, going by UTC, and its file isn't made until the first change. Dates never depend on today's.
- Undo goes back as far as the opening of the file.
- A save that fails is shown and tried again. A file that something else has changed isn't overwritten. If the plan still isn't saved at the end, it's printed as JSON and the exit code is 1.
