# Notes

## Open questions about the spec
- **Does "no working sink or shower" mean neither, or either?** Taken as either. The days with no sink anywhere in the house and the days with no shower are shown separately.
- **Is a replacement "finished" before it has dried?** Taken as no, since a shower with wet sealant can't be used. Its drying days count as days without it.
- **May two jobs in one room be tied?** The spec only speaks of different rooms. It's allowed where one directly follows the other with no drying between, since that saves a call-out too.
- **Which comes first, fewer visits or a livable house?** Combining pays for extra visits if that keeps a sink or a shower working throughout. Where it finds no such way, as in a house with one shower, it goes for the fewest visits that add no day without. The owner may still make a tie that adds some by hand, and is told what it costs.

## Rules that must always hold
1. No job starts until the one before it in its room is finished and dry.
2. Nobody works on a Saturday or a Sunday, and those days do count for drying.
3. Tied jobs are done in one unbroken visit by one trade, and no trade is booked in two places at once.
4. A tie that would make visits wait for each other is refused, changes nothing, and the circle that's shown is real. No other tie within a trade is refused for a circle.
5. The days shown without a sink or a shower are exactly those on which no room has a working one.
6. A suggested tie saves a visit, and never adds to the family's days without a sink or without a shower.
7. My plan is never lost or overwritten without my being told.
