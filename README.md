# Renovation Trade Visits

A full-screen terminal program for planning a renovation. You order the jobs in each room's lane, with their drying times, and tie jobs into shared visits to save call-out fees. It dates the visits, suggests further ties, shows the days when the family would have no working sink or shower, and prints a booking list for each trade.

    stet build                            # writes tmp/main
    cp examples/house.json tmp/house.json
    tmp/main tmp/house.json               # press c, and 21 visits become 10
    tmp/main tmp/house.json --print       # every trade's booking list
    tmp/main tmp/house.json --trade tiler # just the tiler's

Name a file that doesn't exist to start a new plan. Changes are saved as you make them. Enter every room that has a sink or a shower, even if it needs no work, since the family can use it.

| Key | What it does |
|-|-|
| `1` `2` `3` `4` | Show the lanes, the calendar, the suggested ties or the booking lists |
| arrows | Move about. In the lanes, `h` `j` `k` `l` do too |
| `r` `R` `X` | Add, edit or remove a room |
| `a` `e` `x` | Add, edit or remove a job |
| `K` `J` | Move the job up or down its lane |
| `t`, move, Enter | Tie the job to another. A tie that would make a circle is refused, and the circle is shown. Page Down scrolls a long one |
| `T` | Untie the job |
| `c` | Combine the plan into as few visits as it can, adding no day without a sink or a shower |
| `d` `u` `?` | Change the start date, undo, list the keys |
| `p` | In the booking lists, print them and quit |
| `q` | Quit |

NOTES.md has the finer rules.

## What's proved
For every plan that the program accepts:
- Every job has dates, from the start date on, and begins only after the job before it in its room has finished and had all of its drying days.
- A job's work begins and ends on a weekday, and takes exactly its number of weekdays.
- No trade has two jobs on one day.
- The days that are worked out to have no sink, or no shower, are exactly those on which no room has a working one. Putting them on the screen is only tested.
- A change that's refused leaves the plan and its dates as they were.

## What's only tested
These are compared with slow, plain models on generated plans:
- A plan is refused for a circle only if it has one, and always then, and the circle that's reported is real.
- Tied jobs make one unbroken visit, which starts as soon as its rooms and its trade are free. So drying does go on over weekends.
- The suggestions are exactly the ties that save a visit and add no day without.
- Combining keeps your ties and adds no day without. For up to seven jobs it does as well as trying every set of ties. For more, it's a search that may miss the best.

The screens, the booking lists, undo and saving are tested too, including a full disk, a power cut and two copies that edit one file.

At 200 jobs, the suggestions take about half a second and combining a second and a half. At 500, the suggestions take some 17 seconds, and the screen waits for them.
