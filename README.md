# Renovation Trade Visits

This is a full-screen terminal program for planning the renovation of a house. A plumber or a plasterer charges a call-out fee each time that they come back, so it looks for a plan with few call-outs that still leaves the family a sink and a shower. It gives every job its dates, shows the days on which there would be no working sink or shower, and prints a booking list to send to each trade.

It uses three words throughout:
- A **lane** is one room's jobs, in the order in which they have to be done. Each job has a trade, some days of work, and perhaps some days of drying.
- A **visit** is one call-out, in which one trade does one or more jobs without a break. At first, every job is a visit of its own.
- A **tie** puts two jobs of the same trade in one visit, which saves a fee. You can make ties yourself, choose among those that the program suggests, or have it **combine** the plan, which makes many at once.

## From the sample house to a booking list
Build the program, and open a copy of the sample house in a terminal:

    stet build
    cp examples/house.json tmp/house.json
    tmp/main tmp/house.json

The screen shows a lane for each room. Press `c` to combine the plan, and it says:

    Combined 21 visits into 10: 1 fewer day without a sink, finishes 7 days later.

Every change is saved as you make it, so press `q` to quit. Then ask for the tiler's booking list:

    tmp/main tmp/house.json --trade tiler

That prints:

    TILER: 2 visits, 5 days of work
      Visit 5: Wed 27 Jan – Mon 1 Feb 2027
        Wed 27 Jan – Fri 29 Jan  Bathroom: Tile
        Mon 1 Feb                Cloakroom: Tile floor
      Visit 9: Fri 5 Feb 2027
        Fri 5 Feb  Kitchen: Tile splashback

With `--print` in place of `--trade tiler`, it prints every trade's list.

## Planning your own house
To start a new plan, name a file that doesn't exist yet. Press `r` to add each room, and `a` to add its jobs. Enter every room that has a sink or a shower, even if it needs no work, since the family can use it.

Some ties would make visits wait for each other, as when the plumber has to come before the tiler in one room and after the tiler in another. That's called a **circle**. The program refuses such a tie, and shows you the circle.

| Key | What it does |
|-|-|
| `1` `2` `3` `4` | Show the lanes, the calendar, the suggested ties or the booking lists |
| arrows | Move about. In the lanes, `h` `j` `k` `l` do too |
| `r` `R` `X` | Add, edit or remove a room |
| `H` `L` | Move the room left or right, as Shift with those arrows does, and say what that costs. A room further left gets its trade first |
| `a` `e` `x` | Add, edit or remove a job |
| `K` `J` | Move the job up or down its lane |
| `t`, move, Enter | Tie the job to another. If that shows a long circle, the arrows scroll it |
| `T` | Untie the job |
| `b` `B` | Book the job's whole visit for the date that the trade agreed, or release it. `b` also rebooks |
| `c` | Combine the plan into as few visits as it can, adding no day without a sink or a shower, and leaving booked visits alone |
| `d` `u` `?` | Change the start date, undo, list the keys |
| `p` | In the booking lists, print them and quit |
| `q` | Quit |

## Booked visits
Once a trade has agreed to a date, press `b` to book that visit. A booked visit stays on its date, and the others are dated around it. It has a star on its cards and in the calendar, as in `#6*`, and its line in the booking lists ends in "(booked)".

A change that would break bookings waits, and lists them with the dates that their jobs would get, so you know whom to ring. Enter makes the change and releases just those, and one `u` undoes both. Esc changes nothing.

In the file, every job of a booked visit has `booked`, which is the first day of the whole visit:

    {"name": "Tile", "trade": "tiler", "work_days": 2, "booked": "2027-01-25"}

A job without it isn't booked. A file with a booking that can't be kept is refused and left as it is, so correct that date or take it out.

## If something else changes the file
An editor, or a second copy of the program, may write to the file while you have it open. What it wrote is left alone. The same plan, spaced differently, doesn't count as a change.

- **If you've made any change,** the screen says "Not saved" within a second or so. When you quit, your plan is printed as JSON with the reason, no booking lists are printed, and the exit code is 1. So quit with `q` then, since closing the terminal loses what's printed. A file that was deleted is just written again.
- **If you've changed nothing,** `q` is quiet and writes nothing. `p` says that the file has changed, prints no lists, and exits with 1.

## Limits
- A room has one sink and one shower at most.
- There are no public holidays.
- `K` and `J` can't move a job past two jobs in its lane that are tied to each other. Untie them first, which releases any booking that they have.
- Combining can miss a way to keep a shower working. Two sample bathrooms with no other room are left a day without.
- The program is meant for one house, of up to some 200 jobs. At that size, the suggestions take about a second, and combining takes some 5 seconds, or up to 7 with some visits booked. Larger plans work, but the screen waits for both. At 500 jobs, the suggestions take 20 to 30 seconds, and combining takes 10 to 15, or up to half a minute with some visits booked.
- The file isn't checked while the screen is waiting, and a closed terminal can't be warned. So your plan can be lost without your being told in these two cases:
  - Something else replaces the file, and you close the terminal before the screen says "Not saved". That takes about a second, or until the wait is over.
  - Something else replaces or deletes the file during a wait or just before it, and you close the terminal or stop the program with more than 5 seconds of that wait left. The program then ends without looking at the file again, as it does whenever it's killed outright.

NOTES.md has the finer rules.

## What's proved
What's proved holds for every possible plan, since the compiler has checked the reasoning. What's only tested has been tried on examples and on generated plans.

### Dates
These hold for every plan that the program accepts, whatever is booked.
- Every job has dates, from the start date on, and begins only after the job before it in its room has finished and had all of its drying days.
- A job's work begins and ends on a weekday, and takes exactly its number of weekdays. No trade has two jobs on one day. Taking two spellings as one trade is only tested.
- A booked visit starts on exactly its date, with all its rooms ready, and all its jobs are booked alike.
- An unbooked visit starts on the very first weekday on which all its rooms are ready, its trade isn't at another visit, and it would end before the trade's next booking. So drying goes on over weekends. Which of two ready visits gets the trade is only tested.
- The "done" date is the last day of any work or drying.

### Visits
- Each job is in exactly one visit, which has just the jobs that are tied to it, all of one trade. The visits are in order of date.
- A visit is unbroken: nothing but a weekend comes between its jobs. The order of its rooms is only tested.

### Edits
- Making a tie joins those two visits, and no others.
- Moving a room swaps just those two lanes. It loses no job, leaves every lane's jobs in their order, and keeps the same jobs tied together. With no room on that side, it does nothing.
- Neither changes anything else that you entered, except for bookings that you agree to release.
- Untying, the other edits and undo are only tested.

### Refusals
- Dating a plan always ends, without a crash, in dates or in a refusal.
- Dating a plan that has a circle always ends in a refusal that gives a real circle, whatever is booked and whatever else is wrong with it. No other plan is refused for a circle. Showing the circle is only tested.
- Any other plan with nothing booked is accepted, unless it ties two trades together, or its jobs might reach the end of 9999 if done one after another. Whether a plan with bookings is rightly refused is only tested.
- A change that's refused leaves the plan and its dates as they were. No change but booking or releasing a visit is refused for the sake of a booking.

### Bookings
- A trade stays booked for the same days, unless you rebook or release that visit, agree to a list that names it, or undo. That it still does the same job in the same room on each of those days is only tested.
- That the list names only the bookings that a change breaks, and that `b` and `B` do what you asked, are only tested.
- Suggestions and combining release no booking, and tie nothing to a booked visit. That every booked job keeps its days is checked each time you use them.

### The sink and the shower
- The days that are worked out to have no sink, or no shower, are exactly those on which no room has a working one, and they're counted exactly. Reading which of the two a room starts with, and what a job does to each, is only tested.
- Every suggestion saves a visit, and adds no day without a sink and none without a shower. None is left over from an earlier plan. Their order and their finishing dates are only tested.
- Combining changes nothing but ties, keeps yours, and adds no day without either. How few visits it reaches is only tested.
- While nothing is booked, the suggestions have every tie that could be made without adding such a day, and combining leaves none of them unmade. Once a visit is booked, that's only tested.

"Adds no day" means that there are no more such days in all. They may fall on other dates.

Only dating a plan is proved never to crash or hang. Reading your keys, the forms and the file is only tested, and so is everything that's drawn, printed or saved.

## What's only tested
The program is compared with slow, plain models, on generated plans of up to eight rooms and five trades.
- They check the dates around bookings, which booking can't be kept, and the job or visit that's named as in its way. They also check that booking a visit on its present date moves nothing.
- They check which bookings each kind of change breaks, what the list says of them, and which bookings are refused.
- They check the booking lists, every cell of the calendar, and the stretches without a sink or a shower, in the calendar and at the foot of the screen.
- They check every line of a drawn circle, including circles through all eight rooms.
- They check what a tie, untying, moving a room, a suggestion or combining is said to cost.
- They check the order of visits that want one trade, of the rooms in a visit, and of the suggestions.

For up to seven jobs, the tests find that combining does as well as trying every set of ties, with or without bookings. For more, it's a search that may miss the best.

Where one room's lane has all the other lanes' jobs in their order, nothing is booked, and no job touches a sink or a shower, combining needs no more visits than that room does alone. That's tested on nine rooms.

Where two rooms have a sink, or a shower, combining tries getting one back before the other is taken out. That's tested on generated pairs of like refits, and by slow/two_bathrooms.stet on the sample house with an en suite and up to 20 more halls.

The lanes, the forms, undo and saving are tested too, including a full disk, a power cut, two copies that edit one file, and a file that's replaced or deleted. So is that every kind of change is in the file by the time that the screen shows it, and stays there if the terminal is closed while the screen is waiting.
