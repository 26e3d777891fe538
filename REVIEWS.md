# Reviews

## 8 January 2027, at 04bc630
Two bugs were found. Neither loses data, and neither is in moving a room.

### Bug 1: a room that gets its shower back doesn't come first in its visit
Open this plan, or `--print` it:

    {"start": "2027-01-11", "rooms": [
      {"name": "Hall", "jobs": [
        {"name": "Radiators", "trade": "plumber", "work_days": 3, "tie": 1}]},
      {"name": "Bathroom", "has_sink": true, "has_shower": true, "jobs": [
        {"name": "Disconnect shower", "trade": "electrician", "shower": "removes"},
        {"name": "Replace shower", "trade": "plumber", "shower": "swaps", "tie": 1}]}]}

**The right answer:** the plumber replaces the shower on Tue 12 Jan and then does the radiators, so the family has no shower for 2 days. NOTES.md says, "Within a visit, rooms that get a sink or a shower back come first." The bathroom has no working shower when this visit begins, and has one when it ends.

**What it did:** the radiators are on Tue 12 – Thu 14 Jan and the shower on Fri 15, with "No shower: Mon 11 Jan – Fri 15 Jan (5 days)". With `fits` in place of `swaps`, it gives the right answer. The bathroom also comes last if the swap is entered as two jobs in that visit, one that removes the old shower and one that fits the new.

### Bug 2: a file's circle is blamed on a booking, and isn't shown
Open this hand-edited plan, or `--print` it:

    {"start": "2027-01-11", "rooms": [
      {"name": "Kitchen", "jobs": [
        {"name": "Pipes", "trade": "plumber", "tie": 1},
        {"name": "Skim", "trade": "plasterer", "tie": 2},
        {"name": "Paint", "trade": "painter", "booked": "2027-06-01"}]},
      {"name": "Bathroom", "jobs": [
        {"name": "Skim", "trade": "plasterer", "tie": 2},
        {"name": "Pipes", "trade": "plumber", "tie": 1}]}]}

**The right answer:** it's refused with "These visits would wait for each other" and the circle of the plumber's and the plasterer's visits, as it is when `booked` is taken out. SPEC.md says that the circle is shown, and NOTES.md that a file with one is refused as a tie is.

**What it did:** it refused the file without a word about the ties:

    A room wouldn't be ready
    The painter's visit (Kitchen: Paint) can't start on Tue 1 Jun 2027.
    Kitchen: Skim (plasterer) wouldn't be finished.

README.md then tells the owner to correct that date or take it out, but neither makes the file open. A date two years later gets the same refusal.

### For the owner to decide
Each of these was seen. They may be what you want, but could hurt.
- **Should it notice a changed file even when it has nothing to save?** In the sample house, press `c` and book a visit. Once that's saved, copy the original over the file, as an editor that had it open would. `q` then exits with 0 and says nothing, and the ties and the booking are gone, though rule 7 says that you'd be told. It's as quiet if the file was deleted. And if a second copy of the program has combined the plan, `p` in the first prints the old dates with no warning.
- **Should `K` or `J` past an identical job be a step to undo, as `H` and `L` are?** In a lane of Paint, Paint and Carpet, book Carpet, press `J` on the first Paint, and then `u`. That takes the booking away, and says only "Undone." There's no redo.
- **Should a room be able to have two sinks for a while?** If the new one is fitted before the old one is taken out, the screen says "No sink: from Mon 29 Mar, with none to come". NOTES.md allows a room just one, but nothing on the screen says so.
- **Should there be days off?** There are no public holidays, as NOTES.md says, so a booking list had the plumber come on Good Friday and Easter Monday.

### What was tried, and held
- 1,000 random sessions on the built program, with some 27,000 edits in all: moving rooms and jobs, tying, untying, booking, releasing, adding, editing, removing, changing the start and undoing. About 4,100 were refused and 2,000 broke a booking. The saved file and the printed dates always matched a model written for this review. That model ordered a visit's rooms as the program does, so it's no check on bug 1.
- Combining, against trying every set of ties, on 1,500 plans of 7 jobs and 400 of 11, with nothing booked. It always did as well.
- Files that were empty, cut short or doubled, or had a repeated or unknown field, a bad date, a byte-order mark or control characters. A link, a dangling link, a pipe, a missing folder, two copies that edit one file, and a signal or a closed terminal just after a change.
- Every tab and dialog, a list of 21 broken bookings, pasted and wide text, terminals down to one cell, and moving a room where that should do nothing.
- Large plans. At 200 jobs with five or eight trades, the times were as README.md gives them. With only one or two trades, the suggestions took about 1 second and combining up to 5. At 500 jobs and five trades, they took 5 and 10 seconds.

## 8 January 2027, a second review, at ad1b2c7
One more bug was found. It loses a change, but only in a very large plan, and with unlucky timing. The code hasn't changed, so the two above are still open.

### Bug 3: closing the terminal while the screen is waiting can lose a change that it has confirmed
Make a plan of 504 jobs, by repeating the four rooms of examples/house.json 24 times. Open it, and press `b`, Enter and, a tenth of a second later, `3`. The screen says "Booked: finishes the same day." and "1 booked", and then stands still for some 15 seconds while it finds the suggestions. Close the terminal half a second into that wait.

**The right answer:** the file has the booking. README.md says, "Changes are saved as you make them", and rule 7 in NOTES.md that the plan is never lost without the owner's being told. NOTES.md expects some 200 jobs, but says that larger plans work.

**What it did:** the program ended, and the file had no booking, in both of two tries. It was the same with `c` in place of `3` at 630 and 756 jobs, and at 756 with SIGTERM, or with `x` as the change. The booking was kept when the second key came half a second later. No confirmed change was seen to be lost at 200 jobs or fewer.

### For the owner to decide
Both of these were seen. NOTES.md allows them, but they could hurt.
- **Should combining try harder to keep a shower working in a house with two?** To the sample house, add a copy of the Bathroom and then two copies of the Hall, which makes 36 jobs. `c` gives 12 visits and **20 days without a shower**, and a second `c` finds nothing. If you first tie the first bathroom's Fit shower to the second's Strip out, `c` gives 12 visits too, and **no day without**, though it finishes 15 days later. NOTES.md prefers that plan, but lets the search miss it. With the halls added before the bathroom, `c` does keep a shower, in 13 visits. Of 42 such houses, with 28 to 108 jobs, `c` left seven without a shower for 15 or 20 days. In the other 35 it paid for one or two more visits than it did after one such tie by hand.
- **Should `K` and `J` step over tied jobs in one lane?** In the sample house, press `c`, and then `K` on the bathroom's Paint. It's refused as a circle, since Paint would land between Fit basin and Fit shower, which are tied. So it can't be moved above them until they're untied. If such a pair is at the top of its lane and is booked, a forgotten job can't be put before it without releasing the booking, since `a` only adds below.

### What was tried, and held
- Combining and suggesting **with bookings**, against a model written for this review, on 1,000 plans of 7 to 10 jobs. Combining always did as well as trying every set of ties. Each of the 3,574 suggestions was accepted in the built program, and none was missing, wrong or out of order. This model too orders a visit's rooms as the program does.
- Combining 300 lifelike houses of up to 200 jobs, with up to 30 bookings. No booked job moved, and the slowest took about 4 seconds. In two of them, each near 200 jobs, a second `c` saved 4 or 7 more visits.
- 120,000 random keys in 300 sessions, with resizing, editing keys and wide text. Nothing crashed, and every saved file could be printed.
- Enter on a form's boxes and choices, going back to a form after a refusal or a list of bookings, the ends of the long lists, and the calendar in the years 0 and 9999.
- Trades that are punctuation or odd spaces, a private file (which stays private), a file name of 255 bytes, and output sent to a file. A save does part a file from its hard link.
