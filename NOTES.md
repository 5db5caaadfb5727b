# Notes

## Open questions
None.

## Rules that must always hold
1. **I'm never stranded.** Every junction that I'm offered leaves a way home within my limit, at the stated speeds and counting the waits for ferries. A way home does every errand that's left, within its hours.
2. **No turn is kept from me.** Every turn that could get me home in time is offered, an errand included, and its time home is that of the quickest way, over all orders of the errands.
3. **Ferries keep to their timetables.** I only cross when one sails, and I take the first that I can catch.
4. **Going back restores my choices,** exactly as they were.
5. **Junctions that share a number are never confused,** by the program, on the screen or on my strip.
6. **The printed distance is exactly the sum of the links that I chose.**
7. **A turn's time to spare is time that I really have.** If I stop at its junction for that long, I can still do my errands and get home in time. For an errand's own turn, that's a stop after it ends. With a minute more I couldn't, unless the figure is already my limit less the quickest arrival.
8. **So is the strip's.** If I stop at any one junction on my strip, before or after an errand, for the time to spare that it prints, the rest of the strip still gets me home in time.
9. **A last chance is just that.** It really sails and gets me home in time by the strip, and no later sailing of that ferry does. An errand's is the latest start that keeps to its hours and gets me home in time by the strip. Both allow for the errands that come later.
10. **No errand is missed.** A printed strip does each exactly once, at its own junction. Passing that junction doesn't do it.
11. **A typed ride is an ordinary ride.** It has the same turns, times and strip as if I'd taken it by the keys.
12. **If any of my string is dropped because it can't be followed, I'm told.**
13. **No path has a tailwind both ways, or a headwind both ways.**
14. **A ferry gives the same turns, times and strip, however its timetable is divided among lines.**
15. **Opening a picker and pressing Enter leaves a junction that I'd chosen, and my ride, as they were.**

## Other rules
These are the ones that neither SPEC.md nor README.md gives.

**Times and distances**
- The limit is from 1 minute to 24 hours, so that a time on the strip has one meaning. The speed in still air is from 4 to 60 km/h.
- A ferry is caught by reaching the bank at its departure time or before, and getting home exactly on the limit is in time. No time is allowed for boarding or traffic lights.
- A link's time is rounded up to the second. Arrivals are shown rounded up to the minute, and time to spare rounded down.
- "Now" is the next whole minute when the program starts. But `--leave` without `--day` goes by the day and the minute that the clock shows, and is refused as a bad option only if it's earlier. With `--day`, any time is taken.

**Turns and the strip**
- A ride may turn round, repeat junctions, go on past home, or start there. It can't be printed until she has taken a turn, which may be an errand at home.
- Each link is a turn of its own, even if another joins the same junctions. Links that get home on the same second keep the file's order, in which a ferry stands at its first line.
- The lines under the list name the first three ferries of the selected turn's way home, and count the rest. They say when each errand would start, beginning with the turn itself if that's one.
- A cut in the time to spare is mentioned only if it shows in whole minutes, as in "A ferry cuts the time to spare from 42 min." A wait for the turn's own errand to open isn't a cut.
- On the strip, home is where the ride ends, even if it passes home before, and a ferry's crossing counts toward the distance. A ferry's last chance comes from its own timetable, and is printed even if it's the sailing that she's to take. A last chance has no day, and may be tomorrow's.
- If no turn fits the limit, the settings say how long the quickest way home takes, errands included, or that there's none within a day. If one would fit with the errands always open, they add "It would fit but for the opening hours."

**Errands**
- An errand takes from 1 to 240 minutes. Its opening hours can't span midnight, end by 23:59, and are long enough for it. Without hours, it may run past midnight.
- An errand starts on the first whole minute when she's there, it's open, and she'd finish by closing time, which may be the next day.
- In the settings, "Add an errand" is the last row. An errand's minutes and hours stop where they'd no longer fit each other, and a junction that has an errand is refused for another. A new errand takes 10 minutes and is always open, and new hours are 09:00-18:00.
- After the settings, an errand on the ride is known by its junction. If there's no longer one there, it drops out without a notice, and the ride after it is kept as far as it's offered.

**What she types**
- `--from`, `--home`, `--errand` and the picker compare names by how they look, and a number needs no leading zero. An option that matches several junctions is refused with a list of them. `--errand` is read from its end, so a name may have commas in it.
- Each change to what she has typed in the picker selects the first match, even if she has deleted it all.
- In `--ride`, a number needs no leading zero. Any run of spaces and dashes (-) is one gap, and may come first or last. A `*` needs a gap like any number, so `23*` is refused.
- `--ride` is followed under the settings that she has when the ride screen first opens. Choosing another start before then drops it without a notice, even if she then chooses the old one again.
- Where a typed ride stops, the rest is dropped, and one of three notices shows until her next key. "No turn from 23 Station goes to 99." gives the number at least two digits, even if no junction has it. "From 88 Appeldijk, 12 could be 12 Theetuin or 12 Oude Sluis." shows even if only one of them fits her time. If neither does, or any other number or `*` doesn't fit, it's "The rest of your ride no longer gets you home in time."

**Networks**
- A # begins a comment even inside a name, and a junction without a name goes by its id. Two junctions with one number are refused if their names differ only in case, in their spaces' kind or length, by invisible characters, in a letter's form (Ĳ for IJ), by a Cyrillic or Greek letter whose capital looks Latin, or by the list's marks "(home)" and "(again)".
- A link's heading is the straight line between its junctions. Positions are compared as numbers, so 51.95 is the same as 51.9500, but a longitude of 180 isn't the same as -180.
- Under named days, a time or a range can't begin earlier than the one before it begins, and the order starts afresh wherever days are named. `mon-sun` counts as named days.

**The screen**
- Long text wraps, and takes rows from the map. The ride so far keeps to one row, and leaves out its earliest junctions, each one whole. Anything else is cut short, with a …, only in a window that's under 30 columns wide or has too few rows for it, or if one name needs more than the ten rows of the list of turns.
- In a narrow list, a ferry's sailing is to the right of its junction if both fit on one row, and otherwise under it. The list takes up to ten more rows for those. In a list that has to scroll, a turn at the edge may be partly out of view.
- While there's a notice, the ride, the settings or the picker gets only the rows that the notice and the keys leave, which may be none.
- On the map, an errand that's left has a star, as in `23*`. Its sign moves up or down a row if another is in the way, and is left out only if there's no room there either.

**Exiting**
- The exit code is 1 for a bad network, no terminal, an unknown time zone or a strip that can't be written, 2 for a bad option, and 130 after Ctrl-C.
