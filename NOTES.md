# Notes

## Open questions
None.

## Rules that must always hold
1. **I'm never stranded.** Every junction that I'm offered leaves a way home within my limit, at the stated speeds and counting the waits for ferries. A way home does every errand that's left, within its hours.
2. **No turn is kept from me.** Every turn that could get me home in time is offered, an errand included, and its time home is that of the quickest way, over all orders of the errands.
3. **Ferries keep to their timetables.** I only cross when one sails, and I take the first that I can catch.
4. **Going back restores my choices,** exactly as they were.
5. **Junctions that share a number are never confused,** by the program, on the screen or on my strip.
6. **The printed distance is exactly the sum of the links that I chose.**
7. **A turn's time to spare is time that I really have.** If I stop at its junction for that long, I can still do my errands and get home in time. For an errand's own turn, that's a stop after it ends. With a minute more I couldn't, unless the figure is already my limit less the quickest arrival.
8. **So is the strip's.** If I stop at any one junction on my strip, before or after an errand, for the time to spare that it prints, the rest of the strip still gets me home in time.
9. **A last chance is just that.** It really sails and gets me home in time by the strip, and no later sailing of that ferry does. An errand's is the latest start that keeps to its hours and gets me home in time by the strip. Both allow for the errands that come later.
10. **No errand is missed.** A printed strip does each exactly once, at its own junction. Passing that junction doesn't do it.
11. **A typed ride is an ordinary ride.** It has the same turns, times and strip as if I'd taken it by the keys.
12. **If any of my string is dropped because it can't be followed, I'm told.**
13. **No path has a tailwind both ways, or a headwind both ways.**
14. **A ferry gives the same turns, times and strip, however its timetable is divided among lines.**
15. **Opening a picker and pressing Enter leaves a junction that I'd chosen, and my ride, as they were.**

## Other rules
- A ferry is caught by reaching the bank at its departure time or before, and getting home exactly on the limit is in time. No time is allowed for boarding or traffic lights.
- Two links between the same junctions are offered as two turns. A ferry's last chance comes from its own timetable, and not from that of another with different metres or minutes.
- Days that are named have their times in order even if they're the whole week, as in `mon-sun`. Two times may be equal.
- A ferry's crossing counts toward the distance.
- A link's heading, for the wind, is the straight line between its junctions. Its time is rounded up to the second.
- Positions are compared as numbers, so 51.95 is the same as 51.9500, but a longitude of 180 isn't the same as -180.
- Arrivals are shown rounded up to the minute, and time to spare rounded down.
- A turn's time to spare is the lesser of the limit less the quickest arrival home, and the longest stop at its junction that leaves any way home in time. If that shows as fewer minutes than the first alone would, the lines under the list end with the first, as in "A ferry cuts the time to spare from 42 min." They say "Opening hours cut" instead if she could stop a minute longer than the figure that's shown, were the errands always open. A wait for the turn's own errand to open isn't a cut.
- Turns are listed with the soonest home first, even if that one has less to spare. Among those that get home on the same second, an errand comes first, and links keep the file's order, in which a ferry stands at its first line.
- On the strip, only its own links count, and home is where it ends, even if it passes home before. Every ferry has its last chance directly under it, even if that's the sailing she's to take. The time to spare is the least of the limit less her arrival home, and each last chance less the time that she reaches that bank or that errand.
- A ride may turn round, repeat junctions, go on past home, or start there. It can be printed once she's home with every errand done, and has taken at least one turn, which may be an errand at home.
- There are up to three errands, at different junctions, of 1 to 240 minutes each. Opening hours hold every day, end by 23:59, and are long enough for the errand. Without them, an errand may run past midnight.
- An errand starts on the first whole minute when she's there, it's open, and she'd finish by closing time. That may be the next day, and so may its last chance, which is printed without a day.
- `--errand` is read from its end, so a junction's name may have commas in it.
- In the settings, an errand's minutes and hours stop where they'd no longer fit each other, and a junction that has an errand is refused for another. A new errand takes 10 minutes and is always open, and new hours are 09:00-18:00.
- After the settings, an errand on the ride is known by its junction. If there's no longer one there, it drops out without a notice, and the ride after it is kept as far as it's offered.
- On the map, an errand that's left has a star after its number. Its sign moves up or down a row if another is in the way, and is left out only if there's no room there either.
- The lines under the list name every errand on the selected turn's way home, beginning with the turn itself if that's one.
- The limit is from 1 minute to 24 hours, so that a time on the strip has one meaning. The speed in still air is from 4 to 60 km/h.
- "Now" is the next whole minute when the program starts, and doesn't move while she plans.
- `--leave` without `--day` is on the day that the clock shows. If it's earlier than the minute that the clock shows, it's refused as a bad option, with "07:00 has passed today, so give --day as well". With `--day`, any time is taken.
- `--from`, `--home`, `--errand` and the picker compare names by how they look, and a number may be typed without its leading zero.
- Each change to what she has typed in the picker selects the first match, even if she has deleted it all.
- `--from`, `--home` or `--errand` is refused if it matches several junctions, and the message lists them.
- `--ride` is followed under the settings that she has when the ride screen first opens. Choosing another start before then drops it without a notice, even if she then chooses the old one again.
- In `--ride`, any run of spaces and dashes (-) is one gap, and may come first or last. A number that no junction has isn't refused, but stops the ride, and the notice gives it at least two digits, as on the signs.
- In `--ride`, a `*` needs a space or a dash like any number, so `23*` is refused.
- A typed number that two junctions at the fork have stops the ride, even if only one of them fits the rest of the string. If neither would get her home in time, the notice says that instead of naming them.
- A `*` whose errand is left, but can't be done now and still get her home in time, stops the ride like any other turn that doesn't fit.
- Two junctions with one number are refused if their names differ only in case, in their spaces' kind or length, by invisible characters, in a letter's form (Ĳ for IJ), or by a Cyrillic or Greek letter whose capital looks Latin. They're also refused if the only difference is "(home)" or "(again)", which the list of turns uses as marks.
- The strip names every junction, and warns where two signs at one fork show the same number. A junction without a name goes by its id.
- Long text wraps, and takes rows from the map. The ride so far keeps to one row, and leaves out its earliest junctions, each one whole. Anything else is cut short, with a …, only in a window that's under 30 columns wide or has too few rows for it, or if one name needs more than the ten rows of the list of turns.
- While there's a notice, the ride, the settings or the picker gets only the rows that the notice and the keys leave, which may be none.
- In a narrow list, a ferry's sailing is to the right of its junction if both fit on one row, and otherwise under it. The list takes up to ten more rows for those. If it still has to scroll, a turn at its edge may be partly out of view until it's selected.
- The lines under the list of turns name the first three ferries of the way home, and count the rest.
- If no turn fits the limit, the settings say how long the quickest way home takes, errands included, or that there's none within a day. If one would fit with the errands always open, they add "It would fit but for the opening hours."
- The exit code is 1 for a bad network, no terminal, an unknown time zone or a strip that can't be written, 2 for a bad option, and 130 after Ctrl-C.
