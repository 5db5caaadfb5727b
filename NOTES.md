# Notes

## Open questions
None.

## Rules that must always hold
1. **I'm never stranded.** Every junction that I'm offered leaves a way home within my limit, at the stated speeds and counting the waits for ferries.
2. **No turn is kept from me.** Every turn that could get me home in time is offered, and its time home is that of the quickest way.
3. **Ferries keep to their timetables.** I only cross when one sails, and I take the first that I can catch.
4. **Going back restores my choices,** exactly as they were.
5. **Junctions that share a number are never confused,** by the program, on the screen or on my strip.
6. **The printed distance is exactly the sum of the links that I chose.**
7. **A turn's time to spare is time that I really have.** If I stop at its junction for that long, I can still get home in time. With a minute more I couldn't, unless the figure is already my limit less the quickest arrival.
8. **So is the strip's.** If I stop at any one junction on my strip for the time to spare that it prints, the rest of the strip still gets me home in time.
9. **A last chance is just that.** It really sails and gets me home in time by the strip, and no later sailing of that ferry does.

## Other rules
- A ferry is caught by reaching the bank at its departure time or before, and getting home exactly on the limit is in time. No time is allowed for boarding or traffic lights.
- Each line of a network is a link of its own, so two lines between the same junctions are offered as two turns. A ferry's last chance comes from its own line's timetable.
- A ferry's crossing counts toward the distance.
- A link's heading, for the wind, is the straight line between its junctions. Its time is rounded up to the second.
- Arrivals are shown rounded up to the minute, and time to spare rounded down.
- A turn's time to spare is the lesser of the limit less the quickest arrival home, and the longest stop at its junction that leaves any way home in time. If that shows as fewer minutes than the first alone would, the lines under the list end with the first, as in "A ferry cuts the time to spare from 42 min."
- Turns are listed with the soonest home first, even if that one has less to spare.
- On the strip, only its own links count, and home is where it ends, even if it passes home before. Every ferry has its last chance directly under it, even if that's the sailing she's to take. The time to spare is the least of the limit less her arrival home, and each last chance less the time that she reaches that bank.
- A ride may turn round, repeat junctions, go on past home, or start there.
- The limit is from 1 minute to 24 hours, so that a time on the strip has one meaning. The speed in still air is from 4 to 60 km/h.
- "Now" is the next whole minute when the program starts, and doesn't move while she plans.
- `--leave` without `--day` is on the day that the clock shows. If it's earlier than the minute that the clock shows, it's refused as a bad option, with "07:00 has passed today, so give --day as well". With `--day`, any time is taken.
- `--from`, `--home` and the picker compare names by how they look, and a number may be typed without its leading zero.
- `--from` or `--home` is refused if it matches several junctions, and the message lists them.
- Two junctions with one number are refused if their names differ only in case, in their spaces' kind or length, by invisible characters, in a letter's form (Ĳ for IJ), or by a Cyrillic or Greek letter whose capital looks Latin. They're also refused if the only difference is "(home)" or "(again)", which the list of turns uses as marks.
- The strip names every junction, and warns where two signs at one fork show the same number. A junction without a name goes by its id.
- Long text wraps, and takes rows from the map. The ride so far keeps to one row, and leaves out its earliest junctions, each one whole. Anything else is cut short, with a …, only in a window that's under 30 columns wide or has too few rows for it, or if one name needs more than the ten rows of the list of turns.
- The lines under the list of turns name the first three ferries of the way home, and count the rest.
- If no turn fits the limit, the settings say how long the quickest way home takes.
- The exit code is 1 for a bad network, no terminal, an unknown time zone or a strip that can't be written, 2 for a bad option, and 130 after Ctrl-C.
