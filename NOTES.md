# Notes

## Open questions
- **What is "time to spare"?** Here it's how long before her limit the rider gets home, if she takes the turn and then the quickest way. It isn't how long she may stop at that junction, which is less if the way home depends on a ferry.
- **What are "the stated speeds"?** SPEC.md gives none. The rider states her speed in still air, and the program works out a speed for each link from the wind, and shows it. README.md gives the rule and each force's speed, which are the program's own and aren't measured.
- **Which network format is meant?** SPEC.md names none, so README.md defines one. Its timetables are weekly, and know nothing of seasons, holidays or the night when the clocks change.

## Rules that must always hold
1. **I'm never stranded.** Every junction that I'm offered leaves a way home within my limit, at the stated speeds and counting the waits for ferries.
2. **No turn is kept from me.** Every turn that could get me home in time is offered, and its time to spare is that of the quickest way home.
3. **Ferries keep to their timetables.** I only cross when one sails, and I take the first that I can catch.
4. **Going back restores my choices,** exactly as they were.
5. **Junctions that share a number are never confused,** by the program, on the screen or on my strip.
6. **The printed distance is exactly the sum of the links that I chose.**

## Other rules
- A ferry is caught by reaching the bank at its departure time or before, and getting home exactly on the limit is in time. No time is allowed for boarding or traffic lights.
- A ferry's crossing counts toward the distance.
- A link's heading, for the wind, is the straight line between its junctions. Its time is rounded up to the second.
- Arrivals are shown rounded up to the minute, and time to spare rounded down.
- Turns are listed with the most time to spare first.
- A ride may turn round, repeat junctions, go on past home, or start there.
- The limit is from 1 minute to 24 hours, so that a time on the strip has one meaning. The speed in still air is from 4 to 60 km/h.
- "Now" is the next whole minute when the program starts, and doesn't move while she plans. `--leave` without `--day` is on that minute's day, even if the time has passed.
- `--from`, `--home` and the picker compare names by how they look, and a number may be typed without its leading zero.
- `--from` or `--home` is refused if it matches several junctions, and the message lists them.
- Two junctions with one number are refused if their names differ only in case, in their spaces' kind or length, by invisible characters, in a letter's form (Ĳ for IJ), or by a Cyrillic or Greek letter whose capital looks Latin. They're also refused if the only difference is "(home)" or "(again)", which the list of turns uses as marks.
- The strip names every junction, and warns where two signs at one fork show the same number. A junction without a name goes by its id.
- Long text wraps, and takes rows from the map. The ride so far keeps to one row, and leaves out its earliest junctions, each one whole. Anything else is cut short, with a …, only in a window that's under 30 columns wide or has too few rows for it.
- The lines under the list of turns name the first three ferries of the way home, and count the rest.
- If no turn fits the limit, the settings say how long the quickest way home takes.
- The exit code is 1 for a bad network or no terminal, 2 for a bad option, and 130 after Ctrl-C.
