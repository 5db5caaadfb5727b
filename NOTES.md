# Notes

## Open questions
- **What is "time to spare"?** Here it's how long before her limit the rider gets home, if she takes the turn and then the quickest way. It isn't how long she may stop at that junction, which is less if the way home depends on a ferry. She can be shown "50 min" to spare and reach the last ferry with none. The alternative is to show how long she may stop, instead or as well.
- **Should "now" move on while she plans?** Here it doesn't, so after ten minutes of planning, the strip may name a ferry that she can no longer catch. The alternative is to retime the ride from the clock, and then going back couldn't always restore her choices.
- **Does a `--leave` that has passed mean tomorrow?** Here it means today, so `--leave 00:10` late on a Friday plans by Friday's ferries, and only the settings and the strip show the day. The alternative is the next time that the clock reads so.
- **What are "the stated speeds"?** SPEC.md gives none. The rider states her speed in still air, and the program works out a speed for each link from the wind, and shows it. README.md gives the rule and each force's speed, which are the program's own and aren't measured.
- **Which network format is meant?** SPEC.md names none, so README.md defines one. Its timetables are weekly, and know nothing of seasons, holidays or the night when the clocks change. When they go forward, a rider who leaves at 01:50 for a ferry half an hour away is offered the 03:10, which she'd miss. The alternative is to ask for a date in place of a weekday.
- **How alike may two names on one number be?** The rule below lets through what only some fonts draw alike, such as l and I, and look-alikes from other alphabets. The alternative is to show each junction's id beside its name.

## Rules that must always hold
1. **I'm never stranded.** Every junction that I'm offered leaves a way home within my limit, at the stated speeds and counting the waits for ferries.
2. **No turn is kept from me.** Every turn that could get me home in time is offered, and its time to spare is that of the quickest way home.
3. **Ferries keep to their timetables.** I only cross when one sails, and I take the first that I can catch.
4. **Going back restores my choices,** exactly as they were.
5. **Junctions that share a number are never confused,** by the program, on the screen or on my strip.
6. **The printed distance is exactly the sum of the links that I chose.**

## Other rules
- A ferry is caught by reaching the bank at its departure time or before, and getting home exactly on the limit is in time. No time is allowed for boarding or traffic lights.
- Each line of a network is a link of its own, so two lines between the same junctions are offered as two turns.
- A ferry's crossing counts toward the distance.
- A link's heading, for the wind, is the straight line between its junctions. Its time is rounded up to the second.
- Arrivals are shown rounded up to the minute, and time to spare rounded down.
- Turns are listed with the most time to spare first.
- A ride may turn round, repeat junctions, go on past home, or start there.
- The limit is from 1 minute to 24 hours, so that a time on the strip has one meaning. The speed in still air is from 4 to 60 km/h.
- "Now" is the next whole minute when the program starts, and doesn't move while she plans. `--leave` without `--day` is on that minute's day, even if the time has passed.
- `--from`, `--home` and the picker compare names by how they look, and a number may be typed without its leading zero.
- `--from` or `--home` is refused if it matches several junctions, and the message lists them.
- Two junctions with one number are refused if their names differ only in case, in their spaces' kind or length, by invisible characters, in a letter's form (Ĳ for IJ), or by a Cyrillic or Greek letter whose capital looks Latin. They're also refused if the only difference is "(home)" or "(again)", which the list of turns uses as marks.
- The strip names every junction, and warns where two signs at one fork show the same number. A junction without a name goes by its id.
- Long text wraps, and takes rows from the map. The ride so far keeps to one row, and leaves out its earliest junctions, each one whole. Anything else is cut short, with a …, only in a window that's under 30 columns wide or has too few rows for it, or if one name needs more than the ten rows of the list of turns.
- The lines under the list of turns name the first three ferries of the way home, and count the rest.
- If no turn fits the limit, the settings say how long the quickest way home takes.
- The exit code is 1 for a bad network, no terminal, an unknown time zone or a strip that can't be written, 2 for a bad option, and 130 after Ctrl-C.
