# Notes

## Open questions
- **What is "time to spare"?** Here it's how long before her limit the rider gets home, if she takes the turn and then the quickest way. It isn't how long she may stop at that junction, which is less if the way home depends on a ferry.
- **What are "the stated speeds"?** SPEC.md gives none. The rider states her speed in still air, and the program works out a speed for each link from the wind, and shows it.

## Rules that must always hold
1. **I'm never stranded.** Every junction that I'm offered leaves a way home within my limit, at the stated speeds and counting the waits for ferries.
2. **No turn is kept from me.** Every turn that could get me home in time is offered, and its time to spare is that of the quickest way home.
3. **Ferries keep to their timetables.** I only cross when one sails, and I take the first that I can catch.
4. **Going back restores my choices,** exactly as they were.
5. **Junctions that share a number are never confused,** by the program or on my strip.
6. **The printed distance is exactly the sum of the links that I chose.**
