# Reviews

## 2027-01-08, at 53f2d7f
I found one minor bug, and no wrong turn, time or distance.

### What I tried
All of it was on the built program, through a pseudo-terminal.
- 600 random small networks against a separate model, with shared numbers, parallel and one-way links, ferries, errands, Sunday midnight and 24-hour limits. Each had a typed ride, and then turns, going back and the settings. 280 had a way home and 259 reached a strip. The turns, their times, whether there was a notice, the last chances, the times to spare and the totals all agreed.
- Odd strings for `--ride` and `--errand`, the keys after a notice, keys after `p`, and changing the start, home and limit.
- Random keys while resizing from 1×1 to 300×90, SIGTERM, time zones, and the last minute of a day.
- Networks with CRLF, repeated, cut short, reached through a link, and with look-alike names.
- A typed ride of 200 links and three errands on 22,500 junctions, which opened in 0.2 s.

### Bug
1. **Two junctions with one number can read the same, if their names differ in the kind of hyphen.** It's minor, since it takes names from two sources, such as one that's typed and one that's pasted. The second name here has U+2011, the non-breaking hyphen. U+2010 gets through too.
   ```bash
   printf 'junction s 1 52 5 Start\njunction a 12 52.01 5 Oud-Zuid\njunction b 12 51.99 5 Oud\xe2\x80\x91Zuid\npath s a 1000\npath s b 1000\n' > twins.txt
   tmp/main twins.txt --from 1 --home 1 --minutes 60 --wind SW0  # then h, p
   ```
   - **Right:** the network is refused, as it is when the names differ in their kind of space, or else the two are told apart. Rule 5 of NOTES.md says that they're never confused on the screen or the strip.
   - **Seen:** it loads, and both turns read "12 Oud-Zuid". The strip says "! not 12 Oud‑Zuid" on the way to "12 Oud-Zuid". `--home "12 Oud-Zuid"` takes the northern one without a word.

### For the owner to decide
These are known gaps, or could be meant. "The sample" is networks/rivierenland.txt with `--from 1 --wind SW4 --day mon --leave 17:00`.

1. **Should a sailing after midnight belong to the evening before?** `mon-fri 23:30 00:15` is read as 00:15 on Monday to Friday mornings. So at 23:50 on Sunday she's promised "ferry 00:15", and on Friday she's told that there's no way home. If it was copied from a timetable that ends each day with its night sailings, she's stranded on Sunday. README.md doesn't say which is meant.
2. **Should tomorrow's last chance say so?** The sample with `--home Wetering --minutes 1440 --ride "23 44 44 85"` prints "ferry 17:30" and under it "last chance 16:30". Nothing tells her that after 19:10 she'd wait all night.
3. **Should a short window hide that the settings cut her ride?** On the sample with `--home Thuis --minutes 90 --ride "23 27 30 34 56 52 74 88 99"`, press `s`, `-` and Enter. Six turns are dropped, and the notice is cut or missing at 80×11, 40×14 and 30×17. With three errands, I saw that at 30×20. A typed ride's notice was whole at every size from 30×6 up that I tried.
4. **Should undoing a setting bring the ride back?** After that, `s`, `+` and Enter leave her at 30 Kerkebuurt. And choosing another start and then the old one, without leaving the settings, drops the whole ride with no notice. NOTES.md says so only of a string that's not yet used.
5. **Should a narrow list say which turn is the ferry?** On the network of the `--ride` ticket's case 7, at 73 columns or fewer, the ferry and the 6 km path both read "02 Zuid (home)". Only the time to spare differs, and the lines under the list don't name a turn's own ferry.
6. **Should a second `--ride` be refused?** `--ride "23 27" --ride 5` drops the first string with no notice, although `--errand` may be repeated.
7. **Should `--day` without `--leave` roll over at midnight?** At 23:59:30 on a Friday, she leaves on "Saturday 00:00", but with `--day fri` on "Friday 00:00", which has a weekday's ferries.
8. **Should a network have to end with a newline?** With its last two bytes cut off, the sample's hourly ferry from 81 sails every 6 minutes, and she's offered one at 17:00 that doesn't exist.
9. **Should a path that's listed from both ends count once?** With every path of the large network listed so, the typed ride above takes 10 s to open.
10. **Are README.md's warnings enough** that "now" stands still while she plans, and that timetables know no holidays or clock changes? Either can cost her a ferry, and neither the screen nor the strip says so.

## 2027-01-09, at 08e07ce
I looked where the review above didn't, and found one more minor bug. No code has changed since that review, so its bug and its questions still stand.

### What I tried
All of it was on the built program, through a pseudo-terminal or tmux.
- 150 random sessions of 250 actions on the sample, against a separate model of the interface. They used the mouse, pastes, the picker and every setting, and added, moved and removed errands during a ride. About 3,800 rides were kept through the settings, and 439 were cut. The settings, turns, times, times to spare and notices all agreed, and each session ended on the same screen when its keys were typed ahead. No panic was printed.
- A fork with 16 turns, scrolled at widths from 30 to 100. Ctrl-Z with a resize, and the strip sent to a pipe, a full disk and a closed output.
- Odd timetables, distances and positions, Latin-1 and UTF-16 files, escape codes in a network, a network from a pipe, and one ferry on two lines.
- The picker, zooming, going back and three errands on 22,500 junctions, a way home of 19,999 links, and a typed ride of 20,000. Each opened in under a second, and the slowest key took a quarter of one.

### Bug
1. **A path between two junctions at the same position runs north in both directions, so it can have a tailwind both ways.** It's minor, since it takes a position that was copied by mistake, or rounded. But README.md's example has two decimals, at which junctions a kilometre apart can coincide.
   ```bash
   printf 'junction a 1 51.95 5.24 Dorp\njunction b 2 51.95 5.24 Dijk\npath a b 900\n' > same.txt
   tmp/main same.txt --from 1 --home 1 --minutes 5 --wind S5  # then h, p
   ```
   - **Right:** the network is refused, or else no turn is offered. The way back is the opposite of the way out, so what the wind gives on one it takes on the other. There and back takes from 6 minutes (across the wind) to 8 (along it), as the program says once Dijk is moved by 0.0001°. Either is over her limit, against rule 1.
   - **Seen:** she's offered the ride, at "↑ N" and 26 km/h both out and back. The strip has "0.900 km  N" twice, and has her home within the 5 minutes. With `--wind N5 --minutes 10` it's the other way round: the ride fits, but she's told "There's no time for another loop."

### For the owner to decide
These go on from the ten above.

11. **Should two lines for one crossing be one ferry?** NOTES.md makes each line a link of its own, but it's natural to split a long timetable, and README.md doesn't warn against it.
    - Take `ferry a b 400 5 mon-fri 07:00-19:00/20` and `ferry a b 400 5 sat,sun 09:00-18:00/30`, and cross at 17:00 on Friday with 60 minutes. Changing the day to Saturday drops the ride with "The rest of your ride no longer gets you home in time.", right under the same crossing at 17:00, with 55 min to spare.
    - With `07:00-17:00/10` and `17:20-22:00/20` as the two timetables, the strip says "last chance 17:00" and "0 min to spare", although the 17:40 gets her home in time.
12. **Should a link that's shorter than the straight line be refused?** With a digit lost from the sample's bridge (`path n52 z74 172`, between junctions 1.5 km apart), `--home Thuis --minutes 58` prints a strip with "5 min to spare" for a ride that takes an hour. Kilometres given as metres get through too: `path a b 12` covers 11 km within a minute.
13. **Should a range have to end on a sailing?** `06:30-19:00/20` is accepted, and its last ferry is at 18:50. The one time that she copied as the last, 19:00, doesn't sail, and nothing says so. If the slip was in the first time or the interval, she's promised ferries that don't exist.
14. **Should the picker open on the junction that's already chosen?** It opens on the lowest number. In the settings, Enter rides on most rows, but on "From" it opens the picker, and a second Enter changes the start. On the sample with `--from Station --home Thuis --minutes 90 --ride "27 47"`, pressing `s`, Home and Enter three times puts her at 01 Kantoorpark, with her ride gone for good and no notice. On "Home", the same keys make 01 her home.
