// These tests run the real main on a fake terminal. Time is simulated, so waiting takes no time.
import sockets { FakeSignals }
import system { FakeDisk, FakeEnv, FakeLog, FakeStdin, FakeStdout }
import time
import unix { FakeTerminal }
import ./samples { crossing, dorp_and_dijk, odd_corners, river, rivierenland, trip_to }
import ./screens { after, riding }

with Env = FakeEnv.new(),
  Fs, Disk, FileInfo, FileControl = FakeDisk.new(),
  Log = FakeLog.new(),
  Signals = FakeSignals.new(),
  Stdin = FakeStdin { input: [], stays_open: true },
  Stdout, Console = FakeStdout.new(),
  Terminal = FakeTerminal.new()

// Runs the program on a file that has this network, or on one that's missing. As in a shell, quotes
// keep an option's words together.
fn run_main(network: Str?, options: Str, keys: Str = "q") -> u8 {
  run_as_written()  // If a key were lost, the program would rightly keep running.
  if network is some(text) { Fs.files["network.txt"] = copy text.bytes }
  Env.arguments = ["network.txt"]
  for at, part in options.split('"').list() {
    is_quoted = at % 2 == 1
    Env.arguments.extend(if is_quoted { ["{part}"] } else { part.words().map(word => "{word}") })
  }

  Stdin.after(2s, keys)
  main()
}

// Options for the river, for the sample network, and for a network of junctions 1 and 2.
const from_office = "--from office --home 9 --minutes 60 --wind N0 --day mon --leave 17:00"
const to_thuis = "--from 1 --home Thuis --wind SW4 --day mon --leave 17:00"
const one_to_two = "--from 1 --home 2 --minutes 60 --wind SW0 --day mon --leave 17:00"

fn has_logged(message: Str) -> Bool { Log.lines.any(line => line.contains(message)) }

fn has_printed(text: Str) -> Bool { Stdout.out.contains(text) }

// Starting and ending

test "the strip is printed after the terminal is put back" {
  expect run_main(river, from_office, "bap") == 0 and Terminal.mode is :normal
  expect Stdout.out.contains("=  10.500 km") and Stdout.out.ends_with("┘\n")
}

test "a key that's typed after p doesn't change the strip" {
  expect run_main(river, from_office, "hp\x7f") == 0 and has_printed("=   3.201 km")
}

test "q and Ctrl-C print no strip" {
  (key, exit_code) = each(("q", 0), ("\x03", 130))
  expect run_main(river, from_office, "h{key}") == exit_code and not Stdout.out.contains("home at")
}

test "the terminal is put back after SIGTERM" {
  Signals.after(1s, :term)
  _ = run_main(river, from_office)
  expect Terminal.mode is :normal and Signals.exit_signal == :term
}

test "it says so if there's no terminal" {
  Terminal.attached = false
  expect run_main(river, from_office) == 1 and has_logged("can't use the terminal")
}

// The example in README.md

const readme: Str = embed "../README.md"

test "the example prints the strip that README.md shows" {
  (_, some(rest)) =
    readme.cut_text("tmp/main networks/rivierenland.txt ") else panic("it has a command")
  expect run_main(rivierenland, rest.lines()[0], "ahp") == 0
  (_, some(strip)) = Stdout.out.utf8_lossy().cut_text("┌") else panic("a strip was printed")
  expect readme.contains("```text\n┌{strip}```")
}

test "it begins with the screen that README.md shows" {
  expect readme.contains("--from 1 --home Wetering --minutes 75 --wind SW4 --day mon --leave 17:00")
  screen = after("", riding(trip_to("Wetering", 75)))
  expect readme.contains("```text\n{screen.drawn.trim_end()}\n```")
}

// The options

test "without a wind, it starts at the settings" {
  expect run_main(river, from_office.replace("--wind N0", ""), "+\rbhp") == 0
  expect Stdout.out.contains("Bft") and Stdout.out.contains("40 min to spare")
}

test "without a limit, it starts at the settings and suggests an hour" {
  expect run_main(river, from_office.replace("--minutes 60", ""), "\rbhp") == 0
  expect has_printed("Bft") and has_printed("25 min to spare")
}

// Below 9 km/h she misses the 17:10 ferry, and at 60 the bridge is quicker than waiting for it.
test "the ride is timed at the speed that she states" {
  (speed, home_at) = each((4, "18:07"), (5, "18:02"), (9, "17:24"), (30, "17:17"), (60, "17:11"))
  expect run_main(river, "{from_office.replace("60", "90")} --speed {speed}", "hp") == 0
  expect has_printed("│ {speed} km/h, wind N0") and has_printed("home at {home_at}")
}

test "the ride is timed in the wind that she states" {
  (wind, home_at) = each(("N4", "17:18"), ("S4", "17:22"))
  expect run_main(river, from_office.replace("N0", wind), "hp") == 0
  expect has_printed("│ 18 km/h, wind {wind}") and has_printed("home at {home_at}")
}

test "a number that two junctions share isn't guessed at" {
  expect run_main(river, from_office.replace(each("office", "9"), "12")) == 2
  expect has_logged("12 could be 12 North Bank or 12 South Bank")
}

test "a junction is found by its number and name as the network's file has them" {
  network = "junction a 5 52 5 Toren\njunction b 5 52.01 5 Gemaal\npath a b 300"
  expect run_main(network, `--from "5 Toren" --home "5 Gemaal"`, "\rhp") == 0
  expect has_printed("│ 05 Gemaal")
}

test "a bad option is refused" {
  (good, bad) = each(
    ("office", "77"),
    ("17:00", "25:00"),
    ("N0", "N13"),
    ("60", "0"),
    ("60", "1441"),
    ("mon", "someday"),
    ("N0", "N0 --speed 3"),
    ("N0", "N0 --speed 61"),
  )

  expect run_main(river, from_office.replace(good, bad)) == 2
}

// The day and the time

// Prints the strip for a ferry that sails a minute later on each day of the week.
fn cross(options: Str) -> u8 {
  network = """
    junction a 1 52 5
    junction b 2 52.01 5
    ferry a b 200 5 mon 17:01 tue 17:02 wed 17:03 thu 17:04 fri 17:05 sat 17:06 sun 17:07
    """
  run_main(network, "--from 1 --home 2 --minutes 1440 --wind N0 {options}", "hp")
}

test "each day has its own ferries" {
  (day, title, ferry) = each(
    ("mon", "Monday", "17:01"),
    ("tue", "Tuesday", "17:02"),
    ("wed", "Wednesday", "17:03"),
    ("thu", "Thursday", "17:04"),
    ("fri", "Friday", "17:05"),
    ("sat", "Saturday", "17:06"),
    ("sun", "Sunday", "17:07"),
  )

  expect cross("--day {day} --leave 17:00") == 0
  expect has_printed("│ {title} 17:00") and has_printed("ferry {ferry}")
}

// The tests' clock starts just after 09:00 UTC on a Monday, when it's still Sunday in Honolulu.
test "a day or a time that's left out comes from the local clock, and the other is kept" {
  (zone_rule, options, leaves) = each(
    ("CET-1", "", "Monday 10:01"),
    ("CET-1", "--day sat", "Saturday 10:01"),
    ("CET-1", "--leave 16:45", "Monday 16:45"),
    ("CET-1", "--day mon --leave 6:00", "Monday 06:00"),
    ("HST10", "", "Sunday 23:01"),
    ("HST10", "--leave 23:45", "Sunday 23:45"),
  )

  Env.vars["TZ"] = zone_rule
  expect cross(options) == 0 and has_printed("│ {leaves}")
}

test "now is the next whole minute on the local clock" {
  amsterdam = zone.parse_posix("CET-1CEST,M3.5.0,M10.5.0/3") else panic("that's a zone")
  sunday = time.parse("2027-01-10T22:59:00Z") else panic("that's a time")
  expect next_minute(amsterdam, sunday) == (:sun, clock.day - clock.minute)
  expect next_minute(amsterdam, sunday + 1s) == (:mon, 0)
}

test "whether a time has passed goes by the local clock" {
  (zone_rule, given, passed) = each(("CET-1", "6:00", "06:00"), ("HST10", "16:45", "16:45"))
  Env.vars["TZ"] = zone_rule
  expect cross("--leave {given}") == 2 and has_logged("{passed} has passed today")
}

// Rides home through the sample network, starting the program at this time on a Friday. After
// the last ferry, 75 minutes aren't enough, so + adds time in the settings for going by the bridge.
fn run_on_friday(shown: Str, options: Str) -> u8 {
  Env.vars["TZ"] = "CET-1"
  Clock.now.answer_next(time.parse("2027-01-08T{shown}+01:00") else panic("that's a time"))
  run_main(rivierenland, "--from 1 --home Wetering --wind SW4 --minutes 75 {options}", "+\rhp")
}

test "a time that has passed today is refused without a day" {
  (shown, given) = each(
    ("18:55:17", "07:00"),
    ("18:55:17", "18:54"),
    ("18:55:00", "18:54"),
    ("23:59:30", "00:10"),
    ("23:59:30", "00:00"),
  )

  expect run_on_friday(shown, "--leave {given}") == 2
  expect has_logged("{given} has passed today, so give --day as well")
}

test "the minute that the clock shows is still today's, and with a day any time is taken" {
  (shown, options, leaves) = each(
    ("18:55:17", "--leave 18:55", "Friday 18:55"),
    ("18:55:17", "--day fri --leave 07:00", "Friday 07:00"),
    ("23:59:30", "--leave 23:59", "Friday 23:59"),
    ("23:59:30", "", "Saturday 00:00"),
    ("00:00:00", "--leave 00:00", "Friday 00:00"),
  )

  expect run_on_friday(shown, options) == 0 and has_printed("│ {leaves}")
}

test "an unknown time zone isn't taken for UTC" {
  Env.vars["TZ"] = "Europe/Atlantis"
  expect cross("--leave 17:00") == 1 and has_logged("Atlantis")
}

// Errands

fn run_errands(errands: [Str], keys: Str = "q") -> u8 {
  options = errands.map(text => "--errand \"{text}\"").join(" ")
  run_main(rivierenland, "{to_thuis} --minutes 120 {options}", keys)
}

// Returns the lines of the strip that are about errands, each with its junction, and its foot.
fn printed_errands() -> List<Text> {
  lines = Stdout.out.utf8_lossy().lines().map(line => line.trim_prefix("│").trim_suffix("│").trim())
  var found = List<Text>()
  for at, line in lines {
    if line.starts_with("* errand") { found.push(lines[at - 1..at + 2].join(" ")) }
    if line.starts_with("home at") { found.push(lines[at..at + 2].join(" ")) }
  }

  found
}

test "errands at two junctions with one number are done in the quicker order" {
  expect run_errands(["Oude Sluis,5", "Theetuin,10"], "hp") == 0
  expect printed_errands() == [
    "12 Theetuin * errand 17:55-18:05 last chance 18:18",
    "12 Oude Sluis * errand 18:22-18:27 last chance 18:45",
    "home at 18:37 23 min to spare",
  ]
}

test "a closing time turns the order of the errands round" {
  expect run_errands(["Oude Sluis,5,08:00-18:15", "Theetuin,10"], "hp") == 0
  expect printed_errands() == [
    "12 Oude Sluis * errand 17:59-18:04 last chance 18:10",
    "12 Theetuin * errand 18:21-18:31 last chance 18:33",
    "home at 18:48 11 min to spare",
  ]
}

test "a bad errand is refused, with the reason" {
  (errands, reason) = each(
    ("12,5", "12 could be 12 De Molen or 12 Theetuin or 12 Oude Sluis"),
    ("Nergens,5", "the network has no junction Nergens"),
    ("Station", "give JUNCTION,MINUTES"),
    ("Station,17:00-18:00", "give JUNCTION,MINUTES"),
    ("Station,", "from 1 to 240 minutes"),
    ("Station,0", "from 1 to 240 minutes"),
    ("Station,241", "from 1 to 240 minutes"),
    ("Station,10,17:00", "opening hours are two times"),
    ("Station,10,17:00-24:00", "opening hours are two times"),
    ("Station,10,18:00-17:00", "close later than it opens"),
    ("Station,10,17:00-17:00", "close later than it opens"),
    ("Station,31,17:00-17:30", "isn't open for long enough"),
    ("Station,5 23,10", "two errands at 23 Station"),
    ("1,5 23,5 27,5 99,5", "up to three times"),
  )

  expect run_errands(errands.words().list()) == 2 and has_logged(reason)
}

test "an errand may fill its opening hours, and three may be given, at the start and home too" {
  expect run_errands(each("Station,30,17:00-17:30", "1,5 23,5 99,5").words().list()) == 0
}

// Typed rides

test "a typed ride can be printed, at once or after the settings" {
  (minutes, keys) = each(("--minutes 90", "p"), ("--minutes 45", "+++\rp"), ("", "++\rp"))
  expect run_main(rivierenland, "{to_thuis} {minutes} --ride \"23 27 47 52 74 88 99\"", keys) == 0
  expect has_printed("=  18.920 km") and has_printed("home at 18:00")
  expect has_printed("30 min to spare")
}

test "of two links to a typed junction, the one that's home sooner is taken" {
  network = crossing("path a b 6000\nferry a b 400 5 17:10 17:40")
  (leave, home_at, total) = each(("17:00", "17:15", "0.400"), ("17:11", "17:31", "6.000"))
  expect run_main(network, "{one_to_two.replace("17:00", leave)} --ride 2", "p") == 0
  expect has_printed("home at {home_at}") and has_printed("=   {total} km")
}

test "a bad string is refused, with the reason" {
  (ride, reason) = each(
    ("", "give the numbers after your start"),
    ("-", "give the numbers after your start"),
    ("23 x 27", "--ride \"23 x 27\": give only numbers and *"),
  )

  expect run_main(rivierenland, "{to_thuis} --minutes 90 --ride \"{ride}\"") == 2
  expect has_logged(reason)
}

test "a string is refused without a start" {
  expect run_main(rivierenland, to_thuis.replace("--from 1", "--ride 23")) == 2
  expect has_logged("--ride needs --from")
}

// The network's file

test "it says what's wrong with the network" {
  expect run_main(none, one_to_two) == 1 and has_logged("can't read the network")
  expect run_main("\npath a b 1", one_to_two) == 1 and has_logged("line 2 of the network")
}

test "mon-sun counts as named days, in a file with odd corners" {
  expect run_main(odd_corners("ferry a b 1200 5 mon-sun 23:30 00:15"), one_to_two) == 1
  expect has_logged("line 3 of the network")
}

test "a night sailing that's listed under the evening before is refused" {
  times = each(
    "mon-fri 23:30 00:15",
    "mon-fri 07:00-23:30/30 00:15",
    "sat 10:00 sun 23:30 00:15-01:15/30",
  )

  expect run_main(crossing("ferry a b 1200 5 {times}"), one_to_two) == 1
  expect has_logged("line 3 of the network")
  expect has_logged("times go in order, with a sailing after midnight under the next day")
}

test "a time may fall within the range before it" {
  expect run_main(crossing("ferry a b 1200 5 mon-fri 07:00-19:00/20 12:05"), one_to_two) == 0
}

test "a path between two junctions at the same position is refused, but a ferry isn't" {
  position = each("51.95 5.24", "51.9500 5.240")
  expect run_main(dorp_and_dijk(position, each("path a b 900", "oneway a b 900")), one_to_two) == 1
  expect has_logged("line 3 of the network") and has_logged("same position")
  expect run_main(dorp_and_dijk(position, "ferry a b 200 5 17:10"), one_to_two) == 0
}
