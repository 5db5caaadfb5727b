import ./app { App }
import ./network_file
import ./samples {
  both_ends_trip, island_trip, river_trip, sunday_night_trip, trip_across, trip_to, twelves_trip,
  two_ferries_trip,
}
import ./screens {
  Snapshot, after, backspace, down, left, planner_of, press, ride_of, riding, strip_of,
}
import ./turn_list { spare_times, turns_of }

test "the ferries on the way home are named" {
  islands = network_file.parse("""
    junction a 1 52.00 5 Quay
    junction b 2 52.01 5 Isle
    junction c 3 52.02 5 Holm
    junction d 4 52.03 5 Home
    path a b 300
    ferry b c 200 5 17:10
    ferry c d 200 5 17:30
    """)
  expect after("", riding(trip_across(islands, 60)))
    .contains("by the 17:10 ferry from 02 Isle, by the 17:30 ferry from 03 Holm.")
}

test "the day's last ferry leaves no time to spare, until she's on it" {
  var app = riding(trip_to("Wetering", 75, leave: "18:53"))
  expect spare_times(app) == ["23 Station 0 min, from 42 min."]
  expect press(edit app, "").selected_turn().ends_with("19:01 19:26 0 min")
  _ = press(edit app, "aa")
  expect spare_times(app)[0] == "44 Veerhuis 42 min"
}

test "a detour by the bridge counts toward the time to spare" {
  expect spare_times(riding(trip_to("Wetering", 100, leave: "18:53")))
    == ["23 Station 23 min, from 1 h 07.", "05 Watertoren 20 min", "41 Oude Haven 19 min"]
}

test "the soonest home comes first, even with less to spare" {
  var app = riding(trip_to("Wetering", 75))
  expect spare_times(app) == ["23 Station 29 min", "41 Oude Haven 29 min", "05 Watertoren 9 min"]
  _ = press(edit app, "aaa")
  expect spare_times(app) == [
    "85 Wetering (home) 29 min",
    "44 Veerstoep (again) 4 min, from 9 min.",
    "70 Dijkhuis 6 min",
    "63 Grienden 6 min",
  ]
}

test "a wait for a ferry adds nothing to the time to spare" {
  expect spare_times(riding(trip_to("Wetering", 50)))[0] == "23 Station 4 min"
}

test "a later ferry, or one in the next week, can be what cuts the time to spare" {
  expect spare_times(riding(two_ferries_trip())) == ["02 Kade 20 min, from 1 h 25."]
  expect spare_times(riding(sunday_night_trip())) == ["02 Kade 30 min, from 40 min."]
}

// She's at the bank at 17:01, and home at 17:11:05. So 18:55 is left, and she can stop for 18:00.
test "a cut that doesn't show in whole minutes isn't mentioned" {
  network = network_file.parse("""
    junction a 1 52.00 5
    junction b 2 52.01 5
    junction c 3 52.02 5
    junction d 4 52.03 5
    path a b 300
    ferry b c 200 5 17:05 17:19
    path c d 325
    """)
  expect spare_times(riding(trip_across(network, 30))) == ["02 b 18 min"]
  expect spare_times(riding(trip_across(network, 31))) == ["02 b 18 min, from 19 min."]
}

test "h goes home by the selected turn" {
  expect after("{down}h", riding(river_trip(60))).contains("Home at 17:35, after 10.500 km")
}

test "a turn that would make her late isn't listed, and its key does nothing" {
  app = riding(river_trip(34))
  expect not after("", app).contains("Bridge")
  expect after("b", app) == after("", app)
}

test "a letter does the same as the arrows and Enter" {
  expect after("b", riding(river_trip(60))) == after("{down}\r", riding(river_trip(60)))
}

test "going back restores the screen, with the cursor on the turn that she took" {
  app = riding(river_trip(60))
  expect after("ba{left}{backspace}{left}", app) == after(down, app)
  expect after("h{left}{left}", app) == after("a", app)
}

test "only a ride that has got home can be printed" {
  var app = riding(river_trip(19))
  _ = press(edit app, "pap")
  expect not planner_of(app).wants_strip
  expect press(edit app, "hh\r").contains("Home at 17:19, after 3.201 km")
  _ = press(edit app, "p")
  expect planner_of(app).wants_strip
}

test "a junction with home's number isn't called home, and no strip prints there" {
  var app = riding(twelves_trip())
  at_fork = press(edit app, "")
  expect at_fork.contains("a 12 Mill ↓") and at_fork.contains("b 12 Lock ↓")
  expect at_fork.contains("Another 12 is signposted here. From 12 Mill it's 1.500 km home.")

  at_mill = press(edit app, "ap")
  expect at_mill.contains("At 12 Mill at 17:05") and not planner_of(app).wants_strip
  expect at_mill.contains("a 12 Home (home)") and at_mill.contains("12 Home is home.")

  expect press(edit app, "ap").contains("Home at 17:10") and planner_of(app).wants_strip
}

test "a round trip can't be printed before it has begun" {
  trip = twelves_trip()
  var app = riding(Trip { ..trip, start: trip.home })
  expect press(edit app, "p").contains("At 12 Home at 17:00") and not planner_of(app).wants_strip
}

test "no keys strand her, on a screen of any size" (choices: List<u8>, columns: u8, rows: u8) {
  set_time_limit(120s)
  keys = ["a", "b", "c", "h", "\r", down, left]
  var app = riding(river_trip(90))
  _ = press(
    edit app,
    choices.map(choice => keys[choice % keys.size]).join(""),
    (Int(columns), Int(rows)),
  )
  expect ride_of(app).is_home() or planner_of(app).selected_turn() is not none
}

test "z zooms in and out again" {
  app = riding(river_trip(60))
  expect after("z", app) != after("", app) and after("zz", app) == after("", app)
}

test "a long ride so far doesn't begin with half of a number" {
  var app = riding(river_trip(300))
  screen = press(edit app, "ab".repeat(4), (each(30..42), 24))
  expect screen.contains("…") and not screen.contains("…2 ") and not screen.contains("…1 ")
}

test "the last ferry is named too, when the ferries have long names" {
  expect after("", riding(island_trip()))
    .contains("by the 17:50 ferry from 104 Veerstoep Amerongen.")
}

test "a narrow screen has the whole distance when she's home" {
  expect after("h", riding(river_trip(60)), (26, 24)).contains("after 3.201 km")
}

test "ferries after the third are counted" {
  (ferries, ending) = each((3, "."), (4, ", and 1 more ferry."), (40, ", and 37 more ferries."))
  var text = "junction j0 0 51.99 5\njunction j1 1 52 5\npath j0 j1 300\n"
  for at in 1..=ferries {
    text.add("junction j{at + 1} {at + 1} 52 5\nferry j{at} j{at + 1} 200 1 17:00-18:00/1\n")
  }

  expect after("", riding(trip_across(network_file.parse(text), 60)))
    .contains("by the 17:03 ferry from 03 j3{ending} enter go")
}

fn list_top(screen: Snapshot) -> Int? {
  screen.drawn.lines().find_where(line => line.contains("Next junction"))
}

test "the map keeps its size while the cursor moves to a turn with more to say" {
  var app = riding(island_trip())
  before = list_top(press(edit app, "a", (42, 32)))
  expect before is not none and list_top(press(edit app, down, (42, 32))) == before
  expect planner_of(app).selected == 1
}

fn station_errand() -> App { riding(trip_to("Wetering", 75, [("Station", 10, "")])) }

test "a turn's times allow for the errand, which the screen names" {
  var app = station_errand()
  expect turns_of(app) == ["23 Station 17:46 22 min", "41 Oude Haven 18:06 6 min"]
  screen = press(edit app, "")
  expect screen.contains("Errands left: 23 Station (10 min)")
  expect screen.contains(
    "Veerstoep. Errand at 23 Station from 17:08. A ferry cuts the time to spare from 29 min."
  )
}

test "an errand is a turn of its own, and going back undoes only that" {
  var app = station_errand()
  before = press(edit app, "a")
  expect before.selected_turn() == "a Errand here from 17:08 17:18 17:46 22 min"
  expect turns_of(app)[1..] == ["01 Kantoorpark (again) 18:06 5 min", "44 Veerstoep 18:06 5 min"]

  screen = press(edit app, "a")
  expect screen.contains("At 23 Station at 17:18, after 2.500 km Every errand is done.")
  expect screen.contains(" 01 - 23 ─") and not screen.contains("Errand")
  expect screen.selected_turn().starts_with("a 44 Veerstoep")
    and screen.selected_turn().contains("17:46")
  expect press(edit app, left) == before
}

fn orchard_errand(hours: Str) -> App { riding(trip_to("Thuis", 120, [("Kersengaard", 10, hours)])) }

test "a closing time cuts the time to spare, until she has done the errand" {
  var app = orchard_errand("09:00-17:30")
  expect turns_of(app) == ["23 Station 18:10 4 min", "05 Watertoren 18:12 2 min"]
  screen = press(edit app, "")
  expect screen.contains("Errands left: 27 Kersengaard (10 min, open 09:00-17:30)")
  expect screen.contains("Opening hours cut the time to spare from 50 min.")
  expect press(edit app, "aa").selected_turn() == "a Errand here from 17:16 17:26 18:10 50 min"
  expect ride_of(app).turns.size == 1
  expect turns_of(orchard_errand("09:00-17:26")) == ["23 Station 18:10 0 min"]
}

// For the 17:50 ferry she has to start the errand by 17:30.
test "opening hours are blamed only if she could stop a minute longer without them" {
  (closes, spare, cause) = each(
    ("17:39", 21, "Opening hours cut"),
    ("17:40", 22, "A ferry cuts"),
    ("18:00", 22, "A ferry cuts"),
  )

  var app = riding(trip_to("Wetering", 75, [("Station", 10, "09:00-{closes}")]))
  screen = press(edit app, "")
  expect screen.selected_turn().ends_with("{spare} min")
  expect screen.contains("{cause} the time to spare from 29 min.")
}

test "the errands on the way home are named in order" {
  (hours, plan) = each(
    ("", "Errand at 12 Theetuin from 17:55, then at 12 Oude Sluis from 18:22."),
    ("08:00-18:15", "Errand at 12 Oude Sluis from 17:59, then at 12 Theetuin from 18:21."),
  )

  expect after("", riding(trip_to("Thuis", 120, [("Oude Sluis", 5, hours), ("Theetuin", 10, "")])))
    .contains(plan)
}

// Takes the turn to each of these junctions.
fn ride_by(edit app: App, labels: [Str]) {
  for label in labels {
    row = turns_of(app).find_where(turn => turn.starts_with(label)) else panic("it isn't offered")
    _ = press(edit app, "{down.repeat(row)}\r")
  }
}

test "an errand that isn't open yet comes first among turns that get home at the same time" {
  var app = riding(trip_to("Wetering", 90, [("Station", 5, "17:30-18:00")]))
  ride_by(edit app, ["23 Station"])
  expect turns_of(app).size == 4 and turns_of(app).all(turn => turn.ends_with("18:06 24 min"))
  expect press(edit app, "").selected_turn() == "a Errand here from 17:30 17:35 18:06 24 min"

  ride_by(edit app, ["Errand here", "44 Veerstoep", "44 Veerhuis", "85 Wetering"])
  printed = strip_of(app)
  expect printed.contains("errand 17:30-17:35 last chance 17:55")
  expect printed.contains("ferry 17:50 last chance 18:10") and printed.contains("24 min to spare")
}

test "she can't print at home while an errand is left" {
  var app = riding(trip_to("Wetering", 120, [("Polderhoek", 10, "")]))
  ride_by(edit app, ["23 Station", "44 Veerstoep", "44 Veerhuis", "85 Wetering"])
  screen = press(edit app, "p")
  expect screen.contains("Errands left: 92 Polderhoek") and not screen.contains("print")
  expect not planner_of(app).wants_strip and turns_of(app)[0].starts_with("05 Het Gemaal 18:39")

  _ = press(edit app, "hp")
  printed = strip_of(app)
  expect planner_of(app).wants_strip and printed.contains("errand 18:10-18:20 last chance 18:31")
  expect printed.contains("20.930 km") and printed.contains("21 min to spare")
}

test "an errand comes after a turn that's quicker, and may be the last thing before printing" {
  var app = riding(both_ends_trip())
  expect turns_of(app)[..2] == ["23 Station (home) 00:26 17 min", "Errand here 00:28 22 min"]
  expect press(edit app, "").contains("b Errand here from 00:10")
  expect press(edit app, "b").contains("23 Station is home. Errand at 23 Station from 00:23.")
  expect press(edit app, "ap").contains("At 23 Station") and not planner_of(app).wants_strip
  expect press(edit app, "ap").contains("Home at 00:28") and planner_of(app).wants_strip
}

test "an errand at home is a ride that can be printed" {
  var app = riding(trip_to("Kantoorpark", 5, [("Kantoorpark", 5, "")]))
  expect press(edit app, "pap").contains("Home at 17:05") and planner_of(app).wants_strip
}
