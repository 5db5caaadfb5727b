// The ride screen's keys, its heading and the lines under its list.
import ./network_file
import ./samples { island_trip, river_trip, trip_across, trip_to, twelves_trip }
import ./screens {
  Snapshot, after, at_settings, backspace, down, left, planner_of, press, ride_of, riding,
}

test "h goes home by the selected turn" {
  expect after("{down}h", riding(river_trip(60))).contains("Home at 17:35, after 10.500 km")
}

test "after h, the first turn is selected" {
  var app = riding(trip_to("Thuis", 120))
  expect press(edit app, "{down}h").contains("Home at 18:02, after 19.590 km")
  expect press(edit app, "\r").contains("At 77 Ooievaarsnest at 18:11")
}

test "a turn that would make her late isn't listed, and its key does nothing" {
  app = riding(river_trip(34))
  expect not after("", app).contains("Bridge")
  expect after("b", app) == after("", app)
}

test "a letter does the same as the arrows and Enter" {
  expect after("b", riding(river_trip(60))) == after("{down}\r", riding(river_trip(60)))
}

test "seven turns have a letter, and the arrows reach an eighth" {
  var text = "junction hub 1 52 5\n"
  for n in 1..=8 {
    text.add("junction j{n} 1{n} 52.01 5\npath hub j{n} {300 * n}\n")
  }

  trip = trip_across(network_file.parse(text), 60)
  app = riding(Trip { ..trip, home: trip.start })

  screen = after("", app)
  for at, letter in "abcdefg".char_list() {
    expect screen.contains("{letter} 1{at + 1} j{at + 1} ↑")
  }

  expect after(down.repeat(7), app).selected_turn().starts_with("18 j8 ↑")
  expect after("f", app).contains("At 16 j6 at 17:06")
  expect after("g", app).contains("At 17 j7 at 17:07")
  expect after("{down.repeat(7)}\r", app).contains("At 18 j8 at 17:08")
}

test "going back restores the screen, with the cursor on the turn that she took" {
  app = riding(river_trip(60))
  expect after("ba{left}{backspace}{left}", app) == after(down, app)
  expect after("h{left}{left}", app) == after("a", app)
}

test "going back from a junction puts the cursor on it, and not on another with its number" {
  app = at_settings(twelves_trip())
  expect after("\rb{left}\r", app).contains("At 12 Lock at 17:05")
}

test "z zooms in and out again" {
  app = riding(river_trip(60))
  expect after("z", app) != after("", app) and after("zz", app) == after("", app)
}

test "no keys strand her, on a screen of any size" (choices: List<u8>, columns: u8, rows: u8) {
  set_time_limit(120s)
  keys = ["a", "b", "c", "h", "\r", down, left]
  var app = riding(river_trip(90))
  _ = press(
    edit app,
    choices.map(choice => keys[choice % keys.size]).join(""),
    (Int(columns), Int(rows)),
  )
  expect ride_of(app).is_at_goal() or planner_of(app).selected_turn() is not none
}

test "only a ride that has got home can be printed" {
  var app = riding(river_trip(19))
  _ = press(edit app, "pap")
  expect not planner_of(app).wants_strip
  expect press(edit app, "hh\r").contains("Home at 17:19, after 3.201 km")
  _ = press(edit app, "p")
  expect planner_of(app).wants_strip
}

test "a junction with home's number isn't called home, and no strip prints there" {
  var app = riding(twelves_trip())
  at_fork = press(edit app, "")
  expect at_fork.contains("a 12 Mill ↓") and at_fork.contains("b 12 Lock ↓")
  expect at_fork.contains("Another 12 is signposted here. From 12 Mill it's 1.500 km home.")

  at_mill = press(edit app, "ap")
  expect at_mill.contains("At 12 Mill at 17:05") and not planner_of(app).wants_strip
  expect at_mill.contains("a 12 Home (home)") and at_mill.contains("12 Home is home.")

  expect press(edit app, "ap").contains("Home at 17:10") and planner_of(app).wants_strip
}

test "a round trip can't be printed before it has begun" {
  trip = twelves_trip()
  var app = riding(Trip { ..trip, start: trip.home })
  expect press(edit app, "p").contains("At 12 Home at 17:00") and not planner_of(app).wants_strip
}

test "a narrow screen has the whole distance when she's home" {
  expect after("h", riding(river_trip(60)), (26, 24)).contains("after 3.201 km")
}

test "a long ride so far doesn't begin with half of a number" {
  var app = riding(river_trip(300))
  screen = press(edit app, "ab".repeat(4), (each(30..42), 24))
  expect screen.contains("…") and not screen.contains("…2 ") and not screen.contains("…1 ")
}

test "the ferries on the way home are named" {
  islands = network_file.parse("""
    junction a 1 52.00 5 Quay
    junction b 2 52.01 5 Isle
    junction c 3 52.02 5 Holm
    junction d 4 52.03 5 Home
    path a b 300
    ferry b c 200 5 17:10
    ferry c d 200 5 17:30
    """)
  expect after("", riding(trip_across(islands, 60)))
    .contains("by the 17:10 ferry from 02 Isle, by the 17:30 ferry from 03 Holm.")
}

test "the last ferry is named too, when the ferries have long names" {
  expect after("", riding(island_trip()))
    .contains("by the 17:50 ferry from 104 Veerstoep Amerongen.")
}

test "ferries after the third are counted" {
  (ferries, ending) = each((3, "."), (4, ", and 1 more ferry."), (40, ", and 37 more ferries."))
  var text = "junction j0 0 51.99 5\njunction j1 1 52 5\npath j0 j1 300\n"
  for at in 1..=ferries {
    text.add("junction j{at + 1} {at + 1} 52 5\nferry j{at} j{at + 1} 200 1 17:00-18:00/1\n")
  }

  expect after("", riding(trip_across(network_file.parse(text), 60)))
    .contains("by the 17:03 ferry from 03 j3{ending} enter go")
}

test "the warning about a ferry is whole at any width, after three ferries with long names" {
  size = each((30, 40), (45, 24), (60, 24), (80, 24), (100, 24))
  screen = after("\r", at_settings(Trip { ..island_trip(), limit: 190 }), size)
  expect screen.contains("Amerongen. A ferry cuts the time to spare from 2 h 15. enter go")
  expect screen.contains("2 h 09") and screen.text().ends_with("q quit")
}

fn list_top(screen: Snapshot) -> Int? {
  screen.drawn.lines().find_where(line => line.contains("Next junction"))
}

test "the map keeps its size while the cursor moves to a turn with more to say" {
  var app = riding(island_trip())
  before = list_top(press(edit app, "a", (42, 32)))
  expect before is not none and list_top(press(edit app, down, (42, 32))) == before
  expect planner_of(app).selected == 1
}
