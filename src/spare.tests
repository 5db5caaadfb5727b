// A turn's time to spare, and what cuts it. The strip's is in last_chance.tests and strip.tests.
import ./app { App }
import ./models { soonest_home }
import ./network_file
import ./samples { sunday_night_trip, trip_across, trip_to, two_ferries_trip }
import ./screens { press, ride_of, riding }
import ./sketches { ErrandSketch, Sketch }
import ./trip { Trip }
import ./turn_list { spare_times, turns_of }

test "the day's last ferry leaves no time to spare, until she's on it" {
  var app = riding(trip_to("Wetering", 75, leave: "18:53"))
  expect spare_times(app) == ["23 Station 0 min, from 42 min."]
  expect press(edit app, "").selected_turn().ends_with("19:01 19:26 0 min")
  _ = press(edit app, "aa")
  expect spare_times(app)[0] == "44 Veerhuis 42 min"
}

test "a detour by the bridge counts toward the time to spare" {
  expect spare_times(riding(trip_to("Wetering", 100, leave: "18:53")))
    == ["23 Station 23 min, from 1 h 07.", "05 Watertoren 20 min", "41 Oude Haven 19 min"]
}

test "the soonest home comes first, even with less to spare" {
  var app = riding(trip_to("Wetering", 75))
  expect spare_times(app) == ["23 Station 29 min", "41 Oude Haven 29 min", "05 Watertoren 9 min"]
  _ = press(edit app, "aaa")
  expect spare_times(app) == [
    "85 Wetering (home) 29 min",
    "44 Veerstoep (again) 4 min, from 9 min.",
    "70 Dijkhuis 6 min",
    "63 Grienden 6 min",
  ]
}

test "a wait for a ferry adds nothing to the time to spare" {
  expect spare_times(riding(trip_to("Wetering", 50)))[0] == "23 Station 4 min"
}

test "a later ferry, or one in the next week, can be what cuts the time to spare" {
  expect spare_times(riding(two_ferries_trip())) == ["02 Kade 20 min, from 1 h 25."]
  expect spare_times(riding(sunday_night_trip())) == ["02 Kade 30 min, from 40 min."]
}

// She's at the bank at 17:01, and home at 17:11:05. So 18:55 is left, and she can stop for 18:00.
test "a cut that doesn't show in whole minutes isn't mentioned" {
  network = network_file.parse("""
    junction a 1 52.00 5
    junction b 2 52.01 5
    junction c 3 52.02 5
    junction d 4 52.03 5
    path a b 300
    ferry b c 200 5 17:05 17:19
    path c d 325
    """)
  expect spare_times(riding(trip_across(network, 30))) == ["02 b 18 min"]
  expect spare_times(riding(trip_across(network, 31))) == ["02 b 18 min, from 19 min."]
}

fn orchard_errand(hours: Str) -> App { riding(trip_to("Thuis", 120, [("Kersengaard", 10, hours)])) }

test "a closing time cuts the time to spare, until she has done the errand" {
  var app = orchard_errand("09:00-17:30")
  expect turns_of(app) == ["23 Station 18:10 4 min", "05 Watertoren 18:12 2 min"]
  screen = press(edit app, "")
  expect screen.contains("Errands left: 27 Kersengaard (10 min, open 09:00-17:30)")
  expect screen.contains("Opening hours cut the time to spare from 50 min.")
  expect press(edit app, "aa").selected_turn() == "a Errand here from 17:16 17:26 18:10 50 min"
  expect ride_of(app).turns.size == 1
  expect turns_of(orchard_errand("09:00-17:26")) == ["23 Station 18:10 0 min"]
}

// For the 17:50 ferry she has to start the errand by 17:30.
test "opening hours are blamed only if she could stop a minute longer without them" {
  (closes, spare, cause) = each(
    ("17:39", 21, "Opening hours cut"),
    ("17:40", 22, "A ferry cuts"),
    ("18:00", 22, "A ferry cuts"),
  )

  var app = riding(trip_to("Wetering", 75, [("Station", 10, "09:00-{closes}")]))
  screen = press(edit app, "")
  expect screen.selected_turn().ends_with("{spare} min")
  expect screen.contains("{cause} the time to spare from 29 min.")
}

test "without ferries, all the time that's left at home is to spare" (sketch: Sketch) {
  paths = Sketch { ..sketch, links: sketch.links.filter(link => link.departures is none) }.trip()
  ride = Ride.start(Trip { ..paths, home: each(paths.home, paths.start) }) else return
  expect ride.turns.all(turn => after_turn(ride, turn) == paths.deadline() - turn.home_by)
}

test "a plain model gets home after a turn's time to spare, and a second more only if it's uncut" (
  sketch: Sketch,
  errands: List<ErrandSketch>,
  choices: List<u8>,
) {
  trip = sketch.each_trip(errands)
  var ride = Ride.start(trip) else return
  for choice in choices {
    if ride.turns.is_empty() { break }
    for turn in ride.turns {
      spare = after_turn(ride, turn)
      uncut = trip.leaves + trip.limit * 60 - turn.home_by
      leaves = turn.leg.arrives + spare
      expect 0 <= spare <= uncut and soonest_home(trip, turn.leg.to(), leaves) is not none
      expect spare == uncut or soonest_home(trip, turn.leg.to(), leaves + 1) is none
    }

    ride.take_turn(choice % ride.turns.size)
  }
}
