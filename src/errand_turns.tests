// Riding with errands: their turns, what the screen says of them, and when she can print.
import ./app { App }
import ./samples { both_ends_trip, trip_to }
import ./screens { after, down, left, planner_of, press, riding, strip_of }
import ./turn_list { turns_of }

fn station_errand() -> App { riding(trip_to("Wetering", 75, [("Station", 10, "")])) }

test "a turn's times allow for the errand, which the screen names" {
  var app = station_errand()
  expect turns_of(app) == ["23 Station 17:46 22 min", "41 Oude Haven 18:06 6 min"]
  screen = press(edit app, "")
  expect screen.contains("Errands left: 23 Station (10 min)")
  expect screen.contains(
    "Veerstoep. Errand at 23 Station from 17:08. A ferry cuts the time to spare from 29 min."
  )
}

test "an errand is a turn of its own, and going back undoes only that" {
  var app = station_errand()
  before = press(edit app, "a")
  expect before.selected_turn() == "a Errand here from 17:08 17:18 17:46 22 min"
  expect turns_of(app)[1..] == ["01 Kantoorpark (again) 18:06 5 min", "44 Veerstoep 18:06 5 min"]

  screen = press(edit app, "a")
  expect screen.contains("At 23 Station at 17:18, after 2.500 km Every errand is done.")
  expect screen.contains(" 01 - 23 ─") and not screen.contains("Errand")
  expect screen.selected_turn().starts_with("a 44 Veerstoep")
    and screen.selected_turn().contains("17:46")
  expect press(edit app, left) == before
}

test "the errands on the way home are named in order" {
  (hours, plan) = each(
    ("", "Errand at 12 Theetuin from 17:55, then at 12 Oude Sluis from 18:22."),
    ("08:00-18:15", "Errand at 12 Oude Sluis from 17:59, then at 12 Theetuin from 18:21."),
  )

  expect after("", riding(trip_to("Thuis", 120, [("Oude Sluis", 5, hours), ("Theetuin", 10, "")])))
    .contains(plan)
}

// Takes the turn to each of these junctions.
fn ride_by(edit app: App, labels: [Str]) {
  for label in labels {
    row = turns_of(app).find_where(turn => turn.starts_with(label)) else panic("it isn't offered")
    _ = press(edit app, "{down.repeat(row)}\r")
  }
}

test "an errand that isn't open yet comes first among turns that get home at the same time" {
  var app = riding(trip_to("Wetering", 90, [("Station", 5, "17:30-18:00")]))
  ride_by(edit app, ["23 Station"])
  expect turns_of(app).size == 4 and turns_of(app).all(turn => turn.ends_with("18:06 24 min"))
  expect press(edit app, "").selected_turn() == "a Errand here from 17:30 17:35 18:06 24 min"

  ride_by(edit app, ["Errand here", "44 Veerstoep", "44 Veerhuis", "85 Wetering"])
  printed = strip_of(app)
  expect printed.contains("errand 17:30-17:35 last chance 17:55")
  expect printed.contains("ferry 17:50 last chance 18:10") and printed.contains("24 min to spare")
}

test "she can't print at home while an errand is left" {
  var app = riding(trip_to("Wetering", 120, [("Polderhoek", 10, "")]))
  ride_by(edit app, ["23 Station", "44 Veerstoep", "44 Veerhuis", "85 Wetering"])
  screen = press(edit app, "p")
  expect screen.contains("Errands left: 92 Polderhoek") and not screen.contains("print")
  expect not planner_of(app).wants_strip and turns_of(app)[0].starts_with("05 Het Gemaal 18:39")

  _ = press(edit app, "hp")
  printed = strip_of(app)
  expect planner_of(app).wants_strip and printed.contains("errand 18:10-18:20 last chance 18:31")
  expect printed.contains("20.930 km") and printed.contains("21 min to spare")
}

test "an errand comes after a turn that's quicker, and may be the last thing before printing" {
  var app = riding(both_ends_trip())
  expect turns_of(app)[..2] == ["23 Station (home) 00:26 17 min", "Errand here 00:28 22 min"]
  expect press(edit app, "").contains("b Errand here from 00:10")
  expect press(edit app, "b").contains("23 Station is home. Errand at 23 Station from 00:23.")
  expect press(edit app, "ap").contains("At 23 Station") and not planner_of(app).wants_strip
  expect press(edit app, "ap").contains("Home at 00:28") and planner_of(app).wants_strip
}

test "an errand at home is a ride that can be printed" {
  var app = riding(trip_to("Kantoorpark", 5, [("Kantoorpark", 5, "")]))
  expect press(edit app, "pap").contains("Home at 17:05") and planner_of(app).wants_strip
}
