// Changing the trip and its errands in the settings, and what they say when nothing fits.
import ./app { App }
import ./clock
import ./samples { river_trip, trip_to }
import ./screens {
  after, at_blank_settings, at_settings, down, escape, left, press, riding, right, single_spaced,
  strip_of, to_bottom, to_top, up,
}
import ./trip { Trip }
import ./turn_list { turns_of }
import ./wind { Wind }

test "each setting can be changed, and the speeds are stated" {
  keys = ["++-{left}", right, "++++", "++", left, "-{right}"].join(down)
  screen = after(keys, at_settings(river_trip(60)))
  expect screen.contains("Time to spend 1 h 14 Wind from W → Wind force 4 Bft")
  expect screen.contains("20 km/h in still air, so 14 into this wind and 26 with it")
  expect screen.contains("Day Sunday Leaving at 16:46")
  expect after("{keys}\r", at_settings(river_trip(60))).contains("To 09 Home by 18:00 wind W4")
}

test "a setting stops at the end of its range" {
  expect after("-", at_settings(river_trip(5))).contains("Time to spend 1 min")
  expect after("+", at_settings(river_trip(1439))).contains("Time to spend 24 h 00")
  expect after("{down}{down}-", at_settings(river_trip(60))).contains("Wind force 0 Bft")
  expect after("{down}{down}{"+".repeat(13)}", at_settings(river_trip(60)))
    .contains("Wind force 12 Bft")

  (key, speed) = each(("-", 4), ("+", 60))
  expect after("{down.repeat(3)}{key.repeat(43)}", at_settings(river_trip(60)))
    .contains("speed {speed} km/h")
}

test "the clock and the compass go round" {
  late = Trip {
    ..river_trip(60),
    leaves: clock.week - 10 * clock.minute,
    wind: Wind { from: :north },
  }

  var app = at_settings(late)
  expect press(edit app, "{down.repeat(5)}+").contains("Day Monday Leaving at 00:05")
  expect press(edit app, "-").contains("Day Sunday Leaving at 23:50")
  expect press(edit app, "{up.repeat(4)}{left}").contains("Wind from NW ↘")
  expect press(edit app, right).contains("Wind from N ↓")
}

test "the ride is timed by the speed and the time that are set on the screen" {
  screen =
    after("{down.repeat(3)}{"-".repeat(9)}{down}{down}{right}\r", at_settings(river_trip(90)))
  expect screen.contains("a 12 North Bank ↓ S 1.500 9 km/h 17:11 17:54 29 min")
}

test "with too little time, it says how much she needs" {
  expect after("\r", at_settings(river_trip(18))).contains("The quickest way home takes 19 min.")
  expect after("\r{right}\r", at_settings(river_trip(18)))
    == after("\r", at_settings(river_trip(19)))
}

test "the time that it says she needs is enough, when the ride isn't a whole number of minutes" {
  slow = at_settings(Trip { ..river_trip(22), calm_speed: 11 })
  expect after("\r", slow).contains("The quickest way home takes 23 min.")
  expect after("\r{right}\r", slow).contains("a 12 North Bank")
}

test "when nothing fits, it counts the errands, and says if their hours are to blame" {
  (limit, hours, ending) = each(
    (120, "09:00-17:25", "takes 16 h 54. It would fit but for the opening hours."),
    (60, "09:00-17:30", "takes 1 h 10."),
    (60, "09:00-17:25", "takes 16 h 54."),
    (120, "17:00-17:25", "no way home within a day. It would fit but for the opening hours."),
  )

  app = at_settings(trip_to("Thuis", limit, [("Kersengaard", 10, hours)]))
  expect after("\r", app).contains("{ending} enter ride")
}

test "there's no ride until both ends are chosen" {
  expect after("\rq\r", at_blank_settings()).contains("No junction matches.")
  expect after("\r12{escape}", at_blank_settings()) == after("", at_blank_settings())
  expect after("\r\r{down}\r", at_blank_settings()).contains("Choose where you start")
}

// She has finished a ride with an errand, and has opened the settings at the errand's junction.
pub fn after_station_errand() -> App {
  var app = at_settings(trip_to("Wetering", 75, [("Station", 10, "")]))
  expect press(edit app, "\rhs{down.repeat(6)}").contains("Errand at 23 Station Takes 10 min")
  app
}

test "an errand's hours can be set, changed and taken away" {
  var app = after_station_errand()
  screen = press(edit app, "{down}{down}{right}{down}+{left}{down}--{right}")
  expect screen.contains("Hours the same every day Opens 09:14 Closes 17:31 Add an errand")
  expect press(edit app, "\r").contains("Home at 17:46") and strip_of(app).contains("chance 17:21")
  expect press(edit app, "s{up}{up}{left}").contains("Hours always open Add an errand")
}

test "an errand's settings stop at its bounds" {
  (hours, row, key, expected) = each(
    ("", 1, "-", "Takes 1 min"),
    ("", 1, "+", "Takes 4 h 00"),
    ("09:00-18:00", 1, "+", "Takes 4 h 00"),
    ("17:00-17:31", 1, "+", "Takes 31 min"),
    ("01:01-04:00", 3, "-", "Opens 00:00"),
    ("01:01-04:00", 3, "+", "Opens 03:50"),
    ("20:01-23:00", 4, "-", "Closes 20:11"),
    ("20:01-23:00", 4, "+", "Closes 23:59"),
  )

  app = at_settings(trip_to("Wetering", 75, [("Station", 10, hours)]))
  expect after("{down.repeat(6 + row)}{key.repeat(20)}", app).contains(expected)
}

test "there can't be two errands at one junction, or more than three" {
  var app = after_station_errand()
  expect press(edit app, "\rstation\r").contains("Errand at 23 Station")
  expect press(edit app, "{down}{down}\rstation\r").contains("already an errand at 23 Station.")
  _ = press(edit app, escape)
  screen = press(edit app, "\rtheetuin\r{down}{down}\rsluis\r")
  expect screen.contains("Errand at 12 Theetuin") and screen.contains("Errand at 12 Oude Sluis")
  expect not screen.contains("Add an errand")
  expect press(edit app, "{up.repeat(4)}\rsluis\r").contains("already an errand at 12 Oude Sluis.")
}

test "x removes the selected errand" {
  var app = riding(trip_to("Thuis", 120, [
    ("Station", 10, ""),
    ("Kersengaard", 5, ""),
    ("Appeldijk", 15, ""),
  ]))
  expect single_spaced(press(edit app, "s{down.repeat(9)}").highlighted)
    == "Errand at 27 Kersengaard"
  expect press(edit app, "x\r").contains("Errands left: 23 Station (10 min), 88 Appeldijk (15 min)")
  expect turns_of(app)[0] == "23 Station 18:26 34 min"
}

test "x does nothing on a row that isn't an errand's" {
  app = at_settings(trip_to("Thuis", 120, [("Station", 10, "")]))
  row = each(to_top, up, "", to_bottom)
  expect after("{row}x", app) == after(row, app) and not after(row, app).contains("remove")
}

test "an errand that's moved keeps its minutes and hours" {
  var app = riding(trip_to("Thuis", 120, [("Station", 20, "17:00-17:45")]))
  expect press(edit app, "s{down.repeat(6)}\r").contains("Where is the errand?")
  expect press(edit app, "kersengaard\r\r")
    .contains("Errands left: 27 Kersengaard (20 min, open 17:00-17:45)")
  expect turns_of(app) == ["23 Station 18:20 9 min", "05 Watertoren 18:22 7 min"]
}
