// Taking her ride again after the settings.
import ./rides { started, wander }
import ./samples { river_trip, trip_to, twelves_trip }
import ./screens { after, at_settings, delete, down, left, press, riding, right, strip_of, up }
import ./settings { after_station_errand }
import ./sketches { ErrandSketch, FewMinutes, Sketch }
import ./turn_list { turns_of }
import ./wind { Wind }

test "retaking a ride is the same as taking its turns one by one" (
  sketch: Sketch,
  errands: List<ErrandSketch>,
  choices: List<u8>,
  limit: FewMinutes,
  wind: Wind,
) {
  trip = sketch.each_trip(errands)
  var earlier = Ride.start(Trip { ..trip, home: trip.start, limit: 120 }) else return
  wander(edit earlier, choices)

  var retaken = Ride.start(Trip { ..trip, limit, wind }) else return
  var by_hand = copy retaken
  for leg in earlier.legs { by_hand.take_turn(by_hand.find_turn(leg.step) else break) }
  retake(edit retaken, earlier.legs.map(leg => leg.step))
  expect retaken.legs == by_hand.legs and retaken.turns == by_hand.turns
}

test "a ride is retaken up to the last junction that leaves time to get home" {
  trip = river_trip(100)
  var earlier = started(Trip { ..trip, home: trip.start })
  for _ in 0..20 { earlier.take_turn(0) }

  // She shuttles between the office and the bank, which takes 10 minutes each time.
  for rounds in 0..=10 {
    var ride = started(Trip { ..earlier.trip, limit: 10 * rounds + 9 })
    retake(edit ride, earlier.legs.map(leg => leg.step))
    expect ride.legs == earlier.legs[..2 * rounds]
  }
}

test "new settings keep as much of the ride as still gets home in time" {
  expect after("\rbas\r", at_settings(river_trip(35))) == after("\rba", at_settings(river_trip(35)))

  // She rides to the ferry and back, which needs 45 minutes.
  shortened = after("\rabs{left}\r", at_settings(river_trip(45)))
  expect shortened.contains("At 12 North Bank at 17:05") and shortened.contains("no longer")
}

test "a kept ride takes the same junction at a fork where two share a number" {
  (key, name) = each(("a", "Mill"), ("b", "Lock"))
  expect after("\r{key}s\r", at_settings(twelves_trip())).contains("At 12 {name} at 17:05")
}

test "a kept turn that no longer fits isn't swapped for another with its number" {
  screen = after("\rbs{left}\r", at_settings(Trip { ..twelves_trip(), limit: 15 }))
  expect screen.contains("At 01 Office at 17:00") and screen.contains("no longer")
}

test "a new home keeps her ride" {
  var app = riding(trip_to("Thuis", 120))
  expect press(edit app, "aas{up}\r").contains("Where is home?")
  expect press(edit app, "wetering\r\r").contains("At 27 Kersengaard at 17:16")
  expect app.notice.is_empty() and turns_of(app)[0] == "23 Station (again) 18:06 50 min"
}

test "a new start begins a new ride" {
  screen = after("\ras{up}{up}\rbridge\r\r", at_settings(river_trip(60)))
  expect screen.contains("At 30 Bridge at 17:00") and not screen.contains("no longer")
}

test "a start with the old one's number begins a new ride too" {
  trip = twelves_trip()
  from_mill = at_settings(Trip { ..trip, start: trip.network.find("Mill")[0] })
  screen = after("\ras{up}{up}\rlock\r\r", from_mill)
  expect screen.contains("At 12 Lock at 17:00") and not screen.contains("no longer")
}

test "a longer errand is kept, and so is the ride after it, at their new times" {
  var app = after_station_errand()
  expect not press(edit app, "{down}{right.repeat(5)}\r").contains("no longer")
  printed = strip_of(app)
  expect printed.contains("errand 17:08-17:23 last chance 17:25")
    and printed.contains("ferry 17:50")
  expect printed.contains("home at 18:06 9 min to spare")
}

test "an errand that's removed drops out of the ride" {
  var app = after_station_errand()
  screen = press(edit app, "{each("x", "{down}{delete}")}\r")
  expect not screen.contains("no longer") and not screen.contains("rrand")
  printed = strip_of(app)
  expect printed.contains("ferry 17:30") and printed.contains("home at 17:46 29 min to spare")
  expect not printed.contains("errand")
}

test "an errand is kept by its junction, when one that was given before it is removed" {
  var app = at_settings(trip_to("Wetering", 75, [("1", 1, ""), ("Station", 10, "")]))
  _ = press(edit app, "\rhs")
  app.form.errands = [app.form.errands[1]]
  screen = press(edit app, "\r")
  expect screen.contains("Home at 17:46") and not screen.contains("no longer")
  expect strip_of(app).contains("01 Kantoorpark | 2.500 km E 23 Station * errand 17:08-17:18")
}

test "a new errand keeps the ride as far as it leaves time for that" {
  var app = after_station_errand()
  screen = press(edit app, "{down.repeat(3)}\rdijkhuis\r{left.repeat(5)}\r")
  expect screen.contains("At 44 Veerhuis") and screen.contains("Errands left: 70 Dijkhuis (5 min)")
  expect screen.contains("to spare a 70 Dijkhuis") and screen.contains("18:14 1 min From 70")
  expect screen.contains("no longer")
}

test "an errand that's moved isn't done at its old junction, or at its new one for her" {
  var app = after_station_errand()
  screen = press(edit app, "\rwetering\r\r")
  expect screen.contains("At 85 Wetering at 17:46") and screen.contains("Errands left: 85 Wetering")
}
