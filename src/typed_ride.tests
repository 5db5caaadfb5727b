// Following a ride that she has typed, and what she's told where it stops.
import ./network_file
import ./rides { started }
import ./samples { river_trip, trip_across, trip_to, twelves_trip }
import ./screens { at_settings, escape, left, press, ride_of, strip_of, too_late, typing, up }
import ./sketches { ErrandSketch, Sketch }

// Returns the names of the junctions that she's taken to, and how many cues were followed.
fn typed(take trip: Trip, text: Str) -> (Text, Size) {
  var ride = started(trip)
  count = follow(edit ride, cue.parse(text))
  (ride.legs.map(leg => ride.trip.junction(leg.to().junction).name).join(", "), count)
}

test "a typed number means the next junction that has it" {
  expect typed(river_trip(60), "12 12 9") == ("North Bank, South Bank, Home", 3)
  expect typed(river_trip(60), "12 12 12") == ("North Bank, South Bank, North Bank", 3)
}

test "a typed number that two junctions at the fork share isn't guessed at" {
  // In 14 minutes, only the Mill is offered.
  expect typed(Trip { ..twelves_trip(), limit: each(60, 14) }, "12 12") == ("", 0)
}

test "a star is skipped where no errand is left, and stops the ride where one doesn't fit yet" {
  trip = trip_to("Thuis", 120, [("Station", 5, "")])
  expect typed(trip, "* 23 * * 27 *") == ("Station, Station, Kersengaard", 6)

  // If she waited for the station's errand, the other would have closed.
  hours = trip_to("Thuis", 150, [("Station", 5, "17:40-18:00"), ("27", 5, "17:00-17:30")])
  expect typed(hours, "23 * 27") == ("Station", 1)
}

test "of two links to a junction, the first in the list is taken, even if it's there later" {
  // Both catch the only ferry, so they're listed in the network's order.
  network = network_file.parse("""
    junction a 1 52.00 5
    junction b 2 52.01 5
    junction c 3 52.02 5
    path a b 3000
    path a b 1500
    ferry b c 200 5 17:30
    """)
  var ride = started(trip_across(network, 60))
  expect follow(edit ride, cue.parse("2")) == 1 and ride.metres() == 3000
}

// A plain model, which looks for each cue in the list of turns. Returns false if it can't be
// followed.
fn Ride.follow_by_hand(edit self, number: Size?) -> Bool {
  here = @here().place.junction
  var choice = @turns.find_where(turn => turn.leg.is_errand())
  if number is some(wanted) {
    next = @trip.junction(here).exits.map(link => link.to)
    signed = next.filter(id => @trip.junction(id).number == wanted)
    if signed.is_empty() or signed.any(id => id != signed[0]) { return false }
    choice = @turns.find_where(turn => turn.leg.to().junction == signed[0])
  } else if not @errands_left().any(errand => errand.junction == here) {
    return true
  }

  @take_turn(choice else return false)
  true
}

test "typing a ride is the same as finding each of its turns in the list" (
  sketch: Sketch,
  errands: List<ErrandSketch>,
  choices: List<u8>,
) {
  trip = sketch.each_trip(errands)
  var ride = Ride.start(trip) else return
  var by_hand = copy ride, cues = List<Cue>(), count = 0
  for at, choice in choices {
    // Most cues are a number that's signposted where she is, so that the ride gets somewhere.
    exits = trip.junction(by_hand.here().place.junction).exits
    number: Size? = match choice % 8 {
      0 | 1 => none
      2 => choice % 3
      _ if exits.is_empty() => none
      else => trip.junction(exits[choice / 8 % exits.size].to).number
    }

    cues.push(if number is some(wanted) { :number("{wanted}") } else { :errand })
    if count == at and by_hand.follow_by_hand(number) { count += 1 }
  }

  expect follow(edit ride, cues) == count
  expect ride.legs == by_hand.legs and ride.turns == by_hand.turns
}

const whole_ride = "23 27 47 52 74 88 99"

test "a whole ride that's typed opens at home, just as if she'd taken it by the keys" {
  var app = typing(whole_ride, trip_to("Thuis", 90))
  var by_keys = at_settings(trip_to("Thuis", 90))
  screen = press(edit app, "\r")
  expect screen.contains("Home at 18:00, after 18.920 km") and app.notice.is_empty()
  expect screen == press(edit by_keys, "\raaaaaaa") and strip_of(app) == strip_of(by_keys)
  expect strip_of(app).contains("30 min to spare")
}

test "the start of a ride can be typed and undone, and isn't taken again after the settings" {
  var app = typing("5-27", trip_to("Thuis", 90))
  screen = press(edit app, "\r")
  expect screen.contains("At 27 Kersengaard at 17:18, after 6.340 km") and app.notice.is_empty()
  expect screen.contains("a 47 Steenfabriek") and screen.contains("18:02 28 min b")
  expect press(edit app, left).contains("At 05 Watertoren at 17:08")
  expect press(edit app, "s\r").contains("At 05 Watertoren at 17:08")
  expect press(edit app, "{left}s\r").contains("At 01 Kantoorpark at 17:00")
}

test "a typed ride that's too long for today stops where it last fits, and more time doesn't resume it" {
  long_ride = "23 27 30 34 56 52 74 88 99"
  var app = typing(long_ride, trip_to("Thuis", 90))
  expect press(edit app, "\r").contains("Home at 18:26, after 26.710 km") and app.notice.is_empty()

  app = typing(long_ride, trip_to("Thuis", 75))
  screen = press(edit app, "\r")
  expect screen.contains("At 30 Kerkebuurt at 17:25") and screen.contains(too_late)
  expect ride_of(app).turns.size == 1
    and screen.contains("a 52 Brug Noord")
    and screen.contains("18:01 14 min")
  expect press(edit app, "s+\r").contains("At 30 Kerkebuurt at 17:25") and app.notice.is_empty()
}

test "a typed ride stops at a number that no link leads to" {
  (text, stop, notice) = each(
    ("23 99 27", "At 23 Station at 17:08", "No turn from 23 Station goes to 99."),
    ("1 23", "At 01 Kantoorpark at 17:00", "No turn from 01 Kantoorpark goes to 01."),
    ("{whole_ride} 99", "Home at 18:00", "No turn from 99 Thuis goes to 99."),
    ("23 99999999999999999999", "At 23 Station", "Station goes to 99999999999999999999."),
  )

  var app = typing(text, trip_to("Thuis", 90))
  screen = press(edit app, "\r")
  expect screen.contains(stop) and screen.contains(notice)
}

test "a typed ride stops at a fork where two junctions have the number, and names them" {
  // In 70 minutes only Oude Sluis is offered, and in 60 neither is.
  could_be = "From 88 Appeldijk, 12 could be 12 Theetuin or 12 Oude Sluis."
  (limit, notice) = each((120, could_be), (70, could_be), (60, too_late))
  var app = typing("23 27 47 52 74 88 12 99", trip_to("Thuis", limit))
  screen = press(edit app, "\r")
  expect screen.contains("At 88 Appeldijk") and screen.contains(notice)
  expect ride_of(app).turns.size == match limit {
    120 => 4
    70 => 2
    else => 1
  }
}

test "a star does the errand that's there, and is skipped if there's none" {
  var app = typing("23 * 44 44 85", trip_to("Wetering", 75, [("Station", 10, "")]))
  _ = press(edit app, "\r")
  lines = ["errand 17:08-17:18", "ferry 17:30", "home at 17:46 22 min to spare"]
  expect lines.all(line => strip_of(app).contains(line)) and app.notice.is_empty()

  app = typing("23 * 44 44 85", trip_to("Wetering", 75))
  _ = press(edit app, "\r")
  expect strip_of(app).contains("ferry 17:30") and app.notice.is_empty()
  expect strip_of(app).contains("home at 17:46 29 min to spare")
}

test "a typed ride that passes its errand stops while she can still go back for it" {
  var app = typing("23 44 44 85", trip_to("Wetering", 75, [("Station", 10, "")]))
  screen = press(edit app, "\r")
  expect screen.contains("At 44 Veerstoep at 17:17") and screen.contains(too_late)
  expect ride_of(app).turns.size == 1
    and screen.contains("a 23 Station")
    and screen.contains("18:06 5 min")
}

test "she's told if a star's errand doesn't fit yet" {
  trip = trip_to("Thuis", 150, [("Station", 5, "17:40-18:00"), ("27", 5, "17:00-17:30")])
  var app = typing("23 *", trip)
  screen = press(edit app, "\r")
  expect screen.contains("At 23 Station at 17:08") and screen.contains(too_late)
}

test "a typed ride waits until the settings allow a ride" {
  var app = typing(whole_ride, trip_to("Thuis", 45))
  var at_once = typing(whole_ride, trip_to("Thuis", 90))
  expect press(edit app, "\r").contains("The quickest way home takes 1 h 00.")
  expect press(edit app, "+++\r") == press(edit at_once, "\r")
}

test "only choosing another start drops a string that hasn't been used" {
  (keys, stop) = each(
    ("{up}{up}\rwatertoren\r", "At 05 Watertoren"),
    ("{up}{up}\rwatertoren\r{up}{up}\rkantoorpark\r", "At 01 Kantoorpark"),
    ("{up}{up}\rkantoorpark\r", "At 27 Kersengaard"),
    ("{up}\rwetering\r", "At 27 Kersengaard"),
    ("{up}{up}\r{escape}", "At 27 Kersengaard"),
  )

  var app = typing("23 27", trip_to("Thuis", 90))
  _ = press(edit app, keys)
  app.row = :trip(:limit)
  expect press(edit app, "\r").contains(stop) and app.notice.is_empty()
}
