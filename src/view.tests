import ./network_file
import ./samples {
  crossing_trip, island_trip, long_names_trip, river_trip, trip_across, trip_to, twelves,
  twelves_trip,
}
import ./screens {
  Width, after, at_settings, delete, down, escape, left, press, ride_of, right, strip_of, to_bottom,
  too_late, typing, up,
}
import ./settings { after_station_errand }
import ./strip
import ./trip { Leg, Trip }

test "on a day when no ferry sails, it says that there's no way home" {
  network = network_file.parse("junction a 1 52 5\njunction b 2 52.01 5\nferry a b 200 5 sun 17:30")
  app = at_settings(trip_across(network, 60))
  expect after("\r", app).contains("There's no way home within a day.")
  expect after("{down.repeat(4)}{left}\r", app).contains("ferry 17:30")
}

test "a night sailing that's daily, or under the next day, is offered on the nights that it sails" {
  weekdays = "ferry a b 1200 5 mon-fri 23:30 tue-sat 00:15"
  daily = "ferry a b 1200 5 23:30 00:15"
  for trip in [
    crossing_trip(weekdays, :fri, "23:50"),
    crossing_trip(daily, :fri, "23:50"),
    crossing_trip(daily, :sun, "23:50"),
  ] {
    expect after("\r", at_settings(trip)).contains("ferry 00:15 00:20 00:20 30 min")
  }

  on_sunday = at_settings(crossing_trip(weekdays, :sun, "23:50"))
  expect after("\r", on_sunday).contains("The quickest way home takes 23 h 45.")
}

test "an errand is kept by its junction, when one that was given before it is removed" {
  var app = at_settings(trip_to("Wetering", 75, [("1", 1, ""), ("Station", 10, "")]))
  _ = press(edit app, "\rhs")
  app.form.errands = [app.form.errands[1]]
  screen = press(edit app, "\r")
  expect screen.contains("Home at 17:46") and not screen.contains("no longer")
  expect strip_of(app).contains("01 Kantoorpark | 2.500 km E 23 Station * errand 17:08-17:18")
}

test "new settings keep as much of the ride as still gets home in time" {
  expect after("\rbas\r", at_settings(river_trip(35))) == after("\rba", at_settings(river_trip(35)))

  // She rides to the ferry and back, which needs 45 minutes.
  shortened = after("\rabs{left}\r", at_settings(river_trip(45)))
  expect shortened.contains("At 12 North Bank at 17:05") and shortened.contains("no longer")
}

test "a kept ride takes the same junction at a fork where two share a number" {
  (key, name) = each(("a", "Mill"), ("b", "Lock"))
  expect after("\r{key}s\r", at_settings(twelves_trip())).contains("At 12 {name} at 17:05")
}

test "a kept turn that no longer fits isn't swapped for another with its number" {
  screen = after("\rbs{left}\r", at_settings(Trip { ..twelves_trip(), limit: 15 }))
  expect screen.contains("At 01 Office at 17:00") and screen.contains("no longer")
}

test "a ferry's last chance may be on another line of its timetable" {
  links = "ferry a b 1200 5 07:00-17:00/10\nferry a b 1200 5 17:20-22:00/20"
  var app = at_settings(crossing_trip(links, :fri))
  _ = press(edit app, "\r")
  expect ride_of(app).turns.size == 1
  _ = press(edit app, "a")
  expect strip_of(app).contains("ferry 17:00 last chance 17:40")
  expect strip_of(app).contains("40 min to spare")
}

test "a crossing that takes longer is a ferry of its own" {
  links = "ferry a b 1200 5 07:00-17:00/10\nferry a b 1200 8 17:20-22:00/20"
  var app = at_settings(crossing_trip(links, :fri))
  screen = press(edit app, "\r")
  expect ride_of(app).turns.size == 2
  expect screen.contains("ferry 17:00 17:05 17:05") and screen.contains("ferry 17:20 17:28 17:28")
}

test "a crossing is kept on a day that's on another line of its timetable" {
  links = "ferry a b 1200 5 mon-fri 07:00-19:00/20\nferry a b 1200 5 sat,sun 09:00-18:00/30"
  var app = at_settings(crossing_trip(links, :fri))
  screen = press(edit app, "\ras{down.repeat(4)}{right}\r")
  expect screen.contains("Home at 17:05") and app.notice.is_empty()
  lines = ["Saturday 17:00", "last chance 17:30", "30 min to spare"]
  expect lines.all(line => strip_of(app).contains(line))
}

test "a narrow screen names the junctions in full wherever she chooses or checks one" {
  app = at_settings(long_names_trip())
  narrow = (40, 24)
  picker = after("{up}\r", app, narrow)
  expect picker.contains("aan de Lek, west") and picker.contains("aan de Lek, oost")

  oost = "12 Veerstoep Beusichem aan de Lek, oost"
  expect after("{up}\roost\r", app, narrow).contains("Home {oost} Time to spend")
  expect after("{up}\roost\r\r", app, narrow).contains("aan de Lek, oost by 18:00")
  expect after("\rb", app, narrow).contains("At {oost} at 17:05")
}

test "a new start begins a new ride" {
  screen = after("\ras{up}{up}\rbridge\r\r", at_settings(river_trip(60)))
  expect screen.contains("At 30 Bridge at 17:00") and not screen.contains("no longer")
}

test "a start with the old one's number begins a new ride too" {
  trip = twelves_trip()
  from_mill = at_settings(Trip { ..trip, start: trip.network.find("Mill")[0] })
  screen = after("\ras{up}{up}\rlock\r\r", from_mill)
  expect screen.contains("At 12 Lock at 17:00") and not screen.contains("no longer")
}

test "going back from a junction puts the cursor on it, and not on another with its number" {
  app = at_settings(twelves_trip())
  expect after("\rb{left}\r", app).contains("At 12 Lock at 17:05")
}

test "a longer errand is kept, and so is the ride after it, at their new times" {
  var app = after_station_errand()
  expect not press(edit app, "{down}{right.repeat(5)}\r").contains("no longer")
  printed = strip_of(app)
  expect printed.contains("errand 17:08-17:23 last chance 17:25")
    and printed.contains("ferry 17:50")
  expect printed.contains("home at 18:06 9 min to spare")
}

test "an errand that's removed drops out of the ride" {
  var app = after_station_errand()
  screen = press(edit app, "{each("x", "{down}{delete}")}\r")
  expect not screen.contains("no longer") and not screen.contains("rrand")
  printed = strip_of(app)
  expect printed.contains("ferry 17:30") and printed.contains("home at 17:46 29 min to spare")
  expect not printed.contains("errand")
}

test "a new errand keeps the ride as far as it leaves time for that" {
  var app = after_station_errand()
  screen = press(edit app, "{down.repeat(3)}\rdijkhuis\r{left.repeat(5)}\r")
  expect screen.contains("At 44 Veerhuis") and screen.contains("Errands left: 70 Dijkhuis (5 min)")
  expect screen.contains("to spare a 70 Dijkhuis") and screen.contains("18:14 1 min From 70")
  expect screen.contains("no longer")
}

test "an errand that's moved isn't done at its old junction, or at its new one for her" {
  var app = after_station_errand()
  screen = press(edit app, "\rwetering\r\r")
  expect screen.contains("At 85 Wetering at 17:46") and screen.contains("Errands left: 85 Wetering")
}

type Action = first | second | head_home | back | print | revisit_settings | cut_limit
type Actions = List<Action> where it.size <= 12

table keys_for(action: Action) -> Str {
  :first            => "a"
  :second           => "b"
  :head_home        => "h"
  :back             => left
  :print            => "p"
  :revisit_settings => "s\r"
  :cut_limit        => "s-\r"
}

// Returns all that the keys have decided, which includes no junction's number.
fn outcome(network: Str, actions: [Action]) -> (List<Leg>, Size, Bool, Text)? {
  var app = at_settings(trip_across(network_file.parse(network), 60))
  _ = press(edit app, "\r" + actions.map(action => keys_for(action)).join(""))
  :riding(planner) = app.screen else return none
  (planner.ride.legs, planner.selected, planner.wants_strip, app.notice)
}

test "keys do the same whether or not junctions share a number" (actions: Actions) {
  renumbered = twelves.replace("mill 12", "mill 13").replace("lock 12", "lock 14")
  expect outcome(twelves, actions) == outcome(renumbered, actions)
}

// The widgets put a … wherever they cut something short.
fn expect_nothing_cut(edit app: App, keys: Str, columns: Width) {
  for line in press(edit app, keys, (columns, 40)).drawn.lines() {
    if not line.contains("…") { continue }
    expect app.screen is :riding(planner)
      and line.trim().strip_prefix("…") is some(tail)
      and (tail.is_empty() or tail.starts_with(" - ") or tail.starts_with(" ~ "))
      and strip.numbers(planner.ride).join("").ends_with(tail)
  }
}

test "no screen leaves anything out, except whole junctions early in the ride so far" (
  actions: Actions,
  columns: Width,
  has_islands: Bool,
) {
  set_time_limit(120s)
  var app = at_settings(if has_islands { island_trip() } else { river_trip(19) })
  expect_nothing_cut(edit app, "\r" + actions.map(action => keys_for(action)).join(""), columns)
  for keys in ["h", "s", "{up}\r"] { expect_nothing_cut(edit app, keys, columns) }
}

test "the warning about a ferry is whole at any width, after three ferries with long names" {
  size = each((30, 40), (45, 24), (60, 24), (80, 24), (100, 24))
  screen = after("\r", at_settings(Trip { ..island_trip(), limit: 190 }), size)
  expect screen.contains("Amerongen. A ferry cuts the time to spare from 2 h 15. enter go")
  expect screen.contains("2 h 09") and screen.text().ends_with("q quit")
}

test "no keys make it panic, on a screen of any size" (choices: List<u8>, columns: u8, rows: u8) {
  set_time_limit(120s)
  keys = ["a", "b", "h", "s", "+", "-", "\r", "\r", up, down, left, right]
  _ = after(
    choices.map(choice => keys[choice % keys.size]).join(""),
    at_settings(river_trip(60)),
    (Int(columns), Int(rows)),
  )
}

test "no keys make it panic while she changes her errands" (choices: List<u8>) {
  set_time_limit(120s)
  keys = ["a", "h", "s", "x", "+", "-", "\r", "\r", up, down, down, to_bottom, left, right]
  app = at_settings(trip_to("Wetering", 180, [("Station", 10, "17:00-17:40"), ("85", 1, "")]))
  _ = after(down.repeat(7) + choices.map(choice => keys[choice % keys.size]).join(""), app)
}

test "a narrow screen cuts nothing short when there are errands" {
  trip = trip_to("Thuis", 400, [
    ("Station", 10, "17:00-17:40"),
    ("Theetuin", 240, ""),
    ("Oude Sluis", 5, ""),
  ])
  var app = at_settings(trip)
  columns = each(30, 45, 80)
  for keys in ["", "\r", "a", "a", "h"] { expect_nothing_cut(edit app, keys, columns) }
}

const whole_ride = "23 27 47 52 74 88 99"

test "a whole ride that's typed opens at home, just as if she'd taken it by the keys" {
  var app = typing(whole_ride, trip_to("Thuis", 90))
  var by_keys = at_settings(trip_to("Thuis", 90))
  screen = press(edit app, "\r")
  expect screen.contains("Home at 18:00, after 18.920 km") and app.notice.is_empty()
  expect screen == press(edit by_keys, "\raaaaaaa") and strip_of(app) == strip_of(by_keys)
  expect strip_of(app).contains("30 min to spare")
}

test "the start of a ride can be typed and undone, and isn't taken again after the settings" {
  var app = typing("5-27", trip_to("Thuis", 90))
  screen = press(edit app, "\r")
  expect screen.contains("At 27 Kersengaard at 17:18, after 6.340 km") and app.notice.is_empty()
  expect screen.contains("a 47 Steenfabriek") and screen.contains("18:02 28 min b")
  expect press(edit app, left).contains("At 05 Watertoren at 17:08")
  expect press(edit app, "s\r").contains("At 05 Watertoren at 17:08")
  expect press(edit app, "{left}s\r").contains("At 01 Kantoorpark at 17:00")
}

test "a typed ride that's too long for today stops where it last fits, and more time doesn't resume it" {
  long_ride = "23 27 30 34 56 52 74 88 99"
  var app = typing(long_ride, trip_to("Thuis", 90))
  expect press(edit app, "\r").contains("Home at 18:26, after 26.710 km") and app.notice.is_empty()

  app = typing(long_ride, trip_to("Thuis", 75))
  screen = press(edit app, "\r")
  expect screen.contains("At 30 Kerkebuurt at 17:25") and screen.contains(too_late)
  expect ride_of(app).turns.size == 1
    and screen.contains("a 52 Brug Noord")
    and screen.contains("18:01 14 min")
  expect press(edit app, "s+\r").contains("At 30 Kerkebuurt at 17:25") and app.notice.is_empty()
}

test "a typed ride stops at a number that no link leads to" {
  (text, stop, notice) = each(
    ("23 99 27", "At 23 Station at 17:08", "No turn from 23 Station goes to 99."),
    ("1 23", "At 01 Kantoorpark at 17:00", "No turn from 01 Kantoorpark goes to 01."),
    ("{whole_ride} 99", "Home at 18:00", "No turn from 99 Thuis goes to 99."),
    ("23 99999999999999999999", "At 23 Station", "Station goes to 99999999999999999999."),
  )

  var app = typing(text, trip_to("Thuis", 90))
  screen = press(edit app, "\r")
  expect screen.contains(stop) and screen.contains(notice)
}

test "a typed ride stops at a fork where two junctions have the number, and names them" {
  // In 70 minutes only Oude Sluis is offered, and in 60 neither is.
  could_be = "From 88 Appeldijk, 12 could be 12 Theetuin or 12 Oude Sluis."
  (limit, notice) = each((120, could_be), (70, could_be), (60, too_late))
  var app = typing("23 27 47 52 74 88 12 99", trip_to("Thuis", limit))
  screen = press(edit app, "\r")
  expect screen.contains("At 88 Appeldijk") and screen.contains(notice)
  expect ride_of(app).turns.size == match limit {
    120 => 4
    70 => 2
    else => 1
  }
}

test "a star does the errand that's there, and is skipped if there's none" {
  var app = typing("23 * 44 44 85", trip_to("Wetering", 75, [("Station", 10, "")]))
  _ = press(edit app, "\r")
  lines = ["errand 17:08-17:18", "ferry 17:30", "home at 17:46 22 min to spare"]
  expect lines.all(line => strip_of(app).contains(line)) and app.notice.is_empty()

  app = typing("23 * 44 44 85", trip_to("Wetering", 75))
  _ = press(edit app, "\r")
  expect strip_of(app).contains("ferry 17:30") and app.notice.is_empty()
  expect strip_of(app).contains("home at 17:46 29 min to spare")
}

test "a typed ride that passes its errand stops while she can still go back for it" {
  var app = typing("23 44 44 85", trip_to("Wetering", 75, [("Station", 10, "")]))
  screen = press(edit app, "\r")
  expect screen.contains("At 44 Veerstoep at 17:17") and screen.contains(too_late)
  expect ride_of(app).turns.size == 1
    and screen.contains("a 23 Station")
    and screen.contains("18:06 5 min")
}

test "she's told if a star's errand doesn't fit yet" {
  trip = trip_to("Thuis", 150, [("Station", 5, "17:40-18:00"), ("27", 5, "17:00-17:30")])
  var app = typing("23 *", trip)
  screen = press(edit app, "\r")
  expect screen.contains("At 23 Station at 17:08") and screen.contains(too_late)
}

test "a typed ride waits until the settings allow a ride" {
  var app = typing(whole_ride, trip_to("Thuis", 45))
  var at_once = typing(whole_ride, trip_to("Thuis", 90))
  expect press(edit app, "\r").contains("The quickest way home takes 1 h 00.")
  expect press(edit app, "+++\r") == press(edit at_once, "\r")
}

test "only choosing another start drops a string that hasn't been used" {
  (keys, stop) = each(
    ("{up}{up}\rwatertoren\r", "At 05 Watertoren"),
    ("{up}{up}\rwatertoren\r{up}{up}\rkantoorpark\r", "At 01 Kantoorpark"),
    ("{up}{up}\rkantoorpark\r", "At 27 Kersengaard"),
    ("{up}\rwetering\r", "At 27 Kersengaard"),
    ("{up}{up}\r{escape}", "At 27 Kersengaard"),
  )

  var app = typing("23 27", trip_to("Thuis", 90))
  _ = press(edit app, keys)
  app.row = :trip(:limit)
  expect press(edit app, "\r").contains(stop) and app.notice.is_empty()
}
