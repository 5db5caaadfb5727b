import ./network_file
import ./samples {
  crossing_trip, island_trip, long_names_trip, river_trip, trip_across, trip_to, twelves,
  twelves_trip,
}
import ./screens {
  Width, after, at_settings, down, left, press, ride_of, right, strip_of, to_bottom, up,
}
import ./strip
import ./trip { Leg, Trip }

test "on a day when no ferry sails, it says that there's no way home" {
  network = network_file.parse("junction a 1 52 5\njunction b 2 52.01 5\nferry a b 200 5 sun 17:30")
  app = at_settings(trip_across(network, 60))
  expect after("\r", app).contains("There's no way home within a day.")
  expect after("{down.repeat(4)}{left}\r", app).contains("ferry 17:30")
}

test "a night sailing that's daily, or under the next day, is offered on the nights that it sails" {
  weekdays = "ferry a b 1200 5 mon-fri 23:30 tue-sat 00:15"
  daily = "ferry a b 1200 5 23:30 00:15"
  for trip in [
    crossing_trip(weekdays, :fri, "23:50"),
    crossing_trip(daily, :fri, "23:50"),
    crossing_trip(daily, :sun, "23:50"),
  ] {
    expect after("\r", at_settings(trip)).contains("ferry 00:15 00:20 00:20 30 min")
  }

  on_sunday = at_settings(crossing_trip(weekdays, :sun, "23:50"))
  expect after("\r", on_sunday).contains("The quickest way home takes 23 h 45.")
}

test "a ferry's last chance may be on another line of its timetable" {
  links = "ferry a b 1200 5 07:00-17:00/10\nferry a b 1200 5 17:20-22:00/20"
  var app = at_settings(crossing_trip(links, :fri))
  _ = press(edit app, "\r")
  expect ride_of(app).turns.size == 1
  _ = press(edit app, "a")
  expect strip_of(app).contains("ferry 17:00 last chance 17:40")
  expect strip_of(app).contains("40 min to spare")
}

test "a crossing that takes longer is a ferry of its own" {
  links = "ferry a b 1200 5 07:00-17:00/10\nferry a b 1200 8 17:20-22:00/20"
  var app = at_settings(crossing_trip(links, :fri))
  screen = press(edit app, "\r")
  expect ride_of(app).turns.size == 2
  expect screen.contains("ferry 17:00 17:05 17:05") and screen.contains("ferry 17:20 17:28 17:28")
}

test "a crossing is kept on a day that's on another line of its timetable" {
  links = "ferry a b 1200 5 mon-fri 07:00-19:00/20\nferry a b 1200 5 sat,sun 09:00-18:00/30"
  var app = at_settings(crossing_trip(links, :fri))
  screen = press(edit app, "\ras{down.repeat(4)}{right}\r")
  expect screen.contains("Home at 17:05") and app.notice.is_empty()
  lines = ["Saturday 17:00", "last chance 17:30", "30 min to spare"]
  expect lines.all(line => strip_of(app).contains(line))
}

test "a narrow screen names the junctions in full wherever she chooses or checks one" {
  app = at_settings(long_names_trip())
  narrow = (40, 24)
  picker = after("{up}\r", app, narrow)
  expect picker.contains("aan de Lek, west") and picker.contains("aan de Lek, oost")

  oost = "12 Veerstoep Beusichem aan de Lek, oost"
  expect after("{up}\roost\r", app, narrow).contains("Home {oost} Time to spend")
  expect after("{up}\roost\r\r", app, narrow).contains("aan de Lek, oost by 18:00")
  expect after("\rb", app, narrow).contains("At {oost} at 17:05")
}

test "going back from a junction puts the cursor on it, and not on another with its number" {
  app = at_settings(twelves_trip())
  expect after("\rb{left}\r", app).contains("At 12 Lock at 17:05")
}

type Action = first | second | head_home | back | print | revisit_settings | cut_limit
type Actions = List<Action> where it.size <= 12

table keys_for(action: Action) -> Str {
  :first            => "a"
  :second           => "b"
  :head_home        => "h"
  :back             => left
  :print            => "p"
  :revisit_settings => "s\r"
  :cut_limit        => "s-\r"
}

// Returns all that the keys have decided, which includes no junction's number.
fn outcome(network: Str, actions: [Action]) -> (List<Leg>, Size, Bool, Text)? {
  var app = at_settings(trip_across(network_file.parse(network), 60))
  _ = press(edit app, "\r" + actions.map(action => keys_for(action)).join(""))
  :riding(planner) = app.screen else return none
  (planner.ride.legs, planner.selected, planner.wants_strip, app.notice)
}

test "keys do the same whether or not junctions share a number" (actions: Actions) {
  renumbered = twelves.replace("mill 12", "mill 13").replace("lock 12", "lock 14")
  expect outcome(twelves, actions) == outcome(renumbered, actions)
}

// The widgets put a … wherever they cut something short.
fn expect_nothing_cut(edit app: App, keys: Str, columns: Width) {
  for line in press(edit app, keys, (columns, 40)).drawn.lines() {
    if not line.contains("…") { continue }
    expect app.screen is :riding(planner)
      and line.trim().strip_prefix("…") is some(tail)
      and (tail.is_empty() or tail.starts_with(" - ") or tail.starts_with(" ~ "))
      and strip.numbers(planner.ride).join("").ends_with(tail)
  }
}

test "no screen leaves anything out, except whole junctions early in the ride so far" (
  actions: Actions,
  columns: Width,
  has_islands: Bool,
) {
  set_time_limit(120s)
  var app = at_settings(if has_islands { island_trip() } else { river_trip(19) })
  expect_nothing_cut(edit app, "\r" + actions.map(action => keys_for(action)).join(""), columns)
  for keys in ["h", "s", "{up}\r"] { expect_nothing_cut(edit app, keys, columns) }
}

test "the warning about a ferry is whole at any width, after three ferries with long names" {
  size = each((30, 40), (45, 24), (60, 24), (80, 24), (100, 24))
  screen = after("\r", at_settings(Trip { ..island_trip(), limit: 190 }), size)
  expect screen.contains("Amerongen. A ferry cuts the time to spare from 2 h 15. enter go")
  expect screen.contains("2 h 09") and screen.text().ends_with("q quit")
}

test "no keys make it panic, on a screen of any size" (choices: List<u8>, columns: u8, rows: u8) {
  set_time_limit(120s)
  keys = ["a", "b", "h", "s", "+", "-", "\r", "\r", up, down, left, right]
  _ = after(
    choices.map(choice => keys[choice % keys.size]).join(""),
    at_settings(river_trip(60)),
    (Int(columns), Int(rows)),
  )
}

test "no keys make it panic while she changes her errands" (choices: List<u8>) {
  set_time_limit(120s)
  keys = ["a", "h", "s", "x", "+", "-", "\r", "\r", up, down, down, to_bottom, left, right]
  app = at_settings(trip_to("Wetering", 180, [("Station", 10, "17:00-17:40"), ("85", 1, "")]))
  _ = after(down.repeat(7) + choices.map(choice => keys[choice % keys.size]).join(""), app)
}

test "a narrow screen cuts nothing short when there are errands" {
  trip = trip_to("Thuis", 400, [
    ("Station", 10, "17:00-17:40"),
    ("Theetuin", 240, ""),
    ("Oude Sluis", 5, ""),
  ])
  var app = at_settings(trip)
  columns = each(30, 45, 80)
  for keys in ["", "\r", "a", "a", "h"] { expect_nothing_cut(edit app, keys, columns) }
}
