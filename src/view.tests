// What holds on every screen, whatever the keys and the size of the window.
import ./network_file
import ./samples { island_trip, long_names_trip, river_trip, trip_across, trip_to, twelves }
import ./screens { Width, after, at_settings, down, left, press, right, to_bottom, up }
import ./strip
import ./trip { Leg }

test "no keys make it panic, on a screen of any size" (choices: List<u8>, columns: u8, rows: u8) {
  set_time_limit(120s)
  keys = ["a", "b", "h", "s", "+", "-", "\r", "\r", up, down, left, right]
  _ = after(
    choices.map(choice => keys[choice % keys.size]).join(""),
    at_settings(river_trip(60)),
    (Int(columns), Int(rows)),
  )
}

test "no keys make it panic while she changes her errands" (choices: List<u8>) {
  set_time_limit(120s)
  keys = ["a", "h", "s", "x", "+", "-", "\r", "\r", up, down, down, to_bottom, left, right]
  app = at_settings(trip_to("Wetering", 180, [("Station", 10, "17:00-17:40"), ("85", 1, "")]))
  _ = after(down.repeat(7) + choices.map(choice => keys[choice % keys.size]).join(""), app)
}

type Action = first | second | head_home | back | print | revisit_settings | cut_limit
type Actions = List<Action> where it.size <= 12

table keys_for(action: Action) -> Str {
  :first            => "a"
  :second           => "b"
  :head_home        => "h"
  :back             => left
  :print            => "p"
  :revisit_settings => "s\r"
  :cut_limit        => "s-\r"
}

// Returns all that the keys have decided, which includes no junction's number.
fn outcome(network: Str, actions: [Action]) -> (List<Leg>, Size, Bool, Text)? {
  var app = at_settings(trip_across(network_file.parse(network), 60))
  _ = press(edit app, "\r" + actions.map(action => keys_for(action)).join(""))
  :riding(planner) = app.screen else return none
  (planner.ride.legs, planner.selected, planner.wants_strip, app.notice)
}

test "keys do the same whether or not junctions share a number" (actions: Actions) {
  renumbered = twelves.replace("mill 12", "mill 13").replace("lock 12", "lock 14")
  expect outcome(twelves, actions) == outcome(renumbered, actions)
}

// The widgets put a … wherever they cut something short.
fn expect_nothing_cut(edit app: App, keys: Str, columns: Width) {
  for line in press(edit app, keys, (columns, 40)).drawn.lines() {
    if not line.contains("…") { continue }
    expect app.screen is :riding(planner)
      and line.trim().strip_prefix("…") is some(tail)
      and (tail.is_empty() or tail.starts_with(" - ") or tail.starts_with(" ~ "))
      and strip.numbers(planner.ride).join("").ends_with(tail)
  }
}

test "no screen leaves anything out, except whole junctions early in the ride so far" (
  actions: Actions,
  columns: Width,
  has_islands: Bool,
) {
  set_time_limit(120s)
  var app = at_settings(if has_islands { island_trip() } else { river_trip(19) })
  expect_nothing_cut(edit app, "\r" + actions.map(action => keys_for(action)).join(""), columns)
  for keys in ["h", "s", "{up}\r"] { expect_nothing_cut(edit app, keys, columns) }
}

test "a narrow screen cuts nothing short when there are errands" {
  trip = trip_to("Thuis", 400, [
    ("Station", 10, "17:00-17:40"),
    ("Theetuin", 240, ""),
    ("Oude Sluis", 5, ""),
  ])
  var app = at_settings(trip)
  columns = each(30, 45, 80)
  for keys in ["", "\r", "a", "a", "h"] { expect_nothing_cut(edit app, keys, columns) }
}

test "a narrow screen names the junctions in full wherever she chooses or checks one" {
  app = at_settings(long_names_trip())
  narrow = (40, 24)
  picker = after("{up}\r", app, narrow)
  expect picker.contains("aan de Lek, west") and picker.contains("aan de Lek, oost")

  oost = "12 Veerstoep Beusichem aan de Lek, oost"
  expect after("{up}\roost\r", app, narrow).contains("Home {oost} Time to spend")
  expect after("{up}\roost\r\r", app, narrow).contains("aan de Lek, oost by 18:00")
  expect after("\rb", app, narrow).contains("At {oost} at 17:05")
}
