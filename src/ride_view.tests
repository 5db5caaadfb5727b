import ./network { Minutes }
import ./network_file
import ./wind { Wind }
import ./trip { Trip }
import ./rides { started }
import ./samples {
  both_ends_trip, dorp_and_dijk, island_trip, river_trip, sunday_night_trip, trip_across, trip_to,
  twelves, twelves_trip, two_ferries_trip,
}

const down = "\x1b[B"
const left = "\x1b[D"
const backspace = "\x7f"

fn planner_on(take trip: Trip) -> Planner { Planner { ride: started(trip) } }

fn planner_for(limit: Minutes) -> Planner { planner_on(river_trip(limit)) }

// Returns the screen and its selected row, with single spaces between their words.
fn press(edit planner: Planner, keys: Str, size: (Int, Int) = (80, 24)) -> (Text, Text) {
  var session = ui.Session.new(size)
  session.send_keys(keys)
  frame = session.render((edit provider) => with ui.View = edit provider { show(edit planner) })

  // The highlights above the list are signs on the map.
  highlights = ui.highlighted_text(frame)
  selected = highlights.lines().last() else ""
  (frame.text().words().list().join(" "), selected.words().list().join(" "))
}

fn after(keys: Str, limit: Minutes = 60) -> (Text, Text) {
  var planner = planner_for(limit)
  press(edit planner, keys)
}

test "each turn is listed with its speed and the time to spare" {
  (screen, _) = after("")
  expect screen.contains("a 12 North Bank ↓ S 1.500 18 km/h 17:05 17:19 35 min")
  expect screen.contains("b 30 Bridge → E 4.500 18 km/h 17:15 17:35 25 min")
  expect screen.contains("1.701 km home, by the 17:10 ferry from 12 North Bank.")
  expect after("a").1 == "a 12 South Bank ↓ S 0.201 ferry 17:10 17:14 17:19 41 min"
}

// By the ferry she's at the bank at 17:06:26, and home at 17:20:26.
test "in a wind, a turn has its own speed, and its times never flatter" {
  var planner = planner_on(Trip { ..river_trip(60), wind: Wind { from: :south, force: 3 } })
  (screen, _) = press(edit planner, "")
  expect screen.contains("a 12 North Bank ↓ S 1.500 14 km/h 17:07 17:21 33 min")
  expect screen.contains("b 30 Bridge → E 4.500 17 km/h 17:16 17:39 21 min")
}

test "the ferries on the way home are named" {
  islands = network_file.parse("""
    junction a 1 52.00 5 Quay
    junction b 2 52.01 5 Isle
    junction c 3 52.02 5 Holm
    junction d 4 52.03 5 Home
    path a b 300
    ferry b c 200 5 17:10
    ferry c d 200 5 17:30
    """)
  var planner = planner_on(trip_across(islands, 60))
  expect press(edit planner, "").0
    .contains("by the 17:10 ferry from 02 Isle, by the 17:30 ferry from 03 Holm.")
}

// Returns each turn's junction and time to spare, with what the lines under the list say it's cut
// from.
fn spare_times(ride: Ride) -> List<Text> {
  List.filled_by(ride.turns.size, row => {
    var planner = Planner { ride, selected: row }
    (_, uncut) = press(edit planner, "").0.cut_text(". A ferry cuts the time to spare from ")
    note = if uncut is some(text) { ", from {text}" } else { "" }
    "{cell(ride, row, :junction)} {cell(ride, row, :spare)}{note}"
  })
}

test "the day's last ferry leaves no time to spare, until she's on it" {
  var planner = planner_on(trip_to("Wetering", 75, leave: "18:53"))
  expect spare_times(planner.ride) == ["23 Station 0 min, from 42 min."]
  expect press(edit planner, "").1.ends_with("19:01 19:26 0 min")
  _ = press(edit planner, "aa")
  expect spare_times(planner.ride)[0] == "44 Veerhuis 42 min"
}

test "a detour by the bridge counts toward the time to spare" {
  expect spare_times(planner_on(trip_to("Wetering", 100, leave: "18:53")).ride)
    == ["23 Station 23 min, from 1 h 07.", "05 Watertoren 20 min", "41 Oude Haven 19 min"]
}

test "the soonest home comes first, even with less to spare" {
  var planner = planner_on(trip_to("Wetering", 75))
  expect spare_times(planner.ride)
    == ["23 Station 29 min", "41 Oude Haven 29 min", "05 Watertoren 9 min"]
  _ = press(edit planner, "aaa")
  expect spare_times(planner.ride) == [
    "85 Wetering (home) 29 min",
    "44 Veerstoep (again) 4 min, from 9 min.",
    "70 Dijkhuis 6 min",
    "63 Grienden 6 min",
  ]
}

test "a wait for a ferry adds nothing to the time to spare" {
  expect spare_times(planner_on(trip_to("Wetering", 50)).ride)[0] == "23 Station 4 min"
}

test "a later ferry, or one in the next week, can be what cuts the time to spare" {
  expect spare_times(planner_on(two_ferries_trip()).ride) == ["02 Kade 20 min, from 1 h 25."]
  expect spare_times(planner_on(sunday_night_trip()).ride) == ["02 Kade 30 min, from 40 min."]
}

// She's at the bank at 17:01, and home at 17:11:05. So 18:55 is left, and she can stop for 18:00.
test "a cut that doesn't show in whole minutes isn't mentioned" {
  network = network_file.parse("""
    junction a 1 52.00 5
    junction b 2 52.01 5
    junction c 3 52.02 5
    junction d 4 52.03 5
    path a b 300
    ferry b c 200 5 17:05 17:19
    path c d 325
    """)
  expect spare_times(planner_on(trip_across(network, 30)).ride) == ["02 b 18 min"]
  expect spare_times(planner_on(trip_across(network, 31)).ride) == ["02 b 18 min, from 19 min."]
}

test "h goes home by the selected turn" {
  expect after("{down}h").0.contains("Home at 17:35, after 10.500 km")
}

test "a turn that would make her late isn't listed, and its key does nothing" {
  expect not after("", 34).0.contains("Bridge")
  expect after("b", 34) == after("", 34)
}

test "a letter does the same as the arrows and Enter" { expect after("b") == after("{down}\r") }

test "going back restores the screen, with the cursor on the turn that she took" {
  expect after("ba{left}{backspace}{left}") == after(down)
  expect after("h{left}{left}") == after("a")
}

test "only a ride that has got home can be printed" {
  var planner = planner_for(19)
  _ = press(edit planner, "pap")
  expect not planner.wants_strip
  expect press(edit planner, "hh\r").0.contains("Home at 17:19, after 3.201 km")
  _ = press(edit planner, "p")
  expect planner.wants_strip
}

test "a junction with home's number isn't called home, and no strip prints there" {
  var planner = planner_on(twelves_trip())
  (at_fork, _) = press(edit planner, "")
  expect at_fork.contains("a 12 Mill ↓") and at_fork.contains("b 12 Lock ↓")
  expect at_fork.contains("Another 12 is signposted here. From 12 Mill it's 1.500 km home.")

  (at_mill, _) = press(edit planner, "ap")
  expect at_mill.contains("At 12 Mill at 17:05") and not planner.wants_strip
  expect at_mill.contains("a 12 Home (home)") and at_mill.contains("12 Home is home.")

  expect press(edit planner, "ap").0.contains("Home at 17:10") and planner.wants_strip
}

test "of two junctions with one number, only the one that she's been to is marked" {
  var planner = planner_on(twelves_trip())
  (screen, _) = press(edit planner, "ab")
  expect screen.contains("a 12 Mill (again) ↓") and screen.contains("b 12 Lock ↓")
}

test "a round trip can't be printed before it has begun" {
  trip = twelves_trip()
  var planner = planner_on(Trip { ..trip, start: trip.home })
  expect press(edit planner, "p").0.contains("At 12 Home at 17:00") and not planner.wants_strip
}

test "no keys strand her, on a screen of any size" (choices: List<u8>, columns: u8, rows: u8) {
  set_time_limit(120s)
  keys = ["a", "b", "c", "h", "\r", down, left]
  var planner = planner_for(90)
  _ = press(
    edit planner,
    choices.map(choice => keys[choice % keys.size]).join(""),
    (Int(columns), Int(rows)),
  )
  expect planner.ride.is_home() or planner.selected_turn() is not none
}

test "z zooms in and out again" { expect after("z") != after("") and after("zz") == after("") }

test "a narrow screen keeps the names and the time to spare" {
  var planner = planner_for(60)
  expect press(edit planner, "", (40, 24)).1 == "a 12 North Bank 35 min"
}

// Returns a fork whose turns all lead to a 12, with these names. The first is the quickest.
fn fork_of(names: [Text]) -> Planner {
  var text = "junction start 1 52 5\n", paths = ""
  for at, name in names {
    text.add("junction j{at} 12 52.01 5 {name}\n")
    paths.add("path start j{at} {1000 + 100 * at}\npath j{at} home 1000\n")
  }

  planner_on(trip_across(network_file.parse("{text}junction home 2 52.02 5\n{paths}"), 60))
}

// Returns the selected turn's rows, run together.
fn selected_rows(edit planner: Planner, keys: Str, size: (Int, Int)) -> Text {
  var session = ui.Session.new(size)
  session.send_keys(keys)
  frame = session.render((edit provider) => with ui.View = edit provider { show(edit planner) })
  ui.highlighted_text(frame).words().list().join("")
}

test "at any width, a turn shows every letter of its name" {
  // No other column has these letters.
  names: List<Text> = [
    "{"JJJJ ".repeat(9)}Q",
    "{"JJJJ ".repeat(9)}Z",
    "{"JJJJ ".repeat(4)}Q {"JJJJ ".repeat(5)}Z",
    "{"J".repeat(40)}Q",
    "{"渡".repeat(20)}Z",
  ]
  for columns in 30..=100 {
    var planner = fork_of(names)
    for at, name in names {
      shown = selected_rows(edit planner, if at == 0 { "" } else { down }, (columns, 24))
      expect shown.char_list().filter(char => char is 'J' | 'Q' | 'Z' | '渡')
        == name.replace(" ", "").char_list()
    }
  }
}

test "the arrows reach every turn of a long list, even on a short screen" {
  rows = each(10, 12, 24)
  var planner = fork_of(List.filled_by(14, at => "Spoke{at}"))
  for at in 1..14 {
    expect selected_rows(edit planner, down, (80, rows)).contains("12Spoke{at}↑")
  }
}

test "a long ride so far doesn't begin with half of a number" {
  var planner = planner_for(300)
  (screen, _) = press(edit planner, "ab".repeat(4), (each(30..40), 24))
  expect screen.contains("…") and not screen.contains("…2 ") and not screen.contains("…1 ")
}

test "the last ferry is named too, when the ferries have long names" {
  var planner = planner_on(island_trip())
  expect press(edit planner, "").0.contains("by the 17:50 ferry from 104 Veerstoep Amerongen.")
}

test "a narrow screen has the whole distance when she's home" {
  var planner = planner_for(60)
  expect press(edit planner, "h", (26, 24)).0.contains("after 3.201 km")
}

test "ferries after the third are counted" {
  (ferries, ending) = each((3, "."), (4, ", and 1 more ferry."), (40, ", and 37 more ferries."))
  var text = "junction j0 0 51.99 5\njunction j1 1 52 5\npath j0 j1 300\n"
  for at in 1..=ferries {
    text.add("junction j{at + 1} {at + 1} 52 5\nferry j{at} j{at + 1} 200 1 17:00-18:00/1\n")
  }

  var planner = planner_on(trip_across(network_file.parse(text), 60))
  expect press(edit planner, "").0.ends_with("by the 17:03 ferry from 03 j3{ending}")
}

fn list_top(edit planner: Planner, keys: Str) -> Int? {
  var session = ui.Session.new((40, 30))
  session.send_keys(keys)
  frame = session.render((edit provider) => with ui.View = edit provider { show(edit planner) })
  frame.text().lines().find_where(line => line.contains("Next junction"))
}

test "the map keeps its size while the cursor moves to a turn with more to say" {
  var planner = planner_on(island_trip())
  before = list_top(edit planner, "a")
  expect before is not none and list_top(edit planner, down) == before and planner.selected == 1
}

test "no junction can be named so as to read like another's row in the list" (choices: List<u8>) {
  var ride = planner_on(twelves_trip()).ride
  for choice in choices {
    if ride.turns.is_empty() { break }
    for row in 0..ride.turns.size {
      (number, some(name)) = cell(ride, row, :junction).cut(' ') else panic("a row has a name")
      expect network_file.parse(
        "{twelves}\njunction twin {number} 52 5 {name}"
      ) fails network_file.Mistake { .. }
    }

    ride.take_turn(choice % ride.turns.size)
  }
}

// Returns each turn's junction, time home and time to spare.
fn turns_of(planner: Planner) -> List<Text> {
  columns: List<Column> = [:junction, :home_by, :spare]
  List.filled_by(
    planner.ride.turns.size,
    row => columns.map(column => cell(planner.ride, row, column)).join(" "),
  )
}

test "there and back has the wind behind her one way, and against her the other" {
  (limit, turns) = each((5, ""), (10, "02 Dijk 17:08 2 min"))
  trip = trip_across(network_file.parse(dorp_and_dijk("51.958 5.24", "path a b 900")), limit)
  planner = planner_on(Trip { ..trip, home: trip.start, wind: Wind { from: :south, force: 5 } })
  expect turns_of(planner).join(", ") == turns
}

fn station_errand() -> Planner { planner_on(trip_to("Wetering", 75, [("Station", 10, "")])) }

test "a turn's times allow for the errand, which the screen names" {
  var planner = station_errand()
  expect turns_of(planner) == ["23 Station 17:46 22 min", "41 Oude Haven 18:06 6 min"]
  (screen, _) = press(edit planner, "")
  expect screen.contains("Errands left: 23 Station (10 min)")
  expect screen.contains(
    "Veerstoep. Errand at 23 Station from 17:08. A ferry cuts the time to spare from 29 min."
  )
}

test "an errand is a turn of its own, and going back undoes only that" {
  var planner = station_errand()
  before = press(edit planner, "a")
  expect before.1 == "a Errand here from 17:08 17:18 17:46 22 min"
  expect turns_of(planner)[1..]
    == ["01 Kantoorpark (again) 18:06 5 min", "44 Veerstoep 18:06 5 min"]

  (screen, selected) = press(edit planner, "a")
  expect screen.contains("At 23 Station at 17:18, after 2.500 km Every errand is done.")
  expect screen.contains(" 01 - 23 ─") and not screen.contains("Errand")
  expect selected.starts_with("a 44 Veerstoep") and selected.contains("17:46")
  expect press(edit planner, left) == before
}

fn orchard_errand(hours: Str) -> Planner {
  planner_on(trip_to("Thuis", 120, [("Kersengaard", 10, hours)]))
}

test "a closing time cuts the time to spare, until she has done the errand" {
  var planner = orchard_errand("09:00-17:30")
  expect turns_of(planner) == ["23 Station 18:10 4 min", "05 Watertoren 18:12 2 min"]
  (screen, _) = press(edit planner, "")
  expect screen.contains("Errands left: 27 Kersengaard (10 min, open 09:00-17:30)")
  expect screen.contains("Opening hours cut the time to spare from 50 min.")
  expect press(edit planner, "aa").1 == "a Errand here from 17:16 17:26 18:10 50 min"
  expect planner.ride.turns.size == 1
  expect turns_of(orchard_errand("09:00-17:26")) == ["23 Station 18:10 0 min"]
}

// For the 17:50 ferry she has to start the errand by 17:30.
test "opening hours are blamed only if she could stop a minute longer without them" {
  (closes, spare, cause) = each(
    ("17:39", 21, "Opening hours cut"),
    ("17:40", 22, "A ferry cuts"),
    ("18:00", 22, "A ferry cuts"),
  )

  var planner = planner_on(trip_to("Wetering", 75, [("Station", 10, "09:00-{closes}")]))
  (screen, selected) = press(edit planner, "")
  expect selected.ends_with("{spare} min")
  expect screen.contains("{cause} the time to spare from 29 min.")
}

test "the errands on the way home are named in order" {
  (hours, plan) = each(
    ("", "Errand at 12 Theetuin from 17:55, then at 12 Oude Sluis from 18:22."),
    ("08:00-18:15", "Errand at 12 Oude Sluis from 17:59, then at 12 Theetuin from 18:21."),
  )

  var planner = planner_on(trip_to("Thuis", 120, [("Oude Sluis", 5, hours), ("Theetuin", 10, "")]))
  expect press(edit planner, "").0.contains(plan)
}

// Takes the turn to each of these junctions.
fn ride_by(edit planner: Planner, labels: [Str]) {
  for label in labels {
    planner.take_turn(
      turns_of(planner).find_where(turn => turn.starts_with(label)) else panic("offered")
    )
  }
}

test "an errand that isn't open yet comes first among turns that get home at the same time" {
  var planner = planner_on(trip_to("Wetering", 90, [("Station", 5, "17:30-18:00")]))
  ride_by(edit planner, ["23 Station"])
  expect turns_of(planner).size == 4
    and turns_of(planner).all(turn => turn.ends_with("18:06 24 min"))
  expect press(edit planner, "").1 == "a Errand here from 17:30 17:35 18:06 24 min"

  ride_by(edit planner, ["Errand here", "44 Veerstoep", "44 Veerhuis", "85 Wetering"])
  printed = strip.text(planner.ride).replace("│", "").words().list().join(" ")
  expect printed.contains("errand 17:30-17:35 last chance 17:55")
  expect printed.contains("ferry 17:50 last chance 18:10") and printed.contains("24 min to spare")
}

test "she can't print at home while an errand is left" {
  var planner = planner_on(trip_to("Wetering", 120, [("Polderhoek", 10, "")]))
  ride_by(edit planner, ["23 Station", "44 Veerstoep", "44 Veerhuis", "85 Wetering"])
  (screen, _) = press(edit planner, "p")
  expect screen.contains("Errands left: 92 Polderhoek") and not screen.contains("print")
  expect not planner.wants_strip and turns_of(planner)[0].starts_with("05 Het Gemaal 18:39")

  _ = press(edit planner, "hp")
  printed = strip.text(planner.ride).replace("│", "").words().list().join(" ")
  expect planner.wants_strip and printed.contains("errand 18:10-18:20 last chance 18:31")
  expect printed.contains("20.930 km") and printed.contains("21 min to spare")
}

test "an errand comes after a turn that's quicker, and may be the last thing before printing" {
  var planner = planner_on(both_ends_trip())
  expect turns_of(planner)[..2] == ["23 Station (home) 00:26 17 min", "Errand here 00:28 22 min"]
  expect cell(planner.ride, 1, :pace) == "from 00:10"
  expect press(edit planner, "b").0.contains("23 Station is home. Errand at 23 Station from 00:23.")
  expect press(edit planner, "ap").0.contains("At 23 Station") and not planner.wants_strip
  expect press(edit planner, "ap").0.contains("Home at 00:28") and planner.wants_strip
}

test "an errand at home is a ride that can be printed" {
  var planner = planner_on(trip_to("Kantoorpark", 5, [("Kantoorpark", 5, "")]))
  expect press(edit planner, "pap").0.contains("Home at 17:05") and planner.wants_strip
}
