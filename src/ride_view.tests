import ./network { Minutes }
import ./samples { river_trip }

const down = "\x1b[B"
const left = "\x1b[D"
const backspace = "\x7f"

fn planner_for(limit: Minutes) -> Planner {
  Planner { ride: Ride.start(river_trip(limit)) else panic("there should be a way home") }
}

// Returns the screen and its selected row, with single spaces between their words.
fn press(edit planner: Planner, keys: Str, size: (Int, Int) = (80, 24)) -> (Text, Text) {
  var session = ui.Session.new(size)
  session.send_keys(keys)
  frame = session.render((edit provider) => with ui.View = edit provider { show(edit planner) })

  // The highlights above the list are signs on the map.
  highlights = ui.highlighted_text(frame)
  selected = highlights.lines().last() else ""
  (frame.text().words().list().join(" "), selected.words().list().join(" "))
}

fn after(keys: Str, limit: Minutes = 60) -> (Text, Text) {
  var planner = planner_for(limit)
  press(edit planner, keys)
}

test "each turn is listed with its speed and the time to spare" {
  (screen, _) = after("")
  expect screen.contains("a 12 North Bank ↓ S 1.500 18 km/h 17:05 17:19 41 min")
  expect screen.contains("b 30 Bridge → E 4.500 18 km/h 17:15 17:35 25 min")
  expect screen.contains("1.701 km home, by the 17:10 ferry from 12 North Bank.")
  expect after("a").1 == "a 12 South Bank ↓ S 0.201 ferry 17:10 17:14 17:19 41 min"
}

test "a turn that would make her late isn't listed, and its key does nothing" {
  expect not after("", 34).0.contains("Bridge")
  expect after("b", 34) == after("", 34)
}

test "a letter does the same as the arrows and Enter" { expect after("b") == after("{down}\r") }

test "going back restores the screen, with the cursor on the turn that she took" {
  expect after("ba{left}{backspace}{left}") == after(down)
  expect after("h{left}{left}") == after("a")
}

test "only a ride that has got home can be printed" {
  var planner = planner_for(19)
  _ = press(edit planner, "pap")
  expect not planner.wants_strip
  expect press(edit planner, "hh\r").0.contains("Home at 17:19, after 3.201 km")
  _ = press(edit planner, "p")
  expect planner.wants_strip
}

test "no keys strand her, on a screen of any size" (choices: List<u8>, columns: u8, rows: u8) {
  set_time_limit(120s)
  keys = ["a", "b", "c", "h", "\r", down, left]
  var planner = planner_for(90)
  _ = press(
    edit planner,
    choices.map(choice => keys[choice % keys.size]).join(""),
    (Int(columns), Int(rows)),
  )
  expect planner.ride.is_home() or planner.selected_turn() is not none
}

test "z zooms in and out again" { expect after("z") != after("") and after("zz") == after("") }

test "a narrow screen keeps the names and the time to spare" {
  var planner = planner_for(60)
  expect press(edit planner, "", (40, 24)).1 == "a 12 North Bank 41 min"
}
