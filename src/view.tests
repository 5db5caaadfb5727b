import ./network { Minutes }
import ./samples { river_trip }

const down = "\x1b[B"
const right = "\x1b[C"
const left = "\x1b[D"

fn river_form(limit: Minutes) -> Form {
  trip = river_trip(limit)
  Form {
    network: trip.network,
    start: trip.start,
    home: trip.home,
    leaves: trip.leaves,
    limit,
    calm_speed: trip.calm_speed,
    wind: trip.wind,
  }
}

// Returns the screen, with single spaces between its words.
fn after(keys: Str, take form: Form, size: (Int, Int) = (80, 24)) -> Text {
  var app = App { form }, session = ui.Session.new(size)
  session.send_keys(keys)
  frame = session.render((edit provider) => with ui.View = edit provider { show(edit app) })
  frame.text().words().list().join(" ")
}

test "each setting can be changed, and the speeds are stated" {
  keys = ["++-{left}", right, "++++", "++", left, "-{right}"].join(down)
  screen = after(keys, river_form(60))
  expect screen.contains("Time to spend 1 h 14 Wind from W → Wind force 4 Bft")
  expect screen.contains("20 km/h in still air, so 14 into this wind and 26 with it")
  expect screen.contains("Day Sunday Leaving at 16:46")
  expect after("{keys}\r", river_form(60)).contains("To 09 Home by 18:00 wind W4")
}

test "a setting stops at the end of its range" {
  expect after("-", river_form(5)).contains("Time to spend 1 min")
  expect after("+", river_form(1439)).contains("Time to spend 24 h 00")
}

test "with too little time, it says how much she needs" {
  expect after("\r", river_form(18)).contains("The quickest way home takes 19 min.")
  expect after("\r{right}\r", river_form(18)) == after("\r", river_form(19))
}

test "new settings keep as much of the ride as still gets home in time" {
  expect after("\rbas\r", river_form(35)) == after("\rba", river_form(35))

  // She rides to the ferry and back, which needs 45 minutes.
  shortened = after("\rabs{left}\r", river_form(45))
  expect shortened.contains("At 12 North Bank at 17:05") and shortened.contains("no longer")
}

test "no keys make it panic, on a screen of any size" (choices: List<u8>, columns: u8, rows: u8) {
  keys = ["a", "b", "h", "s", "+", "-", "\r", "\r", "\x1b[A", down, left, right]
  _ = after(
    choices.map(choice => keys[choice % keys.size]).join(""),
    river_form(60),
    (Int(columns), Int(rows)),
  )
}
