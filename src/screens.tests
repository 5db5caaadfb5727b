// Presses keys in the app, and reads back what she would see.
import extra/term_ui as ui
import ./app { App }
import ./cue
import ./form { Form }
import ./planner { Planner }
import ./ride { Ride }
import ./samples { river_trip }
import ./strip
import ./trip { Trip }
import ./view

pub const up = "\x1b[A"
pub const down = "\x1b[B"
pub const right = "\x1b[C"
pub const left = "\x1b[D"
pub const to_top = "\x1b[H"
pub const to_bottom = "\x1b[F"
pub const delete = "\x1b[3~"
pub const backspace = "\x7f"
pub const escape = "\x1b"

pub const too_late = "The rest of your ride no longer gets you home in time."

// In columns and rows.
const usual_size = (80, 24)
pub type Width = Int where 30 <= it <= 100
pub type Height = Int where 6 <= it <= 30

pub fn at_settings(trip: Trip) -> App { App.new(form_for(trip)) }

// She has chosen neither her start nor her home.
pub fn at_blank_settings() -> App {
  App.new(Form { ..form_for(river_trip(60)), start: none, home: none })
}

// She has typed this string, and is at the settings.
pub fn typing(text: Str, trip: Trip) -> App { App.new(form_for(trip), :typed(cue.parse(text))) }

// The ride screen has opened, and she's at her start.
pub fn riding(trip: Trip) -> App {
  var app = at_settings(trip)
  app.start_riding()
  expect app.screen is :riding(_)
  app
}

fn form_for(trip: Trip) -> Form {
  Form {
    network: trip.network,
    start: trip.start,
    home: trip.home,
    leaves: trip.leaves,
    limit: trip.limit,
    calm_speed: trip.calm_speed,
    wind: trip.wind,
    errands: trip.errands,
  }
}

// The window as it's drawn, and the part of that which is in reverse video.
pub data Snapshot { drawn: Text, highlighted: Text }

// The words alone, so that a test needn't know how they're wrapped or lined up.
pub fn Snapshot.text(self) -> Text { single_spaced(@drawn) }

pub fn Snapshot.contains(self, words: Str) -> Bool { @text().contains(words) }

// The highlights above the list are signs on the map.
pub fn Snapshot.selected_turn(self) -> Text { single_spaced(@highlighted.lines().last() else "") }

pub fn single_spaced(text: Str) -> Text { text.words().list().join(" ") }

// Each call opens a new window on the app.
pub fn press(edit app: App, keys: Str, size: (Int, Int) = usual_size) -> Snapshot {
  press_in_bursts(edit app, [keys], size)
}

// The same, for an app that the test doesn't use again.
pub fn after(keys: Str, take app: App, size: (Int, Int) = usual_size) -> Snapshot {
  press(edit app, keys, size)
}

// One window is drawn after each burst of keys, so its widgets remember how they were scrolled.
pub fn press_in_bursts(edit app: App, bursts: [Text], size: (Int, Int)) -> Snapshot {
  var session = ui.Session.new(size), last: Snapshot? = none
  for keys in bursts {
    session.send_keys(keys)
    frame = session.render((edit provider) => with ui.View = edit provider { view.show(edit app) })
    last = Snapshot { drawn: frame.text(), highlighted: ui.highlighted_text(frame) }
  }

  last else panic("there should be a burst")
}

pub fn planner_of(app: App) -> Planner {
  :riding(planner) = app.screen else panic("there should be a ride")
  planner
}

pub fn ride_of(app: App) -> Ride { planner_of(app).ride }

// Returns the strip without its frame's sides, with single spaces between its words.
pub fn strip_of(app: App) -> Text { single_spaced(strip.text(ride_of(app)).replace("│", "")) }
