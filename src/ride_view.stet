// The screen that lists the next junctions, and its keys.
import unicode
import extra/term_ui as ui
import extra/tui { Style }
import ./clock
import ./errand { Errand }
import ./map
import ./planner { Planner }
import ./ride { Ride }
import ./spare
import ./strip { kilometres }
import ./trip { Trip }
import ./turn { Turn }
import ./turn_list { min_list_height, turn_keys }
import ./wind { Compass }

// The outlook under the list also takes more rows when it needs them. Later ferries are only
// counted, so that it can't push the keys off the screen.
const min_outlook_height = 2
const max_ferries_named = 3

pub fn show(edit planner: Planner) {
  header(planner.ride)
  ui.canvas(
    (edit frame) => map.draw(edit frame, planner.ride, planner.selected_turn(), planner.zoom)
  )
  ride_so_far(planner.ride)
  ui.separator()
  propped_open(
    min_list_height,
    () => ui.with_size(height: :fit, (width, _) => turn_list.show(edit planner, width)),
  )
  ui.with_size(height: :fit, (width, _) => selected_outlook(planner, width))
  handle_keys(edit planner)
}

// Takes at least this many rows, so that the map keeps its size when the content is shorter.
fn propped_open(rows: Size, content: fn()) {
  ui.row(() => {
    ui.column(width: :fixed(0), height: :fixed(rows), () => {})
    content()
  })
}

fn handle_keys(edit planner: Planner) {
  for choice, key in turn_keys {
    if choice < planner.ride.turns.size and ui.is_pressed(:char(key)) { planner.take_turn(choice) }
  }

  if planner.selected_turn() is not none and ui.is_pressed(:enter, help: "go") {
    planner.take_turn(planner.selected)
  }

  if planner.selected_turn() is not none and ui.is_pressed(:char('h'), help: "go, then home") {
    planner.head_home()
  }

  if ui.is_pressed(:left, help: "back") or ui.is_pressed(:backspace) { planner.go_back() }
  if planner.ride.is_finished() and ui.is_pressed(:char('p'), help: "print") {
    planner.wants_strip = true
    ui.quit()
  }

  if ui.is_pressed(:char('z'), help: "zoom") { planner.toggle_zoom() }
}

fn header(ride: Ride) {
  trip = ride.trip
  here = ride.here()
  ui.row(gap: 2, () => {
    goal = "To {trip.junction(trip.home).label()} by {clock.text(trip.deadline())}"
    ui.text(goal, style: Style { bold: true }, width: :fill)
    ui.label("wind {trip.wind} {Compass.nearest(trip.wind.downwind()).arrow}")
  })

  progress = "at {clock.text(here.time)}, after {kilometres(ride.metres())} km"
  if ride.is_finished() {
    ui.text("Home {progress}. Press p to print the strip.", style: Style {
      color: :green,
      bold: true,
    })
  } else {
    ui.text("At {trip.junction(here.place.junction).label()} {progress}")
  }

  if not trip.errands.is_empty() { ui.text(errands_left(ride), style: map.errand_style) }
}

fn errands_left(ride: Ride) -> Text {
  left = ride.errands_left().map(errand => errand_text(ride.trip, errand))
  if left.is_empty() { "Every errand is done." } else { "Errands left: {left.join(", ")}" }
}

fn errand_text(trip: Trip, errand: Errand) -> Text {
  open = if errand.hours is some(hours) { ", open {hours}" } else { "" }
  takes = clock.span_text(errand.minutes * clock.minute)
  "{trip.junction(errand.junction).label()} ({takes}{open})"
}

fn ride_so_far(ride: Ride) {
  ui.with_size(height: :fixed(1), (columns, _) => {
    ui.label(latest_that_fit(strip.numbers(ride), columns), style: map.ridden_style)
  })
}

// Stops are left out whole, since a part of a number or a name could be another junction's.
fn latest_that_fit(stops: [Text], columns: Size) -> Text {
  if stops.sum(stop => unicode.display_width(stop)) <= columns { return stops.join("") }

  var shown = ""
  for stop in reverse stops {
    if unicode.display_width("…{stop}{shown}") > columns { break }
    shown.insert(0, stop)
  }

  "…{shown}"
}

// There's room for any turn's outlook, so the map stays still while the cursor moves.
fn selected_outlook(planner: Planner, width: Size) {
  ride = planner.ride
  var rows: Size = min_outlook_height
  for turn in ride.turns {
    rows = max(rows, tui.wrap([tui.Run { text: outlook(ride, turn) }], width).size)
  }

  propped_open(rows, () => if planner.selected_turn() is some(turn) {
    ui.text(outlook(ride, turn), style: map.way_home_style, width: :fill)
  })
}

// This names the ferries, since the time that she's home depends on catching them.
fn outlook(ride: Ride, turn: Turn) -> Text {
  trip = ride.trip
  next = trip.junction(turn.leg.to().junction)
  var text = ""
  if not strip.lookalikes(trip, turn.leg).is_empty() {
    text.add("Another {next.sign()} is signposted here. ")
  }

  if turn.way_home.all(leg => leg.is_errand()) {
    text.add("{next.label()} is home")
  } else {
    text.add(
      "From {next.label()} it's {kilometres(turn.way_home.sum(leg => leg.metres()))} km home"
    )
  }

  ferries = turn.way_home.filter(leg => leg.is_ferry())
  for leg in ferries.first_items(max_ferries_named) {
    text.add(
      ", by the {clock.text(leg.departs)} ferry from {trip.junction(leg.from.junction).label()}"
    )
  }

  unnamed = ferries.size - max_ferries_named
  if unnamed > 0 {
    text.add(", and {unnamed.with_noun("more ferry", "more ferries")}")
  }

  "{text}.{errand_plan(trip, turn)}{cut_warning(ride, turn)}"
}

// This includes the turn's own errand, since a narrow list leaves out when that starts.
fn errand_plan(trip: Trip, turn: Turn) -> Text {
  errands = ([turn.leg] + turn.way_home).filter(leg => leg.is_errand())
  if errands.is_empty() { return "" }
  starts =
    errands.map(leg => "{trip.junction(leg.from.junction).label()} from {clock.text(leg.departs)}")
  " Errand at {starts.join(", then at ")}."
}

// A cut that doesn't show in whole minutes isn't mentioned.
fn cut_warning(ride: Ride, turn: Turn) -> Text {
  uncut = spare.time_left_at_home(ride, turn)
  if spare.after_turn(ride, turn) / clock.minute == uncut / clock.minute { return "" }
  cause = if spare.is_cut_by_hours(ride, turn) { "Opening hours cut" } else { "A ferry cuts" }
  " {cause} the time to spare from {clock.span_text(uncut)}."
}
