// The screen that lists the next junctions, and its keys.
import unicode
import extra/term_ui as ui
import extra/tui { Style }
import ./clock
import ./errand { Errand }
import ./map
import ./network { JunctionId, Mark }
import ./planner { Planner }
import ./ride { Ride, Turn }
import ./strip { kilometres }
import ./trip { Trip }
import ./wind { Compass }

// These are letters because a digit would be taken for a junction's number. The arrow keys reach
// any turns beyond them.
const turn_keys: List<Char> = "abcdefg".char_list()

// A list that's narrower than this drops its details, to leave room for the junctions' names. It
// still shows when a ferry sails.
const full_width = 72

// The list's rows, with its heading. It takes more of them from the map when names wrap.
const min_list_height = 6
const max_list_height = 11

// The outlook under the list also takes more rows when it needs them. Later ferries are only
// counted, so that it can't push the keys off the screen.
const min_outlook_height = 2
const max_ferries_named = 3

table Column | title: Str      | width: ui.Length | align: ui.Align {
  key        | ""              | :fixed(1)        | :left
  junction   | "Next junction" | :fill            | :left
  heading    | ""              | :fixed(4)        | :left
  distance   | "km"            | :fit             | :right
  pace       | "by"            | :fixed(11)       | :right
  arrives    | "there"         | :fixed(6)        | :right
  home_by    | "home"          | :fixed(6)        | :right
  spare      | "to spare"      | :fixed(9)        | :right
}

pub fn show(edit planner: Planner) {
  header(planner.ride)
  ui.canvas(
    (edit frame) => map.draw(edit frame, planner.ride, planner.selected_turn(), planner.zoom)
  )
  ride_so_far(planner.ride)
  ui.separator()
  propped_open(
    min_list_height,
    () => ui.with_size(height: :fit, (width, _) => turn_list(edit planner, width)),
  )
  ui.with_size(height: :fit, (width, _) => selected_outlook(planner, width))
  handle_keys(edit planner)
}

// Takes at least this many rows, so that the map keeps its size when the content is shorter.
fn propped_open(rows: Size, content: fn()) {
  ui.row(() => {
    ui.column(width: :fixed(0), height: :fixed(rows), () => {})
    content()
  })
}

fn handle_keys(edit planner: Planner) {
  for choice, key in turn_keys {
    if choice < planner.ride.turns.size and ui.is_pressed(:char(key)) { planner.take_turn(choice) }
  }

  if planner.selected_turn() is not none and ui.is_pressed(:enter, help: "go") {
    planner.take_turn(planner.selected)
  }

  if planner.selected_turn() is not none and ui.is_pressed(:char('h'), help: "go, then home") {
    planner.head_home()
  }

  if ui.is_pressed(:left, help: "back") or ui.is_pressed(:backspace) { planner.go_back() }
  if planner.ride.is_finished() and ui.is_pressed(:char('p'), help: "print") {
    planner.wants_strip = true
    ui.quit()
  }

  if ui.is_pressed(:char('z'), help: "zoom") { planner.toggle_zoom() }
}

fn header(ride: Ride) {
  trip = ride.trip
  here = ride.here()
  ui.row(gap: 2, () => {
    goal = "To {trip.junction(trip.home).label()} by {clock.text(trip.deadline())}"
    ui.text(goal, style: Style { bold: true }, width: :fill)
    ui.label("wind {trip.wind} {Compass.nearest(trip.wind.downwind()).arrow}")
  })

  progress = "at {clock.text(here.time)}, after {kilometres(ride.metres())} km"
  if ride.is_finished() {
    ui.text("Home {progress}. Press p to print the strip.", style: Style {
      color: :green,
      bold: true,
    })
  } else {
    ui.text("At {trip.junction(here.place.junction).label()} {progress}")
  }

  if not trip.errands.is_empty() { ui.text(errands_left(ride), style: map.errand_style) }
}

fn errands_left(ride: Ride) -> Text {
  left = ride.errands_left().map(errand => errand_text(ride.trip, errand))
  if left.is_empty() { "Every errand is done." } else { "Errands left: {left.join(", ")}" }
}

fn errand_text(trip: Trip, errand: Errand) -> Text {
  open = if errand.hours is some(hours) { ", open {hours}" } else { "" }
  takes = clock.span_text(errand.minutes * clock.minute)
  "{trip.junction(errand.junction).label()} ({takes}{open})"
}

fn ride_so_far(ride: Ride) {
  ui.with_size(height: :fixed(1), (columns, _) => {
    ui.label(latest_that_fit(strip.numbers(ride), columns), style: map.ridden_style)
  })
}

// Stops are left out whole, since a part of a number or a name could be another junction's.
fn latest_that_fit(stops: [Text], columns: Size) -> Text {
  if stops.sum(stop => unicode.display_width(stop)) <= columns { return stops.join("") }

  var shown = ""
  for stop in reverse stops {
    if unicode.display_width("…{stop}{shown}") > columns { break }
    shown.insert(0, stop)
  }

  "…{shown}"
}

fn turn_list(edit planner: Planner, width: Size) {
  if planner.ride.turns.is_empty() { return ui.text("There's no time for another loop.") }

  columns = Column.all.filter(column => width >= full_width or column is :key | :junction | :spare)
  headings = columns.map(column => ui.TableColumn {
    title: column.title,
    width: column.width,
    align: column.align,
  })

  // A sailing may take a row of its own, which mustn't push a turn out of view.
  in_view = planner.ride.turns.first_items(max_list_height - 1)
  sailing_rows = if width < full_width { in_view.count(turn => turn.leg.is_ferry()) } else { 0 }

  // Cells wrap, since a name that was cut short could be another junction's.
  planner.selected = ui.table_list(
    "turns",
    headings,
    planner.ride.turns.size,
    planner.selected,
    height: :at_most(max_list_height + sailing_rows),
    (row, at) => {
      text = cell(planner.ride, row, columns[at])
      if columns[at] is :junction
          and width < full_width
          and planner.ride.turns[row].leg.is_ferry() {
        name_with_sailing(text, cell(planner.ride, row, :pace))
      } else {
        ui.text(text, align: columns[at].align)
      }
    },
  )
}

// The sailing is never split, and keeps to the right so that it isn't read as a part of the name.
fn name_with_sailing(name: Str, sailing: Str) {
  ui.with_size(height: :fit, (width, _) => {
    if unicode.display_width("{name} {sailing}") <= width {
      ui.row(() => {
        ui.text(name, width: :fill)
        ui.label(sailing)
      })
    } else {
      ui.text(name)
      ui.label(sailing, align: :right)
    }
  })
}

fn cell(ride: Ride, row: Size, column: Column) -> Text {
  turn = ride.turns[row]
  match (column, turn.leg.step) {
    (:key, _) => if turn_keys.get(row) is some(key) { "{key}" } else { "" }
    (:junction, :link(link)) => "{ride.trip.junction(link.to).label()}{remark(ride, link.to)}"
    (:junction, :errand(_)) => "Errand here"
    (:heading, :link(link)) => {
      point = Compass.nearest(link.bearing)
      "{point.arrow} {point.letters}"
    }
    (:distance, :link(link)) => kilometres(link.metres)
    (:heading | :distance, :errand(_)) => ""
    (:pace, :link(link)) if link.ferry is none => "{ride.trip.speed_on(link)} km/h"
    (:pace, :link(_)) => "ferry {clock.text(turn.leg.departs)}"
    (:pace, :errand(_)) => "from {clock.text(turn.leg.departs)}"
    (:arrives, _) => clock.text(turn.leg.arrives)
    (:home_by, _) => clock.text(turn.home_by)
    (:spare, _) => clock.span_text(ride.time_to_spare(turn))
  }
}

fn remark(ride: Ride, next: JunctionId) -> Str {
  claim (result == " (home)") == (next == ride.trip.home)
  claim if result == " (again)" {
    next == ride.trip.start or any leg in ride.legs { leg.to().junction == next }
  }

  if next == ride.trip.home { return Mark.home.text }
  if ride.legs.any(leg => leg.from.junction == next) { Mark.again.text } else { "" }
}

// There's room for any turn's outlook, so the map stays still while the cursor moves.
fn selected_outlook(planner: Planner, width: Size) {
  ride = planner.ride
  var rows: Size = min_outlook_height
  for turn in ride.turns {
    rows = max(rows, tui.wrap([tui.Run { text: outlook(ride, turn) }], width).size)
  }

  propped_open(rows, () => if planner.selected_turn() is some(turn) {
    ui.text(outlook(ride, turn), style: map.way_home_style, width: :fill)
  })
}

// This names the ferries, since the time that she's home depends on catching them.
fn outlook(ride: Ride, turn: Turn) -> Text {
  trip = ride.trip
  next = trip.junction(turn.leg.to().junction)
  var text = ""
  if not strip.lookalikes(trip, turn.leg).is_empty() {
    text.add("Another {next.sign()} is signposted here. ")
  }

  if turn.way_home.all(leg => leg.is_errand()) {
    text.add("{next.label()} is home")
  } else {
    text.add(
      "From {next.label()} it's {kilometres(turn.way_home.sum(leg => leg.metres()))} km home"
    )
  }

  ferries = turn.way_home.filter(leg => leg.is_ferry())
  for leg in ferries.first_items(max_ferries_named) {
    text.add(
      ", by the {clock.text(leg.departs)} ferry from {trip.junction(leg.from.junction).label()}"
    )
  }

  unnamed = ferries.size - max_ferries_named
  if unnamed > 0 {
    text.add(", and {unnamed.with_noun("more ferry", "more ferries")}")
  }

  "{text}.{errand_plan(trip, turn)}{cut_warning(ride, turn)}"
}

// This includes the turn's own errand, since a narrow list leaves out when that starts.
fn errand_plan(trip: Trip, turn: Turn) -> Text {
  errands = ([turn.leg] + turn.way_home).filter(leg => leg.is_errand())
  if errands.is_empty() { return "" }
  starts =
    errands.map(leg => "{trip.junction(leg.from.junction).label()} from {clock.text(leg.departs)}")
  " Errand at {starts.join(", then at ")}."
}

// A cut that doesn't show in whole minutes isn't mentioned.
fn cut_warning(ride: Ride, turn: Turn) -> Text {
  uncut = ride.time_left_at_home(turn)
  if ride.time_to_spare(turn) / clock.minute == uncut / clock.minute { return "" }
  cause = if ride.is_cut_by_hours(turn) { "Opening hours cut" } else { "A ferry cuts" }
  " {cause} the time to spare from {clock.span_text(uncut)}."
}
