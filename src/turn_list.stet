// The list of turns on the ride screen.
import unicode
import extra/term_ui as ui
import ./clock
import ./network { JunctionId, Mark }
import ./planner { Planner }
import ./ride { Ride }
import ./spare
import ./strip { kilometres }
import ./trip { Leg }
import ./wind { Compass }

// These are letters because a digit would be taken for a junction's number. The arrow keys reach
// any turns beyond them.
pub const turn_keys: List<Char> = "abcdefg".char_list()

// A list that's narrower than this drops its details, to leave room for the junctions' names.
// README.md says 74, since a window also has a margin of one column on each side.
const min_full_width = 72

// The list takes more rows from the map as it needs them. It scrolls once its turns need more than
// `rows_before_scrolling`, not counting those that a narrow list adds for sailings.
const heading_rows = 1
pub const min_list_height = heading_rows + 5
const rows_before_scrolling = 10

table Column | title: Str      | width: ui.Length | align: ui.Align {
  key        | ""              | :fixed(1)        | :left
  junction   | "Next junction" | :fill            | :left
  heading    | ""              | :fixed(4)        | :left
  distance   | "km"            | :fit             | :right
  pace       | "by"            | :fixed(11)       | :right
  arrives    | "there"         | :fixed(6)        | :right
  home_by    | "home"          | :fixed(6)        | :right
  spare      | "to spare"      | :fixed(9)        | :right
}

const narrow_columns: List<Column> = [:key, :junction, :spare]

pub fn show(edit planner: Planner, width: Size) {
  if planner.ride.turns.is_empty() { return ui.text("There's no time for another loop.") }

  planner.selected = if width >= min_full_width { full_list(planner) } else { narrow_list(planner) }
}

fn full_list(planner: Planner) -> Size {
  turn_table(planner, Column.all, rows_before_scrolling, (row, column) => {
    plain_cell(planner.ride, row, column)
  })
}

// With no column for the pace, a ferry's sailing shares the junction's.
fn narrow_list(planner: Planner) -> Size {
  ride = planner.ride

  // A sailing may take a row of its own, which mustn't push a turn out of view.
  sailing_rows = ride.turns.first_items(rows_before_scrolling).count(turn => turn.leg.is_ferry())
  turn_table(planner, narrow_columns, rows_before_scrolling + sailing_rows, (row, column) => {
    if column is :junction and sailing_of(ride.turns[row].leg) is some(sailing) {
      name_with_sailing(cell(ride, row, column), sailing)
    } else {
      plain_cell(ride, row, column)
    }
  })
}

// Returns the turn that's selected.
fn turn_table(
  planner: Planner,
  columns: [Column],
  max_rows: Size,
  draw_cell: fn(Size, Column),
) -> Size {
  headings = columns.map(column => ui.TableColumn {
    title: column.title,
    width: column.width,
    align: column.align,
  })

  ui.table_list(
    "turns",
    headings,
    planner.ride.turns.size,
    planner.selected,
    height: :at_most(heading_rows + max_rows),
    (row, at) => draw_cell(row, columns[at]),
  )
}

// Cells wrap, since a name that was cut short could be another junction's.
fn plain_cell(ride: Ride, row: Size, column: Column) {
  ui.text(cell(ride, row, column), align: column.align)
}

// The sailing is never split, and keeps to the right so that it isn't read as a part of the name.
fn name_with_sailing(name: Str, sailing: Str) {
  ui.with_size(height: :fit, (width, _) => {
    if unicode.display_width("{name} {sailing}") <= width {
      ui.row(() => {
        ui.text(name, width: :fill)
        ui.label(sailing)
      })
    } else {
      ui.text(name)
      ui.label(sailing, align: :right)
    }
  })
}

fn cell(ride: Ride, row: Size, column: Column) -> Text {
  turn = ride.turns[row]
  match (column, turn.leg.step) {
    (:key, _) => if turn_keys.get(row) is some(key) { "{key}" } else { "" }
    (:junction, :link(link)) => "{ride.trip.junction(link.to).label()}{remark(ride, link.to)}"
    (:junction, :errand(_)) => "Errand here"
    (:heading, :link(link)) => {
      point = Compass.nearest(link.bearing)
      "{point.arrow} {point.letters}"
    }
    (:distance, :link(link)) => kilometres(link.metres)
    (:heading | :distance, :errand(_)) => ""
    (:pace, :link(link)) => sailing_of(turn.leg) else "{ride.trip.speed_on(link)} km/h"
    (:pace, :errand(_)) => "from {clock.text(turn.leg.departs)}"
    (:arrives, _) => clock.text(turn.leg.arrives)
    (:home_by, _) => clock.text(turn.home_by)
    (:spare, _) => clock.span_text(spare.after_turn(ride, turn))
  }
}

fn sailing_of(leg: Leg) -> Text? {
  if leg.is_ferry() { "ferry {clock.text(leg.departs)}" } else { none }
}

fn remark(ride: Ride, next: JunctionId) -> Str {
  claim (result == " (home)") == (next == ride.trip.home)
  claim if result == " (again)" {
    next == ride.trip.start or any leg in ride.legs { leg.to().junction == next }
  }

  if next == ride.trip.home { return Mark.home.text }
  if ride.legs.any(leg => leg.from.junction == next) { Mark.again.text } else { "" }
}
