// The list of turns on the ride screen.
import unicode
import extra/term_ui as ui
import ./clock
import ./network { JunctionId, Mark }
import ./planner { Planner }
import ./ride { Ride }
import ./spare
import ./strip { kilometres }
import ./wind { Compass }

// These are letters because a digit would be taken for a junction's number. The arrow keys reach
// any turns beyond them.
pub const turn_keys: List<Char> = "abcdefg".char_list()

// A list that's narrower than this drops its details, to leave room for the junctions' names. It
// still shows when a ferry sails.
const full_width = 72

// The list's rows, with its heading. It takes more of them from the map when names wrap.
pub const min_list_height = 6
const max_list_height = 11

table Column | title: Str      | width: ui.Length | align: ui.Align {
  key        | ""              | :fixed(1)        | :left
  junction   | "Next junction" | :fill            | :left
  heading    | ""              | :fixed(4)        | :left
  distance   | "km"            | :fit             | :right
  pace       | "by"            | :fixed(11)       | :right
  arrives    | "there"         | :fixed(6)        | :right
  home_by    | "home"          | :fixed(6)        | :right
  spare      | "to spare"      | :fixed(9)        | :right
}

pub fn show(edit planner: Planner, width: Size) {
  if planner.ride.turns.is_empty() { return ui.text("There's no time for another loop.") }

  columns = Column.all.filter(column => width >= full_width or column is :key | :junction | :spare)
  headings = columns.map(column => ui.TableColumn {
    title: column.title,
    width: column.width,
    align: column.align,
  })

  // A sailing may take a row of its own, which mustn't push a turn out of view.
  in_view = planner.ride.turns.first_items(max_list_height - 1)
  sailing_rows = if width < full_width { in_view.count(turn => turn.leg.is_ferry()) } else { 0 }

  // Cells wrap, since a name that was cut short could be another junction's.
  planner.selected = ui.table_list(
    "turns",
    headings,
    planner.ride.turns.size,
    planner.selected,
    height: :at_most(max_list_height + sailing_rows),
    (row, at) => {
      text = cell(planner.ride, row, columns[at])
      if columns[at] is :junction
          and width < full_width
          and planner.ride.turns[row].leg.is_ferry() {
        name_with_sailing(text, cell(planner.ride, row, :pace))
      } else {
        ui.text(text, align: columns[at].align)
      }
    },
  )
}

// The sailing is never split, and keeps to the right so that it isn't read as a part of the name.
fn name_with_sailing(name: Str, sailing: Str) {
  ui.with_size(height: :fit, (width, _) => {
    if unicode.display_width("{name} {sailing}") <= width {
      ui.row(() => {
        ui.text(name, width: :fill)
        ui.label(sailing)
      })
    } else {
      ui.text(name)
      ui.label(sailing, align: :right)
    }
  })
}

fn cell(ride: Ride, row: Size, column: Column) -> Text {
  turn = ride.turns[row]
  match (column, turn.leg.step) {
    (:key, _) => if turn_keys.get(row) is some(key) { "{key}" } else { "" }
    (:junction, :link(link)) => "{ride.trip.junction(link.to).label()}{remark(ride, link.to)}"
    (:junction, :errand(_)) => "Errand here"
    (:heading, :link(link)) => {
      point = Compass.nearest(link.bearing)
      "{point.arrow} {point.letters}"
    }
    (:distance, :link(link)) => kilometres(link.metres)
    (:heading | :distance, :errand(_)) => ""
    (:pace, :link(link)) if link.ferry is none => "{ride.trip.speed_on(link)} km/h"
    (:pace, :link(_)) => "ferry {clock.text(turn.leg.departs)}"
    (:pace, :errand(_)) => "from {clock.text(turn.leg.departs)}"
    (:arrives, _) => clock.text(turn.leg.arrives)
    (:home_by, _) => clock.text(turn.home_by)
    (:spare, _) => clock.span_text(spare.after_turn(ride, turn))
  }
}

fn remark(ride: Ride, next: JunctionId) -> Str {
  claim (result == " (home)") == (next == ride.trip.home)
  claim if result == " (again)" {
    next == ride.trip.start or any leg in ride.legs { leg.to().junction == next }
  }

  if next == ride.trip.home { return Mark.home.text }
  if ride.legs.any(leg => leg.from.junction == next) { Mark.again.text } else { "" }
}
