// What the list shows of each turn, in a wide window and in a narrow one.
import ./app { App }
import ./network_file
import ./rides { started }
import ./samples {
  Spoke, crossing_trip, dorp_and_dijk, fork_trip, long_names_trip, river_trip, trip_across, trip_to,
  twelves, twelves_trip,
}
import ./screens {
  Snapshot, Width, after, at_settings, down, press, ride_of, riding, single_spaced,
}
import ./trip { Trip }
import ./wind { Wind }

// Returns each turn's cells in these columns.
fn cells_of(app: App, columns: [Column]) -> List<Text> {
  ride = ride_of(app)
  List.filled_by(ride.turns.size, row => columns.map(column => cell(ride, row, column)).join(" "))
}

// Returns each turn's junction, time home and time to spare.
pub fn turns_of(app: App) -> List<Text> { cells_of(app, [:junction, :home_by, :spare]) }

// Returns each turn's junction and time to spare, with what the lines under the list say it's cut
// from.
pub fn spare_times(app: App) -> List<Text> {
  turns = cells_of(app, [:junction, :spare])
  List.filled_by(turns.size, row => {
    screen = after(down.repeat(row), app).text()
    (_, uncut) = screen.cut_text(" enter go").0.cut_text(". A ferry cuts the time to spare from ")
    note = if uncut is some(text) { ", from {text}" } else { "" }
    "{turns[row]}{note}"
  })
}

// Returns the list's rows for each turn, with single spaces between their words.
fn listed_turns(screen: Snapshot) -> List<Text> {
  (_, some(below)) = screen.drawn.cut_text("to spare\n") else panic("the list has a heading")
  var turns = List<Text>()
  for line in below.lines() {
    if line.starts_with("   ") {
      turns[turns.size - 1].add(line)
    } else if line.get(2) == ' ' {
      turns.push(line)
    } else {
      break
    }
  }

  turns.map(turn => single_spaced(turn))
}

test "each turn is listed with its speed and the time to spare" {
  screen = after("", riding(river_trip(60)))
  expect screen.contains("a 12 North Bank ↓ S 1.500 18 km/h 17:05 17:19 35 min")
  expect screen.contains("b 30 Bridge → E 4.500 18 km/h 17:15 17:35 25 min")
  expect screen.contains("1.701 km home, by the 17:10 ferry from 12 North Bank.")
  expect after("a", riding(river_trip(60))).selected_turn()
    == "a 12 South Bank ↓ S 0.201 ferry 17:10 17:14 17:19 41 min"
}

// By the ferry she's at the bank at 17:06:26, and home at 17:20:26.
test "in a wind, a turn has its own speed, and its times never flatter" {
  var app = riding(Trip { ..river_trip(60), wind: Wind { from: :south, force: 3 } })
  screen = press(edit app, "")
  expect screen.contains("a 12 North Bank ↓ S 1.500 14 km/h 17:07 17:21 33 min")
  expect screen.contains("b 30 Bridge → E 4.500 17 km/h 17:16 17:39 21 min")
}

test "there and back has the wind behind her one way, and against her the other" {
  (limit, turns) = each((5, ""), (10, "02 Dijk 17:08 2 min"))
  trip = trip_across(network_file.parse(dorp_and_dijk("51.958 5.24", "path a b 900")), limit)
  app = riding(Trip { ..trip, home: trip.start, wind: Wind { from: :south, force: 5 } })
  expect turns_of(app).join(", ") == turns
}

test "of two junctions with one number, only the one that she's been to is marked" {
  var app = riding(twelves_trip())
  screen = press(edit app, "ab")
  expect screen.contains("a 12 Mill (again) ↓") and screen.contains("b 12 Lock ↓")
}

test "no junction can be named so as to read like another's row in the list" (choices: List<u8>) {
  var ride = started(twelves_trip())
  for choice in choices {
    if ride.turns.is_empty() { break }
    for row in 0..ride.turns.size {
      (number, some(name)) = cell(ride, row, :junction).cut(' ') else panic("a row has a name")
      expect network_file.parse(
        "{twelves}\njunction twin {number} 52 5 {name}"
      ) fails network_file.Mistake { .. }
    }

    ride.take_turn(choice % ride.turns.size)
  }
}

test "the arrows reach every turn of a long list, even on a short screen" {
  rows = each(10, 12, 24)
  var app = riding(fork_trip(List.filled_by(14, at => Spoke { label: "12 Spoke{at}" })))
  for at in 1..14 {
    expect single_spaced(press(edit app, down, (80, rows)).highlighted).contains("12 Spoke{at} ↑")
  }
}

test "two long names at one fork are both listed in full" {
  screen = after("\r", at_settings(long_names_trip()))
  expect screen.contains(
    "a 12 Veerstoep Beusichem aan ↓ S 1.500 18 km/h 17:05 17:10 50 min de Lek, west"
  )
  expect screen.contains(
    "b 12 Veerstoep Beusichem aan ↓ S 1.500 18 km/h 17:05 17:15 45 min de Lek, oost"
  )
}

test "the list has all its columns in a window of 74, and not in one of 73" {
  app = riding(river_trip(60))
  expect after("", app, (74, 24)).contains("Next junction km by there home to spare")
  expect after("", app, (73, 24)).contains("Next junction to spare")
}

test "a narrow screen keeps the names and the time to spare" {
  expect after("", riding(river_trip(60)), (40, 24)).selected_turn() == "a 12 North Bank 35 min"
}

test "at any width, a turn shows every letter of its name" {
  // No other column has these letters.
  names: List<Text> = [
    "{"JJJJ ".repeat(9)}Q",
    "{"JJJJ ".repeat(9)}Z",
    "{"JJJJ ".repeat(4)}Q {"JJJJ ".repeat(5)}Z",
    "{"J".repeat(40)}Q",
    "{"渡".repeat(20)}Z",
  ]
  for columns in 30..=102 {
    var app = riding(fork_trip(names.map(name => Spoke { label: "12 {name}" })))
    for at, name in names {
      shown = press(edit app, if at == 0 { "" } else { down }, (columns, 24)).highlighted
      expect shown.char_list().filter(char => char is 'J' | 'Q' | 'Z' | '渡')
        == name.replace(" ", "").char_list()
    }
  }
}

test "a narrow list says which turn is the ferry, whichever is selected" {
  var app = at_settings(crossing_trip("path a b 6000\nferry a b 1200 5 17:10 17:40"))
  turns = listed_turns(press(edit app, each("\r", "\r{down}"), (each(30, 40, 60, 73), 24)))
  expect turns.size == 2 and turns[1] == "b 02 Zuid (home) 40 min"
  expect ["a 02 Zuid (home)", "ferry 17:10", "45 min"].all(part => turns[0].contains(part))
}

test "a narrow list shows a sailing only for the turn that's a ferry" {
  var app = at_settings(trip_to("Wetering", 90, from: "Veerstoep"))
  turns = listed_turns(press(edit app, "\r", (60, 24)))
  expect turns.size > 1 and turns.count(turn => turn.contains("ferry")) == 1
  expect turns[0].starts_with("a 44 Veerhuis ferry 17:10")
}

type Letters = Int where 1 <= it <= 24
data SpokeSketch { letters: Letters, is_ferry: Bool }
type SpokeSketches = List<SpokeSketch> where 1 <= it.size <= 3

// The junctions' names are all Js, which no other column has.
fn at_fork(spokes: [SpokeSketch]) -> App {
  at_settings(fork_trip(List.filled_by(spokes.size, at => Spoke {
    label: "2{at} {"J".repeat(spokes[at].letters)}",
    is_ferry: spokes[at].is_ferry,
  })))
}

test "at any width, each turn shows its whole name, and its sailing if it's a ferry" (
  spokes: SpokeSketches,
  columns: Width,
) {
  set_time_limit(120s)
  var app = at_fork(spokes)
  for selected in 0..spokes.size {
    screen = press(edit app, if selected == 0 { "\r" } else { down }, (columns, 30))
    turns = listed_turns(screen)
    expect turns.size == spokes.size
    for at, spoke in spokes {
      sailing = "ferry 17:1{at}"
      expect turns[at].count("J") == spoke.letters
      expect turns[at].count("ferry") == if spoke.is_ferry { 1 } else { 0 }
      expect not spoke.is_ferry or (turns[at].contains(sailing) and screen.drawn.contains(sailing))
    }
  }
}

test "sailings on rows of their own don't push turns out of a narrow list" {
  var app = at_fork(List.filled(7, SpokeSketch { letters: 10, is_ferry: true }))
  turns = listed_turns(press(edit app, "\r", (30, 30)))
  expect turns.size == 7 and turns.all(turn => turn.contains("ferry 17:1"))
}
