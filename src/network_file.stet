// Reads a network from its text. README.md describes the format.
import ./clock { TimeOfWeek }
import ./network {
  Ferry, Junction, JunctionId, Mark, Metres, Minutes, Network, Position, appearance,
}
import ./timetable

pub data Mistake { line: Int, message: Text }

type BadLine { message: Text }

// Ferry lines that agree in all of these are one ferry.
type FerryKey { from: JunctionId, to: JunctionId, metres: Metres, crossing: Minutes }

// A ferry's first line adds its link, at this place among the junction's exits. The departures of
// its other lines are added at the end, so that the timetable isn't sorted again for each line.
type FerryLines { exit: Size, more_departures: List<TimeOfWeek> = [] }

type Reader {
  network: Network = Network {},
  ids: Map<Text, JunctionId> = Map(),
  labels: Set<Text> = Set(),
  ferries: Map<FerryKey, FerryLines> = Map(),
}
  claim every junction in @network.junctions { @labels.has(label_key(junction.label())) }
  claim has_distinct_labels(@network)

// Labels with the same key could read alike in the list of turns, once one of them is marked.
fn label_key(label: Str) -> Text {
  var key = appearance(label)
  for mark in Mark.all { key = key.replace(mark.text, "") }
  key
}

spec fn has_distinct_labels(network: Network) -> Bool {
  every later in 0..network.junctions.size {
    every earlier in 0..later {
      network.junctions[earlier].label() != network.junctions[later].label()
    }
  }
}

pub fn parse(text: Str) -> Network {
  claim if succeeds { has_distinct_labels(result) }

  var reader = Reader {}
  for index, line in text.trim_prefix("\u{feff}").lines() {
    (content, _) = line.cut('#')
    reader.read_line(content.words().list()) catch e {
      fail Mistake { line: index + 1, message: e.message }
    }
  }

  if reader.ids.is_empty() {
    fail Mistake { line: 1, message: "the network has no junctions" }
  }

  reader.complete_timetables()
  reader.network
}

fn Reader.read_line(edit self, words: [Str]) {
  match words {
    [] => {}
    ["junction", id, number, latitude, longitude, ..] => {
      position = Position {
        latitude: read_degrees(latitude, 90.0),
        longitude: read_degrees(longitude, 180.0),
      }

      name: Text = if words.size > 5 { words[5..].join(" ") } else { id }
      @add_junction(id, Junction { number: read_number(number), name, position })
    }
    ["path", from, to, metres] => {
      @add_link(from, to, metres)
      @add_link(to, from, metres)
    }
    ["oneway", from, to, metres] => @add_link(from, to, metres)
    ["ferry", from, to, metres, minutes, ..] =>
      @add_link(from, to, metres, Frozen.of(read_ferry(minutes, words[5..])))
    [keyword, ..] => fail BadLine { message: "expected {expected_form(keyword)}" }
  }
}

table expected_form(keyword: Str) -> Str {
  "junction" => "junction ID NUMBER LATITUDE LONGITUDE [NAME]"
  "path"     => "path ID ID METRES"
  "oneway"   => "oneway FROM TO METRES"
  "ferry"    => "ferry FROM TO METRES MINUTES TIMETABLE"
  else       => "a line that begins with junction, path, oneway or ferry"
}

fn Reader.add_junction(edit self, id: Str, take junction: Junction) {
  if @ids.has(id) { fail BadLine { message: "another junction has the id {id}" } }
  if junction.name.chars.any(char => char.is_unsafe_to_print()) {
    fail BadLine { message: "the name has a character that can't be printed" }
  }

  if not @labels.add(label_key(junction.label())) {
    fail BadLine { message: "two junctions are called {junction.label()}, so rename one" }
  }

  @ids[id] = @network.add_junction(junction)
}

fn Reader.add_link(edit self, from: Str, to: Str, length: Str, take ferry: Frozen<Ferry>? = none) {
  if from == to {
    fail BadLine { message: "a link has to join two different junctions" }
  }

  metres = Metres.of(read_number(length))
    else fail BadLine { message: "a link can't be {length} metres long" }
  (start, end) = (@look_up(from), @look_up(to))
  if ferry is none
      and @network.junctions[start].position.is_same_as(@network.junctions[end].position) {
    fail BadLine {
      message: "{from} and {to} have the same position, so the path has no heading for the wind",
    }
  }

  if ferry is some(line) {
    key = FerryKey { from: start, to: end, metres, crossing: line.crossing }
    if edit @ferries.get(key) is some(lines) {
      return lines.more_departures.extend(line.timetable.departures)
    }

    @ferries[key] = FerryLines { exit: @network.junctions[start].exits.size }
  }

  @network.add_link(start, end, metres, ferry)
}

fn Reader.complete_timetables(edit self) {
  for key, lines in @ferries {
    if lines.more_departures.is_empty() { continue }
    edit link = @network.junctions[key.from].exits[lines.exit]
    first = link.ferry else panic("a ferry's first line added its link")
    whole = first.timetable.with_departures(lines.more_departures)
    link.ferry = Frozen.of(Ferry { crossing: key.crossing, timetable: whole })
  }
}

fn Reader.look_up(self, id: Str) -> JunctionId {
  @ids.get(id) else fail BadLine { message: "no junction above this line has the id {id}" }
}

fn read_ferry(minutes: Str, times: [Str]) -> Ferry {
  crossing = Minutes.of(read_number(minutes))
    else fail BadLine { message: "a crossing can't take {minutes} minutes" }
  departures = timetable.parse(times) catch problem {
    fail BadLine {
      message: match problem {
        :no_departures => "the ferry has no departures"
        :days_without_times(days) => "no times follow {days}"
        :out_of_order(word) =>
          "{word} is too early: times go in order, with a sailing after midnight under the next day"
        :unreadable(word) => "expected something like mon-fri, 07:30 or 07:00-19:00/20, not {word}"
      },
    }
  }

  Ferry { crossing, timetable: departures }
}

fn read_number(word: Str) -> Size {
  if word.parse_digits(10) is some(digits) and Size.of(digits) is some(number) { return number }
  fail BadLine { message: "expected a whole number, not {word}" }
}

fn read_degrees(word: Str, limit: F64) -> F64 {
  if word.to_float() is some(degrees) and degrees.abs() <= limit { return degrees }
  fail BadLine { message: "expected degrees from -{limit} to {limit}, not {word}" }
}
