// Reads a network from its text. README.md describes the format.
import ./network {
  Ferry, Junction, JunctionId, Mark, Metres, Minutes, Network, Position, appearance,
}
import ./timetable { Timetable }

pub data Mistake { line: Int, message: Text }

type BadLine { message: Text }

// What any link's line begins with.
type Span { from: JunctionId, to: JunctionId, metres: Metres }

// Ferry lines that agree in all of this are one ferry.
type FerryKey { span: Span, crossing: Minutes }

// A ferry goes by its entry in the reader's timetables, which saves looking it up a second time.
type PendingLink = path(Span) | ferry(Size)

// Any later line may add to a ferry's timetable, so the network only gets its links at the end.
type Reader {
  network: Network = Network {},
  ids: Map<Text, JunctionId> = Map(),
  labels: Set<Text> = Set(),
  links: List<PendingLink> = [],  // in the file's order, with a ferry at its first line
  timetables: Map<FerryKey, List<Timetable>> = Map(),  // one for each of a ferry's lines
}
  claim every junction in @network.junctions { @labels.has(label_key(junction.label())) }
  claim has_distinct_labels(@network)

// Labels with the same key could read alike in the list of turns, once one of them is marked.
fn label_key(label: Str) -> Text {
  var key = appearance(label)
  for mark in Mark.all { key = key.replace(mark.text, "") }
  key
}

spec fn has_distinct_labels(network: Network) -> Bool {
  every later in 0..network.junctions.size {
    every earlier in 0..later {
      network.junctions[earlier].label() != network.junctions[later].label()
    }
  }
}

pub fn parse(text: Str) -> Network {
  claim if succeeds { has_distinct_labels(result) }

  var reader = Reader {}
  for index, line in text.trim_prefix("\u{feff}").lines() {
    (content, _) = line.cut('#')
    reader.read_line(content.words().list()) catch e {
      fail Mistake { line: index + 1, message: e.message }
    }
  }

  if reader.ids.is_empty() {
    fail Mistake { line: 1, message: "the network has no junctions" }
  }

  reader.finish()
}

fn Reader.read_line(edit self, words: [Str]) {
  match words {
    [] => {}
    ["junction", id, number, latitude, longitude, ..] => {
      position = Position {
        latitude: read_degrees(latitude, 90.0),
        longitude: read_degrees(longitude, 180.0),
      }

      name: Text = if words.size > 5 { words[5..].join(" ") } else { id }
      @add_junction(id, Junction { number: read_number(number), name, position })
    }
    ["path", from, to, metres] => {
      there = @read_path(from, to, metres)
      @links.push(:path(there))
      @links.push(:path(Span { ..there, from: there.to, to: there.from }))
    }
    ["oneway", from, to, metres] => @links.push(:path(@read_path(from, to, metres)))
    ["ferry", from, to, metres, minutes, ..] => {
      (crossing, sailings) = (read_crossing(minutes), read_timetable(words[5..]))
      @add_ferry_line(FerryKey { span: @read_span(from, to, metres), crossing }, sailings)
    }
    [keyword, ..] => fail BadLine { message: "expected {expected_form(keyword)}" }
  }
}

table expected_form(keyword: Str) -> Str {
  "junction" => "junction ID NUMBER LATITUDE LONGITUDE [NAME]"
  "path"     => "path ID ID METRES"
  "oneway"   => "oneway FROM TO METRES"
  "ferry"    => "ferry FROM TO METRES MINUTES TIMETABLE"
  else       => "a line that begins with junction, path, oneway or ferry"
}

fn Reader.add_junction(edit self, id: Str, take junction: Junction) {
  if @ids.has(id) { fail BadLine { message: "another junction has the id {id}" } }
  if junction.name.chars.any(char => char.is_unsafe_to_print()) {
    fail BadLine { message: "the name has a character that can't be printed" }
  }

  if not @labels.add(label_key(junction.label())) {
    fail BadLine { message: "two junctions are called {junction.label()}, so rename one" }
  }

  @ids[id] = @network.add_junction(junction)
}

fn Reader.add_ferry_line(edit self, key: FerryKey, take sailings: Timetable) {
  next_entry = @timetables.size
  edit lines = @timetables.get_or_insert(key, [])
  if lines.is_empty() { @links.push(:ferry(next_entry)) }
  lines.push(sailings)
}

fn Reader.finish(take self) -> Network {
  claim has_distinct_labels(result)

  var network = take @network
  for link in @links {
    match link {
      :path(span) => network.add_link(span.from, span.to, span.metres)
      :ferry(entry) => {
        key = @timetables.key_at(entry)
        whole = Timetable.joined(replace(edit @timetables.value_at(entry), []))
        ferry = Ferry { crossing: key.crossing, timetable: whole }
        network.add_link(key.span.from, key.span.to, key.span.metres, Frozen.of(ferry))
      }
    }
  }

  network
}

fn Reader.read_path(self, from: Str, to: Str, length: Str) -> Span {
  span = @read_span(from, to, length)
  if @network.junctions[span.from].position.is_same_as(@network.junctions[span.to].position) {
    fail BadLine {
      message: "{from} and {to} have the same position, so the path has no heading for the wind",
    }
  }

  span
}

fn Reader.read_span(self, from: Str, to: Str, length: Str) -> Span {
  if from == to {
    fail BadLine { message: "a link has to join two different junctions" }
  }

  metres = Metres.of(read_number(length))
    else fail BadLine { message: "a link can't be {length} metres long" }
  Span { from: @look_up(from), to: @look_up(to), metres }
}

fn Reader.look_up(self, id: Str) -> JunctionId {
  @ids.get(id) else fail BadLine { message: "no junction above this line has the id {id}" }
}

fn read_crossing(minutes: Str) -> Minutes {
  Minutes.of(read_number(minutes))
    else fail BadLine { message: "a crossing can't take {minutes} minutes" }
}

fn read_timetable(words: [Str]) -> Timetable {
  timetable.parse(words) catch problem {
    fail BadLine {
      message: match problem {
        :no_departures => "the ferry has no departures"
        :days_without_times(days) => "no times follow {days}"
        :out_of_order(word) =>
          "{word} is too early: times go in order, with a sailing after midnight under the next day"
        :unreadable(word) => "expected something like mon-fri, 07:30 or 07:00-19:00/20, not {word}"
      },
    }
  }
}

fn read_number(word: Str) -> Size {
  if word.parse_digits(10) is some(digits) and Size.of(digits) is some(number) { return number }
  fail BadLine { message: "expected a whole number, not {word}" }
}

fn read_degrees(word: Str, limit: F64) -> F64 {
  if word.to_float() is some(degrees) and degrees.abs() <= limit { return degrees }
  fail BadLine { message: "expected degrees from -{limit} to {limit}, not {word}" }
}
