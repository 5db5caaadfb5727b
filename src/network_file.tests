import ./clock
import ./network { Link }
import ./samples { Name, Spelling, odd_corners, trip_across }
import ./screens { press, riding }
import ./sketches { Sketch }
import ./wind { Compass, Wind }

const two_twelves = "junction mill 12 52.0 5.0 De Molen\njunction lock 12 52.0 5.1\n"

test "links join the junctions that they name, whatever their numbers" {
  loaded =
    parse("{two_twelves}junction top 7 52.1 5.0\n\npath top mill 900 # flat\r\noneway mill lock 50")
  exits = loaded.junctions.map(
    each => each.exits.map(link => (Int(link.to), Int(link.metres), Int(link.bearing)))
  )
  expect loaded.junctions.map(each => each.label()) == ["12 De Molen", "12 lock", "07 top"]
  expect exits == [[(2, 900, 0), (1, 50, 90)], [], [(0, 900, 180)]]
}

test "a file may begin with a byte order mark, and a # ends a name" {
  var app = riding(trip_across(parse(odd_corners("path a b 1200")), 4))
  expect press(edit app, "").contains("At 01 Steiger at 17:00")
  at_home = press(edit app, "a")
  expect at_home.contains("Home at 17:04") and at_home.contains("There's no time for another loop.")
}

test "a bearing allows for the meridians being closer together than the parallels" {
  loaded = parse("junction a 1 60.00 5.00\njunction b 2 60.01 5.02\npath a b 1600")
  expect loaded.junctions.map(each => each.exits[0].bearing) == [45, 225]
}

// Returns false if the links are refused.
fn loads_with_fair_winds(here: Str, there: Str, links: Str = "path a b 900") -> Bool {
  loaded = parse("junction a 1 {here}\njunction b 2 {there}\n{links}") catch _ { return false }
  for from in Compass.all {
    storm = Wind { from, force: 12 }
    gains = loaded.junctions.map(junction => storm.speed(40, junction.exits[0].bearing) - 40)
    expect gains[0] * gains[1] <= 0
  }

  true
}

type Offset = Int where -300 <= it <= 300

test "no path has a tailwind both ways, or a headwind both ways" (north: Offset, east: Offset) {
  there = "{52.0 + F64(north) / 1e6} {5.0 + F64(east) / 1e6}"
  expect loads_with_fair_winds("52 5", there) == (north != 0 or east != 0)
}

test "nor has a path between odd positions, however they're written" {
  latitudes = ["0", "-0.0", "51.95", "51.9500", "70", "90", "-90"]
  longitudes = ["0", "-0.0", "5e-324", "5.24", "180", "-180"]
  positions = latitudes.flat_map(north => longitudes.map(east => "{north} {east}"))
  links = each("path a b 900", "oneway a b 900\noneway b a 900")
  for here in positions {
    for there in positions { _ = loads_with_fair_winds(here, there, links) }
  }
}

test "a ferry's line is for one direction" {
  loaded = parse("{two_twelves}ferry mill lock 200 4 mon 00:01")
  ferry = loaded.junctions[0].exits[0].ferry else panic("it should be a ferry")
  expect ferry.crossing == 4 and ferry.timetable.departures == [60]
  expect loaded.junctions[1].exits.is_empty()
}

test "the longest link and the longest crossing are read as they are" {
  link = parse("{two_twelves}ferry mill lock 40000000 1440 12:00").junctions[0].exits[0]
  expect link.metres == 40_000_000 and link.ferry?.crossing == 1440
}

// There's little choice of anything, so that lines often agree in all or all but one of these.
table Ends | from: Int | to: Int {
  out      | 0         | 1
  back     | 1         | 0
  aside    | 0         | 2
  across   | 2         | 1
}

type OneOrTwo = Int where 1 <= it <= 2
data LinkKind { ends: Ends, metres: OneOrTwo, ferry_minutes: OneOrTwo? }

// A ferry's line sails at this hour, on one day or daily.
data LinkLine { kind: LinkKind, day: clock.Weekday?, hour: OneOrTwo }

fn LinkLine.text(self) -> Text {
  link = "j{@kind.ends.from} j{@kind.ends.to} {@kind.metres}"
  minutes = @kind.ferry_minutes else return "oneway {link}"
  "ferry {link} {minutes} {@day?.name else ""} {@hour}:00"
}

fn LinkLine.sailings(self) -> List<Int> {
  clock.Weekday.all
    .filter(day => @kind.ferry_minutes is not none and (@day is none or @day == day))
    .map(day => (Int(day) * 24 + @hour) * 3600)
}

// Where a link goes, its metres, and any ferry's minutes and sailings.
type LinkFacts = (Int, Int, Int?, List<Int>)

fn facts_of(link: Link) -> LinkFacts {
  ferry = link.ferry else return (Int(link.to), link.metres, none, [])
  (Int(link.to), link.metres, ferry.crossing, ferry.timetable.departures.map(time => Int(time)))
}

// Her turns, times and strip depend on the file only through these links.
test "a ferry is one link with all its sailings, however they're divided among lines" (
  lines: List<LinkLine>,
) {
  var expected: List<List<LinkFacts>> = [[], [], []]
  for at, line in lines {
    kind = line.kind
    if kind.ferry_minutes is not none and lines[..at].any(other => other.kind == kind) { continue }
    sailings = lines.filter(other => other.kind == kind).flat_map(other => other.sailings())
    expected[kind.ends.from].push(
      (kind.ends.to, kind.metres, kind.ferry_minutes, Set.of(sailings).keys().sorted())
    )
  }

  junctions = "junction j0 1 52 5\njunction j1 1 52 6\njunction j2 1 53 5\n"
  loaded = parse(junctions + lines.map(line => line.text()).join("\n"))
  expect loaded.junctions.map(junction => junction.exits.map(link => facts_of(link))) == expected
}

fn written(network: Network) -> Text {
  var text = ""
  for id, junction in network.junctions {
    place = "{junction.position.latitude} {junction.position.longitude}"
    text.add("junction j{id} {junction.number} {place} {junction.name}\n")
  }

  for id, junction in network.junctions {
    for link in junction.exits {
      ends = "j{id} j{Int(link.to)} {link.metres}"
      if link.ferry is some(ferry) {
        times = Set.of(ferry.timetable.departures)
          .map(time => "{clock.weekday_of(time).name} {clock.text(time)}")
        text.add("ferry {ends} {ferry.crossing} {times.join(" ")}\n")
      } else {
        text.add("oneway {ends}\n")
      }
    }
  }

  text
}

test "a network reads back as it's written" (sketch: Sketch) {
  text = written(sketch.trip().network)
  expect written(parse(text)) == text
}

test "a number finds every junction that has it, and a name or a label finds one" {
  loaded = parse(two_twelves)
  expect loaded.find("12").map(id => Int(id)) == [0, 1]
  expect loaded.find(each("de molen", "12 De Molen")).map(id => Int(id)) == [0]
  expect loaded.find(each("1", "Molen", "")).is_empty()
}

test "a bare number isn't taken for the label of a junction whose name is blank" {
  expect parse("{two_twelves}junction blank 12 52 5 \u{a0}").find(each("12", " 12")).size == 3
}

test "a name that begins with a number isn't taken for another junction's number and name" {
  loaded = parse("junction a 5 52 5 Mei\njunction b 7 52 5 5 Mei")
  expect ["5 Mei", "05 Mei", "7 5 Mei"].map(wanted => loaded.find(wanted).map(id => Int(id)))
    == [[0, 1], [0], [1]]
}

test "a mistake is reported with its line" {
  (line, message) = each(
    ("junction other 012 51 4 de  MOLEN", "two junctions are called 12 de MOLEN, so rename one"),
    ("junction mill 13 51 4", "another junction has the id mill"),
    ("junction x -1 51 4", "expected a whole number, not -1"),
    ("junction x 1 91 4", "expected degrees from -90 to 90, not 91"),
    ("junction x 1 51 NaN", "expected degrees from -180 to 180, not NaN"),
    ("junction x 1 51 4 \x1b[2J", "the name has a character that can't be printed"),
    ("path mill 12 100", "no junction above this line has the id 12"),
    ("path mill mill 100", "a link has to join two different junctions"),
    ("path mill lock 0", "a link can't be 0 metres long"),
    ("path mill lock 1.5", "expected a whole number, not 1.5"),
    ("path mill lock", "expected path ID ID METRES"),
    ("ferry mill lock 100 0 12:00", "a crossing can't take 0 minutes"),
    ("ferry mill lock 100 5", "the ferry has no departures"),
    ("bridge mill lock 100", "expected a line that begins with junction, path, oneway or ferry"),
  )

  expect mistake_in("{two_twelves}{line}") == Mistake { line: 3, message }
}

test "two labels that differ only in what can't be seen are refused" {
  name = each("De\u{a0}Molen", "De Molen\u{200b}", "De Mo\u{ad}len", "\u{2003}De \u{200b} Molen")
  expect mistake_in("{two_twelves}junction other 12 51 4 {name}")
      is some(Mistake { line: 3, message })
    and message.starts_with("two junctions are called")
}

test "junctions may share a name if their numbers differ" {
  expect mistake_in("{two_twelves}junction other 13 51 4 De Molen") is none
}

test "a network needs a junction" {
  expect mistake_in("# nothing")?.message == "the network has no junctions"
}

fn mistake_in(text: Str) -> Mistake? {
  _ = parse(text) catch mistake { return mistake }
  none
}

test "no line makes the reader panic" (rest: Text) {
  start = each("", "junction x ", "junction x 1 ", "path mill lock ", "ferry mill lock 1 1 ")
  if mistake_in("{two_twelves}{start}{rest}") is some(mistake) { expect mistake.line >= 3 }
}

test "a name finds both of two junctions whose names look the same" {
  expect parse("{two_twelves}junction other 13 52 5 De\u{a0}Molen").find("De Molen").size == 2
}

test "two labels that differ only in a letter that looks the same are refused" {
  (name, twin) =
    each(("IJssel", "\u{132}ssel"), ("Molen", "M\u{43e}len"), ("Molen", "Molen\u{2800}"))
  expect mistake_in("junction a 12 52 5 {name}\njunction b 12 52 5 {twin}")?.line == 2
}

test "two junctions with one number are refused just when a reader sees one name" {
  for first in Name.all {
    for second in Name.all {
      for one_way in Spelling.all {
        for another in Spelling.all {
          text = "junction a 12 52 5 {one_way.of(first)}\njunction b 12 52 5 {another.of(second)}"
          expect (mistake_in(text) is none) == (first != second)
        }
      }
    }
  }
}

test "each Cyrillic or Greek capital that looks Latin is taken for that letter" {
  (foreign, latin) =
    each(("АВСЕНІЈКМОРЅТХУ", "ABCEHIJKMOPSTXY"), ("ΑΒΕΗΙΚΜΝΟΡΤΧΥΖ", "ABEHIKMNOPTXYZ"))
  expect not foreign.bytes.any(byte => byte < 128) and appearance(foreign) == latin.lower_ascii()
}

test "an accent, or a letter that looks different, still tells two junctions apart" {
  (name, other) = each(("Cafe", "Café"), ("Мост", "Мосг"), ("Molen 1", "Molen 2"))
  expect mistake_in("junction a 12 52 5 {name}\njunction b 12 52 5 {other}") is none
}

test "a name can't be another junction's with the mark for home after it" {
  expect mistake_in("{two_twelves}junction other 12 51 4 De Molen (home)")?.line == 3
}

test "a name may say (home) if that makes it like no other" {
  loaded = parse("{two_twelves}junction other 12 51 4 Thuis (home)")
  expect loaded.find("Thuis (home)").map(id => loaded.junctions[id].label()) == ["12 Thuis (home)"]
}
