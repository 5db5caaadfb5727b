// A ride in writing: as a string of numbers, and as a strip for the handlebars.
import unicode
import ./clock
import ./last_chance
import ./network { JunctionId }
import ./ride { Ride }
import ./trip { Leg, Trip }
import ./wind { Compass }

// Distances are printed to the metre, so that the legs add up to the total on paper too.
type Kilometres = Decimal(3)

pub fn kilometres(metres: Int) -> Text {
  claim Kilometres.read(result) == some(Kilometres.units(metres))

  Kilometres.units(metres).text()
}

spec fn is_lookalike(trip: Trip, leg: Leg, other: JunctionId) -> Bool {
  not leg.is_errand()
    and other != leg.to().junction
    and (any exit in trip.junction(leg.from.junction).exits { exit.to == other })
    and trip.junction(other).number == trip.junction(leg.to().junction).number
}

// Returns the other junctions whose signs, where this leg starts, show the number that it's going
// to.
pub fn lookalikes(trip: Trip, leg: Leg) -> List<JunctionId> {
  claim every other: JunctionId { result.has(other) == is_lookalike(trip, leg, other) }

  :link(link) = leg.step else return []
  number = trip.junction(link.to).number
  var others = List<JunctionId>()
  for exit in trip.junction(leg.from.junction).exits {
    if exit.to != link.to and trip.junction(exit.to).number == number {
      others.push_unique(exit.to)
    }
  }

  others
}

// Returns the ride as in `01 - 12 ~ 09`, where ~ is a ferry. A number gets its name if it could be
// taken for another junction, at that fork or elsewhere on the ride. Each junction is an item, with
// the dash before it, so that a caller can shorten the ride without cutting a number in two.
// An errand adds no number.
pub fn numbers(ride: Ride) -> List<Text> {
  trip = ride.trip
  var uses_of_number = Map<Size, Int>()
  for id in Set.of([trip.start] + ride.legs.map(leg => leg.to().junction)) {
    uses_of_number.increment(trip.junction(id).number)
  }

  start = trip.junction(trip.start)
  first = if uses_of_number[start.number] == 1 { start.sign() } else { start.label() }
  var stops: List<Text> = [first]
  for leg in ride.legs {
    :link(link) = leg.step else continue
    junction = trip.junction(link.to)
    is_clear = uses_of_number[junction.number] == 1 and lookalikes(trip, leg).is_empty()
    dash = if link.ferry is none { "-" } else { "~" }
    stops.push(" {dash} {if is_clear { junction.sign() } else { junction.label() }}")
  }

  stops
}

pub fn text(ride: Ride) -> Text {
  claim result.contains("│  = {kilometres(ride.legs.sum(leg => leg.metres())).pad_start(7)} km")
  claim every line in directions(ride) { has_row(result.bytes, line.bytes) }

  framed([heading(ride.trip), directions(ride), summary(ride)])
}

spec fn has_row(strip: [u8], line: [u8]) -> Bool { strip.contains("│ ".bytes + line) }

// The frame is there to cut along. It's as wide as the longest name, since a name that was cut
// short could be another junction's.
fn framed(sections: [List<Text>]) -> Text {
  claim every section in sections {
    every line in section { has_row(result.bytes, line.bytes) }
  }

  var width = 0
  for section in sections {
    for line in section { width = max(width, unicode.display_width(line)) }
  }

  rule = "─".repeat(width + 2)
  var strip = "┌{rule}┐\n"
  for at, section in sections {
    invariant every done in sections[..at] {
      every line in done { has_row(strip.bytes, line.bytes) }
    }

    if at > 0 { add_line(edit strip, "├{rule}┤") }
    for row, line in section {
      invariant every done in sections[..at] {
        every each in done { has_row(strip.bytes, each.bytes) }
      }

      invariant every each in section[..row] { has_row(strip.bytes, each.bytes) }

      padded = "│ {unicode.pad_end(line, width)} │"
      prove padded.bytes.starts_with("│ ".bytes + line.bytes)
      add_line(edit strip, padded)
      prove has_row(strip.bytes, line.bytes)
    }
  }

  add_line(edit strip, "└{rule}┘")
  strip
}

fn add_line(edit strip: Text, line: Str) {
  claim every part: List<u8> {
    if (old strip).bytes.contains(part) or line.bytes.starts_with(part) {
      strip.bytes.contains(part)
    }
  }

  spec start = strip.size
  strip.add("{line}\n")
  prove every part: List<u8> {
    if line.bytes.starts_with(part) { appears_at(strip.bytes, part, start) }
  }
}

fn heading(trip: Trip) -> List<Text> {
  [
    "{clock.weekday_of(trip.leaves).title} {clock.text(trip.leaves)}",
    "{trip.calm_speed} km/h, wind {trip.wind}",
  ]
}

fn directions(ride: Ride) -> List<Text> {
  claim every leg in ride.legs {
    if leg.step is :link(link) { result.has(ride.trip.junction(link.to).label()) }
  }

  claim every leg in ride.legs {
    if leg.is_errand() { result.has(leg_line(leg)) }
  }

  claim every leg in ride.legs {
    every other in lookalikes(ride.trip, leg) {
      result.has(" ! not {ride.trip.junction(other).label()}")
    }
  }

  trip = ride.trip
  var lines: List<Text> = [trip.junction(trip.start).label()]
  last_chances = last_chance.last_departures(ride)
  for at, leg in ride.legs {
    for other in lookalikes(trip, leg) { lines.push(" ! not {trip.junction(other).label()}") }
    lines.push(leg_line(leg))
    if leg.has_last_chance() { lines.push("   last chance {clock.text(last_chances[at])}") }
    if not leg.is_errand() { lines.push(trip.junction(leg.to().junction).label()) }
  }

  lines
}

// Directions are compass points, since on the handlebars an arrow would read as left or right.
fn leg_line(leg: Leg) -> Text {
  :link(link) = leg.step else return " * errand {clock.text(leg.departs)}-{clock.text(leg.arrives)}"
  distance = "{kilometres(link.metres).pad_start(7)} km"
  if link.ferry is none {
    " | {distance}  {Compass.nearest(link.bearing).letters}"
  } else {
    " ~ {distance}  ferry {clock.text(leg.departs)}"
  }
}

fn summary(ride: Ride) -> List<Text> {
  claim result.first() == some(total_line(ride.legs.sum(leg => leg.metres())))

  [
    total_line(ride.metres()),
    "home at {clock.text(ride.here().time)}",
    "{clock.span_text(last_chance.spare_on_strip(ride))} to spare",
  ]
}

fn total_line(metres: Int) -> Text { " = {kilometres(metres).pad_start(7)} km" }
