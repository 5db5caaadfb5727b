// Trips that several modules' tests share.
import ./clock
import ./errand { Errand, ErrandMinutes, ErrandSet, Hours }
import ./network { Ferry, Junction, JunctionId, Link, Minutes, Network, Position }
import ./network_file
import ./timetable { Timetable }
import ./trip { Place, Step, Trip }
import ./wind { Wind }

// At 18 km/h, 300 metres take a minute. The ferry's two banks are both junction 12.
//
//     Office -5- North Bank ~ferry~ South Bank -5- Home
//        \--15-- Bridge --20------------------------/
//                   \--10-- Dead End
pub const river = """
  junction office 1 52.02 5.00 Office
  junction north 12 52.01 5.00 North Bank
  junction south 12 52.00 5.00 South Bank
  junction bridge 30 52.01 5.06 Bridge
  junction end 44 52.01 5.10 Dead End
  junction home 9 51.99 5.00 Home
  path office north 1500
  path office bridge 4500
  path bridge end 3000
  path bridge home 6000
  path south home 1500
  ferry north south 201 4 17:10 17:40
  ferry south north 201 4 17:15 17:45
  """

// A trip on a calm Monday at 17:00, from the network's first junction to its last.
pub fn trip_across(take network: Network, limit: Minutes) -> Trip {
  Trip {
    start: JunctionId.at(network.junctions, 0),
    home: JunctionId.at(network.junctions, network.junctions.size - 1),
    network: Frozen.of(network),
    leaves: 17 * clock.hour,
    limit,
    calm_speed: 18,
    wind: Wind {},
  }
}

pub fn river_trip(limit: Minutes) -> Trip { trip_across(network_file.parse(river), limit) }

pub const rivierenland: Str = embed "../networks/rivierenland.txt"

// From Kantoorpark to Wetering on a Monday. The day's last ferry is at 19:10, and the bridge is
// far.
pub fn wetering_trip(leave: Str, limit: Minutes) -> Trip {
  trip = trip_across(network_file.parse(rivierenland), limit)
  Trip {
    ..trip,
    home: trip.network.find("Wetering")[0],
    leaves: clock.parse(leave) else panic("that isn't a time"),
    wind: Wind { from: :south_west, force: 4 },
  }
}

// From Kantoorpark on a Monday at 17:00. Each errand is a name, its minutes and any opening hours.
pub fn errand_trip(home: Str, limit: Minutes, errands: [(Str, ErrandMinutes, Str)]) -> Trip {
  trip = wetering_trip("17:00", limit)
  Trip {
    ..trip,
    home: trip.network.find(home)[0],
    errands: errands.map(((name, minutes, hours)) => Errand {
      junction: trip.network.find(name)[0],
      minutes,
      hours: hours_of(hours),
    }),
  }
}

fn hours_of(text: Str) -> Hours? {
  (opens, closes) = text.cut('-')
  Hours { opens: try clock.parse(opens), closes: try clock.parse(try closes) }
}

// She leaves late on Sunday, with an errand at each end of the ride.
pub fn both_ends_trip() -> Trip {
  trip = errand_trip("Station", 60, [("Kantoorpark", 5, "00:10-00:30"), ("Station", 5, "")])
  Trip { ..trip, leaves: clock.week - 10 * clock.minute }
}

// Two junctions, with these links from line 3 on.
pub fn crossing(links: Str) -> Text {
  "junction a 1 52.00 5.00 Noord\njunction b 2 51.99 5.00 Zuid\n{links}"
}

// She has a calm hour to get from Noord to Zuid.
pub fn crossing_trip(links: Str, day: clock.Weekday = :mon, leave: Str = "17:00") -> Trip {
  Trip {
    ..trip_across(network_file.parse(crossing(links)), 60),
    leaves: clock.on(day, clock.parse(leave) else panic("that isn't a time")),
  }
}

// Dijk is at this position, and the link is on line 3.
pub fn dorp_and_dijk(position: Str, link: Str) -> Text {
  "junction a 1 51.95 5.24 Dorp\njunction b 2 {position} Dijk\n{link}"
}

const werk_to_thuis = """
  junction a 1 52.00 5.00 Werk
  junction b 2 52.01 5.00 Kade
  junction c 3 52.02 5.00 Eiland
  junction d 4 52.03 5.00 Haven
  junction e 5 52.04 5.00 Thuis
  path a b 3000
  """

// The first ferry runs for long after the second has stopped.
pub fn two_ferries_trip() -> Trip {
  links = "ferry b c 500 5 17:00-19:00/10\npath c d 3000\nferry d e 500 5 17:30 17:50"
  trip_across(network_file.parse("{werk_to_thuis}\n{links}"), 120)
}

// She leaves at 23:40 on Sunday, and the ferry's later sailings are in the next week.
pub fn sunday_night_trip() -> Trip {
  network = network_file.parse("{werk_to_thuis}\nferry b e 500 5 sun 23:55 mon 00:20 00:50")
  Trip { ..trip_across(network, 60), leaves: clock.week - 20 * clock.minute }
}

// Every junction but the office has the number 12, including home. The two ways differ only in
// where they lead, and going by the Mill is quicker.
//
//     Office -5- Mill --5- Home
//        \---5-- Lock -10--/
pub const twelves = """
  junction office 1 52.02 5.00 Office
  junction mill 12 52.01 5.00 Mill
  junction lock 12 52.00 5.00 Lock
  junction home 12 52.00 5.02 Home
  path office mill 1500
  path office lock 1500
  path mill home 1500
  path lock home 3000
  """

pub fn twelves_trip() -> Trip { trip_across(network_file.parse(twelves), 60) }

// The same, but the two junctions at the fork have long names that differ only at the end.
pub fn long_names_trip() -> Trip {
  text = twelves
    .replace("Mill", "Veerstoep Beusichem aan de Lek, west")
    .replace("Lock", "Veerstoep Beusichem aan de Lek, oost")
  trip_across(network_file.parse(text), 60)
}

// The way home is by three ferries, and the first two banks share a number.
pub fn island_trip() -> Trip {
  text = """
    junction office 1 52.00 5 Office
    junction quay 112 52.01 5 Veerstoep Beusichem aan de Lek, west
    junction isle 112 52.02 5 Veerstoep Wijk bij Duurstede
    junction holm 104 52.03 5 Veerstoep Amerongen
    junction home 12 52.04 5 Home
    path office quay 300
    ferry quay isle 200 5 17:10-23:10/20
    ferry isle holm 200 5 17:30-23:30/20
    ferry holm home 200 5 17:50-23:50/20
    """
  trip_across(network_file.parse(text), 180)
}

// Generated networks are small and share two numbers, so that routes and numbers often collide.
pub type Corner = Int where 0 <= it < 6
pub type FewMinutes = Int where 1 <= it <= 60
pub type ShortLength = Int where 1 <= it <= 4000

// A link that has departures, in minutes after 17:00, is a ferry.
pub data LinkSketch { from: Corner, to: Corner, metres: ShortLength, departures: List<FewMinutes>? }

// Every sketched crossing takes two minutes, so only its ends and its metres tell it from another.
fn LinkSketch.is_same_ferry(self, other: LinkSketch) -> Bool {
  (@from, @to, @metres) == (other.from, other.to, other.metres)
    and @departures?.first() is not none
    and other.departures?.first() is not none
}

// An errand may open some minutes after 16:50, and then leaves some minutes' choice of when to
// start.
pub type QuickErrand = Int where 1 <= it <= 8
pub data ErrandSketch { at: Corner, minutes: QuickErrand, hours: (FewMinutes, FewMinutes)? }

pub data Sketch { links: List<LinkSketch>, limit: FewMinutes, wind: Wind }

pub fn Sketch.trip(self) -> Trip {
  var network = Network {}
  ids = List.filled_by(6, corner => network.add_junction(Junction {
    number: corner % 2,
    name: "corner {corner}",
    position: Position { latitude: F64(corner / 3) / 100.0, longitude: F64(corner % 3) / 100.0 },
  }))

  for at, link in @links {
    if link.from == link.to or @links[..at].any(other => other.is_same_ferry(link)) { continue }
    var times = List<clock.TimeOfWeek>()
    for line in @links.filter(other => other.is_same_ferry(link)) {
      for minutes in line.departures else [] {
        times.push(17 * clock.hour + minutes * clock.minute)
      }
    }

    ferry = Timetable.of(times).map(timetable => Frozen.of(Ferry { crossing: 2, timetable }))
    network.add_link(ids[link.from], ids[link.to], link.metres, ferry)
  }

  Trip { ..trip_across(network, @limit), wind: @wind }
}

// Gives her the first three of these errands that are at different corners.
pub fn with_errands(trip: Trip, sketches: [ErrandSketch]) -> Trip {
  var errands = List<Errand>()
  for sketch in sketches {
    junction = JunctionId.at(trip.network.junctions, sketch.at)
    if errands.size == 3 or errands.any(other => other.junction == junction) { continue }
    hours = sketch.hours.map(((after, choice)) => {
      opens = 17 * clock.hour + (after - 10) * clock.minute
      Hours { opens, closes: opens + (sketch.minutes + choice - 1) * clock.minute }
    })

    errands.push(Errand { junction, minutes: sketch.minutes, hours })
  }

  Trip { ..trip, errands }
}

// A plain model of the search, which tries each errand that's left as the next one.
pub fn soonest_home(trip: Trip, from: Place, ready: Int) -> Int? {
  if from.left.bits == 0 { return soonest_at(trip, from.junction, trip.home, ready) }

  var times = List<Int>()
  for id, errand in trip.errands {
    if not from.left.has(id) { continue }
    there = soonest_at(trip, from.junction, errand.junction, ready) else continue
    next = Place { junction: errand.junction, left: ErrandSet { bits: from.left.bits - (1 << id) } }
    if soonest_home(trip, next, soonest_done(errand, there)) is some(time) { times.push(time) }
  }

  times.min()
}

// This lets the clock tick, and notes everywhere that she could be.
fn soonest_at(trip: Trip, from: JunctionId, to: JunctionId, ready: Int) -> Int? {
  var reached = List.filled(trip.network.junctions.size, Int.max_value())
  reached[Int(from)] = ready
  for now in ready..=trip.leaves + trip.limit * 60 {
    if reached[Int(to)] <= now { return now }
    for at, junction in trip.network.junctions {
      if reached[at] != now { continue }
      for link in junction.exits {
        reached[Int(link.to)] = min(reached[Int(link.to)], soonest_across(trip, link, now))
      }
    }
  }

  none
}

pub fn soonest_after(trip: Trip, step: Step, ready: Int) -> Int {
  match step {
    :link(link) => soonest_across(trip, link, ready)
    :errand(id) => soonest_done(trip.errands[id], ready)
  }
}

fn soonest_done(errand: Errand, ready: Int) -> Int {
  var start = ready
  while start % 60 != 0 { start += 1 }
  if errand.hours is some(hours) {
    while not hours.opens <= start % clock.day <= hours.closes - errand.minutes * 60 { start += 60 }
  }

  start + errand.minutes * 60
}

fn soonest_across(trip: Trip, link: Link, ready: Int) -> Int {
  if link.ferry is some(ferry) {
    waits = ferry.timetable.departures.map(time => (time - ready).floor_mod(clock.week))
    return ready + (waits.min() else panic("a ferry has departures")) + ferry.crossing * 60
  }

  var seconds = 0
  while seconds * trip.speed_on(link) * 1000 < link.metres * 3600 { seconds += 1 }
  ready + seconds
}

// What a junction is called, and the ways of writing it that a reader takes for the same.
pub table Name | words: Str {
  mill         | "de molen"
  lock         | "oude sluis"
  river        | "de ijssel"
}

pub type Spelling =
  | plain
  | capitals
  | two_spaces
  | no_break_space
  | soft_hyphen
  | zero_width_space
  | blank_braille
  | ligature
  | full_width
  | cyrillic
  | greek_capitals

pub fn Spelling.of(self, name: Name) -> Text {
  match self {
    :plain => name.words
    :capitals => name.words.upper_ascii()
    :two_spaces => name.words.replace(" ", "  ")
    :no_break_space => name.words.replace(" ", "\u{a0}")
    :soft_hyphen => name.words.replace("e", "e\u{ad}")
    :zero_width_space => "\u{200b}{name.words}"
    :blank_braille => name.words.replace(" ", "\u{2800}")
    :ligature => name.words.replace("ij", "\u{133}")
    :full_width => name.words.replace("d", "\u{ff44}")
    :cyrillic => name.words.replace("e", "\u{435}").replace("o", "\u{43e}").replace("s", "\u{455}")
    :greek_capitals => name.words.upper_ascii().replace("E", "\u{395}").replace("N", "\u{39d}")
  }
}
