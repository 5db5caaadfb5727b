// Networks, trips and names that several modules' tests share.
import ./clock
import ./errand { Errand, ErrandMinutes, Hours }
import ./network { JunctionId, Minutes, Network }
import ./network_file
import ./trip { Trip }
import ./wind { Wind }

// At 18 km/h, 300 metres take a minute. The ferry's two banks are both junction 12.
//
//     Office -5- North Bank ~ferry~ South Bank -5- Home
//        \--15-- Bridge --20------------------------/
//                   \--10-- Dead End
pub const river = """
  junction office 1 52.02 5.00 Office
  junction north 12 52.01 5.00 North Bank
  junction south 12 52.00 5.00 South Bank
  junction bridge 30 52.01 5.06 Bridge
  junction end 44 52.01 5.10 Dead End
  junction home 9 51.99 5.00 Home
  path office north 1500
  path office bridge 4500
  path bridge end 3000
  path bridge home 6000
  path south home 1500
  ferry north south 201 4 17:10 17:40
  ferry south north 201 4 17:15 17:45
  """

// A trip on a calm Monday at 17:00, from the network's first junction to its last.
pub fn trip_across(take network: Network, limit: Minutes) -> Trip {
  Trip {
    start: JunctionId.at(network.junctions, 0),
    home: JunctionId.at(network.junctions, network.junctions.size - 1),
    network: Frozen.of(network),
    leaves: 17 * clock.hour,
    limit,
    calm_speed: 18,
    wind: Wind {},
  }
}

pub fn river_trip(limit: Minutes) -> Trip { trip_across(network_file.parse(river), limit) }

pub const rivierenland: Str = embed "../networks/rivierenland.txt"

// A trip through the sample network on a Monday, in a south-west wind of force 4. Each errand is a
// name, its minutes and any opening hours. On the way to Wetering, the day's last ferry is at
// 19:10, and the bridge is far.
pub fn trip_to(
  home: Str,
  limit: Minutes,
  errands: [(Str, ErrandMinutes, Str)] = [],
  from: Str = "Kantoorpark",
  leave: Str = "17:00",
) -> Trip {
  network = network_file.parse(rivierenland)
  Trip {
    start: network.find(from)[0],
    home: network.find(home)[0],
    errands: errands.map(((name, minutes, hours)) => Errand {
      junction: network.find(name)[0],
      minutes,
      hours: hours_of(hours),
    }),
    network: Frozen.of(network),
    leaves: clock.parse(leave) else panic("that isn't a time"),
    limit,
    calm_speed: 18,
    wind: Wind { from: :south_west, force: 4 },
  }
}

fn hours_of(text: Str) -> Hours? {
  (opens, closes) = text.cut('-')
  Hours { opens: try clock.parse(opens), closes: try clock.parse(try closes) }
}

// She leaves late on Sunday, with an errand at each end of the ride.
pub fn both_ends_trip() -> Trip {
  trip = trip_to("Station", 60, [("Kantoorpark", 5, "00:10-00:30"), ("Station", 5, "")])
  Trip { ..trip, leaves: clock.week - 10 * clock.minute }
}

// Two junctions, with these links from line 3 on.
pub fn crossing(links: Str) -> Text {
  "junction a 1 52.00 5.00 Noord\njunction b 2 51.99 5.00 Zuid\n{links}"
}

// She has a calm hour to get from Noord to Zuid.
pub fn crossing_trip(links: Str, day: clock.Weekday = :mon, leave: Str = "17:00") -> Trip {
  Trip {
    ..trip_across(network_file.parse(crossing(links)), 60),
    leaves: clock.on(day, clock.parse(leave) else panic("that isn't a time")),
  }
}

// It begins with a byte order mark, a name has a # in it, and the link is on line 3.
pub fn odd_corners(link: Str) -> Text {
  "\u{feff}junction a 1 52.00 5.00 Steiger #2\njunction b 2 51.99 5.00 Zuid\n{link}\n"
}

// Dijk is at this position, and the link is on line 3.
pub fn dorp_and_dijk(position: Str, link: Str) -> Text {
  "junction a 1 51.95 5.24 Dorp\njunction b 2 {position} Dijk\n{link}"
}

const werk_to_thuis = """
  junction a 1 52.00 5.00 Werk
  junction b 2 52.01 5.00 Kade
  junction c 3 52.02 5.00 Eiland
  junction d 4 52.03 5.00 Haven
  junction e 5 52.04 5.00 Thuis
  path a b 3000
  """

// The first ferry runs for long after the second has stopped.
pub fn two_ferries_trip() -> Trip {
  links = "ferry b c 500 5 17:00-19:00/10\npath c d 3000\nferry d e 500 5 17:30 17:50"
  trip_across(network_file.parse("{werk_to_thuis}\n{links}"), 120)
}

// She leaves at 23:40 on Sunday, and the ferry's later sailings are in the next week.
pub fn sunday_night_trip() -> Trip {
  network = network_file.parse("{werk_to_thuis}\nferry b e 500 5 sun 23:55 mon 00:20 00:50")
  Trip { ..trip_across(network, 60), leaves: clock.week - 20 * clock.minute }
}

// Every junction but the office has the number 12, including home. The two ways differ only in
// where they lead, and going by the Mill is quicker.
//
//     Office -5- Mill --5- Home
//        \---5-- Lock -10--/
pub const twelves = """
  junction office 1 52.02 5.00 Office
  junction mill 12 52.01 5.00 Mill
  junction lock 12 52.00 5.00 Lock
  junction home 12 52.00 5.02 Home
  path office mill 1500
  path office lock 1500
  path mill home 1500
  path lock home 3000
  """

pub fn twelves_trip() -> Trip { trip_across(network_file.parse(twelves), 60) }

// The same, but the two junctions at the fork have long names that differ only at the end.
pub fn long_names_trip() -> Trip {
  text = twelves
    .replace("Mill", "Veerstoep Beusichem aan de Lek, west")
    .replace("Lock", "Veerstoep Beusichem aan de Lek, oost")
  trip_across(network_file.parse(text), 60)
}

// A label is a junction's number and name.
pub data Spoke { label: Text, is_ferry: Bool = false }

// Each spoke leads from the start to home, and later than the one before it. A ferry to the first
// sails at 17:10, one to the second at 17:11, and so on.
pub fn fork_trip(spokes: [Spoke]) -> Trip {
  var junctions = "junction start 1 52 5\n", links = ""
  for at, spoke in spokes {
    (number, some(name)) = spoke.label.cut(' ') else panic("a label has a name")
    junctions.add("junction j{at} {number} 52.01 5 {name}\n")
    links.add(
      if spoke.is_ferry {
        "ferry start j{at} 200 1 17:{10 + at}\n"
      } else {
        "path start j{at} {300 * (11 + at)}\n"
      }
    )

    links.add("oneway j{at} home 300\n")
  }

  trip_across(network_file.parse("{junctions}junction home 2 52.02 5\n{links}"), 60)
}

// The way home is by three ferries, and the first two banks share a number.
pub fn island_trip() -> Trip {
  text = """
    junction office 1 52.00 5 Office
    junction quay 112 52.01 5 Veerstoep Beusichem aan de Lek, west
    junction isle 112 52.02 5 Veerstoep Wijk bij Duurstede
    junction holm 104 52.03 5 Veerstoep Amerongen
    junction home 12 52.04 5 Home
    path office quay 300
    ferry quay isle 200 5 17:10-23:10/20
    ferry isle holm 200 5 17:30-23:30/20
    ferry holm home 200 5 17:50-23:50/20
    """
  trip_across(network_file.parse(text), 180)
}

// What a junction is called, and the ways of writing it that a reader takes for the same.
pub table Name | words: Str {
  mill         | "de molen"
  lock         | "oude sluis"
  river        | "de ijssel"
}

pub type Spelling =
  | plain
  | capitals
  | two_spaces
  | no_break_space
  | soft_hyphen
  | zero_width_space
  | blank_braille
  | ligature
  | full_width
  | cyrillic
  | greek_capitals

pub fn Spelling.of(self, name: Name) -> Text {
  match self {
    :plain => name.words
    :capitals => name.words.upper_ascii()
    :two_spaces => name.words.replace(" ", "  ")
    :no_break_space => name.words.replace(" ", "\u{a0}")
    :soft_hyphen => name.words.replace("e", "e\u{ad}")
    :zero_width_space => "\u{200b}{name.words}"
    :blank_braille => name.words.replace(" ", "\u{2800}")
    :ligature => name.words.replace("ij", "\u{133}")
    :full_width => name.words.replace("d", "\u{ff44}")
    :cyrillic => name.words.replace("e", "\u{435}").replace("o", "\u{43e}").replace("s", "\u{455}")
    :greek_capitals => name.words.upper_ascii().replace("E", "\u{395}").replace("N", "\u{39d}")
  }
}
