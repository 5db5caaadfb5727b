import ./network_file
import ./wind { Wind }
import ./rides { ridden_home, started }
import ./samples {
  both_ends_trip, long_names_trip, river_trip, sunday_night_trip, trip_across, trip_to,
  twelves_trip, two_ferries_trip,
}
import ./sketches { Sketch }

test "the strip has every junction, link and ferry" {
  expect text(ridden_home(river_trip(60))) == """
    ┌────────────────────────────┐
    │ Monday 17:00               │
    │ 18 km/h, wind SW0          │
    ├────────────────────────────┤
    │ 01 Office                  │
    │  |   1.500 km  S           │
    │ 12 North Bank              │
    │  ~   0.201 km  ferry 17:10 │
    │    last chance 17:40       │
    │ 12 South Bank              │
    │  |   1.500 km  S           │
    │ 09 Home                    │
    ├────────────────────────────┤
    │  =   3.201 km              │
    │ home at 17:19              │
    │ 35 min to spare            │
    └────────────────────────────┘

    """
}

test "a number is named only if it stands for two junctions of the ride" {
  expect numbers(ridden_home(river_trip(60))).join("") == "01 - 12 North Bank ~ 12 South Bank - 09"
  expect numbers(ridden_home(river_trip(60), 1)).join("") == "01 - 30 - 09"
}

test "the start is named if a later junction has its number" {
  trip = twelves_trip()
  expect numbers(ridden_home(Trip { ..trip, start: trip.network.find("Mill")[0] })).join("")
    == "12 Mill - 12 Home"
}

test "the frame widens to fit the longest name" {
  strip = text(ridden_home(long_names_trip(), 1))
  expect strip.contains("│  ! not 12 Veerstoep Beusichem aan de Lek, west │")
  expect strip.contains("│ 12 Veerstoep Beusichem aan de Lek, oost        │")
  expect strip.lines().all(line => unicode.display_width(line) == 50)
}

// She's at the bank at 17:06:26, and home at 17:20:26.
test "the strip rounds her arrival up, and her time to spare down" {
  (limit, spare) = each((60, 33), (22, 1))
  strip = text(ridden_home(Trip { ..river_trip(limit), wind: Wind { from: :south, force: 3 } }))
  expect strip.contains("home at 17:21") and strip.contains("│ {spare} min to spare")
}

test "a ride through Sunday midnight has Monday's times" {
  night = network_file.parse("junction a 1 52 5\njunction b 2 52.01 5\nferry a b 200 5 mon 00:10")
  strip = text(ridden_home(Trip { ..trip_across(night, 30), leaves: clock.week - 600 }))
  expect strip.contains("Sunday 23:50") and strip.contains("ferry 00:10")
  expect strip.contains("home at 00:15") and strip.contains("│ 5 min to spare")
}

// Returns what the strip says of its ferries and errands, and at its foot, without the distances.
fn times_on(ride: Ride) -> Text {
  times = directions(ride).filter_map(line => {
    if line.starts_with(" ~ ") { return line.cut_text("km  ").1 }
    line.strip_prefix(" * ") else line.strip_prefix("   ")
  })

  "{times.join(", ")}, {summary(ride)[1..].join(", ")}"
}

test "there's no time to spare before the day's last ferry, even with time for the bridge" {
  expect times_on(ridden_home(trip_to("Wetering", each(75, 100), leave: "18:53")))
    == "ferry 19:10, last chance 19:10, home at 19:26, 0 min to spare"
}

test "a later sailing is the last chance only if it gets her home within the limit" {
  expect times_on(ridden_home(trip_to("Wetering", 75)))
    == "ferry 17:30, last chance 17:50, home at 17:46, 29 min to spare"
  expect times_on(ridden_home(trip_to("Wetering", 50)))
    == "ferry 17:30, last chance 17:30, home at 17:46, 4 min to spare"
}

test "a ferry's last chance leaves time for the next ferry's" {
  ferries = "ferry 17:10, last chance 17:30, ferry 17:30, last chance 17:50"
  expect times_on(ridden_home(two_ferries_trip())) == "{ferries}, home at 17:35, 20 min to spare"
}

test "a last chance may be in the next week" {
  expect times_on(ridden_home(sunday_night_trip()))
    == "ferry 23:55, last chance 00:20, home at 00:00, 30 min to spare"
}

test "an errand is directly under its junction, and adds no number and no distance" {
  ride = ridden_home(trip_to("Wetering", 75, [("Station", 10, "")]))
  expect directions(ride)[2..5] == ["23 Station", " * errand 17:08-17:18", "   last chance 17:30"]
  expect numbers(ride).join("") == "01 - 23 - 44 Veerstoep ~ 44 Veerhuis - 85"
  expect text(ride).contains("=   8.730 km")
  expect times_on(ride).ends_with("ferry 17:30, last chance 17:50, home at 17:46, 22 min to spare")
}

test "an errand's last chance keeps to its hours" {
  expect times_on(ridden_home(trip_to("Thuis", 120, [("Kersengaard", 10, "09:00-17:30")])))
    == "errand 17:16-17:26, last chance 17:20, home at 18:10, 4 min to spare"
}

// By the 17:50, she would reach Wetering after it has closed.
test "a ferry's last chance allows for a later errand" {
  ferry = "ferry 17:30, last chance 17:30"
  expect times_on(ridden_home(trip_to("Wetering", 120, [("Wetering", 5, "09:00-18:00")])))
    == "{ferry}, errand 17:46-17:51, last chance 17:55, home at 17:51, 9 min to spare"
}

test "errands may be at both ends of the ride, and in the next week" {
  ride = ridden_home(both_ends_trip(), 1)
  expect directions(ride) == [
    "01 Kantoorpark",
    " * errand 00:10-00:15",
    "   last chance 00:25",
    " |   2.500 km  E",
    "23 Station",
    " * errand 00:23-00:28",
    "   last chance 00:45",
  ]
  expect summary(ride) == [" =   2.500 km", "home at 00:28", "22 min to spare"]
}

test "a fork with the same number on two signs gets a warning" {
  fork = network_file.parse("""
    junction a 1 52 5
    junction Mill 7 52 5.01
    junction Lock 7 52 4.99
    path a Mill 900
    path a Mill 950
    path a Lock 900
    path a Lock 950
    """)
  ride = ridden_home(trip_across(fork, 60))
  expect numbers(ride).join("") == "01 - 07 Lock"
  expect directions(ride) == ["01 a", " ! not 07 Mill", " |   0.900 km  W", "07 Lock"]
}

test "the printed legs and the printed total are the chosen links" (
  sketch: Sketch,
  choices: List<u8>,
) {
  trip = sketch.trip()
  var ride = started(Trip { ..trip, home: trip.start })
  var chosen = List<Int>()
  for choice in choices {
    if ride.turns.is_empty() { break }
    chosen.push(ride.turns[choice % ride.turns.size].leg.metres())
    ride.take_turn(choice % ride.turns.size)
  }

  printed = text(ride)
    .words()
    .filter(word => word.has('.'))
    .filter_map(word => word.replace(".", "").to_int())
  expect printed == chosen + [chosen.sum()]
}
