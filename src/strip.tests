import ./network_file
import ./samples { Sketch, river_trip, trip_across }

fn ridden(take trip: Trip, choice: Size) -> Ride {
  var ride = Ride.start(trip) else panic("there should be a way home")
  ride.head_home(choice)
  ride
}

test "the strip has every junction, link and ferry" {
  expect text(ridden(river_trip(60), 0)) == """
    ┌────────────────────────────┐
    │ Monday 17:00               │
    │ 18 km/h, wind SW0          │
    ├────────────────────────────┤
    │ 01 Office                  │
    │  |   1.500 km  S           │
    │ 12 North Bank              │
    │  ~   0.201 km  ferry 17:10 │
    │ 12 South Bank              │
    │  |   1.500 km  S           │
    │ 09 Home                    │
    ├────────────────────────────┤
    │  =   3.201 km              │
    │ home at 17:19              │
    │ 41 min to spare            │
    └────────────────────────────┘

    """
}

test "a number is named only if it stands for two junctions of the ride" {
  expect numbers(ridden(river_trip(60), 0)) == "01 - 12 North Bank ~ 12 South Bank - 09"
  expect numbers(ridden(river_trip(60), 1)) == "01 - 30 - 09"
}

test "a fork with the same number on two signs gets a warning" {
  fork = network_file.parse("""
    junction a 1 52 5
    junction Mill 7 52 5.01
    junction Lock 7 52 4.99
    path a Mill 900
    path a Mill 950
    path a Lock 900
    path a Lock 950
    """)
  ride = ridden(trip_across(fork, 60), 0)
  expect numbers(ride) == "01 - 07 Lock"
  expect directions(ride) == ["01 a", " ! not 07 Mill", " |   0.900 km  W", "07 Lock"]
}

test "the printed legs and the printed total are the chosen links" (
  sketch: Sketch,
  choices: List<u8>,
) {
  trip = sketch.trip()
  var ride = Ride.start(Trip { ..trip, home: trip.start }) else panic("she's home already")
  var chosen = List<Int>()
  for choice in choices {
    if ride.turns.is_empty() { break }
    chosen.push(ride.turns[choice % ride.turns.size].leg.link.metres)
    ride.take_turn(choice % ride.turns.size)
  }

  printed = text(ride)
    .words()
    .filter(word => word.has('.'))
    .filter_map(word => word.replace(".", "").to_int())
  expect printed == chosen + [chosen.sum()]
}
