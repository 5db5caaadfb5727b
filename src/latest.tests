import ./clock
import ./network_file
import ./samples { Sketch, river_trip, soonest_home, trip_across }

fn latest_at(trip: Trip, name: Str) -> Text? {
  Latest.of(trip).at(trip.network.find(name)[0]).map(time => clock.text(time))
}

test "the latest way from the bank is a ferry, until there's time to go round by the bridge" {
  (limit, latest) = each((19, "17:10"), (48, "17:10"), (49, "17:40"), (80, "17:40"), (81, "17:41"))
  expect latest_at(river_trip(limit), "North Bank") == latest
}

test "a junction that's too far from home has no time" {
  expect latest_at(river_trip(29), "Dead End") is none
  expect latest_at(river_trip(30), "Dead End") == "17:00"
}

test "a one-way path only leads home in its own direction" {
  text = "junction a 1 52 5\njunction b 2 52 5\njunction c 3 52 5\noneway a c 300\noneway c b 300"
  trip = trip_across(network_file.parse(text), 60)
  expect latest_at(trip, "a") == "17:59" and latest_at(trip, "b") is none
}

test "a plain model gets home from each junction at its time, and not a second later" (
  sketch: Sketch,
) {
  trip = sketch.trip()
  latest = Latest.of(trip)
  for id: JunctionId, _ in trip.network.junctions {
    if latest.at(id) is some(time) {
      expect soonest_home(trip, id, time) is not none and soonest_home(trip, id, time + 1) is none
    } else {
      expect soonest_home(trip, id, trip.leaves) is none
    }
  }
}
