import ./clock
import ./errand { ErrandSet }
import ./network_file
import ./models { soonest_home }
import ./samples { river_trip, trip_across }
import ./sketches { ErrandSketch, Sketch }

fn latest_at(trip: Trip, name: Str) -> Text? {
  Latest.of(trip)
    .at(Place { ..trip.goal(), junction: trip.network.find(name)[0] })
    .map(time => clock.text(time))
}

test "the latest way from the bank is a ferry, until there's time to go round by the bridge" {
  (limit, latest) = each((19, "17:10"), (48, "17:10"), (49, "17:40"), (80, "17:40"), (81, "17:41"))
  expect latest_at(river_trip(limit), "North Bank") == latest
}

test "a junction that's too far from home has no time" {
  expect latest_at(river_trip(29), "Dead End") is none
  expect latest_at(river_trip(30), "Dead End") == "17:00"
}

test "a one-way path only leads home in its own direction" {
  text = "junction a 1 52 5\njunction b 2 52 6\njunction c 3 53 5\noneway a c 300\noneway c b 300"
  trip = trip_across(network_file.parse(text), 60)
  expect latest_at(trip, "a") == "17:59" and latest_at(trip, "b") is none
}

test "a plain model gets home from each junction at its time, and not a second later" (
  sketch: Sketch,
  errands: List<ErrandSketch>,
) {
  trip = sketch.trip_with(each([], errands))
  latest = Latest.of(trip)
  for junction: JunctionId, _ in trip.network.junctions {
    for bits in 0..1 << trip.errands.size {
      place = Place { junction, left: ErrandSet { bits } }
      if latest.at(place) is some(time) {
        expect soonest_home(trip, place, time) is not none
        expect soonest_home(trip, place, time + 1) is none
      } else {
        expect soonest_home(trip, place, trip.leaves) is none
      }
    }
  }
}
