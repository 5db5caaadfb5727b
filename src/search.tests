import ./clock
import ./network_file
import ./models { soonest_home }
import ./samples { river_trip, trip_across }
import ./sketches { ErrandSketch, Sketch }

fn way(trip: Trip) -> Text? {
  legs = try quickest_way_home(trip, trip.first_stop())
  legs.map(leg => "{trip.junction(leg.to().junction).name} {clock.text(leg.arrives)}").join(", ")
}

test "the ferry is quicker if she catches it, and the bridge if she just misses it" {
  trip = river_trip(60)
  expect way(Trip { ..trip, leaves: trip.leaves + 300 })
    == "North Bank 17:10, South Bank 17:14, Home 17:19"
  expect way(Trip { ..trip, leaves: trip.leaves + 301 }) == "Bridge 17:21, Home 17:41"
}

test "she may get home on the limit, but not after it" {
  expect way(river_trip(19)) is not none and way(river_trip(18)) is none
}

test "from home, the way has no legs" {
  trip = river_trip(1)
  expect way(Trip { ..trip, start: trip.home }) == ""
}

test "a ride late on Sunday catches Monday's ferry" {
  text = "junction a 1 52 5\njunction b 2 52.01 5\nferry a b 200 5 mon 00:10"
  trip = Trip { ..trip_across(network_file.parse(text), 30), leaves: clock.week - 600 }
  expect way(trip) == "b 00:15"
}

test "it agrees with a plain model" (sketch: Sketch, errands: List<ErrandSketch>) {
  trip = sketch.trip_with(each([], errands))
  found = quickest_way_home(trip, trip.first_stop()).map(legs => Int(legs[legs.size - 1].arrives))
  expect found == soonest_home(trip, trip.first_stop().place, trip.leaves)
}
