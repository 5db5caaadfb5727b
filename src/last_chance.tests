import ./clock { minute }
import ./models { soonest_after }
import ./rides { ridden_home, wander }
import ./samples { river_trip }
import ./sketches { ErrandSketch, Sketch }
import ./trip { Trip }

// A plain model, which follows the ride's steps from this one on, each as soon as it can.
fn is_home_in_time(ride: Ride, first: Size, ready: Int) -> Bool {
  var now = ready
  for leg in ride.legs[first..] { now = soonest_after(ride.trip, leg.step, now) }
  now <= ride.trip.leaves + ride.trip.limit * 60
}

test "a sailing that gets her home on the limit is a chance, and one a minute after it isn't" {
  (limit, last_chance, spare) = each((19, "17:10", 0), (48, "17:10", 5), (49, "17:40", 30))
  ride = ridden_home(river_trip(limit))
  expect clock.text(last_departures(ride)[1]) == last_chance
  expect spare_on_strip(ride) == spare * minute
}

test "a ferry that she takes twice has a last chance for each crossing, even past home" {
  trip = river_trip(60)
  var ride = ridden_home(Trip { ..trip, home: trip.network.find("South Bank")[0] })
  ride.head_home(ride.turns.find_where(turn => turn.leg.is_ferry()) else panic("none"))
  expect last_departures(ride).map(time => clock.text(time)) == ["17:05", "17:10", "17:15", "17:40"]
  expect spare_on_strip(ride) == minute
}

test "a plain model gets home from each last chance, and after any one stop, but no later" (
  sketch: Sketch,
  errands: List<ErrandSketch>,
  choices: List<u8>,
) {
  var ride = Ride.start(sketch.each_trip(errands)) else return
  wander(edit ride, choices)
  if not ride.is_at_goal() { ride.head_home(0) }
  for at, time in last_departures(ride) {
    expect is_home_in_time(ride, at, time) and not is_home_in_time(ride, at, time + 1)
    if ride.legs[at].step is :link(link) and link.ferry is some(ferry) {
      expect ferry.timetable.departures.has(time)
    }
  }

  arrivals = [ride.trip.first_stop().time] + ride.legs.map(leg => leg.arrives)
  spare = spare_on_strip(ride)
  stops = List.filled_by(arrivals.size, at => at)
  expect stops.all(at => is_home_in_time(ride, at, arrivals[at] + spare))
  expect not stops.all(at => is_home_in_time(ride, at, arrivals[at] + spare + 1))
}
