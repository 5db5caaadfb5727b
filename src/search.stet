// Finds the quickest way home, by Dijkstra's algorithm on arrival times. That works with ferries
// too, because reaching the bank sooner never gets a rider across later, and likewise with
// errands. It searches places and not just junctions, so it tries every order of the errands.
import ./clock { Time }
import ./trip { Leg, Place, Stop, Trip, stop_after, time_passes }

// Returns none if there's no way to be home by the deadline.
pub fn quickest_way_home(trip: Trip, from: Stop) -> List<Leg>? {
  claim if result is some(way) {
    trip.is_way_home(from, way) and trip.never_lingers(from, way)
  }

  claim every other: List<Leg> {
    if trip.is_way_home(from, other) {
      result is some(way)
        and stop_after(from, way, way.size).time <= stop_after(from, other, other.size).time
    }
  }

  if from.time > trip.deadline() { return none }

  arrivals = explore(trip, from)
  prove every other: List<Leg> {
    if trip.is_way_home(from, other) {
      arrivals.time_at(trip.goal()) <= stop_after(from, other, other.size).time
    }
  } by {
    nothing_is_quicker(trip, arrivals, other, other.size)
  }

  if arrivals.time_at(trip.goal()) > trip.deadline() { return none }
  arrivals.way_home(trip)
}

// The quickest way that's been found into each place.
type Arrivals { origin: Stop, last_legs: Map<Place, Leg>, too_late: Time }

fn Arrivals.time_at(self, place: Place) -> Time {
  if place == @origin.place { return @origin.time }
  @last_legs.get(place)?.arrives else @too_late
}

// Each place's leg can be ridden, from a place that's reached in time for it.
spec fn Arrivals.are_possible(self, trip: Trip) -> Bool {
  @too_late == trip.deadline() + 1 and @origin.time < @too_late and every place, leg in @last_legs {
    trip.is_possible(leg)
      and leg.to() == place
      and @time_at(leg.from) <= leg.departs
      and @origin.time < leg.arrives < @too_late
  }
}

// No leg would improve on the arrivals, unless it's from a stop that's still waiting its turn.
spec fn Arrivals.are_best(self, trip: Trip, waiting: [Stop]) -> Bool {
  every leg: Leg {
    ready = Stop { place: leg.from, time: @time_at(leg.from) }
    if trip.is_possible(leg) and leg.follows(ready) and not waiting.has(ready) {
      not @is_improved_by(leg, trip.goal())
    }
  }
}

// A leg that ends after she could be home is of no use.
fn Arrivals.is_improved_by(self, leg: Leg, goal: Place) -> Bool {
  leg.arrives < @time_at(leg.to()) and leg.arrives < @time_at(goal)
}

fn is_sooner(a: Stop, b: Stop) -> Bool { a.time < b.time }

fn explore(trip: Trip, origin: Stop) -> Arrivals {
  require origin.time <= trip.deadline()
  claim result.origin == origin and result.are_possible(trip) and result.are_best(trip, [])

  var arrivals = Arrivals { origin, last_legs: Map(), too_late: trip.deadline() + 1 }
  var waiting = Heap<Stop>()
  waiting.push(origin, is_sooner)
  loop {
    invariant arrivals.origin == origin and arrivals.are_possible(trip)
    invariant arrivals.are_best(trip, waiting.items())

    stop = waiting.pop(is_sooner) else return arrivals
    if stop.time != arrivals.time_at(stop.place) { continue }

    steps = trip.steps_from(stop.place)
    for at, step in steps {
      invariant arrivals.origin == origin and arrivals.are_possible(trip)
      invariant arrivals.are_best(trip, waiting.items() + [stop])
      invariant stop.time == arrivals.time_at(stop.place)
      invariant every other: Leg {
        if trip.is_possible(other) and other.follows(stop) and steps[..at].has(other.step) {
          not arrivals.is_improved_by(other, trip.goal())
        }
      }

      leg = trip.leg(stop, step)
      if arrivals.is_improved_by(leg, trip.goal()) {
        waiting.push(leg.end(), is_sooner)
        arrivals.last_legs[leg.to()] = leg
      }
    }
  }
}

fn Arrivals.way_home(self, trip: Trip) -> List<Leg> {
  proved require @are_possible(trip) and @time_at(trip.goal()) < @too_late
  proved require @are_best(trip, [])
  claim trip.is_way_home(@origin, result) and trip.never_lingers(@origin, result)
  claim stop_after(@origin, result, result.size).time == @time_at(trip.goal())

  var legs = List<Leg>(), place = trip.goal()
  while place != @origin.place {
    invariant trip.is_way_home(Stop { place, time: @time_at(place) }, legs.reversed())
    invariant trip.never_lingers(Stop { place, time: @time_at(place) }, legs.reversed())
    invariant @time_at(place) <= @time_at(trip.goal())
    invariant if legs.size > 0 { legs[0].arrives == @time_at(trip.goal()) }

    leg = @last_legs.get(place) else panic("each leg starts at a place that was reached")
    proof is_prompt_when_best(trip, self, leg)
    place = leg.from
    legs.push(leg)
  }

  legs.reversed()
}

proof fn nothing_is_quicker(trip: Trip, arrivals: Arrivals, legs: [Leg], count: Int) {
  require arrivals.are_best(trip, []), trip.can_ride(arrivals.origin, legs), 0 <= count <= legs.size

  spec end = stop_after(arrivals.origin, legs, count)
  claim arrivals.time_at(end.place) <= end.time or arrivals.time_at(trip.goal()) <= end.time

  if count > 0 { nothing_is_quicker(trip, arrivals, legs, count - 1) }
}

// A sooner leg by the same step would have improved on the arrivals.
proof fn is_prompt_when_best(trip: Trip, arrivals: Arrivals, leg: Leg) {
  require arrivals.are_best(trip, []), trip.is_possible(leg)
  require leg.arrives == arrivals.time_at(leg.to()), leg.arrives <= arrivals.time_at(trip.goal())

  spec ready = Stop { place: leg.from, time: arrivals.time_at(leg.from) }
  claim trip.is_prompt(ready, leg)

  prove every other: Leg {
    if other.follows(ready) and trip.can_take(leg.step, other.departs, other.arrives) {
      trip.is_possible(Leg { ..other, step: leg.step })
        and not arrivals.is_improved_by(Leg { ..other, step: leg.step }, trip.goal())
    }
  }
}
