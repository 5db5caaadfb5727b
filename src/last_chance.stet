// How late she can be on a ride that's been chosen. Only its own steps count, since the strip is
// all that she has with her.
import ./clock { Time }
import ./ride { Ride }
import ./trip { Leg, Step, Stop, stop_after }

// This way takes the ride's steps, from the one at `first` to the end.
spec fn rides_the_rest(ride: Ride, first: Int, from: Stop, way: [Leg]) -> Bool {
  0 <= first
    and first + way.size == ride.legs.size
    and (every i in 0..way.size { way[i].step == ride.legs[first + i].step })
    and ride.trip.can_ride(from, way)
}

// If she's ready for that leg by this time, and then takes each step as soon as she can, she
// finishes within the limit.
spec fn is_in_time(ride: Ride, first: Int, time: Int) -> Bool {
  every from: Stop {
    every way: List<Leg> {
      if from.time <= time
          and rides_the_rest(ride, first, from, way)
          and ride.trip.never_lingers(from, way) {
        stop_after(from, way, way.size).time <= ride.trip.deadline()
      }
    }
  }
}

// If she isn't ready until after this time, she can't, whichever sailings she takes.
spec fn is_late_after(ride: Ride, first: Int, time: Int) -> Bool {
  every from: Stop {
    every way: List<Leg> {
      if from.time > time and rides_the_rest(ride, first, from, way) {
        stop_after(from, way, way.size).time > ride.trip.deadline()
      }
    }
  }
}

// A ferry really sails then, and an errand keeps to its hours.
spec fn can_start(ride: Ride, step: Step, time: Int) -> Bool {
  match step {
    :link(link) => if link.ferry is some(ferry) { ferry.timetable.sails_at(time) }
    :errand(id) => ride.trip.errands.get(id) is some(errand) and errand.can_start_at(time)
  }
}

spec fn is_last_departure(ride: Ride, at: Int, time: Int) -> Bool {
  0 <= at < ride.legs.size
    and time >= ride.legs[at].departs
    and can_start(ride, ride.legs[at].step, time)
    and is_in_time(ride, at, time)
    and is_late_after(ride, at, time)
}

// When she reaches the junction that follows the first `count` legs.
spec fn reached(ride: Ride, count: Int) -> Int {
  stop_after(ride.trip.first_stop(), ride.legs, count).time
}

// Returns the latest that she can set off on each leg, and still finish the ride by the deadline.
// For a ferry or an errand, that's its last chance.
pub fn last_departures(ride: Ride) -> List<Time> {
  claim result.size == ride.legs.size
  claim every at in 0..result.size { is_last_departure(ride, at, result[at]) }

  var due = ride.trip.deadline()
  var times: List<Time> = List.filled(ride.legs.size, due)
  for at, leg in reverse ride.legs {
    // She's due at this leg's end when she last can be, for the legs after it.
    invariant is_in_time(ride, at, due) and is_late_after(ride, at, due)
    invariant times.size == ride.legs.size and due >= reached(ride, at)
    invariant every done in at..times.size { is_last_departure(ride, done, times[done]) }

    prove ride.trip.is_possible(leg) and leg.departs >= reached(ride, at)
    last = ride.trip.last_leg(leg.from, leg.step, due) else panic("the ride's own leg is in time")
    proof in_time_before(ride, at, last, due)
    proof late_before(ride, at, last.departs, due)
    due = last.departs
    times[at] = due
  }

  times
}

// Returns for how many seconds she can stop at any one junction of the ride, before or after an
// errand.
pub fn spare_on_strip(ride: Ride) -> Int {
  claim result >= 0
  claim every at in 0..=ride.legs.size { is_in_time(ride, at, reached(ride, at) + result) }
  claim any at in 0..=ride.legs.size { is_late_after(ride, at, reached(ride, at) + result) }

  last_chances = last_departures(ride)
  var spare = ride.trip.deadline() - ride.here().time
  for at, leg in ride.legs {
    ready = if at == 0 { ride.trip.leaves } else { ride.legs[at - 1].arrives }
    prove ready == reached(ride, at) and is_last_departure(ride, at, last_chances[at])
    if leg.has_last_chance() { spare = min(spare, last_chances[at] - ready) }
  }

  proof only_last_chances_cut(ride, spare, 0)
  spare
}

proof fn in_time_before(ride: Ride, at: Int, leg: Leg, due: Int) {
  require 0 <= at < ride.legs.size, is_in_time(ride, at + 1, due), leg.arrives <= due
  require ride.trip.can_take(ride.legs[at].step, leg.departs, leg.arrives)
  claim is_in_time(ride, at, leg.departs)

  prove every from: Stop {
    every way: List<Leg> {
      if from.time <= leg.departs
          and rides_the_rest(ride, at, from, way)
          and ride.trip.never_lingers(from, way) {
        stop_after(from, way, way.size).time <= ride.trip.deadline()
      }
    }
  } by {
    prove ride.trip.is_prompt(from, way[0]) and Leg { ..leg, from: from.place }.follows(from)
    prove rides_the_rest(ride, at + 1, way[0].end(), way[1..])
    prove ride.trip.never_lingers(way[0].end(), way[1..])
  }
}

proof fn late_before(ride: Ride, at: Int, departs: Int, due: Int) {
  require 0 <= at < ride.legs.size, is_late_after(ride, at + 1, due)
  require every other: Leg {
    if other.arrives <= due
        and ride.trip.can_take(ride.legs[at].step, other.departs, other.arrives) {
      other.departs <= departs
    }
  }

  claim is_late_after(ride, at, departs)

  prove every from: Stop {
    every way: List<Leg> {
      if from.time > departs and rides_the_rest(ride, at, from, way) {
        stop_after(from, way, way.size).time > ride.trip.deadline()
      }
    }
  } by {
    prove rides_the_rest(ride, at + 1, way[0].end(), way[1..])
  }
}

// On a path, a stop only delays her by its own length, until the next bank, the next errand or
// the end of the ride.
proof fn only_last_chances_cut(ride: Ride, spare: Int, first: Int) {
  require 0 <= first <= ride.legs.size,
    0 <= spare <= ride.trip.deadline() - reached(ride, ride.legs.size)
  require every at in 0..ride.legs.size {
    if ride.legs[at].has_last_chance() { is_in_time(ride, at, reached(ride, at) + spare) }
  }

  claim every at in first..=ride.legs.size { is_in_time(ride, at, reached(ride, at) + spare) }
  claim reached(ride, first) <= reached(ride, ride.legs.size)

  if first < ride.legs.size {
    only_last_chances_cut(ride, spare, first + 1)
    leg = ride.legs[first]
    if not leg.has_last_chance() {
      delayed = Leg { ..leg, departs: leg.departs + spare, arrives: leg.arrives + spare }
      in_time_before(ride, first, delayed, reached(ride, first + 1) + spare)
    }
  }
}
