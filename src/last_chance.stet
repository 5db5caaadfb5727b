// How late she can be on a ride that's been chosen. Only its own links count, since the strip is
// all that she has with her.
import ./clock { Time }
import ./ride { Ride }

// Returns the latest that she can set off on each leg, and still finish the ride by the deadline.
// For a ferry, that's its last chance.
pub fn last_departures(ride: Ride) -> List<Time> {
  var times = List<Time>(), due = ride.trip.deadline()
  for leg in reverse ride.legs {
    last = ride.trip.last_leg(leg.from, leg.link, due) else panic("the ride's own leg is in time")
    due = last.departs
    times.push(due)
  }

  times.reversed()
}

// Returns for how many seconds she can stop at any one junction of the ride.
pub fn time_to_spare(ride: Ride) -> Int {
  last_chances = last_departures(ride)
  var spare = ride.trip.deadline() - ride.here().time
  for at, leg in ride.legs {
    at_bank = if at == 0 { ride.trip.leaves } else { ride.legs[at - 1].arrives }
    if leg.link.ferry is not none { spare = min(spare, last_chances[at] - at_bank) }
  }

  spare
}
