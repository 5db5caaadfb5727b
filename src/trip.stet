// What the rider asks for, and what it takes to ride a link. The spec functions here say which
// rides are possible, and the claims about searching and choosing are all worded in them.
import ./clock { Time, TimeOfWeek, hour, minute }
import ./network { Junction, JunctionId, Link, Minutes, Network }
import ./wind { CalmSpeed, Speed, Wind }

pub data Trip {
  network: Frozen<Network>,
  start: JunctionId,
  home: JunctionId,
  leaves: TimeOfWeek,
  limit: Minutes,
  calm_speed: CalmSpeed,
  wind: Wind,
}

// Where the rider is, and when.
pub data Stop { junction: JunctionId, time: Time }

// One link of a ride. Any wait for a ferry comes before `departs`.
pub data Leg { from: JunctionId, link: Link, departs: Time, arrives: Time }

pub fn Leg.start(self) -> Stop { Stop { junction: @from, time: @departs } }

pub fn Leg.end(self) -> Stop { Stop { junction: @link.to, time: @arrives } }

pub fn Trip.first_stop(self) -> Stop {
  claim result.junction == @start and result.time == @leaves

  Stop { junction: @start, time: @leaves }
}

pub fn Trip.deadline(self) -> Time {
  claim result == @leaves + 60 * @limit

  @leaves + @limit * minute
}

pub fn Trip.junction(self, id: JunctionId) -> read Junction { @network.junctions[id] }

pub fn Trip.speed_on(self, link: Link) -> Speed { @wind.speed(@calm_speed, link.bearing) }

// A ferry has to sail at that time, and on a path her speed has to cover the distance.
pub spec fn Trip.can_cross(self, link: Link, departs: Int, arrives: Int) -> Bool {
  if link.ferry is some(ferry) {
    ferry.timetable.sails_at(departs) and arrives == departs + 60 * ferry.crossing
  } else {
    (arrives - departs) * @speed_on(link) * 1000 >= link.metres * 3600
  }
}

pub spec fn Trip.is_possible(self, leg: Leg) -> Bool {
  Int(leg.from) < @network.junctions.size
    and @network.junctions[leg.from].exits.has(leg.link)
    and leg.departs < leg.arrives
    and @can_cross(leg.link, leg.departs, leg.arrives)
}

// She may linger at a junction, but she can't leave it before she's there.
pub spec fn Leg.follows(self, stop: Stop) -> Bool {
  @from == stop.junction and @departs >= stop.time
}

// Where she is after the first `count` of these legs.
pub spec fn stop_after(from: Stop, legs: [Leg], count: Int) -> Stop {
  if 0 < count <= legs.size {
    Stop { junction: legs[count - 1].link.to, time: legs[count - 1].arrives }
  } else {
    from
  }
}

pub spec fn Trip.can_ride(self, from: Stop, legs: [Leg]) -> Bool {
  every i in 0..legs.size {
    @is_possible(legs[i]) and legs[i].follows(stop_after(from, legs, i))
  }
}

pub spec fn Trip.is_way_home(self, from: Stop, legs: [Leg]) -> Bool {
  end = stop_after(from, legs, legs.size)
  @can_ride(from, legs) and end.junction == @home and end.time <= @deadline()
}

pub spec fn is_stranded(trip: Trip, stop: Stop) -> Bool {
  every way: List<Leg> { not trip.is_way_home(stop, way) }
}

// She couldn't have got across this link any sooner. So a ferry is the first that she can catch.
pub spec fn Trip.is_prompt(self, from: Stop, leg: Leg) -> Bool {
  every other: Leg {
    if other.follows(from) and @can_cross(leg.link, other.departs, other.arrives) {
      leg.arrives <= other.arrives
    }
  }
}

pub spec fn Trip.never_lingers(self, from: Stop, legs: [Leg]) -> Bool {
  every i in 0..legs.size { @is_prompt(stop_after(from, legs, i), legs[i]) }
}

// Returns the quickest way to ride this link.
pub fn Trip.leg(self, from: Stop, link: Link) -> Leg {
  claim result.follows(from) and result.link == link and result.departs < result.arrives
  claim @can_cross(link, result.departs, result.arrives)
  claim @is_prompt(from, result)

  departs = if link.ferry is some(ferry) {
    ferry.timetable.next_departure(from.time)
  } else {
    from.time
  }

  Leg { from: from.junction, link, departs, arrives: departs + @seconds_on(link) }
}

// Returns the last way to ride this link that has her across it when she's due.
pub fn Trip.last_leg(self, from: JunctionId, link: Link, due: Time) -> Leg? {
  claim if result is some(leg) {
    leg.from == from
      and leg.link == link
      and leg.departs < leg.arrives <= due
      and @can_cross(link, leg.departs, leg.arrives)
  }

  claim every other: Leg {
    if other.arrives <= due and @can_cross(link, other.departs, other.arrives) {
      result is some(leg) and other.departs <= leg.departs
    }
  }

  seconds = @seconds_on(link)
  latest = try Time.of(due - seconds)
  departs = if link.ferry is some(ferry) {
    try ferry.timetable.last_departure(latest)
  } else {
    latest
  }

  Leg { from, link, departs, arrives: departs + seconds }
}

// This leaves out any wait for a ferry.
fn Trip.seconds_on(self, link: Link) -> Int {
  if link.ferry is some(ferry) {
    ferry.crossing * minute
  } else {
    (link.metres * hour).ceil_div(@speed_on(link) * 1000)
  }
}

// Each leg takes at least a second, which also limits how many legs a way home can have.
pub proof fn time_passes(trip: Trip, from: Stop, legs: [Leg], count: Int) {
  require 0 <= count <= legs.size
  claim if trip.can_ride(from, legs) { stop_after(from, legs, count).time >= from.time + count }

  if count > 0 { time_passes(trip, from, legs, count - 1) }
}
