// What the rider asks for, and what it takes to ride a link or do an errand. The spec functions
// here say which rides are possible, and the claims about searching and choosing are all worded in
// them.
import ./clock { Time, TimeOfWeek, hour, minute }
import ./errand { Errand, ErrandId, ErrandSet, Errands }
import ./network { Junction, JunctionId, Link, Minutes, Network }
import ./wind { CalmSpeed, Speed, Wind }

pub data Trip {
  network: Frozen<Network>,
  start: JunctionId,
  home: JunctionId,
  leaves: TimeOfWeek,
  limit: Minutes,
  calm_speed: CalmSpeed,
  wind: Wind,
  errands: Errands = [],
}

// Where the rider is, and which errands she has left. With the time, that's all that the rest of
// her ride depends on.
pub data Place { junction: JunctionId, left: ErrandSet }

pub data Stop { place: Place, time: Time }

// What she can do at a junction.
pub type Step = link(Link) | errand(ErrandId)

// One step of a ride. Any wait for a ferry, or for an errand to open, comes before `departs`.
pub data Leg { from: Place, step: Step, departs: Time, arrives: Time }

// Only doing an errand takes it off her list.
pub fn Place.after(self, step: Step) -> Place {
  claim if step is :link(link) { result.junction == link.to and result.left == @left }

  match step {
    :link(link) => Place { junction: link.to, left: @left }
    :errand(id) => Place { junction: @junction, left: @left.without(id) }
  }
}

pub fn Leg.to(self) -> Place { @from.after(@step) }

pub fn Leg.start(self) -> Stop { Stop { place: @from, time: @departs } }

pub fn Leg.end(self) -> Stop { Stop { place: @to(), time: @arrives } }

pub fn Leg.metres(self) -> Int {
  claim if @step is :link(link) { result == link.metres } else { result == 0 }

  if @step is :link(link) { link.metres } else { 0 }
}

pub fn Leg.is_ferry(self) -> Bool { @step is :link(link) and link.ferry is not none }

pub fn Leg.is_errand(self) -> Bool { @step is :errand(_) }

// A path can be ridden at any time.
pub fn Leg.has_last_chance(self) -> Bool { @is_ferry() or @is_errand() }

pub fn Trip.first_stop(self) -> Stop {
  claim result.place.junction == @start and result.time == @leaves
  claim every id: ErrandId { result.place.left.has(id) == (id < @errands.size) }

  Stop { place: Place { junction: @start, left: ErrandSet.all_of(@errands) }, time: @leaves }
}

// Home, with every errand done.
pub fn Trip.goal(self) -> Place {
  claim result.junction == @home and every id: ErrandId { not result.left.has(id) }

  Place { junction: @home, left: ErrandSet {} }
}

// Where she is after these legs from her start.
pub fn last_stop(trip: Trip, legs: [Leg]) -> Stop {
  if legs.last() is some(leg) { leg.end() } else { trip.first_stop() }
}

pub fn Trip.deadline(self) -> Time {
  claim result == @leaves + 60 * @limit

  @leaves + @limit * minute
}

pub fn Trip.junction(self, id: JunctionId) -> read Junction { @network.junctions[id] }

pub fn Trip.speed_on(self, link: Link) -> Speed { @wind.speed(@calm_speed, link.bearing) }

pub fn Trip.errand_at(self, junction: JunctionId) -> ErrandId? {
  claim every id: ErrandId {
    (result == id) == (id < @errands.size and @errands[id].junction == junction)
  }

  ErrandId(try @errands.find_where(errand => errand.junction == junction))
}

pub fn Trip.has_opening_hours(self) -> Bool { @errands.any(errand => errand.hours is not none) }

// The same trip without opening hours, which shows whether they're what's in her way.
pub fn Trip.always_open(self) -> Trip {
  claim identical(result, Trip { ..self, errands: result.errands })
    and result.errands.size == @errands.size
  claim every id in 0..@errands.size {
    result.errands[id] == Errand { ..@errands[id], hours: none }
  }

  Trip { ..self, errands: @errands.map(errand => Errand { ..errand, hours: none }) }
}

// An errand can only be done once, and at its own junction.
pub spec fn Trip.has_step(self, from: Place, step: Step) -> Bool {
  Int(from.junction) < @network.junctions.size and match step {
    :link(link) => @network.junctions[from.junction].exits.has(link)
    :errand(id) =>
      id < @errands.size and @errands[id].junction == from.junction and from.left.has(id)
  }
}

pub fn Trip.steps_from(self, from: Place) -> List<Step> {
  claim every step: Step { result.has(step) == @has_step(from, step) }

  var steps = List<Step>()
  if @errand_at(from.junction) is some(id) and from.left.has(id) { steps.push(:errand(id)) }
  for link in @junction(from.junction).exits { steps.push(:link(link)) }
  steps
}

// A ferry has to sail at that time, on a path her speed has to cover the distance, and an errand
// has to keep to its hours.
pub spec fn Trip.can_take(self, step: Step, departs: Int, arrives: Int) -> Bool {
  match step {
    :link(link) => if link.ferry is some(ferry) {
      ferry.timetable.sails_at(departs) and arrives == departs + 60 * ferry.crossing
    } else {
      (arrives - departs) * @speed_on(link) * 1000 >= link.metres * 3600
    }
    :errand(id) => @errands.get(id) is some(errand)
      and errand.can_start_at(departs)
      and arrives == departs + 60 * errand.minutes
  }
}

pub spec fn Trip.is_possible(self, leg: Leg) -> Bool {
  @has_step(leg.from, leg.step)
    and leg.departs < leg.arrives
    and @can_take(leg.step, leg.departs, leg.arrives)
}

// She may linger at a junction, but she can't leave it before she's there.
pub spec fn Leg.follows(self, stop: Stop) -> Bool { @from == stop.place and @departs >= stop.time }

// Where she is after the first `count` of these legs.
pub spec fn stop_after(from: Stop, legs: [Leg], count: Int) -> Stop {
  if 0 < count <= legs.size {
    Stop { place: legs[count - 1].to(), time: legs[count - 1].arrives }
  } else {
    from
  }
}

pub spec fn Trip.can_ride(self, from: Stop, legs: [Leg]) -> Bool {
  every i in 0..legs.size {
    @is_possible(legs[i]) and legs[i].follows(stop_after(from, legs, i))
  }
}

pub spec fn Trip.is_way_home(self, from: Stop, legs: [Leg]) -> Bool {
  end = stop_after(from, legs, legs.size)
  @can_ride(from, legs) and end.place == @goal() and end.time <= @deadline()
}

pub spec fn is_stranded(trip: Trip, stop: Stop) -> Bool {
  every way: List<Leg> { not trip.is_way_home(stop, way) }
}

// She couldn't have taken this step any sooner. So a ferry is the first that she can catch, and an
// errand starts as soon as it can.
pub spec fn Trip.is_prompt(self, from: Stop, leg: Leg) -> Bool {
  every other: Leg {
    if other.follows(from) and @can_take(leg.step, other.departs, other.arrives) {
      leg.arrives <= other.arrives
    }
  }
}

pub spec fn Trip.never_lingers(self, from: Stop, legs: [Leg]) -> Bool {
  every i in 0..legs.size { @is_prompt(stop_after(from, legs, i), legs[i]) }
}

// Returns the quickest way to take this step.
pub fn Trip.leg(self, from: Stop, step: Step) -> Leg {
  claim result.follows(from) and result.step == step and result.departs < result.arrives
  claim @can_take(step, result.departs, result.arrives)
  claim @is_prompt(from, result)

  departs = match step {
    :link(link) if link.ferry is some(ferry) => ferry.timetable.next_departure(from.time)
    :link(_) => from.time
    :errand(id) => @errands[id].next_start(from.time)
  }

  Leg { from: from.place, step, departs, arrives: departs + @seconds_for(step) }
}

// Returns the last way to take this step that has it over when she's due.
pub fn Trip.last_leg(self, from: Place, step: Step, due: Time) -> Leg? {
  claim if result is some(leg) {
    leg.from == from
      and leg.step == step
      and leg.departs < leg.arrives <= due
      and @can_take(step, leg.departs, leg.arrives)
  }

  claim every other: Leg {
    if other.arrives <= due and @can_take(step, other.departs, other.arrives) {
      result is some(leg) and other.departs <= leg.departs
    }
  }

  seconds = @seconds_for(step)
  latest = try Time.of(due - seconds)
  departs = match step {
    :link(link) if link.ferry is some(ferry) => try ferry.timetable.last_departure(latest)
    :link(_) => latest
    :errand(id) => try @errands[id].last_start(latest)
  }

  Leg { from, step, departs, arrives: departs + seconds }
}

// This leaves out any wait.
fn Trip.seconds_for(self, step: Step) -> Int {
  match step {
    :link(link) if link.ferry is some(ferry) => ferry.crossing * minute
    :link(link) => (link.metres * hour).ceil_div(@speed_on(link) * 1000)
    :errand(id) => @errands[id].minutes * minute
  }
}

// Each leg takes at least a second, which also limits how many legs a way home can have.
pub proof fn time_passes(trip: Trip, from: Stop, legs: [Leg], count: Int) {
  require 0 <= count <= legs.size
  claim if trip.can_ride(from, legs) { stop_after(from, legs, count).time >= from.time + count }

  if count > 0 { time_passes(trip, from, legs, count - 1) }
}

pub proof fn is_in_time_unless_stranded(trip: Trip, stop: Stop) {
  claim is_stranded(trip, stop) or stop.time <= trip.deadline()

  prove every way: List<Leg> {
    if trip.is_way_home(stop, way) { stop.time <= trip.deadline() }
  } by {
    time_passes(trip, stop, way, way.size)
  }
}

// Along any legs that she can ride, an errand is either still left or has been done just once.
proof fn errand_is_left_or_done(trip: Trip, from: Stop, legs: [Leg], id: ErrandId, count: Int) {
  require 0 <= count <= legs.size, trip.can_ride(from, legs)

  spec times_done = legs[..count].count(leg => leg.step == :errand(id))
  spec is_left = stop_after(from, legs, count).place.left.has(id)
  claim if is_left { from.place.left.has(id) }
  claim times_done == if from.place.left.has(id) and not is_left { 1 } else { 0 }

  if count > 0 { errand_is_left_or_done(trip, from, legs, id, count - 1) }
}

// This leg does that errand at its own junction, for its whole length and within its hours.
pub spec fn Leg.does(self, errand: Errand) -> Bool {
  @from.junction == errand.junction
    and @to().junction == errand.junction
    and @arrives - @departs == 60 * errand.minutes
    and errand.can_start_at(@departs)
}

// Each errand that's left is done exactly once, and properly.
pub spec fn Trip.does_errands(self, left: ErrandSet, legs: [Leg]) -> Bool {
  every id: ErrandId {
    if id < @errands.size {
      legs.count(leg => leg.step == :errand(id)) == (if left.has(id) { 1 } else { 0 })
        and every leg in legs {
          if leg.step == :errand(id) { leg.does(@errands[id]) }
        }
    }
  }
}

pub proof fn no_errand_is_missed(trip: Trip, from: Stop, way: [Leg]) {
  require trip.is_way_home(from, way)
  claim trip.does_errands(from.place.left, way)

  prove every id: ErrandId {
    way.count(leg => leg.step == :errand(id)) == if from.place.left.has(id) { 1 } else { 0 }
  } by {
    errand_is_left_or_done(trip, from, way, id, way.size)
  }
}
