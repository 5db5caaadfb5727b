// Finds the latest that she can be at each place and still get home in time, by Dijkstra's
// algorithm run backward from the deadline. That doesn't depend on the ride so far, so one search
// serves every turn of a trip.
import ./clock { Time }
import ./network { JunctionId, Link, Network }
import ./trip { Leg, Place, Step, Stop, Trip, is_stranded, time_passes }

pub type Latest { times: Map<Place, Time> }

// Returns none if she couldn't get home from there even at the time that she leaves.
pub fn Latest.at(self, place: Place) -> Time? { @times.get(place) }

pub fn Latest.allows(self, stop: Stop) -> Bool {
  @at(stop.place) is some(time) and stop.time <= time
}

// She can get home from each place at its time, and from nowhere any later.
pub spec fn Latest.is_right_for(self, trip: Trip) -> Bool {
  @is_possible(trip) and every stop: Stop {
    if stop.time >= trip.leaves and not is_stranded(trip, stop) { @allows(stop) }
  }
}

spec fn Latest.is_possible(self, trip: Trip) -> Bool {
  every place, time in @times { not is_stranded(trip, Stop { place, time }) }
}

// No leg would improve on the times, unless it's to a stop that's still waiting its turn.
spec fn Latest.is_best(self, trip: Trip, waiting: [Stop]) -> Bool {
  @at(trip.goal()) is some(at_home) and at_home >= trip.deadline() and every leg: Leg {
    if trip.is_possible(leg) and @at(leg.to()) is some(time) and leg.arrives <= time {
      waiting.has(Stop { place: leg.to(), time }) or not @is_improved_by(leg.start(), trip)
    }
  }
}

// A time before she has even left is of no use.
fn Latest.is_improved_by(self, stop: Stop, trip: Trip) -> Bool {
  stop.time >= trip.leaves and not @allows(stop)
}

fn is_later(a: Stop, b: Stop) -> Bool { a.time > b.time }

pub fn Latest.of(trip: Trip) -> Latest {
  claim result.is_right_for(trip)

  latest = explore(trip)
  prove every stop: Stop {
    every way: List<Leg> {
      if trip.is_way_home(stop, way) { not latest.is_improved_by(stop, trip) }
    }
  } by {
    nothing_is_later(trip, latest, stop, way)
  }

  latest
}

fn explore(trip: Trip) -> Latest {
  claim result.is_possible(trip) and result.is_best(trip, [])

  prove trip.is_way_home(Stop { place: trip.goal(), time: trip.deadline() }, [])
  entrances = entrances_of(trip.network)
  var latest = Latest { times: Map() }, waiting = Heap<Stop>()
  latest.times[trip.goal()] = trip.deadline()
  waiting.push(Stop { place: trip.goal(), time: trip.deadline() }, is_later)
  loop {
    invariant latest.is_possible(trip) and latest.is_best(trip, waiting.items())

    due = waiting.pop(is_later) else return latest
    if latest.at(due.place) != due.time { continue }

    ways_in = ways_into(trip, entrances, due.place)
    for at, way in ways_in {
      invariant latest.is_possible(trip) and latest.is_best(trip, waiting.items() + [due])
      invariant latest.at(due.place) == due.time
      invariant every other: Leg {
        if trip.is_possible(other)
            and other.arrives <= due.time
            and ways_in[..at].has(WayIn { from: other.from, step: other.step }) {
          not latest.is_improved_by(other.start(), trip)
        }
      }

      leg = trip.last_leg(way.from, way.step, due.time) else continue
      proof leads_home(trip, leg, due)
      stop = leg.start()
      if latest.is_improved_by(stop, trip) {
        waiting.push(stop, is_later)
        latest.times[stop.place] = stop.time
      }
    }
  }
}

// A step, and where she takes it from.
type WayIn { from: Place, step: Step }

spec fn are_complete(network: Network, entrances: [List<Entrance>]) -> Bool {
  entrances.size == network.junctions.size
    and are_real(network, entrances)
    and lists_exits_before(network, entrances, network.junctions.size)
}

fn ways_into(trip: Trip, entrances: [List<Entrance>], to: Place) -> List<WayIn> {
  proved require are_complete(trip.network, entrances)
  claim every way: WayIn {
    result.has(way) == (trip.has_step(way.from, way.step) and way.from.after(way.step) == to)
  }

  var ways = entrances[Int(to.junction)].map(entrance => WayIn {
    from: Place { junction: entrance.from, left: to.left },
    step: :link(entrance.link),
  })

  if trip.errand_at(to.junction) is some(id) and not to.left.has(id) {
    ways.push(WayIn { from: Place { ..to, left: to.left.including(id) }, step: :errand(id) })
  }

  ways
}

type Entrance { from: JunctionId, link: Link }

spec fn are_real(network: Network, entrances: [List<Entrance>]) -> Bool {
  every to in 0..entrances.size {
    every entrance in entrances[to] {
      Int(entrance.link.to) == to
        and Int(entrance.from) < network.junctions.size
        and network.junctions[entrance.from].exits.has(entrance.link)
    }
  }
}

spec fn is_listed(entrances: [List<Entrance>], from: JunctionId, link: Link) -> Bool {
  Int(link.to) < entrances.size and entrances[Int(link.to)].has(Entrance { from, link })
}

spec fn lists_exits_before(network: Network, entrances: [List<Entrance>], end: Int) -> Bool {
  every from: JunctionId {
    if Int(from) < min(end, network.junctions.size) {
      every link in network.junctions[from].exits { is_listed(entrances, from, link) }
    }
  }
}

// Returns the links that lead to each junction.
fn entrances_of(network: Network) -> List<List<Entrance>> {
  claim are_complete(network, result)

  var entrances = List.filled(network.junctions.size, List<Entrance>())
  for from: JunctionId, junction in network.junctions {
    for at, link in junction.exits {
      invariant every done in junction.exits[..at] { is_listed(entrances, from, done) }

      entrances[Int(link.to)].push(Entrance { from, link })
    }
  }

  entrances
}

proof fn leads_home(trip: Trip, leg: Leg, due: Stop) {
  require trip.is_possible(leg), leg.to() == due.place, leg.arrives <= due.time
  claim is_stranded(trip, due) or not is_stranded(trip, leg.start())

  prove every way: List<Leg> {
    if trip.is_way_home(due, way) { not is_stranded(trip, leg.start()) }
  } by {
    // The leg and then that way get her home, and the deadline limits how long that list is.
    prove trip.is_way_home(leg.start(), [leg] + way)
    time_passes(trip, leg.start(), [leg] + way, way.size + 1)
  }
}

proof fn nothing_is_later(trip: Trip, latest: Latest, from: Stop, way: [Leg]) {
  require latest.is_best(trip, [])
  claim if trip.is_way_home(from, way) { not latest.is_improved_by(from, trip) }

  if way.size > 0 and trip.is_way_home(from, way) {
    nothing_is_later(trip, latest, way[0].end(), way[1..])
  }
}

// She can wait there until the latest time.
pub proof fn allowed_is_not_stranded(trip: Trip, latest: Latest, stop: Stop) {
  require latest.is_right_for(trip), latest.allows(stop)
  claim not is_stranded(trip, stop)
}
