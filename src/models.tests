// Plain, slow models of riding, for the tests to compare the program with. They look like the code
// that they check, and have to stay apart from it, or one slip would change both.
import ./clock
import ./errand { Errand, ErrandSet }
import ./network { JunctionId, Link }
import ./trip { Place, Step, Trip }

// A plain model of the search, which tries each errand that's left as the next one.
pub fn soonest_home(trip: Trip, from: Place, ready: Int) -> Int? {
  if from.left.bits == 0 { return soonest_at(trip, from.junction, trip.home, ready) }

  var times = List<Int>()
  for id, errand in trip.errands {
    if not from.left.has(id) { continue }
    there = soonest_at(trip, from.junction, errand.junction, ready) else continue
    next = Place { junction: errand.junction, left: ErrandSet { bits: from.left.bits - (1 << id) } }
    if soonest_home(trip, next, soonest_done(errand, there)) is some(time) { times.push(time) }
  }

  times.min()
}

// This lets the clock tick, and notes everywhere that she could be.
fn soonest_at(trip: Trip, from: JunctionId, to: JunctionId, ready: Int) -> Int? {
  var reached = List.filled(trip.network.junctions.size, Int.max_value())
  reached[Int(from)] = ready
  for now in ready..=trip.leaves + trip.limit * 60 {
    if reached[Int(to)] <= now { return now }
    for at, junction in trip.network.junctions {
      if reached[at] != now { continue }
      for link in junction.exits {
        reached[Int(link.to)] = min(reached[Int(link.to)], soonest_across(trip, link, now))
      }
    }
  }

  none
}

pub fn soonest_after(trip: Trip, step: Step, ready: Int) -> Int {
  match step {
    :link(link) => soonest_across(trip, link, ready)
    :errand(id) => soonest_done(trip.errands[id], ready)
  }
}

fn soonest_done(errand: Errand, ready: Int) -> Int {
  var start = ready
  while start % 60 != 0 { start += 1 }
  if errand.hours is some(hours) {
    while not hours.opens <= start % clock.day <= hours.closes - errand.minutes * 60 { start += 60 }
  }

  start + errand.minutes * 60
}

fn soonest_across(trip: Trip, link: Link, ready: Int) -> Int {
  if link.ferry is some(ferry) {
    waits = ferry.timetable.departures.map(time => (time - ready).floor_mod(clock.week))
    return ready + (waits.min() else panic("a ferry has departures")) + ferry.crossing * 60
  }

  var seconds = 0
  while seconds * trip.speed_on(link) * 1000 < link.metres * 3600 { seconds += 1 }
  ready + seconds
}
