// Finds the latest that she can be at each junction and still get home in time, by Dijkstra's
// algorithm run backward from the deadline. That doesn't depend on the ride so far, so one search
// serves every turn of a trip.
import ./clock { Time }
import ./network { JunctionId, Link, Network }
import ./trip { Stop, Trip }

pub type Latest { times: Map<JunctionId, Time> }

// Returns none if she couldn't get home from there even at the time that she leaves.
pub fn Latest.at(self, junction: JunctionId) -> Time? { @times.get(junction) }

fn Latest.is_improved_by(self, stop: Stop, trip: Trip) -> Bool {
  if @at(stop.junction) is some(time) { stop.time > time } else { stop.time >= trip.leaves }
}

fn is_later(a: Stop, b: Stop) -> Bool { a.time > b.time }

pub fn Latest.of(trip: Trip) -> Latest {
  entrances = entrances_of(trip.network)
  var latest = Latest { times: Map() }, waiting = Heap<Stop>()
  latest.times[trip.home] = trip.deadline()
  waiting.push(Stop { junction: trip.home, time: trip.deadline() }, is_later)
  loop {
    due = waiting.pop(is_later) else return latest
    if latest.at(due.junction) != due.time { continue }

    for entrance in entrances[Int(due.junction)] {
      leg = trip.last_leg(entrance.from, entrance.link, due.time) else continue
      stop = Stop { junction: leg.from, time: leg.departs }
      if latest.is_improved_by(stop, trip) {
        waiting.push(stop, is_later)
        latest.times[stop.junction] = stop.time
      }
    }
  }
}

type Entrance { from: JunctionId, link: Link }

// Returns the links that lead to each junction.
fn entrances_of(network: Network) -> List<List<Entrance>> {
  var entrances = List.filled(network.junctions.size, List<Entrance>())
  for from: JunctionId, junction in network.junctions {
    for link in junction.exits { entrances[Int(link.to)].push(Entrance { from, link }) }
  }

  entrances
}
