// Turns the values that are generated for a test into trips.
import ./clock
import ./errand { Errand, Hours }
import ./network { Ferry, Junction, JunctionId, Network, Position }
import ./samples { trip_across }
import ./timetable { Timetable }
import ./trip { Trip }
import ./wind { Wind }

// Generated networks are small and share two numbers, so that routes and numbers often collide.
pub type Corner = Int where 0 <= it < 6
pub type FewMinutes = Int where 1 <= it <= 60
pub type ShortLength = Int where 1 <= it <= 4000

// A link that has departures, in minutes after 17:00, is a ferry.
pub data LinkSketch { from: Corner, to: Corner, metres: ShortLength, departures: List<FewMinutes>? }

// Every sketched crossing takes two minutes, so only its ends and its metres tell it from another.
fn LinkSketch.is_same_ferry(self, other: LinkSketch) -> Bool {
  (@from, @to, @metres) == (other.from, other.to, other.metres)
    and @departures?.first() is not none
    and other.departures?.first() is not none
}

// An errand may open some minutes after 16:50, and then leaves some minutes' choice of when to
// start.
pub type QuickErrand = Int where 1 <= it <= 8
pub data ErrandSketch { at: Corner, minutes: QuickErrand, hours: (FewMinutes, FewMinutes)? }

pub data Sketch { links: List<LinkSketch>, limit: FewMinutes, wind: Wind }

pub fn Sketch.trip(self) -> Trip {
  var network = Network {}
  ids = List.filled_by(6, corner => network.add_junction(Junction {
    number: corner % 2,
    name: "corner {corner}",
    position: Position { latitude: F64(corner / 3) / 100.0, longitude: F64(corner % 3) / 100.0 },
  }))

  for at, link in @links {
    if link.from == link.to or @links[..at].any(other => other.is_same_ferry(link)) { continue }
    var times = List<clock.TimeOfWeek>()
    for line in @links.filter(other => other.is_same_ferry(link)) {
      for minutes in line.departures else [] {
        times.push(17 * clock.hour + minutes * clock.minute)
      }
    }

    ferry = Timetable.of(times).map(timetable => Frozen.of(Ferry { crossing: 2, timetable }))
    network.add_link(ids[link.from], ids[link.to], link.metres, ferry)
  }

  Trip { ..trip_across(network, @limit), wind: @wind }
}

// Gives her the first three of these errands that are at different corners.
pub fn Sketch.trip_with(self, sketches: [ErrandSketch]) -> Trip {
  trip = @trip()
  var errands = List<Errand>()
  for sketch in sketches {
    junction = JunctionId.at(trip.network.junctions, sketch.at)
    if errands.size == 3 or errands.any(other => other.junction == junction) { continue }
    hours = sketch.hours.map(((after, choice)) => {
      opens = 17 * clock.hour + (after - 10) * clock.minute
      Hours { opens, closes: opens + (sketch.minutes + choice - 1) * clock.minute }
    })

    errands.push(Errand { junction, minutes: sketch.minutes, hours })
  }

  Trip { ..trip, errands }
}

// The test is run with and without the errands, and both across the network and back to the start.
// A round trip can often start, so few generated networks are wasted.
pub fn Sketch.each_trip(self, errands: List<ErrandSketch>) -> Trip {
  across = @trip_with(each([], errands))
  Trip { ..across, home: each(across.home, across.start) }
}
