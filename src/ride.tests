import ./models { soonest_after, soonest_home }
import ./network { Minutes }
import ./rides { started }
import ./samples { river_trip, trip_to }
import ./sketches { ErrandSketch, Sketch }

fn Ride.offers(self) -> List<Text> {
  @turns.map(turn => {
    next = @trip.junction(turn.leg.to().junction)
    "{next.name} +{(@trip.deadline() - turn.home_by) / 60}"
  })
}

test "a turn is offered only while it leaves time to get home" {
  expect Ride.start(river_trip(18)) is none
  expect started(river_trip(34)).offers() == ["North Bank +15"]
  expect started(river_trip(35)).offers() == ["North Bank +16", "Bridge +0"]
}

// She rides to the ferry and back to the office, and so misses the 17:10.
fn offers_after_detour(limit: Minutes) -> List<Text> {
  var ride = started(river_trip(limit))
  ride.take_turn(0)
  ride.take_turn(1)
  ride.offers()
}

test "once a ferry is missed, the way to it is offered only if the next one will do" {
  expect offers_after_detour(48) == ["Bridge +3"]
  expect offers_after_detour(49) == ["Bridge +4", "North Bank +0"]
}

test "a junction with home's number isn't home" {
  trip = river_trip(60)
  var ride = started(Trip { ..trip, home: trip.network.find("South Bank")[0] })
  ride.take_turn(0)
  expect trip.junction(ride.here().place.junction).number == 12 and not ride.is_at_goal()
  ride.take_turn(0)
  expect ride.is_at_goal()
}

test "she can ride on past home, or make a round trip from it" {
  trip = river_trip(10)
  var ride = started(Trip { ..trip, start: trip.home })
  expect ride.offers() == ["South Bank +0"]
  ride.head_home(0)
  expect ride.is_at_goal() and ride.legs.size == 2 and ride.turns.is_empty()
}

test "passing a junction doesn't do its errand, and home isn't the end while one is left" {
  var ride = started(trip_to("Station", 60, [("Station", 5, "")]))
  ride.take_turn(0)
  expect ride.here().place.junction == ride.trip.home and not ride.is_finished()
  expect ride.turns[0].leg.is_errand()
  ride.take_turn(0)
  expect ride.is_finished() and not ride.turns.any(turn => turn.leg.is_errand())
}

test "all along a ride, the turns are a plain model's, and going back restores them" (
  sketch: Sketch,
  errands: List<ErrandSketch>,
  choices: List<u8>,
) {
  trip = sketch.each_trip(errands)
  var ride = Ride.start(trip) else return
  var earlier = List<List<Turn>>()
  for choice in choices {
    here = ride.here()
    var steps = trip.junction(here.place.junction).exits.map(link => Step.link(link))
    for id, errand in trip.errands {
      is_done = ride.legs.any(leg => leg.step == :errand(id))
      if errand.junction == here.place.junction and not is_done { steps.insert(0, :errand(id)) }
    }

    expected = steps.filter_map(
      step => soonest_home(trip, here.place.after(step), soonest_after(trip, step, here.time))
        .map(time => (time, step))
    )
    expect ride.turns.map(turn => (Int(turn.home_by), turn.leg.step))
      == expected.sorted_by(turn => turn.0)
    if ride.turns.is_empty() { break }
    earlier.push(ride.turns)
    ride.take_turn(choice % ride.turns.size)
  }

  for turns in reverse earlier { expect ride.go_back() is not none and ride.turns == turns }
  expect ride.go_back() is none
}
