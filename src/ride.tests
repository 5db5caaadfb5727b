import ./network { Minutes }
import ./network_file
import ./wind { Wind }
import ./models { soonest_after, soonest_home }
import ./rides { started, wander }
import ./samples { river_trip, trip_across, trip_to, twelves_trip }
import ./sketches { ErrandSketch, FewMinutes, Sketch }

fn Ride.offers(self) -> List<Text> {
  @turns.map(turn => {
    next = @trip.junction(turn.leg.to().junction)
    "{next.name} +{(@trip.deadline() - turn.home_by) / 60}"
  })
}

test "a turn is offered only while it leaves time to get home" {
  expect Ride.start(river_trip(18)) is none
  expect started(river_trip(34)).offers() == ["North Bank +15"]
  expect started(river_trip(35)).offers() == ["North Bank +16", "Bridge +0"]
}

// She rides to the ferry and back to the office, and so misses the 17:10.
fn offers_after_detour(limit: Minutes) -> List<Text> {
  var ride = started(river_trip(limit))
  ride.take_turn(0)
  ride.take_turn(1)
  ride.offers()
}

test "once a ferry is missed, the way to it is offered only if the next one will do" {
  expect offers_after_detour(48) == ["Bridge +3"]
  expect offers_after_detour(49) == ["Bridge +4", "North Bank +0"]
}

test "a junction with home's number isn't home" {
  trip = river_trip(60)
  var ride = started(Trip { ..trip, home: trip.network.find("South Bank")[0] })
  ride.take_turn(0)
  expect trip.junction(ride.here().place.junction).number == 12 and not ride.is_home()
  ride.take_turn(0)
  expect ride.is_home()
}

test "she can ride on past home, or make a round trip from it" {
  trip = river_trip(10)
  var ride = started(Trip { ..trip, start: trip.home })
  expect ride.offers() == ["South Bank +0"]
  ride.head_home(0)
  expect ride.is_home() and ride.legs.size == 2 and ride.turns.is_empty()
}

test "passing a junction doesn't do its errand, and home isn't the end while one is left" {
  var ride = started(trip_to("Station", 60, [("Station", 5, "")]))
  ride.take_turn(0)
  expect ride.here().place.junction == ride.trip.home and not ride.is_finished()
  expect ride.turns[0].leg.is_errand()
  ride.take_turn(0)
  expect ride.is_finished() and not ride.turns.any(turn => turn.leg.is_errand())
}

test "all along a ride, the turns are a plain model's, and going back restores them" (
  sketch: Sketch,
  errands: List<ErrandSketch>,
  choices: List<u8>,
) {
  trip = sketch.each_trip(errands)
  var ride = Ride.start(trip) else return
  var earlier = List<List<Turn>>()
  for choice in choices {
    here = ride.here()
    var steps = trip.junction(here.place.junction).exits.map(link => Step.link(link))
    for id, errand in trip.errands {
      is_done = ride.legs.any(leg => leg.step == :errand(id))
      if errand.junction == here.place.junction and not is_done { steps.insert(0, :errand(id)) }
    }

    expected = steps.filter_map(
      step => soonest_home(trip, here.place.after(step), soonest_after(trip, step, here.time))
        .map(time => (time, step))
    )
    expect ride.turns.map(turn => (Int(turn.home_by), turn.leg.step))
      == expected.sorted_by(turn => turn.0)
    if ride.turns.is_empty() { break }
    earlier.push(ride.turns)
    ride.take_turn(choice % ride.turns.size)
  }

  for turns in reverse earlier { expect ride.go_back() is not none and ride.turns == turns }
  expect ride.go_back() is none
}

test "a plain model gets home after a turn's time to spare, and a second more only if it's uncut" (
  sketch: Sketch,
  errands: List<ErrandSketch>,
  choices: List<u8>,
) {
  trip = sketch.each_trip(errands)
  var ride = Ride.start(trip) else return
  for choice in choices {
    if ride.turns.is_empty() { break }
    for turn in ride.turns {
      spare = ride.time_to_spare(turn)
      uncut = trip.leaves + trip.limit * 60 - turn.home_by
      leaves = turn.leg.arrives + spare
      expect 0 <= spare <= uncut and soonest_home(trip, turn.leg.to(), leaves) is not none
      expect spare == uncut or soonest_home(trip, turn.leg.to(), leaves + 1) is none
    }

    ride.take_turn(choice % ride.turns.size)
  }
}

test "without ferries, all the time that's left at home is to spare" (sketch: Sketch) {
  paths = Sketch { ..sketch, links: sketch.links.filter(link => link.departures is none) }.trip()
  ride = Ride.start(Trip { ..paths, home: each(paths.home, paths.start) }) else return
  expect ride.turns.all(turn => ride.time_to_spare(turn) == paths.deadline() - turn.home_by)
}

test "retaking a ride is the same as taking its turns one by one" (
  sketch: Sketch,
  errands: List<ErrandSketch>,
  choices: List<u8>,
  limit: FewMinutes,
  wind: Wind,
) {
  trip = sketch.each_trip(errands)
  var earlier = Ride.start(Trip { ..trip, home: trip.start, limit: 120 }) else return
  wander(edit earlier, choices)

  var retaken = Ride.start(Trip { ..trip, limit, wind }) else return
  var by_hand = copy retaken
  for leg in earlier.legs { by_hand.take_turn(by_hand.find_turn(leg.step) else break) }
  retaken.retake(earlier.legs.map(leg => leg.step))
  expect retaken.legs == by_hand.legs and retaken.turns == by_hand.turns
}

test "a ride is retaken up to the last junction that leaves time to get home" {
  trip = river_trip(100)
  var earlier = started(Trip { ..trip, home: trip.start })
  for _ in 0..20 { earlier.take_turn(0) }

  // She shuttles between the office and the bank, which takes 10 minutes each time.
  for rounds in 0..=10 {
    var ride = started(Trip { ..earlier.trip, limit: 10 * rounds + 9 })
    ride.retake(earlier.legs.map(leg => leg.step))
    expect ride.legs == earlier.legs[..2 * rounds]
  }
}

// Returns the names of the junctions that she's taken to, and how many cues were followed.
fn typed(take trip: Trip, text: Str) -> (Text, Size) {
  var ride = started(trip)
  count = ride.follow(cue.parse(text))
  (ride.legs.map(leg => ride.trip.junction(leg.to().junction).name).join(", "), count)
}

test "a typed number means the next junction that has it" {
  expect typed(river_trip(60), "12 12 9") == ("North Bank, South Bank, Home", 3)
  expect typed(river_trip(60), "12 12 12") == ("North Bank, South Bank, North Bank", 3)
}

test "a typed number that two junctions at the fork share isn't guessed at" {
  // In 14 minutes, only the Mill is offered.
  expect typed(Trip { ..twelves_trip(), limit: each(60, 14) }, "12 12") == ("", 0)
}

test "a star is skipped where no errand is left, and stops the ride where one doesn't fit yet" {
  trip = trip_to("Thuis", 120, [("Station", 5, "")])
  expect typed(trip, "* 23 * * 27 *") == ("Station, Station, Kersengaard", 6)

  // If she waited for the station's errand, the other would have closed.
  hours = trip_to("Thuis", 150, [("Station", 5, "17:40-18:00"), ("27", 5, "17:00-17:30")])
  expect typed(hours, "23 * 27") == ("Station", 1)
}

test "of two links to a junction, the first in the list is taken, even if it's there later" {
  // Both catch the only ferry, so they're listed in the network's order.
  network = network_file.parse("""
    junction a 1 52.00 5
    junction b 2 52.01 5
    junction c 3 52.02 5
    path a b 3000
    path a b 1500
    ferry b c 200 5 17:30
    """)
  var ride = started(trip_across(network, 60))
  expect ride.follow(cue.parse("2")) == 1 and ride.metres() == 3000
}

// A plain model, which looks for each cue in the list of turns. Returns false if it can't be
// followed.
fn Ride.follow_by_hand(edit self, number: Size?) -> Bool {
  here = @here().place.junction
  var choice = @turns.find_where(turn => turn.leg.is_errand())
  if number is some(wanted) {
    next = @trip.junction(here).exits.map(link => link.to)
    signed = next.filter(id => @trip.junction(id).number == wanted)
    if signed.is_empty() or signed.any(id => id != signed[0]) { return false }
    choice = @turns.find_where(turn => turn.leg.to().junction == signed[0])
  } else if not @errands_left().any(errand => errand.junction == here) {
    return true
  }

  @take_turn(choice else return false)
  true
}

test "typing a ride is the same as finding each of its turns in the list" (
  sketch: Sketch,
  errands: List<ErrandSketch>,
  choices: List<u8>,
) {
  trip = sketch.each_trip(errands)
  var ride = Ride.start(trip) else return
  var by_hand = copy ride, cues = List<Cue>(), count = 0
  for at, choice in choices {
    // Most cues are a number that's signposted where she is, so that the ride gets somewhere.
    exits = trip.junction(by_hand.here().place.junction).exits
    number: Size? = match choice % 8 {
      0 | 1 => none
      2 => choice % 3
      _ if exits.is_empty() => none
      else => trip.junction(exits[choice / 8 % exits.size].to).number
    }

    cues.push(if number is some(wanted) { :number("{wanted}") } else { :errand })
    if count == at and by_hand.follow_by_hand(number) { count += 1 }
  }

  expect ride.follow(cues) == count
  expect ride.legs == by_hand.legs and ride.turns == by_hand.turns
}
