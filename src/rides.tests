// Starts rides and takes their turns, for the tests of several modules.
import ./ride { Ride }
import ./trip { Trip }

pub fn started(take trip: Trip) -> Ride {
  Ride.start(trip) else panic("there should be a way home")
}

// She has taken this turn from the start, and then the quickest way home.
pub fn ridden_home(take trip: Trip, choice: Size = 0) -> Ride {
  var ride = started(trip)
  ride.head_home(choice)
  ride
}

// Takes a turn for each generated choice, for as long as there are any.
pub fn wander(edit ride: Ride, choices: [u8]) {
  for choice in choices {
    if ride.turns.is_empty() { break }
    ride.take_turn(choice % ride.turns.size)
  }
}
