// Follows a ride that she has typed, as far as it can be followed.
import ./cue { Cue }
import ./ride { Ride }
import ./trip { Leg, Stop, Trip, last_stop, stop_after }
import ./turn { turns_from }

// This leg is that of the first turn in the list that the cue means.
spec fn is_first_in_list(trip: Trip, from: Stop, cue: Cue, leg: Leg) -> Bool {
  if turns_from(trip, from) returns turns {
    any choice in 0..turns.size {
      turns[choice].leg == leg
        and cue.means(trip, from.place, leg.step)
        and every earlier in 0..choice { not cue.means(trip, from.place, turns[earlier].leg.step) }
    }
  }
}

// She'd get these very legs by finding each cue in the list of turns, and none could have meant
// another junction.
spec fn is_as_by_keys(trip: Trip, cues: [Cue], legs: [Leg]) -> Bool {
  cue = cues.last() else return legs.is_empty()
  earlier = cues[..cues.size - 1]
  end = stop_after(trip.first_stop(), legs, legs.size)
  before = stop_after(trip.first_stop(), legs, legs.size - 1)
  (cue.is_skipped(trip, end.place) and is_as_by_keys(trip, earlier, legs))
    or (legs.last() is some(leg)
      and not cue.is_ambiguous(trip, before.place)
      and is_first_in_list(trip, before, cue, leg)
      and is_as_by_keys(trip, earlier, legs[..legs.size - 1]))
}

spec fn cannot_be_followed(trip: Trip, from: Stop, cue: Cue) -> Bool {
  not cue.is_skipped(trip, from.place)
    and (cue.is_ambiguous(trip, from.place)
      or if turns_from(trip, from) returns turns {
        every turn in turns { not cue.means(trip, from.place, turn.leg.step) }
      })
}

// The ride has the turns of this many cues, and stops short only at one that can't be followed.
pub spec fn is_as_typed(ride: Ride, cues: [Cue], count: Int) -> Bool {
  0 <= count <= cues.size
    and is_as_by_keys(ride.trip, cues[..count], ride.legs)
    and (count == cues.size
      or cannot_be_followed(ride.trip, last_stop(ride.trip, ride.legs), cues[count]))
}

// Takes the turns that she typed, and returns how many of the cues could be followed.
pub fn follow(edit ride: Ride, cues: [Cue]) -> Size {
  require ride.legs.is_empty()
  claim is_as_typed(ride, cues, result) and identical(ride.trip, old ride.trip)

  var draft = ride.draft(), count: Size = 0
  for at, cue in cues {
    invariant count == at and is_as_by_keys(ride.trip, cues[..at], draft.legs)

    place = draft.here().place
    steps = cue.steps(ride.trip, place)
    is_skipped = cue is :errand and steps.is_empty()

    // Even if only one of two junctions with that number is offered, she may have meant the other.
    if cue.junctions(ride.trip, place).size > 1 { break }
    if not is_skipped and not draft.take_first_offered(steps) { break }
    count += 1
  }

  ride.adopt(draft)
  count
}
