// Takes her ride again after she has been to the settings, as far as it still fits.
import ./ride { Ride }
import ./trip { Leg, Step, Trip }

// An errand is known by its junction, and drops out if the trip no longer has one there.
pub fn steps_to_keep(trip: Trip, legs: [Leg]) -> List<Step> {
  // No link is lost, added or swapped for another.
  claim result.filter(step => step is :link(_))
    == legs.filter(leg => leg.step is :link(_)).map(leg => leg.step)

  legs.filter_map(leg => match leg.step {
    :link(_) => some(leg.step)
    :errand(_) => trip.errand_at(leg.from.junction).map(id => Step.errand(id))
  })
}

// The ride has the very steps that were kept, and stops short only at one that's no longer offered.
pub spec fn retraces(ride: Ride, kept: [Step]) -> Bool {
  taken = ride.legs.size
  taken <= kept.size
    and (every i in 0..taken { ride.legs[i].step == kept[i] })
    and (taken == kept.size or every turn in ride.turns { turn.leg.step != kept[taken] })
}

// Takes an earlier ride's turns again, for as long as they're offered.
pub fn retake(edit ride: Ride, kept: [Step]) {
  require ride.legs.is_empty()
  claim retraces(ride, kept) and identical(ride.trip, old ride.trip)

  var draft = ride.draft()
  for at, step in kept {
    invariant draft.legs.size == at and every i in 0..at { draft.legs[i].step == kept[i] }

    if not draft.trip.steps_from(draft.here().place).has(step) { break }
    if not draft.take_first_offered([step]) { break }
  }

  ride.adopt(draft)
}
