// Takes many turns in a row, as a kept or a typed ride does. A Ride would search for its list of
// turns at each junction, but the latest times are enough to say whether a step is offered.
import ./latest { Latest, allowed_is_not_stranded }
import ./trip { Leg, Step, Stop, Trip, is_stranded, last_stop, time_passes }
import ./turn { first_offered, turns_from }

// A ride without its list of turns.
pub type Draft { pub readonly trip: Trip, pub readonly legs: List<Leg>, latest: Frozen<Latest> }
  claim @trip.can_ride(@trip.first_stop(), @legs) and @trip.never_lingers(@trip.first_stop(), @legs)
  claim @legs.is_empty() or not is_stranded(@trip, last_stop(@trip, @legs))
  claim @latest.is_right_for(@trip)

pub fn Draft.new(take trip: Trip, take latest: Frozen<Latest>) -> Draft {
  proved require latest.is_right_for(trip)

  Draft { trip, legs: [], latest }
}

pub fn Draft.here(self) -> Stop { last_stop(@trip, @legs) }

// Takes the first turn in the list that's by one of these steps. Returns false if there's none.
pub fn Draft.take_first_offered(edit self, steps: [Step]) -> Bool {
  proved require every step in steps { @trip.has_step(@here().place, step) }
  claim identical(@trip, old @trip)
  claim if result {
    @legs.last() is some(leg) and @legs == old @legs + [leg] and steps.has(leg.step)
  } else {
    @legs == old @legs
  }

  claim if turns_from(old @trip, old @here()) returns turns {
    first = turns.first_where(turn => steps.has(turn.leg.step))?.leg
    first == if result { @legs.last() } else { none }
  }

  proof time_passes(@trip, @trip.first_stop(), @legs, @legs.size)
  leg = first_offered(@trip, @latest, @here(), steps) else return false
  proof allowed_is_not_stranded(@trip, @latest, leg.end())
  @legs.push(leg)
  true
}
