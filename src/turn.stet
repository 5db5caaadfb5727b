// Which turns she's offered at a stop: those that leave a way home in time, the soonest home first.
import ./clock { Time }
import ./latest { Latest, allowed_is_not_stranded }
import ./search { quickest_way_home }
import ./trip { Leg, Step, Stop, Trip, is_stranded, stop_after, time_passes }

// A next junction or an errand, with the quickest way home from there and the time when that ends.
pub data Turn { leg: Leg, way_home: List<Leg>, home_by: Time }

pub spec fn Turn.gets_home(self, trip: Trip, from: Stop) -> Bool {
  trip.is_possible(@leg)
    and @leg.follows(from)
    and trip.is_way_home(@leg.end(), @way_home)
    and @home_by == stop_after(@leg.end(), @way_home, @way_home.size).time
}

spec fn Turn.never_lingers(self, trip: Trip, from: Stop) -> Bool {
  trip.is_prompt(from, @leg) and trip.never_lingers(@leg.end(), @way_home)
}

pub fn turns_from(trip: Trip, from: Stop) -> List<Turn> {
  claim every turn in result {
    turn.gets_home(trip, from) and turn.never_lingers(trip, from)
  }

  claim every turn in result { turn.leg == trip.leg(from, turn.leg.step) }

  // The turn that gets home soonest comes first.
  claim every i in 1..result.size { result[i - 1].home_by <= result[i].home_by }

  // Among those that get home at the same time, an errand comes first.
  claim every i in 1..result.size {
    if result[i].leg.is_errand() and not result[i - 1].leg.is_errand() {
      result[i - 1].home_by < result[i].home_by
    }
  }

  // However she could get home in time, its first step is offered, and gets her home no later.
  claim every way: List<Leg> {
    if way.size > 0 and trip.is_way_home(from, way) { is_offered(result, way) }
  }

  var turns = List<Turn>()
  steps = trip.steps_from(from.place)
  for at, step in steps {
    invariant every turn in turns {
      turn.gets_home(trip, from) and turn.never_lingers(trip, from)
    }

    invariant every way: List<Leg> {
      if way.size > 0 and trip.is_way_home(from, way) and steps[..at].has(way[0].step) {
        is_offered(turns, way)
      }
    }

    leg = trip.leg(from, step)
    prove every way: List<Leg> {
      if way.size > 0 and trip.is_way_home(from, way) and way[0].step == step {
        leg.arrives <= way[0].arrives and trip.is_way_home(leg.end(), way[1..])
      }
    }

    way_home = quickest_way_home(trip, leg.end()) else continue
    home_by = way_home.last()?.arrives else leg.arrives
    turns.push(Turn { leg, way_home, home_by })
  }

  turns.sorted_by(turn => (turn.home_by, not turn.leg.is_errand()))
}

spec fn is_offered(turns: [Turn], way: [Leg]) -> Bool {
  way.size > 0 and any turn in turns {
    turn.leg.step == way[0].step and turn.home_by <= way[way.size - 1].arrives
  }
}

// Returns the leg of the first turn in the list that takes one of these steps. Only the list's
// order takes a search, so there's none unless several of them are offered.
pub fn first_offered(trip: Trip, latest: Latest, from: Stop, steps: [Step]) -> Leg? {
  proved require latest.is_right_for(trip) and from.time >= trip.leaves
  proved require every step in steps { trip.has_step(from.place, step) }
  claim if result is some(leg) {
    steps.has(leg.step)
      and trip.is_possible(leg)
      and leg.follows(from)
      and trip.is_prompt(from, leg)
      and latest.allows(leg.end())
  }

  claim if turns_from(trip, from) returns turns {
    result == turns.first_where(turn => steps.has(turn.leg.step))?.leg
  }

  offered = steps.filter_map(step => {
    leg = trip.leg(from, step)
    if latest.allows(leg.end()) { leg } else { none }
  })

  prove every turn in turns_from(trip, from) {
    if steps.has(turn.leg.step) { offered.has(turn.leg) }
  } by {
    prove not is_stranded(trip, turn.leg.end())
    prove latest.allows(turn.leg.end())
  }

  if offered.size <= 1 {
    proof if offered is [leg] {
      allowed_is_not_stranded(trip, latest, leg.end())
      is_offered_unless_stranded(trip, from, turns_from(trip, from), leg)
    }

    return offered.first()
  }

  turns_from(trip, from).first_where(turn => steps.has(turn.leg.step))?.leg
}

// A leg with a way home after it begins one, so the list has a turn by its step.
proof fn is_offered_unless_stranded(trip: Trip, from: Stop, turns: [Turn], leg: Leg) {
  require trip.is_possible(leg), leg.follows(from)
  require every way: List<Leg> {
    if way.size > 0 and trip.is_way_home(from, way) { is_offered(turns, way) }
  }

  spec end = stop_after(from, [leg], 1)
  claim is_stranded(trip, end) or any turn in turns { turn.leg.step == leg.step }

  prove every way: List<Leg> {
    if trip.is_way_home(end, way) {
      any turn in turns { turn.leg.step == leg.step }
    }
  } by {
    prove trip.is_way_home(from, [leg] + way)
    time_passes(trip, from, [leg] + way, way.size + 1)
    prove is_offered(turns, [leg] + way)
  }
}
