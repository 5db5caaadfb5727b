// A ride that's being built one junction at a time.
import ./draft { Draft }
import ./errand { Errand, ErrandSet }
import ./latest { Latest }
import ./trip {
  Leg, Step, Stop, Trip, is_in_time_unless_stranded, last_stop, no_errand_is_missed, stop_after,
  time_passes,
}
import ./turn { Turn, turns_from }

pub type Ride {
  pub readonly trip: Trip,
  pub readonly legs: List<Leg>,
  pub readonly turns: List<Turn>,
  pub readonly latest: Frozen<Latest>,
  pub readonly latest_if_open: Frozen<Latest>,
}
  claim @trip.can_ride(@trip.first_stop(), @legs) and @trip.never_lingers(@trip.first_stop(), @legs)

  // The choices depend on nothing but where she is and when, so going back restores them.
  claim @turns == turns_from(@trip, last_stop(@trip, @legs))

  claim @latest.is_right_for(@trip) and @latest_if_open.is_right_for(@trip.always_open())

  // She's never stranded.
  claim last_stop(@trip, @legs).time <= @trip.deadline()
  claim last_stop(@trip, @legs).place == @trip.goal() or @turns.size > 0

pub fn Ride.start(take trip: Trip) -> Ride? {
  claim if result is some(ride) { identical(ride.trip, trip) and ride.legs.is_empty() }
  claim if result is none {
    every way: List<Leg> { not trip.is_way_home(trip.first_stop(), way) }
  }

  turns = turns_from(trip, trip.first_stop())
  if turns.is_empty() and trip.first_stop().place != trip.goal() { return none }
  latest = Frozen.of(Latest.of(trip))
  latest_if_open = if trip.has_opening_hours() {
    Frozen.of(Latest.of(trip.always_open()))
  } else {
    latest
  }

  Ride { trip, legs: [], turns, latest, latest_if_open }
}

pub fn Ride.here(self) -> Stop {
  claim result == stop_after(@trip.first_stop(), @legs, @legs.size)

  last_stop(@trip, @legs)
}

// She's home, with every errand done.
pub fn Ride.is_at_goal(self) -> Bool { @here().place == @trip.goal() }

// Only a finished ride may be printed.
pub fn Ride.is_finished(self) -> Bool {
  claim result == (@legs.last() is some(leg) and leg.to() == @trip.goal())

  @is_at_goal() and not @legs.is_empty()
}

pub fn Ride.errands_left(self) -> List<Errand> {
  var left = List<Errand>()
  for id, errand in @trip.errands {
    if @here().place.left.has(id) { left.push(errand) }
  }

  left
}

pub fn Ride.metres(self) -> Int { @legs.sum(leg => leg.metres()) }

pub fn Ride.find_turn(self, step: Step) -> Size? {
  claim if result is some(choice) { choice < @turns.size and @turns[choice].leg.step == step }
  claim if result is none {
    every turn in @turns { turn.leg.step != step }
  }

  @turns.find_where(turn => turn.leg.step == step)
}

pub fn Ride.take_turn(edit self, choice: Size) {
  require choice < @turns.size
  claim @legs == old @legs + [(old @turns)[choice].leg] and identical(@trip, old @trip)

  // The turn has a way home, so it ends before the deadline.
  proof is_in_time_unless_stranded(@trip, @turns[choice].leg.end())
  @legs.push(@turns[choice].leg)
  @turns = turns_from(@trip, last_stop(@trip, @legs))
}

// Takes this turn, and then the quickest way home.
pub fn Ride.head_home(edit self, choice: Size) {
  require choice < @turns.size
  claim @here() == Stop { place: @trip.goal(), time: (old @turns)[choice].home_by }
  claim @legs == old @legs + [(old @turns)[choice].leg] + (old @turns)[choice].way_home
  claim identical(@trip, old @trip)

  turn = @turns[choice]
  @legs.push(turn.leg)
  @legs.extend(turn.way_home)
  @turns = turns_from(@trip, last_stop(@trip, @legs))
}

// Returns an empty draft of this trip.
pub fn Ride.draft(self) -> Draft { Draft.new(@trip, @latest) }

// Takes all of a draft's turns at once, from the start.
pub fn Ride.adopt(edit self, take draft: Draft) {
  proved require @legs.is_empty() and identical(draft.trip, @trip)
  claim @legs == draft.legs and identical(@trip, old @trip)

  if draft.legs.is_empty() { return }
  proof is_in_time_unless_stranded(@trip, draft.here())
  @turns = turns_from(@trip, draft.here())
  @legs = draft.legs
}

// Returns the leg that was undone, or none at the start.
pub fn Ride.go_back(edit self) -> Leg? {
  claim result == (old @legs).last() and identical(@trip, old @trip)
  claim @legs == (old @legs)[..max(old @legs.size - 1, 0)]
  claim if result is some(leg) {
    any turn in @turns { turn.leg.step == leg.step }
  }

  // She has a way home now, and the undone leg makes it one from the junction before.
  spec way_home = if @is_at_goal() { [] } else { [@turns[0].leg] + @turns[0].way_home }
  prove @trip.is_way_home(@here(), way_home)
  undone = try @legs.pop()
  @turns = turns_from(@trip, last_stop(@trip, @legs))
  proof time_passes(@trip, last_stop(@trip, @legs), [undone] + way_home, way_home.size + 1)
  undone
}

pub proof fn same_legs_give_same_choices(earlier: Ride, later: Ride) {
  require identical(earlier.trip, later.trip), earlier.legs == later.legs
  claim earlier.turns == later.turns
}

pub proof fn a_finished_ride_does_each_errand_once(ride: Ride) {
  require ride.is_finished()
  claim ride.trip.does_errands(ErrandSet.all_of(ride.trip.errands), ride.legs)

  no_errand_is_missed(ride.trip, ride.trip.first_stop(), ride.legs)
}
