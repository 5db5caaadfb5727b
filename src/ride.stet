// A ride that's being built one junction at a time.
import ./cue { Cue }
import ./errand { Errand, ErrandSet }
import ./latest { Latest, allowed_is_not_stranded }
import ./trip { Leg, Step, Stop, Trip, is_stranded, no_errand_is_missed, stop_after, time_passes }
import ./turn { Turn, first_offered, turns_from }

pub type Ride {
  pub readonly trip: Trip,
  pub readonly legs: List<Leg>,
  pub readonly turns: List<Turn>,
  pub readonly latest: Frozen<Latest>,
  pub readonly latest_if_open: Frozen<Latest>,
}
  claim @trip.can_ride(@trip.first_stop(), @legs) and @trip.never_lingers(@trip.first_stop(), @legs)

  // The choices depend on nothing but where she is and when, so going back restores them.
  claim @turns == turns_from(@trip, last_stop(@trip, @legs))

  claim @latest.is_right_for(@trip) and @latest_if_open.is_right_for(@trip.always_open())

  // She's never stranded.
  claim last_stop(@trip, @legs).time <= @trip.deadline()
  claim last_stop(@trip, @legs).place == @trip.goal() or @turns.size > 0

fn last_stop(trip: Trip, legs: [Leg]) -> Stop {
  if legs.last() is some(leg) { leg.end() } else { trip.first_stop() }
}

pub fn Ride.start(take trip: Trip) -> Ride? {
  claim if result is some(ride) { identical(ride.trip, trip) and ride.legs.is_empty() }
  claim if result is none {
    every way: List<Leg> { not trip.is_way_home(trip.first_stop(), way) }
  }

  turns = turns_from(trip, trip.first_stop())
  if turns.is_empty() and trip.first_stop().place != trip.goal() { return none }
  latest = Frozen.of(Latest.of(trip))
  latest_if_open = if trip.has_opening_hours() {
    Frozen.of(Latest.of(trip.always_open()))
  } else {
    latest
  }

  Ride { trip, legs: [], turns, latest, latest_if_open }
}

// The ride has the very steps that were kept, and stops short only at one that's no longer offered.
pub spec fn Ride.retraces(self, kept: [Step]) -> Bool {
  taken = @legs.size
  taken <= kept.size
    and (every i in 0..taken { @legs[i].step == kept[i] })
    and (taken == kept.size or every turn in @turns { turn.leg.step != kept[taken] })
}

// Takes an earlier ride's turns again, for as long as they're offered. The latest times say which
// are, so this needn't search from each of its junctions.
pub fn Ride.retake(edit self, kept: [Step]) {
  require @legs.is_empty()
  claim @retraces(kept) and identical(@trip, old @trip)

  legs = retimed(@trip, @latest, kept)
  if legs.is_empty() { return }
  proof is_in_time_unless_stranded(@trip, last_stop(@trip, legs))
  @turns = turns_from(@trip, last_stop(@trip, legs))
  @legs = legs
}

// Returns these steps at this trip's times, as far as they lead on from its start and leave a way
// home.
fn retimed(trip: Trip, latest: Latest, kept: [Step]) -> List<Leg> {
  proved require latest.is_right_for(trip)
  claim trip.can_ride(trip.first_stop(), result) and trip.never_lingers(trip.first_stop(), result)
  claim result.size <= kept.size and every i in 0..result.size { result[i].step == kept[i] }
  claim result.is_empty() or not is_stranded(trip, last_stop(trip, result))
  claim every turn: Turn {
    if result.size < kept.size and turn.gets_home(trip, last_stop(trip, result)) {
      turn.leg.step != kept[result.size]
    }
  }

  var legs = List<Leg>()
  for at, step in kept {
    invariant legs.size == at and every i in 0..at { legs[i].step == kept[i] }
    invariant trip.can_ride(trip.first_stop(), legs) and trip.never_lingers(trip.first_stop(), legs)
    invariant legs.is_empty() or not is_stranded(trip, last_stop(trip, legs))

    here = last_stop(trip, legs)
    if not trip.steps_from(here.place).has(step) { return legs }
    leg = trip.leg(here, step)
    proof time_passes(trip, trip.first_stop(), legs, legs.size)
    if not latest.allows(leg.end()) {
      proof stranding_leg_is_not_offered(trip, here, leg)
      return legs
    }

    proof allowed_is_not_stranded(trip, latest, leg.end())
    legs.push(leg)
  }

  legs
}

// This leg is that of the first turn in the list that the cue means.
spec fn is_first_in_list(trip: Trip, from: Stop, cue: Cue, leg: Leg) -> Bool {
  if turns_from(trip, from) returns turns {
    any choice in 0..turns.size {
      turns[choice].leg == leg
        and cue.means(trip, from.place, leg.step)
        and every earlier in 0..choice { not cue.means(trip, from.place, turns[earlier].leg.step) }
    }
  }
}

// She'd get these very legs by finding each cue in the list of turns, and none could have meant
// another junction.
spec fn is_as_by_keys(trip: Trip, cues: [Cue], legs: [Leg]) -> Bool {
  cue = cues.last() else return legs.is_empty()
  earlier = cues[..cues.size - 1]
  end = stop_after(trip.first_stop(), legs, legs.size)
  before = stop_after(trip.first_stop(), legs, legs.size - 1)
  (cue.is_skipped(trip, end.place) and is_as_by_keys(trip, earlier, legs))
    or (legs.last() is some(leg)
      and not cue.is_ambiguous(trip, before.place)
      and is_first_in_list(trip, before, cue, leg)
      and is_as_by_keys(trip, earlier, legs[..legs.size - 1]))
}

spec fn cannot_be_followed(trip: Trip, from: Stop, cue: Cue) -> Bool {
  not cue.is_skipped(trip, from.place)
    and (cue.is_ambiguous(trip, from.place)
      or if turns_from(trip, from) returns turns {
        every turn in turns { not cue.means(trip, from.place, turn.leg.step) }
      })
}

// The ride has the turns of this many cues, and stops short only at one that can't be followed.
pub spec fn Ride.follows(self, cues: [Cue], count: Int) -> Bool {
  0 <= count <= cues.size
    and is_as_by_keys(@trip, cues[..count], @legs)
    and (count == cues.size or cannot_be_followed(@trip, last_stop(@trip, @legs), cues[count]))
}

// Takes the turns that she typed, and returns how many of the cues could be followed.
pub fn Ride.follow(edit self, cues: [Cue]) -> Size {
  require @legs.is_empty()
  claim @follows(cues, result) and identical(@trip, old @trip)

  (legs, count) = cued_legs(@trip, @latest, cues)
  proof is_in_time_unless_stranded(@trip, last_stop(@trip, legs))
  if not legs.is_empty() { @turns = turns_from(@trip, last_stop(@trip, legs)) }
  @legs = legs
  count
}

fn cued_legs(trip: Trip, latest: Latest, cues: [Cue]) -> (List<Leg>, Size) {
  proved require latest.is_right_for(trip)
  claim trip.can_ride(trip.first_stop(), result.0)
    and trip.never_lingers(trip.first_stop(), result.0)
  claim result.0.is_empty() or not is_stranded(trip, last_stop(trip, result.0))
  claim result.1 <= cues.size and is_as_by_keys(trip, cues[..result.1], result.0)
  claim result.1 == cues.size or cannot_be_followed(trip, last_stop(trip, result.0), cues[result.1])

  var legs = List<Leg>()
  for at, cue in cues {
    invariant trip.can_ride(trip.first_stop(), legs) and trip.never_lingers(trip.first_stop(), legs)
    invariant legs.is_empty() or not is_stranded(trip, last_stop(trip, legs))
    invariant is_as_by_keys(trip, cues[..at], legs)

    here = last_stop(trip, legs)
    proof time_passes(trip, trip.first_stop(), legs, legs.size)
    steps = cue.steps(trip, here.place)
    if cue is :errand and steps.is_empty() { continue }

    // Even if only one of two junctions with that number is offered, she may have meant the other.
    if cue.junctions(trip, here.place).size > 1 { return (legs, at) }
    leg = first_offered(trip, latest, here, steps) else return (legs, at)
    proof allowed_is_not_stranded(trip, latest, leg.end())
    legs.push(leg)
  }

  (legs, cues.size)
}

proof fn is_in_time_unless_stranded(trip: Trip, stop: Stop) {
  claim is_stranded(trip, stop) or stop.time <= trip.deadline()

  prove every way: List<Leg> {
    if trip.is_way_home(stop, way) { stop.time <= trip.deadline() }
  } by {
    time_passes(trip, stop, way, way.size)
  }
}

// A turn by the same step would arrive no sooner, so its way home would do for this leg too.
proof fn stranding_leg_is_not_offered(trip: Trip, from: Stop, leg: Leg) {
  require leg.follows(from), trip.is_prompt(from, leg), is_stranded(trip, leg.end())
  claim every turn: Turn {
    if turn.gets_home(trip, from) { turn.leg.step != leg.step }
  }
}

pub fn Ride.here(self) -> Stop {
  claim result == stop_after(@trip.first_stop(), @legs, @legs.size)

  last_stop(@trip, @legs)
}

// She's home, with every errand done.
pub fn Ride.is_at_goal(self) -> Bool { @here().place == @trip.goal() }

// Only a finished ride may be printed.
pub fn Ride.is_finished(self) -> Bool {
  claim result == (@legs.last() is some(leg) and leg.to() == @trip.goal())

  @is_at_goal() and not @legs.is_empty()
}

pub fn Ride.errands_left(self) -> List<Errand> {
  var left = List<Errand>()
  for id, errand in @trip.errands {
    if @here().place.left.has(id) { left.push(errand) }
  }

  left
}

pub fn Ride.metres(self) -> Int { @legs.sum(leg => leg.metres()) }

pub fn Ride.find_turn(self, step: Step) -> Size? {
  claim if result is some(choice) { choice < @turns.size and @turns[choice].leg.step == step }
  claim if result is none {
    every turn in @turns { turn.leg.step != step }
  }

  @turns.find_where(turn => turn.leg.step == step)
}

pub fn Ride.take_turn(edit self, choice: Size) {
  require choice < @turns.size
  claim @legs == old @legs + [(old @turns)[choice].leg] and identical(@trip, old @trip)

  // The turn has a way home, so it ends before the deadline.
  proof is_in_time_unless_stranded(@trip, @turns[choice].leg.end())
  @legs.push(@turns[choice].leg)
  @turns = turns_from(@trip, last_stop(@trip, @legs))
}

// Takes this turn, and then the quickest way home.
pub fn Ride.head_home(edit self, choice: Size) {
  require choice < @turns.size
  claim @here() == Stop { place: @trip.goal(), time: (old @turns)[choice].home_by }
  claim @legs == old @legs + [(old @turns)[choice].leg] + (old @turns)[choice].way_home
  claim identical(@trip, old @trip)

  turn = @turns[choice]
  @legs.push(turn.leg)
  @legs.extend(turn.way_home)
  @turns = turns_from(@trip, last_stop(@trip, @legs))
}

// Returns the leg that was undone, or none at the start.
pub fn Ride.go_back(edit self) -> Leg? {
  claim result == (old @legs).last() and identical(@trip, old @trip)
  claim @legs == (old @legs)[..max(old @legs.size - 1, 0)]
  claim if result is some(leg) {
    any turn in @turns { turn.leg.step == leg.step }
  }

  // She has a way home now, and the undone leg makes it one from the junction before.
  spec way_home = if @is_at_goal() { [] } else { [@turns[0].leg] + @turns[0].way_home }
  prove @trip.is_way_home(@here(), way_home)
  undone = try @legs.pop()
  @turns = turns_from(@trip, last_stop(@trip, @legs))
  proof time_passes(@trip, last_stop(@trip, @legs), [undone] + way_home, way_home.size + 1)
  undone
}

pub proof fn same_legs_give_same_choices(earlier: Ride, later: Ride) {
  require identical(earlier.trip, later.trip), earlier.legs == later.legs
  claim earlier.turns == later.turns
}

pub proof fn a_finished_ride_does_each_errand_once(ride: Ride) {
  require ride.is_finished()
  claim ride.trip.does_errands(ErrandSet.all_of(ride.trip.errands), ride.legs)

  no_errand_is_missed(ride.trip, ride.trip.first_stop(), ride.legs)
}
