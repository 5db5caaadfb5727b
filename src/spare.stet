// The time to spare in the list of turns, where any way home counts. The strip's is a different
// figure, which is in last_chance.stet.
import ./clock { minute }
import ./ride { Ride }
import ./trip { Stop, is_stranded, time_passes }
import ./turn { Turn }

// Returns how many seconds before the deadline the quickest way by this turn gets her home.
pub fn time_left_at_home(ride: Ride, turn: Turn) -> Int {
  claim result == ride.trip.leaves + 60 * ride.trip.limit - turn.home_by

  ride.trip.deadline() - turn.home_by
}

// Returns the turn's time to spare. That's her time left at home, cut short if a ferry or opening
// hours mean that she couldn't stop for so long at the turn's junction. For an errand, it's a stop
// after it ends.
pub fn after_turn(ride: Ride, turn: Turn) -> Int {
  claim if ride.turns.has(turn) { 0 <= result <= ride.trip.deadline() - turn.home_by }

  // She can stop there for that long, and no longer unless it's all that she'd have left at home.
  claim every ready: Stop {
    if ride.turns.has(turn) and ready.place == turn.leg.to() {
      stopped = ready.time - turn.leg.arrives
      (if stopped <= result { not is_stranded(ride.trip, ready) })
        and if result < min(stopped, ride.trip.deadline() - turn.home_by) {
          is_stranded(ride.trip, ready)
        }
    }
  }

  proof time_passes(ride.trip, ride.trip.first_stop(), ride.legs, ride.legs.size)
  latest = ride.latest.at(turn.leg.to()) else panic("an offered turn has a way home")
  min(time_left_at_home(ride, turn), latest - turn.leg.arrives)
}

// Returns whether she could stop for a minute longer than is shown, were the errands always open.
pub fn is_cut_by_hours(ride: Ride, turn: Turn) -> Bool {
  claim every ready: Stop {
    if ride.turns.has(turn)
        and ready.place == turn.leg.to()
        and ready.time == turn.leg.arrives + (after_turn(ride, turn) / 60 + 1) * 60 {
      result == not is_stranded(ride.trip.always_open(), ready)
    }
  }

  proof time_passes(ride.trip, ride.trip.first_stop(), ride.legs, ride.legs.size)
  longer = (after_turn(ride, turn) / minute + 1) * minute
  ride.latest_if_open.allows(Stop { place: turn.leg.to(), time: turn.leg.arrives + longer })
}
