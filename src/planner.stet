// A ride, with the turn that the cursor is on.
import ./map { Zoom }
import ./ride { Ride }
import ./turn { Turn }

pub data Planner {
  ride: Ride,
  selected: Size = 0,
  zoom: Zoom = :whole_ride,
  wants_strip: Bool = false,
}

// There's none when she's home with no time for another loop.
pub fn Planner.selected_turn(self) -> read Turn? { @ride.turns.get(@selected) }

pub fn Planner.take_turn(edit self, choice: Size) {
  @ride.take_turn(choice)
  @selected = 0
}

pub fn Planner.head_home(edit self) {
  @ride.head_home(@selected)
  @selected = 0
}

// The selection goes back to the turn that she took.
pub fn Planner.go_back(edit self) {
  undone = @ride.go_back() else return
  @selected = @ride.find_turn(undone.step) else panic("a leg that's undone is offered again")
}

pub fn Planner.toggle_zoom(edit self) {
  @zoom = match @zoom {
    :whole_ride => :next_turns
    :next_turns => :whole_ride
  }
}
