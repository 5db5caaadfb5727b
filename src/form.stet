// A trip that's being filled in.
import ./clock { TimeOfWeek }
import ./errand { Errands }
import ./network { JunctionId, Minutes, Network, max_minutes }
import ./trip { Trip }
import ./wind { CalmSpeed, Compass, Force, Wind }

pub data Form {
  network: Frozen<Network>,
  start: JunctionId?,
  home: JunctionId?,
  leaves: TimeOfWeek,
  limit: Minutes,
  calm_speed: CalmSpeed,
  wind: Wind,
  errands: Errands = [],
}

// `stride` is how many steps a large change takes.
pub table Field | title: Str      | stride: Int {
  start         | "From"          | 1
  home          | "Home"          | 1
  limit         | "Time to spend" | 15
  wind_from     | "Wind from"     | 1
  wind_force    | "Wind force"    | 1
  speed         | "Your speed"    | 1
  day           | "Day"           | 1
  leaves        | "Leaving at"    | 15
}

pub fn Form.trip(self) -> Trip? {
  claim (result is none) == (@start is none or @home is none)
  claim if result is some(trip) {
    identical(trip.network, @network)
      and trip.start == @start
      and trip.home == @home
      and trip.leaves == @leaves
      and trip.limit == @limit
      and trip.calm_speed == @calm_speed
      and trip.wind == @wind
      and trip.errands == @errands
  }

  Trip {
    network: @network,
    start: try @start,
    home: try @home,
    leaves: @leaves,
    limit: @limit,
    calm_speed: @calm_speed,
    wind: @wind,
    errands: @errands,
  }
}

// Returns the field that she should look at next.
pub fn Form.next_field(self) -> Field {
  if @start is none { :start } else if @home is none { :home } else { :limit }
}

// The clock and the compass go round, and the other fields stop at the ends of their ranges.
pub fn Form.adjust(edit self, field: Field, steps: Int) {
  match field {
    :start | :home => {}
    :limit => @limit = (@limit + steps).clamp(1, max_minutes)
    :wind_from => @wind.from = Compass.all[(Int(@wind.from) + steps).floor_mod(Compass.all.size)]
    :wind_force => @wind.force = Force.of(@wind.force + steps) else return
    :speed => @calm_speed = CalmSpeed.of(@calm_speed + steps) else return
    :day => @leaves = (@leaves + steps * clock.day).floor_mod(clock.week)
    :leaves => @leaves = (@leaves + steps * clock.minute).floor_mod(clock.week)
  }
}
