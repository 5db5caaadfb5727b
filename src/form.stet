// A trip that's being filled in.
import ./clock { TimeOfWeek, hour, minute }
import ./errand { Errand, ErrandId, Errands, Hours, max_errand_minutes, max_errands }
import ./network { JunctionId, Minutes, Network, max_minutes }
import ./trip { Trip }
import ./wind { CalmSpeed, Compass, Force, Wind }

pub data Form {
  network: Frozen<Network>,
  start: JunctionId?,
  home: JunctionId?,
  leaves: TimeOfWeek,
  limit: Minutes,
  calm_speed: CalmSpeed,
  wind: Wind,
  errands: Errands = [],
}

// What she chooses a junction for. The errand after her last is a new one.
pub type Purpose = start | home | errand(ErrandId)

// The settings that she changes by steps. `stride` is how many steps a large change takes.
pub table Field | title: Str      | stride: Int {
  limit         | "Time to spend" | 15
  wind_from     | "Wind from"     | 1
  wind_force    | "Wind force"    | 1
  speed         | "Your speed"    | 1
  day           | "Day"           | 1
  leaves        | "Leaving at"    | 15
}

pub table ErrandField | title: Str | stride: Int {
  minutes             | "  Takes"  | 15
  hours               | "  Hours"  | 1
  opens               | "  Opens"  | 15
  closes              | "  Closes" | 15
}

// A row of the settings.
pub type Row = junction(Purpose) | trip(Field) | errand(ErrandId, ErrandField)

const suggested_errand_minutes = 10
const suggested_hours = Hours { opens: 9 * hour, closes: 18 * hour }

pub fn Form.rows(self) -> List<Row> {
  var rows: List<Row> = [:junction(:start), :junction(:home)]
  for field in Field.all { rows.push(:trip(field)) }
  for id, errand in @errands {
    rows.push(:junction(:errand(id)))
    for field in ErrandField.all {
      if errand.hours is not none or field is not :opens | :closes { rows.push(:errand(id, field)) }
    }
  }

  if @errands.size < max_errands { rows.push(:junction(:errand(@errands.size))) }
  rows
}

// There's none until she has chosen it, or for a new errand.
pub fn Form.junction_for(self, purpose: Purpose) -> JunctionId? {
  match purpose {
    :start => @start
    :home => @home
    :errand(id) => @errands.get(id)?.junction
  }
}

// Returns the errand that this row is a part of. The row that adds one has none yet.
pub fn Form.errand_on(self, row: Row) -> ErrandId? {
  match row {
    :junction(:errand(id)) | :errand(id, _) if id < @errands.size => id
    else => none
  }
}

pub fn Form.trip(self) -> Trip? {
  claim (result is none) == (@start is none or @home is none)
  claim if result is some(trip) {
    identical(trip.network, @network)
      and trip.start == @start
      and trip.home == @home
      and trip.leaves == @leaves
      and trip.limit == @limit
      and trip.calm_speed == @calm_speed
      and trip.wind == @wind
      and trip.errands == @errands
  }

  Trip {
    network: @network,
    start: try @start,
    home: try @home,
    leaves: @leaves,
    limit: @limit,
    calm_speed: @calm_speed,
    wind: @wind,
    errands: @errands,
  }
}

// Returns the row that she should look at next.
pub fn Form.next_row(self) -> Row {
  if @start is none { return :junction(:start) }
  if @home is none { return :junction(:home) }
  :trip(:limit)
}

// Once she has placed an errand, that's how long it takes.
pub fn Form.row_after(self, chosen: Purpose) -> Row {
  if chosen is :errand(id) { :errand(id, :minutes) } else { @next_row() }
}

// The clock and the compass go round, and the other fields stop at the ends of their ranges.
pub fn Form.adjust(edit self, field: Field, steps: Int) {
  match field {
    :limit => @limit = (@limit + steps).clamp(1, max_minutes)
    :wind_from => @wind.from = Compass.all[(Int(@wind.from) + steps).floor_mod(Compass.all.size)]
    :wind_force => @wind.force = Force.of(@wind.force + steps) else return
    :speed => @calm_speed = CalmSpeed.of(@calm_speed + steps) else return
    :day => @leaves = (@leaves + steps * clock.day).floor_mod(clock.week)
    :leaves => @leaves = (@leaves + steps * minute).floor_mod(clock.week)
  }
}

// Moves this errand, or adds it if it's the next. Returns false if another is at that junction.
pub fn Form.place_errand(edit self, id: ErrandId, junction: JunctionId) -> Bool {
  require id <= @errands.size

  if @errands.find_where(errand => errand.junction == junction) is some(there) {
    return there == id
  }

  var errands: List<Errand> = @errands
  if id < errands.size {
    errands[id].junction = junction
  } else {
    errands.push(Errand { junction, minutes: suggested_errand_minutes })
  }

  @errands = errands  // allow(slow-guard): there are at most three.
  true
}

pub fn Form.remove_errand(edit self, id: ErrandId) {
  @errands = @errands[..id] + @errands[id + 1..]  // allow(slow-guard): there are at most three.
}

pub fn Form.adjust_errand(edit self, id: ErrandId, field: ErrandField, steps: Int) {
  // allow(slow-guard): there are at most three.
  @errands[id] = adjusted(@errands[id], field, steps)
}

// The minutes and the hours stop where the errand would no longer fit between opening and closing.
fn adjusted(errand: Errand, field: ErrandField, steps: Int) -> Errand {
  takes = errand.minutes * minute
  match (field, errand.hours) {
    (:minutes, none) => Errand {
      ..errand,
      minutes: (errand.minutes + steps).clamp(1, max_errand_minutes),
    }
    (:minutes, some(hours)) => {
      most = min(max_errand_minutes, (hours.closes - hours.opens) / minute)
      Errand { ..errand, minutes: (errand.minutes + steps).clamp(1, most) }
    }
    (:hours, none) => Errand { ..errand, hours: suggested_hours }
    (:hours, some(_)) => Errand { ..errand, hours: none }
    (:opens, some(hours)) => {
      opens = (hours.opens + steps * minute).clamp(0, hours.closes - takes)
      Errand { ..errand, hours: Hours { ..hours, opens } }
    }
    (:closes, some(hours)) => {
      closes = (hours.closes + steps * minute).clamp(hours.opens + takes, clock.day - minute)
      Errand { ..errand, hours: Hours { ..hours, closes } }
    }
    (:opens | :closes, none) => errand
  }
}
