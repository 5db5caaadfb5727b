// Draws the network around a ride, with north at the top. Lines are made of Braille dots, of which
// a cell has two across and four down, so they're about as far apart in both directions.
import extra/tui { Frame, Style }
import ./network { Junction, JunctionId, Network, Position }
import ./ride { Ride }
import ./trip { Leg, Trip }
import ./turn { Turn }

pub type Zoom = whole_ride | next_turns

pub const ridden_style = Style { color: :green }
pub const way_home_style = Style { color: :magenta }
pub const errand_style = Style { color: :cyan }
const turn_style = Style { color: :yellow, bold: true }
const faint_style = Style { dim: true }
const ferry_style = Style { color: :blue }

// With less room than this, the network would be a wall of numbers, so just the ride is drawn.
const cells_per_junction = 12

// The bit of a Braille character that's the dot in each row and column.
const dot_bits: [[u8; 2]; 4] = [[0x01, 0x08], [0x02, 0x10], [0x04, 0x20], [0x40, 0x80]]

// In dots, from the top left corner.
type Point { x: F64, y: F64 }

type Viewport { center: Position, dots_per_degree: F64, width: F64, height: F64 }

// The dots of one color, for each cell that has any.
type Layer { cells: Map<(Int, Int), u8> = Map() }

pub fn draw(edit frame: Frame, ride: Ride, selected: read Turn?, zoom: Zoom) {
  trip = ride.trip
  viewport = Viewport.around(must_show(ride, zoom).map(id => trip.junction(id).position), frame)
  in_sight =
    trip.network.junctions.count(each => viewport.dot(viewport.point(each.position)) is not none)
  shows_network = in_sight * cells_per_junction <= frame.columns * frame.rows
  if shows_network { draw_links(edit frame, viewport, trip.network) }
  if selected is some(turn) {
    draw_legs(edit frame, viewport, trip, turn.way_home, way_home_style)
  }

  draw_legs(edit frame, viewport, trip, ride.legs, ridden_style)
  if selected is some(turn) {
    draw_legs(edit frame, viewport, trip, [turn.leg], turn_style)
  }

  // Where there's no room for two signs, the one that's put up first stays.
  errands = ride.errands_left().map(errand => errand.junction)
  var signs = Signs { viewport, network: trip.network, errands }
  signs.put(edit frame, ride.here().place.junction, Style { ..ridden_style, reverse: true })

  if selected is some(turn) {
    signs.put(edit frame, turn.leg.to().junction, Style { ..turn_style, reverse: true })
  }

  signs.put(edit frame, trip.home, Style { ..way_home_style, reverse: true })
  for junction in errands { signs.put(edit frame, junction, errand_style) }
  for turn in ride.turns { signs.put(edit frame, turn.leg.to().junction, turn_style) }

  if shows_network {
    for leg in ride.legs { signs.put(edit frame, leg.from.junction, ridden_style) }

    for id: JunctionId, _ in trip.network.junctions { signs.put(edit frame, id, faint_style) }
  }
}

// This doesn't depend on the selection, so the map stays still while the cursor moves.
fn must_show(ride: Ride, zoom: Zoom) -> List<JunctionId> {
  here = ride.here().place.junction
  var ids = [here] + ride.trip.junction(here).exits.map(link => link.to)
  if zoom is :whole_ride {
    ids.extend(ride.legs.map(leg => leg.from.junction))
    for turn in ride.turns { ids.extend(turn.way_home.map(leg => leg.to().junction)) }
  }

  ids
}

fn Viewport.around(positions: [Position], frame: Frame) -> Viewport {
  var low = positions[0], high = positions[0]
  for position in positions {
    low.latitude = min(low.latitude, position.latitude)
    low.longitude = min(low.longitude, position.longitude)
    high.latitude = max(high.latitude, position.latitude)
    high.longitude = max(high.longitude, position.longitude)
  }

  center = Position {
    latitude: (low.latitude + high.latitude) / 2.0,
    longitude: (low.longitude + high.longitude) / 2.0,
  }

  // The margins leave room for a sign at the edge. The least span, of about a kilometre, gives a
  // single point a scale.
  (width, height) = (F64(frame.columns * 2), F64(frame.rows * 4))
  (east, north) = low.offset_to(high)
  across = max(width * 0.95 - 8.0, 1.0) / max(east, 0.01)
  down = max(height - 4.0, 1.0) / max(north, 0.01)
  Viewport { center, dots_per_degree: min(across, down), width, height }
}

fn Viewport.point(self, position: Position) -> Point {
  (east, north) = @center.offset_to(position)
  Point { x: @width / 2.0 + east * @dots_per_degree, y: @height / 2.0 - north * @dots_per_degree }
}

// Returns none if the point is out of sight.
fn Viewport.dot(self, point: Point) -> (Int, Int)? {
  if not (0.0 <= point.x < @width and 0.0 <= point.y < @height) { return none }
  x = point.x.floor().to_int() else panic("a point in sight is finite")
  y = point.y.floor().to_int() else panic("a point in sight is finite")
  (x, y)
}

fn draw_links(edit frame: Frame, viewport: Viewport, network: Network) {
  points = network.junctions.map(junction => viewport.point(junction.position))
  var paths = Layer {}, ferries = Layer {}
  for from, junction in network.junctions {
    for link in junction.exits {
      if link.ferry is none {
        paths.add_line(viewport, points[from], points[Int(link.to)], spacing: 3.0)
      } else {
        ferries.add_line(viewport, points[from], points[Int(link.to)])
      }
    }
  }

  paths.draw(edit frame, faint_style)
  ferries.draw(edit frame, ferry_style)
}

fn draw_legs(edit frame: Frame, viewport: Viewport, trip: Trip, legs: [Leg], style: Style) {
  var layer = Layer {}
  for leg in legs {
    from = viewport.point(trip.junction(leg.from.junction).position)
    layer.add_line(viewport, from, viewport.point(trip.junction(leg.to().junction).position))
  }

  layer.draw(edit frame, style)
}

fn Layer.add_line(edit self, viewport: Viewport, from: Point, to: Point, spacing: F64 = 1.0) {
  if max(from.x, to.x) < 0.0 or min(from.x, to.x) >= viewport.width { return }
  if max(from.y, to.y) < 0.0 or min(from.y, to.y) >= viewport.height { return }

  length = max((to.x - from.x).abs(), (to.y - from.y).abs())
  steps = (length / spacing).ceil().to_int() else panic("points are finite")
  for step in 1..steps {
    share = F64(step) / F64(steps)
    point = Point { x: from.x + (to.x - from.x) * share, y: from.y + (to.y - from.y) * share }
    (x, y) = viewport.dot(point) else continue
    @cells.get_or_insert((x / 2, y / 4), 0) |= dot_bits[y % 4][x % 2]
  }
}

fn Layer.draw(self, edit frame: Frame, style: Style) {
  for (column, row), bits in @cells {
    braille = Char.of(0x2800 + u32(bits)) else panic("Braille has a character for each byte")
    frame.put(column, row, "{braille}", style)
  }
}

type Signs {
  viewport: Viewport,
  network: Frozen<Network>,
  errands: List<JunctionId>,
  taken: Set<(Int, Int)> = Set(),
  shown: Set<JunctionId> = Set(),
}

// An errand's sign has a star, and moves by a row rather than be crowded out.
fn Signs.put(edit self, edit frame: Frame, id: JunctionId, style: Style) {
  junction = @network.junctions[id]
  (x, y) = @viewport.dot(@viewport.point(junction.position)) else return
  if @shown.has(id) { return }

  is_errand = @errands.has(id)
  sign = if is_errand { "{junction.sign()}*" } else { junction.sign() }
  (first, row) = ((x + 1) / 2 - sign.size / 2, y / 4)
  rows = [row, row - 1, row + 1]
  free_row = rows[..if is_errand { 3 } else { 1 }].first_where(
    each => @has_room(frame, first, each, sign.size)
  ) else return
  for column in first..first + sign.size { @taken.add((column, free_row)) }
  @shown.add(id)
  frame.put(first, free_row, sign, style)
}

// A sign is drawn whole and clear of the others, or not at all, since half of a number or two run
// together would read as another number.
fn Signs.has_room(self, frame: Frame, first: Int, row: Int, width: Size) -> Bool {
  0 <= first <= frame.columns - width
    and 0 <= row < frame.rows
    and every column in first - 1..=first + width { not @taken.has((column, row)) }
}
