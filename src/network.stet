// Numbered junctions, and the paths and ferries that link them.
import unicode
import ./clock
import ./timetable { Timetable }

// Many junctions have the same number on their signs, so only an id stands for a junction. It's a
// type of its own, and a number can't be used as one.
pub type JunctionId = index of Network.junctions

pub type Metres = Int where 1 <= it <= 40_000_000  // once around the earth

pub const max_minutes = clock.day / clock.minute
pub type Minutes = Int where 1 <= it <= max_minutes

// Degrees clockwise from north.
pub type Bearing = Int where 0 <= it < 360

pub data Position { latitude: F64, longitude: F64 }
pub data Ferry { crossing: Minutes, timetable: Timetable }

// A link runs one way. It's a path, unless it has a ferry.
pub data Link { to: JunctionId, metres: Metres, bearing: Bearing, ferry: Frozen<Ferry>? }

pub data Junction { number: Size, name: Text, position: Position, exits: List<Link> = [] }
pub data Network { junctions: List<Junction> = [] }

// The number as it's painted on the signs.
pub fn Junction.sign(self) -> Text {
  claim result.to_int() == @number

  @number.zero_pad(2)
}

// A network's file is refused if two of its junctions have the same label.
pub fn Junction.label(self) -> Text {
  claim result.starts_with("{@sign()} ") and result.ends_with(@name)

  "{@sign()} {@name}"
}

// What the list of turns may put after a label.
pub table Mark | text: Str {
  home         | " (home)"
  again        | " (again)"
}

// Texts with the same appearance would be taken for each other on the screen or the strip. So
// names, and whatever she types to find one, are only ever compared by this.
pub fn appearance(text: Str) -> Text {
  var visible = ""
  for char in unicode.nfkd(text).chars {
    if not unicode.is_default_ignorable(char) {
      visible.push_char(read_as(unicode.fold_char(char)))
    }
  }

  unicode.name_key(unicode.words(visible).join(" "))
}

// The Cyrillic and Greek letters whose capitals pass for Latin ones, and the blank Braille cell,
// which passes for a space.
table read_as(lower: Char) -> Char {
  '\u{430}' or '\u{3b1}' => 'a'
  '\u{432}' or '\u{3b2}' => 'b'
  '\u{441}'              => 'c'
  '\u{435}' or '\u{3b5}' => 'e'
  '\u{43d}' or '\u{3b7}' => 'h'
  '\u{456}' or '\u{3b9}' => 'i'
  '\u{458}'              => 'j'
  '\u{43a}' or '\u{3ba}' => 'k'
  '\u{43c}' or '\u{3bc}' => 'm'
  '\u{3bd}'              => 'n'
  '\u{43e}' or '\u{3bf}' => 'o'
  '\u{440}' or '\u{3c1}' => 'p'
  '\u{455}'              => 's'
  '\u{442}' or '\u{3c4}' => 't'
  '\u{445}' or '\u{3c7}' => 'x'
  '\u{443}' or '\u{3c5}' => 'y'
  '\u{3b6}'              => 'z'
  '\u{2800}'             => ' '
  else                   => lower
}

// Returns how far east and north `other` is, in degrees of latitude. Over the length of a ride, the
// earth is flat enough for that.
pub fn Position.offset_to(self, other: Position) -> (F64, F64) {
  squeeze = ((@latitude + other.latitude) / 2.0).to_radians().cos()
  ((other.longitude - @longitude) * squeeze, other.latitude - @latitude)
}

// There's no heading from one to the other.
pub fn Position.is_same_as(self, other: Position) -> Bool { @offset_to(other) == (0.0, 0.0) }

fn Position.bearing_to(self, other: Position) -> Bearing {
  (east, north) = @offset_to(other)
  degrees = east.atan2(north).to_degrees().round().to_int() else panic("positions are finite")
  degrees.floor_mod(360)
}

pub fn Network.add_junction(edit self, take junction: Junction) -> JunctionId {
  @junctions.push(junction)
  JunctionId.at(@junctions, @junctions.size - 1)
}

pub fn Network.add_link(
  edit self,
  from: JunctionId,
  to: JunctionId,
  metres: Metres,
  take ferry: Frozen<Ferry>? = none,
) {
  bearing = @junctions[from].position.bearing_to(@junctions[to].position)
  @junctions[from].exits.push(Link { to, metres, bearing, ferry })
}

// Returns every junction that has this label, or else this number, this name or both.
pub fn Network.find(self, wanted: Str) -> List<JunctionId> {
  // A bare number finds all the junctions that have it, and never picks one.
  claim every id: JunctionId {
    if Int(id) < @junctions.size and wanted.to_int() == @junctions[id].number { result.has(id) }
  }

  key = appearance(wanted)
  if (wanted.to_int() else key.to_int()) is some(number) {
    return @ids_where(junction => junction.number == number or appearance(junction.name) == key)
  }

  labeled = @ids_where(junction => appearance(junction.label()) == key)
  if not labeled.is_empty() { return labeled }

  (first_word, rest) = key.cut(' ')
  @ids_where(junction => {
    name = appearance(junction.name)
    name == key or (first_word.to_int() == junction.number and rest == name[..])
  })
}

pub fn Network.ids_where(self, is_wanted: fn(Junction) -> Bool) -> List<JunctionId> {
  var ids = List<JunctionId>()
  for id: JunctionId, junction in @junctions {
    if is_wanted(junction) { ids.push(id) }
  }

  ids
}
