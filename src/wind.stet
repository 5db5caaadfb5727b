// The wind, and what it does to a rider's speed.
import ./network { Bearing }

pub table Compass | letters: Str | arrow: Str {
  north           | "N"          | "↑"
  north_east      | "NE"         | "↗"
  east            | "E"          | "→"
  south_east      | "SE"         | "↘"
  south           | "S"          | "↓"
  south_west      | "SW"         | "↙"
  west            | "W"          | "←"
  north_west      | "NW"         | "↖"
}

pub fn Compass.nearest(bearing: Bearing) -> Compass { Compass.all[(bearing + 22) / 45 % 8] }

// On the Beaufort scale, as in a Dutch forecast.
pub type Force = Int where 0 <= it <= 12

pub data Wind { from: Compass = :south_west, force: Force = 0 }

pub Wind is Shown {
  fn text(self) -> Text { "{@from.letters}{@force}" }
}

pub Wind is FromText {
  misfit = "must be a compass point and a force from 0 to 12, such as SW4"

  fn read(text: Str) -> Wind? {
    letters = text.trim_chars(ascii_set("0123456789"))
    from = try Compass.all.first_where(point => point.letters.equals_no_case_ascii(letters))
    digits = try text.strip_prefix(letters)
    Wind { from, force: try Force.of(try digits.to_int()) }
  }
}

// Speeds are in km/h. No wind makes a rider slower than she is when she gets off and walks.
const walking_speed = 4

pub type Speed = Int where walking_speed <= it <= 100
pub type CalmSpeed = Int where walking_speed <= it <= 60

// The middle of each force's range, in km/h. README.md lists them for the rider.
const air_speeds: [F64; 13] = [
  0.0, 3.0, 9.0, 15.0, 24.0, 33.0, 44.0, 55.0, 68.0, 81.0, 95.0, 110.0, 120.0,
]

pub proof fn a_stronger_wind_blows_faster(weaker: Force, stronger: Force) {
  require weaker < stronger
  claim air_speeds[weaker] < air_speeds[stronger]
}

// The share of a headwind's speed that a rider loses, and of a tailwind's that she gains.
const wind_share = 0.25

// The speed is a whole number, so the one that the screen states is the one that's used.
pub fn Wind.speed(self, calm_speed: CalmSpeed, heading: Bearing) -> Speed {
  headwind = air_speeds[@force] * F64(heading - @upwind()).to_radians().cos()
  lost = (headwind * wind_share).round().to_int() else panic("the wind is finite")
  max(calm_speed - lost, walking_speed)
}

pub fn Wind.upwind(self) -> Bearing { Int(@from) * 45 }

pub fn Wind.downwind(self) -> Bearing { (@upwind() + 180) % 360 }
