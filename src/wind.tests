const readme: [u8] = embed "../README.md"

// Where each Beaufort force begins, in km/h.
const beaufort = [0, 1, 6, 12, 20, 29, 39, 50, 62, 75, 89, 103, 118]

// Returns the speed that README.md tells the rider for each force.
fn stated_air_speeds() -> List<F64> {
  page = readme.utf8_lossy()
  row = page.lines().first_where(line => line.starts_with("| The wind's km/h |"))
    else panic("README.md should list the wind's speeds")
  row.words().filter_map(word => word.to_float())
}

test "each force's stated speed is in the middle of its Beaufort range" {
  stated = stated_air_speeds()
  expect stated.size == 13 and stated[12] >= F64(beaufort[12])
  for force in 0..12 {
    middle = F64(beaufort[force] + beaufort[force + 1] - 1) / 2.0
    expect (stated[force] - middle).abs() <= 0.5
  }
}

test "in every wind and on every heading, her speed is the one that README.md states" {
  stated = stated_air_speeds()
  for force in 0..=12 {
    for point, from in Compass.all {
      for heading in 0..360 {
        against = stated[force] * F64(heading - 45 * point).to_radians().cos()
        for calm in [4, 18, 60] {
          exact = max(F64(calm) - against / 4.0, 4.0)
          expect (F64(Wind { from, force }.speed(calm, heading)) - exact).abs() <= 0.5 + 1e-9
        }
      }
    }
  }
}

test "each force slows her more than the last, and helps her more from behind" {
  winds = List.filled_by(13, force => Wind { from: :north, force })
  expect winds.map(wind => wind.speed(40, 0))
    == [40, 39, 38, 36, 34, 32, 29, 26, 23, 20, 16, 12, 10]
  expect winds.map(wind => wind.speed(18, 180))
    == [18, 19, 20, 22, 24, 26, 29, 32, 35, 38, 42, 46, 48]
}

test "each compass point's wind blows from that point" {
  winds = ["N4", "NE4", "E4", "SE4", "S4", "SW4", "W4", "NW4"].filter_map(text => Wind.read(text))
  expect winds.map(wind => wind.upwind()) == [0, 45, 90, 135, 180, 225, 270, 315]
  expect winds.map(wind => Compass.nearest(wind.downwind()).arrow).join("") == "↓↙←↖↑↗→↘"
}

test "a west wind slows a rider who heads west, and helps one who heads east" {
  wind = Wind { from: :west, force: 4 }
  expect [270, 330, 0, 180, 90].map(heading => wind.speed(18, heading)) == [12, 15, 18, 18, 24]
}

test "in a storm she walks" { expect Wind { from: :north, force: 10 }.speed(18, 0) == 4 }

test "a calm changes nothing" (from: Compass, speed: CalmSpeed, heading: Bearing) {
  expect Wind { from, force: 0 }.speed(speed, heading) == speed
}

test "upwind is slowest and downwind is fastest" (wind: Wind, speed: CalmSpeed, heading: Bearing) {
  expect wind.speed(speed, wind.upwind()) <= wind.speed(speed, heading)
  expect wind.speed(speed, heading) <= wind.speed(speed, wind.downwind())
}

test "a wind reads back as it's written" (wind: Wind) { expect Wind.read("{wind}") == wind }

test "a wind needs a compass point and then a force" {
  expect Wind.read("ne3") == Wind { from: :north_east, force: 3 }
  expect Wind.read(each("", "SW", "4", "4SW", "4SW4", "SW13", "SW-1", "ZW4")) is none
}

test "a bearing has a nearest compass point" {
  expect [22, 23, 180, 337, 338].map(bearing => Compass.nearest(bearing).letters)
    == ["N", "NE", "S", "NW", "N"]
}
