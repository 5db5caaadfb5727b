test "a west wind slows a rider who heads west, and helps one who heads east" {
  wind = Wind { from: :west, force: 4 }
  expect [270, 330, 0, 180, 90].map(heading => wind.speed(18, heading)) == [12, 15, 18, 18, 24]
}

test "in a storm she walks" { expect Wind { from: :north, force: 10 }.speed(18, 0) == 4 }

test "a calm changes nothing" (from: Compass, speed: CalmSpeed, heading: Bearing) {
  expect Wind { from, force: 0 }.speed(speed, heading) == speed
}

test "upwind is slowest and downwind is fastest" (wind: Wind, speed: CalmSpeed, heading: Bearing) {
  expect wind.speed(speed, wind.upwind()) <= wind.speed(speed, heading)
  expect wind.speed(speed, heading) <= wind.speed(speed, wind.downwind())
}

test "a wind reads back as it's written" (wind: Wind) { expect Wind.read("{wind}") == wind }

test "a wind needs a compass point and then a force" {
  expect Wind.read("ne3") == Wind { from: :north_east, force: 3 }
  expect Wind.read(each("", "SW", "4", "4SW", "4SW4", "SW13", "SW-1", "ZW4")) is none
}

test "a bearing has a nearest compass point" {
  expect [22, 23, 180, 337, 338].map(bearing => Compass.nearest(bearing).letters)
    == ["N", "NE", "S", "NW", "N"]
}
