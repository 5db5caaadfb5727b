import ./clock { hour }
import ./samples { river_trip }

fn errand_of(minutes: ErrandMinutes, hours: Hours? = none) -> Errand {
  Errand { junction: river_trip(60).start, minutes, hours }
}

const office_hours = Hours { opens: 9 * hour, closes: 17 * hour }

test "an errand starts on the first whole minute when it's open and she'd finish by closing time" {
  (ready, start) = each(
    (0, 9 * hour),
    (9 * hour, 9 * hour),
    (9 * hour + 1, 9 * hour + minute),
    (17 * hour - 10 * minute, 17 * hour - 10 * minute),
    (17 * hour - 10 * minute + 1, day + 9 * hour),
    (clock.week - 1, clock.week + 9 * hour),
  )

  expect errand_of(10, office_hours).next_start(ready) == start
}

test "its last start is on a whole minute too, and may be the day before" {
  errand = errand_of(10, office_hours)
  expect errand.last_start(12 * hour + 59) == 12 * hour
  expect errand.last_start(each(17 * hour, day + 9 * hour - 1)) == 17 * hour - 10 * minute
  expect errand.last_start(9 * hour - 1) is none
}

test "an errand that's always open may run past midnight" {
  expect errand_of(30).next_start(day - 61) == day - minute
  expect errand_of(30).last_start(day - 1) == day - minute
}

test "an errand is read from its end, so a name may have commas" {
  name = each("23", "Station", "Veerstoep, west", "Dok,4", "Halte 9:15")
  expect parse("{name},240") == Request { junction: name, minutes: 240, hours: none }
  expect parse("{name},1,9:00-17:00") == Request { junction: name, minutes: 1, hours: office_hours }
}

test "any text is read or refused" (parts: List<u8>) {
  words = ["a", ",", ",", "5", "0", "-", ":", "17:00", "17:05", "é"]
  _ = parse(parts.map(part => words[part % words.size]).join("")) catch _ { return }
}
