fn read(text: Str) -> Timetable { parse(text.words().list()) }

fn at(weekday: Weekday, time: Str) -> Time {
  clock.on(weekday, clock.parse(time) else panic("that isn't a time"))
}

test "a ferry is caught on the second, and missed a second later" {
  ferry = read("07:00-08:00/20")
  expect ferry.next_departure(at(:wed, "07:20")) == at(:wed, "07:20")
  expect ferry.next_departure(at(:wed, "07:20") + 1) == at(:wed, "07:40")
  expect ferry.next_departure(at(:wed, "08:01")) == at(:thu, "07:00")
}

test "days apply to the times that follow them" {
  ferry = read("mon-thu,sat 09:00 18:00 sun 12:00")
  expect ferry.next_departure(at(:thu, "10:00")) == at(:thu, "18:00")
  expect ferry.next_departure(at(:fri, "08:00")) == at(:sat, "09:00")
  expect ferry.next_departure(at(:sun, "08:00")) == at(:sun, "12:00")
  expect ferry.next_departure(at(:sun, "12:01")) == week + at(:mon, "09:00")
}

test "a run of departures doesn't pass its last time" {
  expect read("mon 07:00-07:50/30").departures == [at(:mon, "07:00"), at(:mon, "07:30")]
}

test "a range of days has its ends and those between them, and no others" {
  names = ["mon", "tue", "wed", "thu", "fri", "sat", "sun"]
  for first in 0..7 {
    for last in first..7 {
      expect read("{names[first]}-{names[last]} 00:01").departures.map(time => Int(time))
        == List.filled_by(last - first + 1, n => (first + n) * 86_400 + 60)
    }
  }
}

type MinuteOfDay = Int where 0 <= it < 1440

test "a run has a departure at each interval, and at no other time" (
  a: MinuteOfDay,
  b: MinuteOfDay,
  interval: MinuteOfDay,
) {
  (first, last) = (min(a, b), max(a, b))
  run = "{clock.text(first * 60)}-{clock.text(last * 60)}/{interval}"
  if not 1 <= interval <= last - first {
    expect read(run) fails :unreadable(_)
    return
  }

  var expected = List<Int>()
  for minutes in 0..7 * 1440 {
    of_day = minutes % 1440
    if first <= of_day <= last and (of_day - first) % interval == 0 { expected.push(minutes * 60) }
  }

  expect read(run).departures.map(time => Int(time)) == expected
}

type HourOfDay = Int where 0 <= it < 24

// One sailing on the hour, or one every hour from then until 23:00.
data Entry { begins: HourOfDay, is_run: Bool }
type Entries = List<Entry> where 1 <= it.size <= 4

fn Entry.hours(self) -> List<Int> {
  List.filled_by(if @is_run { 24 - @begins } else { 1 }, n => @begins + n)
}

fn Entry.word(self) -> Text {
  if @hours().size > 1 { "{@begins}:00-23:00/60" } else { "{@begins}:00" }
}

// She reads a day's times as running forward, so where they drop back it's past midnight.
test "a timetable is refused if a day runs past midnight, and otherwise sails as she reads it" (
  daily: Entries?,
  days: List<(Weekday, Entries)>,
  last_day: (Weekday, Entries),
) {
  var words = List<Text>(), meant = Set<Int>(), passes_midnight = false
  for entry in daily else [] {
    words.push(entry.word())
    for weekday in 0..7 { meant.extend(entry.hours().map(hour => weekday * 24 + hour)) }
  }

  for (weekday, entries) in days + [last_day] {
    words.push(weekday.name)
    var midnights = 0
    for index, entry in entries {
      words.push(entry.word())
      if index > 0 and entry.begins < entries[index - 1].begins { midnights += 1 }
      meant.extend(entry.hours().map(hour => (Int(weekday) + midnights) % 7 * 24 + hour))
    }

    if midnights > 0 { passes_midnight = true }
  }

  ferry = read(words.join(" ")) catch _ {
    expect passes_midnight
    return
  }

  expect ferry.departures.map(time => time / clock.hour) == meant.keys().sorted()
  expect not passes_midnight
}

test "a timetable that may be a slip of the pen is refused" {
  expect read("") fails :no_departures
  expect read(each("07:00 sat", "sat sun 07:00")) fails :days_without_times("sat")

  word = each("fri-mon", "monday", "19:00-07:00/20", "07:00-08:00", "07:00-08:00/0", "7:00-8:00/61")
  expect read("{word} 12:00") fails :unreadable(_)
}

test "the wait is the shortest to any departure" (departures: List<TimeOfWeek>, ready: u32) {
  ferry = Timetable.of(departures) else return
  waits = departures.map(departure => (departure - ready).floor_mod(week))
  expect waits.min() == ferry.next_departure(ready) - ready
}

test "the last departure may be on the second, or in the week before" {
  ferry = read("wed 07:00-08:00/20")
  expect ferry.last_departure(at(:wed, "07:20")) == at(:wed, "07:20")
  expect ferry.last_departure(at(:wed, "07:20") - 1) == at(:wed, "07:00")
  expect ferry.last_departure(week + at(:mon, "00:10")) == at(:wed, "08:00")
  expect ferry.last_departure(at(:mon, "00:10")) is none
}

test "the last departure is the least long ago" (departures: List<TimeOfWeek>, latest: u32) {
  ferry = Timetable.of(departures) else return
  ago = departures.map(departure => (latest - departure).floor_mod(week)).min() else return
  expect ferry.last_departure(latest) == Time.of(latest - ago)
}
