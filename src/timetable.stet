// When a ferry leaves one bank.
import ./clock { Time, TimeOfDay, TimeOfWeek, Weekday, minute, week }

pub type Timetable { pub readonly departures: List<TimeOfWeek> }
  claim @departures.size > 0 and is_ascending(@departures)

pub type Problem = no_departures | days_without_times(Text) | out_of_order(Text) | unreadable(Text)

spec fn is_ascending(times: [TimeOfWeek]) -> Bool {
  every later in 0..times.size {
    every earlier in 0..later { times[earlier] <= times[later] }
  }
}

pub fn Timetable.of(departures: [TimeOfWeek]) -> Timetable? {
  claim (result is none) == departures.is_empty()
  claim if result is some(timetable) { is_permutation(timetable.departures, departures) }

  if departures.is_empty() { return none }
  Timetable { departures: departures.sorted() }
}

pub spec fn Timetable.sails_at(self, time: Int) -> Bool { @departures.has(time % week) }

// Returns a timetable with the sailings of all of these, each one once.
pub fn Timetable.joined(take parts: List<Timetable>) -> Timetable {
  require not parts.is_empty()
  claim every time: Time {
    result.sails_at(time) == any part in old parts { part.sails_at(time) }
  }

  if parts.size == 1 { return parts.remove(0) }
  Timetable { departures: Set.of(parts.flat_map(part => part.departures)).keys().sorted() }
}

// Returns the first departure that a rider who reaches the bank at `ready` can catch.
pub fn Timetable.next_departure(self, ready: Time) -> Time {
  claim result >= ready and @sails_at(result)
  claim every time in ready..result { not @sails_at(time) }

  into_week = ready % week
  monday = ready - into_week
  missed = @departures.partition_point(departure => departure < into_week)
  if missed < @departures.size {
    monday + @departures[missed]
  } else {
    monday + week + @departures[0]
  }
}

// Returns the last departure at `latest` or before it, or none if there's been none since time 0.
pub fn Timetable.last_departure(self, latest: Time) -> Time? {
  claim if result is some(last) { last <= latest and @sails_at(last) }
  claim every time: Time {
    if time <= latest and @sails_at(time) { result is some(last) and time <= last }
  }

  into_week = latest % week
  monday = latest - into_week
  sailed = @departures.partition_point(departure => departure <= into_week)
  if sailed > 0 {
    monday + @departures[sailed - 1]
  } else {
    Time.of(monday - week + @departures[@departures.size - 1])
  }
}

// Reads words such as `mon-fri 07:00-19:00/20 21:30 sat,sun 12:00`. Days apply to the times that
// follow them, and times that come before any days apply to every day. Under named days they have
// to be in order, since a time that drops back could mean that morning or the next.
pub fn parse(words: [Str]) -> Timetable {
  var departures = Set<TimeOfWeek>(), days: List<Weekday> = copy Weekday.all[..]
  var earliest_allowed: TimeOfDay? = none  // Daily times may come in any order.
  for at, word in words {
    if parse_days(word) is some(named) {
      has_times = words.get(at + 1) is some(next) and parse_days(next) is none
      if not has_times { fail Problem.days_without_times(word) }
      days = named
      earliest_allowed = 0
    } else {
      times = parse_times(word) else fail Problem.unreadable(word)
      if earliest_allowed is some(earliest) {
        if times[0] < earliest { fail Problem.out_of_order(word) }
        earliest_allowed = times[0]
      }

      for weekday in days {
        for time in times { departures.add(clock.on(weekday, time)) }
      }
    }
  }

  Timetable.of(departures.keys()) else fail Problem.no_departures
}

fn parse_days(word: Str) -> List<Weekday>? {
  var days = List<Weekday>()
  for range in word.split(',') {
    (first_name, last_name) = range.cut('-')
    first = Int(try Weekday.from_name(first_name))
    last = Int(try Weekday.from_name(last_name else first_name))
    if last < first { return none }
    days.extend(Weekday.all[first..last + 1])
  }

  days
}

// Reads one time, or FIRST-LAST/MINUTES.
fn parse_times(word: Str) -> List<TimeOfDay>? {
  if clock.parse(word) is some(time) { return [time] }
  (range, some(interval_text)) = word.cut('/') else return none
  (first_text, some(last_text)) = range.cut('-') else return none
  first = try clock.parse(first_text)
  last = try clock.parse(last_text)
  interval = try interval_text.to_int()
  if not 1 <= interval <= (last - first) / minute { return none }

  var times = List<TimeOfDay>()
  for time in first..=last by interval * minute { times.push(time) }
  times
}
