// Something to do at a junction on the way home, and when it can be done.
import ./clock { Time, TimeOfDay, day, minute }
import ./network { JunctionId }

pub const max_errands = 3
pub const max_errand_minutes = 240
pub type ErrandMinutes = Int where 1 <= it <= max_errand_minutes

// They're the same every day.
pub data Hours { opens: TimeOfDay, closes: TimeOfDay }
  where opens % minute == 0 and closes % minute == 0 and opens < closes

// Without hours, it's always open.
pub data Errand { junction: JunctionId, minutes: ErrandMinutes, hours: Hours? = none }
  where has_room(hours, minutes)

pub type Errands = List<Errand> where it.size <= max_errands and are_apart(it)

// An errand's position among a trip's.
pub type ErrandId = Int where 0 <= it < max_errands

pub fn has_room(hours: Hours?, minutes: ErrandMinutes) -> Bool {
  if hours is some(open) { open.opens + minutes * minute <= open.closes } else { true }
}

fn are_apart(errands: [Errand]) -> Bool {
  every later in 0..errands.size {
    every earlier in 0..later { errands[earlier].junction != errands[later].junction }
  }
}

pub Hours is Shown {
  fn text(self) -> Text { "{clock.text(@opens)}-{clock.text(@closes)}" }
}

// An errand as she wrote it, before its junction has been looked up.
pub data Request { junction: Text, minutes: ErrandMinutes, hours: Hours? }
  where has_room(hours, minutes)

pub table Problem | message: Str {
  no_minutes      | "give JUNCTION,MINUTES or JUNCTION,MINUTES,HH:MM-HH:MM"
  bad_minutes     | "an errand takes from 1 to 240 minutes"
  bad_hours       | "opening hours are two times, such as 09:00-17:30"
  hours_reversed  | "it has to close later than it opens, on the same day"
  hours_too_short | "it isn't open for long enough to do the errand"
}

// Reads JUNCTION,MINUTES or JUNCTION,MINUTES,HH:MM-HH:MM. It goes from the end, since a junction's
// name may have commas in it.
pub fn parse(text: Str) -> Request {
  (before, some(last)) = text.cut_last(',') else fail Problem.no_minutes
  if not last.has(':') {
    return Request { junction: before, minutes: parse_minutes(last), hours: none }
  }

  (junction, some(digits)) = before.cut_last(',') else fail Problem.no_minutes
  (minutes, hours) = (parse_minutes(digits), parse_hours(last))
  if not has_room(hours, minutes) { fail Problem.hours_too_short }
  Request { junction, minutes, hours }
}

fn parse_minutes(text: Str) -> ErrandMinutes {
  number = text.parse_digits(10) else fail Problem.bad_minutes
  ErrandMinutes.of(number) else fail Problem.bad_minutes
}

fn parse_hours(text: Str) -> Hours {
  (first, some(second)) = text.cut('-') else fail Problem.bad_hours
  opens = clock.parse(first) else fail Problem.bad_hours
  closes = clock.parse(second) else fail Problem.bad_hours
  if closes <= opens { fail Problem.hours_reversed }
  Hours { opens, closes }
}

// It starts on a whole minute when it's open, and ends by closing time on that day.
pub spec fn Errand.can_start_at(self, time: Int) -> Bool {
  time % 60 == 0
    and if @hours is some(hours) {
      hours.opens <= time % day and time % day + 60 * @minutes <= hours.closes
    }
}

// Returns when a rider who's there at `ready` can start it, which may be the next day.
pub fn Errand.next_start(self, ready: Time) -> Time {
  claim result >= ready and @can_start_at(result)
  claim every time in ready..result { not @can_start_at(time) }

  start = ready.round_up(minute)
  hours = @hours else return start
  midnight = start - start % day
  if start + @minutes * minute <= midnight + hours.closes {
    max(start, midnight + hours.opens)
  } else {
    midnight + day + hours.opens
  }
}

// Returns the last start at `latest` or before it, or none if there's been none since time 0.
pub fn Errand.last_start(self, latest: Time) -> Time? {
  claim if result is some(last) { last <= latest and @can_start_at(last) }
  claim every time: Time {
    if time <= latest and @can_start_at(time) { result is some(last) and time <= last }
  }

  start = latest - latest % minute
  hours = @hours else return start
  midnight = start - start % day
  last_of_day = midnight + hours.closes - @minutes * minute
  if start >= midnight + hours.opens { min(start, last_of_day) } else { Time.of(last_of_day - day) }
}

// Some of a trip's errands, with a bit for each.
pub data ErrandSet { bits: ErrandBits = 0 }
type ErrandBits = Int where 0 <= it < 1 << max_errands

pub fn ErrandSet.all_of(errands: Errands) -> ErrandSet {
  claim every id: ErrandId { result.has(id) == (id < errands.size) }

  ErrandSet { bits: (1 << errands.size) - 1 }
}

pub fn ErrandSet.has(self, id: ErrandId) -> Bool { (@bits & (1 << id)) != 0 }

pub fn ErrandSet.including(self, id: ErrandId) -> ErrandSet {
  ErrandSet { bits: @bits | (1 << id) }
}

pub fn ErrandSet.without(self, id: ErrandId) -> ErrandSet {
  claim every other: ErrandId { result.has(other) == (@has(other) and other != id) }

  ErrandSet { bits: @bits & ~(1 << id) }
}
