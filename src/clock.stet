// Times on the rider's watch. Timetables repeat every week, so no date is needed.

pub const minute = 60
pub const hour = 60 * minute
pub const day = 24 * hour
pub const week = 7 * day

// Seconds since the start of the Monday of the week in which the ride begins.
pub type Time = Int where it >= 0
pub type TimeOfWeek = Int where 0 <= it < week
pub type TimeOfDay = Int where 0 <= it < day

pub table Weekday | title: Str {
  mon             | "Monday"
  tue             | "Tuesday"
  wed             | "Wednesday"
  thu             | "Thursday"
  fri             | "Friday"
  sat             | "Saturday"
  sun             | "Sunday"
}

pub fn on(weekday: Weekday, time: TimeOfDay) -> TimeOfWeek {
  claim weekday_of(result) == weekday and result % day == time

  Int(weekday) * day + time
}

pub fn weekday_of(time: Time) -> Weekday { Weekday.all[time % week / day] }

// Reads a time such as 7:05 or 17:30.
pub fn parse(text: Str) -> TimeOfDay? {
  (hour_digits, some(minute_digits)) = text.cut(':') else return none
  if hour_digits.size > 2 or minute_digits.size != 2 { return none }
  hours = try hour_digits.parse_digits(10)
  minutes = try minute_digits.parse_digits(10)
  if hours >= 24 or minutes >= 60 { return none }
  Int(hours) * hour + Int(minutes) * minute
}

// This rounds up to the minute, so that no arrival looks earlier than it is.
pub fn text(time: Time) -> Text {
  minutes = time.ceil_div(minute)
  "{(minutes / 60 % 24).zero_pad(2)}:{(minutes % 60).zero_pad(2)}"
}

// This rounds down to the minute, so that it never promises more time than there is.
pub fn span_text(seconds: Int) -> Text {
  require seconds >= 0

  minutes = seconds / minute
  if minutes < 60 { "{minutes} min" } else { "{minutes / 60} h {(minutes % 60).zero_pad(2)}" }
}
