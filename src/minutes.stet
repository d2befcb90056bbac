// Simulated time, which moves in whole minutes.
import time

// Minutes since the start of 1970, in UTC.
pub type Minute = Int

pub const day = 24 * 60
pub const week = 7 * day

// The minutes from `start` up to, but not including, `end`.
pub data Span { start: Minute, end: Minute }

pub fn Span.has(self, minute: Minute) -> Bool { @start <= minute < @end }

// Reads a time of day, from "00:00" to "24:00", as minutes since midnight.
pub fn parse_time_of_day(text: Str) -> Int? {
  (hour_digits, some(minute_digits)) = text.cut(':') else return none
  if hour_digits.size != 2 or minute_digits.size != 2 { return none }
  hour = try hour_digits.parse_digits(10)
  minute = try minute_digits.parse_digits(10)
  total = Int(hour) * 60 + Int(minute)
  if minute < 60 and total <= day { total } else { none }
}

// Reads an offset from UTC, such as "+05:30".
pub fn parse_offset(text: Str) -> Int? {
  if text.strip_prefix("-") is some(behind) { return -(try parse_time_of_day(behind)) }
  parse_time_of_day(try text.strip_prefix("+"))
}

// Reads a time in UTC, such as "2027-01-11 09:30".
pub fn parse(text: Str) -> Minute? {
  (date_text, some(time_of_day)) = text.cut(' ') else return none
  date = try time.Date.parse(date_text)
  since_midnight = try parse_time_of_day(time_of_day)
  if since_midnight < day { date.day_number() * day + since_midnight } else { none }
}

pub fn format(minute: Minute) -> Text {
  "{time.date(Moment.from_seconds(minute * 60))} {format_time_of_day(minute)}"
}

pub fn format_time_of_day(minute: Minute) -> Text {
  since_midnight = minute.floor_mod(day)
  "{(since_midnight / 60).zero_pad(2)}:{(since_midnight % 60).zero_pad(2)}"
}

// Writes a length of time, such as "45m" or "2h05m".
pub fn format_length(length: Int) -> Text {
  require length >= 0

  if length < 60 { "{length}m" } else { "{length / 60}h{(length % 60).zero_pad(2)}m" }
}

// A minute as it's written in a file or on the command line.
pub data Time { minute: Minute }

pub Time is Shown {
  fn text(self) -> Text { format(@minute) }
}

pub Time is FromText {
  misfit = "must be a time in UTC, such as 2027-01-11 09:30"

  fn read(text: Str) -> Time? { Time { minute: try parse(text) } }
}
