// When a person works. Shifts are given in local time, and repeat every week.
import ./minutes { Minute, Span, day, week }

const day_names: List<Text> = ["Mon", "Tue", "Wed", "Thu", "Fri", "Sat", "Sun"]
const first_monday = 4 * day  // 1970 began on a Thursday.

// `days` are those that it starts on, with 0 for Monday. `hours` may run on past midnight.
pub type Shift { days: List<Int>, hours: Span }

// Reads "09:00-17:00", which is every day, "Sat 22:00-06:00" or "Mon-Fri 09:00-17:00".
pub fn parse_shift(text: Str) -> Shift? {
  (days, hours) = if text.cut(' ') is (days, some(hours)) {
    (days, hours)
  } else {
    ("Mon-Sun", text)
  }

  Shift { days: try parse_days(days), hours: try parse_hours(hours) }
}

fn parse_days(text: Str) -> List<Int>? {
  (first_name, last_name) = text.cut('-')
  first = try day_names.find(first_name)
  last = try day_names.find(last_name else first_name)
  List.filled_by((last - first).floor_mod(7) + 1, later => (first + later) % 7)
}

fn parse_hours(text: Str) -> Span? {
  (start_text, some(end_text)) = text.cut('-') else return none
  start = try minutes.parse_time_of_day(start_text)
  end = try minutes.parse_time_of_day(end_text)
  if start == end or start == day { return none }
  Span { start, end: if end < start { end + day } else { end } }
}

pub type Rota {
  utc_offset: Int,
  // Unbroken stretches of work in order, in minutes from a local Monday's midnight. They take in
  // the week before and the two after, since an offer and then a stay may each last a week.
  stretches: List<Span>,
}

pub fn Rota.new(shifts: [Shift], utc_offset: Int) -> Rota {
  require not shifts.is_empty()

  var spans = List<Span>()
  for day_number in -7..21 {
    midnight = day_number * day
    for shift in shifts {
      if shift.days.has(day_number.floor_mod(7)) {
        spans.push(Span { start: midnight + shift.hours.start, end: midnight + shift.hours.end })
      }
    }
  }

  Rota { utc_offset, stretches: joined(spans) }
}

// Joins the spans that touch or overlap.
fn joined(spans: [Span]) -> List<Span> {
  var stretches = List<Span>()
  for span in spans.sorted_by(span => span.start) {
    if edit stretches.last() is some(last) and span.start <= last.end {
      last.end = max(last.end, span.end)
    } else {
      stretches.push(span)
    }
  }

  stretches
}

// Returns the shift that's under way, or else the last one that ended.
pub fn Rota.latest_shift(self, now: Minute) -> Span {
  claim result.start <= now

  into_week = (now + @utc_offset - first_monday).floor_mod(week)
  stretch =
    @stretches.last_where(each => each.start <= into_week) else panic("the week before has a shift")
  monday = now - into_week
  Span { start: monday + stretch.start, end: monday + stretch.end }
}

// Returns how long it is until the person signs off, which is 0 or less once they have.
pub fn Rota.minutes_left(self, now: Minute) -> Int { @latest_shift(now).end - now }
