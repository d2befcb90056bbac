// A plain model of when someone works, which marks each minute of the week. It shares no code with
// rota.stet, so that it can judge that, and all that rests on it.
import ./minutes { Minute, Span }
import ./rota { Rota, parse_shift }

const day = 1440
const week = 10080
const weekdays: List<Text> = ["Thu", "Fri", "Sat", "Sun", "Mon", "Tue", "Wed"]  // From 1970-01-01.

// A shift in local time, on each of a run of days.
pub data Duty { first_day: Weekday, days: Days = 7, start: TimeOfDay, length: Length }

pub type Weekday = Int where 0 <= it < 7
pub type Days = Int where 1 <= it <= 7
pub type TimeOfDay = Int where 0 <= it < day
pub type Length = Int where 1 <= it < day

fn Duty.as_written(self) -> Text {
  last_day = (@first_day + @days - 1) % 7
  "{weekdays[@first_day]}-{weekdays[last_day]} {clock_face(@start)}-{clock_face(@start + @length)}"
}

fn clock_face(minute: Int) -> Text {
  "{(minute / 60 % 24).zero_pad(2)}:{(minute % 60).zero_pad(2)}"
}

// What the program makes of the same duties, when it reads them from a scenario.
pub fn rota_for(duties: [Duty], utc_offset: Int) -> Rota {
  Rota(duties.map(duty => parse_shift(duty.as_written()) else panic("a valid shift")), utc_offset)
}

// The minutes of the week, in UTC, at which someone signs on and off.
pub type Calendar { sign_ons: List<Int> = [], sign_offs: List<Int> = [] }

pub fn Calendar.new(duties: [Duty], utc_offset: Int) -> Calendar {
  var is_working = List.filled(week, false), calendar = Calendar {}
  for duty in duties {
    for day_number in duty.first_day..duty.first_day + duty.days {
      start = day_number * day + duty.start - utc_offset
      for minute in start..start + duty.length { is_working[minute.floor_mod(week)] = true }
    }
  }

  for minute in 0..week {
    was_working = is_working[(minute + week - 1) % week]
    if is_working[minute] and not was_working { calendar.sign_ons.push(minute) }
    if was_working and not is_working[minute] { calendar.sign_offs.push(minute) }
  }

  calendar
}

// Returns the shift that began last, or none for someone who never signs off.
pub fn Calendar.shift_at(self, now: Minute) -> Span? {
  start = try @sign_ons.map(on => now - (now - on).floor_mod(week)).max()
  end = try @sign_offs.map(off => start + (off - start).floor_mod(week)).min()
  Span { start, end }
}
