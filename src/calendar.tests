// A plain model of when someone works, which marks each minute of the week. It shares no code with
// rota.stet, so that it can judge that, and all that rests on it.
import ./minutes { Minute, Span }
import ./rota { Rota, parse_shift }
import ./team { Presence, Stint }

const day = 1440
const week = 10080
const weekdays: List<Text> = ["Thu", "Fri", "Sat", "Sun", "Mon", "Tue", "Wed"]  // From 1970-01-01.

// A shift in local time, on each of a run of days.
pub data Duty { first_day: Weekday, days: Days = 7, start: TimeOfDay, length: Length }

pub type Weekday = Int where 0 <= it < 7
pub type Days = Int where 1 <= it <= 7
pub type TimeOfDay = Int where 0 <= it < day
pub type Length = Int where 1 <= it < day

pub fn daily(start: TimeOfDay, end: Int) -> Duty {
  Duty { first_day: 0, start, length: end - start }
}

fn Duty.as_written(self) -> Text {
  last_day = (@first_day + @days - 1) % 7
  "{weekdays[@first_day]}-{weekdays[last_day]} {clock_face(@start)}-{clock_face(@start + @length)}"
}

fn clock_face(minute: Int) -> Text {
  "{(minute / 60 % 24).zero_pad(2)}:{(minute % 60).zero_pad(2)}"
}

// What the program makes of the same duties, when it reads them from a scenario.
pub fn rota_for(duties: [Duty], utc_offset: Int) -> Rota {
  Rota(duties.map(duty => parse_shift(duty.as_written()) else panic("a valid shift")), utc_offset)
}

// The minutes of the week, in UTC, at which someone signs on and off.
type Edges { sign_ons: List<Int> = [], sign_offs: List<Int> = [] }

fn marked(duties: [Duty], utc_offset: Int) -> List<Bool> {
  var is_working = List.filled(week, false)
  for duty in duties {
    for day_number in duty.first_day..duty.first_day + duty.days {
      start = day_number * day + duty.start - utc_offset
      for minute in start..start + duty.length { is_working[minute.floor_mod(week)] = true }
    }
  }

  is_working
}

fn Edges.new(is_working: [Bool]) -> Edges {
  var edges = Edges {}
  for minute in 0..week {
    was_working = is_working[(minute + week - 1) % week]
    if is_working[minute] and not was_working { edges.sign_ons.push(minute) }
    if was_working and not is_working[minute] { edges.sign_offs.push(minute) }
  }

  edges
}

fn Edges.latest(self, now: Minute) -> Span? {
  start = try @sign_ons.map(on => now - (now - on).floor_mod(week)).max()
  end = try @sign_offs.map(off => start + (off - start).floor_mod(week)).min()
  Span { start, end }
}

pub type Calendar { shifts: Edges, spells: Edges = Edges {} }

pub fn Calendar.new(duties: [Duty], utc_offset: Int) -> Calendar {
  Calendar { shifts: Edges(marked(duties, utc_offset)) }
}

pub fn Calendar.put_on_call(edit self, hours: [Duty], utc_offset: Int) {
  var is_on_call = marked(hours, utc_offset)
  for minute in 0..week {
    if @presence(minute) is :on_shift { is_on_call[minute] = false }
  }

  @spells = Edges(is_on_call)
}

// Returns the shift that began last, or none for someone who never signs off.
pub fn Calendar.shift_at(self, now: Minute) -> Span? { @shifts.latest(now) }

// Does the same for shifts and spells together.
pub fn Calendar.stint_at(self, now: Minute) -> Stint? {
  shift = try @shift_at(now)
  if @spells.latest(now) is some(spell) and spell.start > shift.start {
    runs_into_shift = @shifts.sign_ons.has(spell.end.floor_mod(week))
    return Stint { start: spell.start, end: spell.end, is_spell: true, runs_into_shift }
  }

  Stint { start: shift.start, end: shift.end }
}

pub fn Calendar.presence(self, now: Minute) -> Presence {
  if @shift_at(now)?.has(now) else true { return :on_shift }
  if @spells.latest(now)?.has(now) else false { :on_call } else { :off_shift }
}
