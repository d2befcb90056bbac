import ./calendar { Calendar, Duty, rota_for }

fn rota_of(shifts: [Str], utc_offset: Int = 0) -> Rota {
  Rota(shifts.map(text => parse_shift(text) else panic("a test's shift is valid")), utc_offset)
}

fn Rota.minutes_left(self, now: Minute) -> Int { @latest_shift(now).end - now }

// The 11th is a Monday.
fn january(text: Str) -> Minute { minutes.parse("2027-01-{text}") else panic("a valid time") }

test "a shift has its first minute and not its last, in local time" {
  tokyo = rota_of(["09:00-17:00"], 9 * 60)
  expect tokyo.minutes_left(january("11 00:00")) == 480
  expect tokyo.minutes_left(january("11 08:00")) == 0
  expect tokyo.minutes_left(january("11 23:59")) < 0
}

test "over a weekend, the latest shift is Friday's" {
  expect rota_of(["Mon-Fri 09:00-17:00"]).latest_shift(january("18 08:59"))
    == Span { start: january("15 09:00"), end: january("15 17:00") }
}

test "shifts that touch are one, even across the end of the week" {
  rota = rota_of(["Mon 06:00-08:00", "Sun 22:00-06:00"])
  expect rota.latest_shift(january(each("10 22:00", "11 07:00")))
    == Span { start: january("10 22:00"), end: january("11 08:00") }
}

test "someone who's always on call never nears the end of a shift" (now: i32) {
  expect rota_of(["00:00-24:00"]).minutes_left(now) > 2 * week
}

test "a malformed shift is refused" {
  expect parse_shift(each("", "09:00", "09:00-09:00", "24:00-01:00", "Mo 09:00-17:00")) is none
}

type Weekday = Int where 0 <= it < 7
type Hour = Int where 0 <= it < 24
type Length = Int where 1 <= it < 24

test "agrees with marking each hour of the week" (drawn: List<(Weekday, Hour, Length)>) {
  if drawn.is_empty() { return }
  var is_working = [false; 168], shifts = List<Text>()
  for (weekday, start, length) in drawn {
    shifts.push(
      "{day_names[weekday]} {start.zero_pad(2)}:00-{((start + length) % 24).zero_pad(2)}:00"
    )
    for hour in start..start + length { is_working[(weekday * 24 + hour) % 168] = true }
  }

  rota = rota_of(shifts.map(text => text[..]))
  for hour in 0..168 {
    left = rota.minutes_left(january("11 00:00") + hour * 60)
    match List.filled_by(168, later => is_working[(hour + later) % 168]).find(false) {
      some(0) => expect left <= 0
      some(hours) => expect left == hours * 60
      none => expect left > week
    }
  }
}

type Offset = Int where -day <= it <= day

test "agrees with a calendar, for any shifts, offset and time" (
  first: Duty,
  more: List<Duty>,
  utc_offset: Offset,
  from: i32,
) {
  duties = more + [first]
  rota = rota_for(duties, utc_offset)
  calendar = Calendar(duties, utc_offset)
  for now in Int(from)..Int(from) + week by 97 {
    if calendar.shift_at(now) is some(shift) {
      for minute in [now, shift.start - 1, shift.start, shift.end - 1, shift.end] {
        expect rota.latest_shift(minute) == calendar.shift_at(minute)
      }
    } else {
      expect rota.minutes_left(now) > 2 * week
    }
  }
}
