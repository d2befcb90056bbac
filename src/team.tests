import ./calendar { Calendar, Duty, rota_for }
import ./minutes { day }
import ./rota { parse_shift }

fn rota_of(hours: [Str]) -> Rota {
  Rota(hours.map(text => parse_shift(text) else panic("a test's hours are valid")), 0)
}

fn person_with(take rota: Rota, take on_call: Rota) -> Person {
  Person { name: "someone", skills: [], limit: 1, rota, on_call }
}

test "a shift cuts a spell in two, and hours that touch are one spell" {
  person = person_with(rota_of(["04:00-06:00"]), rota_of(["01:00-03:00", "03:00-09:00"]))
  expect person.latest_stint(each(60, 239))
    == Stint { start: 60, end: 240, is_spell: true, runs_into_shift: true }
  expect person.latest_stint(each(240, 359)) == Stint { start: 240, end: 360 }
  expect person.latest_stint(each(360, day + 59)) == Stint { start: 360, end: 540, is_spell: true }
}

test "someone who's always on call has a spell from each shift to the next" (now: i32) {
  person = person_with(rota_of(["Sun 23:00-01:00"]), rota_of(["00:00-24:00"]))
  stint = person.latest_stint(now)
  expect stint.end - stint.start == if stint.runs_into_shift { week - 120 } else { 120 }
  expect person.presence(now) is not :off_shift
}

test "hours that lie within a shift make no spell" (now: i32) {
  person = person_with(rota_of([each("09:00-17:00", "00:00-24:00")]), rota_of(["09:00-17:00"]))
  expect not person.latest_stint(now).is_spell
}

type Offset = Int where -day <= it <= day

test "agrees with a calendar, for any shifts, hours on call, offset and time" (
  shifts: (Duty, List<Duty>),
  hours: (Duty, List<Duty>),
  utc_offset: Offset,
  from: i32,
) {
  duties = shifts.1 + [shifts.0]
  on_call = hours.1 + [hours.0]
  person = person_with(rota_for(duties, utc_offset), rota_for(on_call, utc_offset))
  var calendar = Calendar(duties, utc_offset)
  calendar.put_on_call(on_call, utc_offset)
  for now in Int(from)..Int(from) + week by 97 {
    expect person.presence(now) == calendar.presence(now)
    stint = calendar.stint_at(now) else continue
    for minute in [now, stint.start - 1, stint.start, stint.end - 1, stint.end] {
      expect person.latest_stint(minute) == calendar.stint_at(minute)
      expect person.presence(minute) == calendar.presence(minute)
    }
  }
}
