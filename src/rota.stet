// When a person works. Shifts are given in local time, and repeat every week.
import ./minutes { Minute, Span, day, week }

const day_names: List<Text> = ["Mon", "Tue", "Wed", "Thu", "Fri", "Sat", "Sun"]
const first_monday = 4 * day  // 1970 began on a Thursday.

// `days` are those that it starts on, with 0 for Monday. `hours` may run on past midnight.
pub type Shift { days: List<Int>, hours: Span }
  claim @days.size > 0 and 0 <= @days[0] < 7
  claim 0 <= @hours.start < day and @hours.start < @hours.end <= @hours.start + day

// Reads "09:00-17:00", which is every day, "Sat 22:00-06:00" or "Mon-Fri 09:00-17:00".
pub fn parse_shift(text: Str) -> Shift? {
  (days, hours) = if text.cut(' ') is (days, some(hours)) {
    (days, hours)
  } else {
    ("Mon-Sun", text)
  }

  Shift { days: try parse_days(days), hours: try parse_hours(hours) }
}

fn parse_days(text: Str) -> List<Int>? {
  (first_name, last_name) = text.cut('-')
  first = try day_names.find(first_name)
  last = try day_names.find(last_name else first_name)
  List.filled_by((last - first).floor_mod(7) + 1, later => (first + later) % 7)
}

fn parse_hours(text: Str) -> Span? {
  (start_text, some(end_text)) = text.cut('-') else return none
  start = try minutes.parse_time_of_day(start_text)
  end = try minutes.parse_time_of_day(end_text)
  if start == end or start == day { return none }
  Span { start, end: if end < start { end + day } else { end } }
}

// `minute` counts from a local Monday's midnight. The shift began that day, or the day before.
spec fn is_on_duty(shifts: [Shift], minute: Int) -> Bool {
  today = minute.floor_div(day)
  time_of_day = minute.floor_mod(day)
  any shift in shifts {
    shift.runs_at(today.floor_mod(7), time_of_day)
      or shift.runs_at((today - 1).floor_mod(7), time_of_day + day)
  }
}

spec fn Shift.runs_at(self, weekday: Int, since_midnight: Int) -> Bool {
  @days.has(weekday) and @hours.start <= since_midnight < @hours.end
}

spec fn cover(spans: [Span], minute: Int) -> Bool {
  any span in spans { span.start <= minute < span.end }
}

spec fn are_apart(spans: [Span]) -> Bool {
  every j, span in spans {
    span.start < span.end and every i in 0..j { spans[i].end < span.start }
  }
}

pub type Rota {
  shifts: ProofOnly<List<Shift>>,
  utc_offset: Int,
  // Unbroken stretches of work in order, in minutes from a local Monday's midnight. They take in
  // the week before and the two after, since an offer and then a stay may each last a week.
  stretches: List<Span>,
}
  claim are_apart(@stretches) and lay_out(@stretches, @shifts)

// The spans have only minutes of work, and all of those in the four weeks.
spec fn lay_out(spans: [Span], shifts: [Shift]) -> Bool {
  (any minute in -week..0 { cover(spans, minute) })
    and (every minute: Minute {
      if cover(spans, minute) { is_on_duty(shifts, minute) }
    })
    and every minute in -week..3 * week {
      if is_on_duty(shifts, minute) { cover(spans, minute) }
    }
}

pub spec fn Rota.works_at(self, minute: Int) -> Bool {
  is_on_duty(@shifts, minute + @utc_offset - first_monday)
}

pub fn Rota.new(shifts: [Shift], utc_offset: Int) -> Rota {
  require not shifts.is_empty()

  claim result.shifts == shifts and result.utc_offset == utc_offset

  Rota { shifts: proof_only(shifts), utc_offset, stretches: joined(spans_of(shifts)) }
}

fn spans_of(shifts: [Shift]) -> List<Span> {
  proved require not shifts.is_empty()

  claim every span in result { span.start < span.end }
  claim lay_out(result, shifts)

  var spans = List<Span>()
  for day_number in -8..21 {  // The extra day is for a shift that runs past midnight.
    invariant every span in spans { is_all_work(span, shifts) }
    invariant every earlier in -8..day_number { has_day(spans, shifts, earlier) }

    midnight = day_number * day
    for shift in shifts {
      if shift.days.has(day_number.floor_mod(7)) {
        spans.push(Span { start: midnight + shift.hours.start, end: midnight + shift.hours.end })
      }
    }
  }

  prove cover(spans, (shifts[0].days[0] - 7) * day + shifts[0].hours.start) by {
    prove has_day(spans, shifts, shifts[0].days[0] - 7)
  }

  spans
}

spec fn is_all_work(span: Span, shifts: [Shift]) -> Bool {
  span.start < span.end and every minute in span.start..span.end { is_on_duty(shifts, minute) }
}

spec fn has_day(spans: [Span], shifts: [Shift], day_number: Int) -> Bool {
  midnight = day_number * day
  every shift in shifts {
    if shift.days.has(day_number.floor_mod(7)) {
      any span in spans {
        span.start == midnight + shift.hours.start and span.end == midnight + shift.hours.end
      }
    }
  }
}

// Joins the spans that touch or overlap.
fn joined(spans: [Span]) -> List<Span> {
  proved require every span in spans { span.start < span.end }

  claim are_apart(result)
  claim every minute: Minute { cover(result, minute) == cover(spans, minute) }

  var stretches = List<Span>()
  in_order = spans.sorted_by(span => span.start)
  for done, span in in_order {
    invariant every stretch in stretches { done > 0 and stretch.start <= in_order[done - 1].start }
    invariant every minute: Minute { cover(stretches, minute) == cover(in_order[..done], minute) }

    if edit stretches.last() is some(last) and span.start <= last.end {
      last.end = max(last.end, span.end)
    } else {
      stretches.push(span)
    }
  }

  stretches
}

// Returns the shift that's under way, or else the last one that ended.
pub fn Rota.latest_shift(self, now: Minute) -> Span {
  // They work in every minute of it, and haven't worked since.
  claim result.start <= now and result.start < result.end
  claim every minute in result.start..result.end { @works_at(minute) }
  claim every minute in result.end..=now { not @works_at(minute) }

  // It runs from when they sign on to when they sign off, unless they never do.
  claim not @works_at(result.start - 1)
    or (result.end - result.start > week and now - result.start >= week)
  claim not @works_at(result.end) or result.end - now > 2 * week

  into_week = (now + @utc_offset - first_monday).floor_mod(week)
  begun = @stretches.partition_point(each => each.start <= into_week)
  prove begun > 0  // The week before has a shift.
  stretch = @stretches[begun - 1]
  monday = now - into_week
  prove every minute in monday + stretch.start - 1..=max(now, monday + stretch.end) {
    @works_at(minute) == is_on_duty(@shifts, minute - monday)
  }

  // A stretch that began a week ago has either come round again, or never ended.
  proof weeks_repeat(@shifts, stretch.start, stretch.start + week)

  // Stretches don't touch, so the minutes on either side of this one are free.
  prove not cover(@stretches, stretch.end) and not cover(@stretches, stretch.start - 1)
  Span { start: monday + stretch.start, end: monday + stretch.end }
}

// Returns when someone who's off shift next signs on.
pub fn Rota.next_start(self, now: Minute) -> Minute {
  claim if not @works_at(now) {
    now < result and @works_at(result) and every minute in now..result { not @works_at(minute) }
  }

  into_week = (now + @utc_offset - first_monday).floor_mod(week)
  begun = @stretches.partition_point(each => each.start <= into_week)
  monday = now - into_week
  next = @stretches[begun].start
  prove every minute in now..=monday + next {
    @works_at(minute) == is_on_duty(@shifts, minute - monday)
  }

  prove @works_at(now) or every minute in into_week..next { not cover(@stretches, minute) }

  // That shift comes round within a week, so the stretches can't have left one out.
  proof weeks_repeat(@shifts, next, into_week + (next - into_week).floor_mod(week))
  monday + next
}

// Whatever someone does in one minute, they do at the same time in every week.
pub proof fn comes_round(rota: Rota, minute: Minute, from: Minute) {
  claim rota.works_at(from + (minute - from).floor_mod(week)) == rota.works_at(minute)
}

proof fn weeks_repeat(shifts: [Shift], one: Int, other: Int) {
  require (one - other).floor_mod(week) == 0

  claim is_on_duty(shifts, one) == is_on_duty(shifts, other)
}
