import ./calendar { daily }
import ./fixtures { bo, cleo, incident, put_on_call, set_shifts, small_team }
import ./minutes { day, week }
import ./record { Incident }
import ./team { Policy }

fn objection_to(
  to: PersonId,
  held: [Incident],
  offered: [Incident],
  now: Minute = 420,
) -> Refusal? {
  var workload: Workload = Map()
  add_to(edit workload, held.map(each => Record(each)))
  objection(small_team(), to, workload, offered.map(each => Record(each)), now, now + 15)
}

test "a successor needs every skill of every incident" {
  offered = [incident(0), Incident { ..incident(1), skills: ["db", "net"] }]
  expect objection_to(bo, [], offered) == :unskilled
  expect objection_to(cleo, [], offered) is none
}

test "a successor is on shift, and stays two hours after the offer expires" {
  expect objection_to(bo, [], [incident(0)], each(420, 765)) is none
  expect objection_to(bo, [], [incident(0)], each(419, 766, 900)) == :leaving_soon
}

test "a successor may be filled to the limit, and no further" {
  expect objection_to(bo, [incident(0)], [incident(1)]) is none
  expect objection_to(bo, [incident(0)], [incident(1), incident(2)]) == :no_room
  expect objection_to(bo, [], [Incident { ..incident(0), effort: 3 }]) == :no_room
}

test "an incident that's offered again counts once" {
  expect objection_to(bo, [incident(0), incident(1)], [incident(1)]) is none
}

test "someone who never signs off stays long enough for any policy, even on a Sunday night" {
  var team = Team { ..small_team(), policy: Policy { min_stay: week, reply_timeout: week } }
  set_shifts(edit team, bo, [daily(0, 720), daily(720, day)])
  now = 4 * day - 1
  expect objection(team, bo, Map(), [Record(incident(0))], now, now + week) is none
}

test "a call-out's stay is the rest of the spell, and any shift that follows it at once" {
  // Bo's shift is from 420 to 900.
  (hours, now, expires, is_long_enough) = each(
    ("01:00-05:00", 60, 180, true),
    ("01:00-05:00", 60, 181, false),
    ("01:00-05:00", 59, 74, false),
    ("01:00-06:59", 400, 415, false),
    ("01:00-07:00", 400, 780, true),
    ("01:00-07:00", 430, 780, true),  // He answers once his shift has begun.
    ("00:00-24:00", 400, 781, false),
  )

  var team = small_team()
  put_on_call(edit team, bo, hours)
  expect objection(team, bo, Map(), [Record(incident(0))], now, expires, is_call_out: true)
    == if is_long_enough { none } else { Refusal.leaving_soon }
}

test "any other offer is judged by the shift alone" {
  var team = small_team()
  put_on_call(edit team, bo, "00:00-24:00")
  now = each(400, 766, 900)
  expect objection(team, bo, Map(), [Record(incident(0))], now, now + 15) == :leaving_soon
}
