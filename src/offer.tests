import ./fixtures { bo, cleo, incident, small_team }
import ./minutes { day, week }
import ./record { Incident }
import ./rota { Rota, parse_shift }
import ./team { Policy }

fn objection_to(
  to: PersonId,
  held: [Incident],
  offered: [Incident],
  now: Minute = 420,
) -> Refusal? {
  var workload: Workload = Map()
  add_to(edit workload, held.map(each => Record(each)))
  objection(small_team(), to, workload, offered.map(each => Record(each)), now, now + 15)
}

test "a successor needs every skill of every incident" {
  offered = [incident(0), Incident { ..incident(1), skills: ["db", "net"] }]
  expect objection_to(bo, [], offered) == :unskilled
  expect objection_to(cleo, [], offered) is none
}

test "a successor is on shift, and stays two hours after the offer expires" {
  expect objection_to(bo, [], [incident(0)], each(420, 765)) is none
  expect objection_to(bo, [], [incident(0)], each(419, 766, 900)) == :leaving_soon
}

test "a successor may be filled to the limit, and no further" {
  expect objection_to(bo, [incident(0)], [incident(1)]) is none
  expect objection_to(bo, [incident(0)], [incident(1), incident(2)]) == :no_room
  expect objection_to(bo, [], [Incident { ..incident(0), effort: 3 }]) == :no_room
}

test "an incident that's offered again counts once" {
  expect objection_to(bo, [incident(0), incident(1)], [incident(1)]) is none
}

test "someone who never signs off stays long enough for any policy, even on a Sunday night" {
  var team = Team { ..small_team(), policy: Policy { min_stay: week, reply_timeout: week } }
  team.regions[1].people[0].rota = Rota([parse_shift("00:00-24:00") else panic("it's valid")], 0)
  now = 4 * day - 1
  expect objection(team, bo, Map(), [Record(incident(0))], now, now + week) is none
}
