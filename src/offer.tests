import ./fixtures { bo, cleo, incident, small_team }
import ./record { Incident }

fn objection_to(
  to: PersonId,
  held: [Incident],
  offered: [Incident],
  now: Minute = 420,
) -> Refusal? {
  var workload: Workload = Map()
  add_to(edit workload, held.map(each => Record(each)))
  objection(small_team(), to, workload, offered.map(each => Record(each)), now, now + 15)
}

test "a successor needs every skill of every incident" {
  offered = [incident(0), Incident { ..incident(1), skills: ["db", "net"] }]
  expect objection_to(bo, [], offered) == :unskilled
  expect objection_to(cleo, [], offered) is none
}

test "a successor is on shift, and stays two hours after the offer expires" {
  expect objection_to(bo, [], [incident(0)], each(420, 765)) is none
  expect objection_to(bo, [], [incident(0)], each(419, 766, 900)) == :leaving_soon
}

test "a successor may be filled to the limit, and no further" {
  expect objection_to(bo, [incident(0)], [incident(1)]) is none
  expect objection_to(bo, [incident(0)], [incident(1), incident(2)]) == :no_room
  expect objection_to(bo, [], [Incident { ..incident(0), effort: 3 }]) == :no_room
}

test "an incident that's offered again counts once" {
  expect objection_to(bo, [incident(0), incident(1)], [incident(1)]) is none
}
