import ./calendar { Duty, rota_for }
import ./fixtures { aiko, bo, calm_morning, cleo, dev, incident, put_on_call }
import ./record { Incident }
import ./scenario { Story }

// Only Bo can take Aiko's incidents, and he's on call until his shift starts.
fn loads_with(incidents: [Incident], bo_starts: Minute) -> List<Load> {
  var scenario = calm_morning(incidents.map(each => Story { incident: each }))
  for id in [cleo, dev] { scenario.team.regions[id.region].people[id.seat].skills = [] }
  scenario.team.regions[1].people[0].rota =
    rota_for([Duty { first_day: 0, start: bo_starts, length: 480 }], 0)
  put_on_call(edit scenario.team, bo, "00:00-24:00")
  run = simulation.run(scenario, 1)
  loads(run, timeline.all_of(run))
}

test "unrelated incidents are a call-out each, even in the same minute" {
  (group, call_outs): (Text?, Int) = each((none, 2), ("pay", 1))
  expect loads_with([incident(0, group), incident(1, group)], 600)
    == [Load { person: bo, call_outs, on_call: 600 - 476, off_shift: 0 }]
}

test "a handover is a call-out only if it's written before the successor's shift" {
  // It opens after Aiko's shift, and is handed over at 506.
  late = Incident { ..incident(0), opened: 500 }
  hers = Load { person: aiko, call_outs: 0, on_call: 0, off_shift: 6 }
  expect loads_with([late], 506) == [hers]
  expect loads_with([late], 507)
    == [hers, Load { person: bo, call_outs: 1, on_call: 1, off_shift: 0 }]
}

test "an incident that opens in a spell is time on call, but no call-out" {
  expect loads_with([Incident { ..incident(0), first_holder: bo, skills: ["cobol"] }], 600)
    == [Load { person: bo, call_outs: 0, on_call: 540, off_shift: 0 }]
}
