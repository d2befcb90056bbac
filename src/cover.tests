import ./calendar { daily }
import ./fixtures { aiko, bo, calm_morning, incident, only_bo }
import ./record { Incident }
import ./scenario { Story }
import ./storms { Mix, storm }

// Only Bo can take Aiko's incidents, and he's on call until his shift starts.
fn loads_with(incidents: [Incident], bo_starts: Minute) -> List<Load> {
  team = only_bo([daily(bo_starts, bo_starts + 480)], on_call: "00:00-24:00")
  run = simulation.run(calm_morning(incidents.map(each => Story { incident: each }), team), 1)
  loads(run, timeline.all_of(run))
}

test "unrelated incidents are a call-out each, even in the same minute" {
  (group, call_outs): (Text?, Int) = each((none, 2), ("pay", 1))
  expect loads_with([incident(0, group), incident(1, group)], 600)
    == [Load { person: bo, call_outs, on_call: 600 - 476, off_shift: 0 }]
}

test "a handover is a call-out only if it's written before the successor's shift" {
  // It opens after Aiko's shift, and is handed over at 506.
  late = Incident { ..incident(0), opened: 500 }
  hers = Load { person: aiko, call_outs: 0, on_call: 0, off_shift: 6 }
  expect loads_with([late], 506) == [hers]
  expect loads_with([late], 507)
    == [hers, Load { person: bo, call_outs: 1, on_call: 1, off_shift: 0 }]
}

test "an incident that opens in a spell is time on call, but no call-out" {
  expect loads_with([Incident { ..incident(0), first_holder: bo, skills: ["cobol"] }], 600)
    == [Load { person: bo, call_outs: 0, on_call: 540, off_shift: 0 }]
}

test "in a storm, the loads are what an onlooker counts from the records and a calendar" {
  set_time_limit(120s)
  seed = each(0..40)
  drawn = storm(seed, Mix { has_on_call: true })
  run = simulation.run(drawn.scenario, seed)
  records = run.scenario.stories.map(story => run.record(story.incident.id))
  var expected = List<Load>()
  for person, calendar in drawn.calendars {
    var load = Load { person, call_outs: 0, on_call: 0, off_shift: 0 }
    for minute in run.scenario.span.start..run.now {
      if not records.any(record => record.holder_at(minute) == person) { continue }
      match calendar.presence(minute) {
        :on_shift => {}
        :on_call => load.on_call += 1
        :off_shift => load.off_shift += 1
      }
    }

    // One handover's entries have the same minute, giver and group.
    var handovers = Set<(Minute, PersonId, Text)>()
    for record in records {
      for index, entry in record.entries {
        if entry.act is :handed_over(_)
            and entry.holder == person
            and calendar.presence(entry.at) is :on_call {
          topic = record.incident.group else record.incident.name
          handovers.add((entry.at, record.entries[index - 1].holder, topic))
        }
      }
    }

    load.call_outs = handovers.size
    if load.call_outs + load.on_call + load.off_shift > 0 { expected.push(load) }
  }

  expect loads(run, timeline.all_of(run)) == expected
}
