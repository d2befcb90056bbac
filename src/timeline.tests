import ./fixtures { aiko, bo, calm_morning, incident }
import ./scenario { Outage, Story }
import ./storms { storm }

fn outline(scenario: Scenario) -> List<(Minute, PersonId, Hindrances, Int)> {
  all_of(simulation.run(scenario, 1))[0].stretches.map(
    stretch => (stretch.span.start, stretch.holder, stretch.hindrances, Int(stretch.pages.size))
  )
}

test "it shows when a successor had yet to be told" {
  var scenario = calm_morning([Story { incident: incident(0) }])
  scenario.outages = [Outage { region: 1, during: Span { start: 426, end: 600 } }]
  cut_off = Hindrances { is_node_down: true, is_untold: true }
  expect outline(scenario) == [
    (60, aiko, Hindrances {}, 0),
    (426, bo, cut_off, 0),
    (441, bo, cut_off, 1),
    (600, bo, Hindrances { is_untold: true }, 0),
    (601, bo, Hindrances {}, 0),
  ]
}

test "it shows when a holder had gone off shift" {
  var scenario = calm_morning([Story { incident: incident(0) }])
  scenario.stories[0].incident.skills = ["cobol"]
  expect outline(scenario) == [
    (60, aiko, Hindrances {}, 0),
    (470, aiko, Hindrances {}, 1),
    (480, aiko, Hindrances { is_off_shift: true }, 0),
  ]
}

test "each open minute is in exactly one stretch, which names the record's holder" {
  seed = each(0..40)
  run = simulation.run(storm(seed).scenario, seed)
  for timeline in all_of(run) {
    for minute in run.scenario.span.start..run.now {
      named = timeline.stretches
        .filter(stretch => stretch.span.has(minute))
        .map(stretch => stretch.holder)
      expect named.size <= 1 and named.first() == timeline.record.holder_at(minute)
    }
  }
}
