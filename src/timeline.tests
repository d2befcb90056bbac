import ./calendar { daily }
import ./record { Incident }
import ./fixtures { aiko, bo, calm_morning, incident, set_on_call }
import ./scenario { Outage, Story }
import ./storms { Mix, storm }

fn outline(scenario: Scenario) -> List<(Minute, PersonId, Hindrances, Int)> {
  all_of(simulation.run(scenario, 1))[0].stretches.map(
    stretch => (stretch.span.start, stretch.holder, stretch.hindrances, Int(stretch.pages.size))
  )
}

test "it shows when a successor had yet to be told" {
  var scenario = calm_morning([Story { incident: incident(0) }])
  scenario.outages = [Outage { region: 1, during: Span { start: 426, end: 600 } }]
  cut_off = Hindrances { is_node_down: true, is_untold: true }
  expect outline(scenario) == [
    (60, aiko, Hindrances {}, 0),
    (426, bo, cut_off, 0),
    (441, bo, cut_off, 1),
    (600, bo, Hindrances { is_untold: true }, 0),
    (601, bo, Hindrances {}, 0),
  ]
}

test "it shows when a holder had gone off shift" {
  var scenario = calm_morning([Story { incident: incident(0) }])
  scenario.stories[0].incident.skills = ["cobol"]
  expect outline(scenario) == [
    (60, aiko, Hindrances {}, 0),
    (470, aiko, Hindrances {}, 1),
    (480, aiko, Hindrances { presence: :off_shift }, 0),
  ]
}

test "a row ends where a holder goes on call, or comes off" {
  var scenario = calm_morning([Story { incident: Incident { ..incident(0), skills: ["cobol"] } }])
  set_on_call(edit scenario.team, aiko, [daily(400, 500), daily(500, 540), daily(600, 900)])
  expect outline(scenario).filter(row => row.3 == 0).map(row => (row.0, row.2.presence))
    == [(60, :on_shift), (480, :on_call), (540, :off_shift), (600, :on_call)]
}

test "each open minute is in exactly one stretch, which names the record's holder" {
  seed = each(0..40)
  run = simulation.run(storm(seed).scenario, seed)
  for timeline in all_of(run) {
    for minute in run.scenario.span.start..run.now {
      named = timeline.stretches
        .filter(stretch => stretch.span.has(minute))
        .map(stretch => stretch.holder)
      expect named.size <= 1 and named.first() == timeline.record.holder_at(minute)
    }
  }
}

test "each minute's remarks are what an onlooker saw in that minute" {
  set_time_limit(120s)
  seed = each(0..40)
  drawn = storm(seed, Mix { has_on_call: each(false, true) }).with_ambush()
  var run = Simulation(drawn.scenario, seed), seen = List<(IncidentId, Minute, Hindrances)>()
  while not run.is_over() {
    now = run.now
    run.step()
    for id in 0..drawn.scenario.stories.size {
      record = run.record(id)
      holder = record.holder_at(now) else continue
      known = run.node(holder.region).ledger.records.get(id)?.revision() else 1
      seen.push(
        (
          id,
          now,
          Hindrances {
            presence: drawn.calendars[holder].presence(now),
            is_node_down: drawn.scenario.is_down(holder.region, now),
            is_untold: known < record.revision(),
          },
        )
      )
    }
  }

  timelines = all_of(run)
  for (id, minute, hindrances) in seen {
    expect timelines[id].stretch_at(minute)?.hindrances == hindrances
  }

  for id, timeline in timelines {
    expect timeline.stretches.filter_map(
      stretch => stretch.accepted.map(yes => (stretch.span.start, yes))
    )
      == timeline.record.entries.filter_map(entry => if entry.act is :handed_over(yes) {
        (entry.at, yes)
      } else {
        none
      })

    shown = timeline.stretches.flat_map(stretch => {
      stretch.pages.map(((region, page)) => Logged {
        at: stretch.span.start,
        region,
        event: :paged(page),
      })
    })

    expect shown == run.log.filter(logged => {
      logged.event is :paged(page)
        and page.incident == id
        and timeline.record.holder_at(logged.at) is not none
    })
  }
}
