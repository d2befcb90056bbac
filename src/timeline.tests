import ./fixtures { aiko, bo, calm_morning, incident }
import ./scenario { Outage, Story }
import ./storms { ambush, storm }

fn outline(scenario: Scenario) -> List<(Minute, PersonId, Hindrances, Int)> {
  all_of(simulation.run(scenario, 1))[0].stretches.map(
    stretch => (stretch.span.start, stretch.holder, stretch.hindrances, Int(stretch.pages.size))
  )
}

test "it shows when a successor had yet to be told" {
  var scenario = calm_morning([Story { incident: incident(0) }])
  scenario.outages = [Outage { region: 1, during: Span { start: 426, end: 600 } }]
  cut_off = Hindrances { is_node_down: true, is_untold: true }
  expect outline(scenario) == [
    (60, aiko, Hindrances {}, 0),
    (426, bo, cut_off, 0),
    (441, bo, cut_off, 1),
    (600, bo, Hindrances { is_untold: true }, 0),
    (601, bo, Hindrances {}, 0),
  ]
}

test "it shows when a holder had gone off shift" {
  var scenario = calm_morning([Story { incident: incident(0) }])
  scenario.stories[0].incident.skills = ["cobol"]
  expect outline(scenario) == [
    (60, aiko, Hindrances {}, 0),
    (470, aiko, Hindrances {}, 1),
    (480, aiko, Hindrances { is_off_shift: true }, 0),
  ]
}

test "each open minute is in exactly one stretch, which names the record's holder" {
  seed = each(0..40)
  run = simulation.run(storm(seed).scenario, seed)
  for timeline in all_of(run) {
    for minute in run.scenario.span.start..run.now {
      named = timeline.stretches
        .filter(stretch => stretch.span.has(minute))
        .map(stretch => stretch.holder)
      expect named.size <= 1 and named.first() == timeline.record.holder_at(minute)
    }
  }
}

test "each minute's remarks are what an onlooker saw in that minute" {
  set_time_limit(120s)
  seed = each(0..40)
  drawn = ambush(seed)
  var run = Simulation(drawn.scenario, seed), seen = List<(IncidentId, Minute, Hindrances)>()
  while not run.is_over() {
    now = run.now
    run.step()
    for id in 0..drawn.scenario.stories.size {
      record = run.record(id)
      holder = record.holder_at(now) else continue
      known = run.node(holder.region).ledger.records.get(id)?.revision() else 1
      seen.push(
        (
          id,
          now,
          Hindrances {
            is_off_shift: drawn.calendars[holder].shift_at(now) is some(shift) and now >= shift.end,
            is_node_down: drawn.scenario.is_down(holder.region, now),
            is_untold: known < record.revision(),
          },
        )
      )
    }
  }

  timelines = all_of(run)
  for (id, minute, hindrances) in seen {
    expect timelines[id].stretch_at(minute)?.hindrances == hindrances
  }

  for id, timeline in timelines {
    expect timeline.stretches.filter_map(
      stretch => stretch.accepted.map(yes => (stretch.span.start, yes))
    )
      == timeline.record.entries.filter_map(entry => if entry.act is :handed_over(yes) {
        (entry.at, yes)
      } else {
        none
      })

    shown = timeline.stretches.flat_map(stretch => {
      stretch.pages.map(((region, page)) => Logged {
        at: stretch.span.start,
        region,
        event: :paged(page),
      })
    })

    expect shown == run.log.filter(logged => {
      logged.event is :paged(page)
        and page.incident == id
        and timeline.record.holder_at(logged.at) is not none
    })
  }
}
