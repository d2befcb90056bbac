import ./fixtures { bo, calm_morning, incident, small_team }
import ./record { Incident, Update }
import ./minutes { Span }
import ./scenario { Outage, Step, Story }
import ./simulation

test "the clock runs on through a handover, and stops at the response" {
  record = Record(incident(0)).handed_over(0, 430, bo, 428).updated(1, 602, :responded)
  response = Response { given: 602, recorded: 602 }
  expect [429, 430, 600, 601, 602].map(minute => clock(record, response, minute))
    == ["2h51m left", "2h50m left", "0m left", "1m over", "stopped"]
}

test "a response in the minute that it's due is in time" {
  (at, verdict) = each((600, "met with 0m to spare"), (601, "missed by 1m"))
  response = Response { given: at, recorded: at }
  expect heading(Record(incident(0)).updated(0, at, :responded), response, 720)
    == "INC-0: still open; response due 1970-01-01 10:00, {verdict}"
}

test "a heading says that an incident can wait, after its state" {
  record = Record(Incident { ..incident(0, "pay"), can_wait: true })
  expect heading(record, none, 500)
    == "INC-0 [pay]: still open; can wait; response due 1970-01-01 10:00, none yet"
  expect heading(record.updated(0, 601, :resolved), Response { given: 601, recorded: 601 }, 720)
    == "INC-0 [pay]: resolved; can wait; response due 1970-01-01 10:00, missed by 1m"
}

// The run's last minute is 719.
type NearNoon = Int where 715 <= it <= 725

test "a timeline says missed exactly when the due minute passed with no response" (
  due: NearNoon,
  at: NearNoon,
) {
  steps: List<Step> = [Step { at, update: each(:responded, :resolved) }]
  scenario = calm_morning([Story { incident: Incident { ..incident(0), due }, steps }])
  text = timelines(scenario.team, timeline.all_of(simulation.run(scenario, 1)))
  expect text.contains("missed") == (due < min(at, scenario.span.end))
}

// Aiko hands over to Bo at 426, unless an outage gets in the way.
type NearHandover = Int where 420 <= it <= 435

test "however long an update waits, the clock stops at the first response that was given" (
  due: NearHandover,
  given: NearHandover,
  down_from: NearHandover,
) {
  updates: List<Update> = each([:responded], [:resolved], [:responded, :resolved])
  steps = List.filled_by(updates.size, n => Step { at: given + 9 * n, update: updates[n] })
  var scenario = calm_morning([Story { incident: Incident { ..incident(0), due }, steps }])
  during = Span { start: down_from, end: each(440, 720) }
  scenario.outages = [Outage { region: each(0, 1), during }]

  run = simulation.run(scenario, 1)
  all = timeline.all_of(run)
  recorded =
    run.log.first_where(logged => logged.event is :updated(_, _, :responded | :resolved))?.at
  verdict = if given > due {
    "missed by {given - due}m"
  } else {
    "met with {due - given}m to spare"
  }

  ending = match recorded {
    none => "missed, and none yet"
    some(at) if at == given => verdict
    some(at) => "{verdict} (recorded {format(at)})"
  }

  expect timelines(scenario.team, all).lines()[0].ends_with("{format(due)}, {ending}")
  for minute in 420..445 {
    if all[0].record.holder_at(minute) is none { continue }
    expect holders_at(scenario.team, all, minute).contains("stopped")
      == (recorded is not none and given <= minute)
  }
}

expect escalation(small_team(), 1, Page { incident: 0, holder: bo, cause: :outcome_unknown })
  == "ESCALATED to Max (Bo may have taken over)"
