import ./fixtures { incident, ledger_of, small_team }
import ./minutes { day }
import ./record { Incident }

fn minutes_escalated(take ledger: Ledger, start: Minute, end: Minute) -> List<Minute> {
  var escalated = List<Minute>()
  for now in start..end {
    if escalate_due(edit ledger, small_team(), [], now) == [0] { escalated.push(now) }
  }

  escalated
}

test "the keeper escalates ten minutes before each shift ends" {
  expect minutes_escalated(ledger_of(0, [incident(0)]), 60, 2 * day) == [470, day + 470]
  expect minutes_escalated(ledger_of(1, [incident(0)]), 60, 2 * day).is_empty()
}

test "an incident that opens with its holder off shift is escalated at once" {
  at_night = Incident { ..incident(0), opened: 900, due: 960 }
  expect minutes_escalated(ledger_of(0, [at_night]), 900, day) == [900]
}
