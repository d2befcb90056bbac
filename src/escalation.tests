import ./fixtures { aiko, bo, incident, ledger_of, small_team }
import ./minutes { day }
import ./record { Incident }

fn minutes_escalated(take ledger: Ledger, start: Minute, end: Minute) -> List<Minute> {
  var escalated = List<Minute>()
  for now in start..end {
    if escalate_due(edit ledger, small_team(), now) == [0] { escalated.push(now) }
  }

  escalated
}

fn Watch.pages_until_noon(
  edit self,
  ledger: Ledger,
  unconfirmed: [Record],
  start: Minute,
) -> List<(Minute, Page)> {
  var pages = List<(Minute, Page)>()
  for now in start..720 {
    for page in @pages_due(small_team(), ledger, unconfirmed, now) { pages.push((now, page)) }
  }

  pages
}

test "the keeper escalates ten minutes before each shift ends" {
  expect minutes_escalated(ledger_of(0, [incident(0)]), 60, 2 * day) == [470, day + 470]
  expect minutes_escalated(ledger_of(1, [incident(0)]), 60, 2 * day).is_empty()
}

test "an incident that opens with its holder off shift is escalated at once" {
  at_night = Incident { ..incident(0), opened: 900, due: 960 }
  expect minutes_escalated(ledger_of(0, [at_night]), 900, day) == [900]
}

test "the other nodes take turns to page for a silent keeper, once each" {
  var watcher = Watch(), other = Watch()
  expect watcher.pages_until_noon(ledger_of(1, [incident(0)]), [], 60)
    == [(480, Page { incident: 0, holder: aiko, cause: :keeper_silent })]
  expect other.pages_until_noon(ledger_of(2, [incident(0)]), [], 60).map(page => page.0) == [495]
}

test "a watcher stays quiet if it hears that another has paged" {
  var watcher = Watch(), other = Watch()
  _ = watcher.pages_due(small_team(), ledger_of(1, [incident(0)]), [], 480)
  other.hear_of(watcher.standing)
  expect other.pages_until_noon(ledger_of(2, [incident(0)]), [], 481).is_empty()
}

test "a watcher stays quiet if the keeper has escalated" {
  var ledger = Ledger(1), watcher = Watch()
  ledger.learn(Record(incident(0)).updated(0, 470, :escalated))
  expect watcher.pages_until_noon(ledger, [], 471).is_empty()
}

test "a watcher that has just restarted waits for news" {
  var watcher = Watch()
  watcher.restart()
  expect watcher.pages_until_noon(ledger_of(1, [incident(0)]), [], 500).map(page => page.0) == [515]
}

test "a handover that isn't confirmed is paged, unless the successor has written since" {
  moved = Record(incident(0)).handed_over(0, 430, bo, 428)
  var ledger = Ledger(0), worried = Watch(), reassured = Watch()
  ledger.learn(moved)
  expect worried.pages_until_noon(ledger, [moved], 430)
    == [(445, Page { incident: 0, holder: bo, cause: :unconfirmed })]

  ledger.learn(moved.updated(1, 432, :noted("on it")))
  expect reassured.pages_until_noon(ledger, [moved], 433).is_empty()
}
