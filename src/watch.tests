import ./calendar { daily }
import ./fixtures { aiko, bo, cleo, incident, ledger_of, set_shifts, small_team }
import ./minutes { day }

fn Watch.pages_until_noon(
  edit self,
  ledger: Ledger,
  unconfirmed: [Record],
  start: Minute,
) -> List<(Minute, Page)> {
  var pages = List<(Minute, Page)>()
  for now in start..720 {
    for page in @pages_due(small_team(), ledger, unconfirmed, now) { pages.push((now, page)) }
  }

  pages
}

// Aiko takes breaks at 04:00 and 06:00. Returns when the last watcher pages, from `start` to noon.
fn Watch.late_pages(edit self, record: Record, start: Minute) -> List<Minute> {
  var team = small_team(), ledger = Ledger(2), paged = List<Minute>()
  set_shifts(edit team, aiko, [daily(0, 240), daily(250, 360), daily(370, 480)])
  ledger.learn(record)
  for now in start..720 {
    for _ in @pages_due(team, ledger, [], now) { paged.push(now) }
  }

  paged
}

test "the other nodes take turns to page for a silent keeper, once each" {
  var watcher = Watch(), other = Watch()
  expect watcher.pages_until_noon(ledger_of(1, [incident(0)]), [], 60)
    == [(480, Page { incident: 0, holder: aiko, cause: :keeper_silent })]
  expect other.pages_until_noon(ledger_of(2, [incident(0)]), [], 60).map(page => page.0) == [495]
}

test "a watcher stays quiet if it hears that another has paged" {
  var watcher = Watch(), other = Watch()
  _ = watcher.pages_due(small_team(), ledger_of(1, [incident(0)]), [], 480)
  other.hear_of(watcher.ongoing)
  expect other.pages_until_noon(ledger_of(2, [incident(0)]), [], 481).is_empty()
}

test "a watcher stays quiet if the keeper has escalated" {
  var ledger = Ledger(1), watcher = Watch()
  ledger.learn(Record(incident(0)).updated(0, 470, :escalated))
  expect watcher.pages_until_noon(ledger, [], 471).is_empty()
}

test "a watcher pages once for the breaks that it finds, unless its copy shows them seen to" {
  first = Record(incident(0))
  (record, paged): (Record, List<Minute>) = each(
    (first, [400, 495]),
    (first.updated(0, 230, :escalated), [400, 495]),
    (first.updated(0, 350, :escalated), [495]),
    (first.updated(0, 380, :escalated), []),
    (first.updated(0, 380, :resolved), []),
    (first.handed_over(0, 380, cleo, 379), []),
    (Record(Incident { ..incident(0), opened: 369 }), [400, 495]),
    (Record(Incident { ..incident(0), opened: 370 }), [495]),
  )

  var watcher = Watch()
  expect watcher.late_pages(record, 400) == paged
}

test "another's page does for the breaks before it, but not for those after" {
  (about, paged): (Minute, List<Minute>) = each((240, [400, 495]), (360, [495]), (480, []))
  var watcher = Watch()
  watcher.hear_of([alarm_for(Record(incident(0)), :unescalated, about)])
  expect watcher.late_pages(Record(incident(0)), 400) == paged
}

test "someone who never signs off takes no breaks, however old their incident" {
  var team = small_team(), watcher = Watch()
  set_shifts(edit team, aiko, [daily(0, 720), daily(720, day)])
  expect watcher.pages_due(team, ledger_of(1, [incident(0)]), [], each(1..60) * day).is_empty()
}

test "a watcher that has just restarted waits for news" {
  var watcher = Watch()
  watcher.restart()
  expect watcher.pages_until_noon(ledger_of(1, [incident(0)]), [], 500).map(page => page.0) == [515]
}

test "a handover that isn't confirmed is paged, unless the successor has written since" {
  moved = Record(incident(0)).handed_over(0, 430, bo, 428)
  var ledger = Ledger(0), worried = Watch(), reassured = Watch()
  ledger.learn(moved)
  expect worried.pages_until_noon(ledger, [moved], 430)
    == [(445, Page { incident: 0, holder: bo, cause: :unconfirmed })]

  ledger.learn(moved.updated(1, 432, :noted("on it")))
  expect reassured.pages_until_noon(ledger, [moved], 433).is_empty()
}
