import ./fixtures { acceptance_of, aiko, bo, cleo, dev, incident, ledger_of, offer_of }
import ./record { Incident }

test "only the keeper can write" {
  var east = ledger_of(0, [incident(0)]), middle = ledger_of(1, [incident(0)])
  expect east.update(0, 70, :noted("mine"))
  expect not middle.update(0, 70, :noted("not mine"))
  expect not east.update(1, 70, :noted("unknown"))
  expect east.kept() == [0] and middle.kept().is_empty()
}

test "a copy that arrives late undoes nothing" {
  first = Record(incident(0))
  moved = first.handed_over(0, 430, bo, 428)
  var middle = Ledger(1)
  middle.learn(moved)
  middle.learn(first)
  expect middle.kept() == [0]

  expect middle.update(0, 440, :resolved)
  middle.learn(moved)
  expect middle.kept().is_empty() and not middle.records[0].is_open()
}

test "an acceptance moves every incident in its offer, once" {
  pair = [incident(0, "pay"), incident(1, "pay")]
  var east = ledger_of(0, [pair[0], pair[1], incident(2)])
  expect east.hand_over(acceptance_of(offer_of(1, bo, pair)), 430)
  expect not east.hand_over(acceptance_of(offer_of(2, each(bo, cleo), pair)), 431)
  expect east.workload(bo).keys() == [0, 1] and east.workload(aiko).keys() == [2]
}

test "an acceptance doesn't count once its offer has expired" {
  var east = ledger_of(0, [incident(0)])
  yes = acceptance_of(offer_of(1, bo, [incident(0)]))
  expect not east.hand_over(yes, 435)
  expect east.hand_over(yes, 434)
}

test "a change to one incident holds back the whole offer" {
  pair = [incident(0, "pay"), incident(1, "pay")]
  offer = offer_of(1, bo, pair)
  var east = ledger_of(0, pair)
  (update, lapse) =
    each((Update.noted("worse"), Lapse.notes_changed), (Update.resolved, Lapse.incidents_changed))
  expect east.update(1, 426, update)
  expect east.lapse(offer, 430) == lapse
  expect not east.hand_over(acceptance_of(offer), 430)
  expect east.workload(bo).is_empty()
}

test "a related incident that opened meanwhile isn't left behind" {
  east = ledger_of(0, [incident(0, "pay"), incident(1, "pay")])
  expect east.lapse(offer_of(1, bo, [incident(0, "pay")]), 430) == :incidents_changed
}

test "an escalation or a response doesn't call for a fresh acceptance" {
  var east = ledger_of(0, [incident(0)])
  expect east.update(0, 426, each(:escalated, :responded))
  expect east.hand_over(acceptance_of(offer_of(1, bo, [incident(0)])), 430)
}

test "an acceptance is in doubt until a copy shows that it counted, or that it can't" {
  first = Record(incident(0))
  (heard, is_in_doubt) = each(
    (first, true),
    (first.updated(0, 434, :escalated), true),
    (first.updated(0, 435, :escalated), false),
    (first.updated(0, 422, :resolved), false),
    (first.handed_over(0, 426, bo, 425), false),
  )

  var middle = Ledger(1)
  middle.learn(heard)
  expect middle.is_in_doubt(acceptance_of(offer_of(1, bo, [incident(0)]))) == is_in_doubt
}

test "a standing yes counts in the minute that its offer starts, and is in doubt until then" {
  yes = acceptance_of(Offer { ..offer_of(1, bo, [incident(0)]), starts: 450 })
  now = each(430, 449, 450, 451)
  var east = ledger_of(0, [incident(0)])
  expect east.update(0, now, :responded)
  expect east.is_in_doubt(yes) == (now <= 450)
  expect not east.hand_over(yes, now)
  expect east.hand_over(yes, now, is_standing: true) == (now == 450)
}

type UpTo9 = Int where 0 <= it <= 9

test "an acceptance is in doubt exactly while the keeper would still honor it" (
  changes: List<(UpTo9, Bool, Update?)>,
) {
  pair = [incident(0, "pay"), incident(1, "pay")]
  yes = acceptance_of(offer_of(1, bo, pair))
  var records = pair.map(opened => Record(opened)), now = 420
  for (elapsed, is_first, change) in changes {
    now += elapsed
    edit record = records[if is_first { 0 } else { 1 }]
    if not record.may_write(0, now) { break }
    record = match change {
      some(update) => record.updated(0, now, update)
      none => record.handed_over(0, now, dev, now)
    }

    var east = Ledger(0), middle = Ledger(1)
    for latest in records {
      east.learn(latest)
      middle.learn(latest)
    }

    expect middle.is_in_doubt(yes) == east.hand_over(yes, max(now, yes.at))
  }
}

test "a longer copy with another clock or another past is refused" {
  own = Record(incident(0)).updated(0, 70, :noted("disk is full"))
  other = each(
    Record(Incident { ..incident(0), due: 900 }).updated(0, 70, :noted("disk is full")),
    Record(incident(0)).updated(0, 70, :noted("all is well")),
  )

  var middle = Ledger(1)
  middle.learn(own)
  expect not middle.learn(other.handed_over(0, 430, bo, 428))
  expect middle.learn(own.handed_over(0, 430, bo, 428))
}

test "a copy can't take an incident from its keeper" {
  var east = ledger_of(0, [incident(0)])
  expect not east.learn(Record(incident(0)).handed_over(0, 430, bo, 428))
  expect east.kept() == [0]
}
