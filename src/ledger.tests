import ./fixtures { bo, incident, ledger_of }

test "only the keeper can write" {
  var east = ledger_of(0, [incident(0)]), middle = ledger_of(1, [incident(0)])
  expect east.update(0, 70, :noted("mine"))
  expect not middle.update(0, 70, :noted("not mine"))
  expect not east.update(1, 70, :noted("unknown"))
  expect east.kept() == [0] and middle.kept().is_empty()
}

test "a copy that arrives late undoes nothing" {
  first = Record(incident(0))
  moved = first.handed_over(0, 430, bo, 428)
  var middle = Ledger(1)
  middle.learn(moved)
  middle.learn(first)
  expect middle.kept() == [0]

  expect middle.update(0, 440, :resolved)
  middle.learn(moved)
  expect middle.kept().is_empty() and not middle.records[0].is_open()
}
