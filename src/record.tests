import ./fixtures { aiko, bo, incident }

test "someone is responsible from the minute it opens to the minute it's resolved" {
  record = Record(incident(0)).handed_over(0, 430, bo, 428).updated(1, 500, :resolved)
  expect record.holder_at(each(59, 500)) is none
  expect record.holder_at(each(60, 429)) == aiko
  expect record.holder_at(each(430, 499)) == bo
}

test "a handover passes on the notes, the clock and the right to write" {
  before = Record(incident(0)).updated(0, 70, :noted("disk is full"))
  after = before.handed_over(0, 430, bo, 428)
  expect after.notes() == ["disk is full"] and after.incident.due == 600
  expect after.may_write(1, 430) and not after.may_write(0, 430)
  expect after.supersedes(before) and not before.supersedes(after)
}

test "nothing is written in the past, or after a resolution" {
  record = Record(incident(0))
  expect not record.may_write(0, 59)
  expect not record.updated(0, 70, :resolved).may_write(0, 80)
}

expect incident(0, "pay").is_related_to(incident(1, "pay"))
expect not incident(0).is_related_to(incident(1))
