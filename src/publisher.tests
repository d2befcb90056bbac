import ./fixtures { bo, incident }

test "a record is owed to each peer until it confirms that revision" {
  noted = Record(incident(0)).updated(0, 70, :noted("disk is full"))
  moved = noted.handed_over(0, 430, bo, 428)
  var publisher = Publisher(0, 3)
  publisher.publish(noted)
  publisher.publish(moved)

  publisher.confirm(1, [receipt_for(noted)])
  expect publisher.owed_to(1) == [Frozen.of(moved)] and publisher.unconfirmed_handovers() == [moved]

  publisher.confirm(1, [receipt_for(moved)])
  expect publisher.owed_to(each(0, 1)).is_empty() and publisher.owed_to(2) == [Frozen.of(moved)]
  expect publisher.unconfirmed_handovers().is_empty()
}
