import ./fixtures { bo, incident, offer_of, small_team }

fn Inbox.arrive(edit self, offer: Offer, now: Minute = 421) -> Arrival {
  @receive(small_team(), offer, Map(), now)
}

fn Inbox.say(edit self, offer: Offer, says_yes: Bool, now: Minute = 425) -> Outcome {
  @answer(small_team(), offer, says_yes, Map(), now)
}

test "a person is asked once, however often the offer arrives" {
  offer = offer_of(1, bo, [incident(0)])
  var inbox = Inbox()
  expect inbox.arrive(offer) == :ask
  expect inbox.arrive(offer) == :ignore
  expect inbox.promises().is_empty()

  expect inbox.say(offer, true) is :accepted(_)
  inbox.close(offer.id)
  expect inbox.arrive(offer, 430) == :ignore
}

test "a refusal is repeated, in case it was lost" {
  offer = offer_of(1, bo, [incident(0)])
  var inbox = Inbox()
  expect inbox.arrive(offer) == :ask
  expect inbox.say(offer, false) == :refused(:said_no)
  expect inbox.arrive(offer, 426) == :refuse_again(:said_no)
}

test "an offer that's expired, withdrawn or unknown can't be accepted" {
  offer = offer_of(1, bo, [incident(0)])
  var inbox = Inbox()
  expect inbox.say(offer, true) == :too_late
  expect inbox.arrive(offer, offer.expires) == :ignore
  expect inbox.arrive(offer) == :ask
  expect inbox.say(offer, true, offer.expires) == :too_late
  inbox.close(offer.id)
  expect inbox.say(offer, true) == :too_late
}

test "two offers can't both have the last of someone's room" {
  first = offer_of(1, bo, [incident(0), incident(1)])
  second = offer_of(2, bo, [incident(2)])
  var inbox = Inbox()
  expect inbox.arrive(first) == :ask
  expect inbox.arrive(second) == :ask
  expect inbox.say(first, true) is :accepted(_)
  expect inbox.say(second, true) == :refused(:no_room)
}

test "room stays reserved until the outcome is known" {
  first = offer_of(1, bo, [incident(0), incident(1)])
  var inbox = Inbox()
  expect inbox.arrive(first) == :ask
  expect inbox.say(first, true) is :accepted(_)

  inbox.drop_expired(500)
  expect inbox.arrive(Offer { ..offer_of(2, bo, [incident(2)]), expires: 515 }, 500)
    == :refuse(:no_room)
  inbox.close(first.id)
  expect inbox.arrive(Offer { ..offer_of(3, bo, [incident(2)]), expires: 515 }, 500) == :ask
}
