import ./fixtures { aiko, bo, cleo, dev, incident, ledger_of, offer_of, small_team }
import ./record { Incident }

// Does a minute's work, and returns who was offered which incidents.
fn Search.step(
  edit self,
  ledger: Ledger,
  now: Minute,
  awaited: [Offer] = [],
) -> List<(PersonId, List<IncidentId>)> {
  _ = @withdraw_lapsed(small_team(), ledger, awaited, now)
  @make_offers(small_team(), ledger, awaited, now)
    .map(offer => (offer.to, offer.records.map(record => record.id())))
}

fn first_offers(incidents: [Incident]) -> List<(PersonId, List<IncidentId>)> {
  var search = Search()
  search.step(ledger_of(0, incidents), 420)
}

test "an hour before the shift ends, one offer goes to whoever stays longest" {
  ledger = ledger_of(0, [incident(0)])
  var search = Search()
  expect search.step(ledger, 419).is_empty()
  expect search.step(ledger, 420) == [(bo, [0])]
  expect search.step(ledger, 434).is_empty()
}

test "related incidents go to someone with room for them all, or to nobody" {
  related = List.filled_by(4, id => incident(id, "pay"))
  expect first_offers(related[..3]) == [(cleo, [0, 1, 2])]
  expect first_offers(related).is_empty()
}

test "someone who holds a related incident is preferred" {
  held_by_dev = Incident { ..incident(1, "pay"), first_holder: dev }
  expect first_offers([incident(0, "pay"), held_by_dev]) == [(dev, [0])]
}

test "the last of the room goes to the running clock that's due soonest" {
  later = Incident { ..incident(0), effort: 3 }
  sooner = Incident { ..incident(1), effort: 3, due: 500 }
  expect first_offers([later, sooner]) == [(cleo, [1])]

  var ledger = ledger_of(0, [later, sooner]), search = Search()
  expect ledger.update(1, 100, :responded)
  expect search.step(ledger, 420) == [(cleo, [0])]
}

test "after silence another region is tried, and everyone has a turn" {
  ledger = ledger_of(0, [incident(0)])
  var search = Search()
  for turn, person in [bo, dev, cleo, bo, dev] {
    expect search.step(ledger, 420 + 15 * turn) == [(person, [0])]
  }
}

test "fresh notes go to the same person, but don't hide their silence" {
  var ledger = ledger_of(0, [incident(0)]), search = Search()
  for (now, person) in [(420, bo), (430, bo), (440, dev)] {
    expect ledger.update(0, now, :noted("more"))
    expect search.step(ledger, now) == [(person, [0])]
  }
}

test "someone who refused is left alone for a while" {
  ledger = ledger_of(0, [Incident { ..incident(0), skills: ["net"] }])
  var search = Search()
  expect search.step(ledger, 420) == [(cleo, [0])]
  search.note_refusal(OfferId { region: 0, number: 1 }, 425)
  expect search.step(ledger, 439).is_empty()
  expect search.step(ledger, 440) == [(cleo, [0])]
}

test "an offer's number isn't used again after a restart" {
  ledger = ledger_of(0, [incident(0)])
  var search = Search()
  _ = search.step(ledger, 420)
  search.restart()
  _ = search.step(ledger, 425)
  expect search.pending.keys() == [OfferId { region: 0, number: 2 }]
}

test "the holder's yes to a related incident withdraws an offer, until its outcome is known" {
  ledger = ledger_of(0, [incident(0, "pay")])
  beside_the_point = [
    offer_of(8, aiko, [incident(1, "vpn")]),
    offer_of(9, dev, [incident(2, "pay")]),
  ]
  var search = Search()
  expect search.step(ledger, 420, beside_the_point) == [(bo, [0])]
  expect search.step(ledger, 421, [offer_of(9, aiko, [incident(2, "pay")])]).is_empty()
  expect search.pending.is_empty()
  expect search.step(ledger, 422) == [(bo, [0])]
}
