// These tests carry each message by hand, to choose what's late, lost or repeated.
import ./fixtures { aiko, bo, dev, incident, offer_of, small_team }
import ./team { PersonId }

type Desk {
  nodes: List<Node>,
  wire: List<Envelope> = [],
  events: List<Event> = [],
  questions: List<Offer> = [],
}

fn Desk.collect(edit self) {
  for edit node in @nodes {
    output = node.take_output()
    @wire.extend(output.envelopes)
    @events.extend(output.events)
    @questions.extend(output.questions)
  }
}

fn Desk.tick(edit self, region: RegionId, now: Minute) {
  @nodes[region].tick(now)
  @collect()
}

// Delivers all that's on its way to one region, twice.
fn Desk.deliver(edit self, region: RegionId, now: Minute) {
  arriving = @wire.filter(envelope => envelope.to == region)
  @wire.retain(envelope => envelope.to != region)
  for envelope in arriving + arriving { @nodes[region].receive(envelope, now) }
  @collect()
}

fn Desk.accept_latest(edit self, now: Minute) -> Offer {
  offer = copy @questions.last() else panic("someone was asked")
  @nodes[offer.to.region].answer(offer, true, now)
  @collect()
  offer
}

fn Desk.holders(self) -> List<PersonId> { @nodes.map(node => node.ledger.records[0].holder()) }

// Bo has accepted Aiko's incident, and his answer is on the wire.
fn with_answer_in_flight() -> Desk {
  var desk = Desk { nodes: List.filled_by(3, region => Node(small_team(), region)) }
  for edit node in desk.nodes { node.open(incident(0)) }
  desk.tick(0, 420)
  desk.deliver(1, 421)
  _ = desk.accept_latest(425)
  desk
}

test "responsibility moves when the holder's node hears the acceptance" {
  var desk = with_answer_in_flight()
  expect desk.holders() == [aiko, aiko, aiko]
  desk.deliver(0, 426)
  desk.tick(0, 426)
  expect desk.holders() == [bo, aiko, aiko]
  expect not desk.nodes[each(0, 1)].update(0, :noted("in between"), 426)

  for region in [1, 2] { desk.deliver(region, 427) }
  expect desk.holders() == [bo, bo, bo] and desk.nodes[1].ledger.records[0].revision() == 2
  expect desk.events.last() == :informed(0, bo) and desk.nodes[1].inbox.promises().is_empty()
}

test "a note that crosses with the acceptance calls for a fresh one" {
  var desk = with_answer_in_flight()
  expect desk.nodes[0].update(0, :noted("it's worse"), 426)
  desk.deliver(0, 426)
  desk.tick(0, 426)
  desk.deliver(1, 427)
  expect desk.holders() == [aiko, aiko, aiko] and desk.events.any(event => event is :released(_))

  fresh = desk.accept_latest(430)
  expect fresh.to == bo and fresh.records[0].notes() == ["it's worse"]
  desk.deliver(0, 431)
  expect desk.holders()[0] == bo
}

test "a late acceptance doesn't compete with the next successor's" {
  var desk = with_answer_in_flight()
  desk.tick(0, 435)
  desk.deliver(2, 436)
  expect desk.accept_latest(437).to == dev
  desk.deliver(0, 438)
  for region in [1, 2] { desk.deliver(region, 439) }
  expect desk.holders() == [dev, dev, dev] and desk.nodes[1].inbox.promises().is_empty()
}

test "an acceptance of an offer that an outage wiped out is released" {
  var desk = with_answer_in_flight()
  desk.nodes[0].restart()
  desk.deliver(0, 427)
  desk.deliver(1, 428)
  expect desk.holders() == [aiko, aiko, aiko] and desk.nodes[1].inbox.promises().is_empty()
}

test "a lost acceptance and a lost confirmation are both sent again" {
  var desk = with_answer_in_flight()
  desk.wire.clear()
  desk.tick(1, 426)
  desk.deliver(0, 427)
  desk.tick(0, 427)
  desk.wire.clear()
  desk.nodes[0].restart()
  desk.tick(0, 429)
  desk.deliver(1, 430)
  expect desk.holders() == [bo, bo, aiko]
}

test "someone who's full isn't asked, and their node refuses each time the offer arrives" {
  var desk = Desk { nodes: List.filled_by(3, region => Node(small_team(), region)) }
  desk.nodes[1].open(Incident { ..incident(1), first_holder: bo, effort: 2 })
  offer = offer_of(1, bo, [incident(0)])
  desk.wire.push(Envelope { from: 0, to: 1, message: :offer(offer) })
  desk.deliver(1, 421)
  expect desk.events == [:refused(offer.summary(), :no_room)] and desk.questions.is_empty()
  expect desk.wire
    == List.filled(2, Envelope { from: 1, to: 0, message: :refused(offer.id, :no_room) })
}
