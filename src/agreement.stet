// A proof that the nodes never disagree about an incident, whatever the network does. The program
// doesn't run this.
//
// A World is any number of real nodes, and all that they've sent. It follows one incident, among
// any others. Its methods are all the things that can be asked of a node, and may be called in any
// order and with any times. A message that was sent can arrive anywhere, any number of times or
// never. A node that's down just takes no steps.
import ./message { Envelope }
import ./minutes { Minute }
import ./node { Node }
import ./offer { Offer }
import ./record { Incident, IncidentId, Record, Update }
import ./team { RegionId, Team }

pub type World {
  pub readonly nodes: List<Node>,
  pub readonly sent: List<Envelope>,
  pub readonly history: Record,  // The copy that was written last. No node can see this.
}
  claim every region, node in @nodes { node.ledger.region == region }

  // Every copy is the start of one and the same history.
  claim every node in @nodes {
    if node.ledger.records.get(@history.id()) is some(own) { @history.continues(own) }
  }
  claim every envelope in @sent { is_true_to(envelope, @history) }

  // A node that once had the right to write has used it, unless it still has it.
  claim every i in 1..@history.entries.size {
    every region, node in @nodes {
      if @history.entries[i - 1].holder.region == region {
        node.ledger.records.get(@history.id()) is some(own) and own.entries.size > i
      }
    }
  }

spec fn is_true_to(envelope: Envelope, history: Record) -> Bool {
  every sent in envelope.message.copies() {
    sent.id() != history.id() or history.continues(sent.value)
  }
}

pub fn World.new(team: Team, take incident: Incident) -> World {
  nodes = List.filled_by(team.regions.size, region => Node(team, region))
  World { nodes, sent: [], history: Record(incident) }
}

// The ticket system tells every node the same about an incident.
pub fn World.open(edit self, region: RegionId, incident: Incident) {
  require incident.id != @history.id() or incident == @history.incident

  @nodes[region].open(incident)
}

pub fn World.restart(edit self, region: RegionId) { @nodes[region].restart() }

pub fn World.answer(edit self, region: RegionId, offer: Offer, says_yes: Bool, now: Minute) {
  @nodes[region].answer(offer, says_yes, now)
}

pub fn World.update(edit self, region: RegionId, id: IncidentId, update: Update, now: Minute) {
  var node = copy @nodes[region]
  _ = node.update(id, update, now)
  @note_writes(region, node)
}

pub fn World.tick(edit self, region: RegionId, now: Minute) {
  var node = copy @nodes[region]
  node.tick(now)
  @note_writes(region, node)
}

pub fn World.send(edit self, region: RegionId) {
  @sent.extend(@nodes[region].take_output().envelopes)
}

pub fn World.deliver(edit self, region: RegionId, message: Int, now: Minute) {
  // No copy is ever refused as a contradiction, so that check can't hide a disagreement.
  claim every sent in (old @sent)[message].message.copies() {
    sent.id() != @history.id() or @nodes[region].ledger.includes(sent.value)
  }

  var node = copy @nodes[region]
  node.receive(@sent[message], now)
  if @sent[message].message is :accepted(_) {
    @note_writes(region, node)
  } else {
    @nodes[region] = node
  }
}

fn World.note_writes(edit self, region: RegionId, take node: Node) {
  proved require 0 <= region < @nodes.size and node.ledger.has_only_written(@nodes[region].ledger)

  // History is never rewritten.
  claim @history.continues(old @history)

  // A keeper's copy is the whole history, so adding to it can't start a second branch.
  if @believes_it_keeps(region) {
    proof keeper_is_up_to_date(self, region)
    @history = node.ledger.records[@history.id()]
  }

  @nodes[region] = node
}

pub fn World.believes_it_keeps(self, region: RegionId) -> Bool {
  @nodes.get(region) is some(node)
    and node.ledger.records.get(@history.id()) is some(own)
    and own.keeper() == region
}

// A node that believes one of its own people is responsible is right.
pub proof fn keeper_is_up_to_date(world: World, region: RegionId) {
  require world.believes_it_keeps(region)

  claim world.nodes[region].ledger.records[world.history.id()] == world.history
}

pub proof fn never_two_keepers(world: World, one: RegionId, other: RegionId) {
  require world.believes_it_keeps(one) and world.believes_it_keeps(other)

  claim one == other
}
