// A proof that the nodes never disagree about an incident, whatever the network does. The program
// doesn't run this.
//
// A World is every copy of one record, in any number of nodes and on the wire. Its methods are all
// the things that a node's ledger does with a record, and may be called in any order. A copy that
// was sent can arrive anywhere, at any time, any number of times or never. A node that's down just
// takes no steps.
import ./minutes { Minute }
import ./record { Incident, Record, Update }
import ./team { PersonId, RegionId }

pub type World {
  pub readonly copies: List<Record>,  // One for each region.
  pub readonly sent: List<Record>,
  pub readonly history: Record,  // The copy that was written last. No node can see this.
}
  // Every copy is the start of one and the same history.
  claim every own in @copies { @history.continues(own) }
  claim every message in @sent { @history.continues(message) }

  // A node that once had the right to write has used it, unless it still has it.
  claim every i in 1..@history.entries.size {
    every region, own in @copies {
      if @history.entries[i - 1].holder.region == region { own.entries.size > i }
    }
  }

pub fn World.new(take incident: Incident, regions: Size) -> World {
  history = Record(incident)
  World { copies: List.filled(regions, history), sent: [], history }
}

pub fn World.update(edit self, region: RegionId, now: Minute, take update: Update) {
  if not @copies[region].may_write(region, now) { return }
  @write(region, @copies[region].updated(region, now, update))
}

pub fn World.hand_over(edit self, region: RegionId, now: Minute, to: PersonId, accepted: Minute) {
  if not @copies[region].may_write(region, now) or now < accepted { return }
  @write(region, @copies[region].handed_over(region, now, to, accepted))
}

fn World.write(edit self, region: RegionId, take next: Record) {
  proved require 0 <= region < @copies.size and @copies[region].keeper() == region
  proved require next.continues(@copies[region])
  proved require next.revision() == @copies[region].revision() + 1

  // History is never rewritten.
  claim @history.continues(old @history)

  // The writer's copy is the whole history, so adding to it can't start a second branch.
  proof keeper_is_up_to_date(self, region)
  @copies[region] = next
  @history = next
}

pub fn World.send(edit self, region: RegionId) { @sent.push(@copies[region]) }

pub fn World.deliver(edit self, region: RegionId, message: Int) {
  // A node never unlearns anything.
  claim @copies[region].continues(old @copies[region])

  if @sent[message].supersedes(@copies[region]) { @copies[region] = @sent[message] }
}

// A node that believes one of its own people is responsible is right.
pub proof fn keeper_is_up_to_date(world: World, region: RegionId) {
  require 0 <= region < world.copies.size and world.copies[region].keeper() == region

  claim world.copies[region].revision() == world.history.revision()
  claim world.copies[region].holder() == world.history.holder()
}

pub proof fn never_two_keepers(world: World, one: RegionId, other: RegionId) {
  require 0 <= one < world.copies.size and world.copies[one].keeper() == one
  require 0 <= other < world.copies.size and world.copies[other].keeper() == other

  claim one == other
}
