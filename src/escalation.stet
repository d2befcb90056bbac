// When a manager is paged. A page never moves responsibility, so it's safe for any node to send
// one.
import ./ledger { Ledger }
import ./minutes { Minute }
import ./record { IncidentId, Record }
import ./team { PersonId, RegionId, Team }

pub type Cause =
  | no_successor   // The keeper has found nobody, and the holder's shift is nearly over.
  | unconfirmed    // The successor's node hasn't confirmed a handover.
  | keeper_silent  // The holder's shift is over, and the backup has heard nothing from the keeper.

// `holder` is who's responsible, as far as the node that pages knows.
pub data Page { incident: IncidentId, holder: PersonId, cause: Cause }

// An incident is escalated once for each shift that ends with it still in hand.
pub fn is_due(team: Team, record: Record, now: Minute) -> Bool {
  shift = team.person(record.holder()).rota.latest_shift(now)
  shift.end - now <= team.policy.escalation_lead and not is_escalated_since(record, shift.start)
}

fn is_escalated_since(record: Record, start: Minute) -> Bool {
  holder = record.holder()
  record.entries.any(
    entry => entry.act is :updated(:escalated) and entry.holder == holder and entry.at >= start
  )
}

// The holder isn't about to go home, or gone, with an incident that wasn't escalated.
pub spec fn is_covered(team: Team, record: Record, now: Minute) -> Bool {
  shift = team.person(record.holder()).rota.latest_shift(now)
  now + team.policy.escalation_lead < shift.end or any entry in record.entries {
    entry.act is :updated(:escalated)
      and entry.holder == record.holder()
      and entry.at >= shift.start
  }
}

// Writes an escalation in each record that this node keeps and that's due one, and returns their
// ids.
pub fn escalate_due(edit ledger: Ledger, team: Team, now: Minute) -> List<IncidentId> {
  claim every id, record in ledger.records {
    if ledger.may_write(id, now) { is_covered(team, record, now) }
  }

  claim ledger.has_same_holders(old ledger)

  var escalated = List<IncidentId>()
  kept = ledger.kept()
  for done, id in kept {
    invariant ledger.has_same_holders(old ledger)
    invariant every other, record in ledger.records {
      if ledger.may_write(other, now) { kept[done..].has(other) or is_covered(team, record, now) }
    }

    if is_due(team, ledger.records[id], now) and ledger.update(id, now, :escalated) {
      escalated.push(id)
    }
  }

  escalated
}

// A node that's down can't escalate, so the next region in the list watches over its incidents.
fn backup_of(team: Team, region: RegionId) -> RegionId { (region + 1) % team.regions.size }

// Pages about incidents that other nodes keep. These can't be written in the record, so the watch
// remembers each one, with the minute of the handover or the shift's end that it was about.
pub type Watch { sent: Set<(Page, Minute)> = Set(), restarted: Minute? = none }

pub fn Watch.new() -> Watch { Watch {} }

pub fn Watch.restart(edit self, now: Minute) { @restarted = now }

// `unconfirmed` are the records that this node handed to another, and has no receipt for.
pub fn Watch.pages_due(
  edit self,
  team: Team,
  ledger: Ledger,
  unconfirmed: [Record],
  now: Minute,
) -> List<Page> {
  // After its own outage a node's copies are stale, so it lets the others bring it up to date
  // first.
  patience = team.policy.reply_timeout
  if @restarted is some(at) and now < at + patience { return [] }

  var pages = List<Page>()
  for record in unconfirmed {
    handed = record.latest().at
    has_moved_on = ledger.records[record.id()].supersedes(record)
    if now >= handed + patience and not has_moved_on {
      @page_once(edit pages, record, :unconfirmed, handed)
    }
  }

  for id in ledger.open {
    record = ledger.records[id]
    if record.keeper() == ledger.region or backup_of(team, record.keeper()) != ledger.region {
      continue
    }

    shift_end = now + team.minutes_left(record.holder(), now)
    if now >= max(shift_end, record.incident.opened + patience) and is_due(team, record, now) {
      @page_once(edit pages, record, :keeper_silent, shift_end)
    }
  }

  pages
}

fn Watch.page_once(edit self, edit pages: List<Page>, record: Record, cause: Cause, about: Minute) {
  page = Page { incident: record.id(), holder: record.holder(), cause }
  if @sent.add((page, about)) { pages.push(page) }
}
