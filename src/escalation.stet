// When a keeper escalates an incident, which it writes in the record. The end of a spell on call
// counts as a shift's end, unless the person's shift starts then.
import ./ledger { Ledger }
import ./minutes { Minute }
import ./record { Entry, IncidentId, Record }
import ./team { Person, PersonId, Stint, Team }

// An incident is escalated once for each shift or spell that ends with it still in hand. A standing
// yes puts that off until the end itself, by when it will have been acted on.
fn is_due(team: Team, record: Record, has_standing_yes: Bool, now: Minute) -> Bool {
  lead = if has_standing_yes { 0 } else { team.policy.escalation_lead }
  ending(team.person(record.holder()), record.last_seen_to().at, lead, now) is some(stint)
    and not is_escalated_for(team, record, stint)
}

// Returns the shift or spell that's within `lead` of its end, or over, for someone who has had an
// incident since `held_from`. A spell that follows a shift at once doesn't hide that shift's end.
pub fn ending(holder: Person, held_from: Minute, lead: Int, now: Minute) -> Stint? {
  stint = holder.latest_stint(now)
  if stint.end - now <= lead and not stint.runs_into_shift { return stint }
  if not stint.is_spell or held_from >= stint.start { return none }
  shift = holder.rota.latest_shift(now)
  if shift.end == stint.start { Stint { start: shift.start, end: shift.end } } else { none }
}

// An escalation counts for a stint from this minute on. One that's earlier in a spell is a late one
// for the shift before it.
pub fn counts_from(team: Team, stint: Stint) -> Minute {
  if stint.is_spell {
    max(stint.start, stint.end - team.policy.escalation_lead)
  } else {
    stint.start
  }
}

pub fn is_escalated_for(team: Team, record: Record, stint: Stint) -> Bool {
  holder = record.holder()
  start = counts_from(team, stint)
  record.entries.any(
    entry => entry.act is :updated(:escalated) and entry.holder == holder and entry.at >= start
  )
}

// The entry is the holder's escalation for this stint, or a later one.
pub spec fn escalates(team: Team, entry: Entry, holder: PersonId, stint: Stint) -> Bool {
  entry.act is :updated(:escalated)
    and entry.holder == holder
    and entry.at >= stint.start
    and (not stint.is_spell or entry.at + team.policy.escalation_lead >= stint.end)
}

pub spec fn shows_escalation(team: Team, record: Record, stint: Stint) -> Bool {
  any entry in record.entries { escalates(team, entry, record.holder(), stint) }
}

// The holder isn't about to go home, or gone, with an incident that wasn't escalated. Nor have they
// carried one from their shift straight into a spell.
pub spec fn is_covered(team: Team, record: Record, has_standing_yes: Bool, now: Minute) -> Bool {
  holder = team.person(record.holder())
  stint = holder.latest_stint(now)
  has_time = stint.runs_into_shift
    or now + team.policy.escalation_lead < stint.end
    or (has_standing_yes and now < stint.end)
  if not has_time { return shows_escalation(team, record, stint) }

  shift = holder.rota.latest_shift(now)
  is_carried = stint.is_spell and shift.end == stint.start and record.last_seen_to().at < shift.end
  not is_carried or shows_escalation(team, record, Stint { start: shift.start, end: shift.end })
}

// Writes an escalation in each record that this node keeps and that's due one, and returns their
// ids. `standing` are the incidents that have a standing yes.
pub fn escalate_due(
  edit ledger: Ledger,
  team: Team,
  standing: [IncidentId],
  now: Minute,
) -> List<IncidentId> {
  claim every id, record in ledger.records {
    if ledger.may_write(id, now) { is_covered(team, record, standing.has(id), now) }
  }

  claim ledger.has_same_holders(old ledger) and ledger.has_only_written(old ledger)
  claim every id, record in old ledger.records {
    result.has(id)
      == ((old ledger).may_write(id, now) and not is_covered(team, record, standing.has(id), now))
  }

  var escalated = List<IncidentId>()
  kept = ledger.kept()
  for done, id in kept {
    invariant ledger.has_same_holders(old ledger) and ledger.has_only_written(old ledger)
    invariant every other, record in ledger.records {
      if ledger.may_write(other, now) {
        kept[done..].has(other) or is_covered(team, record, standing.has(other), now)
      }
    }

    invariant every other, record in old ledger.records {
      if escalated.has(other) {
        (old ledger).may_write(other, now)
          and not is_covered(team, record, standing.has(other), now)
      } else {
        ledger.records.get(other) == record
      }
    }

    if is_due(team, ledger.records[id], standing.has(id), now)
        and ledger.update(id, now, :escalated) {
      escalated.push(id)
    }
  }

  escalated
}
