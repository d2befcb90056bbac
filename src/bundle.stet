// A bundle is the incidents that move together, which are all that one person holds of a group.
import ./minutes { Minute }
import ./record { IncidentId, Record }
import ./team { PersonId, Team }

pub data Bundle { holder: PersonId, topic: Topic }
pub type Topic = group(Text) | lone(IncidentId)

pub fn topic_of(record: Record) -> Topic {
  if record.incident.group is some(name) { :group(name) } else { :lone(record.id()) }
}

pub fn bundle_of(record: Record) -> Bundle {
  Bundle { holder: record.holder(), topic: topic_of(record) }
}

// Someone who's on call holds an incident only until a colleague on shift can take it.
pub fn needs_successor(team: Team, holder: PersonId, now: Minute) -> Bool {
  stint = team.person(holder).latest_stint(now)
  stint.is_spell or stint.end - now <= team.policy.handover_lead
}
