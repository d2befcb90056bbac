// How long each person who has said no to a bundle's call-out is left in peace.
import ./minutes { Minute }
import ./offer { Offer }
import ./record { IncidentId, Record }
import ./team { PersonId, Team }

type Pause { declined: List<IncidentId>, start: Minute, length: Int, spell_end: Minute }

pub type Pauses { by_person: Map<PersonId, Pause> = Map() }

pub fn Pauses.new() -> Pauses { Pauses {} }

// The first no in a spell earns `reply_timeout`, and each further one doubles that.
pub fn Pauses.note_no(edit self, team: Team, call_out: Offer, now: Minute) {
  earlier = @by_person.get(call_out.to)?.length
  @by_person[call_out.to] = Pause {
    declined: call_out.records.map(record => record.id()),
    start: now,
    length: if earlier is some(length) { 2 * length } else { team.policy.reply_timeout },
    spell_end: team.person(call_out.to).latest_stint(call_out.starts).end,
  }
}

// The bundle now has these records. The count begins again with an incident that can't wait, and
// that the person hasn't said no to.
pub fn Pauses.catch_up(edit self, records: [Record]) {
  @by_person.retain((_, pause) => {
    records.all(record => record.incident.can_wait or pause.declined.has(record.id()))
  })
}

pub fn Pauses.forget_past_spells(edit self, now: Minute) {
  @by_person.retain((_, pause) => now < pause.spell_end)
}

pub fn Pauses.spares(self, id: PersonId, now: Minute) -> Bool {
  @by_person.get(id) is some(pause) and now < pause.start + pause.length
}

pub fn Pauses.is_empty(self) -> Bool { @by_person.is_empty() }
