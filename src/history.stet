// Who has been offered a bundle, and what came of it, which decides whose turn is next. It's kept
// for each incident, so that it ends with that incident, though the bundle goes on.
import ./minutes { Minute }
import ./offer { Offer }
import ./record { IncidentId, Record }
import ./team { PersonId }

// How things stand with someone who was offered an incident, and since when.
pub type Contact = asked(Minute) | silent(Minute) | refused(Minute)
pub type Contacts = Map<PersonId, Contact>

// The incidents are in the order in which they joined the bundle.
pub type History { by_incident: Map<IncidentId, Contacts> = Map() }

pub fn History.new() -> History { History {} }

pub fn History.is_empty(self) -> Bool { @by_incident.is_empty() }

// Forgets the incidents that have left the bundle, which now has these records.
pub fn History.catch_up(edit self, records: [Record]) {
  is_unchanged =
    records.size == @by_incident.size and records.all(record => @by_incident.has(record.id()))
  if is_unchanged { return }

  current = Set.of(records.map(record => record.id()))
  @by_incident.retain((id, _) => current.has(id))
  for id in current { _ = @by_incident.get_or_insert(id, Map()) }
}

// The oldest incident was in every offer that any of the others was in, so it speaks for them all.
pub fn History.contacts(self) -> read Contacts { @by_incident.value_at(0) }

pub fn History.note(edit self, offer: Offer, contact: Contact) {
  for record in offer.records { @about(record)[offer.to] = contact }
}

pub fn History.forget_successor(edit self, offer: Offer) {
  for record in offer.records { @about(record).swap_remove(offer.to) }
}

// Silence is timed from the first of a run of offers. Otherwise a stream of new notes would keep
// the bundle waiting on someone who isn't there.
pub fn History.note_offer(edit self, offer: Offer, now: Minute) {
  for record in offer.records {
    edit contacts = @about(record)
    if contacts.get(offer.to) is not some(:asked(_)) { contacts[offer.to] = :asked(now) }
  }
}

pub fn History.note_lapse(edit self, offer: Offer, was_standing: Bool, patience: Int, now: Minute) {
  // Their yes counted, so the time for which it stood wasn't silence.
  if was_standing { return @note(offer, :asked(now)) }
  for record in offer.records {
    edit contacts = @about(record)
    if contacts.get(offer.to) is some(:asked(since)) and now >= since + patience {
      contacts[offer.to] = :silent(now)
    }
  }
}

fn History.about(edit self, record: Record) -> edit Contacts {
  @by_incident.get_or_insert(record.id(), Map())
}
