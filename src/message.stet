// All that a node puts out: messages for other nodes, and events for people.
import ./inbox { Acceptance }
import ./ledger { Lapse }
import ./minutes { Minute }
import ./offer { Offer, OfferId, Refusal, Summary }
import ./page { Page }
import ./publisher { Batch, Receipt }
import ./record { IncidentId, Record, Update }
import ./team { PersonId, RegionId }
import ./watch { Alarm }

// Any of these may be lost, delayed or repeated.
pub type Message =
  | offer(Offer)
  | accepted(Acceptance)
  | refused(OfferId, Refusal)
  // The successor's own offer goes first, and a yes stands for that until this minute.
  | give_way(OfferId, Minute)
  // The offer is over. The records that are owed come along, so that room which was reserved is
  // never released before the incidents that fill it have arrived.
  | closed(OfferId, Batch)
  | records(Batch)
  | received(List<Receipt>)
  | paged(List<Alarm>)  // A manager knows of these, so no other node need page.
  // A yes stands for these, so the other nodes wait longer before they page.
  | deferred(List<Alarm>)

// The copies that the receiver may take into its ledger.
pub spec fn Message.copies(self) -> [Frozen<Record>] {
  match self {
    :closed(_, copies) | :records(copies) => copies
    else => []
  }
}

pub data Envelope { from: RegionId, to: RegionId, message: Message }

// Events are kept for the whole run, so none may hold a record.
pub type Event =
  | updated(IncidentId, PersonId, Update)
  | offered(Summary)
  | asked(Summary)
  | accepted(Summary)
  | refused(Summary, Refusal)
  | withdrawn(Summary, Lapse)
  | gave_way(Summary)  // It's withdrawn for an offer that goes first in a ring.
  | handed_over(Summary)
  // A successor learns from another node that the incident is theirs.
  | informed(IncidentId, PersonId)
  | released(Summary)  // A successor learns that their acceptance didn't count.
  | paged(Page)

pub data Output {
  envelopes: List<Envelope> = [],
  events: List<Event> = [],
  questions: List<Offer> = [],  // The offers to show to this node's people, notes and all.
}
