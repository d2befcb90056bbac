// A message to a manager. A page never moves responsibility, so it's safe for any node to send one.
import ./record { IncidentId, Record }
import ./team { PersonId }

pub type Cause =
  | no_successor  // The keeper has found nobody, and the holder's shift is nearly over.
  | unconfirmed   // The successor's node hasn't confirmed a handover.
  // The holder's shift ended, and as far as another node knows, the keeper didn't escalate.
  | keeper_silent
  | keeper_late  // The keeper itself finds a break that it missed, and the holder is back.
  // A successor's shift is nearly over, and their node hasn't heard whether their yes counted.
  | outcome_unknown

// `holder` is who's responsible, or may be, as far as the node that pages knows.
pub data Page { incident: IncidentId, holder: PersonId, cause: Cause }

pub fn page_for(record: Record, cause: Cause) -> Page {
  Page { incident: record.id(), holder: record.holder(), cause }
}
