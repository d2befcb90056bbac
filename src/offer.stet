// An offer of incidents, and the rule for who's fit to take it.
import ./minutes { Minute }
import ./record { IncidentId, Record }
import ./team { PersonId, RegionId, Team }

// Each node numbers its own offers, and never uses a number twice.
pub data OfferId { region: RegionId, number: Int }

pub data Offer {
  id: OfferId,
  from: PersonId,
  to: PersonId,
  records: List<Record>,  // What the successor is shown, notes and all.
  starts: Minute,  // When it's made, or when the successor's shift starts if they're asked ahead.
  expires: Minute,  // A yes has to reach the keeper before this.
  is_call_out: Bool = false,  // The successor is asked as someone who's on call.
  undone_by: List<PersonId> = [],  // The holders who undid earlier offers of these (ring.stet).
}

// An offer without its copies of the records, for what has to be kept after it's over.
pub data Summary {
  id: OfferId,
  from: PersonId,
  to: PersonId,
  incidents: List<IncidentId>,
  starts: Minute,
  expires: Minute,
  is_call_out: Bool,
}

pub fn Offer.summary(self) -> Summary {
  Summary {
    id: @id,
    from: @from,
    to: @to,
    incidents: @records.map(record => record.id()),
    starts: @starts,
    expires: @expires,
    is_call_out: @is_call_out,
  }
}

// A yes that reaches the keeper in time, but before the offer starts, stands until that minute.
pub fn Offer.has_run_out(self, now: Minute, is_standing: Bool) -> Bool {
  if is_standing { now > @starts } else { now >= @expires }
}

pub fn Offer.has(self, id: IncidentId) -> Bool { @records.any(record => record.id() == id) }

// If it's a call-out, that's for the sake of an incident that can't wait.
pub spec fn Offer.respects_marks(self) -> Bool {
  not @is_call_out or any record in @records { not record.incident.can_wait }
}

// Says whether one of the awaited offers may have given the holder more of these records' group.
pub fn may_be_incomplete(records: [Record], holder: PersonId, awaited: [Offer]) -> Bool {
  awaited.any(offer => offer.adds_to(records, holder))
}

pub fn Offer.adds_to(self, records: [Record], holder: PersonId) -> Bool {
  @to == holder
    and @records.any(coming => records.any(own => own.incident.is_related_to(coming.incident)))
}

pub table Refusal | reason: Str {
  unskilled       | "lacks a skill"
  leaving_soon    | "won't be around long enough"
  no_room         | "has no room"
  said_no         | "said no"
}

// The effort of each incident that a person holds, or may be about to. It's by incident, so that
// one that's offered again with fresh notes doesn't count twice.
pub type Workload = Map<IncidentId, u32>

pub fn add_to(edit workload: Workload, records: [Record]) {
  claim every id: IncidentId {
    if records.any(record => record.id() == id) {
      any record in records {
        record.id() == id and workload.get(id) == record.incident.effort
      }
    } else {
      workload.get(id) == (old workload).get(id)
    }
  }

  for record in records { workload[record.id()] = record.incident.effort }
}

// Says why this person can't take these records, if they can't. The handover may happen at
// `earliest`, or at any later time until the offer expires, so their stay is counted from the last.
pub fn objection(
  team: Team,
  to: PersonId,
  workload: Workload,
  records: [Record],
  earliest: Minute,
  expires: Minute,
  is_call_out: Bool = false,
) -> Refusal? {
  claim (result is none) == is_fit(team, to, workload, records, earliest, expires, is_call_out)
  claim if result is none {
    team.person(to).is_there(earliest, max(earliest, expires) + team.policy.min_stay, is_call_out)
  }

  person = team.person(to)
  if not records.all(record => record.incident.skills.all(skill => person.skills.has(skill))) {
    return :unskilled
  }

  latest = max(earliest, expires)
  if person.stays_until(earliest, is_call_out) < latest + team.policy.min_stay {
    return :leaving_soon
  }

  extra =
    records.sum(record => if workload.has(record.id()) { 0 } else { Int(record.incident.effort) })
  if workload.values().sum(effort => Int(effort)) + extra > person.limit { return :no_room }
  none
}

pub spec fn is_fit(
  team: Team,
  to: PersonId,
  workload: Workload,
  records: [Record],
  earliest: Minute,
  expires: Minute,
  is_call_out: Bool,
) -> Bool {
  person = team.person(to)
  stint = person.latest_stint(earliest)
  leaves = if is_call_out and stint.is_spell and not stint.runs_into_shift {
    stint.end
  } else {
    person.rota.latest_shift(if is_call_out and stint.is_spell { stint.end } else { earliest }).end
  }

  extra =
    records.sum(record => if workload.has(record.id()) { 0 } else { Int(record.incident.effort) })
  leaves - max(earliest, expires) >= team.policy.min_stay
    and workload.values().sum(effort => Int(effort)) + extra <= person.limit
    and every record in records {
      every skill in record.incident.skills { person.skills.has(skill) }
    }
}
