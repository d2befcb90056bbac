// The successor's side of a handover: the offers that have reached a node, and its people's
// answers.
import ./minutes { Minute }
import ./offer { Offer, OfferId, Refusal, Workload, add_to, is_fit, objection }
import ./record { IncidentId, Record }
import ./team { PersonId, Team }

// A person's yes to exactly this offer. Only `Inbox.answer` makes one.
pub type Acceptance { pub readonly offer: Offer, pub readonly at: Minute }

pub type State =
  | asked
  | accepted(Acceptance)  // The person's room is reserved until the offer is closed.
  | refused(Refusal)
  | closed  // The node that made the offer has acted on it, or withdrawn it.

pub data Request { offer: Offer, state: State }

pub type Inbox { pub readonly requests: Map<OfferId, Request> }
  claim every id, request in @requests {
    if request.state is :accepted(yes) { yes.offer.id == id }
  }

  // Room stays reserved until the offer is closed.
  claim every method except [close] { @keeps_promises(old self, closed: none) }

pub spec fn Inbox.keeps_promises(self, earlier: Inbox, closed: OfferId?) -> Bool {
  every id, request in earlier.requests {
    if request.state is :accepted(_) and closed != id { @requests.get(id) == request }
  }
}

pub fn Inbox.new() -> Inbox { Inbox { requests: Map() } }

// A promise is a yes by one of this node's people. Returns those whose outcome this node hasn't
// heard yet.
pub fn Inbox.promises(self) -> List<Acceptance> {
  claim every _, request in @requests {
    if request.state is :accepted(acceptance) { result.has(acceptance) }
  }

  claim every yes in result {
    any _, request in @requests { request.state == :accepted(yes) }
  }

  @requests.filter_map((_, request) => if request.state is :accepted(yes) { yes } else { none })
}

// The person holds this incident, or has said yes to it, for this much effort.
pub spec fn Inbox.commits(
  self,
  person: PersonId,
  held: Workload,
  id: IncidentId,
  effort: u32,
) -> Bool {
  held.get(id) == effort or any promise in @promises() {
    promise.offer.to == person and any record in promise.offer.records {
      record.id() == id and record.incident.effort == effort
    }
  }
}

// If every promise of theirs came true, the person would still be within the limit. This says
// nothing if two copies of an incident differ in its effort.
pub spec fn Inbox.is_within(self, limit: u32, person: PersonId, held: Workload) -> Bool {
  every load: Workload {
    if @is_whole_load(load, person, held) { load.values().sum(effort => Int(effort)) <= limit }
  }
}

spec fn Inbox.is_whole_load(self, load: Workload, person: PersonId, held: Workload) -> Bool {
  every id: IncidentId {
    every effort: u32 {
      (load.get(id) == effort) == @commits(person, held, id, effort)
    }
  }
}

// Adds what the offer's successor has already promised to what they hold.
pub fn Inbox.with_promises(self, offer: Offer, held: Workload) -> Workload {
  claim every id, _ in held { result.has(id) }
  claim every promise in @promises() {
    promise.offer.to != offer.to
      or every record in promise.offer.records { result.has(record.id()) }
  }

  claim every id, effort in result { @commits(offer.to, held, id, effort) }

  var workload = held
  for promise in @promises() {
    if promise.offer.to == offer.to { add_to(edit workload, promise.offer.records) }
  }

  workload
}

fn Inbox.objection_to(self, team: Team, offer: Offer, held: Workload, now: Minute) -> Refusal? {
  earliest = max(now, offer.starts)
  workload = @with_promises(offer, held)
  objection(team, offer.to, workload, offer.records, earliest, offer.expires, offer.is_call_out)
}

pub type Arrival = ask | refuse(Refusal) | refuse_again(Refusal) | ignore

// `held` is what the successor is responsible for now. An offer may arrive many times, but the
// person is asked once.
pub fn Inbox.receive(edit self, team: Team, offer: Offer, held: Workload, now: Minute) -> Arrival {
  if now >= offer.expires { return :ignore }
  if @requests.get(offer.id) is some(known) {
    return if known.state is :refused(refusal) { :refuse_again(refusal) } else { :ignore }
  }

  if @objection_to(team, offer, held, now) is some(refusal) {
    @requests[offer.id] = Request { offer, state: :refused(refusal) }
    return :refuse(refusal)
  }

  @requests[offer.id] = Request { offer, state: :asked }
  :ask
}

pub fn Inbox.is_waiting_for(self, offer: Offer, now: Minute) -> Bool {
  now < offer.expires and @requests.get(offer.id) == Request { offer, state: :asked }
}

pub type Outcome = accepted(Acceptance) | refused(Refusal) | too_late

// Records a person's answer. Their room is checked again, since they may have taken on other work
// while they thought.
pub fn Inbox.answer(
  edit self,
  team: Team,
  offer: Offer,
  says_yes: Bool,
  held: Workload,
  now: Minute,
) -> Outcome {
  claim (result is :accepted(_)) == (says_yes and (old self).may_accept(team, offer, held, now))
  claim if result is :accepted(yes) { yes.offer == offer and yes.at == now and now < offer.expires }
  claim if result is :accepted(yes) { @requests[offer.id].state == :accepted(yes) }
  claim if result is :accepted(_) { @is_within(team.person(offer.to).limit, offer.to, held) }

  // In any minute that the ledger lets it count, they're at work or on call, and will be for
  // `min_stay`.
  claim if result is :accepted(_) {
    earliest = max(now, offer.starts)
    until = max(earliest, offer.expires) + team.policy.min_stay
    team.person(offer.to).is_there(earliest, until, offer.is_call_out)
  }

  if not @is_waiting_for(offer, now) { return :too_late }
  refusal = if says_yes { @objection_to(team, offer, held, now) } else { Refusal.said_no }
  if refusal is some(reason) {
    @requests[offer.id].state = :refused(reason)
    return :refused(reason)
  }

  yes = Acceptance { offer, at: now }
  spec counted = @with_promises(offer, held)
  @requests[offer.id].state = :accepted(yes)
  prove @promises().has(yes)
  prove every id, effort in counted { @commits(offer.to, held, id, effort) }
  prove every load: Workload {
    if @is_whole_load(load, offer.to, held) {
      load.values().sum(effort => Int(effort)) <= team.person(offer.to).limit
    }
  } by {
    prove every id, effort in counted { load.get(id) == effort }
    prove every id, effort in load { @commits(offer.to, held, id, effort) }
    nothing_is_left_out(load.entry_list(), counted.entry_list(), counted, offer.records)
  }

  :accepted(yes)
}

pub spec fn Inbox.may_accept(self, team: Team, offer: Offer, held: Workload, now: Minute) -> Bool {
  earliest = max(now, offer.starts)
  workload = @with_promises(offer, held)
  @is_waiting_for(offer, now)
    and is_fit(team, offer.to, workload, offer.records, earliest, offer.expires, offer.is_call_out)
}

// Returns the promise that this ends, if there was one.
pub fn Inbox.close(edit self, id: OfferId) -> ignorable Acceptance? {
  edit request = @requests.get(id) else return none
  if replace(edit request.state, :closed) is :accepted(yes) { yes } else { none }
}

// A promise outlives its offer, because the handover may have happened without this node hearing.
pub fn Inbox.drop_expired(edit self, now: Minute) {
  @requests.retain((_, request) => now < request.offer.expires or request.state is :accepted(_))
}

// A load is no more than what `objection` adds up, if each of its incidents is counted there.
proof fn nothing_is_left_out(
  load: [MapEntry<IncidentId, u32>],
  counted: [MapEntry<IncidentId, u32>],
  workload: Workload,
  offered: [Record],
) {
  require every j in 0..load.size {
    every i in 0..j { load[i].key != load[j].key }
  }

  require every item in load {
    counted.has(item)
      or (not workload.has(item.key) and any record in offered {
        record.id() == item.key and record.incident.effort == item.value
      })
  }

  claim load.sum(item => Int(item.value))
    <= counted.sum(item => Int(item.value)) + offered.sum(record => if workload.has(record.id()) {
      0
    } else {
      Int(record.incident.effort)
    })

  if load.last() is some(item) {
    rest = load[..load.size - 1]
    if counted.find(item) is some(at) {
      nothing_is_left_out(rest, counted.without(at), workload, offered)
    } else if offered.find_where(
      record => record.id() == item.key and record.incident.effort == item.value
    ) is some(at) {
      nothing_is_left_out(rest, counted, workload, offered.without(at))
    }
  }
}
