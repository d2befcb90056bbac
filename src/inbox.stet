// The successor's side of a handover: the offers that have reached a node, and its people's
// answers.
import ./minutes { Minute }
import ./offer { Offer, OfferId, Refusal, Workload, add_to, is_fit, objection }
import ./team { Team }

// A person's yes to exactly this offer. Only `Inbox.answer` makes one.
pub type Acceptance { pub readonly offer: Offer, pub readonly at: Minute }

pub type State =
  | asked
  | accepted(Acceptance)  // The person's room is reserved until the offer is closed.
  | refused
  | closed  // The node that made the offer has acted on it, or withdrawn it.

pub data Request { offer: Offer, state: State }

pub type Inbox { pub readonly requests: Map<OfferId, Request> }

pub fn Inbox.new() -> Inbox { Inbox { requests: Map() } }

// Returns the acceptances whose outcome this node hasn't heard yet.
pub fn Inbox.promises(self) -> List<Acceptance> {
  claim every _, request in @requests {
    if request.state is :accepted(acceptance) { result.has(acceptance) }
  }

  @requests.filter_map((_, request) => if request.state is :accepted(yes) { yes } else { none })
}

// Adds what the offer's successor has already promised to what they hold.
pub fn Inbox.with_promises(self, offer: Offer, held: Workload) -> Workload {
  claim every id, _ in held { result.has(id) }
  claim every promise in @promises() {
    promise.offer.to != offer.to
      or every record in promise.offer.records { result.has(record.id()) }
  }

  var workload = held
  for promise in @promises() {
    if promise.offer.to == offer.to { add_to(edit workload, promise.offer.records) }
  }

  workload
}

fn Inbox.objection_to(self, team: Team, offer: Offer, held: Workload, now: Minute) -> Refusal? {
  objection(team, offer.to, @with_promises(offer, held), offer.records, now, offer.expires)
}

pub type Arrival = ask | refuse(Refusal) | refuse_again | ignore

// `held` is what the successor is responsible for now. An offer may arrive many times, but the
// person is asked once.
pub fn Inbox.receive(edit self, team: Team, offer: Offer, held: Workload, now: Minute) -> Arrival {
  if now >= offer.expires { return :ignore }
  if @requests.get(offer.id) is some(known) {
    return if known.state is :refused { :refuse_again } else { :ignore }
  }

  if @objection_to(team, offer, held, now) is some(refusal) {
    @requests[offer.id] = Request { offer, state: :refused }
    return :refuse(refusal)
  }

  @requests[offer.id] = Request { offer, state: :asked }
  :ask
}

pub fn Inbox.is_waiting_for(self, offer: Offer, now: Minute) -> Bool {
  now < offer.expires and @requests.get(offer.id) == Request { offer, state: :asked }
}

pub type Outcome = accepted(Acceptance) | refused(Refusal) | too_late

// Records a person's answer. Their room is checked again, since they may have taken on other work
// while they thought.
pub fn Inbox.answer(
  edit self,
  team: Team,
  offer: Offer,
  says_yes: Bool,
  held: Workload,
  now: Minute,
) -> Outcome {
  claim (result is :accepted(_)) == (says_yes and (old self).may_accept(team, offer, held, now))
  claim if result is :accepted(yes) { yes.offer == offer and yes.at == now and now < offer.expires }
  claim if result is :accepted(yes) { @requests[offer.id].state == :accepted(yes) }

  if not @is_waiting_for(offer, now) { return :too_late }
  refusal = if says_yes { @objection_to(team, offer, held, now) } else { Refusal.said_no }
  if refusal is some(reason) {
    @requests[offer.id].state = :refused
    return :refused(reason)
  }

  yes = Acceptance { offer, at: now }
  @requests[offer.id].state = :accepted(yes)
  :accepted(yes)
}

pub spec fn Inbox.may_accept(self, team: Team, offer: Offer, held: Workload, now: Minute) -> Bool {
  @is_waiting_for(offer, now)
    and is_fit(team, offer.to, @with_promises(offer, held), offer.records, now, offer.expires)
}

// Returns the promise that this ends, if there was one.
pub fn Inbox.close(edit self, id: OfferId) -> ignorable Acceptance? {
  edit request = @requests.get(id) else return none
  if replace(edit request.state, :closed) is :accepted(yes) { yes } else { none }
}

// A promise outlives its offer, because the handover may have happened without this node hearing.
pub fn Inbox.drop_expired(edit self, now: Minute) {
  claim every id, request in old @requests {
    if request.state is :accepted(_) { @requests.get(id) == request }
  }

  @requests.retain((_, request) => now < request.offer.expires or request.state is :accepted(_))
}
