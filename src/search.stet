// The holder's side of a handover: whom to offer what, and when to give up on them.
//
// This module only proposes. The successor's inbox checks that they're fit, and the ledger checks
// that their acceptance still stands.
import ./bundle { Bundle, Topic, bundle_of, needs_successor, topic_of }
import ./call_out { is_stranded, merits_call_out }
import ./dossier { Dossier }
import ./history { Contacts }
import ./inbox { Acceptance }
import ./ledger { Lapse, Ledger }
import ./minutes { Minute, Span }
import ./offer { Offer, OfferId, Refusal, Workload, add_to, may_be_incomplete, objection }
import ./record { IncidentId, Record }
import ./ring { Place, Precedence }
import ./rota { Rota }
import ./team { PersonId, Policy, Team }

pub type Search {
  pub readonly pending: Map<OfferId, Offer> = Map(),
  // The offers that are no longer pending, as they have a yes that's waiting for a shift to start.
  pub readonly standing: Map<OfferId, Acceptance> = Map(),
  dossiers: Map<Bundle, Dossier> = Map(),
  offers_made: Int = 0,
}
  claim every _, offer in @pending { offer.respects_marks() }

pub fn Search.new() -> Search { Search {} }

// Only the count survives an outage, so that an old answer can't be taken for a new offer's.
pub fn Search.restart(edit self) { self = Search { offers_made: @offers_made } }

// Makes an offer for each bundle that needs one and has a taker. The most urgent chooses first.
// `awaited` are the offers that this node's people have accepted, and whose outcome it hasn't
// heard.
pub fn Search.make_offers(
  edit self,
  team: Team,
  ledger: Ledger,
  awaited: [Offer],
  now: Minute,
) -> List<Offer> {
  claim every offer in result { is_warranted(team, offer, now) and offer.respects_marks() }

  // Nobody is asked to start outside their shift in any other way.
  claim every offer in result { offer.is_call_out or starts_on_shift(team, offer) }

  @forget_stale(team, ledger, now)
  owed = @dossiers.filter_map((bundle, dossier) => dossier.ring.owed_to(now).map(_ => bundle))
  leaving = ledger.kept()
    .filter(id => {
      record = ledger.records[id]
      needs_successor(team, record.holder(), now) or owed.any(bundle => bundle == bundle_of(record))
    })
    .sorted()
    .map(id => ledger.records[id])

  var bundles = leaving.group_by(bundle_of)
  for _, offer in @pending { bundles.swap_remove(bundle_of(offer.records[0])) }
  for _, yes in @standing { bundles.swap_remove(bundle_of(yes.offer.records[0])) }
  if bundles.is_empty() { return [] }

  expires = now + team.policy.reply_timeout
  var candidates = @candidates(team, ledger, now), offers = List<Offer>()
  for records in bundles.values().sorted_by(records => urgency(records)) {
    invariant every made in offers { made.is_call_out or starts_on_shift(team, made) }

    bundle = bundle_of(records[0])
    edit dossier = @dossiers.get_or_insert(bundle, Dossier {})
    dossier.catch_up(records)
    if may_be_incomplete(records, bundle.holder, awaited) { continue }
    (to, stay) = choose(team, candidates, bundle, dossier, records, now) else continue
    candidates[to].take_on(records)
    @offers_made += 1
    id = OfferId { region: ledger.region, number: @offers_made }
    offer = Offer {
      id,
      from: bundle.holder,
      to,
      records,
      starts: stay.start,
      expires,
      is_call_out: stay.approach is :called_out,
      undone_by: dossier.ring.undone_by(),
    }

    prove is_warranted(team, offer, now) and offer.respects_marks()
    prove offer.is_call_out or starts_on_shift(team, offer)
    dossier.note_offer(offer, now)
    @pending[id] = offer
    offers.push(offer)
  }

  offers
}

fn Search.forget_stale(edit self, team: Team, ledger: Ledger, now: Minute) {
  for bundle, edit dossier in @dossiers {
    dossier.forget_stale(needs_successor(team, bundle.holder, now), ledger, now)
  }

  @dossiers.retain((_, dossier) => not dossier.is_empty())
}

// Returns who's to be offered the bundle, if anyone is fit.
fn choose(
  team: Team,
  candidates: Map<PersonId, Candidate>,
  bundle: Bundle,
  dossier: Dossier,
  records: [Record],
  now: Minute,
) -> (PersonId, Stay)? {
  claim if result is some((to, stay)) {
    if stay.approach is :called_out {
      merits_call_out(team, records, now)
    } else {
      team.person(to).rota.works_at(stay.start)
    }
  }

  // Unless they're called out, a successor's shift has started by this minute.
  horizon = now + team.minutes_left(bundle.holder, now).clamp(0, team.policy.ask_ahead)
  is_urgent = merits_call_out(team, records, now)
  is_searching = needs_successor(team, bundle.holder, now)
  fit = candidates.filter_map((id, candidate) => {
    // A holder's own shift may follow their spell, and they mustn't be asked ahead for that.
    if id == bundle.holder or not dossier.pauses.allow_offer(id, records, now) { return none }
    place = try dossier.ring.place_of(id, candidate.topics, records, is_searching, now)
    may_call = is_urgent and dossier.pauses.allow_call_out(id, records, now)
    (id, place, try stay_of(team, id, candidate.workload, records, now, horizon, may_call))
  })

  contacts = dossier.history.contacts()
  (chosen, _, its_stay) = try fit.min_by(
    ((id, place, stay)) => rank(id, place, candidates[id], stay, bundle.topic, contacts)
  )
  (chosen, its_stay)
}

spec fn is_warranted(team: Team, offer: Offer, now: Minute) -> Bool {
  not offer.is_call_out or every record in offer.records { is_stranded(team, record, now) }
}

spec fn starts_on_shift(team: Team, offer: Offer) -> Bool {
  team.person(offer.to).rota.works_at(offer.starts)
}

// Clocks that are still running come first, and then the one that's due soonest.
fn urgency(records: [Record]) -> (Bool, Minute) {
  records.map(record => (record.responded() is not none, record.incident.due)).min()
    else panic("a bundle has an incident")
}

// How someone may be asked, in order of preference, and when they'd be there.
type Approach = on_shift | asked_ahead | called_out
data Stay { approach: Approach, start: Minute, end: Minute }

// Returns the first way in which this person is fit to be asked, if there is one.
fn stay_of(
  team: Team,
  id: PersonId,
  workload: Workload,
  records: [Record],
  now: Minute,
  horizon: Minute,
  may_call: Bool,
) -> Stay? {
  claim if result is some(stay) {
    if stay.approach is :called_out { may_call } else { team.person(id).rota.works_at(stay.start) }
  }

  person = team.person(id)
  expires = now + team.policy.reply_timeout
  if first_long_shift(person.rota, team.policy, now, horizon) is some(shift) {
    start = max(now, shift.start)
    if objection(team, id, workload, records, start, expires) is not none { return none }
    return Stay {
      approach: if start > now { :asked_ahead } else { :on_shift },
      start,
      end: shift.end,
    }
  }

  if not may_call or person.presence(now) is not :on_call { return none }
  if objection(team, id, workload, records, now, expires, is_call_out: true) is not none {
    return none
  }

  Stay { approach: :called_out, start: now, end: person.stays_until(now, is_call_out: true) }
}

// From a spell, the horizon may be far enough off for several of someone's shifts to begin.
fn first_long_shift(rota: Rota, policy: Policy, now: Minute, horizon: Minute) -> Span? {
  var shift = rota.latest_shift(now)
  while shift.end < max(shift.start, now + policy.reply_timeout) + policy.min_stay {
    next = rota.next_start(max(now, shift.end))
    if next > horizon { return none }
    shift = rota.latest_shift(next)
  }

  shift
}

// What this node knows of someone who's on shift or on call, or soon will be.
type Candidate { workload: Workload = Map(), topics: Set<Topic> = Set() }

fn Candidate.take_on(edit self, records: [Record]) {
  add_to(edit @workload, records)
  for record in records { @topics.add(topic_of(record)) }
}

fn Search.candidates(self, team: Team, ledger: Ledger, now: Minute) -> Map<PersonId, Candidate> {
  var candidates = Map<PersonId, Candidate>()
  for id in team.everyone() {
    stint = team.person(id).latest_stint(now + team.policy.ask_ahead)
    if stint.end > now { candidates[id] = Candidate {} }
  }

  for id in ledger.open {
    record = ledger.records[id]
    if edit candidates.get(record.holder()) is some(holder) { holder.take_on([record]) }
  }

  for offer in @pending.values() + @standing.map((_, yes) => yes.offer) {
    if edit candidates.get(offer.to) is some(asked) { asked.take_on(offer.records) }
  }

  candidates
}

// The lowest rank is offered the bundle. Earlier fields matter more.
data Rank {
  place: Int,
  turn: (Int, Minute),
  approach: Int,
  is_region_silent: Bool,  // Their node may be down.
  holds_nothing_related: Bool,
  leaves_sooner: Int,
  incidents: Int,
}

Rank is Ordered

fn rank(
  id: PersonId,
  place: Place,
  candidate: Candidate,
  stay: Stay,
  topic: Topic,
  contacts: Contacts,
) -> Rank {
  Rank {
    place: Int(place),
    // Fresh notes go to whoever was reading the old ones. Nobody who let an offer go has another
    // until everyone else has had one.
    turn: match contacts.get(id) {
      some(:asked(since)) => (0, since)
      none => (1, 0)
      some(:silent(at) | :refused(at)) => (2, at)
    },
    approach: Int(stay.approach),
    is_region_silent: contacts.any(
      (other, contact) => other.region == id.region and contact is :silent(_)
    ),
    holds_nothing_related: not candidate.topics.has(topic),
    leaves_sooner: -stay.end,
    incidents: candidate.workload.size,
  }
}

// Ends the offers that have lapsed, among either the standing ones or the pending ones, and returns
// them with the reasons.
pub fn Search.withdraw_lapsed(
  edit self,
  team: Team,
  ledger: Ledger,
  awaited: [Offer],
  now: Minute,
  is_standing: Bool,
) -> List<(Offer, Lapse)> {
  claim every id, yes in @standing { (old @standing).get(id) == yes }
  claim is_standing or identical(@standing, old @standing)

  lapsed = if is_standing {
    @standing.filter_map((_, yes) => with_lapse(yes.offer, ledger, awaited, now, is_standing))
  } else {
    @pending.filter_map((_, offer) => with_lapse(offer, ledger, awaited, now, is_standing))
  }

  for (offer, _) in lapsed {
    if is_standing { @standing.swap_remove(offer.id) } else { @pending.swap_remove(offer.id) }
    @dossier_of(offer).note_lapse(team, offer, is_standing, awaited, now)
  }

  lapsed
}

fn with_lapse(
  offer: Offer,
  ledger: Ledger,
  awaited: [Offer],
  now: Minute,
  is_standing: Bool,
) -> (Offer, Lapse)? {
  lapse = if may_be_incomplete(offer.records, offer.from, awaited) {
    Lapse.incidents_changed
  } else {
    try ledger.lapse(offer, now, is_standing)
  }

  (offer, lapse)
}

pub fn Search.note_late_yes(edit self, offer: Offer) {
  @dossier_of(offer).ring.note_late_yes(offer.id)
}

// Weighs an offer that has arrived against its successor's own offer of the same group.
pub fn Search.precedence(self, incoming: Offer, awaited: [Offer], now: Minute) -> Precedence {
  own = Bundle { holder: incoming.to, topic: topic_of(incoming.records[0]) }
  dossier = @dossiers.get(own) else return :ask
  dossier.ring.precedence(incoming, awaited, @pending, @standing, now)
}

// Ends an offer that has to give way, and returns it.
pub fn Search.give_way(edit self, id: OfferId, until: Minute) -> Offer? {
  offer = try @pending.swap_remove(id)
  @dossier_of(offer).note_gave_way(offer, until)
  offer
}

pub fn Search.note_early_yes(edit self, take yes: Acceptance) {
  @pending.swap_remove(yes.offer.id)
  @standing[yes.offer.id] = yes
}

// This person has a standing yes to the record's notes, for an offer that starts in this minute.
pub spec fn Search.gives(self, record: Record, to: PersonId, now: Minute) -> Bool {
  any _, yes in @standing {
    yes.offer.to == to and yes.offer.starts == now and any shown in yes.offer.records {
      shown.id() == record.id() and shown.notes() == record.notes()
    }
  }
}

pub spec fn Search.has_standing_yes(self, id: IncidentId) -> Bool {
  any _, yes in @standing {
    any shown in yes.offer.records { shown.id() == id }
  }
}

// Returns the incidents that have a standing yes.
pub fn Search.standing_incidents(self) -> List<IncidentId> {
  claim every id: IncidentId { result.has(id) == @has_standing_yes(id) }

  @standing.values().flat_map(yes => yes.offer.records.map(record => record.id()))
}

pub fn Search.note_refusal(edit self, team: Team, id: OfferId, refusal: Refusal, now: Minute) {
  offer = @pending.swap_remove(id) else return
  @dossier_of(offer).note_refusal(team, offer, refusal, now)
}

pub fn Search.note_handover(edit self, offer: Offer) {
  @pending.swap_remove(offer.id)
  @standing.swap_remove(offer.id)
  @dossier_of(offer).end_search()
}

fn Search.dossier_of(edit self, offer: Offer) -> edit Dossier {
  @dossiers.get_or_insert(bundle_of(offer.records[0]), Dossier {})
}
