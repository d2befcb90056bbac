// The holder's side of a handover: the offers that a node has made, from when they're due until
// they end. successor.stet chooses whom to ask, by what the bundle's dossier remembers.
//
// This module only proposes. The successor's inbox checks that they're fit, and the ledger checks
// that their acceptance still stands.
import ./bundle { Bundle, bundle_of, needs_successor, topic_of }
import ./call_out { is_stranded }
import ./dossier { Dossier }
import ./inbox { Acceptance }
import ./ledger { Lapse, Ledger }
import ./minutes { Minute }
import ./offer { Offer, OfferId, Refusal, may_be_incomplete }
import ./record { IncidentId, Record }
import ./ring { Precedence }
import ./successor { candidates_at, choose }
import ./team { PersonId, Team }

pub type Search {
  pub readonly pending: Map<OfferId, Offer> = Map(),
  // The offers that are no longer pending, as they have a yes that's waiting for a shift to start.
  pub readonly standing: Map<OfferId, Acceptance> = Map(),
  dossiers: Map<Bundle, Dossier> = Map(),
  offers_made: Int = 0,
}
  claim every _, offer in @pending { offer.respects_marks() }

pub fn Search.new() -> Search { Search {} }

// Only the count survives an outage, so that an old answer can't be taken for a new offer's.
pub fn Search.restart(edit self) { self = Search { offers_made: @offers_made } }

// Makes an offer for each bundle that needs one and has a taker. The most urgent chooses first.
// `awaited` are the offers that this node's people have accepted, and whose outcome it hasn't
// heard.
pub fn Search.make_offers(
  edit self,
  team: Team,
  ledger: Ledger,
  awaited: [Offer],
  now: Minute,
) -> List<Offer> {
  claim every offer in result { is_warranted(team, offer, now) and offer.respects_marks() }

  // Nobody is asked to start outside their shift in any other way.
  claim every offer in result { offer.is_call_out or starts_on_shift(team, offer) }

  @forget_stale(team, ledger, now)
  owed = @dossiers.filter_map((bundle, dossier) => dossier.ring.owed_to(now).map(_ => bundle))
  leaving = ledger.kept()
    .filter(id => {
      record = ledger.records[id]
      needs_successor(team, record.holder(), now) or owed.any(bundle => bundle == bundle_of(record))
    })
    .sorted()
    .map(id => ledger.records[id])
  if leaving.is_empty() { return [] }

  var bundles = leaving.group_by(bundle_of)
  for _, offer in @pending { bundles.swap_remove(bundle_of(offer.records[0])) }
  for _, yes in @standing { bundles.swap_remove(bundle_of(yes.offer.records[0])) }
  if bundles.is_empty() { return [] }

  expires = now + team.policy.reply_timeout
  under_way = @pending.values() + @standing.map((_, yes) => yes.offer)
  var candidates = candidates_at(team, ledger, under_way, now), offers = List<Offer>()
  for records in bundles.values().sorted_by(records => urgency(records)) {
    invariant every made in offers { made.is_call_out or starts_on_shift(team, made) }

    bundle = bundle_of(records[0])
    edit dossier = @dossiers.get_or_insert_by(bundle, () => Dossier {})
    dossier.catch_up(records)
    if may_be_incomplete(records, bundle.holder, awaited) { continue }
    (to, stay) = choose(team, candidates, bundle, dossier, records, now) else continue
    candidates[to].take_on(records)
    @offers_made += 1
    id = OfferId { region: ledger.region, number: @offers_made }
    offer = Offer {
      id,
      from: bundle.holder,
      to,
      records,
      starts: stay.start,
      expires,
      is_call_out: stay.approach is :called_out,
      undone_by: dossier.ring.undone_by(),
    }

    prove is_warranted(team, offer, now) and offer.respects_marks()
    prove offer.is_call_out or starts_on_shift(team, offer)
    dossier.note_offer(offer, now)
    @pending[id] = offer
    offers.push(offer)
  }

  offers
}

fn Search.forget_stale(edit self, team: Team, ledger: Ledger, now: Minute) {
  for bundle, edit dossier in @dossiers {
    dossier.forget_stale(needs_successor(team, bundle.holder, now), ledger, now)
  }

  @dossiers.retain((_, dossier) => not dossier.is_empty())
}

spec fn is_warranted(team: Team, offer: Offer, now: Minute) -> Bool {
  not offer.is_call_out or every record in offer.records { is_stranded(team, record, now) }
}

spec fn starts_on_shift(team: Team, offer: Offer) -> Bool {
  team.person(offer.to).rota.works_at(offer.starts)
}

// Clocks that are still running come first, and then the one that's due soonest.
fn urgency(records: [Record]) -> (Bool, Minute) {
  records.map(record => (record.responded() is not none, record.incident.due)).min()
    else panic("a bundle has an incident")
}

// Ends the offers that have lapsed, among either the standing ones or the pending ones, and returns
// them with the reasons.
pub fn Search.withdraw_lapsed(
  edit self,
  team: Team,
  ledger: Ledger,
  awaited: [Offer],
  now: Minute,
  is_standing: Bool,
) -> List<(Offer, Lapse)> {
  claim every id, yes in @standing { (old @standing).get(id) == yes }
  claim is_standing or identical(@standing, old @standing)

  lapsed = if is_standing {
    @standing.filter_map((_, yes) => with_lapse(yes.offer, ledger, awaited, now, is_standing))
  } else {
    @pending.filter_map((_, offer) => with_lapse(offer, ledger, awaited, now, is_standing))
  }

  for (offer, _) in lapsed {
    if is_standing { @standing.swap_remove(offer.id) } else { @pending.swap_remove(offer.id) }
    @dossier_of(offer).note_lapse(team, offer, is_standing, awaited, now)
  }

  lapsed
}

fn with_lapse(
  offer: Offer,
  ledger: Ledger,
  awaited: [Offer],
  now: Minute,
  is_standing: Bool,
) -> (Offer, Lapse)? {
  lapse = if may_be_incomplete(offer.records, offer.from, awaited) {
    Lapse.incidents_changed
  } else {
    try ledger.lapse(offer, now, is_standing)
  }

  (offer, lapse)
}

pub fn Search.note_late_yes(edit self, offer: Offer) {
  @dossier_of(offer).ring.note_late_yes(offer.id)
}

// Weighs an offer that has arrived against its successor's own offer of the same group.
pub fn Search.precedence(self, incoming: Offer, awaited: [Offer], now: Minute) -> Precedence {
  own = Bundle { holder: incoming.to, topic: topic_of(incoming.records[0]) }
  dossier = @dossiers.get(own) else return :ask
  dossier.ring.precedence(incoming, awaited, @pending, @standing, now)
}

// Ends an offer that has to give way, and returns it.
pub fn Search.give_way(edit self, id: OfferId, until: Minute) -> Offer? {
  offer = try @pending.swap_remove(id)
  @dossier_of(offer).note_gave_way(offer, until)
  offer
}

pub fn Search.note_early_yes(edit self, take yes: Acceptance) {
  @pending.swap_remove(yes.offer.id)
  @standing[yes.offer.id] = yes
}

// This person has a standing yes to the record's notes, for an offer that starts in this minute.
pub spec fn Search.gives(self, record: Record, to: PersonId, now: Minute) -> Bool {
  any _, yes in @standing {
    yes.offer.to == to and yes.offer.starts == now and any shown in yes.offer.records {
      shown.id() == record.id() and shown.notes() == record.notes()
    }
  }
}

pub spec fn Search.has_standing_yes(self, id: IncidentId) -> Bool {
  any _, yes in @standing {
    any shown in yes.offer.records { shown.id() == id }
  }
}

// Returns the incidents that have a standing yes.
pub fn Search.standing_incidents(self) -> List<IncidentId> {
  claim every id: IncidentId { result.has(id) == @has_standing_yes(id) }

  @standing.values().flat_map(yes => yes.offer.records.map(record => record.id()))
}

pub fn Search.note_refusal(edit self, team: Team, id: OfferId, refusal: Refusal, now: Minute) {
  offer = @pending.swap_remove(id) else return
  @dossier_of(offer).note_refusal(team, offer, refusal, now)
}

pub fn Search.note_handover(edit self, offer: Offer) {
  @pending.swap_remove(offer.id)
  @standing.swap_remove(offer.id)
  @dossier_of(offer).end_search()
}

fn Search.dossier_of(edit self, offer: Offer) -> edit Dossier {
  @dossiers.get_or_insert(bundle_of(offer.records[0]), Dossier {})
}
