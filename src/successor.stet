// Who's offered a bundle: the people who are fit to be asked, and the order of preference.
import ./bundle { Bundle, Topic, needs_successor, topic_of }
import ./call_out { merits_call_out }
import ./dossier { Dossier }
import ./history { Contacts }
import ./ledger { Ledger }
import ./minutes { Minute, Span }
import ./offer { Offer, Workload, add_to, objection }
import ./record { Record }
import ./ring { Place }
import ./rota { Rota }
import ./team { PersonId, Policy, Team }

// What this node knows of someone who's on shift or on call, or soon will be.
pub type Candidate { workload: Workload = Map(), topics: Set<Topic> = Set() }

pub fn Candidate.take_on(edit self, records: [Record]) {
  add_to(edit @workload, records)
  for record in records { @topics.add(topic_of(record)) }
}

// `offers` are this node's own that are pending or standing.
pub fn candidates_at(
  team: Team,
  ledger: Ledger,
  offers: [Offer],
  now: Minute,
) -> Map<PersonId, Candidate> {
  var candidates = Map<PersonId, Candidate>()
  for id in team.everyone() {
    stint = team.person(id).latest_stint(now + team.policy.ask_ahead)
    if stint.end > now { candidates[id] = Candidate {} }
  }

  for id in ledger.open {
    record = ledger.records[id]
    if edit candidates.get(record.holder()) is some(holder) { holder.take_on([record]) }
  }

  for offer in offers {
    if edit candidates.get(offer.to) is some(asked) { asked.take_on(offer.records) }
  }

  candidates
}

// Returns who's to be offered the bundle, if anyone is fit.
pub fn choose(
  team: Team,
  candidates: Map<PersonId, Candidate>,
  bundle: Bundle,
  dossier: Dossier,
  records: [Record],
  now: Minute,
) -> (PersonId, Stay)? {
  claim if result is some((to, stay)) {
    if stay.approach is :called_out {
      merits_call_out(team, records, now)
    } else {
      team.person(to).rota.works_at(stay.start)
    }
  }

  // Unless they're called out, a successor's shift has started by this minute.
  horizon = now + team.minutes_left(bundle.holder, now).clamp(0, team.policy.ask_ahead)
  is_call_out_merited = merits_call_out(team, records, now)
  is_searching = needs_successor(team, bundle.holder, now)
  fit = candidates.filter_map((id, candidate) => {
    // A holder's own shift may follow their spell, and they mustn't be asked ahead for that.
    if id == bundle.holder or not dossier.pauses.allow_offer(id, records, now) { return none }
    may_call = is_call_out_merited and dossier.pauses.allow_call_out(id, records, now)
    stay = try stay_of(team, id, candidate.workload, records, now, horizon, may_call)
    (id, try dossier.ring.place_of(id, candidate.topics, records, is_searching, now), stay)
  })

  contacts = dossier.history.contacts()
  (chosen, _, its_stay) = try fit.min_by(
    ((id, place, stay)) => rank(id, place, candidates[id], stay, bundle.topic, contacts)
  )
  (chosen, its_stay)
}

// How someone may be asked, in order of preference, and when they'd be there.
pub type Approach = on_shift | asked_ahead | called_out

pub data Stay { approach: Approach, start: Minute, end: Minute }

// Returns the first way in which this person is fit to be asked, if there is one.
fn stay_of(
  team: Team,
  id: PersonId,
  workload: Workload,
  records: [Record],
  now: Minute,
  horizon: Minute,
  may_call: Bool,
) -> Stay? {
  claim if result is some(stay) {
    if stay.approach is :called_out { may_call } else { team.person(id).rota.works_at(stay.start) }
  }

  person = team.person(id)
  expires = now + team.policy.reply_timeout
  if first_long_shift(person.rota, team.policy, now, horizon) is some(shift) {
    start = max(now, shift.start)
    if objection(team, id, workload, records, start, expires) is not none { return none }
    return Stay {
      approach: if start > now { :asked_ahead } else { :on_shift },
      start,
      end: shift.end,
    }
  }

  if not may_call or person.presence(now) is not :on_call { return none }
  if objection(team, id, workload, records, now, expires, is_call_out: true) is not none {
    return none
  }

  Stay { approach: :called_out, start: now, end: person.stays_until(now, is_call_out: true) }
}

// From a spell, the horizon may be far enough off for several of someone's shifts to begin.
fn first_long_shift(rota: Rota, policy: Policy, now: Minute, horizon: Minute) -> Span? {
  var shift = rota.latest_shift(now)
  while shift.end < max(shift.start, now + policy.reply_timeout) + policy.min_stay {
    next = rota.next_start(max(now, shift.end))
    if next > horizon { return none }
    shift = rota.latest_shift(next)
  }

  shift
}

// The lowest rank is offered the bundle. Earlier fields matter more.
data Rank {
  place: Int,
  turn: (Int, Minute),
  approach: Int,
  is_region_silent: Bool,  // Their node may be down.
  holds_nothing_related: Bool,
  leaves_sooner: Int,
  incidents: Int,
}

Rank is Ordered

fn rank(
  id: PersonId,
  place: Place,
  candidate: Candidate,
  stay: Stay,
  topic: Topic,
  contacts: Contacts,
) -> Rank {
  Rank {
    place: Int(place),
    // Fresh notes go to whoever was reading the old ones. Nobody who let an offer go has another
    // until everyone else has had one.
    turn: match contacts.get(id) {
      some(:asked(since)) => (0, since)
      none => (1, 0)
      some(:silent(at) | :refused(at)) => (2, at)
    },
    approach: Int(stay.approach),
    is_region_silent: contacts.any(
      (other, contact) => other.region == id.region and contact is :silent(_)
    ),
    holds_nothing_related: not candidate.topics.has(topic),
    leaves_sooner: -stay.end,
    incidents: candidate.workload.size,
  }
}
