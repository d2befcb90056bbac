// How long each person who has refused a bundle is left in peace.
import ./minutes { Minute }
import ./offer { Offer, Refusal }
import ./record { IncidentId, Record }
import ./team { PersonId, Team }

pub type Pause { about: List<IncidentId>, until: Minute }

pub fn Pause.new(offer: Offer, until: Minute) -> Pause {
  Pause { about: offer.records.map(record => record.id()), until }
}

// A pause holds back only an offer that has one of the incidents that it's about.
pub fn Pause.holds_back(self, records: [Record], now: Minute) -> Bool {
  now < @until and records.any(record => @about.has(record.id()))
}

type Doubling { pause: Pause, length: Int, spell_end: Minute }

pub type Pauses {
  in_offers: Map<PersonId, Pause> = Map(),
  in_call_outs: Map<PersonId, Doubling> = Map(),
}

pub fn Pauses.new() -> Pauses { Pauses {} }

// Any refusal stops all offers for `reply_timeout`. The person's own no to a call-out also stops
// call-outs, at first for as long, and for twice as long after each further no in the spell.
pub fn Pauses.note_refusal(edit self, team: Team, offer: Offer, refusal: Refusal, now: Minute) {
  shortest = team.policy.reply_timeout
  @in_offers[offer.to] = Pause(offer, now + shortest)
  if not offer.is_call_out or refusal is not :said_no { return }

  length = if @in_call_outs.get(offer.to) is some(earlier) { 2 * earlier.length } else { shortest }
  spell_end = team.person(offer.to).latest_stint(offer.starts).end
  @in_call_outs[offer.to] = Doubling { pause: Pause(offer, now + length), length, spell_end }
}

pub fn Pauses.allow_offer(self, to: PersonId, records: [Record], now: Minute) -> Bool {
  not (@in_offers.get(to) is some(pause) and pause.holds_back(records, now))
}

pub fn Pauses.allow_call_out(self, to: PersonId, records: [Record], now: Minute) -> Bool {
  not (@in_call_outs.get(to) is some(doubling) and doubling.pause.holds_back(records, now))
}

// The bundle now has these records. The doubling begins again with an incident that can't wait, and
// that the person hasn't said no to.
pub fn Pauses.catch_up(edit self, records: [Record]) {
  @in_call_outs.retain((_, doubling) => {
    records.all(record => record.incident.can_wait or doubling.pause.about.has(record.id()))
  })
}

pub fn Pauses.forget_past_spells(edit self, now: Minute) {
  @in_call_outs.retain((_, doubling) => now < doubling.spell_end)
}

// A pause in call-outs lasts for the person's spell, even if the holder works a shift meanwhile.
pub fn Pauses.end_search(edit self) { @in_offers.clear() }

pub fn Pauses.is_empty(self) -> Bool { @in_offers.is_empty() and @in_call_outs.is_empty() }
