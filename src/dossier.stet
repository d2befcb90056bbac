// All that a keeper remembers of one bundle, and when it forgets each part.
import ./history { History }
import ./ledger { Ledger }
import ./minutes { Minute }
import ./offer { Offer, Refusal }
import ./pauses { Pauses }
import ./record { Record }
import ./ring { Ring }
import ./team { Team }

pub data Dossier { history: History = History(), pauses: Pauses = Pauses(), ring: Ring = Ring() }

// Call this in every minute. `is_searching` says whether the holder needs a successor.
pub fn Dossier.forget_stale(edit self, is_searching: Bool, ledger: Ledger, now: Minute) {
  if not is_searching { @end_search() }
  @pauses.forget_past_spells(now)
  @ring.forget_stale(is_searching, ledger, now)
}

// The bundle was handed over, or its holder is back at work. The next search starts afresh.
pub fn Dossier.end_search(edit self) {
  @history = History()
  @pauses.end_search()
  @ring.end_search()
}

// The bundle now has these records.
pub fn Dossier.catch_up(edit self, records: [Record]) {
  @history.catch_up(records)
  @pauses.catch_up(records)
}

pub fn Dossier.is_empty(self) -> Bool {
  @history.is_empty() and @pauses.is_empty() and @ring.is_empty()
}

pub fn Dossier.note_offer(edit self, offer: Offer, now: Minute) {
  @history.note_offer(offer, now)
  @ring.note_offer(offer)
}

pub fn Dossier.note_refusal(edit self, team: Team, offer: Offer, refusal: Refusal, now: Minute) {
  @history.note(offer, :refused(now))
  @pauses.note_refusal(team, offer, refusal, now)
}

pub fn Dossier.note_lapse(
  edit self,
  team: Team,
  offer: Offer,
  was_standing: Bool,
  awaited: [Offer],
  now: Minute,
) {
  patience = team.policy.reply_timeout
  @history.note_lapse(offer, was_standing, patience, now)
  @ring.note_lapse(offer, was_standing, awaited, now + patience)
}

// The successor never saw the offer, so it doesn't count as their turn.
pub fn Dossier.note_gave_way(edit self, offer: Offer, until: Minute) {
  @history.forget_successor(offer)
  @ring.give_way(offer, until)
}
