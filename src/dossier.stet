// All that a keeper remembers of one bundle, and when it forgets each part.
import ./clash { Clash }
import ./history { History }
import ./ledger { Ledger }
import ./minutes { Minute }
import ./offer { Offer, Refusal }
import ./pauses { Pauses }
import ./record { Record }
import ./team { Team }

pub data Dossier { history: History = History(), pauses: Pauses = Pauses(), clash: Clash? = none }

// Call this in every minute. `is_searching` says whether the holder needs a successor.
pub fn Dossier.forget_stale(edit self, is_searching: Bool, ledger: Ledger, now: Minute) {
  if not is_searching { @end_search() }
  @pauses.forget_past_spells(now)
  if @clash is some(clash) and clash.is_stale(is_searching, ledger, now) { @clash = none }
}

// The bundle was handed over, or its holder is back at work. The next search starts afresh.
pub fn Dossier.end_search(edit self) {
  @history = History()
  @pauses.end_search()
}

// The bundle now has these records.
pub fn Dossier.catch_up(edit self, records: [Record]) {
  @history.catch_up(records)
  @pauses.catch_up(records)
}

pub fn Dossier.is_empty(self) -> Bool {
  @history.is_empty() and @pauses.is_empty() and @clash is none
}

pub fn Dossier.note_offer(edit self, offer: Offer, now: Minute) {
  @history.note_offer(offer, now)
  if edit @clash is some(clash) { clash.note_offer(offer) }
}

pub fn Dossier.note_refusal(edit self, team: Team, offer: Offer, refusal: Refusal, now: Minute) {
  @history.note(offer, :refused(now))
  @pauses.note_refusal(team, offer, refusal, now)
}
