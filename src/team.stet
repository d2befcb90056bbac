// Who works where, and the timings that they've agreed on. Every node knows all of this.
import ./minutes { Minute, week }
import ./rota { Rota }

// A region's position in the team's list.
pub type RegionId = Int

// `seat` is the person's position in their region's list.
pub data PersonId { region: RegionId, seat: Int }

pub data Person {
  name: Text,
  skills: List<Text>,
  limit: u32,  // The most effort that they can carry at once.
  rota: Rota,
  on_call: Rota? = none,  // These hours may overlap their shifts, and the shift then wins.
}

pub type Presence = on_shift | on_call | off_shift

// A shift, or a spell on call. A spell that runs into a shift doesn't end with going home.
pub data Stint { start: Minute, end: Minute, is_spell: Bool = false, runs_into_shift: Bool = false }

// Returns the shift or spell that's under way, or else the last one that ended.
pub fn Person.latest_stint(self, now: Minute) -> Stint {
  shift = @rota.latest_shift(now)
  if shift.end <= now and @on_call is some(on_call) {
    hours = on_call.latest_shift(now)
    if hours.end > shift.end {
      next = @rota.next_start(now)
      return Stint {
        start: max(hours.start, shift.end),
        end: min(hours.end, next),
        is_spell: true,
        runs_into_shift: next <= hours.end,
      }
    }
  }

  Stint { start: shift.start, end: shift.end }
}

// Returns none for someone who never signs off.
pub fn Person.stint_before(self, stint: Stint) -> Stint? {
  if stint.end - stint.start > week { none } else { @latest_stint(stint.start - 1) }
}

// Returns when someone who takes work on in this minute goes home. Only a call-out counts a spell,
// and then with any shift that follows it at once.
pub fn Person.stays_until(self, now: Minute, is_call_out: Bool) -> Minute {
  if not is_call_out { return @rota.latest_shift(now).end }
  stint = @latest_stint(now)
  if stint.runs_into_shift { @rota.latest_shift(stint.end).end } else { stint.end }
}

pub fn Person.presence(self, now: Minute) -> Presence {
  stint = @latest_stint(now)
  if stint.end <= now { :off_shift } else if stint.is_spell { :on_call } else { :on_shift }
}

// `manager` is paged when this region's node escalates something.
pub data Region { name: Text, manager: Text, people: List<Person> }

// A number of minutes. A rota sees two of the longest ahead, and no further.
pub type Period = Int where 1 <= it <= week
pub type PeriodOrZero = Int where 0 <= it <= week

pub data Policy {
  handover_lead: Period = 60,    // How long before a shift ends the search for a successor starts.
  escalation_lead: Period = 10,  // How long before it ends whatever is left is escalated.
  min_stay: Period = 120,        // How much of their shift a successor must have left.
  reply_timeout: Period = 15,    // How long a node waits for an answer.
  resend_every: Period = 3,      // How often it repeats a message that may have been lost.
  ask_ahead: PeriodOrZero = 30,  // How long before their shift starts a successor may be asked.
}
  where escalation_lead < handover_lead, "escalation_lead must be less than handover_lead",
    handover_lead < min_stay, "handover_lead must be less than min_stay"

pub data Team { regions: List<Region>, policy: Policy }

pub fn Team.person(self, id: PersonId) -> read Person { @regions[id.region].people[id.seat] }

pub fn Team.everyone(self) -> List<PersonId> {
  var ids = List<PersonId>()
  for region, place in @regions {
    for seat in 0..place.people.size { ids.push(PersonId { region, seat }) }
  }

  ids
}

// Returns how long it is until the person's shift or spell ends, which is 0 or less once it has.
pub fn Team.minutes_left(self, id: PersonId, now: Minute) -> Int {
  @person(id).latest_stint(now).end - now
}

pub spec fn Team.is_at_work(self, id: PersonId, start: Minute, end: Minute) -> Bool {
  every minute in start..end { @person(id).rota.works_at(minute) }
}
