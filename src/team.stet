// Who works where, and the timings that they've agreed on. Every node knows all of this.
import ./minutes { Minute, week }
import ./rota { Rota, comes_round }

// A region's position in the team's list.
pub type RegionId = Int

// `seat` is the person's position in their region's list.
pub data PersonId { region: RegionId, seat: Int }

// People are ordered as the scenario lists them.
pub PersonId is Ordered

pub data Person {
  name: Text,
  skills: List<Text>,
  limit: u32,  // The most effort that they can carry at once.
  rota: Rota,
  on_call: Rota? = none,  // These hours may overlap their shifts, and the shift then wins.
}

pub type Presence = on_shift | on_call | off_shift

pub spec fn Person.presence_at(self, minute: Int) -> Presence {
  if @rota.works_at(minute) { return :on_shift }
  if @on_call is some(hours) and hours.works_at(minute) { :on_call } else { :off_shift }
}

// A shift, or a spell on call. A spell that runs into a shift doesn't end with going home.
pub data Stint { start: Minute, end: Minute, is_spell: Bool = false, runs_into_shift: Bool = false }

spec fn Stint.presence(self) -> Presence {
  if @is_spell { :on_call } else { :on_shift }
}

// It's one whole unbroken stretch of their work, or of their time on call.
pub spec fn Person.has_stint(self, stint: Stint) -> Bool {
  stint.start < stint.end
    and @presence_at(stint.start - 1) != stint.presence()
    and @presence_at(stint.end) != stint.presence()
    and stint.runs_into_shift == @rota.works_at(stint.end)
    and every minute in stint.start..stint.end { @presence_at(minute) == stint.presence() }
}

// It fills each of its minutes, and they've been neither at work nor on call since. It's whole,
// unless they never sign off.
spec fn Person.is_latest(self, stint: Stint, now: Minute) -> Bool {
  stint.start <= now
    and stint.start < stint.end
    and (every minute in stint.start..stint.end { @presence_at(minute) == stint.presence() })
    and (every minute in stint.end..=now { @presence_at(minute) is :off_shift })
    and if stint.end - stint.start <= week { @has_stint(stint) } else { not stint.is_spell }
}

// Returns the shift or spell that's under way, or else the last one that ended. It's inline because
// every node asks this for every open incident in every minute.
pub inline fn Person.latest_stint(self, now: Minute) -> Stint {
  claim @is_latest(result, now)

  shift = @rota.latest_shift(now)
  if shift.end <= now and @on_call is some(on_call) {
    hours = on_call.latest_shift(now)
    if hours.end > shift.end {
      next = @rota.next_start(now)

      // They work in every week, so a shift bounds even hours on call that never end.
      proof comes_round(@rota, shift.start, now - week + 1)
      proof comes_round(@rota, shift.start, now)
      return Stint {
        start: max(hours.start, shift.end),
        end: min(hours.end, next),
        is_spell: true,
        runs_into_shift: next <= hours.end,
      }
    }
  }

  Stint { start: shift.start, end: shift.end }
}

// Returns none for someone who never signs off.
pub fn Person.stint_before(self, stint: Stint) -> Stint? {
  if stint.end - stint.start > week { none } else { @latest_stint(stint.start - 1) }
}

pub spec fn is_at_or_after(stint: Stint, earlier: Stint) -> Bool {
  (stint == earlier or earlier.end <= stint.start) and stint.end - stint.start <= week
}

// Going back from one stint to the one before never skips any.
pub proof fn no_stint_is_skipped(person: Person, latest: Stint, now: Minute) {
  require person.is_latest(latest, now)

  claim every earlier: Stint {
    if person.has_stint(earlier) and earlier.start <= now { is_at_or_after(latest, earlier) }
  } by {
    if person.has_stint(earlier) and earlier.start <= now {
      is_not_skipped(person, latest, earlier, now)
    }
  }
}

proof fn is_not_skipped(person: Person, latest: Stint, earlier: Stint, now: Minute) {
  require person.is_latest(latest, now) and person.has_stint(earlier) and earlier.start <= now

  claim is_at_or_after(latest, earlier)

  // Someone who has been free once is free at that time in every week.
  free = if earlier.is_spell { earlier.start } else { earlier.end }
  comes_round(person.rota, free, latest.start)
  prove earlier.start < latest.end
  stints_do_not_overlap(person, latest, earlier)
}

proof fn stints_do_not_overlap(person: Person, one: Stint, other: Stint) {
  require person.has_stint(one) and person.has_stint(other)

  claim one == other or one.end <= other.start or other.end <= one.start

  prove person.presence_at(one.start) == one.presence()
    and person.presence_at(other.start) == other.presence()
}

// Returns when someone who takes work on in this minute goes home. Only a call-out counts a spell,
// and then with any shift that follows it at once.
pub fn Person.stays_until(self, now: Minute, is_call_out: Bool) -> Minute {
  claim @is_there(now, result, is_call_out)

  if not is_call_out { return @rota.latest_shift(now).end }
  stint = @latest_stint(now)
  if stint.runs_into_shift { @rota.latest_shift(stint.end).end } else { stint.end }
}

// They're on shift in all of those minutes, or else on call if it's a call-out.
pub spec fn Person.is_there(self, start: Int, end: Int, is_call_out: Bool) -> Bool {
  every minute in start..end {
    @rota.works_at(minute) or (is_call_out and @presence_at(minute) is :on_call)
  }
}

pub fn Person.presence(self, now: Minute) -> Presence {
  claim result == @presence_at(now)

  stint = @latest_stint(now)
  if stint.end <= now { :off_shift } else if stint.is_spell { :on_call } else { :on_shift }
}

// `manager` is paged when this region's node escalates something.
pub data Region { name: Text, manager: Text, people: List<Person> }

// A number of minutes. A rota sees two of the longest ahead, and no further.
pub type Period = Int where 1 <= it <= week
pub type PeriodOrZero = Int where 0 <= it <= week

pub data Policy {
  handover_lead: Period = 60,    // How long before a shift ends the search for a successor starts.
  escalation_lead: Period = 10,  // How long before it ends whatever is left is escalated.
  min_stay: Period = 120,        // How much of their shift a successor must have left.
  reply_timeout: Period = 15,    // How long a node waits for an answer.
  resend_every: Period = 3,      // How often it repeats a message that may have been lost.
  ask_ahead: PeriodOrZero = 30,  // How long before their shift starts a successor may be asked.
}
  where escalation_lead < handover_lead, "escalation_lead must be less than handover_lead",
    handover_lead < min_stay, "handover_lead must be less than min_stay"

pub data Team { regions: List<Region>, policy: Policy }

pub fn Team.person(self, id: PersonId) -> read Person { @regions[id.region].people[id.seat] }

pub fn Team.everyone(self) -> List<PersonId> {
  var ids = List<PersonId>()
  for region, place in @regions {
    for seat in 0..place.people.size { ids.push(PersonId { region, seat }) }
  }

  ids
}

// Returns how long it is until the person's shift or spell ends, which is 0 or less once it has.
pub fn Team.minutes_left(self, id: PersonId, now: Minute) -> Int {
  @person(id).latest_stint(now).end - now
}
