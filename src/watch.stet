// The pages that no record shows: for a break that the keeper didn't escalate, for a handover that
// isn't confirmed, and for a yes whose outcome is unknown.
import ./escalation { counts_from, ending, escalates, is_covered }
import ./ledger { Ledger }
import ./minutes { Minute }
import ./offer { Offer }
import ./page { Cause, Page, page_for }
import ./record { Incident, IncidentId, Record }
import ./team { PersonId, RegionId, Stint, Team, is_at_or_after, no_stint_is_skipped }

pub type Trouble = unescalated | unconfirmed | outcome_unknown

// What a page is about. It's the same whichever node sends the page, so one's page does for all.
pub data Concern { incident: IncidentId, holder: PersonId, trouble: Trouble }

fn Concern.page_from(self, sender: RegionId) -> Page {
  cause: Cause = match @trouble {
    :unescalated => if sender == @holder.region { :keeper_late } else { :keeper_silent }
    :unconfirmed => :unconfirmed
    :outcome_unknown => :outcome_unknown
  }

  Page { incident: @incident, holder: @holder, cause }
}

// A concern, with the minute of the handover, or of the shift's or spell's end, that it's about.
pub data Alarm { concern: Concern, about: Minute }

fn alarm_for(record: Record, trouble: Trouble, about: Minute) -> Alarm {
  Alarm { concern: Concern { incident: record.id(), holder: record.holder(), trouble }, about }
}

pub type Watch {
  // The alarms about keepers that are still silent, for the node to tell the other watchers.
  pub readonly ongoing: List<Alarm> = [],
  // The latest minute that this node or another has paged about, for each concern. That does for
  // earlier ones.
  raised: Map<Concern, Minute> = Map(),
  deferred: Set<Alarm> = Set(),  // This node has heard of a standing yes for these.
  // How many minutes it has waited for news. It's none if it has looked since its last outage.
  waited: Int? = none,
}

pub fn Watch.new() -> Watch { Watch {} }

// A wait that's under way isn't begun again, or a node that kept restarting would never page.
pub fn Watch.restart(edit self) { @waited = @waited else 0 }

pub fn Watch.hear_of(edit self, alarms: [Alarm]) { _ = @raise(alarms) }

pub fn Watch.defer(edit self, alarms: [Alarm]) { @deferred.extend(alarms) }

// Call this once in each minute that the node is up. `unconfirmed` are the records that it handed
// to another, and has no receipt for. `standing` are the incidents that it keeps with a standing
// yes.
pub fn Watch.pages_due(
  edit self,
  team: Team,
  ledger: Ledger,
  unconfirmed: [Record],
  now: Minute,
  standing: [IncidentId] = [],
) -> List<Page> {
  claim every id in ledger.open {
    every left: Stint {
      if (old self).must_page_for(team, ledger.records[id], left, now) and not standing.has(id) {
        result.has(page_for_break(ledger.records[id], ledger.region))
      }
    }
  }

  // After its own outage a node's copies are stale, so it first waits for news.
  if @waited is some(waited) and waited < team.policy.reply_timeout {
    @waited = waited + 1
    return []
  }

  @waited = none
  @ongoing =
    ledger.open.filter_map(id => @silence_alarm(team, ledger.region, ledger.records[id], now))
  @ongoing.retain(alarm => not standing.has(alarm.concern.incident))

  // The proof is slow to find without this.
  prove every id in ledger.open {
    every left: Stint {
      if @is_abandoned(team, ledger.records[id], left, now) and not standing.has(id) {
        any alarm in @ongoing { covers(alarm, ledger.records[id], left) }
      }
    }
  }

  overdue = unconfirmed.filter_map(record => handover_alarm(team, ledger, record, now))
  @raise(overdue + @ongoing).map(concern => concern.page_from(ledger.region))
}

// `awaited` are the offers that this node's people have accepted, and whose outcome it hasn't
// heard.
pub fn Watch.pages_in_doubt(
  edit self,
  team: Team,
  sender: RegionId,
  awaited: [Offer],
  now: Minute,
) -> List<Page> {
  @raise(awaited.flat_map(offer => doubt_alarms(team, offer, now)))
    .map(concern => concern.page_from(sender))
}

fn Watch.has_raised(self, alarm: Alarm) -> Bool {
  @raised.get(alarm.concern) is some(about) and about >= alarm.about
}

// Returns the concerns of those that hadn't been raised before.
fn Watch.raise(edit self, alarms: [Alarm]) -> List<Concern> {
  claim every alarm in alarms { (old self).has_raised(alarm) or result.has(alarm.concern) }

  var concerns = List<Concern>()
  for alarm in alarms {
    invariant every concern, about in @raised {
      (old @raised).get(concern) == about or concerns.has(concern)
    }

    if @has_raised(alarm) { continue }
    @raised[alarm.concern] = alarm.about
    concerns.push(alarm.concern)
  }

  concerns
}

// A node that's down can't escalate, so the others watch over its incidents. The alarm is about the
// holder's latest break for which this node's turn has come, even if they're back by now.
fn Watch.silence_alarm(self, team: Team, watcher: RegionId, record: Record, now: Minute) -> Alarm? {
  claim every left: Stint {
    if @is_abandoned(team, record, left, now) {
      result is some(alarm) and covers(alarm, record, left)
    }
  }

  holder = team.person(record.holder())
  seen_to = record.last_seen_to()
  var stint = holder.latest_stint(now)
  proof no_stint_is_skipped(holder, stint, now)
  while stint.runs_into_shift or not @has_turn(team, watcher, record, stint.end, now) {
    invariant stint.start < stint.end and holder.presence_at(stint.start) is not :off_shift
    invariant every left: Stint {
      if @is_abandoned(team, record, left, now) { is_at_or_after(stint, left) }
    }

    if seen_to.at >= stint.start { return none }
    spec later = stint
    stint = try holder.stint_before(stint)
    proof no_stint_is_skipped(holder, stint, later.start - 1)
  }

  if seen_to.act is :updated(:escalated) and seen_to.at >= counts_from(team, stint) { return none }
  alarm_for(record, :unescalated, stint.end)
}

// The watchers take turns, in the order of the team's list, which gives each the time to hear that
// an earlier one has paged. The last turn is the keeper's own, for a break that it missed.
fn Watch.has_turn(
  self,
  team: Team,
  watcher: RegionId,
  record: Record,
  stint_end: Minute,
  now: Minute,
) -> Bool {
  patience = team.policy.reply_timeout
  earlier_watchers = (watcher - record.keeper() - 1).floor_mod(team.regions.size)
  turn = max(stint_end, record.incident.opened + patience) + earlier_watchers * patience
  now >= turn
    and (now >= turn + patience or not @deferred.has(alarm_for(record, :unescalated, stint_end)))
}

// A standing yes may be acted on in the very minute that the holder's shift or spell ends, and no
// watcher can have heard of that yet. These are the alarms that have to wait.
pub fn alarms_to_defer(team: Team, standing: Offer, now: Minute) -> List<Alarm> {
  stint_end = now + team.minutes_left(standing.from, now)
  standing.records.map(record => alarm_for(record, :unescalated, stint_end))
}

fn handover_alarm(team: Team, ledger: Ledger, unconfirmed: Record, now: Minute) -> Alarm? {
  handed = unconfirmed.latest().at
  has_moved_on = ledger.records[unconfirmed.id()].supersedes(unconfirmed)
  if has_moved_on or now < handed + team.policy.reply_timeout { return none }
  alarm_for(unconfirmed, :unconfirmed, handed)
}

// The incidents may be the successor's already, and then no other node is going to escalate in
// time.
fn doubt_alarms(team: Team, awaited: Offer, now: Minute) -> List<Alarm> {
  if now < awaited.starts { return [] }
  stint =
    ending(team.person(awaited.to), awaited.starts, team.policy.escalation_lead, now) else return []
  awaited.records.map(record => Alarm {
    concern: Concern { incident: record.id(), holder: awaited.to, trouble: :outcome_unknown },
    about: stint.end,
  })
}

// It's abandoned, this node isn't just back from an outage, and no node is known to have paged.
pub spec fn Watch.must_page_for(
  self,
  team: Team,
  record: Record,
  stint: Stint,
  now: Minute,
) -> Bool {
  @is_abandoned(team, record, stint, now)
    and not (@waited is some(waited) and waited < team.policy.reply_timeout)
    and not @has_raised(alarm_for(record, :unescalated, stint.end))
}

pub spec fn page_for_break(record: Record, sender: RegionId) -> Page {
  page_for(record, if sender == record.keeper() { :keeper_late } else { :keeper_silent })
}

// It was left at the end of this stint, and every node has had a turn since.
spec fn Watch.is_abandoned(self, team: Team, record: Record, stint: Stint, now: Minute) -> Bool {
  patience = team.policy.reply_timeout
  delay = if @deferred.has(alarm_for(record, :unescalated, stint.end)) { patience } else { 0 }
  was_left(team, record, stint)
    and now >= max(stint.end, record.incident.opened) + team.regions.size * patience + delay
}

// The holder had the incident as this shift or spell ended, or in the break after it, and has
// escalated it for neither that one nor a later one.
spec fn was_left(team: Team, record: Record, stint: Stint) -> Bool {
  holder = team.person(record.holder())
  holder.has_stint(stint) and not stint.runs_into_shift and every entry in record.entries {
    match entry.act {
      :opened | :handed_over(_) => every minute in stint.end..=entry.at {
        holder.presence_at(minute) is :off_shift
      }
      else => not escalates(team, entry, record.holder(), stint)
    }
  }
}

spec fn covers(alarm: Alarm, record: Record, stint: Stint) -> Bool {
  alarm == alarm_for(record, :unescalated, alarm.about) and alarm.about >= stint.end
}

// A node is proved to send the pages that these call for, so a mark can't stop or delay one.
pub proof fn pages_ignore_the_mark(
  team: Team,
  watch: Watch,
  record: Record,
  marked: Record,
  left: Stint,
  now: Minute,
) {
  require marked.incident == Incident { ..record.incident, can_wait: true }
  require marked.entries == record.entries

  claim every has_standing_yes: Bool {
    is_covered(team, marked, has_standing_yes, now)
      == is_covered(team, record, has_standing_yes, now)
  }

  claim watch.must_page_for(team, marked, left, now) == watch.must_page_for(team, record, left, now)
}
