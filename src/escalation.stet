// When a manager is paged. A page never moves responsibility, so it's safe for any node to send
// one. The end of a spell on call counts as a shift's end, unless the person's shift starts then.
import ./ledger { Ledger }
import ./minutes { Minute }
import ./offer { Offer }
import ./record { Entry, Incident, IncidentId, Record }
import ./team { Person, PersonId, RegionId, Stint, Team, is_at_or_after, no_stint_is_skipped }

pub type Cause =
  | no_successor  // The keeper has found nobody, and the holder's shift is nearly over.
  | unconfirmed   // The successor's node hasn't confirmed a handover.
  // The holder's shift ended, and as far as this node knows, the keeper didn't escalate.
  | keeper_silent
  // A successor's shift is nearly over, and their node hasn't heard whether their yes counted.
  | outcome_unknown

// `holder` is who's responsible, or may be, as far as the node that pages knows.
pub data Page { incident: IncidentId, holder: PersonId, cause: Cause }

pub fn page_for(record: Record, cause: Cause) -> Page {
  Page { incident: record.id(), holder: record.holder(), cause }
}

// An incident is escalated once for each shift or spell that ends with it still in hand. One that's
// promised has a standing yes, which will have been acted on by then.
fn is_due(team: Team, record: Record, is_promised: Bool, now: Minute) -> Bool {
  lead = if is_promised { 0 } else { team.policy.escalation_lead }
  ending(team.person(record.holder()), record.last_seen_to().at, lead, now) is some(stint)
    and not is_escalated_for(team, record, stint)
}

// Returns the shift or spell that's within `lead` of its end, or over, for someone who has had an
// incident since `held_from`. A spell that follows a shift at once doesn't hide that shift's end.
fn ending(holder: Person, held_from: Minute, lead: Int, now: Minute) -> Stint? {
  stint = holder.latest_stint(now)
  if stint.end - now <= lead and not stint.runs_into_shift { return stint }
  if not stint.is_spell or held_from >= stint.start { return none }
  shift = holder.rota.latest_shift(now)
  if shift.end == stint.start { Stint { start: shift.start, end: shift.end } } else { none }
}

// An escalation counts for a stint from this minute on. One that's earlier in a spell is a late one
// for the shift before it.
fn counts_from(team: Team, stint: Stint) -> Minute {
  if stint.is_spell {
    max(stint.start, stint.end - team.policy.escalation_lead)
  } else {
    stint.start
  }
}

fn is_escalated_for(team: Team, record: Record, stint: Stint) -> Bool {
  holder = record.holder()
  start = counts_from(team, stint)
  record.entries.any(
    entry => entry.act is :updated(:escalated) and entry.holder == holder and entry.at >= start
  )
}

// Someone on call is troubled only once the keeper has escalated, and if the holder won't soon be
// back. Another node's page isn't in the record, so it doesn't count.
pub fn may_call_out(team: Team, record: Record, now: Minute) -> Bool {
  claim if result { is_stranded(team, record, now) }

  holder = team.person(record.holder())
  is_escalated_for(team, record, holder.latest_stint(now))
    and holder.latest_stint(now + team.policy.min_stay - 1).start <= now
}

// It's been escalated for the holder's latest stint, and no other starts within `min_stay`.
pub spec fn is_stranded(team: Team, record: Record, now: Minute) -> Bool {
  holder = team.person(record.holder())
  shows_escalation(team, record, holder.latest_stint(now))
    and every minute in now + 1..now + team.policy.min_stay {
      holder.presence_at(minute) is :off_shift
        or holder.presence_at(minute) == holder.presence_at(minute - 1)
    }
}

// The entry is the holder's escalation for this stint, or a later one.
spec fn escalates(team: Team, entry: Entry, holder: PersonId, stint: Stint) -> Bool {
  entry.act is :updated(:escalated)
    and entry.holder == holder
    and entry.at >= stint.start
    and (not stint.is_spell or entry.at + team.policy.escalation_lead >= stint.end)
}

spec fn shows_escalation(team: Team, record: Record, stint: Stint) -> Bool {
  any entry in record.entries { escalates(team, entry, record.holder(), stint) }
}

// The holder isn't about to go home, or gone, with an incident that wasn't escalated. Nor have they
// carried one from their shift straight into a spell.
pub spec fn is_covered(team: Team, record: Record, is_promised: Bool, now: Minute) -> Bool {
  holder = team.person(record.holder())
  stint = holder.latest_stint(now)
  has_time = stint.runs_into_shift
    or now + team.policy.escalation_lead < stint.end
    or (is_promised and now < stint.end)
  if not has_time { return shows_escalation(team, record, stint) }

  shift = holder.rota.latest_shift(now)
  is_carried = stint.is_spell and shift.end == stint.start and record.last_seen_to().at < shift.end
  not is_carried or shows_escalation(team, record, Stint { start: shift.start, end: shift.end })
}

// Writes an escalation in each record that this node keeps and that's due one, and returns their
// ids.
pub fn escalate_due(
  edit ledger: Ledger,
  team: Team,
  promised: [IncidentId],
  now: Minute,
) -> List<IncidentId> {
  claim every id, record in ledger.records {
    if ledger.may_write(id, now) { is_covered(team, record, promised.has(id), now) }
  }

  claim ledger.has_same_holders(old ledger) and ledger.has_only_written(old ledger)
  claim every id, record in old ledger.records {
    result.has(id)
      == ((old ledger).may_write(id, now) and not is_covered(team, record, promised.has(id), now))
  }

  var escalated = List<IncidentId>()
  kept = ledger.kept()
  for done, id in kept {
    invariant ledger.has_same_holders(old ledger) and ledger.has_only_written(old ledger)
    invariant every other, record in ledger.records {
      if ledger.may_write(other, now) {
        kept[done..].has(other) or is_covered(team, record, promised.has(other), now)
      }
    }

    invariant every other, record in old ledger.records {
      if escalated.has(other) {
        (old ledger).may_write(other, now)
          and not is_covered(team, record, promised.has(other), now)
      } else {
        ledger.records.get(other) == record
      }
    }

    if is_due(team, ledger.records[id], promised.has(id), now)
        and ledger.update(id, now, :escalated) {
      escalated.push(id)
    }
  }

  escalated
}

// A page, with the minute of the handover or the shift's end that it's about.
pub data Alarm { page: Page, about: Minute }

fn alarm_for(record: Record, cause: Cause, about: Minute) -> Alarm {
  Alarm { page: page_for(record, cause), about }
}

// The holder had the incident as this shift or spell ended, or in the break after it, and has
// escalated it for neither that one nor a later one.
spec fn was_left(team: Team, record: Record, stint: Stint) -> Bool {
  holder = team.person(record.holder())
  holder.has_stint(stint) and not stint.runs_into_shift and every entry in record.entries {
    match entry.act {
      :opened | :handed_over(_) => every minute in stint.end..=entry.at {
        holder.presence_at(minute) is :off_shift
      }
      else => not escalates(team, entry, record.holder(), stint)
    }
  }
}

// It was left at the end of this stint, and every node has had a turn since.
spec fn Watch.is_abandoned(self, team: Team, record: Record, stint: Stint, now: Minute) -> Bool {
  patience = team.policy.reply_timeout
  delay = if @deferred.has(alarm_for(record, :keeper_silent, stint.end)) { patience } else { 0 }
  was_left(team, record, stint)
    and now >= max(stint.end, record.incident.opened) + team.regions.size * patience + delay
}

spec fn covers(alarm: Alarm, record: Record, stint: Stint) -> Bool {
  alarm.page == page_for(record, :keeper_silent) and alarm.about >= stint.end
}

// A node that's down can't escalate, so the others watch over its incidents. The alarm is about the
// holder's latest break for which this node's turn has come, even if they're back by now.
fn Watch.silence_alarm(self, team: Team, watcher: RegionId, record: Record, now: Minute) -> Alarm? {
  claim every left: Stint {
    if @is_abandoned(team, record, left, now) {
      result is some(alarm) and covers(alarm, record, left)
    }
  }

  holder = team.person(record.holder())
  seen_to = record.last_seen_to()
  var stint = holder.latest_stint(now)
  proof no_stint_is_skipped(holder, stint, now)
  while stint.runs_into_shift or not @has_turn(team, watcher, record, stint.end, now) {
    invariant stint.start < stint.end and holder.presence_at(stint.start) is not :off_shift
    invariant every left: Stint {
      if @is_abandoned(team, record, left, now) { is_at_or_after(stint, left) }
    }

    if seen_to.at >= stint.start { return none }
    spec later = stint
    stint = try holder.stint_before(stint)
    proof no_stint_is_skipped(holder, stint, later.start - 1)
  }

  if seen_to.act is :updated(:escalated) and seen_to.at >= counts_from(team, stint) { return none }
  alarm_for(record, :keeper_silent, stint.end)
}

// The watchers take turns, in the order of the team's list, which gives each the time to hear that
// an earlier one has paged. The last turn is the keeper's own, for a break that it missed.
fn Watch.has_turn(
  self,
  team: Team,
  watcher: RegionId,
  record: Record,
  shift_end: Minute,
  now: Minute,
) -> Bool {
  patience = team.policy.reply_timeout
  earlier_watchers = (watcher - record.keeper() - 1).floor_mod(team.regions.size)
  turn = max(shift_end, record.incident.opened + patience) + earlier_watchers * patience
  now >= turn
    and (now >= turn + patience or not @deferred.has(alarm_for(record, :keeper_silent, shift_end)))
}

// A standing yes may be acted on in the very minute that the holder's shift ends, and no watcher
// can have heard of that yet. These are the alarms that have to wait.
pub fn alarms_to_defer(team: Team, standing: Offer, now: Minute) -> List<Alarm> {
  shift_end = now + team.minutes_left(standing.from, now)
  standing.records.map(record => alarm_for(record, :keeper_silent, shift_end))
}

fn handover_alarm(team: Team, ledger: Ledger, unconfirmed: Record, now: Minute) -> Alarm? {
  handed = unconfirmed.latest().at
  has_moved_on = ledger.records[unconfirmed.id()].supersedes(unconfirmed)
  if has_moved_on or now < handed + team.policy.reply_timeout { return none }
  alarm_for(unconfirmed, :unconfirmed, handed)
}

// The incidents may be the successor's already, and then no other node is going to escalate in
// time.
fn doubt_alarms(team: Team, awaited: Offer, now: Minute) -> List<Alarm> {
  if now < awaited.starts { return [] }
  stint =
    ending(team.person(awaited.to), awaited.starts, team.policy.escalation_lead, now) else return []
  awaited.records.map(record => Alarm {
    page: Page { incident: record.id(), holder: awaited.to, cause: :outcome_unknown },
    about: stint.end,
  })
}

// The pages that aren't written in the record, so that the watch has to remember them.
pub type Watch {
  // The alarms about keepers that are still silent, for the node to tell the other watchers.
  pub readonly ongoing: List<Alarm> = [],
  // The latest minute that this node or another has sent each page about. That does for earlier
  // ones.
  raised: Map<Page, Minute> = Map(),
  deferred: Set<Alarm> = Set(),  // This node has heard of a standing yes for these.
  // How many minutes it has waited for news. It's none if it has looked since its last outage.
  waited: Int? = none,
}

pub fn Watch.new() -> Watch { Watch {} }

// A wait that's under way isn't begun again, or a node that kept restarting would never page.
pub fn Watch.restart(edit self) { @waited = @waited else 0 }

pub fn Watch.hear_of(edit self, alarms: [Alarm]) { _ = @raise(alarms) }

pub fn Watch.defer(edit self, alarms: [Alarm]) { @deferred.extend(alarms) }

// It's abandoned, this node isn't just back from an outage, and no node is known to have paged.
pub spec fn Watch.must_page_for(
  self,
  team: Team,
  record: Record,
  stint: Stint,
  now: Minute,
) -> Bool {
  @is_abandoned(team, record, stint, now)
    and not (@waited is some(waited) and waited < team.policy.reply_timeout)
    and not @has_raised(alarm_for(record, :keeper_silent, stint.end))
}

// A node is proved to send the pages that these call for, so a mark can't stop or delay one.
pub proof fn pages_ignore_the_mark(
  team: Team,
  watch: Watch,
  record: Record,
  marked: Record,
  left: Stint,
  now: Minute,
) {
  require marked.incident == Incident { ..record.incident, can_wait: true }
  require marked.entries == record.entries

  claim every is_promised: Bool {
    is_covered(team, marked, is_promised, now) == is_covered(team, record, is_promised, now)
  }

  claim watch.must_page_for(team, marked, left, now) == watch.must_page_for(team, record, left, now)
}

// Call this once in each minute that the node is up. `unconfirmed` are the records that it handed
// to another, and has no receipt for. `promised` are those that it keeps with a standing yes.
pub fn Watch.pages_due(
  edit self,
  team: Team,
  ledger: Ledger,
  unconfirmed: [Record],
  now: Minute,
  promised: [IncidentId] = [],
) -> List<Page> {
  claim every id in ledger.open {
    every left: Stint {
      if (old self).must_page_for(team, ledger.records[id], left, now) and not promised.has(id) {
        result.has(page_for(ledger.records[id], :keeper_silent))
      }
    }
  }

  // After its own outage a node's copies are stale, so it first waits for news.
  if @waited is some(waited) and waited < team.policy.reply_timeout {
    @waited = waited + 1
    return []
  }

  @waited = none
  @ongoing =
    ledger.open.filter_map(id => @silence_alarm(team, ledger.region, ledger.records[id], now))
  @ongoing.retain(alarm => not promised.has(alarm.page.incident))

  // The proof is slow to find without this.
  prove every id in ledger.open {
    every left: Stint {
      if @is_abandoned(team, ledger.records[id], left, now) and not promised.has(id) {
        any alarm in @ongoing { covers(alarm, ledger.records[id], left) }
      }
    }
  }

  overdue = unconfirmed.filter_map(record => handover_alarm(team, ledger, record, now))
  @raise(overdue + @ongoing)
}

// `awaited` are the offers that this node's people have accepted, and whose outcome it hasn't
// heard.
pub fn Watch.pages_in_doubt(edit self, team: Team, awaited: [Offer], now: Minute) -> List<Page> {
  @raise(awaited.flat_map(offer => doubt_alarms(team, offer, now)))
}

fn Watch.has_raised(self, alarm: Alarm) -> Bool {
  @raised.get(alarm.page) is some(about) and about >= alarm.about
}

// Returns the pages of those that hadn't been raised before.
fn Watch.raise(edit self, alarms: [Alarm]) -> List<Page> {
  claim every alarm in alarms { (old self).has_raised(alarm) or result.has(alarm.page) }

  var pages = List<Page>()
  for alarm in alarms {
    invariant every page, about in @raised { (old @raised).get(page) == about or pages.has(page) }

    if @has_raised(alarm) { continue }
    @raised[alarm.page] = alarm.about
    pages.push(alarm.page)
  }

  pages
}
