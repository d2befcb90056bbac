// Audits whole runs against the rules in NOTES.md. It looks at what happened, and uses none of the
// nodes' own checks, nor their rotas. Each check says which rule it guards: by its number, or else
// by its heading in NOTES.md.
import ./calendar { Calendar }
import ./minutes { Minute }
import ./offer { Offer, OfferId, Summary }
import ./page { Page }
import ./record { Entry, IncidentId, Record }
import ./simulation { Simulation }
import ./storms { Calendars, Storm }
import ./team { PersonId, Policy, Presence, RegionId, Stint, Team }

pub fn audit(drawn: Storm) -> Simulation {
  Storm { seed, scenario, calendars, .. } = drawn
  var run = Simulation(scenario, seed), seen = List<List<PersonId?>>()
  var yeses = Map<PersonId, LastYes>(), asked = Map<OfferId, Offer>()
  while not run.is_over() {
    now = run.now
    logged_before = run.log.size
    run.step()
    for logged in run.log[logged_before..] {
      match logged.event {
        :offered(offer) => check_offer(run, calendars, offer, now)
        :asked(offer) => asked[offer.id] = as_shown(run, offer)
        :accepted(offer) => note_yes(edit yeses, offer, now)
        :paged(page) => check_page(run, calendars, logged.region, page, now)
        else => {}
      }
    }

    records = run.all_records()
    check_room(run, records, yeses, now)
    for record in records {
      check_copies(run, record)
      check_promptness(run, record, now)
      check_escalation(run, calendars, record, now)
      check_breaks(run, calendars, record, now)
    }

    seen.push(records.map(record => {
      if record.is_open() and record.incident.opened <= now { record.holder() } else { none }
    }))
  }

  for record in run.all_records() {
    check_steps(run, record)
    check_hindsight(run, record, seen)
    check_caught_up(run, record)
    for index in 1..record.entries.size {
      if record.entries[index].holder != record.entries[index - 1].holder {
        check_handover(run, calendars, asked, record, index)
      }
    }
  }

  run
}

// ---- Records ----

// Rules 1 and 4: every copy tells the same story with the same clock, and has one keeper at most.
fn check_copies(run: Simulation, record: Record) {
  var keepers = 0
  for region in 0..run.scenario.team.regions.size {
    own = run.node(region).ledger.records.get(record.id()) else continue
    expect own.entries == record.entries[..own.entries.size]
    expect own.incident == run.scenario.stories[record.id()].incident
    if own.holder().region == region { keepers += 1 }
  }

  expect keepers <= 1
}

// Rule 1: looking back gives the same holder as asking at the time did. `seen` has each minute's
// holders.
fn check_hindsight(run: Simulation, record: Record, seen: [List<PersonId?>]) {
  for elapsed, holders in seen {
    expect record.holder_at(run.scenario.span.start + elapsed) == holders[record.id()]
  }
}

// Rule 1: every node has caught up on all but the last two hours.
fn check_caught_up(run: Simulation, record: Record) {
  settled = record.entries.count(entry => entry.at < run.now - 120)
  for region in 0..run.scenario.team.regions.size {
    expect run.node(region).ledger.records[record.id()].revision() >= settled
  }
}

// "Outages": each note, response and resolution is recorded once, in order, and not before it
// happened.
fn check_steps(run: Simulation, record: Record) {
  // A storm may draw steps after the resolution, and those must not be recorded.
  drawn = run.scenario.stories[record.id()].steps
  steps =
    drawn.first_items((drawn.find_where(step => step.update is :resolved) else drawn.size) + 1)
  entered = record.entries.filter(is_step)
  expect steps.count(step => step.at < run.now - 120) <= entered.size <= steps.size
  for index, entry in entered {
    expect entry.act == :updated(steps[index].update) and entry.at >= steps[index].at
  }

  stop = steps[..entered.size].find_where(step => step.update is not :noted(_))
  expect record.responded() == stop.map(index => entered[index].at)
}

// "Outages": an update waits only while the keeper is down, or hasn't been told.
fn check_promptness(run: Simulation, record: Record, now: Minute) {
  keeper = record.keeper()
  if not record.is_open() or run.scenario.is_down(keeper, now) { return }
  if run.node(keeper).ledger.records.get(record.id())?.revision() != record.revision() { return }
  expect record.entries.count(is_step)
    == run.scenario.stories[record.id()].steps.count(step => step.at <= now)
}

fn is_step(entry: Entry) -> Bool { entry.act is :updated(update) and update != :escalated }

// ---- Offers ----

fn check_offer(run: Simulation, calendars: Calendars, offer: Summary, now: Minute) {
  policy = run.scenario.team.policy
  own = calendars[offer.from].stint_at(now) else panic("they never sign off")
  check_timing(run, offer, own, now)
  check_approach(policy, calendars[offer.to], offer, own.end, now)
  if offer.starts != now {
    check_asked_ahead(policy, calendars[offer.to], offer, own.end, now)
  }

  if offer.is_call_out {
    check_stranded(run, calendars[offer.from], offer, own, now)
    check_cannot_wait(run, offer, now)
    check_pause(run, calendars, offer, now)
  }
}

// "Who may be asked": an offer is made only while the search is on, and lasts for `reply_timeout`.
// `own` is the holder's latest shift or spell.
fn check_timing(run: Simulation, offer: Summary, own: Stint, now: Minute) {
  policy = run.scenario.team.policy
  expect own.is_spell or own.end - now <= policy.handover_lead or is_made_again(run, offer, now)
  expect offer.expires == now + policy.reply_timeout
}

// The exception in "Groups and rings". The like of this offer has just been withdrawn in spite of a
// yes, and its holder, who's listed before their successor, has said yes to another.
fn is_made_again(run: Simulation, offer: Summary, now: Minute) -> Bool {
  recent = run.log.filter(logged => logged.at > now - run.scenario.team.policy.reply_timeout)
  (offer.from.region, offer.from.seat) < (offer.to.region, offer.to.seat)
    and recent.any(logged => logged.event is :accepted(other) and other.to == offer.from)
    and recent.any(logged => {
      :withdrawn(undone, :incidents_changed) = logged.event else return false
      (undone.from, undone.to) == (offer.from, offer.to)
        and undone.incidents == offer.incidents
        and run.log.any(other => other.event == :accepted(undone))
    })
}

// Rules 2 and 6: a colleague is asked for their first chance on shift, and is called out only if
// they have none.
fn check_approach(
  policy: Policy,
  successor: Calendar,
  offer: Summary,
  holder_leaves: Minute,
  now: Minute,
) {
  expect offer.to != offer.from
  expect successor.presence(offer.starts)
    == if offer.is_call_out { Presence.on_call } else { Presence.on_shift }
  expect first_chance(policy, successor, now, holder_leaves)
    == if offer.is_call_out { none } else { offer.starts }
}

// "Who may be asked": their shift starts within `ask_ahead`, and by the time that the holder
// leaves.
fn check_asked_ahead(
  policy: Policy,
  successor: Calendar,
  offer: Summary,
  holder_leaves: Minute,
  now: Minute,
) {
  expect successor.shift_at(offer.starts)?.start == offer.starts
  expect now < offer.starts <= min(now + policy.ask_ahead, holder_leaves)
}

// Rule 2: a call-out is for now, the keeper has escalated all of it, and the holder won't soon be
// back.
fn check_stranded(run: Simulation, holder: Calendar, offer: Summary, own: Stint, now: Minute) {
  policy = run.scenario.team.policy
  expect offer.starts == now and not is_back_within(holder, now, policy.min_stay)
  for incident in offer.incidents {
    page = Page { incident, holder: offer.from, cause: :no_successor }
    expect run.log.any(
      logged => logged.at >= first_page_for(policy, own) and logged.event == :paged(page)
    )
  }
}

// Rule 10: a call-out has an incident that's open in that minute, and that the scenario doesn't
// mark.
fn check_cannot_wait(run: Simulation, offer: Summary, now: Minute) {
  expect offer.incidents.any(id => {
    not run.scenario.stories[id].incident.can_wait and run.record(id).holder_at(now) is not none
  })
}

// "Offers and answers": the pause before a call-out doubles with each no.
fn check_pause(run: Simulation, calendars: Calendars, offer: Summary, now: Minute) {
  noes = noes_before(run, calendars, offer, now)
  if noes.last() is some(at) {
    expect now > at + run.scenario.team.policy.reply_timeout * 2.pow(noes.size - 1)
  }
}

// Returns when the person said no to the like of this call-out, each time that the keeper heard it.
fn noes_before(run: Simulation, calendars: Calendars, offer: Summary, now: Minute) -> List<Minute> {
  since = fresh_start(run, calendars, offer, now)
  run.log.filter_map(logged => {
    :refused(earlier, :said_no) = logged.event else return none
    is_alike = earlier.is_call_out
      and (earlier.from, earlier.to) == (offer.from, offer.to)
      and earlier.starts >= since
      and earlier.incidents.any(id => offer.incidents.has(id))
    if not is_alike or was_withdrawn(run, earlier) { none } else { logged.at }
  })
}

// Returns the last minute in which the count of noes to this call-out may have begun again.
fn fresh_start(run: Simulation, calendars: Calendars, offer: Summary, now: Minute) -> Minute {
  spell = calendars[offer.to].stint_at(now) else panic("they're in a spell")
  outages = run.scenario.outages
    .filter(outage => outage.region == offer.id.region and outage.during.start <= now)
    .map(outage => outage.during.end)

  offered = run.scenario.stories[offer.incidents[0]].incident
  unmarked = run.scenario.stories
    .map(story => story.incident)
    .filter(other => not other.can_wait and (other == offered or other.is_related_to(offered)))
  openings = unmarked
    .filter(other => other.first_holder == offer.from and other.opened <= now)
    .map(other => other.opened)
  arrivals = run.log
    .filter(logged => unmarked.any(other => match logged.event {
      :handed_over(taken) => taken.to == offer.from and taken.incidents.has(other.id)
      else => logged.event == :informed(other.id, offer.from)
    }))
    .map(logged => logged.at)
  max(spell.start, (outages + openings + arrivals).max() else panic("they came by it somehow"))
}

// ---- Handovers ----

// `asked` has each offer as its successor was shown it, and `index` is the handover's entry.
fn check_handover(
  run: Simulation,
  calendars: Calendars,
  asked: Map<OfferId, Offer>,
  record: Record,
  index: Int,
) {
  entry = record.entries[index]
  calendar = calendars[entry.holder]
  check_yes(run, record, entry)
  check_notes(run, asked, record, index)
  check_group(run, record, index)
  check_fitness(run, calendar, record, entry)
  if calendar.presence(entry.at) is :on_call {
    check_escalated_first(record, index)
    check_unmarked_came_too(run, record, entry)
  }
}

// Rule 2: they weren't silent or declining, and they said yes in time.
fn check_yes(run: Simulation, record: Record, entry: Entry) {
  habits = run.scenario.habits[entry.holder]
  expect not (habits.silent + habits.declines).any(span => span.has(accepted_at(entry)))
  expect not yeses_behind(run, record, entry).is_empty()
}

// Rule 3: that yes was to these very notes.
fn check_notes(run: Simulation, asked: Map<OfferId, Offer>, record: Record, index: Int) {
  expect yeses_behind(run, record, record.entries[index]).any(offer => {
    shown = asked[offer.id].records.first_where(each => each.id() == record.id()) else return false
    notes_in(shown.entries) == notes_in(record.entries[..index])
  })
}

// Returns the offers of this incident that the successor accepted when the handover says they did,
// in time for it, and without ever being told that it didn't count.
fn yeses_behind(run: Simulation, record: Record, handover: Entry) -> List<Summary> {
  run.log.filter_map(logged => {
    :accepted(offer) = logged.event else return none
    is_behind = logged.at == accepted_at(handover)
      and offer.to == handover.holder
      and offer.incidents.has(record.id())
      and (handover.at < offer.expires or handover.at == offer.starts)
      and not run.log.any(other => other.event == :released(offer))
    if is_behind { offer } else { none }
  })
}

fn accepted_at(entry: Entry) -> Minute {
  :handed_over(accepted) = entry.act else panic("the holder changed without a handover")
  accepted
}

// Returns the one offer that the person was shown.
fn as_shown(run: Simulation, offer: Summary) -> Offer {
  shown = run.being_read().filter(each => each.summary() == offer)
  expect shown.size == 1
  shown[0]
}

fn notes_in(entries: [Entry]) -> List<Entry> {
  entries.filter(entry => entry.act is :updated(:noted(_)))
}

// Rule 5: the giver is left with nothing of the group, and all of it went to one person.
fn check_group(run: Simulation, record: Record, index: Int) {
  entry = record.entries[index]
  giver = record.entries[index - 1].holder
  for other in run.all_records() {
    if record.incident.group is some(group) and other.incident.group == group {
      expect other.holder_at(entry.at) != giver
      if other.holder_at(entry.at - 1) == giver and other.holder_at(entry.at) is some(next) {
        expect next == entry.holder
      }
    }
  }
}

// Rule 6: the successor has the skills and the time. A spell counts with a shift that follows at
// once.
fn check_fitness(run: Simulation, calendar: Calendar, record: Record, entry: Entry) {
  successor = run.scenario.team.person(entry.holder)
  expect record.incident.skills.all(skill => successor.skills.has(skill))

  first = calendar.stint_at(entry.at) else return
  is_in_spell = calendar.presence(entry.at) is :on_call
  last = if is_in_spell and first.runs_into_shift { calendar.stint_at(first.end) } else { first }
  expect last is some(stint) and stint.end - entry.at >= run.scenario.team.policy.min_stay
}

// Rule 6: only an incident that opened with someone after their latest yes may take them over their
// limit.
fn check_room(run: Simulation, records: [Record], yeses: Map<PersonId, LastYes>, now: Minute) {
  for person, yes in yeses {
    effort = records.sum(record => {
      is_new = record.incident.opened > yes.at
        and not record.entries.any(entry => entry.act is :handed_over(_))
      is_held = record.is_open() and record.holder() == person and not is_new
      is_accepted = yes.at == now and yes.incidents.has(record.id())
      if is_held or is_accepted { Int(record.incident.effort) } else { 0 }
    })

    expect effort <= run.scenario.team.person(person).limit
  }
}

// The minute of someone's latest yes, and all that they accepted in it.
data LastYes { at: Minute, incidents: List<IncidentId> = [] }

fn note_yes(edit yeses: Map<PersonId, LastYes>, offer: Summary, now: Minute) {
  if yeses.get(offer.to)?.at != now { yeses[offer.to] = LastYes { at: now } }
  yeses[offer.to].incidents += offer.incidents
}

// Rule 2: what's handed to someone on call was escalated while the giver held it.
fn check_escalated_first(record: Record, index: Int) {
  tenure = record.entries[..index].split_where(each => each.act is :handed_over(_)).last()
  expect tenure is some(entries) and entries.any(each => each.act is :updated(:escalated))
}

// Rule 10: a handover to someone on call moves an incident that isn't marked.
fn check_unmarked_came_too(run: Simulation, record: Record, entry: Entry) {
  expect run.all_records().any(other => {
    (other.id() == record.id() or other.incident.is_related_to(record.incident))
      and other.entries.has(entry)
      and not other.incident.can_wait
  })
}

// ---- Pages ----

// Rules 7 and 11: while the keeper is up, a page goes out before the holder leaves, mark or no
// mark.
fn check_escalation(run: Simulation, calendars: Calendars, record: Record, now: Minute) {
  holder = record.holder_at(now) else return
  policy = run.scenario.team.policy
  stint = near_its_end(policy, calendars[holder], now) else return
  if calendars[holder].stint_at(taken_at(record)) is some(first) and first.start > stint.start {
    return
  }

  if run.scenario.is_down(holder.region, now) { return }
  if now < stint.end and early_yes(run, record.id(), now) is not none { return }

  expect run.log.any(logged => {
    logged.at >= first_page_for(policy, stint)
      and logged.event is :paged(page)
      and page.incident == record.id()
      and page.holder == holder
  })
}

// Rules 7 and 11: a break is paged once every node has had its turn, and one that has the whole
// record has been up for a while. It makes no difference whether the holder is back.
fn check_breaks(run: Simulation, calendars: Calendars, record: Record, now: Minute) {
  patience = run.scenario.team.policy.reply_timeout
  regions = List.filled_by(run.scenario.team.regions.size, region => region)
  cutoff = now - regions.size * patience
  if not record.is_open() or cutoff < record.incident.opened { return }
  stint = last_left(calendars, record, cutoff) else return
  from = first_page_for(run.scenario.team.policy, stint)
  is_paged = run.log.any(logged => {
    logged.event is :paged(page)
      and page.incident == record.id()
      and page.holder == record.holder()
      and logged.at >= if page.cause is :no_successor { from } else { stint.end }
  })

  expect is_paged or not regions.any(region => {
    was_down = List.filled_by(patience + 1, ago => run.scenario.is_down(region, now - ago))
    has_standing_yes = region == record.keeper() and early_yes(run, record.id(), now) is not none
    not was_down.has(true)
      and not has_standing_yes
      and run.node(region).ledger.records.get(record.id()) == record
  })
}

// "Pages": each has its cause, and is sent once. Paging about everything would meet rule 7.
fn check_page(run: Simulation, calendars: Calendars, sender: RegionId, page: Page, now: Minute) {
  if early_yes(run, page.incident, now) is some(offer) and now >= offer.expires {
    expect sender != offer.id.region
  }

  if page.cause is :keeper_silent | :keeper_late {
    return check_turn(run, calendars, sender, page, now)
  }

  record = run.record(page.incident)
  patience = run.scenario.team.policy.reply_timeout
  if page.cause is :unconfirmed {
    expect record.entries.any(entry => entry.holder == page.holder and entry.at + patience <= now)
    return
  }

  policy = run.scenario.team.policy
  stint =
    near_its_end(policy, calendars[page.holder], now) else panic("nothing of theirs is ending")
  if page.cause is :no_successor and calendars[page.holder].stint_at(now) != stint {
    expect taken_at(run.node(sender).ledger.records[page.incident]) < stint.end
  }

  senders = run.log
    .filter(logged => logged.at >= first_page_for(policy, stint) and logged.event == :paged(page))
    .map(logged => logged.region)
  expect Set.of(senders).size == senders.size
}

// "Pages": a watcher pages once its turn has come for a break that its copy shows no escalation
// for, and only once for that break.
fn check_turn(run: Simulation, calendars: Calendars, sender: RegionId, page: Page, now: Minute) {
  own = run.node(sender).ledger.records[page.incident]
  patience = run.scenario.team.policy.reply_timeout
  wait = (sender - own.keeper() - 1).floor_mod(run.scenario.team.regions.size) * patience
  expect own.is_open() and own.holder() == page.holder
  expect (page.cause is :keeper_late) == (sender == page.holder.region)
  expect now >= own.incident.opened + patience + wait

  stint = last_left(calendars, own, now - wait) else panic("it sat through no break")
  from = first_page_for(run.scenario.team.policy, stint)
  expect not own.entries.any(entry => {
    entry.act is :updated(:escalated) and entry.holder == page.holder and entry.at >= from
  })

  sent = run.log.filter(logged => logged.region == sender and logged.event == :paged(page))
  expect sent.count(logged => logged.at >= stint.end + wait) == 1
}

// The first minute in which a page can be about this stint's end.
fn first_page_for(policy: Policy, stint: Stint) -> Minute {
  if stint.is_spell and stint.end - stint.start > policy.escalation_lead {
    stint.end - policy.escalation_lead
  } else {
    stint.start
  }
}

// Returns the stint whose end calls for a page by now. Until a spell's own does, that's the shift
// that it followed at once.
fn near_its_end(policy: Policy, calendar: Calendar, now: Minute) -> Stint? {
  stint = try calendar.stint_at(now)
  if now >= stint.end - policy.escalation_lead and not stint.runs_into_shift { return stint }
  if calendar.presence(stint.start - 1) is :on_shift {
    calendar.stint_at(stint.start - 1)
  } else {
    none
  }
}

// Returns the last shift, or spell with no shift to follow, that was over by `cutoff`, if its
// holder had the incident before their next.
fn last_left(calendars: Calendars, record: Record, cutoff: Minute) -> Stint? {
  calendar = calendars[record.holder()]
  var stint = try calendar.stint_at(cutoff)
  while stint.end > cutoff or stint.runs_into_shift {
    stint = try calendar.stint_at(stint.start - 1)
  }

  if (try calendar.stint_at(taken_at(record))).start <= stint.start { stint } else { none }
}

fn taken_at(record: Record) -> Minute {
  record.entries.last_where(entry => entry.act is :opened | :handed_over(_))?.at
    else panic("a record begins with its opening")
}

// ---- Waiting ----

// "Who may be asked": in fair weather, nothing waits for more than 10 minutes while a colleague
// could take it.
pub fn audit_waits(drawn: Storm) -> Simulation {
  Storm { seed, scenario, calendars, .. } = drawn
  var run = Simulation(scenario, seed), waited = List.filled(scenario.stories.size, 0)
  while not run.is_over() {
    now = run.now
    run.step()
    open = run.all_records().filter(record => record.holder_at(now) is not none)
    for record in open {
      edit wait = waited[record.id()]
      is_waiting = could_move(scenario.team, calendars, open, record, now)
        and early_yes(run, record.id(), now) is none
        and not (drawn.mix.has_on_call and awaits_related(run, open, record, now))
      wait = if is_waiting { wait + 1 } else { 0 }
      expect wait <= 10
    }
  }

  run
}

fn could_move(
  team: Team,
  calendars: Calendars,
  open: [Record],
  record: Record,
  now: Minute,
) -> Bool {
  policy = team.policy
  own = calendars[record.holder()].stint_at(now) else return false
  if own.end - now > policy.handover_lead and not own.is_spell { return false }
  group = record.incident.group
  related = open
    .filter(other => other.holder() == record.holder())
    .filter(other => group is not none and other.incident.group == group)
  can_wait = record.incident.can_wait and related.all(other => other.incident.can_wait)
  may_call = not can_wait
    and own.end - now <= policy.escalation_lead
    and not is_back_within(calendars[record.holder()], now, policy.min_stay)

  needed = record.incident.skills + related.flat_map(other => other.incident.skills)
  calendars.any((id, calendar) => {
    is_around = first_chance(policy, calendar, now, own.end) is not none
    is_on_call = may_call
      and calendar.presence(now) is :on_call
      and calendar.stint_at(now) is some(spell)
      and calendar.stint_at(if spell.runs_into_shift { spell.end } else { now }) is some(last)
      and last.end >= now + policy.reply_timeout + policy.min_stay
    id != record.holder()
      and (is_around or is_on_call)
      and needed.all(skill => team.person(id).skills.has(skill))
  })
}

// Its holder has a standing yes to a related incident, and their group waits for that.
fn awaits_related(run: Simulation, open: [Record], record: Record, now: Minute) -> Bool {
  open.any(other => {
    other.incident.is_related_to(record.incident)
      and early_yes(run, other.id(), now)?.to == record.holder()
  })
}

// ---- What several checks ask ----

fn Simulation.all_records(self) -> List<Record> {
  @scenario.stories.map(story => @record(story.incident.id))
}

// Returns the offer of this incident that has a yes for a shift that has yet to start, unless it
// was withdrawn or lost in an outage. The yes may be on its way, but not once the offer has
// expired.
fn early_yes(run: Simulation, id: IncidentId, now: Minute) -> Summary? {
  yes = try run.log.last_where(
    logged => logged.event is :accepted(offer) and offer.incidents.has(id)
  )
  :accepted(offer) = yes.event else return none
  if now >= offer.starts { return none }
  made = offer.expires - run.scenario.team.policy.reply_timeout
  is_lost =
    List.filled_by(now - made, ago => run.scenario.is_down(offer.id.region, now - ago)).has(true)
  if is_lost or was_withdrawn(run, offer) { none } else { offer }
}

fn was_withdrawn(run: Simulation, offer: Summary) -> Bool {
  run.log.any(
    logged => logged.event is :withdrawn(other, _) | :gave_way(other) and other.id == offer.id
  )
}

// Returns the first minute from which someone could take over on shift, if they may be asked now.
fn first_chance(policy: Policy, calendar: Calendar, now: Minute, holder_leaves: Minute) -> Minute? {
  var shift =
    calendar.shift_at(max(now, min(now + policy.ask_ahead, holder_leaves))) else return now
  var first: Minute? = none
  while shift.end > now {
    if shift.end >= max(now + policy.reply_timeout, shift.start) + policy.min_stay {
      first = max(now, shift.start)
    }

    shift = calendar.shift_at(shift.start - 1) else panic("they sign off")
  }

  first
}

fn is_back_within(calendar: Calendar, now: Minute, length: Int) -> Bool {
  List.filled_by(length - 1, later => now + 1 + later).any(at => calendar.stint_at(at)?.start == at)
}
