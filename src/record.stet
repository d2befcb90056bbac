// An incident's handover record: a list of entries that only grows.
//
// Every node has a copy. The node of the person whom the last entry names is the record's keeper,
// and only it may add an entry. So the entry that hands the incident over also gives away the right
// to write the next one.
import ./minutes { Minute }
import ./team { PersonId, RegionId }

// An incident's position in the scenario's list.
pub type IncidentId = Int

// What's settled when an incident opens. Its response clock runs from `opened` to `due`.
pub data Incident {
  id: IncidentId,
  name: Text,
  skills: List<Text> = [],
  effort: u32 = 1,
  group: Text? = none,     // Incidents with the same group are related.
  can_wait: Bool = false,  // Nobody is called out for its sake.
  first_holder: PersonId,
  opened: Minute,
  due: Minute,
}

pub fn Incident.is_related_to(self, other: Incident) -> Bool {
  @group is not none and @group == other.group
}

// Something that happens to an incident while it stays with one person.
pub type Update = noted(Text) | responded | escalated | resolved

pub type Act = opened | updated(Update) | handed_over(accepted: Minute)

// `holder` is the one person who's responsible from this entry until the next.
pub data Entry { at: Minute, holder: PersonId, act: Act }

pub type Record { pub readonly incident: Incident, pub readonly entries: List<Entry> }
  where entries.size > 0
  claim @entries[0] == Entry { at: @incident.opened, holder: @incident.first_holder, act: :opened }
  claim every i in 1..@entries.size { may_follow(@entries[i - 1], @entries[i]) }

// Time never runs backward, nothing follows a resolution, and the holder changes only by a handover
// that had been accepted by then.
spec fn may_follow(before: Entry, entry: Entry) -> Bool {
  before.at <= entry.at
    and before.act is not :updated(:resolved)
    and (entry.holder == before.holder or (entry.act is :handed_over(yes) and yes <= entry.at))
}

pub fn Record.new(take incident: Incident) -> Record {
  first = Entry { at: incident.opened, holder: incident.first_holder, act: :opened }
  Record { incident, entries: [first] }
}

pub fn Record.id(self) -> IncidentId { @incident.id }
pub fn Record.revision(self) -> Int { @entries.size }
pub fn Record.latest(self) -> read Entry { @entries[@entries.size - 1] }
pub fn Record.holder(self) -> PersonId { @latest().holder }
pub fn Record.keeper(self) -> RegionId { @holder().region }
pub fn Record.is_open(self) -> Bool { @latest().act is not :updated(:resolved) }

pub fn Record.notes(self) -> List<Text> {
  @entries.filter_map(entry => if entry.act is :updated(:noted(note)) { note } else { none })
}

// Returns when a response was recorded. Resolving an incident counts as responding to it.
pub fn Record.responded(self) -> Minute? {
  @entries.first_where(entry => entry.act is :updated(:responded | :resolved))?.at
}

// Returns the holder's latest escalation, or else the entry that gave them the incident.
pub fn Record.last_seen_to(self) -> read Entry {
  claim @entries.has(result) and result.holder == @holder()
  claim result.act is :opened | :handed_over(_) | :updated(:escalated)

  @entries.last_where(entry => entry.act is :opened | :handed_over(_) | :updated(:escalated))
    else panic("a record begins with its opening")
}

// Returns none if the incident wasn't open in that minute.
pub fn Record.holder_at(self, minute: Minute) -> PersonId? {
  claim (result is not none)
    == (@incident.opened <= minute and (@is_open() or minute < @latest().at))

  // It's the person whom the last entry up to that minute names.
  claim every i, entry in @entries {
    if entry.at <= minute and (i + 1 == @entries.size or minute < @entries[i + 1].at) {
      result is none or result == entry.holder
    }
  }

  entry = try @entries.last_where(each => each.at <= minute)
  if entry.act is :updated(:resolved) { none } else { entry.holder }
}

pub fn Record.may_write(self, writer: RegionId, now: Minute) -> Bool {
  @keeper() == writer and @is_open() and @latest().at <= now
}

// This is the same incident, with the same clock, and with all of the earlier copy's entries.
pub spec fn Record.continues(self, earlier: Record) -> Bool {
  @incident == earlier.incident
    and earlier.entries.size <= @entries.size
    and every i, entry in earlier.entries { @entries[i] == entry }
}

pub fn Record.updated(self, writer: RegionId, now: Minute, take update: Update) -> Record {
  proved require @may_write(writer, now)

  claim result.incident == @incident
  claim result.entries == @entries + [Entry { at: now, holder: @holder(), act: :updated(update) }]

  entry = Entry { at: now, holder: @holder(), act: :updated(update) }
  Record { ..self, entries: @entries + [entry] }
}

pub fn Record.handed_over(
  self,
  writer: RegionId,
  now: Minute,
  to: PersonId,
  accepted: Minute,
) -> Record {
  proved require @may_write(writer, now) and accepted <= now

  claim result.incident == @incident
  claim result.entries == @entries + [Entry { at: now, holder: to, act: :handed_over(accepted) }]

  entry = Entry { at: now, holder: to, act: :handed_over(accepted) }
  Record { ..self, entries: @entries + [entry] }
}

// Says whether this copy is the other one, with more entries after it.
pub fn Record.supersedes(self, own: Record) -> Bool {
  claim result == (@continues(own) and @revision() > own.revision())

  @revision() > own.revision()
    and @incident == own.incident
    and @entries[..own.revision()] == own.entries
}

pub proof fn entries_are_in_order(record: Record, earlier: Int, later: Int) {
  require 0 <= earlier <= later < record.entries.size

  claim record.entries[earlier].at <= record.entries[later].at
}

// Comparing `notes` can't miss a new one, even if it repeats the last word for word.
pub proof fn a_note_always_shows(record: Record, now: Minute, note: Text) {
  require record.may_write(record.keeper(), now)

  claim record.updated(record.keeper(), now, :noted(note)).notes() == record.notes() + [note]
}

// Handing an incident over doesn't change who was responsible before.
pub proof fn the_past_stays(
  record: Record,
  now: Minute,
  to: PersonId,
  accepted: Minute,
  earlier: Minute,
) {
  require record.may_write(record.keeper(), now) and accepted <= now and earlier < now

  claim record.handed_over(record.keeper(), now, to, accepted).holder_at(earlier)
    == record.holder_at(earlier)
}
