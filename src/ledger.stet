// One node's copies of the records.
import ./inbox { Acceptance }
import ./minutes { Minute }
import ./offer { Offer, Workload }
import ./record { Entry, IncidentId, Record, Update }
import ./team { PersonId, RegionId }

pub type Ledger {
  pub readonly region: RegionId,
  pub readonly records: Map<IncidentId, Record> = Map(),
  // This spares each minute's work from visiting all that was ever resolved.
  pub readonly open: Set<IncidentId> = Set(),
}
  claim every id, record in @records { record.id() == id and @open.has(id) == record.is_open() }
  claim every id in @open { @records.has(id) }
  claim every method except [store, store_all] { @continues(old self) }
  claim every method except [store, store_all, learn] { @has_only_written(old self) }

// No record has been lost, or has had its clock or its past changed.
pub spec fn Ledger.continues(self, earlier: Ledger) -> Bool {
  @region == earlier.region and every _, record in earlier.records { @includes(record) }
}

pub spec fn Ledger.includes(self, record: Record) -> Bool {
  @records.get(record.id()) is some(own) and own.continues(record)
}

// Each new entry was added while this node was the record's keeper.
pub spec fn Ledger.has_only_written(self, earlier: Ledger) -> Bool {
  @continues(earlier) and every id, own in @records {
    earlier.records.get(id) is some(before) and every i in before.entries.size..own.entries.size {
      own.entries[i - 1].holder.region == @region
    }
  }
}

pub fn Ledger.new(region: RegionId) -> Ledger { Ledger { region } }

// No other node can have added to a record that this one keeps.
pub fn Ledger.is_news(self, record: Record) -> Bool {
  own = @records.get(record.id()) else return true
  record.supersedes(own) and own.keeper() != @region
}

// Takes in a new incident, or a copy from another node. Returns false, and changes nothing, if it's
// old news or contradicts this node's copy.
pub fn Ledger.learn(edit self, record: Record) -> ignorable Bool {
  claim result == (old self).is_news(record)
  claim every id: IncidentId {
    @records.get(id) == if result and id == record.id() { record } else { (old @records).get(id) }
  }

  if not @is_news(record) { return false }
  @store(record)
  true
}

// It has taken all the news in these copies, and nothing else. What it kept is untouched.
pub spec fn Ledger.has_learned(self, earlier: Ledger, copies: [Frozen<Record>]) -> Bool {
  (every sent in copies { not @is_news(sent.value) })
    and (every id, own in @records {
      earlier.records.get(id) == own or any sent in copies { sent.value == own }
    })
    and every id, own in earlier.records { own.keeper() != @region or @records.get(id) == own }
}

pub fn Ledger.may_write(self, id: IncidentId, now: Minute) -> Bool {
  @records.get(id) is some(record) and record.may_write(@region, now)
}

// Returns false, and changes nothing, unless this node keeps the incident and it's open.
pub fn Ledger.update(edit self, id: IncidentId, now: Minute, update: Update) -> Bool {
  claim result == (old self).may_write(id, now)
  claim if result {
    @records[id] == (old @records)[id].updated(@region, now, update)
  }

  claim every other: IncidentId {
    (result and other == id) or @records.get(other) == (old @records).get(other)
  }

  if not @may_write(id, now) { return false }
  @store(@records[id].updated(@region, now, update))
  true
}

fn Ledger.store(edit self, take record: Record) {
  id = record.id()
  if record.is_open() { @open.add(id) } else { @open.swap_remove(id) }
  @records[id] = record
}

// Returns the open incidents that this region's people hold.
pub fn Ledger.kept(self) -> List<IncidentId> {
  claim every id in result { @open.has(id) and @records[id].keeper() == @region }
  claim every id in @open { @records[id].keeper() != @region or result.has(id) }

  @open.keys().filter(id => @records[id].keeper() == @region)
}

// For another region's person, this is only as recent as this node's copies.
pub fn Ledger.workload(self, person: PersonId) -> Workload {
  claim every id: IncidentId {
    if @open.has(id) and @records[id].holder() == person {
      result.get(id) == @records[id].incident.effort
    } else {
      not result.has(id)
    }
  }

  var workload: Workload = Map()
  for id in @open {
    if @records[id].holder() == person { workload[id] = @records[id].incident.effort }
  }

  workload
}

// Why an offer no longer stands.
pub table Lapse     | reason: Str {
  expired           | "no answer came in time"
  incidents_changed | "the set of incidents changed"
  notes_changed     | "the notes changed"
}

pub fn Ledger.lapse(self, offer: Offer, now: Minute, is_standing: Bool = false) -> Lapse? {
  claim (result is none) == @still_stands(offer, now, is_standing)

  if offer.has_run_out(now, is_standing) { :expired } else { @change_since(offer, now) }
}

// Says how the incidents differ from what the offer showed, if they do.
pub fn Ledger.change_since(self, offer: Offer, now: Minute) -> Lapse? {
  if not offer.records.all(shown => @may_offer(shown.id(), offer.from, now)) {
    return :incidents_changed
  }

  if @open.any(id => leaves_behind(offer, @records[id])) { return :incidents_changed }
  if offer.records.any(shown => @records[shown.id()].notes() != shown.notes()) {
    return :notes_changed
  }

  none
}

fn Ledger.may_offer(self, id: IncidentId, from: PersonId, now: Minute) -> Bool {
  @may_write(id, now) and @records[id].holder() == from
}

fn leaves_behind(offer: Offer, record: Record) -> Bool {
  record.holder() == offer.from
    and offer.records.any(shown => shown.incident.is_related_to(record.incident))
    and not offer.has(record.id())
}

pub spec fn Ledger.still_stands(self, offer: Offer, now: Minute, is_standing: Bool) -> Bool {
  is_as_shown = every shown in offer.records {
    @records.get(shown.id()) is some(own)
      and own.may_write(@region, now)
      and own.holder() == offer.from
      and own.notes() == shown.notes()
  }

  is_whole = every id in @open {
    every shown in offer.records {
      if @records[id].holder() == offer.from
          and shown.incident.is_related_to(@records[id].incident) {
        offer.has(id)
      }
    }
  }

  is_in_time = if is_standing { now <= offer.starts } else { now < offer.expires }
  is_in_time and is_as_shown and is_whole
}

// Each of the offer's incidents has gone to the person who said yes, and no other has changed.
pub spec fn Ledger.has_handed_over(self, earlier: Ledger, yes: Acceptance, now: Minute) -> Bool {
  handover = Entry { at: now, holder: yes.offer.to, act: :handed_over(yes.at) }
  every id: IncidentId {
    if yes.offer.has(id) {
      earlier.records.get(id) is some(before)
        and @records.get(id) is some(after)
        and after.incident == before.incident
        and after.entries == before.entries + [handover]
    } else {
      @records.get(id) == earlier.records.get(id)
    }
  }
}

// The one place where responsibility moves. It moves all of the offer's incidents, or none.
pub fn Ledger.hand_over(
  edit self,
  yes: Acceptance,
  now: Minute,
  is_standing: Bool = false,
) -> Bool {
  claim result
    == (max(yes.at, yes.offer.starts) <= now
      and (old self).still_stands(yes.offer, now, is_standing))
  claim if result { @has_handed_over(old self, yes, now) } else { identical(self, old self) }

  offer = yes.offer
  if now < max(yes.at, offer.starts) or @lapse(offer, now, is_standing) is not none { return false }
  moved =
    offer.records.map(shown => @records[shown.id()].handed_over(@region, now, offer.to, yes.at))
  @store_all(moved)
  true
}

pub fn Ledger.took_effect(self, yes: Acceptance) -> Bool {
  record = @records.get(yes.offer.records[0].id()) else return false
  record.entries.any(entry => entry.holder == yes.offer.to and entry.act == :handed_over(yes.at))
}

// Says whether this node's copies leave it open that the acceptance has counted, or will.
pub fn Ledger.is_in_doubt(self, yes: Acceptance) -> Bool {
  not yes.offer.records.any(shown => {
    @records.get(shown.id()) is some(own)
      and own.revision() > shown.revision()
      and own.entries[shown.revision()..].any(entry => ends_offer(entry, yes.offer))
  })
}

fn ends_offer(later: Entry, offer: Offer) -> Bool {
  match later.act {
    :handed_over(_) | :updated(:noted(_) | :resolved) => true
    // This is all that the keeper writes while a yes stands.
    :updated(:responded) => later.at >= offer.expires and later.at > offer.starts
    else => later.at >= offer.expires
  }
}

// The next entry after this copy's is a handover.
pub spec fn Ledger.has_moved_on(self, earlier: Record) -> Bool {
  @records.get(earlier.id()) is some(own)
    and own.entries.get(earlier.entries.size) is some(next)
    and next.act is :handed_over(_)
}

pub spec fn Ledger.has_same_holders(self, earlier: Ledger) -> Bool {
  every id, record in earlier.records {
    @records.get(id) is some(own) and own.holder() == record.holder()
  }
}

fn Ledger.store_all(edit self, records: [Record]) {
  claim every id: IncidentId {
    if records.any(record => record.id() == id) {
      any record in records { record.id() == id and @records.get(id) == record }
    } else {
      @records.get(id) == (old @records).get(id)
    }
  }

  for next in records { @store(next) }
}
