// One node's copies of the records. They change only in the ways that agreement.stet allows for.
import ./minutes { Minute }
import ./record { IncidentId, Record, Update }
import ./team { RegionId }

pub type Ledger {
  pub readonly region: RegionId,
  pub readonly records: Map<IncidentId, Record> = Map(),
  // This spares each minute's work from visiting all that was ever resolved.
  pub readonly open: Set<IncidentId> = Set(),
}
  claim every id, record in @records { record.id() == id and @open.has(id) == record.is_open() }
  claim every id in @open { @records.has(id) }

pub fn Ledger.new(region: RegionId) -> Ledger { Ledger { region } }

// Takes in a new incident, or a copy from another node.
pub fn Ledger.learn(edit self, record: Record) {
  claim @records[record.id()] == match (old @records).get(record.id()) {
    some(own) if not record.supersedes(own) => own
    else => record
  }

  claim every id: IncidentId {
    id == record.id() or @records.get(id) == (old @records).get(id)
  }

  id = record.id()
  if @records.get(id) is some(own) and not record.supersedes(own) { return }
  @store(record)
}

pub fn Ledger.may_write(self, id: IncidentId, now: Minute) -> Bool {
  @records.get(id) is some(record) and record.may_write(@region, now)
}

// Returns false, and changes nothing, unless this node keeps the incident and it's open.
pub fn Ledger.update(edit self, id: IncidentId, now: Minute, update: Update) -> Bool {
  claim result == (old self).may_write(id, now)
  claim if result {
    @records[id] == (old @records)[id].updated(@region, now, update)
  }

  claim every other: IncidentId {
    (result and other == id) or @records.get(other) == (old @records).get(other)
  }

  if not @may_write(id, now) { return false }
  @store(@records[id].updated(@region, now, update))
  true
}

fn Ledger.store(edit self, take record: Record) {
  id = record.id()
  if record.is_open() { @open.add(id) } else { @open.swap_remove(id) }
  @records[id] = record
}

// Returns the open incidents that this region's people hold.
pub fn Ledger.kept(self) -> List<IncidentId> {
  claim every id in result { @open.has(id) and @records[id].keeper() == @region }
  claim every id in @open { @records[id].keeper() != @region or result.has(id) }

  @open.keys().filter(id => @records[id].keeper() == @region)
}
