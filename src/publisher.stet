// The records that a node has written, and that other nodes have yet to confirm.
//
// All that a peer is owed travels in one message, so it can't hear of half of a handover.
import ./record { IncidentId, Record }
import ./team { RegionId }

pub data Receipt { incident: IncidentId, revision: Int }

pub fn receipt_for(record: Record) -> Receipt {
  Receipt { incident: record.id(), revision: record.revision() }
}

// These are shared, because a long outage has the same records sent again and again.
pub type Batch = List<Frozen<Record>>

pub type Publisher { pub readonly owed: Map<RegionId, Map<IncidentId, Frozen<Record>>> }

pub fn Publisher.new(own: RegionId, regions: Int) -> Publisher {
  var owed = Map<RegionId, Map<IncidentId, Frozen<Record>>>()
  for peer in 0..regions {
    if peer != own { owed[peer] = Map() }
  }

  Publisher { owed }
}

pub fn Publisher.publish(edit self, record: Record) {
  written = Frozen.of(record)
  for _, edit records in @owed { records[record.id()] = written }
}

pub fn Publisher.owed_to(self, peer: RegionId) -> Batch {
  if @owed.get(peer) is some(records) { records.values() } else { [] }
}

// A receipt for an earlier revision leaves the later one owed.
pub fn Publisher.confirm(edit self, peer: RegionId, receipts: [Receipt]) {
  edit records = @owed[peer]
  for receipt in receipts {
    if records.get(receipt.incident) is some(record) and record.revision() <= receipt.revision {
      records.swap_remove(receipt.incident)
    }
  }
}

// Returns the records that this node handed to another, which may not know it yet.
pub fn Publisher.unconfirmed_handovers(self) -> List<Record> {
  var handed = List<Record>()
  for peer, records in @owed {
    for _, record in records {
      if record.keeper() == peer { handed.push(record.value) }
    }
  }

  handed
}
