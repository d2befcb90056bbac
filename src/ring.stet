// Breaks a ring of holders who say yes to each other's related incidents.
//
// A holder's yes to a related incident undoes their own offer, so in a ring every yes is thrown
// away. No node sees the whole ring, and part of a long chain looks just like one. So each offer
// names the holders who undid the last, and those who had undone theirs, until the names come
// round. Nothing changes before then, and no extra message is sent.
//
// Then the holder who's listed first is owed their offer again, and isn't asked about the others'
// meanwhile. Once a yes stands for it, an offer to them from the ring gives way.
import ./bundle { Topic, topic_of }
import ./inbox { Acceptance }
import ./ledger { Ledger }
import ./minutes { Minute }
import ./offer { Offer, OfferId }
import ./pauses { Pause }
import ./record { Record }
import ./team { PersonId }

// What a keeper knows of any ring that one bundle's holder is in.
pub type Ring {
  undone: Undone? = none,
  gave_way_to: Map<PersonId, Pause> = Map(),  // Each pause lasts until their own offer starts.
}

// The bundle's latest offer that its holder's own yes undid.
type Undone {
  offer: Offer,
  holders: List<PersonId>,  // Those whose offers undid it or an earlier one, or had undone theirs.
  was_accepted: Bool,
  again: OfferId? = none,  // The offer that was made next.
  until: Minute,           // The next offer is due by this minute, or once it's made, expires then.
}

pub fn Ring.new() -> Ring { Ring {} }

// `awaited` are the offers that this node's people have said yes to. If one of them undid this
// offer, the next is due by `until`.
pub fn Ring.note_lapse(
  edit self,
  offer: Offer,
  was_accepted: Bool,
  awaited: [Offer],
  until: Minute,
) {
  causes = awaited.filter(other => other.adds_to(offer.records, offer.from))
  if causes.is_empty() { return }
  var holders = offer.undone_by
  for cause in causes {
    for holder in [cause.from] + cause.undone_by { holders.push_unique(holder) }
  }

  @undone = Undone { offer, holders, was_accepted, until }
}

// A yes has come for an offer that's already over.
pub fn Ring.note_late_yes(edit self, id: OfferId) {
  if edit @undone is some(undone) and undone.offer.id == id { undone.was_accepted = true }
}

// Returns the holders for the bundle's next offer to name.
pub fn Ring.undone_by(self) -> List<PersonId> {
  if @undone is some(undone) { undone.holders } else { [] }
}

pub fn Ring.note_offer(edit self, offer: Offer) {
  @gave_way_to.swap_remove(offer.to)
  if edit @undone is some(undone) and undone.again is none {
    undone.again = offer.id
    undone.until = offer.expires
  }
}

// Returns whom to offer the bundle again, if its holder is the first listed in a ring. That's owed
// even if the holder's shift has started meanwhile.
pub fn Ring.owed_to(self, now: Minute) -> PersonId? {
  undone = try @undone
  is_first = undone.holders.all(other => undone.offer.from <= other)
  is_owed = undone.is_due_again(now) and is_first and undone.leads_back_to(undone.holders)
  if is_owed { undone.offer.to } else { none }
}

// Where someone stands in line for the bundle.
pub type Place = first | usual

// Returns none if they mustn't be asked. `topics` are those that they hold or have been offered,
// and `is_searching` says whether the holder needs a successor anyway.
pub fn Ring.place_of(
  self,
  id: PersonId,
  topics: Set<Topic>,
  records: [Record],
  is_searching: Bool,
  now: Minute,
) -> Place? {
  is_giving_way = @gave_way_to.get(id) is some(pause)
    and pause.holds_back(records, now)
    and topics.has(topic_of(records[0]))
  if is_giving_way { return none }
  if @owed_to(now) == id { :first } else if is_searching { :usual } else { none }
}

// What to do with an offer to the holder. One that's held is ignored until it's sent again.
pub type Precedence = ask | hold | give_way(until: Minute)

// A holder who goes first isn't asked for a yes that would undo their own offer again. `pending`
// and `standing` are their node's own offers.
pub fn Ring.precedence(
  self,
  incoming: Offer,
  awaited: [Offer],
  pending: Map<OfferId, Offer>,
  standing: Map<OfferId, Acceptance>,
  now: Minute,
) -> Precedence {
  undone = @undone else return :ask
  if not undone.goes_before(incoming) { return :ask }
  if undone.again is some(id) {
    if standing.get(id) is some(yes) { return :give_way(yes.offer.starts) }
    return if pending.has(id) { :hold } else { :ask }
  }

  // Their own offer can't go first while a yes to someone else's is holding it up.
  is_held_up = awaited.any(
    other => other.from != incoming.from and other.adds_to(undone.offer.records, incoming.to)
  )
  if undone.is_due_again(now) and not is_held_up { :hold } else { :ask }
}

// The successor's node has answered that their own offer goes first.
pub fn Ring.give_way(edit self, offer: Offer, until: Minute) {
  @gave_way_to[offer.to] = Pause(offer, until)
}

// An undone offer is remembered while the bundle is unchanged, and may still be offered.
pub fn Ring.forget_stale(edit self, is_searching: Bool, ledger: Ledger, now: Minute) {
  undone = @undone else return
  may_be_offered = is_searching or now < undone.until
  if not may_be_offered or ledger.change_since(undone.offer, now) is not none { @undone = none }
}

pub fn Ring.end_search(edit self) { @gave_way_to.clear() }

pub fn Ring.is_empty(self) -> Bool { @undone is none and @gave_way_to.is_empty() }

fn Undone.is_due_again(self, now: Minute) -> Bool { @again is none and now < @until }

// Says whether an offer to the holder comes from someone in their ring who's listed after them.
fn Undone.goes_before(self, incoming: Offer) -> Bool {
  @offer.from < incoming.from
    and @holders.has(incoming.from)
    and (@leads_back_to(@holders) or @leads_back_to(incoming.undone_by))
}

// Says whether the holder's own offer has come round to one of these holders, which closes a ring.
fn Undone.leads_back_to(self, holders: [PersonId]) -> Bool {
  holders.has(@offer.from) or (@was_accepted and holders.has(@offer.to))
}
