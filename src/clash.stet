// Breaks a ring of holders who say yes to each other's related incidents.
//
// A holder's yes to a related incident undoes their own offer, so in a ring every yes is thrown
// away. No node sees the whole ring, and part of a long chain looks just like one. So each offer
// names the holders who undid the last, and those who had undone theirs, until the names come
// round. Nothing changes before then, and no extra message is sent.
import ./ledger { Ledger }
import ./minutes { Minute }
import ./offer { Offer, OfferId }
import ./team { PersonId }

// What a keeper knows of a bundle whose offer was undone. It lasts while the bundle is unchanged.
pub data Clash {
  undone: Offer,  // The latest one.
  undone_by: List<PersonId>,
  was_accepted: Bool,
  again: OfferId? = none,  // The offer that was made next.
  until: Minute,           // The next offer is due by this minute, or once it's made, expires then.
}

// `causes` are the related offers that the holder has said yes to.
pub fn Clash.new(take undone: Offer, was_accepted: Bool, causes: [Offer], until: Minute) -> Clash {
  var undone_by = undone.undone_by
  for cause in causes {
    for holder in [cause.from] + cause.undone_by { undone_by.push_unique(holder) }
  }

  Clash { undone, undone_by, was_accepted, until }
}

pub fn Clash.note_offer(edit self, offer: Offer) {
  if @again is not none { return }
  @again = offer.id
  @until = offer.expires
}

pub fn Clash.is_stale(self, is_searching: Bool, ledger: Ledger, now: Minute) -> Bool {
  (now >= @until and not is_searching) or ledger.change_since(@undone, now) is not none
}

pub fn Clash.is_due_again(self, now: Minute) -> Bool { @again is none and now < @until }

// Returns whom to offer the bundle again, if the holder is the first listed in a ring.
pub fn Clash.successor(self, now: Minute) -> PersonId? {
  is_first = @undone_by.all(other => @undone.from <= other)
  if @is_due_again(now) and is_first and @closes_ring(@undone_by) { @undone.to } else { none }
}

// Says whether an offer to the holder comes from someone in their ring who's listed after them.
pub fn Clash.goes_before(self, incoming: Offer) -> Bool {
  @undone.from < incoming.from
    and @undone_by.has(incoming.from)
    and (@closes_ring(@undone_by) or @closes_ring(incoming.undone_by))
}

// Says whether the holder's own offer has led back to one of these holders.
fn Clash.closes_ring(self, holders: [PersonId]) -> Bool {
  holders.has(@undone.from) or (@was_accepted and holders.has(@undone.to))
}
