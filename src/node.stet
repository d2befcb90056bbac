// The rules that each region's node follows. It knows of other nodes only by their messages.
//
//   holder's node                        successor's node
//     offer, with the notes       ->       checks that the person is fit, and asks them
//     checks that it still stands <-       accepted, and their room is reserved
//     waits for their shift to start
//     writes the handover
//     closed, with the record     ->       now keeps the record
//
// Each side repeats its last message until it hears the next.
import ./escalation { escalate_due, is_covered }
import ./inbox { Acceptance, Inbox }
import ./ledger { Ledger }
import ./message { Envelope, Event, Message, Output }
import ./minutes { Minute }
import ./offer { Offer, OfferId, Refusal }
import ./page { Page, page_for }
import ./publisher { Batch, Publisher, receipt_for }
import ./record { Incident, IncidentId, Record, Update }
import ./search { Search }
import ./team { RegionId, Stint, Team }
import ./watch { Watch, alarms_to_defer, page_for_break }

pub type Node {
  pub readonly team: Team,
  pub readonly ledger: Ledger,
  publisher: Publisher,
  search: Search = Search(),
  inbox: Inbox = Inbox(),
  watch: Watch = Watch(),
  has_news: Bool = false,  // Something was written since the last tick.
  output: Output = Output {},
}
  // Nothing that a node does or is sent changes an incident's clock or its past.
  claim every method { @ledger.continues(old @ledger) }

  // It writes only in the records that it keeps, and passes on only what's in its ledger.
  claim every method except [open, receive, learn] { @ledger.has_only_written(old @ledger) }
  claim every _, owed in @publisher.owed {
    every _, record in owed { @ledger.includes(record.value) }
  }
  claim comes_from(@output, @ledger)

  // Its team is fixed, and room stays reserved until the offer is closed or its outcome is known.
  claim every method { identical(@team, old @team) }
  claim every method except [receive, release] { @keeps_doubtful_promises(old @inbox) }

  // Silence is never taken for a yes. Only a person's answer makes an acceptance.
  claim every method except [answer] { @has_no_new_acceptance(old self) }

  // It never sends a call-out for the sake of an incident that can wait, nor repeats one.
  claim every sent in @output.envelopes {
    if sent.message is :offer(offer) { offer.respects_marks() }
  }

  // A yes comes to stand only by arriving.
  claim every method except [receive, act_on] {
    every id, yes in @search.standing { (old @search).standing.get(id) == yes }
  }

spec fn Node.has_no_new_acceptance(self, earlier: Node) -> Bool {
  every yes: Acceptance {
    if @has_acceptance(yes) { earlier.has_acceptance(yes) }
  }
}

spec fn Node.has_acceptance(self, yes: Acceptance) -> Bool {
  (@inbox.requests.get(yes.offer.id) is some(request) and request.state == :accepted(yes))
    or any sent in @output.envelopes { sent.message == :accepted(yes) }
}

spec fn Node.keeps_doubtful_promises(self, earlier: Inbox) -> Bool {
  every id, request in earlier.requests {
    if request.state is :accepted(yes) and @ledger.is_in_doubt(yes) {
      @inbox.requests.get(id) == request
    }
  }
}

pub spec fn comes_from(output: Output, ledger: Ledger) -> Bool {
  every envelope in output.envelopes {
    every sent in envelope.message.copies() { ledger.includes(sent.value) }
  }
}

pub fn Node.new(take team: Team, region: RegionId) -> Node {
  publisher = Publisher(region, team.regions.size)
  Node { team, ledger: Ledger(region), publisher }
}

pub fn Node.take_output(edit self) -> Output {
  claim comes_from(result, @ledger) and identical(@ledger, old @ledger)
  claim result == old @output and @output == Output {}

  replace(edit @output, Output {})
}

// An outage loses the offers that this node had open. The rest of its state is on its disk.
pub fn Node.restart(edit self) {
  claim identical(@ledger, old @ledger) and @search.standing.is_empty()

  @search.restart()
  @watch.restart()
}

pub fn Node.open(edit self, incident: Incident) {
  claim @ledger.records.has(incident.id) and @ledger.has_same_holders(old @ledger)

  @ledger.learn(Record(incident))
}

// The holder writes in the record. Returns false unless this node keeps it.
pub fn Node.update(edit self, id: IncidentId, update: Update, now: Minute) -> Bool {
  claim @ledger.has_same_holders(old @ledger)
  claim result == (old @ledger).may_write(id, now)
  claim if result {
    @ledger.records[id] == (old @ledger).records[id].updated(@ledger.region, now, update)
  }

  if not @ledger.update(id, now, update) { return false }
  @publish(id)
  @report(:updated(id, @ledger.records[id].holder(), update))
  true
}

// A person answers an offer that they were shown.
pub fn Node.answer(edit self, offer: Offer, says_yes: Bool, now: Minute) {
  claim identical(@ledger, old @ledger)

  // An acceptance goes out exactly when they say yes and are fit, and it never overfills them.
  spec held = (old @ledger).workload(offer.to)
  spec accepts = says_yes and (old @inbox).may_accept(old @team, offer, held, now)
  claim accepts
    == @output.envelopes[old @output.envelopes.size..].any(sent => sent.message is :accepted(_))
  claim if accepts {
    @inbox.is_within(@team.person(offer.to).limit, offer.to, held)
  }

  claim every yes: Acceptance {
    if @has_acceptance(yes) and not (old self).has_acceptance(yes) {
      accepts and yes.offer == offer and yes.at == now
    }
  }

  match @inbox.answer(@team, offer, says_yes, @ledger.workload(offer.to), now) {
    :accepted(yes) => {
      @report(:accepted(offer.summary()))
      @send(offer.id.region, :accepted(yes))
    }
    :refused(refusal) => @refuse(offer, refusal)
    :too_late => {}
  }
}

// The offer is still pending, hasn't expired, and is true to the incidents as they are now.
pub spec fn Node.honors(self, yes: Acceptance, now: Minute) -> Bool {
  @search.pending.has(yes.offer.id)
    and not @search.standing.has(yes.offer.id)
    and @ledger.still_stands(yes.offer, now, false)
}

pub fn Node.receive(edit self, envelope: Envelope, now: Minute) {
  // Only an acceptance can move what this node keeps, and only copies can change the rest.
  claim match envelope.message {
    :accepted(yes) if (old self).honors(yes, now) and max(yes.at, yes.offer.starts) <= now =>
      @ledger.has_handed_over(old @ledger, yes, now)
    :closed(_, copies) | :records(copies) => @ledger.has_learned(old @ledger, copies)
    else => identical(@ledger, old @ledger)
  }

  // One that comes before its offer starts stands instead.
  claim every id, yes in @search.standing {
    (old @search).standing.get(id) == yes
      or (envelope.message == :accepted(yes) and (old self).honors(yes, now))
  }

  claim if envelope.message is :accepted(yes) and (old self).honors(yes, now) {
    now >= yes.offer.starts or @search.standing.get(yes.offer.id) == yes
  }

  claim @inbox.keeps_promises(
    old @inbox,
    if envelope.message is :closed(id, _) { id } else { none },
  )

  match envelope.message {
    :offer(offer) => @consider(offer, now)
    :accepted(yes) => @act_on(yes, now)
    :refused(id, refusal) => @search.note_refusal(@team, id, refusal, now)
    :give_way(id, until) => if @search.give_way(id, until) is some(offer) {
      @report(:gave_way(offer.summary()))
      @send_closed(offer)
    }
    :closed(id, records) => {
      @learn(envelope.from, records)
      @release(id)
    }
    :records(records) => @learn(envelope.from, records)
    :received(receipts) => @publisher.confirm(envelope.from, receipts)
    :paged(alarms) => @watch.hear_of(alarms)
    :deferred(alarms) => @watch.defer(alarms)
  }
}

// Ends a minute, after its messages and its people's actions.
pub fn Node.tick(edit self, now: Minute) {
  // Time passing moves nothing without a standing yes, however long an offer has gone unanswered.
  claim every id, before in old @ledger.records {
    @ledger.records.get(id) is some(own)
      and (own.holder() == before.holder() or (old @search).gives(before, own.holder(), now))
  }

  claim @keeps_nothing_uncovered(now)
  claim @has_paged_as_keeper(old @ledger, now) and @has_paged_as_watcher(old @watch, now)

  // Nobody's room is taken up by a yes whose outcome this node knows.
  claim @has_only_doubtful_promises()

  @act_on_standing(now)
  spec settled = @ledger
  @escalate(now)

  // The keeper has paged for what it didn't hand over. The proof is slow to find without this.
  prove every id, record in old @ledger.records {
    settled.records.get(id) == record or @ledger.has_moved_on(record)
  }

  prove @ledger.has_only_written(old @ledger) and @has_paged_as_keeper(old @ledger, now)
  @keep_watch(now)

  @inbox.drop_expired(now)
  awaited = @awaited()
  @page_for_doubts(awaited, now)
  @withdraw_lapsed(awaited, now, is_standing: false)
  @release_settled()
  @send_what_is_owed(now)
  @send_new_offers(awaited, now)
}

spec fn Node.keeps_nothing_uncovered(self, now: Minute) -> Bool {
  every id, record in @ledger.records {
    if @ledger.may_write(id, now) { is_covered(@team, record, @search.has_standing_yes(id), now) }
  }
}

pub spec fn Node.has_paged_as_keeper(self, earlier: Ledger, now: Minute) -> Bool {
  every id, record in earlier.records {
    if earlier.may_write(id, now)
        and not is_covered(@team, record, @search.has_standing_yes(id), now) {
      @has_paged(page_for(record, :no_successor)) or @ledger.has_moved_on(record)
    }
  }
}

pub spec fn Node.has_paged_as_watcher(self, earlier: Watch, now: Minute) -> Bool {
  every id in @ledger.open {
    every left: Stint {
      if earlier.must_page_for(@team, @ledger.records[id], left, now)
          and not @search.has_standing_yes(id) {
        @has_paged(page_for_break(@ledger.records[id], @ledger.region))
      }
    }
  }
}

spec fn Node.has_only_doubtful_promises(self) -> Bool {
  every _, request in @inbox.requests {
    if request.state is :accepted(yes) { @ledger.is_in_doubt(yes) }
  }
}

spec fn Node.has_paged(self, page: Page) -> Bool { @output.events.has(:paged(page)) }

spec fn Node.keeps_ledger_and_events(self, earlier: Node) -> Bool {
  identical(@ledger, earlier.ledger)
    and identical(@search.standing, earlier.search.standing)
    and every event in earlier.output.events { @output.events.has(event) }
}

fn Node.consider(edit self, offer: Offer, now: Minute) {
  match @search.precedence(offer, @awaited(), now) {
    :ask => {}
    :hold => return
    :give_way(until) => return @send(offer.id.region, :give_way(offer.id, until))
  }

  match @inbox.receive(@team, offer, @ledger.workload(offer.to), now) {
    :ask => {
      @report(:asked(offer.summary()))
      @output.questions.push(offer)
    }
    :refuse(refusal) => @refuse(offer, refusal)
    :refuse_again(refusal) => @send(offer.id.region, :refused(offer.id, refusal))
    :ignore => {}
  }
}

fn Node.refuse(edit self, offer: Offer, refusal: Refusal) {
  @report(:refused(offer.summary(), refusal))
  @send(offer.id.region, :refused(offer.id, refusal))
}

fn Node.act_on(edit self, yes: Acceptance, now: Minute) {
  offer = yes.offer
  if @search.standing.has(offer.id) { return }
  if not @search.pending.has(offer.id) {
    @search.note_late_yes(offer)
    return @send_closed(offer)
  }

  // If the offer has lapsed, this minute's tick withdraws it.
  if now >= offer.starts {
    @hand_over(yes, now, is_standing: false)
  } else if @ledger.lapse(offer, now) is none {
    @search.note_early_yes(yes)
    @announce_standing(offer, now)
  }
}

// This comes after all else that happens in the minute, since any of that may withdraw a yes.
fn Node.act_on_standing(edit self, now: Minute) {
  claim @has_only_handed_over(old self, now) and identical(@watch, old @watch)

  if @search.standing.is_empty() { return }
  @withdraw_lapsed(@awaited(), now, is_standing: true)

  standing = @search.standing.values()
  prove every yes in standing {
    any _, known in (old @search).standing { known == yes }
  }

  for yes in standing {
    invariant @has_only_handed_over(old self, now)

    spec ledger = @ledger
    @hand_over(yes, now, is_standing: true)
    prove every id, before in ledger.records {
      @ledger.records.get(id) is some(own)
        and own.notes() == before.notes()
        and (own == before
          or (@ledger.has_moved_on(before) and (old @search).gives(before, own.holder(), now)))
    }
  }
}

spec fn Node.has_only_handed_over(self, earlier: Node, now: Minute) -> Bool {
  every id, before in earlier.ledger.records {
    @ledger.records.get(id) is some(own)
      and own.notes() == before.notes()
      and (own == before
        or (@ledger.has_moved_on(before) and earlier.search.gives(before, own.holder(), now)))
  }
}

// Does nothing before the offer starts, or if it has lapsed.
fn Node.hand_over(edit self, yes: Acceptance, now: Minute, is_standing: Bool) {
  claim if max(yes.at, yes.offer.starts) <= now
      and (old @ledger).still_stands(yes.offer, now, is_standing) {
    @ledger.has_handed_over(old @ledger, yes, now)
  } else {
    identical(@ledger, old @ledger)
  }

  claim every id, other in @search.standing { (old @search).standing.get(id) == other }

  if not @ledger.hand_over(yes, now, is_standing) { return }
  offer = yes.offer
  @search.note_handover(offer)
  for record in offer.records { @publish(record.id()) }
  @report(:handed_over(offer.summary()))
  @send_closed(offer)
}

fn Node.announce_standing(edit self, offer: Offer, now: Minute) {
  alarms = alarms_to_defer(@team, offer, now)
  @watch.defer(alarms)
  @tell_peers(:deferred(alarms))
}

fn Node.learn(edit self, from: RegionId, records: Batch) {
  claim @ledger.has_learned(old @ledger, records)

  if records.is_empty() { return }
  for done, record in records {
    invariant @ledger.continues(old @ledger)
    invariant @ledger.has_learned(old @ledger, records[..done])

    is_news = @ledger.learn(record.value)
    if is_news and record.keeper() == @ledger.region {
      @report(:informed(record.id(), record.holder()))
    }
  }

  @send(from, :received(records.map(record => receipt_for(record.value))))
}

fn Node.release(edit self, id: OfferId) {
  if @inbox.close(id) is some(yes) and not @ledger.took_effect(yes) {
    @report(:released(yes.offer.summary()))
  }
}

// A copy can show an offer's outcome though its `closed` was lost, and the link is now down.
fn Node.release_settled(edit self) {
  claim @has_only_doubtful_promises()

  promises = @inbox.promises()
  for done, yes in promises {
    invariant every _, request in @inbox.requests {
      if request.state is :accepted(left) {
        @ledger.is_in_doubt(left) or promises[done..].has(left)
      }
    }

    if not @ledger.is_in_doubt(yes) { @release(yes.offer.id) }
  }
}

fn Node.escalate(edit self, now: Minute) {
  claim @keeps_nothing_uncovered(now) and @has_paged_as_keeper(old @ledger, now)
  claim @ledger.has_same_holders(old @ledger)
  claim identical(@search, old @search) and identical(@watch, old @watch)

  escalated = escalate_due(edit @ledger, @team, @search.standing_incidents(), now)
  for done, id in escalated {
    invariant every earlier in escalated[..done] {
      @ledger.records.get(earlier) is some(record) and @has_paged(page_for(record, :no_successor))
    }

    @publish(id)
    @report(:paged(page_for(@ledger.records[id], :no_successor)))
  }
}

fn Node.keep_watch(edit self, now: Minute) {
  claim @has_paged_as_watcher(old @watch, now) and @keeps_ledger_and_events(old self)

  unconfirmed = @publisher.unconfirmed_handovers()
  pages = @watch.pages_due(@team, @ledger, unconfirmed, now, @search.standing_incidents())
  for done, page in pages {
    invariant every earlier in pages[..done] { @output.events.has(:paged(earlier)) }
    invariant @keeps_ledger_and_events(old self)

    @report(:paged(page))
  }
}

fn Node.page_for_doubts(edit self, awaited: [Offer], now: Minute) {
  claim @keeps_ledger_and_events(old self)

  for page in @watch.pages_in_doubt(@team, @ledger.region, awaited, now) { @report(:paged(page)) }
}

fn Node.withdraw_lapsed(edit self, awaited: [Offer], now: Minute, is_standing: Bool) {
  claim is_standing or @keeps_ledger_and_events(old self)

  for (offer, lapse) in @search.withdraw_lapsed(@team, @ledger, awaited, now, is_standing) {
    @report(:withdrawn(offer.summary(), lapse))
    @send_closed(offer)
  }
}

fn Node.send_new_offers(edit self, awaited: [Offer], now: Minute) {
  claim @keeps_ledger_and_events(old self)

  for offer in @search.make_offers(@team, @ledger, awaited, now) {
    @report(:offered(offer.summary()))
    @send(offer.to.region, :offer(offer))
  }
}

// Returns the offers whose incidents may be with this node's people, though it hasn't been told.
fn Node.awaited(self) -> List<Offer> {
  @inbox.promises().filter(yes => @ledger.is_in_doubt(yes)).map(yes => yes.offer)
}

// New records go out at once. All that may have been lost goes out again every `resend_every`.
fn Node.send_what_is_owed(edit self, now: Minute) {
  claim @keeps_ledger_and_events(old self)

  is_resend_due = now.floor_mod(@team.policy.resend_every) == 0
  if is_resend_due { @resend(now) }
  if is_resend_due or @has_news { @send_records() }
}

fn Node.resend(edit self, now: Minute) {
  for offer in @search.pending.values() { @send(offer.to.region, :offer(offer)) }
  for yes in @inbox.promises() { @send(yes.offer.id.region, :accepted(yes)) }
  if not @watch.ongoing.is_empty() { @tell_peers(:paged(@watch.ongoing)) }
  for yes in @search.standing.values() { @announce_standing(yes.offer, now) }
}

fn Node.send_records(edit self) {
  @has_news = false
  for peer in 0..@team.regions.size {
    records = @publisher.owed_to(peer)
    if not records.is_empty() { @send(peer, :records(records)) }
  }
}

fn Node.send_closed(edit self, offer: Offer) {
  @send(offer.to.region, :closed(offer.id, @publisher.owed_to(offer.to.region)))
}

fn Node.publish(edit self, id: IncidentId) {
  @publisher.publish(@ledger.records[id])
  @has_news = true
}

fn Node.tell_peers(edit self, take message: Message) {
  proved require message is :paged(_) | :deferred(_)

  for peer in 0..@team.regions.size {
    if peer != @ledger.region { @send(peer, message) }
  }
}

fn Node.send(edit self, to: RegionId, take message: Message) {
  proved require every sent in message.copies() { @ledger.includes(sent.value) }
  proved require if message is :accepted(yes) { @has_acceptance(yes) }
  proved require if message is :offer(offer) { offer.respects_marks() }

  @output.envelopes.push(Envelope { from: @ledger.region, to, message })
}

fn Node.report(edit self, take event: Event) { @output.events.push(event) }
