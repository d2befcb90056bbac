// Runs a scenario minute by minute. It plays the people and the network, and decides nothing about
// who's responsible.
import ./message { Event }
import ./minutes { Minute }
import ./network { Network }
import ./node { Node }
import ./offer { Offer }
import ./record { IncidentId, Record }
import ./scenario { Scenario }
import ./team { RegionId }

pub data Logged { at: Minute, region: RegionId, event: Event }

// A region's node, and the work that's waiting to be entered into it.
type Site {
  node: Node,
  is_up: Bool = true,
  announced: Int = 0,  // How many of the incidents it has been told of.
  // The offers that people are reading, and when they'll answer.
  answers: List<(Minute, Offer)> = [],
}

pub type Simulation {
  pub readonly scenario: Scenario,
  pub readonly now: Minute,  // The next minute to simulate.
  pub readonly log: List<Logged> = [],
  sites: List<Site>,
  network: Network,
  by_opening: List<IncidentId>,
  steps_done: List<Int>,  // For each story.
}

pub fn Simulation.new(take scenario: Scenario, seed: Int) -> Simulation {
  Simulation {
    now: scenario.span.start,
    sites: List.filled_by(scenario.team.regions.size, region => Site {
      node: Node(scenario.team, region),
    }),
    network: Network(scenario.quality, scenario.faults, seed),
    by_opening: scenario.stories
      .sorted_by(story => story.incident.opened)
      .map(story => story.incident.id),
    steps_done: List.filled(scenario.stories.size, 0),
    scenario,
  }
}

pub fn run(take scenario: Scenario, seed: Int) -> Simulation {
  var simulation = Simulation(scenario, seed)
  while not simulation.is_over() { simulation.step() }
  simulation
}

pub fn Simulation.is_over(self) -> Bool { @now >= @scenario.span.end }

pub fn Simulation.node(self, region: RegionId) -> read Node { @sites[region].node }

// Returns the offers that people have been shown, and have yet to answer.
pub fn Simulation.being_read(self) -> List<Offer> {
  @sites.flat_map(site => site.answers.map(((_, offer)) => offer))
}

// Returns the whole handover record, which is the longest of the nodes' copies.
pub fn Simulation.record(self, id: IncidentId) -> Record {
  claim every site in @sites {
    if site.node.ledger.records.get(id) is some(own) { own.revision() <= result.revision() }
  }

  claim (any site in @sites { site.node.ledger.records.get(id) == result })
    or result == Record(@scenario.stories[id].incident)

  copies = @sites.filter_map(site => copy site.node.ledger.records.get(id))
  copies.max_by(own => own.revision()) else Record(@scenario.stories[id].incident)
}

// People's updates are entered before the minute's messages, so a note beats an acceptance that
// arrives in the same minute. Those that were waiting for news of a handover go in after them.
pub fn Simulation.step(edit self) {
  arrivals = @network.arrivals(@now)
  for region in 0..@sites.size {
    edit site = @sites[region]
    was_up = replace(edit site.is_up, not @scenario.is_down(region, @now))
    if not site.is_up { continue }
    if not was_up { site.node.restart() }

    @announce_incidents(region)
    @enter_updates(region)
    for envelope in arrivals {
      if envelope.to == region { @sites[region].node.receive(envelope, @now) }
    }

    if arrivals.any(envelope => envelope.to == region) { @enter_updates(region) }
    @enter_answers(region)
    @sites[region].node.tick(@now)
    @carry_output(region)
  }

  @now += 1
}

// Every node hears of a new incident from the ticket system, as soon as it's up.
fn Simulation.announce_incidents(edit self, region: RegionId) {
  edit site = @sites[region]
  for id in @by_opening[site.announced..] {
    incident = @scenario.stories[id].incident
    if incident.opened > @now { break }
    site.node.open(incident)
    site.announced += 1
  }
}

// An update waits while the incident's keeper is down, or has yet to hear that it's the keeper.
fn Simulation.enter_updates(edit self, region: RegionId) {
  edit node = @sites[region].node
  for id in node.ledger.kept() {
    for step in @scenario.stories[id].steps[@steps_done[id]..] {
      if step.at > @now or not node.update(id, step.update, @now) { break }
      @steps_done[id] += 1
    }
  }
}

fn Simulation.enter_answers(edit self, region: RegionId) {
  edit site = @sites[region]
  for (due, offer) in site.answers {
    habits = @scenario.habits[offer.to]
    if due > @now or habits.silent.any(span => span.has(@now)) { continue }
    site.node.answer(offer, not habits.declines.any(span => span.has(@now)), @now)
  }

  site.answers.retain(((due, _)) => due > @now)
}

fn Simulation.carry_output(edit self, region: RegionId) {
  output = @sites[region].node.take_output()
  for envelope in output.envelopes { @network.send(envelope, @now) }
  for event in output.events { @log.push(Logged { at: @now, region, event }) }
  for offer in output.questions {
    @sites[region].answers.push((@now + @scenario.habits[offer.to].replies_in, offer))
  }
}
