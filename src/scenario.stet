// All that's given to a simulation: the team, its incidents, and what goes wrong.
import ./minutes { Minute, Span }
import ./network { Fault, Quality }
import ./record { Incident, Update }
import ./team { PersonId, RegionId, Team }

pub data Scenario {
  span: Span,
  team: Team,
  habits: Map<PersonId, Habits>,  // Everyone has an entry.
  stories: List<Story>,           // In the order of the incidents' ids.
  quality: Quality = Quality {},
  faults: List<Fault> = [],
  outages: List<Outage> = [],
}

// How a simulated person treats offers. No node can see this.
pub data Habits { replies_in: u32, silent: List<Span> = [], declines: List<Span> = [] }

// An incident, and what its holders will do about it, in order of time.
pub data Story { incident: Incident, steps: List<Step> = [] }
pub data Step { at: Minute, update: Update }

// Returns when the first response is given. Resolving an incident counts as responding to it.
pub fn Story.responded(self) -> Minute? {
  @steps.first_where(step => step.update is :responded | :resolved)?.at
}

pub data Outage { region: RegionId, during: Span }

pub fn Scenario.is_down(self, region: RegionId, now: Minute) -> Bool {
  @outages.any(outage => outage.region == region and outage.during.has(now))
}
