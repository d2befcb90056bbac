// Random teams on bad days, for rules.tests.
import random { Rng }
import ./calendar { Calendar, Duty, rota_for }
import ./minutes { Span, day }
import ./network { Fault, Quality }
import ./record { Incident }
import ./scenario { Habits, Outage, Scenario, Step, Story }
import ./team { Person, PersonId, Policy, Region, Team }

// `calendars` say when each person works, so that an audit needn't ask the program.
pub data Storm { scenario: Scenario, calendars: Calendars }
pub type Calendars = Map<PersonId, Calendar>

// Every outage and fault is over some hours before the run ends.
pub fn storm(seed: Int) -> Storm {
  var rng = random.new(seed), calendars: Calendars = Map()
  team = draw_team(edit rng, edit calendars)
  regions = team.regions.size
  scenario = Scenario {
    span: Span { start: 0, end: day + 600 },
    team,
    habits: Map.of(team.everyone(), id => (id, draw_habits(edit rng))),
    stories: List.filled_by(rng.between(1, 12), id => draw_story(edit rng, team, id)),
    quality: Quality {
      max_delay: u32(rng.between(1, 9)),
      loss_percent: rng.below(40),
      repeat_percent: rng.below(40),
    },
    faults: List.filled_by(rng.below(8), _ => draw_fault(edit rng, regions)),
    outages: List.filled_by(rng.below(8), _ => Outage {
      region: rng.below(regions),
      during: draw_span(edit rng),
    }),
  }

  Storm { scenario, calendars }
}

const skills: List<Text> = ["db", "net"]

fn draw_team(edit rng: Rng, edit calendars: Calendars) -> Team {
  regions = List.filled_by(rng.between(1, 5), region => {
    utc_offset = region * -180
    people = List.filled_by(rng.between(1, 4), seat => {
      duties = draw_duties(edit rng)
      calendars[PersonId { region, seat }] = Calendar(duties, utc_offset)
      Person {
        name: "someone",
        skills: rng.sample(skills, rng.between(1, 2)),
        limit: u32(rng.below(7)),
        rota: rota_for(duties, utc_offset),
      }
    })

    Region { name: "region {region}", manager: "manager", people }
  })

  policy = Policy { reply_timeout: rng.between(10, 30), resend_every: rng.between(1, 5) }
  Team { regions, policy }
}

fn draw_duties(edit rng: Rng) -> List<Duty> {
  [Duty { first_day: 0, start: rng.below(24) * 60, length: rng.between(3, 10) * 60 }]
}

fn draw_span(edit rng: Rng) -> Span {
  start = rng.below(day)
  longest = if rng.chance(0.5) { 10 } else { 240 }
  Span { start, end: start + rng.between(1, longest) }
}

fn draw_habits(edit rng: Rng) -> Habits {
  Habits {
    replies_in: u32(rng.between(1, 12)),
    silent: [draw_span(edit rng)],
    declines: [draw_span(edit rng)],
  }
}

fn draw_story(edit rng: Rng, team: Team, id: Int) -> Story {
  opened = rng.below(day / 2)
  incident = Incident {
    id,
    name: "INC-{id}",
    skills: rng.sample(skills, rng.below(2)),
    effort: u32(rng.between(1, 2)),
    group: if rng.chance(0.5) { "group {rng.below(2)}" } else { none },
    first_holder: rng.choice(team.everyone()) else panic("a team has someone"),
    opened,
    due: opened + rng.between(1, day),
  }

  var steps = List.filled_by(rng.below(25), n => Step {
    at: opened + rng.below(day),
    update: :noted("note {n}"),
  })

  if rng.chance(0.3) {
    steps.push(Step { at: opened + rng.below(day), update: :resolved })
  }

  Story { incident, steps: steps.sorted_by(step => step.at) }
}

fn draw_fault(edit rng: Rng, regions: Int) -> Fault {
  Fault {
    sender: if rng.chance(0.7) { rng.below(regions) } else { none },
    receiver: if rng.chance(0.7) { rng.below(regions) } else { none },
    during: draw_span(edit rng),
    effect: if rng.chance(0.5) { :cut } else { :delayed(u32(rng.between(1, 120))) },
  }
}
