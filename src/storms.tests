// Random teams on bad days. `storm` draws one, and a Storm's methods make it worse or better.
import random { Rng }
import ./calendar { Calendar, Duty, rota_for }
import ./fixtures { set_on_call, set_shifts }
import ./minutes { Minute, Span, day, week }
import ./network { Fault, Quality }
import ./record { Incident }
import ./scenario { Habits, Outage, Scenario, Step, Story }
import ./simulation
import ./team { Person, PersonId, Policy, Region, Team }

// `calendars` say when each person works, so that an audit needn't ask the program.
pub data Storm { seed: Int, mix: Mix = Mix {}, scenario: Scenario, calendars: Calendars }
pub type Calendars = Map<PersonId, Calendar>

// What a storm has besides its plain shifts and incidents.
pub data Mix {
  is_relay: Bool = false,  // Most shifts start just as a colleague's ends.
  has_on_call: Bool = false,
  has_marks: Bool = false,  // It's the same storm, but about half of its incidents can wait.
}

// The storms with people on call, of which every third is a relay.
pub fn on_call_storm(seed: Int, has_marks: Bool = false) -> Storm {
  storm(seed, Mix { is_relay: seed % 3 == 0, has_on_call: true, has_marks })
}

// A storm starts at any time of the week. Every outage and fault is over some hours before it ends.
pub fn storm(seed: Int, mix: Mix = Mix {}) -> Storm {
  var rng = random.new(seed), calendars: Calendars = Map()
  start = rng.between(-week, week)
  var team = draw_team(edit rng, edit calendars)
  if mix.is_relay { line_up(edit rng, edit team, edit calendars) }
  if mix.has_on_call { draw_on_call(edit rng, edit team, edit calendars, start) }
  regions = team.regions.size
  var scenario = Scenario {
    span: Span { start, end: start + day + 600 },
    team,
    habits: Map.of(team.everyone(), id => (id, draw_habits(edit rng, start))),
    stories: List.filled_by(rng.between(1, 12), id => draw_story(edit rng, start, team, id)),
    quality: Quality {
      max_delay: u32(rng.between(1, 9)),
      loss_percent: rng.below(40),
      repeat_percent: rng.below(40),
    },
    faults: List.filled_by(rng.below(8), _ => draw_fault(edit rng, start, regions)),
    outages: List.filled_by(rng.below(8), _ => Outage {
      region: rng.below(regions),
      during: draw_span(edit rng, start),
    }),
  }

  if mix.has_marks {
    for edit story in scenario.stories { story.incident.can_wait = rng.chance(0.5) }
  }

  Storm { seed, mix, scenario, calendars }
}

// The same storm, in which a node is also cut off for hours, just as it accepts or hands over.
// Chance alone seldom hits that minute.
pub fn Storm.with_ambush(self) -> Storm {
  var drawn = self, rng = random.stream(@seed, 1)
  calm_from = @scenario.span.start + day + 240
  targets = simulation.run(@scenario, @seed).log
    .filter(logged => logged.event is :accepted(_) | :handed_over(_))
  target = rng.choice(targets) else return drawn
  during = Span { start: target.at, end: min(target.at + rng.between(120, 900), calm_from) }
  drawn.scenario.faults.push(Fault { sender: target.region, receiver: none, during, effect: :cut })
  if rng.chance(0.5) {
    afterward = Span { ..during, start: target.at + 1 }
    drawn.scenario.outages.push(Outage { region: target.region, during: afterward })
  }

  drawn
}

// The same storm, in which most nodes go down just before a handover, or a page if people are on
// call. Some stay down for longer than the holder is off.
pub fn Storm.with_blackout(self) -> Storm {
  var drawn = self, rng = random.stream(@seed, 2)
  calm_from = @scenario.span.start + day + 240
  targets = simulation.run(@scenario, @seed).log.filter(
    logged => logged.event is :handed_over(_) or (@mix.has_on_call and logged.event is :paged(_))
  )
  target = rng.choice(targets) else return drawn
  for region in 0..drawn.scenario.team.regions.size {
    if region != target.region and rng.chance(0.2) { continue }
    start = target.at - rng.below(10)
    during = Span { start, end: min(target.at + draw_length(edit rng, 2 * day), calm_from) }
    drawn.scenario.outages.push(Outage { region, during })
  }

  drawn
}

// The same team and incidents, with nothing but shifts and skills in the way of a handover.
pub fn Storm.in_fair_weather(self) -> Storm {
  var drawn = self
  edit scenario = drawn.scenario
  scenario = Scenario { ..scenario, quality: Quality {}, faults: [], outages: [] }
  for id, edit habits in scenario.habits {
    habits = Habits { replies_in: 1 }
    scenario.team.regions[id.region].people[id.seat].limit = 99
  }

  for edit story in scenario.stories { story.steps.retain(step => step.update is not :noted(_)) }
  drawn
}

// A storm with people on call and marks, in which most people say no all day.
pub fn reluctance(seed: Int) -> Storm {
  var drawn = on_call_storm(seed, has_marks: true)
  var rng = random.stream(seed, 4)
  for _, edit habits in drawn.scenario.habits {
    if rng.chance(0.8) { habits.declines = [drawn.scenario.span] }
  }

  drawn
}

// A storm's people and habits on a faultless network. One of them holds a string of brief
// incidents, each of which is over before the next opens.
pub fn one_at_a_time(seed: Int) -> Storm {
  var drawn = on_call_storm(seed), rng = random.stream(seed, 3)
  edit scenario = drawn.scenario
  scenario = Scenario { ..scenario, quality: Quality {}, faults: [], outages: [], stories: [] }
  first_holder = rng.choice(scenario.team.everyone()) else panic("a team has someone")
  var opened = scenario.span.start
  while opened < scenario.span.start + day {
    id = scenario.stories.size
    noted = opened + rng.below(10)
    resolved = noted + draw_length(edit rng, 40)
    scenario.stories.push(Story {
      incident: Incident { id, name: "INC-{id}", first_holder, opened, due: opened + day },
      steps: [Step { at: noted, update: :noted("news") }, Step { at: resolved, update: :resolved }],
    })

    // This leaves time for every node to hear of the resolution.
    opened = resolved + 3 + draw_length(edit rng, 90)
  }

  drawn
}

// A few people are on call until they all start at 09:00, and each holds an incident of one group.
// They mostly answer in step, and their skills mostly make rings. Nothing changes after 03:00.
pub fn crossings(seed: Int) -> Storm {
  var rng = random.new(seed), calendars: Calendars = Map()
  shift = [Duty { first_day: 0, start: 540, length: 480 }]
  night = [Duty { first_day: 0, start: 0, length: 540 }]
  var team = Team {
    regions: List.filled_by(rng.between(1, 4), _ => Region {
      name: "region",
      manager: "manager",
      people: [],
    }),
    policy: Policy { ask_ahead: 480, resend_every: rng.between(1, 20) },
  }

  holders = List.filled_by(rng.between(2, 6), number => {
    region = rng.below(team.regions.size)
    id = PersonId { region, seat: team.regions[region].people.size }
    calendars[id] = Calendar(shift, 0)
    calendars[id].put_on_call(night, 0)
    team.regions[region].people.push(Person {
      name: "someone",
      skills: ["skill {number}"],
      limit: 9,
      rota: rota_for(shift, 0),
      on_call: rota_for(night, 0),
    })

    id
  })

  var takers = List.filled_by(holders.size, number => number)
  rng.shuffle(edit takers)
  stories = List.filled_by(holders.size, id => {
    opened = if rng.chance(0.8) { 60 } else { rng.between(60, 90) }
    needed: List<Text> = if rng.chance(0.8) { ["skill {takers[id]}"] } else { [] }
    Story {
      incident: Incident {
        id,
        name: "INC-{id}",
        skills: needed,
        group: "web",
        first_holder: holders[id],
        opened,
        due: day,
      },
      steps: if rng.chance(0.2) {
        [Step { at: rng.between(90, 180), update: :noted("news") }]
      } else {
        []
      },
    }
  })

  pace = rng.between(1, 6)
  scenario = Scenario {
    span: Span { start: 0, end: 720 },
    team,
    habits: Map.of(
      holders,
      id => (
        id,
        Habits { replies_in: u32(if rng.chance(0.8) { pace } else { rng.between(1, 6) }) },
      ),
    ),
    stories,
    quality: if rng.chance(0.5) {
      Quality {}
    } else {
      Quality {
        max_delay: u32(rng.between(1, 4)),
        loss_percent: rng.below(20),
        repeat_percent: rng.below(20),
      }
    },
  }

  Storm { seed, scenario, calendars }
}

const skills: List<Text> = ["db", "net"]

fn draw_team(edit rng: Rng, edit calendars: Calendars) -> Team {
  regions = List.filled_by(rng.between(1, 5), region => {
    utc_offset = rng.between(-12 * 4, 14 * 4) * 15
    people = List.filled_by(rng.between(1, 4), seat => {
      duties = draw_duties(edit rng)
      calendars[PersonId { region, seat }] = Calendar(duties, utc_offset)
      Person {
        name: "someone",
        skills: rng.sample(skills, rng.between(1, 2)),
        limit: u32(rng.below(7)),
        rota: rota_for(duties, utc_offset),
      }
    })

    Region { name: "region {region}", manager: "manager", people }
  })

  Team { regions, policy: draw_policy(edit rng) }
}

// Gives everyone a daily shift that starts as the last ends, give or take a few minutes. Some have
// a short one just before it.
fn line_up(edit rng: Rng, edit team: Team, edit calendars: Calendars) {
  var everyone = team.everyone(), end = rng.below(day)
  rng.shuffle(edit everyone)
  for id in everyone {
    start = (end + if rng.chance(0.5) { 0 } else { rng.between(-12, 2) }).floor_mod(day)
    var duties: List<Duty> = [Duty { first_day: 0, start, length: rng.between(120, 480) }]
    if rng.chance(0.3) {
      duties.push(Duty {
        first_day: 0,
        start: (start - rng.between(21, 40)).floor_mod(day),
        length: 20,
      })
    }

    end = start + duties[0].length
    calendars[id] = Calendar(duties, 0)
    set_shifts(edit team, id, duties)
  }

  team.policy.ask_ahead = if rng.chance(0.1) { week } else { rng.below(60) }
}

// Puts most people on call: always, right after a shift, right before one, or at any time.
fn draw_on_call(edit rng: Rng, edit team: Team, edit calendars: Calendars, run_start: Minute) {
  for id in team.everyone() {
    shift = calendars[id].shift_at(run_start + day) else continue
    if rng.chance(0.2) { continue }
    hours = List.filled_by(rng.between(1, 2), _ => {
      length = if rng.chance(0.7) { rng.between(120, 600) } else { draw_length(edit rng, 120) }
      match rng.below(6) {
        0 => Duty { first_day: 0, start: shift.end.floor_mod(day), length: day - 1 }
        1..=2 => Duty { first_day: 0, start: shift.end.floor_mod(day), length }
        3 => Duty { first_day: 0, start: (shift.start - length).floor_mod(day), length }
        else => draw_duty(edit rng)
      }
    })

    calendars[id].put_on_call(hours, 0)
    set_on_call(edit team, id, hours)
  }
}

// Half of the gaps between the timings are narrow, since that's where the rules meet.
fn draw_policy(edit rng: Rng) -> Policy {
  escalation_lead = draw_length(edit rng, 45)
  handover_lead = escalation_lead + draw_length(edit rng, 120)
  Policy {
    escalation_lead,
    handover_lead,
    min_stay: handover_lead + draw_length(edit rng, 180),
    reply_timeout: rng.between(10, 30),
    resend_every: rng.between(1, 5),
  }
}

fn draw_duties(edit rng: Rng) -> List<Duty> {
  first = draw_duty(edit rng)
  after_first = first.start + first.length
  match rng.below(12) {
    0 => [
      Duty { ..first, days: 7 },
      Duty { first_day: 0, start: after_first % day, length: day - 1 },
    ]
    1..=2 => [first, Duty { ..first, start: (after_first + draw_length(edit rng, 90) - 1) % day }]
    3..=5 => [first, draw_duty(edit rng)]
    else => [first]
  }
}

fn draw_duty(edit rng: Rng) -> Duty {
  Duty {
    first_day: rng.below(7),
    days: if rng.chance(0.5) { 7 } else { rng.between(1, 6) },
    start: rng.below(day),
    length: rng.between(20, 600),
  }
}

fn draw_length(edit rng: Rng, longest: Int) -> Int {
  rng.between(1, if rng.chance(0.5) { 10 } else { longest })
}

fn draw_span(edit rng: Rng, run_start: Minute) -> Span {
  start = run_start + rng.below(day)
  Span { start, end: start + draw_length(edit rng, 240) }
}

fn draw_habits(edit rng: Rng, run_start: Minute) -> Habits {
  Habits {
    replies_in: u32(rng.between(1, 12)),
    silent: [draw_span(edit rng, run_start)],
    declines: [draw_span(edit rng, run_start)],
  }
}

fn draw_story(edit rng: Rng, run_start: Minute, team: Team, id: Int) -> Story {
  opened = run_start + rng.below(day / 2)
  incident = Incident {
    id,
    name: "INC-{id}",
    skills: rng.sample(skills, rng.below(2)),
    effort: u32(rng.between(1, 2)),
    group: if rng.chance(0.5) { "group {rng.below(2)}" } else { none },
    first_holder: rng.choice(team.everyone()) else panic("a team has someone"),
    opened,
    due: opened + rng.between(1, day),
  }

  var steps = List.filled_by(rng.below(25), n => Step {
    at: opened + rng.below(day),
    update: :noted("note {n}"),
  })

  if rng.chance(0.5) {
    steps.push(Step { at: opened + rng.below(day), update: :responded })
  }

  if rng.chance(0.3) {
    steps.push(Step { at: opened + rng.below(day), update: :resolved })
  }

  Story { incident, steps: steps.sorted_by(step => step.at) }
}

fn draw_fault(edit rng: Rng, run_start: Minute, regions: Int) -> Fault {
  Fault {
    sender: if rng.chance(0.7) { rng.below(regions) } else { none },
    receiver: if rng.chance(0.7) { rng.below(regions) } else { none },
    during: draw_span(edit rng, run_start),
    effect: if rng.chance(0.5) { :cut } else { :delayed(u32(rng.between(1, 120))) },
  }
}
