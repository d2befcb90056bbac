// A small team for the tests. Everyone is on UTC, so minute 480 is 08:00 on the first day.
import ./calendar { Duty, rota_for }
import ./inbox { Acceptance, Inbox }
import ./ledger { Ledger }
import ./minutes { Span }
import ./offer { Offer, OfferId }
import ./record { Incident, Record }
import ./rota { Rota, parse_shift }
import ./scenario { Habits, Scenario, Story }
import ./team { Person, PersonId, Policy, Region, Team }

pub const aiko = PersonId { region: 0, seat: 0 }
pub const bo = PersonId { region: 1, seat: 0 }
pub const cleo = PersonId { region: 1, seat: 1 }
pub const dev = PersonId { region: 2, seat: 0 }

fn person(name: Str, take skills: List<Text>, limit: u32, hours: Str) -> Person {
  shift = parse_shift(hours) else panic("a test's shift is valid")
  Person { name, skills, limit, rota: Rota([shift], 0) }
}

pub fn small_team() -> Team {
  east: List<Person> = [person("Aiko", ["db"], 5, "00:00-08:00")]
  middle: List<Person> = [
    person("Bo", ["db"], 2, "07:00-15:00"),
    person("Cleo", ["db", "net"], 3, "06:00-14:00"),
  ]
  west: List<Person> = [person("Dev", ["db"], 2, "05:00-13:00")]

  Team {
    regions: [
      Region { name: "east", manager: "Emi", people: east },
      Region { name: "middle", manager: "Max", people: middle },
      Region { name: "west", manager: "Wes", people: west },
    ],
    policy: Policy {},
  }
}

pub fn set_shifts(edit team: Team, id: PersonId, shifts: [Duty]) {
  team.regions[id.region].people[id.seat].rota = rota_for(shifts, 0)
}

pub fn set_skills(edit team: Team, id: PersonId, take skills: List<Text>) {
  team.regions[id.region].people[id.seat].skills = skills
}

pub fn set_on_call(edit team: Team, id: PersonId, hours: [Duty]) {
  team.regions[id.region].people[id.seat].on_call = rota_for(hours, 0)
}

// Does the same for hours as a scenario gives them, such as "08:00-10:00".
pub fn put_on_call(edit team: Team, id: PersonId, hours: Str) {
  entry = parse_shift(hours) else panic("a test's hours are valid")
  team.regions[id.region].people[id.seat].on_call = Rota([entry], 0)
}

// The small team, in which Bo has these hours, and is the only one who can take Aiko's incidents.
pub fn only_bo(shifts: [Duty], on_call: Str? = none) -> Team {
  var team = small_team()
  for id in [cleo, dev] { set_skills(edit team, id, []) }
  set_shifts(edit team, bo, shifts)
  if on_call is some(hours) { put_on_call(edit team, bo, hours) }
  team
}

// One of Aiko's incidents.
pub fn incident(id: Int, take group: Text? = none) -> Incident {
  Incident { id, name: "INC-{id}", skills: ["db"], group, first_holder: aiko, opened: 60, due: 600 }
}

pub fn ledger_of(region: Int, incidents: [Incident]) -> Ledger {
  var ledger = Ledger(region)
  for opened in incidents { ledger.learn(Record(opened)) }
  ledger
}

// An offer that Aiko's node makes at 07:00.
pub fn offer_of(number: Int, to: PersonId, incidents: [Incident]) -> Offer {
  records = incidents.map(opened => Record(opened))
  Offer { id: OfferId { region: 0, number }, from: aiko, to, records, starts: 420, expires: 435 }
}

pub fn acceptance_of(offer: Offer) -> Acceptance {
  var inbox = Inbox()
  _ = inbox.receive(small_team(), offer, Map(), 421)
  :accepted(yes) =
    inbox.answer(small_team(), offer, true, Map(), 425) else panic("the successor is fit")
  yes
}

// Each person has a region, and is on call until their shift starts at 09:00. All hold an incident
// of one group from 01:00, and only the person whom `takers` names for it has its skill.
pub fn night_of_holders(takers: [Int]) -> Scenario {
  var team = Team { regions: [], policy: Policy { ask_ahead: 480 } }, stories = List<Story>()
  for id, taker in takers {
    people: List<Person> = [person("P{id}", ["skill {id}"], 9, "09:00-17:00")]
    team.regions.push(Region { name: "R{id}", manager: "M{id}", people })
    first_holder = PersonId { region: id, seat: 0 }
    put_on_call(edit team, first_holder, "00:00-09:00")
    stories.push(Story {
      incident: Incident { ..incident(id, "pay"), skills: ["skill {taker}"], first_holder },
    })
  }

  habits = Map.of(team.everyone(), id => (id, Habits { replies_in: 4 }))
  Scenario { span: Span { start: 0, end: 600 }, team, habits, stories }
}

// Midnight to noon, with nothing going wrong.
pub fn calm_morning(take stories: List<Story>, take team: Team = small_team()) -> Scenario {
  habits = Map.of(team.everyone(), id => (id, Habits { replies_in: 4 }))
  Scenario { span: Span { start: 0, end: 720 }, team, habits, stories }
}
