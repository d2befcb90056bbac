// Reads a scenario from JSON. README.md describes the format.
import json { Json }
import ./minutes { Span, Time }
import ./network { Effect, Fault, Quality }
import ./record { Incident }
import ./rota { Rota, Shift }
import ./scenario { Habits, Outage, Scenario, Step, Story }
import ./team { Person, PersonId, Policy, Region, RegionId, Team }

pub data Invalid { message: Text }

type Name = Text where is_name(it), "must be a name on one line"

fn is_name(text: Str) -> Bool {
  not text.is_blank()
    and not text.char_list().any(char => char.is_unsafe_to_print() or char is '\n' | '\t')
}

data File is Json {
  from: Time,
  until: Time,
  regions: List<RegionEntry>,
  incidents: List<IncidentEntry>,
  policy: Policy = Policy {},
  network: Quality = Quality {},
  outages: List<OutageEntry> = [],
  link_faults: List<FaultEntry> = [],
}

data RegionEntry { name: Name, utc_offset: Text, manager: Name, people: List<PersonEntry> }

data PersonEntry {
  name: Name,
  shifts: List<Text>,
  on_call: List<Text> = [],
  limit: u32,
  skills: List<Text> = [],
  replies_in: Positive = 4,
  silent: List<Window> = [],
  declines: List<Window> = [],
}

data IncidentEntry {
  name: Name,
  holder: Name,
  opened: Time,
  due: Time,
  skills: List<Text> = [],
  effort: Positive = 1,
  group: Name? = none,
  can_wait: Bool = false,
  notes: List<Note> = [],
  responded: Time? = none,
  resolved: Time? = none,
}

type Positive = u32 where it >= 1
data Note { at: Time, text: Text }
data Window { from: Time, until: Time }
data OutageEntry { region: Name, from: Time, until: Time }

data FaultEntry {
  sender: Name? = none,
  receiver: Name? = none,
  from: Time,
  until: Time,
  delay: u32? = none,
}

pub fn parse(source: [u8]) -> Scenario {
  file = json.decode_strict<File>(source) catch e { fail Invalid { message: "{e}" } }
  span = span_of(file.from, file.until)
  team = Team { regions: file.regions.map(entry => region_of(entry)), policy: file.policy }
  regions =
    directory("region", List.filled_by(team.regions.size, id => (team.regions[id].name, id)))
  people = directory("person", team.everyone().map(id => (team.person(id).name, id)))
  _ = directory("incident", file.incidents.map(entry => (Text(entry.name), ())))

  var stories = List<Story>()
  for id, entry in file.incidents {
    stories.push(Story { incident: incident_of(entry, id, people, span), steps: steps_of(entry) })
  }

  Scenario {
    span,
    team,
    habits: Map.of(team.everyone(), id => (id, habits_of(file.regions[id.region].people[id.seat]))),
    stories,
    quality: file.network,
    faults: file.link_faults.map(entry => fault_of(entry, regions)),
    outages: file.outages.map(entry => {
      Outage { region: regions.find(entry.region), during: span_of(entry.from, entry.until) }
    }),
  }
}

// The ids of one kind of thing, by name.
type Directory<T> { kind: Text, ids: Map<Text, T> }

fn directory<T: Plain>(kind: Str, named: [(Text, T)]) -> Directory<T> {
  var ids = Map<Text, T>()
  for (name, id) in named {
    if ids.has(name) {
      fail Invalid { message: "more than one {kind} is named {name}" }
    }

    ids[name] = id
  }

  Directory { kind, ids }
}

fn Directory.find<T: Plain>(self, name: Str) -> T {
  @ids.get(name) else fail Invalid { message: "no {@kind} is named {name}" }
}

fn span_of(from: Time, until: Time) -> Span {
  if until.minute <= from.minute {
    fail Invalid { message: "until {until} isn't after from {from}" }
  }

  Span { start: from.minute, end: until.minute }
}

fn invalid(name: Str, problem: Str) -> Invalid { Invalid { message: "{name}: {problem}" } }

fn region_of(entry: RegionEntry) -> Region {
  utc_offset = minutes.parse_offset(entry.utc_offset)
    else fail invalid(entry.name, "utc_offset must look like +05:30")
  people = entry.people.map(person => person_of(person, utc_offset))
  Region { name: entry.name, manager: entry.manager, people }
}

fn person_of(entry: PersonEntry, utc_offset: Int) -> Person {
  if entry.shifts.is_empty() { fail invalid(entry.name, "needs a shift") }
  shifts = hours_of(entry.shifts, entry.name, "a shift")
  on_call = hours_of(entry.on_call, entry.name, "an entry of on_call")
  Person {
    name: entry.name,
    skills: entry.skills,
    limit: entry.limit,
    rota: Rota(shifts, utc_offset),
    on_call: if on_call.is_empty() { none } else { Rota(on_call, utc_offset) },
  }
}

fn hours_of(entries: [Text], person: Str, kind: Str) -> List<Shift> {
  entries.map(text => {
    rota.parse_shift(text) else fail invalid(person, "{kind} must look like Mon-Fri 09:00-17:00")
  })
}

fn habits_of(entry: PersonEntry) -> Habits {
  Habits {
    replies_in: entry.replies_in,
    silent: entry.silent.map(window => span_of(window.from, window.until)),
    declines: entry.declines.map(window => span_of(window.from, window.until)),
  }
}

fn incident_of(entry: IncidentEntry, id: Int, people: Directory<PersonId>, run: Span) -> Incident {
  if not run.has(entry.opened.minute) { fail invalid(entry.name, "must open during the run") }
  if entry.due.minute < entry.opened.minute { fail invalid(entry.name, "is due before it opens") }
  Incident {
    id,
    name: entry.name,
    skills: entry.skills,
    effort: entry.effort,
    group: entry.group,
    can_wait: entry.can_wait,
    first_holder: people.find(entry.holder),
    opened: entry.opened.minute,
    due: entry.due.minute,
  }
}

fn steps_of(entry: IncidentEntry) -> List<Step> {
  var steps = entry.notes.map(note => Step { at: note.at.minute, update: :noted(note.text) })
  if entry.responded is some(time) { steps.push(Step { at: time.minute, update: :responded }) }
  if entry.resolved is some(time) {
    if steps.any(step => step.at > time.minute) {
      fail invalid(entry.name, "is updated after it's resolved")
    }

    steps.push(Step { at: time.minute, update: :resolved })
  }

  if steps.any(step => step.at < entry.opened.minute) {
    fail invalid(entry.name, "is updated before it opens")
  }

  steps.sorted_by(step => step.at)
}

fn fault_of(entry: FaultEntry, regions: Directory<RegionId>) -> Fault {
  if entry.sender is some(name) and entry.receiver == name {
    fail invalid(name, "has no link to itself")
  }

  Fault {
    sender: entry.sender.map(name => regions.find(name)),
    receiver: entry.receiver.map(name => regions.find(name)),
    during: span_of(entry.from, entry.until),
    effect: if entry.delay is some(length) { :delayed(length) } else { :cut },
  }
}
