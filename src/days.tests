// The one way in which main.tests writes a scenario. These records mirror the file's format, and
// share no code with its reader. A field that's none is left out, so the reader's default applies.
import json { Json }

// A time such as "09:30" is on Monday 2027-01-11. One on another day is written in full.
pub data Day is Json {
  from: Text = "00:00",
  until: Text,
  policy: Policy? = none,
  regions: List<Region>,
  incidents: List<Incident>,
  outages: List<Outage>? = none,
  link_faults: List<LinkFault>? = none,
}

pub data Policy { handover_lead: Int? = none, ask_ahead: Int? = none }
pub data Region { name: Text, manager: Text, utc_offset: Text = "+00:00", people: List<Person> }

pub data Person {
  name: Text,
  shifts: List<Text>,
  on_call: List<Text>? = none,
  limit: Int = 5,
  skills: List<Text>? = none,
  silent: List<Window>? = none,
  declines: List<Window>? = none,
}

pub data Incident {
  name: Text,
  holder: Text,
  opened: Text,
  due: Text,
  group: Text? = none,
  can_wait: Bool? = none,
  skills: List<Text>? = none,
  effort: Int? = none,
  notes: List<Note>? = none,
  responded: Text? = none,
  resolved: Text? = none,
}

pub data Note { at: Text, text: Text }
pub data Window { from: Text, until: Text }
pub data Outage { region: Text, from: Text, until: Text }
pub data LinkFault { sender: Text, receiver: Text, from: Text, until: Text, delay: Int? = none }

pub fn tokyo(take people: List<Person>) -> Region {
  Region { name: "Tokyo", manager: "Emi", people }
}

pub fn lisbon(take people: List<Person>) -> Region {
  Region { name: "Lisbon", manager: "Luis", people }
}

pub fn denver(take people: List<Person>) -> Region {
  Region { name: "Denver", manager: "Dee", people }
}

pub fn east(take people: List<Person>) -> Region { Region { name: "E", manager: "Em", people } }
pub fn west(take people: List<Person>) -> Region { Region { name: "W", manager: "Wm", people } }

pub fn far_west(take people: List<Person>) -> Region { Region { name: "X", manager: "Xm", people } }

pub fn Day.as_file(self) -> Text {
  json.encode(self)
    .split('"')
    .map(piece => if is_time_of_day(piece) { "2027-01-11 {piece}" } else { Text(piece) })
    .join("\"")
}

fn is_time_of_day(text: Str) -> Bool { text.bytes is ['0'..='2', _, ':', _, _] }
