// Timelines as text.
import unicode
import ./cover { Load }
import ./minutes { Minute, day, format, format_length }
import ./page { Page }
import ./record { Record }
import ./team { PersonId, RegionId, Team }
import ./timeline { Response, Stretch, Timeline }

pub fn timelines(team: Team, all: [Timeline]) -> Text {
  (all.map(timeline => section(team, timeline)) + [summary(all)]).join("\n")
}

// Lists each incident that was open in this minute.
pub fn holders_at(team: Team, all: [Timeline], minute: Minute) -> Text {
  rows = all.filter_map(timeline => holder_row(team, timeline, minute))
  if rows.is_empty() { "No incident was open.\n" } else { unicode.format_table(rows, []) }
}

fn holder_row(team: Team, timeline: Timeline, minute: Minute) -> List<Text>? {
  claim if minute < timeline.until {
    match timeline.record.holder_at(minute) {
      some(holder) => result is some([name, responsible, _, _])
        and name == timeline.record.incident.name
        and responsible == person(team, holder)
      none => result is none
    }
  }

  record = timeline.record
  stretch = try timeline.stretch_at(minute)
  [
    record.incident.name,
    person(team, stretch.holder),
    clock(record, timeline.response, minute),
    hindrances(stretch).join("; "),
  ]
}

pub fn cover_table(team: Team, loads: [Load]) -> Text {
  if loads.is_empty() { return "Nobody held an incident outside their shift.\n" }
  var rows: List<List<Text>> = [["Person", "Call-outs", "On call", "Off shift"]]
  for load in loads {
    rows.push([
      person(team, load.person),
      "{load.call_outs}",
      format_length(load.on_call),
      format_length(load.off_shift),
    ])
  }

  unicode.format_table(rows, [])
}

fn section(team: Team, timeline: Timeline) -> Text {
  record = timeline.record
  var rows: List<List<Text>> = [["", "From (UTC)", "Until", "Responsible", "Clock"]]
  for stretch in timeline.stretches {
    start = stretch.span.start
    rows.push([
      "",
      format(start),
      format_near(stretch.span.end, start),
      person(team, stretch.holder),
      clock(record, timeline.response, start),
      remarks(team, stretch).join("; "),
    ])
  }

  title = heading(record, timeline.response, timeline.until)
  "{title}\n{unicode.format_table(rows, [:left, :left, :right])}"
}

fn heading(record: Record, response: Response?, run_end: Minute) -> Text {
  incident = record.incident
  group = if incident.group is some(name) { " [{name}]" } else { "" }
  verdict = match response?.given {
    some(at) if at <= incident.due => "met with {format_length(incident.due - at)} to spare"
    some(at) => "missed by {format_length(at - incident.due)}"
    none if incident.due < run_end => "missed, and none yet"
    none => "none yet"
  }

  delay = if response is some(late) and late.recorded > late.given {
    " (recorded {format(late.recorded)})"
  } else {
    ""
  }

  state = if record.is_open() { "still open" } else { "resolved" }
  mark = if incident.can_wait { "; can wait" } else { "" }
  "{incident.name}{group}: {state}{mark}; response due {format(incident.due)}, {verdict}{delay}"
}

// The response clock depends on when the incident is due, and not on who holds it.
fn clock(record: Record, response: Response?, minute: Minute) -> Text {
  if response?.given is some(at) and at <= minute { return "stopped" }
  left = record.incident.due - minute
  if left >= 0 { "{format_length(left)} left" } else { "{format_length(-left)} over" }
}

fn remarks(team: Team, stretch: Stretch) -> List<Text> {
  var words = List<Text>()
  if stretch.accepted is some(at) { words.push("accepted {format_near(at, stretch.span.start)}") }
  words
    + hindrances(stretch)
    + stretch.pages.map(((region, page)) => escalation(team, region, page))
}

fn hindrances(stretch: Stretch) -> List<Text> {
  var words = List<Text>()
  match stretch.hindrances.presence {
    :on_shift => {}
    :on_call => words.push("on call")
    :off_shift => words.push("off shift")
  }

  if stretch.hindrances.is_node_down { words.push("node down") }
  if stretch.hindrances.is_untold { words.push("not told yet") }
  words
}

pub fn escalation(team: Team, region: RegionId, page: Page) -> Text {
  place = team.regions[page.holder.region].name
  why = match page.cause {
    :no_successor | :keeper_late => "no successor"
    :unconfirmed => "{place} hasn't confirmed"
    :keeper_silent => "no word from {place}"
    :outcome_unknown => "{team.person(page.holder).name} may have taken over"
  }

  "ESCALATED to {team.regions[region].manager} ({why})"
}

fn summary(all: [Timeline]) -> Text {
  handovers = all.sum(each => each.stretches.count(stretch => stretch.accepted is not none))
  escalated = all.count(each => each.stretches.any(stretch => not stretch.pages.is_empty()))
  open = all.count(each => each.record.is_open())
  incidents = all.size.with_noun("incident", "incidents")
  "{incidents}, {escalated} escalated, {open} still open; {handovers.with_noun("handover", "handovers")}\n"
}

pub fn person(team: Team, id: PersonId) -> Text {
  "{team.person(id).name} ({team.regions[id.region].name})"
}

// Leaves out the date if it's the same as the other time's.
fn format_near(minute: Minute, other: Minute) -> Text {
  if minute.floor_div(day) == other.floor_div(day) {
    minutes.format_time_of_day(minute)
  } else {
    format(minute)
  }
}
