// All that happened in a run, in order, as text.
import unicode
import ./message { Event }
import ./minutes { Minute }
import ./offer { Summary }
import ./record { IncidentId }
import ./report
import ./scenario { Scenario }
import ./simulation { Simulation }
import ./team { PersonId, RegionId }

type Line { at: Minute, region: RegionId, text: Text }

pub fn text_of(run: Simulation) -> Text {
  given = run.scenario
  events = run.log.map(logged => Line {
    at: logged.at,
    region: logged.region,
    text: describe(given, logged.region, logged.event),
  })

  rows: List<List<Text>> = (outages(given) + openings(given) + events)
    .sorted_by(line => line.at)
    .map(line => [minutes.format(line.at), given.team.regions[line.region].name, line.text])
  unicode.format_table(rows, [])
}

// Outages may overlap, so this looks for the minutes in which a node's state changes.
fn outages(given: Scenario) -> List<Line> {
  var lines = List<Line>()
  for region in 0..given.team.regions.size {
    var was_down = false
    for at in given.span.start..given.span.end {
      if given.is_down(region, at) == was_down { continue }
      lines.push(Line {
        at,
        region,
        text: if was_down { "the node is back" } else { "the node goes down" },
      })

      was_down = not was_down
    }
  }

  lines
}

fn openings(given: Scenario) -> List<Line> {
  given.stories.map(story => {
    incident = story.incident
    text = "{incident.name} opens with {name_of(given, incident.first_holder)}"
    Line { at: incident.opened, region: incident.first_holder.region, text }
  })
}

fn describe(given: Scenario, region: RegionId, event: Event) -> Text {
  match event {
    :updated(id, holder, update) => {
      person = name_of(given, holder)
      match update {
        :noted(note) => "{person} notes on {title(given, id)}: {on_one_line(note)}"
        :responded => "{person} responds to {title(given, id)}"
        :escalated => "{person} escalates {title(given, id)}"
        :resolved => "{person} resolves {title(given, id)}"
      }
    }
    :offered(offer) => {
      ending = if offer.is_call_out { " (on call)" } else { "" }
      "{label(given, offer)}: {name_of(given, offer.from)} offers {titles(given, offer)} to {name_of(given, offer.to)}{ending}"
    }
    :asked(offer) => about_successor(given, offer, "is asked")
    :accepted(offer) => about_successor(given, offer, "accepts")
    :refused(offer, refusal) => about_successor(given, offer, refusal.reason)
    :withdrawn(offer, lapse) => "{label(given, offer)}: withdrawn, as {lapse.reason}"
    :gave_way(offer) => "{label(given, offer)}: withdrawn, as another holder's offer goes first"
    :handed_over(offer) =>
      about_successor(given, offer, "is now responsible for {titles(given, offer)}")
    :released(offer) => about_successor(given, offer, "is told that the acceptance didn't count")
    :informed(id, holder) => "{name_of(given, holder)} is told that {title(given, id)} is theirs"
    :paged(page) => "{title(given, page.incident)} is {report.escalation(given.team, region, page)}"
  }
}

// The table shows any other control character as U+FFFD.
fn on_one_line(note: Str) -> Text {
  note.replace("\r\n", " ").replace("\r", " ").replace("\n", " ").replace("\t", " ")
}

fn about_successor(given: Scenario, offer: Summary, news: Str) -> Text {
  "{label(given, offer)}: {name_of(given, offer.to)} {news}"
}

fn label(given: Scenario, offer: Summary) -> Text {
  "{given.team.regions[offer.id.region].name}#{offer.id.number}"
}

fn name_of(given: Scenario, id: PersonId) -> Str { given.team.person(id).name }
fn title(given: Scenario, id: IncidentId) -> Str { given.stories[id].incident.name }

fn titles(given: Scenario, offer: Summary) -> Text {
  offer.incidents.map(id => title(given, id)).join(", ")
}
