// Who was responsible for each incident at every minute, and in what circumstances.
import ./escalation { Page }
import ./minutes { Minute, Span }
import ./record { IncidentId, Record }
import ./scenario { Scenario }
import ./simulation { Logged, Simulation }
import ./team { PersonId, RegionId }

// What may have kept the holder from working on it.
pub data Hindrances {
  is_off_shift: Bool = false,
  is_node_down: Bool = false,
  is_untold: Bool = false,
}

// A run of minutes with the same holder and hindrances. A page starts a new one.
pub data Stretch {
  span: Span,
  holder: PersonId,
  hindrances: Hindrances,
  accepted: Minute?,              // When the holder said yes, if this begins with their handover.
  pages: List<(RegionId, Page)>,  // Those sent in its first minute, and by which node.
}

pub data Timeline { record: Record, stretches: List<Stretch> }

pub fn all_of(run: Simulation) -> List<Timeline> {
  var news = List.filled(run.scenario.stories.size, News {})
  for logged in run.log {
    match logged.event {
      :paged(page) =>
        news[page.incident].pages.get_or_insert(logged.at, []).push((logged.region, page))
      :informed(id, _) => news[id].informed.push(logged.at)
      else => {}
    }
  }

  List.filled_by(news.size, id => {
    record = run.record(id)
    stretches = tenures(record, run.now).flat_map(tenure => divide(tenure, run.scenario, news[id]))
    Timeline { record, stretches }
  })
}

// What the nodes' logs add to an incident's record.
type News { pages: Map<Minute, List<(RegionId, Page)>> = Map(), informed: List<Minute> = [] }

// One person's unbroken time with an incident.
type Tenure {
  span: Span,
  holder: PersonId,
  accepted: Minute? = none,
  is_from_elsewhere: Bool = false,
}

fn tenures(record: Record, run_end: Minute) -> List<Tenure> {
  end = if record.is_open() { run_end } else { record.latest().at }
  var past = List<Tenure>()
  var current = Tenure {
    span: Span { start: record.incident.opened, end },
    holder: record.incident.first_holder,
  }

  for entry in record.entries {
    :handed_over(accepted) = entry.act else continue
    is_from_elsewhere = entry.holder.region != current.holder.region
    current.span.end = entry.at
    past.push(current)
    current = Tenure {
      span: Span { start: entry.at, end },
      holder: entry.holder,
      accepted,
      is_from_elsewhere,
    }
  }

  past + [current]
}

fn divide(tenure: Tenure, scenario: Scenario, news: News) -> List<Stretch> {
  holder = tenure.holder
  start = tenure.span.start
  told = if tenure.is_from_elsewhere { news.informed.first_where(at => at > start) } else { start }
  var stretches = List<Stretch>()
  for minute in start..tenure.span.end {
    pages = news.pages.get(minute) else []
    hindrances = Hindrances {
      is_off_shift: scenario.team.minutes_left(holder, minute) <= 0,
      is_node_down: scenario.is_down(holder.region, minute),
      is_untold: not (told is some(at) and at <= minute),
    }

    if edit stretches.last() is some(last) and last.hindrances == hindrances and pages.is_empty() {
      last.span.end = minute + 1
    } else {
      accepted = if minute == start { tenure.accepted } else { none }
      stretches.push(Stretch {
        span: Span { start: minute, end: minute + 1 },
        holder,
        hindrances,
        accepted,
        pages,
      })
    }
  }

  stretches
}
