// Who was responsible for each incident at every minute, and in what circumstances.
import ./minutes { Minute, Span }
import ./page { Page }
import ./record { IncidentId, Record, entries_are_in_order }
import ./scenario { Scenario, Story }
import ./simulation { Logged, Simulation }
import ./team { PersonId, Presence, RegionId }

// What may have kept the holder from working on it.
pub data Hindrances {
  presence: Presence = :on_shift,
  is_node_down: Bool = false,
  is_untold: Bool = false,
}

// A run of minutes with the same holder and hindrances. A page starts a new one.
pub data Stretch {
  span: Span,
  holder: PersonId,
  hindrances: Hindrances,
  accepted: Minute?,              // When the holder said yes, if this begins with their handover.
  pages: List<(RegionId, Page)>,  // Those sent in its first minute, and by which node.
}

// The clock stops when a response is given. It may have had to wait to be recorded.
pub data Response { given: Minute, recorded: Minute }

// One that was never recorded doesn't count.
fn response_to(story: Story, record: Record) -> Response? {
  recorded = try record.responded()
  Response { given: story.responded() else panic("only a story's steps are recorded"), recorded }
}

// `until` is when the run ended.
pub type Timeline {
  pub readonly record: Record,
  pub readonly until: Minute,
  pub readonly response: Response?,
  pub readonly stretches: List<Stretch>,
}
  // Each minute in which it was open is in exactly one stretch, which names the record's holder.
  claim are_in_order(@stretches)
  claim every minute in @record.incident.opened..@until {
    if @record.holder_at(minute) is not none { cover(@stretches, minute) }
  }
  claim every stretch in @stretches { holds_throughout(@record, stretch.holder, stretch.span) }

spec fn are_in_order(stretches: [Stretch]) -> Bool {
  every j, later in stretches {
    later.span.start < later.span.end
      and every i in 0..j { stretches[i].span.end <= later.span.start }
  }
}

spec fn cover(stretches: [Stretch], minute: Minute) -> Bool {
  any stretch in stretches { stretch.span.has(minute) }
}

spec fn holds_throughout(record: Record, holder: PersonId, span: Span) -> Bool {
  every minute in span.start..span.end { record.holder_at(minute) == holder }
}

fn Timeline.new(take record: Record, until: Minute, scenario: Scenario, news: News) -> Timeline {
  claim result.record == record and result.until == until

  var stretches = List<Stretch>()
  all = tenures(record, until)
  for done, tenure in all {
    invariant every stretch in stretches {
      done == all.size or stretch.span.end <= all[done].span.start
    }

    invariant done == 0
      or every minute in record.incident.opened..all[done - 1].span.end { cover(stretches, minute) }

    stretches.append(divide(tenure, scenario, news))
  }

  response = response_to(scenario.stories[record.id()], record)
  Timeline { record, until, response, stretches }
}

// Returns none if the incident wasn't open in that minute.
pub fn Timeline.stretch_at(self, minute: Minute) -> read Stretch? {
  claim if minute < @until { result?.holder == @record.holder_at(minute) }

  @stretches.first_where(stretch => stretch.span.has(minute))
}

pub fn all_of(run: Simulation) -> List<Timeline> {
  claim result.size == run.scenario.stories.size
  claim every id, timeline in result {
    timeline.record == run.record(id) and timeline.until == run.now
  }

  var news = List.filled(run.scenario.stories.size, News {})
  for logged in run.log {
    match logged.event {
      :paged(page) =>
        news[page.incident].pages.get_or_insert(logged.at, []).push((logged.region, page))
      :informed(id, _) => news[id].informed.push(logged.at)
      else => {}
    }
  }

  List.filled_by(news.size, id => Timeline(run.record(id), run.now, run.scenario, news[id]))
}

// What the nodes' logs add to an incident's record.
type News { pages: Map<Minute, List<(RegionId, Page)>> = Map(), informed: List<Minute> = [] }

// One person's unbroken time with an incident.
type Tenure {
  span: Span,
  holder: PersonId,
  accepted: Minute? = none,
  is_from_elsewhere: Bool = false,
}

fn tenures(record: Record, run_end: Minute) -> List<Tenure> {
  // They run without a break from the opening to the resolution, or else to the end of the run.
  claim result.size > 0 and result[0].span.start == record.incident.opened
  claim every i in 1..result.size {
    result[i - 1].span.start <= result[i - 1].span.end
      and result[i - 1].span.end == result[i].span.start
  }

  claim result[result.size - 1].span.end
    == if record.is_open() { run_end } else { record.latest().at }
  claim every tenure in result { holds_throughout(record, tenure.holder, tenure.span) }

  end = if record.is_open() { run_end } else { record.latest().at }
  var past = List<Tenure>()
  var current = Tenure {
    span: Span { start: record.incident.opened, end },
    holder: record.incident.first_holder,
  }

  for done, entry in record.entries {
    spec previous = record.entries[max(done - 1, 0)]

    invariant current.holder == previous.holder and current.span.end == end
    invariant current.span.start <= previous.at
    invariant every minute in current.span.start..previous.at {
      record.holder_at(minute) == current.holder
    }

    invariant (if past.is_empty() { current } else { past[0] }).span.start == record.incident.opened

    // Each tenure ends where the next begins.
    invariant every i, tenure in past {
      tenure.span.start <= tenure.span.end
        and tenure.span.end == (if i + 1 < past.size { past[i + 1] } else { current }).span.start
    }

    invariant every tenure in past { holds_throughout(record, tenure.holder, tenure.span) }

    proof entries_are_in_order(record, 0, max(done - 1, 0))
    :handed_over(accepted) = entry.act else continue
    is_from_elsewhere = entry.holder.region != current.holder.region
    current.span.end = entry.at
    past.push(current)
    current = Tenure {
      span: Span { start: entry.at, end },
      holder: entry.holder,
      accepted,
      is_from_elsewhere,
    }
  }

  past + [current]
}

fn divide(tenure: Tenure, scenario: Scenario, news: News) -> List<Stretch> {
  claim are_in_order(result)
  claim every minute in tenure.span.start..tenure.span.end { cover(result, minute) }
  claim every stretch in result {
    stretch.holder == tenure.holder
      and tenure.span.start <= stretch.span.start
      and stretch.span.end <= tenure.span.end
  }

  holder = tenure.holder
  start = tenure.span.start
  told = if tenure.is_from_elsewhere { news.informed.first_where(at => at > start) } else { start }
  var stretches = List<Stretch>()
  for minute in start..tenure.span.end {
    invariant every stretch in stretches {
      stretch.holder == holder and start <= stretch.span.start and stretch.span.end <= minute
    }

    pages = news.pages.get(minute) else []
    hindrances = Hindrances {
      presence: scenario.team.person(holder).presence(minute),
      is_node_down: scenario.is_down(holder.region, minute),
      is_untold: not (told is some(at) and at <= minute),
    }

    if edit stretches.last() is some(last) and last.hindrances == hindrances and pages.is_empty() {
      last.span.end = minute + 1
    } else {
      accepted = if minute == start { tenure.accepted } else { none }
      stretches.push(Stretch {
        span: Span { start: minute, end: minute + 1 },
        holder,
        hindrances,
        accepted,
        pages,
      })
    }
  }

  stretches
}
