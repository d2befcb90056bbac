// Who carried the load outside their shift.
import ./minutes { Minute }
import ./simulation { Simulation }
import ./team { PersonId, Presence }
import ./timeline { Timeline }

// The lengths are in minutes.
pub data Load { person: PersonId, call_outs: Int, on_call: Int, off_shift: Int }

// Has a load for each person who held an open incident outside their shift, in the team's order.
pub fn loads(run: Simulation, all: [Timeline]) -> List<Load> {
  called = called_out(run)
  run.scenario.team.everyone()
    .map(person => Load {
      person,
      call_outs: called.count(each => each == person),
      on_call: minutes_held(all, person, :on_call).size,
      off_shift: minutes_held(all, person, :off_shift).size,
    })
    .filter(load => load.on_call > 0 or load.off_shift > 0)
}

// Returns the successor of each handover that was written in their spell. An offer's `is_call_out`
// won't do, since their shift may have started by then.
fn called_out(run: Simulation) -> List<PersonId> {
  run.log.filter_map(logged => {
    :handed_over(offer) = logged.event else return none
    if run.scenario.team.person(offer.to).presence(logged.at) is :on_call { offer.to } else { none }
  })
}

fn minutes_held(all: [Timeline], person: PersonId, presence: Presence) -> Set<Minute> {
  var held = Set<Minute>()
  for timeline in all {
    for stretch in timeline.stretches {
      if stretch.holder != person or stretch.hindrances.presence != presence { continue }
      for minute in stretch.span.start..stretch.span.end { held.add(minute) }
    }
  }

  held
}
