// Who carried the load outside their shift.
import ./minutes { Minute }
import ./simulation { Simulation }
import ./team { PersonId, Presence }
import ./timeline { Stretch, Timeline }

// The lengths are in minutes.
pub data Load { person: PersonId, call_outs: Int, on_call: Int, off_shift: Int }

// Has a load for each person who held an open incident outside their shift, in the team's order.
pub fn loads(run: Simulation, all: [Timeline]) -> List<Load> {
  claim every load in result {
    load.on_call == minutes_held(all, load.person, :on_call).size
      and load.off_shift == minutes_held(all, load.person, :off_shift).size
  }

  claim every person in run.scenario.team.everyone() {
    result.any(load => load.person == person)
      == not (minutes_held(all, person, :on_call).is_empty()
        and minutes_held(all, person, :off_shift).is_empty())
  }

  called = called_out(run)
  run.scenario.team.everyone()
    .map(person => Load {
      person,
      call_outs: called.count(each => each == person),
      on_call: minutes_held(all, person, :on_call).size,
      off_shift: minutes_held(all, person, :off_shift).size,
    })
    .filter(load => load.on_call > 0 or load.off_shift > 0)
}

// Returns the successor of each handover that was written in their spell. An offer's `is_call_out`
// won't do, since their shift may have started by then.
fn called_out(run: Simulation) -> List<PersonId> {
  run.log.filter_map(logged => {
    :handed_over(offer) = logged.event else return none
    if run.scenario.team.person(offer.to).presence(logged.at) is :on_call { offer.to } else { none }
  })
}

fn minutes_held(all: [Timeline], person: PersonId, presence: Presence) -> Set<Minute> {
  claim every minute: Minute {
    result.has(minute)
      == any timeline in all { shows(timeline.stretches, person, presence, minute) }
  }

  var held = Set<Minute>()
  for timeline in all { add_minutes(edit held, timeline.stretches, person, presence) }

  held
}

fn add_minutes(edit held: Set<Minute>, stretches: [Stretch], person: PersonId, presence: Presence) {
  claim every minute: Minute {
    held.has(minute) == ((old held).has(minute) or shows(stretches, person, presence, minute))
  }

  for stretch in stretches {
    if stretch.holder != person or stretch.hindrances.presence != presence { continue }
    spec before = held
    for next in stretch.span.start..stretch.span.end {
      invariant every minute: Minute {
        held.has(minute) == (before.has(minute) or stretch.span.start <= minute < next)
      }

      held.add(next)
    }
  }
}

spec fn shows(stretches: [Stretch], person: PersonId, presence: Presence, minute: Minute) -> Bool {
  any stretch in stretches {
    stretch.span.has(minute)
      and stretch.holder == person
      and stretch.hindrances.presence == presence
  }
}
