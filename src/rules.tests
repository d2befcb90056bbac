// Tries NOTES.md's rules on the days that storms.tests draws. Most are judged by audit.tests.
import ./audit { audit, audit_waits }
import ./diary
import ./simulation
import ./storms { Mix, Storm, crossings, on_call_storm, one_at_a_time, reluctance, storm }

// The test runs once with an ambush, and once with a blackout.
fn each_disruption(drawn: Storm) -> Storm {
  if each(false, true) { drawn.with_ambush() } else { drawn.with_blackout() }
}

test "the rules hold through storms, which reach every kind of trouble" {
  set_time_limit(120s)
  var tally = Map<Text, Int>()
  for seed in 0..150 {
    for logged in audit(storm(seed)).log {
      match logged.event {
        :withdrawn(_, lapse) => tally.increment(lapse.name)
        :gave_way(_) => tally.increment("gave_way")
        :paged(page) => tally.increment(page.cause.name)
        :refused(_, refusal) => tally.increment(refusal.name)
        :handed_over(offer) =>
          tally.increment(if offer.incidents.size > 1 { "together" } else { "alone" })
        :released(_) => tally.increment("released")
        else => {}
      }
    }
  }

  expect tally.keys().sorted() == [
    "alone", "expired", "incidents_changed", "keeper_silent", "no_room", "no_successor",
    "notes_changed", "outcome_unknown", "released", "said_no", "together", "unconfirmed",
  ]
}

test "the rules hold when a node is cut off in the middle of a handover" {
  set_time_limit(120s)
  _ = audit(storm(each(150..350)).with_ambush())
}

test "the rules hold when nodes are down as a shift ends" {
  set_time_limit(120s)
  _ = audit(storm(each(350..450)).with_blackout())
}

test "the rules hold when shifts are back to back" {
  set_time_limit(120s)
  _ = audit(each_disruption(storm(each(450..500), Mix { is_relay: true })))
}

test "the rules hold when people are on call" {
  set_time_limit(120s)
  var call_outs = 0
  for seed in 500..560 {
    run = audit(on_call_storm(seed))
    call_outs += run.log.count(logged => logged.event is :handed_over(offer) and offer.is_call_out)
  }

  expect call_outs > 60
}

test "the rules hold when people are on call, and nodes are cut off or down" {
  set_time_limit(120s)
  _ = audit(each_disruption(on_call_storm(each(560..630))))
}

test "the rules hold when some incidents can wait, and go along with others that can't" {
  set_time_limit(120s)
  var taken_along = 0
  for seed in 630..690 {
    run = audit(on_call_storm(seed, has_marks: true))
    taken_along += run.log.count(logged => {
      logged.event is :handed_over(offer)
        and offer.is_call_out
        and offer.incidents.any(id => run.scenario.stories[id].incident.can_wait)
    })
  }

  expect taken_along > 0
}

test "the rules hold when some incidents can wait, and nodes are cut off or down" {
  set_time_limit(120s)
  _ = audit(each_disruption(on_call_storm(each(690..735), has_marks: true)))
}

test "the rules hold when most people say no all day" {
  set_time_limit(120s)
  var noes = 0
  for seed in 735..765 {
    noes += audit(reluctance(seed)).log
      .count(logged => logged.event is :refused(offer, :said_no) and offer.is_call_out)
  }

  expect noes > 100
}

// Rule 11.
test "marks change nothing, not even a page, until they spare someone a call-out" {
  set_time_limit(120s)
  seed = each(0..60)
  mix = Mix { is_relay: seed % 3 == 0, has_on_call: each(false, true) }
  var plain = storm(seed, mix).scenario
  var marked = storm(seed, Mix { ..mix, has_marks: true }).scenario
  first_spared = simulation.run(plain, seed).log
    .first_where(logged => {
      logged.event is :offered(offer)
        and offer.is_call_out
        and offer.incidents.all(id => marked.stories[id].incident.can_wait)
    })?.at

  if first_spared is some(at) {
    plain.span.end = at
    marked.span.end = at
  }

  expect diary.text_of(simulation.run(marked, seed)) == diary.text_of(simulation.run(plain, seed))
}

// Rule 12.
test "incidents that are never open together go the same way, whether or not they share a group" {
  set_time_limit(120s)
  seed = each(0..60)
  apart = one_at_a_time(seed).scenario
  var grouped = apart
  for edit story in grouped.stories { story.incident.group = "web" }
  expect simulation.run(grouped, seed).log == simulation.run(apart, seed).log
}

// Rule 13.
test "while nothing changes, offers never go on undoing each other's yeses" {
  set_time_limit(120s)
  seed = each(0..300)

  // Anyone who's asked says yes, so all is settled long before the shifts start.
  late =
    audit(crossings(seed)).log.filter(logged => logged.at >= 420 and logged.event is :offered(_))
  expect late.is_empty()
}

test "the rules hold when holders say yes to each other just as their shifts start" {
  set_time_limit(120s)
  seed = each(300..400)
  var drawn = crossings(seed)
  drawn.scenario.team.policy.ask_ahead = seed % 15
  _ = audit(drawn)
}

test "in fair weather, only a keeper pages, and nothing waits long while a colleague could take it" {
  set_time_limit(120s)
  seed = each(0..60)
  is_relay = each(false, true)
  (has_on_call, has_marks) = each((false, false), (true, false), (true, true))
  run = audit_waits(storm(seed, Mix { is_relay, has_on_call, has_marks }).in_fair_weather())
  expect not run.log.any(logged => logged.event is :paged(page) and page.cause is not :no_successor)
}
