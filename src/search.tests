import ./calendar { Duty, daily }
import ./fixtures {
  acceptance_of, aiko, bo, cleo, dev, incident, ledger_of, offer_of, only_bo, put_on_call,
  set_shifts, set_skills, small_team,
}
import ./record { Incident }

// Does a minute's work, and returns who was offered which incidents.
fn Search.step(
  edit self,
  ledger: Ledger,
  now: Minute,
  awaited: [Offer] = [],
  team: Team = small_team(),
) -> List<(PersonId, List<IncidentId>)> {
  _ = @withdraw_lapsed(team, ledger, awaited, now, is_standing: false)
  @make_offers(team, ledger, awaited, now)
    .map(offer => (offer.to, offer.records.map(record => record.id())))
}

fn first_offers(incidents: [Incident]) -> List<(PersonId, List<IncidentId>)> {
  var search = Search()
  search.step(ledger_of(0, incidents), 420)
}

test "an hour before the shift ends, one offer goes to whoever stays longest" {
  ledger = ledger_of(0, [incident(0)])
  var search = Search()
  expect search.step(ledger, 419).is_empty()
  expect search.step(ledger, 420) == [(bo, [0])]
  expect search.step(ledger, 434).is_empty()
}

test "related incidents go to someone with room for them all, or to nobody" {
  related = List.filled_by(4, id => incident(id, "pay"))
  expect first_offers(related[..3]) == [(cleo, [0, 1, 2])]
  expect first_offers(related).is_empty()
}

test "someone who holds a related incident is preferred" {
  held_by_dev = Incident { ..incident(1, "pay"), first_holder: dev }
  expect first_offers([incident(0, "pay"), held_by_dev]) == [(dev, [0])]
}

test "the last of the room goes to the running clock that's due soonest" {
  later = Incident { ..incident(0), effort: 3 }
  sooner = Incident { ..incident(1), effort: 3, due: 500 }
  expect first_offers([later, sooner]) == [(cleo, [1])]

  var ledger = ledger_of(0, [later, sooner]), search = Search()
  expect ledger.update(1, 100, :responded)
  expect search.step(ledger, 420) == [(cleo, [0])]
}

test "after silence another region is tried, and everyone has a turn" {
  ledger = ledger_of(0, [incident(0)])
  var search = Search()
  for turn, person in [bo, dev, cleo, bo, dev] {
    expect search.step(ledger, 420 + 15 * turn) == [(person, [0])]
  }
}

test "fresh notes go to the same person, but don't hide their silence" {
  var ledger = ledger_of(0, [incident(0)]), search = Search()
  for (now, person) in [(420, bo), (430, bo), (440, dev)] {
    expect ledger.update(0, now, :noted("more"))
    expect search.step(ledger, now) == [(person, [0])]
  }
}

test "someone who refused is left alone for a while" {
  ledger = ledger_of(0, [Incident { ..incident(0), skills: ["net"] }])
  var search = Search()
  expect search.step(ledger, 420) == [(cleo, [0])]
  search.note_refusal(small_team(), OfferId { region: 0, number: 1 }, :said_no, 425)
  expect search.step(ledger, 439).is_empty()
  expect search.step(ledger, 440) == [(cleo, [0])]
}

test "an offer's number isn't used again after a restart" {
  ledger = ledger_of(0, [incident(0)])
  var search = Search()
  _ = search.step(ledger, 420)
  search.restart()
  _ = search.step(ledger, 425)
  expect search.pending.keys() == [OfferId { region: 0, number: 2 }]
}

test "the holder's yes to a related incident withdraws an offer, until its outcome is known" {
  ledger = ledger_of(0, [incident(0, "pay")])
  beside_the_point = [
    offer_of(8, aiko, [incident(1, "vpn")]),
    offer_of(9, dev, [incident(2, "pay")]),
  ]
  var search = Search()
  expect search.step(ledger, 420, beside_the_point) == [(bo, [0])]
  expect search.step(ledger, 421, [offer_of(9, aiko, [incident(2, "pay")])]).is_empty()
  expect search.pending.is_empty()
  expect search.step(ledger, 422) == [(bo, [0])]
}

// Returns when Bo is first offered Aiko's incident and when that offer starts, if he's the only
// choice.
fn first_asked(shifts: [Duty], ask_ahead: Int = 30) -> (Minute, Minute)? {
  var team = only_bo(shifts), search = Search()
  team.policy.ask_ahead = ask_ahead
  ledger = ledger_of(0, [incident(0)])
  for now in 400..500 {
    if search.make_offers(team, ledger, [], now) is [offer] { return (now, offer.starts) }
  }

  none
}

test "someone is asked ahead if they start by the holder's end, and stay long enough from then" {
  expect first_asked([daily(480, 600)]) == (450, 480)
  expect first_asked([daily(480, 599)]) is none
  expect first_asked([daily(481, 900)]) == (481, 481)
  expect first_asked([daily(480, 900)], ask_ahead: 0) == (480, 480)
  expect first_asked([daily(480, 900)], ask_ahead: 10_080) == (420, 480)
  expect first_asked([daily(480, 615)], ask_ahead: 1) == (479, 480)
  expect first_asked([daily(480, 613)], ask_ahead: 1) is none
  expect first_asked([daily(0, 455), daily(460, 465), daily(470, 900)]) == (440, 470)
}

test "someone on shift is asked first, even in a silent region, but everyone has a turn" {
  var team = small_team(), search = Search()
  set_shifts(edit team, bo, [daily(480, 960)])
  team.policy.ask_ahead = 60
  team.regions[2].people.push(team.person(dev))
  ledger = ledger_of(0, [incident(0)])
  asked = List.filled_by(4, turn => search.step(ledger, 420 + 15 * turn, team: team)[0].0)
  expect asked == [cleo, dev, PersonId { region: 2, seat: 1 }, bo]
}

test "a standing yes keeps its room, and its giver is the first to see fresh notes" {
  var team = only_bo([daily(480, 960)]), search = Search()
  team.policy.ask_ahead = 60
  var ledger = ledger_of(0, [Incident { ..incident(0), effort: 2 }])
  search.note_early_yes(acceptance_of(search.make_offers(team, ledger, [], 420)[0]))
  ledger.learn(Record(incident(1)))
  expect search.step(ledger, 440, team: team).is_empty()

  expect ledger.update(0, 470, :noted("more"))
  lapsed = search.withdraw_lapsed(team, ledger, [], 470, is_standing: true)
  expect lapsed.map(((_, lapse)) => lapse) == [:notes_changed]

  // He's still first once Cleo and Dev, who are on shift, could take it.
  team = small_team()
  set_shifts(edit team, bo, [daily(480, 960)])
  expect search.step(ledger, 470, team: team)[0] == (bo, [0])
}

// Only Bo has the skill for Aiko's incidents, and he's on call until his shift.
fn bo_on_call(starts: Minute = 1200) -> Team {
  only_bo([daily(starts, starts + 200)], on_call: "00:00-24:00")
}

// Aiko's incident was escalated at 470.
fn escalated() -> Ledger {
  var ledger = ledger_of(0, [incident(0, "pay")])
  expect ledger.update(0, 470, :escalated)
  ledger
}

// Returns when a fresh search's offer starts, and whether it's a call-out.
fn terms(team: Team, ledger: Ledger, now: Minute) -> (Minute, Bool)? {
  var search = Search()
  search.make_offers(team, ledger, [], now).first().map(offer => (offer.starts, offer.is_call_out))
}

test "a call-out needs all of the group escalated, for the holder's latest shift" {
  team = bo_on_call()
  expect terms(team, escalated(), 470) == (470, true)
  expect terms(team, ledger_of(0, [incident(0)]), 500) is none
  expect terms(team, escalated(), 1440 + 470) is none

  var ledger = escalated()
  ledger.learn(Record(incident(1, "pay")))
  expect terms(team, ledger, 470) is none
}

test "a call-out needs the holder's next shift or spell to be min_stay away" {
  var team = bo_on_call(starts: 100)
  ledger = escalated()
  expect terms(team, ledger, 1320) == (1320, true) and terms(team, ledger, 1321) is none

  put_on_call(edit team, aiko, "10:00-10:01")
  expect terms(team, ledger, 480) == (480, true) and terms(team, ledger, 481) is none
}

test "whoever can be asked ahead is asked that way" {
  (starts, expected) = each((480, (480, false)), (481, (470, true)))
  expect terms(bo_on_call(starts), escalated(), 470) == expected
}

test "someone whose shift alone is too short to be asked ahead may be called out" {
  var team = bo_on_call(starts: 480)
  team.policy.reply_timeout = 5
  team.policy.min_stay = 201
  expect terms(team, escalated(), 470) == (470, true)
}

test "someone on shift is asked first, then ahead, then on call, and everyone has a turn" {
  var team = bo_on_call(), search = Search()
  ledger = escalated()
  team.policy.reply_timeout = 2
  for id in [cleo, dev] { set_skills(edit team, id, ["db"]) }
  set_shifts(edit team, cleo, [daily(480, 960)])
  asked = List.filled_by(4, turn => search.step(ledger, 470 + 2 * turn, team: team)[0].0)
  expect asked == [dev, cleo, bo, dev]
}

test "from a spell, someone is asked for the first of their shifts that's long enough" {
  (shifts, starts): (List<Duty>, Minute) = each(
    ([daily(400, 700), daily(800, 1000)], 500),
    ([daily(400, 700), daily(800, 810)], 500),
    ([daily(400, 600), daily(650, 660), daily(700, 820), daily(900, 1100)], 700),
  )

  var team = only_bo(shifts)
  team.policy.ask_ahead = 600
  put_on_call(edit team, aiko, "08:00-20:00")
  expect terms(team, ledger_of(0, [incident(0)]), 500) == (starts, false)
}

test "a group is called out whole, unless all of it can wait" {
  marks = [each(false, true), each(false, true)]
  group = List.filled_by(2, id => Incident { ..incident(id, "pay"), can_wait: marks[id] })
  var ledger = ledger_of(0, group), search = Search()
  for id in 0..2 { expect ledger.update(id, 470, :escalated) }
  offers = search.step(ledger, 470, team: bo_on_call())
  if marks == [true, true] { expect offers.is_empty() } else { expect offers == [(bo, [0, 1])] }
}

test "someone else's related incident is no reason to call out for one that can wait" {
  held_by_dev = Incident { ..incident(1, "pay"), first_holder: dev }
  var ledger = ledger_of(0, [Incident { ..incident(0, "pay"), can_wait: true }, held_by_dev])
  expect ledger.update(0, 470, :escalated)
  expect terms(bo_on_call(), ledger, 470) is none
}

test "a no counts for as long as an incident that it was about is in the offer" {
  group = List.filled_by(3, id => Incident { ..incident(id, "pay"), skills: ["net"] })
  var ledger = ledger_of(0, group[..2]), search = Search()
  expect search.step(ledger, 420) == [(cleo, [0, 1])]
  search.note_refusal(small_team(), OfferId { region: 0, number: 1 }, :said_no, 425)
  ledger.learn(Record(group[2]))

  first = each(0, 1)
  expect ledger.update(first, 426, :resolved) and search.step(ledger, 426).is_empty()
  expect ledger.update(1 - first, 427, :resolved) and search.step(ledger, 427) == [(cleo, [2])]
}

test "silence is timed from the first offer of an incident that's still open" {
  var ledger = ledger_of(0, [incident(0, "pay")]), search = Search()
  expect search.step(ledger, 420) == [(bo, [0])]
  ledger.learn(Record(incident(1, "pay")))
  expect search.step(ledger, 430) == [(bo, [0, 1])]

  (resolved, next) = each((0, bo), (1, dev))
  expect ledger.update(resolved, 436, :resolved)
  expect search.step(ledger, 436) == [(next, [1 - resolved])]
}
