// Whole runs of the nodes. Times are minutes from midnight, and fixtures.tests says who works when.
// The helpers come first, and then the tests by subject.
import random
import ./calendar { Duty, daily, rota_for }
import ./fixtures {
  aiko, bo, calm_morning, cleo, dev, incident, night_of_holders, only_bo, put_on_call, set_on_call,
  set_shifts, set_skills,
}
import ./minutes { Span }
import ./network { Fault, Quality }
import ./page { Cause }
import ./record { Incident, Update }
import ./scenario { Habits, Outage, Step, Story }
import ./storms { on_call_storm }
import ./team { PersonId }

// The ranges that tests draw from.
type Overlap = Int where 0 <= it <= 90
type Delay = u32 where 1 <= it <= 4
type Thought = u32 where 1 <= it <= 6
type RingSize = Int where 2 <= it <= 7
type UpTo20 = Int where 1 <= it <= 20
type UpTo40 = Int where 1 <= it <= 40

fn one_incident() -> Scenario { calm_morning([Story { incident: incident(0) }]) }

// Only Bo can take Aiko's incident, which is in the group "pay".
fn only_bo_morning(shifts: [Duty], on_call: Str? = none) -> Scenario {
  calm_morning([Story { incident: incident(0, "pay") }], only_bo(shifts, on_call))
}

// Bo starts at 480, as Aiko ends. His yes reaches her at 456.
fn back_to_back() -> Scenario { only_bo_morning([daily(480, 960)]) }

// Nobody else can take Aiko's incident. Her shift is from 0 to 480, and she's on call in these
// hours.
fn alone_on_call(hours: Str, opened: Minute = 60) -> Scenario {
  var scenario =
    calm_morning([Story { incident: Incident { ..incident(0), skills: ["cobol"], opened } }])
  scenario.span.end = 1600
  put_on_call(edit scenario.team, aiko, hours)
  scenario
}

// Only Bo can take Aiko's incident. He's on call until his shift at 1200, and always says no, which
// reaches her 6 minutes after each offer.
fn unwilling(hours: Str = "00:00-20:00") -> Scenario {
  var scenario = only_bo_morning([daily(1200, 1400)], on_call: hours)
  scenario.span.end = 1100
  scenario.habits[bo].declines = [Span { start: 0, end: 9999 }]
  scenario
}

fn handovers(scenario: Scenario) -> List<(Minute, PersonId)> {
  run(scenario, 1)
    .record(0).entries
    .filter(entry => entry.act is :handed_over(_))
    .map(entry => (entry.at, entry.holder))
}

fn pages(scenario: Scenario) -> List<(Minute, Cause)> {
  run(scenario, 1).log
    .filter_map(logged => if logged.event is :paged(page) { (logged.at, page.cause) } else { none })
}

fn offer_times(scenario: Scenario) -> List<Minute> {
  run(scenario, 1).log.filter(logged => logged.event is :offered(_)).map(logged => logged.at)
}

// Returns the region of each incident's holder when the run ends.
fn final_holders(scenario: Scenario) -> List<RegionId> {
  finished = run(scenario, 1)
  scenario.stories.map(story => finished.record(story.incident.id).holder().region)
}

// ---- Handing over ----

test "on a calm day there's one handover and no page" {
  expect handovers(one_incident()) == [(426, bo)] and pages(one_incident()).is_empty()
}

test "if a free colleague is there as a shift ends, they have it by then, and nobody is paged" (
  overlap: Overlap,
  delay: Delay,
  replies_in: Thought,
) {
  // Only Cleo has the skill, and she may be in Aiko's region.
  var scenario = calm_morning([Story { incident: Incident { ..incident(0), skills: ["net"] } }])
  var colleague = scenario.team.regions[1].people.remove(1)
  colleague.rota = rota_for([daily(480 - overlap, 960 - overlap)], 0)
  successor = PersonId { region: each(0..3), seat: 1 }
  scenario.team.regions[successor.region].people.push(colleague)
  scenario.habits[successor] = Habits { replies_in }
  scenario.quality = Quality { min_delay: delay, max_delay: delay }

  expect pages(scenario).is_empty()
  expect handovers(scenario) is [(at, holder)]
    and holder == successor
    and 480 - overlap <= at <= 480
}

test "a colleague in the same region can take over with the network gone" {
  var scenario = calm_morning([Story { incident: Incident { ..incident(0), first_holder: bo } }])
  scenario.quality.loss_percent = 100
  expect handovers(scenario) == [(366, cleo)]
}

test "when nobody answers, it stays with its holder and is escalated" {
  var scenario = one_incident()
  for _, edit habits in scenario.habits { habits.silent = [scenario.span] }
  expect handovers(scenario).is_empty() and pages(scenario) == [(470, :no_successor)]
}

test "a refusal moves the offer on at once" {
  var scenario = one_incident()
  scenario.habits[bo].declines = [scenario.span]
  expect handovers(scenario) == [(432, cleo)]
}

test "with no room it's escalated, and handed over once there's room" {
  blocker = Incident { ..incident(1), effort: 3, first_holder: cleo, opened: 400 }
  scenario = calm_morning([
    Story { incident: Incident { ..incident(0), skills: ["net"] } },
    Story { incident: blocker, steps: [Step { at: 500, update: :resolved }] },
  ])
  expect handovers(scenario) == [(507, cleo)] and pages(scenario) == [(470, :no_successor)]
}

test "an acceptance that's held up on the way doesn't count" {
  var scenario = one_incident()
  scenario.faults = [
    Fault { sender: 1, receiver: 0, during: Span { start: 420, end: 440 }, effect: :delayed(12) },
  ]
  expect handovers(scenario) == [(441, dev)]
}

test "someone who has resolved what they took over has room again" {
  // Cleo's node gets the record at 430, but never hears that Aiko's offer is closed.
  first = Incident { ..incident(0), skills: ["net"], effort: 3 }
  second = Incident { ..incident(1), skills: ["net"], first_holder: dev, opened: 400 }
  var scenario = calm_morning([
    Story { incident: first, steps: [Step { at: 450, update: :resolved }] },
    Story { incident: second },
  ])
  set_shifts(edit scenario.team, dev, [daily(120, 600)])
  scenario.faults = [
    Fault { sender: 0, receiver: 1, during: Span { start: 426, end: 427 }, effect: :cut },
    Fault { sender: 1, receiver: 0, during: Span { start: 426, end: 720 }, effect: :cut },
  ]

  expect run(scenario, 1).record(1).holder_at(546) == cleo
  expect pages(scenario) == [(441, :unconfirmed)]
}

// ---- Standing yeses ----

test "a response doesn't withdraw a standing yes, or free its room" {
  var scenario = back_to_back()
  scenario.stories[0].steps = [Step { at: each(456..=480), update: :responded }]
  expect handovers(scenario) == [(480, bo)] and pages(scenario).is_empty()
  expect not run(scenario, 1).log.any(logged => logged.event is :released(_))
}

test "a note, a resolution or a related incident withdraws a standing yes in its last minute" {
  var scenario = back_to_back()
  match each(Update.noted("wait"), :resolved, none) {
    some(update) => scenario.stories[0].steps = [Step { at: 480, update }]
    none =>
      scenario.stories.push(Story { incident: Incident { ..incident(1, "pay"), opened: 480 } })
  }

  is_open = run(scenario, 1).record(0).is_open()
  expect handovers(scenario) == if is_open { [(486, bo)] } else { [] }
  expect pages(scenario)
    == if is_open { scenario.stories.map(_ => (480, Cause.no_successor)) } else { [] }
}

test "a yes that arrives as its offer expires doesn't count, though the shift starts then" {
  // Bo is asked at 465, and his answer takes until 479 or 480.
  var scenario = back_to_back()
  scenario.team.policy.ask_ahead = 15
  (delay, handed) = each((8, 480), (9, 486))
  during = Span { start: 470, end: 480 }
  scenario.faults = [Fault { sender: 1, receiver: 0, during, effect: :delayed(u32(delay)) }]
  expect handovers(scenario) == [(handed, bo)] and pages(scenario) == [(470, :no_successor)]
}

test "a keeper that lost a standing yes escalates in its first minute up, if that's due" {
  var scenario = back_to_back()
  (back, handed, paged): (Minute, Minute, List<Minute>) =
    each((461, 480, []), (469, 480, [470]), (475, 481, [475]), (490, 496, [490]))
  scenario.outages = [Outage { region: 0, during: Span { start: 460, end: back } }]
  expect handovers(scenario) == [(handed, bo)]
  expect pages(scenario) == paged.map(at => (at, Cause.no_successor))
}

test "a yes that's withdrawn as the shift ends is escalated, though a spell starts then" {
  var scenario = back_to_back()
  put_on_call(edit scenario.team, aiko, "08:00-11:00")
  scenario.stories[0].steps = [Step { at: 480, update: :noted("wait") }]
  expect pages(scenario) == [(480, :no_successor)] and handovers(scenario) == [(486, bo)]
}

test "a node waits longer only if it heard of the standing yes, and only for that shift" {
  var scenario = back_to_back()
  scenario.span.end = 2000
  scenario.outages = [Outage { region: 0, during: Span { start: 475, end: 2000 } }]
  (mended, turn) = each((470, 495), (475, 480))
  during = Span { start: 456, end: mended }
  scenario.faults = [Fault { sender: 0, receiver: 1, during, effect: :cut }]
  expect pages(scenario)
    == [(turn, :keeper_silent), (950, :outcome_unknown), (1920, :keeper_silent)]
}

test "a keeper's late page for an earlier break waits while a yes stands" {
  // Aiko's node is down through her break, and its wait for news ends at 470.
  var scenario = back_to_back()
  set_shifts(edit scenario.team, aiko, [daily(0, 425), daily(430, 480)])
  scenario.team.policy.handover_lead = 30
  scenario.team.policy.reply_timeout = 20
  scenario.outages = [(0, 450), (1, 451), (2, 720)].map(((region, end)) => Outage {
    region,
    during: Span { start: 390, end },
  })

  expect handovers(scenario) == [(480, bo)]
  expect not run(scenario, 1).log.any(logged => logged.region == 0 and logged.event is :paged(_))
}

// ---- Records and the log ----

test "an incident that no node has heard of is still its first holder's" {
  var scenario = one_incident()
  scenario.outages = List.filled_by(3, region => Outage { region, during: scenario.span })
  expect run(scenario, 1).record(0).holder_at(700) == aiko
}

test "a response counts in the minute that the successor is told" {
  var scenario = one_incident()
  scenario.stories[0].steps = [Step { at: 427, update: :responded }]
  expect run(scenario, 1).record(0).responded() == 427
}

test "a resolution that was waiting is recorded before anyone is paged" {
  // Bo's node hears of the handover at 951, after his shift.
  var scenario = one_incident()
  scenario.span.end = 1000
  scenario.stories[0].steps = [Step { at: 450, update: :resolved }]
  scenario.faults = [
    Fault { sender: 0, receiver: 1, during: Span { start: 426, end: 1000 }, effect: :delayed(524) },
  ]

  expect not pages(scenario).any(((_, cause)) => cause is :no_successor)
  expect run(scenario, 1).record(0).latest().at == 951
}

// The log lasts all through a run, so a copy of a record in it is paid for at every offer.
test "apart from the notes' own lines, the log is the same however long the records are" {
  seed = each(0..20)
  plain = on_call_storm(seed).scenario
  var wordy = plain
  for edit story in wordy.stories {
    story.steps = story.steps.flat_map(step => {
      :noted(text) = step.update else return [step]
      List.filled(2, Step { ..step, update: :noted(text.repeat(3)) })
    })
  }

  logs = [plain, wordy].map(scenario => {
    run(scenario, seed).log.filter(logged => logged.event is not :updated(_, _, :noted(_)))
  })

  expect logs[0] == logs[1]
}

// ---- Pages for a keeper that's down ----

test "if the keeper is down as the shift ends, one other node pages" {
  var scenario = one_incident()
  scenario.outages = [Outage { region: 0, during: Span { start: 400, end: 520 } }]
  scenario.stories[0].steps = [Step { at: 410, update: :noted("written in the dark") }]
  expect pages(scenario) == [(480, :keeper_silent), (520, :no_successor)]
  expect handovers(scenario) == [(526, bo)]
  expect run(scenario, 1).record(0).notes() == ["written in the dark"]
}

test "the last node that's up still pages" {
  var scenario = one_incident()
  scenario.outages =
    List.filled_by(2, region => Outage { region, during: Span { start: 400, end: 720 } })
  expect pages(scenario) == [(495, :keeper_silent)]
}

test "a node that keeps restarting still pages" {
  // Aiko's node and Dev's are down. Bo's is down for one minute in every 15, from 470.
  var scenario = one_incident()
  scenario.outages = [0, 2].map(region => Outage { region, during: Span { start: 400, end: 720 } })
  for start in 470..720 by 15 {
    scenario.outages.push(Outage { region: 1, during: Span { start, end: start + 1 } })
  }

  expect pages(scenario) == [(487, :keeper_silent)]
}

test "a page that's due waits at most 15 of a node's minutes, whatever its outages" (
  first: (UpTo20, UpTo20),
  more: List<(UpTo20, UpTo20)>,
) {
  (watcher, alone_from, due, cause) =
    each((1, 400, 480, Cause.keeper_silent), (0, 426, 441, Cause.unconfirmed))
  var scenario = one_incident(), start = 427
  scenario.span.end = 840
  for region in [0, 1, 2].filter(region => region != watcher) {
    scenario.outages.push(Outage { region, during: Span { start: alone_from, end: 840 } })
  }

  while start < 840 {
    for (up, down) in [first] + more {
      during = Span { start: start + up, end: start + up + down }
      scenario.outages.push(Outage { region: watcher, during })
      start = during.end
    }
  }

  chances =
    List.filled_by(840 - due, later => due + later).filter(at => not scenario.is_down(watcher, at))
  expect pages(scenario).count(((at, why)) => why == cause and due <= at <= chances[15]) == 1
}

test "a lone watcher pages for every break in its turn, and once for all that it missed" (
  work_and_rest: [(UpTo40, UpTo40); 4],
  opens_after: UpTo40,
  outage: (UpTo40, UpTo40),
) {
  // From minute 100, Aiko works a while, takes a break, and so on. Only Dev's node may be up.
  var duties = List<Duty>(), start = 100
  for (work, rest) in work_and_rest {
    duties.push(daily(start, start + work))
    start += work + rest
  }

  opened = 100 + opens_after
  var scenario = calm_morning([Story { incident: Incident { ..incident(0), opened } }])
  set_shifts(edit scenario.team, aiko, duties)
  down = Span { start: 100 + outage.0, end: 100 + outage.0 + 5 * outage.1 }
  scenario.outages = [0, 1].map(region => Outage { region, during: scenario.span })
  scenario.outages.push(Outage { region: 2, during: down })

  var expected = List<(Minute, Cause)>()
  for n, duty in duties {
    if duties.get(n + 1) is some(next) and next.start <= opened { continue }
    turn = max(duty.start + duty.length, opened + 15) + 15
    expected.push_unique(
      (if turn < down.start { turn } else { max(turn, down.end + 15) }, :keeper_silent)
    )
  }

  expect pages(scenario) == expected
}

// ---- Pages for a handover that's unconfirmed or in doubt ----

test "if the successor's node goes down after their yes, the handover stands and is paged" {
  var scenario = one_incident()
  scenario.outages = [Outage { region: 1, during: Span { start: 426, end: 600 } }]
  expect handovers(scenario) == [(426, bo)] and pages(scenario) == [(441, :unconfirmed)]
  expect run(scenario, 1).node(1).ledger.kept() == [0]
}

test "a successor who was never told is escalated by their own node, as their shift ends" {
  // Aiko escalates at 470, and Cleo takes over at 507. Aiko's node dies before it can say so.
  blocker = Incident { ..incident(1), effort: 3, first_holder: cleo, opened: 400 }
  var scenario = calm_morning([
    Story { incident: Incident { ..incident(0), skills: ["net"] } },
    Story { incident: blocker, steps: [Step { at: 500, update: :resolved }] },
  ])
  scenario.span.end = 1000
  scenario.faults = [
    Fault { sender: 0, receiver: none, during: Span { start: 507, end: 508 }, effect: :cut },
  ]
  scenario.outages = [Outage { region: 0, during: Span { start: 508, end: 1000 } }]
  expect handovers(scenario) == [(507, cleo)]
  expect pages(scenario) == [(470, :no_successor), (830, :outcome_unknown)]
}

test "a yes that's in doubt is paged as a shift ends, and as a spell does unless a shift follows" {
  // Bo's shift is from 480 to 960. His node may be down as it ends.
  (hours, back, paged): (Str, Minute, List<Minute>) = each(
    ("16:00-18:00", 941, [950, 1070]),
    ("16:00-18:00", 970, [970, 1070]),
    ("00:00-24:00", 970, [970]),
  )

  var scenario = back_to_back()
  scenario.span.end = 2000
  put_on_call(edit scenario.team, bo, hours)
  scenario.outages = [
    Outage { region: 0, during: Span { start: 475, end: 2000 } },
    Outage { region: 1, during: Span { start: 940, end: back } },
  ]

  expect pages(scenario).filter(page => page.1 is :outcome_unknown).map(page => page.0) == paged
}

// ---- Holders who are on call ----

test "all through a spell, it's offered to whoever is on shift or can be asked ahead" {
  // Bo starts at 600. Aiko's incident opens in her spell.
  (hours, handed, paged): (Str, Minute, List<Minute>) =
    each(("08:00-20:00", 600, []), ("08:00-10:00", 600, []), ("08:00-09:59", 606, [589]))
  var scenario = only_bo_morning([daily(600, 1080)])
  scenario.stories[0].incident.opened = 500
  put_on_call(edit scenario.team, aiko, hours)
  expect handovers(scenario) == [(handed, bo)]
  expect pages(scenario) == paged.map(at => (at, Cause.no_successor))
}

test "a holder isn't asked ahead for their own shift, and the search stops once it starts" {
  var scenario = alone_on_call("20:00-00:00", opened: 1400)
  scenario.stories[0].incident.skills = ["db"]
  scenario.span.end = 1440 + 421
  expect run(scenario, 1).log.filter(logged => logged.event is :offered(_)).map(logged => logged.at)
    == [1440 + 420]
}

test "the keeper escalates a shift's end, and a spell's unless a shift follows" {
  (hours, paged): (Str, List<Minute>) = each(
    ("08:00-10:00", [470, 590]),
    ("09:00-10:00", [470, 590]),
    ("08:00-08:05", [470, 480]),
    ("09:00-00:00", [470]),
    ("09:00-23:59", [470, 1429]),
    ("00:00-24:00", [470]),
  )

  expect pages(alone_on_call(hours)) == paged.map(at => (at, Cause.no_successor))
}

test "opening in a spell is no cause for a page, but opening as it ends or outside it is" {
  (hours, opened, paged): (Str, Minute, List<Minute>) = each(
    ("08:00-10:00", 479, [479, 590]),
    ("08:00-10:00", 480, [590]),
    ("08:00-10:00", 595, [595]),
    ("08:00-10:00", 600, [600]),
    ("09:00-10:00", 539, [539, 590]),
    ("09:00-00:00", 1435, []),
  )

  expect pages(alone_on_call(hours, opened)) == paged.map(at => (at, Cause.no_successor))
}

test "a watcher pages for a shift's end, and a spell's unless a shift follows" {
  (hours, opened, paged): (Str, Minute, List<Minute>) = each(
    ("08:00-10:00", 60, [480, 600]),
    ("08:00-10:00", 480, [600]),
    ("08:00-10:00", 595, [610]),
    ("00:00-24:00", 60, [480]),
    ("00:00-24:00", 480, []),
  )

  var scenario = alone_on_call(hours, opened)
  scenario.outages = [Outage { region: 0, during: scenario.span }]
  expect pages(scenario) == paged.map(at => (at, Cause.keeper_silent))
}

test "a keeper's late escalation for a shift doesn't do for the spell that follows it" {
  var scenario = alone_on_call("08:00-10:00")
  scenario.outages = [Outage { region: 0, during: Span { start: 460, end: 500 } }]
  expect pages(scenario) == [(480, :keeper_silent), (500, :no_successor), (590, :no_successor)]

  scenario.outages.push(Outage { region: 0, during: Span { start: 580, end: 1600 } })
  expect pages(scenario) == [(480, :keeper_silent), (500, :no_successor), (600, :keeper_silent)]
}

test "a keeper takes the last turn for a break that a spell has ended" {
  var scenario = alone_on_call("09:00-12:00")
  scenario.outages = [(0, 550), (1, 700), (2, 700)].map(((region, end)) => Outage {
    region,
    during: Span { start: 460, end },
  })

  expect pages(scenario) == [(565, :keeper_late), (710, :no_successor)]
}

// ---- The pause after a no ----

test "each no doubles the pause, whatever notes or incidents that can wait come meanwhile" {
  var scenario = unwilling()
  scenario.stories[0].steps = [Step { at: 600, update: :noted("worse") }]
  minor = Incident { ..incident(1, "pay"), opened: each(540, 650), can_wait: true }
  scenario.stories.push(Story { incident: minor })
  expect offer_times(scenario) == [470, 491, 527, 593, 719, 965]
  expect pages(scenario) == [(470, :no_successor), (minor.opened, :no_successor)]
}

test "the count of noes begins again with a related incident, a spell or the keeper's outage" {
  var scenario = unwilling()
  match each(0..3) {
    0 => scenario.stories.push(Story { incident: Incident { ..incident(1, "pay"), opened: 680 } })
    1 => {
      set_on_call(edit scenario.team, bo, [daily(0, 679), daily(680, 1200)])
      scenario.team.policy.min_stay = 61
    }
    else => scenario.outages = [Outage { region: 0, during: Span { start: 679, end: 680 } }]
  }

  expect offer_times(scenario) == [470, 491, 527, 593, 680, 701, 737, 803, 929]
}

test "the count of noes lasts through the holder's next shift, if the spell does" {
  var scenario = unwilling("00:00-24:00")
  scenario.span.end = 2700
  set_shifts(edit scenario.team, bo, [Duty { first_day: 0, days: 1, start: 0, length: 1 }])
  expect offer_times(scenario) == [470, 491, 527, 593, 719, 965, 1910]
}

test "an unrelated incident has a count of its own" {
  var scenario = unwilling()
  scenario.span.end = 750
  scenario.stories.push(Story { incident: Incident { ..incident(1), opened: 680 } })
  expect offer_times(scenario) == [470, 491, 527, 593, 680, 701, 719, 737]
}

test "silence neither adds to the count of noes nor begins it again" {
  var scenario = unwilling()
  scenario.span.end = 800
  scenario.habits[bo].silent = [Span { start: 520, end: 550 }]
  expect offer_times(scenario) == [470, 491, 527, 542, 557, 623, 749]
}

test "a node's refusal for lack of room doesn't lengthen the pause" {
  // Aiko's node never hears that Bo has been handed an incident that fills him.
  var scenario = unwilling()
  scenario.span.end = 560
  scenario.habits[bo].declines = []
  set_shifts(edit scenario.team, dev, [daily(0, 300)])
  filler = Incident { ..incident(1), skills: ["net"], effort: 2, first_holder: dev }
  scenario.stories.push(Story { incident: filler })
  set_skills(edit scenario.team, bo, ["db", "net"])
  scenario.faults = [Fault { sender: 2, receiver: 0, during: scenario.span, effect: :cut }]
  expect offer_times(scenario) == [290, 470, 487, 504, 521, 538, 555]
}

test "someone in a longer pause may still be asked ahead, and on shift" {
  // Aiko is on call from 1190, so Bo can be asked ahead from then.
  var scenario = unwilling()
  scenario.span.end = 1240
  put_on_call(edit scenario.team, aiko, "19:50-23:00")
  expect offer_times(scenario) == [470, 491, 527, 593, 719, 965, 1190, 1211, 1232]
}

// ---- A group that waits for its holder's yes ----

test "a yes to a related incident withdraws the offer of the person's own" {
  // Bo's is offered to Cleo just before he signs on, and she answers just after he has.
  his_own = Incident { ..incident(1, "pay"), first_holder: bo, opened: 419 }
  var scenario = calm_morning([Story { incident: incident(0, "pay") }, Story { incident: his_own }])
  scenario.habits[cleo].replies_in = 7
  scenario.faults = [
    Fault { sender: 0, receiver: none, during: Span { start: 426, end: 500 }, effect: :cut },
  ]

  finished = run(scenario, 1)
  expect finished.log.any(logged => logged.event is :asked(offer) and offer.to == cleo)
  expect finished.record(each(0, 1)).holder() == bo
}

test "someone who may have taken over a related incident doesn't pass their own on without it" {
  // Bo takes over Aiko's at 426, but his node doesn't hear so until well into his last hour.
  his_own = Incident { ..incident(1, "pay"), first_holder: bo, opened: 420 }
  var scenario = calm_morning([Story { incident: incident(0, "pay") }, Story { incident: his_own }])
  scenario.span.end = 1000
  set_shifts(edit scenario.team, cleo, [daily(780, 1260)])
  scenario.faults = [
    Fault { sender: 0, receiver: none, during: Span { start: 426, end: 870 }, effect: :cut },
  ]

  finished = run(scenario, 1)
  record = finished.record(each(0, 1))
  expect record.holder_at(876) == bo and record.holder_at(877) == cleo
  expect finished.log.count(logged => logged.event is :offered(_)) == 2
}

test "a holder on call who has said yes to a related incident keeps their own until it comes" {
  // Bo is on call until 480, and has a yes standing for Aiko's from 455. Cleo and Dev could take
  // his.
  var scenario = back_to_back()
  put_on_call(edit scenario.team, bo, "06:00-08:00")
  his_own = Incident { ..incident(1, "pay"), skills: [], first_holder: bo, opened: 460 }
  scenario.stories.push(Story { incident: his_own })
  expect run(scenario, 1).record(each(0, 1)).holder_at(719) == bo
}

// ---- Rings ----

test "an offer that a mutual yes undid is made again, though the holder's shift has started" {
  var scenario = night_of_holders([1, 0])
  scenario.team.policy.ask_ahead = each(1..=6)
  expect final_holders(scenario) == [1, 1]
}

test "if the first holder's offer is then refused or ignored, the other's goes ahead" {
  var scenario = night_of_holders([1, 0])
  edit habits = scenario.habits[PersonId { region: 1, seat: 0 }]
  afterward = Span { start: 66, end: 600 }
  if each(false, true) { habits.declines = [afterward] } else { habits.silent = [afterward] }
  expect final_holders(scenario) == [0, 0]
}

test "if only one of two holders gets to say yes, that yes counts, whoever is listed first" {
  var scenario = night_of_holders([1, 0])
  quicker = each(0, 1)
  scenario.habits[PersonId { region: quicker, seat: 0 }].replies_in = 2
  expect final_holders(scenario) == [quicker, quicker] and offer_times(scenario) == [60, 60]
}

test "a standing yes from outside the ring lets the second holder's offer go ahead" {
  expect final_holders(night_of_holders([1, 0, 0])) == [0, 0, 0]
}

test "in a ring of three, the first holder's offer goes ahead, and the offers stop" {
  (takers, holders): (List<Int>, List<RegionId>) =
    each(([1, 2, 0], [1, 1, 2]), ([2, 0, 1], [2, 1, 2]))
  scenario = night_of_holders(takers)
  expect final_holders(scenario) == holders
  expect offer_times(scenario).all(at => at < 90) and pages(scenario).is_empty()
}

test "in any ring, the first holder's offer goes ahead after a few rounds, and the offers stop" (
  size: RingSize,
  order: Int,
  delay: Delay,
  replies_in: Thought,
) {
  var ring = List.filled_by(size, id => id), takers = copy ring, rng = random.new(order)
  rng.shuffle(edit ring)
  for place, id in ring { takers[id] = ring[(place + 1) % size] }
  var scenario = night_of_holders(takers)
  scenario.quality = Quality { min_delay: delay, max_delay: delay }
  for _, edit habits in scenario.habits { habits.replies_in = replies_in }

  expect final_holders(scenario)[0] == takers[0] and pages(scenario).is_empty()
  offers = run(scenario, 1).log.filter(logged => logged.event is :offered(_))
  expect offers.count(logged => logged.region == 0) <= max(2, size - 1)
  expect offers.all(logged => logged.at < 300)
}

test "someone whose offer went first in a ring can be asked again once it's resolved" {
  var scenario = night_of_holders([1, 2, 0])
  for id in [0, 1] {
    scenario.stories[id].steps = [Step { at: 200, update: :resolved }]
  }

  expect final_holders(scenario)[2] == 0 and offer_times(scenario).last() == 201
}

test "in a chain of holders, nobody gives way to someone who's listed earlier" {
  // Each offers to the one before, and nobody can take the first's.
  scenario = night_of_holders([9, 0, 1, 2, 3])
  expect final_holders(scenario) == [0, 1, 1, 3, 3]
  expect offer_times(scenario) == [60, 60, 60, 60, 66, 66]
}
