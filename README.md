# Open Incidents Follow the Sun

A support team that's spread over several time zones has to pass its unfinished incidents along as
people sign off. This program simulates that, so that you can see whether your shifts leave anything
uncovered.

You describe the team, its incidents and what goes wrong in a JSON file, called a *scenario*. Each
region has a simulated server, its *node*. The nodes arrange handovers by messages, which the network
may lose, delay or repeat. If nobody can take an incident over in time, a node *escalates* it: it sends
its region's manager a message, called a *page*. The program then shows who was responsible at every
minute.

## A first run
This is the whole of [examples/two-regions.json](examples/two-regions.json). Shifts are in local time,
and all other times are in UTC. So Aiko works until 08:00 UTC, and Bo starts an hour before that.

    {
      "from": "2027-01-11 00:00",
      "until": "2027-01-11 20:00",
      "regions": [
        {"name": "Tokyo", "utc_offset": "+09:00", "manager": "Emi",
         "people": [{"name": "Aiko", "shifts": ["09:00-17:00"], "limit": 3}]},
        {"name": "Lisbon", "utc_offset": "+00:00", "manager": "Luis",
         "people": [{"name": "Bo", "shifts": ["07:00-16:00"], "limit": 3}]}
      ],
      "incidents": [
        {"name": "vpn", "holder": "Aiko", "opened": "2027-01-11 06:00", "due": "2027-01-11 10:00",
         "responded": "2027-01-11 09:00"}
      ]
    }

Build the program, and ask for the timeline:

    stet build
    tmp/main timeline examples/two-regions.json

It prints this:

    vpn: still open; response due 2027-01-11 10:00, met with 1h00m to spare
      From (UTC)        Until  Responsible   Clock
      2027-01-11 06:00  07:06  Aiko (Tokyo)  4h00m left
      2027-01-11 07:06  07:07  Bo (Lisbon)   2h54m left  accepted 07:05; not told yet
      2027-01-11 07:07  15:50  Bo (Lisbon)   2h53m left
      2027-01-11 15:50  16:00  Bo (Lisbon)   stopped     ESCALATED to Luis (no successor)
      2027-01-11 16:00  20:00  Bo (Lisbon)   stopped     off shift

    1 incident, 1 escalated, 1 still open; 1 handover

Bo says yes at 07:05. He's responsible from 07:06, when Tokyo's node hears that, though his own node
isn't told for another minute. The *clock* is the time left until a response is due, and it stops when
he responds. Nobody is there to follow him, so Luis is paged at 15:50. A page moves no responsibility,
so the incident stays with Bo after he goes home. Each row runs up to, but not including, its "Until".

## Commands
[examples/bad-monday.json](examples/bad-monday.json) is a larger scenario, with an outage and a poor
network.

| Command | What it shows |
|-|-|
| `tmp/main timeline FILE` | It shows who was responsible for each incident at every minute. |
| `tmp/main who FILE "2027-01-11 08:50"` | It shows who was responsible in that one minute. |
| `tmp/main log FILE` | It shows all that the nodes and the people did, in order. |
| `tmp/main cover FILE` | It shows who held incidents outside their shift, and for how long. |

Add `--seed 7`, or any other number, to change which messages are lost, delayed and repeated. The same
seed always gives the same run. The exit code is 1 for a mistake in the scenario or a time outside it, 2
for a wrong command or an unreadable file, and 3 if output was lost.

## How a handover works
The person who's responsible for an incident is its *holder*, and the colleague who takes it over is
their *successor*. An incident's *record* lists its holders, notes and escalations. Every node has a
copy, but only the holder's node, the *keeper*, may write in it. Incidents are *related* if they share a
`group`.

The timings below are defaults. Each has its name in the scenario's `policy` beside it.

1. An hour before the holder's shift ends (`handover_lead`), the keeper *offers* the incident to one
   colleague, with its notes and the holder's related incidents. The colleague must have the skills, the
   *room* under their workload limit, and two hours left at work (`min_stay`).
2. If the colleague says yes, their node reserves the room and sends the yes back.
3. If the yes arrives within 15 minutes (`reply_timeout`) and the notes are still the same, the keeper
   writes the handover. That one entry moves both the responsibility and the right to write. Otherwise
   the keeper withdraws the offer and makes a fresh one.
4. A colleague whose shift starts by the time that the holder's ends may be *asked ahead*, up to half an
   hour before they start (`ask_ahead`). Their yes *stands* until that minute, when the keeper checks it
   again and writes the handover.
5. Ten minutes before the shift ends (`escalation_lead`), the keeper escalates whatever is left without
   a standing yes, and it goes on searching. If the keeper is down, the other nodes take turns to page
   in its place, even if the holder is back by then.

People may also be on call. Each unbroken stretch on call outside a shift is a *spell*.

6. Once the keeper has escalated, it may *call out* someone who's in a spell, which means offering them
   the incident. It doesn't if the holder will be back within two hours (`min_stay`).
7. All through a holder's spell, the keeper looks for a colleague on shift. The spell's end is escalated
   as a shift's is, unless the holder's own shift starts then.
8. Nobody is called out for an incident that's *marked* `can_wait`, though it goes along with a related
   one that isn't. It's escalated as any other is, and waits for a colleague who's on shift or can be
   asked ahead. Its heading in `timeline` says "can wait".
9. Someone who says no to a call-out is left in peace for 15 minutes (`reply_timeout`). That *pause*
   doubles with each further no in the spell.

A holder's yes to a related incident withdraws their own offer, so that the group stays together.
Holders who undo each other's offers in that way form a *ring*. The offer of the one who's listed first
in the scenario is then made again, and goes ahead.

[NOTES.md](NOTES.md) has the finer rules.

## Writing a scenario
Times are in UTC, as in `"2027-01-11 09:30"`, and lengths are in minutes. A *window* is a `from` and an
`until`. Fields with a `?` or a default may be left out.

| Object | Fields |
|-|-|
| the file | a window, `regions`, `incidents`, `policy`?, `network`?, `outages`?, `link_faults`? |
| region | `name`, `utc_offset` (`"+05:30"`), `manager`, `people` |
| person | `name`, `shifts` in local time (`"Mon-Fri 09:00-17:00"`, `"Sat 22:00-06:00"`, or `"09:00-17:00"` for every day), `on_call`? in the same form, `limit` on their total effort, `skills`?, `replies_in` = 4, and lists of windows in which they're `silent`? or `declines`? |
| incident | `name`, `holder`, `opened`, `due`, `skills`?, `effort` = 1, `group`? shared by related incidents, `can_wait` = false, `notes`? (each has `at` and `text`), `responded`?, `resolved`? |
| policy | `handover_lead` = 60, `escalation_lead` = 10, `min_stay` = 120, `reply_timeout` = 15, `resend_every` = 3, each from a minute to a week, with `escalation_lead` < `handover_lead` < `min_stay`; and `ask_ahead` = 30, from 0 to a week |
| network | `min_delay` = 1, `max_delay` = 1, `loss_percent` = 0, `repeat_percent` = 0 |
| outage | `region`, a window |
| link fault | a window, `sender`? and `receiver`? (any region if left out), and an extra `delay`?, without which the link is cut |

A simulated person answers an offer after `replies_in` minutes. They say yes, unless they're `silent`
then, or it's in a window in which they decline. A node repeats what may have been lost every
`resend_every` minutes.

## Limits
- Nothing is paged for a spell that runs into a shift. An incident that opens in one can go a whole
  weekend without a page, even with the keeper down.
- Nobody is called out while the keeper is down. Another node pages, but only the keeper makes offers.
- A node that never heard of a handover pages by the last holder that it knows. So if every node that
  knows of one is down, the rest page as the old holder's shifts end, and not as the successor's does.
- If the holder's node and the successor's both go down at a handover, the first page may come only as
  the successor's shift ends.
- Even a minute's gap between two shifts can mean an escalation and a call-out.
- A long `ask_ahead` can keep someone on call for longer. A yes may stand for a colleague who starts
  late, though another starts sooner.
- Skills match exactly, so "DB" isn't "db". A skill that nobody has isn't reported: the incident is
  never offered, and its page says only "no successor".
- The clock stops at an incident's `responded`, or else its `resolved`, even if that's recorded later.
  The heading then ends as in "(recorded 2027-01-11 05:00)". But a response that's still waiting to be
  recorded when the run ends doesn't count.

### Time and memory
These times are rough, and yours will depend on your machine.

| Run | Time |
|-|-|
| A fortnight of 2,000 incidents among 120 people in 12 regions | 4 seconds |
| The same, with weekends off and a third of the people on call | 8 to 10 seconds |
| The first fortnight, if no incident is ever resolved | 2 minutes |
| One incident that goes round 3 regions for two years | 1 second |
| One incident that goes round 12 regions for two years | 4 seconds |
| One incident that nobody in 12 regions can take, for two years | 8 seconds |

The time grows with how many incidents are open at once, and faster than in step with how long each
stays open.

A fortnight with a note every 5 minutes, or with a note of 100 kB that everyone declines, takes under 20
MB. Twenty incidents that go round 12 regions for 180 days take under 50 MB. Messages that are on their
way carry the notes, so if every one is delayed by a day, the fortnight of frequent notes takes 0.4 GB.

## What's proved
`stet prove` checks the rules below for every possible input. Where one speaks of what a node knows, the
node judges by its own copies of the records, which may be behind.

**Responsibility**
- A record names exactly one person for every minute from opening to resolution. The rows that
  `timeline` and `who` work out name that person, and `timeline` has each of those minutes of the run
  once.
- Nothing that a node does or is sent changes when an incident opened or is due, or anything that's
  already in its record. A handover doesn't change who was responsible before it.
- However messages are lost, delayed or repeated, no copy of a record contradicts another, and no two
  nodes both believe that they're its keeper.

**Saying yes**
- A node accepts an offer exactly when the person says yes while it's still waiting for them, and they
  have the skills, the room and the time. Nothing else counts as a yes.
- From any minute in which their yes can count, they're on shift for `min_stay` more. For a call-out,
  being on call will do too.
- As they say yes, all that they hold and have said yes to is within their limit. An incident that opens
  with them later can still take them over it, even before the handover.
- Their room stays reserved until their node learns that the offer is over, and is free by that minute's
  end.

**Handing over**
- Only a yes moves an incident. Silence, a restart, a note or a refusal never does.
- A yes moves all of its offer's incidents to the person who gave it, or none of them.
- It counts exactly when the offer is unanswered and hasn't expired, its incidents are open with the
  same holder and notes, and no related one of that holder's would be left behind.
- A yes that comes before the person's shift stands instead, and a restart loses it. It can move its
  incidents only in the minute that the offer names, and only if they're still as they were offered.

**Calling out**
- The search for a successor calls someone out only if each incident was escalated for its holder's
  latest shift or spell, and the holder has no other that starts within `min_stay`. Its other offers all
  start in the successor's shift.
- Every call-out that a node sends has an incident in it that isn't marked. A marked one can still lead
  to a call-out for another, by being in its group or using up a colleague's room.

**Escalating**
- A keeper that's up escalates and pages, unless it has already done so for that shift, once the holder
  has signed off, or is within `escalation_lead` of that with no yes standing.
- If a shift ended with an incident in hand and unescalated, and it hasn't since been escalated, handed
  over or resolved, any node that's up pages, even if the holder is back. That may take one
  `reply_timeout` for each region, which is three hours for twelve, and one more if a yes stood.
- There are three exceptions to that. A node may stay quiet while it waits for news after an outage,
  while it keeps the incident with a yes standing, or if it believes that someone has paged.
- Both rules hold for a spell's end too, unless a shift follows at once. They hold for a shift's end
  even if a spell follows, and an escalation that's written before the spell's own is due doesn't count
  for the spell. A mark changes none of this.

**Counting time**
- In all of these rules, a shift or a spell is one whole unbroken stretch, by the person's weekly hours
  and their region's offset.
- Each length in `cover` is the number of minutes in which the timeline shows that person holding
  something on call, or off shift. Each minute is counted once.

The proofs assume that every node is told the same about a new incident, that no message is altered, and
that everyone who's named is in the team. They don't rule out a crash, or a run that takes too much time
or memory.

## What's only tested
- **The simulation.** Reading a scenario and its shifts, driving the nodes, answering for the people and
  resending are only tested. So it's only tested that a run meets the proofs' assumptions.
- **The output.** All the printed text is only tested, with its clocks, its remarks and whether a
  response was met or missed. So are the count of call-outs in `cover`, and that it leaves nobody out.
- **Who is asked.** The choice of a successor, how far ahead they're asked, the pauses after a no and
  the breaking of rings are only tested. So is that a resolved incident changes nobody's turn, and that
  a node sends no offers but those of the search.
- **That things do move.** It's only tested that a handover or a call-out happens when it can, that a
  standing yes is acted on or else withdrawn, and that a mark never holds back an unmarked incident's
  call-out.
- **An offer's outcome.** It's only tested that a successor's node reads the outcome rightly, has the
  incidents by the time that it frees the room, and holds a group back for a related incident that may
  be on its way.
- **The rest of paging.** It's only tested that nodes page in their turn and never needlessly, that the
  two waits above end, and that a node is right when it believes that someone has paged. So are the
  pages about a handover that one side hasn't heard the end of, and that a mark doesn't hold those back.

`stet test --thorough --scripts` runs the tests. Besides worked examples, they draw over a thousand
random days with outages, bad links and people on call. An audit that uses none of the nodes' own checks
judges those days by the rules in NOTES.md. A script also checks the built program's output for the
fortnight of 2,000 incidents. Two longer checks are run by hand: slow/on_call_fortnight.py does the same
with people on call, and slow/memory.py measures the long runs above.

## Finding your way in src/
| To read about | Start with |
|-|-|
| All that one node does | node.stet |
| Records, and the proof that their copies agree | record.stet, ledger.stet, agreement.stet |
| Making offers, and choosing whom to ask | search.stet, successor.stet, call_out.stet |
| What a keeper remembers of its offers | dossier.stet, history.stet, pauses.stet, ring.stet |
| Answering offers | inbox.stet |
| Pages | escalation.stet for the keeper's, watch.stet for the rest |
| The people and the network | simulation.stet |
| The random days and their audit | rules.tests, storms.tests, audit.tests, calendar.tests |
