# Open Incidents Follow the Sun

Simulated regional nodes hand unfinished support incidents to colleagues who are starting their day.
You supply shifts, skills, workload limits, incidents and outages. The program runs the nodes over a
network that loses, delays and repeats messages, and shows who was responsible at every minute.

    stet build
    tmp/main timeline examples/bad-monday.json
    tmp/main who examples/bad-monday.json "2027-01-11 08:50"
    tmp/main log examples/bad-monday.json --seed 7

`who` shows one minute, and `log` shows every offer, answer, note and escalation. The same seed
always gives the same run. Here's part of [the example's timeline](examples/bad-monday.timeline.txt):

    signing-key: resolved; response due 2027-01-11 08:45, missed by 35m
      From (UTC)        Until  Responsible     Clock
      2027-01-11 06:45  07:50  Ren (Tokyo)     2h00m left
      2027-01-11 07:50  08:00  Ren (Tokyo)     55m left    ESCALATED to Emi (no successor)
      2027-01-11 08:00  09:06  Ren (Tokyo)     45m left    off shift
      2027-01-11 09:06  09:07  Tomás (Lisbon)  21m over    accepted 09:05; not told yet
      2027-01-11 09:07  11:00  Tomás (Lisbon)  22m over

A row runs up to, but not including, its "Until". The exit code is 1 for a mistake in the scenario or
a time outside it, 2 for a wrong command or an unreadable file, and 3 if output was lost.

## How a handover works
Every node has a copy of each incident's record, but only the holder's node, its *keeper*, may write.

1. An hour before the holder's shift ends, the keeper offers the incident, with its notes and the
   holder's related incidents, to one colleague who has the skills, the room and the time.
2. If the colleague says yes, their node reserves the room and sends the acceptance back.
3. If it arrives in time and the notes are still the same, the keeper writes the handover. That one
   entry moves both the responsibility and the right to write. Otherwise it makes a fresh offer.
4. Whatever is left ten minutes before the shift ends is escalated, and the search goes on. If the
   keeper is down, another node escalates in its place.

src/node.stet has a node's rules, and src/simulation.stet plays the people and the network.

## Scenarios
Start from [examples/bad-monday.json](examples/bad-monday.json). Times are in UTC, as in
`"2027-01-11 09:30"`, and lengths are in minutes. A *window* is `from` and `until`. Fields with a `?`
or a default may be left out.

| Object | Fields |
|-|-|
| the file | a window, `regions`, `incidents`, `policy`?, `network`?, `outages`?, `link_faults`? |
| region | `name`, `utc_offset` (`"+05:30"`), `manager`, `people` |
| person | `name`, `shifts` in local time (`"Mon-Fri 09:00-17:00"`, `"Sat 22:00-06:00"`, or `"09:00-17:00"` for every day), `limit` on their total effort, `skills`?, `replies_in` = 4, and lists of windows in which they're `silent`? or `declines`? |
| incident | `name`, `holder`, `opened`, `due`, `skills`?, `effort` = 1, `group`? shared by related incidents, `notes`? (each has `at` and `text`), `responded`?, `resolved`? |
| policy | `handover_lead` = 60, `escalation_lead` = 10, `min_stay` = 120, `reply_timeout` = 15, `resend_every` = 3, each from a minute to a week |
| network | `min_delay` = 1, `max_delay` = 1, `loss_percent` = 0, `repeat_percent` = 0 |
| outage | `region`, a window |
| link fault | a window, `sender`? and `receiver`? (any region if left out), and an extra `delay`?, without which the link is cut |

A fortnight of 2,000 incidents among 120 people in 12 regions takes about 3 seconds. The time grows
with how many are open at once, to about two minutes if none of those is ever resolved.

## What's proved, and what's tested
Proved:
- A record names exactly one person for every minute from opening to resolution, and a handover
  doesn't change who was responsible before it.
- With any number of nodes, and any loss, delay or repetition, all copies of a record are prefixes of
  one history, and no two nodes both believe that they keep it. This is proved of a model that calls
  the real record code (src/agreement.stet). That whole nodes keep to that model is tested.
- An acceptance, which a node needs to write a handover, is made exactly when the person says yes to
  an offer that's still waiting for them, and has the skills, the room and enough of their shift
  left. Working out their shift and gathering their workload are only tested.
- An acceptance moves all of its offer's incidents or none. It moves them exactly when the offer
  hasn't expired, they're still open with the same holder and the same notes, and none of that
  holder's related incidents would be left behind.
- Time passing, a restart, a note or a refusal never changes who's responsible.
- No handover or update changes when an incident opened or is due.
- After each minute that a node is up, every incident that it keeps whose holder is about to sign off,
  or has, has an escalation for that shift in its record. That a manager is then paged is only tested.

Also only tested: the choice of successor, that a handover does happen when it can, resending,
escalating for a node that's down, reading scenarios, and all that's printed. src/rules.tests audits
every rule in NOTES.md on 150 random bad days, and test/twelve_zones.py audits the built program's
output for the fortnight above. Indexes and arithmetic are checked at run time.
