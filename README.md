# Open Incidents Follow the Sun

Simulated regional nodes hand unfinished support incidents to colleagues who are starting their day.
You supply shifts, skills, workload limits, incidents and outages. The program runs the nodes over a
network that loses, delays and repeats messages, and shows who was responsible at every minute.

    stet build
    tmp/main timeline examples/bad-monday.json
    tmp/main who examples/bad-monday.json "2027-01-11 08:50"
    tmp/main log examples/bad-monday.json --seed 7
    tmp/main cover examples/bad-monday.json

`who` shows one minute, and `log` shows every offer, answer, note and escalation. `cover` shows who
held incidents outside their shift: their call-outs, and their time on call and off shift. The same
seed always gives the same run. Here's part of [the example's timeline](examples/bad-monday.timeline.txt):

    signing-key: resolved; response due 2027-01-11 08:45, missed by 35m
      From (UTC)        Until  Responsible     Clock
      2027-01-11 06:45  07:50  Ren (Tokyo)     2h00m left
      2027-01-11 07:50  08:00  Ren (Tokyo)     55m left    ESCALATED to Emi (no successor)
      2027-01-11 08:00  09:06  Ren (Tokyo)     45m left    off shift
      2027-01-11 09:06  09:07  Tomás (Lisbon)  21m over    accepted 09:05; not told yet
      2027-01-11 09:07  11:00  Tomás (Lisbon)  22m over

A row runs up to, but not including, its "Until". The exit code is 1 for a mistake in the scenario or
a time outside it, 2 for a wrong command or an unreadable file, and 3 if output was lost.

## How a handover works
Every node has a copy of each incident's record, but only the holder's node, its *keeper*, may write.

1. An hour before the holder's shift ends, the keeper offers the incident, with its notes and the
   holder's related incidents, to one colleague who has the skills, the room and the time. A
   colleague whose shift starts by the time that the holder's ends may be asked half an hour ahead.
2. If the colleague says yes, their node reserves the room and sends the acceptance back.
3. If it arrives in time and the notes are still the same, the keeper writes the handover. That one
   entry moves both the responsibility and the right to write. Otherwise it makes a fresh offer. A
   yes that comes before the colleague's shift *stands* until that starts, and is checked again then.
4. Whatever is left ten minutes before the shift ends, with no standing yes, is escalated, and the
   search goes on. If the keeper is down, another node escalates in its place, even if the holder is
   back by then.
5. Once the keeper has escalated, it may also *call out* someone who's on call, unless the holder will
   be back within two hours. Each unbroken stretch on call outside a shift is a *spell*. All through
   a holder's spell, the keeper looks for a colleague on shift. The spell's end is escalated as a
   shift's is, unless their shift starts then.
6. Nobody is called out for an incident that's marked `can_wait`, though it goes along with a related
   one that isn't. It's escalated as any other is, and waits for a colleague who's on shift or can be
   asked ahead. Its heading in `timeline` says "can wait".

src/node.stet has a node's rules, and src/simulation.stet plays the people and the network.

## Limits
- The clock stops when a response is given, even if it's recorded later, and the heading then ends as
  in "(recorded 2027-01-11 05:00)". But one that's still waiting when the run ends doesn't count.
- A node that never heard of a handover pages by the last holder that it knows. So if every node that
  knows of one is down, the rest page as the old holder's shifts end, and not as the successor's does.

## Scenarios
Start from [examples/bad-monday.json](examples/bad-monday.json). Times are in UTC, as in
`"2027-01-11 09:30"`, and lengths are in minutes. A *window* is `from` and `until`. Fields with a `?`
or a default may be left out.

| Object | Fields |
|-|-|
| the file | a window, `regions`, `incidents`, `policy`?, `network`?, `outages`?, `link_faults`? |
| region | `name`, `utc_offset` (`"+05:30"`), `manager`, `people` |
| person | `name`, `shifts` in local time (`"Mon-Fri 09:00-17:00"`, `"Sat 22:00-06:00"`, or `"09:00-17:00"` for every day), `on_call`? in the same form, `limit` on their total effort, `skills`?, `replies_in` = 4, and lists of windows in which they're `silent`? or `declines`? |
| incident | `name`, `holder`, `opened`, `due`, `skills`?, `effort` = 1, `group`? shared by related incidents, `can_wait` = false, `notes`? (each has `at` and `text`), `responded`?, `resolved`? |
| policy | `handover_lead` = 60, `escalation_lead` = 10, `min_stay` = 120, `reply_timeout` = 15, `resend_every` = 3, each from a minute to a week, with `escalation_lead` < `handover_lead` < `min_stay`; and `ask_ahead` = 30, from 0 to a week |
| network | `min_delay` = 1, `max_delay` = 1, `loss_percent` = 0, `repeat_percent` = 0 |
| outage | `region`, a window |
| link fault | a window, `sender`? and `receiver`? (any region if left out), and an extra `delay`?, without which the link is cut |

A fortnight of 2,000 incidents among 120 people in 12 regions takes about 3 seconds, or 7 to 10 with
weekends off and a third of them on call. The time grows with how many are open at once, to about two
minutes if none of those is ever resolved. It also grows with the square of how long one stays open: a
single incident takes 2 seconds for a year, and 8 for two.

## What's proved, and what's tested
Proved, and where each proof stops:
- **One responsible person.** A record names exactly one person for every minute from opening to
  resolution, and a handover doesn't change who was responsible before it. The stretches that
  `timeline` prints have each of those minutes of the run once, with that person, and `who` makes a
  row that names them. Laying those out as text, and the clocks and remarks in it, are only tested.
- **Agreement.** With any number of the real nodes, and any loss, delay or repetition of their
  messages, all copies of a record are prefixes of one history, and no two nodes both believe that
  they keep it (src/agreement.stet). That the simulation alters no message, and tells every node the
  same about a new incident, is only tested.
- **The clock and the past.** Nothing that a node does or is sent changes when an incident opened or
  is due, or any entry that it already has. It checks each copy as it arrives, and ignores one that
  contradicts its own. No copy from a real node ever does.
- **What moves an incident.** Only an acceptance moves one that a node keeps, as it arrives or after it
  has stood. Otherwise time passing, a restart, a note or a refusal never changes who's responsible.
- **Saying yes.** A node accepts exactly when the person says yes to an offer that's still waiting for
  them, and has the skills, the room and enough of their stay left. In any minute that their yes can
  count, and for `min_stay` after it, they're on shift, or on call if the offer is a call-out. Nothing
  else that a node does or is sent makes an acceptance. That the simulation answers for people as their
  habits say is only tested.
- **Calling out.** The search makes a call-out only if each incident's record shows an escalation for
  its holder's latest shift or spell, and no other of theirs starts within `min_stay`. That the node
  sends no other offers, and that it does call someone out when it may, are only tested.
- **Waiting for the morning.** Every call-out that a node sends or repeats has an incident in it that
  isn't marked `can_wait`, and every other offer that the search makes starts in its successor's shift.
  If any of a group is unmarked, the marks play no part in whether it may be called out. Nor do they in
  which pages are owed, or by when, under "Escalation" below. That they don't move another node's turn
  or the pages about a handover, and that a scenario with no marks runs as it did, are only tested.
- **Room.** After a yes, all that the node's ledger shows the person holding, and all that they've
  said yes to, is within their limit, provided that copies of an incident agree on its effort. The
  room stays reserved until that offer is closed or the node's copies show its outcome, and is free by
  the end of the minute in which they do. Telling the outcome from a copy, and that the incidents have
  arrived by then, are only tested.
- **Handing over.** An acceptance moves all of its offer's incidents, to the person who said yes, or
  none. It counts exactly when the offer is still pending and hasn't expired, they're still open
  with the same holder and the same notes, and the node's ledger shows no related incident of that
  holder's that would be left behind. Waiting for one that it may not have heard of is only tested.
- **A standing yes.** One that comes before the person's shift stands instead, and a restart loses it.
  It can move its incidents only in the minute that its offer starts, and only if they're still as they
  were offered, notes and all. That it does move them then, or else is withdrawn, is only tested.
- **Shifts and spells.** A shift, in those rules and the next, is one whole unbroken stretch of the
  person's work, by their weekly shifts and their offset. A spell is such a stretch of the minutes in
  which they're on call and not on shift. Reading those from text is only tested.
- **Escalation.** After each minute that a node is up, every incident that it keeps whose holder has
  signed off, or is about to with no yes standing, has an escalation for that shift in its record, and
  the node pages when it writes one. Once every node has had a turn, any node pages for a break that
  its copy shows an open incident was left in, with no escalation since, even if the holder is back.
  That's unless it's waiting for news after an outage, believes that a page was sent for that break or
  a later one, or keeps the incident with a yes standing. That the waits end, that the belief is right,
  the order of the turns, that nobody pages needlessly, and the pages about a handover that's
  unconfirmed or in doubt, are only tested.
- **Escalation on call.** All of that holds for the end of a spell that no shift follows at once. It
  also holds for a shift's end when a spell follows at once, and an escalation that's written before
  the spell's own is due doesn't count for the spell.
- **Cover.** Each length that `cover` works out is the number of different minutes in which the
  timeline's stretches show that person on call, or off shift, and they have a row exactly when one isn't
  0. That the stretches' remarks are right, the count of call-outs and the table's text are only tested.

The claims are about calls that return. Indexes and arithmetic are checked at run time, and a claim
says nothing of a person who isn't in the team, whom the scenario's reader refuses.

Also only tested: the choice of successor and how far ahead they're asked, that a handover does happen
when it can, whether a response shows as met or missed, resending, reading scenarios, and the loop that
drives the nodes. src/rules.tests audits NOTES.md's rules 1 to 7, 10 and 11 on 900 random bad days, with
varied policies, rotas and offsets. In 630 of them, a node is also cut off at a handover, or most go down
just before one or a page. Some have back-to-back shifts, 350 have people on call, and 150 of those mark
incidents at random. Another 120 days are run with and without marks, and their logs have to match until
a mark spares someone a call-out. The audit takes its shifts and spells from a separate model,
src/calendar.tests. test/twelve_zones.py audits the built program's output for the fortnight above, and
for a week with people on call, with and without marks, and compares `cover` with `timeline`.
slow/on_call_fortnight.py does that for the whole fortnight on call.
