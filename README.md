# Open Incidents Follow the Sun

Simulated regional nodes hand unfinished support incidents to colleagues who are starting their day.
You supply shifts, skills, workload limits, incidents and outages. The program runs the nodes over a
network that loses, delays and repeats messages, and shows who was responsible at every minute.

    stet build
    tmp/main timeline examples/bad-monday.json
    tmp/main who examples/bad-monday.json "2027-01-11 08:50"
    tmp/main log examples/bad-monday.json --seed 7
    tmp/main cover examples/bad-monday.json

`who` shows one minute, and `log` shows every offer, answer, note and escalation. `cover` shows who
held incidents outside their shift: their call-outs, and their time on call and off shift. The same
seed always gives the same run. Here's part of [the example's timeline](examples/bad-monday.timeline.txt):

    signing-key: resolved; response due 2027-01-11 08:45, missed by 35m
      From (UTC)        Until  Responsible     Clock
      2027-01-11 06:45  07:50  Ren (Tokyo)     2h00m left
      2027-01-11 07:50  08:00  Ren (Tokyo)     55m left    ESCALATED to Emi (no successor)
      2027-01-11 08:00  09:06  Ren (Tokyo)     45m left    off shift
      2027-01-11 09:06  09:07  Tomás (Lisbon)  21m over    accepted 09:05; not told yet
      2027-01-11 09:07  11:00  Tomás (Lisbon)  22m over

A row runs up to, but not including, its "Until". The exit code is 1 for a mistake in the scenario or
a time outside it, 2 for a wrong command or an unreadable file, and 3 if output was lost.

## How a handover works
Every node has a copy of each incident's record, but only the holder's node, its *keeper*, may write.

1. An hour before the holder's shift ends, the keeper offers the incident, with its notes and the
   holder's related incidents, to one colleague who has the skills, the room and the time. A
   colleague whose shift starts by the time that the holder's ends may be asked half an hour ahead.
2. If the colleague says yes, their node reserves the room and sends the acceptance back.
3. If it arrives in time and the notes are still the same, the keeper writes the handover. That one
   entry moves both the responsibility and the right to write. Otherwise it makes a fresh offer. A
   yes that comes before the colleague's shift *stands* until that starts, and is checked again then.
4. Whatever is left ten minutes before the shift ends, with no standing yes, is escalated, and the
   search goes on. If the keeper is down, another node escalates in its place, even if the holder is
   back by then.
5. Once the keeper has escalated, it may also *call out* someone who's on call, unless the holder will
   be back within two hours. Each unbroken stretch on call outside a shift is a *spell*. All through
   a holder's spell, the keeper looks for a colleague on shift. The spell's end is escalated as a
   shift's is, unless their shift starts then.
6. Nobody is called out for an incident that's marked `can_wait`, though it goes along with a related
   one that isn't. It's escalated as any other is, and waits for a colleague who's on shift or can be
   asked ahead. Its heading in `timeline` says "can wait".
7. Someone who says no to a call-out is left for `reply_timeout`, and for twice as long after each
   further no in that spell. A related incident that can't wait ends that.
8. A holder's yes to a related incident withdraws their own offer, so that the group stays together. If
   holders undo each other's offers that way, the offer of the one who's listed first is made again, and
   goes ahead (src/ring.stet).

src/node.stet has a node's rules, and src/simulation.stet plays the people and the network.

## Limits
- The clock stops when a response is given, even if it's recorded later, and the heading then ends as
  in "(recorded 2027-01-11 05:00)". But one that's still waiting when the run ends doesn't count.
- A node that never heard of a handover pages by the last holder that it knows. So if every node that
  knows of one is down, the rest page as the old holder's shifts end, and not as the successor's does.

## Scenarios
Start from [examples/bad-monday.json](examples/bad-monday.json). Times are in UTC, as in
`"2027-01-11 09:30"`, and lengths are in minutes. A *window* is `from` and `until`. Fields with a `?`
or a default may be left out.

| Object | Fields |
|-|-|
| the file | a window, `regions`, `incidents`, `policy`?, `network`?, `outages`?, `link_faults`? |
| region | `name`, `utc_offset` (`"+05:30"`), `manager`, `people` |
| person | `name`, `shifts` in local time (`"Mon-Fri 09:00-17:00"`, `"Sat 22:00-06:00"`, or `"09:00-17:00"` for every day), `on_call`? in the same form, `limit` on their total effort, `skills`?, `replies_in` = 4, and lists of windows in which they're `silent`? or `declines`? |
| incident | `name`, `holder`, `opened`, `due`, `skills`?, `effort` = 1, `group`? shared by related incidents, `can_wait` = false, `notes`? (each has `at` and `text`), `responded`?, `resolved`? |
| policy | `handover_lead` = 60, `escalation_lead` = 10, `min_stay` = 120, `reply_timeout` = 15, `resend_every` = 3, each from a minute to a week, with `escalation_lead` < `handover_lead` < `min_stay`; and `ask_ahead` = 30, from 0 to a week |
| network | `min_delay` = 1, `max_delay` = 1, `loss_percent` = 0, `repeat_percent` = 0 |
| outage | `region`, a window |
| link fault | a window, `sender`? and `receiver`? (any region if left out), and an extra `delay`?, without which the link is cut |

A fortnight of 2,000 incidents among 120 people in 12 regions takes about 3 seconds, or 7 to 10 with
weekends off and a third of them on call. The time grows with how many are open at once, to about two
minutes if none of those is ever resolved. It also grows with the square of how long one stays open: a
single incident takes 2 seconds for a year, and 8 for two.

A fortnight with a note every 5 minutes, or with a note of 100 kB that everyone declines, takes under
20 MB. Twenty incidents that go round 12 regions for 180 days take under 50 MB. Messages that are on
their way carry the notes, so if every one is delayed by a day, that first fortnight takes 0.4 GB.

## What's proved, and what's tested
Each rule is proved, up to what it says is only tested. A node judges by its own copies of the records,
which may be behind.
- **One responsible person.** A record names exactly one person for every minute from opening to
  resolution, and a handover doesn't change who was responsible before it. The rows that `timeline` and
  `who` work out name that person, and `timeline` has each of those minutes of the run once.
- **Agreement.** However messages are lost, delayed or repeated, a copy of a record can be behind, but
  never contradicts another. No two nodes both believe that they keep an incident (src/agreement.stet).
- **The clock and the past.** Nothing that a node does or is sent changes when an incident opened or
  is due, or anything that's already in its record.
- **What moves an incident.** A keeper hands an incident over only on an acceptance. Silence, a
  restart, a note or a refusal never changes who's responsible.
- **Saying yes.** A node accepts exactly when the person says yes to an offer that's still waiting for
  them, and has the skills, the room and the time. From any minute in which the yes can count, they're
  on shift for `min_stay` more. For a call-out, being on call will do too. Nothing else makes an
  acceptance.
- **Room.** As someone says yes, all that they hold and have said yes to is within their limit. An
  incident that opens with them later can take them over it, even before the handover. The room stays
  reserved until their node learns that the offer is over, and is free by the end of that minute. That
  it reads the outcome rightly, and has the incidents by then, is only tested.
- **Handing over.** An acceptance moves all of its offer's incidents to the person who said yes, or
  none. It counts exactly when the offer is still pending and hasn't expired, the incidents are still open
  with the same holder and notes, and no related one of that holder's would be left behind. Waiting for
  a related one that the node may not have heard of is only tested.
- **A standing yes.** A yes that comes before the person's shift stands instead, and a restart loses
  it. It can move its incidents only in the minute that the offer names, and only if they're still as
  they were offered, notes and all. That it does move them then, or else is withdrawn, is only tested.
- **Calling out.** The search for a successor calls someone out only if each incident was escalated for
  its holder's latest shift or spell, and the holder has no other that starts within `min_stay`. Every
  other offer that it makes starts in the successor's shift. That a node sends no offers but those is
  only tested.
- **Waiting for the morning.** Every call-out that a node sends or repeats has an incident in it that
  isn't marked `can_wait`. A marked one can still lead to a call-out for another, by being in its group
  or using up a colleague's room. The mark changes none of the three rules of escalation below. That it
  holds back no other page, nor an unmarked incident's call-out, is only tested. So is that a scenario
  with no marks runs as it did.
- **Escalation by the keeper.** In any minute that a keeper is up, it escalates and pages if the holder
  has signed off, or is within `escalation_lead` of that with no yes standing, unless it has already done
  so for that shift.
- **Escalation by any node.** If a shift ended with an incident in hand and unescalated, and it hasn't
  been escalated, handed over or resolved since, any node that's up pages, even if the holder is back. It
  may take one `reply_timeout` for each region (by default, three hours for twelve), and one more if a
  yes stood. It may stay quiet while it waits for news after an outage, while it keeps the incident with
  a yes standing, or if it believes that someone has paged. That those waits end, that the belief is
  right, and that the nodes page sooner, each in its turn, are only tested.
- **Escalation on call.** Both of those hold for a spell's end too, unless a shift follows at once. They
  hold for a shift's end even if a spell follows at once. An escalation that's written before the
  spell's own is due doesn't count for the spell.
- **Shifts and spells.** In all of these rules, a shift is one whole unbroken stretch of the person's
  work, by their weekly shifts and their offset. A spell is such a stretch of the minutes in which
  they're on call and not on shift.
- **Cover.** Each length in `cover` is the number of minutes in which the timeline shows that person
  holding something on call, or off shift, with each minute counted once. The count of call-outs, and
  that nobody is left out of the table, are only tested.

The proofs don't rule out a crash, or a run that takes too much time or memory. They take it that every
node is told the same about a new incident, that no message is altered, and that everyone who's named is
in the team. The scenario's reader and the simulation see to that, and they're only tested. So is all
the printed text, with its clocks and remarks such as "on call".

Also only tested: the choice of successor and how far ahead they're asked, that a handover or a call-out
does happen when it can, that nobody pages needlessly, the pages about a handover that's unconfirmed or
in doubt, that a resolved incident changes nobody's turn, the pauses after a no, that offers stop
undoing each other, whether a response shows as met or missed, resending, reading a scenario and its
shifts, and the loop that drives the nodes and answers for the people.

src/rules.tests audits NOTES.md's rules 1 to 7, 10 and 11, and the pause before each call-out, on 900
random bad days, with varied policies, rotas and offsets. In 630 of them, a node is also cut off at a
handover, or most go down just before one or a page. Some have back-to-back shifts, 350 have people on
call, and 150 of those mark incidents at random. Another 120 days are run with and without marks, and
their logs have to match until a mark spares someone a call-out. It also audits 30 days on which most
people say no, and 400 nights on which holders offer to each other. On 300 of those, the offers have to
stop (rule 13). For rule 12, 60 days of incidents that never overlap have to go the same way with a
group as without. The audit takes its shifts and spells from a separate model, src/calendar.tests.
test/twelve_zones.py audits the built program's output for the fortnight above, and for a week with
people on call, with and without marks, and compares `cover` with `timeline`. slow/on_call_fortnight.py
does that for the whole fortnight on call, and slow/memory.py measures the three long runs above.
