# Reviews

## 2027-01-08, of ab2d5c1
I found two bugs. Neither gives a wrong holder or loses a page.

I ran 6,000 random scenarios through the built program, with policies from a minute to a week, people
on call, marks, outages and bad links. An audit of my own checked holders, skills, room, stays, notes,
groups, call-outs, the keeper's pages, verdicts and `cover`, and found no broken rule or panic. By hand
I tried the years 0000 to 9999, the largest numbers, empty teams, odd shifts, names and notes, a file cut
short, repeated keys, wrong values of `can_wait` and a full disk. I also timed a fortnight with a node
down or cut off for a week or more, 2,000 outages, a group of 1,000, many notes, and a year's run.

Below, all offsets are +00:00, shifts are daily, the day is 2027-01-11, and defaults apply unless given.

### Bugs
1. **One incident with frequent notes takes gigabytes.**
   - Input: three regions with one person each, on 09:00-17:00, 16:00-02:00 and 01:00-10:00. One
     incident opens with the first at 09:00, and is never resolved. Every 5 minutes it gets the note
     "Monitor: the error rate is still above 2% on the payments gateway." Run `timeline` for a fortnight.
     The file is 416 kB.
   - Right: about a second and tens of megabytes. With a note every 10 minutes it takes 0.4 s and 27 MB,
     and README.md's fortnight of 2,000 incidents takes under 60 MB. NOTES.md provides for notes that
     come faster than anyone can answer, and README.md gives no limit on them.
   - Seen: 3.4 GB and 10 s. One week takes 0.8 GB, and four take 13.8 GB and 43 s. Three such incidents
     for a fortnight take 10 GB and 31 s. Many machines would run out of memory and print nothing.
2. **Two people on call are asked over and over, and every yes is thrown away.**
   - Input, for `log`:

         {"from": "2027-01-11 00:00", "until": "2027-01-11 10:00",
          "regions": [
           {"name": "E", "utc_offset": "+00:00", "manager": "Em", "people": [
            {"name": "Ann", "shifts": ["09:00-17:00"], "on_call": ["00:00-09:00"], "limit": 3}]},
           {"name": "W", "utc_offset": "+00:00", "manager": "Wu", "people": [
            {"name": "Bob", "shifts": ["09:00-17:00"], "on_call": ["00:00-09:00"], "limit": 3}]}],
          "incidents": [
           {"name": "x", "group": "g", "holder": "Ann", "opened": "2027-01-11 01:00", "due": "2027-01-11 23:00"},
           {"name": "y", "group": "g", "holder": "Bob", "opened": "2027-01-11 01:00", "due": "2027-01-11 23:00"}]}

   - Right: each is asked once or twice, and then a yes stands or the asking stops. The network is
     faultless, and no note, resolution or new incident comes.
   - Seen: from 08:30, each is offered the other's incident every 6 minutes and accepts. Each time, both
     offers are "withdrawn, as the set of incidents changed", though it hasn't. Each says yes 5 times, and
     nothing moves. With `"policy": {"ask_ahead": 480}` each says yes 80 times, all through the night,
     even if both incidents can wait.

### For the owner to decide
These follow NOTES.md or README.md, but could hurt someone. Unless it says otherwise, Ann (09:00-17:00)
holds the incidents, and Cy is on call from 16:00 to 24:00.

1. **An incident that can wait may still be why someone is called out.** The ticket says that it never
   is, and NOTES.md asks about two ways. Bob is on shift from 15:00 to 23:00, `typo` is marked and `gw`
   isn't. Without `typo`, Bob takes `gw`. With it, Cy is called out at 16:50 in each of these cases:
   - They share a group, and Bob lacks the skill for `typo`. If Cy lacks it too, nobody takes `gw`.
   - Bob's limit is 1, and `gw` opens at 16:01, just after `typo` was offered. This happens even when `gw`
     is due sooner, where NOTES.md speaks only of one that's due later.
   - Bob's limit is 1, and `typo` is due first and gets a note every 5 minutes from 16:02. It never moves,
     but its offers tie up his room. So `gw` is escalated unoffered, though he holds nothing and says yes
     to all that he's asked.
2. **A successor who's never told can go a whole shift with no page.** Bob (17:00-01:00) says yes at 16:35.
   His node is down from 16:40, and Ann's from 17:01, just after the handover. A third node is up
   throughout, and first pages at 01:00.
3. **Nothing is paged in a spell that runs into a shift.** Ann works Mon-Fri, and is on call at all other
   times. An incident opens with her on Friday at 18:00, with her node down until Monday at 08:00. It goes
   61 hours overdue with no page, though another node is up.
4. **Nobody is called out while the keeper is down.** With Ann's node down from 16:40 until morning,
   another node pages at 17:00, but Cy is never asked.
5. **A page can come hours late.** With 12 regions, and only the last in turn up, it comes at 19:30. And if
   the only node that's up missed a handover to Bob, it pages for Ann's shift end, and never for his.
6. **A handover can take someone over their limit.** Bob (from 17:00, limit 1) says yes at 16:35, and
   another incident opens with him at 16:45. He's still handed the first at 17:00.
7. **A long `ask_ahead` keeps someone on call for longer.** At 480, an incident that opens in a spell at
   00:10 is promised to a colleague who starts at 08:00, though another, who's free, starts at 02:00.
8. **A response that was on time can show as missed.** It's given at 11:00 and due at 12:00, and the keeper
   is down from 10:30 to the run's end. The heading says "missed, and none yet".
9. **A backlog is slow.** Twenty incidents that are never resolved, in a year's run of 12 regions, take
   41 s and 740 MB.

## 2027-01-08, a second review, of f2b909b
I found one more bug. It wakes people and pages managers needlessly, but gives no wrong holder. The code
hasn't changed since the review above, so its two bugs still stand.

I looked at what that review didn't audit. In 9,000 random scenarios, a model of my own checked the
timeline's remarks and pages against the log and a calendar, and what each person is told of their yes.
In the half with a faultless network, it also checked that an offer is made whenever someone is fit, that
on shift comes before asked ahead and on call, and that no page is early or doubled. It found only the
bug below. By hand I tried links, pipes, a BOM, UTF-16, a file given twice, odd seeds, names in other
scripts, and 60 notes in a resolution's minute. I timed 96 regions, 1,200 people, 2,000 incidents opening
at once, 2,000 link faults, a day's delay and total loss. The slowest took 39 s.

Offsets, shifts, the day and defaults are as above.

### Bugs
1. **A resolved incident gets someone called out hours later, though a colleague is on shift and free.**
   - Input, for `log`:

         {"from": "2027-01-11 00:00", "until": "2027-01-12 04:00",
          "regions": [
           {"name": "E", "utc_offset": "+00:00", "manager": "Em", "people": [
            {"name": "Ann", "shifts": ["09:00-17:00"], "limit": 3}]},
           {"name": "W", "utc_offset": "+00:00", "manager": "Wu", "people": [
            {"name": "Bob", "shifts": ["20:00-06:00"], "limit": 3,
             "declines": [{"from": "2027-01-11 20:00", "until": "2027-01-11 20:10"}]},
            {"name": "Cy", "shifts": ["09:00-17:00"], "on_call": ["17:00-09:00"], "limit": 3}]}],
          "incidents": [
           {"name": "typo", "group": "web", "can_wait": true, "holder": "Ann", "opened": "2027-01-11 20:00",
            "due": "2027-01-12 12:00", "resolved": "2027-01-11 20:10"},
           {"name": "gw", "group": "web", "holder": "Ann", "opened": "2027-01-12 03:00", "due": "2027-01-12 04:00"}]}

   - Right: `gw` is offered to Bob, who takes it at 03:06. Nobody has been asked about it, and NOTES.md
     prefers someone on shift to someone on call. That's what happens if `typo` is left out, or is in
     another group. The ticket also says that an incident that can wait is never the reason for a call-out.
   - Seen: Cy is called out at 03:00, and Bob isn't asked. Cy takes `gw`, and hands it to Bob 7 minutes
     later. All that Bob did was decline `typo`, which was resolved nearly seven hours before.
   - It shows in three more ways. In each, Ann (09:00-17:00) holds `a` and then `b`, which share a group
     and aren't marked. Without `a`, each goes right.
     - Nobody declines. Cy is on call from 17:00 to 24:00, and Bob is on shift from 20:00 to 04:00. `a`
       opens at 18:00 and is resolved at 18:03, and `b` opens at 21:00. Cy is called out for `b`, ahead of Bob.
     - The same, with no Bob, with Cy and Di both on call from 17:00 to 09:00, and with a note on `b` at
       21:02. Cy is called at 21:00 and dropped at 21:02, and Di is called too. NOTES.md gives fresh notes
       to whoever was reading the old ones, until `reply_timeout` has passed.
     - Bob (15:00-23:00) declines from 16:35 to 16:41. `a` opens at 16:35 and is resolved at 16:42, and `b`
       opens at 16:43. It isn't offered until 16:56, so a manager is paged at 16:50. Bob could have had it
       at 16:49, since NOTES.md's pause after a refusal is only for "the same incidents".

### For the owner to decide
1. **Someone on call who says no is called again all night.** An incident opens with Ann (09:00-17:00) at
   18:00, and Cy, who's on call from 17:00 to 09:00, declines throughout. Cy is asked 38 times by 08:00.
   `cover` counts only handovers, so Cy isn't in it at all.
2. **A gap of one minute between shifts wakes someone.** Ann leaves at 17:00, and Bob starts at 17:01. Cy
   is called out at 16:50, and holds the incident for 7 minutes.
3. **A response can show as met when its holder didn't know of the incident.** Ann hands over to Bob
   (17:00-01:00) at 17:00, with the link to his node cut from 16:59 to 22:00. The response is given at 18:00
   and due at 19:00. The heading says "met with 1h00m to spare (recorded 2027-01-11 22:01)", though Ann had
   gone home and Bob was "not told yet".
4. **A skill that nobody has isn't reported.** An incident needs "DB", and everyone has "db". It's never
   offered, and its page says only "no successor".
5. **A note of several lines is hard to read in `log`.** Each line break or tab is printed as U+FFFD.
6. **One long note takes a lot of memory,** which is worth trying when the first review's bug 1 is mended.
   One incident that all of 36 people in 12 regions decline for a fortnight takes 0.7 GB with a note of
   100 kB, and 6.6 GB with one of 1 MB.
