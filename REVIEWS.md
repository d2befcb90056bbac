# Reviews

## 2027-01-08, of ab2d5c1
I found two bugs. Neither gives a wrong holder or loses a page.

I ran 6,000 random scenarios through the built program, with policies from a minute to a week, people
on call, marks, outages and bad links. An audit of my own checked holders, skills, room, stays, notes,
groups, call-outs, the keeper's pages, verdicts and `cover`, and found no broken rule or panic. By hand
I tried the years 0000 to 9999, the largest numbers, empty teams, odd shifts, names and notes, a file cut
short, repeated keys, wrong values of `can_wait` and a full disk. I also timed a fortnight with a node
down or cut off for a week or more, 2,000 outages, a group of 1,000, many notes, and a year's run.

Below, all offsets are +00:00, shifts are daily, the day is 2027-01-11, and defaults apply unless given.

### Bugs
1. **One incident with frequent notes takes gigabytes.**
   - Input: three regions with one person each, on 09:00-17:00, 16:00-02:00 and 01:00-10:00. One
     incident opens with the first at 09:00, and is never resolved. Every 5 minutes it gets the note
     "Monitor: the error rate is still above 2% on the payments gateway." Run `timeline` for a fortnight.
     The file is 416 kB.
   - Right: about a second and tens of megabytes. With a note every 10 minutes it takes 0.4 s and 27 MB,
     and README.md's fortnight of 2,000 incidents takes under 60 MB. NOTES.md provides for notes that
     come faster than anyone can answer, and README.md gives no limit on them.
   - Seen: 3.4 GB and 10 s. One week takes 0.8 GB, and four take 13.8 GB and 43 s. Three such incidents
     for a fortnight take 10 GB and 31 s. Many machines would run out of memory and print nothing.
2. **Two people on call are asked over and over, and every yes is thrown away.**
   - Input, for `log`:

         {"from": "2027-01-11 00:00", "until": "2027-01-11 10:00",
          "regions": [
           {"name": "E", "utc_offset": "+00:00", "manager": "Em", "people": [
            {"name": "Ann", "shifts": ["09:00-17:00"], "on_call": ["00:00-09:00"], "limit": 3}]},
           {"name": "W", "utc_offset": "+00:00", "manager": "Wu", "people": [
            {"name": "Bob", "shifts": ["09:00-17:00"], "on_call": ["00:00-09:00"], "limit": 3}]}],
          "incidents": [
           {"name": "x", "group": "g", "holder": "Ann", "opened": "2027-01-11 01:00", "due": "2027-01-11 23:00"},
           {"name": "y", "group": "g", "holder": "Bob", "opened": "2027-01-11 01:00", "due": "2027-01-11 23:00"}]}

   - Right: each is asked once or twice, and then a yes stands or the asking stops. The network is
     faultless, and no note, resolution or new incident comes.
   - Seen: from 08:30, each is offered the other's incident every 6 minutes and accepts. Each time, both
     offers are "withdrawn, as the set of incidents changed", though it hasn't. Each says yes 5 times, and
     nothing moves. With `"policy": {"ask_ahead": 480}` each says yes 80 times, all through the night,
     even if both incidents can wait.

### For the owner to decide
These follow NOTES.md or README.md, but could hurt someone. Unless it says otherwise, Ann (09:00-17:00)
holds the incidents, and Cy is on call from 16:00 to 24:00.

1. **An incident that can wait may still be why someone is called out.** The ticket says that it never
   is, and NOTES.md asks about two ways. Bob is on shift from 15:00 to 23:00, `typo` is marked and `gw`
   isn't. Without `typo`, Bob takes `gw`. With it, Cy is called out at 16:50 in each of these cases:
   - They share a group, and Bob lacks the skill for `typo`. If Cy lacks it too, nobody takes `gw`.
   - Bob's limit is 1, and `gw` opens at 16:01, just after `typo` was offered. This happens even when `gw`
     is due sooner, where NOTES.md speaks only of one that's due later.
   - Bob's limit is 1, and `typo` is due first and gets a note every 5 minutes from 16:02. It never moves,
     but its offers tie up his room. So `gw` is escalated unoffered, though he holds nothing and says yes
     to all that he's asked.
2. **A successor who's never told can go a whole shift with no page.** Bob (17:00-01:00) says yes at 16:35.
   His node is down from 16:40, and Ann's from 17:01, just after the handover. A third node is up
   throughout, and first pages at 01:00.
3. **Nothing is paged in a spell that runs into a shift.** Ann works Mon-Fri, and is on call at all other
   times. An incident opens with her on Friday at 18:00, with her node down until Monday at 08:00. It goes
   61 hours overdue with no page, though another node is up.
4. **Nobody is called out while the keeper is down.** With Ann's node down from 16:40 until morning,
   another node pages at 17:00, but Cy is never asked.
5. **A page can come hours late.** With 12 regions, and only the last in turn up, it comes at 19:30. And if
   the only node that's up missed a handover to Bob, it pages for Ann's shift end, and never for his.
6. **A handover can take someone over their limit.** Bob (from 17:00, limit 1) says yes at 16:35, and
   another incident opens with him at 16:45. He's still handed the first at 17:00.
7. **A long `ask_ahead` keeps someone on call for longer.** At 480, an incident that opens in a spell at
   00:10 is promised to a colleague who starts at 08:00, though another, who's free, starts at 02:00.
8. **A response that was on time can show as missed.** It's given at 11:00 and due at 12:00, and the keeper
   is down from 10:30 to the run's end. The heading says "missed, and none yet".
9. **A backlog is slow.** Twenty incidents that are never resolved, in a year's run of 12 regions, take
   41 s and 740 MB.
