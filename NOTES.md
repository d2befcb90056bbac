# Notes
README.md explains the terms and the policy's timings, and gives the outline of a handover.

## Rules that always hold
1. Every open incident has exactly one responsible person, at every minute, and no two nodes tell
   different stories about it.
2. Nobody is handed an incident without saying yes, or outside their shift unless they're on call and
   it was escalated first. Silence isn't a yes, and nor is a late answer.
3. A yes counts only for the notes that the person was shown.
4. An incident's clock never resets.
5. Related incidents that one person holds move together, or not at all.
6. Nobody takes over work that they lack the skills, the room or the time for.
7. An incident that nobody has taken over is escalated before its holder's shift ends, or as it ends
   if a yes stood until then. If their node is down, any other that's up and knows that they hold it
   escalates it in its turn. So if a shift ends with an incident in hand, and a node that knows it
   stays up, a manager is paged. The same goes for a spell on call that no shift follows at once.
8. A recorded response shows as missed exactly when it was given late.
9. `cover` agrees with `timeline`, minute for minute.
10. An incident that can wait is never the reason that someone is called out: every call-out is for
    at least one open incident that isn't marked `can_wait`.
11. The mark never stops or delays a page that's due.
12. Being asked about an incident that's over never changes someone's turn for a later one.
13. While nothing changes, offers never go on undoing each other's yeses.

## Other rules

### Who may be asked
- Shifts that touch or overlap are one shift. Offsets are fixed, with no daylight saving, and all nodes
  agree on the time.
- The first holder is whoever the scenario names, even if they're off shift, unskilled or full.
- A successor must be on shift, be asked ahead or be called out. They're asked ahead only while the
  search is on, and for the first of their shifts that's long enough. Whoever can be asked ahead isn't
  called out.
- A successor must have `min_stay` left when the offer would expire, or when their shift starts if
  that's later. For a call-out, that's the rest of their spell and any shift that follows it at once.
  Otherwise it's the shift alone.
- In a holder's spell, its end stands for their shift's end. The search goes on even if their own shift
  follows, and an offer or a yes outlasts the start of that shift. So an incident may go to a colleague
  who starts in the same minute, and two such holders may swap unrelated incidents.
- A call-out needs the keeper's own escalation of all that it offers, for the holder's latest shift or
  spell. The holder's next shift or spell must also be at least `min_stay` away. Both are judged in the
  minute of the offer.

### Who is asked first
- Running clocks choose a successor first, soonest due first, and a clock runs until its response is
  recorded. Earlier choices aren't rearranged to make room for later ones. An incident that can wait may
  take or reserve a colleague's last room, even if someone is then called out for another.
- The preferred successor is, in order: whoever was reading the previous notes, someone not yet asked
  (or asked longest ago), someone on shift, else asked ahead, else on call, someone in a region where
  nobody was silent, someone with a related incident, whoever stays longest, and whoever holds fewest.
  They may be in the holder's own region. Someone who's asked ahead for their next shift doesn't count
  as on shift.
- That someone was asked, was silent or refused counts only while the offer would still include an
  incident that they were asked about. Their silence is timed from the first offer of such an incident.
  So if new notes keep their offers from counting for `reply_timeout`, they count as silent, even if
  they said yes, and notes that come faster than anyone can answer mean an escalation.

### Offers and answers
- A new note, a resolution or a new related incident withdraws an offer. A response or an escalation
  doesn't.
- A yes stands only if it reaches the keeper before the offer expires. Whatever withdraws an offer
  withdraws a standing yes, even in its last minute, and the time for which it stood doesn't count as
  silence. While it stands, the keeper doesn't escalate those incidents, and on a faultless network
  nobody does: a node that has heard of it takes its turn for that shift's end one `reply_timeout`
  later, even if the yes is then withdrawn. If it's withdrawn or lost once escalation is due, the keeper
  escalates in its first minute up.
- Room stays reserved from a yes until its outcome is heard, however long that takes. A copy of the
  record from any node will do, if it shows that the offer is over.
- After any refusal, that person isn't asked about the same incidents for `reply_timeout`. The pause
  that doubles holds back only that holder's call-outs for those incidents. It counts only the person's
  own noes to a call-out, and only those that reach the keeper while the offer is open. One that comes
  too late is silence, so on a link that's slower than `reply_timeout`, someone who says no is called
  all night. The pause ends, and the count begins again, only with their next spell, the keeper's
  outage, or an unmarked incident in the offer that they haven't said no to.

### Groups and rings
- A group is never split to make it fit. Whoever is called out needs the skills and the room for what
  can wait too, even if that's what kept the group from a colleague on shift. Related incidents with
  different holders move separately.
- A group can wait only if all that its holder has of it can. Once the last unmarked one is resolved, a
  call-out that's under way is withdrawn, but someone who has already taken the rest still holds them.
- While someone's node hasn't heard whether their yes counted, as when it's standing, what they hold of
  the same group isn't offered to anyone, and is escalated if that lasts.
- Two holders find out that they're in a ring after one round of asking, and a larger ring within a
  round for each further member. If their shifts start before that, each keeps what they hold. Otherwise
  the first holder's offer is made again, even if their shift has started by then. But if the first
  holder has also said yes to a third, whose offer no yes undid, the third's goes on. The first holder's
  group waits for it, by rule 5, so their own offer isn't made again, and the second holder's goes ahead
  too.
- While the offer that's made again is open, its holder isn't asked about a related offer from the ring.
  Once it has a standing yes, such an offer gives way: it's withdrawn, "as another holder's offer goes
  first", and isn't made again while that holder has the incidents. If the first holder's offer is
  refused or expires, the others go on as usual.

### Pages
- A page goes to the manager of the region that sends it, and is never lost. One about an incident that
  was already resolved is in the log, but not in the timeline.
- A keeper escalates an incident once for each shift that ends with it in hand, and at once if it opens
  with its holder off shift and not on call. A missed response is no cause for a page, and nor is
  opening or taking an incident in a spell.
- A spell's end counts as a shift's end for every kind of page, unless the holder's shift starts then. A
  shift's end is escalated even if a spell follows at once. If that's done late, it counts for the spell
  too only if the spell's own escalation is due by then.
- The region after a silent keeper in the list pages as the shift ends, though not within
  `reply_timeout` of the incident's opening. Each further region waits one more `reply_timeout`. A node
  can't tell a peer that's down from one that it can't hear, so one that's cut off pages about incidents
  that are in good hands: a false alarm beats a missed one.
- A page may come late. A node takes its turn for a break that an incident sat through or opened in,
  even if the holder is back, or its own outage outlasted the break. It pages once for all the breaks
  that it finds at once, and that doesn't stand in for the page at the end of the holder's current
  shift. It stays quiet if it has heard that another paged for that break or a later one, or if its copy
  shows an escalation for that shift or a later one, a handover or a resolution. A keeper that was down
  takes the last turn if the holder is back, even if it lost a standing yes, and its page reads "no
  successor". A holder in a spell is back only if a break came first. If they aren't back, the keeper
  escalates in its first minute up.
- A handover that the successor's node hasn't confirmed within `reply_timeout` is paged.
- If someone's shift is ending and their node hasn't heard whether their yes counted, it pages, once for
  each shift, since the incident may be theirs.

### Outages
- An outage loses the node's open offers, its standing yeses, who refused or was silent, and the
  messages that reach it, but not its records.
- After an outage, a node waits for news until it has been up for `reply_timeout`, before it takes its
  turn for a break or pages for an unconfirmed handover. Another outage pauses that wait, and doesn't
  begin it again.
- A note, response or resolution waits while the keeper is down or hasn't been told of the handover. An
  incident stays open until its resolution is recorded.

### What's printed
- The timeline looks back with all the nodes' records in hand, so it knows what some didn't.
- In `log`, each line break (LF, CR or CRLF) or tab in a note is printed as one space, and any other
  control character as U+FFFD.
- In `cover`, a call-out is a handover that's written in the successor's spell, so a group counts once.
  One that's offered in the spell but written in their shift isn't counted. The lengths count each
  minute once, however many incidents the person held.
