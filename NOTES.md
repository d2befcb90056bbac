# Notes

## Open questions
- **Who goes first when two holders say yes to each other, and the first also says yes to a third?** Here
  the third's offer goes on, since it met no such yes. The first holder's group waits for it, by rule 5,
  so their own offer isn't made again, and the second holder's goes ahead too.
- **Should a no that arrives too late lengthen the pause?** Here it doesn't, since a late answer is
  silence. So on a link that's slower than `reply_timeout`, someone who says no is still called all night.

## Rules that always hold
1. Every open incident has exactly one responsible person, at every minute, and no two nodes tell
   different stories about it.
2. Nobody is handed an incident without saying yes, or outside their shift unless they're on call and
   it was escalated first. Silence isn't a yes, and nor is a late answer.
3. A yes counts only for the notes that the person was shown.
4. An incident's clock never resets.
5. Related incidents that one person holds move together, or not at all.
6. Nobody takes over work that they lack the skills, the room or the time for.
7. An incident that nobody has taken over is escalated before its holder's shift ends, or as it ends
   if a yes stood until then. If their node is down, any other that's up and knows that they hold it
   escalates it in its turn. So if a shift ends with an incident in hand, and a node that knows it
   stays up, a manager is paged. The same goes for a spell on call that no shift follows at once.
8. A recorded response shows as missed exactly when it was given late.
9. `cover` agrees with `timeline`, minute for minute.
10. An incident that can wait is never the reason that someone is called out: every call-out is for
    at least one open incident that isn't marked `can_wait`.
11. The mark never stops or delays a page that's due.
12. Being asked about an incident that's over never changes someone's turn for a later one.
13. While nothing changes, offers never go on undoing each other's yeses.

## Other rules
- A page moves no responsibility. The holder stays responsible, even off shift, until a colleague
  takes over.
- A handover counts from the minute that the keeper writes it, even if the successor isn't told yet.
- `min_stay` says what's long enough for a successor to be around.
- A false alarm beats a missed one. A node can't tell a peer that's down from one that it can't hear,
  so one that's cut off pages about incidents that are in good hands.
- A node that never heard of a handover pages by the last holder that it knows.
- The first holder is whoever the scenario names, even if they're off shift, unskilled or full. So a
  new incident can take someone over their limit, but an acceptance can't.
- A successor must be on shift, be called out, or be asked ahead: a colleague whose shift starts no
  later than the holder's ends may be asked, and answer, from `ask_ahead` before it starts, within
  `handover_lead`. So a gap between shifts means an escalation, and then a call-out or a late handover.
- A successor must have `min_stay` left when the offer would expire, or when their shift starts if
  that's later.
- A yes that reaches the keeper before the offer expires stands until the shift starts. The keeper
  writes the handover in that minute, and the holder is responsible until then.
- Whatever withdraws an offer withdraws a standing yes, even in that last minute, and the keeper's
  outage loses it. The time for which it stood doesn't count as silence.
- While a yes stands, the keeper doesn't escalate those incidents, and on a faultless network nobody
  does. If it's withdrawn or lost once escalation is due, the keeper escalates in its first minute up.
- The keeper tells the other nodes of a standing yes. One that has heard takes its turn for that
  shift's end one `reply_timeout` later, even if the yes is then withdrawn.
- Shifts that touch or overlap are one shift. Offsets are fixed, with no daylight saving, and all
  nodes agree on the time.
- Running clocks choose a successor first, soonest due first. Earlier choices aren't rearranged to
  make room for later ones.
- The preferred successor is, in order: whoever was reading the previous notes, someone not yet asked
  (or asked longest ago), someone on shift, else asked ahead, else on call, someone in a region where
  nobody was silent, someone with a related incident, whoever stays longest, and whoever holds fewest.
  They may be in the holder's own region. Someone who's asked ahead for their next shift doesn't count
  as on shift.
- If new notes keep one person's offers from counting for `reply_timeout`, that person counts as
  silent, even if they said yes. Notes that come faster than anyone can answer mean an escalation.
- Someone who refuses isn't asked about the same incidents again for `reply_timeout`.
- That someone was asked, was silent or refused counts only while the offer would still include an
  incident that they were asked about. Their silence is timed from the first offer of such an incident.
- A group is never split to make it fit. Related incidents with different holders move separately.
- A group waits for a doubtful handover. While someone's node hasn't heard whether their yes counted,
  what they hold of the same group isn't offered to anyone, and is escalated if that lasts.
- When holders say yes to each other's related incidents, so that each yes undoes another, the offer of
  the one who's listed first in the scenario is made again, even if their shift has started by then. Two
  holders find this out after one round of asking, and a larger ring within a round for each further
  member. If their shifts start before that, each keeps what they hold.
- While the offer that's made again is open, its holder isn't asked about a related offer from the ring.
  Once it has a standing yes, such an offer is withdrawn, "as another holder's offer goes first", and isn't
  made again while that holder has the incidents. If it's refused or expires, the others go on as usual.
- A new note, a resolution or a new related incident withdraws an offer. A response or an escalation
  doesn't.
- Room stays reserved from a yes until its outcome is heard, however long that takes. A copy of the
  record from any node will do, if it shows that the offer is over.
- A keeper escalates an incident once for each shift that ends with it in hand, and at once if it
  opens with its holder off shift and not on call. A missed response is shown, but isn't a cause for
  escalation.
- The region after a silent keeper in the list pages as the shift ends, though not within
  `reply_timeout` of the incident's opening. Each further region waits one more `reply_timeout`.
- A node takes its turn for a break that an incident sat through or opened in, even if the holder is
  back, or its own outage outlasted the break. It stays quiet if it has heard that another paged for
  that break or a later one, or if its copy shows an escalation for that shift or a later one, a
  handover or a resolution.
- A keeper takes the last turn for a break that it missed. If the holder is back, it waits for news
  as any other node would, even if it lost a standing yes. Its page reads "no successor".
- A node that finds several such breaks at once pages once. A late page doesn't stand in for the page
  at the end of the holder's current shift.
- A handover that the successor's node hasn't confirmed within `reply_timeout` is paged too.
- After an outage, a node holds those two kinds of page back until it has been up for `reply_timeout`.
  Another outage pauses that wait, and doesn't begin it again.
- If someone's shift is ending and their node hasn't heard whether their yes counted, it pages, once
  for each shift, since the incident may be theirs.
- A page goes to the manager of the region that sends it, and is never lost. One about an incident
  that was already resolved is in the log, but not in the timeline.
- An outage loses the node's open offers, who refused them or was silent, and the messages that reach
  it, but not its records.
- A note, response or resolution waits while the keeper is down or hasn't been told of the handover.
  An incident stays open until its resolution is recorded.
- Once it's recorded, the clock stops at the scenario's `responded`, or else its `resolved`. If it was
  recorded later than that, the heading says when. Choosing a successor goes by the record alone.
- In `log`, each line break (LF, CR or CRLF) or tab in a note is printed as one space, and any other
  control character as U+FFFD.
- The timeline looks back with all the nodes' records in hand, so it knows what some didn't.

## Other rules, about being on call
- A minute of someone's shift is never on call. Each unbroken stretch of the rest of their `on_call`
  hours is a *spell*.
- The keeper may call out someone who's in a spell only once it has itself escalated all that it
  offers, for the holder's latest shift or spell, and only while the holder's next shift or spell is at
  least `min_stay` away. Both are judged in the minute of the offer.
- An incident that can wait goes along with a related one that's called out, so whoever is called needs
  the skills and the room for both. That holds even if it's what kept the group from a colleague on shift.
- It may also take or reserve a colleague's last room, whichever incident is due first, even if someone is
  then called out for another.
- A group can wait only if all that its holder has of it can. Once the last unmarked one is resolved,
  a call-out that's under way is withdrawn, but someone who has already taken the rest still holds them.
- The stay of someone who's called out is the rest of their spell, and any shift that follows it at
  once. Someone who's on shift or asked ahead is judged by that shift alone.
- After a first no to a call-out, the pause is `reply_timeout`. Each further no in that spell doubles the
  pause before that holder calls them out again for those incidents. It holds back only call-outs, so they
  may still be asked ahead or on shift.
- Only the person's own no counts, and only if it reaches the keeper while the offer is open. Silence, and
  their node's refusal for lack of room, neither add to the count nor begin it again.
- The longer pause ends, and the count begins again, with their next spell, the keeper's outage, or an
  unmarked incident in the offer that they haven't said no to. A note, a new incident that can wait, an
  unrelated incident or the holder's next shift doesn't end it.
- Whoever can be asked ahead is asked that way. If that shift alone is too short, they can't be, and
  may be called out.
- All through a holder's spell, the keeper offers their incidents to colleagues who are on shift or can
  be asked ahead, with the spell's end standing for the shift's. Someone is asked for the first of
  their shifts that's long enough. A group still waits for a doubtful handover, so it isn't offered
  while its holder has a standing yes to a related incident.
- A holder whose own shift follows their spell still offers the incident, and an offer or a yes
  outlasts the start of that shift. So it may go to a colleague who starts in the same minute, and two
  such holders may swap unrelated incidents.
- A spell's end counts as a shift's end for every kind of page, unless the holder's shift starts then.
  Opening or taking an incident in a spell is in itself no cause for a page.
- A shift's end is escalated even if a spell follows at once. If that's done late, it counts for the
  spell too only if the spell's own escalation is due by then.
- For a keeper that was down as a shift ended, a holder who's in a spell is back only if a break came
  between. The keeper then takes the last turn for that break. If the spell followed the shift at once,
  it escalates in its first minute up, as if they'd gone home.
- In `cover`, a call-out is a handover that's written in the successor's spell, so a group counts once.
  One that's offered in the spell but written in their shift isn't counted. The lengths count each
  minute once, however many incidents the person held.
