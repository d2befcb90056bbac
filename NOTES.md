# Notes

## Open questions
- **Does an escalation move responsibility?** Here it doesn't, since the manager hasn't accepted
  anything. It pages the manager, and the holder stays responsible, even off shift, until a
  colleague accepts.
- **When does a handover take effect?** Here, in the minute that the holder's node records the
  acceptance. The successor has said yes by then, but an outage can keep the confirmation from them.
- **How long is "long enough"?** Here it's a fixed time that the team sets, two hours by default.

## Rules that always hold
1. Every open incident has exactly one responsible person, at every minute, and no two nodes tell
   different stories about it.
2. Nobody is handed an incident without saying yes. Silence isn't a yes, and nor is a late answer.
3. A yes counts only for the notes that the person was shown.
4. An incident's clock never resets.
5. Related incidents that one person holds move together, or not at all.
6. Nobody takes over work that they lack the skills, the room or the time for.
7. An incident that nobody has taken over is escalated before its holder's shift ends.
