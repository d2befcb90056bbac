// When someone who's on call may be asked to take incidents over.
import ./escalation { is_escalated_for, shows_escalation }
import ./minutes { Minute }
import ./record { Record }
import ./team { Team }

// A bundle is never split, so what can wait goes along with a related incident that can't.
pub fn merits_call_out(team: Team, records: [Record], now: Minute) -> Bool {
  claim if result {
    (any record in records { not record.incident.can_wait })
      and every record in records { is_stranded(team, record, now) }
  }

  // A mark on one incident never keeps another from being called out.
  claim every unmarked in records {
    unmarked.incident.can_wait or result == records.all(record => may_call_out(team, record, now))
  }

  records.any(record => not record.incident.can_wait)
    and records.all(record => may_call_out(team, record, now))
}

// Someone on call is troubled only once the keeper has escalated, and if the holder won't soon be
// back. Another node's page isn't in the record, so it doesn't count.
fn may_call_out(team: Team, record: Record, now: Minute) -> Bool {
  claim if result { is_stranded(team, record, now) }

  holder = team.person(record.holder())
  is_escalated_for(team, record, holder.latest_stint(now))
    and holder.latest_stint(now + team.policy.min_stay - 1).start <= now
}

// It's been escalated for the holder's latest stint, and no other starts within `min_stay`.
pub spec fn is_stranded(team: Team, record: Record, now: Minute) -> Bool {
  holder = team.person(record.holder())
  shows_escalation(team, record, holder.latest_stint(now))
    and every minute in now + 1..now + team.policy.min_stay {
      holder.presence_at(minute) is :off_shift
        or holder.presence_at(minute) == holder.presence_at(minute - 1)
    }
}
