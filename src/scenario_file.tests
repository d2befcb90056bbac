import ./team { Presence }

const sample = `
  {
    "from": "1970-01-01 00:00", "until": "1970-01-01 12:00",
    "policy": {"min_stay": 90}, "network": {"max_delay": 2},
    "regions": [
      {"name": "east", "utc_offset": "+09:00", "manager": "Emi",
       "people": [{"name": "Aiko", "shifts": ["09:00-17:00"], "limit": 3}]},
      {"name": "west", "utc_offset": "+01:00", "manager": "Wes",
       "people": [{"name": "Bo", "shifts": ["08:00-16:00"], "limit": 2, "replies_in": 7}]}],
    "incidents": [
      {"name": "INC-1", "holder": "Aiko", "opened": "1970-01-01 01:00", "due": "1970-01-01 10:00",
       "notes": [{"at": "1970-01-01 03:00", "text": "b"}, {"at": "1970-01-01 02:00", "text": "a"}],
       "resolved": "1970-01-01 09:00"}],
    "outages": [{"region": "west", "from": "1970-01-01 04:00", "until": "1970-01-01 05:00"}],
    "link_faults": [{"sender": "east", "from": "1970-01-01 06:00", "until": "1970-01-01 07:00"}]
  }
  `

test "names become ids, local shifts become UTC, and updates are put in order" {
  scenario = parse(sample)
  story = scenario.stories[0]
  expect scenario.team.minutes_left(story.incident.first_holder, 60) == 420
  expect story.steps.map(step => step.update) == [:noted("a"), :noted("b"), :resolved]
  expect scenario.habits[PersonId { region: 1, seat: 0 }].replies_in == 7
  expect scenario.team.policy == Policy { min_stay: 90 }
  expect scenario.outages == [Outage { region: 1, during: Span { start: 240, end: 300 } }]
  expect scenario.faults
    == [Fault { sender: 0, receiver: none, during: Span { start: 360, end: 420 }, effect: :cut }]
}

test "habits, a response and a one-way delay are read" {
  declines = `"declines": [{"from": "1970-01-01 00:10", "until": "1970-01-01 00:20"}]`
  scenario = parse(
    sample
      .replace(`"replies_in": 7`, declines)
      .replace(`"resolved"`, `"responded"`)
      .replace(`"sender"`, `"delay": 9, "receiver": "west", "sender"`)
  )

  expect scenario.habits[PersonId { region: 1, seat: 0 }]
    == Habits { replies_in: 4, declines: [Span { start: 10, end: 20 }] }
  expect scenario.stories[0].steps.last() == Step { at: 540, update: :responded }
  expect scenario.faults == [
    Fault { sender: 0, receiver: 1, during: Span { start: 360, end: 420 }, effect: :delayed(9) },
  ]
}

test "hours on call are in local time, and the list may be empty" {
  (hours, at_nine) = each((`["Thu 18:00-19:00"]`, Presence.on_call), ("[]", Presence.off_shift))
  team = parse(sample.replace(`"limit": 3`, `"limit": 3, "on_call": ` + hours)).team
  expect [539, 540, 600].map(minute => team.regions[0].people[0].presence(minute))
    == [:off_shift, at_nine, :off_shift]
}

fn complaint(good: Str, bad: Str) -> Text {
  _ = parse(sample.replace(good, bad)) catch e { return e.message }
  "accepted"
}

test "a mistake is refused, and named" {
  expect complaint(`"holder": "Aiko"`, `"holder": "Al"`) == "no person is named Al"
  expect complaint(`"region": "west"`, `"region": "up"`) == "no region is named up"
  expect complaint(`"Bo"`, `"Aiko"`) == "more than one person is named Aiko"
  expect complaint("+09:00", "9") == "east: utc_offset must look like +05:30"
  expect complaint(`["09:00-17:00"]`, "[]") == "Aiko: needs a shift"
  expect complaint("09:00-17:00", "9-5") == "Aiko: a shift must look like Mon-Fri 09:00-17:00"
  expect complaint("01 01:00", "01 12:00") == "INC-1: must open during the run"
  expect complaint("01 10:00", "01 00:59") == "INC-1: is due before it opens"
  expect complaint("01 02:00", "01 00:59") == "INC-1: is updated before it opens"
  expect complaint("01 03:00", "01 09:01") == "INC-1: is updated after it's resolved"
  expect complaint("01 05:00", "01 04:00")
    == "until 1970-01-01 04:00 isn't after from 1970-01-01 04:00"
  expect complaint(`"sender"`, `"receiver": "east", "sender"`) == "east: has no link to itself"
}

test "a bad entry of on_call is refused, and named" {
  expect complaint(`"limit": 3`, `"limit": 3, "on_call": ["Sun 11pm-7am"]`)
    == "Aiko: an entry of on_call must look like Mon-Fri 09:00-17:00"
  bad = each(`[""]`, `["09:00-09:00"]`, "[7]", `"18:00-19:00"`, "null")
  expect complaint(`"limit": 3`, `"limit": 3, "on_call": ` + bad).contains("on_call")
}

test "a value that's out of range is refused, with its place" {
  expect complaint(`"limit": 3`, `"limit": -1`).contains("regions[0].people[0].limit")
  expect complaint(`"Emi"`, each(`" "`, `"a\nb"`, `"\u001b"`)).contains("must be a name")
  expect complaint("01 12:00", "01 noon").contains("must be a time in UTC")
  expect complaint(`"min_stay": 90`, `"min_stay": 60`).contains("less than min_stay")
  expect complaint(`"min_stay": 90`, each(`"ask_ahead": -1`, `"ask_ahead": 10081`))
    .contains("policy.ask_ahead")
  expect complaint(`"min_stay": 90`, each(`"ask_ahead": 0`, `"ask_ahead": 10080`)) == "accepted"
  expect complaint(`"max_delay": 2`, `"min_delay": 0`).contains("min_delay must be")
  expect complaint("outages", "outtages").contains("outtages")
}

test "can_wait is true or false, and false if it's left out" {
  (field, can_wait) = each(("", false), (`"can_wait": false,`, false), (`"can_wait": true,`, true))
  expect parse(sample.replace(`"holder"`, field + `"holder"`)).stories[0].incident.can_wait
    == can_wait
}

test "any other value of can_wait is refused, with its place" {
  bad = each(`"yes"`, `"true"`, "1", "null")
  expect complaint(`"holder"`, `"can_wait": ` + bad + `, "holder"`)
    .contains("incidents[0].can_wait")
}
