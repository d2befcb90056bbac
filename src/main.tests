import server/scenarios { CommandResult, run_command, write_file }

const monday: Str = embed "../examples/bad-monday.json"
const monday_timeline: Str = embed "../examples/bad-monday.timeline.txt"
const monday_log: Str = embed "../examples/bad-monday.log.txt"

fn with_tool(scene: fn()) {
  scenarios.run(main, autostart: false, files: [("monday", monday)], scene)
}

test "the example's timeline" with scenarios {
  with_tool(() => {
    expect run_command("timeline monday") == CommandResult { stdout: monday_timeline }
    expect run_command("timeline monday --seed 2").stdout != monday_timeline
  })
}

test "the example's log" with scenarios {
  with_tool(() => {
    expect run_command("log monday") == CommandResult { stdout: monday_log }
  })
}

test "who was responsible in one minute" with scenarios {
  holders = """
    card-declines  Dev (Bengaluru)    8h20m left
    orders-db-lag  Dev (Bengaluru)    21h30m left
    vpn-drops      Priya (Bengaluru)  1h10m left
    signing-key    Ren (Tokyo)        5m over      off shift

    """
  with_tool(() => {
    expect run_command("who monday '2027-01-11 08:50'") == CommandResult { stdout: holders }
    expect run_command("who monday '2027-01-11 00:00'").stdout == "No incident was open.\n"
  })
}

test "a response that's overdue when the run ends is shown as missed" with scenarios {
  with_tool(() => {
    write_file("short", monday.replace("2027-01-12 04:00", "2027-01-11 09:00"))
    expect run_command("timeline short").stdout
        .lines()
        .first_where(line => line.starts_with("signing-key"))
      == "signing-key: still open; response due 2027-01-11 08:45, missed, and none yet"
  })
}

test "each kind of mistake has its exit code" with scenarios {
  with_tool(() => {
    write_file("typo", monday.replace(`"holder": "Ren"`, `"holder": "Ron"`))
    expect run_command("timeline typo")
      == CommandResult { exit_code: 1, stderr: "handover: no person is named Ron\n" }
    expect run_command("who monday '2027-01-12 04:00'")
      == CommandResult { exit_code: 1, stderr: "handover: 2027-01-12 04:00 is outside the run\n" }
    expect run_command("timeline x")
      == CommandResult { exit_code: 2, stderr: "handover: \"x\": no such file or folder\n" }
    expect run_command("who monday noon").exit_code == 2
  })
}

// One Monday, with a person in each of three regions. In the arguments, "@" stands for its date.
fn write_day(
  until: Str,
  incidents: [Str],
  outages: [(Str, Str, Str)] = [],
  al: Str = `"shifts": ["00:00-08:00"]`,
  bo: Str = `"shifts": ["08:00-16:00"]`,
  policy: Str = "",
) {
  regions = [
    region("Tokyo", "Emi", "Al", al),
    region("Denver", "Dee", "Cy", `"shifts": ["16:00-00:00"]`),
    region("Lisbon", "Luis", "Bo", bo),
  ]

  windows = outages.map(((name, from, to)) => {
    object(["\"region\": \"{name}\"", "\"from\": \"@{from}\"", "\"until\": \"@{to}\""])
  })

  opened = incidents.map(fields => object([`"holder": "Al", "opened": "@01:00"`, fields]))
  file = object([
    "\"from\": \"@00:00\", \"until\": \"@{until}\", \"policy\": {object([policy])}",
    "\"regions\": [{regions.join(", ")}]",
    "\"outages\": [{windows.join(", ")}]",
    "\"incidents\": [{opened.join(", ")}]",
  ])

  write_file("day", file.replace("@", "2027-01-11 "))
}

fn region(
  name: Str,
  manager: Str,
  person: Str,
  fields: Str,
  utc_offset: Str = "+00:00",
  limit: Int = 5,
) -> Text {
  object([
    "\"name\": \"{name}\", \"utc_offset\": \"{utc_offset}\", \"manager\": \"{manager}\"",
    "\"people\": [{object(["\"name\": \"{person}\", \"limit\": {limit}", fields])}]",
  ])
}

fn object(fields: [Str]) -> Text { "\{{fields.join(", ")}}" }

test "a response counts from when it's given, though its node is down" with scenarios {
  shown = """
    vpn: still open; response due 2027-01-11 03:00, met with 20m to spare (recorded 2027-01-11 05:00)
      From (UTC)        Until  Responsible  Clock
      2027-01-11 01:00  02:00  Al (Tokyo)   2h00m left
      2027-01-11 02:00  05:00  Al (Tokyo)   1h00m left  node down
      2027-01-11 05:00  06:00  Al (Tokyo)   stopped

    dns: resolved; response due 2027-01-11 03:00, missed by 10m (recorded 2027-01-11 05:00)
      From (UTC)        Until  Responsible  Clock
      2027-01-11 01:00  02:00  Al (Tokyo)   2h00m left
      2027-01-11 02:00  05:00  Al (Tokyo)   1h00m left  node down

    mail: still open; response due 2027-01-11 03:00, met with 1h30m to spare
      From (UTC)        Until  Responsible  Clock
      2027-01-11 01:00  02:00  Al (Tokyo)   2h00m left
      2027-01-11 02:00  05:00  Al (Tokyo)   stopped     node down
      2027-01-11 05:00  06:00  Al (Tokyo)   stopped

    3 incidents, 0 escalated, 2 still open; 0 handovers

    """
  holders = """
    vpn   Al (Tokyo)  stopped  node down
    dns   Al (Tokyo)  5m over  node down
    mail  Al (Tokyo)  stopped  node down

    """
  incidents: List<Str> = [
    `"name": "vpn", "due": "@03:00", "responded": "@02:40"`,
    `"name": "dns", "due": "@03:00", "resolved": "@03:10"`,
    `"name": "mail", "due": "@03:00", "responded": "@01:30"`,
  ]

  with_tool(() => {
    write_day("06:00", incidents, [("Tokyo", "02:00", "05:00")])
    expect run_command("timeline day") == CommandResult { stdout: shown }
    expect run_command("who day '2027-01-11 03:05'") == CommandResult { stdout: holders }
  })
}

const vpn: Str = `"name": "vpn", "due": "@20:00"`

// Returns the rows of the day's one incident, without their date, and then the summary.
fn rows() -> List<Text> {
  lines = run_command("timeline day").stdout.lines().map(line => Text(line))
  expect lines[0] == "vpn: still open; response due 2027-01-11 20:00, none yet"
  lines[2..]
    .filter(line => not line.is_empty())
    .map(line => Text(line.trim_prefix("  2027-01-11 ")))
}

test "a node whose turn comes after a break still pages, and again as the shift ends"
    with scenarios {
  with_tool(() => {
    outages: List<(Str, Str, Str)> = [("Tokyo", "03:30", "10:00"), ("Denver", "03:30", "10:00")]
    write_day("10:00", [vpn], outages, al: `"shifts": ["00:00-04:00", "04:10-08:00"]`)
    expect rows() == [
      "01:00  03:30  Al (Tokyo)   19h00m left",
      "03:30  04:00  Al (Tokyo)   16h30m left  node down",
      "04:00  04:10  Al (Tokyo)   16h00m left  off shift; node down",
      "04:10  04:15  Al (Tokyo)   15h50m left  node down",
      "04:15  08:00  Al (Tokyo)   15h45m left  node down; ESCALATED to Luis (no word from Tokyo)",
      "08:00  08:15  Al (Tokyo)   12h00m left  off shift; node down",
      "08:15  10:00  Al (Tokyo)   11h45m left  off shift; node down; ESCALATED to Luis (no word from Tokyo)",
      "1 incident, 1 escalated, 1 still open; 0 handovers",
    ]
  })
}

test "a keeper that was down through a break pages, if no other node has" with scenarios {
  (denver_back, page) = each(
    ("07:00", "05:15  07:00  Al (Tokyo)   14h45m left  ESCALATED to Emi (no successor)"),
    (
      "03:40",
      "04:00  04:10  Al (Tokyo)   16h00m left  off shift; node down; ESCALATED to Dee (no word from Tokyo)",
    ),
  )

  outages: List<(Str, Str, Str)> = [
    ("Tokyo", "03:30", "05:00"),
    ("Denver", "03:30", denver_back),
    ("Lisbon", "03:30", "07:00"),
  ]
  with_tool(() => {
    write_day("07:00", [vpn], outages, al: `"shifts": ["00:00-04:00", "04:10-08:00"]`)
    expect rows().filter(row => row.contains("ESCALATED")) == [page]
  })
}

test "back-to-back shifts hand over as they meet, and nobody is paged" with scenarios {
  with_tool(() => {
    write_day("18:00", [vpn])
    expect rows() == [
      "01:00  08:00  Al (Tokyo)   19h00m left",
      "08:00  08:01  Bo (Lisbon)  12h00m left  accepted 07:35; not told yet",
      "08:01  16:00  Bo (Lisbon)  11h59m left",
      "16:00  16:01  Cy (Denver)  4h00m left   accepted 15:35; not told yet",
      "16:01  18:00  Cy (Denver)  3h59m left",
      "1 incident, 0 escalated, 1 still open; 2 handovers",
    ]
  })
}

test "a note withdraws a standing yes, and the keeper escalates at once" with scenarios {
  with_tool(() => {
    write_day("10:00", [vpn + `, "notes": [{"at": "@07:55", "text": "Don't restart it."}]`])
    expect rows() == [
      "01:00  07:55  Al (Tokyo)   19h00m left",
      "07:55  08:00  Al (Tokyo)   12h05m left  ESCALATED to Emi (no successor)",
      "08:00  08:01  Al (Tokyo)   12h00m left  off shift",
      "08:01  08:02  Bo (Lisbon)  11h59m left  accepted 08:00; not told yet",
      "08:02  10:00  Bo (Lisbon)  11h58m left",
      "1 incident, 1 escalated, 1 still open; 1 handover",
    ]
  })
}

test "an outage loses a standing yes, and the next node pages one turn later" with scenarios {
  with_tool(() => {
    write_day("10:00", [vpn], [("Tokyo", "07:55", "10:00")])
    expect rows() == [
      "01:00  07:55  Al (Tokyo)   19h00m left",
      "07:55  08:00  Al (Tokyo)   12h05m left  node down",
      "08:00  08:15  Al (Tokyo)   12h00m left  off shift; node down",
      "08:15  10:00  Al (Tokyo)   11h45m left  off shift; node down; ESCALATED to Dee (no word from Tokyo)",
      "1 incident, 1 escalated, 1 still open; 0 handovers",
    ]
  })
}

test "if nobody answers ahead, or nobody is asked, it's escalated and handed over late"
    with scenarios {
  (habits, policy) =
    each((`, "silent": [{"from": "@07:00", "until": "@08:00"}]`, ""), ("", `"ask_ahead": 0`))
  with_tool(() => {
    write_day("10:00", [vpn], bo: `"shifts": ["08:00-16:00"]` + habits, policy: policy)
    expect rows() == [
      "01:00  07:50  Al (Tokyo)   19h00m left",
      "07:50  08:00  Al (Tokyo)   12h10m left  ESCALATED to Emi (no successor)",
      "08:00  08:06  Al (Tokyo)   12h00m left  off shift",
      "08:06  08:07  Bo (Lisbon)  11h54m left  accepted 08:05; not told yet",
      "08:07  10:00  Bo (Lisbon)  11h53m left",
      "1 incident, 1 escalated, 1 still open; 1 handover",
    ]
  })
}

// Al, Bo and Cy again, but in that order, and with all else spelled out.
fn write_rota(rest: Str, incidents: [Str], bo: Str, cy: Str, denver: Str = "+00:00") {
  regions = [
    region("Tokyo", "Emi", "Al", `"shifts": ["00:00-08:00"]`),
    region("Lisbon", "Luis", "Bo", bo),
    region("Denver", "Dee", "Cy", cy, denver),
  ]

  write_regions(rest, regions, incidents)
}

fn write_regions(rest: Str, regions: [Text], incidents: [Str]) {
  opened = incidents.map(fields => object([fields]))
  file =
    object([rest, "\"regions\": [{regions.join(", ")}]", "\"incidents\": [{opened.join(", ")}]"])
  write_file("day", file.replace("@", "2027-01-11 "))
}

const early_vpn: Str = `"name": "vpn", "holder": "Al", "opened": "@06:30", "due": "@10:00"`
const early_dns: Str = `"name": "dns", "holder": "Al", "opened": "@06:40", "due": "@11:00"`
const in_group: Str = `, "group": "net"`

fn write_sunday_night(hours: Str) {
  write_rota(
    `"from": "@06:00", "until": "@15:00"`,
    [early_vpn + `, "responded": "@08:30"`],
    bo: `"shifts": ["12:00-20:00"]`,
    cy: "\"shifts\": [\"13:00-21:00\"], \"on_call\": [\"{hours}\"]",
    denver: "-07:00",
  )
}

test "an escalation calls someone out, who holds it until a colleague's shift starts"
    with scenarios {
  shown = """
    vpn: still open; response due 2027-01-11 10:00, met with 1h30m to spare
      From (UTC)        Until  Responsible  Clock
      2027-01-11 06:30  07:50  Al (Tokyo)   3h30m left
      2027-01-11 07:50  07:56  Al (Tokyo)   2h10m left  ESCALATED to Emi (no successor)
      2027-01-11 07:56  07:57  Cy (Denver)  2h04m left  accepted 07:55; on call; not told yet
      2027-01-11 07:57  12:00  Cy (Denver)  2h03m left  on call
      2027-01-11 12:00  12:01  Bo (Lisbon)  stopped     accepted 11:35; not told yet
      2027-01-11 12:01  15:00  Bo (Lisbon)  stopped

    1 incident, 1 escalated, 1 still open; 2 handovers

    """
  with_tool(() => {
    write_sunday_night("Sun 23:00-07:00")
    expect run_command("timeline day") == CommandResult { stdout: shown }
  })
}

test "a call-out takes its turn after silence, with the group and fresh notes" with scenarios {
  shown = """
    2027-01-11 06:30  Tokyo   vpn opens with Al
    2027-01-11 06:40  Tokyo   dns opens with Al
    2027-01-11 07:30  Tokyo   Tokyo#1: Al offers vpn, dns to Bo
    2027-01-11 07:31  Lisbon  Tokyo#1: Bo is asked
    2027-01-11 07:45  Tokyo   Tokyo#1: withdrawn, as no answer came in time
    2027-01-11 07:45  Tokyo   Tokyo#2: Al offers vpn, dns to Bo
    2027-01-11 07:46  Lisbon  Tokyo#2: Bo is asked
    2027-01-11 07:50  Tokyo   vpn is ESCALATED to Emi (no successor)
    2027-01-11 07:50  Tokyo   dns is ESCALATED to Emi (no successor)
    2027-01-11 08:00  Tokyo   Tokyo#2: withdrawn, as no answer came in time
    2027-01-11 08:00  Tokyo   Tokyo#3: Al offers vpn, dns to Cy (on call)
    2027-01-11 08:01  Denver  Tokyo#3: Cy is asked
    2027-01-11 08:03  Tokyo   Al notes on vpn: Only one gateway.
    2027-01-11 08:03  Tokyo   Tokyo#3: withdrawn, as the notes changed
    2027-01-11 08:03  Tokyo   Tokyo#4: Al offers vpn, dns to Cy (on call)
    2027-01-11 08:04  Denver  Tokyo#4: Cy is asked
    2027-01-11 08:08  Denver  Tokyo#4: Cy accepts
    2027-01-11 08:09  Tokyo   Tokyo#4: Cy is now responsible for vpn, dns
    2027-01-11 08:10  Denver  Cy is told that vpn is theirs
    2027-01-11 08:10  Denver  Cy is told that dns is theirs
    2027-01-11 08:10  Denver  Denver#1: Cy offers vpn, dns to Bo
    2027-01-11 08:11  Lisbon  Denver#1: Bo is asked

    """
  note = `, "notes": [{"at": "@08:03", "text": "Only one gateway."}]`
  with_tool(() => {
    write_rota(
      `"from": "@06:00", "until": "@08:12", "policy": {"handover_lead": 30}`,
      [early_vpn + in_group + note, early_dns + in_group],
      bo: `"shifts": ["06:00-14:00"], "silent": [{"from": "@06:00", "until": "@08:12"}]`,
      cy: `"shifts": ["20:00-23:00"], "on_call": ["06:00-14:00"]`,
    )
    expect run_command("log day") == CommandResult { stdout: shown }
  })
}

// Cy is on call until 11:00, and Bo from 10:00 until his shift.
fn write_two_spells(incidents: [Str]) {
  write_rota(
    `"from": "@06:00", "until": "@13:00"`,
    incidents,
    bo: `"shifts": ["12:00-20:00"], "on_call": ["10:00-13:00"]`,
    cy: `"shifts": ["20:00-23:00"], "on_call": ["06:00-09:00", "09:00-11:00"]`,
  )
}

test "a spell's end is escalated, unless a shift follows it" with scenarios {
  shown = """
    vpn: still open; response due 2027-01-11 10:00, missed, and none yet
      From (UTC)        Until  Responsible  Clock
      2027-01-11 06:30  07:50  Al (Tokyo)   3h30m left
      2027-01-11 07:50  07:56  Al (Tokyo)   2h10m left  ESCALATED to Emi (no successor)
      2027-01-11 07:56  07:57  Cy (Denver)  2h04m left  accepted 07:55; on call; not told yet
      2027-01-11 07:57  10:50  Cy (Denver)  2h03m left  on call
      2027-01-11 10:50  10:56  Cy (Denver)  50m over    on call; ESCALATED to Dee (no successor)
      2027-01-11 10:56  10:57  Bo (Lisbon)  56m over    accepted 10:55; on call; not told yet
      2027-01-11 10:57  12:00  Bo (Lisbon)  57m over    on call
      2027-01-11 12:00  13:00  Bo (Lisbon)  2h00m over

    1 incident, 1 escalated, 1 still open; 2 handovers

    """
  with_tool(() => {
    write_two_spells([early_vpn])
    expect run_command("timeline day") == CommandResult { stdout: shown }
  })
}

fn write_group_and_key() {
  key = `"name": "key", "holder": "Al", "opened": "@07:00", "due": "@08:15", "skills": ["hsm"]`
  write_two_spells([early_vpn + in_group, early_dns + in_group, key + `, "resolved": "@09:15"`])
}

test "who tells on call from off shift" with scenarios {
  shown = """
    vpn  Cy (Denver)  1h30m left  on call
    dns  Cy (Denver)  2h30m left  on call
    key  Al (Tokyo)   15m over    off shift

    """
  with_tool(() => {
    write_group_and_key()
    expect run_command("who day '2027-01-11 08:30'") == CommandResult { stdout: shown }
  })
}

test "nobody is called out while the holder will soon be back" with scenarios {
  shown = """
    vpn: still open; response due 2027-01-11 12:00, none yet
      From (UTC)        Until  Responsible  Clock
      2027-01-11 01:00  03:50  Al (Tokyo)   11h00m left
      2027-01-11 03:50  04:00  Al (Tokyo)   8h10m left   ESCALATED to Emi (no successor)
      2027-01-11 04:00  05:00  Al (Tokyo)   8h00m left   off shift
      2027-01-11 05:00  07:50  Al (Tokyo)   7h00m left
      2027-01-11 07:50  08:00  Al (Tokyo)   4h10m left   ESCALATED to Emi (no successor)
      2027-01-11 08:00  09:50  Al (Tokyo)   4h00m left   on call
      2027-01-11 09:50  09:56  Al (Tokyo)   2h10m left   on call; ESCALATED to Emi (no successor)
      2027-01-11 09:56  09:57  Cy (Denver)  2h04m left   accepted 09:55; on call; not told yet
      2027-01-11 09:57  11:00  Cy (Denver)  2h03m left   on call

    dns: still open; response due 2027-01-11 12:30, none yet
      From (UTC)        Until  Responsible  Clock
      2027-01-11 08:30  09:50  Al (Tokyo)   4h00m left  on call
      2027-01-11 09:50  09:56  Al (Tokyo)   2h40m left  on call; ESCALATED to Emi (no successor)
      2027-01-11 09:56  09:57  Cy (Denver)  2h34m left  accepted 09:55; on call; not told yet
      2027-01-11 09:57  11:00  Cy (Denver)  2h33m left  on call

    2 incidents, 2 escalated, 2 still open; 2 handovers

    """
  regions = [
    region(
      "Tokyo",
      "Emi",
      "Al",
      `"shifts": ["00:00-04:00", "05:00-08:00"], "on_call": ["08:00-10:00"]`,
    ),
    region("Denver", "Dee", "Cy", `"shifts": ["20:00-23:00"], "on_call": ["00:00-14:00"]`),
  ]

  incidents: List<Str> = [
    `"name": "vpn", "holder": "Al", "opened": "@01:00", "due": "@12:00"`,
    `"name": "dns", "holder": "Al", "opened": "@08:30", "due": "@12:30"`,
  ]

  with_tool(() => {
    write_regions(`"from": "@00:00", "until": "@11:00"`, regions, incidents)
    expect run_command("timeline day") == CommandResult { stdout: shown }
  })
}

test "another node pages as a spell ends, but only the keeper's escalation calls someone out"
    with scenarios {
  shown = """
    vpn: still open; response due 2027-01-11 14:00, none yet
      From (UTC)        Until  Responsible  Clock
      2027-01-11 07:00  10:30  Cy (Denver)  7h00m left  on call
      2027-01-11 10:30  11:00  Cy (Denver)  3h30m left  on call; node down
      2027-01-11 11:00  11:40  Cy (Denver)  3h00m left  off shift; node down; ESCALATED to Emi (no word from Denver)
      2027-01-11 11:40  11:46  Cy (Denver)  2h20m left  off shift; ESCALATED to Dee (no successor)
      2027-01-11 11:46  11:47  Bo (Lisbon)  2h14m left  accepted 11:45; on call; not told yet
      2027-01-11 11:47  13:00  Bo (Lisbon)  2h13m left  on call

    1 incident, 1 escalated, 1 still open; 1 handover

    """
  outage = `"outages": [{"region": "Denver", "from": "@10:30", "until": "@11:40"}]`
  with_tool(() => {
    write_rota(
      `"from": "@06:00", "until": "@13:00", ` + outage,
      [`"name": "vpn", "holder": "Cy", "opened": "@07:00", "due": "@14:00"`],
      bo: `"shifts": ["20:00-23:00"], "on_call": ["10:00-18:00"]`,
      cy: `"shifts": ["20:00-23:00"], "on_call": ["06:00-11:00"]`,
    )
    expect run_command("timeline day") == CommandResult { stdout: shown }
  })
}

test "cover counts a group's call-out once, and each minute once" with scenarios {
  shown = """
    Person       Call-outs  On call  Off shift
    Al (Tokyo)   0          0m       1h15m
    Bo (Lisbon)  1          1h04m    0m
    Cy (Denver)  1          3h00m    0m

    """
  with_tool(() => {
    write_group_and_key()
    expect run_command("cover day") == CommandResult { stdout: shown }
  })
}

test "cover says so if every incident stayed within a shift" with scenarios {
  with_tool(() => {
    write_day("18:00", [vpn])
    expect run_command("cover day")
      == CommandResult { stdout: "Nobody held an incident outside their shift.\n" }
  })
}

test "cover has the seed and the failures of timeline" with scenarios {
  with_tool(() => {
    expect run_command("cover monday --seed 2").stdout != run_command("cover monday").stdout
    expect run_command("cover x") == run_command("timeline x")
    write_sunday_night("Sun 11pm-7am")
    expect run_command("cover day") == CommandResult {
      exit_code: 1,
      stderr: "handover: Cy: an entry of on_call must look like Mon-Fri 09:00-17:00\n",
    }
  })
}

const typo: Str = `"name": "typo", "can_wait": true, `
const later_vpn: Str = `"name": "vpn", "holder": "Al", "opened": "@06:40", "due": "@10:00"`
const morning_on_call: Str = `"shifts": ["20:00-23:00"], "on_call": ["06:00-14:00"]`
const tokyo = region("Tokyo", "Emi", "Al", `"shifts": ["00:00-08:00"]`)

fn write_typo_and_vpn(can_wait: Str) {
  write_rota(
    `"from": "@06:00", "until": "@15:00"`,
    [
      `"name": "typo", "holder": "Al", "opened": "@06:30", "due": "@16:00", "can_wait": `
        + can_wait,
      later_vpn + `, "responded": "@08:30"`,
    ],
    bo: `"shifts": ["12:00-20:00"]`,
    cy: morning_on_call,
  )
}

test "an incident that can wait is escalated, and waits for a colleague's shift" with scenarios {
  shown = """
    typo: still open; can wait; response due 2027-01-11 16:00, none yet
      From (UTC)        Until  Responsible  Clock
      2027-01-11 06:30  07:50  Al (Tokyo)   9h30m left
      2027-01-11 07:50  08:00  Al (Tokyo)   8h10m left  ESCALATED to Emi (no successor)
      2027-01-11 08:00  12:06  Al (Tokyo)   8h00m left  off shift
      2027-01-11 12:06  12:07  Bo (Lisbon)  3h54m left  accepted 12:05; not told yet
      2027-01-11 12:07  15:00  Bo (Lisbon)  3h53m left

    vpn: still open; response due 2027-01-11 10:00, met with 1h30m to spare
      From (UTC)        Until  Responsible  Clock
      2027-01-11 06:40  07:50  Al (Tokyo)   3h20m left
      2027-01-11 07:50  07:56  Al (Tokyo)   2h10m left  ESCALATED to Emi (no successor)
      2027-01-11 07:56  07:57  Cy (Denver)  2h04m left  accepted 07:55; on call; not told yet
      2027-01-11 07:57  12:00  Cy (Denver)  2h03m left  on call
      2027-01-11 12:00  12:01  Bo (Lisbon)  stopped     accepted 11:35; not told yet
      2027-01-11 12:01  15:00  Bo (Lisbon)  stopped

    2 incidents, 2 escalated, 2 still open; 3 handovers

    """
  loads = """
    Person       Call-outs  On call  Off shift
    Al (Tokyo)   0          0m       4h06m
    Cy (Denver)  1          4h04m    0m

    """
  with_tool(() => {
    write_typo_and_vpn(can_wait: "true")
    expect run_command("timeline day") == CommandResult { stdout: shown }
    expect run_command("cover day") == CommandResult { stdout: loads }
  })
}

test "a can_wait that isn't true or false is a mistake in the scenario" with scenarios {
  with_tool(() => {
    write_typo_and_vpn(can_wait: `"yes"`)
    refusal = run_command("timeline day")
    expect refusal.exit_code == 1 and refusal.stdout == "" and refusal.stderr.contains("can_wait")
  })
}

test "an incident that can wait leaves the room on call to one that's due later" with scenarios {
  shown = """
    2027-01-11 06:30  Tokyo   typo opens with Al
    2027-01-11 06:40  Tokyo   vpn opens with Al
    2027-01-11 07:50  Tokyo   typo is ESCALATED to Emi (no successor)
    2027-01-11 07:50  Tokyo   vpn is ESCALATED to Emi (no successor)
    2027-01-11 07:50  Tokyo   Tokyo#1: Al offers vpn to Cy (on call)
    2027-01-11 07:51  Denver  Tokyo#1: Cy is asked
    2027-01-11 07:55  Denver  Tokyo#1: Cy accepts
    2027-01-11 07:56  Tokyo   Tokyo#1: Cy is now responsible for vpn
    2027-01-11 07:57  Denver  Cy is told that vpn is theirs

    """
  holders = """
    typo  Al (Tokyo)   50m left    off shift
    vpn   Cy (Denver)  1h50m left  on call

    """
  with_tool(() => {
    write_regions(
      `"from": "@06:00", "until": "@08:30"`,
      [tokyo, region("Denver", "Dee", "Cy", morning_on_call, limit: 1)],
      [
        typo + `"holder": "Al", "opened": "@06:30", "due": "@09:00"`,
        later_vpn + `, "can_wait": false`,
      ],
    )
    expect run_command("log day") == CommandResult { stdout: shown }
    expect run_command("who day '2027-01-11 08:10'") == CommandResult { stdout: holders }
  })
}

test "an incident that can wait keeps its place, and someone in a spell is asked ahead for it"
    with scenarios {
  shown = """
    vpn: still open; response due 2027-01-11 12:00, none yet
      From (UTC)        Until  Responsible  Clock
      2027-01-11 06:30  07:50  Al (Tokyo)   5h30m left
      2027-01-11 07:50  08:00  Al (Tokyo)   4h10m left  ESCALATED to Emi (no successor)
      2027-01-11 08:00  09:07  Al (Tokyo)   4h00m left  off shift
      2027-01-11 09:07  09:08  Bo (Lisbon)  2h53m left  accepted 09:06; not told yet
      2027-01-11 09:08  10:00  Bo (Lisbon)  2h52m left

    typo: resolved; can wait; response due 2027-01-11 09:30, met with 30m to spare
      From (UTC)        Until  Responsible  Clock
      2027-01-11 06:40  08:00  Al (Tokyo)   2h50m left
      2027-01-11 08:00  08:01  Bo (Lisbon)  1h30m left  accepted 07:35; not told yet
      2027-01-11 08:01  09:00  Bo (Lisbon)  1h29m left

    2 incidents, 1 escalated, 1 still open; 2 handovers

    """
  bo = `"shifts": ["08:00-16:00"], "on_call": ["00:00-24:00"]`
  with_tool(() => {
    write_regions(
      `"from": "@06:00", "until": "@10:00"`,
      [tokyo, region("Lisbon", "Luis", "Bo", bo, limit: 1)],
      [
        `"name": "vpn", "holder": "Al", "opened": "@06:30", "due": "@12:00"`,
        typo + `"holder": "Al", "opened": "@06:40", "due": "@09:30", "resolved": "@09:00"`,
      ],
    )
    expect run_command("timeline day") == CommandResult { stdout: shown }
  })
}

test "an incident that can wait does so past a spell's end, though its clock runs out"
    with scenarios {
  shown = """
    typo: still open; can wait; response due 2027-01-11 11:30, missed, and none yet
      From (UTC)        Until  Responsible  Clock
      2027-01-11 07:00  10:50  Cy (Denver)  4h30m left  on call
      2027-01-11 10:50  11:00  Cy (Denver)  40m left    on call; ESCALATED to Dee (no successor)
      2027-01-11 11:00  12:06  Cy (Denver)  30m left    off shift
      2027-01-11 12:06  12:07  Bo (Lisbon)  36m over    accepted 12:05; not told yet
      2027-01-11 12:07  13:00  Bo (Lisbon)  37m over

    1 incident, 1 escalated, 1 still open; 1 handover

    """
  regions = [
    region("Lisbon", "Luis", "Bo", `"shifts": ["12:00-20:00"], "on_call": ["10:00-13:00"]`),
    region("Denver", "Dee", "Cy", `"shifts": ["20:00-23:00"], "on_call": ["06:00-11:00"]`),
  ]

  with_tool(() => {
    write_regions(`"from": "@06:00", "until": "@13:00"`, regions, [
      typo + `"holder": "Cy", "opened": "@07:00", "due": "@11:30"`,
    ])
    expect run_command("timeline day") == CommandResult { stdout: shown }
  })
}

test "another node pages for an incident that can wait, and so does its keeper once it's back"
    with scenarios {
  shown = """
    typo: still open; can wait; response due 2027-01-11 16:00, none yet
      From (UTC)        Until  Responsible  Clock
      2027-01-11 06:30  07:30  Al (Tokyo)   9h30m left
      2027-01-11 07:30  08:00  Al (Tokyo)   8h30m left  node down
      2027-01-11 08:00  08:40  Al (Tokyo)   8h00m left  off shift; node down; ESCALATED to Dee (no word from Tokyo)
      2027-01-11 08:40  11:00  Al (Tokyo)   7h20m left  off shift; ESCALATED to Emi (no successor)

    1 incident, 1 escalated, 1 still open; 0 handovers

    """
  outage = `"outages": [{"region": "Tokyo", "from": "@07:30", "until": "@08:40"}]`
  with_tool(() => {
    write_regions(
      `"from": "@06:00", "until": "@11:00", ` + outage,
      [tokyo, region("Denver", "Dee", "Cy", morning_on_call)],
      [typo + `"holder": "Al", "opened": "@06:30", "due": "@16:00"`],
    )
    expect run_command("timeline day") == CommandResult { stdout: shown }
  })
}

test "a call-out is withdrawn once all that's left can wait, unless the handover was written"
    with scenarios {
  // Cy's yes reaches the keeper at 07:56.
  (resolved, holders) = each(
    ("07:52", "typo  Al (Tokyo)  7h00m left  off shift\n"),
    ("07:56", "typo  Al (Tokyo)  7h00m left  off shift\n"),
    ("07:57", "typo  Cy (Denver)  7h00m left  on call\n"),
  )

  with_tool(() => {
    write_two_spells([
      typo + `"holder": "Al", "opened": "@06:30", "due": "@16:00"` + in_group,
      later_vpn + in_group + ", \"resolved\": \"@{resolved}\"",
    ])
    expect run_command("who day '2027-01-11 09:00'") == CommandResult { stdout: holders }
    expect run_command("log day").stdout.lines().filter(line => line.ends_with("(on call)"))
      == ["2027-01-11 07:50  Tokyo   Tokyo#1: Al offers typo, vpn to Cy (on call)"]
  })
}

// Ann works from 09:00 to 17:00 in region E, and holds the incidents. These people are in region W.
fn write_anns_day(until: Str, people: [Str], incidents: [Str]) {
  held = incidents.map(fields => `"holder": "Ann", ` + fields)
  listed = people.map(fields => object([fields, `"limit": 3`])).join(", ")
  west = object([`"name": "W", "utc_offset": "+00:00", "manager": "Wm"`, "\"people\": [{listed}]"])
  write_regions(
    "\"from\": \"@00:00\", \"until\": \"{until}\"",
    [region("E", "Em", "Ann", office_hours, limit: 3), west],
    held.map(fields => fields[..]),
  )
}

const office_hours: Str = `"shifts": ["09:00-17:00"]`
const nights_on_call: Str = `"shifts": ["09:00-17:00"], "on_call": ["17:00-09:00"]`

fn declines(from: Str, until: Str) -> Text {
  ", \"declines\": [{object(["\"from\": \"{from}\", \"until\": \"{until}\""])}]"
}

// An incident in the group "g".
fn related(name: Str, opened: Str, rest: Str = "") -> Text {
  "\"name\": \"{name}\", \"opened\": \"@{opened}\", \"due\": \"@23:00\", \"group\": \"g\"{rest}"
}

test "a no to an incident that's over gets nobody called out for a later one" with scenarios {
  shown = """
    2027-01-11 20:00  E  typo opens with Ann
    2027-01-11 20:00  E  typo is ESCALATED to Em (no successor)
    2027-01-11 20:00  E  E#1: Ann offers typo to Bob
    2027-01-11 20:01  W  E#1: Bob is asked
    2027-01-11 20:05  W  E#1: Bob said no
    2027-01-11 20:10  E  Ann resolves typo
    2027-01-12 03:00  E  gw opens with Ann
    2027-01-12 03:00  E  gw is ESCALATED to Em (no successor)
    2027-01-12 03:00  E  E#2: Ann offers gw to Bob
    2027-01-12 03:01  W  E#2: Bob is asked
    2027-01-12 03:05  W  E#2: Bob accepts
    2027-01-12 03:06  E  E#2: Bob is now responsible for gw
    2027-01-12 03:07  W  Bob is told that gw is theirs

    """
  with_tool(() => {
    write_anns_day(
      "2027-01-12 04:00",
      [
        `"name": "Bob", "shifts": ["20:00-06:00"]` + declines("@20:00", "@20:10"),
        `"name": "Cy", ` + nights_on_call,
      ],
      [
        typo
          + `"opened": "@20:00", "due": "2027-01-12 12:00", "group": "web", "resolved": "@20:10"`,
        `"name": "gw", "opened": "2027-01-12 03:00", "due": "2027-01-12 04:00", "group": "web"`,
      ],
    )
    expect run_command("log day") == CommandResult { stdout: shown }
  })
}

test "someone who was called out for an incident that's over isn't first for a later one"
    with scenarios {
  with_tool(() => {
    write_anns_day(
      "@22:00",
      [
        `"name": "Bob", "shifts": ["20:00-04:00"]`,
        `"name": "Cy", "shifts": ["09:00-17:00"], "on_call": ["17:00-24:00"]`,
      ],
      [related("a", "18:00", `, "resolved": "@18:03"`), related("b", "21:00")],
    )
    expect run_command("who day '2027-01-11 21:07'").stdout == "b  Bob (W)  1h53m left\n"
  })
}

test "silence isn't timed from the offer of an incident that's over" with scenarios {
  shown = """
    2027-01-11 18:00  E  a opens with Ann
    2027-01-11 18:00  E  a is ESCALATED to Em (no successor)
    2027-01-11 18:00  E  E#1: Ann offers a to Cy (on call)
    2027-01-11 18:01  W  E#1: Cy is asked
    2027-01-11 18:03  E  Ann resolves a
    2027-01-11 18:03  E  E#1: withdrawn, as the set of incidents changed
    2027-01-11 21:00  E  b opens with Ann
    2027-01-11 21:00  E  b is ESCALATED to Em (no successor)
    2027-01-11 21:00  E  E#2: Ann offers b to Cy (on call)
    2027-01-11 21:01  W  E#2: Cy is asked
    2027-01-11 21:02  E  Ann notes on b: news
    2027-01-11 21:02  E  E#2: withdrawn, as the notes changed
    2027-01-11 21:02  E  E#3: Ann offers b to Cy (on call)
    2027-01-11 21:03  W  E#3: Cy is asked
    2027-01-11 21:07  W  E#3: Cy accepts
    2027-01-11 21:08  E  E#3: Cy is now responsible for b
    2027-01-11 21:09  W  Cy is told that b is theirs

    """
  with_tool(() => {
    write_anns_day(
      "@22:00",
      [`"name": "Cy", ` + nights_on_call, `"name": "Di", ` + nights_on_call],
      [
        related("a", "18:00", `, "resolved": "@18:03"`),
        related("b", "21:00", `, "notes": [{"at": "@21:02", "text": "news"}]`),
      ],
    )
    expect run_command("log day") == CommandResult { stdout: shown }
  })
}

test "the pause after a no ends with the incident" with scenarios {
  shown = """
    2027-01-11 16:35  E  a opens with Ann
    2027-01-11 16:35  E  E#1: Ann offers a to Bob
    2027-01-11 16:36  W  E#1: Bob is asked
    2027-01-11 16:40  W  E#1: Bob said no
    2027-01-11 16:42  E  Ann resolves a
    2027-01-11 16:43  E  b opens with Ann
    2027-01-11 16:43  E  E#2: Ann offers b to Bob
    2027-01-11 16:44  W  E#2: Bob is asked
    2027-01-11 16:48  W  E#2: Bob accepts
    2027-01-11 16:49  E  E#2: Bob is now responsible for b
    2027-01-11 16:50  W  Bob is told that b is theirs

    """
  with_tool(() => {
    write_anns_day(
      "@18:00",
      [`"name": "Bob", "shifts": ["15:00-23:00"]` + declines("@16:35", "@16:41")],
      [related("a", "16:35", `, "resolved": "@16:42"`), related("b", "16:43")],
    )
    expect run_command("log day") == CommandResult { stdout: shown }
  })
}

test "someone on call who keeps saying no is called six times in a night" with scenarios {
  shown = """
    2027-01-11 18:00  E  x opens with Ann
    2027-01-11 18:00  E  x is ESCALATED to Em (no successor)
    2027-01-11 18:00  E  E#1: Ann offers x to Cy (on call)
    2027-01-11 18:01  W  E#1: Cy is asked
    2027-01-11 18:05  W  E#1: Cy said no
    2027-01-11 18:21  E  E#2: Ann offers x to Cy (on call)
    2027-01-11 18:22  W  E#2: Cy is asked
    2027-01-11 18:26  W  E#2: Cy said no
    2027-01-11 18:57  E  E#3: Ann offers x to Cy (on call)
    2027-01-11 18:58  W  E#3: Cy is asked
    2027-01-11 19:02  W  E#3: Cy said no
    2027-01-11 20:03  E  E#4: Ann offers x to Cy (on call)
    2027-01-11 20:04  W  E#4: Cy is asked
    2027-01-11 20:08  W  E#4: Cy said no
    2027-01-11 22:09  E  E#5: Ann offers x to Cy (on call)
    2027-01-11 22:10  W  E#5: Cy is asked
    2027-01-11 22:14  W  E#5: Cy said no
    2027-01-12 02:15  E  E#6: Ann offers x to Cy (on call)
    2027-01-12 02:16  W  E#6: Cy is asked
    2027-01-12 02:20  W  E#6: Cy said no

    """
  with_tool(() => {
    write_anns_day(
      "2027-01-12 08:00",
      [`"name": "Cy", ` + nights_on_call + declines("@00:00", "2027-01-12 08:00")],
      [`"name": "x", "opened": "@18:00", "due": "@23:00"`],
    )
    expect run_command("log day") == CommandResult { stdout: shown }
  })
}

test "a new incident ends the longer pause after a no" with scenarios {
  shown = """
    a [g]: still open; response due 2027-01-11 23:00, none yet
      From (UTC)        Until  Responsible  Clock
      2027-01-11 18:00  21:06  Ann (E)      5h00m left  off shift; ESCALATED to Em (no successor)
      2027-01-11 21:06  21:07  Cy (W)       1h54m left  accepted 21:05; on call; not told yet
      2027-01-11 21:07  22:00  Cy (W)       1h53m left  on call

    b [g]: still open; response due 2027-01-11 23:00, none yet
      From (UTC)        Until  Responsible  Clock
      2027-01-11 21:00  21:06  Ann (E)      2h00m left  off shift; ESCALATED to Em (no successor)
      2027-01-11 21:06  21:07  Cy (W)       1h54m left  accepted 21:05; on call; not told yet
      2027-01-11 21:07  22:00  Cy (W)       1h53m left  on call

    2 incidents, 2 escalated, 2 still open; 2 handovers

    """
  with_tool(() => {
    write_anns_day(
      "@22:00",
      [`"name": "Cy", ` + nights_on_call + declines("@18:00", "@20:30")],
      [related("a", "18:00"), related("b", "21:00")],
    )
    expect run_command("timeline day") == CommandResult { stdout: shown }
  })
}

test "when two holders say yes to each other, the one who's listed first hands over"
    with scenarios {
  until_nine = `"shifts": ["09:00-17:00"], "on_call": ["00:00-09:00"]`
  ann = region("E", "Em", "Ann", until_nine, limit: 3)
  bob = region("W", "Wm", "Bob", until_nine, limit: 3)
  (regions, taker): (List<Text>, Str) = each(([ann, bob], "Bob (W)"), ([bob, ann], "Ann (E)"))
  policy = each("", `, "policy": {"ask_ahead": 480}`)
  with_tool(() => {
    write_regions(`"from": "@00:00", "until": "@10:00"` + policy, regions, [
      related("x", "01:00", `, "holder": "Ann"`),
      related("y", "01:00", `, "holder": "Bob"`),
    ])
    expect run_command("who day '2027-01-11 09:05'")
      == CommandResult { stdout: "x  {taker}  13h55m left\ny  {taker}  13h55m left\n" }
    log = run_command("log day").stdout
    expect log.count("Ann is asked") <= 2 and log.count("Bob is asked") <= 2
  })
}

test "each line break or tab in a note is printed as one space" with scenarios {
  shown = """
    2027-01-11 10:00  E  x opens with Ann
    2027-01-11 10:05  E  Ann notes on x: Tried: 1. restart 2. rollback no luck\u{FFFD}[2J

    """
  note = `{"at": "@10:05", "text": "Tried:\n1.\trestart\r\n2.\trollback\rno luck\u001b[2J"}`
  with_tool(() => {
    write_anns_day("@11:00", [], [related("x", "10:00", ", \"notes\": [{note}]")])
    expect run_command("log day") == CommandResult { stdout: shown }
  })
}
