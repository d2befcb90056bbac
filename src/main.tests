// The commands, end to end. The helpers and the shared days come first, and then the tests by
// subject.
import server/scenarios { CommandResult, run_command, write_file }
import ./days {
  Day, Incident, LinkFault, Note, Outage, Person, Policy, Region, Window, denver, east, far_west,
  lisbon, tokyo, west,
}

const readme: Str = embed "../README.md"
const two_regions: Str = embed "../examples/two-regions.json"
const monday: Str = embed "../examples/bad-monday.json"
const monday_timeline: Str = embed "../examples/bad-monday.timeline.txt"
const monday_log: Str = embed "../examples/bad-monday.log.txt"

fn with_tool(scene: fn()) {
  scenarios.run(main, autostart: false, files: [("monday", monday)], scene)
}

fn write_day(day: Day) { write_file("day", day.as_file()) }

const early_vpn = Incident { name: "vpn", holder: "Al", opened: "06:30", due: "10:00" }
const early_dns = Incident { name: "dns", holder: "Al", opened: "06:40", due: "11:00" }
const later_vpn = Incident { ..early_vpn, opened: "06:40" }
const typo = Incident { name: "typo", holder: "Al", opened: "06:30", due: "16:00", can_wait: true }

fn lone(name: Str, opened: Str, holder: Str = "Ann") -> Incident {
  Incident { name, holder, opened, due: "23:00" }
}

fn related(name: Str, opened: Str, holder: Str = "Ann") -> Incident {
  Incident { ..lone(name, opened, holder), group: "g" }
}

const ann = Person { name: "Ann", shifts: ["09:00-17:00"], limit: 3 }

fn on_call_at_night(name: Str) -> Person {
  Person { name, shifts: ["09:00-17:00"], on_call: ["17:00-09:00"], limit: 3 }
}

fn on_call_until_nine(name: Str) -> Person {
  Person { name, shifts: ["09:00-17:00"], on_call: ["00:00-09:00"], limit: 3 }
}

// Three shifts, each of which starts as another ends. The tests vary Al's and Bo's.
fn round_the_clock(
  until: Str,
  al: Person = Person { name: "Al", shifts: ["00:00-08:00"] },
  bo: Person = Person { name: "Bo", shifts: ["08:00-16:00"] },
) -> Day {
  Day {
    until,
    regions: [tokyo([al]), denver([Person { name: "Cy", shifts: ["16:00-00:00"] }]), lisbon([bo])],
    incidents: [Incident { name: "vpn", holder: "Al", opened: "01:00", due: "20:00" }],
  }
}

// Returns the rows of that day's one incident, without their date, and then the summary.
fn rows() -> List<Text> {
  lines = run_command("timeline day").stdout.lines().map(line => Text(line))
  expect lines[0] == "vpn: still open; response due 2027-01-11 20:00, none yet"
  lines[2..]
    .filter(line => not line.is_empty())
    .map(line => Text(line.trim_prefix("  2027-01-11 ")))
}

// Nobody is on shift from 08:00 to 12:00. Cy's hours are in Denver's time, where it's still Sunday.
fn sunday_night(on_call: Str) -> Day {
  cy = Person { name: "Cy", shifts: ["13:00-21:00"], on_call: [on_call] }
  Day {
    from: "06:00",
    until: "15:00",
    regions: [
      tokyo([Person { name: "Al", shifts: ["00:00-08:00"] }]),
      lisbon([Person { name: "Bo", shifts: ["12:00-20:00"] }]),
      Region { ..denver([cy]), utc_offset: "-07:00" },
    ],
    incidents: [Incident { ..early_vpn, responded: "08:30" }],
  }
}

// Cy is on call until 11:00, and Bo from 10:00 until his shift.
fn two_spells(take incidents: List<Incident>) -> Day {
  Day {
    from: "06:00",
    until: "13:00",
    regions: [
      tokyo([Person { name: "Al", shifts: ["00:00-08:00"] }]),
      lisbon([Person { name: "Bo", shifts: ["12:00-20:00"], on_call: ["10:00-13:00"] }]),
      denver([
        Person { name: "Cy", shifts: ["20:00-23:00"], on_call: ["06:00-09:00", "09:00-11:00"] },
      ]),
    ],
    incidents,
  }
}

// Nobody has the skill for the key.
const group_and_key = two_spells([
  Incident { ..early_vpn, group: "net" },
  Incident { ..early_dns, group: "net" },
  Incident {
    name: "key",
    holder: "Al",
    opened: "07:00",
    due: "08:15",
    skills: ["hsm"],
    resolved: "09:15",
  },
])

const typo_and_vpn = Day {
  from: "06:00",
  until: "15:00",
  regions: [
    tokyo([Person { name: "Al", shifts: ["00:00-08:00"] }]),
    lisbon([Person { name: "Bo", shifts: ["12:00-20:00"] }]),
    denver([Person { name: "Cy", shifts: ["20:00-23:00"], on_call: ["06:00-14:00"] }]),
  ],
  incidents: [typo, Incident { ..later_vpn, responded: "08:30" }],
}

// Bob has room for one of the two incidents.
const room_for_one = Day {
  until: "17:00",
  regions: [
    east([ann]),
    west([Person { name: "Bob", shifts: ["15:00-23:00"], limit: 3 }]),
    far_west([Person { name: "Cy", shifts: ["09:00-17:00"], limit: 3 }]),
  ],
  incidents: [
    Incident { ..lone("x", "10:00"), effort: 2 },
    Incident { ..lone("y", "10:00", "Cy"), effort: 2 },
  ],
}

// Ann, Bob and Cy have the skills a, b and c, and hold x, y and z, which need these skills.
fn three_holders(x: Str, y: Str, z: Str) -> Day {
  Day {
    until: "10:00",
    regions: [
      east([Person { ..on_call_until_nine("Ann"), skills: ["a"] }]),
      west([Person { ..on_call_until_nine("Bob"), skills: ["b"] }]),
      far_west([Person { ..on_call_until_nine("Cy"), skills: ["c"] }]),
    ],
    incidents: [
      Incident { ..related("x", "01:00", "Ann"), skills: [x] },
      Incident { ..related("y", "01:00", "Bob"), skills: [y] },
      Incident { ..related("z", "01:00", "Cy"), skills: [z] },
    ],
  }
}

// ---- The examples, and mistakes ----

test "README.md's first run goes as it's shown" with scenarios {
  shown = readme.replace("\n    ", "\n")
  with_tool(() => {
    write_file("first", two_regions)
    timeline = run_command("timeline first").stdout
    expect shown.contains(two_regions) and shown.contains("It prints this:\n\n{timeline}\nBo says")
  })
}

test "the example's timeline" with scenarios {
  with_tool(() => {
    expect run_command("timeline monday") == CommandResult { stdout: monday_timeline }
    expect run_command("timeline monday --seed 2").stdout != monday_timeline
  })
}

test "the example's log" with scenarios {
  with_tool(() => {
    expect run_command("log monday") == CommandResult { stdout: monday_log }
  })
}

test "who was responsible in one minute" with scenarios {
  holders = """
    card-declines  Dev (Bengaluru)    8h20m left
    orders-db-lag  Dev (Bengaluru)    21h30m left
    vpn-drops      Priya (Bengaluru)  1h10m left
    signing-key    Ren (Tokyo)        5m over      off shift

    """
  with_tool(() => {
    expect run_command("who monday '2027-01-11 08:50'") == CommandResult { stdout: holders }
    expect run_command("who monday '2027-01-11 00:00'").stdout == "No incident was open.\n"
  })
}

test "each kind of mistake has its exit code" with scenarios {
  with_tool(() => {
    write_file("typo", monday.replace(`"holder": "Ren"`, `"holder": "Ron"`))
    expect run_command("timeline typo")
      == CommandResult { exit_code: 1, stderr: "handover: no person is named Ron\n" }
    expect run_command("who monday '2027-01-12 04:00'")
      == CommandResult { exit_code: 1, stderr: "handover: 2027-01-12 04:00 is outside the run\n" }
    expect run_command("timeline x")
      == CommandResult { exit_code: 2, stderr: "handover: \"x\": no such file or folder\n" }
    expect run_command("who monday noon").exit_code == 2
  })
}

test "the minute at which a run ends is outside it" with scenarios {
  with_tool(() => {
    write_day(room_for_one)
    expect run_command("who day '2027-01-11 17:00'")
      == CommandResult { exit_code: 1, stderr: "handover: 2027-01-11 17:00 is outside the run\n" }
  })
}

test "a can_wait that isn't true or false is a mistake in the scenario" with scenarios {
  with_tool(() => {
    write_file("day", typo_and_vpn.as_file().replace(`"can_wait":true`, `"can_wait":"yes"`))
    refusal = run_command("timeline day")
    expect refusal.exit_code == 1 and refusal.stdout == "" and refusal.stderr.contains("can_wait")
  })
}

// ---- Responses and notes ----

test "a response that's overdue when the run ends is shown as missed" with scenarios {
  with_tool(() => {
    write_file("short", monday.replace("2027-01-12 04:00", "2027-01-11 09:00"))
    expect run_command("timeline short").stdout
        .lines()
        .first_where(line => line.starts_with("signing-key"))
      == "signing-key: still open; response due 2027-01-11 08:45, missed, and none yet"
  })
}

test "a response counts from when it's given, though its node is down" with scenarios {
  shown = """
    vpn: still open; response due 2027-01-11 03:00, met with 20m to spare (recorded 2027-01-11 05:00)
      From (UTC)        Until  Responsible  Clock
      2027-01-11 01:00  02:00  Al (Tokyo)   2h00m left
      2027-01-11 02:00  05:00  Al (Tokyo)   1h00m left  node down
      2027-01-11 05:00  06:00  Al (Tokyo)   stopped

    dns: resolved; response due 2027-01-11 03:00, missed by 10m (recorded 2027-01-11 05:00)
      From (UTC)        Until  Responsible  Clock
      2027-01-11 01:00  02:00  Al (Tokyo)   2h00m left
      2027-01-11 02:00  05:00  Al (Tokyo)   1h00m left  node down

    mail: still open; response due 2027-01-11 03:00, met with 1h30m to spare
      From (UTC)        Until  Responsible  Clock
      2027-01-11 01:00  02:00  Al (Tokyo)   2h00m left
      2027-01-11 02:00  05:00  Al (Tokyo)   stopped     node down
      2027-01-11 05:00  06:00  Al (Tokyo)   stopped

    3 incidents, 0 escalated, 2 still open; 0 handovers

    """
  holders = """
    vpn   Al (Tokyo)  stopped  node down
    dns   Al (Tokyo)  5m over  node down
    mail  Al (Tokyo)  stopped  node down

    """
  day = Day {
    ..round_the_clock("06:00"),
    incidents: [
      Incident { name: "vpn", holder: "Al", opened: "01:00", due: "03:00", responded: "02:40" },
      Incident { name: "dns", holder: "Al", opened: "01:00", due: "03:00", resolved: "03:10" },
      Incident { name: "mail", holder: "Al", opened: "01:00", due: "03:00", responded: "01:30" },
    ],
    outages: [Outage { region: "Tokyo", from: "02:00", until: "05:00" }],
  }

  with_tool(() => {
    write_day(day)
    expect run_command("timeline day") == CommandResult { stdout: shown }
    expect run_command("who day '2027-01-11 03:05'") == CommandResult { stdout: holders }
  })
}

test "each line break or tab in a note is printed as one space" with scenarios {
  shown = """
    2027-01-11 10:00  E  x opens with Ann
    2027-01-11 10:05  E  Ann notes on x: Tried: 1. restart 2. rollback no luck\u{FFFD}[2J

    """
  note = Note { at: "10:05", text: "Tried:\n1.\trestart\r\n2.\trollback\rno luck\u{1B}[2J" }
  day = Day {
    until: "11:00",
    regions: [east([ann]), west([])],
    incidents: [Incident { ..related("x", "10:00"), notes: [note] }],
  }

  with_tool(() => {
    write_day(day)
    expect run_command("log day") == CommandResult { stdout: shown }
  })
}

// ---- Handing over between shifts ----

test "back-to-back shifts hand over as they meet, and nobody is paged" with scenarios {
  with_tool(() => {
    write_day(round_the_clock("18:00"))
    expect rows() == [
      "01:00  08:00  Al (Tokyo)   19h00m left",
      "08:00  08:01  Bo (Lisbon)  12h00m left  accepted 07:35; not told yet",
      "08:01  16:00  Bo (Lisbon)  11h59m left",
      "16:00  16:01  Cy (Denver)  4h00m left   accepted 15:35; not told yet",
      "16:01  18:00  Cy (Denver)  3h59m left",
      "1 incident, 0 escalated, 1 still open; 2 handovers",
    ]
  })
}

test "a note withdraws a standing yes, and the keeper escalates at once" with scenarios {
  var day = round_the_clock("10:00")
  day.incidents[0].notes = [Note { at: "07:55", text: "Don't restart it." }]

  with_tool(() => {
    write_day(day)
    expect rows() == [
      "01:00  07:55  Al (Tokyo)   19h00m left",
      "07:55  08:00  Al (Tokyo)   12h05m left  ESCALATED to Emi (no successor)",
      "08:00  08:01  Al (Tokyo)   12h00m left  off shift",
      "08:01  08:02  Bo (Lisbon)  11h59m left  accepted 08:00; not told yet",
      "08:02  10:00  Bo (Lisbon)  11h58m left",
      "1 incident, 1 escalated, 1 still open; 1 handover",
    ]
  })
}

test "an outage loses a standing yes, and the next node pages one turn later" with scenarios {
  day = Day {
    ..round_the_clock("10:00"),
    outages: [Outage { region: "Tokyo", from: "07:55", until: "10:00" }],
  }

  with_tool(() => {
    write_day(day)
    expect rows() == [
      "01:00  07:55  Al (Tokyo)   19h00m left",
      "07:55  08:00  Al (Tokyo)   12h05m left  node down",
      "08:00  08:15  Al (Tokyo)   12h00m left  off shift; node down",
      "08:15  10:00  Al (Tokyo)   11h45m left  off shift; node down; ESCALATED to Dee (no word from Tokyo)",
      "1 incident, 1 escalated, 1 still open; 0 handovers",
    ]
  })
}

test "if nobody answers ahead, or nobody is asked, it's escalated and handed over late"
    with scenarios {
  silent_bo = Person {
    name: "Bo",
    shifts: ["08:00-16:00"],
    silent: [Window { from: "07:00", until: "08:00" }],
  }

  day = each(round_the_clock("10:00", bo: silent_bo), Day {
    ..round_the_clock("10:00"),
    policy: Policy { ask_ahead: 0 },
  })

  with_tool(() => {
    write_day(day)
    expect rows() == [
      "01:00  07:50  Al (Tokyo)   19h00m left",
      "07:50  08:00  Al (Tokyo)   12h10m left  ESCALATED to Emi (no successor)",
      "08:00  08:06  Al (Tokyo)   12h00m left  off shift",
      "08:06  08:07  Bo (Lisbon)  11h54m left  accepted 08:05; not told yet",
      "08:07  10:00  Bo (Lisbon)  11h53m left",
      "1 incident, 1 escalated, 1 still open; 1 handover",
    ]
  })
}

test "a note that crosses with a yes calls for a fresh one, and a response doesn't" with scenarios {
  shown = """
    2027-01-11 10:00  E  x opens with Ann
    2027-01-11 16:00  E  E#1: Ann offers x to Bob
    2027-01-11 16:01  W  E#1: Bob is asked
    2027-01-11 16:05  W  E#1: Bob accepts
    2027-01-11 16:06  E  Ann notes on x: It's worse.
    2027-01-11 16:06  E  E#1: withdrawn, as the notes changed
    2027-01-11 16:06  E  E#2: Ann offers x to Bob
    2027-01-11 16:07  W  E#1: Bob is told that the acceptance didn't count
    2027-01-11 16:07  W  E#2: Bob is asked
    2027-01-11 16:09  E  Ann responds to x
    2027-01-11 16:11  W  E#2: Bob accepts
    2027-01-11 16:12  E  E#2: Bob is now responsible for x
    2027-01-11 16:13  W  Bob is told that x is theirs

    """
  note = Note { at: "16:06", text: "It's worse." }
  day = Day {
    until: "17:00",
    regions: [east([ann]), west([Person { name: "Bob", shifts: ["15:00-23:00"], limit: 3 }])],
    incidents: [Incident { ..lone("x", "10:00"), notes: [note], responded: "16:09" }],
  }

  with_tool(() => {
    write_day(day)
    expect run_command("log day") == CommandResult { stdout: shown }
  })
}

test "of two offers for someone's last room, the second is refused" with scenarios {
  shown = """
    2027-01-11 10:00  E  x opens with Ann
    2027-01-11 10:00  X  y opens with Cy
    2027-01-11 16:00  E  E#1: Ann offers x to Bob
    2027-01-11 16:00  X  X#1: Cy offers y to Bob
    2027-01-11 16:01  W  E#1: Bob is asked
    2027-01-11 16:01  W  X#1: Bob is asked
    2027-01-11 16:05  W  E#1: Bob accepts
    2027-01-11 16:05  W  X#1: Bob has no room
    2027-01-11 16:06  E  E#1: Bob is now responsible for x
    2027-01-11 16:07  W  Bob is told that x is theirs
    2027-01-11 16:50  X  y is ESCALATED to Xm (no successor)

    """
  with_tool(() => {
    write_day(room_for_one)
    expect run_command("log day") == CommandResult { stdout: shown }
  })
}

// ---- Pages, when a node is down or cut off ----

test "a node whose turn comes after a break still pages, and again as the shift ends"
    with scenarios {
  day = Day {
    ..round_the_clock("10:00", al: Person { name: "Al", shifts: ["00:00-04:00", "04:10-08:00"] }),
    outages: [
      Outage { region: "Tokyo", from: "03:30", until: "10:00" },
      Outage { region: "Denver", from: "03:30", until: "10:00" },
    ],
  }

  with_tool(() => {
    write_day(day)
    expect rows() == [
      "01:00  03:30  Al (Tokyo)   19h00m left",
      "03:30  04:00  Al (Tokyo)   16h30m left  node down",
      "04:00  04:10  Al (Tokyo)   16h00m left  off shift; node down",
      "04:10  04:15  Al (Tokyo)   15h50m left  node down",
      "04:15  08:00  Al (Tokyo)   15h45m left  node down; ESCALATED to Luis (no word from Tokyo)",
      "08:00  08:15  Al (Tokyo)   12h00m left  off shift; node down",
      "08:15  10:00  Al (Tokyo)   11h45m left  off shift; node down; ESCALATED to Luis (no word from Tokyo)",
      "1 incident, 1 escalated, 1 still open; 0 handovers",
    ]
  })
}

test "a keeper that was down through a break pages, if no other node has" with scenarios {
  (denver_back, page) = each(
    ("07:00", "05:15  07:00  Al (Tokyo)   14h45m left  ESCALATED to Emi (no successor)"),
    (
      "03:40",
      "04:00  04:10  Al (Tokyo)   16h00m left  off shift; node down; ESCALATED to Dee (no word from Tokyo)",
    ),
  )

  day = Day {
    ..round_the_clock("07:00", al: Person { name: "Al", shifts: ["00:00-04:00", "04:10-08:00"] }),
    outages: [
      Outage { region: "Tokyo", from: "03:30", until: "05:00" },
      Outage { region: "Denver", from: "03:30", until: denver_back },
      Outage { region: "Lisbon", from: "03:30", until: "07:00" },
    ],
  }

  with_tool(() => {
    write_day(day)
    expect rows().filter(row => row.contains("ESCALATED")) == [page]
  })
}

test "another node pages as a spell ends, but only the keeper's escalation calls someone out"
    with scenarios {
  shown = """
    vpn: still open; response due 2027-01-11 14:00, none yet
      From (UTC)        Until  Responsible  Clock
      2027-01-11 07:00  10:30  Cy (Denver)  7h00m left  on call
      2027-01-11 10:30  11:00  Cy (Denver)  3h30m left  on call; node down
      2027-01-11 11:00  11:40  Cy (Denver)  3h00m left  off shift; node down; ESCALATED to Emi (no word from Denver)
      2027-01-11 11:40  11:46  Cy (Denver)  2h20m left  off shift; ESCALATED to Dee (no successor)
      2027-01-11 11:46  11:47  Bo (Lisbon)  2h14m left  accepted 11:45; on call; not told yet
      2027-01-11 11:47  13:00  Bo (Lisbon)  2h13m left  on call

    1 incident, 1 escalated, 1 still open; 1 handover

    """
  day = Day {
    from: "06:00",
    until: "13:00",
    regions: [
      tokyo([Person { name: "Al", shifts: ["00:00-08:00"] }]),
      lisbon([Person { name: "Bo", shifts: ["20:00-23:00"], on_call: ["10:00-18:00"] }]),
      denver([Person { name: "Cy", shifts: ["20:00-23:00"], on_call: ["06:00-11:00"] }]),
    ],
    incidents: [Incident { name: "vpn", holder: "Cy", opened: "07:00", due: "14:00" }],
    outages: [Outage { region: "Denver", from: "10:30", until: "11:40" }],
  }

  with_tool(() => {
    write_day(day)
    expect run_command("timeline day") == CommandResult { stdout: shown }
  })
}

test "both nodes page when the successor's is never told of the handover" with scenarios {
  shown = """
    x: still open; response due 2027-01-11 23:00, missed, and none yet
      From (UTC)        Until  Responsible  Clock
      2027-01-11 10:00  17:00  Ann (E)      13h00m left
      2027-01-11 17:00  17:15  Bob (W)      6h00m left   accepted 16:35; not told yet
      2027-01-11 17:15  22:50  Bob (W)      5h45m left   not told yet; ESCALATED to Em (W hasn't confirmed); ESCALATED to Wm (no word from E)
      2027-01-11 22:50  23:00  Bob (W)      10m left     not told yet; ESCALATED to Wm (Bob may have taken over)
      2027-01-11 23:00  23:30  Bob (W)      0m left      off shift; not told yet; ESCALATED to Em (no word from W)

    1 incident, 1 escalated, 1 still open; 1 handover

    """
  day = Day {
    until: "23:30",
    regions: [east([ann]), west([Person { name: "Bob", shifts: ["17:00-23:00"], limit: 3 }])],
    incidents: [lone("x", "10:00")],
    link_faults: [LinkFault { sender: "E", receiver: "W", from: "17:00", until: "23:30" }],
  }

  with_tool(() => {
    write_day(day)
    expect run_command("timeline day") == CommandResult { stdout: shown }
  })
}

// ---- Calling out ----

test "an escalation calls someone out, who holds it until a colleague's shift starts"
    with scenarios {
  shown = """
    vpn: still open; response due 2027-01-11 10:00, met with 1h30m to spare
      From (UTC)        Until  Responsible  Clock
      2027-01-11 06:30  07:50  Al (Tokyo)   3h30m left
      2027-01-11 07:50  07:56  Al (Tokyo)   2h10m left  ESCALATED to Emi (no successor)
      2027-01-11 07:56  07:57  Cy (Denver)  2h04m left  accepted 07:55; on call; not told yet
      2027-01-11 07:57  12:00  Cy (Denver)  2h03m left  on call
      2027-01-11 12:00  12:01  Bo (Lisbon)  stopped     accepted 11:35; not told yet
      2027-01-11 12:01  15:00  Bo (Lisbon)  stopped

    1 incident, 1 escalated, 1 still open; 2 handovers

    """
  with_tool(() => {
    write_day(sunday_night("Sun 23:00-07:00"))
    expect run_command("timeline day") == CommandResult { stdout: shown }
  })
}

test "a call-out takes its turn after silence, with the group and fresh notes" with scenarios {
  shown = """
    2027-01-11 06:30  Tokyo   vpn opens with Al
    2027-01-11 06:40  Tokyo   dns opens with Al
    2027-01-11 07:30  Tokyo   Tokyo#1: Al offers vpn, dns to Bo
    2027-01-11 07:31  Lisbon  Tokyo#1: Bo is asked
    2027-01-11 07:45  Tokyo   Tokyo#1: withdrawn, as no answer came in time
    2027-01-11 07:45  Tokyo   Tokyo#2: Al offers vpn, dns to Bo
    2027-01-11 07:46  Lisbon  Tokyo#2: Bo is asked
    2027-01-11 07:50  Tokyo   vpn is ESCALATED to Emi (no successor)
    2027-01-11 07:50  Tokyo   dns is ESCALATED to Emi (no successor)
    2027-01-11 08:00  Tokyo   Tokyo#2: withdrawn, as no answer came in time
    2027-01-11 08:00  Tokyo   Tokyo#3: Al offers vpn, dns to Cy (on call)
    2027-01-11 08:01  Denver  Tokyo#3: Cy is asked
    2027-01-11 08:03  Tokyo   Al notes on vpn: Only one gateway.
    2027-01-11 08:03  Tokyo   Tokyo#3: withdrawn, as the notes changed
    2027-01-11 08:03  Tokyo   Tokyo#4: Al offers vpn, dns to Cy (on call)
    2027-01-11 08:04  Denver  Tokyo#4: Cy is asked
    2027-01-11 08:08  Denver  Tokyo#4: Cy accepts
    2027-01-11 08:09  Tokyo   Tokyo#4: Cy is now responsible for vpn, dns
    2027-01-11 08:10  Denver  Cy is told that vpn is theirs
    2027-01-11 08:10  Denver  Cy is told that dns is theirs
    2027-01-11 08:10  Denver  Denver#1: Cy offers vpn, dns to Bo
    2027-01-11 08:11  Lisbon  Denver#1: Bo is asked

    """
  day = Day {
    from: "06:00",
    until: "08:12",
    policy: Policy { handover_lead: 30 },
    regions: [
      tokyo([Person { name: "Al", shifts: ["00:00-08:00"] }]),
      lisbon([
        Person {
          name: "Bo",
          shifts: ["06:00-14:00"],
          silent: [Window { from: "06:00", until: "08:12" }],
        },
      ]),
      denver([Person { name: "Cy", shifts: ["20:00-23:00"], on_call: ["06:00-14:00"] }]),
    ],
    incidents: [
      Incident {
        ..early_vpn,
        group: "net",
        notes: [Note { at: "08:03", text: "Only one gateway." }],
      },
      Incident { ..early_dns, group: "net" },
    ],
  }

  with_tool(() => {
    write_day(day)
    expect run_command("log day") == CommandResult { stdout: shown }
  })
}

test "nobody is called out while the holder will soon be back" with scenarios {
  shown = """
    vpn: still open; response due 2027-01-11 12:00, none yet
      From (UTC)        Until  Responsible  Clock
      2027-01-11 01:00  03:50  Al (Tokyo)   11h00m left
      2027-01-11 03:50  04:00  Al (Tokyo)   8h10m left   ESCALATED to Emi (no successor)
      2027-01-11 04:00  05:00  Al (Tokyo)   8h00m left   off shift
      2027-01-11 05:00  07:50  Al (Tokyo)   7h00m left
      2027-01-11 07:50  08:00  Al (Tokyo)   4h10m left   ESCALATED to Emi (no successor)
      2027-01-11 08:00  09:50  Al (Tokyo)   4h00m left   on call
      2027-01-11 09:50  09:56  Al (Tokyo)   2h10m left   on call; ESCALATED to Emi (no successor)
      2027-01-11 09:56  09:57  Cy (Denver)  2h04m left   accepted 09:55; on call; not told yet
      2027-01-11 09:57  11:00  Cy (Denver)  2h03m left   on call

    dns: still open; response due 2027-01-11 12:30, none yet
      From (UTC)        Until  Responsible  Clock
      2027-01-11 08:30  09:50  Al (Tokyo)   4h00m left  on call
      2027-01-11 09:50  09:56  Al (Tokyo)   2h40m left  on call; ESCALATED to Emi (no successor)
      2027-01-11 09:56  09:57  Cy (Denver)  2h34m left  accepted 09:55; on call; not told yet
      2027-01-11 09:57  11:00  Cy (Denver)  2h33m left  on call

    2 incidents, 2 escalated, 2 still open; 2 handovers

    """
  day = Day {
    until: "11:00",
    regions: [
      tokyo([
        Person { name: "Al", shifts: ["00:00-04:00", "05:00-08:00"], on_call: ["08:00-10:00"] },
      ]),
      denver([Person { name: "Cy", shifts: ["20:00-23:00"], on_call: ["00:00-14:00"] }]),
    ],
    incidents: [
      Incident { name: "vpn", holder: "Al", opened: "01:00", due: "12:00" },
      Incident { name: "dns", holder: "Al", opened: "08:30", due: "12:30" },
    ],
  }

  with_tool(() => {
    write_day(day)
    expect run_command("timeline day") == CommandResult { stdout: shown }
  })
}

test "a spell's end is escalated, unless a shift follows it" with scenarios {
  shown = """
    vpn: still open; response due 2027-01-11 10:00, missed, and none yet
      From (UTC)        Until  Responsible  Clock
      2027-01-11 06:30  07:50  Al (Tokyo)   3h30m left
      2027-01-11 07:50  07:56  Al (Tokyo)   2h10m left  ESCALATED to Emi (no successor)
      2027-01-11 07:56  07:57  Cy (Denver)  2h04m left  accepted 07:55; on call; not told yet
      2027-01-11 07:57  10:50  Cy (Denver)  2h03m left  on call
      2027-01-11 10:50  10:56  Cy (Denver)  50m over    on call; ESCALATED to Dee (no successor)
      2027-01-11 10:56  10:57  Bo (Lisbon)  56m over    accepted 10:55; on call; not told yet
      2027-01-11 10:57  12:00  Bo (Lisbon)  57m over    on call
      2027-01-11 12:00  13:00  Bo (Lisbon)  2h00m over

    1 incident, 1 escalated, 1 still open; 2 handovers

    """
  with_tool(() => {
    write_day(two_spells([early_vpn]))
    expect run_command("timeline day") == CommandResult { stdout: shown }
  })
}

test "who tells on call from off shift" with scenarios {
  shown = """
    vpn  Cy (Denver)  1h30m left  on call
    dns  Cy (Denver)  2h30m left  on call
    key  Al (Tokyo)   15m over    off shift

    """
  with_tool(() => {
    write_day(group_and_key)
    expect run_command("who day '2027-01-11 08:30'") == CommandResult { stdout: shown }
  })
}

// ---- Incidents that can wait ----

test "an incident that can wait is escalated, and waits for a colleague's shift" with scenarios {
  shown = """
    typo: still open; can wait; response due 2027-01-11 16:00, none yet
      From (UTC)        Until  Responsible  Clock
      2027-01-11 06:30  07:50  Al (Tokyo)   9h30m left
      2027-01-11 07:50  08:00  Al (Tokyo)   8h10m left  ESCALATED to Emi (no successor)
      2027-01-11 08:00  12:06  Al (Tokyo)   8h00m left  off shift
      2027-01-11 12:06  12:07  Bo (Lisbon)  3h54m left  accepted 12:05; not told yet
      2027-01-11 12:07  15:00  Bo (Lisbon)  3h53m left

    vpn: still open; response due 2027-01-11 10:00, met with 1h30m to spare
      From (UTC)        Until  Responsible  Clock
      2027-01-11 06:40  07:50  Al (Tokyo)   3h20m left
      2027-01-11 07:50  07:56  Al (Tokyo)   2h10m left  ESCALATED to Emi (no successor)
      2027-01-11 07:56  07:57  Cy (Denver)  2h04m left  accepted 07:55; on call; not told yet
      2027-01-11 07:57  12:00  Cy (Denver)  2h03m left  on call
      2027-01-11 12:00  12:01  Bo (Lisbon)  stopped     accepted 11:35; not told yet
      2027-01-11 12:01  15:00  Bo (Lisbon)  stopped

    2 incidents, 2 escalated, 2 still open; 3 handovers

    """
  loads = """
    Person       Call-outs  On call  Off shift
    Al (Tokyo)   0          0m       4h06m
    Cy (Denver)  1          4h04m    0m

    """
  with_tool(() => {
    write_day(typo_and_vpn)
    expect run_command("timeline day") == CommandResult { stdout: shown }
    expect run_command("cover day") == CommandResult { stdout: loads }
  })
}

test "an incident that can wait leaves the room on call to one that's due later" with scenarios {
  shown = """
    2027-01-11 06:30  Tokyo   typo opens with Al
    2027-01-11 06:40  Tokyo   vpn opens with Al
    2027-01-11 07:50  Tokyo   typo is ESCALATED to Emi (no successor)
    2027-01-11 07:50  Tokyo   vpn is ESCALATED to Emi (no successor)
    2027-01-11 07:50  Tokyo   Tokyo#1: Al offers vpn to Cy (on call)
    2027-01-11 07:51  Denver  Tokyo#1: Cy is asked
    2027-01-11 07:55  Denver  Tokyo#1: Cy accepts
    2027-01-11 07:56  Tokyo   Tokyo#1: Cy is now responsible for vpn
    2027-01-11 07:57  Denver  Cy is told that vpn is theirs

    """
  holders = """
    typo  Al (Tokyo)   50m left    off shift
    vpn   Cy (Denver)  1h50m left  on call

    """
  day = Day {
    from: "06:00",
    until: "08:30",
    regions: [
      tokyo([Person { name: "Al", shifts: ["00:00-08:00"] }]),
      denver([Person { name: "Cy", shifts: ["20:00-23:00"], on_call: ["06:00-14:00"], limit: 1 }]),
    ],
    incidents: [Incident { ..typo, due: "09:00" }, Incident { ..later_vpn, can_wait: false }],
  }

  with_tool(() => {
    write_day(day)
    expect run_command("log day") == CommandResult { stdout: shown }
    expect run_command("who day '2027-01-11 08:10'") == CommandResult { stdout: holders }
  })
}

test "an incident that can wait keeps its place, and someone in a spell is asked ahead for it"
    with scenarios {
  shown = """
    vpn: still open; response due 2027-01-11 12:00, none yet
      From (UTC)        Until  Responsible  Clock
      2027-01-11 06:30  07:50  Al (Tokyo)   5h30m left
      2027-01-11 07:50  08:00  Al (Tokyo)   4h10m left  ESCALATED to Emi (no successor)
      2027-01-11 08:00  09:07  Al (Tokyo)   4h00m left  off shift
      2027-01-11 09:07  09:08  Bo (Lisbon)  2h53m left  accepted 09:06; not told yet
      2027-01-11 09:08  10:00  Bo (Lisbon)  2h52m left

    typo: resolved; can wait; response due 2027-01-11 09:30, met with 30m to spare
      From (UTC)        Until  Responsible  Clock
      2027-01-11 06:40  08:00  Al (Tokyo)   2h50m left
      2027-01-11 08:00  08:01  Bo (Lisbon)  1h30m left  accepted 07:35; not told yet
      2027-01-11 08:01  09:00  Bo (Lisbon)  1h29m left

    2 incidents, 1 escalated, 1 still open; 2 handovers

    """
  day = Day {
    from: "06:00",
    until: "10:00",
    regions: [
      tokyo([Person { name: "Al", shifts: ["00:00-08:00"] }]),
      lisbon([Person { name: "Bo", shifts: ["08:00-16:00"], on_call: ["00:00-24:00"], limit: 1 }]),
    ],
    incidents: [
      Incident { ..early_vpn, due: "12:00" },
      Incident { ..typo, opened: "06:40", due: "09:30", resolved: "09:00" },
    ],
  }

  with_tool(() => {
    write_day(day)
    expect run_command("timeline day") == CommandResult { stdout: shown }
  })
}

test "an incident that can wait does so past a spell's end, though its clock runs out"
    with scenarios {
  shown = """
    typo: still open; can wait; response due 2027-01-11 11:30, missed, and none yet
      From (UTC)        Until  Responsible  Clock
      2027-01-11 07:00  10:50  Cy (Denver)  4h30m left  on call
      2027-01-11 10:50  11:00  Cy (Denver)  40m left    on call; ESCALATED to Dee (no successor)
      2027-01-11 11:00  12:06  Cy (Denver)  30m left    off shift
      2027-01-11 12:06  12:07  Bo (Lisbon)  36m over    accepted 12:05; not told yet
      2027-01-11 12:07  13:00  Bo (Lisbon)  37m over

    1 incident, 1 escalated, 1 still open; 1 handover

    """
  day = Day {
    from: "06:00",
    until: "13:00",
    regions: [
      lisbon([Person { name: "Bo", shifts: ["12:00-20:00"], on_call: ["10:00-13:00"] }]),
      denver([Person { name: "Cy", shifts: ["20:00-23:00"], on_call: ["06:00-11:00"] }]),
    ],
    incidents: [Incident { ..typo, holder: "Cy", opened: "07:00", due: "11:30" }],
  }

  with_tool(() => {
    write_day(day)
    expect run_command("timeline day") == CommandResult { stdout: shown }
  })
}

test "another node pages for an incident that can wait, and so does its keeper once it's back"
    with scenarios {
  shown = """
    typo: still open; can wait; response due 2027-01-11 16:00, none yet
      From (UTC)        Until  Responsible  Clock
      2027-01-11 06:30  07:30  Al (Tokyo)   9h30m left
      2027-01-11 07:30  08:00  Al (Tokyo)   8h30m left  node down
      2027-01-11 08:00  08:40  Al (Tokyo)   8h00m left  off shift; node down; ESCALATED to Dee (no word from Tokyo)
      2027-01-11 08:40  11:00  Al (Tokyo)   7h20m left  off shift; ESCALATED to Emi (no successor)

    1 incident, 1 escalated, 1 still open; 0 handovers

    """
  day = Day {
    from: "06:00",
    until: "11:00",
    regions: [
      tokyo([Person { name: "Al", shifts: ["00:00-08:00"] }]),
      denver([Person { name: "Cy", shifts: ["20:00-23:00"], on_call: ["06:00-14:00"] }]),
    ],
    incidents: [typo],
    outages: [Outage { region: "Tokyo", from: "07:30", until: "08:40" }],
  }

  with_tool(() => {
    write_day(day)
    expect run_command("timeline day") == CommandResult { stdout: shown }
  })
}

test "a call-out is withdrawn once all that's left can wait, unless the handover was written"
    with scenarios {
  // Cy's yes reaches the keeper at 07:56.
  (resolved, holders) = each(
    ("07:52", "typo  Al (Tokyo)  7h00m left  off shift\n"),
    ("07:56", "typo  Al (Tokyo)  7h00m left  off shift\n"),
    ("07:57", "typo  Cy (Denver)  7h00m left  on call\n"),
  )

  day = two_spells([
    Incident { ..typo, group: "net" },
    Incident { ..later_vpn, group: "net", resolved },
  ])
  with_tool(() => {
    write_day(day)
    expect run_command("who day '2027-01-11 09:00'") == CommandResult { stdout: holders }
    expect run_command("log day").stdout.lines().filter(line => line.ends_with("(on call)"))
      == ["2027-01-11 07:50  Tokyo   Tokyo#1: Al offers typo, vpn to Cy (on call)"]
  })
}

// ---- Incidents that are over ----

test "a no to an incident that's over gets nobody called out for a later one" with scenarios {
  shown = """
    2027-01-11 20:00  E  typo opens with Ann
    2027-01-11 20:00  E  typo is ESCALATED to Em (no successor)
    2027-01-11 20:00  E  E#1: Ann offers typo to Bob
    2027-01-11 20:01  W  E#1: Bob is asked
    2027-01-11 20:05  W  E#1: Bob said no
    2027-01-11 20:10  E  Ann resolves typo
    2027-01-12 03:00  E  gw opens with Ann
    2027-01-12 03:00  E  gw is ESCALATED to Em (no successor)
    2027-01-12 03:00  E  E#2: Ann offers gw to Bob
    2027-01-12 03:01  W  E#2: Bob is asked
    2027-01-12 03:05  W  E#2: Bob accepts
    2027-01-12 03:06  E  E#2: Bob is now responsible for gw
    2027-01-12 03:07  W  Bob is told that gw is theirs

    """
  day = Day {
    until: "2027-01-12 04:00",
    regions: [
      east([ann]),
      west([
        Person {
          name: "Bob",
          shifts: ["20:00-06:00"],
          limit: 3,
          declines: [Window { from: "20:00", until: "20:10" }],
        },
        on_call_at_night("Cy"),
      ]),
    ],
    incidents: [
      Incident {
        name: "typo",
        holder: "Ann",
        opened: "20:00",
        due: "2027-01-12 12:00",
        group: "web",
        can_wait: true,
        resolved: "20:10",
      },
      Incident {
        name: "gw",
        holder: "Ann",
        opened: "2027-01-12 03:00",
        due: "2027-01-12 04:00",
        group: "web",
      },
    ],
  }

  with_tool(() => {
    write_day(day)
    expect run_command("log day") == CommandResult { stdout: shown }
  })
}

test "someone who was called out for an incident that's over isn't first for a later one"
    with scenarios {
  day = Day {
    until: "22:00",
    regions: [
      east([ann]),
      west([
        Person { name: "Bob", shifts: ["20:00-04:00"], limit: 3 },
        Person { name: "Cy", shifts: ["09:00-17:00"], on_call: ["17:00-24:00"], limit: 3 },
      ]),
    ],
    incidents: [Incident { ..related("a", "18:00"), resolved: "18:03" }, related("b", "21:00")],
  }

  with_tool(() => {
    write_day(day)
    expect run_command("who day '2027-01-11 21:07'").stdout == "b  Bob (W)  1h53m left\n"
  })
}

test "silence isn't timed from the offer of an incident that's over" with scenarios {
  shown = """
    2027-01-11 18:00  E  a opens with Ann
    2027-01-11 18:00  E  a is ESCALATED to Em (no successor)
    2027-01-11 18:00  E  E#1: Ann offers a to Cy (on call)
    2027-01-11 18:01  W  E#1: Cy is asked
    2027-01-11 18:03  E  Ann resolves a
    2027-01-11 18:03  E  E#1: withdrawn, as the set of incidents changed
    2027-01-11 21:00  E  b opens with Ann
    2027-01-11 21:00  E  b is ESCALATED to Em (no successor)
    2027-01-11 21:00  E  E#2: Ann offers b to Cy (on call)
    2027-01-11 21:01  W  E#2: Cy is asked
    2027-01-11 21:02  E  Ann notes on b: news
    2027-01-11 21:02  E  E#2: withdrawn, as the notes changed
    2027-01-11 21:02  E  E#3: Ann offers b to Cy (on call)
    2027-01-11 21:03  W  E#3: Cy is asked
    2027-01-11 21:07  W  E#3: Cy accepts
    2027-01-11 21:08  E  E#3: Cy is now responsible for b
    2027-01-11 21:09  W  Cy is told that b is theirs

    """
  day = Day {
    until: "22:00",
    regions: [east([ann]), west([on_call_at_night("Cy"), on_call_at_night("Di")])],
    incidents: [
      Incident { ..related("a", "18:00"), resolved: "18:03" },
      Incident { ..related("b", "21:00"), notes: [Note { at: "21:02", text: "news" }] },
    ],
  }

  with_tool(() => {
    write_day(day)
    expect run_command("log day") == CommandResult { stdout: shown }
  })
}

// ---- The pause after a no ----

test "the pause after a no ends with the incident" with scenarios {
  shown = """
    2027-01-11 16:35  E  a opens with Ann
    2027-01-11 16:35  E  E#1: Ann offers a to Bob
    2027-01-11 16:36  W  E#1: Bob is asked
    2027-01-11 16:40  W  E#1: Bob said no
    2027-01-11 16:42  E  Ann resolves a
    2027-01-11 16:43  E  b opens with Ann
    2027-01-11 16:43  E  E#2: Ann offers b to Bob
    2027-01-11 16:44  W  E#2: Bob is asked
    2027-01-11 16:48  W  E#2: Bob accepts
    2027-01-11 16:49  E  E#2: Bob is now responsible for b
    2027-01-11 16:50  W  Bob is told that b is theirs

    """
  day = Day {
    until: "18:00",
    regions: [
      east([ann]),
      west([
        Person {
          name: "Bob",
          shifts: ["15:00-23:00"],
          limit: 3,
          declines: [Window { from: "16:35", until: "16:41" }],
        },
      ]),
    ],
    incidents: [Incident { ..related("a", "16:35"), resolved: "16:42" }, related("b", "16:43")],
  }

  with_tool(() => {
    write_day(day)
    expect run_command("log day") == CommandResult { stdout: shown }
  })
}

test "someone on call who keeps saying no is called six times in a night" with scenarios {
  shown = """
    2027-01-11 18:00  E  x opens with Ann
    2027-01-11 18:00  E  x is ESCALATED to Em (no successor)
    2027-01-11 18:00  E  E#1: Ann offers x to Cy (on call)
    2027-01-11 18:01  W  E#1: Cy is asked
    2027-01-11 18:05  W  E#1: Cy said no
    2027-01-11 18:21  E  E#2: Ann offers x to Cy (on call)
    2027-01-11 18:22  W  E#2: Cy is asked
    2027-01-11 18:26  W  E#2: Cy said no
    2027-01-11 18:57  E  E#3: Ann offers x to Cy (on call)
    2027-01-11 18:58  W  E#3: Cy is asked
    2027-01-11 19:02  W  E#3: Cy said no
    2027-01-11 20:03  E  E#4: Ann offers x to Cy (on call)
    2027-01-11 20:04  W  E#4: Cy is asked
    2027-01-11 20:08  W  E#4: Cy said no
    2027-01-11 22:09  E  E#5: Ann offers x to Cy (on call)
    2027-01-11 22:10  W  E#5: Cy is asked
    2027-01-11 22:14  W  E#5: Cy said no
    2027-01-12 02:15  E  E#6: Ann offers x to Cy (on call)
    2027-01-12 02:16  W  E#6: Cy is asked
    2027-01-12 02:20  W  E#6: Cy said no

    """
  cy = Person {
    ..on_call_at_night("Cy"),
    declines: [Window { from: "00:00", until: "2027-01-12 08:00" }],
  }

  day = Day {
    until: "2027-01-12 08:00",
    regions: [east([ann]), west([cy])],
    incidents: [lone("x", "18:00")],
  }

  with_tool(() => {
    write_day(day)
    expect run_command("log day") == CommandResult { stdout: shown }
  })
}

test "a new incident ends the longer pause after a no" with scenarios {
  shown = """
    a [g]: still open; response due 2027-01-11 23:00, none yet
      From (UTC)        Until  Responsible  Clock
      2027-01-11 18:00  21:06  Ann (E)      5h00m left  off shift; ESCALATED to Em (no successor)
      2027-01-11 21:06  21:07  Cy (W)       1h54m left  accepted 21:05; on call; not told yet
      2027-01-11 21:07  22:00  Cy (W)       1h53m left  on call

    b [g]: still open; response due 2027-01-11 23:00, none yet
      From (UTC)        Until  Responsible  Clock
      2027-01-11 21:00  21:06  Ann (E)      2h00m left  off shift; ESCALATED to Em (no successor)
      2027-01-11 21:06  21:07  Cy (W)       1h54m left  accepted 21:05; on call; not told yet
      2027-01-11 21:07  22:00  Cy (W)       1h53m left  on call

    2 incidents, 2 escalated, 2 still open; 2 handovers

    """
  cy = Person { ..on_call_at_night("Cy"), declines: [Window { from: "18:00", until: "20:30" }] }
  day = Day {
    until: "22:00",
    regions: [east([ann]), west([cy])],
    incidents: [related("a", "18:00"), related("b", "21:00")],
  }

  with_tool(() => {
    write_day(day)
    expect run_command("timeline day") == CommandResult { stdout: shown }
  })
}

test "the keeper's outage ends the pause, and the count begins again" with scenarios {
  shown = """
    2027-01-11 18:00  E  x opens with Ann
    2027-01-11 18:00  E  x is ESCALATED to Em (no successor)
    2027-01-11 18:00  E  E#1: Ann offers x to Cy (on call)
    2027-01-11 18:01  W  E#1: Cy is asked
    2027-01-11 18:05  W  E#1: Cy said no
    2027-01-11 18:21  E  E#2: Ann offers x to Cy (on call)
    2027-01-11 18:22  W  E#2: Cy is asked
    2027-01-11 18:26  W  E#2: Cy said no
    2027-01-11 18:57  E  E#3: Ann offers x to Cy (on call)
    2027-01-11 18:58  W  E#3: Cy is asked
    2027-01-11 19:02  W  E#3: Cy said no
    2027-01-11 19:10  E  the node goes down
    2027-01-11 19:15  E  the node is back
    2027-01-11 19:15  E  E#4: Ann offers x to Cy (on call)
    2027-01-11 19:16  W  E#4: Cy is asked
    2027-01-11 19:20  W  E#4: Cy said no
    2027-01-11 19:36  E  E#5: Ann offers x to Cy (on call)
    2027-01-11 19:37  W  E#5: Cy is asked
    2027-01-11 19:41  W  E#5: Cy said no
    2027-01-11 20:12  E  E#6: Ann offers x to Cy (on call)
    2027-01-11 20:13  W  E#6: Cy is asked
    2027-01-11 20:17  W  E#6: Cy said no

    """
  cy = Person { ..on_call_at_night("Cy"), declines: [Window { from: "00:00", until: "20:30" }] }
  day = Day {
    until: "20:30",
    regions: [east([ann]), west([cy])],
    incidents: [lone("x", "18:00")],
    outages: [Outage { region: "E", from: "19:10", until: "19:15" }],
  }

  with_tool(() => {
    write_day(day)
    expect run_command("log day") == CommandResult { stdout: shown }
  })
}

test "a no that arrives too late is silence, and earns no pause" with scenarios {
  shown = """
    2027-01-11 18:00  E  x opens with Ann
    2027-01-11 18:00  E  x is ESCALATED to Em (no successor)
    2027-01-11 18:00  E  E#1: Ann offers x to Cy (on call)
    2027-01-11 18:01  W  E#1: Cy is asked
    2027-01-11 18:05  W  E#1: Cy said no
    2027-01-11 18:15  E  E#1: withdrawn, as no answer came in time
    2027-01-11 18:15  E  E#2: Ann offers x to Cy (on call)
    2027-01-11 18:16  W  E#2: Cy is asked
    2027-01-11 18:20  W  E#2: Cy said no
    2027-01-11 18:30  E  E#2: withdrawn, as no answer came in time
    2027-01-11 18:30  E  E#3: Ann offers x to Cy (on call)
    2027-01-11 18:31  W  E#3: Cy is asked
    2027-01-11 18:35  W  E#3: Cy said no
    2027-01-11 18:45  E  E#3: withdrawn, as no answer came in time
    2027-01-11 18:45  E  E#4: Ann offers x to Cy (on call)
    2027-01-11 18:46  W  E#4: Cy is asked
    2027-01-11 18:50  W  E#4: Cy said no

    """
  cy = Person { ..on_call_at_night("Cy"), declines: [Window { from: "00:00", until: "18:55" }] }
  day = Day {
    until: "18:55",
    regions: [east([ann]), west([cy])],
    incidents: [lone("x", "18:00")],
    link_faults: [
      LinkFault { sender: "W", receiver: "E", from: "18:00", until: "18:55", delay: 12 },
    ],
  }

  with_tool(() => {
    write_day(day)
    expect run_command("log day") == CommandResult { stdout: shown }
  })
}

// ---- Rings ----

test "when two holders say yes to each other, the one who's listed first hands over"
    with scenarios {
  anns = east([on_call_until_nine("Ann")])
  bobs = west([on_call_until_nine("Bob")])
  (regions, taker): (List<Region>, Str) = each(([anns, bobs], "Bob (W)"), ([bobs, anns], "Ann (E)"))
  day = Day {
    until: "10:00",
    policy: each(none, Policy { ask_ahead: 480 }),
    regions,
    incidents: [related("x", "01:00", "Ann"), related("y", "01:00", "Bob")],
  }

  with_tool(() => {
    write_day(day)
    expect run_command("who day '2027-01-11 09:05'")
      == CommandResult { stdout: "x  {taker}  13h55m left\ny  {taker}  13h55m left\n" }
    log = run_command("log day").stdout
    expect log.count("Ann is asked") <= 2 and log.count("Bob is asked") <= 2
  })
}

test "in a ring of three, an offer to the first holder gives way" with scenarios {
  shown = """
    2027-01-11 01:00  E  x opens with Ann
    2027-01-11 01:00  W  y opens with Bob
    2027-01-11 01:00  X  z opens with Cy
    2027-01-11 08:30  E  E#1: Ann offers x to Bob
    2027-01-11 08:30  W  W#1: Bob offers y to Cy
    2027-01-11 08:30  X  X#1: Cy offers z to Ann
    2027-01-11 08:31  E  X#1: Ann is asked
    2027-01-11 08:31  W  E#1: Bob is asked
    2027-01-11 08:31  X  W#1: Cy is asked
    2027-01-11 08:35  E  X#1: Ann accepts
    2027-01-11 08:35  E  E#1: withdrawn, as the set of incidents changed
    2027-01-11 08:35  W  E#1: Bob accepts
    2027-01-11 08:35  W  W#1: withdrawn, as the set of incidents changed
    2027-01-11 08:35  X  W#1: Cy accepts
    2027-01-11 08:35  X  X#1: withdrawn, as the set of incidents changed
    2027-01-11 08:36  E  X#1: Ann is told that the acceptance didn't count
    2027-01-11 08:36  E  E#2: Ann offers x to Bob
    2027-01-11 08:36  W  E#1: Bob is told that the acceptance didn't count
    2027-01-11 08:36  W  W#2: Bob offers y to Cy
    2027-01-11 08:36  X  W#1: Cy is told that the acceptance didn't count
    2027-01-11 08:36  X  X#2: Cy offers z to Ann
    2027-01-11 08:37  W  E#2: Bob is asked
    2027-01-11 08:37  X  W#2: Cy is asked
    2027-01-11 08:41  W  E#2: Bob accepts
    2027-01-11 08:41  W  W#2: withdrawn, as the set of incidents changed
    2027-01-11 08:41  X  W#2: Cy accepts
    2027-01-11 08:41  X  X#2: withdrawn, as the set of incidents changed
    2027-01-11 08:42  X  W#2: Cy is told that the acceptance didn't count
    2027-01-11 08:42  X  X#3: Cy offers z to Ann
    2027-01-11 08:44  X  X#3: withdrawn, as another holder's offer goes first
    2027-01-11 09:00  E  E#2: Bob is now responsible for x
    2027-01-11 09:01  W  Bob is told that x is theirs

    """
  with_tool(() => {
    write_day(three_holders(x: "b", y: "c", z: "a"))
    expect run_command("log day") == CommandResult { stdout: shown }
  })
}

test "if the first of two holders also says yes to a third, the other two offers go ahead"
    with scenarios {
  shown = """
    x  Ann (E)  13h55m left
    y  Ann (E)  13h55m left
    z  Ann (E)  13h55m left

    """
  with_tool(() => {
    write_day(three_holders(x: "b", y: "a", z: "a"))
    expect run_command("who day '2027-01-11 09:05'") == CommandResult { stdout: shown }
  })
}

// ---- The cover command ----

test "cover counts a group's call-out once, and each minute once" with scenarios {
  shown = """
    Person       Call-outs  On call  Off shift
    Al (Tokyo)   0          0m       1h15m
    Bo (Lisbon)  1          1h04m    0m
    Cy (Denver)  1          3h00m    0m

    """
  with_tool(() => {
    write_day(group_and_key)
    expect run_command("cover day") == CommandResult { stdout: shown }
  })
}

test "cover says so if every incident stayed within a shift" with scenarios {
  with_tool(() => {
    write_day(round_the_clock("18:00"))
    expect run_command("cover day")
      == CommandResult { stdout: "Nobody held an incident outside their shift.\n" }
  })
}

test "cover has the seed and the failures of timeline" with scenarios {
  with_tool(() => {
    expect run_command("cover monday --seed 2").stdout != run_command("cover monday").stdout
    expect run_command("cover x") == run_command("timeline x")
    write_day(sunday_night("Sun 11pm-7am"))
    expect run_command("cover day") == CommandResult {
      exit_code: 1,
      stderr: "handover: Cy: an entry of on_call must look like Mon-Fri 09:00-17:00\n",
    }
  })
}
