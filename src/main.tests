import server/scenarios { CommandResult, run_command, write_file }

const monday: Str = embed "../examples/bad-monday.json"
const monday_timeline: Str = embed "../examples/bad-monday.timeline.txt"
const monday_log: Str = embed "../examples/bad-monday.log.txt"

fn with_tool(scene: fn()) {
  scenarios.run(main, autostart: false, files: [("monday", monday)], scene)
}

test "the example's timeline" with scenarios {
  with_tool(() => {
    expect run_command("timeline monday") == CommandResult { stdout: monday_timeline }
    expect run_command("timeline monday --seed 2").stdout != monday_timeline
  })
}

test "the example's log" with scenarios {
  with_tool(() => {
    expect run_command("log monday") == CommandResult { stdout: monday_log }
  })
}

test "who was responsible in one minute" with scenarios {
  holders = """
    card-declines  Dev (Bengaluru)    8h20m left
    orders-db-lag  Dev (Bengaluru)    21h30m left
    vpn-drops      Priya (Bengaluru)  1h10m left
    signing-key    Ren (Tokyo)        5m over      off shift

    """
  with_tool(() => {
    expect run_command("who monday '2027-01-11 08:50'") == CommandResult { stdout: holders }
    expect run_command("who monday '2027-01-11 00:00'").stdout == "No incident was open.\n"
  })
}

test "a response that's overdue when the run ends is shown as missed" with scenarios {
  with_tool(() => {
    write_file("short", monday.replace("2027-01-12 04:00", "2027-01-11 09:00"))
    expect run_command("timeline short").stdout
        .lines()
        .first_where(line => line.starts_with("signing-key"))
      == "signing-key: still open; response due 2027-01-11 08:45, missed, and none yet"
  })
}

test "each kind of mistake has its exit code" with scenarios {
  with_tool(() => {
    write_file("typo", monday.replace(`"holder": "Ren"`, `"holder": "Ron"`))
    expect run_command("timeline typo")
      == CommandResult { exit_code: 1, stderr: "handover: no person is named Ron\n" }
    expect run_command("who monday '2027-01-12 04:00'")
      == CommandResult { exit_code: 1, stderr: "handover: 2027-01-12 04:00 is outside the run\n" }
    expect run_command("timeline x")
      == CommandResult { exit_code: 2, stderr: "handover: \"x\": no such file or folder\n" }
    expect run_command("who monday noon").exit_code == 2
  })
}
