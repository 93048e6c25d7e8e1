// Runs the real main on a simulated machine. The exit codes and README.md's examples are tested
// here, and the tests of other subjects use these helpers.
import server/scenarios { CommandResult, run_command, start_command, write_file }

pub const clean = """
  period 2027-01-01 to 2027-12-31
  region QLD
    offset +10:00
  region WA
    offset +08:00
  show music
    daily
    at 00:00 to 24:00
  """

pub fn with_tool(scene: fn()) {
  scenarios.run(main, autostart: false, files: [("clean", clean)], scene)
}

// The three ways in which a run ends: with a clean report or a listing, with problems, or refused.
pub fn printed(lines: Str) -> CommandResult { CommandResult { stdout: "{lines}\n" } }

pub fn reported(lines: Str) -> CommandResult { CommandResult { exit_code: 1, stdout: "{lines}\n" } }

pub fn refused(message: Str) -> CommandResult {
  CommandResult { exit_code: 2, stderr: "feedcheck: {message}\n" }
}

test "a clean schedule exits with 0, from a file or standard input" with scenarios {
  with_tool(() => {
    expect run_command("clean") == printed("QLD: ok\nWA: ok")
    expect run_command("", input: clean) == printed("QLD: ok\nWA: ok")
    expect run_command("--help").stdout.contains("usage")
  })
}

test "a problem in any region exits with 1" with scenarios {
  with_tool(() => {
    input = "{clean}\nshow news\nweekly on mon\nat 19:00 for 30m\nin QLD"
    expect run_command("", input: input) == reported(
      "QLD: 1 problem\n  Mon 2027-01-04 19:00 +10:00  clash: music overlaps news\nWA: ok"
    )
  })
}

test "a listing has each region, and exits with 0 whatever it shows" with scenarios {
  with_tool(() => {
    input = "{clean}\nshow news\ndaily\nat 00:00 to 24:00\nin WA"
    expect run_command("--list 2027-12-31", input: input) == printed("""
      QLD:
        Fri 2027-12-31 00:00 +10:00  show: music for 24h
      WA:
        Fri 2027-12-31 00:00 +08:00  clash: music, news for 24h
      """)
  })
}

test "a reader that goes away ends the tool with 141" with scenarios {
  with_tool(() => {
    process = start_command(each("clean", "--list 2027-01-01 clean"))
    process.close_output()
    expect process.wait_for_exit(1m) == 141
  })
}

const two_regions: [u8] = embed "../examples/two-regions.txt"

test "the report in README.md" with scenarios {
  with_tool(() => {
    write_file("two-regions.txt", two_regions)
    expect run_command("two-regions.txt") == reported("""
      NSW: ok
      WA: 1 problem
        Mon 2027-04-05 19:00 +08:00  clash: news overlaps quiz
      """)
  })
}

const network: [u8] = embed "../examples/network.txt"

const network_report = """
  NSW: 2 problems
    Sun 2027-04-04 05:00 +10:00  gap: nothing is on for 1h
    Sun 2027-10-03 06:00 +11:00  clash: overnight overlaps magazine
  SA: 3 problems
    Sat 2027-04-03 14:00 +10:30  repeat: forum-encore airs episode 3 104h before forum does
    Sun 2027-04-04 02:30 +10:30  clock: night-sky starts at 2027-04-04 02:30, which occurs twice in SA
    Sun 2027-10-03 03:00 +10:30  clock: night-sky starts at 2027-10-03 02:30, which is skipped in SA
  QLD: ok
  WA: 1 problem
    Mon 2027-04-12 19:00 +08:00  clash: news overlaps question-time
  """

test "the larger example has every kind of problem" with scenarios {
  with_tool(() => {
    write_file("network.txt", network)
    expect run_command("network.txt") == reported(network_report)
  })
}

test "the listing in README.md" with scenarios {
  with_tool(() => {
    write_file("network.txt", network)
    expect run_command("--list 2027-05-11 --region SA network.txt") == printed("""
      SA:
        Tue 2027-05-11 00:00 +09:30  closedown: transmitter-rest for 6h
        Tue 2027-05-11 06:00 +09:30  show: magazine for 13h, 5h left
        Tue 2027-05-11 19:00 +09:30  show: budget-night for 2h
        Tue 2027-05-11 19:00 +09:30  lost: news to budget-night
        Tue 2027-05-11 21:00 +09:30  show: magazine for 3h, 15h in
      """)
  })
}
