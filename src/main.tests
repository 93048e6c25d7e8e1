// Runs the real main on a simulated machine. The exit codes and README.md's examples are tested
// here, and the tests of other subjects use these helpers.
import server/scenarios { CommandResult, run_command, start_command, write_file }

pub const clean = """
  period 2027-01-01 to 2027-12-31
  region QLD
    offset +10:00
  region WA
    offset +08:00
  show music
    daily
    at 00:00 to 24:00
  """

pub fn with_tool(scene: fn()) {
  scenarios.run(main, autostart: false, files: [("clean", clean)], scene)
}

// The three ways in which a run ends: with a clean report or a listing, with problems, or refused.
pub fn printed(lines: Str) -> CommandResult { CommandResult { stdout: "{lines}\n" } }

pub fn reported(lines: Str) -> CommandResult { CommandResult { exit_code: 1, stdout: "{lines}\n" } }

pub fn refused(message: Str) -> CommandResult {
  CommandResult { exit_code: 2, stderr: "feedcheck: {message}\n" }
}

test "a clean schedule exits with 0, from a file or standard input" with scenarios {
  with_tool(() => {
    expect run_command("clean") == printed("QLD: ok\nWA: ok")
    expect run_command("", input: clean) == printed("QLD: ok\nWA: ok")
    expect run_command("--help").stdout.contains("usage")
  })
}

test "a problem in any region exits with 1" with scenarios {
  with_tool(() => {
    input = "{clean}\nshow news\nweekly on mon\nat 19:00 for 30m\nin QLD"
    expect run_command("", input: input) == reported(
      "QLD: 1 problem\n  Mon 2027-01-04 19:00 +10:00  clash: music overlaps news\nWA: ok"
    )
  })
}

test "a reader that goes away ends the tool with 141" with scenarios {
  with_tool(() => {
    process = start_command(each("clean", "--list 2027-01-01 clean"))
    process.close_output()
    expect process.wait_for_exit(1m) == 141
  })
}

const network: [u8] = embed "../examples/network.txt"

const network_report = """
  NSW: 2 problems
    Sun 2027-04-04 05:00 +10:00  gap: nothing is on for 1h
    Sun 2027-10-03 06:00 +11:00  clash: overnight overlaps magazine
  SA: 3 problems
    Sat 2027-04-03 14:00 +10:30  repeat: forum-encore airs episode 3 104h before forum does
    Sun 2027-04-04 02:30 +10:30  clock: night-sky starts at 2027-04-04 02:30, which occurs twice in SA
    Sun 2027-10-03 03:00 +10:30  clock: night-sky starts at 2027-10-03 02:30, which is skipped in SA
  QLD: ok
  WA: 1 problem
    Mon 2027-04-12 19:00 +08:00  clash: news overlaps question-time
  """

test "the example in README.md" with scenarios {
  with_tool(() => {
    write_file("network.txt", network)
    expect run_command("network.txt") == reported("{network_report}")
  })
}

pub const budget_night = """
  period 2027-05-01 to 2027-05-31
  region NSW
    offset +10:00
  region SA
    offset +09:30
  closedown night
    daily
    at 00:00 to 06:00
  show magazine
    daily
    at 06:00 to 24:00
  show news
    weekly on mon-fri
    at 19:00 for 30m
    priority 2
  show drama
    weekly on tue
    from 2027-05-04
    at 20:30 for 1h
    priority 1
  show budget
    once on 2027-05-11
    at 19:30 for 2h
    live from NSW
    priority 3
  """

test "a listing has each region, and exits with 0 whatever it shows" with scenarios {
  with_tool(() => {
    input = "{clean}\nshow news\ndaily\nat 00:00 to 24:00\nin WA"
    expect run_command("--list 2027-12-31", input: input) == printed("""
      QLD:
        Fri 2027-12-31 00:00 +10:00  show: music for 24h
      WA:
        Fri 2027-12-31 00:00 +08:00  clash: music, news for 24h
      """)
  })
}

test "the first closedown that's on is named, and a show can clash alone" with scenarios {
  with_tool(() => {
    input = """
      period 2027-06-01 to 2027-06-30
      region WA
        offset +08:00
      closedown works
        once on 2027-06-07
        at 02:00 to 04:00
      closedown night
        daily
        at 00:00 to 06:00
      show telethon
        weekly on mon, tue
        at 05:00 for 25h
      show kids
        once on 2027-06-07
        at 07:00 for 1h
        in NT
      region NT
        offset +09:30
      """

    write_file("schedule.txt", input)
    expect run_command("--list 2027-06-07 --through 2027-06-09 --region WA schedule.txt")
      == printed("""
        WA:
          Mon 2027-06-07 00:00 +08:00  closedown: night for 2h
          Mon 2027-06-07 02:00 +08:00  closedown: works for 2h
          Mon 2027-06-07 04:00 +08:00  closedown: night for 1h
          Mon 2027-06-07 05:00 +08:00  show: telethon for 24h, 1h left
          Tue 2027-06-08 05:00 +08:00  clash: telethon for 1h
          Tue 2027-06-08 06:00 +08:00  show: telethon for 24h, 1h in
          Wed 2027-06-09 06:00 +08:00  gap: nothing is on for 18h
        """)
  })
}

const two_clocks = """
  period 2027-01-01 to 2027-12-31
  region NSW
    offset +11:00
    change 2027-04-04 03:00 to +10:00
    change 2027-10-03 02:00 to +11:00
  region QLD
    offset +10:00
  show overnight
    daily
    at 00:00 for 6h
  show magazine
    daily
    at 06:00 to 24:00
  show sky
    monthly on first sun
    at 02:30 for 1h
    live from NSW
    priority 1
  """

test "a listing flags a time that occurs twice, in each region that airs it" with scenarios {
  with_tool(() => {
    expect run_command("--list 2027-04-04", input: two_clocks) == printed("""
      NSW:
        Sun 2027-04-04 00:00 +11:00  show: overnight for 2h30m, 3h30m left
        Sun 2027-04-04 02:30 +11:00  clock: sky starts at 2027-04-04 02:30, which occurs twice in NSW
        Sun 2027-04-04 02:30 +11:00  show: sky for 1h
        Sun 2027-04-04 02:30 +10:00  show: overnight for 2h30m, 3h30m in
        Sun 2027-04-04 05:00 +10:00  gap: nothing is on for 1h
        Sun 2027-04-04 06:00 +10:00  show: magazine for 18h
      QLD:
        Sun 2027-04-04 00:00 +10:00  show: overnight for 1h30m, 4h30m left
        Sun 2027-04-04 01:30 +10:00  clock: sky starts at 2027-04-04 02:30, which occurs twice in NSW
        Sun 2027-04-04 01:30 +10:00  show: sky for 1h
        Sun 2027-04-04 02:30 +10:00  show: overnight for 3h30m, 2h30m in
        Sun 2027-04-04 06:00 +10:00  show: magazine for 18h
      """)
  })
}

test "a listing flags a skipped time, in just the region that's named" with scenarios {
  with_tool(() => {
    expect run_command("--list 2027-10-03 --through 2027-10-03 --region NSW", input: two_clocks)
      == printed("""
        NSW:
          Sun 2027-10-03 00:00 +10:00  show: overnight for 2h, 4h left
          Sun 2027-10-03 03:00 +11:00  clock: sky starts at 2027-10-03 02:30, which is skipped in NSW
          Sun 2027-10-03 03:00 +11:00  show: sky for 1h
          Sun 2027-10-03 04:00 +11:00  show: overnight for 2h, 3h in, 1h left
          Sun 2027-10-03 06:00 +11:00  clash: overnight, magazine for 1h
          Sun 2027-10-03 07:00 +11:00  show: magazine for 17h, 1h in
        """)
  })
}

test "a listing shows what each region loses on budget night" with scenarios {
  with_tool(() => {
    write_file("schedule.txt", budget_night)
    expect run_command("--list 2027-05-11 schedule.txt") == printed("""
      NSW:
        Tue 2027-05-11 00:00 +10:00  closedown: night for 6h
        Tue 2027-05-11 06:00 +10:00  show: magazine for 13h, 5h left
        Tue 2027-05-11 19:00 +10:00  show: news for 30m
        Tue 2027-05-11 19:30 +10:00  show: budget for 2h
        Tue 2027-05-11 20:30 +10:00  lost: drama episode 2 to budget
        Tue 2027-05-11 21:30 +10:00  show: magazine for 2h30m, 15h30m in
      SA:
        Tue 2027-05-11 00:00 +09:30  closedown: night for 6h
        Tue 2027-05-11 06:00 +09:30  show: magazine for 13h, 5h left
        Tue 2027-05-11 19:00 +09:30  show: budget for 2h
        Tue 2027-05-11 19:00 +09:30  lost: news to budget
        Tue 2027-05-11 21:00 +09:30  show: drama episode 2 for 30m, 30m in
        Tue 2027-05-11 21:30 +09:30  show: magazine for 2h30m, 15h30m in
      """)
  })
}

test "an airing that keeps a minute after the period isn't lost" with scenarios {
  with_tool(() => {
    input = """
      period 2027-06-01 to 2027-06-01
      region WA
        offset +08:00
      show music
        daily
        at 05:00 for 24h
      show quiz
        daily
        at 19:00 for 1h
        priority 1
      show news
        daily
        at 19:00 for 30m
        priority 1
      show address
        once on 2027-06-01
        at 19:00 for 10m
        priority 2
      show film
        daily
        at 23:00 for 2h1m
        priority 1
      show talk
        once on 2027-06-01
        at 23:30 for 1h30m
        priority 2
      show tennis
        once on 2027-06-01
        at 22:00 to 01:00
        priority 3
      """

    expect run_command("--list 2027-06-01", input: input) == printed("""
      WA:
        Tue 2027-06-01 00:00 +08:00  show: film for 1h1m, 1h in
        Tue 2027-06-01 01:01 +08:00  show: music for 3h59m, 20h1m in
        Tue 2027-06-01 05:00 +08:00  show: music for 14h, 10h left
        Tue 2027-06-01 19:00 +08:00  show: address for 10m
        Tue 2027-06-01 19:10 +08:00  clash: quiz, news for 20m
        Tue 2027-06-01 19:30 +08:00  show: quiz for 30m, 30m in
        Tue 2027-06-01 20:00 +08:00  show: music for 2h, 15h in, 7h left
        Tue 2027-06-01 22:00 +08:00  show: tennis for 2h, 1h left
        Tue 2027-06-01 23:30 +08:00  lost: talk to tennis
      """)
  })
}

test "every line of an early repeat is marked, whatever makes it early" with scenarios {
  with_tool(() => {
    input = """
      period 2027-05-10 to 2027-05-31
      region NSW
        offset +10:00
      closedown rest
        daily
        at 00:00 to 24:00
      show serial
        weekly on mon-fri
        from 2027-05-03
        except 2027-05-11
        at 18:00 for 30m
      show catch-up
        repeat of serial
        weekly on mon-fri
        from 2027-05-04
        at 12:00 for 30m
      show final
        once on 2027-05-07
        at 17:00 for 2h
        priority 1
      show flash
        once on 2027-05-13
        at 12:10 for 5m
        priority 1
      """

    expect run_command("--list 2027-05-10 --through 2027-05-13", input: input) == printed("""
      NSW:
        Mon 2027-05-10 00:00 +10:00  closedown: rest for 12h
        Mon 2027-05-10 12:00 +10:00  show: catch-up episode 5 for 30m, early
        Mon 2027-05-10 12:30 +10:00  closedown: rest for 5h30m
        Mon 2027-05-10 18:00 +10:00  show: serial episode 6 for 30m
        Mon 2027-05-10 18:30 +10:00  closedown: rest for 17h30m
        Tue 2027-05-11 12:00 +10:00  show: catch-up episode 6 for 30m
        Tue 2027-05-11 12:30 +10:00  closedown: rest for 23h30m
        Wed 2027-05-12 12:00 +10:00  show: catch-up episode 7 for 30m, early
        Wed 2027-05-12 12:30 +10:00  closedown: rest for 5h30m
        Wed 2027-05-12 18:00 +10:00  show: serial episode 7 for 30m
        Wed 2027-05-12 18:30 +10:00  closedown: rest for 17h30m
        Thu 2027-05-13 12:00 +10:00  show: catch-up episode 8 for 10m, 20m left, early
        Thu 2027-05-13 12:10 +10:00  show: flash for 5m
        Thu 2027-05-13 12:15 +10:00  show: catch-up episode 8 for 15m, 15m in, early
        Thu 2027-05-13 12:30 +10:00  closedown: rest for 5h30m
        Thu 2027-05-13 18:00 +10:00  show: serial episode 8 for 30m
        Thu 2027-05-13 18:30 +10:00  closedown: rest for 5h30m
      """)
  })
}

test "the listing in README.md" with scenarios {
  with_tool(() => {
    write_file("network.txt", network)
    expect run_command("--list 2027-05-11 --region SA network.txt") == printed("""
      SA:
        Tue 2027-05-11 00:00 +09:30  closedown: transmitter-rest for 6h
        Tue 2027-05-11 06:00 +09:30  show: magazine for 13h, 5h left
        Tue 2027-05-11 19:00 +09:30  show: budget-night for 2h
        Tue 2027-05-11 19:00 +09:30  lost: news to budget-night
        Tue 2027-05-11 21:00 +09:30  show: magazine for 3h, 15h in
      """)
  })
}
