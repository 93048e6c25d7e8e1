// A listing's lines of airtime, and then its `clock:` lines.
import server/scenarios { run_command, write_file }
import ./helpers { file_of, listed, monday, nsw, west }
import ./main { printed, with_tool }

test "a show says how much of its airing is before and after each line" {
  expect listed(monday, [
    nsw,
    "show music; daily; at 05:00 for 24h",
    "show news; daily; at 19:00 for 30m; priority 1",
  ])
    == [
      "Mon 2027-06-07 00:00 +10:00  show: music for 5h, 19h in",
      "Mon 2027-06-07 05:00 +10:00  show: music for 14h, 10h left",
      "Mon 2027-06-07 19:00 +10:00  show: news for 30m",
      "Mon 2027-06-07 19:30 +10:00  show: music for 4h30m, 14h30m in, 5h left",
    ]
}

test "a `from` line numbers a show's episodes, and `once on` doesn't" {
  expect listed(monday, [
    nsw,
    "show a; once on 2027-06-07; at 00:00 for 12h",
    "show b; daily; from 2027-06-07; through 2027-06-07; at 12:00 for 6h",
    "show c; once on 2027-06-07; at 18:00 for 6h; repeat of a",
  ])
    == [
      "Mon 2027-06-07 00:00 +10:00  show: a for 12h",
      "Mon 2027-06-07 12:00 +10:00  show: b episode 1 for 6h",
      "Mon 2027-06-07 18:00 +10:00  show: c episode 1 for 6h",
    ]
}

test "a Monday that's written after a weekend is in that weekend's own week" with scenarios {
  with_tool(() => {
    input = file_of([
      "period 2027-05-01 to 2027-05-31",
      west,
      "closedown rest; daily; at 00:00 to 24:00",
      "show festival; every 2 weeks on fri-sun, mon  # not day#4 of the weekend",
      "from 2027-05-07; at 00:00 to 24:00",
    ])

    expect run_command("--list 2027-05-07 --through 2027-05-17", input: input) == printed("""
      WA:
        Fri 2027-05-07 00:00 +08:00  show: festival episode 1 for 24h
        Sat 2027-05-08 00:00 +08:00  show: festival episode 2 for 24h
        Sun 2027-05-09 00:00 +08:00  show: festival episode 3 for 24h
        Mon 2027-05-10 00:00 +08:00  closedown: rest for 168h
        Mon 2027-05-17 00:00 +08:00  show: festival episode 4 for 24h
      """)
  })
}

test "a clash is one line for as long as it has the same names, in the file's order" {
  expect listed(monday, [
    nsw,
    "show z; daily; at 12:00 for 24h",
    "show a; daily; at 06:00 for 30h",
    "show low; daily; at 00:00 to 24:00; in WA",
    west,
  ]) == ["Mon 2027-06-07 00:00 +10:00  clash: z, a for 24h"]
}

test "midnight and clock changes split nothing, and lengths are real time" {
  expect listed("2027-04-03 to 2027-04-05", [nsw, "closedown off; daily; at 00:00 to 24:00"])
    == ["Sat 2027-04-03 00:00 +11:00  closedown: off for 73h"]
  expect listed("2027-10-02 to 2027-10-04", [nsw])
    == ["Sat 2027-10-02 00:00 +10:00  gap: nothing is on for 71h"]
}

test "a date that the clock skips altogether has no airtime" {
  samoa = "region Samoa; offset -10:00; change 2011-12-30 00:00 to +14:00"
  expect listed("2011-12-30 to 2011-12-30", [samoa, "show a; once on 2011-12-29; at 12:00 for 48h"])
    .is_empty()
}

test "the first closedown that's on is named, and a show can clash alone" with scenarios {
  with_tool(() => {
    input = """
      period 2027-06-01 to 2027-06-30
      region WA
        offset +08:00
      closedown works
        once on 2027-06-07
        at 02:00 to 04:00
      closedown night
        daily
        at 00:00 to 06:00
      show telethon
        weekly on mon, tue
        at 05:00 for 25h
      show kids
        once on 2027-06-07
        at 07:00 for 1h
        in NT
      region NT
        offset +09:30
      """

    write_file("schedule.txt", input)
    expect run_command("--list 2027-06-07 --through 2027-06-09 --region WA schedule.txt")
      == printed("""
        WA:
          Mon 2027-06-07 00:00 +08:00  closedown: night for 2h
          Mon 2027-06-07 02:00 +08:00  closedown: works for 2h
          Mon 2027-06-07 04:00 +08:00  closedown: night for 1h
          Mon 2027-06-07 05:00 +08:00  show: telethon for 24h, 1h left
          Tue 2027-06-08 05:00 +08:00  clash: telethon for 1h
          Tue 2027-06-08 06:00 +08:00  show: telethon for 24h, 1h in
          Wed 2027-06-09 06:00 +08:00  gap: nothing is on for 18h
        """)
  })
}

const two_clocks = """
  period 2027-01-01 to 2027-12-31
  region NSW
    offset +11:00
    change 2027-04-04 03:00 to +10:00
    change 2027-10-03 02:00 to +11:00
  region QLD
    offset +10:00
  show overnight
    daily
    at 00:00 for 6h
  show magazine
    daily
    at 06:00 to 24:00
  show sky
    monthly on first sun
    at 02:30 for 1h
    live from NSW
    priority 1
  """

test "a listing flags a time that occurs twice, in each region that airs it" with scenarios {
  with_tool(() => {
    expect run_command("--list 2027-04-04", input: two_clocks) == printed("""
      NSW:
        Sun 2027-04-04 00:00 +11:00  show: overnight for 2h30m, 3h30m left
        Sun 2027-04-04 02:30 +11:00  clock: sky starts at 2027-04-04 02:30, which occurs twice in NSW
        Sun 2027-04-04 02:30 +11:00  show: sky for 1h
        Sun 2027-04-04 02:30 +10:00  show: overnight for 2h30m, 3h30m in
        Sun 2027-04-04 05:00 +10:00  gap: nothing is on for 1h
        Sun 2027-04-04 06:00 +10:00  show: magazine for 18h
      QLD:
        Sun 2027-04-04 00:00 +10:00  show: overnight for 1h30m, 4h30m left
        Sun 2027-04-04 01:30 +10:00  clock: sky starts at 2027-04-04 02:30, which occurs twice in NSW
        Sun 2027-04-04 01:30 +10:00  show: sky for 1h
        Sun 2027-04-04 02:30 +10:00  show: overnight for 3h30m, 2h30m in
        Sun 2027-04-04 06:00 +10:00  show: magazine for 18h
      """)
  })
}

test "a listing flags a skipped time, in just the region that's named" with scenarios {
  with_tool(() => {
    expect run_command("--list 2027-10-03 --through 2027-10-03 --region NSW", input: two_clocks)
      == printed("""
        NSW:
          Sun 2027-10-03 00:00 +10:00  show: overnight for 2h, 4h left
          Sun 2027-10-03 03:00 +11:00  clock: sky starts at 2027-10-03 02:30, which is skipped in NSW
          Sun 2027-10-03 03:00 +11:00  show: sky for 1h
          Sun 2027-10-03 04:00 +11:00  show: overnight for 2h, 3h in, 1h left
          Sun 2027-10-03 06:00 +11:00  clash: overnight, magazine for 1h
          Sun 2027-10-03 07:00 +11:00  show: magazine for 17h, 1h in
        """)
  })
}

test "a clock line can be outside the listed time, and ties are in the report's order" {
  expect listed("2027-10-02 to 2027-10-02", [
    nsw,
    "show late; once on 2027-10-02; at 23:00 to 02:30",
    "closedown early; once on 2027-10-02; at 22:00 to 02:45",
    "show next-day; once on 2027-10-03; at 02:30 for 1h",
  ])
    == [
      "Sat 2027-10-02 00:00 +10:00  gap: nothing is on for 22h",
      "Sat 2027-10-02 22:00 +10:00  closedown: early for 1h",
      "Sat 2027-10-02 23:00 +10:00  show: late for 1h, 2h left",
      "Sun 2027-10-03 03:00 +11:00  clock: early ends at 2027-10-03 02:45, which is skipped in NSW",
      "Sun 2027-10-03 03:00 +11:00  clock: late ends at 2027-10-03 02:30, which is skipped in NSW",
    ]
}
