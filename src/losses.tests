// A listing's `lost:` lines.
import server/scenarios { run_command, write_file }
import ./helpers { budget_night, file_of, listed, monday, nsw }
import ./main { printed, with_tool }

fn lost_lines(period: Str, blocks: [Str]) -> List<Text> {
  listed(period, blocks).filter(line => line.contains("lost: "))
}

test "a listing shows what each region loses on budget night" with scenarios {
  with_tool(() => {
    write_file("schedule.txt", budget_night)
    expect run_command("--list 2027-05-11 schedule.txt") == printed("""
      NSW:
        Tue 2027-05-11 00:00 +10:00  closedown: night for 6h
        Tue 2027-05-11 06:00 +10:00  show: magazine for 13h, 5h left
        Tue 2027-05-11 19:00 +10:00  show: news for 30m
        Tue 2027-05-11 19:30 +10:00  show: budget for 2h
        Tue 2027-05-11 20:30 +10:00  lost: drama episode 2 to budget
        Tue 2027-05-11 21:30 +10:00  show: magazine for 2h30m, 15h30m in
      SA:
        Tue 2027-05-11 00:00 +09:30  closedown: night for 6h
        Tue 2027-05-11 06:00 +09:30  show: magazine for 13h, 5h left
        Tue 2027-05-11 19:00 +09:30  show: budget for 2h
        Tue 2027-05-11 19:00 +09:30  lost: news to budget
        Tue 2027-05-11 21:00 +09:30  show: drama episode 2 for 30m, 30m in
        Tue 2027-05-11 21:30 +09:30  show: magazine for 2h30m, 15h30m in
      """)
  })
}

test "lost lines follow the airtime's in the file's order, and name the first of equals" {
  expect listed(monday, [
    nsw,
    "show z; daily; from 2027-06-01; at 00:00 for 1h",
    "show a; daily; at 00:00 for 2h; priority 1",
    "show second-on; daily; at 00:00 to 24:00; priority 2",
    "show first-on; daily; at 12:00 to 12:00; priority 2",
  ])
    == [
      "Mon 2027-06-07 00:00 +10:00  clash: second-on, first-on for 24h",
      "Mon 2027-06-07 00:00 +10:00  lost: z episode 7 to second-on",
      "Mon 2027-06-07 00:00 +10:00  lost: a to second-on",
    ]
}

test "an airing that starts before the listed time, or that the clock skips, has no lost line" {
  vigil = "show vigil; daily; at 00:00 to 24:00; priority 1"
  expect lost_lines(monday, [nsw, vigil, "show late; once on 2027-06-06; at 23:59 for 1h"])
    .is_empty()
  expect lost_lines("2027-10-03 to 2027-10-03", [nsw, vigil, "show owl; daily; at 02:10 to 02:50"])
    .is_empty()
}

test "a missed airing is only flagged, and one with a length runs from the change" with scenarios {
  with_tool(() => {
    input = file_of([
      "period 2027-10-01 to 2027-10-31",
      nsw,
      "closedown rest; daily; at 00:00 to 24:00",
      "show owl; daily; at 02:00 to 03:00",
      "show vigil; once on 2027-10-03; at 02:00 for 1h; priority 1",
    ])

    expect run_command("--list 2027-10-03", input: input) == printed("""
      NSW:
        Sun 2027-10-03 00:00 +10:00  closedown: rest for 2h
        Sun 2027-10-03 03:00 +11:00  clock: owl starts at 2027-10-03 02:00, which is skipped in NSW
        Sun 2027-10-03 03:00 +11:00  clock: vigil starts at 2027-10-03 02:00, which is skipped in NSW
        Sun 2027-10-03 03:00 +11:00  show: vigil for 1h
        Sun 2027-10-03 04:00 +11:00  closedown: rest for 20h
      """)
  })
}

test "an airing that keeps a minute after the period isn't lost" with scenarios {
  with_tool(() => {
    input = """
      period 2027-06-01 to 2027-06-01
      region WA
        offset +08:00
      show music
        daily
        at 05:00 for 24h
      show quiz
        daily
        at 19:00 for 1h
        priority 1
      show news
        daily
        at 19:00 for 30m
        priority 1
      show address
        once on 2027-06-01
        at 19:00 for 10m
        priority 2
      show film
        daily
        at 23:00 for 2h1m
        priority 1
      show talk
        once on 2027-06-01
        at 23:30 for 1h30m
        priority 2
      show tennis
        once on 2027-06-01
        at 22:00 to 01:00
        priority 3
      """

    expect run_command("--list 2027-06-01", input: input) == printed("""
      WA:
        Tue 2027-06-01 00:00 +08:00  show: film for 1h1m, 1h in
        Tue 2027-06-01 01:01 +08:00  show: music for 3h59m, 20h1m in
        Tue 2027-06-01 05:00 +08:00  show: music for 14h, 10h left
        Tue 2027-06-01 19:00 +08:00  show: address for 10m
        Tue 2027-06-01 19:10 +08:00  clash: quiz, news for 20m
        Tue 2027-06-01 19:30 +08:00  show: quiz for 30m, 30m in
        Tue 2027-06-01 20:00 +08:00  show: music for 2h, 15h in, 7h left
        Tue 2027-06-01 22:00 +08:00  show: tennis for 2h, 1h left
        Tue 2027-06-01 23:30 +08:00  lost: talk to tennis
      """)
  })
}

test "an airing is judged to its end, however far past the period that is" {
  final = "show final; once on 2027-06-07; at 23:00 for 241h"
  marathon = "show marathon; daily; at 00:00 to 24:00; priority 1"
  expect lost_lines(monday, [nsw, final, "{marathon}; through 2027-06-17"])
    == ["Mon 2027-06-07 23:00 +10:00  lost: final to marathon"]
  expect lost_lines(monday, [nsw, final, "{marathon}; through 2027-06-16"]).is_empty()
}

test "weekly and monthly shows can take an airing between them, past the period" {
  rules: [Str] = [
    nsw,
    "show final; once on 2027-06-07; at 23:00 for 2000h",
    "show marathon; daily; except 2027-08-01; at 00:00 to 24:00; priority 1",
  ]

  special = "show special; monthly on 1; priority 1; at 00:00 to"
  expect lost_lines(monday, [rules.join(";"), "{special} 24:00"])
    == ["Mon 2027-06-07 23:00 +10:00  lost: final to marathon"]
  expect lost_lines(monday, [rules.join(";"), "{special} 23:59"]).is_empty()
}

// The proofs say nothing about a run that overflows, or trips a check.
test "the most extreme airings are listed as lost to a show that has the same times" {
  date = each("0000-01-01", "9999-12-31")
  (before, after) = each(("+23:59", "-23:59"), ("-23:59", "+23:59"))
  dates = each("daily; from 0000-01-01", "daily", "once on {date}")
  times = each("00:00 for 1m", "23:59 for 87658200h", "23:59 to 23:59")
  lines = lost_lines("{date} to {date}", [
    "region A; offset {before}; change 5000-01-01 00:00 to {after}",
    "show first; {dates}; at {times}; priority 9223372036854775806",
    "show rival; {dates}; at {times}; priority 9223372036854775807",
  ])

  expect lines is [only] and only.contains("lost: first ") and only.ends_with(" to rival")
}
