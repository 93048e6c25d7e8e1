import ./helpers { file_of, nsw, schedule_of, west }

// Lists the first region for the whole period, without the heading.
fn listed(period: Str, blocks: [Str]) -> List<Text> {
  schedule = schedule_of(["period {period}", file_of(blocks)])
  all = text(schedule, schedule.period, schedule.regions.keys()[0])
  all.lines()[1..].map(line => copy line.trim())
}

const monday = "2027-06-07 to 2027-06-07"

test "a show says how much of its airing is before and after each line" {
  expect listed(monday, [
    nsw,
    "show music; daily; at 05:00 for 24h",
    "show news; daily; at 19:00 for 30m; priority 1",
  ])
    == [
      "Mon 2027-06-07 00:00 +10:00  show: music for 5h, 19h in",
      "Mon 2027-06-07 05:00 +10:00  show: music for 14h, 10h left",
      "Mon 2027-06-07 19:00 +10:00  show: news for 30m",
      "Mon 2027-06-07 19:30 +10:00  show: music for 4h30m, 14h30m in, 5h left",
    ]
}

test "a `from` line numbers a show's episodes, and `once on` doesn't" {
  expect listed(monday, [
    nsw,
    "show a; once on 2027-06-07; at 00:00 for 12h",
    "show b; daily; from 2027-06-07; through 2027-06-07; at 12:00 for 6h",
    "show c; once on 2027-06-07; at 18:00 for 6h; repeat of a",
  ])
    == [
      "Mon 2027-06-07 00:00 +10:00  show: a for 12h",
      "Mon 2027-06-07 12:00 +10:00  show: b episode 1 for 6h",
      "Mon 2027-06-07 18:00 +10:00  show: c episode 1 for 6h",
    ]
}

test "a clash is one line for as long as it has the same names, in the file's order" {
  expect listed(monday, [
    nsw,
    "show z; daily; at 12:00 for 24h",
    "show a; daily; at 06:00 for 30h",
    "show low; daily; at 00:00 to 24:00; in WA",
    west,
  ]) == ["Mon 2027-06-07 00:00 +10:00  clash: z, a for 24h"]
}

test "midnight and clock changes split nothing, and lengths are real time" {
  expect listed("2027-04-03 to 2027-04-05", [nsw, "closedown off; daily; at 00:00 to 24:00"])
    == ["Sat 2027-04-03 00:00 +11:00  closedown: off for 73h"]
  expect listed("2027-10-02 to 2027-10-04", [nsw])
    == ["Sat 2027-10-02 00:00 +10:00  gap: nothing is on for 71h"]
}

test "a date that the clock skips altogether has no airtime" {
  samoa = "region Samoa; offset -10:00; change 2011-12-30 00:00 to +14:00"
  expect listed("2011-12-30 to 2011-12-30", [samoa, "show a; once on 2011-12-29; at 12:00 for 48h"])
    .is_empty()
}

test "a clock line can be outside the listed time, and ties are in the report's order" {
  expect listed("2027-10-02 to 2027-10-02", [
    nsw,
    "show late; once on 2027-10-02; at 23:00 to 02:30",
    "closedown early; once on 2027-10-02; at 22:00 to 02:45",
    "show next-day; once on 2027-10-03; at 02:30 for 1h",
  ])
    == [
      "Sat 2027-10-02 00:00 +10:00  gap: nothing is on for 22h",
      "Sat 2027-10-02 22:00 +10:00  closedown: early for 1h",
      "Sat 2027-10-02 23:00 +10:00  show: late for 1h, 2h left",
      "Sun 2027-10-03 03:00 +11:00  clock: early ends at 2027-10-03 02:45, which is skipped in NSW",
      "Sun 2027-10-03 03:00 +11:00  clock: late ends at 2027-10-03 02:30, which is skipped in NSW",
    ]
}

fn lost(period: Str, blocks: [Str]) -> List<Text> {
  listed(period, blocks).filter(line => line.contains("lost: "))
}

test "lost lines follow the airtime's in the file's order, and name the first of equals" {
  expect listed(monday, [
    nsw,
    "show z; daily; from 2027-06-01; at 00:00 for 1h",
    "show a; daily; at 00:00 for 2h; priority 1",
    "show second-on; daily; at 00:00 to 24:00; priority 2",
    "show first-on; daily; at 12:00 to 12:00; priority 2",
  ])
    == [
      "Mon 2027-06-07 00:00 +10:00  clash: second-on, first-on for 24h",
      "Mon 2027-06-07 00:00 +10:00  lost: z episode 7 to second-on",
      "Mon 2027-06-07 00:00 +10:00  lost: a to second-on",
    ]
}

test "an airing is judged to its end, however far past the period that is" {
  final = "show final; once on 2027-06-07; at 23:00 for 241h"
  marathon = "show marathon; daily; at 00:00 to 24:00; priority 1"
  expect lost(monday, [nsw, final, "{marathon}; through 2027-06-17"])
    == ["Mon 2027-06-07 23:00 +10:00  lost: final to marathon"]
  expect lost(monday, [nsw, final, "{marathon}; through 2027-06-16"]).is_empty()
}

test "weekly and monthly shows can take an airing between them, past the period" {
  rules: [Str] = [
    nsw,
    "show final; once on 2027-06-07; at 23:00 for 2000h",
    "show marathon; daily; except 2027-08-01; at 00:00 to 24:00; priority 1",
  ]

  special = "show special; monthly on 1; priority 1; at 00:00 to"
  expect lost(monday, [rules.join(";"), "{special} 24:00"])
    == ["Mon 2027-06-07 23:00 +10:00  lost: final to marathon"]
  expect lost(monday, [rules.join(";"), "{special} 23:59"]).is_empty()
}

test "an airing that starts before the listed time, or that the clock skips, has no lost line" {
  vigil = "show vigil; daily; at 00:00 to 24:00; priority 1"
  expect lost(monday, [nsw, vigil, "show late; once on 2027-06-06; at 23:59 for 1h"]).is_empty()
  expect lost("2027-10-03 to 2027-10-03", [nsw, vigil, "show owl; daily; at 02:10 to 02:50"])
    .is_empty()
}

// How a repeat at noon is listed, given the lines of its premiere.
fn repeat_line(premiere: Str) -> Text {
  repeat = "show again; repeat of drama; daily; from 2027-06-06; at 12:00 for 1h; priority 1"
  lines = listed(monday, [nsw, west, repeat, "show drama; {premiere}"])
  lines.filter_map(line => line.cut_text("show: again ").1).join("; ")
}

test "a repeat is early until its premiere starts, or if the region never has it" {
  expect repeat_line("daily; from 2027-06-06; at 12:00 for 2h") == "episode 2 for 1h"
  premiere = each(
    "daily; from 2027-06-06; at 12:01 for 2h",
    "daily; from 2027-06-07; at 10:00 for 1h",
    "daily; from 2027-06-01; at 10:00 for 1h; in WA",
    "once on 2027-06-01; at 10:00 for 1h",
  )

  expect repeat_line(premiere) == "episode 2 for 1h, early"
}

test "a repeat is early if its premiere is lost, a century before or to the repeat itself" {
  old_drama = "daily; from 1927-06-06; at 20:00 for 1h"
  special = "show special; once on 1927-06-07; priority 1; at 20:00 for"
  expect repeat_line("{old_drama}; {special} 59m") == "episode 2 for 1h"
  expect repeat_line("{old_drama}; {special} 1h") == "episode 2 for 1h, early"
  expect repeat_line("daily; from 2027-06-06; at 12:00 for 1h") == "episode 2 for 1h, early"
}

// The proofs say nothing about a run that overflows, or trips a check.
test "the most extreme airings are listed as lost to a show that has the same times" {
  date = each("0000-01-01", "9999-12-31")
  (before, after) = each(("+23:59", "-23:59"), ("-23:59", "+23:59"))
  dates = each("daily; from 0000-01-01", "daily", "once on {date}")
  times = each("00:00 for 1m", "23:59 for 87658200h", "23:59 to 23:59")
  lines = lost("{date} to {date}", [
    "region A; offset {before}; change 5000-01-01 00:00 to {after}",
    "show first; {dates}; at {times}; priority 9223372036854775806",
    "show rival; {dates}; at {times}; priority 9223372036854775807",
  ])

  expect lines is [only] and only.contains("lost: first ") and only.ends_with(" to rival")
}
