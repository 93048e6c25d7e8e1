import ./helpers { checked, found, nsw, west }
import ./samples
import ./spelling

test "every skipped or doubled start is flagged, whatever its priority" {
  expect found("clock", ["show owl; weekly on sun; at 02:30 for 10m; priority 9; in SA WA"]) == [
    "SA Sun 2027-04-04 02:30 +10:30 owl starts at 2027-04-04 02:30, which occurs twice in SA",
    "SA Sun 2027-10-03 03:00 +10:30 owl starts at 2027-10-03 02:30, which is skipped in SA",
  ]
}

test "an end is flagged if it's written as a local time" {
  expect found("clock", ["show late; weekly on sat; from 2027-06-01; at 23:00 to 02:00; in NSW"])
    == ["NSW Sun 2027-10-03 03:00 +11:00 late ends at 2027-10-03 02:00, which is skipped in NSW"]
  expect found("clock", ["show late; weekly on sat; at 23:00 for 3h"]).is_empty()
}

test "a live show is flagged by its own clock, wherever it airs" {
  expect found("clock", ["show race; once on 2027-04-04; at 02:00 for 1h; live from NSW; in WA"])
    == ["WA Sat 2027-04-03 23:00 +08:00 race starts at 2027-04-04 02:00, which occurs twice in NSW"]
  expect found("clock", ["show race; daily; at 02:00 for 1h; live from WA"]).is_empty()
}

test "the minutes beside a change, and dates that are excepted, aren't flagged" {
  expect found("clock", ["show a; daily; at 01:59 to 03:00"]).is_empty()
  expect found("clock", ["show a; daily; at 02:00 for 1h; except 2027-04-04 2027-10-03"]).is_empty()
}

const night = "closedown night; daily; at 00:00 to 06:00"

test "a closedown needs no show, clashes with none, and is flagged as one is" {
  rules: [Str] = [night, "show day; daily; at 05:00 to 24:00"]
  expect found(each("gap", "clash", "clock"), rules).is_empty()
  expect found("clock", ["closedown c; once on 2027-04-04; at 02:00 to 06:00; in SA"])
    == ["SA Sun 2027-04-04 02:00 +10:30 c starts at 2027-04-04 02:00, which occurs twice in SA"]
}

test "a show of fixed length leaves a gap on the night that's an hour longer" {
  expect found("gap", ["show night; daily; at 00:00 for 6h", "show day; daily; at 06:00 to 24:00"])
    == [
      "NSW Sun 2027-04-04 05:00 +10:00 nothing is on for 1h",
      "SA Sun 2027-04-04 05:00 +09:30 nothing is on for 1h",
    ]
}

test "a live show leaves a gap where the clocks move apart" {
  expect found("gap", [
    night,
    "show east; daily; at 06:00 to 24:00; in NSW SA",
    "show before; daily; at 06:00 to 17:00; in WA",
    "show quiz; daily; at 20:00 for 1h; live from NSW; in WA",
    "show after; daily; at 18:00 to 24:00; in WA",
  ]) == ["WA Sun 2027-04-04 17:00 +08:00 nothing is on for 1h"]
}

test "an exception or an ending leaves a gap" {
  day = "show day; daily; at 06:00 to 24:00"
  expect found("gap", [night, "{day}; except 2027-12-25"])[2]
    == "WA Sat 2027-12-25 06:00 +08:00 nothing is on for 18h"
  expect found("gap", [night, "{day}; through 2027-12-30"])[2]
    == "WA Fri 2027-12-31 06:00 +08:00 nothing is on for the rest of the period"
}

const drama = "show drama; weekly on tue; from 2027-01-05; at 21:30 for 1h; live from NSW"
const encore = "show encore; repeat of drama; from 2027-01-05"

test "a local repeat gets ahead of a live premiere when the clocks move apart" {
  expect found("repeat", [drama, "{encore}; weekly on tue; at 19:00 for 1h; in WA"])
    == ["WA Tue 2027-04-06 19:00 +08:00 encore airs episode 14 30m before drama does"]
  expect found("repeat", [drama, "{encore}; weekly on sat; at 13:00 for 1h"]).is_empty()
}

test "a week off for the premiere puts the repeat ahead, unless it takes one too" {
  weekend = "{encore}; weekly on sat; at 13:00 for 1h; in NSW"
  expect found("repeat", ["{drama}; except 2027-01-26", weekend])
    == ["NSW Sat 2027-01-30 13:00 +11:00 encore airs episode 4 80h30m before drama does"]
  expect found("repeat", ["{drama}; except 2027-01-26", "{weekend}; except 2027-01-30"]).is_empty()
}

test "a month's first Friday can come before its first Monday" {
  expect found("repeat", [
    "show forum; monthly on first mon; from 2027-02-01; at 20:00 for 1h",
    "show again; monthly on first fri; from 2027-02-01; at 20:00 for 1h; repeat of forum; in WA",
  ]) == ["WA Fri 2027-04-02 20:00 +08:00 again airs episode 3 72h before forum does"]
}

test "a repeat of an episode that a region never gets is early" {
  weekend = "{encore}; weekly on sat; at 13:00 for 1h; in WA"
  expect found("repeat", ["{drama}; in NSW", weekend])
    == ["WA Sat 2027-01-09 13:00 +08:00 encore airs episode 1 here, where drama isn't on"]
  expect found("repeat", ["{drama}; through 2027-01-12", weekend]) == [
    "WA Sat 2027-01-23 13:00 +08:00 encore airs episode 3 before drama, which doesn't reach it in the period",
  ]
}

// The proofs say nothing about a run that overflows, or trips a check.
test "the most extreme schedules get a report, in which a repeat that ties isn't early" {
  period = each("0000-01-01 to 0000-01-01", "0000-01-01 to 9999-12-31", "9999-12-31 to 9999-12-31")
  (before, after) = each(("+23:59", "-23:59"), ("-23:59", "+23:59"))
  change = each("0000-01-01 00:00", "9999-12-31 23:59")
  dates = each(
    "daily; from 0000-01-01",
    "every 9999 weeks on mon-sun; from 0000-01-01",
    "once on 9999-12-31",
  )
  times = each("00:00 for 1m", "23:59 for 87658200h", "23:59 to 23:59")
  text = checked([
    "period {period}",
    "region A; offset {before}; change {change} to {after}",
    "region B; offset {after}",
    "show first; {dates}; at {times}; live from A; priority 9223372036854775807",
    "show again; {dates}; at {times}; live from A; repeat of first",
    "closedown rare; every 9998 weeks on mon-sun; from 0000-01-01; at {times}",
    "closedown often; daily; at {times}",
  ])

  expect text.starts_with("A: ") and text.contains("\nB: ")
  expect not text.contains("repeat:") and not text.contains("first overlaps again")
}

test "the most extreme premieres are lost to a show that has the same times" {
  period = each("0000-01-01 to 9999-12-31", "9999-12-31 to 9999-12-31")
  (before, after) = each(("+23:59", "-23:59"), ("-23:59", "+23:59"))
  dates = each("daily; from 0000-01-01", "once on 0000-01-01", "once on 9999-12-31")
  times = each("00:00 for 1m", "23:59 for 87658200h", "23:59 to 23:59")
  expect checked([
    "period {period}",
    "region A; offset {before}; change 5000-01-01 00:00 to {after}",
    "show first; {dates}; at {times}; priority 9223372036854775806",
    "show rival; {dates}; at {times}; priority 9223372036854775807",
    "show again; once on 9999-12-31; at 23:59 for 1m; repeat of first",
  ]).contains("repeat: again airs episode 1, which first lost to rival on ")
}

test "a time that's skipped at the period's closing midnight is flagged" {
  expect checked([
    "period 2027-10-02 to 2027-10-02",
    "region A; offset +10:00; change 2027-10-02 23:00 to +11:00",
    "closedown off; daily; at 12:00 to 12:00",
    "show late; daily; at 23:30 for 10m",
  ]).lines()
    == [
      "A: 1 problem",
      "  Sun 2027-10-03 00:00 +11:00  clock: late starts at 2027-10-02 23:30, which is skipped in A",
    ]
}

// The findings for a show that only WA airs, with nothing else wrong in the period.
fn found_in_the_west(period: Str, rules: Str) -> List<Text> {
  text = checked([
    "period {period}",
    nsw,
    west,
    "closedown off; daily; at 00:00 to 24:00",
    "{rules}; in WA",
  ])

  text.lines().filter(line => line.starts_with(" ")).map(line => copy line.trim())
}

test "a doubled time is flagged if its show is in the period on either pass" {
  period = "2027-04-04 to 2027-04-10"
  race = "show race; once on 2027-04-04; live from NSW"
  expect found_in_the_west(period, "{race}; at 02:30 for {each("15m", "1h")}") == [
    "Sat 2027-04-03 23:30 +08:00  clock: race starts at 2027-04-04 02:30, which occurs twice in NSW",
  ]

  expect found_in_the_west(period, "{race}; at 01:00 to 02:01") == [
    "Sat 2027-04-03 23:01 +08:00  clock: race ends at 2027-04-04 02:01, which occurs twice in NSW",
  ]

  // Even on its second pass, this one ends as the period begins.
  expect found_in_the_west(period, "{race}; at 01:00 to 02:00").is_empty()
}

test "a show that runs into or out of the period has both of its times checked" {
  before = "show telethon; once on 2027-10-03; live from NSW; at 02:30 for"
  expect found_in_the_west("2027-10-04 to 2027-10-10", "{before} 24h").is_empty()
  expect found_in_the_west("2027-10-04 to 2027-10-10", "{before} 24h1m") == [
    "Sun 2027-10-03 00:00 +08:00  clock: telethon starts at 2027-10-03 02:30, which is skipped in NSW",
  ]

  expect checked([
    "period 2027-09-26 to 2027-10-02",
    "region NSW; offset +10:00; change 2027-10-03 02:00 to +11:00",
    "closedown off; daily; at 00:00 to 24:00",
    "show late; weekly on sat; at 23:59 to 02:30",
    "show next-week; weekly on sun; at 00:00 to 02:30; priority 1",
  ]).lines()
    == [
      "NSW: 1 problem",
      "  Sun 2027-10-03 03:00 +11:00  clock: late ends at 2027-10-03 02:30, which is skipped in NSW",
    ]
}

test "an early repeat is reported if it's still on when the period begins" {
  period = "2027-01-04 to 2027-01-10"
  premiere = "show final; once on 2027-01-04; at 20:00 for 1h"
  rules = "{premiere}; show replay; repeat of final; once on 2027-01-04; live from NSW"
  expect found_in_the_west(period, "{rules}; at 02:30 for 31m")
    == ["Sun 2027-01-03 23:30 +08:00  repeat: replay airs episode 1 20h30m before final does"]
  expect found_in_the_west(period, "{rules}; at 02:30 for 30m").is_empty()
}

test "an early repeat gives its lead, even if the premiere also began before the period" {
  expect found_in_the_west(
    "2027-01-04 to 2027-01-10",
    "show final; once on 2027-01-03; at 23:30 for 2h; priority 1;"
      + "show replay; repeat of final; once on 2027-01-03; at 23:00 for 2h",
  ) == ["Sun 2027-01-03 23:00 +08:00  repeat: replay airs episode 1 30m before final does"]
}

const replay = "show replay; repeat of final; once on 2027-01-04; at 23:30 for 10m"

test "a premiere is judged to its end, however far past the period that is" {
  period = "2027-01-04 to 2027-01-04"
  rules = "show final; once on 2027-01-04; at 23:00 for 241h; priority 1; {replay};"
    + "show marathon; daily; at 00:00 to 24:00; priority 2"

  expect found_in_the_west(period, "{rules}; through 2027-01-14") == [
    "Mon 2027-01-04 23:30 +08:00  repeat: replay airs episode 1, "
      + "which final lost to marathon on Mon 2027-01-04 23:00 +08:00",
  ]

  expect found_in_the_west(period, "{rules}; through 2027-01-13").is_empty()
}

test "of equals that take a premiere, the first in the file is named" {
  expect found_in_the_west(
    "2027-01-04 to 2027-01-04",
    "show final; once on 1927-01-04; at 20:00 for 1h; live from NSW; {replay};"
      + "show second-on; monthly on 4; through 1999-01-01; at 17:00 for 1m; priority 1; in WA;"
      + "show first-on; daily; at 16:00 for 2h; priority 1",
  )
    == [
      "Mon 2027-01-04 23:30 +08:00  repeat: replay airs episode 1, "
        + "which final lost to second-on on Tue 1927-01-04 17:00 +08:00",
    ]
}

test "a premiere can be lost to its own repeat" {
  expect found("repeat", [drama, "{encore}; weekly on tue; at 21:30 for 1h; priority 1; in NSW"])
    == [
      "NSW Tue 2027-01-05 21:30 +11:00 encore airs episode 1, "
        + "which drama lost to encore on Tue 2027-01-05 21:30 +11:00",
    ]
}

test "a repeat is reported once, for whichever reason comes first" {
  weekend = "{encore}; weekly on sun; at 13:00 for 1h; in NSW"
  special = "show special; once on 2027-03-30; at 21:00 for 2h; priority 1"
  expect found("repeat", ["{drama}; except 2027-04-06", weekend, special]) == [
    "NSW Sun 2027-04-04 13:00 +10:00 encore airs episode 13, "
      + "which drama lost to special on Tue 2027-03-30 21:30 +11:00",
  ]

  expect found("repeat", ["{drama}; except 2027-03-16", weekend, special])
    == ["NSW Sun 2027-03-21 13:00 +11:00 encore airs episode 11 56h30m before drama does"]
}

test "a premiere that the clock skips altogether is missed, and isn't lost" {
  expect found("repeat", [
    "show owl; once on 2027-10-03; at 02:10 to 02:50",
    "show again; repeat of owl; once on 2027-10-04; at 12:00 for 1h; in NSW",
    "show vigil; daily; at 00:00 to 06:00; priority 1",
  ])
    == [
      "NSW Mon 2027-10-04 12:00 +11:00 again airs episode 1, "
        + "which owl missed on Sun 2027-10-03 03:00 +11:00",
    ]
}

test "a live premiere that its clock skips is missed everywhere, on each region's own clock" {
  expect found("repeat", [
    "show owl; weekly on sun; from 2027-09-26; at 02:10 to 02:50; live from NSW",
    "show again; repeat of owl; weekly on mon; from 2027-09-27; at 12:00 for 1h; in WA",
  ])
    == [
      "WA Mon 2027-10-04 12:00 +08:00 again airs episode 2, "
        + "which owl missed on Sun 2027-10-03 00:00 +08:00",
    ]
}

test "a live repeat passes over a lost premiere only for the episodes that it's excepted from" {
  rules: [Str] = [
    "show serial; weekly on mon-fri; from 2027-05-03; at 20:00 for 1h",
    "show final; weekly on wed; from 2027-05-12; through 2027-05-19; at 20:00 for 1h; priority 1",
    "show again; repeat of serial; weekly on mon-fri; from 2027-05-10; at 12:00 for 1h",
    "live from NSW; in WA; except 2027-05-19 in WA",
  ]

  expect found("repeat", rules) == [
    "WA Wed 2027-05-26 10:00 +08:00 again airs episode 13, "
      + "which serial lost to final on Wed 2027-05-19 20:00 +08:00",
  ]

  expect found("repeat", [rules.join(";"), "except 2027-05-26 in WA"]).is_empty()
}

// Every word of the reports on some random schedules, apart from those that have a digit.
fn words_of_reports() -> Set<Text> {
  var words = Set<Text>()
  for seed in 0..300 {
    text = checked([spelling.written(samples.sample(seed, 30, 400), seed)]).replace(",", " ")
    for word in text.words() {
      if not word.bytes.any(byte => byte.is_digit()) { words.add(word) }
    }
  }

  words
}

test "no name that's accepted makes a clash of two shows read like one show's own overlap" {
  start = "period 2027-05-01 to 2027-05-01; region A; offset +10:00; show news; daily; at 00:00"
  own_overlap = checked(["{start} for 25h"])
  var refused = List<Text>()
  for name in words_of_reports() {
    clash = checked(["{start} for 24h", "show {name}; daily; at 00:00 for 1h"]) catch _ {
      refused.push(name)
      continue
    }

    expect clash.contains("clash: news overlaps {name}\n") and clash != own_overlap
  }

  expect refused == ["itself"]
}
