import ./helpers { checked, found, found_in_the_west }
import ./samples
import ./spelling

test "every skipped or doubled start is flagged, whatever its priority" {
  expect found("clock", ["show owl; weekly on sun; at 02:30 for 10m; priority 9; in SA WA"]) == [
    "SA Sun 2027-04-04 02:30 +10:30 owl starts at 2027-04-04 02:30, which occurs twice in SA",
    "SA Sun 2027-10-03 03:00 +10:30 owl starts at 2027-10-03 02:30, which is skipped in SA",
  ]
}

test "an end is flagged if it's written as a local time" {
  expect found("clock", ["show late; weekly on sat; from 2027-06-01; at 23:00 to 02:00; in NSW"])
    == ["NSW Sun 2027-10-03 03:00 +11:00 late ends at 2027-10-03 02:00, which is skipped in NSW"]
  expect found("clock", ["show late; weekly on sat; at 23:00 for 3h"]).is_empty()
}

test "a live show is flagged by its own clock, wherever it airs" {
  expect found("clock", ["show race; once on 2027-04-04; at 02:00 for 1h; live from NSW; in WA"])
    == ["WA Sat 2027-04-03 23:00 +08:00 race starts at 2027-04-04 02:00, which occurs twice in NSW"]
  expect found("clock", ["show race; daily; at 02:00 for 1h; live from WA"]).is_empty()
}

test "the minutes beside a change, and dates that are excepted, aren't flagged" {
  expect found("clock", ["show a; daily; at 01:59 to 03:00"]).is_empty()
  expect found("clock", ["show a; daily; at 02:00 for 1h; except 2027-04-04 2027-10-03"]).is_empty()
}

const night = "closedown night; daily; at 00:00 to 06:00"

test "a closedown needs no show, clashes with none, and is flagged as one is" {
  rules: [Str] = [night, "show day; daily; at 05:00 to 24:00"]
  expect found(each("gap", "clash", "clock"), rules).is_empty()
  expect found("clock", ["closedown c; once on 2027-04-04; at 02:00 to 06:00; in SA"])
    == ["SA Sun 2027-04-04 02:00 +10:30 c starts at 2027-04-04 02:00, which occurs twice in SA"]
}

test "a show of fixed length leaves a gap on the night that's an hour longer" {
  expect found("gap", ["show night; daily; at 00:00 for 6h", "show day; daily; at 06:00 to 24:00"])
    == [
      "NSW Sun 2027-04-04 05:00 +10:00 nothing is on for 1h",
      "SA Sun 2027-04-04 05:00 +09:30 nothing is on for 1h",
    ]
}

test "a live show leaves a gap where the clocks move apart" {
  expect found("gap", [
    night,
    "show east; daily; at 06:00 to 24:00; in NSW SA",
    "show before; daily; at 06:00 to 17:00; in WA",
    "show quiz; daily; at 20:00 for 1h; live from NSW; in WA",
    "show after; daily; at 18:00 to 24:00; in WA",
  ]) == ["WA Sun 2027-04-04 17:00 +08:00 nothing is on for 1h"]
}

test "an exception or an ending leaves a gap" {
  day = "show day; daily; at 06:00 to 24:00"
  expect found("gap", [night, "{day}; except 2027-12-25"])[2]
    == "WA Sat 2027-12-25 06:00 +08:00 nothing is on for 18h"
  expect found("gap", [night, "{day}; through 2027-12-30"])[2]
    == "WA Fri 2027-12-31 06:00 +08:00 nothing is on for the rest of the period"
}

// The proofs say nothing about a run that overflows, or trips a check.
test "the most extreme schedules get a report, in which a repeat that ties isn't early" {
  period = each("0000-01-01 to 0000-01-01", "0000-01-01 to 9999-12-31", "9999-12-31 to 9999-12-31")
  (before, after) = each(("+23:59", "-23:59"), ("-23:59", "+23:59"))
  change = each("0000-01-01 00:00", "9999-12-31 23:59")
  dates = each(
    "daily; from 0000-01-01",
    "every 9999 weeks on mon-sun; from 0000-01-01",
    "once on 9999-12-31",
  )
  times = each("00:00 for 1m", "23:59 for 87658200h", "23:59 to 23:59")
  text = checked([
    "period {period}",
    "region A; offset {before}; change {change} to {after}",
    "region B; offset {after}",
    "show first; {dates}; at {times}; live from A; priority 9223372036854775807",
    "show again; {dates}; at {times}; live from A; repeat of first",
    "closedown rare; every 9998 weeks on mon-sun; from 0000-01-01; at {times}",
    "closedown often; daily; at {times}",
  ])

  expect text.starts_with("A: ") and text.contains("\nB: ")
  expect not text.contains("repeat:") and not text.contains("first overlaps again")
}

test "a time that's skipped at the period's closing midnight is flagged" {
  expect checked([
    "period 2027-10-02 to 2027-10-02",
    "region A; offset +10:00; change 2027-10-02 23:00 to +11:00",
    "closedown off; daily; at 12:00 to 12:00",
    "show late; daily; at 23:30 for 10m",
  ]).lines()
    == [
      "A: 1 problem",
      "  Sun 2027-10-03 00:00 +11:00  clock: late starts at 2027-10-02 23:30, which is skipped in A",
    ]
}

test "a doubled time is flagged if its show is in the period on either pass" {
  period = "2027-04-04 to 2027-04-10"
  race = "show race; once on 2027-04-04; live from NSW"
  expect found_in_the_west(period, "{race}; at 02:30 for {each("15m", "1h")}") == [
    "Sat 2027-04-03 23:30 +08:00  clock: race starts at 2027-04-04 02:30, which occurs twice in NSW",
  ]

  expect found_in_the_west(period, "{race}; at 01:00 to 02:01") == [
    "Sat 2027-04-03 23:01 +08:00  clock: race ends at 2027-04-04 02:01, which occurs twice in NSW",
  ]

  // Even on its second pass, this one ends as the period begins.
  expect found_in_the_west(period, "{race}; at 01:00 to 02:00").is_empty()
}

test "a show that runs into or out of the period has both of its times checked" {
  before = "show telethon; once on 2027-10-03; live from NSW; at 02:30 for"
  expect found_in_the_west("2027-10-04 to 2027-10-10", "{before} 24h").is_empty()
  expect found_in_the_west("2027-10-04 to 2027-10-10", "{before} 24h1m") == [
    "Sun 2027-10-03 00:00 +08:00  clock: telethon starts at 2027-10-03 02:30, which is skipped in NSW",
  ]

  expect checked([
    "period 2027-09-26 to 2027-10-02",
    "region NSW; offset +10:00; change 2027-10-03 02:00 to +11:00",
    "closedown off; daily; at 00:00 to 24:00",
    "show late; weekly on sat; at 23:59 to 02:30",
    "show next-week; weekly on sun; at 00:00 to 02:30; priority 1",
  ]).lines()
    == [
      "NSW: 1 problem",
      "  Sun 2027-10-03 03:00 +11:00  clock: late ends at 2027-10-03 02:30, which is skipped in NSW",
    ]
}

// Every word of the reports on some random schedules, apart from those that have a digit.
fn words_of_reports() -> Set<Text> {
  var words = Set<Text>()
  for seed in 0..300 {
    text = checked([spelling.written(samples.sample(seed, 30, 400), seed)]).replace(",", " ")
    for word in text.words() {
      if not word.bytes.any(byte => byte.is_digit()) { words.add(word) }
    }
  }

  words
}

test "no name that's accepted makes a clash of two shows read like one show's own overlap" {
  start = "period 2027-05-01 to 2027-05-01; region A; offset +10:00; show news; daily; at 00:00"
  own_overlap = checked(["{start} for 25h"])
  var refused = List<Text>()
  for name in words_of_reports() {
    clash = checked(["{start} for 24h", "show {name}; daily; at 00:00 for 1h"]) catch _ {
      refused.push(name)
      continue
    }

    expect clash.contains("clash: news overlaps {name}\n") and clash != own_overlap
  }

  expect refused == ["itself"]
}
