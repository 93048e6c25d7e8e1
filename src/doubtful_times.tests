// Which skipped and doubled times the report flags.
import ./helpers { checked, found, found_in_the_west }

test "every skipped or doubled start is flagged, whatever its priority" {
  expect found("clock", ["show owl; weekly on sun; at 02:30 for 10m; priority 9; in SA WA"]) == [
    "SA Sun 2027-04-04 02:30 +10:30 owl starts at 2027-04-04 02:30, which occurs twice in SA",
    "SA Sun 2027-10-03 03:00 +10:30 owl starts at 2027-10-03 02:30, which is skipped in SA",
  ]
}

test "an end is flagged if it's written as a local time" {
  expect found("clock", ["show late; weekly on sat; from 2027-06-01; at 23:00 to 02:00; in NSW"])
    == ["NSW Sun 2027-10-03 03:00 +11:00 late ends at 2027-10-03 02:00, which is skipped in NSW"]
  expect found("clock", ["show late; weekly on sat; at 23:00 for 3h"]).is_empty()
}

test "a live show is flagged by its own clock, wherever it airs" {
  expect found("clock", ["show race; once on 2027-04-04; at 02:00 for 1h; live from NSW; in WA"])
    == ["WA Sat 2027-04-03 23:00 +08:00 race starts at 2027-04-04 02:00, which occurs twice in NSW"]
  expect found("clock", ["show race; daily; at 02:00 for 1h; live from WA"]).is_empty()
}

test "the minutes beside a change, and dates that are excepted, aren't flagged" {
  expect found("clock", ["show a; daily; at 01:59 to 03:00"]).is_empty()
  expect found("clock", ["show a; daily; at 02:00 for 1h; except 2027-04-04 2027-10-03"]).is_empty()
}

test "a time that's skipped at the period's closing midnight is flagged" {
  expect checked([
    "period 2027-10-02 to 2027-10-02",
    "region A; offset +10:00; change 2027-10-02 23:00 to +11:00",
    "closedown off; daily; at 12:00 to 12:00",
    "show late; daily; at 23:30 for 10m",
  ]).lines()
    == [
      "A: 1 problem",
      "  Sun 2027-10-03 00:00 +11:00  clock: late starts at 2027-10-02 23:30, which is skipped in A",
    ]
}

test "a doubled time is flagged if its show is in the period on either pass" {
  period = "2027-04-04 to 2027-04-10"
  race = "show race; once on 2027-04-04; live from NSW"
  expect found_in_the_west(period, "{race}; at 02:30 for {each("15m", "1h")}") == [
    "Sat 2027-04-03 23:30 +08:00  clock: race starts at 2027-04-04 02:30, which occurs twice in NSW",
  ]

  expect found_in_the_west(period, "{race}; at 01:00 to 02:01") == [
    "Sat 2027-04-03 23:01 +08:00  clock: race ends at 2027-04-04 02:01, which occurs twice in NSW",
  ]

  // Even on its second pass, this one ends as the period begins.
  expect found_in_the_west(period, "{race}; at 01:00 to 02:00").is_empty()
}

test "a show that runs into or out of the period has both of its times checked" {
  before = "show telethon; once on 2027-10-03; live from NSW; at 02:30 for"
  expect found_in_the_west("2027-10-04 to 2027-10-10", "{before} 24h").is_empty()
  expect found_in_the_west("2027-10-04 to 2027-10-10", "{before} 24h1m") == [
    "Sun 2027-10-03 00:00 +08:00  clock: telethon starts at 2027-10-03 02:30, which is skipped in NSW",
  ]

  expect checked([
    "period 2027-09-26 to 2027-10-02",
    "region NSW; offset +10:00; change 2027-10-03 02:00 to +11:00",
    "closedown off; daily; at 00:00 to 24:00",
    "show late; weekly on sat; at 23:59 to 02:30",
    "show next-week; weekly on sun; at 00:00 to 02:30; priority 1",
  ]).lines()
    == [
      "NSW: 1 problem",
      "  Sun 2027-10-03 03:00 +11:00  clock: late ends at 2027-10-03 02:30, which is skipped in NSW",
    ]
}
