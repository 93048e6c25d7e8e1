// Repeats that are ahead of their premieres, and which airing of a repeat is reported.
import server/scenarios { run_command }
import ./helpers { file_of, found, found_in_the_west, nsw, west }
import ./main { reported, with_tool }

pub const live_drama = "show drama; weekly on tue; from 2027-01-05; at 21:30 for 1h; live from NSW"
pub const drama_repeat = "show encore; repeat of drama; from 2027-01-05"

test "a local repeat gets ahead of a live premiere when the clocks move apart" {
  expect found("repeat", [live_drama, "{drama_repeat}; weekly on tue; at 19:00 for 1h; in WA"])
    == ["WA Tue 2027-04-06 19:00 +08:00 encore airs episode 14 30m before drama does"]
  expect found("repeat", [live_drama, "{drama_repeat}; weekly on sat; at 13:00 for 1h"]).is_empty()
}

test "a week off for the premiere puts the repeat ahead, unless it takes one too" {
  weekend = "{drama_repeat}; weekly on sat; at 13:00 for 1h; in NSW"
  expect found("repeat", ["{live_drama}; except 2027-01-26", weekend])
    == ["NSW Sat 2027-01-30 13:00 +11:00 encore airs episode 4 80h30m before drama does"]
  expect found("repeat", ["{live_drama}; except 2027-01-26", "{weekend}; except 2027-01-30"])
    .is_empty()
}

test "a month's first Friday can come before its first Monday" {
  expect found("repeat", [
    "show forum; monthly on first mon; from 2027-02-01; at 20:00 for 1h",
    "show again; monthly on first fri; from 2027-02-01; at 20:00 for 1h; repeat of forum; in WA",
  ]) == ["WA Fri 2027-04-02 20:00 +08:00 again airs episode 3 72h before forum does"]
}

test "a repeat of an episode that a region never gets is early" {
  weekend = "{drama_repeat}; weekly on sat; at 13:00 for 1h; in WA"
  expect found("repeat", ["{live_drama}; in NSW", weekend])
    == ["WA Sat 2027-01-09 13:00 +08:00 encore airs episode 1 here, where drama isn't on"]
  expect found("repeat", ["{live_drama}; through 2027-01-12", weekend]) == [
    "WA Sat 2027-01-23 13:00 +08:00 encore airs episode 3 before drama, which doesn't reach it in the period",
  ]
}

test "a repeat is ahead of a season whose last date is excepted" with scenarios {
  with_tool(() => {
    input = file_of([
      "period 2027-05-01 to 2027-05-31",
      nsw,
      west,
      "closedown rest; daily; at 00:00 to 24:00",
      "show drama; weekly on tue; from 2027-05-04; through 2027-05-18; except 2027-05-18",
      "at 20:30 for 1h; in NSW",
      "show encore; repeat of drama; weekly on sat; from 2027-05-08; at 14:00 for 1h",
    ])

    expect run_command("", input: input) == reported("""
      NSW: 1 problem
        Sat 2027-05-22 14:00 +10:00  repeat: encore airs episode 3 before drama, which doesn't reach it in the period
      WA: 1 problem
        Sat 2027-05-08 14:00 +08:00  repeat: encore airs episode 1 here, where drama isn't on
      """)
  })
}

test "an early repeat is reported if it's still on when the period begins" {
  period = "2027-01-04 to 2027-01-10"
  premiere = "show final; once on 2027-01-04; at 20:00 for 1h"
  rules = "{premiere}; show replay; repeat of final; once on 2027-01-04; live from NSW"
  expect found_in_the_west(period, "{rules}; at 02:30 for 31m")
    == ["Sun 2027-01-03 23:30 +08:00  repeat: replay airs episode 1 20h30m before final does"]
  expect found_in_the_west(period, "{rules}; at 02:30 for 30m").is_empty()
}

test "an early repeat gives its lead, even if the premiere also began before the period" {
  expect found_in_the_west(
    "2027-01-04 to 2027-01-10",
    "show final; once on 2027-01-03; at 23:30 for 2h; priority 1;"
      + "show replay; repeat of final; once on 2027-01-03; at 23:00 for 2h",
  ) == ["Sun 2027-01-03 23:00 +08:00  repeat: replay airs episode 1 30m before final does"]
}

test "a repeat that the clock wholly skips is still checked" with scenarios {
  with_tool(() => {
    input = file_of([
      "period 2027-10-01 to 2027-10-31",
      nsw,
      "closedown rest; daily; at 00:00 to 24:00",
      "show drama; once on 2027-10-03; at 20:00 for 1h",
      "show encore; repeat of drama; once on 2027-10-03; at 02:10 to 02:50",
    ])

    expect run_command("", input: input) == reported("""
      NSW: 3 problems
        Sun 2027-10-03 03:00 +11:00  clock: encore ends at 2027-10-03 02:50, which is skipped in NSW
        Sun 2027-10-03 03:00 +11:00  clock: encore starts at 2027-10-03 02:10, which is skipped in NSW
        Sun 2027-10-03 03:00 +11:00  repeat: encore airs episode 1 17h before drama does
      """)
  })
}

test "a repeat is reported once, for whichever reason comes first" {
  weekend = "{drama_repeat}; weekly on sun; at 13:00 for 1h; in NSW"
  special = "show special; once on 2027-03-30; at 21:00 for 2h; priority 1"
  expect found("repeat", ["{live_drama}; except 2027-04-06", weekend, special]) == [
    "NSW Sun 2027-04-04 13:00 +10:00 encore airs episode 13, "
      + "which drama lost to special on Tue 2027-03-30 21:30 +11:00",
  ]

  expect found("repeat", ["{live_drama}; except 2027-03-16", weekend, special])
    == ["NSW Sun 2027-03-21 13:00 +11:00 encore airs episode 11 56h30m before drama does"]
}
