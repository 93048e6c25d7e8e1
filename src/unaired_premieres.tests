// Repeats of premieres that were lost, and then of those that were missed.
import server/scenarios { run_command }
import ./helpers { checked, file_of, found, found_in_the_west, in_may, west }
import ./main { printed, reported, with_tool }
import ./repeats { drama_repeat, live_drama }

const drama = "show drama; weekly on tue; from 2027-05-04; at 20:30 for 1h"
const encore = "show encore; repeat of drama; weekly on sat; from 2027-05-08; at 14:00 for 1h"
const budget = "show budget; once on 2027-05-11; at 19:30 for 2h; live from NSW; priority 3"
const replay = "show replay; repeat of final; once on 2027-01-04; at 23:30 for 10m"

fn lost_to(name: Str) -> Text {
  "  Sat 2027-05-15 14:00 +10:00  repeat: encore airs episode 2, "
    + "which drama lost to {name} on Tue 2027-05-11 20:30 +10:00"
}

test "a repeat is reported in the region where its premiere was lost" with scenarios {
  with_tool(() => {
    expect run_command("", input: in_may("01", "31", [west, drama, encore, budget]))
      == reported("NSW: 1 problem\n{lost_to("budget")}\nWA: ok")
  })
}

test "several shows can take a premiere between them, unless they leave a minute" with scenarios {
  with_tool(() => {
    input = in_may("01", "31", [
      west,
      "{drama}; priority 1",
      encore,
      "show reply; once on 2027-05-11; at 21:00 for 30m; in NSW; priority 5",
      "show reply-west; once on 2027-05-11; at 21:00 for 29m; in WA; priority 5",
      "show preview; once on 2027-05-11; at 20:00 for 45m; priority 2",
      "show speech; once on 2027-05-11; at 20:30 for 30m; priority 3",
    ])

    expect run_command("", input: input) == reported("NSW: 1 problem\n{lost_to("speech")}\nWA: ok")
  })
}

test "a premiere lost before the period counts if its repeat is in the period" with scenarios {
  with_tool(() => {
    council = "show council; monthly on second tue; at 20:00 to 22:00; priority 1"
    expect run_command("", input: in_may("15", "16", [drama, encore, council]))
      == reported("NSW: 1 problem\n{lost_to("council")}")
    expect run_command("", input: in_may("16", "31", [drama, encore, budget])) == printed("NSW: ok")
  })
}

test "an episode that's put off, or a lost one that's never repeated, is fine" with scenarios {
  with_tool(() => {
    input = in_may("01", "31", [
      "{drama}; except 2027-05-11",
      "{encore}; except 2027-05-15",
      budget,
      "show quiz; weekly on tue; at 20:00 for 30m",
    ])

    expect run_command("", input: input) == printed("NSW: ok")
  })
}

test "a premiere clashes with its equal, and isn't lost to it" with scenarios {
  with_tool(() => {
    clash = "  Tue 2027-05-11 20:30 +10:00  clash: drama overlaps budget"
    expect run_command("", input: in_may("01", "31", ["{drama}; priority 3", encore, budget]))
      == reported("NSW: 1 problem\n{clash}")
  })
}

test "a repeat before a lost slot gives its lead, and a lost repeat is still early" with scenarios {
  with_tool(() => {
    input = in_may("10", "31", [
      drama,
      encore,
      budget,
      "show sneak; repeat of drama; weekly on tue; from 2027-05-04; at 10:00 for 1h",
      "show final; once on 2027-05-15; at 13:00 for 3h; priority 2",
    ])

    sneak = "  Tue 2027-05-11 10:00 +10:00  repeat: sneak airs episode 2 10h30m before drama does"
    expect run_command("", input: input)
      == reported("NSW: 2 problems\n{sneak}\n{lost_to("budget")}")
  })
}

test "a premiere is judged to its end, however far past the period that is" {
  period = "2027-01-04 to 2027-01-04"
  rules = "show final; once on 2027-01-04; at 23:00 for 241h; priority 1; {replay};"
    + "show marathon; daily; at 00:00 to 24:00; priority 2"

  expect found_in_the_west(period, "{rules}; through 2027-01-14") == [
    "Mon 2027-01-04 23:30 +08:00  repeat: replay airs episode 1, "
      + "which final lost to marathon on Mon 2027-01-04 23:00 +08:00",
  ]

  expect found_in_the_west(period, "{rules}; through 2027-01-13").is_empty()
}

test "of equals that take a premiere, the first in the file is named" {
  expect found_in_the_west(
    "2027-01-04 to 2027-01-04",
    "show final; once on 1927-01-04; at 20:00 for 1h; live from NSW; {replay};"
      + "show second-on; monthly on 4; through 1999-01-01; at 17:00 for 1m; priority 1; in WA;"
      + "show first-on; daily; at 16:00 for 2h; priority 1",
  )
    == [
      "Mon 2027-01-04 23:30 +08:00  repeat: replay airs episode 1, "
        + "which final lost to second-on on Tue 1927-01-04 17:00 +08:00",
    ]
}

test "a premiere can be lost to its own repeat" {
  expect found("repeat", [
    live_drama,
    "{drama_repeat}; weekly on tue; at 21:30 for 1h; priority 1; in NSW",
  ])
    == [
      "NSW Tue 2027-01-05 21:30 +11:00 encore airs episode 1, "
        + "which drama lost to encore on Tue 2027-01-05 21:30 +11:00",
    ]
}

test "a live repeat passes over a lost premiere only for the episodes that it's excepted from" {
  rules: [Str] = [
    "show serial; weekly on mon-fri; from 2027-05-03; at 20:00 for 1h",
    "show final; weekly on wed; from 2027-05-12; through 2027-05-19; at 20:00 for 1h; priority 1",
    "show again; repeat of serial; weekly on mon-fri; from 2027-05-10; at 12:00 for 1h",
    "live from NSW; in WA; except 2027-05-19 in WA",
  ]

  expect found("repeat", rules) == [
    "WA Wed 2027-05-26 10:00 +08:00 again airs episode 13, "
      + "which serial lost to final on Wed 2027-05-19 20:00 +08:00",
  ]

  expect found("repeat", [rules.join(";"), "except 2027-05-26 in WA"]).is_empty()
}

test "the most extreme premieres are lost to a show that has the same times" {
  period = each("0000-01-01 to 9999-12-31", "9999-12-31 to 9999-12-31")
  (before, after) = each(("+23:59", "-23:59"), ("-23:59", "+23:59"))
  dates = each("daily; from 0000-01-01", "once on 0000-01-01", "once on 9999-12-31")
  times = each("00:00 for 1m", "23:59 for 87658200h", "23:59 to 23:59")
  expect checked([
    "period {period}",
    "region A; offset {before}; change 5000-01-01 00:00 to {after}",
    "show first; {dates}; at {times}; priority 9223372036854775806",
    "show rival; {dates}; at {times}; priority 9223372036854775807",
    "show again; once on 9999-12-31; at 23:59 for 1m; repeat of first",
  ]).contains("repeat: again airs episode 1, which first lost to rival on ")
}

test "a premiere that the clock wholly skips is missed, unless it keeps a minute" with scenarios {
  with_tool(() => {
    input = file_of([
      "period 2027-10-04 to 2027-10-31",
      "region NSW; offset +10:00; change 2027-10-03 02:00 to +11:00",
      west,
      "closedown rest; daily; at 00:00 to 24:00",
      "show drama; once on 2027-10-03; at 02:00 to 03:00",
      "show encore; once on 2027-10-09; at 14:00 for 1h; repeat of drama",
      "show talk; once on 2027-10-03; at 02:00 to 03:01",
      "show talk-again; once on 2027-10-09; at 16:00 for 1h; repeat of talk",
    ])

    expect run_command("", input: input) == reported("""
      NSW: 1 problem
        Sat 2027-10-09 14:00 +11:00  repeat: encore airs episode 1, which drama missed on Sun 2027-10-03 03:00 +11:00
      WA: ok
      """)

    lines = run_command("--list 2027-10-09", input: input).stdout
    expect lines.lines().filter(line => line.ends_with("early"))
      == ["  Sat 2027-10-09 14:00 +11:00  show: encore episode 1 for 1h, early"]
  })
}

test "a premiere that the clock skips altogether is missed, and isn't lost" {
  expect found("repeat", [
    "show owl; once on 2027-10-03; at 02:10 to 02:50",
    "show again; repeat of owl; once on 2027-10-04; at 12:00 for 1h; in NSW",
    "show vigil; daily; at 00:00 to 06:00; priority 1",
  ])
    == [
      "NSW Mon 2027-10-04 12:00 +11:00 again airs episode 1, "
        + "which owl missed on Sun 2027-10-03 03:00 +11:00",
    ]
}

test "a live premiere that its clock skips is missed everywhere, on each region's own clock" {
  expect found("repeat", [
    "show owl; weekly on sun; from 2027-09-26; at 02:10 to 02:50; live from NSW",
    "show again; repeat of owl; weekly on mon; from 2027-09-27; at 12:00 for 1h; in WA",
  ])
    == [
      "WA Mon 2027-10-04 12:00 +08:00 again airs episode 2, "
        + "which owl missed on Sun 2027-10-03 00:00 +08:00",
    ]
}
