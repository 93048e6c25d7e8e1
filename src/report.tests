import ./helpers { found }

test "every skipped or doubled start is flagged, whatever its priority" {
  expect found("clock", ["show owl; weekly on sun; at 02:30 for 10m; priority 9; in SA WA"]) == [
    "SA Sun 2027-04-04 02:30 +10:30 owl starts at 2027-04-04 02:30, which occurs twice in SA",
    "SA Sun 2027-10-03 03:00 +10:30 owl starts at 2027-10-03 02:30, which is skipped in SA",
  ]
}

test "an end is flagged if it's written as a local time" {
  expect found("clock", ["show late; weekly on sat; from 2027-06-01; at 23:00 to 02:00; in NSW"])
    == ["NSW Sun 2027-10-03 03:00 +11:00 late ends at 2027-10-03 02:00, which is skipped in NSW"]
  expect found("clock", ["show late; weekly on sat; at 23:00 for 3h"]).is_empty()
}

test "a live show is flagged by its own clock, wherever it airs" {
  expect found("clock", ["show race; once on 2027-04-04; at 02:00 for 1h; live from NSW; in WA"])
    == ["WA Sat 2027-04-03 23:00 +08:00 race starts at 2027-04-04 02:00, which occurs twice in NSW"]
  expect found("clock", ["show race; daily; at 02:00 for 1h; live from WA"]).is_empty()
}

test "the minutes beside a change, and dates that are excepted, aren't flagged" {
  expect found("clock", ["show a; daily; at 01:59 to 03:00"]).is_empty()
  expect found("clock", ["show a; daily; at 02:00 for 1h; except 2027-04-04 2027-10-03"]).is_empty()
}
