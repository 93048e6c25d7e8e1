import ./helpers { refusal }
import ./parse_rule { news, read }
import ./schedule { WrittenRule }

fn excepted_in(region: Str, rule: WrittenRule) -> List<(Int, Int)> {
  rule.for_region(region).calendar.exceptions.map(dates => (dates.first, dates.last))
}

test "all of a line's dates are excepted in its regions, or everywhere if it names none" {
  rule = read(
    "{news};except 1970-01-02, 1970-01-04 to 1970-01-06 in WA, SA, WA;except 1970-01-09;except 1970-01-03 in WA"
  )

  expect excepted_in("NSW", rule) == [(8, 8)]
  expect excepted_in("SA", rule) == [(8, 8), (1, 1), (3, 5)]
  expect excepted_in("WA", rule) == [(8, 8), (1, 1), (3, 5), (2, 2)]
  expect rule.airs_in("NSW")
}

test "a wrong exception is refused" {
  expect refusal(read, "{news};except") == "4: expected `except DATE...`"
  expect refusal(read, "{news};except 2027-01-02 to") == "4: `to` isn't a date such as 2027-03-31"
  expect refusal(read, "{news};except 2027-01-02 to 2027-01-01")
    == "4: 2027-01-01 is before 2027-01-02"
}

test "a wrong exception for some regions is refused" {
  expect refusal(
    read,
    "{news};except {each("2027-05-11 in", "2027-05-11 in , # WA", "in WA", "in")}",
  ) == "4: expected `except DATE... in REGION...`"
  word = each("Perth", "wa", "in", "2027-05-18")
  expect refusal(read, "{news};except 2027-05-11 in WA, {word}") == "4: `{word}` isn't a region"
  expect refusal(read, "{news};except 2027-05-11 to in WA")
    == "4: `to` isn't a date such as 2027-03-31"
  expect refusal(read, "{news};except 2027-05-11 WA") == "4: `WA` isn't a date such as 2027-03-31"
  expect refusal(read, "{news};except 2027-01-02 to 2027-01-01 in WA")
    == "4: 2027-01-01 is before 2027-01-02"
}

test "of several mistakes, the dates' come first, then a line's with no `in`, then one's with it" {
  (at, regional, plain) = ("at noon", "except 2027-05-11 in NT;except in", "except soon;except")
  expect refusal(read, "show a;daily;{at};{regional};{plain};from") == "8: expected `from DATE`"
  expect refusal(read, "show a;daily;{at};{regional};{plain}")
    == "6: `soon` isn't a date such as 2027-03-31"
  expect refusal(read, "show a;daily;{at};{regional}") == "4: `NT` isn't a region"
  expect refusal(read, "{news};except soon in NT") == "4: `soon` isn't a date such as 2027-03-31"
}
