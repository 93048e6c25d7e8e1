fn date(text: Str) -> Int { parse_date(text) else panic("that's a date") }

expect parse_date("1970-01-02") == 1
expect parse_date(each("2027-02-29", "2027-1-01", "")) is none
expect parse_time("23:59") == 1439
expect parse_time(each("24:00", "9:00", "09:60", "09:00:00")) is none
expect parse_offset("+09:30") == 570
expect parse_offset("-03:30") == -210
expect parse_offset(each("10:00", "+10", "+-1:00")) is none
expect parse_length("90m") == 90
expect parse_length("10199m") == 10_199
expect parse_length("0h30m") == 30
expect parse_length("2h") == 120
expect parse_length("1h05m") == 65

expect parse_length(
  each("0m", "30", "h", "1hm", "1h60m", "1h5", "-5m", "87658201h", "18446744073709551615h")
) is none

expect instant_text(date("2027-04-03") * day + 16 * hour, 570) == "Sun 2027-04-04 01:30 +09:30"
expect instant_text(0, -210) == "Wed 1969-12-31 20:30 -03:30"
expect date_text(date("9999-12-31") + 1) == "10000-01-01"

test "a length reads back" (minutes: u16) {
  expect parse_length(length_text(Int(minutes) + 1)) == Int(minutes) + 1
}

test "every date agrees with the library's calendar" (number: time.DayNumber) {
  expected = time.Date.from_day_number(number)
  month = expected.year_month()
  expect date_text(number) == "{expected}"
  expect days_since_monday(number) == expected.weekday() - 1
  expect month_of(number)
    == Month { first: month.first_day().day_number(), last: month.last_day().day_number() }
}
