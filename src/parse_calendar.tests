import ./helpers { refusal }
import ./parse_rule
import ./range_set { Range }

// The body begins on line 2.
fn read(body: Str) -> Calendar {
  parse_rule.read("show news;{body};at 19:00 for 30m").base.calendar
}

expect read("daily").pattern == :weekly(1, [:mon, :tue, :wed, :thu, :fri, :sat, :sun])
expect read("weekly on wed, sat-mon, sun").pattern == :weekly(1, [:wed, :sat, :sun, :mon])

expect read("monthly on 15, last day, second tue, last fri").pattern
  == :monthly([:numbered(15), :last_day, :nth(2, :tue), :last(:fri)])

test "a range of dates, and exceptions on several lines" {
  expect read(
    "except 1970-01-09;every 3 weeks on tue;from 1970-01-02;through 1970-02-01;except 1970-01-03 to 1970-01-05, 1970-01-07"
  )
    == Calendar {
      pattern: :weekly(3, [:tue]),
      from: 1,
      through: 31,
      exceptions: [
        Range { first: 8, last: 8 },
        Range { first: 2, last: 4 },
        Range { first: 6, last: 6 },
      ],
    }

  once = read("once on 1970-01-06")
  expect once.from == 5 and once.through == 5
}

test "a wrong pattern is refused" {
  expect refusal(read, "") == "1: the show has no `daily`, `weekly`, `every`, `monthly` or `once`"
  expect refusal(read, "daily;weekly on mon") == "3: line 2 already sets this"
  expect refusal(read, "daily on mon") == "2: expected `daily` by itself"
  expect refusal(read, "weekly on") == "2: expected `weekly on WEEKDAY...`"
  expect refusal(read, "every 2 days") == "2: expected `every N weeks on WEEKDAY...`"
  expect refusal(read, "monthly") == "2: expected `monthly on DAY...`"
  expect refusal(read, "once") == "2: expected `once on DATE`"
  expect refusal(read, "every 0 weeks on mon") == "2: `0` isn't a number from 1 to 9999"
  expect refusal(read, "every 10000 weeks on mon") == "2: `10000` isn't a number from 1 to 9999"
  expect refusal(read, "every 2 weeks on mon")
    == "2: this needs a `from` date, to say which weeks are on"
  weekday = each("monday", "mon-", "mon-tue-wed")
  expect refusal(read, "weekly on {weekday}").starts_with("2: `{weekday}` isn't a weekday")
  day = each("0", "32", "last", "sixth mon", "first day")
  expect refusal(read, "monthly on 1, {day}").starts_with("2: `{day}` isn't a day")
}

test "wrong dates are refused" {
  expect refusal(read, "daily;from") == "3: expected `from DATE`"
  expect refusal(read, "daily;from 2027-01-02;through 2027-01-01")
    == "4: `through` is before `from`"
  expect refusal(read, "once on 2027-01-02;{each("from 2027-01-01", "through 2027-01-03")}")
    == "3: a rule that airs once has no `from` or `through`"
}

// The dates that a rule falls on in the first 20 weeks of 1970.
fn dates_of(calendar: Calendar) -> List<Int> {
  calendar.runs(Range { first: 0, last: 140 })
    .flat_map(run => List.filled_by(run.count, index => run.first + index * run.step))
}

test "a range of weekdays airs as days in a row, and is refused just where it couldn't" {
  (weeks, first, count) = (each(1..=5), each(0..7), each(1..=7))
  names = List.filled_by(count, later => copy Weekday.all[(first + later) % 7].name)
  start = 4 + first  // Day 4 is a Monday.
  in_a_row = List.filled_by(count, later => start + later)
  rule = "from {civil.date_text(start)};every {weeks} weeks on"
  one_by_one = dates_of(read("{rule} {names.join(", ")}"))

  range = "{names[0]}-{names[count - 1]}"
  if in_a_row.all(date => one_by_one.has(date)) {
    expect dates_of(read("{rule} {range}")) == one_by_one
  } else {
    expect refusal(read, "{rule} {each("", "wed, ")}{range}").starts_with("3: `{range}` ")
  }
}

expect read("from 2027-05-07;every 2 weeks on fri-sun, mon").pattern
  == :weekly(2, [:fri, :sat, :sun, :mon])
