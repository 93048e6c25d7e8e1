// Dates and times as schedulers write them. A day is counted from 1970-01-01, and a local time in
// minutes from that day's midnight on the clock in question.
import time

pub const hour = 60
pub const day = 24 * hour

// The calendar repeats every 400 years.
const days_in_400_years = 146_097
const minutes_in_10_000_years = 25 * days_in_400_years * day

pub table Weekday | title: Str {
  mon             | "Mon"
  tue             | "Tue"
  wed             | "Wed"
  thu             | "Thu"
  fri             | "Fri"
  sat             | "Sat"
  sun             | "Sun"
}

// How many days after a Monday this day is.
pub fn days_since_monday(date: Int) -> Int { (date + 3).floor_mod(7) }

pub data Month { first: Int, last: Int }

// A show can run into the period from a day before the year 0, which a time.Date can't hold. So
// this returns the same date in a year from 1970 to 2369, with the years that it was moved by.
fn equivalent_date(date: Int) -> (time.Date, Int) {
  (
    time.Date.from_day_number(date.floor_mod(days_in_400_years)),
    400 * date.floor_div(days_in_400_years),
  )
}

spec fn calendar_date(date: Int) -> time.Date {
  time.date_of_epoch_day(date.floor_mod(days_in_400_years))
}

pub spec fn day_of_month(date: Int) -> Int {
  opaque
  calendar_date(date).day
}

pub spec fn length_of_month(date: Int) -> Int {
  opaque
  time.month_length(calendar_date(date).year, calendar_date(date).month)
}

// Whether these are just the days of one month of the calendar.
pub spec fn Month.is_whole(self) -> Bool {
  @last - @first >= 27 and every date in @first..=@last {
    day_of_month(date) == date - @first + 1 and length_of_month(date) == @last - @first + 1
  }
}

proof fn later_in_month(date: Int, other: Int) {
  require 1 <= day_of_month(date) + other - date <= length_of_month(date)
  claim day_of_month(other) == day_of_month(date) + other - date
  claim length_of_month(other) == length_of_month(date)

  known = calendar_date(date)
  moved = time.Date { ..known, day: known.day + other - date }
  time.epoch_day_round_trip(moved)
  time.epoch_day_is_monotonic(known, time.Date { year: 1970, month: 1, day: 1 })
  time.epoch_day_is_monotonic(known, time.Date { year: 2370, month: 1, day: 1 })
}

pub fn month_of(date: Int) -> Month {
  claim result.first <= date <= result.last and result.is_whole()

  (same, _) = equivalent_date(date)
  first = date - (same.day - 1)
  last = first + time.days_in_month(same.year, same.month) - 1
  prove every other in first..=last {
    day_of_month(other) == other - first + 1 and length_of_month(other) == last - first + 1
  } by {
    later_in_month(date, other)
  }

  Month { first, last }
}

// Reads YYYY-MM-DD.
pub fn parse_date(text: Str) -> Int? { (try time.Date.parse(text)).day_number() }

// Reads HH:MM, from 00:00 to 23:59.
pub fn parse_time(text: Str) -> Int? {
  if text.size != 5 { return none }
  parsed = try time.TimeOfDay.parse(text)
  parsed.hour * hour + parsed.minute
}

// Reads +HH:MM or -HH:MM.
pub fn parse_offset(text: Str) -> Int? {
  if text.strip_prefix("-") is some(west) { return -(try parse_time(west)) }
  parse_time(try text.strip_prefix("+"))
}

// Reads a number from 1 to 9999. That keeps every product of two periods far inside an Int.
pub fn parse_count(text: Str) -> Int? {
  if text.size > 4 { return none }
  count = Int(try text.parse_digits(10))
  if count > 0 { count } else { none }
}

// Reads a length such as 45m, 2h or 1h30m, of at least a minute and at most the whole calendar.
pub fn parse_length(text: Str) -> Int? {
  length = match text.cut('h') {
    (minutes, none) => try parse_amount(try minutes.strip_suffix("m"))
    (hours, some("")) => hour * (try parse_amount(hours))
    (hours, some(rest)) => {
      minutes = try parse_amount(try rest.strip_suffix("m"))
      if minutes >= hour { return none }
      hour * (try parse_amount(hours)) + minutes
    }
  }

  if 1 <= length <= minutes_in_10_000_years { length } else { none }
}

fn parse_amount(digits: Str) -> Int? {
  amount = try digits.parse_digits(10)
  if amount <= minutes_in_10_000_years { Int(amount) } else { none }
}

pub fn date_text(date: Int) -> Text {
  (same, years) = equivalent_date(date)
  "{(same.year + years).zero_pad(4)}-{same.month.zero_pad(2)}-{same.day.zero_pad(2)}"
}

fn time_text(minutes: Int) -> Text {
  "{(minutes / hour).zero_pad(2)}:{(minutes % hour).zero_pad(2)}"
}

pub fn local_text(local: Int) -> Text {
  "{date_text(local.floor_div(day))} {time_text(local.floor_mod(day))}"
}

// Writes an instant as a clock with this offset shows it, as in "Sun 2027-04-04 02:00 +10:00".
pub fn instant_text(instant: Int, offset: Int) -> Text {
  local = instant + offset
  weekday = Weekday.all[days_since_monday(local.floor_div(day))]
  sign = if offset < 0 { "-" } else { "+" }
  "{weekday.title} {local_text(local)} {sign}{time_text(offset.abs())}"
}

pub fn length_text(minutes: Int) -> Text {
  if minutes < hour { return "{minutes}m" }
  if minutes % hour == 0 { "{minutes / hour}h" } else { "{minutes / hour}h{minutes % hour}m" }
}
