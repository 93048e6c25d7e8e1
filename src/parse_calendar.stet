// Reads the lines of a rule that say which dates it falls on, apart from its exceptions.
import ./calendar { Calendar, MonthDay, Pattern }
import ./civil { Weekday }
import ./lines { Block, Line }

const pattern_keywords: [Str] = ["daily", "weekly", "every", "monthly", "once"]
const range_keywords: [Str] = ["from", "through"]
const ordinals: [Str] = ["first", "second", "third", "fourth", "fifth"]

pub fn is_calendar_line(line: Line) -> Bool {
  keyword = line.keyword()
  pattern_keywords.has(keyword) or range_keywords.has(keyword)
}

pub fn read_calendar(block: Block) -> Calendar {
  line = block.only_line(pattern_keywords)
    else fail block.lacks("`daily`, `weekly`, `every`, `monthly` or `once`")

  var calendar = Calendar { pattern: read_pattern(line) }
  if line.words is ["once", "on", date] {
    if block.only_line(range_keywords) is some(extra) {
      fail extra.mistake("a rule that airs once has no `from` or `through`")
    }

    calendar.from = line.date(date)
    calendar.through = calendar.from
  }

  if block.only_line(["from"]) is some(from) { calendar.from = read_date(from) }
  if block.only_line(["through"]) is some(through) {
    last = read_date(through)
    if calendar.from is some(first) and last < first {
      fail through.mistake("`through` is before `from`")
    }

    calendar.through = last
  }

  if calendar.pattern is :weekly(weeks, _) and weeks > 1 and calendar.from is none {
    fail line.mistake("this needs a `from` date, to say which weeks are on")
  }

  calendar
}

fn read_date(line: Line) -> Int {
  [_, date] = line.words else fail line.expected("`{line.keyword()} DATE`")
  line.date(date)
}

fn read_pattern(line: Line) -> Pattern {
  match line.words {
    ["daily"] | ["once", "on", _] => :weekly(1, Weekday.all)
    ["weekly", "on", _, ..] => :weekly(1, read_weekdays(line, line.words[2..], 1))
    ["every", number, "weeks", "on", _, ..] => {
      weeks = civil.parse_count(number) else fail line.bad_word(number, "a number from 1 to 9999")
      :weekly(weeks, read_weekdays(line, line.words[4..], weeks))
    }
    ["monthly", "on", _, ..] => :monthly(read_month_days(line, line.words[2..]))
    ["daily", ..] => fail line.expected("`daily` by itself")
    ["weekly", ..] => fail line.expected("`weekly on WEEKDAY...`")
    ["every", ..] => fail line.expected("`every N weeks on WEEKDAY...`")
    ["monthly", ..] => fail line.expected("`monthly on DAY...`")
    else => fail line.expected("`once on DATE`")
  }
}

// A range may run past Sunday, as in fri-mon, only if the next week is on too.
fn read_weekdays(line: Line, words: [Text], weeks: Int) -> List<Weekday> {
  var weekdays = List<Weekday>()
  for word in words {
    (first_name, last_name) = word.cut('-')
    (some(first), some(last)) = (
      Weekday.from_name(first_name),
      Weekday.from_name(last_name else first_name),
    ) else fail line.bad_word(word, "a weekday such as `tue`, or a range such as `mon-fri`")

    if weeks > 1 and Int(last) < Int(first) {
      fail line.mistake("`{word}` runs past Sunday, but weeks run from Monday to Sunday")
    }

    for later in 0..=(Int(last) - Int(first)).floor_mod(7) {
      weekdays.push_unique(Weekday.all[(Int(first) + later) % 7])
    }
  }

  weekdays
}

fn read_month_days(line: Line, words: [Text]) -> List<MonthDay> {
  var days = List<MonthDay>(), at = 0
  while at < words.size {
    if civil.parse_count(words[at]) is some(number) and number <= 31 {
      days.push(:numbered(number))
      at += 1
    } else {
      named = named_month_day(words[at..]) else fail line.bad_word(
        words[at..].first_items(2).join(" "),
        "a day such as `15`, `last day`, `first mon` or `last fri`",
      )

      days.push(named)
      at += 2
    }
  }

  days
}

fn named_month_day(words: [Text]) -> MonthDay? {
  match words {
    ["last", "day", ..] => :last_day
    ["last", weekday, ..] => :last(try Weekday.from_name(weekday))
    [ordinal, weekday, ..] => :nth(1 + (try ordinals.find(ordinal)), try Weekday.from_name(weekday))
    else => none
  }
}
