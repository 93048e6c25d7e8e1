// Reads one rule's block.
import ./civil { day }
import ./lines { Block, Line }
import ./parse_calendar
import ./parse_exceptions
import ./schedule { End, Kind, Rule, WrittenRule }

const common_keywords: [Str] = ["at", "except", "live", "in"]
const show_keywords: [Str] = ["priority", "repeat"]

pub fn read_rule(block: Block, region_names: [Text]) -> WrittenRule {
  [heading, name] = block.heading.words
    else fail block.heading.expected("`{block.heading.keyword()} NAME`, with a name of one word")

  kind = Kind.from_name(heading) else panic("only a rule's block is passed here")

  // A clash with it would be reported as "news overlaps itself".
  if kind == :show and name == "itself" {
    fail block.heading.mistake("a show can't be named `itself`")
  }

  for line in block.body {
    if not can_have(kind, line) {
      fail line.bad_word(line.keyword(), "a line that a {heading} can have")
    }
  }

  var calendar = parse_calendar.read_calendar(block)
  (everywhere, regional_exceptions) = parse_exceptions.read_exceptions(block, region_names)
  calendar.exceptions = everywhere
  (start, end) = read_times(block.only_line(["at"]) else fail block.lacks("`at`"))
  has_from_line = block.only_line(["from"]) is not none
  var rule = Rule { kind, name, calendar, start, end, has_from_line }

  if block.only_line(["live"]) is some(line) {
    [_, "from", region] = line.words else fail line.expected("`live from REGION`")
    line.check_regions([region], region_names)
    rule.live_from = region
  }

  var regions: List<Text>? = none
  if block.only_line(["in"]) is some(line) {
    if line.words.size == 1 { fail line.expected("`in REGION...`") }
    line.check_regions(line.words[1..], region_names)
    regions = copy line.words[1..]
  }

  if block.only_line(["priority"]) is some(line) { rule.priority = read_priority(line) }
  if block.only_line(["repeat"]) is some(line) {
    [_, "of", premiere] = line.words else fail line.expected("`repeat of SHOW`")
    rule.repeat_of = premiere
  }

  WrittenRule { base: rule, regions, regional_exceptions }
}

fn can_have(kind: Kind, line: Line) -> Bool {
  parse_calendar.is_calendar_line(line)
    or common_keywords.has(line.keyword())
    or kind == :show and show_keywords.has(line.keyword())
}

fn read_times(line: Line) -> (Int, End) {
  match line.words {
    [_, time, "for", length] => {
      start = line.time(time)
      minutes = civil.parse_length(length)
        else fail line.bad_word(length, "a length such as 45m, 2h or 1h30m")

      (start, :after(minutes))
    }
    [_, time, "to", end_time] => {
      start = line.time(time)
      end = if end_time == "24:00" { day } else { line.time(end_time) }
      (start, :at(if end > start { end } else { end + day }))
    }
    else => fail line.expected("`at HH:MM for LENGTH` or `at HH:MM to HH:MM`")
  }
}

// There's no 0 or below, which would read as lower than a show that declares none.
fn read_priority(line: Line) -> Int {
  [_, word] = line.words else fail line.expected("`priority N`")
  if word.to_int() is some(priority) and priority >= 1 { return priority }
  fail line.bad_word(word, "a priority of 1 or more")
}
