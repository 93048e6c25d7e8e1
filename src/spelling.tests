// Writes a sample as a schedule. Wherever README.md gives several ways to say the same thing, it
// picks one at random.
import random
import ./samples { Region, Rule, Sample, date_of, hh_mm, offset_text, weekdays }

data Writer { sample: Sample, rng: random.Rng }

pub fn written(sample: Sample, seed: Int) -> Text {
  var writer = Writer { sample, rng: random.new(seed) }
  var rules = List<Text>()
  for rule in sample.rules { rules.push(writer.rule(rule)) }
  var parts = [
    "period {date_of(sample.first)} to {date_of(sample.last)}\n",
    writer.regions(),
    rules.join(""),
  ]

  writer.rng.shuffle(edit parts)
  parts.join("")
}

fn Writer.is_brief(edit self) -> Bool { @rng.below(4) > 0 }

// Neighbors that have the same clock share a block.
fn Writer.regions(self) -> Text {
  var text = "", names = List<Text>()
  for index, region in @sample.regions {
    names.push(region.name)
    if @sample.regions.get(index + 1) is some(next) and clock_table(next) == clock_table(region) {
      continue
    }

    text.add("region {names.join(", ")}\n{clock_table(region)}")
    names.clear()
  }

  text
}

fn clock_table(region: Region) -> Text {
  var text = "offset {offset_text(region.offset)}\n", offset = region.offset
  for (instant, after) in region.changes {
    text.add("change {samples.local_text(instant + offset)} to {offset_text(after)}\n")
    offset = after
  }

  text
}

fn Writer.rule(edit self, rule: Rule) -> Text {
  var lines = @dates(rule)
  lines.append(@exceptions(rule.exceptions))
  for each in rule.regional_exceptions {
    for line in @exceptions(each.dates) { lines.push("{line} in {@names(each.regions)}") }
  }

  lines.push("at {hh_mm(rule.start)} {@end(rule)}")
  if rule.live_from is some(index) { lines.push("live from {@sample.regions[index].name}") }
  if rule.only_in is some(indexes) { lines.push("in {@names(indexes)}") }
  if rule.priority is some(priority) and not rule.is_closedown { lines.push("priority {priority}") }
  if rule.repeat_of is some(name) { lines.push("repeat of {name}") }
  @rng.shuffle(edit lines)
  "{if rule.is_closedown { "closedown" } else { "show" }} {rule.name}\n{lines.join("\n")}\n"
}

fn Writer.names(self, regions: [Int]) -> Text {
  regions.map(index => @sample.regions[index].name).join(", ")
}

fn Writer.dates(edit self, rule: Rule) -> List<Text> {
  if rule.is_written_once() and rule.from is some(date) { return ["once on {date_of(date)}"] }

  var lines: List<Text> = [@pattern(rule)]
  if rule.from is some(date) { lines.push("from {date_of(date)}") }
  if rule.through is some(date) { lines.push("through {date_of(date)}") }
  lines
}

fn Writer.pattern(edit self, rule: Rule) -> Text {
  if rule.weeks == 0 { return "monthly on {rule.days.join(", ")}" }
  if rule.is_daily() and @is_brief() { return "daily" }
  days = if @is_brief() { as_ranges(rule.days, rule.weeks) } else { rule.days }
  how_often = if rule.weeks == 1 and @is_brief() { "weekly" } else { "every {rule.weeks} weeks" }
  "{how_often} on {days.join(", ")}"
}

// Joins up to seven weekdays in a row, as in fri-mon. Unless every week is on, Sunday ends a range.
fn as_ranges(days: [Text], weeks: Int) -> List<Text> {
  var ranges = List<Text>(), first = 0
  for last, name in days {
    can_go_on = last - first < 6 and (weeks == 1 or name != "sun")
    if days.get(last + 1) is some(next) and follows(name, next) and can_go_on { continue }
    ranges.push(if first == last { name } else { "{days[first]}-{name}" })
    first = last + 1
  }

  ranges
}

fn follows(weekday: Str, next: Str) -> Bool {
  weekdays.find(next) == weekdays.find(weekday).map(index => (index + 1) % 7)
}

fn Writer.exceptions(edit self, dates: [(Int, Int)]) -> List<Text> {
  var items = List<Text>()
  for (first, last) in dates {
    is_single = first == last and @is_brief()
    items.push(if is_single { "{date_of(first)}" } else { "{date_of(first)} to {date_of(last)}" })
  }

  if items.size > 1 and @is_brief() { return ["except {items.join(", ")}"] }
  items.map(item => "except {item}")
}

fn Writer.end(edit self, rule: Rule) -> Text {
  if rule.length is some(length) {
    return if @is_brief() { "for {samples.length_text(length)}" } else { "for {length}m" }
  }

  if rule.end == 0 and @is_brief() { "to 24:00" } else { "to {hh_mm(rule.end)}" }
}

test "the samples are written in every form that a schedule can have" {
  var text = ""
  for seed in 1000..1300 { text.add(written(samples.sample(seed, 30, 400), seed)) }
  for phrase in [
    "\ndaily\n",
    "\nonce on ",
    "\nweekly on ",
    "\nevery 1 weeks on ",
    "\nevery 5 weeks on ",
    " mon-fri",
    " fri-mon",
    " last day",
    " fifth mon",
    " to 24:00\n",
    " to 00:00\n",
    " for 2h\n",
    " for 1h30m\n",
    " for 90m\n",
    "\nin A\n",
    "\nin C, A\n",
    "\nlive from C\n",
    "\nregion A\n",
    "\nregion B, C\n",
    "\nregion A, B, C\n",
  ] {
    expect text.contains(phrase)
  }
}

test "the regional samples have `except` lines of every form" {
  text = List.filled_by(300, seed => written(samples.regional(seed, 30, 400), seed)).join("")
  shapes = text.lines().map(line => line.bytes.filter(byte => not byte.is_digit()).utf8_lossy())
  for shape in ["--", "-- in A", "-- in C, B", "-- in B, B", "-- to -- in C", "--, -- to -- in A"] {
    expect shapes.has("except {shape}")
  }
}
