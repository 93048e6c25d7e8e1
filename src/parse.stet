// Reads a schedule file. README.md describes the format.
import ./civil { day }
import ./clocks { ClockTable }
import ./lines { Block, Line, Mistake }
import ./parse_rule
import ./range_set { Range }
import ./schedule { Schedule, WrittenRule }

// Fails with the first mistake that it finds. Blocks may come in any order.
pub fn parse(text: Str) -> Schedule {
  blocks = lines.blocks(text, ["period", "region", "show", "closedown"])
  period = read_period(headed(blocks, ["period"]))
  regions = read_regions(headed(blocks, ["region"]))
  rules = read_rules(headed(blocks, ["show", "closedown"]), regions.keys())
  Schedule { period, regions, rules }
}

fn headed(blocks: [Block], keywords: [Str]) -> List<Block> {
  blocks.filter(block => keywords.has(block.heading.keyword()))
}

fn read_period(blocks: [Block]) -> Range {
  block = blocks.first() else fail Mistake { line: none, message: "there's no `period` to check" }
  if blocks.get(1) is some(second) { fail second.heading.mistake("there's already a period") }
  if block.body.first() is some(line) { fail line.mistake("a period has no lines of its own") }
  [_, first, "to", last] =
    block.heading.words else fail block.heading.expected("`period DATE to DATE`")

  block.heading.dates(first, last)
}

fn read_regions(blocks: [Block]) -> Map<Text, Frozen<ClockTable>> {
  if blocks.is_empty() {
    fail Mistake { line: none, message: "there's no `region` to check" }
  }

  var regions = Map<Text, Frozen<ClockTable>>()
  for block in blocks {
    if block.heading.words.size == 1 { fail block.heading.expected("`region NAME...`") }
    clock = Frozen.of(read_clock(block))
    for name in block.heading.words[1..] {
      if regions.has(name) {
        fail block.heading.mistake("there's already a region `{name}`")
      }

      regions[name] = clock
    }
  }

  regions
}

fn read_clock(block: Block) -> ClockTable {
  first = block.body.first() else fail block.lacks("`offset`")
  ["offset", offset] = first.words else fail first.expected("`offset +HH:MM`")

  var clock = ClockTable(first.offset(offset))
  for line in block.body[1..] {
    ["change", date, time, "to", new_offset] =
      line.words else fail line.expected("`change DATE HH:MM to +HH:MM`")

    local = line.date(date) * day + line.time(time)
    after = line.offset(new_offset)
    clock.add_change(local, after) catch problem {
      fail line.mistake(match problem {
        :same_offset => "the offset is already {new_offset}"
        :out_of_order => "this change isn't clear of the one above it, and has to come later"
      })
    }
  }

  clock
}

fn read_rules(blocks: [Block], region_names: [Text]) -> Map<Text, WrittenRule> {
  var rules = Map<Text, WrittenRule>()
  for block in blocks {
    rule = parse_rule.read_rule(block, region_names)
    name = block.heading.words[1]
    if rules.has(name) {
      fail block.heading.mistake("there's already a rule `{name}`")
    }

    rules[name] = rule
  }

  for block in blocks {
    if block.only_line(["repeat"]) is some(line) {
      check_repeat(line, block.heading.words[1], rules)
    }
  }

  rules
}

fn check_repeat(line: Line, name: Str, rules: Map<Text, WrittenRule>) {
  premiere_name = line.words[2]
  premiere = rules.get(premiere_name) else fail line.bad_word(premiere_name, "a show")
  if premiere.base.kind != :show { fail line.bad_word(premiere_name, "a show") }
  if premiere.base.repeat_of is not none {
    fail line.mistake("`{premiere_name}` is itself a repeat")
  }

  // Counting from the period's start would pair other episodes whenever the period was changed.
  for rule in [rules[name], premiere] {
    if rule.base.calendar.from is none {
      fail line.mistake("`{rule.base.name}` needs a `from` date, to count its episodes from")
    }
  }
}
