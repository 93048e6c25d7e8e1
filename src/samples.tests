// Random schedules for the model, as plain values. Days are counted from 1970-01-01.
import random
import time

pub const day = 1440
pub const ordinals: [Str] = ["first", "second", "third", "fourth", "fifth"]
pub const weekdays: [Str] = ["mon", "tue", "wed", "thu", "fri", "sat", "sun"]

pub data Region { name: Text, offset: Int, changes: List<(Int, Int)> }  // (instant, new offset)

pub data Rule {
  name: Text,
  is_closedown: Bool = false,
  weeks: Int = 1,         // 0 for a monthly rule
  days: List<Text> = [],  // single weekdays, or days of the month as they're written
  from: Int? = none,
  through: Int? = none,
  exceptions: List<(Int, Int)> = [],
  regional_exceptions: List<RegionalException> = [],
  start: Int = 0,
  length: Int? = none,
  end: Int = 0,  // the time on the clock, if there's no length
  live_from: Int? = none,
  only_in: List<Int>? = none,
  priority: Int? = none,
  repeat_of: Text? = none,
}

pub data RegionalException { dates: List<(Int, Int)>, regions: List<Int> }

pub fn Rule.is_daily(self) -> Bool { @weeks == 1 and weekdays.all(each => @days.has(each)) }

// A listing tells `once on` from a `from` line, so the model has to know which a rule of one date
// gets. Three in four get `once on`.
pub fn Rule.is_written_once(self) -> Bool {
  @is_daily() and @from is some(date) and @through == date and date % 4 != 0
}

// Every time and length is a multiple of `tick` minutes.
pub data Sample { tick: Int, first: Int, last: Int, regions: List<Region>, rules: List<Rule> }

pub fn sample(seed: Int, tick: Int, most_days: Int) -> Sample {
  var rng = random.new(seed)
  first = rng.between(-400, 25_000)
  var made = Sample { tick, first, last: first + rng.below(most_days), regions: [], rules: [] }
  for name in ["A", "B", "C"] { made.regions.push(made.new_region(edit rng, name)) }

  // Most samples begin with rules that fill the day, so that the first gap is worth looking for.
  cuts = [made.new_time(edit rng), made.new_time(edit rng)]
  weeks = rng.between(1, 3)
  through: Int? = if rng.below(6) == 0 { max(made.last - rng.below(4), first) } else { none }
  for index, start in cuts {
    for week in 0..weeks {
      if rng.below(30) == 0 { continue }
      made.rules.push(Rule {
        name: "fill{made.rules.size}",
        is_closedown: rng.below(4) == 0,
        weeks,
        days: whole_week(),
        from: first - 35 + 7 * week,
        through,
        exceptions: if rng.below(4) == 0 { [made.new_dates(edit rng)] } else { [] },
        start,
        end: cuts[1 - index],
        live_from: if rng.below(8) == 0 { 0 } else { none },
        priority: 1,
      })
    }
  }

  for _ in 0..rng.below(7) { made.rules.push(made.new_show(edit rng)) }
  rng.shuffle(edit made.rules)
  made
}

// A premiere and its repeats, with other shows that start and end in or beside its two hours.
pub fn crowded(seed: Int, tick: Int, most_days: Int) -> Sample {
  var rng = random.new(seed)
  var made = Sample { ..sample(seed, tick, most_days), rules: [] }
  from = made.first - rng.below(40)
  premiere = Rule { ..made.new_show(edit rng), is_closedown: false, from, length: 120 }
  made.rules.push(premiere)

  for _ in 0..2 {
    made.rules.push(Rule {
      ..premiere,
      name: "show{made.rules.size}",
      from: from + rng.between(1, 40),
      through: none,
      start: made.new_time(edit rng),
      repeat_of: premiere.name,
    })
  }

  for _ in 0..rng.below(12) {
    start = (premiere.start + 60 * rng.between(-1, 1) + tick * rng.between(-1, 1)).floor_mod(day)
    length = 60 * rng.between(1, 3) + tick * rng.between(-1, 1)
    made.rules.push(Rule {
      ..made.new_show(edit rng),
      start,
      length: if rng.below(2) == 0 { length } else { none },
      end: (start + length) % day,
      priority: rng.between(1, 3),
    })
  }

  rng.shuffle(edit made.rules)
  made
}

// A short daily premiere in the hours when the clocks change, with its repeat and other shows.
pub fn overnight(seed: Int, tick: Int, most_days: Int) -> Sample {
  var rng = random.new(seed)
  var made = Sample { ..sample(seed, tick, most_days), rules: [] }
  for _ in 0..rng.below(3) { made.rules.push(made.new_show(edit rng)) }

  from = made.first - rng.below(10)
  start = 60 * rng.below(4)
  premiere = Rule {
    name: "owl",
    days: whole_week(),
    from,
    start,
    end: start + 60 + tick * rng.between(-1, 1),
    live_from: if rng.below(3) == 0 { rng.below(3) } else { none },
  }

  repeat = Rule { ..premiere, name: "again", from: from + rng.below(10), repeat_of: "owl" }
  made.rules.extend([premiere, repeat])
  made
}

// The same schedule, with up to two more `except` lines in each rule, for some of these regions.
pub fn Sample.with_exceptions_in(self, regions: [Int], seed: Int) -> Sample {
  var rng = random.new(seed), made = self
  for edit rule in made.rules {
    for _ in 0..rng.below(3) {
      rule.regional_exceptions.push(RegionalException {
        dates: List.filled_by(1 + rng.below(3), _ => @new_dates(edit rng)),
        regions: List.filled_by(1 + rng.below(3), _ => regions[rng.below(regions.size)]),
      })
    }
  }

  made
}

// A sample of either kind, with exceptions for any of its regions.
pub fn regional(seed: Int, tick: Int, most_days: Int) -> Sample {
  made = if seed % 2 == 0 { sample(seed, tick, most_days) } else { crowded(seed, tick, most_days) }
  made.with_exceptions_in([0, 1, 2], seed)
}

// A premiere, its repeats and their rivals, all live from one region and excepted in any.
pub fn live(seed: Int, tick: Int, most_days: Int) -> Sample {
  var made = if seed % 4 == 0 {
    overnight(seed, tick, most_days)
  } else {
    crowded(seed, tick, most_days)
  }

  for edit rule in made.rules { rule.live_from = seed % 3 }
  made.with_exceptions_in([0, 1, 2], seed)
}

// Times gather near the whole hours at which clocks change, so that they often meet.
fn Sample.new_time(self, edit rng: random.Rng) -> Int {
  hour = if rng.below(2) == 0 { rng.below(4) } else { rng.below(24) }
  (60 * hour + @tick * rng.between(-1, 1)).floor_mod(day)
}

fn Sample.new_dates(self, edit rng: random.Rng) -> (Int, Int) {
  first = rng.between(@first - 10, @last + 3)
  (first, first + if rng.below(2) == 0 { 0 } else { rng.below(12) })
}

fn Sample.new_region(self, edit rng: random.Rng, name: Str) -> Region {
  if @regions.last() is some(neighbor) and rng.below(4) == 0 { return Region { ..neighbor, name } }

  anywhere = 30 * rng.between(-47, 43)
  jumps = [30, 60, 60, 120, 1440]
  base = if rng.below(3) == 0 { anywhere } else { 30 * rng.between(16, 22) }
  summer = base + jumps[rng.below(if base < 0 { 5 } else { 4 })]
  var region = Region { name, offset: if rng.below(2) == 0 { base } else { summer }, changes: [] }
  var date = @first - rng.below(4), offset = region.offset
  while date <= @last + 3 and rng.below(8) > 0 {
    instant = date * day + 60 * rng.below(4) - offset
    offset = base + summer - offset
    region.changes.push((instant, offset))
    date += 3 + rng.below((@last - @first) / 2 + 1)
  }

  region
}

fn Sample.new_show(self, edit rng: random.Rng) -> Rule {
  var rule = Rule { name: "show{@rules.size}", weeks: [0, 1, 1, 2, 3, 5][rng.below(6)] }
  for _ in 0..=rng.below(4) {
    if rule.weeks > 0 {
      rule.days.append(new_weekdays(edit rng))
    } else {
      rule.days.push(new_month_day(edit rng))
    }
  }

  rule.start = @new_time(edit rng)
  rule.end = @new_time(edit rng)
  if rng.below(3) > 0 {
    rule.length = 60 * [1, 1, 2, 3, 24, 170][rng.below(6)] + @tick * rng.between(-1, 1)
  }

  if rule.weeks > 1 or rng.below(3) > 0 { rule.from = @first + rng.between(-40, 10) }
  if rng.below(4) == 0 { rule.through = rng.between(@first + 10, @last + 20) }
  if rng.below(8) == 0 {
    date = rng.between(@first - 2, @last + 2)
    rule = Rule { ..rule, weeks: 1, days: whole_week(), from: date, through: date }
  }

  for _ in 0..rng.below(3) { rule.exceptions.push(@new_dates(edit rng)) }
  if rng.below(3) == 0 { rule.live_from = rng.below(@regions.size) }
  if rng.below(4) == 0 {
    rule.only_in = List.filled_by(1 + rng.below(3), _ => rng.below(@regions.size))
  }

  if rng.below(2) == 0 { rule.priority = rng.between(1, 2) }

  if @rules.size > 0 and rng.below(3) > 0 {
    premiere = @rules[rng.below(@rules.size)]
    if premiere.from is some(from) and premiere.repeat_of is none and not premiere.is_closedown {
      first = from + rng.below(15)
      rule.repeat_of = premiere.name
      rule.from = first
      rule.through = rule.through.map(last => max(first, last))
      if rng.below(2) == 0 {
        rule = Rule { ..rule, weeks: premiere.weeks, days: premiere.days }
      }
    }
  }

  rule.is_closedown = rule.repeat_of is none and rng.below(8) == 0
  rule
}

fn whole_week() -> List<Text> { weekdays.map(weekday => copy weekday) }

// One weekday, or several in a row.
fn new_weekdays(edit rng: random.Rng) -> List<Text> {
  first = rng.below(7)
  count = if rng.below(4) == 0 { 2 + rng.below(6) } else { 1 }
  List.filled_by(count, later => copy weekdays[(first + later) % 7])
}

fn new_month_day(edit rng: random.Rng) -> Text {
  weekday = weekdays[rng.below(7)]
  match rng.below(4) {
    0 => "{rng.between(1, 31)}"
    1 => "last day"
    2 => "last {weekday}"
    else => "{ordinals[rng.below(5)]} {weekday}"
  }
}

pub fn date_of(number: Int) -> time.Date { time.Date.from_day_number(number) }

pub fn hh_mm(minutes: Int) -> Text { "{(minutes / 60).zero_pad(2)}:{(minutes % 60).zero_pad(2)}" }

pub fn offset_text(offset: Int) -> Text {
  "{if offset < 0 { "-" } else { "+" }}{hh_mm(offset.abs())}"
}

pub fn local_text(local: Int) -> Text {
  "{date_of(local.floor_div(day))} {hh_mm(local.floor_mod(day))}"
}

pub fn length_text(minutes: Int) -> Text {
  hours = if minutes >= 60 { "{minutes / 60}h" } else { "" }
  hours + if minutes % 60 > 0 { "{minutes % 60}m" } else { "" }
}
