// A slow and obvious checker, written from README.md and NOTES.md. It asks of each date whether a
// rule falls on it, and of each moment what's on. It shares no code with the real one.
import ./parse
import ./report
import ./samples { Region, Rule, Sample, date_of, day, length_text, ordinals, weekdays }
import ./spelling

fn offset_at(region: Region, instant: Int) -> Int {
  var offset = region.offset
  for (at, after) in region.changes {
    if at <= instant { offset = after }
  }

  offset
}

pub fn instant_text(region: Region, instant: Int) -> Text {
  offset = offset_at(region, instant)
  local = instant + offset
  weekday = weekdays[date_of(local.floor_div(day)).weekday() - 1]
  when = "{weekday[..1].upper_ascii()}{weekday[1..]} {samples.local_text(local)}"
  "{when} {samples.offset_text(offset)}"
}

// The first instant at which the clock has reached `local`, and each one at which it shows that.
pub data Reading { local: Int, instant: Int, passes: List<Int> }

fn Reading.latest(self) -> Int { @passes.max() else @instant }

pub fn look_up(region: Region, local: Int, tick: Int) -> Reading {
  offsets = [region.offset] + region.changes.map(change => change.1)
  var reached = local - (offsets.max() else panic("there's at least one"))
  while reached + offset_at(region, reached) < local { reached += tick }
  passes = Set.of(offsets)
    .map(offset => local - offset)
    .filter(instant => instant + offset_at(region, instant) == local)

  Reading { local, instant: reached, passes }
}

fn is_excepted_in(rule: Rule, region: Int, number: Int) -> Bool {
  rule.regional_exceptions.any(
    each => each.regions.has(region) and each.dates.any(((first, last)) => first <= number <= last)
  )
}

// Whether the date uses up an episode.
fn falls_on(rule: Rule, region: Int, number: Int) -> Bool {
  if number < (rule.from else number) or number > (rule.through else number) { return false }
  if rule.exceptions.any(((first, last)) => first <= number <= last) { return false }
  if rule.live_from is none and is_excepted_in(rule, region, number) { return false }

  date = date_of(number)
  weekday = weekdays[date.weekday() - 1]
  if rule.weeks > 0 {
    first_monday = date_of(rule.from else number).monday().day_number()
    return rule.days.has(weekday) and (number - first_monday) / 7 % rule.weeks == 0
  }

  rule.days.has("{date.day}")
    or rule.days.has("{ordinals[(date.day - 1) / 7]} {weekday}")
    or rule.days.has("last day") and date_of(number + 1).month != date.month
    or rule.days.has("last {weekday}") and date_of(number + 7).month != date.month
}

// The rank orders the kinds of finding within one minute.
pub data Finding { instant: Int, rank: Int, text: Text }

// The start and end of each episode, and how many airings are on in each tick of the period. One
// that's excepted has no end.
pub data Aired { starts: List<Int> = [], ends: List<Int?> = [], on: List<Int> }

pub data Model { sample: Sample, region: Int, from: Int, until: Int, findings: List<Finding> = [] }

fn Model.carries(self, rule: Rule) -> Bool {
  if rule.only_in is some(regions) { regions.has(@region) } else { true }
}

pub fn Model.air(edit self, rule: Rule) -> Aired {
  tick = @sample.tick
  var aired = Aired { on: List.filled((@until - @from) / tick, 0) }
  if not @carries(rule) { return aired }

  clock = @sample.regions[rule.live_from else @region]
  for date in @sample.first - 60..@sample.last + 15 {
    if not falls_on(rule, @region, date) { continue }
    opening = look_up(clock, date * day + rule.start, tick)
    aired.starts.push(opening.instant)
    if is_excepted_in(rule, @region, date) {
      aired.ends.push(none)
      continue
    }

    end_date = if rule.end > rule.start { date } else { date + 1 }
    closing = look_up(clock, end_date * day + rule.end, tick)
    start = opening.instant
    (end, latest_end) = if rule.length is some(length) {
      (start + length, opening.latest() + length)
    } else {
      (closing.instant, closing.latest())
    }

    could_be_on = start < @until and latest_end > @from
    @check_time("{rule.name} starts", opening, clock, could_be_on)
    if rule.length is none { @check_time("{rule.name} ends", closing, clock, could_be_on) }

    aired.ends.push(end)
    for instant in max(start, @from)..min(end, @until) by tick {
      aired.on[(instant - @from) / tick] += 1
    }
  }

  aired
}

fn Model.check_time(edit self, what: Str, time: Reading, clock: Region, could_be_on: Bool) {
  if time.passes.size != 1 and (could_be_on or @from <= time.instant <= @until) {
    doubt = if time.passes.is_empty() { "is skipped" } else { "occurs twice" }
    text = "clock: {what} at {samples.local_text(time.local)}, which {doubt} in {clock.name}"
    @findings.push(Finding { instant: time.instant, rank: 0, text })
  }
}

fn Model.note_first(edit self, tick: Int?, rank: Int, text: Str) {
  if tick is some(at) {
    @findings.push(Finding { instant: @from + at * @sample.tick, rank, text })
  }
}

fn Model.check(edit self, rules: [Rule]) {
  var aired = List<Aired>()
  for rule in rules { aired.push(@air(rule)) }
  ticks = List.filled_by((@until - @from) / @sample.tick, tick => tick)

  for i, a in rules {
    if a.is_closedown { continue }
    @note_first(aired[i].on.find_where(count => count > 1), 1, "clash: {a.name} overlaps itself")
    for j, b in rules {
      if j <= i or b.is_closedown or (a.priority else 0) != (b.priority else 0) { continue }
      both = ticks.find_where(tick => aired[i].on[tick] > 0 and aired[j].on[tick] > 0)
      @note_first(both, 1, "clash: {a.name} overlaps {b.name}")
    }

    if a.repeat_of is some(name) {
      j = rules.find_where(each => each.name == name) else panic("a sample has its premieres")
      @check_repeat(a, aired[i], rules[j], aired[j], rivals_of(rules[j], rules, aired))
    }
  }

  is_silent = ticks.map(tick => aired.all(each => each.on[tick] == 0))
  if is_silent.find(true) is some(first) {
    length = is_silent[first..].find(false).map(count => length_text(count * @sample.tick))
    @note_first(first, 2, "gap: nothing is on for {length else "the rest of the period"}")
  }
}

data Rival { name: Text, priority: Int, start: Int, end: Int }

// Each airing of a show that outranks the premiere, in the order of the file.
fn rivals_of(premiere: Rule, rules: [Rule], aired: [Aired]) -> List<Rival> {
  var rivals = List<Rival>()
  for i, rule in rules {
    priority = rule.priority else continue
    if rule.is_closedown or premiere.priority is some(own) and own >= priority { continue }
    for index, start in aired[i].starts {
      end = aired[i].ends[index] else continue
      rivals.push(Rival { name: rule.name, priority, start, end })
    }
  }

  rivals
}

// The show that an airing is lost to, if it's lost.
fn Model.lost_to(self, rivals: [Rival], start: Int, end: Int) -> Text? {
  var name: Text? = none
  for instant in start..end by @sample.tick {
    on = rivals.filter(rival => rival.start <= instant < rival.end)
    if on.is_empty() { return none }
    if instant == start { name = on.sorted_by(rival => -rival.priority)[0].name }
  }

  name
}

fn Model.check_repeat(
  edit self,
  repeat: Rule,
  aired: Aired,
  premiere: Rule,
  premieres: Aired,
  rivals: [Rival],
) {
  for index, instant in aired.starts {
    first_aired = premieres.starts.get(index) else @until
    end = aired.ends[index] else continue
    is_over = instant < @from and end <= @from
    if is_over or instant >= @until { continue }
    problem = if first_aired <= instant {
      fate = if premieres.ends[index] is some(first_ended) and first_ended > first_aired {
        winner = @lost_to(rivals, first_aired, first_ended) else continue
        "lost to {winner}"
      } else {
        "missed"
      }

      ", which {premiere.name} {fate} on {instant_text(@sample.regions[@region], first_aired)}"
    } else if not @carries(premiere) {
      " here, where {premiere.name} isn't on"
    } else if first_aired >= @until {
      " before {premiere.name}, which doesn't reach it in the period"
    } else {
      " {length_text(first_aired - instant)} before {premiere.name} does"
    }

    text = "repeat: {repeat.name} airs episode {index + 1}{problem}"
    @findings.push(Finding { instant, rank: 3, text })
    return
  }
}

fn expected_report(sample: Sample) -> Text {
  var text = ""
  for index, region in sample.regions {
    from = look_up(region, sample.first * day, sample.tick).instant
    until = look_up(region, (sample.last + 1) * day, sample.tick).instant
    var model = Model { sample, region: index, from, until }
    model.check(sample.rules)

    count = model.findings.size
    text.add(
      "{region.name}: {if count == 0 { "ok" } else { count.with_noun("problem", "problems") }}\n"
    )
    for finding in model.findings.sorted_by(each => (each.instant, each.rank, each.text[..])) {
      text.add("  {instant_text(region, finding.instant)}  {finding.text}\n")
    }
  }

  text
}

fn compare(sample: Sample, seed: Int) {
  text = spelling.written(sample, seed)
  expect text + report.check(parse.parse(text)).text == text + expected_report(sample)
}

test "the report is the model's, minute by minute over a few weeks" {
  set_time_limit(120s)
  for seed in 0..300 { compare(samples.sample(seed, 1, 25), seed) }
}

test "the report is the model's, half hour by half hour over a year" {
  set_time_limit(120s)
  for seed in 1000..2000 { compare(samples.sample(seed, 30, 400), seed) }
}

test "the report is the model's when other shows crowd a premiere's slot" {
  set_time_limit(120s)
  for seed in 2000..2300 { compare(samples.crowded(seed, 1, 25), seed) }
  for seed in 3000..3400 { compare(samples.crowded(seed, 30, 400), seed) }
}

test "the report is the model's when exceptions are for some regions" {
  set_time_limit(120s)
  for seed in 4000..4100 { compare(samples.regional(seed, 1, 25), seed) }
  for seed in 5000..5400 { compare(samples.regional(seed, 30, 100), seed) }
}

test "the report is the model's when a premiere is in the hours that the clocks skip" {
  set_time_limit(120s)
  var missed = 0
  for seed in 7000..7300 {
    sample = samples.overnight(seed, 30, 60)
    compare(sample, seed)
    if expected_report(sample).contains(" missed on ") { missed += 1 }
  }

  expect missed >= 30
}

test "the report is the model's when live premieres and repeats are excepted in some regions" {
  set_time_limit(120s)
  var missed = 0
  for seed in 8000..8400 {
    sample = samples.live(seed, 30, 60)
    compare(sample, seed)
    if expected_report(sample).contains(" missed on ") { missed += 1 }
  }

  expect missed >= 60
}

test "exceptions for other regions change nothing in a region's report" {
  set_time_limit(120s)
  var changed = 0
  for seed in 6000..6200 {
    sample = samples.regional(seed, 30, 100)
    (before, after) = (report_on(sample), report_on(sample.with_exceptions_in([0, 1], seed + 1)))
    expect after.cut_text("\nC: ").1 == before.cut_text("\nC: ").1
    if after != before { changed += 1 }
  }

  expect changed >= 100
}

fn report_on(sample: Sample) -> Text { report.check(parse.parse(spelling.written(sample, 0))).text }

test "many of the crowded samples lose a premiere, and many don't" {
  reports = List.filled_by(100, at => expected_report(samples.crowded(3000 + at, 30, 400)))
  expect 25 <= reports.count(text => text.contains(" lost to ")) <= 75
}

test "the samples reach every kind of finding, and feeds with none" {
  var text = ""
  for seed in 1000..1300 { text.add(expected_report(samples.sample(seed, 30, 400))) }
  for phrase in [
    ": ok",
    "is skipped",
    "occurs twice",
    "overlaps itself",
    "overlaps show",
    "gap:",
    "rest of the period",
    " does\n",
    "isn't on",
    "doesn't reach",
    " lost to ",
  ] {
    expect text.contains(phrase)
  }
}
