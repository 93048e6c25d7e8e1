// A slow and obvious listing, written from NOTES.md. It takes its airings from the slow checker,
// and asks of each moment which of them go out.
import random
import ./listing
import ./model { Model }
import ./parse
import ./range_set { Range }
import ./samples { Rule, Sample, day, length_text }
import ./spelling

data Airing { rule: Int, episode: Int, start: Int, end: Int }

// The airings are in the order of the file.
data Lister { sample: Sample, airings: List<Airing> }

// The rank orders the kinds of line within one minute.
data Line { instant: Int, rank: Int, text: Text }

fn Lister.rule(self, airing: Airing) -> read Rule { @sample.rules[airing.rule] }

fn Lister.priority(self, airing: Airing) -> Int { @rule(airing).priority else 0 }

fn Lister.on(self, instant: Int) -> List<Airing> {
  @airings.filter(each => each.start <= instant < each.end)
}

fn Lister.going_out(self, instant: Int) -> List<Airing> {
  shows = @on(instant).filter(each => not @rule(each).is_closedown)
  shows.filter(each => shows.all(other => @priority(other) <= @priority(each)))
}

fn Lister.is_lost(self, airing: Airing) -> Bool {
  for instant in airing.start..airing.end by @sample.tick {
    if @going_out(instant).has(airing) { return false }
  }

  airing.start < airing.end and not @rule(airing).is_closedown
}

fn Lister.is_early(self, airing: Airing) -> Bool {
  name = @rule(airing).repeat_of else return false
  not @airings.any(
    each => @rule(each).name == name
      and each.episode == airing.episode
      and each.start <= airing.start
      and each.start < each.end
      and not @is_lost(each)
  )
}

fn Lister.title(self, airing: Airing) -> Text {
  rule = @rule(airing)
  is_numbered = rule.repeat_of is not none or rule.from is not none and not rule.is_written_once()
  rule.name + if is_numbered { " episode {airing.episode}" } else { "" }
}

// How a line begins for this moment, with its airing if just one goes out.
fn Lister.airtime(self, instant: Int) -> (Text, Airing?) {
  out = @going_out(instant)
  if out is [only] { return ("show: {@title(only)}", only) }
  if not out.is_empty() {
    return ("clash: {Set.of(out.map(each => @rule(each).name)).keys().join(", ")}", none)
  }

  first = @on(instant).first() else return ("gap: nothing is on", none)
  ("closedown: {@rule(first).name}", none)
}

fn Lister.airtime_lines(self, from: Int, until: Int) -> List<Line> {
  var lines = List<Line>(), start = from
  while start < until {
    (words, only) = @airtime(start)
    var end = start, text = words
    while end < until and @airtime(end) == (words, only) { end += @sample.tick }
    text.add(" for {length_text(end - start)}")
    if only is some(airing) {
      if airing.start < start { text.add(", {length_text(start - airing.start)} in") }
      if airing.end > end { text.add(", {length_text(airing.end - end)} left") }
      if @is_early(airing) { text.add(", early") }
    }

    lines.push(Line { instant: start, rank: 1, text })
    start = end
  }

  lines
}

fn expected_listing(sample: Sample, dates: Range, index: Int) -> Text {
  region = sample.regions[index]
  from = model.look_up(region, dates.first * day, sample.tick).instant
  until = model.look_up(region, (dates.last + 1) * day, sample.tick).instant
  var checker = Model { sample, region: index, from, until }
  var lister = Lister { sample, airings: [] }
  for rule, each in sample.rules {
    aired = checker.air(each)
    for at, start in aired.starts {
      end = aired.ends[at] else continue
      lister.airings.push(Airing { rule, episode: at + 1, start, end })
    }
  }

  var lines = checker.findings
    .sorted_by(each => each.text[..])
    .map(each => Line { instant: each.instant, rank: 0, text: each.text })

  lines.append(lister.airtime_lines(from, until))
  for airing in lister.airings {
    if from <= airing.start < until and lister.is_lost(airing) {
      winner = lister.rule(lister.going_out(airing.start)[0]).name
      lines.push(Line {
        instant: airing.start,
        rank: 2,
        text: "lost: {lister.title(airing)} to {winner}",
      })
    }
  }

  var text = "{region.name}:\n"
  for line in lines.sorted_by(each => (each.instant, each.rank)) {
    text.add("  {model.instant_text(region, line.instant)}  {line.text}\n")
  }

  text
}

// Up to `most_days` of the sample's period.
fn some_dates(sample: Sample, seed: Int, most_days: Int) -> Range {
  var rng = random.new(seed)
  first = rng.between(sample.first, sample.last)
  Range { first, last: min(first + rng.below(most_days), sample.last) }
}

fn compare(sample: Sample, seed: Int, most_days: Int) {
  text = spelling.written(sample, seed)
  schedule = parse.parse(text)
  dates = some_dates(sample, seed, most_days)
  for index, region in sample.regions {
    expect text + listing.text(schedule, dates, region.name)
      == text + expected_listing(sample, dates, index)
  }
}

test "a listing is the model's, minute by minute over a few days" {
  set_time_limit(120s)
  for seed in 0..150 { compare(samples.sample(seed, 1, 25), seed, 4) }
  for seed in 2000..2150 { compare(samples.crowded(seed, 1, 25), seed, 4) }
}

test "a listing is the model's, half hour by half hour over a few weeks" {
  set_time_limit(120s)
  for seed in 1000..1400 { compare(samples.sample(seed, 30, 60), seed, 30) }
  for seed in 3000..3300 { compare(samples.crowded(seed, 30, 60), seed, 30) }
}

test "a listing is the model's when exceptions are for some regions" {
  set_time_limit(120s)
  for seed in 4000..4050 { compare(samples.regional(seed, 1, 25), seed, 4) }
  for seed in 5000..5250 { compare(samples.regional(seed, 30, 60), seed, 30) }
}

test "a listing is the model's when a premiere is in the hours that the clocks skip" {
  set_time_limit(120s)
  for seed in 7000..7100 { compare(samples.overnight(seed, 30, 60), seed, 30) }
}

test "a listing is the model's when live premieres and repeats are excepted in some regions" {
  set_time_limit(120s)
  for seed in 8000..8200 { compare(samples.live(seed, 30, 60), seed, 30) }
}

test "exceptions for other regions change nothing in a region's listing" {
  set_time_limit(120s)
  for seed in 6000..6200 {
    sample = samples.regional(seed, 30, 60)
    dates = Range { first: sample.first, last: sample.last }
    before = parse.parse(spelling.written(sample, seed))
    after = parse.parse(spelling.written(sample.with_exceptions_in([0, 2], seed + 1), seed))
    expect listing.text(after, dates, "B") == listing.text(before, dates, "B")
  }
}

test "the samples reach every kind of line" {
  var text = ""
  for seed in 1000..1100 {
    sample = samples.sample(seed, 30, 60)
    text.add(expected_listing(sample, some_dates(sample, seed, 30), 0))
  }

  for phrase in [
    "show:", "clash:", "closedown:", "gap:", "clock:", "lost:", " episode ", " in\n", " in, ",
    " left\n", ", early\n",
  ] {
    expect text.contains(phrase)
  }
}
