// Evenly spaced airings, and the first minute that two such series share. Times are instants:
// minutes since the start of 1970 in UTC.
import ./modular { Walk }

// The minutes from `from` up to `until`, which isn't one of them.
pub data Span { from: Int, until: Int }

pub fn Span.has(self, minute: Int) -> Bool { @from <= minute < @until }

// From the first start to the last end, or none if there are no spans.
pub fn extent(spans: [Span]) -> Span? {
  claim (result is none) == spans.is_empty()
  claim every each in spans {
    result is some(whole) and whole.from <= each.from and each.until <= whole.until
  }

  var whole = try spans.first()
  for each in spans {
    whole = Span { from: min(whole.from, each.from), until: max(whole.until, each.until) }
  }

  whole
}

// The minutes that are in all of the spans, or none if there are no spans.
pub fn intersection(spans: [Span]) -> Span? {
  claim every each in spans {
    result is some(common) and each.from <= common.from and common.until <= each.until
  }

  var common = try spans.first()
  for each in spans {
    common = Span { from: max(common.from, each.from), until: min(common.until, each.until) }
  }

  common
}

// Airings of `length` minutes that start every `step` minutes, one of them at `start`. Only the
// minutes from `from` up to `until` count, so the first and last airings may be cut short.
pub data Series { from: Int, until: Int, start: Int, step: Int, length: Int }
  where step > 0, length > 0

// How long before `minute` the latest airing started.
pub spec fn Series.age(self, minute: Int) -> Int { (minute - @start).floor_mod(@step) }

pub spec fn Series.covers(self, minute: Int) -> Bool {
  @from <= minute < @until and @age(minute) < @length
}

// Whether `found` is a minute that's no later than `minute`.
pub spec fn is_by(found: Int?, minute: Int) -> Bool { found is some(first) and first <= minute }

pub fn earlier(a: Int?, b: Int?) -> Int? {
  claim result == a or result == b
  claim if a is some(minute) { is_by(result, minute) }
  claim if b is some(minute) { is_by(result, minute) }

  if a is some(first) and b is some(second) { min(first, second) } else { a else b }
}

pub fn Series.is_on(self, minute: Int) -> Bool {
  claim result == @covers(minute)

  @from <= minute < @until and (minute - @start).floor_mod(@step) < @length
}

// The first start at or after `minute`, which may be outside the series' range.
fn Series.next_start(self, minute: Int) -> Int {
  claim minute <= result < minute + @step and @age(result) == 0

  minute + (@start - minute).floor_mod(@step)
}

// Returns the first minute that the series covers.
pub fn Series.first_minute(self) -> Int? {
  claim if result is some(first) { @covers(first) }
  claim every minute: Int {
    if @covers(minute) { is_by(result, minute) }
  }

  @first_overlap(self)
}

// Returns the first minute that both series cover.
pub fn Series.first_overlap(self, other: Series) -> Int? {
  claim if result is some(first) { @covers(first) and other.covers(first) }
  claim every minute: Int {
    if @covers(minute) and other.covers(minute) { is_by(result, minute) }
  }

  shared = Span { from: max(@from, other.from), until: min(@until, other.until) }
  if shared.from >= shared.until { return none }
  if @is_on(shared.from) and other.is_on(shared.from) { return shared.from }

  // Any later overlap begins when one of them starts while the other is on.
  first = earlier(@first_start_during(other, shared), other.first_start_during(self, shared))
  prove every minute: Int {
    if @covers(minute) and other.covers(minute) { is_by(first, minute) }
  } by {
    back = min(min(@age(minute), other.age(minute)), minute - shared.from)

    // Both are still on that far back, which is a start or the beginning of what they share.
    age_before(other, minute, back)
    age_before(self, minute, back)  // The same goes for this series.
  }

  first
}

// Two shows that take turns never clash, even if each begins in the very minute that the other
// ends.
pub proof fn back_to_back_is_no_overlap(a: Series, b: Series) {
  require a.step == b.step, b.start == a.start + a.length, a.length + b.length <= a.step
  claim a.first_overlap(b) is none

  if a.first_overlap(b) is some(minute) {
    laps = (minute - a.start).floor_div(a.step) - 1
    modular.whole_laps_change_nothing(a.age(minute) - a.length + a.step, laps, a.step)
  }
}

fn Series.first_start_during(self, other: Series, span: Span) -> Int? {
  claim if result is some(first) {
    span.has(first) and @age(first) == 0 and other.age(first) < other.length
  }

  claim every minute: Int {
    if span.has(minute) and @age(minute) == 0 and other.age(minute) < other.length {
      is_by(result, minute)
    }
  }

  start = @next_start(span.from)
  walk = Walk {
    start: (start - other.start).floor_mod(other.step),
    stride: @step % other.step,
    size: other.step,
    width: other.length,
  }

  prove every minute: Int {
    if span.has(minute) and @age(minute) == 0 and other.age(minute) < other.length {
      strides = (minute - start) / @step
      strides >= 0 and minute == start + strides * @step and walk.lands_after(strides)
    }
  } by {
    walk_follows_starts(self, other, walk, start, (minute - start) / @step)
  }

  strides = try walk.first_landing()
  first = start + strides * @step
  proof walk_follows_starts(self, other, walk, start, strides)

  // Each start that's during `other` is a landing, so it's no earlier than the first.
  prove every minute: Int {
    if span.has(minute) and @age(minute) == 0 and other.age(minute) < other.length {
      first <= minute
    }
  }

  if first < span.until { first } else { none }
}

proof fn age_before(series: Series, minute: Int, back: Int) {
  require 0 <= back <= series.age(minute)
  claim series.age(minute - back) == series.age(minute) - back
}

proof fn walk_follows_starts(series: Series, other: Series, walk: Walk, start: Int, strides: Int) {
  require series.age(start) == 0, walk.start == other.age(start)
  require walk.stride == series.step % other.step,
    walk.size == other.step,
    walk.width == other.length
  claim series.age(start + strides * series.step) == 0
  claim walk.lands_after(strides) == (other.age(start + strides * series.step) < other.length)

  laps = (start - other.start).floor_div(other.step) + strides * (series.step / other.step)
  modular.whole_laps_change_nothing(walk.start + strides * walk.stride, laps, other.step)
}
