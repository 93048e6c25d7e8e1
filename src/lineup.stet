// Several series of airings, and the first minute at which any of them overlap.
import ./series { Series, Span, earlier, is_by }

pub type Lineup { pub readonly series: List<Series> }
  claim every j in 0..@series.size {
    every i in 0..j { @series[i].from <= @series[j].from }
  }

pub fn Lineup.new(series: [Series]) -> Lineup {
  claim is_permutation(result.series, series)

  Lineup { series: series.sorted_by(each => each.from) }
}

pub spec fn Lineup.covers(self, minute: Int) -> Bool {
  any each in @series { each.covers(minute) }
}

// Leaves out the series that end before the span, or begin after it.
pub fn Lineup.near(self, span: Span) -> Lineup {
  claim every minute in span.from..span.until { result.covers(minute) == @covers(minute) }

  Lineup { series: @series.filter(each => each.from < span.until and each.until > span.from) }
}

// Returns the first minute that both lineups cover.
pub fn Lineup.first_overlap(self, other: Lineup) -> Int? {
  claim if result is some(first) { @covers(first) and other.covers(first) }
  claim every minute: Int {
    if @covers(minute) and other.covers(minute) { is_by(result, minute) }
  }

  var found: Int? = none, ended = 0
  for at, mine in @series {
    // The series that have been passed over ended before any of the remaining ones begins.
    invariant every i in at..@series.size {
      every j in 0..ended { other.series[j].until <= @series[i].from }
    }

    invariant every minute: Int {
      every i in 0..at {
        if @series[i].covers(minute) and other.covers(minute) { is_by(found, minute) }
      }
    }

    if found is some(first) and first <= mine.from { break }
    while ended < other.series.size and other.series[ended].until <= mine.from {
      invariant every j in 0..ended { other.series[j].until <= mine.from }

      ended += 1
    }

    found = earlier(found, other.first_overlap_from(ended, mine))
  }

  found
}

pub spec fn Lineup.covers_twice(self, minute: Int) -> Bool {
  any i in 0..@series.size { @series[i].covers(minute) and @covers_from(i + 1, minute) }
}

// Returns the first minute that two of the lineup's own series cover.
pub fn Lineup.first_inner_overlap(self) -> Int? {
  claim if result is some(first) { @covers_twice(first) }
  claim every minute: Int {
    if @covers_twice(minute) { is_by(result, minute) }
  }

  var found: Int? = none
  for at, each in @series {
    if found is some(first) and first <= each.from { break }
    found = earlier(found, @first_overlap_from(at + 1, each))
  }

  found
}

spec fn Lineup.covers_from(self, index: Int, minute: Int) -> Bool {
  any j in max(index, 0)..@series.size { @series[j].covers(minute) }
}

// Compares `other` with the series from `index` on, until they begin too late to matter.
fn Lineup.first_overlap_from(self, index: Int, other: Series) -> Int? {
  require 0 <= index <= @series.size
  claim if result is some(first) { other.covers(first) and @covers_from(index, first) }
  claim every minute: Int {
    if other.covers(minute) and @covers_from(index, minute) { is_by(result, minute) }
  }

  var found: Int? = none
  for at in index..@series.size {
    if @series[at].from >= (found else other.until) { break }
    found = earlier(found, other.first_overlap(@series[at]))
  }

  found
}
