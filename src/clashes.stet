// Shows that are on one feed at the same time.
part proofs/clashes

import ./airings { Airings }
import ./clocks { ClockTable }
import ./feed { Entry }
import ./schedule { Rule }
import ./series { Span, earlier, is_by }

// Two entries by their positions, and the first minute in which both are on.
pub data Clash { first: Int, second: Int, instant: Int }

// Any declared priority is above none, so only equals are left unsettled.
fn may_overlap(a: Entry, b: Entry) -> Bool { a.rule.priority != b.rule.priority }

pub spec fn collide(entries: [Entry], first: Int, second: Int, minute: Int) -> Bool {
  0 <= first < second < entries.size
    and entries[first].is_on(minute)
    and entries[second].is_on(minute)
    and entries[first].rule.priority == entries[second].rule.priority
}

spec fn has_clash(clashes: [Clash], first: Int, second: Int, minute: Int) -> Bool {
  any clash in clashes {
    clash.first == first and clash.second == second and clash.instant <= minute
  }
}

spec fn are_different_pairs(clashes: [Clash]) -> Bool {
  every j in 0..clashes.size {
    every i in 0..j {
      clashes[i].first != clashes[j].first or clashes[i].second != clashes[j].second
    }
  }
}

pub fn between_shows(entries: [Entry]) -> List<Clash> {
  // Every clash is a real one, and no pair collides before the time that's given for it.
  claim every clash in result { collide(entries, clash.first, clash.second, clash.instant) }
  claim every first: Int {
    every second: Int {
      every minute: Int {
        if collide(entries, first, second, minute) { has_clash(result, first, second, minute) }
      }
    }
  }

  // No pair is listed twice, so the one time that's given for it is its first.
  claim are_different_pairs(result)
  claim every clash in result {
    every minute: Int {
      if collide(entries, clash.first, clash.second, minute) { clash.instant <= minute }
    }
  }

  var clashes = List<Clash>()
  for first, a in entries {
    for second in first + 1..entries.size {
      invariant are_listed_before(entries, clashes, first, second)
      invariant every clash in clashes {
        clash.first < first or clash.first == first and clash.second < second
      }

      b = entries[second]
      if not may_overlap(a, b) and a.lineup.first_overlap(b.lineup) is some(instant) {
        clashes.push(Clash { first, second, instant })
      }
    }
  }

  clashes
}

spec fn are_listed_before(entries: [Entry], clashes: [Clash], row: Int, column: Int) -> Bool {
  every first: Int {
    every second: Int {
      every minute: Int {
        if (first < row or first == row and second < column)
            and collide(entries, first, second, minute) {
          has_clash(clashes, first, second, minute)
        }
      }
    }
  }
}

// Whether the airings of two different dates are both on in this minute of the period.
pub spec fn is_on_twice(entry: Entry, minute: Int) -> Bool {
  opaque
  entry.period.from <= minute < entry.period.until and any first: Int {
    any second: Int {
      first != second
        and entry.rule.is_airing(entry.clock, first, minute)
        and entry.rule.is_airing(entry.clock, second, minute)
    }
  }
}

// Returns the first minute in which a show has begun again before it has ended.
pub fn with_itself(entry: Entry) -> Int? {
  claim if result is some(first) { is_on_twice(entry, first) }
  claim every minute: Int {
    if is_on_twice(entry, minute) { is_by(result, minute) }
  }

  prove every minute: Int {
    is_on_twice(entry, minute)
      == (entry.lineup.covers_twice(minute)
        or has_overrun(entry.placement.airings, entry.period, minute))
  } by {
    ways_to_be_on_twice(entry, minute)
  }

  earlier(entry.lineup.first_inner_overlap(), first_overrun(entry.placement.airings, entry.period))
}

spec fn overruns(all: Airings, minute: Int) -> Bool {
  any index in 0..all.count - 1 {
    all.is_on_at(index, minute) and all.is_on_at(index + 1, minute)
  }
}

spec fn has_overrun(groups: [Airings], period: Span, minute: Int) -> Bool {
  period.from <= minute < period.until and any each in groups { overruns(each, minute) }
}

// Returns the first minute in which an airing runs into the next of its own group.
fn first_overrun(groups: [Airings], period: Span) -> Int? {
  claim if result is some(first) { has_overrun(groups, period, first) }
  claim every minute: Int {
    if has_overrun(groups, period, minute) { is_by(result, minute) }
  }

  var found: Int? = none
  for each in groups {
    if each.count == 1 or each.length <= each.step { continue }
    extra = Airings {
      ..each,
      start: each.start + each.step,
      count: each.count - 1,
      length: each.length - each.step,
    }

    if extra.within(period) is some(series) { found = earlier(found, series.first_minute()) }
  }

  found
}
