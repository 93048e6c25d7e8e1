// Airtime that nothing covers.
import ./lineup { Lineup }
import ./modular
import ./series { Series, Span, intersection, is_by }

// Returns the first minute of `period` that no series covers.
//
// It follows the airings from one to the next, but not for long. Those that it has followed repeat
// together, so once they fill a whole cycle, there's no gap until one of their series ends.
pub fn first_silent_minute(lineup: Lineup, period: Span) -> Int? {
  claim if result is some(first) { period.has(first) and not lineup.covers(first) }
  claim every minute: Int {
    if period.has(minute) and not lineup.covers(minute) { is_by(result, minute) }
  }

  var now = period.from, begun = 0, current = List<Series>()
  var followed: Series? = none  // the airings that led up to now, and their repetitions
  while now < period.until {
    invariant period.from <= now and 0 <= begun <= lineup.series.size
    invariant every minute: Int {
      if period.from <= minute < now { lineup.covers(minute) }
    }

    invariant every i in 0..begun {
      lineup.series[i].until <= now or current.has(lineup.series[i])
    }

    invariant if followed is some(run) {
      run.start == run.from and run.from + run.length == now and is_part_of(run, lineup)
    }

    while begun < lineup.series.size and lineup.series[begun].from <= now {
      invariant 0 <= begun <= lineup.series.size
      invariant every each in current { lineup.series.has(each) }
      invariant every i in 0..begun {
        lineup.series[i].until <= now or current.has(lineup.series[i])
      }

      current.push(lineup.series[begun])
      begun += 1
    }

    current.retain(each => each.until > now)

    // Any that's on would do, but the one that goes on longest lets it skip the furthest.
    on_now = current.filter(each => each.is_on(now))
    showing = on_now.max_by(each => each.until) else return now
    rest = rest_of(showing, now)
    run = if followed is some(before) { joined(before, rest) } else { rest }
    prove is_part_of(rest, lineup) and is_part_of(run, lineup)

    now = max(unbroken_until(rest), unbroken_until(run))

    // A cycle is only worth finishing if there's room to repeat it. That also keeps it small.
    is_unfinished = run.length < run.step and now == run.from + run.length
    followed = if is_unfinished and run.from + run.step < run.until { run } else { none }
  }

  none
}

// Returns the first gap, up to the next airing or the end of the period.
pub fn first_gap(lineup: Lineup, period: Span) -> Span? {
  claim every minute: Int {
    if period.has(minute) and not lineup.covers(minute) {
      result is some(gap) and gap.from <= minute
    }
  }

  // Nothing is on in any minute of it, and it lasts until something is.
  claim if result is some(gap) {
    period.from <= gap.from < gap.until <= period.until
      and (gap.until == period.until or lineup.covers(gap.until))
      and every minute in gap.from..gap.until { not lineup.covers(minute) }
  }

  from = try first_silent_minute(lineup, period)
  afterward = Series { from, until: period.until, start: from, step: 1, length: 1 }
  Span { from, until: lineup.first_overlap(Lineup([afterward])) else period.until }
}

// Whether a minute that's in all of the spans is one that no series covers.
pub fn share_a_silent_minute(lineup: Lineup, spans: [Span]) -> Bool {
  claim if result {
    any minute: Int {
      not lineup.covers(minute) and every each in spans { each.has(minute) }
    }
  }

  common = intersection(spans) else return false
  first_silent_minute(lineup, common) is not none
}

spec fn is_part_of(part: Series, lineup: Lineup) -> Bool {
  every minute: Int {
    if part.covers(minute) { lineup.covers(minute) }
  }
}

// What's left at `now` of the airing that's on, and the same part of each later one.
fn rest_of(showing: Series, now: Int) -> Series {
  require showing.is_on(now)
  claim result.from == now and result.start == now and result.until == showing.until
  claim every minute: Int {
    if result.covers(minute) { showing.covers(minute) }
  }

  length = showing.length - (now - showing.start).floor_mod(showing.step)
  rest = Series { ..showing, from: now, start: now, length }
  prove every minute: Int {
    if rest.covers(minute) { showing.covers(minute) }
  } by {
    steps = (now - showing.start).floor_div(showing.step) + (minute - now).floor_div(showing.step)
    prove minute - showing.start == showing.age(now) + rest.age(minute) + steps * showing.step
  }

  rest
}

// Takes an airing of `a` and the airing of `b` that follows it as one, which recurs when both do.
fn joined(a: Series, b: Series) -> Series {
  require a.start == a.from, b.start == b.from, a.from + a.length == b.from
  claim result.start == a.from and result.from == a.from and result.length == a.length + b.length
  claim result.until == min(a.until, b.until)
  claim every minute: Int {
    if result.covers(minute) { a.covers(minute) or b.covers(minute) }
  }

  common = a.step.gcd(b.step)
  step = a.step / common * b.step
  both = Series { ..a, until: min(a.until, b.until), step, length: a.length + b.length }
  prove every minute: Int {
    if both.covers(minute) { a.covers(minute) or b.covers(minute) }
  } by {
    cycles = (minute - a.from).floor_div(step)
    remainder_is_at_most(minute - a.from, both.age(minute), cycles * (b.step / common), a.step)
    remainder_is_at_most(
      minute - b.from,
      both.age(minute) - a.length,
      cycles * (a.step / common),
      b.step,
    )
  }

  both
}

// Where the first silence begins, in a series that begins with an airing.
fn unbroken_until(run: Series) -> Int {
  require run.start == run.from
  claim result
    == if run.length >= run.step { run.until } else { min(run.from + run.length, run.until) }
  claim every minute: Int {
    if run.from <= minute < result { run.covers(minute) }
  }

  if run.length >= run.step { run.until } else { min(run.from + run.length, run.until) }
}

proof fn remainder_is_at_most(total: Int, part: Int, steps: Int, step: Int) {
  require step > 0, total == part + steps * step
  claim if part >= 0 { total.floor_mod(step) <= part }
}
