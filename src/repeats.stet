// Repeats that go out before their premieres.
part unaired_premieres, proofs/repeats

import ./airings { Airings }
import ./calendar
import ./episodes {
  are_numbered, has_episode, has_start, has_started, holds, start_in_order, start_of, starts,
  starts_at,
}
import ./feed { Entry, Feed, is_date_of, slot_is_as_written }
import ./range_set { Range, RangeSet }
import ./rivals { Rivals, is_displaced, is_lost_slot, is_unaired, is_unaired_slot }
import ./series { Span, earlier, is_by }
import ./slots { Slot }

// `premiere` is when the episode's premiere starts, or none if it hasn't by the period's end.
pub data RepeatAhead { episode: Int, instant: Int, premiere: Int? }

// Whether this episode starts at this instant, does so in the period or runs into it, and isn't
// blacked out. It's checked even if none of it goes out, because it's lost or the clock skips it.
pub spec fn is_checked(entry: Entry, episode: Int, instant: Int) -> Bool {
  opaque

  claim if result { instant < entry.period.until }

  instant < entry.period.until and any date: Int {
    is_date_of(entry, episode, date)
      and not entry.rule.is_blacked_out(date)
      and entry.rule.start_on(entry.clock, date) == instant
      and (instant >= entry.period.from or entry.rule.end_on(entry.clock, date) > entry.period.from)
  }
}

// Whether a checked airing of the repeat starts at this instant, when its premiere hasn't.
pub spec fn is_ahead(repeat: Entry, premiere: Entry?, episode: Int, instant: Int) -> Bool {
  is_checked(repeat, episode, instant)
    and not (premiere is some(entry) and has_started(entry, episode, instant))
}

pub spec fn is_early(feed: Feed, show: Entry, episode: Int, instant: Int) -> Bool {
  name = show.rule.repeat_of else return false
  premiere = feed.shows.first_where(each => each.rule.name == name)
  is_ahead(show, premiere, episode, instant)
    or premiere is some(entry) and has_unaired_premiere(feed.shows, show, entry, episode, instant)
}

// Returns the first time that a repeat is ahead. `premiere` is none if the feed doesn't air it.
pub fn first_ahead(repeat: Entry, premiere: read Entry?) -> RepeatAhead? {
  require repeat.rule.calendar.from is not none
  require if premiere is some(entry) {
    entry.rule.calendar.from is not none and entry.period == repeat.period
  }

  claim if result is some(ahead) { is_ahead(repeat, premiere, ahead.episode, ahead.instant) }
  claim every episode: Int {
    every instant: Int {
      if is_ahead(repeat, premiere, episode, instant) {
        result is some(ahead) and ahead.instant <= instant
      }
    }
  }

  claim if result is some(ahead) {
    every start: Int {
      (ahead.premiere == start)
        == (start < repeat.period.until
          and premiere is some(entry)
          and starts(entry, ahead.episode, start))
    }
  }

  proof episodes.entry_is_numbered(repeat)
  prove every episode: Int {
    every instant: Int {
      is_checked(repeat, episode, instant) == has_checked_airing(repeat, episode, instant)
    }
  } by {
    checked_as_written(repeat, episode, instant)
  }

  proof if premiere is some(entry) { episodes.entry_is_numbered(entry) }

  premieres = if premiere is some(entry) { entry.placement.airings[..] } else { [] }
  first_airing_ahead(repeat.placement.airings, premieres, repeat.period)
}

// Whether this airing of a repeat starts before any premiere of its episode has.
spec fn is_ahead_of_all(repeat: Airings, premieres: [Airings], episode: Int) -> Bool {
  holds(repeat, episode) and every premiere in premieres {
    if holds(premiere, episode) { starts_at(repeat, episode) < starts_at(premiere, episode) }
  }
}

spec fn is_checked_in(all: Airings, episode: Int, period: Span) -> Bool {
  start = starts_at(all, episode)
  holds(all, episode)
    and not all.is_blacked_out
    and start < period.until
    and (start >= period.from or start + all.length > period.from)
}

// Returns the first repeat that airs in the period, and starts before its premiere does.
fn first_airing_ahead(repeats: [Airings], premieres: [Airings], period: Span) -> RepeatAhead? {
  proved require are_numbered(repeats), start_in_order(repeats)
  proved require are_numbered(premieres), start_in_order(premieres)
  claim if result is some(ahead) {
    any repeat in repeats {
      is_checked_in(repeat, ahead.episode, period)
        and is_ahead_of_all(repeat, premieres, ahead.episode)
        and starts_at(repeat, ahead.episode) == ahead.instant
    }
  }

  claim every repeat in repeats {
    every episode: Int {
      if is_checked_in(repeat, episode, period) and is_ahead_of_all(repeat, premieres, episode) {
        result is some(ahead) and ahead.instant <= starts_at(repeat, episode)
      }
    }
  }

  claim if result is some(ahead) {
    every start: Int {
      (ahead.premiere == start)
        == (start < period.until and has_start(premieres, ahead.episode, start))
    }
  }

  in_period = checked_parts(repeats, period)
  episode = try first_episode_ahead(in_period, premieres)
  instant = episodes.start_among(in_period, episode) else panic("the episode is one of the repeats")
  premiere = episodes.start_among(premieres, episode)
  RepeatAhead {
    episode,
    instant,
    premiere: if premiere is some(start) and start < period.until { start } else { none },
  }
}

fn first_episode_ahead(repeats: [Airings], premieres: [Airings]) -> Int? {
  proved require airings.are_in_order(repeats), are_numbered(premieres), start_in_order(premieres)
  proved require every repeat in repeats {
    every episode: Int {
      if holds(repeat, episode) { episode >= 1 }
    }
  }

  claim if result is some(episode) {
    any repeat in repeats { is_ahead_of_all(repeat, premieres, episode) }
  }

  claim every repeat in repeats {
    every episode: Int {
      if is_ahead_of_all(repeat, premieres, episode) { is_by(result, episode) }
    }
  }

  premiered = premieres.sum(each => each.count)
  var found: Int? = none, passed = 0
  for at, repeat in repeats {
    // The premieres that have been passed over ended before any of the remaining repeats begins.
    invariant every i in at..repeats.size { have_ended(premieres, passed, repeats[i].episode) }

    while passed < premieres.size and premieres[passed].last_episode() < repeat.episode {
      passed += 1
    }

    found = earlier(found, first_ahead_of_all(repeat, premieres, passed, premiered))
  }

  found
}

// Whether the first `count` groups end before this episode.
spec fn have_ended(groups: [Airings], count: Int, episode: Int) -> Bool {
  0 <= count <= groups.size
    and every i in 0..count { groups[i].episode_at(groups[i].count - 1) < episode }
}

// Returns the group's first episode that's ahead of its premiere, or has none.
fn first_ahead_of_all(repeat: Airings, premieres: [Airings], passed: Int, premiered: Int) -> Int? {
  proved require are_numbered(premieres), premiered == premieres.sum(each => each.count)
  proved require have_ended(premieres, passed, repeat.episode), start_in_order(premieres)
  proved require every episode: Int {
    if holds(repeat, episode) { episode >= 1 }
  }

  claim if result is some(episode) { is_ahead_of_all(repeat, premieres, episode) }
  claim every episode: Int {
    if is_ahead_of_all(repeat, premieres, episode) { is_by(result, episode) }
  }

  var found: Int? = none
  for at in passed..premieres.size {
    invariant if found is some(episode) { is_ahead_of_all(repeat, premieres, episode) }
    invariant every i in 0..at {
      every episode: Int {
        if is_ahead_of(repeat, premieres[i], episode) { is_by(found, episode) }
      }
    }

    if premieres[at].episode > repeat.last_episode() { break }
    found = earlier(found, first_ahead_of(repeat, premieres[at]))
  }

  earlier(found, episodes.first_episode_after(repeat, premiered))
}

// Whether `part` is those of these airings that start in the period or run into it, and aren't
// blacked out.
spec fn is_checked_part(part: Airings, all: Airings, period: Span) -> Bool {
  every episode: Int {
    holds(part, episode) == is_checked_in(all, episode, period)
      and starts_at(part, episode) == starts_at(all, episode)
  }
}

fn checked_parts(groups: [Airings], period: Span) -> List<Airings> {
  claim airings.are_in_order(result)
  claim every part in result {
    any all in groups { is_checked_part(part, all, period) }
  }

  claim every all in groups {
    every episode: Int {
      if is_checked_in(all, episode, period) {
        any part in result { is_checked_part(part, all, period) }
      }
    }
  }

  groups.filter_map(each => checked_part(each, period)).sorted_by(each => each.episode)
}

fn checked_part(all: Airings, period: Span) -> Airings? {
  claim if result is some(part) { is_checked_part(part, all, period) }
  claim every episode: Int {
    if is_checked_in(all, episode, period) { result is not none }
  }

  if all.is_blacked_out { return none }
  earliest_start = period.from - max(all.length - 1, 0)
  before = max((earliest_start - all.start).ceil_div(all.step), 0)
  count = min((period.until - all.start).ceil_div(all.step), all.count) - before
  prove every index in 0..all.count {
    (earliest_start <= all.start_at(index) < period.until) == (before <= index < before + count)
  }

  if count <= 0 { return none }
  part = all.part(before, count)
  prove every episode: Int {
    holds(part, episode) == is_checked_in(all, episode, period)
      and starts_at(part, episode) == starts_at(all, episode)
  } by {
    episodes.positions_shift(all, part, before, episode)
  }

  part
}

spec fn is_ahead_of(repeat: Airings, premiere: Airings, episode: Int) -> Bool {
  holds(repeat, episode)
    and holds(premiere, episode)
    and starts_at(repeat, episode) < starts_at(premiere, episode)
}

// Returns the first episode that both have, and that `repeat` starts sooner.
fn first_ahead_of(repeat: Airings, premiere: Airings) -> Int? {
  claim if result is some(episode) { is_ahead_of(repeat, premiere, episode) }
  claim every episode: Int {
    if is_ahead_of(repeat, premiere, episode) { is_by(result, episode) }
  }

  // The episodes that both have recur in a cycle, so each in the first cycle stands for the rest.
  first = max(repeat.episode, premiere.episode)
  cycle = repeat.episode_step * premiere.episode_step
  var found: Int? = none
  for offset in 0..cycle {
    invariant every episode: Int {
      if is_ahead_of(repeat, premiere, episode) and (episode - first) % cycle < offset {
        is_by(found, episode)
      }
    }

    found = earlier(found, first_ahead_in_cycles(repeat, premiere, first, offset))
  }

  found
}

// Looks only at episode `first + offset`, and those that are whole cycles after it.
fn first_ahead_in_cycles(repeat: Airings, premiere: Airings, first: Int, offset: Int) -> Int? {
  require first == max(repeat.episode, premiere.episode)
  require 0 <= offset < repeat.episode_step * premiere.episode_step
  claim if result is some(episode) { is_ahead_of(repeat, premiere, episode) }
  claim every episode: Int {
    if is_ahead_of(repeat, premiere, episode)
        and (episode - first) % (repeat.episode_step * premiere.episode_step) == offset {
      is_by(result, episode)
    }
  }

  base = first + offset
  cycle = repeat.episode_step * premiere.episode_step

  // With each cycle, the repeat gains the same number of minutes on the premiere.
  gain = repeat.episode_step * premiere.step - premiere.episode_step * repeat.step
  lag = start_of(repeat, base) - start_of(premiere, base)
  prove every episode: Int {
    if is_ahead_of(repeat, premiere, episode) and (episode - first) % cycle == offset {
      is_after_cycles(episode, base, cycle, (episode - first) / cycle)
        and is_shared(repeat, premiere, base, episode)
        and lag < (episode - first) / cycle * gain
    }
  } by {
    after_cycles(repeat, premiere, base, (episode - first) / cycle, episode, lag, gain)
  }

  if not has_episode(repeat, base) or not has_episode(premiere, base) { return none }
  if lag >= 0 and gain <= 0 { return none }

  needed = if lag < 0 { 0 } else { lag / gain + 1 }
  found = base + needed * cycle
  proof after_cycles(repeat, premiere, base, needed, found, lag, gain)
  prove every episode: Int {
    if is_ahead_of(repeat, premiere, episode) and (episode - first) % cycle == offset {
      found <= episode
    }
  } by {
    fewest_cycles(lag, gain, needed, (episode - first) / cycle, cycle)
  }

  if found <= min(repeat.last_episode(), premiere.last_episode()) { found } else { none }
}
