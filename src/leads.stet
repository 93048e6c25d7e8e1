// The first airing of a repeat that's ahead of its premiere. Its lead changes by the same amount
// with each cycle of episodes, so this solves for that airing, and doesn't step to it.
part proofs/leads

import ./airings { Airings }
import ./episodes {
  are_numbered, has_episode, has_start, holds, start_in_order, start_of, starts, starts_at,
}
import ./feed { Entry }
import ./repeats { checked_parts, has_checked_airing, is_ahead, is_checked, is_checked_in }
import ./series { Span, earlier, is_by }

// `premiere` is when the episode's premiere starts, or none if it hasn't by the period's end.
pub data RepeatAhead { episode: Int, instant: Int, premiere: Int? }

// Returns the first time that a repeat is ahead. `premiere` is none if the feed doesn't air it.
pub fn first_ahead(repeat: Entry, premiere: read Entry?) -> RepeatAhead? {
  require repeat.rule.calendar.from is not none
  require if premiere is some(entry) {
    entry.rule.calendar.from is not none and entry.period == repeat.period
  }

  claim if result is some(ahead) { is_ahead(repeat, premiere, ahead.episode, ahead.instant) }
  claim every episode: Int {
    every instant: Int {
      if is_ahead(repeat, premiere, episode, instant) {
        result is some(ahead) and ahead.instant <= instant
      }
    }
  }

  claim if result is some(ahead) {
    every start: Int {
      (ahead.premiere == start)
        == (start < repeat.period.until
          and premiere is some(entry)
          and starts(entry, ahead.episode, start))
    }
  }

  proof episodes.entry_is_numbered(repeat)
  prove every episode: Int {
    every instant: Int {
      is_checked(repeat, episode, instant) == has_checked_airing(repeat, episode, instant)
    }
  } by {
    repeats.checked_as_written(repeat, episode, instant)
  }

  proof if premiere is some(entry) { episodes.entry_is_numbered(entry) }

  premieres = if premiere is some(entry) { entry.placement.airings[..] } else { [] }
  first_airing_ahead(repeat.placement.airings, premieres, repeat.period)
}

// Whether this airing of a repeat starts before any premiere of its episode has.
spec fn is_ahead_of_all(repeat: Airings, premieres: [Airings], episode: Int) -> Bool {
  holds(repeat, episode) and every premiere in premieres {
    if holds(premiere, episode) { starts_at(repeat, episode) < starts_at(premiere, episode) }
  }
}

// Returns the first repeat that airs in the period, and starts before its premiere does.
fn first_airing_ahead(repeats: [Airings], premieres: [Airings], period: Span) -> RepeatAhead? {
  proved require are_numbered(repeats), start_in_order(repeats)
  proved require are_numbered(premieres), start_in_order(premieres)
  claim if result is some(ahead) {
    any repeat in repeats {
      is_checked_in(repeat, ahead.episode, period)
        and is_ahead_of_all(repeat, premieres, ahead.episode)
        and starts_at(repeat, ahead.episode) == ahead.instant
    }
  }

  claim every repeat in repeats {
    every episode: Int {
      if is_checked_in(repeat, episode, period) and is_ahead_of_all(repeat, premieres, episode) {
        result is some(ahead) and ahead.instant <= starts_at(repeat, episode)
      }
    }
  }

  claim if result is some(ahead) {
    every start: Int {
      (ahead.premiere == start)
        == (start < period.until and has_start(premieres, ahead.episode, start))
    }
  }

  in_period = checked_parts(repeats, period)
  episode = try first_episode_ahead(in_period, premieres)
  instant = episodes.start_among(in_period, episode) else panic("the episode is one of the repeats")
  premiere = episodes.start_among(premieres, episode)
  RepeatAhead {
    episode,
    instant,
    premiere: if premiere is some(start) and start < period.until { start } else { none },
  }
}

fn first_episode_ahead(repeats: [Airings], premieres: [Airings]) -> Int? {
  proved require airings.are_in_order(repeats), are_numbered(premieres), start_in_order(premieres)
  proved require every repeat in repeats {
    every episode: Int {
      if holds(repeat, episode) { episode >= 1 }
    }
  }

  claim if result is some(episode) {
    any repeat in repeats { is_ahead_of_all(repeat, premieres, episode) }
  }

  claim every repeat in repeats {
    every episode: Int {
      if is_ahead_of_all(repeat, premieres, episode) { is_by(result, episode) }
    }
  }

  premiered = premieres.sum(each => each.count)
  var found: Int? = none, passed = 0
  for at, repeat in repeats {
    // The premieres that have been passed over ended before any of the remaining repeats begins.
    invariant every i in at..repeats.size { have_ended(premieres, passed, repeats[i].episode) }

    while passed < premieres.size and premieres[passed].last_episode() < repeat.episode {
      passed += 1
    }

    found = earlier(found, first_ahead_of_all(repeat, premieres, passed, premiered))
  }

  found
}

// Whether the first `count` groups end before this episode.
spec fn have_ended(groups: [Airings], count: Int, episode: Int) -> Bool {
  0 <= count <= groups.size
    and every i in 0..count { groups[i].episode_at(groups[i].count - 1) < episode }
}

// Returns the group's first episode that's ahead of its premiere, or has none.
fn first_ahead_of_all(repeat: Airings, premieres: [Airings], passed: Int, premiered: Int) -> Int? {
  proved require are_numbered(premieres), premiered == premieres.sum(each => each.count)
  proved require have_ended(premieres, passed, repeat.episode), start_in_order(premieres)
  proved require every episode: Int {
    if holds(repeat, episode) { episode >= 1 }
  }

  claim if result is some(episode) { is_ahead_of_all(repeat, premieres, episode) }
  claim every episode: Int {
    if is_ahead_of_all(repeat, premieres, episode) { is_by(result, episode) }
  }

  var found: Int? = none
  for at in passed..premieres.size {
    invariant if found is some(episode) { is_ahead_of_all(repeat, premieres, episode) }
    invariant every i in 0..at {
      every episode: Int {
        if is_ahead_of(repeat, premieres[i], episode) { is_by(found, episode) }
      }
    }

    if premieres[at].episode > repeat.last_episode() { break }
    found = earlier(found, first_ahead_of(repeat, premieres[at]))
  }

  earlier(found, episodes.first_episode_after(repeat, premiered))
}

spec fn is_ahead_of(repeat: Airings, premiere: Airings, episode: Int) -> Bool {
  holds(repeat, episode)
    and holds(premiere, episode)
    and starts_at(repeat, episode) < starts_at(premiere, episode)
}

// Returns the first episode that both have, and that `repeat` starts sooner.
fn first_ahead_of(repeat: Airings, premiere: Airings) -> Int? {
  claim if result is some(episode) { is_ahead_of(repeat, premiere, episode) }
  claim every episode: Int {
    if is_ahead_of(repeat, premiere, episode) { is_by(result, episode) }
  }

  // The episodes that both have recur in a cycle, so each in the first cycle stands for the rest.
  first = max(repeat.episode, premiere.episode)
  cycle = repeat.episode_step * premiere.episode_step
  var found: Int? = none
  for offset in 0..cycle {
    invariant every episode: Int {
      if is_ahead_of(repeat, premiere, episode) and (episode - first) % cycle < offset {
        is_by(found, episode)
      }
    }

    found = earlier(found, first_ahead_in_cycles(repeat, premiere, first, offset))
  }

  found
}

// Looks only at episode `first + offset`, and those that are whole cycles after it.
fn first_ahead_in_cycles(repeat: Airings, premiere: Airings, first: Int, offset: Int) -> Int? {
  require first == max(repeat.episode, premiere.episode)
  require 0 <= offset < repeat.episode_step * premiere.episode_step
  claim if result is some(episode) { is_ahead_of(repeat, premiere, episode) }
  claim every episode: Int {
    if is_ahead_of(repeat, premiere, episode)
        and (episode - first) % (repeat.episode_step * premiere.episode_step) == offset {
      is_by(result, episode)
    }
  }

  base = first + offset
  cycle = repeat.episode_step * premiere.episode_step

  // With each cycle, the repeat gains the same number of minutes on the premiere.
  gain = repeat.episode_step * premiere.step - premiere.episode_step * repeat.step
  lag = start_of(repeat, base) - start_of(premiere, base)
  prove every episode: Int {
    if is_ahead_of(repeat, premiere, episode) and (episode - first) % cycle == offset {
      is_after_cycles(episode, base, cycle, (episode - first) / cycle)
        and is_shared(repeat, premiere, base, episode)
        and lag < (episode - first) / cycle * gain
    }
  } by {
    after_cycles(repeat, premiere, base, (episode - first) / cycle, episode, lag, gain)
  }

  if not has_episode(repeat, base) or not has_episode(premiere, base) { return none }
  if lag >= 0 and gain <= 0 { return none }

  needed = if lag < 0 { 0 } else { lag / gain + 1 }
  found = base + needed * cycle
  proof after_cycles(repeat, premiere, base, needed, found, lag, gain)
  prove every episode: Int {
    if is_ahead_of(repeat, premiere, episode) and (episode - first) % cycle == offset {
      found <= episode
    }
  } by {
    fewest_cycles(lag, gain, needed, (episode - first) / cycle, cycle)
  }

  if found <= min(repeat.last_episode(), premiere.last_episode()) { found } else { none }
}
