// Repeats that go out before their premieres. A rule's nth date is its nth episode.
import ./airings { Airings }
import ./modular
import ./series { Span, earlier, is_by }

// `premiere` is when the episode's premiere starts, and is none unless that's within the period.
pub data EarlyRepeat { episode: Int, instant: Int, premiere: Int? }

// Returns the first repeat that starts in the period, and before its premiere does. The premieres
// are in order, and have every episode from the first to the end of the period.
pub fn first_early(repeats: [Airings], premieres: [Airings], period: Span) -> EarlyRepeat? {
  in_period = repeats.filter_map(each => starting_in(each, period)).sorted_by(each => each.episode)
  premiered = premieres.sum(each => each.count)

  var found: Int? = none, passed = 0
  for repeat in in_period {
    while passed < premieres.size and last_episode(premieres[passed]) < repeat.episode {
      passed += 1
    }

    for premiere in premieres[passed..] {
      if premiere.episode > last_episode(repeat) { break }
      found = earlier(found, first_early_episode(repeat, premiere))
    }

    found = earlier(found, first_episode_after(repeat, premiered))
  }

  episode = try found
  instant = start_among(in_period, episode) else panic("the episode is one of the repeats")
  premiere = start_among(premieres, episode)
  EarlyRepeat {
    episode,
    instant,
    premiere: if premiere is some(start) and period.has(start) { start } else { none },
  }
}

fn starting_in(all: Airings, period: Span) -> Airings? {
  before = max((period.from - all.start).ceil_div(all.step), 0)
  count = min((period.until - all.start).ceil_div(all.step), all.count) - before
  if count <= 0 { return none }
  Airings {
    ..all,
    start: all.start + before * all.step,
    count,
    episode: all.episode + before * all.episode_step,
  }
}

fn first_episode_after(all: Airings, episode: Int) -> Int? {
  before = max((episode + 1 - all.episode).ceil_div(all.episode_step), 0)
  if before < all.count { all.episode + before * all.episode_step } else { none }
}

fn start_among(groups: [Airings], episode: Int) -> Int? {
  start_of(try groups.first_where(each => has_episode(each, episode)), episode)
}

fn last_episode(all: Airings) -> Int { all.episode + (all.count - 1) * all.episode_step }

fn has_episode(all: Airings, episode: Int) -> Bool {
  all.episode <= episode <= last_episode(all) and (episode - all.episode) % all.episode_step == 0
}

fn start_of(all: Airings, episode: Int) -> Int {
  all.start + (episode - all.episode) / all.episode_step * all.step
}

// How many airings come before this episode's.
spec fn position(all: Airings, episode: Int) -> Int {
  (episode - all.episode).floor_div(all.episode_step)
}

spec fn airs(all: Airings, episode: Int) -> Bool {
  0 <= position(all, episode) < all.count
    and episode == all.episode + position(all, episode) * all.episode_step
}

spec fn is_early(repeat: Airings, premiere: Airings, episode: Int) -> Bool {
  airs(repeat, episode)
    and airs(premiere, episode)
    and repeat.start + position(repeat, episode) * repeat.step
      < premiere.start + position(premiere, episode) * premiere.step
}

// Returns the first episode that both have, and that `repeat` starts sooner.
fn first_early_episode(repeat: Airings, premiere: Airings) -> Int? {
  claim if result is some(episode) { is_early(repeat, premiere, episode) }
  claim every episode: Int {
    if is_early(repeat, premiere, episode) { is_by(result, episode) }
  }

  // The episodes that both have recur in a cycle, so each in the first cycle stands for the rest.
  first = max(repeat.episode, premiere.episode)
  cycle = repeat.episode_step * premiere.episode_step
  var found: Int? = none
  for offset in 0..cycle {
    invariant every episode: Int {
      if is_early(repeat, premiere, episode) and (episode - first) % cycle < offset {
        is_by(found, episode)
      }
    }

    found = earlier(found, first_early_in_cycles(repeat, premiere, first, offset))
  }

  found
}

// Looks only at episode `first + offset`, and those that are whole cycles after it.
fn first_early_in_cycles(repeat: Airings, premiere: Airings, first: Int, offset: Int) -> Int? {
  require first == max(repeat.episode, premiere.episode)
  require 0 <= offset < repeat.episode_step * premiere.episode_step
  claim if result is some(episode) { is_early(repeat, premiere, episode) }
  claim every episode: Int {
    if is_early(repeat, premiere, episode)
        and (episode - first) % (repeat.episode_step * premiere.episode_step) == offset {
      is_by(result, episode)
    }
  }

  base = first + offset
  cycle = repeat.episode_step * premiere.episode_step

  // With each cycle, the repeat gains the same number of minutes on the premiere.
  gain = repeat.episode_step * premiere.step - premiere.episode_step * repeat.step
  lag = start_of(repeat, base) - start_of(premiere, base)
  prove every episode: Int {
    if is_early(repeat, premiere, episode) and (episode - first) % cycle == offset {
      is_after_cycles(episode, base, cycle, (episode - first) / cycle)
        and is_shared(repeat, premiere, base, episode)
        and lag < (episode - first) / cycle * gain
    }
  } by {
    after_cycles(repeat, premiere, base, (episode - first) / cycle, episode, lag, gain)
  }

  if not has_episode(repeat, base) or not has_episode(premiere, base) { return none }
  if lag >= 0 and gain <= 0 { return none }

  needed = if lag < 0 { 0 } else { lag / gain + 1 }
  early = base + needed * cycle
  proof after_cycles(repeat, premiere, base, needed, early, lag, gain)
  prove every episode: Int {
    if is_early(repeat, premiere, episode) and (episode - first) % cycle == offset {
      early <= episode
    }
  } by {
    fewest_cycles(lag, gain, needed, (episode - first) / cycle, cycle)
  }

  if early <= min(last_episode(repeat), last_episode(premiere)) { early } else { none }
}

spec fn is_after_cycles(episode: Int, base: Int, cycle: Int, cycles: Int) -> Bool {
  cycles >= 0 and episode == base + cycles * cycle
}

// Whether `base` is in step with these airings' episodes, and they go on as far as `later`.
spec fn reaches(all: Airings, base: Int, later: Int) -> Bool {
  (base - all.episode) % all.episode_step == 0
    and base <= later <= all.episode + (all.count - 1) * all.episode_step
}

spec fn is_shared(repeat: Airings, premiere: Airings, base: Int, later: Int) -> Bool {
  reaches(repeat, base, later) and reaches(premiere, base, later)
}

proof fn after_steps(all: Airings, base: Int, steps: Int, later: Int) {
  require base >= all.episode, steps >= 0, later == base + steps * all.episode_step
  claim position(all, later) == (base - all.episode) / all.episode_step + steps
  claim airs(all, later) == reaches(all, base, later)
}

proof fn after_cycles(
  repeat: Airings,
  premiere: Airings,
  base: Int,
  cycles: Int,
  later: Int,
  lag: Int,
  gain: Int,
) {
  require base >= max(repeat.episode, premiere.episode)
  require is_after_cycles(later, base, repeat.episode_step * premiere.episode_step, cycles)
  require gain == repeat.episode_step * premiere.step - premiere.episode_step * repeat.step
  require lag
    == repeat.start
      + (base - repeat.episode) / repeat.episode_step * repeat.step
      - (premiere.start + (base - premiere.episode) / premiere.episode_step * premiere.step)
  claim is_early(repeat, premiere, later)
    == (is_shared(repeat, premiere, base, later) and lag < cycles * gain)

  after_steps(repeat, base, cycles * premiere.episode_step, later)
  after_steps(premiere, base, cycles * repeat.episode_step, later)
}

proof fn fewest_cycles(lag: Int, gain: Int, needed: Int, cycles: Int, cycle: Int) {
  require cycles >= 0, cycle > 0, lag < cycles * gain
  require if lag < 0 { needed == 0 } else { gain > 0 and needed == lag / gain + 1 }
  claim needed * cycle <= cycles * cycle
}
