// The arithmetic of a repeat's lead.
part of leads

spec fn is_after_cycles(episode: Int, base: Int, cycle: Int, cycles: Int) -> Bool {
  cycles >= 0 and episode == base + cycles * cycle
}

// Whether `base` is in step with these airings' episodes, and they go on as far as `later`.
spec fn reaches(all: Airings, base: Int, later: Int) -> Bool {
  (base - all.episode) % all.episode_step == 0
    and base <= later <= all.episode + (all.count - 1) * all.episode_step
}

spec fn is_shared(repeat: Airings, premiere: Airings, base: Int, later: Int) -> Bool {
  reaches(repeat, base, later) and reaches(premiere, base, later)
}

proof fn after_steps(all: Airings, base: Int, steps: Int, later: Int) {
  require base >= all.episode, steps >= 0, later == base + steps * all.episode_step
  claim episodes.position(all, later) == (base - all.episode) / all.episode_step + steps
  claim holds(all, later) == reaches(all, base, later)
}

proof fn after_cycles(
  repeat: Airings,
  premiere: Airings,
  base: Int,
  cycles: Int,
  later: Int,
  lag: Int,
  gain: Int,
) {
  require base >= max(repeat.episode, premiere.episode)
  require is_after_cycles(later, base, repeat.episode_step * premiere.episode_step, cycles)
  require gain == repeat.episode_step * premiere.step - premiere.episode_step * repeat.step
  require lag
    == repeat.start
      + (base - repeat.episode) / repeat.episode_step * repeat.step
      - (premiere.start + (base - premiere.episode) / premiere.episode_step * premiere.step)
  claim is_ahead_of(repeat, premiere, later)
    == (is_shared(repeat, premiere, base, later) and lag < cycles * gain)

  after_steps(repeat, base, cycles * premiere.episode_step, later)
  after_steps(premiere, base, cycles * repeat.episode_step, later)
}

proof fn fewest_cycles(lag: Int, gain: Int, needed: Int, cycles: Int, cycle: Int) {
  require cycles >= 0, cycle > 0, lag < cycles * gain
  require if lag < 0 { needed == 0 } else { gain > 0 and needed == lag / gain + 1 }
  claim needed * cycle <= cycles * cycle
}
