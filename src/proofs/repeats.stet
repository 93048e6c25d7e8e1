// The arithmetic of a repeat's lead, and why its checked airings are those that its rule gives.
part of repeats

spec fn is_after_cycles(episode: Int, base: Int, cycle: Int, cycles: Int) -> Bool {
  cycles >= 0 and episode == base + cycles * cycle
}

// Whether `base` is in step with these airings' episodes, and they go on as far as `later`.
spec fn reaches(all: Airings, base: Int, later: Int) -> Bool {
  (base - all.episode) % all.episode_step == 0
    and base <= later <= all.episode + (all.count - 1) * all.episode_step
}

spec fn is_shared(repeat: Airings, premiere: Airings, base: Int, later: Int) -> Bool {
  reaches(repeat, base, later) and reaches(premiere, base, later)
}

proof fn after_steps(all: Airings, base: Int, steps: Int, later: Int) {
  require base >= all.episode, steps >= 0, later == base + steps * all.episode_step
  claim episodes.position(all, later) == (base - all.episode) / all.episode_step + steps
  claim holds(all, later) == reaches(all, base, later)
}

proof fn after_cycles(
  repeat: Airings,
  premiere: Airings,
  base: Int,
  cycles: Int,
  later: Int,
  lag: Int,
  gain: Int,
) {
  require base >= max(repeat.episode, premiere.episode)
  require is_after_cycles(later, base, repeat.episode_step * premiere.episode_step, cycles)
  require gain == repeat.episode_step * premiere.step - premiere.episode_step * repeat.step
  require lag
    == repeat.start
      + (base - repeat.episode) / repeat.episode_step * repeat.step
      - (premiere.start + (base - premiere.episode) / premiere.episode_step * premiere.step)
  claim is_ahead_of(repeat, premiere, later)
    == (is_shared(repeat, premiere, base, later) and lag < cycles * gain)

  after_steps(repeat, base, cycles * premiere.episode_step, later)
  after_steps(premiere, base, cycles * repeat.episode_step, later)
}

proof fn fewest_cycles(lag: Int, gain: Int, needed: Int, cycles: Int, cycle: Int) {
  require cycles >= 0, cycle > 0, lag < cycles * gain
  require if lag < 0 { needed == 0 } else { gain > 0 and needed == lag / gain + 1 }
  claim needed * cycle <= cycles * cycle
}

spec fn has_checked_airing(entry: Entry, episode: Int, instant: Int) -> Bool {
  any each in entry.placement.airings {
    is_checked_in(each, episode, entry.period) and starts_at(each, episode) == instant
  }
}

proof fn checked_as_written(entry: Entry, episode: Int, instant: Int) {
  require entry.rule.calendar.from is not none
  claim is_checked(entry, episode, instant) == has_checked_airing(entry, episode, instant)

  episodes.episode_is_placed(entry, episode)
  dates = entry.placement.dates
  prove every each in entry.placement.airings {
    if holds(each, episode) {
      starts_at(each, episode) + each.length == entry.rule.end_on(entry.clock, dates[episode - 1])
        and each.is_blacked_out == entry.rule.is_blacked_out(dates[episode - 1])
    }
  } by {
    episodes.episode_is_on_its_date(each, entry, episode)
  }

  prove every date: Int {
    if is_date_of(entry, episode, date)
        and entry.rule.start_on(entry.clock, date) < entry.period.until {
      1 <= episode <= dates.size and dates[episode - 1] == date
    }
  }
}

proof fn unaired_date_has_a_slot(rivals: Rivals, entry: Entry, episode: Int, instant: Int) {
  require entry.rule.calendar.from is not none
  require instant <= entry.period.until, has_started(entry, episode, instant)
  require is_unaired_episode(rivals.shows, entry, episode)

  claim has_unaired_slot(rivals.shows, entry, entry.placement.airings, episode)

  episodes.starts_as_written(entry, episode, instant)
  prove every each in entry.placement.airings {
    every date: Int {
      if holds(each, episode)
          and starts_at(each, episode) <= instant
          and is_date_of(entry, episode, date)
          and is_unaired(rivals.shows, entry, date) {
        has_unaired_slot(rivals.shows, entry, entry.placement.airings, episode)
      }
    }
  } by {
    episodes.airing_is_a_slot(each, episode)
    slot = Slot { episode, from: starts_at(each, episode), length: each.length }
    slot_is_as_written(entry, slot)
    calendar.episode_has_one_date(entry.rule.calendar, date, entry.placement.dates[episode - 1])
  }
}
