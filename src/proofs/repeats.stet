// The arithmetic of a repeat's lead, and why an entry's groups number its episodes.
part of repeats

proof fn positions_shift(all: Airings, part: Airings, before: Int, episode: Int) {
  require before >= 0,
    before + part.count <= all.count,
    part.step == all.step,
    part.episode_step == all.episode_step
  require part.start == all.start_at(before), part.episode == all.episode_at(before)
  claim holds(part, episode)
    == (holds(all, episode) and before <= position(all, episode) < before + part.count)
  claim starts_at(part, episode) == starts_at(all, episode)

  prove position(part, episode) == position(all, episode) - before
}

spec fn is_after_cycles(episode: Int, base: Int, cycle: Int, cycles: Int) -> Bool {
  cycles >= 0 and episode == base + cycles * cycle
}

// Whether `base` is in step with these airings' episodes, and they go on as far as `later`.
spec fn reaches(all: Airings, base: Int, later: Int) -> Bool {
  (base - all.episode) % all.episode_step == 0
    and base <= later <= all.episode + (all.count - 1) * all.episode_step
}

spec fn is_shared(repeat: Airings, premiere: Airings, base: Int, later: Int) -> Bool {
  reaches(repeat, base, later) and reaches(premiere, base, later)
}

proof fn after_steps(all: Airings, base: Int, steps: Int, later: Int) {
  require base >= all.episode, steps >= 0, later == base + steps * all.episode_step
  claim position(all, later) == (base - all.episode) / all.episode_step + steps
  claim holds(all, later) == reaches(all, base, later)
}

proof fn after_cycles(
  repeat: Airings,
  premiere: Airings,
  base: Int,
  cycles: Int,
  later: Int,
  lag: Int,
  gain: Int,
) {
  require base >= max(repeat.episode, premiere.episode)
  require is_after_cycles(later, base, repeat.episode_step * premiere.episode_step, cycles)
  require gain == repeat.episode_step * premiere.step - premiere.episode_step * repeat.step
  require lag
    == repeat.start
      + (base - repeat.episode) / repeat.episode_step * repeat.step
      - (premiere.start + (base - premiere.episode) / premiere.episode_step * premiere.step)
  claim is_ahead_of(repeat, premiere, later)
    == (is_shared(repeat, premiere, base, later) and lag < cycles * gain)

  after_steps(repeat, base, cycles * premiere.episode_step, later)
  after_steps(premiere, base, cycles * repeat.episode_step, later)
}

proof fn fewest_cycles(lag: Int, gain: Int, needed: Int, cycles: Int, cycle: Int) {
  require cycles >= 0, cycle > 0, lag < cycles * gain
  require if lag < 0 { needed == 0 } else { gain > 0 and needed == lag / gain + 1 }
  claim needed * cycle <= cycles * cycle
}

proof fn episode_is_on_its_date(all: Airings, entry: Entry, episode: Int) {
  spec dates = entry.placement.dates

  require all.follows(entry.rule, entry.clock, dates)

  claim holds(all, episode) == all.has(episode)
  claim if holds(all, episode) { is_start_of(entry, episode, starts_at(all, episode)) }
  claim if holds(all, episode) {
    starts_at(all, episode) + all.length == entry.rule.end_on(entry.clock, dates[episode - 1])
      and all.is_blacked_out == entry.rule.is_blacked_out(dates[episode - 1])
  }

  unfold starts_at(all, episode)
}

spec fn is_start_of(entry: Entry, episode: Int, instant: Int) -> Bool {
  1 <= episode <= entry.placement.dates.size
    and instant == entry.rule.start_on(entry.clock, entry.placement.dates[episode - 1])
}

proof fn episode_is_placed(entry: Entry, episode: Int) {
  spec groups = entry.placement.airings
  claim (any each in groups { holds(each, episode) })
    == (1 <= episode <= entry.placement.dates.size)
  claim every each in groups {
    if holds(each, episode) { is_start_of(entry, episode, starts_at(each, episode)) }
  }

  prove every each in groups {
    holds(each, episode) == each.has(episode)
      and if holds(each, episode) { is_start_of(entry, episode, starts_at(each, episode)) }
  } by {
    episode_is_on_its_date(each, entry, episode)
  }

  if 1 <= episode <= entry.placement.dates.size {
    airings.some_group_has(groups, entry.rule, entry.clock, entry.placement.dates, episode)
  }
}

proof fn starts_keep_order(entry: Entry, episode: Int, start: Int, later: Int, later_start: Int) {
  require is_start_of(entry, episode, start),
    is_start_of(entry, later, later_start),
    episode <= later
  claim start <= later_start

  dates = entry.placement.dates
  clocks.keeps_order(
    entry.clock,
    dates[episode - 1] * day + entry.rule.start,
    dates[later - 1] * day + entry.rule.start,
  )
}

spec fn starts_agree(entry: Entry, episode: Int, instant: Int) -> Bool {
  groups = entry.placement.airings
  if entry.rule.calendar.from is not none and instant <= entry.period.until {
    starts(entry, episode, instant) == has_start(groups, episode, instant)
      and has_started(entry, episode, instant)
        == any each in groups { holds(each, episode) and starts_at(each, episode) <= instant }
  } else {
    true
  }
}

proof fn starts_as_written(entry: Entry, episode: Int, instant: Int) {
  claim starts_agree(entry, episode, instant)

  episode_is_placed(entry, episode)
  dates = entry.placement.dates
  if entry.rule.calendar.from is not none and instant <= entry.period.until {
    prove every date: Int {
      if is_date_of(entry, episode, date) and entry.rule.start_on(entry.clock, date) <= instant {
        1 <= episode <= dates.size and dates[episode - 1] == date
      }
    }
  }
}

spec fn has_checked_airing(entry: Entry, episode: Int, instant: Int) -> Bool {
  any each in entry.placement.airings {
    is_checked_in(each, episode, entry.period) and starts_at(each, episode) == instant
  }
}

proof fn checked_as_written(entry: Entry, episode: Int, instant: Int) {
  require entry.rule.calendar.from is not none
  claim is_checked(entry, episode, instant) == has_checked_airing(entry, episode, instant)

  episode_is_placed(entry, episode)
  dates = entry.placement.dates
  prove every each in entry.placement.airings {
    if holds(each, episode) {
      starts_at(each, episode) + each.length == entry.rule.end_on(entry.clock, dates[episode - 1])
        and each.is_blacked_out == entry.rule.is_blacked_out(dates[episode - 1])
    }
  } by {
    episode_is_on_its_date(each, entry, episode)
  }

  prove every date: Int {
    if is_date_of(entry, episode, date)
        and entry.rule.start_on(entry.clock, date) < entry.period.until {
      1 <= episode <= dates.size and dates[episode - 1] == date
    }
  }
}

proof fn entry_is_numbered(entry: Entry) {
  spec groups = entry.placement.airings
  claim every episode: Int {
    every instant: Int { starts_agree(entry, episode, instant) }
  } by {
    starts_as_written(entry, episode, instant)
  }

  claim are_numbered(groups) by {
    prove every episode: Int {
      (any each in groups { holds(each, episode) }) == (1 <= episode <= entry.placement.dates.size)
    } by {
      episode_is_placed(entry, episode)
    }
  }

  claim start_in_order(groups) by {
    prove every a in groups {
      every b in groups {
        every episode: Int {
          every later: Int {
            if holds(a, episode) and holds(b, later) and episode <= later {
              starts_at(a, episode) <= starts_at(b, later)
            }
          }
        }
      }
    } by {
      episode_is_placed(entry, episode)
      episode_is_placed(entry, later)
      starts_keep_order(entry, episode, starts_at(a, episode), later, starts_at(b, later))
    }
  }
}

proof fn airing_is_a_slot(all: Airings, episode: Int) {
  require holds(all, episode)
  claim starts_at(all, episode) >= all.start
  claim every slot: Slot {
    if slot.episode == episode
        and slot.from == starts_at(all, episode)
        and slot.length == all.length {
      slot.is_in(all)
    }
  }
}

proof fn unaired_date_has_a_slot(rivals: Rivals, entry: Entry, episode: Int, instant: Int) {
  require entry.rule.calendar.from is not none
  require instant <= entry.period.until, has_started(entry, episode, instant)
  require is_unaired_episode(rivals.shows, entry, episode)

  claim has_unaired_slot(rivals.shows, entry, entry.placement.airings, episode)

  starts_as_written(entry, episode, instant)
  prove every each in entry.placement.airings {
    every date: Int {
      if holds(each, episode)
          and starts_at(each, episode) <= instant
          and is_date_of(entry, episode, date)
          and is_unaired(rivals.shows, entry, date) {
        has_unaired_slot(rivals.shows, entry, entry.placement.airings, episode)
      }
    }
  } by {
    airing_is_a_slot(each, episode)
    slot = Slot { episode, from: starts_at(each, episode), length: each.length }
    slot_is_as_written(entry, slot)
    calendar.episode_has_one_date(entry.rule.calendar, date, entry.placement.dates[episode - 1])
  }
}

pub proof fn unaired_unless_it_goes_out(shows: [Entry], entry: Entry, episode: Int, instant: Int) {
  require not report.ever_goes_out(shows, entry, episode)
  claim if has_started(entry, episode, instant) { is_unaired_episode(shows, entry, episode) }
}
