// Why an entry's groups of airings number its episodes, and start them when its rule says.
part of episodes

pub proof fn positions_shift(all: Airings, part: Airings, before: Int, episode: Int) {
  require before >= 0,
    before + part.count <= all.count,
    part.step == all.step,
    part.episode_step == all.episode_step
  require part.start == all.start_at(before), part.episode == all.episode_at(before)
  claim holds(part, episode)
    == (holds(all, episode) and before <= position(all, episode) < before + part.count)
  claim starts_at(part, episode) == starts_at(all, episode)

  prove position(part, episode) == position(all, episode) - before
}

pub proof fn airing_is_a_slot(all: Airings, episode: Int) {
  require holds(all, episode)
  claim starts_at(all, episode) >= all.start
  claim every slot: Slot {
    if slot.episode == episode
        and slot.from == starts_at(all, episode)
        and slot.length == all.length {
      slot.is_in(all)
    }
  }
}

spec fn is_start_of(entry: Entry, episode: Int, instant: Int) -> Bool {
  1 <= episode <= entry.placement.dates.size
    and instant == entry.rule.start_on(entry.clock, entry.placement.dates[episode - 1])
}

pub proof fn episode_is_on_its_date(all: Airings, entry: Entry, episode: Int) {
  spec dates = entry.placement.dates

  require all.follows(entry.rule, entry.clock, dates)

  claim holds(all, episode) == all.has(episode)
  claim if holds(all, episode) { is_start_of(entry, episode, starts_at(all, episode)) }
  claim if holds(all, episode) {
    starts_at(all, episode) + all.length == entry.rule.end_on(entry.clock, dates[episode - 1])
      and all.is_blacked_out == entry.rule.is_blacked_out(dates[episode - 1])
  }

  unfold starts_at(all, episode)
}

pub proof fn episode_is_placed(entry: Entry, episode: Int) {
  spec groups = entry.placement.airings
  claim (any each in groups { holds(each, episode) })
    == (1 <= episode <= entry.placement.dates.size)
  claim every each in groups {
    if holds(each, episode) { is_start_of(entry, episode, starts_at(each, episode)) }
  }

  prove every each in groups {
    holds(each, episode) == each.has(episode)
      and if holds(each, episode) { is_start_of(entry, episode, starts_at(each, episode)) }
  } by {
    episode_is_on_its_date(each, entry, episode)
  }

  if 1 <= episode <= entry.placement.dates.size {
    airings.some_group_has(groups, entry.rule, entry.clock, entry.placement.dates, episode)
  }
}

proof fn starts_keep_order(entry: Entry, episode: Int, start: Int, later: Int, later_start: Int) {
  require is_start_of(entry, episode, start),
    is_start_of(entry, later, later_start),
    episode <= later
  claim start <= later_start

  dates = entry.placement.dates
  clocks.keeps_order(
    entry.clock,
    dates[episode - 1] * day + entry.rule.start,
    dates[later - 1] * day + entry.rule.start,
  )
}

spec fn starts_agree(entry: Entry, episode: Int, instant: Int) -> Bool {
  groups = entry.placement.airings
  if entry.rule.calendar.from is not none and instant <= entry.period.until {
    starts(entry, episode, instant) == has_start(groups, episode, instant)
      and has_started(entry, episode, instant)
        == any each in groups { holds(each, episode) and starts_at(each, episode) <= instant }
  } else {
    true
  }
}

pub proof fn starts_as_written(entry: Entry, episode: Int, instant: Int) {
  claim starts_agree(entry, episode, instant)

  episode_is_placed(entry, episode)
  dates = entry.placement.dates
  if entry.rule.calendar.from is not none and instant <= entry.period.until {
    prove every date: Int {
      if is_date_of(entry, episode, date) and entry.rule.start_on(entry.clock, date) <= instant {
        1 <= episode <= dates.size and dates[episode - 1] == date
      }
    }
  }
}

pub proof fn entry_is_numbered(entry: Entry) {
  spec groups = entry.placement.airings
  claim every episode: Int {
    every instant: Int { starts_agree(entry, episode, instant) }
  } by {
    starts_as_written(entry, episode, instant)
  }

  claim are_numbered(groups) by {
    prove every episode: Int {
      (any each in groups { holds(each, episode) }) == (1 <= episode <= entry.placement.dates.size)
    } by {
      episode_is_placed(entry, episode)
    }
  }

  claim start_in_order(groups) by {
    prove every a in groups {
      every b in groups {
        every episode: Int {
          every later: Int {
            if holds(a, episode) and holds(b, later) and episode <= later {
              starts_at(a, episode) <= starts_at(b, later)
            }
          }
        }
      }
    } by {
      episode_is_placed(entry, episode)
      episode_is_placed(entry, later)
      starts_keep_order(entry, episode, starts_at(a, episode), later, starts_at(b, later))
    }
  }
}
