// Two airings that are on together are in two different series, or are neighbors in one.
part of clashes

proof fn two_pass<T: Exact>(items: [T], passes: fn(T) -> Bool) {
  claim (items.count(passes) >= 2) == any j in 0..items.size {
    any i in 0..j { passes(items[i]) and passes(items[j]) }
  }

  if items.size > 0 { two_pass(items[..items.size - 1], passes) }
}

spec fn are_two_on(groups: [Airings], minute: Int) -> Bool {
  (any j in 0..groups.size {
    any i in 0..j { groups[i].is_on(minute) and groups[j].is_on(minute) }
  }) or any each in groups { overruns(each, minute) }
}

proof fn neighbors_overrun(all: Airings, first: Int, second: Int, minute: Int) {
  require 0 <= first < second < all.count, all.is_on_at(first, minute), all.is_on_at(second, minute)
  claim overruns(all, minute)
}

proof fn two_episodes_are_on(
  groups: [Airings],
  rule: Rule,
  clock: ClockTable,
  dates: [Int],
  first: Int,
  second: Int,
  minute: Int,
) {
  require airings.are_airings_of(groups, rule, clock, dates), 1 <= first < second <= dates.size
  require rule.is_airing(clock, dates[first - 1], minute),
    rule.is_airing(clock, dates[second - 1], minute)
  claim are_two_on(groups, minute)

  airings.some_group_has(groups, rule, clock, dates, first)
  airings.some_group_has(groups, rule, clock, dates, second)
  if groups.find_where(each => each.has(first)) is some(i)
      and groups.find_where(each => each.has(second)) is some(j) {
    airings.episode_is_on(groups[i], rule, clock, dates, first, minute)
    all = groups[i]
    prove every a in 0..all.count {
      every b in 0..all.count {
        if all.episode_at(a) == first and all.episode_at(b) == second { overruns(all, minute) }
      }
    } by {
      neighbors_overrun(all, a, b, minute)
    }
  }
}

spec fn are_two_airing(rule: Rule, clock: ClockTable, dates: [Int], minute: Int) -> Bool {
  any j in 0..dates.size {
    any i in 0..j {
      rule.is_airing(clock, dates[i], minute) and rule.is_airing(clock, dates[j], minute)
    }
  }
}

proof fn different_episodes_are_airing(
  one: Airings,
  a: Int,
  other: Airings,
  b: Int,
  rule: Rule,
  clock: ClockTable,
  dates: [Int],
  minute: Int,
) {
  require one.follows(rule, clock, dates), 0 <= a < one.count, one.is_on_at(a, minute)
  require other.follows(rule, clock, dates), 0 <= b < other.count, other.is_on_at(b, minute)
  require one.episode_at(a) != other.episode_at(b)
  require every date in dates { rule.calendar.falls_on(date) }
  claim are_two_airing(rule, clock, dates, minute)
}

proof fn no_episode_is_shared(
  groups: [Airings],
  rule: Rule,
  clock: ClockTable,
  dates: [Int],
  i: Int,
  j: Int,
  episode: Int,
) {
  require airings.are_airings_of(groups, rule, clock, dates),
    0 <= i < j < groups.size,
    groups[i].has(episode)
  claim not groups[j].has(episode)

  two_pass(groups, each => each.has(episode))
}

proof fn two_dates_are_airing(
  groups: [Airings],
  rule: Rule,
  clock: ClockTable,
  dates: [Int],
  minute: Int,
) {
  require airings.are_airings_of(groups, rule, clock, dates), are_two_on(groups, minute)
  require every date in dates { rule.calendar.falls_on(date) }
  claim are_two_airing(rule, clock, dates, minute)

  prove every j in 0..groups.size {
    every i in 0..j {
      every a in 0..groups[i].count {
        every b in 0..groups[j].count {
          if groups[i].is_on_at(a, minute) and groups[j].is_on_at(b, minute) {
            are_two_airing(rule, clock, dates, minute)
          }
        }
      }
    }
  } by {
    no_episode_is_shared(groups, rule, clock, dates, i, j, groups[i].episode_at(a))
    different_episodes_are_airing(groups[i], a, groups[j], b, rule, clock, dates, minute)
  }
}

proof fn ways_to_be_on_twice(entry: Entry, minute: Int) {
  spec groups = entry.placement.airings
  claim is_on_twice(entry, minute)
    == (entry.lineup.covers_twice(minute) or has_overrun(groups, entry.period, minute))

  if entry.period.from <= minute < entry.period.until {
    unfold feed.is_placed(entry.rule, entry.clock, entry.period, entry.placement, entry.lineup)
    dates = entry.placement.dates
    prove are_two_on(groups, minute)
        == (entry.lineup.covers_twice(minute) or has_overrun(groups, entry.period, minute)) by {
      two_pass(groups, each => each.is_on(minute))
      two_pass(entry.lineup.series, each => each.covers(minute))
    }

    if are_two_on(groups, minute) {
      two_dates_are_airing(groups, entry.rule, entry.clock, dates, minute)
    }

    prove every j in 0..dates.size {
      every i in 0..j {
        if entry.rule.is_airing(entry.clock, dates[i], minute)
            and entry.rule.is_airing(entry.clock, dates[j], minute) {
          are_two_on(groups, minute)
        }
      }
    } by {
      two_episodes_are_on(groups, entry.rule, entry.clock, dates, i + 1, j + 1, minute)
    }
  }
}
