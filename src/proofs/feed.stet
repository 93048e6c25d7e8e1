part of feed

spec fn are_cut_from(series: [Series], groups: [Airings], period: Span, minute: Int) -> Bool {
  series.count(each => each.covers(minute))
    == if period.from <= minute < period.until {
      groups.count(each => each.is_on(minute))
    } else {
      0
    }
}

proof fn covers_as_written(
  rule: Rule,
  clock: ClockTable,
  period: Span,
  placement: Placement,
  lineup: Lineup,
  minute: Int,
) {
  require placement.is_of(rule, clock, period),
    are_cut_from(lineup.series, placement.airings, period, minute)
  claim lineup.covers(minute)
    == (period.from <= minute < period.until and rule.is_on(clock, minute))

  count_range(lineup.series, each => each.covers(minute))
  count_range(placement.airings, each => each.is_on(minute))
  unfold rule.is_on(clock, minute)
  prove every at in 0..placement.dates.size {
    if rule.is_airing(clock, placement.dates[at], minute) {
      any each in placement.airings { each.is_on(minute) }
    }
  } by {
    airings.some_group_has(placement.airings, rule, clock, placement.dates, at + 1)
    prove every each in placement.airings {
      if each.has(at + 1) { each.is_on(minute) }
    } by {
      airings.episode_is_on(each, rule, clock, placement.dates, at + 1, minute)
    }
  }

  prove every each in placement.airings {
    every index in 0..each.count {
      if each.is_on_at(index, minute) {
        rule.is_airing(clock, placement.dates[each.episode_at(index) - 1], minute)
      }
    }
  }
}
