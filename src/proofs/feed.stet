// Why an entry's series cover the minutes that its rule is on, and why one region's exceptions
// don't reach another's feed.
part of feed

spec fn are_cut_from(series: [Series], groups: [Airings], period: Span, minute: Int) -> Bool {
  series.count(each => each.covers(minute))
    == if period.from <= minute < period.until {
      groups.count(each => each.is_on(minute))
    } else {
      0
    }
}

proof fn covers_as_written(
  rule: Rule,
  clock: ClockTable,
  period: Span,
  placement: Placement,
  lineup: Lineup,
  minute: Int,
) {
  require placement.is_of(rule, clock, period),
    are_cut_from(lineup.series, placement.airings, period, minute)
  claim lineup.covers(minute)
    == (period.from <= minute < period.until and rule.is_on(clock, minute))

  count_range(placement.airings, each => each.is_on(minute))
  prove every at in 0..placement.dates.size {
    if rule.is_airing(clock, placement.dates[at], minute) {
      any each in placement.airings { each.is_on(minute) }
    }
  } by {
    airings.some_group_has(placement.airings, rule, clock, placement.dates, at + 1)
  }
}

proof fn is_on_alike(rule: Rule, here: Str, there: Str, minute: Int) {
  claim every clock: ClockTable {
    if is_excepted_alike(rule, clock, here, there, minute) {
      rule.for_region(here).is_on(clock, minute) == rule.for_region(there).is_on(clock, minute)
    }
  }
}

proof fn same_rules_are_carried(a: [Rule], b: [Rule], kind: Kind, region: Str) {
  require are_alike_in(region, a, b)
  decreases a.size
  claim are_alike_in(region, carried(a, kind, region), carried(b, kind, region))

  if a.size > 0 {
    last = a.size - 1
    same_rules_are_carried(a[..last], b[..last], kind, region)
  }
}
