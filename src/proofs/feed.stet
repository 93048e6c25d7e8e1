// Why an entry's series and slots are as its rule says.
part of feed

spec fn are_cut_from(series: [Series], groups: [Airings], period: Span, minute: Int) -> Bool {
  series.count(each => each.covers(minute))
    == if period.from <= minute < period.until {
      groups.count(each => each.is_on(minute))
    } else {
      0
    }
}

proof fn covers_as_written(
  rule: Rule,
  clock: ClockTable,
  period: Span,
  placement: Placement,
  lineup: Lineup,
  minute: Int,
) {
  require placement.is_of(rule, clock, period),
    are_cut_from(lineup.series, placement.airings, period, minute)
  claim lineup.covers(minute)
    == (period.from <= minute < period.until and rule.is_on(clock, minute))

  count_range(placement.airings, each => each.is_on(minute))
  prove every at in 0..placement.dates.size {
    if rule.is_airing(clock, placement.dates[at], minute) {
      any each in placement.airings { each.is_on(minute) }
    }
  } by {
    airings.some_group_has(placement.airings, rule, clock, placement.dates, at + 1)
  }
}

pub proof fn slot_is_as_written(entry: Entry, slot: Slot) {
  require slot.is_among(entry.placement.airings)
  claim 1 <= slot.episode <= entry.placement.dates.size
  claim entry.placement.dates.get(slot.episode - 1) is some(date)
    and slot.from == entry.rule.start_on(entry.clock, date)
    and slot.until() == entry.rule.end_on(entry.clock, date)
    and (entry.rule.calendar.from is none or is_date_of(entry, slot.episode, date))

  claim every minute in slot.from..slot.until() { entry.rule.is_on(entry.clock, minute) }
}

pub proof fn episode_has_one_slot(entry: Entry) {
  claim every a: Slot {
    every b: Slot {
      if a.is_among(entry.placement.airings)
          and b.is_among(entry.placement.airings)
          and a.episode == b.episode {
        a == b
      }
    }
  }
}

// An airing that reaches the period was placed, so its start is an instant that code can hold.
pub proof fn start_fits(entry: Entry, date: Int, minute: Int) {
  require entry.period.has(minute), entry.rule.is_airing(entry.clock, date, minute)
  claim entry.rule.start_on(entry.clock, date) >= Int.min_value()

  dates = entry.placement.dates
  if dates.find(date) is some(at) {
    airings.some_group_has(entry.placement.airings, entry.rule, entry.clock, dates, at + 1)
  }
}
