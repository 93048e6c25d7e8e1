// What one region airs during the period.
part proofs/feed

import ./airings { Airings, Placement }
import ./clocks { ClockTable }
import ./lineup { Lineup }
import ./schedule { Rule, Schedule }
import ./series { Series, Span }

// A rule as it goes out in one feed. The lineup is cut to the period, and the placement isn't.
pub type Entry {
  pub readonly rule: Rule,
  pub readonly clock: ProofOnly<ClockTable>,  // the one that the rule is read on
  pub readonly period: Span,
  pub readonly placement: Placement,
  pub readonly lineup: Lineup,
}
  // No airing is dropped, moved or made up.
  claim every minute: Int { @lineup.covers(minute) == @is_on(minute) }
  claim is_placed(@rule, @clock, @period, @placement, @lineup)

pub spec fn Entry.is_on(self, minute: Int) -> Bool {
  @period.from <= minute < @period.until and @rule.is_on(@clock, minute)
}

pub spec fn is_placed(
  rule: Rule,
  clock: ClockTable,
  period: Span,
  placement: Placement,
  lineup: Lineup,
) -> Bool {
  opaque
  placement.is_of(rule, clock, period) and every minute in period.from..period.until {
    lineup.series.count(each => each.covers(minute))
      == placement.airings.count(each => each.is_on(minute))
  }
}

fn Entry.new(rule: Rule, clock: ClockTable, period: Span) -> Entry {
  claim result.rule == rule and result.clock == clock and result.period == period

  placement = airings.place(rule, clock, period)
  in_period = cut_to(period, placement.airings)
  lineup = Lineup(in_period)
  prove every minute: Int {
    are_cut_from(lineup.series, placement.airings, period, minute)
  } by {
    prove are_cut_from(in_period, placement.airings, period, minute)
  }

  prove every minute: Int {
    lineup.covers(minute) == (period.has(minute) and rule.is_on(clock, minute))
  } by {
    covers_as_written(rule, clock, period, placement, lineup, minute)
  }

  Entry { rule, clock: proof_only(clock), period, placement, lineup }
}

fn cut_to(period: Span, groups: [Airings]) -> List<Series> {
  claim every minute: Int { are_cut_from(result, groups, period, minute) }

  var kept = List<Series>()
  for at, each in groups {
    invariant every minute: Int { are_cut_from(kept, groups[..at], period, minute) }

    if each.within(period) is some(series) { kept.push(series) }
  }

  kept
}

pub data Feed {
  region: Text,
  clock: ClockTable,
  period: Span,
  shows: List<Entry>,
  closedowns: List<Entry>,
}

pub fn Feed.new(schedule: Schedule, region: Str) -> Feed {
  clock = schedule.clock_of(region)
  period = airings.span_of(schedule.period, clock)
  var shows = List<Entry>(), closedowns = List<Entry>()
  for _, rule in schedule.rules {
    if not rule.airs_in(region) { continue }
    entry = Entry(rule, schedule.clock_of(rule.clock_in(region)), period)
    match rule.kind {
      :show => shows.push(entry)
      :closedown => closedowns.push(entry)
    }
  }

  Feed { region, clock, period, shows, closedowns }
}

// All the time that has a show, or needs none.
pub fn Feed.accounted_for(self) -> Lineup {
  Lineup(
    @shows.flat_map(show => show.lineup.series)
      + @closedowns.flat_map(closedown => closedown.lineup.series)
  )
}
