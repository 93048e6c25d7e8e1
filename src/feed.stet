// What one region airs during the period.
import ./airings { Placement }
import ./clocks { ClockTable }
import ./lineup { Lineup }
import ./schedule { Rule, Schedule }
import ./series { Span }

// A rule as it goes out in one feed. The lineup is cut to the period, and the placement isn't.
pub data Entry { rule: Rule, placement: Placement, lineup: Lineup }

pub data Feed { region: Text, clock: ClockTable, period: Span, entries: List<Entry> }

pub fn Feed.new(schedule: Schedule, region: Str) -> Feed {
  clock = schedule.clock_of(region)
  period = airings.span_of(schedule.period, clock)
  var entries = List<Entry>()
  for _, rule in schedule.rules {
    if not rule.airs_in(region) { continue }
    placement = airings.place(rule, schedule.clock_of(rule.clock_in(region)), period)
    in_period = placement.airings.filter_map(each => each.within(period))
    entries.push(Entry { rule, placement, lineup: Lineup(in_period) })
  }

  Feed { region, clock, period, entries }
}
