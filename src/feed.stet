// What one region airs during the period.
import ./airings { Placement }
import ./clocks { ClockTable }
import ./lineup { Lineup }
import ./schedule { Rule, Schedule }
import ./series { Span }

// A rule as it goes out in one feed. The lineup is cut to the period, and the placement isn't.
pub data Entry { rule: Rule, placement: Placement, lineup: Lineup }

pub data Feed {
  region: Text,
  clock: ClockTable,
  period: Span,
  shows: List<Entry>,
  closedowns: List<Entry>,
}

pub fn Feed.new(schedule: Schedule, region: Str) -> Feed {
  clock = schedule.clock_of(region)
  period = airings.span_of(schedule.period, clock)
  var shows = List<Entry>(), closedowns = List<Entry>()
  for _, rule in schedule.rules {
    if not rule.airs_in(region) { continue }
    placement = airings.place(rule, schedule.clock_of(rule.clock_in(region)), period)
    in_period = placement.airings.filter_map(each => each.within(period))
    entry = Entry { rule, placement, lineup: Lineup(in_period) }
    match rule.kind {
      :show => shows.push(entry)
      :closedown => closedowns.push(entry)
    }
  }

  Feed { region, clock, period, shows, closedowns }
}

// All the time that has a show, or needs none.
pub fn Feed.accounted_for(self) -> Lineup {
  Lineup(
    @shows.flat_map(show => show.lineup.series)
      + @closedowns.flat_map(closedown => closedown.lineup.series)
  )
}
