// What one region airs during the period.
part across_regions, proofs/across_regions, proofs/feed

import ./airings { Airings, DoubtfulTime, Placement }
import ./calendar
import ./civil { day }
import ./clocks { ClockTable }
import ./lineup { Lineup }
import ./schedule { Kind, Rule, Schedule, WrittenRule }
import ./series { Series, Span }
import ./slots { Slot }

// A rule as it goes out in one feed. The lineup is cut to the period, and the placement isn't.
pub type Entry {
  pub readonly rule: Rule,
  pub readonly clock: Frozen<ClockTable>,  // the one that the rule is read on
  pub readonly period: Span,
  pub readonly placement: Placement,
  pub readonly lineup: Lineup,
  pub readonly doubtful_times: List<DoubtfulTime>,  // those that matter to the period
}
  // No airing is dropped, moved or made up.
  claim every minute: Int { @lineup.covers(minute) == @is_on(minute) }
  claim is_placed(@rule, @clock, @period, @placement, @lineup)
  claim @doubtful_times == @placement.doubtful_times.filter(
    time => airings.time_matters(@rule, @clock, @period, time.date, time.instant)
  )

pub spec fn Entry.is_on(self, minute: Int) -> Bool {
  @period.from <= minute < @period.until and @rule.is_on(@clock, minute)
}

pub spec fn is_date_of(entry: Entry, episode: Int, date: Int) -> Bool {
  entry.rule.calendar.falls_on(date) and entry.rule.calendar.episode_on(date) == episode
}

pub spec fn is_on_all_through(entry: Entry, slot: Slot) -> Bool {
  every minute in slot.from..slot.until() { entry.rule.is_on(entry.clock, minute) }
}

pub spec fn is_placed(
  rule: Rule,
  clock: ClockTable,
  period: Span,
  placement: Placement,
  lineup: Lineup,
) -> Bool {
  opaque
  placement.is_of(rule, clock, period) and every minute in period.from..period.until {
    lineup.series.count(each => each.covers(minute))
      == placement.airings.count(each => each.is_on(minute))
  }
}

fn Entry.new(take rule: Rule, clock: Frozen<ClockTable>, period: Span) -> Entry {
  claim result.rule == rule and result.clock == clock and result.period == period

  placement = airings.place(rule, clock, period)
  in_period = cut_to(period, placement.airings)
  lineup = Lineup(in_period)

  prove every minute: Int {
    lineup.covers(minute) == (period.has(minute) and rule.is_on(clock, minute))
  } by {
    covers_as_written(rule, clock, period, placement, lineup, minute)
  }

  doubtful_times = placement.doubtful_times.filter(time => time.matters_to(period, rule, clock))
  Entry { rule, clock, period, placement, lineup, doubtful_times }
}

// The same rule on the same clock, placed over another span of time.
pub fn Entry.over(self, span: Span) -> Entry {
  claim result.rule == @rule and result.clock == @clock and result.period == span

  Entry(@rule, @clock, span)
}

fn cut_to(period: Span, groups: [Airings]) -> List<Series> {
  claim every minute: Int { are_cut_from(result, groups, period, minute) }

  var kept = List<Series>()
  for each in groups {
    if each.within(period) is some(series) { kept.push(series) }
  }

  kept
}

pub data Feed {
  region: Text,
  clock: ClockTable,
  period: Span,
  shows: List<Entry>,
  closedowns: List<Entry>,
}

// Whether the entries are this region's rules of one kind, in order, each on the right clock.
pub spec fn are_entries_of(
  entries: [Entry],
  rules: [WrittenRule],
  kind: Kind,
  schedule: Schedule,
  region: Str,
  period: Span,
) -> Bool {
  own = carried(rules, kind, region)
  entries.size == own.size
    and (every at, entry in entries { entry.rule.is_version_of(own[at], region) })
    and every entry in entries {
      entry.period == period
        and schedule.regions.get(entry.rule.live_from else region) is some(clock)
        and clock == entry.clock
    }
}

// Whether each entry depends on nothing but its rule, its clock and its period.
pub spec fn are_fresh(entries: [Entry]) -> Bool {
  every entry in entries { entry == Entry(entry.rule, entry.clock, entry.period) }
}

spec fn rules_of(schedule: Schedule) -> [WrittenRule] {
  schedule.rules.entry_list().map(each => each.value)
}

pub spec fn carried(rules: [WrittenRule], kind: Kind, region: Str) -> [WrittenRule] {
  rules.filter(rule => rule.base.kind == kind and is_carried(rule, region))
}

pub spec fn is_carried(rule: WrittenRule, region: Str) -> Bool {
  if rule.regions is some(names) {
    any name in names { name == region }
  }
}

pub fn Feed.new(schedule: Schedule, region: Str) -> Feed {
  claim result.region == region
    and schedule.regions.get(region) is some(own)
    and own == result.clock
  claim result.period.from == result.clock.instant_of(schedule.period.first * day)
  claim result.period.until == result.clock.instant_of(schedule.period.last * day + day)

  // A live rule is read on the clock that it names, and any other on the region's own.
  spec rules = rules_of(schedule)
  claim are_entries_of(result.shows, rules, :show, schedule, region, result.period)
  claim are_entries_of(result.closedowns, rules, :closedown, schedule, region, result.period)
  claim are_fresh(result.shows) and are_fresh(result.closedowns)

  clock = schedule.clock_of(region)
  period = airings.span_of(schedule.period, clock)
  var shows = List<Entry>(), closedowns = List<Entry>()
  spec var done = 0
  for _, rule in schedule.rules {
    invariant 0 <= done <= rules.size and _rest.entry_list() == schedule.rules.entry_list()[done..]
    invariant are_entries_of(shows, rules[..done], :show, schedule, region, period)
    invariant are_entries_of(closedowns, rules[..done], :closedown, schedule, region, period)
    invariant are_fresh(shows) and are_fresh(closedowns)

    prove rule == rules[done]
    spec done += 1
    if not rule.airs_in(region) { continue }
    entry = Entry(rule.for_region(region), schedule.clock_of(rule.base.clock_in(region)), period)
    match rule.base.kind {
      :show => shows.push(entry)
      :closedown => closedowns.push(entry)
    }
  }

  Feed { region, clock, period, shows, closedowns }
}

pub spec fn Feed.has_one_period(self) -> Bool {
  (every show in @shows { show.period == @period })
    and every closedown in @closedowns { closedown.period == @period }
}

pub fn Feed.show_named(self, name: Str) -> read Entry? {
  @shows.first_where(each => each.rule.name == name)
}

pub spec fn Feed.accounts_for(self, minute: Int) -> Bool {
  (any show in @shows { show.is_on(minute) })
    or any closedown in @closedowns { closedown.is_on(minute) }
}

// All the time that has a show, or needs none.
pub fn Feed.accounted_for(self) -> Lineup {
  claim every minute: Int { result.covers(minute) == @accounts_for(minute) }

  Lineup(series_of(@shows) + series_of(@closedowns))
}

fn series_of(entries: [Entry]) -> List<Series> {
  claim every minute: Int {
    (any each in result { each.covers(minute) })
      == any entry in entries { entry.lineup.covers(minute) }
  }

  entries.flat_map(entry => entry.lineup.series)
}
