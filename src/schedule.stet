// What a schedule file says.
import ./calendar { Calendar }
import ./civil { day }
import ./clocks { ClockTable }
import ./range_set { Range, is_in }
import ./series { Span }

pub data Schedule {
  period: Range,
  regions: Map<Text, Frozen<ClockTable>>,
  rules: Map<Text, WrittenRule>,
}

// A closedown is time that needs no show, so it fills a gap and clashes with nothing.
pub type Kind = show | closedown

// A show or a closedown as one region's feed has it.
pub data Rule {
  kind: Kind = :show,
  name: Text,
  calendar: Calendar,
  blackouts: List<Range> = [],  // dates that use up their episodes and air nothing
  start: Int,                   // minutes after midnight
  end: End,
  live_from: Text? = none,  // the region whose clock it follows, if not each feed's own
  priority: Int? = none,
  repeat_of: Text? = none,      // the show that premieres its episodes
  has_from_line: Bool = false,  // `once on` also sets the calendar's `from`
}
  where 0 <= start < day,
    match end {
      :after(minutes) => minutes > 0
      :at(minutes) => minutes > start
    }

// An airing lasts a number of real minutes, or until the clock shows a time. That's counted from
// the midnight before its start, so it's above 24 hours for one that ends on the next day.
pub type End = after(Int) | at(Int)

pub spec fn Rule.is_blacked_out(self, date: Int) -> Bool {
  opaque
  is_in(@blackouts, date)
}

spec fn Rule.airs_on(self, date: Int) -> Bool {
  @calendar.falls_on(date) and not @is_blacked_out(date)
}

// When the airing of this date starts, if the rule is read on this clock.
pub spec fn Rule.start_on(self, clock: ClockTable, date: Int) -> Int {
  clock.instant_of(date * day + @start)
}

// An airing is missed if it ends as it starts, because it's blacked out or the clock skips it all.
pub spec fn Rule.end_on(self, clock: ClockTable, date: Int) -> Int {
  if @is_blacked_out(date) { return @start_on(clock, date) }
  match @end {
    :after(minutes) => @start_on(clock, date) + minutes
    :at(minutes) => clock.instant_of(date * day + minutes)
  }
}

pub proof fn ends_after_starting(rule: Rule, clock: ClockTable, date: Int) {
  claim rule.start_on(clock, date) <= rule.end_on(clock, date)
}

// Whether the rule has an airing on this date, and it's on in this minute.
pub spec fn Rule.is_airing(self, clock: ClockTable, date: Int, minute: Int) -> Bool {
  @calendar.falls_on(date) and @start_on(clock, date) <= minute < @end_on(clock, date)
}

pub spec fn Rule.is_on(self, clock: ClockTable, minute: Int) -> Bool {
  opaque
  any date: Int { @is_airing(clock, date, minute) }
}

// Whether this date's airing reaches the period, on either pass of a time that's doubled.
pub spec fn Rule.could_reach(self, clock: ClockTable, date: Int, period: Span) -> Bool {
  @start_on(clock, date) < period.until and any pass: Int {
    match @end {
      :after(minutes) =>
        clock.could_mean(date * day + @start, pass) and pass + minutes > period.from
      :at(minutes) => clock.could_mean(date * day + minutes, pass) and pass > period.from
    }
  }
}

// From the earliest that this date's airing could start, to the latest that it could end.
pub fn Rule.widest_span(self, clock: ClockTable, date: Int) -> Span {
  claim every period: Span {
    @could_reach(clock, date, period) == (result.from < period.until and result.until > period.from)
  }

  start = date * day + @start
  until = match @end {
    :after(minutes) => clock.last_pass(start) + minutes
    :at(minutes) => clock.last_pass(date * day + minutes)
  }

  Span { from: clock.resolve(start).instant, until }
}

// The region whose clock the rule's dates and times are read on, in this region's feed.
pub fn Rule.clock_in(self, region: Str) -> Text { @live_from else region }

// A show or a closedown as the file gives it, with what differs from one region to another.
pub data WrittenRule {
  base: Rule,            // as a region has it if no `except` line names that region
  regions: List<Text>?,  // those that air it, or none for all of them
  regional_exceptions: List<RegionalException>,
} where base.blackouts.is_empty()

// An `except` line that names its regions.
pub data RegionalException { dates: List<Range>, regions: List<Text> }

pub spec fn RegionalException.is_for(self, region: Str) -> Bool {
  any name in @regions { name == region }
}

pub fn WrittenRule.airs_in(self, region: Str) -> Bool {
  if @regions is some(names) { names.any(name => name == region) } else { true }
}

pub spec fn WrittenRule.exceptions_for(self, region: Str) -> [RegionalException] {
  @regional_exceptions.filter(line => line.is_for(region))
}

// Whether a line that names this region has this date.
pub spec fn WrittenRule.is_excepted(self, region: Str, date: Int) -> Bool {
  any line in @regional_exceptions { line.is_for(region) and is_in(line.dates, date) }
}

// Whether it's that rule with the region's exceptions applied, and no other change. They're
// blackouts if it's live, and otherwise ordinary exceptions.
pub spec fn Rule.is_version_of(self, written: WrittenRule, region: Str) -> Bool {
  base = written.base
  own = written.exceptions_for(region).flat_map(line => line.dates)
  exceptions = @calendar.exceptions
  are_applied = if base.live_from is none {
    exceptions == base.calendar.exceptions + own and @blackouts.is_empty()
  } else {
    exceptions == base.calendar.exceptions and @blackouts == own
  }

  are_applied
    and @calendar == Calendar { ..base.calendar, exceptions }
    and self == Rule { ..base, calendar: @calendar, blackouts: @blackouts }
}

// The rule as this region has it, with its own exceptions applied.
pub fn WrittenRule.for_region(self, region: Str) -> Rule {
  claim result.is_version_of(self, region)

  // It keeps every date but those of the lines that name the region.
  claim every date: Int {
    result.airs_on(date) == (@base.airs_on(date) and not @is_excepted(region, date))
  }

  own = @regional_exceptions.filter(line => line.regions.any(name => name == region))
  dates = own.flat_map(line => line.dates)
  prove every date: Int { is_in(dates, date) == @is_excepted(region, date) }

  var rule = @base
  if rule.live_from is none {
    rule.calendar.exceptions.append(dates)
  } else {
    rule.blackouts = dates
  }

  rule
}

// Whether the rules differ only in `except` lines that are for other regions.
pub spec fn WrittenRule.is_alike_in(self, region: Str, other: WrittenRule) -> Bool {
  other == WrittenRule { ..self, regional_exceptions: other.regional_exceptions }
    and other.exceptions_for(region) == @exceptions_for(region)
}

pub fn Schedule.clock_of(self, region: Str) -> read Frozen<ClockTable> {
  @regions.get(region) else panic("the parser refuses a region that isn't declared")
}
