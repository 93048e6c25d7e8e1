// What a schedule file says.
import ./calendar { Calendar, Dates }
import ./civil { day }
import ./clocks { ClockTable }
import ./series { Span }

pub data Schedule { period: Dates, regions: Map<Text, Frozen<ClockTable>>, rules: Map<Text, Rule> }

// A closedown is time that needs no show, so it fills a gap and clashes with nothing.
pub type Kind = show | closedown

pub data Rule {
  kind: Kind = :show,
  name: Text,
  calendar: Calendar,  // with the exceptions that apply everywhere
  regional_exceptions: List<RegionalException> = [],
  start: Int,  // minutes after midnight
  end: End,
  live_from: Text? = none,      // the region whose clock it follows, if not each feed's own
  regions: List<Text>? = none,  // none for all of them
  priority: Int? = none,
  repeat_of: Text? = none,      // the show that premieres its episodes
  has_from_line: Bool = false,  // `once on` also sets the calendar's `from`
}
  where 0 <= start < day,
    match end {
      :after(minutes) => minutes > 0
      :at(minutes) => minutes > start
    }

// An `except` line that names its regions.
pub data RegionalException { dates: List<Dates>, regions: List<Text> }

// An airing lasts a number of real minutes, or until the clock shows a time. That's counted from
// the midnight before its start, so it's above 24 hours for one that ends on the next day.
pub type End = after(Int) | at(Int)

// When the airing of this date starts, if the rule is read on this clock.
pub spec fn Rule.start_on(self, clock: ClockTable, date: Int) -> Int {
  clock.instant_of(date * day + @start)
}

pub spec fn Rule.end_on(self, clock: ClockTable, date: Int) -> Int {
  match @end {
    :after(minutes) => @start_on(clock, date) + minutes
    :at(minutes) => clock.instant_of(date * day + minutes)
  }
}

pub proof fn ends_after_starting(rule: Rule, clock: ClockTable, date: Int) {
  claim rule.start_on(clock, date) <= rule.end_on(clock, date)
}

// Whether the rule has an airing on this date, and it's on in this minute.
pub spec fn Rule.is_airing(self, clock: ClockTable, date: Int, minute: Int) -> Bool {
  @calendar.falls_on(date) and @start_on(clock, date) <= minute < @end_on(clock, date)
}

pub spec fn Rule.is_on(self, clock: ClockTable, minute: Int) -> Bool {
  opaque
  any date: Int { @is_airing(clock, date, minute) }
}

// Whether this date's airing reaches the period, on either pass of a time that's doubled.
pub spec fn Rule.could_reach(self, clock: ClockTable, date: Int, period: Span) -> Bool {
  @start_on(clock, date) < period.until and any pass: Int {
    match @end {
      :after(minutes) =>
        clock.could_mean(date * day + @start, pass) and pass + minutes > period.from
      :at(minutes) => clock.could_mean(date * day + minutes, pass) and pass > period.from
    }
  }
}

// From the earliest that this date's airing could start, to the latest that it could end.
pub fn Rule.widest_span(self, clock: ClockTable, date: Int) -> Span {
  claim every period: Span {
    @could_reach(clock, date, period) == (result.from < period.until and result.until > period.from)
  }

  start = date * day + @start
  until = match @end {
    :after(minutes) => clock.last_pass(start) + minutes
    :at(minutes) => clock.last_pass(date * day + minutes)
  }

  Span { from: clock.resolve(start).instant, until }
}

pub fn Rule.airs_in(self, region: Str) -> Bool {
  if @regions is some(names) { names.any(name => name == region) } else { true }
}

// The rule as this region has it: its own exceptions are in the calendar, and the others' are gone.
pub fn Rule.for_region(self, region: Str) -> Rule {
  var calendar = @calendar
  for exception in @regional_exceptions {
    if exception.regions.any(name => name == region) { calendar.exceptions.extend(exception.dates) }
  }

  Rule { ..self, calendar, regional_exceptions: [] }
}

// The region whose clock the rule's dates and times are read on, in this region's feed.
pub fn Rule.clock_in(self, region: Str) -> Text { @live_from else region }

pub fn Schedule.clock_of(self, region: Str) -> read Frozen<ClockTable> {
  @regions.get(region) else panic("the parser refuses a region that isn't declared")
}
