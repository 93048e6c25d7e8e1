// Places a rule's dates and local times on the timeline, one stretch of constant offset at a time.
part proofs/airings

import ./calendar { Run }
import ./civil { day }
import ./clocks { ClockTable, Doubt, Resolved }
import ./range_set { Range, RangeSet }
import ./schedule { Rule }
import ./series { Series, Span }

// `count` airings that start `step` minutes apart.
pub data Airings {
  start: Int,
  step: Int,
  count: Int,
  length: Int,
  episode: Int,
  episode_step: Int,
  is_blacked_out: Bool = false,
} where step > 0, count > 0, length >= 0, episode_step > 0

pub spec fn Airings.start_at(self, index: Int) -> Int { @start + index * @step }

pub spec fn Airings.episode_at(self, index: Int) -> Int { @episode + index * @episode_step }

pub fn Airings.last_start(self) -> Int { @start + (@count - 1) * @step }

pub fn Airings.last_episode(self) -> Int { @episode + (@count - 1) * @episode_step }

// A missed airing is kept as one of no minutes, so that it holds its episode.
pub fn Airings.are_missed(self) -> Bool { @length == 0 }

// How many of the airings start before this minute.
pub fn Airings.count_before(self, minute: Int) -> Int {
  claim 0 <= result <= @count
  claim every index in 0..@count { (index < result) == (@start_at(index) < minute) }

  (minute - @start).ceil_div(@step).clamp(0, @count)
}

// How many of the airings are of episodes before this one.
pub fn Airings.count_before_episode(self, episode: Int) -> Int {
  claim 0 <= result <= @count
  claim every index in 0..@count { (index < result) == (@episode_at(index) < episode) }

  (episode - @episode).ceil_div(@episode_step).clamp(0, @count)
}

// The airings from index `first` up to `until`, if there are any.
pub fn Airings.part(self, first: Int, until: Int) -> Airings? {
  if until <= first { return none }
  Airings {
    ..self,
    start: @start + first * @step,
    count: until - first,
    episode: @episode + first * @episode_step,
  }
}

pub spec fn Airings.has(self, episode: Int) -> Bool {
  any index in 0..@count { @episode_at(index) == episode }
}

pub spec fn Airings.is_on_at(self, index: Int, minute: Int) -> Bool {
  @start_at(index) <= minute < @start_at(index) + @length
}

pub spec fn Airings.is_on(self, minute: Int) -> Bool {
  any index in 0..@count { @is_on_at(index, minute) }
}

// Whether each airing starts and ends when the rule says, on its episode's date.
pub spec fn Airings.follows(self, rule: Rule, clock: ClockTable, dates: [Int]) -> Bool {
  every index in 0..@count {
    episode = @episode_at(index)
    1 <= episode <= dates.size
      and @start_at(index) == rule.start_on(clock, dates[episode - 1])
      and @start_at(index) + @length == rule.end_on(clock, dates[episode - 1])
      and @is_blacked_out == rule.is_blacked_out(dates[episode - 1])
  }
}

// Whether the groups have one airing for each of these dates, and no other.
pub spec fn are_airings_of(groups: [Airings], rule: Rule, clock: ClockTable, dates: [Int]) -> Bool {
  groups.sum(each => each.count) == dates.size
    and (every each in groups { each.follows(rule, clock, dates) })
    and every episode in 1..=dates.size { groups.count(each => each.has(episode)) == 1 }
}

pub spec fn are_in_order(groups: [Airings]) -> Bool {
  every j in 0..groups.size {
    every i in 0..j { groups[i].episode <= groups[j].episode }
  }
}

pub type Edge = start | end

// A start or an end at a local time that the clock skips or shows twice. `date` is its airing's.
pub data DoubtfulTime { instant: Int, local: Int, date: Int, edge: Edge, doubt: Doubt }

// The period's very end is included, because a time in its last hour that's skipped falls there.
pub fn DoubtfulTime.matters_to(self, period: Span, rule: Rule, clock: ClockTable) -> Bool {
  claim result == time_matters(rule, clock, period, @date, @instant)

  airing = rule.widest_span(clock, @date)
  period.from <= @instant <= period.until
    or airing.from < period.until and airing.until > period.from
}

// A start or an end matters to the period if it's in it, or any of its airing could be.
pub spec fn time_matters(
  rule: Rule,
  clock: ClockTable,
  period: Span,
  date: Int,
  instant: Int,
) -> Bool {
  period.from <= instant <= period.until or rule.could_reach(clock, date, period)
}

pub data Placement {
  dates: ProofOnly<List<Int>>,  // the date of each episode that was placed
  airings: List<Airings> = [],  // in order of their first starts
  doubtful_times: List<DoubtfulTime> = [],
}

// Whether this is all that the rule says about the period, when it's read on this clock.
pub spec fn Placement.is_of(self, rule: Rule, clock: ClockTable, period: Span) -> Bool {
  are_dates_for(@dates, rule, clock, period)
    and rule.calendar.numbers(@dates)
    and are_airings_of(@airings, rule, clock, @dates)
    and are_in_order(@airings)
    and (every time in @doubtful_times { time.is_real(rule, clock, @dates) })
    and every date in @dates { are_noted(@doubtful_times, rule, clock, date) }
}

// A rule that has a `from` also needs its dates before the period, since episodes count from there.
pub spec fn is_needed(rule: Rule, clock: ClockTable, period: Span, date: Int) -> Bool {
  rule.calendar.falls_on(date)
    and rule.start_on(clock, date) <= period.until
    and (rule.end_on(clock, date) >= period.from
      or rule.could_reach(clock, date, period)
      or rule.calendar.from is not none)
}

pub spec fn are_dates_for(dates: [Int], rule: Rule, clock: ClockTable, period: Span) -> Bool {
  calendar.is_rising(dates)
    and (every date in dates { rule.calendar.falls_on(date) })
    and every date: Int {
      if is_needed(rule, clock, period, date) { dates.has(date) }
    }
}

// The local time that a rule writes for an airing's start or end. A length or a blackout has none.
pub spec fn written_time(rule: Rule, edge: Edge, date: Int) -> Int? {
  if rule.is_blacked_out(date) { return none }
  if edge == :start { return date * day + rule.start }
  if rule.end is :at(minutes) { date * day + minutes } else { none }
}

pub spec fn DoubtfulTime.is_real(self, rule: Rule, clock: ClockTable, dates: [Int]) -> Bool {
  clock.doubt_about(@local) == @doubt
    and clock.instant_of(@local) == @instant
    and dates.has(@date)
    and written_time(rule, @edge, @date) == @local
}

pub spec fn is_noted(times: [DoubtfulTime], clock: ClockTable, edge: Edge, local: Int) -> Bool {
  clock.doubt_about(local) is none
    or any time in times { time.edge == edge and time.local == local }
}

pub spec fn are_noted(times: [DoubtfulTime], rule: Rule, clock: ClockTable, date: Int) -> Bool {
  if rule.is_blacked_out(date) { return true }
  is_noted(times, clock, :start, date * day + rule.start)
    and if rule.end is :at(minutes) { is_noted(times, clock, :end, date * day + minutes) }
}

// The instants that these dates take up on this clock.
pub fn span_of(dates: Range, clock: ClockTable) -> Span {
  claim result.from == clock.instant_of(dates.first * day)
  claim result.until == clock.instant_of(dates.last * day + day)

  Span {
    from: clock.resolve(dates.first * day).instant,
    until: clock.resolve((dates.last + 1) * day).instant,
  }
}

// The dates whose airings could touch `period`.
fn window_for(rule: Rule, period: Span) -> Range {
  // A start is less than a day after its date's midnight, and an offset is less than a day.
  reach = match rule.end {
    :after(minutes) | :at(minutes) => minutes
  }

  Range { first: (period.from - reach).floor_div(day) - 2, last: period.until.floor_div(day) + 1 }
}

// Places every airing that touches `period`. Some that are outside it may be included.
pub fn place(rule: Rule, clock: ClockTable, period: Span) -> Placement {
  claim result.is_of(rule, clock, period)

  window = window_for(rule, period)
  runs = rule.calendar.runs(window)
  spec dates = rule.calendar.dates(window)
  blackouts = RangeSet(rule.blackouts)
  var placement = Placement { dates: proof_only(dates) }
  for at, run in runs {
    invariant placement.airings.sum(each => each.count) == runs[..at].sum(each => each.count)
    invariant every episode in 1..=dates.size {
      placement.airings.count(each => each.has(episode))
        == runs[..at].count(each => each.has(episode))
    }

    placement.add_run(run, rule, clock, blackouts)
  }

  placement.airings.sort_by(airings => (airings.start, airings.episode))
  proof {
    calendar.dates_are_numbered(rule.calendar, window)
    starts_order_episodes(placement.airings, rule, clock, dates)
    all_are_noted(placement.doubtful_times, rule, clock, runs, dates)
  }

  prove every date: Int {
    if is_needed(rule, clock, period, date) { dates.has(date) }
  }

  placement
}

spec fn are_blackouts_of(blackouts: RangeSet, rule: Rule) -> Bool {
  every date: Int { blackouts.has(date) == rule.is_blacked_out(date) }
}

// Cuts the run wherever its start or its end meets a clock change, and at each end of a blackout.
// That's so even for a blackout that takes only another run's dates, so that no group that airs has
// a blacked-out episode between its first and its last.
fn Placement.add_run(edit self, run: Run, rule: Rule, clock: ClockTable, blackouts: RangeSet) {
  proved require are_blackouts_of(blackouts, rule)
  proved require run.follows(@dates, 1)
  proved require every each in @airings { each.follows(rule, clock, @dates) }
  proved require every time in @doubtful_times { time.is_real(rule, clock, @dates) }
  claim @dates == old @dates
  claim every time in @doubtful_times { time.is_real(rule, clock, @dates) }
  claim every time in old @doubtful_times { @doubtful_times.has(time) }
  claim is_run_noted(@doubtful_times, rule, clock, run, run.count)
  claim every each in @airings { each.follows(rule, clock, @dates) }
  claim have_gained(@airings, old @airings, run, run.count, @dates)

  var done = 0
  while done < run.count {
    // Each episode that's done is in exactly one of the new groups.
    invariant have_gained(@airings, old @airings, run, done, @dates)

    date = run.first + done * run.step
    midnight = date * day
    step = run.step * day
    var count = run.count - done
    (is_blacked_out, last_alike) = blackouts.look_up(date)
    if date + (count - 1) * run.step > last_alike { count = (last_alike - date) / run.step + 1 }
    start = if is_blacked_out {
      resolve_together(clock, midnight + rule.start, step, edit count).instant
    } else {
      @resolve(clock, date, :start, midnight + rule.start, step, edit count)
    }

    length = match rule.end {
      _ if is_blacked_out => 0
      :after(minutes) => minutes
      :at(minutes) => @resolve(clock, date, :end, midnight + minutes, step, edit count) - start
    }

    episode = run.episode + done * run.episode_step
    piece = Airings {
      start,
      step,
      count,
      length,
      episode,
      episode_step: run.episode_step,
      is_blacked_out,
    }

    proof piece_follows(piece, run, done, rule, clock, @dates)
    proof piece_is_gained(@airings, old @airings, piece, run, done, @dates)
    proof piece_is_noted(@doubtful_times, piece, run, done, rule, clock)
    @airings.push(piece)
    done += count
  }
}

// Whether `count` local times that are `step` apart happen that far apart, with no doubt about any
// but the first.
spec fn is_steady(clock: ClockTable, local: Int, step: Int, count: Int) -> Bool {
  every index in 1..count { keeps_pace(clock, local, step, index) }
}

spec fn keeps_pace(clock: ClockTable, local: Int, step: Int, index: Int) -> Bool {
  clock.instant_of(local + index * step) == clock.instant_of(local) + index * step
    and clock.doubt_about(local + index * step) is none
}

// Resolves a local time, and lowers `count` to the number of times, `step` apart, that can be
// placed along with it.
fn resolve_together(clock: ClockTable, local: Int, step: Int, edit count: Int) -> Resolved {
  require step > 0, count > 0
  claim result.instant == clock.instant_of(local) and result.doubt == clock.doubt_about(local)
  claim 0 < count <= old count and is_steady(clock, local, step, count)

  resolved = clock.resolve(local)
  if local + (count - 1) * step >= resolved.steady_until {
    count = (resolved.steady_until - local).ceil_div(step)
  }

  resolved
}

// Does the same, notes any doubt about the time, and returns its instant.
fn Placement.resolve(
  edit self,
  clock: ClockTable,
  date: Int,
  edge: Edge,
  local: Int,
  step: Int,
  edit count: Int,
) -> Int {
  require step > 0, count > 0
  claim result == clock.instant_of(local)
  claim 0 < count <= old count and is_steady(clock, local, step, count)
  claim @airings == old @airings and @dates == old @dates
  claim @doubtful_times == match clock.doubt_about(local) {
    some(doubt) =>
      old @doubtful_times + [DoubtfulTime { instant: result, local, date, edge, doubt }]
    none => old @doubtful_times
  }

  resolved = resolve_together(clock, local, step, edit count)
  if resolved.doubt is some(doubt) {
    @doubtful_times.push(DoubtfulTime { instant: resolved.instant, local, date, edge, doubt })
  }

  resolved.instant
}

// The minutes of `period` that these airings take up, if their range reaches it.
pub fn Airings.within(self, period: Span) -> Series? {
  claim every minute: Int {
    (result is some(series) and series.covers(minute)) == (period.has(minute) and @is_on(minute))
  }

  prove every minute: Int { @is_on(minute) == is_in_series(self, minute) } by {
    latest_is_on(self, minute)
  }

  from = max(@start, period.from)
  until = min(@last_start() + @length, period.until)
  if @are_missed() or from >= until { return none }
  Series { from, until, start: @start, step: @step, length: @length }
}
