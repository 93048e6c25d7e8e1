// Places a rule's dates and local times on the timeline, one stretch of constant offset at a time.
part proofs/airings

import ./calendar { Dates, Run }
import ./civil { day }
import ./clocks { ClockTable, Doubt }
import ./schedule { Rule }
import ./series { Series, Span }

// `count` airings that start `step` minutes apart. The length is 0 if the clock skips all of one.
pub data Airings { start: Int, step: Int, count: Int, length: Int, episode: Int, episode_step: Int }
  where step > 0, count > 0, length >= 0, episode_step > 0

pub spec fn Airings.start_at(self, index: Int) -> Int { @start + index * @step }

pub spec fn Airings.episode_at(self, index: Int) -> Int { @episode + index * @episode_step }

pub spec fn Airings.has(self, episode: Int) -> Bool {
  any index in 0..@count { @episode_at(index) == episode }
}

// Whether each airing starts and ends when the rule says, on its episode's date.
pub spec fn Airings.follows(self, rule: Rule, clock: ClockTable, dates: [Int]) -> Bool {
  every index in 0..@count {
    episode = @episode_at(index)
    1 <= episode <= dates.size
      and @start_at(index) == rule.start_on(clock, dates[episode - 1])
      and @start_at(index) + @length == rule.end_on(clock, dates[episode - 1])
  }
}

// Whether the groups have one airing for each of these dates, and no other.
pub spec fn are_airings_of(groups: [Airings], rule: Rule, clock: ClockTable, dates: [Int]) -> Bool {
  groups.sum(each => each.count) == dates.size
    and (every each in groups { each.follows(rule, clock, dates) })
    and every episode in 1..=dates.size { groups.count(each => each.has(episode)) == 1 }
}

pub spec fn are_in_order(groups: [Airings]) -> Bool {
  every j in 0..groups.size {
    every i in 0..j { groups[i].episode <= groups[j].episode }
  }
}

pub type Edge = start | end

// A start or an end at a local time that the clock skips or shows twice.
pub data DoubtfulTime { instant: Int, local: Int, edge: Edge, doubt: Doubt }

pub data Placement {
  dates: ProofOnly<List<Int>>,  // the date of each episode that was placed
  airings: List<Airings> = [],  // in order of their first starts
  doubtful_times: List<DoubtfulTime> = [],
}

// The instants that these dates take up on this clock.
pub fn span_of(dates: Dates, clock: ClockTable) -> Span {
  Span {
    from: clock.resolve(dates.first * day).instant,
    until: clock.resolve((dates.last + 1) * day).instant,
  }
}

// The dates whose airings could touch `period`.
pub fn window_for(rule: Rule, period: Span) -> Dates {
  // A start is less than a day after its date's midnight, and an offset is less than a day.
  reach = match rule.end {
    :after(minutes) | :at(minutes) => minutes
  }

  Dates { first: (period.from - reach).floor_div(day) - 2, last: period.until.floor_div(day) + 1 }
}

// Places every airing that touches `period`. Some that are outside it may be included.
pub fn place(rule: Rule, clock: ClockTable, period: Span) -> Placement {
  claim result.dates == rule.calendar.dates(window_for(rule, period))
  claim are_airings_of(result.airings, rule, clock, result.dates) and are_in_order(result.airings)

  window = window_for(rule, period)
  runs = rule.calendar.runs(window)
  spec dates = rule.calendar.dates(window)
  var placement = Placement { dates: proof_only(dates) }
  for at, run in runs {
    invariant placement.dates == dates
    invariant every each in placement.airings { each.follows(rule, clock, dates) }
    invariant placement.airings.sum(each => each.count) == runs[..at].sum(each => each.count)
    invariant every episode in 1..=dates.size {
      placement.airings.count(each => each.has(episode))
        == runs[..at].count(each => each.has(episode))
    }

    placement.add_run(run, rule, clock)
  }

  placement.airings.sort_by(airings => (airings.start, airings.episode))
  proof starts_order_episodes(placement.airings, rule, clock, dates)
  placement
}

// Cuts the run wherever its start or its end meets a clock change.
fn Placement.add_run(edit self, run: Run, rule: Rule, clock: ClockTable) {
  proved require run.follows(@dates, 1)
  proved require every each in @airings { each.follows(rule, clock, @dates) }
  claim @dates == old @dates
  claim every each in @airings { each.follows(rule, clock, @dates) }
  claim have_gained(@airings, old @airings, run, run.count, @dates)

  var done = 0
  while done < run.count {
    invariant 0 <= done <= run.count and @dates == old @dates
    invariant every each in @airings { each.follows(rule, clock, @dates) }
    invariant have_gained(@airings, old @airings, run, done, @dates)

    midnight = (run.first + done * run.step) * day
    step = run.step * day
    var count = run.count - done
    start = @resolve(clock, :start, midnight + rule.start, step, edit count)
    length = match rule.end {
      :after(minutes) => minutes
      :at(minutes) => @resolve(clock, :end, midnight + minutes, step, edit count) - start
    }

    episode = run.episode + done * run.episode_step
    piece = Airings { start, step, count, length, episode, episode_step: run.episode_step }
    proof piece_follows(piece, run, done, rule, clock, @dates)
    proof piece_is_gained(@airings, old @airings, piece, run, done, @dates)
    @airings.push(piece)
    done += count
  }
}

// Whether `count` local times that are `step` apart happen that far apart, with no doubt about any
// but the first.
spec fn is_steady(clock: ClockTable, local: Int, step: Int, count: Int) -> Bool {
  every index in 1..count { keeps_pace(clock, local, step, index) }
}

spec fn keeps_pace(clock: ClockTable, local: Int, step: Int, index: Int) -> Bool {
  clock.instant_of(local + index * step) == clock.instant_of(local) + index * step
    and clock.doubt_about(local + index * step) is none
}

// Returns the instant of a local time, and notes any doubt about it. `count` is lowered to the
// number of times, `step` apart, that can be placed along with it.
fn Placement.resolve(
  edit self,
  clock: ClockTable,
  edge: Edge,
  local: Int,
  step: Int,
  edit count: Int,
) -> Int {
  require step > 0, count > 0
  claim result == clock.instant_of(local)
  claim 0 < count <= old count and is_steady(clock, local, step, count)
  claim @airings == old @airings and @dates == old @dates

  resolved = clock.resolve(local)
  if resolved.doubt is some(doubt) {
    @doubtful_times.push(DoubtfulTime { instant: resolved.instant, local, edge, doubt })
  }

  if local + (count - 1) * step >= resolved.steady_until {
    count = (resolved.steady_until - local).ceil_div(step)
  }

  prove local + (count - 1) * step < resolved.steady_until
  prove every index in 1..count { keeps_pace(clock, local, step, index) } by {
    prove 0 < index * step <= (count - 1) * step
  }

  resolved.instant
}

// The minutes of `period` that these airings take up, if their range reaches it.
pub fn Airings.within(self, period: Span) -> Series? {
  from = max(@start, period.from)
  until = min(@start + (@count - 1) * @step + @length, period.until)
  if @length == 0 or from >= until { return none }
  Series { from, until, start: @start, step: @step, length: @length }
}
