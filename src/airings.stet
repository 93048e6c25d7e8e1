// Places a rule's dates and local times on the timeline, one stretch of constant offset at a time.
import ./calendar { Dates, Run }
import ./civil { day }
import ./clocks { ClockTable, Doubt }
import ./schedule { Rule }
import ./series { Series, Span }

// `count` airings that start `step` minutes apart. The length is 0 if the clock skips all of one.
pub data Airings { start: Int, step: Int, count: Int, length: Int, episode: Int, episode_step: Int }
  where step > 0, count > 0, length >= 0, episode_step > 0

pub type Edge = start | end

// A start or an end at a local time that the clock skips or shows twice.
pub data DoubtfulTime { instant: Int, local: Int, edge: Edge, doubt: Doubt }

pub data Placement {
  airings: List<Airings> = [],  // in order of their first starts
  doubtful_times: List<DoubtfulTime> = [],
}

// The instants that these dates take up on this clock.
pub fn span_of(dates: Dates, clock: ClockTable) -> Span {
  Span {
    from: clock.resolve(dates.first * day).instant,
    until: clock.resolve((dates.last + 1) * day).instant,
  }
}

// Places every airing that touches `period`. Some that are outside it may be included.
pub fn place(rule: Rule, clock: ClockTable, period: Span) -> Placement {
  // A start is less than a day after its date's midnight, and an offset is less than a day.
  reach = match rule.end {
    :after(minutes) | :at(minutes) => minutes
  }

  window = Dates {
    first: (period.from - reach).floor_div(day) - 2,
    last: period.until.floor_div(day) + 1,
  }

  var placement = Placement {}
  for run in rule.calendar.runs(window) { placement.add_run(run, rule, clock) }
  placement.airings.sort_by(airings => (airings.start, airings.episode))
  placement
}

// Cuts the run wherever its start or its end meets a clock change.
fn Placement.add_run(edit self, run: Run, rule: Rule, clock: ClockTable) {
  var done = 0
  while done < run.count {
    midnight = (run.first + done * run.step) * day
    step = run.step * day
    var count = run.count - done
    start = @resolve(clock, :start, midnight + rule.start, step, edit count)
    length = match rule.end {
      :after(minutes) => minutes
      :at(minutes) => @resolve(clock, :end, midnight + minutes, step, edit count) - start
    }

    episode = run.episode + done * run.episode_step
    @airings.push(Airings { start, step, count, length, episode, episode_step: run.episode_step })
    done += count
  }
}

// Returns the instant of a local time, and notes any doubt about it. `count` is lowered to the
// number of times, `step` apart, that can be placed along with it.
fn Placement.resolve(
  edit self,
  clock: ClockTable,
  edge: Edge,
  local: Int,
  step: Int,
  edit count: Int,
) -> Int {
  resolved = clock.resolve(local)
  if resolved.doubt is some(doubt) {
    @doubtful_times.push(DoubtfulTime { instant: resolved.instant, local, edge, doubt })
  }

  if local + (count - 1) * step >= resolved.steady_until {
    count = (resolved.steady_until - local).ceil_div(step)
  }

  resolved.instant
}

// The minutes of `period` that these airings take up, if their range reaches it.
pub fn Airings.within(self, period: Span) -> Series? {
  from = max(@start, period.from)
  until = min(@start + (@count - 1) * @step + @length, period.until)
  if @length == 0 or from >= until { return none }
  Series { from, until, start: @start, step: @step, length: @length }
}
