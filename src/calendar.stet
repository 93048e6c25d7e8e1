// The dates that a rule falls on, as arithmetic progressions.
part proofs/calendar, proofs/weeks

import ./civil { Month, Weekday }
import ./range_set { Range, is_in, is_left_of }

pub type Count = Int where it >= 1

pub type MonthDay = numbered(Count) | last_day | nth(Count, Weekday) | last(Weekday)

pub type Pattern = weekly(weeks: Count, weekdays: List<Weekday>) | monthly(List<MonthDay>)

pub data Calendar {
  pattern: Pattern,
  from: Int? = none,  // weeks and episodes are counted from here
  through: Int? = none,
  exceptions: List<Range> = [],
}

// `count` dates that are `step` days apart. Their episodes, which number all of a rule's dates in
// order from 1, are `episode_step` apart.
pub data Run { first: Int, step: Int, count: Int, episode: Int, episode_step: Int }
  where step > 0, count > 0, episode_step > 0

pub spec fn Run.date_at(self, index: Int) -> Int { @first + index * @step }

pub spec fn Run.episode_at(self, index: Int) -> Int { @episode + index * @episode_step }

pub spec fn Run.has(self, episode: Int) -> Bool {
  any index in 0..@count { @episode_at(index) == episode }
}

// Whether each of its episodes is on the date that the list, which begins with `first`, gives it.
pub spec fn Run.follows(self, dates: [Int], first: Int) -> Bool {
  every index in 0..@count {
    0 <= @episode_at(index) - first < dates.size
      and dates[@episode_at(index) - first] == @date_at(index)
  }
}

// Whether the runs have each of these dates once and no other, as episodes from `first` on.
pub spec fn are_runs_of(runs: [Run], dates: [Int], first: Int) -> Bool {
  runs.sum(run => run.count) == dates.size
    and (every run in runs { run.follows(dates, first) })
    and every episode in first..first + dates.size { runs.count(run => run.has(episode)) == 1 }
}

// Day 0 is a Thursday.
spec fn is_a(date: Int, weekday: Weekday) -> Bool {
  (date - Int(weekday) + Int(Weekday.thu)).floor_mod(7) == 0
}

// Weeks begin on Mondays.
spec fn week_of(date: Int) -> Int { (date + Int(Weekday.thu)).floor_div(7) }

spec fn is_weekly_date(weeks: Count, weekdays: [Weekday], anchor: Int, date: Int) -> Bool {
  opaque
  (week_of(date) - week_of(anchor)).floor_mod(weeks) == 0
    and any weekday in weekdays { is_a(date, weekday) }
}

spec fn MonthDay.names(self, date: Int) -> Bool {
  day = civil.day_of_month(date)
  match self {
    :numbered(number) => day == number
    :last_day => day == civil.length_of_month(date)
    :nth(number, weekday) => is_a(date, weekday) and 7 * (number - 1) < day <= 7 * number
    :last(weekday) => is_a(date, weekday) and day + 7 > civil.length_of_month(date)
  }
}

spec fn is_monthly_date(days: [MonthDay], date: Int) -> Bool {
  any day in days { day.names(date) }
}

pub spec fn is_rising(dates: [Int]) -> Bool {
  every j in 0..dates.size {
    every i in 0..j { dates[i] < dates[j] }
  }
}

// The dates from `first` through `last` that pass a test, in order.
spec fn dates_where(first: Int, last: Int, is_on: fn(Int) -> Bool) -> [Int] {
  decreases last - first + 1
  claim every date in result { first <= date <= last and is_on(date) }
  claim every date in first..=last {
    if is_on(date) { result.has(date) }
  }

  claim is_rising(result)

  if last < first { return [] }
  dates_where(first, last - 1, is_on) + if is_on(last) { [last] } else { [] }
}

spec fn monthly_dates(days: [MonthDay], first: Int, last: Int) -> [Int] {
  dates_where(first, last, date => is_monthly_date(days, date))
}

// What a rule's lines say about one date.
pub spec fn Calendar.falls_on(self, date: Int) -> Bool {
  opaque
  (@from else date) <= date <= (@through else date)
    and not is_in(@exceptions, date)
    and match @pattern {
      :weekly(weeks, weekdays) => is_weekly_date(weeks, weekdays, @from else date, date)
      :monthly(days) => is_monthly_date(days, date)
    }
}

// A date's episode is the number of dates that the rule has fallen on by then, since its `from`.
pub spec fn Calendar.episode_on(self, date: Int) -> Int {
  opaque
  dates_where(@from else date, date, each => @falls_on(each)).size
}

pub spec fn Calendar.numbers(self, dates: [Int]) -> Bool {
  @from is none or every at, date in dates { @episode_on(date) == at + 1 }
}

// The date of each episode to the end of `window`. They begin at the rule's `from`, or if it has
// none, with the window.
pub spec fn Calendar.dates(self, window: Range) -> [Int] {
  opaque

  claim is_rising(result)
  claim every date in result {
    @falls_on(date) and (@from else window.first) <= date <= window.last
  }

  claim every date in (@from else window.first)..=window.last {
    if @falls_on(date) { result.has(date) }
  }

  dates_where(@from else window.first, window.last, date => @falls_on(date))
}

// Returns those dates, each in exactly one run.
pub fn Calendar.runs(self, window: Range) -> List<Run> {
  require if @pattern is :weekly(weeks, _) { weeks == 1 or @from is not none }
  claim are_runs_of(result, @dates(window), 1)

  first = @from else window.first
  last = if @through is some(through) { min(through, window.last) } else { window.last }
  if last < first { return [] }
  left = range_set.without(Range { first, last }, @exceptions)

  var runs = List<Run>(), episode = 1
  spec var listed: List<Int> = []
  for at, dates in left {
    invariant are_runs_of(runs, listed, 1) and episode == listed.size + 1

    more = match @pattern {
      :weekly(weeks, weekdays) => weekly_runs(weeks, weekdays, first, dates, episode)
      :monthly(days) => monthly_runs(days, dates, episode)
    }

    spec added = @pattern.dates(first, dates)
    proof one_more_range(self, Range { first, last }, left, at, listed)
    proof runs_are_joined(runs, more, listed, added)
    spec listed = listed + added

    episode += more.sum(run => run.count)
    runs.append(more)
  }

  proof all_are_listed(self, window, Range { first, last }, left, listed)
  runs
}

// One run for each weekday. The Monday-to-Sunday week that holds `anchor` is one that's on.
fn weekly_runs(
  weeks: Count,
  weekdays: [Weekday],
  anchor: Int,
  dates: Range,
  episode: Int,
) -> List<Run> {
  spec listed =
    dates_where(dates.first, dates.last, date => is_weekly_date(weeks, weekdays, anchor, date))
  claim are_runs_of(result, listed, episode)

  step = 7 * weeks
  monday = anchor - civil.days_since_monday(anchor)
  firsts = in_order(
    weekdays.map(weekday => dates.first + (monday + Int(weekday) - dates.first).floor_mod(step)),
    dates,
  )

  prove every date in dates.first..=dates.last {
    listed.has(date) == firsts.has(in_first_cycle(dates, step, date))
  } by {
    weeks_recur(weeks, weekdays, anchor, monday, dates, firsts, date)
  }

  runs = List.filled_by(firsts.size, rank => Run {
    first: firsts[rank],
    step,
    count: (dates.last - firsts[rank]) / step + 1,
    episode: episode + rank,
    episode_step: firsts.size,
  })

  proof cycles_are_runs(runs, Cycles { firsts, step, dates, listed }, episode)
  runs
}

// Months have no short period, so each date is a run of its own.
fn monthly_runs(days: [MonthDay], dates: Range, episode: Int) -> List<Run> {
  require dates.first <= dates.last
  claim are_runs_of(result, monthly_dates(days, dates.first, dates.last), episode)

  var runs = List<Run>(), month = civil.month_of(dates.first)
  while month.first <= dates.last {
    spec done = monthly_dates(days, dates.first, min(month.first - 1, dates.last))

    invariant month.is_whole() and dates.first <= month.last
    invariant are_single_runs(runs, done, episode)

    firsts = in_order(days.filter_map(each => each.date_in(month)), dates)
    proof one_more_month(days, dates, month, firsts)
    for at, first in firsts {
      invariant are_single_runs(runs, done + firsts[..at], episode)

      runs.push(Run { first, step: 7, count: 1, episode: episode + runs.size, episode_step: 1 })
    }

    spec ended = month
    month = civil.month_of(month.last + 1)
    proof months_are_adjacent(ended, month)
  }

  proof single_runs_are_runs(runs, monthly_dates(days, dates.first, dates.last), episode)
  runs
}

// Returns none if the month has no such day, as with a 31st or a fifth Monday.
fn MonthDay.date_in(self, month: Month) -> Int? {
  claim if month.is_whole() and result is some(date) { month.first <= date <= month.last }
  claim if month.is_whole() {
    every date in month.first..=month.last { @names(date) == (result == date) }
  }

  date = match self {
    :numbered(number) => month.first + number - 1
    :last_day => month.last
    :nth(number, weekday) => on_or_after(month.first + 7 * (number - 1), weekday)
    :last(weekday) => on_or_after(month.last - 6, weekday)
  }

  if date <= month.last { date } else { none }
}

fn on_or_after(date: Int, weekday: Weekday) -> Int {
  date + (Int(weekday) - civil.days_since_monday(date)).floor_mod(7)
}

// A date that a rule names in two ways, as the 31st and as the last day, is still one date.
fn in_order(candidates: [Int], dates: Range) -> List<Int> {
  claim is_rising(result)
  claim every date in result { dates.first <= date <= dates.last and candidates.has(date) }
  claim every date in candidates {
    if dates.first <= date <= dates.last { result.has(date) }
  }

  var kept = candidates.filter(date => dates.first <= date <= dates.last).sorted()
  kept.dedup()
  kept
}
