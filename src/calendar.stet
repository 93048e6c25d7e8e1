// The dates that a rule falls on, as arithmetic progressions.
import ./civil { Month, Weekday }

// The dates from `first` through `last`.
pub data Dates { first: Int, last: Int }

pub type MonthDay = numbered(Int) | last_day | nth(Int, Weekday) | last(Weekday)

pub type Pattern = weekly(weeks: Int, weekdays: List<Weekday>) | monthly(List<MonthDay>)

pub data Calendar {
  pattern: Pattern,
  from: Int? = none,  // weeks and episodes are counted from here
  through: Int? = none,
  exceptions: List<Dates> = [],
}

// `count` dates that are `step` days apart. Their episodes, which number all of a rule's dates in
// order from 1, are `episode_step` apart.
pub data Run { first: Int, step: Int, count: Int, episode: Int, episode_step: Int }

// Returns the rule's dates to the end of `window`, each in exactly one run. They begin at the
// rule's `from`, or if it has none, with the window.
pub fn Calendar.runs(self, window: Dates) -> List<Run> {
  first = @from else window.first
  last = if @through is some(through) { min(through, window.last) } else { window.last }

  var runs = List<Run>(), episode = 1
  for dates in without(Dates { first, last }, @exceptions) {
    more = match @pattern {
      :weekly(weeks, weekdays) => weekly_runs(weeks, weekdays, first, dates, episode)
      :monthly(days) => monthly_runs(days, dates, episode)
    }

    episode += more.sum(run => run.count)
    runs.append(more)
  }

  runs
}

// Returns what's left of `dates`, in order. The exceptions may overlap, and be in any order.
fn without(dates: Dates, exceptions: [Dates]) -> List<Dates> {
  var left = List<Dates>(), first = dates.first
  for exception in exceptions.sorted_by(each => each.first) {
    left.push(Dates { first, last: min(exception.first - 1, dates.last) })
    first = max(first, exception.last + 1)
  }

  left.push(Dates { first, last: dates.last })
  left.filter(each => each.first <= each.last)
}

// One run for each weekday. The Monday-to-Sunday week that holds `anchor` is one that's on.
fn weekly_runs(
  weeks: Int,
  weekdays: [Weekday],
  anchor: Int,
  dates: Dates,
  episode: Int,
) -> List<Run> {
  step = 7 * weeks
  monday = anchor - civil.days_since_monday(anchor)
  firsts = in_order(
    weekdays.map(weekday => dates.first + (monday + Int(weekday) - dates.first).floor_mod(step)),
    dates,
  )

  List.filled_by(firsts.size, rank => Run {
    first: firsts[rank],
    step,
    count: (dates.last - firsts[rank]) / step + 1,
    episode: episode + rank,
    episode_step: firsts.size,
  })
}

// Months have no short period, so each date is a run of its own.
fn monthly_runs(days: [MonthDay], dates: Dates, episode: Int) -> List<Run> {
  var runs = List<Run>(), month = civil.month_of(dates.first)
  while month.first <= dates.last {
    for first in in_order(days.filter_map(each => each.date_in(month)), dates) {
      runs.push(Run { first, step: 7, count: 1, episode: episode + runs.size, episode_step: 1 })
    }

    month = civil.month_of(month.last + 1)
  }

  runs
}

// Returns none if the month has no such day, as with a 31st or a fifth Monday.
fn MonthDay.date_in(self, month: Month) -> Int? {
  date = match self {
    :numbered(number) => month.first + number - 1
    :last_day => month.last
    :nth(number, weekday) => on_or_after(month.first + 7 * (number - 1), weekday)
    :last(weekday) => on_or_after(month.last - 6, weekday)
  }

  if date <= month.last { date } else { none }
}

fn on_or_after(date: Int, weekday: Weekday) -> Int {
  date + (Int(weekday) - civil.days_since_monday(date)).floor_mod(7)
}

// A date that a rule names in two ways, as the 31st and as the last day, is still one date.
fn in_order(candidates: [Int], dates: Dates) -> List<Int> {
  var kept = candidates.filter(date => dates.first <= date <= dates.last).sorted()
  kept.dedup()
  kept
}
