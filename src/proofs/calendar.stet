// Why runs that are made a month or a range at a time add up to all of a rule's dates.
part of calendar

proof fn same_dates(a: [Int], b: [Int]) {
  require is_rising(a), is_rising(b)
  require every date in a { b.has(date) }
  require every date in b { a.has(date) }
  claim a == b
}

spec fn are_single_runs(runs: [Run], dates: [Int], first: Int) -> Bool {
  runs.size == dates.size and every i, run in runs {
    run.count == 1 and run.first == dates[i] and run.episode == first + i
  }
}

proof fn single_runs_are_runs(runs: [Run], dates: [Int], first: Int) {
  require are_single_runs(runs, dates, first)
  claim are_runs_of(runs, dates, first)

  prove every episode in first..first + dates.size { runs.count(run => run.has(episode)) == 1 } by {
    prove runs[episode - first].episode_at(0) == episode
  }
}

proof fn one_more_month(days: [MonthDay], dates: Range, month: Month, firsts: [Int]) {
  spec first = max(month.first, dates.first)
  spec last = min(month.last, dates.last)

  require first <= last, is_rising(firsts)
  require every date in firsts { first <= date <= last and is_monthly_date(days, date) }
  require every date in first..=last {
    if is_monthly_date(days, date) { firsts.has(date) }
  }

  claim monthly_dates(days, dates.first, month.first - 1) + firsts
    == monthly_dates(days, dates.first, last)

  same_dates(
    monthly_dates(days, dates.first, month.first - 1) + firsts,
    monthly_dates(days, dates.first, last),
  )
}

proof fn months_are_adjacent(month: Month, next: Month) {
  require month.is_whole(), next.is_whole(), next.first <= month.last + 1 <= next.last
  claim next.first == month.last + 1
}

spec fn Pattern.dates(self, anchor: Int, dates: Range) -> [Int] {
  match self {
    :weekly(weeks, weekdays) =>
      dates_where(dates.first, dates.last, date => is_weekly_date(weeks, weekdays, anchor, date))
    :monthly(days) => monthly_dates(days, dates.first, dates.last)
  }
}

// Whether `listed` is the rule's dates within these ranges.
spec fn Calendar.has_dates(self, ranges: [Range], listed: [Int]) -> Bool {
  is_rising(listed)
    and (every date in listed { @falls_on(date) and is_in(ranges, date) })
    and every range in ranges {
      every date in range.first..=range.last {
        if @falls_on(date) { listed.has(date) }
      }
    }
}

proof fn one_more_range(calendar: Calendar, all: Range, left: [Range], at: Int, listed: [Int]) {
  require is_left_of(left, all, calendar.exceptions), 0 <= at < left.size
  require calendar.has_dates(left[..at], listed)
  require all.first == (calendar.from else all.first), all.last <= (calendar.through else all.last)
  require if calendar.pattern is :weekly(weeks, _) { weeks == 1 or calendar.from is not none }
  claim calendar.has_dates(left[..at + 1], listed + calendar.pattern.dates(all.first, left[at]))
}

proof fn all_are_listed(
  calendar: Calendar,
  window: Range,
  all: Range,
  left: [Range],
  listed: [Int],
) {
  require is_left_of(left, all, calendar.exceptions), calendar.has_dates(left, listed)
  require all.first == (calendar.from else window.first),
    all.last == min(calendar.through else window.last, window.last)
  claim listed == calendar.dates(window)
}

proof fn runs_are_joined(runs: [Run], more: [Run], listed: [Int], added: [Int]) {
  require are_runs_of(runs, listed, 1), are_runs_of(more, added, listed.size + 1)
  claim are_runs_of(runs + more, listed + added, 1)

  prove every episode in 1..1 + listed.size + added.size {
    (runs + more).count(run => run.has(episode)) == 1
  } by {
    count_range(runs, run => run.has(episode))
  }
}

pub proof fn dates_are_numbered(calendar: Calendar, window: Range) {
  claim calendar.numbers(calendar.dates(window))
}

proof fn episodes_rise(calendar: Calendar, date: Int, later: Int) {
  require calendar.from is some(from) and from <= date < later
  decreases later - date
  claim calendar.episode_on(date) + Int(calendar.falls_on(later)) <= calendar.episode_on(later)

  if date < later - 1 { episodes_rise(calendar, date, later - 1) }
}

pub proof fn episode_has_one_date(calendar: Calendar, a: Int, b: Int) {
  require calendar.from is not none, calendar.falls_on(a), calendar.falls_on(b)
  require calendar.episode_on(a) == calendar.episode_on(b)
  claim a == b

  if a != b { episodes_rise(calendar, min(a, b), max(a, b)) }
}
