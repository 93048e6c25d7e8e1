part of calendar

proof fn same_dates(a: [Int], b: [Int]) {
  require is_rising(a), is_rising(b)
  require every date in a { b.has(date) }
  require every date in b { a.has(date) }
  claim a == b

  same_members_sorted(a, b, (x, y) => x < y)
}

spec fn are_single_runs(runs: [Run], dates: [Int], first: Int) -> Bool {
  runs.size == dates.size and every i, run in runs {
    run.count == 1 and run.first == dates[i] and run.episode == first + i
  }
}

proof fn single_runs_are_runs(runs: [Run], dates: [Int], first: Int) {
  require are_single_runs(runs, dates, first)
  claim are_runs_of(runs, dates, first)

  prove every episode in first..first + dates.size { runs.count(run => run.has(episode)) == 1 } by {
    prove runs[episode - first].episode_at(0) == episode
    count_differs_at(runs, episode - first, run => run.has(episode), _ => false)
  }
}

proof fn one_more_month(days: [MonthDay], dates: Dates, month: Month, firsts: [Int]) {
  spec first = max(month.first, dates.first)
  spec last = min(month.last, dates.last)

  require first <= last, is_rising(firsts)
  require every date in firsts { first <= date <= last and is_monthly_date(days, date) }
  require every date in first..=last {
    if is_monthly_date(days, date) { firsts.has(date) }
  }

  claim monthly_dates(days, dates.first, month.first - 1) + firsts
    == monthly_dates(days, dates.first, last)

  same_dates(
    monthly_dates(days, dates.first, month.first - 1) + firsts,
    monthly_dates(days, dates.first, last),
  )
}

proof fn months_are_adjacent(month: Month, next: Month) {
  require month.is_whole(), next.is_whole(), next.first <= month.last + 1 <= next.last
  claim next.first == month.last + 1

  prove civil.day_of_month(month.last) == civil.length_of_month(month.last)
}
