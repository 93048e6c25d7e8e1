// Why one run for each weekday has all of a weekly rule's dates, and numbers them in order.
part of calendar

spec fn in_first_cycle(dates: Range, step: Int, date: Int) -> Int {
  require step > 0

  dates.first + (date - dates.first).floor_mod(step)
}

proof fn weekday_recurs(
  weeks: Count,
  weekday: Weekday,
  anchor: Int,
  monday: Int,
  dates: Range,
  date: Int,
) {
  require monday == 7 * week_of(anchor) - 3
  claim (in_first_cycle(dates, 7 * weeks, date)
      == in_first_cycle(dates, 7 * weeks, monday + Int(weekday)))
    == (is_a(date, weekday) and (week_of(date) - week_of(anchor)).floor_mod(weeks) == 0)

  same_remainders(date - dates.first, monday + Int(weekday) - dates.first, 7 * weeks)
  whole_weeks(date - monday - Int(weekday), weeks)
}

proof fn same_remainders(a: Int, b: Int, step: Int) {
  require step > 0
  claim (a.floor_mod(step) == b.floor_mod(step)) == ((a - b).floor_mod(step) == 0)
}

proof fn whole_weeks(days: Int, weeks: Int) {
  require weeks > 0
  claim (days.floor_mod(7 * weeks) == 0)
    == (days.floor_mod(7) == 0 and days.floor_div(7).floor_mod(weeks) == 0)
}

proof fn weeks_recur(
  weeks: Count,
  weekdays: [Weekday],
  anchor: Int,
  monday: Int,
  dates: Range,
  firsts: [Int],
  date: Int,
) {
  require monday == 7 * week_of(anchor) - 3, dates.first <= date <= dates.last
  require every first in firsts {
    any weekday in weekdays {
      first == in_first_cycle(dates, 7 * weeks, monday + Int(weekday))
    }
  }

  require every weekday in weekdays {
    first = in_first_cycle(dates, 7 * weeks, monday + Int(weekday))
    first > dates.last or firsts.has(first)
  }

  claim is_weekly_date(weeks, weekdays, anchor, date)
    == firsts.has(in_first_cycle(dates, 7 * weeks, date))

  prove every weekday in weekdays {
    (in_first_cycle(dates, 7 * weeks, date)
        == in_first_cycle(dates, 7 * weeks, monday + Int(weekday)))
      == (is_a(date, weekday) and (week_of(date) - week_of(anchor)).floor_mod(weeks) == 0)
  } by {
    weekday_recurs(weeks, weekday, anchor, monday, dates, date)
  }
}

// `listed` is the dates within `dates` that are a whole number of steps after one of `firsts`.
spec data Cycles { firsts: List<Int>, step: Int, dates: Range, listed: List<Int> }

spec fn Cycles.is_valid(self) -> Bool {
  @step > 0
    and is_rising(@firsts)
    and is_rising(@listed)
    and (every first in @firsts {
      @dates.first <= first < @dates.first + @step and first <= @dates.last
    })
    and (every date in @listed { @dates.first <= date <= @dates.last })
    and every date in @dates.first..=@dates.last {
      @listed.has(date) == @firsts.has(in_first_cycle(@dates, @step, date))
    }
}

spec fn Cycles.nth(self, index: Int) -> Int {
  opaque

  require @firsts.size > 0

  @firsts[index.floor_mod(@firsts.size)] + index.floor_div(@firsts.size) * @step
}

proof fn none_is_between(cycles: Cycles, index: Int, date: Int) {
  require cycles.is_valid(), cycles.firsts.size > 0, cycles.listed.has(date)
  require index == 0 or cycles.nth(index - 1) < date
  claim cycles.nth(index) <= date
}

proof fn nth_is_in_place(cycles: Cycles, index: Int) {
  require cycles.is_valid(), cycles.firsts.size > 0, index >= 0
  claim (index < cycles.listed.size) == (cycles.nth(index) <= cycles.dates.last)
  claim if index < cycles.listed.size { cycles.listed[index] == cycles.nth(index) }

  if index > 0 { nth_is_in_place(cycles, index - 1) }
  if index < cycles.listed.size { none_is_between(cycles, index, cycles.listed[index]) }
}

spec fn Cycles.has_run(self, rank: Int, run: Run, episode: Int) -> Bool {
  @step > 0
    and 0 <= rank < @firsts.size
    and run.first == @firsts[rank]
    and run.step == @step
    and run.count == (@dates.last - @firsts[rank]) / @step + 1
    and run.episode == episode + rank
    and run.episode_step == @firsts.size
}

proof fn date_of_run(cycles: Cycles, rank: Int, run: Run, episode: Int, index: Int) {
  require cycles.is_valid(), cycles.has_run(rank, run, episode), index >= 0
  claim run.episode_at(index) >= episode
  claim (index < run.count) == (run.episode_at(index) - episode < cycles.listed.size)
  claim if index < run.count {
    cycles.listed[run.episode_at(index) - episode] == run.date_at(index)
  }

  nth_is_in_place(cycles, rank + index * cycles.firsts.size)
}

// The runs take turns, so the first few have one date more than the rest.
proof fn counts_add_up(runs: [Run], cycles: Cycles, episode: Int, ranks: Int) {
  require cycles.is_valid(), runs.size == cycles.firsts.size, runs.size > 0, 0 <= ranks <= runs.size
  require every rank, run in runs { cycles.has_run(rank, run, episode) }
  claim runs[..ranks].sum(run => run.count)
    == ranks * (cycles.listed.size / runs.size) + min(ranks, cycles.listed.size % runs.size)

  if ranks > 0 {
    run = runs[ranks - 1]
    counts_add_up(runs, cycles, episode, ranks - 1)
    date_of_run(cycles, ranks - 1, run, episode, run.count - 1)
    date_of_run(cycles, ranks - 1, run, episode, run.count)
    share_of(cycles.listed.size, runs.size, ranks - 1, run.count)
  }
}

proof fn share_of(total: Int, ranks: Int, rank: Int, count: Int) {
  require 0 <= rank < ranks, total >= 0, rank + (count - 1) * ranks < total <= rank + count * ranks
  claim count == total / ranks + if rank < total % ranks { 1 } else { 0 }
}

proof fn one_run_has(runs: [Run], cycles: Cycles, first: Int, episode: Int) {
  require cycles.is_valid(), runs.size == cycles.firsts.size, runs.size > 0
  require every rank, run in runs { cycles.has_run(rank, run, first) }
  require first <= episode < first + cycles.listed.size
  claim runs.count(run => run.has(episode)) == 1

  turn = (episode - first).floor_mod(runs.size)
  index = (episode - first).floor_div(runs.size)
  date_of_run(cycles, turn, runs[turn], first, index)
}

proof fn cycles_are_runs(runs: [Run], cycles: Cycles, first: Int) {
  require cycles.is_valid(), runs.size == cycles.firsts.size
  require every rank, run in runs { cycles.has_run(rank, run, first) }
  claim are_runs_of(runs, cycles.listed, first)

  if runs.size > 0 {
    counts_add_up(runs, cycles, first, runs.size)
    prove every rank, run in runs {
      every index in 0..run.count {
        0 <= run.episode_at(index) - first < cycles.listed.size
          and cycles.listed[run.episode_at(index) - first] == run.date_at(index)
      }
    } by {
      date_of_run(cycles, rank, run, first, index)
    }

    prove every episode in first..first + cycles.listed.size {
      runs.count(run => run.has(episode)) == 1
    } by {
      one_run_has(runs, cycles, first, episode)
    }
  } else if cycles.listed.size > 0 {
    prove cycles.listed.has(cycles.listed[0])
  }
}
