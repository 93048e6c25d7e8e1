// Why cutting a run at the clock's changes loses no airing and no doubtful time.
part of airings

// Whether these are the run's episodes from index `done` on, for as long as they go.
spec fn is_piece(piece: Airings, run: Run, done: Int) -> Bool {
  0 <= done
    and done + piece.count <= run.count
    and piece.episode == run.episode_at(done)
    and piece.episode_step == run.episode_step
    and piece.step == run.step * day
}

// Whether `groups` has the episodes of `before`, and the first `done` of the run's.
spec fn have_gained(
  groups: [Airings],
  before: [Airings],
  run: Run,
  done: Int,
  dates: [Int],
) -> Bool {
  groups.sum(each => each.count) == before.sum(each => each.count) + done
    and every episode in 1..=dates.size {
      groups.count(each => each.has(episode))
        == before.count(each => each.has(episode)) + Int(is_among_first(run, done, episode))
    }
}

spec fn is_among_first(run: Run, count: Int, episode: Int) -> Bool {
  any index in 0..count { run.episode_at(index) == episode }
}

proof fn piece_has(piece: Airings, run: Run, done: Int, episode: Int) {
  require is_piece(piece, run, done)
  claim Int(is_among_first(run, done + piece.count, episode))
    == Int(is_among_first(run, done, episode)) + Int(piece.has(episode))

  prove every index in 0..piece.count {
    piece.episode_at(index) == run.episode_at(done + index)
      and piece.episode_at(index) >= piece.episode
  }
}

proof fn piece_is_gained(
  groups: [Airings],
  before: [Airings],
  piece: Airings,
  run: Run,
  done: Int,
  dates: [Int],
) {
  require is_piece(piece, run, done), have_gained(groups, before, run, done, dates)
  claim have_gained(groups + [piece], before, run, done + piece.count, dates)

  prove every episode in 1..=dates.size {
    (groups + [piece]).count(each => each.has(episode))
      == before.count(each => each.has(episode))
        + Int(is_among_first(run, done + piece.count, episode))
  } by {
    piece_has(piece, run, done, episode)
  }
}

proof fn piece_follows(
  piece: Airings,
  run: Run,
  done: Int,
  rule: Rule,
  clock: ClockTable,
  dates: [Int],
) {
  spec date = run.date_at(done)

  require is_piece(piece, run, done), run.follows(dates, 1)
  require piece.start == rule.start_on(clock, date),
    piece.start + piece.length == rule.end_on(clock, date)
  require has_steady_times(piece, rule, clock, date), is_blacked_out_alike(piece, run, done, rule)

  claim piece.follows(rule, clock, dates)

  prove every index in 0..piece.count {
    episode = piece.episode_at(index)
    1 <= episode <= dates.size
      and piece.start_at(index) == rule.start_on(clock, dates[episode - 1])
      and piece.start_at(index) + piece.length == rule.end_on(clock, dates[episode - 1])
      and piece.is_blacked_out == rule.is_blacked_out(dates[episode - 1])
  } by {
    prove piece.episode_at(index) == run.episode_at(done + index)
  }
}

spec fn has_steady_times(piece: Airings, rule: Rule, clock: ClockTable, date: Int) -> Bool {
  is_steady(clock, date * day + rule.start, piece.step, piece.count)
    and if rule.end is :at(minutes) and not piece.is_blacked_out {
      is_steady(clock, date * day + minutes, piece.step, piece.count)
    }
}

spec fn is_blacked_out_alike(piece: Airings, run: Run, done: Int, rule: Rule) -> Bool {
  every index in done..done + piece.count {
    rule.is_blacked_out(run.date_at(index)) == piece.is_blacked_out
  }
}

proof fn later_in_piece(
  piece: Airings,
  run: Run,
  done: Int,
  clock: ClockTable,
  minutes: Int,
  index: Int,
) {
  spec first = run.date_at(done) * day + minutes
  spec later = run.date_at(done + index) * day + minutes

  require is_piece(piece, run, done),
    0 <= index < piece.count,
    is_steady(clock, first, piece.step, piece.count)

  claim clock.instant_of(later) == clock.instant_of(first) + index * piece.step
  claim index == 0 or clock.doubt_about(later) is none

  prove index == 0 or keeps_pace(clock, first, piece.step, index)
}

proof fn starts_order_episodes(groups: [Airings], rule: Rule, clock: ClockTable, dates: [Int]) {
  require calendar.is_rising(dates)
  require every each in groups { each.follows(rule, clock, dates) }
  require every j in 0..groups.size {
    every i in 0..j {
      groups[i].start < groups[j].start or groups[i].episode <= groups[j].episode
    }
  }

  claim are_in_order(groups)

  prove every j in 0..groups.size {
    every i in 0..j { groups[i].episode <= groups[j].episode }
  } by {
    prove 1 <= groups[i].episode_at(0) <= dates.size and 1 <= groups[j].episode_at(0) <= dates.size
    clocks.keeps_order(
      clock,
      dates[groups[j].episode - 1] * day + rule.start,
      dates[groups[i].episode - 1] * day + rule.start,
    )
  }
}

spec fn is_run_noted(
  times: [DoubtfulTime],
  rule: Rule,
  clock: ClockTable,
  run: Run,
  done: Int,
) -> Bool {
  every index in 0..done { are_noted(times, rule, clock, run.date_at(index)) }
}

// Only a piece's first airing can be in doubt.
proof fn piece_is_noted(
  times: [DoubtfulTime],
  piece: Airings,
  run: Run,
  done: Int,
  rule: Rule,
  clock: ClockTable,
) {
  require is_piece(piece, run, done), has_steady_times(piece, rule, clock, run.date_at(done))
  require is_blacked_out_alike(piece, run, done, rule)
  require is_run_noted(times, rule, clock, run, done),
    are_noted(times, rule, clock, run.date_at(done))
  claim is_run_noted(times, rule, clock, run, done + piece.count)

  prove every index in done + 1..done + piece.count {
    are_noted(times, rule, clock, run.date_at(index))
  } by {
    later_in_piece(piece, run, done, clock, rule.start, index - done)
    if rule.end is :at(minutes) and not piece.is_blacked_out {
      later_in_piece(piece, run, done, clock, minutes, index - done)
    }
  }
}

proof fn all_are_noted(
  times: [DoubtfulTime],
  rule: Rule,
  clock: ClockTable,
  runs: [Run],
  dates: [Int],
) {
  require calendar.are_runs_of(runs, dates, 1)
  require every run in runs { is_run_noted(times, rule, clock, run, run.count) }
  claim every date in dates { are_noted(times, rule, clock, date) }

  prove every at in 0..dates.size { are_noted(times, rule, clock, dates[at]) } by {
    episode_is_noted(times, rule, clock, runs, dates, at + 1)
  }
}

proof fn episode_is_noted(
  times: [DoubtfulTime],
  rule: Rule,
  clock: ClockTable,
  runs: [Run],
  dates: [Int],
  episode: Int,
) {
  require calendar.are_runs_of(runs, dates, 1), 1 <= episode <= dates.size
  require every run in runs { is_run_noted(times, rule, clock, run, run.count) }
  claim are_noted(times, rule, clock, dates[episode - 1])

  count_range(runs, run => run.has(episode))
}

spec fn is_in_series(all: Airings, minute: Int) -> Bool {
  all.start <= minute < all.start_at(all.count - 1) + all.length
    and (minute - all.start).floor_mod(all.step) < all.length
}

// If any airing is on, so is the latest to have started.
proof fn latest_is_on(all: Airings, minute: Int) {
  claim all.is_on(minute) == is_in_series(all, minute)

  latest = min((minute - all.start).floor_div(all.step), all.count - 1)
  prove if is_in_series(all, minute) { latest >= 0 and all.is_on_at(latest, minute) }
}

pub proof fn episode_is_on(
  all: Airings,
  rule: Rule,
  clock: ClockTable,
  dates: [Int],
  episode: Int,
  minute: Int,
) {
  require all.follows(rule, clock, dates), 1 <= episode <= dates.size
  require rule.is_airing(clock, dates[episode - 1], minute), all.has(episode)
  claim all.is_on(minute)
}

pub proof fn some_group_has(
  groups: [Airings],
  rule: Rule,
  clock: ClockTable,
  dates: [Int],
  episode: Int,
) {
  require are_airings_of(groups, rule, clock, dates), 1 <= episode <= dates.size
  claim any each in groups { each.has(episode) }

  count_range(groups, each => each.has(episode))
}
