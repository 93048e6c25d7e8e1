fn spaced(start: Int, step: Int, count: Int, episode: Int = 1, episode_step: Int = 1) -> Airings {
  Airings { start, step, count, length: 1, episode, episode_step }
}

const ages = Span { from: 0, until: 5_000_000_000 }

test "a repeat that comes round more often catches up, and a tie isn't ahead" {
  expect first_airing_ahead([spaced(1_000_000, 9, 2_000_000)], [spaced(0, 10, 2_000_000)], ages)
    == RepeatAhead { episode: 1_000_002, instant: 10_000_009, premiere: 10_000_010 }
  expect first_airing_ahead([spaced(0, 10, 99)], [spaced(0, 10, 99)], ages) is none
}

test "episodes are matched across groups" {
  odd_and_even = [spaced(0, 20, 5, 1, 2), spaced(14, 20, 5, 2, 2)]
  expect first_airing_ahead([spaced(3, 10, 10)], odd_and_even, ages)
    == RepeatAhead { episode: 2, instant: 13, premiere: 14 }
  expect first_airing_ahead([spaced(4, 10, 10)], odd_and_even, ages) is none
}

test "an episode that has no premiere is ahead" {
  expect first_airing_ahead([spaced(5, 10, 9)], [spaced(0, 10, 3)], ages)
    == RepeatAhead { episode: 4, instant: 35, premiere: none }
}

test "only repeats that air in the period are looked at" {
  repeats = [spaced(0, 10, 9)]
  premieres = [spaced(5, 10, 9)]
  expect first_airing_ahead(repeats, premieres, Span { from: 20, until: 25 })
    == RepeatAhead { episode: 3, instant: 20, premiere: none }
  expect first_airing_ahead(repeats, premieres, Span { from: 21, until: 30 }) is none
  expect first_airing_ahead([Airings { ..repeats[0], length: 2 }], premieres, Span {
    from: 21,
    until: 30,
  }) == RepeatAhead { episode: 3, instant: 20, premiere: 25 }
}
