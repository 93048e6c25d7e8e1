import random

test "a billion airings that each keep a minute are passed over together" {
  hourly = Airings {
    start: 0,
    step: 60,
    count: 2_000_000_000,
    length: 30,
    episode: 1,
    episode_step: 1,
  }

  most = Series { from: 0, until: 120_000_000_000, start: 0, step: 60, length: 29 }
  rest = Series { ..most, from: 60_000_000_000, start: 29, length: 1 }
  expect first_covered([hourly], Lineup([most])) is none
  expect first_covered([hourly], Lineup([most, rest]))
    == Slot { episode: 1_000_000_001, from: 60_000_000_000, length: 30 }
}

fn listed(all: Airings) -> List<Slot> {
  List.filled_by(all.count, index => {
    from = all.start + index * all.step
    Slot { episode: all.episode + index * all.episode_step, from, length: all.length }
  })
}

test "agrees with looking at every minute of every airing" {
  var rng = random.new(3)
  for _ in 0..3000 {
    groups = List.filled_by(rng.below(5), index => Airings {
      start: rng.below(100),
      step: rng.between(1, 12),
      count: rng.between(1, 15),
      length: rng.below(7),
      episode: index + 4 * rng.below(3),
      episode_step: 4,
    })

    all = List.filled_by(rng.below(5), _ => Series {
      from: rng.between(-20, 100),
      until: rng.between(50, 300),
      start: rng.below(12),
      step: rng.between(2, 12),
      length: rng.between(1, 4),
    })

    (first, last) = (rng.below(20), rng.below(70))
    is_on = List.filled_by(300, minute => all.any(each => each.is_on(minute)))
    covered = groups
      .flat_map(each => listed(each))
      .filter(
        slot => first <= slot.episode <= last
          and slot.length > 0
          and not is_on[slot.from..slot.from + slot.length].has(false)
      )

    expect first_covered(between(groups, first, last), Lineup(all))
      == covered.min_by(slot => slot.episode)
    expect all_covered(between(groups, first, last).flat_map(each => listed(each)), Lineup(all))
      == covered
  }
}
