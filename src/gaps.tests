import random

fn endless(start: Int, step: Int, length: Int = 1) -> Series {
  Series { from: start, until: 5_000_000_000, start, step, length }
}

const ages = Span { from: 0, until: 5_000_000_000 }

test "periods that cover everything between them are only followed for one cycle" {
  covering = [endless(0, 2), endless(0, 3), endless(1, 4), endless(5, 6), endless(7, 12)]
  expect first_gap(Lineup(covering), ages) is none
  expect first_gap(Lineup(covering[..4]), ages) == Span { from: 7, until: 8 }
}

test "skipping ahead stops where a series ends" {
  ending = Series { ..endless(30, 60, 30), until: 3_000_000_045 }
  expect first_gap(Lineup([endless(0, 60, 30), ending]), ages)
    == Span { from: 3_000_000_045, until: 3_000_000_060 }
}

expect first_gap(Lineup([]), ages) == ages

test "agrees with looking at every minute" {
  var rng = random.new(2)
  for _ in 0..3000 {
    all = List.filled_by(rng.below(12), _ => Series {
      from: rng.between(-100, 20),
      until: rng.between(50, 400),
      start: rng.below(12),
      step: rng.between(2, 8),
      length: rng.between(1, 3),
    })

    is_silent = List.filled_by(300, minute => not all.any(each => each.is_on(minute)))
    gap = first_gap(Lineup(all), Span { from: 0, until: 300 })
    expect gap?.from == is_silent.find(true)
    if gap is some(span) {
      expect span.until == span.from + (is_silent[span.from..].find(false) else (300 - span.from))
    }
  }
}
