import random

const week = 7 * 24 * 60

fn endless(start: Int, weeks: Int, length: Int) -> Series {
  Series { from: start, until: 5_000_000_000, start, step: weeks * week, length }
}

test "an airing that ends as another begins doesn't overlap it" {
  expect endless(0, 1, 30).first_overlap(endless(30, 1, 30)) is none
  expect endless(30, 1, 30).first_overlap(endless(0, 1, 30)) is none
  expect endless(0, 1, 31).first_overlap(endless(30, 1, 30)) == 30
}

test "periods meet when the remainders allow it" {
  expect endless(0, 2, 60).first_overlap(endless(week, 2, 60)) is none
  expect endless(0, 4, 60).first_overlap(endless(week, 6, 60)) is none
  expect endless(0, 3, 60).first_overlap(endless(week, 5, 60)) == 6 * week
  expect endless(0, 500, 60).first_overlap(endless(week, 501, 60)) == 250_000 * week
}

fn random_series(edit rng: random.Rng) -> Series {
  from = rng.between(-100, 20)
  Series {
    from,
    until: from + rng.below(200),
    start: rng.between(-50, 50),
    step: rng.between(1, 30),
    length: rng.between(1, 5),
  }
}

fn minutes_of(series: Series) -> List<Int> {
  var minutes = List<Int>()
  for start in series.start - 200 * series.step..series.until by series.step {
    for minute in max(start, series.from)..min(start + series.length, series.until) {
      minutes.push(minute)
    }
  }

  minutes
}

test "agrees with listing every minute" {
  var rng = random.new(1)
  for _ in 0..2000 {
    a = random_series(edit rng)
    b = random_series(edit rng)
    in_b = Set.of(minutes_of(b))
    expect a.first_overlap(b) == minutes_of(a).filter(minute => in_b.has(minute)).min()
  }
}
