import random
import ./helpers { found }

fn endless(start: Int, step: Int, length: Int = 1) -> Series {
  Series { from: start, until: 5_000_000_000, start, step, length }
}

const ages = Span { from: 0, until: 5_000_000_000 }

test "periods that cover everything between them are only followed for one cycle" {
  covering = [endless(0, 2), endless(0, 3), endless(1, 4), endless(5, 6), endless(7, 12)]
  expect first_gap(Lineup(covering), ages) is none
  expect first_gap(Lineup(covering[..4]), ages) == Span { from: 7, until: 8 }
}

test "skipping ahead stops where a series ends" {
  ending = Series { ..endless(30, 60, 30), until: 3_000_000_045 }
  expect first_gap(Lineup([endless(0, 60, 30), ending]), ages)
    == Span { from: 3_000_000_045, until: 3_000_000_060 }
}

expect first_gap(Lineup([]), ages) == ages

test "agrees with looking at every minute" {
  var rng = random.new(2)
  for _ in 0..3000 {
    all = List.filled_by(rng.below(12), _ => Series {
      from: rng.between(-100, 20),
      until: rng.between(50, 400),
      start: rng.below(12),
      step: rng.between(2, 8),
      length: rng.between(1, 3),
    })

    is_silent = List.filled_by(300, minute => not all.any(each => each.is_on(minute)))
    gap = first_gap(Lineup(all), Span { from: 0, until: 300 })
    expect gap?.from == is_silent.find(true)
    if gap is some(span) {
      expect span.until == span.from + (is_silent[span.from..].find(false) else (300 - span.from))
    }
  }
}

const night = "closedown night; daily; at 00:00 to 06:00"

test "a closedown needs no show, clashes with none, and is flagged as one is" {
  rules: [Str] = [night, "show day; daily; at 05:00 to 24:00"]
  expect found(each("gap", "clash", "clock"), rules).is_empty()
  expect found("clock", ["closedown c; once on 2027-04-04; at 02:00 to 06:00; in SA"])
    == ["SA Sun 2027-04-04 02:00 +10:30 c starts at 2027-04-04 02:00, which occurs twice in SA"]
}

test "a show of fixed length leaves a gap on the night that's an hour longer" {
  expect found("gap", ["show night; daily; at 00:00 for 6h", "show day; daily; at 06:00 to 24:00"])
    == [
      "NSW Sun 2027-04-04 05:00 +10:00 nothing is on for 1h",
      "SA Sun 2027-04-04 05:00 +09:30 nothing is on for 1h",
    ]
}

test "a live show leaves a gap where the clocks move apart" {
  expect found("gap", [
    night,
    "show east; daily; at 06:00 to 24:00; in NSW SA",
    "show before; daily; at 06:00 to 17:00; in WA",
    "show quiz; daily; at 20:00 for 1h; live from NSW; in WA",
    "show after; daily; at 18:00 to 24:00; in WA",
  ]) == ["WA Sun 2027-04-04 17:00 +08:00 nothing is on for 1h"]
}

test "an exception or an ending leaves a gap" {
  day = "show day; daily; at 06:00 to 24:00"
  expect found("gap", [night, "{day}; except 2027-12-25"])[2]
    == "WA Sat 2027-12-25 06:00 +08:00 nothing is on for 18h"
  expect found("gap", [night, "{day}; through 2027-12-30"])[2]
    == "WA Fri 2027-12-31 06:00 +08:00 nothing is on for the rest of the period"
}
