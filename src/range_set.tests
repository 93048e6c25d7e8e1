import random

fn has(ranges: [Range], number: Int) -> Bool {
  ranges.any(range => range.first <= number <= range.last)
}

test "agrees with looking through the ranges that it was made from" {
  var rng = random.new(1)
  for _ in 0..500 {
    ranges = List.filled_by(rng.below(6), _ => {
      first = rng.between(-10, 10)
      Range { first, last: first + rng.below(5) }
    })

    set = RangeSet(ranges)
    for number in -12..16 {
      var last = number
      while last < 16 and has(ranges, last + 1) == has(ranges, number) { last += 1 }
      expect set.look_up(number)
        == (has(ranges, number), if last < 16 { last } else { Int.max_value() })

      near = set.near(number, number + 3)
      expect near.all(range => range.last >= number and range.first <= number + 3)
      for later in number..=number + 3 { expect has(near, later) == has(ranges, later) }
    }
  }
}
