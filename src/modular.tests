test "agrees with taking the strides one by one, on every small circle" {
  for size in 1..=25 {
    counts = List.filled_by(size, count => count)
    for stride in 0..size {
      for start in 0..size {
        for width in 1..=size + 1 {
          expected = counts.find_where(count => (start + count * stride) % size < width)
          expect Walk { start, stride, size, width }.first_landing() == expected
        }
      }
    }
  }
}

test "a landing that's a hundred million strides away is found at once" {
  backward = Walk { start: 99_999_999, stride: 99_999_999, size: 100_000_000, width: 1 }
  expect backward.first_landing() == 99_999_999
}
