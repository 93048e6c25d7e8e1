// Ranges of dates or episodes, and a set that's quick to search however many it was made from.

// The numbers from `first` through `last`.
pub data Range { first: Int, last: Int } where first <= last

pub spec fn is_in(ranges: [Range], number: Int) -> Bool {
  any range in ranges { range.first <= number <= range.last }
}

pub type RangeSet { ranges: List<Range> }
  claim are_apart(@ranges)

spec fn are_apart(ranges: [Range]) -> Bool {
  every j in 0..ranges.size {
    every i in 0..j { ranges[i].last < ranges[j].first }
  }
}

pub spec fn RangeSet.has(self, number: Int) -> Bool {
  opaque
  is_in(@ranges, number)
}

// The ranges may overlap, and be in any order.
pub fn RangeSet.new(ranges: [Range]) -> RangeSet {
  claim every number: Int { result.has(number) == is_in(ranges, number) }

  sorted = ranges.sorted_by(range => range.first)
  var joined = List<Range>()
  for at, range in sorted {
    invariant every number: Int { is_in(joined, number) == is_in(sorted[..at], number) }

    add_last(edit joined, range)
  }

  RangeSet { ranges: joined }
}

fn add_last(edit ranges: List<Range>, range: Range) {
  proved require are_apart(ranges), every each in ranges { each.first <= range.first }
  claim are_apart(ranges) and every each in ranges { each.first <= range.first }
  claim every number: Int {
    is_in(ranges, number) == (is_in(old ranges, number) or range.first <= number <= range.last)
  }

  if edit ranges.last() is some(previous) and range.first <= previous.last + 1 {
    previous.last = max(previous.last, range.last)
  } else {
    ranges.push(range)
  }
}

// Returns whether the set has the number, and a last number through which that stays so.
pub fn RangeSet.look_up(self, number: Int) -> (Bool, Int) {
  claim number <= result.1 and every later in number..=result.1 { @has(later) == result.0 }

  next = @ranges.get(@ranges.partition_point(range => range.last < number))
    else return (false, Int.max_value())

  if next.first <= number { (true, next.last) } else { (false, next.first - 1) }
}

// Its ranges that have any of the numbers from `first` through `last`.
pub fn RangeSet.near(self, first: Int, last: Int) -> [Range] {
  require first <= last
  claim every number in first..=last { is_in(result, number) == @has(number) }
  claim are_apart(result) and every each in result { first <= each.last and each.first <= last }

  from = @ranges.partition_point(range => range.last < first)
  @ranges[from..@ranges.partition_point(range => range.first <= last)]
}

pub spec fn is_left_of(left: [Range], all: Range, taken: [Range]) -> Bool {
  (every each in left { all.first <= each.first and each.last <= all.last })
    and are_apart(left)
    and every number in all.first..=all.last { is_in(left, number) != is_in(taken, number) }
}

// Returns what's left of `all`, in order. The ranges that are taken may overlap, and be in any
// order.
pub fn without(all: Range, taken: [Range]) -> List<Range> {
  claim is_left_of(result, all, taken)

  set = RangeSet(taken)
  near = set.near(all.first, all.last)
  var left = List<Range>(), first = all.first
  for at, range in near {
    invariant first == if at == 0 { all.first } else { near[at - 1].last + 1 }
    invariant every each in left {
      all.first <= each.first and each.last <= all.last and each.last < first
    }

    invariant every number in all.first..first { is_in(left, number) != is_in(near, number) }

    if first < range.first { left.push(Range { first, last: range.first - 1 }) }
    first = range.last + 1
  }

  if first <= all.last { left.push(Range { first, last: all.last }) }
  left
}
