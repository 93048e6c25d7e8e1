// The arithmetic that finds where two repeating periods first meet, without stepping through them.

// A walk around a circle of `size` places, which begins at `start`. It lands whenever it stands in
// the first `width` places.
pub data Walk { start: Int, stride: Int, size: Int, width: Int }
  where 0 <= start < size, 0 <= stride < size, width > 0

pub spec fn Walk.lands_after(self, strides: Int) -> Bool {
  (@start + strides * @stride).floor_mod(@size) < @width
}

// Returns the fewest strides after which the walk lands, or none if it never does. Like Euclid's
// algorithm, it takes a logarithmic number of steps.
pub fn Walk.first_landing(self) -> Int? {
  claim if result is some(strides) { strides >= 0 and @lands_after(strides) }
  claim every strides: Int {
    if strides >= 0 and @lands_after(strides) { result is some(first) and first <= strides }
  }

  decreases @size

  if @start < @width { return 0 }
  if @stride == 0 { return none }

  overshoots = @overshoots()
  prove every strides: Int {
    if strides >= 0 and @lands_after(strides) {
      1 <= @laps_in(strides) <= strides and overshoots.lands_after(@laps_in(strides) - 1)
    }
  } by {
    landing_ends_a_lap(self, overshoots, strides)
  }

  laps = 1 + try overshoots.first_landing()
  first = (laps * @size - @start + @stride - 1) / @stride
  proof lap_ends_in_a_landing(self, overshoots, laps, first)

  first
}

// A walk that begins outside the first `width` places can only land as it finishes a lap, and only
// if it overshoots by less than `width`. The overshoots of successive laps are a walk too, on a
// smaller circle. That goes backward, so it's mirrored about the middle of those places.
fn Walk.overshoots(self) -> Walk {
  require @stride > 0
  claim are_overshoots(self, result)

  start = (@size - @start + @width - 1).floor_mod(@stride)
  Walk { start, stride: @size % @stride, size: @stride, width: @width }
}

spec fn are_overshoots(walk: Walk, overshoots: Walk) -> Bool {
  overshoots.size == walk.stride
    and overshoots.width == walk.width
    and overshoots.stride == walk.size % overshoots.size
    and overshoots.start == (walk.size - walk.start + walk.width - 1).floor_mod(overshoots.size)
}

spec fn Walk.laps_in(self, strides: Int) -> Int { (@start + strides * @stride).floor_div(@size) }

pub proof fn whole_laps_change_nothing(place: Int, laps: Int, size: Int) {
  require size > 0
  claim (place + laps * size).floor_mod(size) == place.floor_mod(size)
}

proof fn overshoot_is_mirrored(walk: Walk, overshoots: Walk, laps: Int, strides: Int) {
  require are_overshoots(walk, overshoots)

  spec overshoot = walk.start + strides * walk.stride - laps * walk.size
  claim (overshoots.start + (laps - 1) * overshoots.stride).floor_mod(walk.stride)
    == (walk.width - 1 - overshoot).floor_mod(walk.stride)
}

proof fn landing_ends_a_lap(walk: Walk, overshoots: Walk, strides: Int) {
  require are_overshoots(walk, overshoots), walk.start >= walk.width
  require strides >= 0, walk.lands_after(strides)
  claim 1 <= walk.laps_in(strides) <= strides
  claim overshoots.lands_after(walk.laps_in(strides) - 1)

  overshoot_is_mirrored(walk, overshoots, walk.laps_in(strides), strides)
}

proof fn lap_ends_in_a_landing(walk: Walk, overshoots: Walk, laps: Int, strides: Int) {
  require are_overshoots(walk, overshoots), laps >= 1, overshoots.lands_after(laps - 1)
  require strides == (laps * walk.size - walk.start + walk.stride - 1) / walk.stride
  claim strides >= 0 and walk.lands_after(strides)

  overshoot = walk.start + strides * walk.stride - laps * walk.size
  prove 0 <= overshoot < walk.stride
  overshoot_is_mirrored(walk, overshoots, laps, strides)
}
