// Single airings among groups of them, and those that a lineup wholly covers.
import ./airings { Airings }
import ./gaps
import ./lineup { Lineup }
import ./range_set { RangeSet }
import ./series { Series, Span, extent }

// The airing of one episode.
pub data Slot { episode: Int, from: Int, length: Int } where length >= 0

pub spec fn Slot.until(self) -> Int { @from + @length }

pub fn Slot.end(self) -> Int {
  claim result == @until()

  @from + @length
}

pub fn Slot.span(self) -> Span { Span { from: @from, until: @end() } }

pub spec fn Slot.has(self, minute: Int) -> Bool { @from <= minute < @until() }

pub fn Slot.is_missed(self) -> Bool {
  claim result == (@until() == @from)

  @length == 0
}

pub spec fn Slot.is_at(self, all: Airings, index: Int) -> Bool {
  0 <= index < all.count
    and @episode == all.episode_at(index)
    and @from == all.start_at(index)
    and @length == all.length
}

pub spec fn Slot.is_in(self, all: Airings) -> Bool {
  opaque

  claim if result {
    all.episode <= @episode <= all.episode_at(all.count - 1)
      and all.start <= @from <= all.start_at(all.count - 1)
      and @length == all.length
  }

  any index in 0..all.count { @is_at(all, index) }
}

pub spec fn Slot.is_among(self, groups: [Airings]) -> Bool {
  any each in groups { @is_in(each) }
}

// Whether it lasts a minute or more, and the lineup is on in all of them.
pub spec fn Slot.is_covered(self, lineup: Lineup) -> Bool {
  @from < @until() and every minute in @from..@until() { lineup.covers(minute) }
}

// From the group's first start to its last end.
pub fn whole_span(all: Airings) -> Span {
  claim every slot: Slot {
    if slot.is_in(all) { result.from <= slot.from and slot.until() <= result.until }
  }

  Span { from: all.start, until: all.last_start() + all.length }
}

// The minutes in which all of the group's airings are on, if there are any.
fn common_span(all: Airings) -> Span {
  claim every slot: Slot {
    if slot.is_in(all) { slot.from <= result.from and result.until <= slot.until() }
  }

  Span { from: all.last_start(), until: all.start + all.length }
}

// The airings of the episodes from `first` through `last`.
pub fn between(groups: [Airings], first: Int, last: Int) -> List<Airings> {
  claim every slot: Slot {
    slot.is_among(result) == (slot.is_among(groups) and first <= slot.episode <= last)
  }

  groups.filter_map(each => part_between(each, first, last))
}

// The airings of these episodes.
pub fn of_episodes(groups: [Airings], episodes: RangeSet) -> List<Airings> {
  claim every slot: Slot {
    slot.is_among(result) == (slot.is_among(groups) and episodes.has(slot.episode))
  }

  groups.flat_map(each => parts_of(each, episodes))
}

fn parts_of(all: Airings, episodes: RangeSet) -> List<Airings> {
  claim every slot: Slot {
    slot.is_among(result) == (slot.is_in(all) and episodes.has(slot.episode))
  }

  near = episodes.near(all.episode, all.last_episode())
  parts = near.filter_map(range => part_between(all, range.first, range.last))
  prove every slot: Slot {
    slot.is_among(parts) == (slot.is_in(all) and range_set.is_in(near, slot.episode))
  }

  parts
}

fn part_between(all: Airings, first: Int, last: Int) -> Airings? {
  claim every slot: Slot {
    (result is some(part) and slot.is_in(part))
      == (slot.is_in(all) and first <= slot.episode <= last)
  }

  (before, until) = (all.count_before_episode(first), all.count_before_episode(last + 1))
  part = try all.part(before, until)
  prove every slot: Slot {
    slot.is_in(part) == (slot.is_in(all) and first <= slot.episode <= last)
  } by {
    prove every index in 0..part.count {
      slot.is_at(part, index) == slot.is_at(all, before + index)
    }
  }

  part
}

pub spec fn are_range_of(slots: [Slot], all: Airings, first: Int, until: Int) -> Bool {
  0 <= first
    and until <= all.count
    and slots.size == max(until - first, 0)
    and every at, slot in slots { slot.is_at(all, first + at) }
}

// The airings from index `first` up to `until`, one by one.
pub fn in_range(all: Airings, first: Int, until: Int) -> List<Slot> {
  require 0 <= first, until <= all.count
  claim are_range_of(result, all, first, until)
  claim every slot: Slot {
    result.has(slot) == any index in first..until { slot.is_at(all, index) }
  }

  var found = List<Slot>()
  for index in first..until {
    from = all.start + index * all.step
    found.push(Slot { episode: all.episode + index * all.episode_step, from, length: all.length })
  }

  found
}

pub fn one_by_one(groups: [Airings]) -> List<Slot> {
  claim every slot: Slot { result.has(slot) == slot.is_among(groups) }

  groups.flat_map(all => in_range(all, 0, all.count))
}

pub fn starting_in(all: Airings, span: Span) -> List<Slot> {
  claim every slot: Slot {
    result.has(slot) == (slot.is_in(all) and span.has(slot.from))
  }

  in_range(all, all.count_before(span.from), all.count_before(span.until))
}

// Returns each slot that the lineup wholly covers, for a listing, which has its airings one by one.
// It halves them as `first_covered` does, but takes a whole half at once if all of it is covered.
pub fn all_covered(slots: [Slot], lineup: Lineup) -> List<Slot> {
  claim every slot: Slot {
    result.has(slot) == (slots.has(slot) and slot.is_covered(lineup))
  }

  spans = slots.map(slot => slot.span())
  span = extent(spans) else return []
  near = lineup.near(span)
  if near.series.is_empty() { return [] }
  if gaps.first_silent_minute(near, span) is none {
    return slots.filter(slot => not slot.is_missed())
  }

  // That settles a slot that's alone, and very long ones that halving would leave as slow.
  if gaps.share_a_silent_minute(near, spans) { return [] }

  middle = slots.size / 2
  all_covered(slots[..middle], near) + all_covered(slots[middle..], near)
}

// Returns the first episode whose airing is missed.
pub fn first_missed(groups: [Airings]) -> Slot? {
  claim if result is some(slot) { slot.is_among(groups) and slot.is_missed() }
  claim every slot: Slot {
    if slot.is_among(groups) and slot.is_missed() {
      result is some(first) and first.episode <= slot.episode
    }
  }

  all = try groups.filter(each => each.are_missed()).min_by(each => each.episode)
  Slot { episode: all.episode, from: all.start, length: all.length }
}

// Returns the first episode whose whole airing the lineup covers, for the report. Its groups can
// have millions of airings, so listing them for `all_covered` would be far slower.
//
// It halves the groups, so that each is only compared with the series that are near it.
pub fn first_covered(groups: [Airings], lineup: Lineup) -> Slot? {
  claim if result is some(slot) { slot.is_among(groups) and slot.is_covered(lineup) }
  claim every slot: Slot {
    if slot.is_among(groups) and slot.is_covered(lineup) {
      result is some(first) and first.episode <= slot.episode
    }
  }

  near = lineup.near(try extent(groups.map(each => whole_span(each))))
  if near.series.is_empty() { return none }

  // Very long airings overlap each other, so halving would leave the same series near each half.
  if gaps.share_a_silent_minute(near, groups.map(each => common_span(each))) { return none }
  if groups is [only] { return first_in_group(only, near) }

  middle = groups.size / 2
  found = first_covered(groups[..middle], near) else return first_covered(groups[middle..], near)

  // Groups take turns, so a later one may have an earlier episode.
  sooner = groups[middle..].filter(each => each.episode < found.episode)
  other = first_covered(sooner, near) else return found
  if other.episode < found.episode { other } else { found }
}

fn first_in_group(all: Airings, lineup: Lineup) -> Slot? {
  claim if result is some(slot) { slot.is_in(all) and slot.is_covered(lineup) }
  claim every slot: Slot {
    if slot.is_in(all) and slot.is_covered(lineup) {
      result is some(first) and first.episode <= slot.episode
    }
  }

  if all.are_missed() { return none }
  opening = Slot { episode: all.episode, from: all.start, length: all.length }
  free = gaps.first_silent_minute(lineup, Span { from: all.start, until: all.start + all.length })
    else return opening

  // If that minute is free in each later airing too, the whole group is settled at once.
  until = free + (all.count - 1) * all.step + 1
  same_minute = Series { from: free, until, start: free, step: all.step, length: 1 }
  prove every slot: Slot {
    if slot.is_in(all) and slot.is_covered(lineup) {
      same_minute.covers(slot.from + free - all.start)
        and lineup.covers(slot.from + free - all.start)
    }
  }

  if Lineup([same_minute]).first_overlap(lineup) is none { return none }

  middle = all.episode + (all.count - 1) / 2 * all.episode_step
  first_covered(between([all], all.episode, middle), lineup)
    else first_covered(between([all], middle + 1, all.last_episode()), lineup)
}
