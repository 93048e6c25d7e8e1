// Finds an episode among an entry's groups of airings. A rule's nth date is its nth episode.
part proofs/episodes

import ./airings { Airings }
import ./civil { day }
import ./clocks
import ./feed { Entry, is_date_of }
import ./series { is_by }
import ./slots { Slot }

pub spec fn starts(entry: Entry, episode: Int, instant: Int) -> Bool {
  opaque
  any date: Int {
    is_date_of(entry, episode, date) and entry.rule.start_on(entry.clock, date) == instant
  }
}

pub spec fn has_started(entry: Entry, episode: Int, instant: Int) -> Bool {
  opaque
  any date: Int {
    is_date_of(entry, episode, date) and entry.rule.start_on(entry.clock, date) <= instant
  }
}

// How many airings come before this episode's.
pub spec fn position(all: Airings, episode: Int) -> Int {
  (episode - all.episode).floor_div(all.episode_step)
}

pub spec fn starts_at(all: Airings, episode: Int) -> Int {
  opaque
  all.start_at(position(all, episode))
}

// Whether one of these airings is this episode's.
pub spec fn holds(all: Airings, episode: Int) -> Bool {
  opaque

  claim if result { all.episode <= episode <= all.episode_at(all.count - 1) }

  0 <= position(all, episode) < all.count
    and episode == all.episode + position(all, episode) * all.episode_step
}

pub spec fn has_start(groups: [Airings], episode: Int, instant: Int) -> Bool {
  any each in groups { holds(each, episode) and starts_at(each, episode) == instant }
}

// Whether the groups are in order, and have every episode from the first up to their total.
pub spec fn are_numbered(groups: [Airings]) -> Bool {
  total = groups.sum(each => each.count)
  airings.are_in_order(groups) and every episode: Int {
    (any each in groups { holds(each, episode) }) == (1 <= episode <= total)
  }
}

// Whether each episode has one start, which isn't after a later episode's.
pub spec fn start_in_order(groups: [Airings]) -> Bool {
  every a in groups {
    every b in groups {
      every episode: Int {
        every later: Int {
          if holds(a, episode) and holds(b, later) and episode <= later {
            starts_at(a, episode) <= starts_at(b, later)
          }
        }
      }
    }
  }
}

pub fn has_episode(all: Airings, episode: Int) -> Bool {
  claim result == holds(all, episode)

  all.episode <= episode <= all.last_episode() and (episode - all.episode) % all.episode_step == 0
}

pub fn start_of(all: Airings, episode: Int) -> Int {
  claim if holds(all, episode) { result == starts_at(all, episode) }

  all.start + (episode - all.episode) / all.episode_step * all.step
}

pub fn start_among(groups: [Airings], episode: Int) -> Int? {
  claim if result is some(start) {
    has_start(groups, episode, start)
  } else {
    every each in groups { not holds(each, episode) }
  }

  start_of(try groups.first_where(each => has_episode(each, episode)), episode)
}

pub fn first_episode_after(all: Airings, episode: Int) -> Int? {
  claim if result is some(first) { first > episode and holds(all, first) }
  claim every later: Int {
    if later > episode and holds(all, later) { is_by(result, later) }
  }

  before = all.count_before_episode(episode + 1)
  if before < all.count { all.episode + before * all.episode_step } else { none }
}
