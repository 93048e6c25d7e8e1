// What goes out in each minute of a feed's period, once priorities are applied.
part proofs/airtime

import ./feed { Entry, Feed }
import ./playout { Booking, Playing, Playout }
import ./rivals { is_displaced, outranks }
import ./series { Span }

// Shows and closedowns are given by their positions in the feed.
pub type Air = show(Booking) | clash(List<Int>) | closedown(Int) | gap

pub spec fn Air.names(self, show: Int) -> Bool {
  self is :show(booking) and booking.entry == show or self is :clash(shows) and shows.has(show)
}

pub fn Air.has_show(self, show: Int) -> Bool {
  claim result == @names(show)

  match self {
    :show(booking) => booking.entry == show
    :clash(shows) => shows.has(show)
    :closedown(_) | :gap => false
  }
}

pub fn Air.first_show(self) -> Int? {
  claim if result is some(first) { @names(first) }

  match self {
    :show(booking) => booking.entry
    :clash(shows) => shows.first()
    :closedown(_) | :gap => none
  }
}

// A longest run of minutes that have the same on air.
pub data Stretch { from: Int, until: Int, air: Air }

// Whether the show is on in this minute, and nothing outranks it then.
pub spec fn goes_out(shows: [Entry], show: Int, minute: Int) -> Bool {
  0 <= show < shows.size
    and shows[show].is_on(minute)
    and not is_displaced(shows, shows[show].rule, minute)
}

// Whether this is what the feed has in this minute.
pub spec fn Air.is_right(self, feed: Feed, minute: Int) -> Bool {
  opaque
  (every show: Int { @names(show) == goes_out(feed.shows, show, minute) }) and match self {
    :show(booking) => every other: Booking {
      (other.entry == booking.entry and other.is_on(feed.shows, minute)) == (other == booking)
    }
    :clash(shows) => shows.size > 0 and shows.is_sorted()
    :closedown(first) => is_first_on(feed.closedowns, first, minute)
      and every show in feed.shows { not show.is_on(minute) }
    :gap => not feed.accounts_for(minute)
  }
}

spec fn is_first_on(entries: [Entry], first: Int, minute: Int) -> Bool {
  0 <= first < entries.size
    and entries[first].is_on(minute)
    and every i in 0..first { not entries[i].is_on(minute) }
}

// Whether each minute of the span is in exactly one of the stretches, and no other minute is in
// any.
pub spec fn fill(stretches: [Stretch], span: Span) -> Bool {
  (every each in stretches { span.from <= each.from and each.until <= span.until })
    and are_in_order(stretches)
    and every minute in span.from..span.until {
      any each in stretches { each.from <= minute < each.until }
    }
}

pub spec fn are_in_order(stretches: [Stretch]) -> Bool {
  every j in 0..stretches.size {
    stretches[j].from < stretches[j].until
      and every i in 0..j { stretches[i].until <= stretches[j].from }
  }
}

pub spec fn are_right(stretches: [Stretch], feed: Feed) -> Bool {
  every each in stretches {
    every minute in each.from..each.until { each.air.is_right(feed, minute) }
  }
}

spec fn are_longest(stretches: [Stretch]) -> Bool {
  every i in 1..stretches.size { stretches[i - 1].air != stretches[i].air }
}

pub fn stretches(feed: Feed) -> List<Stretch> {
  proved require feed.has_one_period()
  claim fill(result, feed.period) and are_right(result, feed) and are_longest(result)

  var shows = Playout(feed.shows, feed.period), closedowns = Playout(feed.closedowns, feed.period)
  var found = List<Stretch>(), now = feed.period.from
  while now < feed.period.until {
    // The minutes before `now` are settled.
    invariant fill(found, Span { from: feed.period.from, until: now }) and are_right(found, feed)

    (shows_on, limit) = shows.advance(now, feed.period.until)
    (closedowns_on, until) = closedowns.advance(now, limit)
    best = leaders(feed.shows, shows_on)
    air = air_of(best, closedowns_on)
    prove every minute in now..until { air.is_right(feed, minute) } by {
      air_is_right(feed, air, shows_on, best, closedowns_on, minute)
    }

    extend(edit found, Stretch { from: now, until, air }, proof_only(feed))
    now = until
  }

  found
}

// Adds the next stretch, which just lengthens the last if it has the same on air.
fn extend(edit found: List<Stretch>, next: Stretch, feed: ProofOnly<Feed>) {
  proved require fill(found, Span { from: feed.period.from, until: next.from })
  proved require feed.period.from <= next.from < next.until
  proved require are_right(found, feed), are_right([next], feed), are_longest(found)
  claim fill(found, Span { from: feed.period.from, until: next.until })
  claim are_right(found, feed) and are_longest(found)

  if edit found.last() is some(last) and last.air == next.air {
    last.until = next.until
  } else {
    found.push(next)
  }
}

// Those that nothing outranks.
fn leaders(shows: [Entry], playing: [Playing]) -> List<Playing> {
  proved require every each in playing { 0 <= each.booking.entry < shows.size }
  claim are_leaders(result, playing, shows)

  var best = List<Playing>()
  for each in playing {
    rule = shows[each.booking.entry].rule
    if best.first() is some(leader) {
      if rivals.is_above(shows[leader.booking.entry].rule, rule) { continue }
      if rivals.is_above(rule, shows[leader.booking.entry].rule) { best.clear() }
    }

    best.push(each)
  }

  best
}

fn air_of(shows: [Playing], closedowns: [Playing]) -> Air {
  claim is_air_of(result, shows, closedowns)

  if shows is [only] and not only.is_twice { return :show(only.booking) }
  if not shows.is_empty() {
    return :clash(shows.map(each => each.booking.entry).sorted())
  }

  :closedown(closedowns.map(each => each.booking.entry).min() else return :gap)
}
