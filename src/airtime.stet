// What goes out in each minute of a feed's period, once priorities are applied.
import ./feed { Entry, Feed }
import ./playout { Booking, Playing, Playout }
import ./rivals

// Shows and closedowns are given by their positions in the feed.
pub type Air = show(Booking) | clash(List<Int>) | closedown(Int) | gap

pub fn Air.has_show(self, show: Int) -> Bool {
  match self {
    :show(booking) => booking.entry == show
    :clash(shows) => shows.has(show)
    :closedown(_) | :gap => false
  }
}

pub fn Air.first_show(self) -> Int? {
  match self {
    :show(booking) => booking.entry
    :clash(shows) => shows.first()
    :closedown(_) | :gap => none
  }
}

// A longest run of minutes that have the same on air.
pub data Stretch { from: Int, until: Int, air: Air }

pub fn stretches(feed: Feed) -> List<Stretch> {
  var shows = Playout(feed.shows, feed.period), closedowns = Playout(feed.closedowns, feed.period)
  var found = List<Stretch>(), now = feed.period.from
  while now < feed.period.until {
    (shows_on, limit) = shows.advance(now, feed.period.until)
    (closedowns_on, until) = closedowns.advance(now, limit)
    air = air_of(leaders(feed.shows, shows_on), closedowns_on)
    if edit found.last() is some(last) and last.air == air {
      last.until = until
    } else {
      found.push(Stretch { from: now, until, air })
    }

    now = until
  }

  found
}

// Those that nothing outranks.
fn leaders(shows: [Entry], playing: [Playing]) -> List<Playing> {
  var best = List<Playing>()
  for each in playing {
    rule = shows[each.booking.entry].rule
    if best.first() is some(leader) {
      if rivals.is_above(shows[leader.booking.entry].rule, rule) { continue }
      if rivals.is_above(rule, shows[leader.booking.entry].rule) { best.clear() }
    }

    best.push(each)
  }

  best
}

fn air_of(shows: [Playing], closedowns: [Playing]) -> Air {
  if shows is [only] and not only.is_twice { return :show(only.booking) }
  if not shows.is_empty() {
    return :clash(shows.map(each => each.booking.entry).sorted())
  }

  :closedown(closedowns.map(each => each.booking.entry).min() else return :gap)
}
