// Plays a feed's entries through its period, and says which are on from one change to the next.
part proofs/playout

import ./airings { Airings }
import ./calendar
import ./feed { Entry }
import ./series { Span }
import ./slots { Slot }

// One airing of the entry that's at this position in a list.
pub data Booking { entry: Int, slot: Slot }

pub spec fn Booking.is_of(self, entries: [Entry]) -> Bool {
  0 <= @entry < entries.size and @slot.is_among(entries[@entry].placement.airings)
}

pub spec fn Booking.is_on(self, entries: [Entry], minute: Int) -> Bool {
  @is_of(entries) and @slot.has(minute)
}

// An entry that's on. If several of its airings are, the booking is just one of them.
pub data Playing { booking: Booking, is_twice: Bool }

spec fn Playing.stands_for(self, booking: Booking) -> Bool {
  @booking.entry == booking.entry and (@is_twice or @booking == booking)
}

// Whether all of these are on in this minute, and they account for every airing that is.
pub spec fn are_playing(playing: [Playing], entries: [Entry], minute: Int) -> Bool {
  (every each in playing { each.booking.is_on(entries, minute) }) and every booking: Booking {
    if booking.is_on(entries, minute) {
      any each in playing { each.stands_for(booking) }
    }
  }
}

// Of an entry's airings that have begun, the one that ends last, and when the rest have all ended.
// Millions can be on at once.
data Latest { last: Slot, others_until: Int }

spec fn Latest.includes(self, slot: Slot) -> Bool {
  slot.until() <= @last.until() and (slot == @last or slot.until() <= @others_until)
}

fn Latest.adding(self, slot: Slot) -> Latest {
  others_until = max(@others_until, min(@last.end(), slot.end()))
  Latest { last: if slot.end() > @last.end() { slot } else { @last }, others_until }
}

pub type Playout {
  pub readonly entries: ProofOnly<List<Entry>>,
  pub readonly period: Span,
  pub readonly now: Int,
  bookings: List<Booking>,
  begun: Int,
  latest: Map<Int, Latest>,  // by entry
}
  claim are_enough(@bookings, @entries, @period) and are_by_start(@bookings)
  claim is_summary(@latest, @bookings, @begun, @now)

pub fn Playout.new(entries: [Entry], period: Span) -> Playout {
  claim result.entries == entries and result.period == period and result.now == period.from

  var bookings = all_bookings(entries, period)
  spec unsorted = bookings
  bookings.sort_by_int(booking => booking.slot.from)
  proof stay_enough(unsorted, bookings, entries, period)
  Playout {
    entries: proof_only(entries),
    period,
    now: period.from,
    bookings,
    begun: 0,
    latest: Map(),
  }
}

fn all_bookings(entries: [Entry], period: Span) -> List<Booking> {
  claim are_enough(result, entries, period)

  var bookings = List<Booking>()
  for entry, each in entries {
    invariant every booking in bookings { booking.is_of(entries) }
    invariant every done in 0..entry {
      every all in entries[done].placement.airings { has_group(bookings, done, all, period) }
    }

    for all in each.placement.airings {
      more = bookings_for(entry, all, period)
      proof groups_stay(bookings, bookings + more, period)
      proof groups_stay(more, bookings + more, period)
      bookings.append(more)
    }
  }

  bookings
}

// The airings that start in the period, and the last two before it if they run into it.
fn bookings_for(entry: Int, all: Airings, period: Span) -> List<Booking> {
  claim every each in result { each.entry == entry and each.slot.is_in(all) }
  claim has_group(result, entry, all, period)

  first = max(all.count_before(period.from) - 2, 0)
  until = all.count_before(period.until)
  near = slots.in_range(all, first, until)
  kept =
    near.filter_map(slot => if slot.end() > period.from { Booking { entry, slot } } else { none })
  proof if period.from < period.until {
    last_two_are_enough(kept, near, entry, all, period, first, until)
  }

  kept
}

// Moves on to `now`. Returns what's on then, and the minute by `limit` at which that may change.
pub fn Playout.advance(edit self, now: Int, limit: Int) -> (List<Playing>, Int) {
  proved require @period.from <= @now <= now < limit <= @period.until
  claim @now == now and @entries == old @entries and @period == old @period
  claim now < result.1 <= limit
  claim every minute in now..result.1 { are_playing(result.0, @entries, minute) }

  @now = now
  while @bookings.get(@begun) is some(next) and next.slot.from <= now {
    invariant is_summary(@latest, @bookings, @begun, now)

    @latest[next.entry] = match @latest.get(next.entry) {
      some(latest) => latest.adding(next.slot)
      none => Latest { last: next.slot, others_until: now }
    }

    @begun += 1
  }

  @latest.retain((_, latest) => latest.last.end() > now)
  next_start = @bookings.get(@begun).map(next => next.slot.from) else limit
  (playing, until) = still_on(@latest, now, min(next_start, limit))
  prove every minute in now..until { are_playing(playing, @entries, minute) } by {
    summary_is_playing(self, playing, minute)
  }

  (playing, until)
}

// Returns these entries as they are at `now`, and the minute by `limit` at which one first changes.
fn still_on(latest: Map<Int, Latest>, now: Int, limit: Int) -> (List<Playing>, Int) {
  proved require now < limit, every _, each in latest { each.last.until() > now }
  claim now < result.1 <= limit
  claim every minute in now..result.1 { are_taken_from(result.0, latest, minute) }

  var playing = List<Playing>(), until = limit
  for entry, each in latest {
    invariant every done in playing {
      latest.get(done.booking.entry) is some(own)
        and own.last == done.booking.slot
        and until <= own.last.until()
    }

    is_twice = each.others_until > now
    playing.push(Playing { booking: Booking { entry, slot: each.last }, is_twice })
    until = min(until, each.last.end())
    if is_twice { until = min(until, each.others_until) }
  }

  (playing, until)
}
