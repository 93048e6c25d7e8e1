// Plays a feed's entries through its period, and says which are on from one change to the next.
import ./airings { Airings }
import ./feed { Entry }
import ./series { Span }
import ./slots { Slot }

// One airing of the entry that's at this position in a list.
pub data Booking { entry: Int, slot: Slot }

// An entry that's on. If several of its airings are, the booking is just one of them.
pub data Playing { booking: Booking, is_twice: Bool }

// Of an entry's airings that have begun, the two that end last. Millions can be on at once, and the
// others make no difference.
data Latest { last: Slot, other: Slot? }

fn Latest.adding(self, slot: Slot) -> Latest {
  if slot.end() > @last.end() { return Latest { last: slot, other: @last } }
  if @other is some(other) and other.end() >= slot.end() { return self }
  Latest { last: @last, other: slot }
}

fn Latest.is_twice(self, now: Int) -> Bool { @other is some(other) and other.end() > now }

pub type Playout { bookings: List<Booking>, begun: Int, latest: Map<Int, Latest> }

pub fn Playout.new(entries: [Entry], period: Span) -> Playout {
  var bookings = List<Booking>()
  for entry, each in entries {
    for slot in each.placement.airings.flat_map(all => slots_for(all, period)) {
      bookings.push(Booking { entry, slot })
    }
  }

  bookings.sort_by_int(booking => booking.slot.from)
  Playout { bookings, begun: 0, latest: Map() }
}

// The airings that start in the period, and the last two before it if they run into it.
fn slots_for(all: Airings, period: Span) -> List<Slot> {
  first = slots.count_before(all, period.from) - 2
  slots.in_range(all, first, slots.count_before(all, period.until))
    .filter(slot => slot.end() > period.from)
}

// Moves on to `now`. Returns what's on then, and the minute by `limit` at which that may change.
pub fn Playout.advance(edit self, now: Int, limit: Int) -> (List<Playing>, Int) {
  while @bookings.get(@begun) is some(next) and next.slot.from <= now {
    @latest[next.entry] = match @latest.get(next.entry) {
      some(latest) => latest.adding(next.slot)
      none => Latest { last: next.slot, other: none }
    }

    @begun += 1
  }

  @latest.retain((_, latest) => latest.last.end() > now)

  var playing = List<Playing>(), until = limit
  if @bookings.get(@begun) is some(next) { until = min(until, next.slot.from) }
  for entry, latest in @latest {
    booking = Booking { entry, slot: latest.last }
    playing.push(Playing { booking, is_twice: latest.is_twice(now) })
    until = min(until, latest.last.end())
    if latest.other is some(other) and other.end() > now { until = min(until, other.end()) }
  }

  (playing, until)
}
