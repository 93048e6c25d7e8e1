// The airings that higher priorities wholly take.
part proofs/losses

import ./airtime { Stretch }
import ./civil { day }
import ./feed { Entry, Feed, is_on_all_through, slot_is_as_written }
import ./playout { Booking }
import ./rivals { Rivals, is_displaced, is_lost_slot }
import ./series { extent }
import ./slots { Slot }

// `lost_to` is the position of the show that goes out as the airing would have started.
pub data Loss { booking: Booking, lost_to: Int }

// Whether it lasts a minute or more, and in each one the `others` have a show that outranks it.
pub spec fn is_lost_to(others: [Entry], shows: [Entry], booking: Booking) -> Bool {
  0 <= booking.entry < shows.size and is_lost_slot(others, shows[booking.entry], booking.slot)
}

// Returns the lost airings that start in the feed's period, in the order of its shows.
pub fn in_period(feed: Feed, stretches: [Stretch]) -> List<Loss> {
  proved require feed.has_one_period()
  proved require airtime.fill(stretches, feed.period), airtime.are_right(stretches, feed)
  claim every booking: Booking {
    (any loss in result { loss.booking == booking })
      == (starts_in(feed, booking) and is_lost_to(feed.shows, feed.shows, booking))
  }

  // No minute of a lost airing goes out, and the show that's named does as it would have started.
  claim every loss in result {
    airtime.goes_out(feed.shows, loss.lost_to, loss.booking.slot.from)
      and every minute in loss.booking.slot.from..loss.booking.slot.until() {
        not airtime.goes_out(feed.shows, loss.booking.entry, minute)
      }
  }

  var found = List<Loss>()
  lost = lost_in(feed, stretches)
  for booking in lost {
    invariant every loss in found {
      airtime.goes_out(feed.shows, loss.lost_to, loss.booking.slot.from)
    }

    found.push(Loss { booking, lost_to: first_show_at(stretches, booking.slot.from) })
  }

  found
}

fn lost_in(feed: Feed, stretches: [Stretch]) -> List<Booking> {
  proved require feed.has_one_period()
  proved require airtime.fill(stretches, feed.period), airtime.are_right(stretches, feed)
  claim every booking: Booking {
    result.has(booking)
      == (starts_in(feed, booking) and is_lost_to(feed.shows, feed.shows, booking))
  }

  absent = absent_among(starting_in(feed), stretches)
  prove every booking: Booking {
    if starts_in(feed, booking) {
      is_scheduled(feed.shows, booking)
        and is_absent(stretches, booking) == is_lost_until(feed.shows, booking, feed.period.until)
    }
  } by {
    absent_is_displaced(feed, stretches, booking)
  }

  // The stretches stop with the period, so other shows are placed for those that run past it.
  overruns = lost_overruns(feed, absent.filter(each => each.slot.end() > feed.period.until))
  absent.filter(each => each.slot.end() <= feed.period.until or overruns.has(each))
}

fn absent_among(bookings: [Booking], stretches: [Stretch]) -> List<Booking> {
  proved require airtime.are_in_order(stretches)
  claim every booking: Booking {
    result.has(booking) == (bookings.has(booking) and is_absent(stretches, booking))
  }

  var absent = List<Booking>()
  for booking in bookings {
    if is_absent_from(stretches, booking) { absent.push(booking) }
  }

  absent
}

spec fn starts_in(feed: Feed, booking: Booking) -> Bool {
  booking.is_of(feed.shows) and feed.period.has(booking.slot.from)
}

fn starting_in(feed: Feed) -> List<Booking> {
  claim every booking: Booking { result.has(booking) == starts_in(feed, booking) }

  var bookings = List<Booking>()
  for entry, show in feed.shows {
    invariant every booking: Booking {
      bookings.has(booking) == (booking.entry < entry and starts_in(feed, booking))
    }

    own = show.placement.airings.flat_map(all => slots.starting_in(all, feed.period))
    more = own.map(slot => Booking { entry, slot })
    prove every booking: Booking {
      more.has(booking) == (booking.entry == entry and own.has(booking.slot))
    }

    bookings.append(more)
  }

  bookings
}

fn position_of(stretches: [Stretch], minute: Int) -> Int {
  proved require airtime.are_in_order(stretches)
  claim 0 <= result <= stretches.size
  claim every at, stretch in stretches { (at < result) == (stretch.until <= minute) }

  stretches.partition_point(stretch => stretch.until <= minute)
}

// Whether the airing lasts a minute or more, and its show is in none of the stretches that it
// meets.
fn is_absent_from(stretches: [Stretch], booking: Booking) -> Bool {
  proved require airtime.are_in_order(stretches)
  claim result == is_absent(stretches, booking)

  for stretch in stretches[position_of(stretches, booking.slot.from)..] {
    if stretch.from >= booking.slot.end() { break }
    if stretch.air.has_show(booking.entry) { return false }
  }

  not booking.slot.is_missed()
}

fn first_show_at(stretches: [Stretch], minute: Int) -> Int {
  proved require airtime.are_in_order(stretches)
  claim every stretch in stretches {
    if stretch.from <= minute < stretch.until { stretch.air.names(result) }
  }

  stretches[position_of(stretches, minute)].air.first_show()
    else panic("a rival is on all through a lost airing")
}

// An airing can run on for millennia, so this looks further ahead only for those still absent.
fn lost_overruns(feed: Feed, bookings: [Booking]) -> Set<Booking> {
  proved require every each in bookings {
    is_scheduled(feed.shows, each)
      and each.slot.from < feed.period.until
      and is_lost_until(feed.shows, each, feed.period.until)
  }

  claim are_lost_of(result, bookings, feed.shows, feed.shows)

  var lost = copy bookings, horizon = feed.period.until, reach = 7 * day
  while lost.any(each => each.slot.end() > horizon) {
    invariant horizon >= feed.period.until and reach > 0
    invariant every each: Booking {
      lost.has(each) == (bookings.has(each) and is_lost_until(feed.shows, each, horizon))
    }

    horizon += reach
    reach *= 8
    taken = lost_by_weekly_first(feed.shows, lost.map(each => cut_at(each, horizon)))
    lost.retain(each => taken.has(cut_at(each, horizon)))
  }

  Set.of(lost)
}

fn cut_at(booking: Booking, horizon: Int) -> Booking {
  length = min(booking.slot.length, horizon - booking.slot.from)
  Booking { ..booking, slot: Slot { ..booking.slot, length } }
}

// Monthly dates are placed one by one, so they're left out where the other shows are enough.
fn lost_by_weekly_first(shows: [Entry], bookings: [Booking]) -> Set<Booking> {
  proved require every each in bookings { is_scheduled(shows, each) }
  claim are_lost_of(result, bookings, shows, shows)

  weekly = shows.filter(show => show.rule.calendar.pattern is :weekly(_, _))
  lost = lost_among(shows, bookings, weekly)
  lost.union(lost_among(shows, bookings.filter(each => not lost.has(each)), shows))
}

// Returns those of these airings that are lost to the `others`, wherever in time they are.
pub fn lost_among(shows: [Entry], bookings: [Booking], others: [Entry]) -> Set<Booking> {
  proved require every each in bookings { is_scheduled(shows, each) }
  claim are_lost_of(result, bookings, shows, others)

  rivals = Rivals(others, extent(bookings.map(booking => booking.slot.span())))
  var lost = Set<Booking>()
  by_entry = bookings.group_by(booking => booking.entry)
  for entry, own in by_entry {
    invariant every each: Booking {
      lost.has(each)
        == (bookings.has(each) and not _rest.has(each.entry) and is_lost_to(others, shows, each))
    }

    lost.extend(lost_of_one(shows, entry, own, rivals))
  }

  lost
}

fn lost_of_one(shows: [Entry], entry: Int, own: [Booking], rivals: Rivals) -> List<Booking> {
  proved require every each in own { each.entry == entry and is_scheduled(shows, each) }
  claim every each: Booking {
    result.has(each) == (own.has(each) and is_lost_to(rivals.shows, shows, each))
  }

  own_slots = own.map(booking => booking.slot)
  prove every slot: Slot { own_slots.has(slot) == own.has(Booking { entry, slot }) }
  displacing = rivals.against(shows[entry], own_slots.map(slot => slot.span())) else return []
  slots.all_covered(own_slots, displacing).map(slot => Booking { entry, slot })
}
