// Why an airing that's in no stretch is lost for as long as the period lasts.
part of losses

// Whether it's an airing of one of the shows, or a part of one. It may be lost.
pub spec fn is_scheduled(shows: [Entry], booking: Booking) -> Bool {
  0 <= booking.entry < shows.size and is_on_all_through(shows[booking.entry], booking.slot)
}

pub spec fn are_lost_of(
  lost: Set<Booking>,
  bookings: [Booking],
  shows: [Entry],
  others: [Entry],
) -> Bool {
  every each: Booking {
    lost.has(each) == (bookings.has(each) and is_lost_to(others, shows, each))
  }
}

spec fn is_lost_until(shows: [Entry], booking: Booking, horizon: Int) -> Bool {
  0 <= booking.entry < shows.size
    and not booking.slot.is_missed()
    and every minute in booking.slot.from..min(booking.slot.until(), horizon) {
      is_displaced(shows, shows[booking.entry].rule, minute)
    }
}

spec fn is_absent(stretches: [Stretch], booking: Booking) -> Bool {
  opaque
  not booking.slot.is_missed() and every each in stretches {
    if each.from < booking.slot.until() and each.until > booking.slot.from {
      not each.air.names(booking.entry)
    }
  }
}

proof fn absent_is_displaced(feed: Feed, stretches: [Stretch], booking: Booking) {
  require feed.has_one_period(), starts_in(feed, booking)
  require airtime.fill(stretches, feed.period), airtime.are_right(stretches, feed)
  claim is_scheduled(feed.shows, booking)
  claim is_absent(stretches, booking) == is_lost_until(feed.shows, booking, feed.period.until)

  show = feed.shows[booking.entry]
  slot_is_as_written(show, booking.slot)
  prove every each in stretches {
    every minute in each.from..each.until {
      if booking.slot.has(minute) {
        each.air.names(booking.entry) != is_displaced(feed.shows, show.rule, minute)
      }
    }
  }

  prove every each in stretches {
    if not booking.slot.is_missed()
        and each.from < booking.slot.until()
        and each.until > booking.slot.from {
      each.air.names(booking.entry)
        != is_displaced(feed.shows, show.rule, max(each.from, booking.slot.from))
    }
  }
}
