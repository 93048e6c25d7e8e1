// Why two airings of an entry can stand for any number that are on at once.
part of playout

spec fn is_kept(bookings: [Booking], booking: Booking, minute: Int) -> Bool {
  opaque
  bookings.has(booking) or has_two_on(bookings, booking.entry, minute)
}

// Whether these are real airings, and any that's left out is only on while two of its entry's are.
spec fn are_enough(bookings: [Booking], entries: [Entry], period: Span) -> Bool {
  opaque
  (every each in bookings { each.is_of(entries) }) and every booking: Booking {
    every minute in period.from..period.until {
      if booking.is_on(entries, minute) { is_kept(bookings, booking, minute) }
    }
  }
}

spec fn has_two_on(bookings: [Booking], entry: Int, minute: Int) -> Bool {
  any a in bookings {
    any b in bookings {
      a != b and a.entry == entry and b.entry == entry and a.slot.has(minute) and b.slot.has(minute)
    }
  }
}

spec fn are_by_start(bookings: [Booking]) -> Bool {
  every j in 0..bookings.size {
    every i in 0..j { bookings[i].slot.from <= bookings[j].slot.from }
  }
}

// Whether `latest` is made of bookings that have begun, and includes each that hasn't ended.
spec fn is_summary(latest: Map<Int, Latest>, bookings: [Booking], begun: Int, now: Int) -> Bool {
  0 <= begun <= bookings.size
    and (every entry, each in latest {
      each.last.from <= now and bookings.has(Booking { entry, slot: each.last })
    })
    and every i in 0..begun {
      bookings[i].slot.until() <= now
        or latest.get(bookings[i].entry) is some(each) and each.includes(bookings[i].slot)
    }
}

spec fn has_group(bookings: [Booking], entry: Int, all: Airings, period: Span) -> Bool {
  opaque
  every slot: Slot {
    every minute in period.from..period.until {
      if slot.is_in(all) and slot.has(minute) { is_kept(bookings, Booking { entry, slot }, minute) }
    }
  }
}

proof fn groups_stay(some_of: [Booking], all_of: [Booking], period: Span) {
  require every each in some_of { all_of.has(each) }
  claim every entry: Int {
    every all: Airings {
      if has_group(some_of, entry, all, period) { has_group(all_of, entry, all, period) }
    }
  }
}

proof fn stay_enough(before: [Booking], after: [Booking], entries: [Entry], period: Span) {
  require are_enough(before, entries, period), is_permutation(before, after)
  claim are_enough(after, entries, period)

  prove every booking: Booking {
    every minute: Int {
      if is_kept(before, booking, minute) { is_kept(after, booking, minute) }
    }
  }
}

// An airing that's older than the last two before the period ends before they do.
proof fn last_two_are_enough(
  kept: [Booking],
  near: [Slot],
  entry: Int,
  all: Airings,
  period: Span,
  first: Int,
  until: Int,
) {
  require slots.are_range_of(near, all, first, until)
  require first == 0 or first + 2 <= until and all.start_at(first + 1) < period.from
  require every index in until..all.count { all.start_at(index) >= period.until }
  require every slot in near {
    if slot.until() > period.from { kept.has(Booking { entry, slot }) }
  }

  claim has_group(kept, entry, all, period)
}

// Whether these are the entries of `latest`, as they are in a minute before any of them ends.
spec fn are_taken_from(playing: [Playing], latest: Map<Int, Latest>, minute: Int) -> Bool {
  (every each in playing {
    latest.get(each.booking.entry) is some(own)
      and own.last == each.booking.slot
      and minute < own.last.until()
  })
    and every entry, own in latest {
      any each in playing {
        each.booking.entry == entry
          and each.booking.slot == own.last
          and (each.is_twice or own.others_until <= minute)
      }
    }
}

proof fn summary_is_playing(playout: Playout, playing: [Playing], minute: Int) {
  require playout.period.has(minute), playout.now <= minute
  require if playout.begun < playout.bookings.size {
    minute < playout.bookings[playout.begun].slot.from
  }

  require are_taken_from(playing, playout.latest, minute)
  claim are_playing(playing, playout.entries, minute)

  prove every booking: Booking {
    if is_kept(playout.bookings, booking, minute) and booking.slot.has(minute) {
      playout.latest.get(booking.entry) is some(own)
        and (own.last == booking.slot or minute < own.others_until)
    }
  }
}

// An entry is on exactly when one of its airings is.
pub proof fn on_is_booked(entries: [Entry], entry: Int, minute: Int) {
  require 0 <= entry < entries.size, entries[entry].period.has(minute)
  claim entries[entry].is_on(minute)
    == any booking: Booking { booking.entry == entry and booking.is_on(entries, minute) }

  own = entries[entry]
  count_range(own.placement.airings, each => each.is_on(minute))
  prove every all in own.placement.airings {
    every index in 0..all.count {
      if all.is_on_at(index, minute) {
        any booking: Booking { booking.entry == entry and booking.is_on(entries, minute) }
      }
    }
  } by {
    episode_fits(own, all.episode_at(index), minute)
    airing_is_booked(entries, entry, all, index, minute)
  }
}

proof fn airing_is_booked(entries: [Entry], entry: Int, all: Airings, index: Int, minute: Int) {
  require 0 <= entry < entries.size, entries[entry].placement.airings.has(all)
  require 0 <= index < all.count, all.is_on_at(index, minute)
  require all.episode_at(index) <= Int.max_value(), minute <= Int.max_value()
  claim any booking: Booking { booking.entry == entry and booking.is_on(entries, minute) }

  slot = Slot { episode: all.episode_at(index), from: all.start_at(index), length: all.length }
  prove Booking { entry, slot }.is_on(entries, minute)
}

// There's at most one episode a day, so any that has started has a number that a Slot can hold.
proof fn episode_fits(entry: Entry, episode: Int, minute: Int) {
  spec dates = entry.placement.dates

  require 1 <= episode <= dates.size, entry.period.has(minute)
  require entry.rule.start_on(entry.clock, dates[episode - 1]) <= minute

  claim episode <= Int.max_value()

  airings.some_group_has(entry.placement.airings, entry.rule, entry.clock, dates, 1)

  rises_daily(dates, episode - 1)
}

proof fn rises_daily(dates: [Int], at: Int) {
  require calendar.is_rising(dates), 0 <= at < dates.size
  claim dates[at] >= dates[0] + at

  if at > 0 { rises_daily(dates, at - 1) }
}
