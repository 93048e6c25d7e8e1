// Why the leaders among what's playing are the shows that go out.
part of airtime

spec fn is_led(each: Playing, playing: [Playing], shows: [Entry]) -> Bool {
  any other in playing {
    outranks(shows[other.booking.entry].rule, shows[each.booking.entry].rule)
  }
}

spec fn are_leaders(best: [Playing], playing: [Playing], shows: [Entry]) -> Bool {
  (every each in playing { 0 <= each.booking.entry < shows.size })
    and best.is_empty() == playing.is_empty()
    and (every each in best { playing.has(each) and not is_led(each, playing, shows) })
    and every each in playing { best.has(each) or is_led(each, playing, shows) }
}

spec fn is_air_of(air: Air, shows: [Playing], closedowns: [Playing]) -> Bool {
  (every show: Int {
    air.names(show) == any each in shows { each.booking.entry == show }
  })
    and match air {
      :show(booking) => shows is [only] and only.booking == booking and not only.is_twice
      :clash(names) => names.size > 0 and names.is_sorted()
      :closedown(first) => shows.is_empty()
        and (any each in closedowns { each.booking.entry == first })
        and every each in closedowns { first <= each.booking.entry }
      :gap => shows.is_empty() and closedowns.is_empty()
    }
}

proof fn on_is_playing(entries: [Entry], playing: [Playing], minute: Int) {
  require playout.are_playing(playing, entries, minute)
  require every entry in entries { entry.period.has(minute) }
  claim every entry in 0..entries.size {
    entries[entry].is_on(minute) == any each in playing { each.booking.entry == entry }
  } by {
    playout.on_is_booked(entries, entry, minute)
  }
}

proof fn air_is_right(
  feed: Feed,
  air: Air,
  shows: [Playing],
  best: [Playing],
  closedowns: [Playing],
  minute: Int,
) {
  require feed.has_one_period(), feed.period.has(minute)
  require playout.are_playing(shows, feed.shows, minute),
    playout.are_playing(closedowns, feed.closedowns, minute)
  require are_leaders(best, shows, feed.shows), is_air_of(air, best, closedowns)
  claim air.is_right(feed, minute)

  on_is_playing(feed.shows, shows, minute)
  on_is_playing(feed.closedowns, closedowns, minute)
  prove every each in shows {
    is_led(each, shows, feed.shows)
      == is_displaced(feed.shows, feed.shows[each.booking.entry].rule, minute)
  }
}
