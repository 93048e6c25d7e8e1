// Why looking up a repeat's premiere settles whether it's early.
part of early_airings

// Whether it's the premiere of the repeat's episode, and starts no later than the repeat does.
spec fn is_premiere(shows: [Entry], repeat: Booking, premiere: Booking) -> Bool {
  0 <= repeat.entry < shows.size
    and shows[repeat.entry].rule.repeat_of is some(name)
    and shows.find_where(show => show.rule.name == name) == premiere.entry
    and premiere.is_of(shows)
    and premiere.slot.episode == repeat.slot.episode
    and premiere.slot.from <= repeat.slot.from
}

spec fn has_no_premiere(shows: [Entry], repeat: Booking) -> Bool {
  opaque
  every premiere: Booking { not is_premiere(shows, repeat, premiere) }
}

proof fn slot_is_checked(entry: Entry, slot: Slot) {
  require entry.rule.calendar.from is not none, slot.is_among(entry.placement.airings)
  claim if not slot.is_missed()
      and slot.from < entry.period.until
      and slot.until() > entry.period.from {
    is_checked(entry, slot.episode, slot.from)
  }

  claim every instant: Int {
    if slot.from <= instant { has_started(entry, slot.episode, instant) }
  }

  slot_is_as_written(entry, slot)
}

proof fn slot_is_unaired(shows: [Entry], entry: Entry, slot: Slot) {
  require entry.rule.calendar.from is not none, slot.is_among(entry.placement.airings)
  claim is_unaired_slot(shows, entry, slot) == is_unaired_episode(shows, entry, slot.episode)

  slot_is_as_written(entry, slot)
  own = entry.placement.dates[slot.episode - 1]
  prove every date: Int {
    if is_date_of(entry, slot.episode, date) { date == own }
  } by {
    calendar.episode_has_one_date(entry.rule.calendar, date, own)
  }
}

proof fn started_is_premiere(shows: [Entry], repeat: Booking, entry: Int) {
  require 0 <= repeat.entry < shows.size, 0 <= entry < shows.size
  require shows[repeat.entry].rule.repeat_of is some(name)
    and shows.find_where(show => show.rule.name == name) == entry
  require shows[entry].rule.calendar.from is not none, repeat.slot.from <= shows[entry].period.until
  require has_started(shows[entry], repeat.slot.episode, repeat.slot.from)
  claim not has_no_premiere(shows, repeat)

  episode = repeat.slot.episode
  episodes.starts_as_written(shows[entry], episode, repeat.slot.from)
  prove every all in shows[entry].placement.airings {
    if holds(all, episode) and starts_at(all, episode) <= repeat.slot.from {
      not has_no_premiere(shows, repeat)
    }
  } by {
    episodes.airing_is_a_slot(all, episode)
    slot = Slot { episode, from: starts_at(all, episode), length: all.length }
    prove is_premiere(shows, repeat, Booking { entry, slot })
  }
}

proof fn early_by_premiere(feed: Feed, repeat: Booking, found: Booking?) {
  require feed.has_one_period(), is_in_period(feed, repeat)

  spec show = feed.shows[repeat.entry]

  require show.rule.repeat_of is not none, counts_episodes(feed, show)
  require if found is some(premiere) {
    is_premiere(feed.shows, repeat, premiere)
  } else {
    has_no_premiere(feed.shows, repeat)
  }

  claim is_early(feed, show, repeat.slot.episode, repeat.slot.from)
    == if found is some(premiere) {
      premiere.slot.is_missed() or losses.is_lost_to(feed.shows, feed.shows, premiere)
    } else {
      true
    }

  slot_is_checked(show, repeat.slot)
  if show.rule.repeat_of is some(name)
      and feed.shows.find_where(each => each.rule.name == name) is some(entry) {
    if found is some(premiere) {
      slot_is_checked(feed.shows[entry], premiere.slot)
      slot_is_unaired(feed.shows, feed.shows[entry], premiere.slot)
    } else if has_started(feed.shows[entry], repeat.slot.episode, repeat.slot.from) {
      started_is_premiere(feed.shows, repeat, entry)
    }
  }
}
