// Every airing of a repeat that's early, where the report only needs the first.
part proofs/early_airings

import ./calendar
import ./episodes { has_started, holds, starts_at }
import ./feed { Entry, Feed, episode_has_one_slot, is_date_of, slot_is_as_written }
import ./losses
import ./playout { Booking }
import ./repeats { is_checked, is_early, is_unaired_episode }
import ./rivals { is_unaired_slot }
import ./slots { Slot }

pub spec fn is_in_period(feed: Feed, booking: Booking) -> Bool {
  booking.is_of(feed.shows)
    and not booking.slot.is_missed()
    and booking.slot.from < feed.period.until
    and booking.slot.until() > feed.period.from
}

// Returns those of these airings of the feed's period that are early repeats, for any reason.
pub fn among(feed: Feed, bookings: [Booking]) -> Set<Booking> {
  require feed.shows.all(show => counts_episodes(feed, show))
  proved require feed.has_one_period(), every each in bookings { is_in_period(feed, each) }

  // It's the report's own rule.
  claim every each in bookings {
    result.has(each) == is_early(feed, feed.shows[each.entry], each.slot.episode, each.slot.from)
  }

  repeats = bookings.filter(booking => feed.shows[booking.entry].rule.repeat_of is not none)
  premieres = premieres_of(feed.shows, repeats)
  prove every _, premiere in premieres { losses.is_scheduled(feed.shows, premiere) } by {
    slot_is_as_written(feed.shows[premiere.entry], premiere.slot)
  }

  // Missed premieres can't be lost, and would slow the search among very long ones.
  not_missed = premieres.values().filter(premiere => not premiere.slot.is_missed())
  lost = losses.lost_among(feed.shows, not_missed, feed.shows)
  prove every each in repeats {
    is_early(feed, feed.shows[each.entry], each.slot.episode, each.slot.from)
      == if premieres.get(each) is some(premiere) {
        premiere.slot.is_missed() or lost.has(premiere)
      } else {
        true
      }
  } by {
    early_by_premiere(feed, each, premieres.get(each))
  }

  Set.of(repeats.filter(repeat => if premieres.get(repeat) is some(premiere) {
    premiere.slot.is_missed() or lost.has(premiere)
  } else {
    true
  }))
}

// Whether a repeat and its premiere both have a `from`, as the parser demands.
fn counts_episodes(feed: Feed, show: Entry) -> Bool {
  name = show.rule.repeat_of else return true
  show.rule.calendar.from is not none
    and if feed.show_named(name) is some(premiere) {
      premiere.rule.calendar.from is not none
    } else {
      true
    }
}

// Pairs each repeat with the premiere of its episode, if that has started by then.
fn premieres_of(shows: [Entry], repeats: [Booking]) -> Map<Booking, Booking> {
  claim every repeat, premiere in result { is_premiere(shows, repeat, premiere) }
  claim every repeat in repeats { result.has(repeat) or has_no_premiere(shows, repeat) }

  by_entry = repeats.group_by(repeat => repeat.entry)
  prove every entry, own in by_entry {
    every each: Booking { own.has(each) == (repeats.has(each) and each.entry == entry) }
  }

  var premieres = Map<Booking, Booking>()
  for position, own in by_entry {
    invariant every repeat in repeats {
      _rest.has(repeat.entry) or premieres.has(repeat) or has_no_premiere(shows, repeat)
    }

    add_premieres(edit premieres, shows, position, own)
  }

  premieres
}

// Does that for the airings of the one repeat that's at this position.
fn add_premieres(
  edit premieres: Map<Booking, Booking>,
  shows: [Entry],
  position: Int,
  own: [Booking],
) {
  proved require every each in own { each.entry == position }
  proved require every repeat, premiere in premieres { is_premiere(shows, repeat, premiere) }
  claim every repeat, premiere in premieres { is_premiere(shows, repeat, premiere) }
  claim every repeat, _ in old premieres { premieres.has(repeat) }
  claim every repeat in own { premieres.has(repeat) or has_no_premiere(shows, repeat) }

  name = shows[position].rule.repeat_of else return
  entry = shows.find_where(show => show.rule.name == name) else return
  by_episode = slots_by_episode(shows[entry], own.map(repeat => repeat.slot.episode))
  for at, repeat in own {
    invariant every i in 0..at { premieres.has(own[i]) or has_no_premiere(shows, own[i]) }

    proof episode_has_one_slot(shows[entry])
    if by_episode.get(repeat.slot.episode) is some(slot) and slot.from <= repeat.slot.from {
      premieres[repeat] = Booking { entry, slot }
    }
  }
}

// The entry's airings, from the first of these episodes to the last.
fn slots_by_episode(entry: Entry, episodes: [Int]) -> Map<Int, Slot> {
  claim every episode, slot in result {
    slot.episode == episode and slot.is_among(entry.placement.airings)
  }

  claim every slot: Slot {
    if slot.is_among(entry.placement.airings) and episodes.has(slot.episode) {
      result.has(slot.episode)
    }
  }

  (some(first), some(last)) = (episodes.min(), episodes.max()) else return Map()
  Map.of(
    slots.one_by_one(slots.between(entry.placement.airings, first, last)),
    slot => (slot.episode, slot),
  )
}
