// Every airing of a repeat that's early, where the report only needs the first.
part of repeats

// Returns those of these airings of the feed's period that are early repeats, for any reason.
pub fn early_among(feed: Feed, bookings: [Booking]) -> Set<Booking> {
  repeats = bookings.filter(booking => feed.shows[booking.entry].rule.repeat_of is not none)
  premieres = premieres_of(feed.shows, repeats)
  prove every _, premiere in premieres { losses.is_aired(feed.shows, premiere) } by {
    slot_is_as_written(feed.shows[premiere.entry], premiere.slot)
  }

  lost = losses.lost_among(feed.shows, premieres.values(), feed.shows)
  Set.of(repeats.filter(repeat => if premieres.get(repeat) is some(premiere) {
    lost.has(premiere)
  } else {
    true
  }))
}

// Pairs each repeat with the premiere of its episode, if that has started by then.
fn premieres_of(shows: [Entry], repeats: [Booking]) -> Map<Booking, Booking> {
  claim every _, premiere in result { premiere.is_of(shows) }

  var premieres = Map<Booking, Booking>()
  for position, own in repeats.group_by(repeat => repeat.entry) {
    name = shows[position].rule.repeat_of else continue
    entry = shows.find_where(show => show.rule.name == name) else continue
    by_episode = slots_by_episode(shows[entry], own.map(repeat => repeat.slot.episode))
    for repeat in own {
      if by_episode.get(repeat.slot.episode) is some(slot) and slot.from <= repeat.slot.from {
        premieres[repeat] = Booking { entry, slot }
      }
    }
  }

  premieres
}

// The entry's airings, from the first of these episodes to the last.
fn slots_by_episode(entry: Entry, episodes: [Int]) -> Map<Int, Slot> {
  claim every _, slot in result { slot.is_among(entry.placement.airings) }

  (some(first), some(last)) = (episodes.min(), episodes.max()) else return Map()
  groups = slots.between(entry.placement.airings, first, last)
  Map.of(groups.flat_map(all => slots.in_range(all, 0, all.count)), slot => (slot.episode, slot))
}
