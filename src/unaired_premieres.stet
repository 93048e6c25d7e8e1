// Repeats of episodes whose premieres were missed, or lost to higher priorities.
import ./airings { Airings }
import ./calendar
import ./episodes { has_started, holds, starts, starts_at }
import ./feed { Entry, is_date_of, slot_is_as_written }
import ./range_set { Range, RangeSet }
import ./repeats { checked_parts, has_checked_airing, has_unaired_premiere, is_ahead, is_checked }
import ./rivals { Rivals, is_displaced, is_lost_slot, is_unaired, is_unaired_slot }
import ./slots { Slot }

// `instant` is when the repeat starts, and `premiere` is when its premiere would have.
pub data UnairedPremiere { episode: Int, instant: Int, premiere: Int, fate: Fate }

pub type Fate = missed | lost_to(Text)

spec fn is_missed(entry: Entry, episode: Int) -> Bool {
  opaque
  any date: Int {
    is_date_of(entry, episode, date)
      and entry.rule.start_on(entry.clock, date) == entry.rule.end_on(entry.clock, date)
  }
}

// Returns the first time that a repeat airs an episode whose premiere was unaired. A repeat that's
// ahead may be passed over, since its premiere can be any time after the period.
pub fn first_unaired(repeat: Entry, premiere: Entry, rivals: Rivals) -> UnairedPremiere? {
  require repeat.rule.calendar.from is not none, premiere.rule.calendar.from is not none
  require premiere.period == repeat.period

  // No premiere is called lost or missed if even a minute of it went out.
  claim if result is some(found) {
    has_unaired_premiere(rivals.shows, repeat, premiere, found.episode, found.instant)
      and starts(premiere, found.episode, found.premiere)
  }

  claim if result is some(found) and found.fate is :missed { is_missed(premiere, found.episode) }

  // The show that's named is on in the lost airing's first minute, and nothing outranks it then.
  claim if result is some(found) and found.fate is :lost_to(name) {
    any show in rivals.shows {
      show.rule.name == name
        and show.rule.is_on(show.clock, found.premiere)
        and not is_displaced(rivals.shows, show.rule, found.premiere)
    }
  }

  claim every episode: Int {
    every instant: Int {
      if has_unaired_premiere(rivals.shows, repeat, premiere, episode, instant)
          and not is_ahead(repeat, premiere, episode, instant) {
        result is some(found) and found.episode <= episode and found.instant <= instant
      }
    }
  }

  proof episodes.entry_is_numbered(repeat)
  prove every episode: Int {
    every instant: Int {
      is_checked(repeat, episode, instant) == has_checked_airing(repeat, episode, instant)
    }
  } by {
    repeats.checked_as_written(repeat, episode, instant)
  }

  premieres = repeated(repeat, premiere)
  prove every episode: Int {
    every instant: Int {
      if has_unaired_premiere(rivals.shows, repeat, premiere, episode, instant)
          and not is_ahead(repeat, premiere, episode, instant) {
        has_unaired_slot(rivals.shows, premiere, premieres, episode)
      }
    }
  } by {
    unaired_date_has_a_slot(rivals, premiere, episode, instant)
  }

  slot = try first_unaired_slot(premiere, premieres, rivals)
  proof slot_is_as_written(premiere, slot)
  instant = episodes.start_among(
    checked_parts(repeat.placement.airings, repeat.period),
    slot.episode,
  ) else panic("a repeat airs every episode from a group's first to its last")

  prove has_checked_airing(repeat, slot.episode, instant)
  fate: Fate = if slot.is_missed() {
    :missed
  } else {
    winner = rivals.highest_at(slot.from) else panic("a rival is on all through a lost airing")
    :lost_to(winner.name)
  }

  UnairedPremiere { episode: slot.episode, instant, premiere: slot.from, fate }
}

// The premiere's airings of the episodes that the repeat airs in the period.
pub fn repeated(repeat: Entry, premiere: Entry) -> List<Airings> {
  claim are_slots_of(result, premiere)
  claim every slot: Slot {
    every instant: Int {
      if slot.is_among(premiere.placement.airings)
          and has_checked_airing(repeat, slot.episode, instant) {
        slot.is_among(result)
      }
    }
  }

  in_period = checked_parts(repeat.placement.airings, repeat.period)
  ranges = in_period.map(each => Range { first: each.episode, last: each.last_episode() })
  slots.of_episodes(premiere.placement.airings, RangeSet(ranges))
}

spec fn are_slots_of(groups: [Airings], entry: Entry) -> Bool {
  every slot: Slot {
    if slot.is_among(groups) { slot.is_among(entry.placement.airings) }
  }
}

spec fn has_unaired_slot(shows: [Entry], entry: Entry, groups: [Airings], episode: Int) -> Bool {
  any slot: Slot {
    slot.episode == episode and slot.is_among(groups) and is_unaired_slot(shows, entry, slot)
  }
}

// Returns the first of these airings of the entry that's missed or lost.
fn first_unaired_slot(entry: Entry, groups: [Airings], rivals: Rivals) -> Slot? {
  proved require are_slots_of(groups, entry)
  claim if result is some(slot) {
    slot.is_among(groups) and is_unaired_slot(rivals.shows, entry, slot)
  }

  claim every episode: Int {
    if has_unaired_slot(rivals.shows, entry, groups, episode) {
      result is some(slot) and slot.episode <= episode
    }
  }

  lost = first_lost_slot(entry, groups.filter(each => not each.are_missed()), rivals)
  missed = slots.first_missed(groups) else return lost
  if lost is some(slot) and slot.episode < missed.episode { slot } else { missed }
}

// Returns the first of these airings of the entry that's lost.
fn first_lost_slot(entry: Entry, groups: [Airings], rivals: Rivals) -> Slot? {
  proved require are_slots_of(groups, entry)
  claim if result is some(slot) {
    slot.is_among(groups) and is_lost_slot(rivals.shows, entry, slot)
  }

  claim every slot: Slot {
    if slot.is_among(groups) and is_lost_slot(rivals.shows, entry, slot) {
      result is some(first) and first.episode <= slot.episode
    }
  }

  displacing = try rivals.against(entry, groups.map(each => slots.whole_span(each)))
  prove every slot: Slot {
    if slot.is_among(groups) {
      slot.is_covered(displacing) == is_lost_slot(rivals.shows, entry, slot)
    }
  } by {
    slot_is_as_written(entry, slot)
  }

  slots.first_covered(groups, displacing)
}

proof fn unaired_date_has_a_slot(rivals: Rivals, entry: Entry, episode: Int, instant: Int) {
  require entry.rule.calendar.from is not none
  require instant <= entry.period.until, has_started(entry, episode, instant)
  require repeats.is_unaired_episode(rivals.shows, entry, episode)

  claim has_unaired_slot(rivals.shows, entry, entry.placement.airings, episode)

  episodes.starts_as_written(entry, episode, instant)
  prove every each in entry.placement.airings {
    every date: Int {
      if holds(each, episode)
          and starts_at(each, episode) <= instant
          and is_date_of(entry, episode, date)
          and is_unaired(rivals.shows, entry, date) {
        has_unaired_slot(rivals.shows, entry, entry.placement.airings, episode)
      }
    }
  } by {
    episodes.airing_is_a_slot(each, episode)
    slot = Slot { episode, from: starts_at(each, episode), length: each.length }
    slot_is_as_written(entry, slot)
    calendar.episode_has_one_date(entry.rule.calendar, date, entry.placement.dates[episode - 1])
  }
}
