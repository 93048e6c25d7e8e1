// What makes a repeat early, and which of its airings are checked. The searches for early ones are
// in leads.stet and unaired_premieres.stet for the report, and early_airings.stet for a listing.
import ./airings { Airings }
import ./episodes { has_started, holds, starts_at }
import ./feed { Entry, Feed, is_date_of }
import ./rivals { is_unaired }
import ./series { Span }

// Whether this airing of the show is a repeat that's ahead of its premiere, or whose premiere is
// unaired. The report and the listing both go by this.
pub spec fn is_early(feed: Feed, show: Entry, episode: Int, instant: Int) -> Bool {
  name = show.rule.repeat_of else return false
  premiere = feed.shows.first_where(each => each.rule.name == name)
  is_ahead(show, premiere, episode, instant)
    or premiere is some(entry) and has_unaired_premiere(feed.shows, show, entry, episode, instant)
}

// Whether a checked airing of the repeat starts at this instant, when its premiere hasn't.
pub spec fn is_ahead(repeat: Entry, premiere: Entry?, episode: Int, instant: Int) -> Bool {
  is_checked(repeat, episode, instant)
    and not (premiere is some(entry) and has_started(entry, episode, instant))
}

// Whether a checked airing of the repeat starts at this instant, and its premiere is missed, or is
// lost to these shows.
pub spec fn has_unaired_premiere(
  shows: [Entry],
  repeat: Entry,
  premiere: Entry,
  episode: Int,
  instant: Int,
) -> Bool {
  is_checked(repeat, episode, instant) and is_unaired_episode(shows, premiere, episode)
}

pub spec fn is_unaired_episode(shows: [Entry], entry: Entry, episode: Int) -> Bool {
  opaque
  any date: Int {
    is_date_of(entry, episode, date) and is_unaired(shows, entry, date)
  }
}

// Whether this episode starts at this instant, does so in the period or runs into it, and isn't
// blacked out. It's checked even if none of it goes out, because it's lost or the clock skips it.
pub spec fn is_checked(entry: Entry, episode: Int, instant: Int) -> Bool {
  opaque

  claim if result { instant < entry.period.until }

  instant < entry.period.until and any date: Int {
    is_date_of(entry, episode, date)
      and not entry.rule.is_blacked_out(date)
      and entry.rule.start_on(entry.clock, date) == instant
      and (instant >= entry.period.from or entry.rule.end_on(entry.clock, date) > entry.period.from)
  }
}

pub spec fn is_checked_in(all: Airings, episode: Int, period: Span) -> Bool {
  start = starts_at(all, episode)
  holds(all, episode)
    and not all.is_blacked_out
    and start < period.until
    and (start >= period.from or start + all.length > period.from)
}

pub spec fn has_checked_airing(entry: Entry, episode: Int, instant: Int) -> Bool {
  any each in entry.placement.airings {
    is_checked_in(each, episode, entry.period) and starts_at(each, episode) == instant
  }
}

// Whether `part` is those of these airings that start in the period or run into it, and aren't
// blacked out.
spec fn is_checked_part(part: Airings, all: Airings, period: Span) -> Bool {
  every episode: Int {
    holds(part, episode) == is_checked_in(all, episode, period)
      and starts_at(part, episode) == starts_at(all, episode)
  }
}

pub fn checked_parts(groups: [Airings], period: Span) -> List<Airings> {
  claim airings.are_in_order(result)
  claim every part in result {
    any all in groups { is_checked_part(part, all, period) }
  }

  claim every all in groups {
    every episode: Int {
      if is_checked_in(all, episode, period) {
        any part in result { is_checked_part(part, all, period) }
      }
    }
  }

  groups.filter_map(each => checked_part(each, period)).sorted_by(each => each.episode)
}

fn checked_part(all: Airings, period: Span) -> Airings? {
  claim if result is some(part) { is_checked_part(part, all, period) }
  claim every episode: Int {
    if is_checked_in(all, episode, period) { result is not none }
  }

  if all.is_blacked_out { return none }
  earliest_start = period.from - max(all.length - 1, 0)
  before = all.count_before(earliest_start)
  part = try all.part(before, all.count_before(period.until))
  prove every episode: Int {
    holds(part, episode) == is_checked_in(all, episode, period)
      and starts_at(part, episode) == starts_at(all, episode)
  } by {
    // Each episode comes `before` airings sooner in the part, and starts at the same time.
    episodes.positions_shift(all, part, before, episode)
  }

  part
}

pub proof fn checked_as_written(entry: Entry, episode: Int, instant: Int) {
  require entry.rule.calendar.from is not none
  claim is_checked(entry, episode, instant) == has_checked_airing(entry, episode, instant)

  episodes.episode_is_placed(entry, episode)
  dates = entry.placement.dates
  prove every each in entry.placement.airings {
    if holds(each, episode) {
      starts_at(each, episode) + each.length == entry.rule.end_on(entry.clock, dates[episode - 1])
        and each.is_blacked_out == entry.rule.is_blacked_out(dates[episode - 1])
    }
  } by {
    episodes.episode_is_on_its_date(each, entry, episode)
  }

  prove every date: Int {
    if is_date_of(entry, episode, date)
        and entry.rule.start_on(entry.clock, date) < entry.period.until {
      1 <= episode <= dates.size and dates[episode - 1] == date
    }
  }
}
