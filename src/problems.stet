// What can be wrong with a feed, by the rules in NOTES.md, and what a report has to say about it.
part of report

// Whether the rule's start or end on this date is skipped or doubled, and happens at `instant`.
spec fn is_in_doubt(entry: Entry, edge: Edge, date: Int, instant: Int) -> Bool {
  airings.time_matters(entry.rule, entry.clock, entry.period, date, instant)
    and entry.rule.calendar.falls_on(date)
    and airings.written_time(entry.rule, edge, date) is some(local)
    and entry.clock.doubt_about(local) is not none
    and entry.clock.instant_of(local) == instant
}

spec fn has_doubt(entry: Entry, instant: Int) -> Bool {
  any edge: Edge {
    any date: Int { is_in_doubt(entry, edge, date, instant) }
  }
}

spec fn has_clash(feed: Feed, minute: Int) -> Bool {
  (any first: Int {
    any second: Int { clashes.collide(feed.shows, first, second, minute) }
  }) or any show in feed.shows { clashes.is_on_twice(show, minute) }
}

spec fn is_silent(feed: Feed, minute: Int) -> Bool {
  feed.period.from <= minute < feed.period.until and not feed.accounts_for(minute)
}

// Whether the episode is on in this minute, and nothing outranks it then.
spec fn episode_goes_out(shows: [Entry], show: Entry, episode: Int, minute: Int) -> Bool {
  not rivals.is_displaced(shows, show.rule, minute) and any date: Int {
    show.rule.is_airing(show.clock, date, minute) and show.rule.calendar.episode_on(date) == episode
  }
}

spec fn ever_goes_out(shows: [Entry], show: Entry, episode: Int) -> Bool {
  any date: Int {
    any minute in show.rule.start_on(show.clock, date)..show.rule.end_on(show.clock, date) {
      episode_goes_out(shows, show, episode, minute)
    }
  }
}

// Whether viewers get a repeat in this minute of the period, and never a minute of its premiere.
spec fn goes_out_without_premiere(feed: Feed, show: Entry, episode: Int, minute: Int) -> Bool {
  opaque
  name = show.rule.repeat_of else return false
  show.period.has(minute)
    and episode_goes_out(feed.shows, show, episode, minute)
    and every premiere in feed.shows {
      premiere.rule.name != name or not ever_goes_out(feed.shows, premiere, episode)
    }
}

spec fn has_problem(feed: Feed, kind: Kind, instant: Int) -> Bool {
  opaque
  match kind {
    :clock => (any show in feed.shows { has_doubt(show, instant) })
      or any closedown in feed.closedowns { has_doubt(closedown, instant) }
    :clash => has_clash(feed, instant)
    :gap => is_silent(feed, instant)
    :repeat => any show in feed.shows {
      any episode: Int { is_early(feed, show, episode, instant) }
    }
  }
}

// Whether there's a finding of this kind, by this time, that says these words.
spec fn is_told(findings: [Finding], kind: Kind, instant: Int, words: [u8]) -> Bool {
  any finding in findings { finding.instant <= instant and finding.says(kind, words) }
}

// A clash has just these words, since it ends with a name that could be the start of a longer one.
// Any other finding begins with them.
spec fn Finding.says(self, kind: Kind, words: [u8]) -> Bool {
  @kind == kind
    and if kind == :clash { words == @detail.bytes } else { words.is_prefix_of(@detail.bytes) }
}

spec fn has_each_doubt(findings: [Finding], entry: Entry) -> Bool {
  every edge: Edge {
    every date: Int {
      every instant: Int {
        if is_in_doubt(entry, edge, date, instant) { is_flagged(findings, entry, edge, instant) }
      }
    }
  }
}

spec fn is_flagged(findings: [Finding], entry: Entry, edge: Edge, instant: Int) -> Bool {
  words = if edge == :start { "{entry.rule.name} starts at " } else { "{entry.rule.name} ends at " }
  any finding in findings { finding.instant == instant and finding.says(:clock, words) }
}

spec fn has_each_pair(findings: [Finding], shows: [Entry]) -> Bool {
  every first, a in shows {
    every second, b in shows {
      every minute: Int {
        if clashes.collide(shows, first, second, minute) {
          is_told(findings, :clash, minute, "{a.rule.name} overlaps {b.rule.name}")
        }
      }
    }
  }
}

spec fn has_own_overlap(findings: [Finding], show: Entry) -> Bool {
  every minute: Int {
    if clashes.is_on_twice(show, minute) {
      is_told(findings, :clash, minute, "{show.rule.name} overlaps itself")
    }
  }
}

spec fn has_early_repeat(findings: [Finding], feed: Feed, show: Entry) -> Bool {
  every episode: Int {
    every instant: Int {
      if is_early(feed, show, episode, instant) {
        is_told(findings, :repeat, instant, "{show.rule.name} airs episode ")
      }
    }
  }
}

// Whether each problem has a finding that names it, at no later a time than its first.
spec fn misses_nothing(findings: [Finding], feed: Feed) -> Bool {
  (every show in feed.shows { has_each_doubt(findings, show) })
    and (every closedown in feed.closedowns { has_each_doubt(findings, closedown) })
    and has_each_pair(findings, feed.shows)
    and (every show in feed.shows { has_own_overlap(findings, show) })
    and (every minute: Int {
      if is_silent(feed, minute) { is_told(findings, :gap, minute, "nothing is on") }
    })
    and every show in feed.shows { has_early_repeat(findings, feed, show) }
}

spec fn is_faultless(feed: Feed) -> Bool {
  opaque
  every kind: Kind {
    every instant: Int { not has_problem(feed, kind, instant) }
  }
}

spec fn are_earliest_first(findings: [Finding]) -> Bool {
  every j in 0..findings.size {
    every i in 0..j { findings[i].instant <= findings[j].instant }
  }
}
