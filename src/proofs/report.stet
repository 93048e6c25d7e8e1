// Why the doubtful times that were placed are all those that matter to the period, and why the rule
// for early repeats leaves none out.
part of report

proof fn each_doubt_is_flagged(findings: [Finding], entry: Entry) {
  require every each in entry.doubtful_times {
    is_flagged(findings, entry, each.edge, each.instant)
  }

  claim has_each_doubt(findings, entry)

  unfold feed.is_placed(entry.rule, entry.clock, entry.period, entry.placement, entry.lineup)
  prove every edge: Edge {
    every date: Int {
      every instant: Int {
        if is_in_doubt(entry, edge, date, instant) { is_flagged(findings, entry, edge, instant) }
      }
    }
  } by {
    schedule.ends_after_starting(entry.rule, entry.clock, date)
    prove airings.are_noted(entry.placement.doubtful_times, entry.rule, entry.clock, date)
  }
}

proof fn early_without_premiere(feed: Feed, show: Entry, episode: Int, minute: Int) {
  require goes_out_without_premiere(feed, show, episode, minute)
  claim any instant: Int { instant <= minute and is_early(feed, show, episode, instant) }

  prove every date: Int {
    if show.rule.is_airing(show.clock, date, minute)
        and show.rule.calendar.episode_on(date) == episode {
      any instant: Int { instant <= minute and is_early(feed, show, episode, instant) }
    }
  } by {
    start_fits(show, date, minute)
    start = show.rule.start_on(show.clock, date)
    if show.rule.repeat_of is some(name)
        and feed.shows.first_where(each => each.rule.name == name) is some(premiere) {
      unaired_unless_it_goes_out(feed.shows, premiere, episode, start)
    }

    prove is_early(feed, show, episode, start)
  }
}

proof fn unaired_unless_it_goes_out(shows: [Entry], entry: Entry, episode: Int, instant: Int) {
  require not ever_goes_out(shows, entry, episode)
  claim if episodes.has_started(entry, episode, instant) {
    repeats.is_unaired_episode(shows, entry, episode)
  }
}
