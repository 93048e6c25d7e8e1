// The shows that can take another's airtime.
import ./feed { Entry }
import ./schedule { Rule }

spec fn outranks(rival: Rule, rule: Rule) -> Bool {
  rival.priority is some(higher) and if rule.priority is some(lower) { higher > lower }
}

// Whether the show outranks the rule and is on in this minute, inside the period or not.
spec fn displaces(show: Entry, rule: Rule, minute: Int) -> Bool {
  outranks(show.rule, rule) and show.rule.is_on(show.clock, minute)
}

pub spec fn is_displaced(shows: [Entry], rule: Rule, minute: Int) -> Bool {
  any show in shows { displaces(show, rule, minute) }
}

// Whether this date's airing lasts a minute or more, and none of its minutes goes out.
pub spec fn is_lost(shows: [Entry], entry: Entry, date: Int) -> Bool {
  start = entry.rule.start_on(entry.clock, date)
  end = entry.rule.end_on(entry.clock, date)
  start < end and every minute in start..end { is_displaced(shows, entry.rule, minute) }
}
