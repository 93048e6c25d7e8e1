// The shows that can take another's airtime.
import ./feed { Entry, is_on_all_through }
import ./lineup { Lineup }
import ./schedule { Rule }
import ./series { Series, Span, extent }
import ./slots { Slot }

pub spec fn outranks(rival: Rule, rule: Rule) -> Bool {
  rival.priority is some(higher) and if rule.priority is some(lower) { higher > lower }
}

// Whether the show outranks the rule and is on in this minute, inside the period or not.
spec fn displaces(show: Entry, rule: Rule, minute: Int) -> Bool {
  outranks(show.rule, rule) and show.rule.is_on(show.clock, minute)
}

pub spec fn is_displaced(shows: [Entry], rule: Rule, minute: Int) -> Bool {
  any show in shows { displaces(show, rule, minute) }
}

// Whether no minute of this date's airing goes out. It's missed if it has none, and otherwise lost.
pub spec fn is_unaired(shows: [Entry], entry: Entry, date: Int) -> Bool {
  start = entry.rule.start_on(entry.clock, date)
  end = entry.rule.end_on(entry.clock, date)
  every minute in start..end { is_displaced(shows, entry.rule, minute) }
}

pub spec fn is_unaired_slot(shows: [Entry], entry: Entry, slot: Slot) -> Bool {
  every minute in slot.from..slot.until() { is_displaced(shows, entry.rule, minute) }
}

pub spec fn is_lost_slot(shows: [Entry], entry: Entry, slot: Slot) -> Bool {
  slot.from < slot.until() and is_unaired_slot(shows, entry, slot)
}

// A feed's shows that have a priority, placed over a span that may reach outside the period.
pub type Rivals { pub readonly shows: ProofOnly<List<Entry>>, span: Span?, entries: List<Entry> }
  claim every entry in @entries {
    @span == entry.period and any show in @shows { is_same_show(show, entry) }
  }
  claim every show in @shows {
    if @span is not none and show.rule.priority is not none {
      any entry in @entries { is_same_show(show, entry) }
    }
  }

spec fn is_same_show(a: Entry, b: Entry) -> Bool { a.rule == b.rule and a.clock == b.clock }

// Places the shows over the span of the airings that are to be judged, if there are any.
pub fn Rivals.new(shows: [Entry], span: Span?) -> Rivals {
  claim result.shows == shows

  entries: List<Entry> = match span {
    some(all) => shows.filter(show => show.rule.priority is not none).map(show => show.over(all))
    none => []
  }

  Rivals { shows: proof_only(shows), span, entries }
}

pub fn is_above(rival: Rule, rule: Rule) -> Bool {
  match (rival.priority, rule.priority) {
    (none, _) => false
    (some(_), none) => true
    (some(theirs), some(ours)) => theirs > ours
  }
}

// What takes the entry's place in these spans, or none if there are no spans.
pub fn Rivals.against(self, entry: Entry, spans: [Span]) -> Lineup? {
  require spans.all(
    each => @span is some(span) and span.from <= each.from and each.until <= span.until
  )
  claim (result is none) == spans.is_empty()
  claim every each in spans {
    every minute in each.from..each.until {
      if result is some(lineup) and entry.rule.is_on(entry.clock, minute) {
        lineup.covers(minute) == is_displaced(@shows, entry.rule, minute)
      }
    }
  }

  // So an airing that's within one of the spans is lost exactly when the result covers it.
  claim every each in spans {
    every slot: Slot {
      if each.from <= slot.from and slot.until() <= each.until and is_on_all_through(entry, slot) {
        result is some(lineup) and slot.is_covered(lineup) == is_lost_slot(@shows, entry, slot)
      }
    }
  }

  placed = entry.over(try extent(spans))
  Lineup(@entries.flat_map(rival => series_against(rival, placed)))
}

// Most shows never meet the entry, and are left out so that its search stays short.
fn series_against(rival: Entry, entry: Entry) -> List<Series> {
  claim every minute: Int {
    if entry.is_on(minute) and rival.period.has(minute) {
      (any each in result { each.covers(minute) }) == displaces(rival, entry.rule, minute)
    }
  }

  if not is_above(rival.rule, entry.rule) { return [] }
  if rival.lineup.first_overlap(entry.lineup) is none { [] } else { rival.lineup.series }
}

// The show with the highest priority that's on in this minute, and of equals the first in the file.
pub fn Rivals.highest_at(self, minute: Int) -> Rule? {
  require @span is some(span) and span.has(minute)
  claim if result is some(highest) {
    (any show in @shows { show.rule == highest and show.rule.is_on(show.clock, minute) })
      and not is_displaced(@shows, highest, minute)
  }

  var found: Rule? = none
  for at, rival in @entries {
    invariant every i in 0..at {
      if @entries[i].is_on(minute) {
        found is some(highest) and not outranks(@entries[i].rule, highest)
      }
    }

    if found is some(highest) and not is_above(rival.rule, highest) { continue }
    if rival.lineup.series.any(each => each.is_on(minute)) { found = rival.rule }
  }

  found
}
