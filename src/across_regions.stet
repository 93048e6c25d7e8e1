// The two rules that compare feeds: a live show is on at the same instants in all of them, and one
// region's exceptions don't reach another's.
part of feed

// Any two regions that air a live show have it in the same minutes, apart from the dates that just
// one of them excepts. If it numbers its episodes, each is at the same instants wherever it airs.
pub proof fn live_is_simultaneous(schedule: Schedule, rule: WrittenRule, here: Str, there: Str) {
  require rule.base.live_from is not none
  claim if Feed(schedule, here) returns ours and Feed(schedule, there) returns theirs {
    every a in ours.shows {
      every b in theirs.shows {
        if a.rule.is_version_of(rule, here) and b.rule.is_version_of(rule, there) {
          have_same_minutes(a, b, rule, here, there)
            and (rule.base.calendar.from is none or have_same_episodes(a, b))
        }
      }
    }
  }

  prove every a: Entry {
    every b: Entry {
      if a.rule.is_version_of(rule, here)
          and b.rule.is_version_of(rule, there)
          and a.clock == b.clock {
        have_same_minutes(a, b, rule, here, there)
          and (rule.base.calendar.from is none or have_same_episodes(a, b))
      }
    }
  } by {
    minutes_agree(a, b, rule, here, there)
    if rule.base.calendar.from is not none { episodes_agree(a, b) }
  }
}

spec fn have_same_minutes(a: Entry, b: Entry, rule: WrittenRule, here: Str, there: Str) -> Bool {
  every minute: Int {
    if a.period.has(minute)
        and b.period.has(minute)
        and is_excepted_alike(rule, a.clock, here, there, minute) {
      a.lineup.covers(minute) == b.lineup.covers(minute)
    }
  }
}

// Whether each airing that has this minute is excepted in both regions or in neither.
spec fn is_excepted_alike(
  rule: WrittenRule,
  clock: ClockTable,
  here: Str,
  there: Str,
  minute: Int,
) -> Bool {
  every date: Int {
    if rule.base.is_airing(clock, date, minute) {
      rule.is_excepted(here, date) == rule.is_excepted(there, date)
    }
  }
}

spec fn have_same_episodes(a: Entry, b: Entry) -> Bool {
  every ours: Slot {
    every theirs: Slot {
      if has_unmissed(a, ours) and has_unmissed(b, theirs) and ours.episode == theirs.episode {
        ours == theirs
      }
    }
  }
}

spec fn has_unmissed(entry: Entry, slot: Slot) -> Bool {
  slot.is_among(entry.placement.airings) and not slot.is_missed()
}

// An exception for other regions never changes a region's feed, which is all that its findings and
// its listing are made from.
pub proof fn other_regions_are_unaffected(a: Schedule, b: Schedule, region: Str) {
  require a.period == b.period and identical(a.regions, b.regions)
  require are_alike_in(region, rules_of(a), rules_of(b))
  claim if Feed(a, region) returns before and Feed(b, region) returns after {
    identical(before, after)
  }

  same_rules_are_carried(rules_of(a), rules_of(b), :show, region)
  same_rules_are_carried(rules_of(a), rules_of(b), :closedown, region)
}

spec fn are_alike_in(region: Str, a: [WrittenRule], b: [WrittenRule]) -> Bool {
  a.size == b.size and every at in 0..a.size { a[at].is_alike_in(region, b[at]) }
}
