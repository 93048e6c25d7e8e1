// Why two regions' versions of a live rule agree, and why a feed keeps its rules when another's
// exceptions change.
part of feed

proof fn minutes_agree(a: Entry, b: Entry, rule: WrittenRule, here: Str, there: Str) {
  require rule.base.live_from is not none, a.clock == b.clock
  require a.rule.is_version_of(rule, here), b.rule.is_version_of(rule, there)
  claim have_same_minutes(a, b, rule, here, there)

  prove every date: Int { a.rule.is_blacked_out(date) == rule.is_excepted(here, date) }

  prove every date: Int { b.rule.is_blacked_out(date) == rule.is_excepted(there, date) }

  prove every minute: Int {
    if is_excepted_alike(rule, a.clock, here, there, minute) {
      a.rule.is_on(a.clock, minute) == b.rule.is_on(a.clock, minute)
    }
  }
}

proof fn episodes_agree(a: Entry, b: Entry) {
  require a.rule == Rule { ..b.rule, blackouts: a.rule.blackouts }, a.clock == b.clock
  require a.rule.calendar.from is not none
  claim have_same_episodes(a, b)

  prove every ours: Slot {
    every theirs: Slot {
      if has_unmissed(a, ours) and has_unmissed(b, theirs) and ours.episode == theirs.episode {
        ours == theirs
      }
    }
  } by {
    slot_is_as_written(a, ours)
    slot_is_as_written(b, theirs)
    at = ours.episode - 1
    calendar.episode_has_one_date(a.rule.calendar, a.placement.dates[at], b.placement.dates[at])
  }
}

proof fn same_rules_are_carried(a: [WrittenRule], b: [WrittenRule], kind: Kind, region: Str) {
  require are_alike_in(region, a, b)
  decreases a.size
  claim are_alike_in(region, carried(a, kind, region), carried(b, kind, region))

  if a.size > 0 {
    last = a.size - 1
    same_rules_are_carried(a[..last], b[..last], kind, region)
  }
}
