// Runs every check on every feed, and words what they find.
part problems, proofs/report

import ./airings { Airings, Edge }
import ./civil
import ./clashes
import ./episodes
import ./feed { Entry, Feed, start_fits }
import ./gaps
import ./leads { RepeatAhead }
import ./repeats { is_early }
import ./rivals { Rivals }
import ./schedule { Schedule }
import ./series { extent }
import ./slots
import ./unaired_premieres { UnairedPremiere }

pub type Kind = clock | clash | gap | repeat

pub data Finding { instant: Int, kind: Kind, detail: Text }

pub data Report { text: Text = "", is_clean: Bool = true }

pub fn check(schedule: Schedule) -> Report {
  // A schedule passes exactly when no region's feed has anything wrong with it.
  claim result.is_clean
    == every region, _ in schedule.regions { is_faultless(Feed(schedule, region)) }

  var report = Report {}
  for region, _ in schedule.regions {
    feed = Feed(schedule, region)
    report.add(feed, findings_in(feed))
  }

  report
}

fn findings_in(feed: Feed) -> List<Finding> {
  // There are no false alarms.
  claim every finding in result { has_problem(feed, finding.kind, finding.instant) }

  claim misses_nothing(result, feed)
  claim are_earliest_first(result)
  claim result.is_empty() == is_faultless(feed)

  // Whatever kept a premiere off the air, its repeat never goes out unreported.
  claim every show in feed.shows {
    every episode: Int {
      every minute: Int {
        if goes_out_without_premiere(feed, show, episode, minute) {
          is_told(result, :repeat, minute, "{show.rule.name} airs episode ")
        }
      }
    }
  } by {
    early_without_premiere(feed, show, episode, minute)
  }

  var findings = all_clock_findings(feed.region, feed.shows)
  findings.append(all_clock_findings(feed.region, feed.closedowns))
  findings.append(pair_findings(feed))
  findings.append(own_overlap_findings(feed))
  if gap_finding(feed) is some(finding) { findings.push(finding) }
  findings.append(repeat_findings(feed))
  sorted = earliest_first(findings)
  prove every kind: Kind {
    every instant: Int {
      if has_problem(feed, kind, instant) { sorted.size > 0 }
    }
  }

  prove sorted.is_empty() or has_problem(feed, sorted[0].kind, sorted[0].instant)
  sorted
}

// Just the findings on the clocks, in the report's order.
pub fn clock_findings_in(feed: Feed) -> List<Finding> {
  earliest_first(
    all_clock_findings(feed.region, feed.shows) + all_clock_findings(feed.region, feed.closedowns)
  )
}

fn earliest_first(findings: [Finding]) -> List<Finding> {
  claim every finding in result { findings.has(finding) }
  claim every finding in findings { result.has(finding) }
  claim are_earliest_first(result)

  findings.sorted_by(finding => (finding.instant, Int(finding.kind), finding.detail[..]))
}

fn Report.add(edit self, feed: Feed, findings: [Finding]) {
  if findings.is_empty() {
    @text.add("{feed.region}: ok\n")
    return
  }

  @is_clean = false
  @text.add("{feed.region}: {findings.size.with_noun("problem", "problems")}\n")
  for finding in findings {
    @text.add(line_text(feed, finding.instant, finding.kind.name, finding.detail))
  }
}

pub fn line_text(feed: Feed, instant: Int, kind: Str, detail: Str) -> Text {
  "  {civil.instant_text(instant, feed.clock.offset_at(instant))}  {kind}: {detail}\n"
}

fn all_clock_findings(region: Str, entries: [Entry]) -> List<Finding> {
  claim every finding in result {
    finding.kind == :clock and any entry in entries { has_doubt(entry, finding.instant) }
  }

  claim every entry in entries { has_each_doubt(result, entry) }

  entries.flat_map(entry => clock_findings(region, entry))
}

// Each one is listed, and not just the first, since each needs an exception of its own.
fn clock_findings(region: Str, entry: Entry) -> List<Finding> {
  claim every finding in result { finding.kind == :clock and has_doubt(entry, finding.instant) }
  claim has_each_doubt(result, entry)

  var findings = List<Finding>()
  for time in entry.doubtful_times {
    edge = if time.edge == :start { "starts" } else { "ends" }
    doubt = if time.doubt == :skipped { "is skipped" } else { "occurs twice" }
    written = "{entry.rule.name} {edge} at {civil.local_text(time.local)}"
    detail = "{written}, which {doubt} in {entry.rule.clock_in(region)}"
    findings.push(Finding { instant: time.instant, kind: :clock, detail })
  }

  proof each_doubt_is_flagged(findings, entry)
  findings
}

fn pair_findings(feed: Feed) -> List<Finding> {
  claim every finding in result { finding.kind == :clash and has_clash(feed, finding.instant) }
  claim has_each_pair(result, feed.shows)

  clashes.between_shows(feed.shows).map(clash => Finding {
    instant: clash.instant,
    kind: :clash,
    detail: "{feed.shows[clash.first].rule.name} overlaps {feed.shows[clash.second].rule.name}",
  })
}

fn own_overlap_findings(feed: Feed) -> List<Finding> {
  claim every finding in result { finding.kind == :clash and has_clash(feed, finding.instant) }
  claim every show in feed.shows { has_own_overlap(result, show) }

  var findings = List<Finding>()
  for show in feed.shows {
    if clashes.with_itself(show) is some(instant) {
      findings.push(Finding { instant, kind: :clash, detail: "{show.rule.name} overlaps itself" })
    }
  }

  findings
}

fn gap_finding(feed: Feed) -> Finding? {
  claim if result is some(finding) {
    finding.says(:gap, "nothing is on") and is_silent(feed, finding.instant)
  }

  claim every minute: Int {
    if is_silent(feed, minute) { result is some(finding) and finding.instant <= minute }
  }

  gap = try gaps.first_gap(feed.accounted_for(), feed.period)
  detail = if gap.until == feed.period.until {
    "nothing is on for the rest of the period"
  } else {
    "nothing is on for {civil.length_text(gap.until - gap.from)}"
  }

  Finding { instant: gap.from, kind: :gap, detail }
}

fn repeat_findings(feed: Feed) -> List<Finding> {
  claim every finding in result {
    finding.kind == :repeat and has_problem(feed, :repeat, finding.instant)
  }

  claim every show in feed.shows { has_early_repeat(result, feed, show) }

  premieres = feed.shows.flat_map(show => repeated_by(feed, show))
  rivals = Rivals(feed.shows, extent(premieres.map(each => slots.whole_span(each))))
  feed.shows.filter_map(show => repeat_finding(feed, show, rivals))
}

fn repeated_by(feed: Feed, show: Entry) -> List<Airings> {
  name = show.rule.repeat_of else return []
  if feed.show_named(name) is some(premiere) {
    unaired_premieres.repeated(show, premiere)
  } else {
    []
  }
}

fn repeat_finding(feed: Feed, show: Entry, rivals: Rivals) -> Finding? {
  proved require rivals.shows == feed.shows
  claim if result is some(finding) {
    finding.says(:repeat, "{show.rule.name} airs episode ")
      and any episode: Int { is_early(feed, show, episode, finding.instant) }
  }

  claim every episode: Int {
    every instant: Int {
      if is_early(feed, show, episode, instant) {
        result is some(finding) and finding.instant <= instant
      }
    }
  }

  name = try show.rule.repeat_of
  premiere = feed.show_named(name)
  first_ahead = leads.first_ahead(show, premiere)
  if premiere is some(entry)
      and unaired_premieres.first_unaired(show, entry, rivals) is some(unaired)
      and comes_before(unaired, first_ahead) {
    when = civil.instant_text(unaired.premiere, feed.clock.offset_at(unaired.premiere))
    fate = match unaired.fate {
      :missed => "missed"
      :lost_to(winner) => "lost to {winner}"
    }

    detail = "{show.rule.name} airs episode {unaired.episode}, which {name} {fate} on {when}"
    return Finding { instant: unaired.instant, kind: :repeat, detail }
  }

  ahead = try first_ahead
  problem = match ahead.premiere {
    some(start) => "{civil.length_text(start - ahead.instant)} before {name} does"
    none if premiere is none => "here, where {name} isn't on"
    none => "before {name}, which doesn't reach it in the period"
  }

  Finding {
    instant: ahead.instant,
    kind: :repeat,
    detail: "{show.rule.name} airs episode {ahead.episode} {problem}",
  }
}

// An airing that's ahead is reported as that, even if its premiere is unaired too.
fn comes_before(unaired: UnairedPremiere, first_ahead: RepeatAhead?) -> Bool {
  ahead = first_ahead else return true
  (unaired.instant, unaired.episode) < (ahead.instant, ahead.episode)
}
