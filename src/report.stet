// Runs every check on every feed, and words what they find.
import ./civil
import ./clashes
import ./feed { Entry, Feed }
import ./gaps
import ./repeats
import ./schedule { Schedule }

type Kind = clock | clash | gap | repeat

data Finding { instant: Int, kind: Kind, detail: Text }

pub data Report { text: Text = "", is_clean: Bool = true }

pub fn check(schedule: Schedule) -> Report {
  var report = Report {}
  for region, _ in schedule.regions {
    feed = Feed(schedule, region)
    report.add(feed, findings_in(feed))
  }

  report
}

// Earliest first.
fn findings_in(feed: Feed) -> List<Finding> {
  var findings = List<Finding>()
  for show in feed.shows { findings.append(clock_findings(feed, show)) }
  for closedown in feed.closedowns { findings.append(clock_findings(feed, closedown)) }
  findings.append(clash_findings(feed))
  if gap_finding(feed) is some(finding) { findings.push(finding) }
  findings.append(feed.shows.filter_map(show => repeat_finding(feed, show)))
  findings.sorted_by(finding => (finding.instant, Int(finding.kind), finding.detail[..]))
}

fn Report.add(edit self, feed: Feed, findings: [Finding]) {
  if findings.is_empty() {
    @text.add("{feed.region}: ok\n")
    return
  }

  @is_clean = false
  @text.add("{feed.region}: {findings.size.with_noun("problem", "problems")}\n")
  for finding in findings {
    when = civil.instant_text(finding.instant, feed.clock.offset_at(finding.instant))
    @text.add("  {when}  {finding.kind.name}: {finding.detail}\n")
  }
}

// Each one is listed, and not just the first, since each needs an exception of its own. The
// period's very end is included, because a time in its last hour that's skipped falls there.
fn clock_findings(feed: Feed, entry: Entry) -> List<Finding> {
  var findings = List<Finding>()
  for time in entry.placement.doubtful_times {
    if time.instant < feed.period.from or time.instant > feed.period.until { continue }
    edge = if time.edge == :start { "starts" } else { "ends" }
    doubt = if time.doubt == :skipped { "is skipped" } else { "occurs twice" }
    written = "{entry.rule.name} {edge} at {civil.local_text(time.local)}"
    detail = "{written}, which {doubt} in {entry.rule.clock_in(feed.region)}"
    findings.push(Finding { instant: time.instant, kind: :clock, detail })
  }

  findings
}

fn clash_findings(feed: Feed) -> List<Finding> {
  var findings = clashes.between_shows(feed.shows).map(clash => Finding {
    instant: clash.instant,
    kind: :clash,
    detail: "{feed.shows[clash.first].rule.name} overlaps {feed.shows[clash.second].rule.name}",
  })

  for show in feed.shows {
    if clashes.with_itself(show) is some(instant) {
      findings.push(Finding { instant, kind: :clash, detail: "{show.rule.name} overlaps itself" })
    }
  }

  findings
}

fn gap_finding(feed: Feed) -> Finding? {
  gap = try gaps.first_gap(feed.accounted_for(), feed.period)
  detail = if gap.until == feed.period.until {
    "nothing is on for the rest of the period"
  } else {
    "nothing is on for {civil.length_text(gap.until - gap.from)}"
  }

  Finding { instant: gap.from, kind: :gap, detail }
}

fn repeat_finding(feed: Feed, show: Entry) -> Finding? {
  name = try show.rule.repeat_of
  premiere = feed.shows.first_where(each => each.rule.name == name)
  early = try repeats.first_too_soon(show, premiere)
  problem = match early.premiere {
    some(start) => "{civil.length_text(start - early.instant)} before {name} does"
    none if premiere is none => "here, where {name} isn't on"
    none => "before {name}, which doesn't reach it in the period"
  }

  Finding {
    instant: early.instant,
    kind: :repeat,
    detail: "{show.rule.name} airs episode {early.episode} {problem}",
  }
}
