// Runs every check on every feed, and words what they find.
import ./civil
import ./clashes
import ./feed { Feed }
import ./schedule { Schedule }

type Kind = | clash

data Finding { instant: Int, kind: Kind, detail: Text }

pub data Report { text: Text = "", is_clean: Bool = true }

pub fn check(schedule: Schedule) -> Report {
  var report = Report {}
  for region, _ in schedule.regions {
    feed = Feed(schedule, region)
    report.add(feed, findings_in(feed))
  }

  report
}

// Earliest first. Those in the same minute keep the order that they're found in.
fn findings_in(feed: Feed) -> List<Finding> {
  clash_findings(feed).sorted_by(finding => finding.instant)
}

fn Report.add(edit self, feed: Feed, findings: [Finding]) {
  if findings.is_empty() {
    @text.add("{feed.region}: ok\n")
    return
  }

  @is_clean = false
  @text.add("{feed.region}: {findings.size.with_noun("problem", "problems")}\n")
  for finding in findings {
    when = civil.instant_text(finding.instant, feed.clock.offset_at(finding.instant))
    @text.add("  {when}  {finding.kind.name}: {finding.detail}\n")
  }
}

fn clash_findings(feed: Feed) -> List<Finding> {
  var findings = clashes.between_shows(feed.entries).map(clash => Finding {
    instant: clash.instant,
    kind: :clash,
    detail: "{feed.entries[clash.first].rule.name} overlaps {feed.entries[clash.second].rule.name}",
  })

  for entry in feed.entries {
    if clashes.with_itself(entry, feed.period) is some(instant) {
      findings.push(Finding { instant, kind: :clash, detail: "{entry.rule.name} overlaps itself" })
    }
  }

  findings
}
