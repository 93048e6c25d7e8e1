// Words a region's running order.
import ./airtime { Stretch }
import ./civil
import ./early_airings
import ./feed { Feed }
import ./losses { Loss }
import ./playout { Booking }
import ./range_set { Range }
import ./report
import ./schedule { Schedule }

data Line { instant: Int, kind: Str, detail: Text }

// The region's heading, and its lines for these dates.
pub fn text(schedule: Schedule, dates: Range, region: Str) -> Text {
  feed = Feed(Schedule { ..schedule, period: dates }, region)
  stretches = airtime.stretches(feed)
  early = early_airings.among(feed, shown(stretches, proof_only(feed)))

  // The sort is stable, so lines that have the same time stay in this order.
  var lines = report.clock_findings_in(feed)
    .map(finding => Line { instant: finding.instant, kind: "clock", detail: finding.detail })
  for stretch in stretches { lines.push(airtime_line(feed, stretch, early)) }
  for loss in losses.in_period(feed, stretches) { lines.push(lost_line(feed, loss)) }
  lines.sort_by_int(line => line.instant)

  var listed = "{region}:\n"
  for line in lines {
    listed.add(report.line_text(feed, line.instant, line.kind, line.detail))
  }

  listed
}

// The airings that go out alone.
fn shown(stretches: [Stretch], feed: ProofOnly<Feed>) -> List<Booking> {
  proved require airtime.fill(stretches, feed.period), airtime.are_right(stretches, feed)
  claim every each in result { early_airings.is_in_period(feed, each) }

  prove every stretch in stretches {
    if stretch.air is :show(booking) { early_airings.is_in_period(feed, booking) }
  }

  stretches.filter_map(stretch => if stretch.air is :show(booking) { booking } else { none })
}

fn airtime_line(feed: Feed, stretch: Stretch, early: Set<Booking>) -> Line {
  length = civil.length_text(stretch.until - stretch.from)
  (kind, detail) = match stretch.air {
    :show(booking) => {
      mark = if early.has(booking) { ", early" } else { "" }
      ("show", "{title(feed, booking)} for {length}{cuts(stretch, booking)}{mark}")
    }
    :clash(shows) =>
      ("clash", "{shows.map(show => feed.shows[show].rule.name).join(", ")} for {length}")
    :closedown(closedown) => ("closedown", "{feed.closedowns[closedown].rule.name} for {length}")
    :gap => ("gap", "nothing is on for {length}")
  }

  Line { instant: stretch.from, kind, detail }
}

fn lost_line(feed: Feed, loss: Loss) -> Line {
  detail = "{title(feed, loss.booking)} to {feed.shows[loss.lost_to].rule.name}"
  Line { instant: loss.booking.slot.from, kind: "lost", detail }
}

fn title(feed: Feed, booking: Booking) -> Text {
  rule = feed.shows[booking.entry].rule
  is_numbered = rule.has_from_line or rule.repeat_of is not none
  if is_numbered { "{rule.name} episode {booking.slot.episode}" } else { rule.name }
}

// How much of the airing is before the stretch, and how much after it.
fn cuts(stretch: Stretch, booking: Booking) -> Text {
  var words = ""
  (before, after) = (stretch.from - booking.slot.from, booking.slot.end() - stretch.until)
  if before > 0 { words.add(", {civil.length_text(before)} in") }
  if after > 0 { words.add(", {civil.length_text(after)} left") }
  words
}
