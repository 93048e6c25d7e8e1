// What the tests of several subjects share. They write a block with semicolons between its lines.
import ./lines { Mistake }
import ./listing
import ./parse
import ./report
import ./schedule { Schedule }

pub const nsw = "region NSW; offset +11:00;"
  + "change 2027-04-04 03:00 to +10:00; change 2027-10-03 02:00 to +11:00"

const south = "region SA; offset +10:30;"
  + "change 2027-04-04 03:00 to +09:30; change 2027-10-03 02:00 to +10:30"

pub const west = "region WA; offset +08:00"

pub const monday = "2027-06-07 to 2027-06-07"

pub const budget_night = """
  period 2027-05-01 to 2027-05-31
  region NSW
    offset +10:00
  region SA
    offset +09:30
  closedown night
    daily
    at 00:00 to 06:00
  show magazine
    daily
    at 06:00 to 24:00
  show news
    weekly on mon-fri
    at 19:00 for 30m
    priority 2
  show drama
    weekly on tue
    from 2027-05-04
    at 20:30 for 1h
    priority 1
  show budget
    once on 2027-05-11
    at 19:30 for 2h
    live from NSW
    priority 3
  """

pub fn file_of(blocks: [Str]) -> Text { blocks.join(";").replace(";", "\n") }

pub fn schedule_of(blocks: [Str]) -> Schedule { parse.parse(file_of(blocks)) }

// A schedule for some of May 2027, which has NSW and no gaps.
pub fn in_may(first: Str, last: Str, blocks: [Str]) -> Text {
  file_of([
    "period 2027-05-{first} to 2027-05-{last}",
    "region NSW; offset +10:00",
    "closedown rest; daily; at 00:00 to 24:00",
    file_of(blocks),
  ])
}

// The mistake that `read` finds in the text, after its line number, or else "accepted".
pub fn refusal<T>(read: fn(Str) -> T fails Mistake, text: Str) -> Text {
  _ = read(text) catch mistake {
    return if mistake.line is some(line) { "{line}: {mistake.message}" } else { mistake.message }
  }

  "accepted"
}

// The whole report on a schedule.
pub fn checked(blocks: [Str]) -> Text { report.check(schedule_of(blocks)).text }

// Checks 2027 in three regions, and lists the findings of one kind, each after its region's name.
pub fn found(kind: Str, rules: [Str]) -> List<Text> {
  text = checked(["period 2027-01-01 to 2027-12-31", nsw, south, west, file_of(rules)])
  var findings = List<Text>(), region = ""
  for line in text.lines() {
    if not line.starts_with(" ") { region = line.cut(':').0 }
    if line.cut_text("  {kind}: ") is (when, some(detail)) {
      findings.push("{region} {when.trim()} {detail}")
    }
  }

  findings
}

// The findings for a show that only WA airs, with nothing else wrong in the period.
pub fn found_in_the_west(period: Str, rules: Str) -> List<Text> {
  text = checked([
    "period {period}",
    nsw,
    west,
    "closedown off; daily; at 00:00 to 24:00",
    "{rules}; in WA",
  ])

  text.lines().filter(line => line.starts_with(" ")).map(line => copy line.trim())
}

// Lists the first region for the whole period, without the heading.
pub fn listed(period: Str, blocks: [Str]) -> List<Text> {
  schedule = schedule_of(["period {period}", file_of(blocks)])
  all = listing.text(schedule, schedule.period, schedule.regions.keys()[0])
  all.lines()[1..].map(line => copy line.trim())
}
