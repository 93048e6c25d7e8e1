import ./parse
import ./report

const regions = """
  period 2027-01-01 to 2027-12-31
  region NSW
    offset +11:00
    change 2027-04-04 03:00 to +10:00
    change 2027-10-03 02:00 to +11:00
  region SA
    offset +10:30
    change 2027-04-04 03:00 to +09:30
    change 2027-10-03 02:00 to +10:30
  region WA
    offset +08:00
  """

// Checks 2027 in three regions, and lists the findings of one kind, each after its region's name.
// A rule's lines are separated by semicolons.
pub fn found(kind: Str, rules: [Str]) -> List<Text> {
  schedule = parse.parse("{regions}\n{rules.join("\n").replace(";", "\n")}")
  var findings = List<Text>(), region = ""
  for line in report.check(schedule).text.lines() {
    if not line.starts_with(" ") { region = line.cut(':').0 }
    if line.cut_text("  {kind}: ") is (when, some(detail)) {
      findings.push("{region} {when.trim()} {detail}")
    }
  }

  findings
}
