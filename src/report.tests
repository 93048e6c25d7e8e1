// What holds of a whole report. Each kind of finding is tested with its own subject.
import ./helpers { checked }
import ./samples
import ./spelling

// The proofs say nothing about a run that overflows, or trips a check.
test "the most extreme schedules get a report, in which a repeat that ties isn't early" {
  period = each("0000-01-01 to 0000-01-01", "0000-01-01 to 9999-12-31", "9999-12-31 to 9999-12-31")
  (before, after) = each(("+23:59", "-23:59"), ("-23:59", "+23:59"))
  change = each("0000-01-01 00:00", "9999-12-31 23:59")
  dates = each(
    "daily; from 0000-01-01",
    "every 9999 weeks on mon-sun; from 0000-01-01",
    "once on 9999-12-31",
  )
  times = each("00:00 for 1m", "23:59 for 87658200h", "23:59 to 23:59")
  text = checked([
    "period {period}",
    "region A; offset {before}; change {change} to {after}",
    "region B; offset {after}",
    "show first; {dates}; at {times}; live from A; priority 9223372036854775807",
    "show again; {dates}; at {times}; live from A; repeat of first",
    "closedown rare; every 9998 weeks on mon-sun; from 0000-01-01; at {times}",
    "closedown often; daily; at {times}",
  ])

  expect text.starts_with("A: ") and text.contains("\nB: ")
  expect not text.contains("repeat:") and not text.contains("first overlaps again")
}

// Every word of the reports on some random schedules, apart from those that have a digit.
fn words_of_reports() -> Set<Text> {
  var words = Set<Text>()
  for seed in 0..300 {
    text = checked([spelling.written(samples.sample(seed, 30, 400), seed)]).replace(",", " ")
    for word in text.words() {
      if not word.bytes.any(byte => byte.is_digit()) { words.add(word) }
    }
  }

  words
}

test "no name that's accepted makes a clash of two shows read like one show's own overlap" {
  start = "period 2027-05-01 to 2027-05-01; region A; offset +10:00; show news; daily; at 00:00"
  own_overlap = checked(["{start} for 25h"])
  var refused = List<Text>()
  for name in words_of_reports() {
    clash = checked(["{start} for 24h", "show {name}; daily; at 00:00 for 1h"]) catch _ {
      refused.push(name)
      continue
    }

    expect clash.contains("clash: news overlaps {name}\n") and clash != own_overlap
  }

  expect refused == ["itself"]
}
