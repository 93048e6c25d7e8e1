// Reads a rule's `except` lines.
import ./lines { Block, Line, Mistake }
import ./range_set { Range }
import ./schedule { RegionalException }

// Returns the dates that are excepted everywhere, and the lines that name their regions.
pub fn read_exceptions(
  block: Block,
  region_names: [Text],
) -> (List<Range>, List<RegionalException>) {
  var everywhere = List<Range>(), regional = List<RegionalException>()

  // This waits until the end, since a mistake in a line with no `in` is named before it.
  var regional_mistake: Mistake? = none
  for line in block.body {
    if line.keyword() != "except" { continue }
    if line.words.find("in") is some(at) {
      exception = read_regional(line, at, region_names) catch mistake {
        regional_mistake = regional_mistake else mistake
        continue
      }

      regional.push(exception)
    } else {
      everywhere.append(read_dates(line, line.words[1..]))
    }
  }

  if regional_mistake is some(mistake) { fail mistake }
  (everywhere, regional)
}

// `at` is the position of the line's first `in`.
fn read_regional(line: Line, at: Int, region_names: [Text]) -> RegionalException {
  (words, regions) = (line.words[1..at], line.words[at + 1..])
  if words.is_empty() or regions.is_empty() { fail line.expected("`except DATE... in REGION...`") }

  dates = read_dates(line, words)
  line.check_regions(regions, region_names)
  RegionalException { dates, regions }
}

fn read_dates(line: Line, words: [Text]) -> List<Range> {
  if words.is_empty() { fail line.expected("`except DATE...`") }

  var dates = List<Range>(), at = 0
  while at < words.size {
    if words[at..] is [first, "to", last, ..] {
      dates.push(line.dates(first, last))
      at += 3
    } else {
      dates.push(line.dates(words[at], words[at]))
      at += 1
    }
  }

  dates
}
