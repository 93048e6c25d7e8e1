// Reads a rule's `except` lines.
import ./lines { Block, Line }
import ./range_set { Range }
import ./schedule { RegionalException }

// Returns the dates that are excepted everywhere, and the lines that name their regions.
pub fn read_exceptions(
  block: Block,
  region_names: [Text],
) -> (List<Range>, List<RegionalException>) {
  var everywhere = List<Range>(), regional = List<RegionalLine>()
  for line in block.body {
    if line.keyword() != "except" { continue }
    match line.words.find("in") {
      some(at) => regional.push(RegionalLine {
        line,
        dates: line.words[1..at],
        regions: line.words[at + 1..],
      })
      none => everywhere.append(read_dates(line, line.words[1..]))
    }
  }

  // These are read last, so that a mistake in a line with no `in` is the one that's named.
  (everywhere, regional.map(each => each.read(region_names)))
}

// An `except` line, with its words before and after the first `in`.
data RegionalLine { line: read Line, dates: [Text], regions: [Text] }

fn RegionalLine.read(self, region_names: [Text]) -> RegionalException {
  if @dates.is_empty() or @regions.is_empty() {
    fail @line.expected("`except DATE... in REGION...`")
  }

  dates = read_dates(@line, @dates)
  @line.check_regions(@regions, region_names)
  RegionalException { dates, regions: @regions }
}

fn read_dates(line: Line, words: [Text]) -> List<Range> {
  if words.is_empty() { fail line.expected("`except DATE...`") }

  var dates = List<Range>(), at = 0
  while at < words.size {
    if words[at..] is [first, "to", last, ..] {
      dates.push(line.dates(first, last))
      at += 3
    } else {
      dates.push(line.dates(words[at], words[at]))
      at += 1
    }
  }

  dates
}
