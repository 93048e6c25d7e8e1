// The layout of a schedule file: blocks of lines, each of which is a list of words.
import ./civil
import ./range_set { Range }

// Why a schedule is refused. It has no line if it's about the whole file.
pub data Mistake { line: Int?, message: Text }

pub data Line { number: Int, words: List<Text> } where words.size > 0

// A heading, and the lines up to the next one.
pub data Block { heading: Line, body: List<Line> }

// Commas count as spaces, a `#` that begins a word starts a comment, and indentation is only for
// the reader.
pub fn blocks(text: Str, headings: [Str]) -> List<Block> {
  var found = List<Block>()
  for index, written in text.trim_prefix("\u{feff}").lines() {
    number = index + 1
    for character in written.chars {
      if character != '\t' and character.is_unsafe_to_print() {
        fail Mistake { line: number, message: "the line has a control character" }
      }
    }

    spaced = written.replace(",", " ")
    (content, comment) = spaced.cut('#')
    if comment is not none and content.bytes.last() is some(before) and not before.is_space() {
      message = "a `#` can't be part of a word, and a comment needs a space or a comma before it"
      fail Mistake { line: number, message }
    }

    words: List<Text> = content.words().map(word => copy word)
    if words.is_empty() { continue }

    line = Line { number, words }
    if headings.has(line.keyword()) {
      found.push(Block { heading: line, body: [] })
    } else {
      if found.is_empty() {
        fail line.expected(headings.map(each => "`{each}`").join(" or "))
      }

      found[found.size - 1].body.push(line)
    }
  }

  found
}

pub fn Line.keyword(self) -> Str { @words[0] }

pub fn Line.mistake(self, message: Str) -> Mistake { Mistake { line: @number, message } }

pub fn Line.expected(self, form: Str) -> Mistake { @mistake("expected {form}") }

pub fn Line.bad_word(self, word: Str, what: Str) -> Mistake { @mistake("`{word}` isn't {what}") }

pub fn Line.date(self, word: Str) -> Int {
  civil.parse_date(word) else fail @bad_word(word, "a date such as 2027-03-31")
}

pub fn Line.dates(self, first: Str, last: Str) -> Range {
  (first_date, last_date) = (@date(first), @date(last))
  if last_date < first_date { fail @mistake("{last} is before {first}") }
  Range { first: first_date, last: last_date }
}

pub fn Line.time(self, word: Str) -> Int {
  civil.parse_time(word) else fail @bad_word(word, "a time from 00:00 to 23:59")
}

pub fn Line.offset(self, word: Str) -> Int {
  civil.parse_offset(word) else fail @bad_word(word, "an offset such as +09:30")
}

pub fn Line.check_regions(self, words: [Text], region_names: [Text]) {
  for word in words {
    if not region_names.has(word) { fail @bad_word(word, "a region") }
  }
}

// Returns the line that begins with one of these keywords, and fails if there's a second.
pub fn Block.only_line(self, keywords: [Str]) -> Line? {
  found = @body.filter(line => keywords.has(line.keyword()))
  if found is [first, second, ..] { fail second.mistake("line {first.number} already sets this") }
  found.first()
}

pub fn Block.lacks(self, what: Str) -> Mistake {
  @heading.mistake("the {@heading.keyword()} has no {what}")
}
