import ./helpers { refusal }
import ./samples
import ./spelling

const year = "period 2027-01-01 to 2027-12-31\n"

test "regions can share a table, and comments, commas and a byte-order mark are ignored" {
  schedule = parse(
    "\u{feff}region NSW, VIC # east\r\n\toffset +11:00\r\n\r\nchange 1970-01-02 03:00 to +10:00\n{year}"
  )

  expect schedule.period == Range { first: 20_819, last: 21_183 }
  expect schedule.regions.keys() == ["NSW", "VIC"]
  clock = schedule.regions.get(each("NSW", "VIC")) else panic("it's declared")
  expect (clock.offset_at(959), clock.offset_at(960)) == (660, 600)
}

test "a wrong period is refused" {
  expect refusal(parse, "") == "there's no `period` to check"
  expect refusal(parse, "period 2027") == "1: expected `period DATE to DATE`"
  expect refusal(parse, "period 2027-02-29 to 2027-03-01")
    == "1: `2027-02-29` isn't a date such as 2027-03-31"
  expect refusal(parse, "period 2027-03-02 to 2027-03-01") == "1: 2027-03-01 is before 2027-03-02"
  expect refusal(parse, "{year}{year}") == "2: there's already a period"
  expect refusal(parse, "{year}regoin WA") == "2: a period has no lines of its own"
  expect refusal(parse, "{year}# a\rregion WA") == "2: the line has a control character"
  expect refusal(parse, "\noffset +08:00").starts_with("2: expected `period` or `region`")
}

test "a wrong region is refused" {
  west = "{year}region WA\noffset +08:00\n"
  expect refusal(parse, year) == "there's no `region` to check"
  expect refusal(parse, "{year}region") == "2: expected `region NAME...`"
  expect refusal(parse, "{year}region WA") == "2: the region has no `offset`"
  expect refusal(parse, "{year}region WA\noffset 8") == "3: `8` isn't an offset such as +09:30"
  expect refusal(parse, "{west}region WA\noffset +08:00") == "4: there's already a region `WA`"
  expect refusal(parse, "{west}offset +09:00") == "4: expected `change DATE HH:MM to +HH:MM`"
  expect refusal(parse, "{west}change 2027-10-03 02:00 to +08:00")
    == "4: the offset is already +08:00"
  expect refusal(
    parse,
    "{west}change 2027-10-03 02:00 to +09:00\nchange 2027-04-04 03:00 to +08:00",
  ) == "5: this change isn't clear of the one above it, and has to come later"
}

test "a rule may come before its region, and has a name of its own" {
  news = "show news\ndaily\nat 19:00 for 30m\nin WA\n"
  text = "{news}{year}region WA\noffset +08:00\n"
  expect parse(text).rules.keys() == ["news"]
  expect refusal(parse, "{text}{news}") == "8: there's already a rule `news`"
}

test "an exception can be for a region whose name looks like the rest of its line" {
  name = each("in", "to", "2027-05-18")
  news = "show news\ndaily\nat 19:00 for 30m\nexcept 1970-01-02 in {name} WA\n"
  rule = parse("{news}{year}region WA, SA, {name}\noffset +08:00").rules["news"]
  expect rule.for_region(name).calendar.exceptions == [Range { first: 1, last: 1 }]
  expect rule.for_region("SA").calendar.exceptions == []
}

test "a repeat is of a show that isn't one, and both say where their episodes begin" {
  start = "{year}region WA\noffset +08:00\n"
  undated = "daily\nat 19:00 for 30m\n"
  dated = "{undated}from 2027-01-01\n"
  repeat = "{start}show b\nrepeat of a\n"
  expect refusal(parse, "{repeat}{dated}show a\n{dated}") == "accepted"
  expect refusal(parse, "{repeat}{dated}") == "5: `a` isn't a show"
  expect refusal(parse, "{repeat}{dated}closedown a\n{dated}") == "5: `a` isn't a show"
  expect refusal(parse, "{start}show a\nrepeat of a\n{dated}") == "5: `a` is itself a repeat"
  expect refusal(parse, "{start}show a\nrepeat\n{dated}") == "5: expected `repeat of SHOW`"
  expect refusal(parse, "{repeat}{dated}show a\n{undated}")
    == "5: `a` needs a `from` date, to count its episodes from"
  expect refusal(parse, "{repeat}{undated}show a\n{dated}")
    == "5: `b` needs a `from` date, to count its episodes from"
}

// Each way to spoil a line with a `?`, which can only be part of a name that's being declared.
fn spoiled(line: Str) -> List<Text> {
  words: List<Text> = line.words().map(word => copy word)
  var versions = List<Text>()
  for at, word in words {
    if at > 0 and is_heading(line) and words[0] != "period" { break }
    for wrong in ["?", "?{word}", "{word}?", "? {word}"] {
      versions.push("{words[..at].join(" ")} {wrong} {words[at + 1..].join(" ")}")
    }
  }

  if words[0] != "region" { versions.push("{line} ?") }
  versions
}

fn is_heading(line: Str) -> Bool {
  line.cut(' ').0 is "period" | "region" | "show" | "closedown"
}

test "a stray character anywhere in a schedule has it refused" {
  set_time_limit(120s)
  for seed in 0..30 {
    sample = samples.sample(seed, 30, 400).with_exceptions_in([0, 1, 2], seed)
    good: List<Text> = spelling.written(sample, seed).lines().map(line => copy line)
    for index, line in good {
      for wrong in spoiled(line) {
        message = refusal(parse, (good[..index] + [wrong] + good[index + 1..]).join("\n"))
        expect message != "accepted"

        // A spoiled heading takes its block away, which another line may miss first.
        if not is_heading(line) { expect message.starts_with("{index + 1}: ") }
      }
    }
  }
}

test "a `#` anywhere in a schedule takes only whole words away, or has its line refused" {
  set_time_limit(120s)
  for seed in 0..5 {
    good: List<Text> =
      spelling.written(samples.regional(seed, 30, 400), seed).lines().map(line => copy line)
    for index, line in good {
      (before, after) = (good[..index], good[index + 1..])
      for at in 0..=line.size {
        marked = (before + ["{line[..at]}#{line[at..]} # and#more"] + after).join("\n")
        cut_short = (before + [copy line[..at]] + after).join("\n")
        if at > 0 and line[at - 1] is not ' ' | ',' {
          expect refusal(parse, marked).starts_with("{index + 1}: a `#` ")
        } else if refusal(parse, cut_short) == "accepted" {
          expect parse(marked) == parse(cut_short)
        } else {
          expect refusal(parse, marked) == refusal(parse, cut_short)
        }
      }
    }
  }
}

test "a comment can follow a tab or a byte-order mark" {
  schedule = parse("\u{feff}#a#b\n{year}region WA\t#SA\noffset +08:00")
  expect schedule.regions.keys() == ["WA"]
}
