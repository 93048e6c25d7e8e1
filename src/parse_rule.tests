import ./helpers { file_of, refusal }

pub fn read(text: Str) -> WrittenRule {
  read_rule(lines.blocks(file_of([text]), ["show", "closedown"])[0], ["NSW", "SA", "WA"])
}

pub const news = "show news;daily;at 19:00 for 30m"

test "a show is local and in every region unless it says otherwise" {
  rule = read(news)
  expect rule.base.name == "news" and rule.base.start == 19 * 60 and rule.base.end == :after(30)
  expect rule.airs_in("SA") and rule.base.clock_in("SA") == "SA" and rule.base.priority is none

  live = read("{news};live from NSW;in NSW, WA;priority 2")
  expect live.airs_in("WA") and not live.airs_in("SA")
  expect live.base.clock_in("WA") == "NSW" and live.base.priority == 2
}

test "an end that's no later than the start is on the next day" {
  expect read("show a;daily;at 06:00 to 06:01").base.end == :at(361)
  expect read("show a;daily;at 06:00 to 06:00").base.end == :at(day + 360)
  expect read("show a;daily;at 00:00 to {each("00:00", "24:00")}").base.end == :at(day)
}

test "a wrong show is refused" {
  expect refusal(read, "show late news") == "1: expected `show NAME`, with a name of one word"
  expect refusal(read, "show a;daily") == "1: the show has no `at`"
  expect refusal(read, "show a;daily;at 19:00")
    == "3: expected `at HH:MM for LENGTH` or `at HH:MM to HH:MM`"
  expect refusal(read, "show a;daily;at 24:00 for 1h")
    == "3: `24:00` isn't a time from 00:00 to 23:59"
  expect refusal(read, "show a;daily;at 19:00 for 0m")
    == "3: `0m` isn't a length such as 45m, 2h or 1h30m"
  expect refusal(read, "{news};at 20:00 for 1h") == "4: line 3 already sets this"
  expect refusal(read, "{news};exept 2027-01-01") == "4: `exept` isn't a line that a show can have"
  expect refusal(read, "{news};live") == "4: expected `live from REGION`"
  expect refusal(read, "{news};{each("live from NT", "in SA NT")}") == "4: `NT` isn't a region"
  expect refusal(read, "{news};in") == "4: expected `in REGION...`"
  expect refusal(read, "{news};priority") == "4: expected `priority N`"
  expect refusal(read, "{news};priority 0") == "4: `0` isn't a priority of 1 or more"
}

test "a closedown has times as a show does, but no priority or premiere" {
  night = "closedown night;daily;at 01:00 to 06:00;in WA"
  expect read(night).base.kind == :closedown and read(news).base.kind == :show
  expect refusal(read, "{night};priority 1")
    == "5: `priority` isn't a line that a closedown can have"
  expect refusal(read, "{night};repeat of news")
    == "5: `repeat` isn't a line that a closedown can have"
}
