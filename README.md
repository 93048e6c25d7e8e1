# feedcheck

feedcheck checks a broadcaster's recurring schedule before it goes to air. Some shows are live
everywhere at once, others are on at the same local time in each region, and not all regions change
their clocks together. So a schedule that works in January can go wrong in April. feedcheck tells you
where and when that first happens.

## Checking a schedule

This schedule is in examples/two-regions.txt. Music fills the day, the news interrupts it at 19:00
local time, and a weekly quiz is live from New South Wales.

    period 2027-01-01 to 2027-12-31

    region NSW
      offset +11:00
      change 2027-04-04 03:00 to +10:00
      change 2027-10-03 02:00 to +11:00
    region WA
      offset +08:00

    show music
      daily
      at 00:00 to 24:00
    show news
      daily
      at 19:00 for 30m
      priority 1
    show quiz
      weekly on mon
      at 20:30 for 1h
      live from NSW
      priority 1

Build the program, and give it the file. With no file, it reads standard input.

    stet build
    tmp/main examples/two-regions.txt

It prints a report on each region, with times on that region's own clock:

    NSW: ok
    WA: 1 problem
      Mon 2027-04-05 19:00 +08:00  clash: news overlaps quiz

When daylight saving ends in NSW, the quiz moves from 17:30 to 18:30 in WA, and runs into the news.

There are four kinds of problem, and examples/network.txt has them all.

| Kind | What's reported in each region |
|-|-|
| `clash` | The first time that each pair of shows overlap, with no priority to settle it. |
| `gap` | The first time that nothing is on, outside the closedowns that the schedule declares. |
| `clock` | Every start or end at a local time that a clock change skips or shows twice. |
| `repeat` | The first time that each repeat is early, which is explained next. |

An *airing* is one occasion of a show, and it *goes out* in the minutes when no show with a higher
priority is on. It's *lost* if higher priorities take all its minutes. It's *missed* if a clock change
skips all of it, or if it's live and its date is excepted in that region by name. Either way, it's
*unaired*.

A repeat airs the episodes of another show, whose own airing of each is its *premiere*. The repeat is
*early* if it's *ahead* of the premiere, which hasn't started yet, or if the premiere is unaired.

| Exit code | Meaning |
|-|-|
| 0 | The schedule is clean. |
| 1 | The schedule has problems. |
| 2 | The schedule or an option can't be read or understood. |
| 3 | The output couldn't be written. |
| 141 | The output's pipe was closed, as it is after `head`. |

## Listing what goes to air

    tmp/main --list DATE [--through DATE] [--region NAME] [FILE]

This gives each region's running order for those dates, with priorities applied. For example:

    tmp/main --list 2027-05-11 --region SA examples/network.txt

That prints one day in South Australia:

    SA:
      Tue 2027-05-11 00:00 +09:30  closedown: transmitter-rest for 6h
      Tue 2027-05-11 06:00 +09:30  show: magazine for 13h, 5h left
      Tue 2027-05-11 19:00 +09:30  show: budget-night for 2h
      Tue 2027-05-11 19:00 +09:30  lost: news to budget-night
      Tue 2027-05-11 21:00 +09:30  show: magazine for 3h, 15h in

| Line | Meaning |
|-|-|
| `show: drama episode 2 for 30m` | One airing goes out. It ends with `, 30m in` if it's joined late, `, 30m left` if it's left before its end, and `, early` if it's an early repeat. |
| `clash: news, quiz for 20m` | Several airings are on, and nothing outranks them. |
| `closedown: night for 6h`, `gap: nothing is on for 1h` | No show is on. |
| `lost: news to budget` | This airing would start here, and none of it goes out. |
| `clock: ...` | A skipped or doubled time, as in the report. |

A listing is no verdict, and exits with 0 whatever it shows. The other exit codes are the report's.
Dates have to be in the period, and a wrong date or region gets 2. So does an option given twice.

## Writing a schedule

A schedule has a period, its regions, and a rule for each show or closedown.

    period 2027-01-01 to 2027-12-31       # the dates to check, including both

    region NSW, VIC                       # regions can share a table
      offset +11:00                       # from UTC, before the first change
      change 2027-04-04 03:00 to +10:00   # when the clock would have shown 03:00
      change 2027-10-03 02:00 to +11:00   # the last offset holds from then on

    closedown night                       # time that needs no show
      daily
      at 00:00 to 06:00

    show magazine
      daily
      at 06:00 to 24:00

    show question-time
      every 2 weeks on mon
      from 2027-02-01
      at 20:30 for 1h
      live from NSW
      priority 1

Blocks come in any order. Names are one word, and a show's can't be `itself`. Commas count as spaces.
A `#` starts a comment at the start of a line, or after a space, a tab or a comma. Any other that's
outside a comment, as in `drama#1`, is refused. A show or a closedown has one line for its dates and
an `at` line. The rest are optional.

| Line | Meaning |
|-|-|
| `daily`, `weekly on mon-fri, sun`, `once on DATE` | Its dates. |
| `every 3 weeks on tue, thu` | Its dates, in the Monday-to-Sunday week that holds `from` and every third one after it. Up to 9999 weeks. With 2 or more, a range that runs past Sunday, such as `fri-mon`, is refused. `fri-sun, mon` has the Monday before that Friday. |
| `monthly on 15, last day, first mon, last fri` | Its dates. A month that has no 31st or `fifth mon` is passed over. |
| `at 19:00 for 1h30m` | It lasts that long, whatever the clocks do. |
| `at 23:00 to 06:00` | It ends by the clock, on the next day unless that's later than the start. |
| `from DATE`, `through DATE` | Its first and last dates. |
| `except DATE, DATE to DATE` | Dates on which it doesn't start. There can be several of these lines. |
| `except DATE, DATE to DATE in NSW, VIC` | The same, but all of that line's dates are excepted only in these regions. A rule can have lines of both kinds. |
| `live from NSW` | Its dates and times are NSW's, and it's on at the same instant everywhere. Otherwise they're each region's own. |
| `in SA, WA` | Only these regions air it. Otherwise all do. |
| `priority 2` | Shows only. Two shows may overlap if their priorities differ, or only one has one. The larger goes out, and any priority outranks none. |
| `repeat of NAME` | Shows only. Its nth airing repeats that show's nth, so both need a `from` or a `once`. |

Unless a show is live, an excepted date uses up no episode. So this puts the drama off for a week in
the east, and from then on NSW and VIC run one episode behind the other regions:

    show drama
      weekly on tue
      from 2027-05-04
      at 20:30 for 1h
      except 2027-05-11 in NSW, VIC

A repeat has its own exceptions, so put it off too. Regions that share a table are still separate,
and naming NSW doesn't name VIC. Naming a region twice, or one that doesn't air the rule, adds
nothing, and nor does excepting a date twice. A region that isn't declared is a mistake, and so is
an `in` with no date before it or no region after it.

A live show, or a live repeat, has the same episode everywhere. So a date in its `except ... in` line
uses up the episode, and the regions named miss it, while a line with no `in` puts it off everywhere,
even if both lines have the date. A repeat of a missed episode is reported like this:

    repeat: encore airs episode 2, which forum missed on Mon 2027-05-10 18:30 +08:00

Keep each table of clock changes going to the end of the period. One that stops early gets no
warning, since it looks just like a region that gave up daylight saving. Its last offset holds, so
the problems that later changes would cause are missed.

NOTES.md has the finer rules.

## Limits

- Putting an episode off doesn't move `through`. Move it yourself, or the season's last episode never
  airs.
- A repeat always starts at episode 1, even if it's added part of the way through a season.
- A clock table should go back to the earliest premiere that's repeated. Earlier times are read on
  its first offset, which can hide a premiere that was lost or missed.
- An exception that takes no airing gets no warning, and a live show's dates are its source's. A date
  that's copied from another region's listing may not be the one to except.
- A line can't be wrapped. An `in` on the line under an `except` says which regions air the show.
- Monthly rules make a period of thousands of years slow: minutes and gigabytes for a full schedule.

Ten years of a half-hourly weekly grid in eight regions take under a second to check, and ten years
of 500 daily shows take about 20 seconds. The time grows with the number of clock changes, exceptions
and monthly dates, and with the square of the number of shows. Premieres from centuries before the
period, airings that last for centuries and rotations that seldom come round together are slow too.

## What's proved, and what's tested

The proofs cover working out the problems and the airtime, from the rules and clock tables that the
file was read as. They hold for every run that finishes. Reading the file and writing the lines that
you see are only tested. Months and leap years are taken from Stet's own calendar.

Proved of when a show or a closedown is on:

- It has one airing on each date that its pattern, range and exceptions give, at the times in its
  `at` line. No airing in the period is dropped, moved or made up.
- An exception for some regions works in each of them as an ordinary one does, except that a live
  show's date still uses up its episode. In any other region, it changes no airing, no episode number,
  and no skipped or doubled time.
- A live show is on at the same instant in every region that airs it on that date, and each of its
  numbered episodes starts and ends at the same instants wherever it airs. Any other show is read on
  each region's own clock, on both sides of every change. A local time happens when the clock first
  shows it or jumps past it.

Proved of the problems that are found in each region (src/problems.stet and src/repeats.stet define
them exactly):

- Every start or end that the clock skips or shows twice is found, if it or its airing is in the
  period. A doubled time counts if either reading of it puts the airing in the period.
- The first clash is found for each pair of shows that have the same priority, or both have none, and
  for each show that overlaps itself. Shows that are back to back, or whose priorities differ, are
  never found to clash.
- The first minute with no show and no closedown is found, and how long that gap lasts.
- Each repeat's first early airing is found, with its episode, among those that start in the period
  or run into it.
- If a repeat goes out in the period, and no minute of its episode's premiere goes out in that region,
  for whatever reason, that repeat has a finding by then.
- A premiere is only found to be lost or missed if no minute of it went out. It's lost to a show that
  goes out as it would have started, and missed only if it's excepted or the clock leaves it no minute.
- There's a real problem of each finding's kind at that finding's time. The findings are earliest
  first, and a schedule is clean exactly when no region has a problem.

Proved of the airtime that's worked out for a listing:

- Every listed minute is in exactly one stretch of airtime, and a stretch lasts until what's on air
  changes or the listed time ends.
- A stretch has exactly the shows that are on in each of its minutes and that nothing outranks then.
  It's a `show:` only if one airing goes out alone. It's a `closedown:` only if no show is on, and has
  the file's first closedown that is. It's a `gap:` only if neither is on.
- Every lost airing that starts in the listed time is found, and none of which a minute goes out.
  Each is lost to a show that goes out as it would have started.
- An airing that's checked is found to be early exactly when it's early by the report's rule. That
  every `show:` line's airing is checked, and gets its `early` mark, is only tested.

The rest is only tested:

- Reading the file, and refusing one that has a mistake. Besides the examples, a stray character is
  put in every line of 30 random schedules, a `#` at every place in five, and every range of weekdays
  is tried.
- Writing the report: that no line blames the wrong show or comes twice, the times, lengths and
  episodes as they're printed, which reason is given for a repeat that has both, which of two equal
  shows a premiere is said to be lost to, and the exit code. Whole reports for 3,200 random
  schedules, written in all the forms above, are compared with a separate checker that looks at
  every minute or half hour (src/model.tests).
- Writing a listing: the options, that each stretch and each lost airing gets one line, the words and
  order of the lines, the `clock:` lines, which of two equal shows an airing is lost to, naming
  nothing twice, and that a show that's alone in a `clash:` line really overlaps itself. Whole
  listings for 1,600 random schedules are compared with a separate one that looks at every minute or
  half hour (src/listing_model.tests).
- That a region's printed report and listing stay the same, word for word, when exceptions are added
  for other regions. Each is tried on 200 random schedules.
- That a check or a listing finishes without a panic. The tests try the extremes of dates, offsets
  and lengths, and test/large.py runs periods of up to 10,000 years.

Some things that the proofs rely on are checked on every run instead, and the program panics if one
fails. No number may overflow, and no index be out of range. The schedule has to be well formed: for
example, an offset is under a day, and a repeat has a `from`. To judge whether an airing is lost,
the other shows' times have to have been worked out for the whole of it. And a premiere that's found
to be lost or missed has to be of an episode that its repeat airs in the period.

## How it works

The program works with whole series of airings, so it seldom has to step through them. Each of these
stages in src/ rests only on those above it.

1. **Reading.** parse.stet reads the file into the types of schedule.stet. A `WrittenRule` gives each
   region a `Rule` with just the exceptions that apply there. The dates that a region misses of a
   live show are called its *blackouts*.
2. **Placing.** A rule's dates become arithmetic progressions (calendar.stet), which are cut at
   blackouts and clock changes into groups of evenly spaced airings (airings.stet). Monthly dates are
   listed one by one. A region's `Feed` has an `Entry` for each rule that it airs (feed.stet).
3. **Clashes and gaps.** Two series are intersected by a form of Euclid's algorithm (clashes.stet,
   modular.stet). The search for a gap skips ahead once one whole cycle is covered (gaps.stet).
4. **Priorities.** An airing is lost if the shows that outrank it (rivals.stet) cover it
   (slots.stet). A listing steps from each start or end to the next (playout.stet, airtime.stet),
   and then looks for the airings that it left out (losses.stet).
5. **Repeats.** repeats.stet says what makes one early. The report needs only the first that's ahead
   (leads.stet) and the first whose premiere is unaired (unaired_premieres.stet), while a listing
   marks them all (early_airings.stet).
6. **Writing.** report.stet and listing.stet put the results into words, and main.stet prints them.

The tests are beside the code, in a .tests file for each subject, and the longer proofs are in
src/proofs/. Run them with `stet test --thorough --scripts` and `stet prove --thorough`.
