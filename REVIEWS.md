# Reviews

The owner has answered questions 1 to 10 below. The program was changed for 1, 6, 9 and 10, and
README.md gives the others as limits.

## 2027-01-08, of cbc620f

No bug found.

### What was tried
- 28,845 random schedules, each checked and listed, against a separate checker that isn't committed.
  Every line and exit code matched. They mixed all the forms, with exceptions for some regions, live
  shows, repeats, ties, regions named `in` and `to`, and clock changes of up to 33 hours at the
  period's edges.
- About 17,000 more, with the years 0000 and 9999, offsets of 23:59, cycles of 9999 weeks and lengths
  of 10,000 years. None panicked or took 20 s.
- Mistyped `except`, `at` and `priority` lines, CRLF, a byte-order mark, UTF-16, odd characters, the
  same schedule twice, a file cut short or behind a link, a report piped back in, wrong options and
  a full disk.
- Large schedules in eight regions. The ten-year grid takes 0.4 s, or 5 s with 120 dates excepted in
  each region on every weekly show. A year of 8,760 `once` shows takes 10 s, and 500 daily shows over
  ten years take 25 s.

### For the owner to decide
Each of these follows README.md and NOTES.md, but could hurt a user. In the inputs, `;` is a new
line, NSW has README.md's table, WA is at +08:00, and the rest of each day is filled.

1. **Should a premiere that the clock skips count as aired?** Take `show drama; once on 2027-10-03;
   at 02:00 to 03:00` and `show encore; once on 2027-10-09; at 14:00 for 1h; repeat of drama`. No
   minute of the drama goes out, but it isn't lost, since it lasts no time. With `period 2027-10-04
   to 2027-10-31`, the answer is `NSW: ok`. A period that has the 3rd gets a `clock:` finding, but the
   encore still isn't reported, or marked `early`.
2. **Should a clock table that starts too late get a warning?** Premieres before the period are judged
   on the table's first offset, and README.md only says to keep a table going to the period's end.
   Take `show drama; once on 2026-05-12; at 18:30 for 1h`, `show budget; once on 2026-05-12; at 19:30
   for 2h; live from NSW; priority 1`, and a repeat of the drama on 2027-01-09. Checking 2027 gives
   `WA: ok`. With NSW's change of October 2026 in the table, WA is told that the premiere was lost.
   A table that stops early, which you've settled, hides problems too: `weekly on sun; at 02:30 for
   15m` passes in 2028, where that year's changes would give two findings.
3. **Should an exception that takes no airing get a warning?** `weekly on wed; at 01:00 for 1h; live
   from NSW` is listed in WA at `Tue 2027-05-11 23:00`. Copying that date into `except 2027-05-11 in
   WA` is accepted and leaves it on, since the date has to be NSW's, the 12th.
4. **Should an `in` line just under an `except` line get a warning?** If `except 2027-05-11 in NSW,
   VIC` is wrapped before its `in`, it's read as two lines. That takes the show off WA on every
   date, and where a filler is under it, every region is `ok`.
5. **Is a period that stands for "for ever" worth making quick?** With a period to 9999-12-31 and clock
   tables to 2036, the grid with its 60 monthly specials takes 156 s and 1.7 GB. Without them it
   takes 0.3 s. README.md says that the time grows with monthly dates, but gives no such figure.
6. **Should an option that's given twice be refused?** `--list 2027-05-02 --region NSW --region WA`
   lists only WA, and exits with 0.

## 2027-01-08, second review, of fee0031

No bug found. This review looked where the one above didn't.

### What was tried
- Real clocks over long periods: 2,146 random schedules of 1 to 25 years, on the tables of 14 time
  zones, including Lord Howe's half-hour change, Samoa's skipped day and São Paulo's changes at
  midnight. The expected answers took their dates from Python's `dateutil.rrule` and their times from
  `zoneinfo`, in a checker that isn't committed. Every report, listing and exit code matched.
- 23,548 one-character slips in a schedule that has every kind of line but `weekly`. No malformed line
  was accepted, none panicked, and each refusal gave a line number unless the `period` was gone.
- Input and output that stall for two minutes, non-blocking and named pipes, a terminal, closed
  streams, odd file names, empty options, and a mistake at the end of 300 MB. Also SIGINT, SIGTERM and
  SIGHUP while reading, working and writing. No partial run passed for a verdict.
- Other shapes of large schedule, in eight regions: a new grid every 13 weeks for ten years (10,332
  shows), grids that are all monthly or four-weekly, repeats counted from 1985, a live bulletin every
  15 minutes, and a year of 13,140 `once` shows with priorities and repeats. Also 108 regions. The
  `once` shows were slowest, at 14 s to check and 8 s to list a year. The rest took under 7 s.

### For the owner to decide
These follow README.md and NOTES.md, but could hurt a user. The inputs are written as above, and the
period is 2027. The numbers go on from that list.

7. **Should a season that an exception cuts short get a warning?** Take `show drama; weekly on tue;
   from 2027-05-04; through 2027-05-25; at 20:30 for 1h; except 2027-05-11 in NSW`. README.md says that
   such a line puts the drama off for a week, but `through` doesn't move. So WA gets four episodes,
   NSW never gets the last, and both are `ok`. That's so even with an encore that's put off likewise.
8. **Should a repeat be able to join a season part of the way through?** Take `show drama; weekly on
   tue; from 2027-02-02; through 2027-06-29; at 20:30 for 1h`, `show budget; once on 2027-05-11; at
   19:30 for 2h; live from NSW; priority 1`, and a same-week encore that's added in May: `show encore;
   weekly on sat; from 2027-05-01; through 2027-07-03; at 14:00 for 1h; repeat of drama`. A repeat
   always starts at episode 1, so the encore on 15 May is taken as episode 3, and not the lost episode
   15. The answer is `NSW: ok`, and only a listing shows the pairing.
9. **Should `fri-mon` stay in one piece in an `every N weeks` rule?** `every 2 weeks on fri-mon; from
   2027-05-07` airs on 7, 8 and 9 May, and then on Monday the 17th, since weeks run from Monday to
   Sunday. Someone who means a long weekend expects the 10th, which is never checked for a clash.
10. **Should a `#` inside a word start a comment?** `show drama#1` declares `drama`, and `repeat of
    drama#2` is then accepted as a repeat of it. With the first `once on 2027-05-04` and the second
    `once on 2027-05-08`, every region is `ok`, though no `drama#2` is in the file.
