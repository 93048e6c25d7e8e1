# Notes

## Open questions
- Should a repeat that the clock wholly skips be checked? It is, as a lost repeat is, so it can be a
  repeat's one finding though none of it goes out. It has `clock:` findings too.

## Rules that must always hold
1. If two shows are on one feed in the same minute, and no priority settles it, I'm told the first
   such minute in each region.
2. A show that ends as another begins never clashes with it, and nor does one whose overlap a
   priority settles.
3. If a feed has a minute of airtime with nothing on, I'm told the first one, and I'm never told of
   a gap where there's a show.
4. If a repeat goes out in a region where its episode's premiere hasn't yet started, or where no
   minute of that premiere goes out, I'm told the first time.
5. A start or an end that the clocks skip or show twice is flagged every time, whatever its priority.
6. Each episode of a live show is on at the same instant in every region that airs it, and any other
   show at the same local time, on both sides of every clock change.
7. A schedule with a line that can't be understood is refused, and never passed as clean.
8. I'm never told that a premiere was lost or missed in a region where even a minute of it went out.
9. In a listing, every minute is in exactly one line of airtime, and I'm never shown a show in a
   minute when it's off or outranked.
10. Every lost airing that starts in the listed time is listed, and none of which a minute goes out.
11. An exception for some regions never changes what's reported or listed for any other region.

## Other rules
- A clash or a gap is reported only inside the period, and a show that begins before it counts from
  the period's first minute.
- A repeat is checked if it starts in the period or runs into it, and is listed at its real start.
  Episodes are counted from `from` however early that is.
- The period runs from midnight to midnight on each region's own clock.
- Airtime is every minute of the period, apart from the closedowns that are declared.
- The local times that can be flagged are the starts and ends that a rule writes, on the clock that
  it's written for. A live show that only lands in another region's doubled hour has one exact time,
  and isn't flagged. Nor is a show that merely runs across a change.
- For the other checks, a flagged time happens as soon as the clock has reached it: a doubled time
  on its first pass, and a skipped time at the moment of the change.
- A skipped or doubled time is flagged if it's in the period or at its closing midnight, or if its
  airing reaches the period on either pass. It's listed when it happens, even outside the period.
- Only a region's first gap is reported. Findings are listed earliest first.
- A show that begins again before it has ended clashes with itself, whatever its priority.
- Two shows of the same priority clash even while a higher one covers both.
- A show may be on during a closedown.
- A repeat's nth airing is the premiere's nth episode, each counted from its rule's first date. A
  date that's excepted uses up no episode, so that's how to put an episode off. Each region counts its
  own episodes of a show that isn't live.
- In a live show or a live repeat, a date in an `except ... in` line does use up its episode, and the
  regions named miss it, even if they include its source or are all the regions. A line with no `in`
  puts the episode off everywhere, even if a line with an `in` has that date too.
- An excepted airing is never listed, flagged or checked.
- A live show's excepted dates are on the clock that it's live from, whichever regions they're for.
  Excepting it in the region that it's live from leaves it on in the others.
- Every word after the first `in` of an `except` line is a region, even one named `in` or `to`.
- A repeat is early if it starts before its episode's premiere starts, or if its premiere isn't aired
  in that region, or has run out of episodes. Starting in the same minute doesn't make it early.
- A larger priority outranks a smaller one, and any priority outranks none. Equals don't outrank each
  other, and a closedown outranks nothing.
- An airing is lost in a region if it lasts a minute or more, and in each of its minutes a show that
  outranks it is on there. Several shows may do that between them, and a repeat counts like any
  other, even against its own premiere. The whole airing is judged, inside the period or not.
- A lost airing still uses up its episode, and is no problem if nothing repeats it.
- A repeat is also early where its episode's premiere is lost, even if the repeat is lost too. The
  finding ends with the lost airing's start, on the region's own clock. It names the show with the
  highest priority that's on in that minute, and of equals the first in the file.
- An airing that the clock wholly skips is missed, at the moment of the change. It uses up its
  episode and is flagged, but isn't lost. One that keeps a minute has aired.
- A repeat is also early where its episode was missed. The finding ends with when the premiere would
  have started, on the region's own clock.
- A repeat has at most one `repeat:` finding in a region, for its first airing that's early for any
  reason. One that starts before its premiere's slot is worded as that, even if the premiere is lost
  or missed.
- A repeat can't be of another repeat, or of a closedown.
- A clock change has to alter the offset, and come after the local times that the one before it
  skips or doubles.
- Dates are in the years 0000 to 9999, a length is from a minute to 10,000 years, and a priority is
  1 or more.
- Only one mistake in a schedule is reported at a time, and then nothing is checked.

## Rules of a listing
- The listed time runs from the midnight that starts its first date to the one that ends its last,
  on each region's own clock. A region whose clock skips all of it has no line of airtime.
- Each minute goes to the airings that are on in it and that nothing outranks. So equals that a
  higher show covers aren't listed as a clash, though the report has them.
- A clash names each show once, in the file's order, so a show that overlaps only itself is named
  alone. A minute with no show goes to the file's first closedown that's on, or else is a gap.
- A line is a longest run of minutes with the same airing, the same clashing names, the same
  closedown name, or a gap. Midnight and clock changes split nothing, and lengths are real time.
- `show:` and `lost:` lines give the episode of a repeat, or of a show with a `from` line. `once on`
  isn't a `from` line.
- A `show:` line says how far `in` to its airing it starts and how much is `left`, whatever the
  cause. Every line of every early airing of a repeat is marked `early`.
- A `lost:` line is at the airing's start, so one that began before the listed time has none. It
  names the same show as for a lost premiere.
- The `clock:` lines are the findings for a period of just the listed dates, so one can be outside
  the listed time.
- Lines are earliest first. At the same time come `clock:` lines in the report's order, then the
  airtime's line, then `lost:` lines in the file's order.
- A listing exits with 0 whatever it shows. It's refused for a date that's malformed or outside the
  period, a last date before the first, or an unknown region. So is `--through` or `--region`
  without `--list`, and an option that's given twice, even with the same value.
