# Notes

## Rules that must always hold
1. If two shows are on one feed in the same minute, and no priority settles it, I'm told the first
   such minute in each region.
2. A show that ends as another begins never clashes with it, and nor does one whose overlap a
   priority settles.
3. If a feed has a minute of airtime with nothing on, I'm told the first one, and I'm never told of
   a gap where there's a show.
4. I'm told the first time that each repeat is early in each region. It's early if it's ahead of its
   episode's premiere there, or no minute of that premiere goes out, because it's lost or missed.
   It's ahead if the premiere starts in a later minute, has run out of episodes, or isn't aired in
   that region.
5. A start or an end that the clocks skip or show twice is flagged every time, whatever its priority.
6. Each episode of a live show is on at the same instant in every region that airs it, and any other
   show at the same local time, on both sides of every clock change.
7. A schedule with a line that can't be understood is refused, and never passed as clean.
8. I'm never told that an airing was lost or missed in a region where even a minute of it went out.
9. In a listing, every minute is in exactly one line of airtime, and I'm never shown a show in a
   minute when it's off or outranked.
10. Every lost airing that starts in the listed time is listed.
11. An exception for some regions never changes what's reported or listed for any other region.

## Other rules

### Reading a schedule
- Only one mistake is reported at a time, and then nothing is checked. Among a rule's `except` lines,
  a mistake in one that has no `in` is named first.
- Dates are in the years 0000 to 9999, a length is from a minute to 10,000 years, and a priority is
  1 or more.
- A clock change has to alter the offset, and come after the local times that the one before it
  skips or doubles.
- A repeat can't be of another repeat, or of a closedown.
- Every word after the first `in` of an `except` line is a region, even one named `in` or `to`.

### Clocks
- The period, or a listing's time, runs from the midnight that starts its first date to the one that
  ends its last, on each region's own clock.
- The local times that can be flagged are the starts and ends that a rule writes, on the clock that
  it's written for. A live show that only lands in another region's doubled hour has one exact time,
  and isn't flagged. Nor is a show that merely runs across a change.
- A skipped or doubled time is flagged if it's in the period or at its closing midnight, or if its
  airing reaches the period on either pass. It's reported when it happens, even outside the period.
- An airing that the clock wholly skips is missed at the moment of the change. It's flagged, but
  isn't lost.

### Episodes and exceptions
- Episodes are counted from a rule's first date, however early that is. A lost or missed airing still
  uses up its episode.
- An excepted airing is never listed, flagged or checked.
- A live show's `except ... in` line works the same way if it names the show's source, or all the
  regions. The episode is used up, and stays on in any region that isn't named.

### Clashes, gaps and priorities
- A clash or a gap is reported only inside the period, and a show that begins before it counts from
  the period's first minute.
- A show that begins again before it has ended clashes with itself, whatever its priority.
- Two shows of the same priority clash in the report even while a higher one covers both. A listing
  has only the higher one then.
- A show may be on during a closedown, which outranks nothing.
- Several shows may take a lost airing's minutes between them, and a repeat counts like any other,
  even against its own premiere. The whole airing is judged, inside the period or not.
- An airing is said to be lost to the show with the highest priority that's on in its first minute,
  and of equals the first in the file.

### Repeats
- A repeat's airing is checked if it starts in the period or runs into it, even if it's lost or the
  clock wholly skips it. It's reported at its real start.
- A repeat has at most one `repeat:` finding in a region. An airing that's ahead is worded as that,
  even if its premiere is lost or missed too. Otherwise the finding ends with when the premiere would
  have started, on the region's own clock.

### Listings
- A line is a longest run of minutes with the same airing, the same clashing names, the same
  closedown name, or a gap. Midnight and clock changes split nothing, and lengths are real time. A
  region whose clock skips all the listed time has no line of airtime.
- A clash names each show once, in the file's order, so a show that overlaps only itself is named
  alone.
- `show:` and `lost:` lines give the episode of a repeat, or of a show with a `from` line. `once on`
  isn't a `from` line.
- A `show:` line gives its `in` and `left` whatever cut the airing, even an end of the listed time.
  Every line of every early airing is marked `early`.
- An airing that began before the listed time has no `lost:` line.
- The `clock:` lines are the findings for a period of just the listed dates, so one can be outside
  the listed time.
- Lines are earliest first. At the same time come `clock:` lines in the report's order, then the
  airtime's line, then `lost:` lines in the file's order.
- A last date that's before the first is refused, and so is `--through` or `--region` without
  `--list`.
