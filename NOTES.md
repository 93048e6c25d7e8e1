# Notes

## Open questions
SPEC.md is a brief, so these were decided without the owner.

- **Which premiere does a repeat belong to?** Episodes are counted: a repeat's nth airing is the
  premiere's nth episode, each counted from its rule's first date. A date that's excepted uses up no
  episode. A repeat is early if it starts before that episode's premiere starts.
- **Does a premiere count if a higher priority takes its slot?** Yes: a priority only settles
  overlaps. To say that an episode is put off, except its date.
- **Does a third show settle a clash between two others?** No. Two shows of the same priority clash
  even while a higher one covers both, since they would collide if it were moved.
- **Does a declared priority settle an overlap with a show that declares none?** Yes.
- **What is airtime?** Every minute of the period, apart from the closedowns that are declared.
- **Which local times are flagged?** The starts and ends that a rule writes, on the clock that it's
  written for. A live show that only lands in another region's doubled hour has one exact time, and
  isn't flagged. Nor is a show that merely runs across a change.
- **When does a flagged time happen, for the other checks?** As soon as the clock has reached it: a
  doubled time on its first pass, and a skipped time at the moment of the change.
- **Should a table of clock changes that stops years before the period ends be questioned?** It
  isn't: its last offset holds, as it would for a region that has given up daylight saving. So a
  table that nobody has extended hides the later years' problems.

## Rules that must always hold
1. If two shows are on one feed in the same minute, and no priority settles it, I'm told the first
   such minute in each region.
2. A show that ends as another begins never clashes with it, and nor does one whose overlap a
   priority settles.
3. If a feed has a minute of airtime with nothing on, I'm told the first one, and I'm never told of
   a gap where there's a show.
4. If a repeat goes out in a region before its premiere does there, I'm told the first time.
5. A start or an end that the clocks skip or show twice is flagged every time, whatever its priority.
6. A live show is on at the same instant everywhere, and any other at the same local time, on both
   sides of every clock change.
7. A schedule with a line that can't be understood is refused, and never passed as clean.

## Other rules
- A clash or a gap is reported only inside the period, and a show that begins before it counts from
  the period's first minute.
- A repeat is checked if it starts in the period or runs into it, and is listed at its real start.
  Episodes are counted from `from` however early that is.
- The period runs from midnight to midnight on each region's own clock.
- A skipped or doubled time is flagged if it's in the period or at its closing midnight, or if its
  airing reaches the period on either pass. It's listed when it happens, even outside the period.
- Only a region's first gap is reported. Findings are listed earliest first.
- A show that begins again before it has ended clashes with itself, whatever its priority.
- A show may be on during a closedown.
- A repeat is early if its premiere isn't aired in that region, or has run out of episodes. One that
  starts in the same minute as its premiere isn't early.
- A repeat can't be of another repeat, or of a closedown.
- A clock change has to alter the offset, and come after the local times that the one before it
  skips or doubles.
- Dates are in the years 0000 to 9999, a length is from a minute to 10,000 years, and a priority is
  1 or more.
- Only one mistake in a schedule is reported at a time, and then nothing is checked.
