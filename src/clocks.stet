// A region's table of clock changes, and what a local time means under it.
import ./civil { day }

// At the instant `at`, the clock's offset from UTC goes from `before` to `after`.
data Change { at: Int, before: Int, after: Int }

// The local times that a change skips or shows twice run from `doubt_from` up to `doubt_until`.
fn Change.doubt_from(self) -> Int { @at + min(@before, @after) }
fn Change.doubt_until(self) -> Int { @at + max(@before, @after) }

// The changes divide time into stretches of constant offset. Stretch i ends at change i.
pub type ClockTable { changes: List<Change>, last_offset: Int }
  claim every i, change in @changes {
    change.before != change.after
      and change.after == if i + 1 < @changes.size { @changes[i + 1].before } else { @last_offset }
  }
  claim every j in 0..@changes.size {
    every i in 0..j { is_before(@changes[i], @changes[j]) }
  }
  claim -day < @last_offset < day and every change in @changes { -day < change.before < day }

spec fn is_before(a: Change, b: Change) -> Bool {
  a.at < b.at and a.at + max(a.before, a.after) <= b.at + min(b.before, b.after)
}

pub type Offset = Int where -day < it < day

pub type BadChange = same_offset | out_of_order

pub fn ClockTable.new(offset: Offset) -> ClockTable {
  ClockTable { changes: [], last_offset: offset }
}

// Adds a change that comes when the clock would have shown `local`.
pub fn ClockTable.add_change(edit self, local: Int, offset: Offset) {
  claim if succeeds {
    count = old @changes.size
    @changes.size == count + 1
      and (old @changes).is_prefix_of(@changes)
      and @changes[count].before == old @last_offset
      and @changes[count].at + @changes[count].before == local
      and @last_offset == offset
  }

  if offset == @last_offset { fail BadChange.same_offset }
  change = Change { at: local - @last_offset, before: @last_offset, after: offset }
  if @changes.last() is some(last)
      and (change.at <= last.at or change.doubt_from() < last.doubt_until()) {
    fail BadChange.out_of_order
  }

  @changes.push(change)
  @last_offset = offset
}

fn ClockTable.offset_in(self, stretch: Int) -> Int {
  // The other claims use this too, so it's tied to the changes at both ends of the stretch.
  claim if 0 < stretch <= @changes.size { result == @changes[stretch - 1].after }
  claim if 0 <= stretch < @changes.size { result == @changes[stretch].before }
  claim if @changes.is_empty() and stretch == 0 { result == @last_offset }

  if stretch < @changes.size { @changes[stretch].before } else { @last_offset }
}

spec fn ClockTable.is_in(self, stretch: Int, instant: Int) -> Bool {
  0 <= stretch <= @changes.size
    and (stretch == 0 or @changes[stretch - 1].at <= instant)
    and (stretch == @changes.size or instant < @changes[stretch].at)
}

// Whether the clock shows `local` at some time in this stretch.
spec fn ClockTable.shows(self, stretch: Int, local: Int) -> Bool {
  0 <= stretch <= @changes.size and @is_in(stretch, local - @offset_in(stretch))
}

pub fn ClockTable.offset_at(self, instant: Int) -> Int {
  claim any stretch in 0..=@changes.size {
    @is_in(stretch, instant) and result == @offset_in(stretch)
  }

  @offset_in(@changes.partition_point(change => change.at <= instant))
}

pub type Doubt = skipped | doubled

// A time is in doubt if the clock never shows it, or shows it more than once.
pub spec fn ClockTable.doubt_about(self, local: Int) -> Doubt? {
  opaque
  if every stretch in 0..=@changes.size { not @shows(stretch, local) } { return :skipped }
  is_doubled = any second in 0..=@changes.size {
    any first in 0..second { @shows(first, local) and @shows(second, local) }
  }

  if is_doubled { :doubled } else { none }
}

// When a local time happens. `happens_when_first_reached` says what that means.
pub spec fn ClockTable.instant_of(self, local: Int) -> Int {
  opaque

  claim local - day < result < local + day

  stretch = @changes.find_where(change => local < change.at + change.before) else @changes.size
  instant = local - @offset_in(stretch)
  if stretch == 0 { instant } else { max(instant, @changes[stretch - 1].at) }
}

// At that instant the clock shows the time or has jumped past it, and it never has before.
pub proof fn happens_when_first_reached(clock: ClockTable, local: Int, stretch: Int, instant: Int) {
  require clock.is_in(stretch, instant), instant <= clock.instant_of(local)
  claim (instant + clock.offset_in(stretch) >= local) == (instant == clock.instant_of(local))
}

// Whether a local time could be taken for this instant. A doubled one could be either pass.
pub spec fn ClockTable.could_mean(self, local: Int, instant: Int) -> Bool {
  opaque

  claim if result { instant < local + day }

  instant == @instant_of(local) or any stretch in 0..=@changes.size {
    @shows(stretch, local) and instant == local - @offset_in(stretch)
  }
}

// The second pass of a doubled time, or when any other happens.
pub fn ClockTable.last_pass(self, local: Int) -> Int {
  claim @could_mean(local, result)
  claim every instant: Int {
    if @could_mean(local, instant) { instant <= result }
  }

  stretch = @changes.partition_point(change => change.doubt_from() <= local)
  instant = local - @offset_in(stretch)
  prove every i in 0..stretch {
    @changes[i].at + min(@changes[i].before, @changes[i].after) <= local
  }

  prove every i in stretch..@changes.size {
    local < @changes[i].at + min(@changes[i].before, @changes[i].after)
  }

  if stretch == 0 { instant } else { max(instant, @changes[stretch - 1].at) }
}

pub data Resolved {
  instant: Int,  // when the clock first shows the local time, or jumps past it
  doubt: Doubt?,
  steady_until: Int,  // later local times before this one have the same offset, and no doubt
}

pub fn ClockTable.resolve(self, local: Int) -> Resolved {
  require local < Int.max_value()

  // A time is flagged exactly when the clock never shows it, or shows it more than once.
  claim (result.doubt is some(:skipped))
    == every stretch in 0..=@changes.size { not @shows(stretch, local) }
  claim (result.doubt is some(:doubled)) == any second in 0..=@changes.size {
    any first in 0..second { @shows(first, local) and @shows(second, local) }
  }

  // Any other has the one instant at which the clock shows it.
  claim every stretch in 0..=@changes.size {
    if result.doubt is none and @shows(stretch, local) {
      result.instant == local - @offset_in(stretch)
    }
  }

  claim result.instant == @instant_of(local) and result.doubt == @doubt_about(local)

  // Until `steady_until`, the clock keeps pace with real time. A time in doubt stands alone.
  claim local < result.steady_until and (result.doubt is none or result.steady_until == local + 1)
  claim every later in local + 1..result.steady_until {
    @instant_of(later) == result.instant + (later - local) and @doubt_about(later) is none
  }

  stretch = @changes.partition_point(change => change.doubt_until() <= local)
  instant = local - @offset_in(stretch)
  prove stretch == 0
    or @changes[stretch - 1].at + max(@changes[stretch - 1].before, @changes[stretch - 1].after)
      <= local
  spec next_doubt = if stretch < @changes.size {
    @changes[stretch].at + min(@changes[stretch].before, @changes[stretch].after)
  } else {
    Int.max_value()
  }

  prove every later in local..next_doubt {
    @instant_of(later) == later - @offset_in(stretch) and @doubt_about(later) is none
  } by {
    clear_of_changes(self, stretch, later)
  }

  change = @changes.get(stretch)
    else return Resolved { instant, doubt: none, steady_until: Int.max_value() }

  if local < change.doubt_from() {
    Resolved { instant, doubt: none, steady_until: change.doubt_from() }
  } else if change.after > change.before {
    Resolved { instant: change.at, doubt: :skipped, steady_until: local + 1 }
  } else {
    Resolved { instant, doubt: :doubled, steady_until: local + 1 }
  }
}

proof fn clear_of_changes(clock: ClockTable, stretch: Int, local: Int) {
  require clock.shows(stretch, local)
  require not clock.shows(stretch - 1, local), not clock.shows(stretch + 1, local)
  claim clock.instant_of(local) == local - clock.offset_in(stretch)
  claim clock.doubt_about(local) is none
}

pub proof fn keeps_order(clock: ClockTable, local: Int, later: Int) {
  require local <= later
  claim clock.instant_of(local) <= clock.instant_of(later)
}
