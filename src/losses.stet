// The airings that higher priorities wholly take.
import ./airtime { Stretch }
import ./civil { day }
import ./feed { Entry, Feed }
import ./playout { Booking }
import ./rivals { Rivals }
import ./slots { Slot }

// `lost_to` is the position of the show that goes out as the airing would have started.
pub data Loss { booking: Booking, lost_to: Int }

// Returns the lost airings that start in the feed's period, in the order of its shows.
pub fn in_period(feed: Feed, stretches: [Stretch]) -> List<Loss> {
  unaired = starting_in(feed).filter(booking => is_unaired(stretches, booking))

  // The stretches stop with the period, so other shows are placed for those that run past it.
  overruns = lost_overruns(feed, unaired.filter(each => each.slot.end() > feed.period.until))
  unaired
    .filter(each => each.slot.end() <= feed.period.until or overruns.has(each))
    .map(booking => Loss { booking, lost_to: first_show_at(stretches, booking.slot.from) })
}

fn starting_in(feed: Feed) -> List<Booking> {
  var bookings = List<Booking>()
  for entry, show in feed.shows {
    for slot in show.placement.airings.flat_map(all => slots.starting_in(all, feed.period)) {
      bookings.push(Booking { entry, slot })
    }
  }

  bookings
}

fn position_of(stretches: [Stretch], minute: Int) -> Int {
  stretches.partition_point(stretch => stretch.until <= minute)
}

// Whether the airing lasts a minute or more, and its show is in none of the stretches that it
// meets.
fn is_unaired(stretches: [Stretch], booking: Booking) -> Bool {
  for stretch in stretches[position_of(stretches, booking.slot.from)..] {
    if stretch.from >= booking.slot.end() { break }
    if stretch.air.has_show(booking.entry) { return false }
  }

  booking.slot.length > 0
}

fn first_show_at(stretches: [Stretch], minute: Int) -> Int {
  stretches[position_of(stretches, minute)].air.first_show()
    else panic("a rival is on all through a lost airing")
}

// An airing can run on for millennia, so this looks further ahead only for those still unaired.
fn lost_overruns(feed: Feed, bookings: [Booking]) -> Set<Booking> {
  var lost = copy bookings, horizon = feed.period.until, reach = 7 * day
  while lost.any(each => each.slot.end() > horizon) {
    horizon += reach
    reach *= 8
    taken = lost_by_weekly_first(feed.shows, lost.map(each => cut_at(each, horizon)))
    lost.retain(each => taken.has(cut_at(each, horizon)))
  }

  Set.of(lost)
}

fn cut_at(booking: Booking, horizon: Int) -> Booking {
  length = min(booking.slot.length, horizon - booking.slot.from)
  Booking { ..booking, slot: Slot { ..booking.slot, length } }
}

// Monthly dates are placed one by one, so they're left out where the other shows are enough.
fn lost_by_weekly_first(shows: [Entry], bookings: [Booking]) -> Set<Booking> {
  weekly = shows.filter(show => show.rule.calendar.pattern is :weekly(_, _))
  lost = lost_among(shows, bookings, weekly)
  lost.union(lost_among(shows, bookings.filter(each => not lost.has(each)), shows))
}

// Returns those of these airings that are lost to the `others`, wherever in time they are.
pub fn lost_among(shows: [Entry], bookings: [Booking], others: [Entry]) -> Set<Booking> {
  rivals = Rivals(others, slots.span_of(bookings.map(booking => booking.slot)))
  var lost = Set<Booking>()
  for entry, own in bookings.group_by(booking => booking.entry) {
    own_slots = own.map(booking => booking.slot)
    whole = shows[entry].over(slots.span_of(own_slots) else panic("a group isn't empty"))
    for slot in slots.all_covered(own_slots, rivals.against(whole)) {
      lost.add(Booking { entry, slot })
    }
  }

  lost
}
