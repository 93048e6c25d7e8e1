import ./feed { Feed }
import ./helpers { schedule_of, west }

// Each step through one day, as the hours that it lasts and what's on.
fn played(rules: Str) -> List<Text> {
  feed = Feed(schedule_of(["period 2027-06-07 to 2027-06-07", west, rules]), "WA")
  var playout = Playout(feed.shows, feed.period), now = feed.period.from, steps = List<Text>()
  while now < feed.period.until {
    (playing, until) = playout.advance(now, feed.period.until)
    names = playing.map(each => {
      name = feed.shows[each.booking.entry].rule.name
      if each.is_twice { "{name} twice" } else { "{name} {each.booking.slot.episode}" }
    })

    steps.push("{(until - now) / 60}h: {names.sorted().join(", ")}")
    now = until
  }

  steps
}

test "each start and end is a step, and an airing can run into the period" {
  expect played(
    "show late; daily; from 2027-06-01; at 23:00 for 3h; show film; once on 2027-06-07; at 01:00 for 4h"
  ) == ["1h: late 6", "1h: film 1, late 6", "3h: film 1", "18h: ", "1h: late 7"]
}

test "a show is on twice until only one of its airings is left" {
  expect played("show long; daily; from 2027-06-04; through 2027-06-06; at 05:00 for 74h")
    == ["24h: long twice"]
  expect played("show long; daily; from 2027-06-03; through 2027-06-05; at 05:00 for 74h")
    == ["7h: long twice", "17h: long 3"]
}

test "millions of airings that are on at once aren't listed" {
  expect played("show long; daily; at 05:00 for 87658200h") == ["5h: long twice", "19h: long twice"]
}
