import ./calendar { Calendar }
import ./civil { hour }
import ./schedule { End }

fn date(text: Str) -> Int { civil.parse_date(text) else panic("that's a date") }

fn sydney() -> ClockTable {
  var clock = ClockTable(11 * hour)
  clock.add_change(date("2027-04-04") * day + 3 * hour, 10 * hour)
  clock.add_change(date("2027-10-03") * day + 2 * hour, 11 * hour)
  clock
}

fn on_sundays(start: Int, end: End) -> Placement {
  calendar = Calendar { pattern: :weekly(1, [:sun]), from: date("2027-01-01") }
  year = span_of(Range { first: date("2027-01-01"), last: date("2027-12-31") }, sydney())
  place(Rule { name: "show", calendar, start, end }, sydney(), year)
}

// Gives each group's first start in UTC, its count and its length.
fn described(placement: Placement) -> List<Text> {
  placement.airings.map(each => "{civil.local_text(each.start)} {each.count}x{each.length}")
}

test "a weekly show has one group of airings for each stretch of constant offset" {
  placement = on_sundays(19 * hour, :after(30))
  expect described(placement)
    == ["2027-01-03 08:00 13x30", "2027-04-04 09:00 26x30", "2027-10-03 08:00 13x30"]
  expect placement.airings.map(each => each.episode) == [1, 14, 40]
  expect placement.doubtful_times.is_empty()
}

test "a show that ends by the clock is longer or shorter on the night of a change" {
  expect on_sundays(0, :at(6 * hour)).airings.map(each => (each.count, each.length))
    == [(13, 360), (1, 420), (25, 360), (1, 300), (12, 360)]
}

test "a start or an end in a skipped or doubled hour is noted" {
  placement = on_sundays(2 * hour, :at(2 * hour + 30))
  expect placement.doubtful_times.map(each => (each.edge, each.doubt))
    == [(:start, :doubled), (:end, :doubled), (:start, :skipped), (:end, :skipped)]
  expect placement.airings.map(each => each.length) == [30, 30, 30, 0, 30]
}

test "airings are cut to the period" {
  airings = Airings { start: 100, step: 50, count: 3, length: 10, episode: 1, episode_step: 1 }
  expect airings.within(Span { from: 105, until: 999 })
    == Series { from: 105, until: 210, start: 100, step: 50, length: 10 }
  expect airings.within(Span { from: 210, until: 999 }) is none
  expect airings.within(Span { from: 0, until: 100 }) is none
}
