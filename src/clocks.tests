import ./civil { day, hour }

// Sydney's two changes, on days 10 and 20.
fn sydney() -> ClockTable {
  var clock = ClockTable(11 * hour)
  clock.add_change(10 * day + 3 * hour, 10 * hour)
  clock.add_change(20 * day + 2 * hour, 11 * hour)
  clock
}

test "going back shows 02:00 to 02:59 twice, and the first pass counts" {
  two = 10 * day + 2 * hour
  expect sydney().resolve(two - 1)
    == Resolved { instant: two - 1 - 11 * hour, doubt: none, steady_until: two }
  minute = each(0, 59)
  expect sydney().resolve(two + minute).doubt == :doubled
  expect sydney().resolve(two + minute).instant == two + minute - 11 * hour
  expect sydney().resolve(two + hour).doubt is none
  expect sydney().resolve(two + hour).instant == two + hour - 10 * hour
}

test "going forward skips 02:00 to 02:59, which all fall at the change" {
  two = 20 * day + 2 * hour
  expect sydney().resolve(two - 1).doubt is none
  minute = each(0, 59)
  expect sydney().resolve(two + minute).doubt == :skipped
  expect sydney().resolve(two + minute).instant == two - 10 * hour
  expect sydney().resolve(two + hour)
    == Resolved { instant: two - 10 * hour, doubt: none, steady_until: Int.max_value() }
}

test "the new offset holds from the minute of the change" {
  at = 10 * day + 3 * hour - 11 * hour
  expect sydney().offset_at(at - 1) == 11 * hour
  expect sydney().offset_at(at) == 10 * hour
  expect sydney().offset_at(100 * day) == 11 * hour
}

test "a change has to change the offset, and come after the one before has played out" {
  var clock = sydney()
  expect clock.add_change(30 * day, 11 * hour) fails :same_offset
  expect clock.add_change(15 * day, 10 * hour) fails :out_of_order
  expect clock.add_change(20 * day + 3 * hour + 59, 10 * hour) fails :out_of_order
  clock.add_change(20 * day + 4 * hour, 10 * hour)
}
