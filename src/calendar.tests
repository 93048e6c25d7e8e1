fn date(text: Str) -> Int { civil.parse_date(text) else panic("that's a date") }

fn between(first: Str, last: Str) -> Range { Range { first: date(first), last: date(last) } }

// Lists the dates of January to April 2027 as MM-DD, and checks that episodes number them in order.
fn listed(calendar: Calendar) -> Text {
  var all = List<(Int, Int)>()
  for run in calendar.runs(between("2027-01-01", "2027-04-30")) {
    for index in 0..run.count {
      all.push((run.first + index * run.step, run.episode + index * run.episode_step))
    }
  }

  all.sort()
  for index, (_, episode) in all { expect episode == index + 1 }
  all.map(((day, _)) => "{civil.date_text(day)[5..]}").join(" ")
}

fn monthly(days: [MonthDay]) -> Text { listed(Calendar { pattern: :monthly(days) }) }

test "weeks are counted from the one that holds the first date" {
  wednesday = date("2027-03-03")
  expect listed(Calendar { pattern: :weekly(3, [:thu, :tue, :thu]), from: wednesday })
    == "03-04 03-23 03-25 04-13 04-15"
}

test "exceptions take out dates, and don't move the weeks or use up episodes" {
  calendar = Calendar {
    pattern: :weekly(2, [:mon, :fri]),
    from: date("2027-01-04"),
    through: date("2027-03-15"),
    exceptions: [
      between("2027-02-01", "2027-02-01"),
      between("2027-01-18", "2027-02-10"),
      between("2027-03-05", "2027-03-05"),
      between("2026-01-01", "2026-01-09"),
      between("2027-04-01", "2028-01-01"),
    ],
  }

  expect listed(calendar) == "01-04 01-08 02-15 02-19 03-01 03-15"
}

expect listed(Calendar { pattern: :weekly(1, [:mon]), from: date("2027-05-01") }) == ""
expect monthly([:numbered(31)]) == "01-31 03-31"
expect monthly([:last_day, :numbered(31), :numbered(30)]) == "01-30 01-31 02-28 03-30 03-31 04-30"
expect monthly([:nth(1, :fri)]) == "01-01 02-05 03-05 04-02"
expect monthly([:nth(5, :fri)]) == "01-29 04-30"
expect monthly([:last(:sun)]) == "01-31 02-28 03-28 04-25"
