import ./parse

test "a live show that's placed before the period keeps to its own clock" {
  schedule = parse.parse("""
    period 2027-01-01 to 2027-12-31
    region NSW
      offset +11:00
      change 1970-01-02 03:00 to +10:00
    region WA
      offset +08:00
    show news
      daily
      at 19:00 for 30m
      live from NSW
    """)

  news = Feed(schedule, "WA").shows[0]
  (from, start) = each((0, 8 * 60), (day, day + 9 * 60))
  lineup = news.over(Span { from, until: from + day }).lineup
  expect lineup.series.filter_map(series => series.first_minute()) == [start]
}
