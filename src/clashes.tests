import server/scenarios { run_command }
import ./helpers { file_of, found, west }
import ./main { reported, with_tool }

const news = "show news; daily; at 19:00 for 30m; in NSW"

expect found("clash", [news, "show next; daily; at 19:30 for 1h"]).is_empty()
expect found("clash", [news, "show before; daily; at 18:00 to 19:00"]).is_empty()

expect found("clash", [news, "show before; weekly on tue; at 18:00 for 61m"])
  == ["NSW Tue 2027-01-05 19:00 +11:00 news overlaps before"]

test "a live show meets a local one when the clocks move apart" {
  expect found("clash", [
    "show quiz; weekly on mon; at 20:30 for 1h; live from NSW",
    "show local; daily; at 19:00 for 30m",
  ]) == ["WA Mon 2027-04-05 19:00 +08:00 quiz overlaps local"]
}

test "only different priorities settle an overlap" {
  footy = "show footy; weekly on fri; at 19:15 for 3h"
  expect found("clash", [news, "{footy}; priority 1"]).is_empty()
  expect found("clash", ["{news}; priority 2", "{footy}; priority 1"]).is_empty()
  expect found("clash", [
    "{news}; priority 1",
    "{footy}; priority 1",
    "show top; daily; at 18:00 for 5h; priority 9",
  ]) == ["NSW Fri 2027-01-01 19:15 +11:00 news overlaps footy"]
}

test "monthly shows clash in a month that has both days, even under a higher one" with scenarios {
  with_tool(() => {
    input = file_of([
      "period 2027-01-01 to 2027-12-31",
      west,
      "closedown rest; daily; at 00:00 to 24:00",
      "show accounts; monthly on 31; at 19:00 for 1h; priority 1",
      "show council; monthly on fifth mon; at 19:30 for 30m; priority 1",
      "show film; daily; at 20:00 for 2h; priority 1",
      "show tennis; daily; at 18:00 to 23:00; priority 2",
    ])

    expect run_command("", input: input) == reported("""
      WA: 1 problem
        Mon 2027-05-31 19:30 +08:00  clash: accounts overlaps council
      """)
  })
}

test "an exception puts a clash off to the next time that the periods meet" {
  three = "show three; every 3 weeks on mon; from 2027-01-04; at 20:00 for 1h; in SA"
  five = "show five; every 5 weeks on mon; from 2027-01-11; at 20:30 for 1h"
  monthly = "show monthly; monthly on first mon; from 2027-02-01; at 20:00 for 10m"
  expect found("clash", [three, five]) == ["SA Mon 2027-02-15 20:30 +10:30 three overlaps five"]
  expect found("clash", [three, "{five}; except 2027-02-15"])
    == ["SA Mon 2027-05-31 20:30 +09:30 three overlaps five"]
  expect found("clash", [three, monthly])
    == ["SA Mon 2027-08-02 20:00 +09:30 three overlaps monthly"]
}

test "a show that runs into the period counts from its first minute" {
  expect found("clash", [
    "show party; once on 2026-12-31; at 21:00 for 4h; in WA",
    "show film; weekly on thu; at 23:00 for 2h",
  ]) == ["WA Fri 2027-01-01 00:00 +08:00 party overlaps film"]
}

test "a show can overlap itself, whatever its priority" {
  expect found("clash", ["show loop; daily; at 06:00 for 24h; priority 1; in NSW WA"])
    == ["NSW Sun 2027-10-03 06:00 +11:00 loop overlaps itself"]
  expect found("clash", ["show loop; weekly on mon; from 2027-01-04; at 06:00 for 169h; in WA"])
    == ["WA Mon 2027-01-11 06:00 +08:00 loop overlaps itself"]
}

test "a show that overlaps itself is on until its last airing ends" with scenarios {
  with_tool(() => {
    input = file_of([
      "period 2027-06-07 to 2027-06-13",
      west,
      "show telethon; daily; from 2027-06-07; through 2027-06-09; at 00:00 for 25h; priority 1",
    ])

    expect run_command("", input: input) == reported("""
      WA: 2 problems
        Tue 2027-06-08 00:00 +08:00  clash: telethon overlaps itself
        Thu 2027-06-10 01:00 +08:00  gap: nothing is on for the rest of the period
      """)
  })
}
