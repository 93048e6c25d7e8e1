// A listing's `early` marks.
import server/scenarios { run_command }
import ./helpers { listed, monday, nsw, west }
import ./main { printed, with_tool }

// How a repeat at noon is listed, given the lines of its premiere.
fn repeat_line(premiere: Str) -> Text {
  repeat = "show again; repeat of drama; daily; from 2027-06-06; at 12:00 for 1h; priority 1"
  lines = listed(monday, [nsw, west, repeat, "show drama; {premiere}"])
  lines.filter_map(line => line.cut_text("show: again ").1).join("; ")
}

test "a repeat is early until its premiere starts, or if the region never has it" {
  expect repeat_line("daily; from 2027-06-06; at 12:00 for 2h") == "episode 2 for 1h"
  premiere = each(
    "daily; from 2027-06-06; at 12:01 for 2h",
    "daily; from 2027-06-07; at 10:00 for 1h",
    "daily; from 2027-06-01; at 10:00 for 1h; in WA",
    "once on 2027-06-01; at 10:00 for 1h",
  )

  expect repeat_line(premiere) == "episode 2 for 1h, early"
}

test "a repeat is early if its premiere is lost, a century before or to the repeat itself" {
  old_drama = "daily; from 1927-06-06; at 20:00 for 1h"
  special = "show special; once on 1927-06-07; priority 1; at 20:00 for"
  expect repeat_line("{old_drama}; {special} 59m") == "episode 2 for 1h"
  expect repeat_line("{old_drama}; {special} 1h") == "episode 2 for 1h, early"
  expect repeat_line("daily; from 2027-06-06; at 12:00 for 1h") == "episode 2 for 1h, early"
}

test "every line of an early repeat is marked, whatever makes it early" with scenarios {
  with_tool(() => {
    input = """
      period 2027-05-10 to 2027-05-31
      region NSW
        offset +10:00
      closedown rest
        daily
        at 00:00 to 24:00
      show serial
        weekly on mon-fri
        from 2027-05-03
        except 2027-05-11
        at 18:00 for 30m
      show catch-up
        repeat of serial
        weekly on mon-fri
        from 2027-05-04
        at 12:00 for 30m
      show final
        once on 2027-05-07
        at 17:00 for 2h
        priority 1
      show flash
        once on 2027-05-13
        at 12:10 for 5m
        priority 1
      """

    expect run_command("--list 2027-05-10 --through 2027-05-13", input: input) == printed("""
      NSW:
        Mon 2027-05-10 00:00 +10:00  closedown: rest for 12h
        Mon 2027-05-10 12:00 +10:00  show: catch-up episode 5 for 30m, early
        Mon 2027-05-10 12:30 +10:00  closedown: rest for 5h30m
        Mon 2027-05-10 18:00 +10:00  show: serial episode 6 for 30m
        Mon 2027-05-10 18:30 +10:00  closedown: rest for 17h30m
        Tue 2027-05-11 12:00 +10:00  show: catch-up episode 6 for 30m
        Tue 2027-05-11 12:30 +10:00  closedown: rest for 23h30m
        Wed 2027-05-12 12:00 +10:00  show: catch-up episode 7 for 30m, early
        Wed 2027-05-12 12:30 +10:00  closedown: rest for 5h30m
        Wed 2027-05-12 18:00 +10:00  show: serial episode 7 for 30m
        Wed 2027-05-12 18:30 +10:00  closedown: rest for 17h30m
        Thu 2027-05-13 12:00 +10:00  show: catch-up episode 8 for 10m, 20m left, early
        Thu 2027-05-13 12:10 +10:00  show: flash for 5m
        Thu 2027-05-13 12:15 +10:00  show: catch-up episode 8 for 15m, 15m in, early
        Thu 2027-05-13 12:30 +10:00  closedown: rest for 5h30m
        Thu 2027-05-13 18:00 +10:00  show: serial episode 8 for 30m
        Thu 2027-05-13 18:30 +10:00  closedown: rest for 5h30m
      """)
  })
}
