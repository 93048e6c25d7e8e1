// What an `except ... in` line does, first to a local show and then to a live one.
import server/scenarios { run_command }
import ./helpers { file_of, in_may, nsw, west }
import ./main { printed, reported, with_tool }

// The repeat's block is last, so that a line can be added to it.
fn drama_put_off_in(regions: Str) -> Text {
  """
    period 2027-05-01 to 2027-05-31
    region NSW, VIC
      offset +10:00
    region WA
      offset +08:00
    show magazine
      daily
      at 00:00 to 24:00
    show budget
      once on 2027-05-11
      at 19:30 for 2h
      live from NSW
      priority 3
    show drama
      weekly on tue
      from 2027-05-04
      except 2027-05-11 in {regions}
      at 20:30 for 1h
      priority 1
    show encore
      repeat of drama
      weekly on sat
      from 2027-05-08
      at 14:00 for 1h
      priority 1
    """
}

test "regions that put off an episode and its repeat run one behind" with scenarios {
  with_tool(() => {
    input = drama_put_off_in("NSW, VIC") + "\n  except 2027-05-15 in NSW, VIC"
    expect run_command("", input: input) == printed("NSW: ok\nVIC: ok\nWA: ok")
    expect run_command("--list 2027-05-18", input: input) == printed("""
      NSW:
        Tue 2027-05-18 00:00 +10:00  show: magazine for 20h30m, 3h30m left
        Tue 2027-05-18 20:30 +10:00  show: drama episode 2 for 1h
        Tue 2027-05-18 21:30 +10:00  show: magazine for 2h30m, 21h30m in
      VIC:
        Tue 2027-05-18 00:00 +10:00  show: magazine for 20h30m, 3h30m left
        Tue 2027-05-18 20:30 +10:00  show: drama episode 2 for 1h
        Tue 2027-05-18 21:30 +10:00  show: magazine for 2h30m, 21h30m in
      WA:
        Tue 2027-05-18 00:00 +08:00  show: magazine for 20h30m, 3h30m left
        Tue 2027-05-18 20:30 +08:00  show: drama episode 3 for 1h
        Tue 2027-05-18 21:30 +08:00  show: magazine for 2h30m, 21h30m in
      """)
  })
}

test "an exception isn't passed to a repeat, or to a region on the same clock" with scenarios {
  with_tool(() => {
    input = drama_put_off_in("NSW")
    expect run_command("", input: input) == reported("""
      NSW: 1 problem
        Sat 2027-05-15 14:00 +10:00  repeat: encore airs episode 2 78h30m before drama does
      VIC: 1 problem
        Sat 2027-05-15 14:00 +10:00  repeat: encore airs episode 2, which drama lost to budget on Tue 2027-05-11 20:30 +10:00
      WA: ok
      """)
  })
}

test "a show or a closedown leaves a gap just where it's excepted" with scenarios {
  with_tool(() => {
    input = """
      period 2027-06-01 to 2027-06-30
      closedown night
        daily
        at 00:00 to 06:00
        except 2027-06-10 to 2027-06-11, 2027-06-20 in SA, WA, SA
      show magazine
        daily
        at 06:00 to 24:00
        except 2027-06-10 in WA  # transmitter work
        except 2027-06-25
      region NSW
        offset +10:00
      region SA
        offset +09:30
      region WA
        offset +08:00
      """

    expect run_command("", input: input) == reported("""
      NSW: 1 problem
        Fri 2027-06-25 06:00 +10:00  gap: nothing is on for 18h
      SA: 1 problem
        Thu 2027-06-10 00:00 +09:30  gap: nothing is on for 6h
      WA: 1 problem
        Thu 2027-06-10 00:00 +08:00  gap: nothing is on for 30h
      """)
  })
}

test "a skipped or doubled time isn't flagged where its date is excepted" with scenarios {
  with_tool(() => {
    input = """
      period 2027-01-01 to 2027-12-31
      region NSW, VIC, TAS
        offset +11:00
        change 2027-04-04 03:00 to +10:00
        change 2027-10-03 02:00 to +11:00
      show magazine
        daily
        at 00:00 to 24:00
      show sky
        monthly on first sun
        at 02:30 for 15m
        in NSW, VIC
        except 2027-04-04 in VIC, TAS
        except 2027-10-03 in NSW
        priority 1
      """

    expect run_command("", input: input) == reported("""
      NSW: 1 problem
        Sun 2027-04-04 02:30 +11:00  clock: sky starts at 2027-04-04 02:30, which occurs twice in NSW
      VIC: 1 problem
        Sun 2027-10-03 03:00 +11:00  clock: sky starts at 2027-10-03 02:30, which is skipped in VIC
      TAS: ok
      """)
  })
}

test "a date that's excepted twice in a region puts off one episode" with scenarios {
  with_tool(() => {
    input = """
      period 2027-05-01 to 2027-05-31
      region QLD
        offset +10:00
      region WA
        offset +08:00
      show forum
        every 2 weeks on mon
        from 2027-02-01
        except 2027-03-01
        except 2027-03-01 to 2027-03-31 in WA
        except 2027-03-15, 2027-04-05 in WA
        at 00:00 to 24:00
      """

    expect run_command("--list 2027-05-10", input: input) == printed("""
      QLD:
        Mon 2027-05-10 00:00 +10:00  show: forum episode 7 for 24h
      WA:
        Mon 2027-05-10 00:00 +08:00  show: forum episode 5 for 24h
      """)
  })
}

const forum = "show forum; weekly on mon; from 2027-05-03; at 20:30 for 1h; live from NSW"
const forum_encore = "show encore; repeat of forum; weekly on sat; from 2027-05-15; at 14:00 for 1h"

test "a live show is excepted by its own dates, and stays on in the other regions" with scenarios {
  with_tool(() => {
    input = in_may("10", "11", [
      west,
      "show match; daily; from 2027-05-11; at 01:00 for 30m; live from NSW",
      "except 2027-05-11 in WA; except 2027-05-12 in NSW",
    ])

    expect run_command("--list 2027-05-10 --through 2027-05-11", input: input) == printed("""
      NSW:
        Mon 2027-05-10 00:00 +10:00  closedown: rest for 25h
        Tue 2027-05-11 01:00 +10:00  show: match episode 1 for 30m
        Tue 2027-05-11 01:30 +10:00  closedown: rest for 22h30m
      WA:
        Mon 2027-05-10 00:00 +08:00  closedown: rest for 47h
        Tue 2027-05-11 23:00 +08:00  show: match episode 2 for 30m
        Tue 2027-05-11 23:30 +08:00  closedown: rest for 30m
      """)
  })
}

test "a live show's skipped or doubled time is flagged only where that date airs" with scenarios {
  with_tool(() => {
    input = file_of([
      "period 2027-01-01 to 2027-12-31",
      nsw,
      west,
      "closedown rest; daily; at 00:00 to 24:00",
      "show sky; monthly on first sun; at 02:30 for 15m; live from NSW",
      "except 2027-04-04 in NSW; except 2027-10-03 in WA",
    ])

    expect run_command("", input: input) == reported("""
      NSW: 1 problem
        Sun 2027-10-03 03:00 +11:00  clock: sky starts at 2027-10-03 02:30, which is skipped in NSW
      WA: 1 problem
        Sat 2027-04-03 23:30 +08:00  clock: sky starts at 2027-04-04 02:30, which occurs twice in NSW
      """)
  })
}

test "a region misses a live show's episode on a date that's excepted there" with scenarios {
  with_tool(() => {
    input = in_may("01", "31", [west, "{forum}; except 2027-05-10 in WA", forum_encore])
    expect run_command("--list 2027-05-17 --through 2027-05-22", input: input) == printed("""
      NSW:
        Mon 2027-05-17 00:00 +10:00  closedown: rest for 20h30m
        Mon 2027-05-17 20:30 +10:00  show: forum episode 3 for 1h
        Mon 2027-05-17 21:30 +10:00  closedown: rest for 112h30m
        Sat 2027-05-22 14:00 +10:00  show: encore episode 2 for 1h
        Sat 2027-05-22 15:00 +10:00  closedown: rest for 9h
      WA:
        Mon 2027-05-17 00:00 +08:00  closedown: rest for 18h30m
        Mon 2027-05-17 18:30 +08:00  show: forum episode 3 for 1h
        Mon 2027-05-17 19:30 +08:00  closedown: rest for 114h30m
        Sat 2027-05-22 14:00 +08:00  show: encore episode 2 for 1h, early
        Sat 2027-05-22 15:00 +08:00  closedown: rest for 9h
      """)

    expect run_command("", input: input) == reported("""
      NSW: ok
      WA: 1 problem
        Sat 2027-05-22 14:00 +08:00  repeat: encore airs episode 2, which forum missed on Mon 2027-05-10 18:30 +08:00
      """)
  })
}

test "a live episode is put off only by a line that names no region" with scenarios {
  with_tool(() => {
    input = in_may("01", "31", [
      west,
      "{forum}; except 2027-05-10; except 2027-05-10, 2027-05-17 in NSW, WA",
      "{forum_encore}; in NSW",
      "show preview; repeat of forum; weekly on mon; from 2027-05-10; at 17:00 for 1h; in WA",
    ])

    expect run_command("", input: input) == reported("""
      NSW: 1 problem
        Sat 2027-05-22 14:00 +10:00  repeat: encore airs episode 2, which forum missed on Mon 2027-05-17 20:30 +10:00
      WA: 1 problem
        Mon 2027-05-17 17:00 +08:00  repeat: preview airs episode 2 1h30m before forum does
      """)
  })
}

test "a live repeat uses up its episode where it's excepted, and isn't checked" with scenarios {
  with_tool(() => {
    input = in_may("01", "31", [
      west,
      "{forum}; except 2027-05-10 in NSW, WA",
      "{forum_encore}; live from NSW; except 2027-05-22 in WA # not episode#2",
    ])

    expect run_command("", input: input) == reported("""
      NSW: 1 problem
        Sat 2027-05-22 14:00 +10:00  repeat: encore airs episode 2, which forum missed on Mon 2027-05-10 20:30 +10:00
      WA: ok
      """)
  })
}
