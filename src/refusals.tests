// What the command says of a schedule or an option that it refuses. The parser's own tests have
// each kind of mistake.
import server/scenarios { run_command, write_file }
import ./helpers { budget_night, file_of, in_may, west }
import ./main { clean, refused, with_tool }

test "a schedule that can't be read or understood exits with 2, and has no report" with scenarios {
  with_tool(() => {
    expect run_command("missing") == refused("\"missing\": no such file or folder")
    expect run_command("", input: "") == refused("standard input: there's no `period` to check")
    write_file("typo", "{clean}\n  prority 2")
    expect run_command("typo") == refused("typo:9: `prority` isn't a line that a show can have")
    write_file("binary", [u8(0xff)])
    expect run_command("binary") == refused("binary: the schedule isn't UTF-8 text")
  })
}

test "a schedule with a mistake isn't listed" with scenarios {
  with_tool(() => {
    write_file("typo", "{clean}\n  prority 2")
    expect run_command("--list 2027-01-01 typo")
      == refused("typo:9: `prority` isn't a line that a show can have")
  })
}

test "a show named `itself` is refused" with scenarios {
  with_tool(() => {
    input = in_may("01", "31", [
      "show news; daily; at 19:00 for 30m",
      "show itself; once on 2027-05-11; at 19:00 for 1h",
    ])

    expect run_command("", input: input)
      == refused("standard input:10: a show can't be named `itself`")
  })
}

test "a `#` in a name is refused with its line" with scenarios {
  with_tool(() => {
    write_file("schedule.txt", in_may("01", "31", [
      west,
      "show drama#1; once on 2027-05-04; at 20:30 for 1h",
      "show encore; once on 2027-05-08; at 14:00 for 1h; repeat of drama#2",
    ]))

    message = "a `#` can't be part of a word, and a comment needs a space or a comma before it"
    expect run_command("schedule.txt") == refused("schedule.txt:9: {message}")
  })
}

test "a long weekend in every second week is refused" with scenarios {
  with_tool(() => {
    festival = "show festival; every 2 weeks on fri-mon; from 2027-05-07; at 10:00 for 1h"
    expect run_command("", input: in_may("01", "31", [west, festival])) == refused(
      "standard input:10: `fri-mon` runs past Sunday, but weeks run from Monday to Sunday"
    )
  })
}

test "a repeat of a show that has no `from` is refused" with scenarios {
  with_tool(() => {
    input = file_of([
      "period 2027-05-01 to 2027-05-31",
      west,
      "show drama; weekly on tue; at 20:30 for 1h",
      "show encore; repeat of drama; weekly on sat; from 2027-05-08; at 14:00 for 1h",
    ])

    expect run_command("", input: input)
      == refused("standard input:8: `drama` needs a `from` date, to count its episodes from")
  })
}

test "an exception for an unknown region, or for none, is refused with its line" with scenarios {
  with_tool(() => {
    unfinished = """
      period 2027-05-01 to 2027-05-31
      region WA
        offset +08:00
      show magazine
        daily
        at 00:00 to 24:00
        except 2027-05-11 in
      """

    write_file("schedule.txt", "{unfinished} WA, Perth\n")
    expect run_command("schedule.txt") == refused("schedule.txt:7: `Perth` isn't a region")
    write_file("schedule.txt", "{unfinished}\n")
    expect run_command("schedule.txt")
      == refused("schedule.txt:7: expected `except DATE... in REGION...`")
  })
}

test "a listing that can't be given is refused, with what was wrong" with scenarios {
  with_tool(() => {
    outside = "is outside the period, 2027-05-01 to 2027-05-31"
    (options, message) = each(
      ("--list 2027-05-30 --through 2027-06-01", "2027-06-01 {outside}"),
      ("--list 2027-04-30 --through 2027-05-01", "2027-04-30 {outside}"),
      ("--list 2027-06-01", "2027-06-01 {outside}"),
      ("--list 2027-05-11 --region TAS", "`TAS` isn't a region"),
      ("--list 2027-02-30", "--list: `2027-02-30` isn't a date such as 2027-03-31"),
      (
        "--list 2027-05-11 --through 2027-5-12",
        "--through: `2027-5-12` isn't a date such as 2027-03-31",
      ),
      (
        "--list 2027-05-11 --through 2027-05-10",
        "--through 2027-05-10 is before --list 2027-05-11",
      ),
      ("--through 2027-05-11", "--through needs --list"),
      ("--region SA", "--region needs --list"),
      ("--region SA --through 2027-05-11", "--through and --region need --list"),
    )

    write_file("may", budget_night)
    expect run_command("{options} may") == refused(message)
  })
}

test "an option that's given twice is refused by name, and nothing is listed" with scenarios {
  with_tool(() => {
    (name, options) = each(
      ("--region", "--list 2027-05-02 --region NSW --region WA"),
      ("--region", "--region=WA --list 2027-05-02 --region WA"),
      ("--list", "--list 2027-05-02 --list 2027-05-03"),
      ("--through", "--through 2027-05-04 --list 2027-05-02 --through=2027-05-03"),
    )

    ran = run_command(options, input: in_may("01", "31", [west]))
    expect ran.exit_code == 2 and ran.stdout == ""
    expect ran.stderr.starts_with("feedcheck: {name} was given twice")
  })
}
