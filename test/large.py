#!/usr/bin/env python3
# Runs the built program on large schedules, each with a fault planted far from its start.
import datetime
import os
import subprocess


def run(lines, options, exit_code):
    done = subprocess.run(
        [os.environ["PROGRAM"], *options],
        input="\n".join(lines), text=True, capture_output=True, timeout=120,
    )
    assert done.returncode == exit_code and done.stderr == "", done
    return done.stdout.splitlines()


def check(lines):
    return run(lines, [], 1)


def listing(lines, first, last, *options):
    return run(lines, ["--list", first, "--through", last, *options], 0)


def expect(actual, expected):
    assert actual == expected, f"expected {expected}, but got {actual}"


def first_sunday(year, month):
    first = datetime.date(year, month, 1)
    return first + datetime.timedelta((6 - first.weekday()) % 7)


def sydney(first_year, last_year):
    yield "region NSW\noffset +11:00"
    for year in range(first_year, last_year + 1):
        yield f"change {first_sunday(year, 4)} 03:00 to +10:00"
        yield f"change {first_sunday(year, 10)} 02:00 to +11:00"


# A century of a fortnightly grid of 504 half-hour shows, with one day off near its end.
grid = ["period 2027-01-01 to 2126-12-31", *sydney(2027, 2126), "region WA\noffset +08:00"]
grid.append("closedown night\ndaily\nat 00:00 to 06:00")
for start in range(6 * 60, 24 * 60, 30):
    for weekday in "mon tue wed thu fri sat sun".split():
        for monday in ("2026-12-07", "2026-12-14"):
            time = f"{start // 60:02}:{start % 60:02}"
            grid.append(f"show {weekday}-{time}-{monday}\nevery 2 weeks on {weekday}")
            grid.append(f"from {monday}\nat {time} for 30m\nexcept 2126-12-25")
expect(check(grid), [
    "NSW: 1 problem",
    "  Wed 2126-12-25 06:00 +11:00  gap: nothing is on for 18h",
    "WA: 1 problem",
    "  Wed 2126-12-25 06:00 +08:00  gap: nothing is on for 18h",
])

# Every year of the calendar, with periods that take 4,791 years to meet.
met = datetime.date(2027, 1, 4) + datetime.timedelta(weeks=500 * 500)
expect(check([
    "period 0000-01-01 to 9999-12-31",
    *sydney(1, 9999),
    "show music\ndaily\nat 00:00 to 24:00\nfrom 0000-01-01\nthrough 9999-12-30",
    "show a\nevery 500 weeks on mon\nfrom 2027-01-04\nat 20:00 for 1h\npriority 1",
    "show b\nevery 501 weeks on mon\nfrom 2027-01-11\nat 20:59 for 1h\npriority 1",
    "show again\ndaily\nat 12:00 for 1h\nfrom 0000-01-01\npriority 2\nrepeat of music",
]), [
    "NSW: 3 problems",
    f"  Mon {met} 20:59 {'+10:00' if 4 < met.month < 10 else '+11:00'}  clash: a overlaps b",
    "  Fri 9999-12-31 00:00 +11:00  gap: nothing is on for 12h",
    "  Fri 9999-12-31 12:00 +11:00  repeat: again airs episode 3652425 before music,"
    " which doesn't reach it in the period",
])

# The longest shows that there can be, so that 120,000 airings of each are on at once.
expect(check([
    "period 0000-01-01 to 9999-12-31\nregion WA\noffset +08:00",
    "show a\nmonthly on 1\nat 00:00 for 87658200h",
    "show b\nmonthly on 2\nat 00:00 for 87658200h",
]), [
    "WA: 3 problems",
    "  Sat 0000-01-01 00:00 +08:00  clash: a overlaps b",
    "  Sat 0000-01-01 00:00 +08:00  clash: a overlaps itself",
    "  Sat 0000-01-01 00:00 +08:00  clash: b overlaps itself",
])

# Ten years of a weekly grid in eight regions, with 50 repeats. Its 60 monthly specials each leave a
# premiere one minute, which a news flash takes near the end.
regions = "NSW VIC TAS ACT SA QLD NT WA".split()
weekdays = "mon tue wed thu fri sat sun".split()
slots = [(day, f"{start // 60:02}:{start % 60:02}") for day in weekdays for start in range(0, 1440, 30)]
grid = ["period 2027-01-01 to 2036-12-31"]
for region in regions:
    grid += [line.replace("NSW", region) for line in sydney(2027, 2036)]
grid.append("closedown night\ndaily\nat 00:00 to 06:00")
for index, (day, time) in enumerate(slots):
    if day == "sun" and time.startswith("02"):
        continue
    grid.append(f"show s{index}\nweekly on {day}\nfrom 2026-12-07\nat {time} for 30m")
    if 200 <= index < 250:
        grid.append(f"repeat of s{index - 200}")
for index, (day, time) in enumerate(slots[:60]):
    grid.append(f"show special{index}\nmonthly on first {day}\nat {time} for 29m\npriority 1")
grid.append("show flash\nonce on 2036-12-01\nat 20:29 for 1m\npriority 2\nin WA")
expect(check(grid), [
    *(f"{region}: ok" for region in regions[:-1]),
    "WA: 1 problem",
    "  Sat 2036-12-06 00:00 +11:00  repeat: s240 airs episode 522,"
    " which s40 lost to special40 on Mon 2036-12-01 20:00 +11:00",
])

# A year of that grid is listed, with the one premiere that it loses.
year = listing(grid, "2036-01-01", "2036-12-31")
expect([line for line in year if not line.startswith(" ")], [f"{region}:" for region in regions])
expect(sum("show: special" in line for line in year), 8 * 12 * 60)
expect([line for line in year if "lost:" in line or line.endswith("early")], [
    "  Mon 2036-12-01 20:00 +11:00  lost: s40 episode 522 to special40",
    "  Sat 2036-12-06 00:00 +11:00  show: s240 episode 522 for 30m, early",
])

# Every show of that grid takes a different week off in each region, so each is an episode behind.
mondays = {region: datetime.date(2030, 1, 7) + datetime.timedelta(7 * n) for n, region in enumerate(regions)}
weeks_off = [f"except {day} to {day + datetime.timedelta(6)} in {region}" for region, day in mondays.items()]
gaps = {region: f"  Mon {day} 06:00 +11:00  gap: nothing is on for 18h" for region, day in mondays.items()}
put_off = ["\n".join([block, *weeks_off]) if block.startswith("show") else block for block in grid]
expect(check(put_off), [
    *(line for region in regions[:-1] for line in (f"{region}: 1 problem", gaps[region])),
    "WA: 2 problems",
    gaps["WA"],
    "  Sat 2036-12-06 00:00 +11:00  repeat: s240 airs episode 521,"
    " which s40 lost to special40 on Mon 2036-12-01 20:00 +11:00",
])

# The longest show that there can be is outranked for a month, which is as far as it's judged.
expect(listing([
    *grid,
    "show filler\nonce on 2027-06-01\nat 00:00 for 87658200h",
    "show games\nonce on 2027-06-01\nat 00:00 for 720h\npriority 2",
], "2027-06-01", "2027-06-01")[1], "  Tue 2027-06-01 00:00 +10:00  show: games for 24h, 696h left")

# Under a daily show that never ends, all 10,000 years of it are lost.
expect(listing([
    *grid,
    "show filler\nonce on 2027-06-01\nat 00:00 for 87658200h",
    "show games\ndaily\nat 00:00 to 24:00\npriority 2",
], "2027-06-01", "2027-06-01").count("  Tue 2027-06-01 00:00 +10:00  lost: filler to games"), 8)

# A daily premiere that keeps one minute on every day of the calendar but the last.
expect(check([
    "period 0000-01-01 to 9999-12-31",
    *sydney(1, 9999),
    "closedown rest\ndaily\nat 00:00 to 24:00",
    "show serial\ndaily\nfrom 0000-01-01\nat 20:00 for 1h",
    "show again\ndaily\nfrom 0000-01-01\nat 22:00 for 1h\nrepeat of serial",
    "show news\ndaily\nat 20:00 for 59m\npriority 1",
    "show flash\nonce on 9999-12-31\nat 20:59 for 1m\npriority 1",
]), [
    "NSW: 1 problem",
    "  Fri 9999-12-31 22:00 +11:00  repeat: again airs episode 3652425,"
    " which serial lost to news on Fri 9999-12-31 20:00 +11:00",
])

# Every year of the calendar, with 100,000 lines that each put a daily show off in one region.
days_off = [
    "period 0000-01-01 to 9999-12-31\nregion QLD, VIC\noffset +10:00",
    "show serial\ndaily\nfrom 0000-01-01\nat 00:00 to 24:00",
    *(f"except {datetime.date(9999, 12, 30) - datetime.timedelta(30 * n)} in VIC" for n in range(100_000)),
]
expect(check(days_off), [
    "QLD: ok",
    "VIC: 1 problem",
    "  Wed 1786-05-10 00:00 +10:00  gap: nothing is on for 24h",
])
expect(listing(days_off, "9999-12-31", "9999-12-31"), [
    "QLD:",
    "  Fri 9999-12-31 00:00 +10:00  show: serial episode 3652425 for 24h",
    "VIC:",
    "  Fri 9999-12-31 00:00 +10:00  show: serial episode 3552425 for 24h",
])

# If that show is live, those dates use up their episodes. Its live repeat has all the lines but one.
missed = [
    *days_off,
    "live from QLD\nclosedown rest\ndaily\nat 00:00 to 24:00",
    "show again\ndaily\nfrom 0000-01-01\nat 22:00 for 1h\npriority 1\nlive from QLD\nrepeat of serial",
    *days_off[3:],
]
expect(check(missed), [
    "QLD: ok",
    "VIC: 1 problem",
    "  Thu 9999-12-30 22:00 +10:00  repeat: again airs episode 3652424,"
    " which serial missed on Thu 9999-12-30 00:00 +10:00",
])
expect([line for line in listing(missed, "9990-01-01", "9999-12-31") if line.endswith("early")], [
    "  Thu 9999-12-30 22:00 +10:00  show: again episode 3652424 for 1h, early",
])

# The longest premieres that there can be, each of which 120,000 specials interrupt.
longest = [
    "period 0000-01-01 to 9999-12-31\nregion WA\noffset +08:00",
    "show a\nmonthly on 1\nfrom 0000-01-01\nat 00:00 for 87658200h",
    "show b\nmonthly on 2\nfrom 0000-01-01\nat 00:00 for 1h\npriority 1\nrepeat of a",
]
expect(check(longest), [
    "WA: 1 problem",
    "  Tue 0000-02-01 00:00 +08:00  clash: a overlaps itself",
])
calendar = listing(longest, "0000-01-01", "9999-12-31")
expect(len(calendar), 1 + 2 * 120_000 + 2)
expect(calendar[-2:], [
    "  Thu 9999-12-02 00:00 +08:00  show: b episode 120000 for 1h",
    "  Thu 9999-12-02 01:00 +08:00  clash: a for 719h",
])
